import icons { Icon }
import widgets/menus
import widgets/toasts
import ./button { Button }
import ./keys
import ./rules/catalog { Kind, Metric }
import ./rules/presets { Preset }
import ./session
import ./text_dialogs { LoadDialog, SaveDialog }
import ./tile_ids

type TextDialog = save | load

pub view Toolbar() {
  var open_dialog: TextDialog? = none

  <div class="toolbar">
    <Button
      class="ghost icon"
      aria-label="Undo"
      data-tip="Undo"
      is_off={not session.editor.can_undo()}
      on.press={session.undo()}
    >
      <Icon name={icons.undo_2}/>
    </Button>
    <Button
      class="ghost icon"
      aria-label="Redo"
      data-tip="Redo"
      is_off={not session.editor.can_redo()}
      on.press={session.redo()}
    >
      <Icon name={icons.redo_2}/>
    </Button>
    <button
      class="ghost icon"
      aria-label="Help"
      data-tip="Help and keys"
      on.click={keys.show_help()}
    >
      <Icon name={icons.circle_question_mark}/>
    </button>
    <PresetMenu/>
    <AddMenu/>
    <button aria-label="Load" on.click={@open_dialog = :load}>
      <Icon name={icons.folder_open}/><span class="word">"Load"</span>
    </button>
    <button class="primary" aria-label="Save" on.click={@open_dialog = :save}>
      <Icon name={icons.save}/><span class="word">"Save"</span>
    </button>
  </div>
  if @open_dialog == :save { <SaveDialog on.close={@open_dialog = none}/> }
  if @open_dialog == :load { <LoadDialog on.close={@open_dialog = none}/> }
}

view PresetMenu() {
  <menus.Menu aria-label="Start from">
    view label() {
      <Icon name={icons.layout_dashboard}/><span class="word">"Start from"</span>
    }
    for preset in Preset.all {
      <menus.MenuItem aria-label={preset.title} on.click={start_from(preset)}>
        <span class="preset">{preset.title}<small>{preset.summary}</small></span>
      </menus.MenuItem>
    }
  </menus.Menu>
}

fn start_from(preset: Preset) {
  dashboard = preset.dashboard()
  if dashboard == session.editor.dashboard { return }
  session.load(dashboard)
  toasts.show("Started from “{preset.title}”. Undo brings back what you had.")
}

view AddMenu() {
  live unused = Metric.all.filter(metric => not session.editor.dashboard.wide.tiles.has(metric))

  <menus.Menu id="add-tile" aria-label="Add tile">
    view label() {
      <Icon name={icons.plus}/><span class="word">"Add tile"</span>
    }
    for metric in @unused {
      <menus.MenuItem aria-label="Add {metric.title}" on.click={add(metric)}>
        match metric.kind {
          :counter => <Icon name={icons.hash}/>
          :chart => <Icon name={icons.chart_column}/>
          :table => <Icon name={icons.table}/>
        }
        {metric.title}
        <small class="size">"{metric.size.0} × {metric.size.1} {metric.kind.name}"</small>
      </menus.MenuItem>
    }
    if @unused.is_empty() {
      <menus.MenuItem disabled>"Every tile is on the grid"</menus.MenuItem>
    }
  </menus.Menu>
}

fn add(metric: Metric) {
  session.add(metric)
  Window.focus(tile_ids.wide(metric))
  Window.scroll_into_view(tile_ids.wide(metric))
}
