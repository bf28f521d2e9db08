// The pane that has the narrow layout, which follows the wide one.
import browser
import icons { Icon }
import page
import ./button { Button }
import ./card { Card }
import ./dock_room
import ./grid { Frame, Grid, Slot, slide_time }
import ./rules/catalog { Metric }
import ./rules/dashboard { NarrowColumns, fewest_columns, most_columns }
import ./rules/tile { Settings, row_count }
import ./selection { Selectable }
import ./session
import ./tile_ids
import ./wording

pub view NarrowPane() {
  live tile_count = session.drawn.wide.tiles.size
  live rows = row_count(session.narrow_tiles)

  task follow_selected_tile {
    restart on selection.selected, session.narrow_tiles

    metric = selection.selected else return
    await sleep(slide_time)
    reveal_on_screen(metric)
  }

  <section id="narrow" aria-label="Narrow layout">
    <div class="pane-heading">
      <h2>"Narrow " <small>"columns"</small></h2>
      <div class="segmented" role="group" aria-label="Narrow columns">
        for columns in fewest_columns..=most_columns { <ColumnChoice columns={columns}/> }
      </div>
    </div>
    <p id="narrow-note">{note()}</p>
    <p id="narrow-size">
      "{session.narrow_tiles.size} of {@tile_count.with_noun("tile", "tiles")}, "
      {@rows.with_noun("row", "rows")}
    </p>
    <LeftOut/>
    <div class="device">
      <div id="screen" class="screen" tabindex="0" role="group" aria-label="Narrow preview">
        if @tile_count == 0 {
          <p class="nothing">"Tiles that you add will show up here too."</p>
        } else if session.narrow_tiles.is_empty() {
          <p class="nothing">"Every tile is left out. Bring one back from the list above."</p>
        }
        <Grid columns={session.drawn.narrow_columns} rows={@rows}>
          for metric in session.reading_order {
            tile = session.narrow_tiles.get(metric) else continue
            <Slot
              frame={Frame(tile.area)}
              class="tile"
              id={tile_ids.narrow(metric)}
              class.selected={selection.selected == metric}
              role="group"
              aria-label="{metric.title}: {wording.place_and_size(tile.area)}"
            >
              // The keys select a tile in the wide layout, so Tab needn't stop here too.
              <Selectable metric={metric} class="body">
                <Card metric={metric} rows={tile.area.height}/>
              </Selectable>
            </Slot>
          }
        </Grid>
      </div>
    </div>
  </section>
}

// This scrolls only the pane's own screen. Scrolling the page too would disturb a drag.
fn reveal_on_screen(metric: Metric) {
  tile = page.rect("#{tile_ids.narrow(metric)}") else return
  screen = document.get_element_by_id("screen") else return
  box = screen.get_bounding_client_rect()
  hidden_below = max(0.0, tile.y + tile.height - dock_room.visible_bottom(box))
  screen.scroll_top += min(tile.y - box.top, hidden_below)
}

view LeftOut() {
  live metrics = session.reading_order.filter(metric => not session.narrow_tiles.has(metric))

  // The button goes, so the focus passes to its neighbor, or else to the screen.
  fn bring_back(metric: Metric, position: Int) {
    settings = session.drawn.wide.tiles[metric].settings
    session.tailor(metric, Settings { ..settings, is_wide_only: false })
    neighbor = @metrics.get(min(position, @metrics.size - 1)) else return Window.focus("screen")
    Window.focus("bring-back-{neighbor.name}")
  }

  if @metrics.is_empty() { return }

  <div id="left-out" role="group" aria-label="Wide-only tiles">
    <small>"Wide only:"</small>
    for position, metric in @metrics key metric {
      <button
        id="bring-back-{metric.name}"
        class="small"
        aria-label="Bring back {metric.title}"
        data-tip="Bring back"
        on.click={bring_back(metric, position)}
      >
        <Icon name={icons.plus}/>
        {metric.title}
      </button>
    }
  </div>
}

view ColumnChoice(columns: NarrowColumns) {
  <Button
    aria-label="{columns} columns"
    aria-pressed={columns == session.drawn.narrow_columns}
    is_off={not session.drawn.too_wide_for(columns).is_empty()}
    on.press={session.set_narrow_columns(columns)}
  >
    {columns}
  </Button>
}

// Says why the smallest choices are off, if any are.
fn note() -> Text {
  for columns in reverse fewest_columns..most_columns {
    too_wide = session.drawn.too_wide_for(columns)
    match too_wide {
      [] => continue
      [only] => return "“{only.title}” needs {columns + 1} columns."
      [first, ..] =>
        return "“{first.title}” and {too_wide.size - 1} more need {columns + 1} columns."
    }
  }

  "It keeps the wide layout's reading order."
}
