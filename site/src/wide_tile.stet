// A tile in the wide layout, with the edges that resize it.
import icons { Icon }
import ./card { Card }
import ./grid { Frame, Slot }
import ./keys
import ./pointer
import ./rules/catalog { Metric }
import ./rules/grip { Grip }
import ./rules/tile { Settings, Tile }
import ./selection { Selectable }
import ./session
import ./tile_ids
import ./wording

pub view WideTile(metric: Metric, tile: Tile) {
  live is_held = session.editor.hold?.metric == metric
  live frame = if @is_held and session.editor.hold is some(hold) {
    pointer.frame_of(hold)
  } else {
    Frame(tile.area)
  }

  <Slot
    frame={@frame}
    id={tile_ids.wide(metric)}
    class="tile"
    class.held={@is_held}
    class.gliding={@is_held and pointer.is_dragging}
    class.selected={selection.selected == metric}
    class.locked={tile.is_locked}
    role="group"
    aria-label={wording.tile_label(metric, tile)}
    aria-describedby="hint"
    tabindex="0"
    on.keydown={keys.press_on_tile(metric, event)}
    on.focusout={if not pointer.is_dragging { session.drop() }}
  >
    <Selectable
      metric={metric}
      id={tile_ids.wide_body(metric)}
      class="body"
      on.pointerdown={pointer.press(metric, :body, event)}
    >
      <Card metric={metric} rows={tile.area.height}>
        <button
          class="plain lock"
          tabindex="-1"
          aria-label="Lock {metric.title}"
          aria-pressed={tile.is_locked}
          data-tip={if tile.is_locked { "Unlock" } else { "Lock in place" }}
          on.click={session.toggle_lock(metric)}
        >
          <Icon name={if tile.is_locked { icons.lock } else { icons.lock_open }}/>
        </button>
      </Card>
      <SettingsMark settings={tile.settings}/>
    </Selectable>
    for grip in Grip.all {
      if grip == :body or tile.is_locked { continue }
      <div
        class="grip"
        data-grip={grip.name}
        on.pointerdown={pointer.press(metric, grip, event)}
      ></div>
    }
    <div class="ring"></div>
  </Slot>
}

// A screen reader gets the settings from the tile's label instead.
view SettingsMark(settings: Settings) {
  if settings == Settings {} { return }

  <span
    class="mark"
    class.left-out={settings.is_wide_only}
    aria-hidden="true"
    data-tip="Set to {wording.set_among(settings).join(", ")}"
  >
    <Icon name={if settings.is_wide_only { icons.monitor } else { icons.smartphone }}/>
  </span>
}
