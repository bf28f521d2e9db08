// The part of a tile's controls that tailors it in the narrow layout.
import icons { Icon }
import ./rules/catalog { Metric }
import ./rules/tile { Settings, Tile, max_height }
import ./session

pub view NarrowSettings(metric: Metric, tile: Tile) {
  <div class="settings" role="group" aria-label="In the narrow layout">
    <small><Icon name={icons.smartphone}/>"In the narrow layout"</small>
    <label>
      <input
        type="checkbox"
        checked={tile.settings.is_wide_only}
        on.change={session.tailor(metric, Settings { ..tile.settings, is_wide_only: checked })}
      />
      "Wide only"
    </label>
    <label>
      <input
        type="checkbox"
        checked={tile.settings.is_full_width}
        on.change={session.tailor(metric, Settings { ..tile.settings, is_full_width: checked })}
      />
      "Full width"
    </label>
    <label class="height">
      <span>"Narrow height"</span>
      <select
        value={tile.settings.narrow_height}
        on.change={session.tailor(metric, Settings { ..tile.settings, narrow_height: value })}
      >
        <option value="">"Automatic"</option>
        for rows in tile.min_height..=max_height { <option value={rows}>{rows}</option> }
      </select>
    </label>
  </div>
}
