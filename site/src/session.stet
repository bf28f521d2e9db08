// The dashboard that's being edited. Every change to it goes through here.
import widgets/toasts
import ./announce
import ./kept_copy
import ./rules/area { Area }
import ./rules/bounds { lockable_rows }
import ./rules/catalog { Metric }
import ./rules/dashboard { Dashboard, NarrowColumns }
import ./rules/editor { Editor }
import ./rules/grip { Grip, Pull }
import ./rules/layout { Layout }
import ./rules/tile { Minimum, Settings }
import ./selection

pub var editor = Editor(kept_copy.dashboard())

// The dashboard as it's drawn. During a drag, that's what a drop would give.
pub live drawn = Dashboard(@editor.drawn(), @editor.dashboard.narrow_columns)
pub live narrow_tiles = @drawn.narrow()
pub live reading_order = @drawn.wide.reading_order()

// Takes another tab's dashboard. The history starts over, since Undo would otherwise erase that
// tab's work.
pub fn start_over(dashboard: Dashboard) { @editor = Editor(dashboard) }

pub fn set_narrow_columns(columns: NarrowColumns) {
  @editor.set(Dashboard(@editor.dashboard.wide, columns))
}

pub fn load(dashboard: Dashboard) {
  @editor.set(dashboard)
  selection.clear()
}

fn change_wide(change: fn(edit Layout)) {
  var wide = @editor.dashboard.wide
  change(edit wide)
  columns = @editor.dashboard.narrow_columns
  @editor.set(Dashboard(wide, columns))
  if @editor.dashboard.narrow_columns > columns {
    toasts.show(
      "The narrow layout now has {@editor.dashboard.narrow_columns} columns, so that this tile fits."
    )
  }
}

pub fn toggle_lock(metric: Metric) {
  tile = @editor.dashboard.wide.tiles.get(metric) else return
  if tile.is_locked {
    change_wide(wide => wide.unlock(metric))
    announce.unlocked(metric)
  } else if tile.area.y < lockable_rows {
    change_wide(wide => wide.lock(metric))
    announce.locked(metric)
  } else {
    toasts.show("A tile can't be locked below row {lockable_rows}.")
  }
}

pub fn explain_lock(metric: Metric) { toasts.show("“{metric.title}” is locked. Unlock it first.") }

pub fn add(metric: Metric) {
  change_wide(wide => wide.add(metric))
  selection.select(metric)
  announce.added(metric, @editor.dashboard.wide.tiles[metric])
}

pub fn remove(metric: Metric) {
  if not @editor.dashboard.wide.can_move(metric) { return explain_lock(metric) }
  change_wide(wide => wide.remove(metric))
  selection.clear()
  announce.removed(metric)
}

pub fn resize(metric: Metric, area: Area) { change_wide(wide => wide.place(metric, area)) }

pub fn even_out_row(metric: Metric) {
  before = copy @editor.dashboard
  change_wide(wide => wide.even_out_row(metric))
  if @editor.dashboard == before {
    toasts.show("Nothing changed. This row is already as even as locks and minimums allow.")
  } else {
    announce.evened_out(before.wide, @editor.dashboard.wide)
  }
}

pub fn set_minimum(metric: Metric, width: Minimum, height: Minimum) {
  change_tile(metric, wide => wide.set_minimum(metric, width, height))
}

pub fn tailor(metric: Metric, settings: Settings) {
  change_tile(metric, wide => wide.tailor(metric, settings))
}

// Makes a change, and announces it if it has altered the tile's settings.
fn change_tile(metric: Metric, change: fn(edit Layout)) {
  before = copy @editor.dashboard
  change_wide(change)
  if @editor.dashboard.wide.tiles.get(metric)?.settings != before.wide.tiles.get(metric)?.settings {
    announce.changed_settings(before, @editor.dashboard)
  }
}

// Picks a tile up, and returns false if it's locked.
pub fn grab(metric: Metric, grip: Grip) -> Bool {
  if not @editor.dashboard.wide.can_move(metric) { return false }
  @editor.grab(metric, grip)
  true
}

pub fn drag(across: Pull, down: Pull) { @editor.drag(across, down) }

// An arrow key picks the tile up if it has to, and pulls it by one cell.
pub fn nudge(metric: Metric, grip: Grip, across: Pull, down: Pull) {
  if @editor.hold?.metric != metric or @editor.hold?.grip != grip {
    if grab(metric, grip) { selection.select(metric) } else { explain_lock(metric) }
  }

  @editor.nudge(across, down)
  if @editor.hold is some(hold) { announce.nudged(hold) }
}

pub fn drop() {
  hold = @editor.hold else return
  announce.dropped(hold)
  @editor.drop()
}

pub fn cancel() {
  if @editor.hold is none { return }
  @editor.cancel()
  announce.canceled()
}

pub fn undo() {
  if @editor.hold is not none { announce.canceled() }
  before = copy @editor.dashboard
  @editor.undo()
  if @editor.dashboard != before { announce.undone(before, @editor.dashboard) }
}

pub fn redo() {
  before = copy @editor.dashboard
  @editor.redo()
  if @editor.dashboard != before { announce.redone(before, @editor.dashboard) }
}
