// A dashboard that's being edited, with its history and any tile that's in the air. A drag only
// ever changes a preview, so canceling one has nothing to put back.
import extra/undo { History }
import ./area { Area }
import ./catalog { Metric }
import ./dashboard { Dashboard }
import ./grip { Grip }
import ./layout { Layout }
import ./promises { have_same_metrics, locked_tiles_stay }
import ./tile { Tile }

// Each preview is made afresh from `start`, so tiles go back as soon as the held one has passed.
pub data Hold { metric: Metric, grip: Grip, start: Layout, target: Area, preview: Layout }

// Where the tile would end up if it were dropped now.
pub fn Hold.landing(self) -> Area { @preview.tiles[@metric].area }

pub type Editor {
  pub readonly dashboard: Dashboard,
  pub readonly hold: Hold? = none,
  history: History<Dashboard>,
}
  claim if @hold is some(hold) {
    is_rearrangement(@dashboard.wide, hold.start)
      and is_rearrangement(@dashboard.wide, hold.preview)
  }

spec fn is_rearrangement(before: Layout, after: Layout) -> Bool {
  have_same_metrics(before.tiles, after.tiles) and locked_tiles_stay(before.tiles, after.tiles)
}

pub fn Editor.new(take dashboard: Dashboard) -> Editor {
  Editor { dashboard, history: History<Dashboard>.new() }
}

// The wide layout to draw.
pub fn Editor.shown(self) -> Layout {
  if @hold is some(hold) { hold.preview } else { @dashboard.wide }
}

// Picks up an unlocked tile. If one is already held, this goes on from its preview, as when
// someone moves a tile with the keys and then resizes it.
pub fn Editor.grab(edit self, metric: Metric, grip: Grip) {
  claim identical(@dashboard, old @dashboard)

  start = @shown()
  if not start.can_move(metric) { return }
  @hold = Hold { metric, grip, start, target: start.tiles[metric].area, preview: start }
}

// For a pointer, which gives the whole distance in cells since the grab.
pub fn Editor.drag(edit self, across: Int, down: Int) {
  claim identical(@dashboard, old @dashboard)

  hold = @hold else return
  @aim(hold.grip.pull(hold.start.tiles[hold.metric], across, down, hold.start.tiles))
}

// For an arrow key, which gives one more step.
pub fn Editor.nudge(edit self, across: Int, down: Int) {
  claim identical(@dashboard, old @dashboard)

  hold = @hold else return
  tile = Tile { ..hold.start.tiles[hold.metric], area: hold.target }
  @aim(hold.grip.pull(tile, across, down, hold.start.tiles))
}

fn Editor.aim(edit self, target: Area) {
  hold = @hold else return
  if target == hold.target { return }
  var preview = hold.start
  preview.place(hold.metric, target)
  @hold = Hold { ..hold, target, preview }
}

pub fn Editor.drop(edit self) {
  // What's kept is exactly what was shown.
  claim @dashboard.wide == (old self).shown() and @hold is none

  @set(Dashboard(@shown(), @dashboard.narrow_columns))
}

pub fn Editor.cancel(edit self) {
  claim identical(@dashboard, old @dashboard) and identical(@shown(), @dashboard.wide)

  @hold = none
}

// Makes a step that can be undone, unless nothing has changed. It cancels any drag.
pub fn Editor.set(edit self, take dashboard: Dashboard) {
  @hold = none
  if dashboard != @dashboard { @history.record(replace(edit @dashboard, dashboard)) }
}

pub fn Editor.can_undo(self) -> Bool { @history.can_undo() }

pub fn Editor.can_redo(self) -> Bool { @history.can_redo() }

// During a drag, this undoes just the drag.
pub fn Editor.undo(edit self) {
  if @hold.take() is none { @history.undo(edit @dashboard) }
}

pub fn Editor.redo(edit self) {
  @hold = none
  @history.redo(edit @dashboard)
}
