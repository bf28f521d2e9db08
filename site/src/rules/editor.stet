// A dashboard that's being edited, with its history and any tile that's in the air. A drag only
// ever changes a preview, so canceling one has nothing to put back.
import extra/undo { History }
import ./area { Area }
import ./catalog { Metric }
import ./dashboard { Dashboard }
import ./grip { Grip, Pull }
import ./layout { Layout }
import ./promises { are_alike, have_same_metrics, locked_tiles_stay, may_take }
import ./pulls { follows_pull }
import ./tile { Tile }

// Each preview is made afresh from `start`, so tiles go back as soon as the held one has passed.
pub type Hold {
  pub readonly metric: Metric,
  pub readonly grip: Grip,
  pub readonly start: Layout,
  pub readonly target: Area,
  pub readonly preview: Layout,
}
  claim @start.tiles.get(@metric) is some(it) and not it.is_locked and may_take(it, @target)
  // The preview is never out of date.
  claim if placed(@start, @metric, @target) returns fresh { identical(@preview, fresh) }
  // It shows the held tile in the target's columns and at its size, and resizes no other.
  claim have_same_metrics(@start.tiles, @preview.tiles)
  claim @preview.tiles[@metric].area.x == @target.x
    and are_alike(@preview.tiles[@metric], Tile { ..@start.tiles[@metric], area: @target })
  claim every other, tile in @start.tiles {
    other == @metric or are_alike(@preview.tiles[other], tile)
  }

fn placed(start: Layout, metric: Metric, target: Area) -> Layout {
  claim never panics
  claim terminates

  var layout = start
  layout.place(metric, target)
  layout
}

// Whether a tile is still held as it was, if one was at all. It was picked up from `original`.
spec fn goes_on(before: Hold?, after: Hold?, original: Layout) -> Bool {
  was = before else return after is none
  after is some(now)
    and now.metric == was.metric
    and now.grip == was.grip
    and (identical(now.start, was.start) or starts_over(was, now, original))
}

// A hold may start over only with every tile back, and its own wanted in its old place or bound to
// land there.
spec fn starts_over(was: Hold, now: Hold, original: Layout) -> Bool {
  home = original.tiles.get(was.metric)?.area
  identical(now.start, original)
    and now.preview == original
    and if placed(was.start, was.metric, now.target) returns onward {
      home == now.target or home == onward.tiles.get(was.metric)?.area
    }
}

// Where the tile would end up if it were dropped now.
pub fn Hold.landing(self) -> Area {
  claim never panics

  @preview.tiles[@metric].area
}

// Whether `target` takes the tile back to its place and size in `original`. A change of grip goes
// on from where the tile lands, so it may come back a few rows off. That counts if it lands in its
// old place, unless it has been pulled far enough to pass a neighbor.
fn Hold.comes_back(self, target: Area, original: Layout) -> Bool {
  home = original.tiles[@metric].area
  target == home
    or (@start.tiles[@metric].area != home
      and placed(@start, @metric, target).tiles[@metric].area == home
      and placed(original, @metric, target) == original)
}

pub type Editor {
  pub readonly dashboard: Dashboard,
  pub readonly hold: Hold? = none,
  history: History<Dashboard>,
}
  claim @history.max_steps > 0
  claim if @hold is some(hold) {
    is_rearrangement(@dashboard.wide, hold.start)
      and is_rearrangement(@dashboard.wide, hold.preview)
  }

spec fn is_rearrangement(before: Layout, after: Layout) -> Bool {
  have_same_metrics(before.tiles, after.tiles)
    and locked_tiles_stay(before.tiles, after.tiles)
    and every metric, tile in before.tiles {
      after.tiles[metric] == Tile { ..tile, area: after.tiles[metric].area }
    }
}

// Whether the held tile has just been steered to the place and size that it was picked up with.
// That goes by where it's wanted, so one that only rises to its old place hasn't been.
spec fn is_steered_back(before: Editor, after: Editor) -> Bool {
  before.hold is some(was)
    and after.hold is some(now)
    and now.target != was.target
    and before.dashboard.wide.tiles.get(was.metric)?.area == now.target
}

pub fn Editor.new(take dashboard: Dashboard) -> Editor {
  claim identical(result.dashboard, dashboard) and result.hold is none

  // A step is at most fifteen tiles, so none has to be forgotten.
  Editor { dashboard, history: History<Dashboard>.new(max_steps: 1 << 32) }
}

// The wide layout to draw.
pub fn Editor.drawn(self) -> Layout {
  claim identical(result, @hold?.preview else @dashboard.wide)

  if @hold is some(hold) { hold.preview } else { @dashboard.wide }
}

// Picks up an unlocked tile. If one is already held, this goes on from its preview, as when
// someone moves a tile with the keys and then resizes it.
pub fn Editor.grab(edit self, metric: Metric, grip: Grip) {
  claim never panics
  claim terminates
  claim identical(@dashboard, old @dashboard) and identical(@history, old @history)
  claim if @dashboard.wide.tiles.get(metric) is some(tile) and not tile.is_locked {
    @hold is some(hold)
      and hold.metric == metric
      and hold.grip == grip
      and identical(hold.start, (old self).drawn())
      and hold.target == hold.start.tiles[metric].area
  } else {
    identical(self, old self)
  }

  // Picking a tile up moves nothing.
  claim identical(@drawn(), (old self).drawn())

  start = @drawn()
  if not start.can_move(metric) { return }
  @hold = Hold { metric, grip, start, target: start.tiles[metric].area, preview: start }
}

// For a pointer, which gives the whole distance in cells since the grab.
pub fn Editor.drag(edit self, across: Pull, down: Pull) {
  claim never panics
  claim terminates
  claim identical(@dashboard, old @dashboard) and identical(@history, old @history)
  claim goes_on(old @hold, @hold, @dashboard.wide)
  claim if is_steered_back(old self, self) { identical(@drawn(), @dashboard.wide) }
  claim if old @hold is some(was) and @hold is some(now) {
    follows_pull(now.target, was.grip, was.start.tiles[was.metric], across, down, was.start.tiles)
  }

  hold = @hold else return
  @aim(hold.grip.pull(hold.start.tiles[hold.metric], across, down, hold.start.tiles))
}

// For an arrow key, which gives one more step.
pub fn Editor.nudge(edit self, across: Pull, down: Pull) {
  claim never panics
  claim terminates
  claim identical(@dashboard, old @dashboard) and identical(@history, old @history)
  claim goes_on(old @hold, @hold, @dashboard.wide)
  claim if is_steered_back(old self, self) { identical(@drawn(), @dashboard.wide) }
  claim if old @hold is some(was) and @hold is some(now) {
    follows_pull(
      now.target,
      was.grip,
      Tile { ..was.start.tiles[was.metric], area: was.target },
      across,
      down,
      was.start.tiles,
    )
  }

  hold = @hold else return
  tile = Tile { ..hold.start.tiles[hold.metric], area: hold.target }
  @aim(hold.grip.pull(tile, across, down, hold.start.tiles))
}

fn Editor.aim(edit self, target: Area) {
  proved require if @hold is some(it) { may_take(it.start.tiles[it.metric], target) }
  claim identical(self, Editor { ..old self, hold: @hold })
    and goes_on(old @hold, @hold, @dashboard.wide)
  claim if @hold is some(now) { now.target == target }

  hold = @hold else return
  if target == hold.target { return }
  start = if hold.comes_back(target, @dashboard.wide) { @dashboard.wide } else { copy hold.start }
  @hold = Hold { ..hold, start, target, preview: placed(start, hold.metric, target) }
}

pub fn Editor.drop(edit self) {
  claim never panics
  claim terminates

  // What's kept is exactly what was drawn.
  claim @dashboard.wide == (old self).drawn() and @hold is none
  claim @dashboard.narrow_columns == old @dashboard.narrow_columns

  // If every tile is where it was, there's no step to undo.
  claim if (old self).drawn() == old @dashboard.wide {
    identical(self, Editor { ..old self, hold: none })
  }

  @set(Dashboard(@drawn(), @dashboard.narrow_columns))
}

pub fn Editor.cancel(edit self) {
  claim never panics
  claim terminates
  claim identical(@dashboard, old @dashboard) and identical(@drawn(), @dashboard.wide)
  claim @hold is none and identical(@history, old @history)

  @hold = none
}

// Makes a step that can be undone, unless nothing has changed. It cancels any drag.
pub fn Editor.set(edit self, take dashboard: Dashboard) {
  claim never panics
  claim terminates
  claim @dashboard == dashboard and @hold is none
  claim if dashboard == old @dashboard { identical(self, Editor { ..old self, hold: none }) }

  @hold = none
  if dashboard != @dashboard { @history.record(replace(edit @dashboard, dashboard)) }
}

pub fn Editor.can_undo(self) -> Bool { @history.can_undo() }

pub fn Editor.can_redo(self) -> Bool { @history.can_redo() }

// During a drag, this undoes just the drag.
pub fn Editor.undo(edit self) {
  claim never panics
  claim terminates
  claim @hold is none
  claim if old @hold is not none {
    identical(@dashboard, old @dashboard) and identical(@history, old @history)
  }

  if @hold.take() is none { @history.undo(edit @dashboard) }
}

pub fn Editor.redo(edit self) {
  claim never panics
  claim terminates
  claim if (old self).can_redo() { @hold is none } else { identical(self, old self) }

  if not @can_redo() { return }
  @hold = none
  @history.redo(edit @dashboard)
}

// No change loses the dashboard that it replaces, even Load or Start from.
pub proof fn undo_takes_back(editor: Editor, dashboard: Dashboard) {
  claim if dashboard != editor.dashboard { set_and_undone(editor, dashboard) == editor.dashboard }
  claim if editor.drawn() != editor.dashboard.wide {
    dropped_and_undone(editor) == editor.dashboard
  }
}

fn set_and_undone(take editor: Editor, dashboard: Dashboard) -> Dashboard {
  editor.set(dashboard)
  editor.undo()
  editor.dashboard
}

fn dropped_and_undone(take editor: Editor) -> Dashboard {
  editor.drop()
  editor.undo()
  editor.dashboard
}
