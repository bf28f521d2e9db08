// The wide layout, where tiles are arranged.
import widgets/menus
import ./grid { Frame, Grid, Slot, slide_time }
import ./look { hidden_on_phones }
import ./pointer
import ./rules/area { Area }
import ./rules/tile { row_count, wide_columns }
import ./selection
import ./session
import ./tile_ids
import ./wide_tile { WideTile }

const fewest_rows = 10
const spare_rows = 2

pub view Board() {
  live tiles = session.drawn.wide.tiles
  live used_rows = max(row_count(@tiles), row_count(session.editor.dashboard.wide.tiles))

  // Tab follows the elements. They wait for the end of a pointer's drag, since in some browsers an
  // element that's moved stops sliding, and lets go of the pointer.
  live tab_order = if pointer.is_dragging {
    session.editor.dashboard.wide.reading_order()
  } else {
    session.reading_order
  }

  // The grid never gets shorter during a drag, or the page would scroll under the pointer.
  var rows_reached = 0
  live rows = max(fewest_rows, max(@used_rows, @rows_reached) + spare_rows)

  task keep_length {
    restart on pointer.is_dragging, @used_rows

    @rows_reached = if pointer.is_dragging { max(@rows_reached, @used_rows) } else { 0 }
  }

  // The page scrolls after a tile that the keys take out of view, once it has finished sliding.
  task follow_held_tile {
    run while not pointer.is_dragging
    restart on session.editor.hold?.target

    metric = session.editor.hold?.metric else return
    await sleep(slide_time)
    Window.scroll_into_view(tile_ids.wide(metric))
  }

  <section id="wide" aria-label="Wide layout">
    <div class="pane-heading">
      <h2>
        "Wide " <small>"{wide_columns} columns, {@tiles.size.with_noun("tile", "tiles")}"</small>
      </h2>
      <p id="hint">
        "Drag a tile or pull its corner."
        <span class={hidden_on_phones}>" Arrow keys work too."</span>
      </p>
    </div>
    <Ruler/>
    <Grid
      class="cells"
      columns={wide_columns}
      rows={@rows}
      on.pointerdown={if event.target_is_self { selection.clear() }}
      on.touchmove={if pointer.is_dragging { event.prevent_default() }}
    >
      for metric in @tab_order {
        tile = @tiles.get(metric) else continue
        <WideTile metric={metric} tile={tile}/>
      }
      if session.editor.hold is some(hold) { <Slot class="landing" frame={Frame(hold.landing())}/> }
      // This one is never seen. The pointer measures it.
      <Slot class="first-cell" frame={Frame(Area(0, 0, 1, 1))}/>
      if @tiles.is_empty() { <Invitation/> }
    </Grid>
  </section>
}

view Invitation() {
  <div class="invitation">
    <h3>"The grid is empty"</h3>
    <p>"Add counters, charts and tables, and then drag them where you like."</p>
    <button class="primary" on.click={menus.open_menu("add-tile")}>"Add the first tile"</button>
  </div>
}

view Ruler() {
  live landing = session.editor.hold?.landing()

  <div class="ruler" aria-hidden="true">
    for column in 0..wide_columns {
      is_covered = @landing is some(area) and area.x <= column < area.right()
      <span class.covered={is_covered}>{column + 1}</span>
    }
  </div>
}
