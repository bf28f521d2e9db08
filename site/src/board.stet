// The wide layout, where tiles are arranged.
import ./card { Card }
import ./grid { Frame, Grid, Slot }
import ./rules/catalog { Metric }
import ./rules/tile { row_count, wide_columns }
import ./session
import ./wording

const fewest_rows = 10
const spare_rows = 2

pub view Board() {
  live tiles = session.shown.wide.tiles
  live rows = max(fewest_rows, row_count(@tiles) + spare_rows)

  <section id="wide" aria-label="Wide layout">
    <div class="pane-heading">
      <h2>
        "Wide " <small>"{wide_columns} columns, {@tiles.size.with_noun("tile", "tiles")}"</small>
      </h2>
    </div>
    <Ruler/>
    <Grid class="cells" columns={wide_columns} rows={@rows}>
      // The order never changes, since moving an element would interrupt its slide and its focus.
      for metric in Metric.all {
        tile = @tiles.get(metric) else continue
        <Slot
          frame={Frame(tile.area)}
          class="tile"
          id="tile-{metric.name}"
          role="group"
          aria-label={wording.tile_label(metric, tile)}
        >
          <Card metric={metric}/>
        </Slot>
      }
    </Grid>
  </section>
}

view Ruler() {
  <div class="ruler" aria-hidden="true">
    for column in 0..wide_columns { <span>{column + 1}</span> }
  </div>
}
