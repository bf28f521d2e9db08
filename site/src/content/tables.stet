import extra/data_table { column }
import ./figures { Entry, Report }

// How many entries a tile has room for, besides its heading and the table's header and footer.
fn entries_that_fit(tile_rows: Int) -> Int { tile_rows * 2 - 3 }

pub view ReportTable(report: Report, label: Str, tile_rows: Int) {
  live count = min(report.entries.size, entries_that_fit(tile_rows))
  live columns = [
    column("name", report.headings[0], sortable: false),
    column("state", report.headings[1], sortable: false),
    column("figure", report.headings[2], sortable: false, numeric: true),
  ]
  live table = data_table.table(report.entries[..@count], entry => entry.name, @columns)

  <div class="report">
    // It never scrolls, so Tab needn't stop at it.
    <data_table.Table table={@table} label={label} cards={false} tabindex="-1">
      view cell(entry, field) {
        if field == "state" {
          <span class="pill" data-tone={entry.tone.name}>{entry.state}</span>
        } else {
          "{@table.cell_text(entry, field)}"
        }
      }
    </data_table.Table>
    if @count < report.entries.size { <p>"and {report.entries.size - @count} more"</p> }
  </div>
}
