// Everything that a dashboard can show. Each metric has at most one tile, so it also names that
// tile.

pub type Kind = counter | chart | table

// The sizes are a new tile's, as (columns, rows).
pub table Metric | title: Str         | kind: Kind | size: (Int, Int) | minimum: (Int, Int) {
  orders         | "Orders today"     | :counter   | (3, 2)           | (2, 2)
  on_time        | "On time"          | :counter   | (3, 2)           | (2, 2)
  backlog        | "Backlog"          | :counter   | (3, 2)           | (2, 2)
  pick_time      | "Pick time"        | :counter   | (3, 2)           | (2, 2)
  returns        | "Returns"          | :counter   | (3, 2)           | (2, 2)
  staff          | "On shift"         | :counter   | (3, 2)           | (2, 2)
  throughput     | "Parcels per hour" | :chart     | (6, 4)           | (3, 3)
  volume         | "Daily orders"     | :chart     | (4, 4)           | (3, 3)
  carriers       | "Carriers"         | :chart     | (3, 4)           | (2, 3)
  capacity       | "Storage"          | :chart     | (3, 4)           | (2, 3)
  docks          | "Dock traffic"     | :chart     | (4, 4)           | (3, 3)
  delays         | "Causes of delay"  | :chart     | (4, 4)           | (3, 3)
  incidents      | "Open incidents"   | :table     | (5, 4)           | (3, 3)
  depots         | "Depots"           | :table     | (5, 4)           | (3, 3)
  stock          | "Low stock"        | :table     | (5, 4)           | (4, 3)
}
