// Which tile is selected, and how a click in either layout selects one.
//
// A click is heard in two ways, since each misses some. One that ends a press goes by where the
// press began, which the tile itself may never hear of. One with no press, as a screen reader
// sends, has only the element that it's sent to.
import browser
import ./rules/catalog { Metric }
import ./tile_ids

pub var selected: Metric? = none

pub fn select(metric: Metric) { @selected = metric }

pub fn clear() { @selected = none }

// A click that begins and ends within a tile selects it, with any button, even on a grip, and even
// if something has covered the tile in between.
pub fn select_if_clicked(pressed: Element, click: MouseEvent) {
  tile = pressed.closest(".tile") else return
  box = tile.get_bounding_client_rect()
  if box.left <= click.client_x <= box.right and box.top <= click.client_y <= box.bottom {
    select(tile_ids.metric_of(tile.id) else panic("every tile has one of those ids"))
  }
}

// The body of a tile, which a click selects even if no press came before it.
pub view Selectable(metric: Metric, children: view(), ...div) {
  <div role="presentation" on.click={select(metric)} ...>children()</div>
}
