// A hand moves the mouse to a place in the window, and doesn't follow a square that jumps.
import test_tabs { BrowserTab, css }
import server/scenarios { wait }
import ../share/grid { Square }

pub type Place = (F64, F64)

pub fn place_of(tab: BrowserTab, square: Square) -> Place {
  box = tab.bounding_box(css(".square[id$='-{square.row}-{square.column}']"))
  (box.x + box.width / 2.0, box.y + box.height / 2.0)
}

pub fn move_to(tab: BrowserTab, place: Place) {
  board = tab.bounding_box(css(".board"))
  tab.point_at(css(".board"), place.0 - board.x, place.1 - board.y)
}

pub fn click_at(tab: BrowserTab, place: Place) {
  move_to(tab, place)
  tab.pointer_down()
  tab.pointer_up()
  wait(1s)
}
