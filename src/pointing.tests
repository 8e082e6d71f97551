// A hand moves the mouse to a place in the window, and doesn't follow a square that jumps.
import test_tabs { BoundingBox, BrowserTab, css }
import server/scenarios { wait }
import ../share/grid { Line, Square }
import ./account { joined }
import ./helpers { squares, with_heron_reports }
import ./main { play }

with scenarios, test_tabs

pub type Place = (F64, F64)

pub fn place_of(tab: BrowserTab, square: Square) -> Place {
  middle(tab.bounding_box(css(".square[id$='-{square.row}-{square.column}']")))
}

fn middle(box: BoundingBox) -> Place { (box.x + box.width / 2.0, box.y + box.height / 2.0) }

// This points at whichever square is there, since pointing at the board would scroll to its top.
pub fn move_to(tab: BrowserTab, place: Place) {
  boxes = tab.bounding_boxes(css(".square"))
  under = boxes.find_where(it => {
    it.x <= place.0 < it.x + it.width and it.y <= place.1 < it.y + it.height
  }) else panic("the drawing is no longer under the mouse")

  box = boxes[under]
  tab.point_at(css(".square:nth-child({under + 1})"), place.0 - box.x, place.1 - box.y)
}

pub fn click_at(tab: BrowserTab, place: Place) {
  move_to(tab, place)
  tab.pointer_down()
  tab.pointer_up()
  wait(1s)
}

// Add each new screen on which squares are picked.
type Screen = open_reports | history | paint_mixes | report_form

fn opened(screen: Screen) -> BrowserTab {
  painter = with_heron_reports()
  if screen is :report_form { return joined("cy").open_tab("/walls/heron") }
  tab = painter.open_tab("/review/heron")
  if screen is :history { tab.click("History") }
  if screen is :paint_mixes { tab.click("Paint mixes") }
  tab
}

// Scrolls as far toward `down` as the page goes. Returns the lowest row that's clear of the bars.
fn scroll_to(tab: BrowserTab, down: Int, height: Int) -> Line? {
  // A browser tries to keep the field that has the focus in its place, and not the drawing.
  field = css("main :is(textarea, [type=search])")
  if tab.count(field) > 0 { tab.focus(field) }
  for distance in [-9_000, down] { tab.scroll_by(css("html"), 0.0, F64(distance)) }
  wait(1s)
  rows: List<Line> = [0, 1, 2, 3, 4, 5, 6, 7]
  rows.last_where(row => 80.0 < place_of(tab, Square { row, column: 0 }).1 < F64(height - 80))
}

fn picked(tab: BrowserTab) -> List<Place> {
  if tab.count(css(".square[aria-pressed=true]")) == 0 { return [] }
  tab.bounding_boxes(css(".square[aria-pressed=true]")).map(middle)
}

test "a drawing stays where it is while squares are picked or cleared, however it's scrolled" {
  set_time_limit(5m)
  play(() => {
    tab = opened(each(Screen.open_reports, :history, :paint_mixes, :report_form))
    (width, height) = each((1280, 900), (390, 720))
    tab.resize(width, height)
    for down in [0, 250, 450, 700] {
      row = scroll_to(tab, down, height) else continue
      for is_picking in [true, false] {
        drawing = tab.bounding_box(css(".board"))
        places = List.filled_by(12, column => place_of(tab, Square { row, column }))
        move_to(tab, places[0])
        tab.pointer_down()
        for place in places[1..] { move_to(tab, place) }
        tab.pointer_up()
        wait(1s)
        expect tab.bounding_box(css(".board")) == drawing
        expect picked(tab) == if is_picking { places } else { [] }

        // The page may have grown, and would then shrink again.
        if is_picking and scroll_to(tab, down, height) != row {
          tab.scroll_by(css("html"), 0.0, tab.bounding_box(css(".board")).y - drawing.y)
        }
      }
    }
  })
}

test "the drawing stays where it is when clearing a square ends an unsent report" {
  play(() => {
    tab = opened(:report_form)
    tab.click("A1")
    tab.reload()
    drawing = tab.bounding_box(css(".board"))
    expect tab.is_visible("Discard")
    click_at(tab, picked(tab)[0])
    expect not tab.is_visible("Discard") and tab.bounding_box(css(".board")) == drawing
  })
}

test "a quick sweep along a row or a column picks the squares that the mouse skipped over" {
  play(() => {
    tab = opened(each(Screen.open_reports, :report_form))
    tab.resize(1280, 1400)
    line = squares(each("A7 B7 C7 D7", "L1 K1 J1", "C2 C3 C4", "E8 E7 E6 E5"))
    places = line.map(it => place_of(tab, it))
    for expected in [line.sorted().map(it => place_of(tab, it)), []] {
      move_to(tab, places[0])
      tab.pointer_down()
      move_to(tab, places[places.size - 1])
      tab.pointer_up()
      expect picked(tab) == expected
    }
  })
}

test "a quick sweep on a slant picks only the squares where the mouse was seen" {
  play(() => {
    tab = opened(:open_reports)
    places = squares("A1 C3").map(it => place_of(tab, it))
    move_to(tab, places[0])
    tab.pointer_down()
    move_to(tab, places[1])
    tab.pointer_up()
    expect tab.texts(css(".selected")) == ["A1, C3"]
  })
}
