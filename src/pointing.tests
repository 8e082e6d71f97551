// Picking squares on a drawing. A hand moves the mouse to a place in the window, and doesn't
// follow a square that jumps.
import test_tabs { BoundingBox, BrowserTab, css }
import server/scenarios { wait }
import ../share/grid { Line, Square, labels }
import ./account { joined }
import ./helpers { planned, squares, town_painter, with_heron_reports }
import ./main { play }

with scenarios, test_tabs

type Place = (F64, F64)

fn place_of(tab: BrowserTab, square: Square) -> Place {
  middle(tab.bounding_box(css(".square[id$='-{square.row}-{square.column}']")))
}

fn middle(box: BoundingBox) -> Place { (box.x + box.width / 2.0, box.y + box.height / 2.0) }

// This points at whichever square is there, since pointing at the board would scroll to its top.
fn move_to(tab: BrowserTab, place: Place) {
  boxes = tab.bounding_boxes(css(".square"))
  under = boxes.find_where(it => {
    it.x <= place.0 < it.x + it.width and it.y <= place.1 < it.y + it.height
  }) else panic("the drawing is no longer under the mouse")

  box = boxes[under]
  tab.point_at(css(".square:nth-child({under + 1})"), place.0 - box.x, place.1 - box.y)
}

// Presses at the first place, and lets go at the last. With only one, that's a click.
fn sweep(tab: BrowserTab, places: [Place]) {
  move_to(tab, places[0])
  tab.pointer_down()
  for place in places[1..] { move_to(tab, place) }
  tab.pointer_up()
  wait(1s)
}

// Add each new screen on which squares are picked.
type Screen = open_reports | history | paint_mixes | report_form

fn opened(screen: Screen) -> BrowserTab {
  painter = with_heron_reports()
  if screen is :report_form { return joined("cy").open_tab("/walls/heron") }
  tab = painter.open_tab("/review/heron")
  if screen is :history { tab.click("History") }
  if screen is :paint_mixes { tab.click("Paint mixes") }
  tab
}

// Scrolls from the top toward `down`, and returns how far the page went.
fn scroll_to(tab: BrowserTab, down: F64) -> F64 {
  // A browser tries to keep the field that has the focus in its place, and not the drawing.
  field = css("main :is(textarea, [type=search])")
  if tab.count(field) > 0 { tab.focus(field) }
  tab.scroll_by(css("html"), 0.0, -9_000.0)
  top = tab.bounding_box(css(".board")).y
  tab.scroll_by(css("html"), 0.0, down)
  wait(1s)
  top - tab.bounding_box(css(".board")).y
}

// The lowest that's clear of the bars, in a window of this height.
fn lowest_row(tab: BrowserTab, height: Int) -> Line? {
  rows: List<Line> = [0, 1, 2, 3, 4, 5, 6, 7]
  rows.last_where(row => 80.0 < place_of(tab, Square { row, column: 0 }).1 < F64(height - 80))
}

fn picked(tab: BrowserTab) -> List<Place> {
  if tab.count(css(".square[aria-pressed=true]")) == 0 { return [] }
  tab.bounding_boxes(css(".square[aria-pressed=true]")).map(middle)
}

test "squares can be marked by the keys, or by a sweep of the mouse" {
  play(() => {
    (_, tab) = (town_painter(), joined("ann").open_tab("/walls/train"))
    tab.focus("A1")
    for key in ["up", "right", "down", "space"] { tab.press(key) }
    tab.hover("D3")
    tab.pointer_down()
    for label in ["E3", "E4", "D4", "D3, peeling"] { tab.hover(label) }
    tab.pointer_up()
    tab.hover("G1")
    expect tab.texts(css(".legend li")) == ["Peeling: B2, D3, E3, D4, E4"]
  })
}

test "a sweep selects just its own squares when the review is scrolled down" {
  set_time_limit(2m)
  play(() => {
    painter = with_heron_reports()
    (height, down) = each((900, 300.0), (900, 150.0), (720, 350.0))
    swept = each("B7 C7", "A7 B7 C7 D7")
    tab = painter.open_tab("/review/heron")
    tab.resize(1280, height)
    expect scroll_to(tab, down).is_near(down, 1.0)
    places = squares(swept).map(it => place_of(tab, it))
    sweep(tab, [places[0]] + places[1..].flat_map(it => [(it.0 - 5.0, it.1), it]))
    expect tab.texts(css(".selected")) == [labels(squares(swept))]
    tab.click("Plan a repair")
    tab.type("Name of the repair", "Tags")
    tab.click("Add to the visit sheet")
    expect planned(painter, "heron").map(it => it.squares) == [squares(swept)]
  })
}

test "two clicks select their squares when the review is scrolled down, and two more clear them" {
  play(() => {
    tab = opened(:open_reports)
    tab.resize(1280, 900)
    expect scroll_to(tab, 300.0).is_near(300.0, 1.0)
    drawing = tab.bounding_box(css(".board"))
    places = squares("B7 C7").map(it => place_of(tab, it))
    for i, selected in ["B7", "B7, C7", "C7", ""] {
      sweep(tab, [places[i % 2]])
      expect tab.texts(css(".selected")).join("") == selected
      expect tab.bounding_box(css(".board")) == drawing
    }
  })
}

test "a drawing stays where it is while squares are picked or cleared, however it's scrolled" {
  set_time_limit(5m)
  play(() => {
    tab = opened(each(Screen.open_reports, :history, :paint_mixes, :report_form))
    (width, height) = each((1280, 900), (390, 720))
    tab.resize(width, height)
    for down in [0.0, 250.0, 450.0, 700.0] {
      _ = scroll_to(tab, down)
      row = lowest_row(tab, height) else continue
      for is_picking in [true, false] {
        drawing = tab.bounding_box(css(".board"))
        places = List.filled_by(12, column => place_of(tab, Square { row, column }))
        sweep(tab, places)
        expect tab.bounding_box(css(".board")) == drawing
        expect picked(tab) == if is_picking { places } else { [] }

        // The page may have grown, and would then shrink again.
        if is_picking { _ = scroll_to(tab, down) }
        if is_picking and lowest_row(tab, height) != row {
          tab.scroll_by(css("html"), 0.0, tab.bounding_box(css(".board")).y - drawing.y)
        }
      }
    }
  })
}

test "the drawing stays where it is when clearing a square ends an unsent report" {
  play(() => {
    tab = opened(:report_form)
    tab.click("A1")
    tab.reload()
    drawing = tab.bounding_box(css(".board"))
    expect tab.is_visible("Discard")
    sweep(tab, [picked(tab)[0]])
    expect not tab.is_visible("Discard") and tab.bounding_box(css(".board")) == drawing
  })
}

test "a quick sweep along a row or a column picks the squares that the mouse skipped over" {
  play(() => {
    tab = opened(each(Screen.open_reports, :report_form))
    tab.resize(1280, 1400)
    line = squares(each("A7 B7 C7 D7", "L1 K1 J1", "C2 C3 C4", "E8 E7 E6 E5"))
    places = line.map(it => place_of(tab, it))
    for expected in [line.sorted().map(it => place_of(tab, it)), []] {
      sweep(tab, [places[0], places[places.size - 1]])
      expect picked(tab) == expected
    }
  })
}

test "a quick sweep on a slant picks only the squares where the mouse was seen" {
  play(() => {
    tab = opened(:open_reports)
    sweep(tab, squares("A1 C3").map(it => place_of(tab, it)))
    expect tab.texts(css(".selected")) == ["A1, C3"]
  })
}
