// A wall with more reports than a list has at once. test/flood.py tries a real flood.
import test_tabs { BrowserTab, css }
import server/scenarios { TestClient, wait }
import ./account { joined, signed_in }
import ./declines
import ./helpers { decline_all, open_reports, plan_repair, send_report, squares, town_painter }
import ./main { play }
import ./review

with scenarios

// The train has this many reports of A1, whose notes count from 1. Returns the painter.
fn with_flood(count: Size) -> TestClient {
  painter = town_painter()
  for first in 0..count by 30 {
    sender = joined("flood{first}")
    for i in first..min(first + 30, count) {
      send_report(sender, "train", "A1", :peeling, note: "{i + 1}")
      wait(1ms)
    }
  }

  painter
}

fn notes_in_part(painter: TestClient, labels: Str, number: Int) -> List<Text> {
  painter.send(Server.review.part("train", squares(labels), number)).reports.map(it => it.note)
}

fn numbers(first: Int, last: Int) -> List<Text> {
  List.filled_by(last - first + 1, i => "{first + i}")
}

test "up to 500 reports come whole, and more come in parts that have each of them once" {
  set_time_limit(3m)
  play(() => {
    painter = with_flood(500)
    expect open_reports(painter, "train").map(it => it.note) == numbers(1, 500)
    expect painter.send(Server.review.part("train", squares("A1"), 2)).count == 1

    send_report(joined("bo"), "train", "A1 B1", :fading, note: "501")
    shown = painter.send(Server.review.wall("train"))
    expect shown.reports is none
    expect shown.report_count == 501 and shown.patches.map(it => it.report_count) == [501]
    expect shown.stacks.map(it => it.tallies.map(tally => tally.count)) == [[500, 1], [1]]
    for number in [Int.min_value(), 0, 1] {
      expect notes_in_part(painter, "A1", number) == numbers(1, 500)
    }

    for number in [2, 3, Int.max_value()] { expect notes_in_part(painter, "A1", number) == ["501"] }
    expect notes_in_part(painter, "B1 C1", 1) == ["501"] and notes_in_part(painter, "C1", 1) == []

    decline_all(painter, "train", "A1", "No.")
    expect open_reports(painter, "train").map(it => it.note) == ["501"]
  })
}

fn turn(tab: BrowserTab, label: Str, number: Int) {
  tab.click(css("[aria-label='{label}'] button", text: "{number}"))
}

test "she reads a flood in parts, and declines just the ticked reports of the part that she sees"
    with test_tabs {
  set_time_limit(3m)
  play(() => {
    (painter, bo) = (with_flood(503), joined("bo"))
    send_report(bo, "train", "A1 B1", :fading, note: "Bo's")
    tab = painter.open_tab("/review/train")
    expect tab.has_text(css("hgroup"), "504 open reports") and tab.count(css(".note")) == 500
    turn(tab, "Parts of the list", 2)
    expect tab.is_visible("Part 2 of 2 has 4 of the 504 reports.")
    expect tab.texts(css(".note")) == ["“501”", "“502”", "“503”", "“Bo's”"]
    tab.click("B1, 1 fading")
    expect tab.texts(css(".note")) == ["“Bo's”"] and tab.count(css(".parts")) == 0

    tab.click("A1, 503 peeling, 1 fading")
    expect tab.is_visible("Part 1 of 2 has 500 of the 504 reports.")
    tab.click("Decline")
    turn(tab, "Parts to decline", 2)
    tab.click(css("dialog label", showing: "Bo's"))
    for number in [1, 2] { turn(tab, "Parts to decline", number) }
    send_report(bo, "train", "A1", :damp, note: "Unseen")
    wait(2s)
    expect tab.count(css("dialog input")) == 4 and tab.count(css("dialog input:checked")) == 3
    tab.type("Reason", "Not real damage.")
    tab.click("Decline these squares")
    expect tab.has_text(css("hgroup"), "502 open reports")
    expect notes_in_part(painter, "A1", 1) == numbers(1, 500)
    expect notes_in_part(painter, "A1", 2) == ["Bo's", "Unseen"]

    wait(1s)
    tab.click(css(".patch"))
    tab.click("Decline")
    tab.click(css("dialog label", showing: "“7”"))
    tab.type("Reason", "Not real damage.")
    tab.click("Decline these squares")
    expect tab.texts(css(".note")) == ["“7”", "“Bo's”", "“Unseen”"]
  })
}

// Bo's report, which has no note, is the 501st.
fn with_one_too_many() -> TestClient {
  painter = with_flood(500)
  send_report(joined("bo"), "train", "A1 B1", :fading)
  painter
}

test "the parts give way to one list when another painter's decline leaves 500" with test_tabs {
  set_time_limit(3m)
  play(() => {
    (tab, admin) = (with_one_too_many().open_tab("/review/train"), signed_in("admin"))
    turn(tab, "Parts of the list", 2)
    expect tab.is_visible("Part 2 of 2 has 1 of the 501 reports.")
    expect tab.texts(css(".open-reports h3")) == ["bo"]

    oldest = admin.send(Server.review.part("train", squares("A1"), 1)).reports[0]
    admin.send(Server.declines.decline("train", squares("A1"), [oldest.id], "No."))
    wait(3s)
    expect tab.has_text(css("hgroup"), "500 open reports") and tab.count(css(".parts")) == 0
    expect tab.texts(css(".note")) == numbers(2, 500).map(it => "“{it}”")
    expect tab.texts(css(".open-reports h3"))[499..] == ["bo"]
  })
}

test "a sheet with just 500 notes has them all, however many reports have none" with test_tabs {
  set_time_limit(3m)
  play(() => {
    painter = with_one_too_many()
    _ = plan_repair(painter, "train", "A1", day: 5)
    tab = painter.open_tab("/visits/2027-03-05")
    expect tab.is_visible("A1 · 501 reports") and not tab.screen().contains("These are the first")
    expect tab.texts(css(".note")) == numbers(1, 500).map(it => "“{it}”")
  })
}

test "a sheet lists 500 notes, says how many there are, and its record answers them all"
    with test_tabs {
  set_time_limit(3m)
  play(() => {
    painter = with_flood(502)
    _ = plan_repair(painter, "train", "A1", title: "Sky", day: 5)
    tab = painter.open_tab("/visits/2027-03-05")
    expect tab.texts(css(".note")) == numbers(1, 500).map(it => "“{it}”")
    expect tab.has_text(css(".job"), "These are the first 500 of 502 notes.")
    expect tab.attribute("The wall's review has them all.", "href") == "/review/train"
    tab.click("Record Sky as done")
    tab.click("Record the repair")
    expect painter.send(Server.review.wall("train")).report_count == 0
  })
}
