import test_tabs { BrowserTab, css }
import server/scenarios { wait }
import ./account { joined, signed_in }
import ./helpers {
  open_reports, plan_repair, planned, send_report, squares, town_painter, treating,
  with_train_reports,
}
import ./main { play }
import ./plans
import ./reports
import ./review

with scenarios

test "a sheet has the mixes under its squares, however many reported them" with test_tabs {
  play(() => {
    painter = with_train_reports()
    _ = plan_repair(painter, "train", "D3", title: "Carriage", day: 5)
    _ = plan_repair(painter, "train", "A1", day: 6)
    tab = painter.open_tab("/visits/2027-03-05")
    expect tab.texts(css(".stats dd")) == ["no ladder", "1", "0.25 m²", "170 ml"]
    expect tab.texts(css(".mixes tbody tr")) == [
      "Carriage mustard 84 ml Bismuth yellow (6 parts) 56 ml Yellow ochre (4 parts) 0.20 m² 3 coats, 5 m²/L 140 ml",
      "Steam white 30 ml Titanium white (10 parts) 0.05 m² 3 coats, 6 m²/L 30 ml",
    ]
    expect tab.texts(css(".job p")) == [
      "D3 · 3 reports",
      "Repaint: D3",
      "Peeling on D3: scrape back to sound paint, and prime.",
      "Fading on D3: wash, and sand lightly.",
      "“Under the windows”",
    ]
    expect tab.count(css(".outlined")) == 1 and tab.count(css(".outlined:nth-child(28)")) == 1
  })
}

// The heron's C1 is 0.36 m² of sky, which takes 99 ml. The train's two squares of sky take 137.5
// ml.
test "a day's packing list adds up its walls, and has what each needs to reach it" with test_tabs {
  play(() => {
    painter = town_painter()
    for (wall_id, labels) in [("train", "A1"), ("heron", "C1"), ("train", "B1")] {
      _ = plan_repair(painter, wall_id, labels, day: 5)
    }

    tab = painter.open_tab("/visits/2027-03-05")
    expect tab.texts(css(".stats dd")) == ["a ladder and a lift", "3", "0.86 m²", "240 ml"]
    expect tab.texts(css(".mixes strong")) == ["100 ml", "140 ml"]
    expect tab.texts(css(".pots li")) == [
      "Titanium white 206 ml",
      "Yellow ochre 15 ml",
      "Pyrrole red 5 ml",
      "Ultramarine blue 14 ml",
      "Wash 50 ml",
    ]
    expect tab.texts(css(".reach"))
      == ["Lift The top edge is 5.0 m up.", "Ladder The top edge is 2.5 m up."]
  })
}

test "a square that's only cleaned takes no paint, but she still has to reach it" with test_tabs {
  play(() => {
    painter = town_painter()
    plan = plan_repair(painter, "heron", "F1 A8", day: 5, clean_only: "F1")
    tab = painter.open_tab("/visits/2027-03-05")
    expect tab.texts(css(".stats dd")) == ["a lift", "2", "0.72 m²", "100 ml"]
    expect tab.count(css(".mixes tbody tr")) > 0 and not tab.screen().contains("Dawn apricot")
    expect not tab.is_visible("No paint is needed.")

    painter.send(treating(plan, "F1 A8"))
    wait(3s)
    expect tab.texts(css(".stats dd")) == ["a lift", "2", "0.72 m²", "0 ml"]
    expect tab.is_visible("No paint is needed.") and tab.count(css(".mixes, .tins")) == 0

    // Another wall's repainting that day needs paint after all.
    _ = plan_repair(painter, "train", "A1", day: 5)
    wait(3s)
    expect tab.texts(css(".mixes strong")) == ["70 ml"]
      and not tab.is_visible("No paint is needed.")
  })
}

test "a sheet tells the treatments apart, and warns of what cleaning leaves open" with test_tabs {
  play(() => {
    (painter, ann) = (town_painter(), joined("ann"))
    send_report(ann, "heron", "B7 C7 D7", :graffiti)
    send_report(ann, "heron", "B7 C7", :fading)
    send_report(ann, "heron", "A7 D7 L8", :peeling)
    send_report(ann, "heron", "C7", :damp)
    _ = plan_repair(painter, "heron", "A7 B7 C7 D7 E7", day: 5, clean_only: "C7 D7 E7")
    tab = painter.open_tab("/visits/2027-03-05")
    warnings: List<Text> = [
      "Peeling on D7: it will stay open, since cleaning doesn't mend it.",
      "Fading on C7: it will stay open, since cleaning doesn't mend it.",
    ]
    expect tab.texts(css(".preparation")) == [
      "Repaint: A7, B7",
      "Peeling on A7: scrape back to sound paint, and prime.",
      "Fading on B7: wash, and sand lightly.",
      "Graffiti on B7: lift it with remover, and seal the stain.",
      "Clean only: C7, D7, E7",
      warnings[0],
      warnings[1],
      "Damp on C7: brush off mold and salt, and let it dry.",
      "Graffiti on C7, D7: lift it with remover.",
    ]
    expect tab.texts(css(".stays-open")) == warnings

    // B7 is the 74th square, and C7 the 75th.
    expect tab.count(css(".outlined")) == 2 and tab.count(css(".outlined:nth-child(74)")) == 1
    expect tab.count(css(".square > .treatment-clean")) == 3
      and tab.count(css(".square:nth-child(75) > .treatment-clean")) == 1
  })
}

test "visits are listed soonest first, and one that was missed is overdue" with test_tabs {
  play(() => {
    painter = town_painter()
    at_first = painter.open_tab("/visits")
    expect at_first.is_visible("No repairs are planned.")
    at_first.close()

    _ = plan_repair(painter, "fox", "A3", day: 3)
    _ = plan_repair(painter, "train", "A4 B4", day: 2)
    _ = plan_repair(painter, "heron", "A8", day: 2)
    wait(48h)
    tab = painter.open_tab("/visits")
    expect tab.texts(css(".link-rows li")) == [
      "Tuesday, March 2, 2027 3 squares on Heron at Dawn and The 7:15 to Town Overdue",
      "Wednesday, March 3, 2027 1 square on Fox in the Orchard Lift",
    ]
    tab.click(css(".link-rows a", showing: "Fox"))
    expect tab.has_text(css(".reach"), "The ground slopes too much for a ladder.")
  })
}

test "a square can be added to an overdue repair, and its sheet then has both" with test_tabs {
  play(() => {
    painter = town_painter()
    plan = plan_repair(painter, "train", "A1", title: "Sky", day: 2)
    wait(72h)
    painter.send(Server.plans.extend(plan.id, squares("B1"), []))
    tab = painter.open_tab("/visits/2027-03-02")
    expect tab.is_visible("Overdue") and tab.texts(css(".bottles li")) == ["Wash 30 ml"]
    expect tab.texts(css(".stats dd")) == ["a ladder", "2", "0.50 m²", "140 ml"]
    expect tab.texts(css(".mixes tbody tr")) == [
      "Morning blue 126 ml Titanium white (9 parts) 14 ml Ultramarine blue (1 part) 0.50 m² 2 coats, 8 m²/L 140 ml",
    ]
  })
}

test "the painter records part of a repair, and the resident sees just that part" with test_tabs {
  play(() => {
    painter = with_train_reports()
    _ = plan_repair(painter, "train", "D3 E3", title: "Carriage", day: 1)
    (tab, ann) = (painter.open_tab("/visits/2027-03-01"), signed_in("ann").open_tab("/reports/1"))
    expect ann.texts(css(".answers li")) == ["Peeling: D3, E3 Waiting"]
    tab.click("Record Carriage as done")
    tab.type("Treatment of E3", "Not done")
    expect tab.has_text(css("dialog"), "Residents whose reports this answers will be emailed")
    tab.click("Record the repair")
    expect tab.is_visible("There's nothing left to do on this day.")

    wait(2s)
    expect ann.texts(css(".answers li"))
      == ["Peeling: D3 Repaired Mar 1, 2027", "Peeling: E3 Waiting"]
    expect ann.is_visible("Open: 1 of 2 waiting")
      and ann.count(css(".square:nth-child(28) .repaired")) == 1
  })
}

test "the record starts from the plan, and she can change any square" with test_tabs {
  play(() => {
    (painter, ann) = (town_painter(), joined("ann"))
    send_report(ann, "heron", "B7 C7 D7", :graffiti)
    _ = plan_repair(painter, "heron", "B7 C7 D7", title: "Tags", day: 1, clean_only: "C7")
    tab = painter.open_tab("/visits/2027-03-01")
    tab.click("Record Tags as done")
    expect ["B7", "C7", "D7"].map(it => tab.value("Treatment of {it}"))
      == ["repaint", "clean", "repaint"]
    tab.click("All: Not done")
    tab.click("Record the repair")
    expect tab.is_visible("Record at least one square as repainted or cleaned.")

    tab.type("Treatment of C7", "Repainted")
    tab.type("Treatment of D7", "Cleaned")
    tab.click("Record the repair")
    hers = ann.open_tab("/reports/1")
    expect hers.texts(css(".answers li")) == [
      "Graffiti: B7 Waiting",
      "Graffiti: C7 Repaired Mar 1, 2027",
      "Graffiti: D7 Repaired by cleaning Mar 1, 2027",
    ]
    expect hers.is_visible("Open: 1 of 3 waiting") and hers.count(css(".square .repaired")) == 2
  })
}

test "a cleaning that goes as planned closes the graffiti, whatever peels meanwhile"
    with test_tabs {
  play(() => {
    (painter, ann, bo) = (town_painter(), joined("ann"), joined("bo"))
    send_report(ann, "heron", "C7", :graffiti)
    _ = plan_repair(painter, "heron", "C7", title: "Tags", day: 1, clean_only: "C7")
    tab = painter.open_tab("/visits/2027-03-01")
    tab.click("Record Tags as done")
    send_report(bo, "heron", "C7", :peeling)
    wait(3s)
    tab.click("Record the repair")
    expect tab.is_visible("There's nothing left to do on this day.")

    (hers, his) = (ann.open_tab("/reports/1"), bo.open_tab("/reports/1"))
    expect hers.is_visible("Repaired by cleaning Mar 1, 2027") and hers.is_visible("Closed")
    expect his.texts(css(".answers li")) == ["Peeling: C7 Waiting"]
  })
}

test "a treatment that's changed behind the painter's back isn't recorded unseen" with test_tabs {
  play(() => {
    painter = with_train_reports()
    plan = plan_repair(painter, "train", "D3", title: "Carriage", day: 1)
    tab = painter.open_tab("/visits/2027-03-01")
    tab.click("Record Carriage as done")
    signed_in("admin").send(treating(plan, "D3"))
    wait(each(0s, 3s))  // before and after her page hears of it
    tab.click("Record the repair")
    expect tab.has_text(css("dialog"), "has changed since") and planned(painter, "train").size == 1
    expect tab.value("Treatment of D3") == "clean"
  })
}

test "recording an overdue repair asks when it was finished" with test_tabs {
  play(() => {
    painter = with_train_reports()
    _ = plan_repair(painter, "train", "A1 D3 E3", title: "Carriage", day: 2)
    wait(72h)
    send_report(joined("di"), "train", "D3", :graffiti)
    tab = painter.open_tab("/visits/2027-03-02")
    tab.click("Record Carriage as done")
    tab.click("Record the repair")
    expect planned(painter, "train").size == 1

    tab.type("Finished at", "2027-03-09T15:00")
    tab.click("Record the repair")
    expect tab.is_visible("That time hasn't come yet.")
    tab.type("Finished at", "2027-03-02T15:00")
    tab.click("Record the repair")
    expect open_reports(painter, "train").map(it => it.sender) == ["di"]
    expect signed_in("cy").open_tab("/reports/1").is_visible("Repaired Mar 2, 2027")
  })
}

test "a report that comes while she's recording a repair isn't closed unread" with test_tabs {
  play(() => {
    (painter, di) = (with_train_reports(), joined("di"))
    _ = plan_repair(painter, "train", "D3", title: "Carriage", day: 1)
    tab = painter.open_tab("/visits/2027-03-01")
    tab.click("Record Carriage as done")
    wait(5m)
    send_report(di, "train", "D3", :peeling)
    wait(2s)
    tab.click("Record the repair")
    expect not di.send(Server.reports.one(1)).is_closed
    expect tab.has_text(css("dialog"), "wasn't on your sheet. Choose “Earlier”")

    tab.click("Earlier")
    tab.type("Finished at", "2027-03-01T09:03")
    tab.click("Record the repair")
    expect open_reports(painter, "train").map(it => it.sender) == ["ann", "bo", "di"]
    expect painter.send(Server.review.wall("train")).flags.squares() == squares("D3")
      and signed_in("cy").send(Server.reports.one(1)).is_closed
  })
}

test "a square that's added behind the painter's back isn't recorded unseen" with test_tabs {
  play(() => {
    painter = with_train_reports()
    plan = plan_repair(painter, "train", "D3", title: "Carriage", day: 1)
    tab = painter.open_tab("/visits/2027-03-01")
    tab.click("Record Carriage as done")
    signed_in("admin").send(Server.plans.extend(plan.id, squares("A1"), []))
    wait(2s)
    tab.click("Record the repair")
    expect tab.has_text(css("dialog"), "has changed since") and planned(painter, "train").size == 1
  })
}

test "the painter moves a repair to another day, and then cancels it" with test_tabs {
  play(() => {
    painter = with_train_reports()
    _ = plan_repair(painter, "train", "D3", title: "Carriage", day: 2)
    tab = painter.open_tab("/visits/2027-03-02")
    tab.click("Rename or move Carriage")
    tab.type("Day of the visit", "2027-03-09")
    tab.click("Save")
    expect tab.is_visible("It's on the visit sheet for Mar 9, 2027.")
    expect tab.is_visible("There's nothing left to do on this day.")

    tab.visit("/visits/2027-03-09")
    tab.click("Cancel Carriage")
    tab.click("Keep it")
    expect planned(painter, "train").size == 1
    tab.click("Cancel Carriage")
    tab.click("Cancel the repair")
    expect planned(painter, "train").is_empty()
  })
}

test "each repair on a sheet has only what was reported of its own squares" with test_tabs {
  play(() => {
    painter = with_train_reports()
    for labels in ["A1", "B1"] { _ = plan_repair(painter, "train", labels, day: 5) }
    tab = painter.open_tab("/visits/2027-03-05")
    expect tab.texts(css(".job p")) == [
      "A1 · 1 report",
      "Repaint: A1",
      "Fading on A1: wash, and sand lightly.",
      "B1 · 0 reports",
      "Repaint: B1",
    ]
    expect tab.attribute(css(".paint-name rect"), "fill") == "rgb(181 217 232)"
  })
}

// How many of these parts of the drawing aren't cut off by its frame.
fn count_in_frame(tab: BrowserTab, selector: Str) -> Int {
  frame = tab.bounding_box(css(".work-board"))
  tab.bounding_boxes(css(".work-board {selector}")).count(it => {
    frame.x - 1.0 <= it.x
      and it.x + it.width <= frame.x + frame.width + 1.0
      and frame.y - 1.0 <= it.y
      and it.y + it.height <= frame.y + frame.height + 1.0
  })
}

test "a drawing prints whole however it's zoomed and moved, and stays so on the screen"
    with test_tabs {
  set_time_limit(3m)
  play(() => {
    painter = town_painter()
    (wall_id, columns, rows) =
      each(("heron", 12, 8), ("fox", 12, 6), ("train", 12, 4), ("lighthouse", 9, 9))
    _ = plan_repair(painter, wall_id, "A1 B1 C2 F4", day: 5, clean_only: "A1 C2")
    tab = painter.open_tab("/visits/2027-03-05")
    tab.set_printing(true)
    whole = layout_of_drawing(tab)
    expect count_in_frame(tab, ".board :is(.square, span)") == whole.size
    tab.set_printing(false)

    for move in ["Zoom in", "left", "up", "+", "+", "right", "down", "-"] {
      before = layout_of_drawing(tab)
      if move == "Zoom in" { tab.click(move) } else { tab.press_in(css(".zoomable-frame"), move) }
      wait(1s)
      zoomed = layout_of_drawing(tab)
      tab.set_printing(true)
      expect layout_of_drawing(tab) == whole
      expect [".square", ".board-letters span", ".board-numbers span", ".treatment-clean"].map(
        it => count_in_frame(tab, it)
      ) == [columns * rows, columns, rows, 2]
      tab.set_printing(false)
      wait(1s)
      expect layout_of_drawing(tab) == zoomed and (move is not "Zoom in" | "+" or zoomed != before)
    }
  })
}

// Where its squares, marks, letters and numbers are in its frame.
fn layout_of_drawing(tab: BrowserTab) -> List<Text> {
  frame = tab.bounding_box(css(".work-board"))
  tab.bounding_boxes(css(".work-board .board :is(.square, span)")).map(it => {
    "{(it.x - frame.x).to_fixed(1)} {(it.y - frame.y).to_fixed(1)} {it.width.to_fixed(1)}"
  })
}
