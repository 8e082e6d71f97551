import test_tabs { css }
import server/scenarios { kill, start, wait }
import ./account { joined }
import ./helpers {
  checking, clean_now, decline_all, fresh_form, plan_repair, record_now, recording, repair_now,
  send_report, town_painter,
}
import ./main { play, play_in }
import ./reports

with scenarios

test "later damage adds to a wall's history, and leaves its earlier repair as it was"
    with test_tabs {
  play(() => {
    (painter, ann) = (town_painter(), joined("ann"))
    send_report(ann, "train", "A1 B1 D3", :peeling, note: "Flakes")
    repair_now(painter, "train", "C3 D3")
    repair_now(painter, "fox", "D3")
    decline_all(painter, "train", "A1 B1", "It's a cloud.")
    wait(48h)
    send_report(ann, "train", "D3", :peeling, note: "Again")
    wait(1m)
    painter.send(checking("train", "D3", :damp, fresh_form(painter, "train"), "A leak"))
    wait(24h)
    repair_now(painter, "train", "D3")
    kill()
    start([])

    tab = painter.open_tab("/review/train")
    tab.click("History")
    expect tab.texts(css(".history tbody tr")) == [
      "Repainted by pia Mar 4, 2027 D3 Touch-up",
      "Found damp by pia Mar 3, 2027, 9:03 AM D3 A leak",
      "ann reported peeling Mar 3, 2027 D3 Again",
      "Declined for ann Mar 1, 2027 A1, B1 It's a cloud.",
      "Repainted by pia Mar 1, 2027 C3, D3 Touch-up",
      "ann reported peeling Mar 1, 2027 A1, B1, D3 Flakes",
    ]
    tab.click("C3")
    expect tab.texts(css(".history tbody tr")) == ["Repainted by pia Mar 1, 2027 C3, D3 Touch-up"]
  })
}

test "the history says which squares were repainted, and which were cleaned" with test_tabs {
  play(() => {
    painter = town_painter()
    record_now(painter, plan_repair(painter, "heron", "B7 C7 D7"), "C7", cleaned: "D7")
    wait(24h)
    clean_now(painter, "heron", "B7 C7")
    tab = painter.open_tab("/review/heron")
    tab.click("History")
    expect tab.texts(css(".history tbody tr")) == [
      "Cleaned by pia Mar 2, 2027 B7, C7 Touch-up",
      "Cleaned by pia Mar 1, 2027 D7 Touch-up",
      "Repainted by pia Mar 1, 2027 C7 Touch-up",
    ]
  })
}

test "a report has a line for each kind of damage, and for each time that it was declined"
    with test_tabs {
  play(() => {
    painter = town_painter()
    seen = helpers.sightings("E2 F2", :peeling) + helpers.sightings("B7", :graffiti)
    _ = joined("ann").send(Server.reports.send("heron", seen, "Near the bird"))
    wait(24h)
    decline_all(painter, "heron", "B7", "It washed off.")
    wait(24h)
    decline_all(painter, "heron", "E2", "It's a shadow.")
    tab = painter.open_tab("/review/heron")
    tab.click("History")
    lines: List<Text> = [
      "Declined for ann Mar 3, 2027 E2 It's a shadow.",
      "Declined for ann Mar 2, 2027 B7 It washed off.",
      "ann reported graffiti Mar 1, 2027 B7 Near the bird",
      "ann reported peeling Mar 1, 2027 E2, F2 Near the bird",
    ]
    expect tab.texts(css(".history tbody tr")) == lines
    tab.click("B7")
    expect tab.texts(css(".history tbody tr")) == lines[1..3]
  })
}

test "a search finds a day in the server's time zone" with test_tabs {
  play_in("PST8", () => {
    (painter, ann) = (town_painter(), joined("ann"))
    wait(24h * 3 + 20h)  // It's then 05:00 on March 5 in UTC.
    send_report(ann, "train", "A1", :peeling)
    tab = painter.open_tab("/review/train")
    tab.click("History")
    for (day, is_found) in [("Mar 4, 2027", true), ("Mar 5, 2027", false)] {
      tab.type("Search the history", day)
      wait(1s)
      expect tab.is_visible("ann reported peeling") == is_found
    }
  })
}

test "of entries that tie, the later one counts as newer, and the newest of a name comes first" {
  play(() => {
    (painter, ann) = (town_painter(), joined("ann"))
    send_report(ann, "train", "A1", :peeling, note: "report")
    at = ann.send(Server.reports.one(1)).sent_at
    for (note, made_at) in [("check 1", at), ("check 2", at), ("old check", at - 1h)] {
      painter.send(checking("train", "A1", :dry, :earlier(made_at), note))
    }

    painter.send(recording(plan_repair(painter, "train", "B1", "repair"), "B1", :earlier(at)))
    for (is_by_what, is_descending, expected) in [
      (false, true, "check 2, check 1, repair, report, old check"),
      (false, false, "old check, report, repair, check 1, check 2"),
      (true, false, "report, check 2, check 1, old check, repair"),
      (true, true, "repair, check 2, check 1, old check, report"),
    ] {
      wanted = Wanted { is_by_what, is_descending, page_size: 25 }
      found = painter.send(Server.history.of_wall("train", [], wanted))
      expect found.entries.map(it => it.note).join(", ") == expected
    }
  })
}

test "the history's pages, search and order cover all of its entries" with test_tabs {
  play(() => {
    (painter, ann, bo) = (town_painter(), joined("ann"), joined("Bo"))
    send_report(bo, "train", "C4", :damp, note: "By the café")
    wait(48h)
    for i in 1..=30 {
      send_report(ann, "train", "A1", :peeling, note: "Flake {i}")
      wait(1m)
    }

    tab = painter.open_tab("/review/train")
    tab.click("History")
    (notes, first) = (css(".history td:last-child"), css(".history tbody tr:first-child"))
    expect tab.texts(notes) == List.filled_by(25, i => "Flake {30 - i}")
    tab.click(css("nav button", text: "2"))
    expect tab.texts(notes) == List.filled_by(5, i => "Flake {5 - i}") + ["By the café"]

    // A selection with fewer pages than that shows its last.
    tab.click("C4, 1 damp")
    expect tab.texts(notes) == ["By the café"]
    tab.click("Clear")
    for words in ["CAFE", "bo damp", "c4", "mar 1, 2027 by"] {
      tab.type("Search the history", words)
      wait(1s)
      expect tab.texts(notes) == ["By the café"]
    }

    tab.type("Search the history", "")
    wait(1s)
    for (heading, top) in [
      ("What", "ann reported peeling Mar 3, 2027 A1 Flake 30"),
      ("What", "Bo reported damp Mar 1, 2027 C4 By the café"),
      ("When", "Bo reported damp Mar 1, 2027 C4 By the café"),
      ("When", "ann reported peeling Mar 3, 2027 A1 Flake 30"),
    ] {
      tab.click(css(".history th button", showing: heading))
      expect tab.texts(first) == [top]
    }
  })
}
