import test_tabs { BrowserTab, css }
import server/scenarios { TestClient, wait }
import ../share/grid { labels }
import ./account { joined }
import ./helpers {
  decline_all, plan_repair, recording, repair_now, send_report, squares, town_painter,
}
import ./main { play }
import ./review { with_train_reports }

with scenarios

fn flags(painter: TestClient, wall_id: Str = "train") -> Text {
  labels(painter.send(Server.review.wall(wall_id)).flags.squares())
}

fn find(painter: TestClient, checked: Str, finding: Finding, wall_id: Str = "train") {
  painter.send(Server.moisture.record(wall_id, squares(checked), finding, ""))
  wait(1m)
}

// The heron's F2 has been repaired, and Ann has then reported it peeling. Returns the painter.
fn with_f2_peeled() -> TestClient {
  painter = town_painter()
  repair_now(painter, "heron", "F2")
  send_report(joined("ann"), "heron", "F2", :peeling)
  painter
}

test "only peeling, on a square that was repaired, is flagged" {
  play(() => {
    (painter, di) = (with_train_reports(), joined("di"))
    repair_now(painter, "train", "A1 D3")
    decline_all(painter, "train", "E3", "It's sound.")
    expect flags(painter) == ""

    send_report(di, "train", "A1", each(:fading, :damp, :graffiti))
    send_report(di, "train", "C3 D3 E3", :peeling)
    send_report(di, "fox", "A1", :peeling)
    expect flags(painter) == "D3" and flags(painter, "fox") == ""
  })
}

test "a flag stays until a check finds the square dry, and comes back if it peels again" {
  play(() => {
    (painter, di) = (with_train_reports(), joined("di"))
    repair_now(painter, "train", "D3 E3")
    send_report(di, "train", "D3 E3", :peeling)
    decline_all(painter, "train", "D3", "The gutter has to be mended first.")
    repair_now(painter, "train", "E3")
    find(painter, "D3 E3", :damp)
    expect flags(painter) == "D3, E3"

    find(painter, "D3", :dry)
    expect flags(painter) == "E3"
    send_report(di, "train", "D3", :peeling)
    expect flags(painter) == "D3, E3"
  })
}

test "damp is flagged after a mistaken dry, and where nothing has peeled" {
  play(() => {
    painter = with_f2_peeled()
    find(painter, "F2", :dry, "heron")
    expect flags(painter, "heron") == ""

    label = each("F2", "C7")
    find(painter, label, :damp, "heron")
    expect flags(painter, "heron") == label
  })
}

test "a dry check clears the flag on its own wall only" {
  play(() => {
    (painter, di) = (with_train_reports(), joined("di"))
    for wall_id in ["fox", "train"] {
      repair_now(painter, wall_id, "D3")
      send_report(di, wall_id, "D3", :peeling)
    }

    find(painter, "D3", :dry)
    expect flags(painter) == "" and flags(painter, "fox") == "D3"
  })
}

test "peeling between a repair and its late record is flagged" {
  play(() => {
    painter = with_train_reports()
    (plan, finished_at) = (plan_repair(painter, "train", "D3 E3"), Clock.now())
    wait(240h)
    send_report(joined("di"), "train", "E3", :peeling)
    painter.send(recording(plan, "D3 E3", :earlier(finished_at)))
    expect flags(painter) == "E3"
  })
}

test "a flag shows on the overview, the drawing and the visit sheet" with test_tabs {
  play(() => {
    painter = with_train_reports()
    repair_now(painter, "train", "A1 D3 E3")
    send_report(joined("di"), "train", "A1 D3 E3", :peeling)
    _ = plan_repair(painter, "train", "C3 D3 E3")
    tab = painter.open_tab("/review")
    expect tab.is_visible("3 to check for moisture")

    tab.visit("/review/train")
    expect tab.count(css(".square .flag")) == 3
      and tab.is_visible("A1, 1 peeling, check for moisture")
    tab.click(css(".plan-link"))
    expect tab.texts(css(".moisture strong")) == ["Check for moisture: D3, E3."]
    for label in ["Record a check", "E3", "Dry, so clear the flag", "Save the check"] {
      tab.click(label)
    }

    expect tab.texts(css(".moisture strong")) == ["Check for moisture: E3."]
  })
}

fn warning(tab: BrowserTab) -> List<Text> { tab.texts(css(".moisture p")) }

test "the warning says which squares were found damp, and which peeled" with test_tabs {
  play(() => {
    painter = with_train_reports()
    repair_now(painter, "train", "A1 D3")
    send_report(joined("di"), "train", "A1 D3", :peeling)
    find(painter, "B1 D3", :damp)
    _ = plan_repair(painter, "train", "C3 D3")
    tab = painter.open_tab("/review/train")
    expect warning(tab) == [
      "Check for moisture: A1, B1, D3.",
      "Found damp: B1, D3.",
      "Peeled after a repair: A1, D3.",
    ]

    tab.click("B1, check for moisture")
    expect warning(tab) == ["Check for moisture: B1.", "Found damp: B1."]
    tab.visit("/visits/2027-03-20")
    expect warning(tab)
      == ["Check for moisture: D3.", "Found damp: D3.", "Peeled after a repair: D3."]
  })
}
