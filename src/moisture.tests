import tasks
import test_tabs { BrowserTab, css }
import server/scenarios { TestClient, kill, start, wait }
import ../share/damage { Damage }
import ../share/grid { labels }
import ./account { joined, signed_in }
import ./helpers {
  checking, clean_now, click_each, decline_all, fresh_form, plan_repair, record_now, recording,
  repair_now, send_report, sightings, town_painter, with_train_reports,
}
import ./main { play }
import ./reports
import ./review

with scenarios

fn flags(painter: TestClient, wall_id: Str = "train") -> Text {
  labels(painter.send(Server.review.wall(wall_id)).flags.squares())
}

fn find(painter: TestClient, checked: Str, finding: Finding, wall_id: Str = "train") {
  painter.send(checking(wall_id, checked, finding, fresh_form(painter, wall_id)))
  wait(1m)
}

// The heron's F2 has been repaired, and Ann has then reported it peeling. Returns the painter.
fn with_f2_peeled() -> TestClient {
  painter = town_painter()
  repair_now(painter, "heron", "F2")
  send_report(joined("ann"), "heron", "F2", :peeling)
  painter
}

test "a report flags a square only if it's of peeling, and comes after a repainting" {
  play(() => {
    (painter, di) = (with_train_reports(), joined("di"))
    repair_now(painter, "train", "A1 D3")
    decline_all(painter, "train", "E3", "It's sound.")
    expect flags(painter) == ""

    send_report(di, "train", "A1", each(:fading, :damp, :graffiti))
    send_report(di, "train", "C3 D3 E3", :peeling)
    send_report(di, "fox", "A1", :peeling)
    expect flags(painter) == "D3" and flags(painter, "fox") == ""
  })
}

test "cleaning neither sets nor clears a flag" {
  play(() => {
    (painter, bo) = (town_painter(), joined("bo"))
    record_now(painter, plan_repair(painter, "heron", "C7 D7"), "C7", cleaned: "D7")
    wait(1m)
    send_report(bo, "heron", "C7 D7", :peeling)
    expect flags(painter, "heron") == "C7"

    find(painter, "E7", :damp, "heron")
    clean_now(painter, "heron", "C7 E7")
    expect flags(painter, "heron") == "C7, E7"
    expect bo.send(Server.reports.one(1)).marks.all(it => it.answer is :waiting)
  })
}

test "a flag stays until a check finds the square dry, and comes back if it peels again" {
  play(() => {
    (painter, di) = (with_train_reports(), joined("di"))
    repair_now(painter, "train", "D3 E3")
    send_report(di, "train", "D3 E3", :peeling)
    decline_all(painter, "train", "D3", "The gutter has to be mended first.")
    repair_now(painter, "train", "E3")
    find(painter, "D3 E3", :damp)
    expect flags(painter) == "D3, E3"

    find(painter, "D3", :dry)
    expect flags(painter) == "E3"
    send_report(di, "train", "D3", :peeling)
    expect flags(painter) == "D3, E3"
  })
}

test "damp is flagged after a mistaken dry, and where nothing has peeled" {
  play(() => {
    painter = with_f2_peeled()
    find(painter, "F2", :dry, "heron")
    expect flags(painter, "heron") == ""

    label = each("F2", "C7")
    find(painter, label, :damp, "heron")
    expect flags(painter, "heron") == label
  })
}

test "a dry check clears the flag on its own wall only" {
  play(() => {
    (painter, di) = (with_train_reports(), joined("di"))
    for wall_id in ["fox", "train"] {
      repair_now(painter, wall_id, "D3")
      send_report(di, wall_id, "D3", :peeling)
    }

    find(painter, "D3", :dry)
    expect flags(painter) == "" and flags(painter, "fox") == "D3"
  })
}

test "peeling between a repair and its late record is flagged" {
  play(() => {
    painter = with_train_reports()
    (plan, finished_at) = (plan_repair(painter, "train", "D3 E3"), Clock.now())
    wait(240h)
    send_report(joined("di"), "train", "E3", :peeling)
    painter.send(recording(plan, "D3 E3", :earlier(finished_at)))
    expect flags(painter) == "E3"
  })
}

test "a flag shows on the overview, the drawing and the visit sheet" with test_tabs {
  play(() => {
    painter = with_train_reports()
    repair_now(painter, "train", "A1 D3 E3")
    send_report(joined("di"), "train", "A1 D3 E3", :peeling)
    _ = plan_repair(painter, "train", "C3 D3 E3")
    tab = painter.open_tab("/review")
    expect tab.is_visible("3 to check for moisture")

    tab.visit("/review/train")
    expect tab.count(css(".square .flag")) == 3
      and tab.is_visible("A1, 1 peeling, check for moisture")
    tab.click(css(".plan-link"))
    expect tab.texts(css(".moisture strong")) == ["Check for moisture: D3, E3."]
    click_each(tab, "Record a check;E3;Dry;Save the check")
    expect tab.texts(css(".moisture strong")) == ["Check for moisture: E3."]
  })
}

fn warning(tab: BrowserTab) -> List<Text> { tab.texts(css(".moisture p")) }

test "the warning says which squares were found damp, and which peeled" with test_tabs {
  play(() => {
    painter = with_train_reports()
    repair_now(painter, "train", "A1 D3")
    send_report(joined("di"), "train", "A1 D3", :peeling)
    find(painter, "B1 D3", :damp)
    _ = plan_repair(painter, "train", "C3 D3")
    tab = painter.open_tab("/review/train")
    expect warning(tab) == [
      "Check for moisture: A1, B1, D3.",
      "Found damp: B1, D3.",
      "Peeled after a repair: A1, D3.",
    ]

    tab.click("B1, check for moisture")
    expect warning(tab) == ["Check for moisture: B1.", "Found damp: B1."]
    tab.visit("/visits/2027-03-20")
    expect warning(tab)
      == ["Check for moisture: D3.", "Found damp: D3.", "Peeled after a repair: D3."]
  })
}

test "damp that's found before anything peels is flagged, and outlasts a repair" with test_tabs {
  play(() => {
    (painter, ann) = (town_painter(), joined("ann"))
    send_report(ann, "heron", "C7", :damp)
    tab = painter.open_tab("/review/heron")
    expect warning(tab).is_empty()

    click_each(tab, "C7, 1 damp;D7;Record a moisture check;Damp;Save the check")
    expect warning(tab) == ["Check for moisture: C7, D7.", "Found damp: C7, D7."]
    tab.visit("/review")
    expect tab.is_visible("2 to check for moisture")

    plan = plan_repair(painter, "heron", "C7")
    tab.visit("/visits/2027-03-20")
    expect warning(tab) == ["Check for moisture: C7.", "Found damp: C7."]
    record_now(painter, plan, "C7")
    expect ann.open_tab("/reports/1").texts(css(".answers li")) == ["Damp: C7 Repaired Mar 1, 2027"]
    expect flags(painter, "heron") == "C7, D7"

    tab.visit("/review/heron")
    click_each(tab, "Record a check;Dry")
    tab.click(css("dialog label", text: "D7"))
    tab.click("Save the check")
    expect warning(tab) == ["Check for moisture: D7.", "Found damp: D7."]
  })
}

test "the review offers a check of a square that's planned" with test_tabs {
  play(() => {
    painter = town_painter()
    _ = plan_repair(painter, "heron", "A8")
    click_each(
      painter.open_tab("/review/heron"),
      "A8, planned;Record a moisture check;Damp;Save the check",
    )
    expect flags(painter, "heron") == "A8"
  })
}

// ## When a check was made

// Returns the painter's tab, on the heron's review, with the warning's form open.
fn open_form(painter: TestClient) -> BrowserTab {
  tab = painter.open_tab("/review/heron")
  tab.click("Record a check")
  tab
}

fn saved_checks(painter: TestClient) -> Int {
  helpers.history_of(painter, "heron").count(it => it.event is :checked(_))
}

fn save_for(tab: BrowserTab, finding: Str, checked_at: Str) {
  click_each(tab, "{finding};Earlier")
  tab.type("Checked at", checked_at)
  tab.click("Save the check")
}

test "Monday's reading doesn't clear Tuesday's peeling" with test_tabs {
  play(() => {
    (painter, ann) = (town_painter(), joined("ann"))
    wait(96h)
    repair_now(painter, "heron", "F2")  // on Friday, March 5
    wait(24h)
    send_report(ann, "heron", "F2", :peeling)
    wait(72h)
    send_report(ann, "heron", "F2", :peeling)  // on Tuesday, just after 09:00
    wait(24h)
    tab = open_form(painter)
    save_for(tab, "Dry", "2027-03-08T10:00")
    expect warning(tab) == ["Check for moisture: F2.", "Peeled after a repair: F2."]

    tab.click("Record a check")
    save_for(tab, "Dry", "2027-03-09T11:00")
    expect warning(tab).is_empty()
  })
}

test "peeling that's reported while her form is open isn't cleared unread" with test_tabs {
  play(() => {
    painter = with_f2_peeled()
    tab = open_form(painter)
    send_report(joined("bo"), "heron", "F2", :peeling)
    wait(2s)
    click_each(tab, "Dry;Save the check")
    expect flags(painter, "heron") == "F2"
    expect saved_checks(painter) == 0
    expect tab.has_text(css("dialog"), "Choose “Earlier”, and say when you checked.")

    click_each(tab, "Damp;Save the check")
    expect warning(tab)
      == ["Check for moisture: F2.", "Found damp: F2.", "Peeled after a repair: F2."]
  })
}

test "damp from an hour ago takes back a mistaken dry, and the history has both" with test_tabs {
  play(() => {
    tab = open_form(with_f2_peeled())
    click_each(tab, "Dry;Save the check")
    expect warning(tab).is_empty()

    click_each(tab, "F2, 1 peeling;Record a moisture check")
    save_for(tab, "Damp", "2027-03-01T08:01")
    expect warning(tab) == ["Check for moisture: F2.", "Found damp: F2."]
    tab.click("History")
    expect tab.texts(css(".history tbody tr")) == [
      "Found dry by pia Mar 1, 2027, 9:01 AM F2",
      "ann reported peeling Mar 1, 2027 F2",
      "Repainted by pia Mar 1, 2027 F2 Touch-up",
      "Found damp by pia Mar 1, 2027, 8:01 AM F2",
    ]
  })
}

test "damp is cleared only by a dry check that's saved after it, and made no earlier" {
  play(() => {
    painter = town_painter()
    monday = Clock.now()  // at 09:00
    wait(48h)
    for (finding, at, flagged) in [
      (Finding.damp, monday + 25h, "A8"),
      (Finding.dry, monday + 1h, "A8"),
      (Finding.dry, monday + 25h - 1ms, "A8"),
      (Finding.dry, monday + 25h, ""),
      (Finding.damp, monday, "A8"),
    ] {
      painter.send(checking("heron", "A8", finding, :earlier(at)))
      expect flags(painter, "heron") == flagged
    }
  })
}

test "a dry check clears peeling from the very moment that it was made, and no later" {
  play(() => {
    painter = with_f2_peeled()
    (gap, flagged) = each((0ms, ""), (1ms, "F2"))
    sent_at = signed_in("ann").send(Server.reports.one(1)).sent_at
    painter.send(checking("heron", "F2", :dry, :earlier(sent_at - gap)))
    expect flags(painter, "heron") == flagged
  })
}

test "news of other squares, or of other damage, doesn't stop a dry check" with test_tabs {
  play(() => {
    painter = with_f2_peeled()
    tab = open_form(painter)
    (wall_id, label, damage) = each(
      ("heron", "G2", Damage.peeling),
      ("heron", "F2", Damage.fading),
      ("heron", "F2", Damage.damp),
      ("fox", "F2", Damage.peeling),
    )

    send_report(joined("bo"), wall_id, label, damage)
    wait(2s)
    click_each(tab, "Dry;Save the check")
    expect flags(painter, "heron") == ""
  })
}

test "each form asks for the time if another painter has just recorded damp, even of last week"
    with test_tabs {
  play(() => {
    painter = with_f2_peeled()
    _ = plan_repair(painter, "heron", "F2")
    (address, presses) = each(
      ("/review/heron", "Record a check"),
      ("/review/heron", "F2, 1 peeling, planned, check for moisture;Record a moisture check"),
      ("/visits/2027-03-20", "Record a check"),
    )

    tab = painter.open_tab(address)
    click_each(tab, presses)
    signed_in("admin").send(checking("heron", "F2", :damp, :earlier(Clock.now() - 168h)))
    wait(5m)
    click_each(tab, "Dry;Save the check")
    expect tab.has_text(css("dialog"), "Choose “Earlier”") and saved_checks(painter) == 1

    save_for(tab, "Dry", "2027-03-01T09:05")
    expect flags(painter, "heron") == ""
  })
}

test "the flags outlast a restart of the server" {
  play(() => {
    painter = town_painter()
    repair_now(painter, "heron", "F2 G2")
    send_report(joined("ann"), "heron", "F2 G2", :peeling)
    find(painter, "F2 G2", :damp, "heron")
    find(painter, "F2", :dry, "heron")
    kill()
    start([])
    found = painter.send(Server.review.wall("heron")).flags
    expect labels(found.damp) == "G2" and labels(found.peeled) == "G2"
  })
}

test "a check needs squares of its wall, a time in the last 60 days, and a painter" {
  play(() => {
    (painter, now, finding) = (town_painter(), Clock.now(), each(Finding.dry, :damp))
    for (checked, at, message) in [
      ("", now, "Mark at least one square."),
      ("F2 M1", now, "This wall has no square M1."),
      ("F2", now + 1h, "That time hasn't come yet."),
      ("F2", now - 24h * 61, "Give a time in the last 60 days."),
    ] {
      expect painter.send(checking("heron", checked, finding, :earlier(at))) fails e
        and e.message == message
    }

    valid = checking("heron", "F2", finding, :earlier(now - 24h * 59))
    expect joined("ann").post_call(valid).status() == 403 and saved_checks(painter) == 0
    painter.send(valid)
    expect saved_checks(painter) == 1
  })
}

test "a dry check doesn't clear the damp or the later peeling that it races with" {
  play(() => {
    (painter, admin, bo) = (with_f2_peeled(), signed_in("admin"), joined("bo"))
    made = fresh_form(painter, "heron")
    replies = simulate(only: [], () => tasks.map_index(3, i => match i {
      0 => painter.post_call(checking("heron", "F2", :dry, made))
      1 => admin.post_call(checking("heron", "F2", :damp, made))
      else => bo.post_call(Server.reports.send("heron", sightings("F2", :peeling), ""))
    }))

    expect replies[0].status() is 200 | 400 and replies[1..].all(reply => reply.status() == 200)
    expect saved_checks(painter) == if replies[0].status() == 200 { 2 } else { 1 }
    found = painter.send(Server.review.wall("heron")).flags
    expect labels(found.damp) == "F2"

    // Peeling that's reported in the check's own millisecond counts as at its time.
    sent_at = bo.send(Server.reports.one(1)).sent_at
    is_tie = helpers.history_of(painter, "heron")
      .any(it => it.event == :checked(:dry) and it.at == sent_at)
    expect labels(found.peeled) == if is_tie { "" } else { "F2" }
  })
}
