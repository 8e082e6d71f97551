import tasks
import test_tabs { css }
import server/scenarios { wait }
import ../share/grid { labels }
import ./account { signed_in }
import ./helpers {
  decline_all, just_now, march, plan_repair, planned, record_now, recording, squares, town_painter,
  treating, with_train_reports,
}
import ./main { play, play_in }
import ./review

with scenarios

test "planned squares leave the review, and come back if the repair is canceled" {
  play(() => {
    painter = with_train_reports()
    first = plan_repair(painter, "train", "E3 D3 E3")
    expect labels(first.squares) == "D3, E3"
    expect painter.send(Server.review.wall("train")).patches.map(it => labels(it.squares)) == ["A1"]

    painter.send(Server.plans.extend(first.id, squares("A1 B1"), []))
    extended = planned(painter, "train")[0]
    expect labels(extended.squares) == "A1, B1, D3, E3"
    expect painter.send(Server.plans.cancel(Seen.of(first))) fails e
      and e.code == "changed_elsewhere"

    painter.send(Server.plans.cancel(Seen.of(extended)))
    expect painter.send(Server.review.wall("train")).patches.size == 2
    expect painter.send(Server.plans.extend(first.id, squares("C1"), [])) fails e
      and e.message == "That repair has already been recorded or canceled."
  })
}

test "a square is in only one planned repair, and has to be on its wall" {
  play(() => {
    painter = town_painter()
    _ = plan_repair(painter, "train", "D3", title: "Carriage")
    _ = plan_repair(painter, "fox", "D3")
    other = plan_repair(painter, "train", "A1")
    for (chosen, message) in [
      ("C3 D3", "D3 is already in the planned repair “Carriage”."),
      ("A5", "This wall has no square A5."),
      ("", "Mark at least one square."),
    ] {
      expect plan_repair(painter, "train", chosen) fails e and e.message == message
      expect painter.send(Server.plans.extend(other.id, squares(chosen), [])) fails e
        and e.message == message
    }
  })
}

test "of two painters who plan the same square at once, just one succeeds" {
  play(() => {
    painters = [town_painter(), signed_in("admin")]
    planning =
      Server.plans.add("train", squares("D3"), [], Details { title: "Mine", day: march(2) })
    replies = simulate(only: [], () => tasks.map_index(2, i => painters[i].post_call(planning)))
    expect replies.count(reply => reply.status() == 200) == 1
    expect planned(painters[0], "train").size == 1
  })
}

test "a square keeps its treatment while its repair is extended, renamed or moved" {
  play(() => {
    painter = town_painter()
    first = plan_repair(painter, "heron", "B7 C7 D7", clean_only: "D7 C7 D7")
    expect labels(first.clean_only) == "C7, D7"
    painter.send(Server.plans.extend(first.id, squares("A1 B1"), squares("B1")))
    moved = Edit.of(first.details, Details { title: "Tags", day: march(9) })
    _ = painter.send(Server.plans.change(first.id, moved))
    extended = planned(painter, "heron")[0]
    expect labels(extended.clean_only) == "B1, C7, D7"

    painter.send(treating(extended, "B7 C7"))
    expect planned(painter, "heron").map(it => (labels(it.squares), labels(it.clean_only)))
      == [("A1, B1, B7, C7, D7", "B7, C7")]
  })
}

test "only a repair's own squares have a treatment, and one that's to be cleaned is taken" {
  play(() => {
    painter = with_train_reports()
    plan = plan_repair(painter, "train", "C3 D3", title: "Tags", clean_only: "D3")
    before = painter.send(Server.review.wall("train"))
    stray = "E3 isn't part of this repair."
    expect painter.send(treating(plan, "D3 E3")) fails e and e.message == stray
    expect plan_repair(painter, "train", "A1", clean_only: "E3") fails e and e.message == stray
    expect painter.send(Server.plans.extend(plan.id, squares("A1"), squares("E3"))) fails e
      and e.message == stray

    taken = "D3 is already in the planned repair “Tags”."
    expect plan_repair(painter, "train", "D3") fails e and e.message == taken
    expect decline_all(painter, "train", "D3", "No.") fails e and e.message == taken
    expect painter.send(Server.review.wall("train")) == before
  })
}

test "a screen that missed a change of treatment is refused, even if the change was undone" {
  play(() => {
    (painter, admin) = (with_train_reports(), signed_in("admin"))
    stale = plan_repair(painter, "train", "D3 E3")
    admin.send(treating(stale, "D3"))
    if each(false, true) { admin.send(treating(planned(admin, "train")[0], "")) }
    before = painter.send(Server.review.wall("train"))
    expect painter.send(treating(stale, "E3")) fails e and e.code == "changed_elsewhere"
    expect record_now(painter, stale, "D3 E3") fails e and e.code == "changed_elsewhere"
    expect painter.send(Server.review.wall("train")) == before

    // Saving the treatments as they stand is no change.
    current = before.planned[0]
    admin.send(Server.plans.set_treatments(Seen.of(current), current.clean_only))
    record_now(painter, current, "D3 E3")
  })
}

test "of two changes of treatment and a record at the same moment, just one is saved" {
  play(() => {
    (painter, admin) = (with_train_reports(), signed_in("admin"))
    plan = plan_repair(painter, "train", "D3 E3")
    finishing = recording(plan, "D3 E3", just_now(painter, plan))
    replies = simulate(only: [], () => tasks.map_index(3, i => match i {
      0 => painter.post_call(treating(plan, "D3"))
      1 => admin.post_call(treating(plan, "E3"))
      else => admin.post_call(finishing)
    }))

    saved = replies.map(reply => reply.status() == 200)
    left = planned(painter, "train").map(it => labels(it.clean_only))
    expect saved.count(it => it) == 1 and saved == [left == ["D3"], left == ["E3"], left.is_empty()]
  })
}

test "a repair can't be planned for a day that has passed, or moved to one" {
  play(() => {
    painter = town_painter()
    repair = plan_repair(painter, "train", "A1", day: 1)
    wait(48h)
    expect plan_repair(painter, "train", "B1", day: 2) fails e
      and e.message == "That day has already passed."

    moved = Edit.of(repair.details, Details { ..repair.details, day: march(2) })
    expect painter.send(Server.plans.change(repair.id, moved)) fails e
      and e.message == "That day has already passed."

    renamed = Details { title: "Sky", day: march(1) }
    _ = painter.send(Server.plans.change(repair.id, Edit.of(repair.details, renamed)))
    expect planned(painter, "train")[0].details == renamed
  })
}

test "a repair's name has to be readable, whether it's new or changed" {
  play(() => {
    painter = town_painter()
    repair = plan_repair(painter, "train", "A1")
    message = "Give the repair a name with at least one letter or digit."
    for title in helpers.unreadable {
      expect plan_repair(painter, "train", "B1", title) fails e and e.message == message
      renamed = Edit.of(repair.details, Details { ..repair.details, title })
      expect painter.send(Server.plans.change(repair.id, renamed)) fails e and e.message == message
    }

    expect planned(painter, "train") == [repair]

    name = helpers.readable[each(0..3)]
    _ = plan_repair(painter, "train", "B1", name)
    named = Edit.of(repair.details, Details { ..repair.details, title: name })
    _ = painter.send(Server.plans.change(repair.id, named))
    expect planned(painter, "train").map(it => it.details.title) == [name, name]
  })
}

test "a day passes by the town's clock, which is still on March 1 when UTC isn't" {
  play_in("PST8", () => {
    painter = town_painter()
    wait(20h)
    _ = plan_repair(painter, "train", "A1", day: 1)
    wait(4h)
    expect plan_repair(painter, "train", "B1", day: 1) fails e
      and e.message == "That day has already passed."
  })
}

// ## Through the page

test "the painter plans a patch, and then adds another square to it" with test_tabs {
  play(() => {
    tab = with_train_reports().open_tab("/review/train")
    tab.click(css(".patch", showing: "D3, E3"))
    tab.click("Plan a repair")
    expect tab.value("Day of the visit") == "2027-03-01"
    tab.type("Day of the visit", "2027-02-28")
    tab.click("Add to the visit sheet")
    expect tab.is_visible("Name the repair, in up to 80 characters.")
    tab.type("Name of the repair", "Carriage")
    tab.click("Add to the visit sheet")
    expect tab.is_visible("That day has already passed.")
    tab.type("Day of the visit", "2027-03-05")
    tab.click("Add to the visit sheet")
    expect tab.texts(css(".plan-link")) == ["Carriage Mar 5, 2027 · D3, E3"]
    expect tab.texts(css(".patch")) == ["A1 1 report"]

    tab.click("A1, 1 fading")
    tab.click("E3, 1 peeling, planned")
    expect tab.is_visible("Already in a planned repair: E3")
    tab.click("Add to…")
    tab.click("Carriage, Mar 5")
    tab.click("Add to the repair")
    expect planned(signed_in("admin"), "train")[0].clean_only.is_empty()
    expect tab.texts(css(".plan-link")) == ["Carriage Mar 5, 2027 · A1, D3, E3"]
    expect tab.count(css(".square .planned")) == 3

    tab.click("Review")
    expect tab.texts(css(".wall-card .row"))[0].starts_with("1 repair planned 3 open reports")
  })
}

test "the painter chooses treatments as she plans and adds, and changes them on the sheet"
    with test_tabs {
  play(() => {
    tab = with_train_reports().open_tab("/review/train")
    tab.click(css(".patch", showing: "D3, E3"))
    tab.click("Plan a repair")
    expect tab.value("Treatment of D3") == "repaint" and tab.value("Treatment of E3") == "repaint"
    tab.type("Name of the repair", "Carriage")
    tab.type("Treatment of E3", "Clean only")
    tab.click("Add to the visit sheet")

    tab.click("A1, 1 fading")
    tab.click("B1")
    tab.click("Add to…")
    tab.click("Carriage, Mar 1")
    tab.click("All: Clean only")
    tab.type("Treatment of B1", "Repaint")
    tab.click("Add to the repair")

    tab.visit("/visits/2027-03-01")
    expect tab.texts(css(".preparation strong")) == ["Repaint: B1, D3", "Clean only: A1, E3"]
    tab.click("Change treatments for Carriage")
    tab.click("All: Repaint")
    tab.click(css("dialog button", text: "Cancel"))
    tab.click("Change treatments for Carriage")
    tab.type("Treatment of A1", "Repaint")
    tab.type("Treatment of D3", "Clean only")
    tab.click("Save the treatments")
    expect tab.texts(css(".preparation strong")) == ["Repaint: A1, B1", "Clean only: D3, E3"]
  })
}

test "a change of treatment doesn't undo one that was saved while her dialog was open"
    with test_tabs {
  play(() => {
    (painter, admin) = (town_painter(), signed_in("admin"))
    plan = plan_repair(painter, "train", "D3 E3", title: "Carriage", day: 1)
    tab = painter.open_tab("/visits/2027-03-01")
    tab.click("Change treatments for Carriage")
    tab.type("Treatment of D3", "Clean only")
    admin.send(treating(plan, "E3"))
    wait(each(0s, 3s))  // before and after her page hears of it
    tab.click("Save the treatments")
    expect tab.has_text(css("dialog"), "has changed since")
    expect labels(planned(admin, "train")[0].clean_only) == "E3"

    expect tab.value("Treatment of E3") == "clean"
    tab.click("Save the treatments")
    expect labels(planned(admin, "train")[0].clean_only) == "D3, E3"
  })
}

test "the painter is told if a square was planned while her dialog was open" with test_tabs {
  play(() => {
    tab = with_train_reports().open_tab("/review/train")
    tab.click(css(".patch", showing: "D3, E3"))
    tab.click("Plan a repair")
    tab.type("Name of the repair", "Mine")
    _ = plan_repair(signed_in("admin"), "train", "E3", title: "Theirs")
    wait(2s)
    tab.click("Add to the visit sheet")
    expect tab.is_visible("E3 is already in the planned repair “Theirs”.")
  })
}
