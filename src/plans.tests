import tasks
import test_tabs { css }
import server/scenarios { wait }
import ../share/grid { labels }
import ./account { signed_in }
import ./helpers { march, plan_repair, planned, squares, town_painter }
import ./main { play, play_in }
import ./review { with_train_reports }

with scenarios

test "planned squares leave the review, and come back if the repair is canceled" {
  play(() => {
    painter = with_train_reports()
    first = plan_repair(painter, "train", "E3 D3 E3")
    expect labels(first.squares) == "D3, E3"
    expect painter.send(Server.review.wall("train")).patches.map(it => labels(it.squares)) == ["A1"]

    painter.send(Server.plans.extend(first.id, squares("A1 B1")))
    extended = planned(painter, "train")[0]
    expect labels(extended.squares) == "A1, B1, D3, E3"
    expect painter.send(Server.plans.cancel(Seen.of(first))) fails e
      and e.code == "changed_elsewhere"

    painter.send(Server.plans.cancel(Seen.of(extended)))
    expect painter.send(Server.review.wall("train")).patches.size == 2
    expect painter.send(Server.plans.extend(first.id, squares("C1"))) fails e
      and e.message == "That repair has already been recorded or canceled."
  })
}

test "a square is in only one planned repair, and has to be on its wall" {
  play(() => {
    painter = town_painter()
    _ = plan_repair(painter, "train", "D3", title: "Carriage")
    _ = plan_repair(painter, "fox", "D3")
    other = plan_repair(painter, "train", "A1")
    for (chosen, message) in [
      ("C3 D3", "D3 is already in the planned repair “Carriage”."),
      ("A5", "This wall has no square A5."),
      ("", "Mark at least one square."),
    ] {
      expect plan_repair(painter, "train", chosen) fails e and e.message == message
      expect painter.send(Server.plans.extend(other.id, squares(chosen))) fails e
        and e.message == message
    }
  })
}

test "of two painters who plan the same square at once, just one succeeds" {
  play(() => {
    painters = [town_painter(), signed_in("admin")]
    planning = Server.plans.add("train", squares("D3"), Details { title: "Mine", day: march(2) })
    replies = simulate(only: [], () => tasks.map_index(2, i => painters[i].post_call(planning)))
    expect replies.count(reply => reply.status() == 200) == 1
    expect planned(painters[0], "train").size == 1
  })
}

test "a repair can't be planned for a day that has passed, or moved to one" {
  play(() => {
    painter = town_painter()
    repair = plan_repair(painter, "train", "A1", day: 1)
    wait(48h)
    expect plan_repair(painter, "train", "B1", day: 2) fails e
      and e.message == "That day has already passed."

    moved = Edit.of(repair.details, Details { ..repair.details, day: march(2) })
    expect painter.send(Server.plans.change(repair.id, moved)) fails e
      and e.message == "That day has already passed."

    renamed = Details { title: "Sky", day: march(1) }
    _ = painter.send(Server.plans.change(repair.id, Edit.of(repair.details, renamed)))
    expect planned(painter, "train")[0].details == renamed
  })
}

test "a repair's name has to be readable, whether it's new or changed" {
  play(() => {
    painter = town_painter()
    repair = plan_repair(painter, "train", "A1")
    message = "Give the repair a name with at least one letter or digit."
    for title in helpers.unreadable {
      expect plan_repair(painter, "train", "B1", title) fails e and e.message == message
      renamed = Edit.of(repair.details, Details { ..repair.details, title })
      expect painter.send(Server.plans.change(repair.id, renamed)) fails e and e.message == message
    }

    expect planned(painter, "train") == [repair]

    name = helpers.readable[each(0..3)]
    _ = plan_repair(painter, "train", "B1", name)
    named = Edit.of(repair.details, Details { ..repair.details, title: name })
    _ = painter.send(Server.plans.change(repair.id, named))
    expect planned(painter, "train").map(it => it.details.title) == [name, name]
  })
}

test "a day passes by the town's clock, which is still on March 1 when UTC isn't" {
  play_in("PST8", () => {
    painter = town_painter()
    wait(20h)
    _ = plan_repair(painter, "train", "A1", day: 1)
    wait(4h)
    expect plan_repair(painter, "train", "B1", day: 1) fails e
      and e.message == "That day has already passed."
  })
}

// ## Through the page

test "the painter plans a patch, and then adds another square to it" with test_tabs {
  play(() => {
    tab = with_train_reports().open_tab("/review/train")
    tab.click(css(".patch", showing: "D3, E3"))
    tab.click("Plan a repair")
    expect tab.value("Day of the visit") == "2027-03-01"
    tab.type("Day of the visit", "2027-02-28")
    tab.click("Add to the visit sheet")
    expect tab.is_visible("Name the repair, in up to 80 characters.")
    tab.type("Name of the repair", "Carriage")
    tab.click("Add to the visit sheet")
    expect tab.is_visible("That day has already passed.")
    tab.type("Day of the visit", "2027-03-05")
    tab.click("Add to the visit sheet")
    expect tab.texts(css(".plan-link")) == ["Carriage Mar 5, 2027 · D3, E3"]
    expect tab.texts(css(".patch")) == ["A1 1 report"]

    tab.click("A1, 1 fading")
    tab.click("E3, 1 peeling, planned")
    expect tab.is_visible("Already in a planned repair: E3")
    tab.click("Add to…")
    tab.click("Carriage, Mar 5")
    expect tab.texts(css(".plan-link")) == ["Carriage Mar 5, 2027 · A1, D3, E3"]
    expect tab.count(css(".square .planned")) == 3

    tab.click("Review")
    expect tab.texts(css(".wall-card .row"))[0].starts_with("1 repair planned 3 open reports")
  })
}

test "the painter is told if a square was planned while her dialog was open" with test_tabs {
  play(() => {
    tab = with_train_reports().open_tab("/review/train")
    tab.click(css(".patch", showing: "D3, E3"))
    tab.click("Plan a repair")
    tab.type("Name of the repair", "Mine")
    _ = plan_repair(signed_in("admin"), "train", "E3", title: "Theirs")
    wait(2s)
    tab.click("Add to the visit sheet")
    expect tab.is_visible("E3 is already in the planned repair “Theirs”.")
  })
}
