import tasks
import server/scenarios { TestClient, kill, start, wait }
import ../share/damage { Damage }
import ../share/grid { labels }
import ./account { joined, signed_in }
import ./helpers {
  clean_now, decline_all, just_now, plan_repair, planned, record_now, recording, repair_now,
  send_report, sightings, squares, town_painter, with_train_reports,
}
import ./main { play }
import ./reports
import ./review

with scenarios

// As in "D3 repaired, E3 waiting: open".
fn progress(resident: TestClient, number: Int = 1) -> Text {
  report = resident.send(Server.reports.one(number))
  marks = report.marks.map(mark => match mark.answer {
    :waiting => "{mark.square.label()} waiting"
    :repaired(_) => "{mark.square.label()} repaired"
    :cleaned(_) => "{mark.square.label()} cleaned"
    :declined(_, _) => "{mark.square.label()} declined"
  })

  "{marks.join(", ")}: {if report.is_closed { "closed" } else { "open" }}"
}

test "a repair answers every report on its squares, and closes only those with nothing left" {
  play(() => {
    (painter, di) = (with_train_reports(), joined("di"))
    send_report(di, "fox", "D3", :peeling)
    repair_now(painter, "train", "D3")
    expect progress(signed_in("ann")) == "D3 repaired, E3 waiting: open"
    expect progress(signed_in("cy")) == "D3 repaired: closed"
    expect progress(di) == "D3 waiting: open"

    decline_all(painter, "train", "A1", "It's meant to be pale.")
    repair_now(painter, "train", "A1")
    expect progress(signed_in("bo")) == "A1 declined, D3 repaired: closed"
  })
}

test "a square that she didn't paint goes back to the review" {
  play(() => {
    painter = with_train_reports()
    record_now(painter, plan_repair(painter, "train", "A1 D3 E3"), "D3 A1")
    review = painter.send(Server.review.wall("train"))
    expect review.planned.is_empty() and review.patches.map(it => labels(it.squares)) == ["E3"]
  })
}

test "later damage is a new report, and the earlier one keeps its answer" {
  play(() => {
    (painter, cy) = (with_train_reports(), signed_in("cy"))
    repair_now(painter, "train", "D3")
    first = cy.send(Server.reports.one(1))
    wait(24h)
    send_report(cy, "train", "D3", :graffiti)
    expect progress(cy, 2) == "D3 waiting: open"
    repair_now(painter, "train", "D3")
    expect progress(cy, 2) == "D3 repaired: closed" and cy.send(Server.reports.one(1)) == first
  })
}

test "a repair that's recorded late doesn't answer what was reported after it was done" {
  play(() => {
    (painter, di) = (with_train_reports(), joined("di"))
    (plan, finished_at) = (plan_repair(painter, "train", "D3"), Clock.now())
    wait(2h)
    send_report(di, "train", "D3", :graffiti)
    painter.send(recording(plan, "D3", :earlier(finished_at)))
    expect progress(signed_in("cy")) == "D3 repaired: closed" and progress(di) == "D3 waiting: open"
  })
}

test "a report that she wasn't shown stops a record only if it's of a square that she painted" {
  play(() => {
    (painter, di) = (with_train_reports(), joined("di"))
    plan = plan_repair(painter, "train", "D3 E3")
    finish = just_now(painter, plan)
    send_report(di, "train", "E3", :graffiti)
    send_report(di, "fox", "D3", :graffiti)
    expect painter.send(recording(plan, "D3 E3", finish)) fails e
      and e.message.contains("wasn't on your sheet")
    painter.send(recording(plan, "D3", finish))
    expect progress(signed_in("cy")) == "D3 repaired: closed" and progress(di) == "E3 waiting: open"
  })
}

test "a repair answers a report from the very moment that she finished, and no later" {
  play(() => {
    (painter, cy) = (with_train_reports(), signed_in("cy"))
    (gap, expected) = each((0ms, "D3 repaired: closed"), (1ms, "D3 waiting: open"))
    finished_at = cy.send(Server.reports.one(1)).sent_at - gap
    painter.send(recording(plan_repair(painter, "train", "D3"), "D3", :earlier(finished_at)))
    expect progress(cy) == expected

    // Its peeling is either mended by that repair or flagged as coming after it, and never both.
    expect painter.send(Server.review.wall("train")).flags.squares().is_empty() == (gap == 0ms)
  })
}

test "cleaning answers graffiti and damp, and leaves peeling and fading for a repainting" {
  play(() => {
    (painter, ann, bo, cy) = (town_painter(), joined("ann"), joined("bo"), joined("cy"))
    worn = each(Damage.fading, :peeling)
    send_report(ann, "heron", "C7", :graffiti)
    send_report(cy, "heron", "C7", :damp)
    send_report(bo, "heron", "C7", worn)
    bos = bo.send(Server.reports.mine())
    clean_now(painter, "heron", "C7")
    expect progress(ann) == "C7 cleaned: closed" and progress(cy) == "C7 cleaned: closed"
    expect bo.send(Server.reports.mine()) == bos
    review = painter.send(Server.review.wall("heron"))
    expect review.planned.is_empty()
      and review.patches.map(it => (labels(it.squares), it.damages)) == [("C7", [worn])]

    answers = [ann.send(Server.reports.one(1)), cy.send(Server.reports.one(1))]
    repair_now(painter, "heron", "C7")
    expect progress(bo) == "C7 repaired: closed"
    expect [ann.send(Server.reports.one(1)), cy.send(Server.reports.one(1))] == answers
  })
}

test "one record can answer a report's squares in different ways" {
  play(() => {
    (painter, ann) = (town_painter(), joined("ann"))
    seen = sightings("A7 B7 C7", :graffiti) + sightings("D7 E7", :peeling)
    _ = ann.send(Server.reports.send("heron", seen, ""))
    record_now(
      painter,
      plan_repair(painter, "heron", "A7 B7 C7 D7 E7"),
      "E7 B7",
      cleaned: "D7 C7 C7",
    )
    expect progress(ann) == "A7 waiting, B7 repaired, C7 cleaned, D7 waiting, E7 repaired: open"
  })
}

test "a report that she wasn't shown stops a cleaning only if it would be answered" {
  play(() => {
    (painter, bo) = (town_painter(), joined("bo"))
    plan = plan_repair(painter, "heron", "C7", clean_only: "C7")
    (opened, before_report) = (just_now(painter, plan), Clock.now())
    wait(1m)
    damage = each(Damage.peeling, :fading, :damp, :graffiti)
    send_report(bo, "heron", "C7", damage)
    expect painter.send(recording(plan, "C7", opened)) fails e
      and e.message.contains("wasn't on your sheet")
    if damage is :graffiti | :damp {
      expect painter.send(recording(plan, "", opened, cleaned: "C7")) fails e
        and e.message.contains("wasn't on your sheet")
      painter.send(recording(plan, "", :earlier(before_report), cleaned: "C7"))
    } else {
      painter.send(recording(plan, "", opened, cleaned: "C7"))
    }

    expect progress(bo) == "C7 waiting: open" and planned(painter, "heron").is_empty()
  })
}

test "a mistaken or out-of-date record is refused, with the reason" {
  play(() => {
    painter = with_train_reports()
    (plan, now) = (plan_repair(painter, "train", "D3"), Clock.now())
    before = painter.send(Server.review.wall("train"))
    for (painted, cleaned, earlier, message) in [
      ("", "", now, "Record at least one square as repainted or cleaned."),
      ("D3 E3", "", now, "E3 isn't part of this repair."),
      ("D3", "E3", now, "E3 isn't part of this repair."),
      ("D3", "D3", now, "D3 can't be both repainted and cleaned."),
      ("D3", "", now + 1h, "That time hasn't come yet."),
      ("D3", "", now - 24h * 61, "Give a time in the last 60 days."),
    ] {
      expect painter.send(recording(plan, painted, :earlier(earlier), cleaned)) fails e
        and e.message == message
    }

    expect painter.send(Server.review.wall("train")) == before

    painter.send(Server.plans.extend(plan.id, squares("E3"), []))
    expect record_now(painter, plan, "D3") fails e and e.code == "changed_elsewhere"
    extended = planned(painter, "train")[0]
    record_now(painter, extended, "D3")
    expect record_now(painter, extended, "E3") fails e
      and e.message == "That repair has already been recorded or canceled."
  })
}

test "a record, a cancel and a new report at the same moment leave one consistent story" {
  play(() => {
    (painter, admin, di) = (with_train_reports(), signed_in("admin"), joined("di"))
    plan = plan_repair(painter, "train", "D3")
    finishing = recording(plan, "D3", just_now(painter, plan))
    replies = simulate(only: [], () => tasks.map_index(3, i => match i {
      0 => painter.post_call(finishing)
      1 => admin.post_call(Server.plans.cancel(Seen.of(plan)))
      else => di.post_call(Server.reports.send("train", sightings("D3 L4", :damp), ""))
    }))

    saved = replies.map(reply => reply.status() == 200)
    expect saved[0] != saved[1] and saved[2]
    expect signed_in("cy").send(Server.reports.one(1)).is_closed == saved[0]
    expect progress(di) == "D3 waiting, L4 waiting: open"
  })
}

test "a repair and its answers are saved together, even if the server crashes" {
  set_time_limit(2m)
  play(() => {
    (painter, cy) = (with_train_reports(), signed_in("cy"))
    plan = plan_repair(painter, "train", "D3")
    finishing = recording(plan, "D3", just_now(painter, plan))
    _ = simulate(() => painter.post_call(finishing))
    kill()
    start([])
    expect cy.send(Server.reports.one(1)).is_closed == planned(painter, "train").is_empty()
  })
}
