import calls { Edit, Seen }
import server/access_test { Customer }
import server/scenarios { TestClient, anonymous }
import server/two_worlds
import ./account { joined, signed_in }
import ./declines
import ./helpers {
  checking, fresh_form, just_now, march, open_reports, plan_repair, recording, repair_now,
  send_report, sightings, squares, town_painter, treating, with_train_reports,
}
import ./history
import ./main { play }
import ./people { invited }
import ./plans { PlannedRepair }
import ./repairs
import ./reports
import ./review
import ./signs { Signs }
import ./test_routes { play_with_test_routes }
import ./visits
import ./walls

// This fails if a user can see or change what's another's, or use what's only for staff. It finds
// each export by itself.
test "each route keeps users apart" with scenarios {
  set_time_limit(15m)
  access_test.run(play, set_up_users, [
    :shared("/_calls/account/join"),
    :shared("/_calls/reset/*"),
    :shared("/_calls/walls/list"),
    :shared("/_calls/walls/one"),
  ])
}

// The test above lets a `:shared` route send anything. This one plays a scene twice, changing only
// a secret, and fails if any route then sends an outsider something different.
test "only staff can tell what a member's email address is" with scenarios {
  set_time_limit(15m)
  two_worlds.run(play, worlds => {
    (admin, (bo, _)) = (signed_in("admin"), invited("bo"))
    _ = worlds.secretly_either(
      owner: admin,
      outsiders: [bo, anonymous()],
      () => admin.post_call(Server.people.invite("Ann", "ann@example.com", :resident)),
      () => admin.post_call(Server.people.invite("Ann", "amy@example.com", :resident)),
    )
  })
}

test "a resident can't tell that someone else has reported the same square" with scenarios {
  set_time_limit(15m)
  two_worlds.run(play, worlds => {
    (_, ann, bo) = (town_painter(), joined("ann"), joined("bo"))
    _ = worlds.secretly(owner: ann, outsiders: [bo, anonymous()], () => {
      ann.post_call(Server.reports.send("train", sightings("A1", :peeling), "flakes"))
    })

    send_report(bo, "train", "A1", :fading)
    pry([bo, anonymous()])
  })
}

test "a resident can't tell that their square is in a planned repair" with scenarios {
  set_time_limit(15m)
  two_worlds.run(play, worlds => {
    (painter, ann) = (town_painter(), joined("ann"))
    send_report(ann, "train", "A1", :peeling)
    _ = worlds.secretly(owner: painter, outsiders: [ann], () => {
      painter.post_call(Server.plans.add("train", squares("A1"), [], plans.Details {
        title: "Sky",
        day: march(5),
      }))
    })

    pry([ann])
  })
}

test "a resident isn't sent the painter's note on the repair that closed their report"
    with scenarios {
  set_time_limit(15m)
  two_worlds.run(play, except: left_for_the_other_run().map(it => it[..]), worlds => {
    (painter, ann) = (town_painter(), joined("ann"))
    send_report(ann, "train", "A1", :peeling)
    plan = plan_repair(painter, "train", "A1 B1")
    (seen, finish) = (Seen.of(plan), just_now(painter, plan))
    _ = worlds.secretly_either(
      owner: painter,
      outsiders: [ann],
      () => painter.post_call(Server.repairs.record(seen, squares("A1"), [], finish, "frost")),
      () => painter.post_call(Server.repairs.record(seen, squares("A1 B1"), [], finish, "leak")),
    )

    pry([ann])
  })
}

test "a resident can't tell that a square which they didn't report was repaired" with scenarios {
  set_time_limit(15m)
  two_worlds.run(play, except: left_for_the_other_run().map(it => it[..]), worlds => {
    (painter, ann) = (town_painter(), joined("ann"))
    send_report(ann, "train", "A1", :peeling)
    plan = plan_repair(painter, "train", "B1")
    finishing = recording(plan, "B1", just_now(painter, plan))
    _ = worlds.secretly(owner: painter, outsiders: [ann], () => painter.post_call(finishing))
    pry([ann])
  })
}

// In these two, the records that two_worlds would make up are more than it can hold. So the
// resident sends real ones.
test "a resident can't tell how their square is to be treated, or what's packed for it"
    with scenarios {
  set_time_limit(15m)
  two_worlds.run(play, except: ["POST /_calls/repairs/record"], worlds => {
    (painter, ann) = (town_painter(), joined("ann"))
    send_report(ann, "train", "A1", :graffiti)
    plan = plan_repair(painter, "train", "A1")
    _ = worlds.secretly(
      owner: painter,
      outsiders: [ann],
      () => painter.post_call(treating(plan, "A1")),
    )
    for seen in [copy plan, PlannedRepair { ..plan, clean_only: plan.squares, revision: 1 }] {
      _ = ann.post_call(recording(seen, "", :just_now([]), cleaned: "A1"))
    }

    pry([ann], plan.id)
  })
}

test "a resident can't tell that their square was cleaned, if that didn't answer them"
    with scenarios {
  set_time_limit(15m)
  two_worlds.run(play, except: ["POST /_calls/repairs/record"], worlds => {
    (painter, ann, bo) = (town_painter(), joined("ann"), joined("bo"))
    send_report(ann, "train", "A1", :graffiti)
    _ = bo.send(
      Server.reports.send("train", sightings("A1", :fading) + sightings("B1", :peeling), "")
    )
    plan = plan_repair(painter, "train", "A1 B1", clean_only: "A1 B1")
    finishing = recording(plan, "", just_now(painter, plan), cleaned: "A1 B1")
    _ = worlds.secretly(owner: painter, outsiders: [bo], () => painter.post_call(finishing))
    _ = bo.post_call(finishing)
    pry([bo])
  })
}

test "a resident can't tell that someone else's report of their square was declined"
    with scenarios {
  set_time_limit(15m)
  two_worlds.run(play, worlds => {
    (painter, ann, bo) = (town_painter(), joined("ann"), joined("bo"))
    send_report(ann, "train", "A1", :peeling)
    anns = open_reports(painter, "train")[0].id
    send_report(bo, "train", "A1", :peeling)
    _ = worlds.secretly(owner: ann, outsiders: [bo], () => {
      painter.post_call(Server.declines.decline("train", squares("A1"), [anns], "shadow"))
    })

    pry([bo])
  })
}

test "a resident can't tell that their square was checked for moisture" with scenarios {
  set_time_limit(15m)
  two_worlds.run(play, worlds => {
    (painter, ann) = (town_painter(), joined("ann"))
    repair_now(painter, "train", "A1")
    send_report(ann, "train", "A1", :peeling)
    made = fresh_form(painter, "train")
    _ = worlds.secretly(owner: painter, outsiders: [ann], () => {
      painter.post_call(checking("train", "A1", :dry, made, "gutter"))
    })

    pry([ann])
  })
}

test "a resident can't tell that their square is flagged as found damp" with scenarios {
  set_time_limit(15m)
  two_worlds.run(play, except: left_for_the_other_run().map(it => it[..]), worlds => {
    (painter, ann) = (town_painter(), joined("ann"))
    send_report(ann, "train", "A1", :damp)
    _ = worlds.secretly(owner: painter, outsiders: [ann], () => {
      painter.post_call(checking("train", "A1", :damp, :just_now([]), "gutter"))
    })

    repair_now(painter, "train", "A1")
    pry([ann])
  })
}

test "a resident can't tell how a wall's paint is mixed" with scenarios {
  set_time_limit(15m)
  two_worlds.run(play_with_test_routes, worlds => {
    (admin, (ann, _)) = (signed_in("admin"), invited("ann"))
    _ = worlds.secretly_either(
      owner: admin,
      outsiders: [ann],
      () => admin.post("/train/original", ""),
      () => admin.post("/train/remixed", ""),
    )

    send_report(ann, "train", "A1", :fading)
    pry([ann])
  })
}

// In a larger scene, the writes that two_worlds makes up for every route are more than it can hold
// at once. So that scene is played twice, and each route is left out of at most one.
fn left_for_the_other_run() -> List<Text> {
  others = """
    account/change_password account/join account/sign_in declines/decline moisture/record
    people/invite people/set_disabled people/set_role people/withdraw plans/add plans/cancel
    plans/change plans/extend plans/set_treatments reports/send reset/send_link reset/set_password
    """
  each("repairs/record", others).words().list().map(route => "POST /_calls/{route}")
}

// two_worlds can't work out telling arguments for these routes, so each scene supplies them.
fn pry(outsiders: [TestClient], plan_id: Str = "") {
  for outsider in outsiders {
    _ = outsider.post_call(Server.review.part("train", squares("A1"), 1))
    _ = outsider.post_call(Server.review.supplies("train", squares("A1")))
    _ = outsider.post_call(Server.declines.decline("train", squares("A1"), [], "No."))
    _ = outsider.post_call(Server.plans.extend(plan_id, squares("B1"), squares("B1")))
    _ = outsider.post_call(checking("train", "A1", :dry, :just_now([])))
  }
}

test "a resident is refused all that the painter does, even about their own report" with scenarios {
  play(() => {
    (painter, ann) = (with_train_reports(), signed_in("ann"))
    plan = plan_repair(painter, "train", "D3")
    (before, hers) = (painter.send(Server.review.wall("train")), open_reports(painter, "train")[0])
    replies = [
      ann.post_call(Server.review.overview()),
      ann.post_call(Server.review.wall("train")),
      ann.post_call(Server.review.part("train", plan.squares, 1)),
      ann.post_call(Server.review.supplies("train", plan.squares)),
      ann.post_call(Server.history.of_wall("train", [], history.Wanted { page_size: 25 })),
      ann.post_call(Server.visits.list()),
      ann.post_call(Server.visits.sheet(plan.details.day)),
      ann.post_call(Server.plans.add("train", squares("E3"), [], plan.details)),
      ann.post_call(Server.plans.extend(plan.id, squares("E3"), [])),
      ann.post_call(Server.plans.change(plan.id, Edit.of(plan.details, plan.details))),
      ann.post_call(treating(plan, "D3")),
      ann.post_call(Server.plans.cancel(Seen.of(plan))),
      ann.post_call(recording(plan, "D3", just_now(painter, plan))),
      ann.post_call(Server.declines.decline("train", squares("E3"), [hers.id], "No.")),
      ann.post_call(checking("train", "D3", :dry, :just_now(before.signs))),
    ]
    expect replies.all(reply => reply.status() == 403)
    expect painter.send(Server.review.wall("train")) == before
  })
}

// List what a lower role may use after `except`, so that a route that's added later is refused too.
const only_for_admins = """
  /_calls/people/* except /_calls/people/list /_calls/people/invite /_calls/people/withdraw
  /_calls/people/set_disabled
  """

// A route that reads the store needs its proof in privacy.stet before it's listed here.
const not_for_residents = """
  /_calls/* except /_calls/account/my_name /_calls/walls/list /_calls/walls/one
  /_calls/reports/mine /_calls/reports/one /_calls/reports/send
  /_calls/account/is_admin /_calls/account/is_painter /_calls/account/change_password
  /_calls/account/join /_calls/account/sign_in /_calls/reset/send_link /_calls/reset/set_password
  /_calls/live /_calls/session /_calls/sign_out
  """

// This is called for each of two users, on one server. If the test can't make an export work, it
// prints a line to add here, and a release waits for that.
fn set_up_users(name: Str) -> Customer {
  (user, signed_out, admin) = (joined(name), joined("old-{name}"), signed_in("admin"))
  expect signed_out.post("/_calls/sign_out", "").status() == 204
  ((painter, _), (leaver, leaver_id)) =
    (invited("painter-{name}", :painter), invited("left-{name}", :painter))
  admin.send(Server.walls.load())
  for sender in [copy user, copy leaver] {
    send_report(sender, "train", "A1", :peeling, note: "from {name}")
  }

  // The test wants a check with two signs that works, to vary it, and can't make one up by itself.
  shown = squares("A1 B1").map(square => Signs { square, count: 1 })
  painter.send(checking("train", "A1 B1", :damp, :just_now(shown)))
  Customer {
    people: [copy user],
    staff: [copy admin, copy painter],  // They may see every user's data.
    staff_only: [
      "/_calls/declines/*", "/_calls/history/*", "/_calls/moisture/*", "/_calls/people/*",
      "/_calls/plans/*", "/_calls/repairs/*", "/_calls/review/*", "/_calls/visits/*",
      "/_calls/walls/load", "/_calls/walls/unloaded",
    ],
    refused: [
      (signed_out, "/_calls/account/my_name"),
      (user, not_for_residents),
      (painter, only_for_admins),
      (painter, "/_calls/walls/load"),
      (painter, "/_calls/walls/unloaded"),
    ],
    leavers: [(leaver, admin.new_call(Server.people.set_disabled(leaver_id, true)))],
  }
}
