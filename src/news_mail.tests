import calls { Edit, Seen }
import test_tabs { open_tab }
import server/scenarios { Checkpoint, checkpoint, wait }
import ./account { joined, sign_in_by_form, signed_in }
import ./declines
import ./helpers {
  checking, decline_all, emails_to, march, open_reports, paragraph, plan_repair, planned,
  record_now, recording, repair_now, send_report, squares, thanks, town_painter, treating,
}
import ./main { play, play_in }
import ./people { invited }
import ./plans { Details }
import ./reports

with scenarios

fn email_count(since: Checkpoint) -> Int {
  wait(30s)
  since.outgoing_calls("MAIL").size
}

test "a record emails each person whom it answers, about just what it did" {
  play(() => {
    (painter, ann, bo, cy) = (town_painter(), joined("ann"), joined("bo"), joined("cy"))
    since = checkpoint()
    send_report(ann, "heron", "E2 F2", :peeling)
    send_report(bo, "heron", "F2 F3", :peeling)
    send_report(cy, "heron", "G2", :peeling)
    plan = plan_repair(painter, "heron", "E2 F2 G2")
    expect email_count(since) == 0

    record_now(painter, plan, "E2 F2")
    expect email_count(since) == 2
    repair_now(painter, "heron", "F3")
    expect emails_to("ann", since)
      == [thanks + paragraph(1, "E2, F2: Repaired on March 1, 2027", "now closed")]
    expect emails_to("bo", since) == [
      thanks + paragraph(1, "F2: Repaired on March 1, 2027", "still open"),
      thanks + paragraph(1, "F3: Repaired on March 1, 2027", "now closed"),
    ]
    expect email_count(since) == 3
  })
}

test "an email is plain text to one address, and its link opens the report" with test_tabs {
  play(() => {
    (painter, ann, bo) = (town_painter(), joined("ann"), joined("bo"))
    send_report(bo, "fox", "F2", :damp)
    send_report(ann, "fox", "F2", :peeling)
    since = checkpoint()
    repair_now(painter, "fox", "F2")
    [email] = since.outgoing_calls("MAIL ann@example.com") else panic("she gets one")
    expect email.header("subject") == "News of your report: Fox in the Orchard"
    expect email.header("to") == "ann@example.com" and not email.contains("bo@")
    expect email.header("content-type").starts_with("text/plain;")

    links = email.body.lines().filter_map(line => line.strip_prefix("https://app.example"))
    tab = open_tab(links[0])
    sign_in_by_form(tab, "ann", "a-password")
    expect tab.is_visible("Report 1: Fox in the Orchard") and tab.is_visible("Peeling: F2")
  })
}

test "one email goes through each of a person's reports that a record answers" {
  play(() => {
    (painter, ann) = (town_painter(), joined("ann"))
    send_report(ann, "heron", "B7 C7", :graffiti)
    send_report(ann, "heron", "C7", :damp)
    send_report(ann, "heron", "A1", :fading)
    since = checkpoint()
    record_now(painter, plan_repair(painter, "heron", "B7 C7"), "B7", cleaned: "C7")
    cleaned = "C7: Repaired by cleaning on March 1, 2027"
    expect emails_to("ann", since) == [
      thanks
        + paragraph(1, "B7: Repaired on March 1, 2027\n{cleaned}", "now closed")
        + paragraph(2, cleaned, "now closed"),
    ]
    expect since.outgoing_calls("MAIL")[0].header("subject") == "News of your report: Heron at Dawn"
  })
}

test "a repair has the day when she finished, in the town's time zone" {
  play_in("Europe/Berlin", () => {
    (painter, ann) = (town_painter(), joined("ann"))
    send_report(ann, "heron", "F2", :peeling)
    wait(24h * 4)
    (plan, since) = (plan_repair(painter, "heron", "F2"), checkpoint())
    half_past_midnight = time.parse("2027-03-03T00:30:00+01:00") else never
    painter.send(recording(plan, "F2", :earlier(half_past_midnight)))
    expect emails_to("ann", since)
      == [thanks + paragraph(1, "F2: Repaired on March 3, 2027", "now closed")]
  })
}

test "an account that's disabled when she saves is never emailed" {
  play(() => {
    (painter, ann, (bo, bo_id)) = (town_painter(), joined("ann"), invited("bo"))
    send_report(ann, "heron", "F2", :peeling)
    send_report(bo, "heron", "F2", :peeling)
    painter.send(Server.people.set_disabled(bo_id, true))
    since = checkpoint()
    record_now(painter, plan_repair(painter, "heron", "F2"), "F2")
    painter.send(Server.people.set_disabled(bo_id, false))
    wait(1h)
    expect emails_to("ann", since).size == 1 and email_count(since) == 1
    for resident in [ann, signed_in("bo")] { expect resident.send(Server.reports.one(1)).is_closed }
  })
}

test "nobody is emailed about work that didn't answer them" {
  play(() => {
    (painter, ann, bo, cy) = (town_painter(), joined("ann"), joined("bo"), joined("cy"))
    send_report(ann, "heron", "C7", :peeling)
    send_report(ann, "heron", "C7", :graffiti)
    send_report(bo, "heron", "C7", :fading)
    (plan, finished_at) = (plan_repair(painter, "heron", "C7"), Clock.now())
    wait(1m)
    send_report(cy, "heron", "C7", :graffiti)
    since = checkpoint()
    painter.send(recording(plan, "", :earlier(finished_at), cleaned: "C7"))
    expect emails_to("ann", since)
      == [thanks + paragraph(2, "C7: Repaired by cleaning on March 1, 2027", "now closed")]
    expect email_count(since) == 1
  })
}

test "a decline emails her reason, as she typed it, to just the people whom she ticked" {
  play_in("PST8", () => {
    (painter, ann, bo) = (town_painter(), joined("ann"), joined("bo"))
    send_report(ann, "heron", "A8 B8", :fading)
    send_report(bo, "heron", "A8", :fading)
    reason = each(
      "That's the café's shadow.",
      "<b>No</b> & 雨\n.\nBcc: bo@example.com",
      "No\u{0}=41",
      "é".repeat(500),
    )

    // It's then March 2 in UTC.
    wait(20h)
    (anns, since) = (open_reports(painter, "heron")[0].id, checkpoint())
    painter.send(Server.declines.decline("heron", squares("A8"), [anns], reason))
    expect emails_to("ann", since)
      == [thanks + paragraph(1, "A8: Declined on March 1, 2027\nReason: {reason}", "still open")]
    expect email_count(since) == 1
    expect since.outgoing_calls("MAIL")[0].header("subject") == "News of your report: Heron at Dawn"
  })
}

test "the reports come once each and lowest first, however she ticked them" {
  play(() => {
    (painter, ann) = (town_painter(), joined("ann"))
    for _ in 1..=10 { send_report(ann, "heron", "A8", :fading) }
    (ids, since) = (open_reports(painter, "heron").map(it => it.id), checkpoint())
    painter.send(
      Server.declines.decline("heron", squares("A8 B8"), [ids[9], ids[1], ids[9]], "No.")
    )
    declined = "A8: Declined on March 1, 2027\nReason: No."
    expect emails_to("ann", since)
      == [thanks + paragraph(2, declined, "now closed") + paragraph(10, declined, "now closed")]
  })
}

test "nothing else that she does sends an email, and nor does a refused record or decline" {
  play(() => {
    (painter, ann) = (town_painter(), joined("ann"))
    since = checkpoint()
    send_report(ann, "heron", "C7 D7", :graffiti)
    painter.send(treating(plan_repair(painter, "heron", "C7"), "C7"))
    plan = planned(painter, "heron")[0]
    moving = Edit.of(plan.details, Details { ..plan.details, day: march(21) })
    _ = painter.send(Server.plans.change(plan.id, moving))
    painter.send(checking("heron", "C7", :damp, :just_now([])))
    moved = planned(painter, "heron")[0]
    expect record_now(painter, moved, "") fails e and e.message.contains("at least one square")
    painter.send(Server.plans.cancel(Seen.of(moved)))
    expect decline_all(painter, "heron", "D7", "...") fails e and e.message.contains("one letter")
    expect email_count(since) == 0

    decline_all(painter, "heron", "D7", "No.")
    expect email_count(since) == 1
  })
}
