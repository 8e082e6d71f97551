// The email about an answer, when the relay, the disk or the server lets it down.
import tasks
import server/scenarios {
  PeerResponse, TestClient, checkpoint, kill, power_loss, set_disk_fault, set_peer, start, wait,
}
import ./account { joined, signed_in }
import ./declines
import ./helpers {
  decline_all, emails_to, just_now, open_reports, paragraph, plan_repair, record_now, recording,
  repair_now, send_report, squares, thanks, town_painter,
}
import ./main { play, test_settings }
import ./reports
import ./walls

with scenarios

// Returns the painter, and Ann, who has reported peeling on F2.
fn with_anns_report() -> (TestClient, TestClient) {
  (painter, ann) = (town_painter(), joined("ann"))
  send_report(ann, "heron", "F2", :peeling)
  (painter, ann)
}

// It has to be saved at once, whatever the relay is doing.
fn answer_at_once(painter: TestClient, ann: TestClient) {
  began = Clock.now()
  if each(true, false) {
    record_now(painter, plan_repair(painter, "heron", "F2"), "F2")
  } else {
    decline_all(painter, "heron", "F2", "No.")
  }

  expect ann.send(Server.reports.one(1)).is_closed and Clock.now() - began < 1s
}

test "an email outlasts a restart while the relay is down, and then comes once" {
  play(() => {
    (painter, ann) = with_anns_report()
    since = checkpoint()
    set_peer("smtp", :down)
    answer_at_once(painter, ann)
    wait(1m)
    if each(true, false) { power_loss() }
    start([])
    wait(1h)
    expect emails_to("ann", since).is_empty()

    set_peer("smtp", :ok)
    wait(24h)
    expect emails_to("ann", since).size == 1
  })
}

test "an email is tried for three days, whatever is wrong with the relay" {
  play(() => {
    (painter, ann) = with_anns_report()
    set_peer("smtp", each(PeerResponse.down, :stall, :status(451), :status(550), :status(552)))
    answer_at_once(painter, ann)
    (outage, expected) = each((71h + 45m, 1), (74h, 0))
    wait(outage)
    set_peer("smtp", :ok, optional: true)
    since = checkpoint()
    wait(24h)
    expect emails_to("ann", since).size == expected
  })
}

test "a relay that's slow to confirm an email gets no second copy" {
  play(() => {
    (painter, ann) = with_anns_report()
    since = checkpoint()
    set_peer("smtp", :slow(5m))
    answer_at_once(painter, ann)
    wait(2h)
    expect emails_to("ann", since).size == 1
  })
}

test "if it's unknown whether an email went, the second copy is just like the first" {
  play(() => {
    (painter, ann) = with_anns_report()
    since = checkpoint()
    set_peer("smtp", :drop)
    answer_at_once(painter, ann)
    wait(500ms)
    set_peer("smtp", :ok)
    wait(1h)
    [first, second] = since.outgoing_calls("MAIL") else panic("there should be two")
    expect first.text == second.text and first.header("message-id") != ""
  })
}

test "a record that the disk refuses sends no email" {
  play(() => {
    (painter, ann) = with_anns_report()
    plan = plan_repair(painter, "heron", "F2")
    (finishing, since) = (recording(plan, "F2", just_now(painter, plan)), checkpoint())
    set_disk_fault(:full)
    expect painter.post_call(finishing).status() == 507
    set_disk_fault(:ok)
    expect emails_to("ann", since).is_empty() and not ann.send(Server.reports.one(1)).is_closed
  })
}

test "whenever the server crashes, she's emailed exactly if her answer was saved" {
  set_time_limit(5m)
  play(() => {
    (painter, ann) = with_anns_report()
    plan = plan_repair(painter, "heron", "F2")
    (finishing, since) = (recording(plan, "F2", just_now(painter, plan)), checkpoint())
    simulate(() => {
      _ = painter.post_call(finishing)
      wait(1s)
    })

    kill()
    start([])
    wait(11m, jumps: 10)
    expect (not emails_to("ann", since).is_empty()) == ann.send(Server.reports.one(1)).is_closed
  })
}

test "two painters who answer the same square at once send one email" {
  play(() => {
    ((painter, _), admin) = (with_anns_report(), signed_in("admin"))
    (ids, since) = (open_reports(painter, "heron").map(it => it.id), checkpoint())
    replies = simulate(only: [], () => tasks.map_index(2, i => {
      declining = Server.declines.decline("heron", squares("F2"), ids, "Number {i}.")
      if i == 0 { painter.post_call(declining) } else { admin.post_call(declining) }
    }))

    winner = replies.find_where(it => it.status() == 200) else panic("one should be saved")
    emails = emails_to("ann", since)
    expect emails.size == 1 and emails[0].contains("Reason: Number {winner}.")
  })
}

test "an email waits for a wrong setting to be mended" {
  play(() => {
    (painter, ann) = with_anns_report()
    since = checkpoint()
    start([each("MAIL_FROM=nobody", "SITE_URL=nowhere", "SMTP=no relay")])
    answer_at_once(painter, ann)
    wait(1h)
    expect emails_to("ann", since).is_empty()

    start(test_settings())
    wait(1h)
    expect emails_to("ann", since).size == 1
  })
}

// This is also how answers from before there was email stand: they're saved, and nothing is queued.
test "a site with no mail set up saves its answers, and doesn't email them later" {
  without_relay = test_settings().filter(it => not it.starts_with("SMTP="))
  scenarios.run(main.main, settings: without_relay.map(it => it[..]), () => {
    (admin, since) = (signed_in("admin"), checkpoint())
    admin.send(Server.walls.load())
    send_report(admin, "heron", "E2 F2 G2", :peeling)
    repair_now(admin, "heron", "E2")
    decline_all(admin, "heron", "F2", "No.")
    expect admin.send(Server.reports.one(1)).marks.count(it => it.answer is :waiting) == 1
    expect not since.was_logged("jobs: news")

    start(test_settings())
    wait(1h)
    expect emails_to("admin", since).is_empty()
    repair_now(admin, "heron", "G2")
    expect emails_to("admin", since)
      == [thanks + paragraph(1, "G2: Repaired on March 1, 2027", "now closed")]
  })
}

test "a delayed email says how things stood when she saved, and bears that time" {
  play(() => {
    (painter, ann) = (town_painter(), joined("ann"))
    send_report(ann, "heron", "F2 F3", :peeling)
    since = checkpoint()
    set_peer("smtp", :down)
    repair_now(painter, "heron", "F2")
    wait(24h)
    repair_now(painter, "heron", "F3")
    wait(24h)
    set_peer("smtp", :ok)
    wait(1h)
    expect emails_to("ann", since).sorted() == [
      thanks + paragraph(1, "F2: Repaired on March 1, 2027", "still open"),
      thanks + paragraph(1, "F3: Repaired on March 2, 2027", "now closed"),
    ]
    expect since.outgoing_calls("MAIL").map(it => Text(it.header("date").first_bytes(16))).sorted()
      == ["Mon, 01 Mar 2027", "Tue, 02 Mar 2027"]
  })
}
