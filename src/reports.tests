import server/scenarios { anonymous, kill, start }
import ./account { joined }
import ./helpers { send_report, sightings, town_painter }
import ./main { play }

with scenarios

test "each resident has their own reports, numbered from 1" {
  play(() => {
    (_, ann, bo) = (town_painter(), joined("ann"), joined("bo"))
    send_report(ann, "heron", "F2", :peeling)
    send_report(bo, "fox", "A1", :damp)
    send_report(ann, "train", "C3", :fading)
    expect ann.send(Server.reports.mine()).map(it => "{it.number} {it.wall_id}")
      == ["2 train", "1 heron"]
    expect bo.send(Server.reports.one(1)).wall_id == "fox"
    expect bo.send(Server.reports.one(2)) fails e and e.kind is :not_found
    expect anonymous().send(Server.reports.mine()) fails e and e.kind is :signed_out
  })
}

test "a report needs a real wall, and squares that are on it" {
  play(() => {
    (_, ann) = (town_painter(), joined("ann"))
    for (wall_id, labels, message) in [
      ("moon", "A1", "There's no such wall."),
      ("train", "", "Mark at least one square."),
      ("train", "L4 A5", "This wall has no square A5."),
      ("train", "M1", "This wall has no square M1."),
      ("train", "A1 B1 A1", "Mark each square only once."),
    ] {
      expect send_report(ann, wall_id, labels, :damp) fails e and e.message == message
    }

    expect ann.send(Server.reports.mine()).is_empty()
  })
}

test "one resident's limit on open reports doesn't stop another" {
  play(() => {
    (_, ann) = (town_painter(), joined("ann"))
    for _ in 0..30 { send_report(ann, "train", "A1", :damp) }
    expect send_report(ann, "fox", "A1", :damp) fails e and e.message.contains("30 open reports")
    send_report(joined("bo"), "train", "A1", :damp)
  })
}

test "a report is saved once, even if the server crashes or its disk fails" {
  set_time_limit(2m)
  play(() => {
    (_, ann) = (town_painter(), joined("ann"))
    same_call = ann.with_header("idempotency-key", "first-report")
    sending = Server.reports.send("heron", sightings("F2", :peeling), "")
    _ = simulate(() => same_call.post_call(sending))
    expect same_call.send(sending) == 1
    kill()
    start([])
    expect ann.send(Server.reports.mine()).size == 1
  })
}
