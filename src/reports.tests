import test_tabs { css, role }
import server/scenarios { anonymous, kill, start, wait }
import ./account { joined }
import ./helpers {
  clean_now, click_each, decline_all, repair_now, send_report, sightings, town_painter,
}
import ./main { play }

with scenarios

test "each resident has their own reports, numbered from 1" {
  play(() => {
    (_, ann, bo) = (town_painter(), joined("ann"), joined("bo"))
    send_report(ann, "heron", "F2", :peeling)
    send_report(bo, "fox", "A1", :damp)
    send_report(ann, "train", "C3", :fading)
    expect ann.send(Server.reports.mine()).map(it => "{it.number} {it.wall_id}")
      == ["2 train", "1 heron"]
    expect bo.send(Server.reports.one(1)).wall_id == "fox"
    expect bo.send(Server.reports.one(2)) fails e and e.kind is :not_found
    expect anonymous().send(Server.reports.mine()) fails e and e.kind is :signed_out
  })
}

test "a report needs a real wall, and squares that are on it" {
  play(() => {
    (_, ann) = (town_painter(), joined("ann"))
    for (wall_id, labels, message) in [
      ("moon", "A1", "There's no such wall."),
      ("train", "", "Mark at least one square."),
      ("train", "L4 A5", "This wall has no square A5."),
      ("train", "M1", "This wall has no square M1."),
      ("train", "A1 B1 A1", "Mark each square only once."),
    ] {
      expect send_report(ann, wall_id, labels, :damp) fails e and e.message == message
    }

    expect ann.send(Server.reports.mine()).is_empty()
  })
}

test "one resident's limit on open reports doesn't stop another, and closed ones don't count" {
  play(() => {
    (painter, ann) = (town_painter(), joined("ann"))
    for _ in 0..30 { send_report(ann, "train", "A1", :damp) }
    expect send_report(ann, "fox", "A1", :damp) fails e and e.message.contains("30 open reports")
    send_report(joined("bo"), "train", "A1", :damp)
    repair_now(painter, "train", "A1")
    send_report(ann, "fox", "A1", :damp)
  })
}

test "a report is saved once, even if the server crashes or its disk fails" {
  set_time_limit(2m)
  play(() => {
    (_, ann) = (town_painter(), joined("ann"))
    same_call = ann.with_header("idempotency-key", "first-report")
    sending = Server.reports.send("heron", sightings("F2", :peeling), "")
    _ = simulate(() => same_call.post_call(sending))
    expect same_call.send(sending) == 1
    kill()
    start([])
    expect ann.send(Server.reports.mine()).size == 1
  })
}

// ## Through the page

fn saved_marks(report: OwnReport) -> List<Text> {
  report.marks.map(mark => "{mark.square.label()} {mark.damage.name}")
}

test "a resident marks two kinds of damage, and corrects their slips" with test_tabs {
  play(() => {
    (_, ann) = (town_painter(), joined("ann"))
    tab = ann.open_tab("/")
    tab.click(css(".wall-card", showing: "Heron at Dawn"))
    click_each(tab, "F3;F2;A1;A1, peeling;B8;Graffiti;C8;B8, peeling")
    expect tab.texts(css(".legend li")) == ["Peeling: F2, F3", "Graffiti: B8, C8"]
    tab.type("Anything else?", "Near the bird")
    tab.click("Send report")

    saved = ann.send(Server.reports.one(1))
    expect saved_marks(saved) == ["F2 peeling", "F3 peeling", "B8 graffiti", "C8 graffiti"]
    expect saved.note == "Near the bird" and saved.wall_id == "heron"
  })
}

test "a report with no squares is refused, and its note stays" with test_tabs {
  play(() => {
    (_, tab) = (town_painter(), joined("ann").open_tab("/walls/fox"))
    tab.type("Anything else?", "Near the fox")
    tab.click("Send report")
    expect tab.is_visible("Mark at least one square.")
      and tab.value("Anything else?") == "Near the fox"
  })
}

test "the marked squares outlast a reload, and are then sent" with test_tabs {
  play(() => {
    (_, ann) = (town_painter(), joined("ann"))
    tab = ann.open_tab("/walls/fox")
    click_each(tab, "A1;Graffiti;B2")
    tab.reload()
    expect tab.texts(css(".legend li")) == ["Peeling: A1", "Graffiti: B2"]
    tab.click("Send report")
    expect saved_marks(ann.send(Server.reports.one(1))) == ["A1 peeling", "B2 graffiti"]
  })
}

test "each square lies over its own part of the picture, on a phone too" with test_tabs {
  play(() => {
    (_, tab) = (town_painter(), joined("ann").open_tab("/walls/heron"))
    tab.resize(each(1280, 360), 800)
    (picture, tile) = (tab.bounding_box(css(".picture")), tab.bounding_box("K7"))
    expect tile.x.is_near(picture.x + picture.width * 10.0 / 12.0, 1.0)
    expect tile.y.is_near(picture.y + picture.height * 6.0 / 8.0, 1.0)
    expect tile.width.is_near(tile.height, 1.0) and tile.width >= 24.0
    expect not tab.overflows_horizontally(css("html"))
  })
}

test "a report is sent once, whatever the network does" with test_tabs {
  play(() => {
    (_, ann) = (town_painter(), joined("ann"))
    tab = ann.open_tab("/walls/fox")
    tab.click("C2")
    tab.set_network(each(:lost_request(1), :lost_reply(1), :repeat(5s)))
    tab.click("Send report")
    wait(45s)
    expect ann.send(Server.reports.mine()).size == 1 and tab.address() == "/reports/1"
  })
}

test "a resident's screens show their own reports, and nobody else's" with test_tabs {
  play(() => {
    (_, ann) = (town_painter(), joined("ann"))
    send_report(joined("bo"), "train", "A1 C2", :damp)
    tab = ann.open_tab("/reports")
    expect tab.is_visible("You haven't reported anything yet.")

    send_report(ann, "train", "D2 C2", :fading, note: "By the window")
    wait(24h)
    send_report(ann, "fox", "A6", :graffiti)
    tab.reload()
    expect tab.texts(css(".link-rows li")) == [
      "Fox in the Orchard Report 2, sent Mar 2, 2027 Open: 1 of 1 waiting",
      "The 7:15 to Town Report 1, sent Mar 1, 2027 Open: 2 of 2 waiting",
    ]

    tab.visit("/reports/1")
    expect tab.texts(css(".answers li")) == ["Fading: C2, D2 Waiting"]
    expect tab.is_visible("You wrote: “By the window”")

    // C2 is the fifteenth square of a wall that's twelve wide.
    expect tab.count(css(".square .symbol")) == 2
      and tab.count(css(".square:nth-child(15) .damage-fading")) == 1
    tab.visit("/reports/3")
    expect tab.is_visible("You have no report with that number.")
  })
}

test "an answer's date stays on one line on a phone" with test_tabs {
  play(() => {
    (painter, ann) = (town_painter(), joined("ann"))
    send_report(ann, "heron", "B7 C7 D7", :graffiti)
    repair_now(painter, "heron", "B7")
    clean_now(painter, "heron", "C7")
    decline_all(painter, "heron", "D7", "It's part of the design.")
    tab = ann.open_tab("/reports/1")
    line_height = tab.bounding_boxes(css(".answers time"))[0].height
    for width in 280..=440 by 20 {
      tab.resize(width, 800)
      dates = tab.bounding_boxes(css(".answers time"))
      expect dates.size == 3 and dates.all(it => it.height.is_near(line_height, 1.0))
      expect not tab.overflows_horizontally(css("html"))
    }
  })
}
