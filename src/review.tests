import test_tabs { css }
import server/scenarios { becomes_true, wait }
import ../share/grid { labels }
import ./account { joined }
import ./helpers {
  open_reports, repair_now, send_report, squares, town_painter, with_train_reports,
}
import ./main { play }

with scenarios

test "overlapping reports are stacked, on their own wall only" {
  play(() => {
    painter = with_train_reports()
    send_report(joined("di"), "fox", "D3", :graffiti)
    review = painter.send(Server.review.wall("train"))
    expect review.stacks.map(it => "{it.square.label()} {it.tallies.sum(tally => tally.count)}")
      == ["A1 1", "D3 3", "E3 1"]
    expect review.patches.map(it => "{labels(it.squares)}: {it.report_count}")
      == ["A1: 1", "D3, E3: 3"]
    expect open_reports(painter, "train").map(it => it.sender) == ["ann", "bo", "cy"]
  })
}

test "the painter starts at the walls, with the longest wait first" with test_tabs {
  play(() => {
    painter = with_train_reports()
    wait(48h)
    send_report(joined("di"), "heron", "A1", :graffiti)
    wait(3h)
    tab = painter.open_tab("/")
    expect tab.address() == "/review" and tab.has_text(css("hgroup"), "4 open reports across town")
    expect tab.texts(css(".wall-card h2"))[..2] == ["The 7:15 to Town", "Heron at Dawn"]
    expect tab.texts(css(".wall-card .row")) == [
      "3 squares to review 3 open reports, the first sent 2 days ago",
      "1 square to review 1 open report, the first sent 3 hours ago",
      "No open reports",
      "No open reports",
    ]
  })
}

test "the drawing has a layer for each report, and a new one shows by itself" with test_tabs {
  play(() => {
    tab = with_train_reports().open_tab("/review/train")
    expect tab.texts(css(".square .count")) == ["3"] and tab.count(css(".layers .symbol")) == 5
    expect tab.name_of(css(".square:has(.count)")) == "D3, 2 peeling, 1 fading"
    expect tab.texts(css(".patch")) == ["A1 1 report", "D3, E3 3 reports"]
    expect tab.count(css(".patch .damage-fading")) == 2
    expect tab.count(css(".patch .damage-peeling")) == 1

    send_report(joined("di"), "train", "A1", :damp)
    expect becomes_true(5s, () => tab.texts(css(".square .count")) == ["2", "3"])
  })
}

test "a selection shows its reports, and the paint for each square just once" with test_tabs {
  play(() => {
    tab = with_train_reports().open_tab("/review/train")
    tab.click("Select the squares of cy's report 1")
    expect tab.texts(css(".selected")) == ["D3"]
    expect tab.texts(css(".open-reports h3")) == ["ann", "bo", "cy"]
    expect tab.texts(css(".pots li")) == ["Carriage mustard 140 ml", "Steam white 30 ml"]
    expect tab.texts(css(".reach")) == ["No ladder The top edge is 1.5 m up."]

    tab.click("Clear")
    tab.click("A1, 1 fading")
    expect tab.texts(css(".open-reports h3")) == ["bo"]
    expect tab.texts(css(".reach")) == ["Ladder The top edge is 2.5 m up."]
  })
}

test "the list and the decline form have the server's part for a selection, with no wait for it"
    with test_tabs {
  play(() => {
    painter = with_train_reports()
    send_report(joined("di"), "train", "E3 A1", :damp)
    repair_now(painter, "train", "D3")
    send_report(joined("ed"), "train", "D3", :damp)
    (selected, senders) = each(("D3", "ed"), ("A1", "bo di"), ("D3 E3 L4", "ann di ed"))
    served = painter.send(Server.review.part("train", squares(selected), 1)).reports
    expect served.map(it => it.sender).join(" ") == senders

    tab = painter.open_tab("/review/train")
    tab.set_network(:offline)
    for it in squares(selected) { tab.click(css(".square[id$='-{it.row}-{it.column}']")) }
    expect tab.texts(css(".open-reports h3")).join(" ") == senders
    tab.click("Decline")
    expect tab.texts(css(".report-ticks span")).map(it => Text(it.cut(':').0)).join(" ") == senders
  })
}

test "a resident isn't offered the review, and is refused at its address" with test_tabs {
  play(() => {
    _ = with_train_reports()
    tab = joined("di").open_tab("/")
    expect tab.texts(css("nav a")) == ["Report", "My reports"]
    tab.visit(each("/review", "/review/train"))
    expect tab.texts(css("h1")) == ["You don't have permission to do that."]
  })
}

test "the painter can look up the mixes of a whole wall, or of some squares" with test_tabs {
  play(() => {
    tab = town_painter().open_tab("/review/train")
    tab.click("Paint mixes")
    expect tab.count(css(".mixes tbody tr")) == 8
    tab.click("A1")
    expect tab.texts(css(".recipe li"))
      == ["63 ml Titanium white (9 parts)", "7 ml Ultramarine blue (1 part)"]
  })
}

test "a stack that's too tall to draw still counts every report" with test_tabs {
  play(() => {
    painter = with_train_reports()
    for name in ["di", "ed", "flo"] { send_report(joined(name), "train", "D3", :damp) }
    tab = painter.open_tab("/review/train")
    expect tab.texts(css(".square .count")) == ["6"]
    expect tab.count(css(".square:has(.count) .symbol")) == 4
  })
}
