import test_tabs { css }
import server/scenarios { wait }
import ../share/damage { Damage }
import ./account { joined, signed_in }
import ./helpers {
  decline_all, open_reports, plan_repair, send_report, squares, town_painter, with_train_reports,
}
import ./main { play }
import ./reports
import ./review

with scenarios

test "a report closes once its last square is declined, and shows each reason" with test_tabs {
  play(() => {
    painter = with_train_reports()
    decline_all(painter, "train", "D3", "It's a shadow.")
    tab = signed_in("ann").open_tab("/reports/1")
    expect tab.is_visible("Open: 1 of 2 waiting")

    wait(24h)
    decline_all(painter, "train", "D3 E3", "It washed off.")
    tab.reload()
    expect tab.is_visible("Closed") and tab.count(css(".square .declined")) == 2
    expect tab.texts(css(".answers li")) == [
      "Peeling: D3 Declined Mar 1, 2027 It's a shadow.",
      "Peeling: E3 Declined Mar 2, 2027 It washed off.",
    ]
    expect open_reports(painter, "train").map(it => it.sender) == ["bo"]
    expect painter.send(Server.review.wall("train")).stacks.size == 1
  })
}

test "a decline needs a reason, and spares a report that's unticked or has just come"
    with test_tabs {
  play(() => {
    tab = with_train_reports().open_tab("/review/train")
    tab.click("D3, 2 peeling, 1 fading")
    tab.click("Decline")
    expect tab.has_text(css("dialog"), "Each of them will be emailed with this reason")
    tab.click("Decline these squares")
    expect tab.is_visible("Give a reason, in up to 500 characters.")

    send_report(joined("di"), "train", "D3", :graffiti)
    wait(2s)
    tab.click(css("dialog label", showing: "bo: fading on D3"))
    tab.type("Reason", "It isn't peeling.")
    tab.click("Decline these squares")
    expect tab.is_visible("D3, 1 fading, 1 graffiti")
    expect signed_in("cy").send(Server.reports.one(1)).is_closed
  })
}

test "she can tell someone's mistaken report from its correction, and decline just that"
    with test_tabs {
  play(() => {
    (painter, ann) = (town_painter(), joined("ann"))
    send_report(ann, "train", "D3", :damp)
    send_report(ann, "train", "D3", :graffiti, note: "Sorry, I meant graffiti")
    tab = painter.open_tab("/review/train")
    tab.click(css(".patch"))
    tab.click("Decline")
    tab.click(css("dialog label", showing: "graffiti"))
    tab.type("Reason", "Sent by mistake.")
    tab.click("Decline these squares")
    expect ann.send(Server.reports.mine()).map(it => (it.number, it.is_closed))
      == [(2, false), (1, true)]
  })
}

test "a report can be spared by whatever sets it apart, wherever it is in the list" with test_tabs {
  play(() => {
    (painter, ann, bo) = (town_painter(), joined("ann"), joined("bo"))
    (sender, labels, damage, note, telltale) = each(
      (copy bo, "D3", Damage.damp, "", "bo"),
      (copy ann, "E3", Damage.damp, "", "E3"),
      (copy ann, "D3", Damage.fading, "", "fading"),
      (copy ann, "D3", Damage.damp, "By the door", "By the door"),
      (copy ann, "D3", Damage.damp, "", "9:05"),
    )

    reports_before = each(0..=2)
    for _ in 0..reports_before { send_report(ann, "train", "D3", :damp) }
    wait(5m)
    send_report(sender, "train", labels, damage, note)
    spared = open_reports(painter, "train")[reports_before]
    wait(5m)
    for _ in reports_before..2 { send_report(ann, "train", "D3", :damp) }

    tab = painter.open_tab("/review/train")
    tab.click(css(".patch"))
    tab.click("Decline")
    tab.click(css("dialog label", showing: telltale))
    tab.type("Reason", "It's a shadow.")
    tab.click("Decline these squares")
    expect open_reports(painter, "train") == [spared]
  })
}

test "a decline from a screen that's behind changes nothing" {
  play(() => {
    painter = with_train_reports()
    everyone = open_reports(painter, "train").map(it => it.id)
    painter.send(Server.declines.decline("train", squares("D3"), [everyone[2]], "No."))
    _ = plan_repair(painter, "train", "A1", title: "Sky")
    before = painter.send(Server.review.wall("train"))

    for (wall_id, labels, ids, words) in [
      ("train", "D3", everyone[..], "no longer waiting"),
      ("fox", "D3", everyone[..1], "no longer waiting"),
      ("train", "A1", everyone[1..2], "already in the planned repair “Sky”"),
      ("train", "D3", everyone[..0], "at least one report"),
    ] {
      declining = Server.declines.decline(wall_id, squares(labels), ids, "Again.")
      expect painter.send(declining) fails e and e.message.contains(words)
    }

    expect painter.send(Server.review.wall("train")) == before
  })
}

test "a reason that can't be read closes nothing" {
  play(() => {
    (painter, cy) = (with_train_reports(), signed_in("cy"))
    for reason in helpers.unreadable {
      expect decline_all(painter, "train", "D3", reason) fails e
        and e.message == "Give a reason with at least one letter or digit."
    }

    expect not cy.send(Server.reports.one(1)).is_closed

    reason = helpers.readable[each(0..3)]
    decline_all(painter, "train", "D3", reason)
    expect cy.send(Server.reports.one(1)).marks[0].answer is :declined(_, given) and given == reason
  })
}

expect Reason.of(" \u{a0}\n") is none
