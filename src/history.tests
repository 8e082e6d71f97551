import test_tabs { css }
import server/scenarios { kill, start, wait }
import ./account { joined }
import ./helpers {
  checking, clean_now, decline_all, fresh_form, plan_repair, record_now, repair_now, send_report,
  town_painter,
}
import ./main { play }

with scenarios

test "later damage adds to a wall's history, and leaves its earlier repair as it was"
    with test_tabs {
  play(() => {
    (painter, ann) = (town_painter(), joined("ann"))
    send_report(ann, "train", "A1 B1 D3", :peeling, note: "Flakes")
    repair_now(painter, "train", "C3 D3")
    repair_now(painter, "fox", "D3")
    decline_all(painter, "train", "A1 B1", "It's a cloud.")
    wait(48h)
    send_report(ann, "train", "D3", :peeling, note: "Again")
    wait(1m)
    painter.send(checking("train", "D3", :damp, fresh_form(painter, "train"), "A leak"))
    wait(24h)
    repair_now(painter, "train", "D3")
    kill()
    start([])

    tab = painter.open_tab("/review/train")
    tab.click("History")
    expect tab.texts(css(".history tbody tr")) == [
      "Repainted by pia Mar 4, 2027 D3 Touch-up",
      "Found damp by pia Mar 3, 2027, 9:03 AM D3 A leak",
      "ann reported peeling Mar 3, 2027 D3 Again",
      "Declined for ann Mar 1, 2027 A1, B1 It's a cloud.",
      "Repainted by pia Mar 1, 2027 C3, D3 Touch-up",
      "ann reported peeling Mar 1, 2027 A1, B1, D3 Flakes",
    ]
    tab.click("C3")
    expect tab.texts(css(".history tbody tr")) == ["Repainted by pia Mar 1, 2027 C3, D3 Touch-up"]
  })
}

test "the history says which squares were repainted, and which were cleaned" with test_tabs {
  play(() => {
    painter = town_painter()
    record_now(painter, plan_repair(painter, "heron", "B7 C7 D7"), "C7", cleaned: "D7")
    wait(24h)
    clean_now(painter, "heron", "B7 C7")
    tab = painter.open_tab("/review/heron")
    tab.click("History")
    expect tab.texts(css(".history tbody tr")) == [
      "Cleaned by pia Mar 2, 2027 B7, C7 Touch-up",
      "Cleaned by pia Mar 1, 2027 D7 Touch-up",
      "Repainted by pia Mar 1, 2027 C7 Touch-up",
    ]
  })
}
