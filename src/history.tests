import test_tabs { css }
import server/scenarios { kill, start, wait }
import ./account { joined }
import ./helpers { checking, decline_all, fresh_form, repair_now, send_report, town_painter }
import ./main { play }

with scenarios

test "later damage adds to a wall's history, and leaves its earlier repair as it was"
    with test_tabs {
  play(() => {
    (painter, ann) = (town_painter(), joined("ann"))
    send_report(ann, "train", "A1 B1 D3", :peeling, note: "Flakes")
    repair_now(painter, "train", "C3 D3")
    repair_now(painter, "fox", "D3")
    decline_all(painter, "train", "A1 B1", "It's a cloud.")
    wait(48h)
    send_report(ann, "train", "D3", :peeling, note: "Again")
    wait(1m)
    painter.send(checking("train", "D3", :damp, fresh_form(painter, "train"), "A leak"))
    wait(24h)
    repair_now(painter, "train", "D3")
    kill()
    start([])

    tab = painter.open_tab("/review/train")
    tab.click("History")
    expect tab.texts(css(".history tbody tr")) == [
      "Repaired by pia Mar 4, 2027 D3 Touch-up",
      "Found damp by pia Mar 3, 2027, 9:03 AM D3 A leak",
      "ann reported peeling Mar 3, 2027 D3 Again",
      "Declined for ann Mar 1, 2027 A1, B1 It's a cloud.",
      "Repaired by pia Mar 1, 2027 C3, D3 Touch-up",
      "ann reported peeling Mar 1, 2027 A1, B1, D3 Flakes",
    ]
    tab.click("C3")
    expect tab.texts(css(".history tbody tr")) == ["Repaired by pia Mar 1, 2027 C3, D3 Touch-up"]
  })
}
