import test_tabs { css }
import server/scenarios { TestClient, kill, start }
import ../share/damage { Finding }
import ../share/grid { labels }
import ./account { joined }
import ./helpers {
  checking, clean_now, decline_all, fresh_form, march, plan_repair, planned, repair_now,
  send_report, town_painter, treating,
}
import ./main { play }
import ./visits { Sheet }

with scenarios

fn sheet(painter: TestClient) -> Sheet { painter.send(Server.visits.sheet(march(20))) }

fn paint_ml(painter: TestClient) -> Int { sheet(painter).tins.sum(tin => tin.ml) }

// As in "wash 40: F1, A8".
fn listed(painter: TestClient, wall_id: Str = "heron") -> List<Text> {
  needs = sheet(painter).stops.filter(stop => stop.wall_id == wall_id).flat_map(stop => stop.needs)
  needs.map(need => "{need.supply.name} {need.ml}: {labels(need.squares)}")
}

test "the paint and the sealer follow the treatments, however many people report a tag" {
  play(() => {
    painter = town_painter()
    send_report(joined("ann"), "heron", "B7 C7 D7 C8", :graffiti)
    send_report(joined("bo"), "heron", "B7 C7", :graffiti)
    plan = plan_repair(painter, "heron", "B7 C7 D7 C8")
    (wash, remover) = ("wash 80: B7, C7, D7, C8", "remover 400: B7, C7, D7, C8")
    expect paint_ml(painter) == 410
    expect listed(painter) == [wash, remover, "sealer 200: B7, C7, D7, C8"]

    painter.send(treating(plan, "D7 C8"))
    expect paint_ml(painter) == 200 and listed(painter) == [wash, remover, "sealer 100: B7, C7"]

    painter.send(treating(planned(painter, "heron")[0], "B7 C7 D7 C8"))
    expect sheet(painter).tins.is_empty() and listed(painter) == [wash, remover]
    expect sheet(painter).square_count == 4 and sheet(painter).equipment.is_empty()
  })
}

test "a wall's repairs share its supplies, and the packing list adds up the walls" {
  play(() => {
    (painter, ann) = (town_painter(), joined("ann"))
    send_report(ann, "heron", "E2 F2 G2 F3 F4", :peeling)
    send_report(ann, "lighthouse", "E2", :peeling)
    for (wall_id, chosen) in [("heron", "E2 F2"), ("heron", "G2 F3 F4"), ("lighthouse", "E2")] {
      _ = plan_repair(painter, wall_id, chosen)
    }

    expect listed(painter) == ["wash 100: E2, F2, G2, F3, F4", "primer 330: E2, F2, G2, F3, F4"]
    expect listed(painter, "lighthouse") == ["wash 40: E2", "primer 120: E2"]
    expect sheet(painter).bottles.map(it => "{it.supply.name} {it.ml}")
      == ["wash 140", "primer 450"]
    expect paint_ml(painter) == 980
  })
}

test "the supplies follow the reports and checks as they come" {
  play(() => {
    (painter, ann, bo) = (town_painter(), joined("ann"), joined("bo"))
    _ = plan_repair(painter, "heron", "F1 A8", clean_only: "F1")
    (wash, remover) = ("wash 40: F1, A8", "remover 100: F1")
    expect listed(painter) == [wash, remover]

    painter.send(checking("heron", "A8", :damp, fresh_form(painter, "heron")))
    expect listed(painter) == [wash, "mold_treatment 80: A8", remover]
    send_report(ann, "heron", "A8", :damp)
    expect listed(painter) == [wash, "mold_treatment 80: A8", remover]
    send_report(bo, "heron", "A8", :peeling)
    expect listed(painter) == [wash, "mold_treatment 80: A8", remover, "primer 70: A8"]
    send_report(bo, "heron", "F1", :damp)
    expect listed(painter) == [wash, "mold_treatment 160: F1, A8", remover, "primer 70: A8"]
  })
}

test "nothing is packed for damage that's answered or elsewhere, or that cleaning leaves" {
  play(() => {
    (painter, ann) = (town_painter(), joined("ann"))
    send_report(ann, "heron", "A8 B8", :graffiti)
    clean_now(painter, "heron", "A8")
    decline_all(painter, "heron", "B8", "It's part of the design.")
    for finding in [Finding.damp, :dry] {
      painter.send(checking("heron", "A8", finding, fresh_form(painter, "heron")))
    }

    send_report(ann, "heron", "C8 D8", :peeling)
    send_report(ann, "lighthouse", "A8", :damp)
    _ = plan_repair(painter, "heron", "D8", day: 21)
    _ = plan_repair(painter, "heron", "A8 B8 C8", clean_only: "C8")
    expect listed(painter) == ["wash 60: A8, B8, C8", "remover 100: C8"]
  })
}

// The train's A4 is 0.25 m².
test "the sheet lists each wall's supplies in order, and packs them apart from the paint"
    with test_tabs {
  play(() => {
    (painter, ann) = (town_painter(), joined("ann"))
    for damage in Damage.all { send_report(ann, "heron", "B7 C7", damage) }
    _ = plan_repair(painter, "heron", "B7 C7", clean_only: "C7")
    _ = plan_repair(painter, "train", "A4", clean_only: "A4")
    tab = painter.open_tab("/visits/2027-03-20")
    expect tab.texts(css(".supplies tbody tr")) == [
      "Wash B7, C7 40 ml",
      "Mold treatment B7, C7 160 ml",
      "Remover B7, C7 200 ml",
      "Sealer B7 50 ml",
      "Primer B7 70 ml",
      "Wash A4 20 ml",
      "Remover A4 70 ml",
    ]
    expect tab.texts(css(".bottles li"))
      == ["Wash 60 ml", "Mold treatment 160 ml", "Remover 270 ml", "Sealer 50 ml", "Primer 70 ml"]
    expect tab.texts(css(".stats dd")) == ["no ladder", "3", "0.97 m²", "100 ml"]
  })
}

test "a repainting, a plan and its supplies outlast a restart of the server" with test_tabs {
  play(() => {
    (painter, ann) = (town_painter(), joined("ann"))
    send_report(ann, "heron", "F2", :graffiti)
    repair_now(painter, "heron", "F2")
    send_report(ann, "heron", "F2", :peeling)
    _ = plan_repair(painter, "heron", "F2")
    kill()
    start([])

    expect ann.open_tab("/reports/1").texts(css(".answers li"))
      == ["Graffiti: F2 Repaired Mar 1, 2027"]
    tab = painter.open_tab("/visits/2027-03-20")
    expect tab.is_visible("Peeled after a repair: F2.") and tab.is_visible("Repaint: F2")
    expect paint_ml(painter) == 200 and listed(painter) == ["wash 20: F2", "primer 70: F2"]
  })
}
