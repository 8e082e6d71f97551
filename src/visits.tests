import test_tabs { css }
import server/scenarios { wait }
import ./helpers { plan_repair, town_painter }
import ./main { play }
import ./review { with_train_reports }

with scenarios

test "a sheet has the mixes under its squares, however many reported them" with test_tabs {
  play(() => {
    painter = with_train_reports()
    _ = plan_repair(painter, "train", "D3", title: "Carriage", day: 5)
    _ = plan_repair(painter, "train", "A1", day: 6)
    tab = painter.open_tab("/visits/2027-03-05")
    expect tab.texts(css(".stats dd")) == ["no ladder", "1", "0.25 m²", "170 ml"]
    expect tab.texts(css(".mixes tbody tr")) == [
      "Carriage mustard 84 ml Bismuth yellow (6 parts) 56 ml Yellow ochre (4 parts) 0.20 m² 3 coats, 5 m²/L 140 ml",
      "Steam white 30 ml Titanium white (10 parts) 0.05 m² 3 coats, 6 m²/L 30 ml",
    ]
    expect tab.texts(css(".job p")) == [
      "D3 · 3 reports",
      "Peeling: scrape back to sound paint, and prime.",
      "Fading: wash, and sand lightly.",
      "“Under the windows”",
    ]
    expect tab.count(css(".outlined")) == 1 and tab.count(css(".outlined:nth-child(28)")) == 1
  })
}

// The heron's C1 is 0.36 m² of sky, which takes 99 ml. The train's two squares of sky take 137.5
// ml.
test "a day's packing list adds up its walls, and has what each needs to reach it" with test_tabs {
  play(() => {
    painter = town_painter()
    for (wall_id, labels) in [("train", "A1"), ("heron", "C1"), ("train", "B1")] {
      _ = plan_repair(painter, wall_id, labels, day: 5)
    }

    tab = painter.open_tab("/visits/2027-03-05")
    expect tab.texts(css(".stats dd")) == ["a ladder and a lift", "3", "0.86 m²", "240 ml"]
    expect tab.texts(css(".mixes strong")) == ["100 ml", "140 ml"]
    expect tab.texts(css(".pots li")) == [
      "Titanium white 206 ml",
      "Yellow ochre 15 ml",
      "Pyrrole red 5 ml",
      "Ultramarine blue 14 ml",
    ]
    expect tab.texts(css(".reach"))
      == ["Lift The top edge is 5.0 m up.", "Ladder The top edge is 2.5 m up."]
  })
}

test "visits are listed soonest first, and one that was missed is overdue" with test_tabs {
  play(() => {
    painter = town_painter()
    at_first = painter.open_tab("/visits")
    expect at_first.is_visible("No repairs are planned.")
    at_first.close()

    _ = plan_repair(painter, "fox", "A3", day: 3)
    _ = plan_repair(painter, "train", "A4 B4", day: 2)
    _ = plan_repair(painter, "heron", "A8", day: 2)
    wait(48h)
    tab = painter.open_tab("/visits")
    expect tab.texts(css(".link-rows li")) == [
      "Tuesday, March 2, 2027 3 squares on Heron at Dawn and The 7:15 to Town Overdue",
      "Wednesday, March 3, 2027 1 square on Fox in the Orchard Lift",
    ]
    tab.click(css(".link-rows a", showing: "Fox"))
    expect tab.has_text(css(".reach"), "The ground slopes too much for a ladder.")
  })
}
