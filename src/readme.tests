// README.md's example, step by step. If this has to change, so does that.
import test_tabs { css, open_tab }
import server/scenarios { checkpoint, wait }
import ./account { join_by_form, signed_in }
import ./helpers { click_each, emails_to, paragraph, thanks }
import ./main { play }

test "a report becomes a visit, as README.md shows" with scenarios, test_tabs {
  play(() => {
    painter = signed_in("admin").open_tab("/")
    painter.click("Load the town's murals")
    ann = open_tab("/", browser: "private")
    join_by_form(ann, "ann")

    heron = css(".wall-card", showing: "Heron at Dawn")
    ann.click(heron)
    click_each(ann, "E2;F2")
    ann.type("Anything else?", "Near the bird")
    ann.click("Send report")
    expect ann.texts(css(".answers li")) == ["Peeling: E2, F2 Waiting"]

    painter.click(heron)
    painter.click(css(".patch", showing: "E2, F2"))
    painter.click("Plan a repair")
    painter.type("Name of the repair", "Head")
    painter.click("Add to the visit sheet")

    painter.click(css(".plan-link", showing: "Head"))
    expect painter.texts(css(".stats dd")) == ["a ladder", "2", "0.72 m²", "300 ml"]
    expect painter.texts(css(".bottles li")) == ["Wash 40 ml", "Primer 140 ml"]
    expect painter.texts(css(".paint-name"))
      == ["Dawn apricot", "Feather white", "Crest ink", "Sun gold"]
    expect painter.texts(css(".mixes strong")) == ["140 ml", "120 ml", "20 ml", "20 ml"]
    expect painter.texts(css(".recipe")) == [
      "112 ml Titanium white (16 parts) 21 ml Yellow ochre (3 parts) 7 ml Pyrrole red (1 part)",
      "114 ml Titanium white (19 parts) 6 ml Yellow ochre (1 part)",
      "12 ml Mars black (6 parts) 8 ml Ultramarine blue (4 parts)",
      "16 ml Bismuth yellow (8 parts) 2 ml Yellow ochre (1 part) 2 ml Pyrrole red (1 part)",
    ]

    since = checkpoint()
    click_each(painter, "Record Head as done;Record the repair")
    wait(2s)
    expect ann.is_visible("Closed") and ann.is_visible("Repaired Mar 1, 2027")
    expect emails_to("ann", since)
      == [thanks + paragraph(1, "E2, F2: Repaired on March 1, 2027", "now closed")]
  })
}
