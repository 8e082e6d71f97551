import test_tabs { css }
import server/scenarios { anonymous, wait }
import ./account { joined, signed_in }
import ./main { play }
import ./people { invited }
import ./test_routes { play_with_test_routes }

with scenarios

test "an admin loads the murals, and a resident then sees them" with test_tabs {
  play(() => {
    resident = joined("ann").open_tab("/")
    expect resident.has_text(css(".empty"), "No murals are listed yet")
    expect not resident.is_visible("Load the town's murals")

    signed_in("admin").open_tab("/").click("Load the town's murals")
    wait(2s)
    expect resident.texts(css(".wall-card h2"))
      == ["Fox in the Orchard", "Heron at Dawn", "The Harbor Light", "The 7:15 to Town"]
  })
}

test "an admin loads a mural that was added to the code after the others" with test_tabs {
  play_with_test_routes(() => {
    admin = signed_in("admin")
    for id in ["fox", "heron", "train"] { expect admin.post("/mural/{id}", "").status() == 204 }
    tab = admin.open_tab("/")
    tab.click("Load the town's murals")
    expect tab.texts(css(".wall-card h2")).has("The Harbor Light")
  })
}

test "an admin is offered the murals that are missing, however many, and a painter isn't"
    with test_tabs {
  play_with_test_routes(() => {
    (admin, (painter, _)) = (signed_in("admin"), invited("pia", :painter))
    all = town.murals()
    loaded = each(0..=all.size)
    for (id, _) in all[..loaded] { expect admin.post("/mural/{id}", "").status() == 204 }
    missing = all[loaded..].map(it => it.1.name)

    expect not painter.open_tab("/").is_visible("Load the town's murals")
    tab = admin.open_tab("/")
    expect tab.texts(css(".unloaded li")) == missing
    if not missing.is_empty() { tab.click("Load the town's murals") }
    expect tab.count(css(".wall-card")) == all.size
    expect not tab.is_visible("Load the town's murals")
  })
}

test "only an admin loads the murals, and a second load adds nothing" {
  play(() => {
    (admin, (painter, _)) = (signed_in("admin"), invited("pia", :painter))
    for other in [painter, joined("ann")] {
      expect other.send(Server.walls.load()) fails e and e.kind is :forbidden
    }

    admin.send(Server.walls.load())
    admin.send(Server.walls.load())
    expect admin.send(Server.walls.list()).size == town.murals().size
    expect anonymous().send(Server.walls.list()) fails e and e.kind is :signed_out
  })
}

test "a wall is drawn with its own shapes and colors" with test_tabs {
  play(() => {
    signed_in("admin").send(Server.walls.load())
    tab = joined("ann").open_tab("/walls/train")
    expect tab.count(css(".square")) == 48 and tab.texts(css(".board-letters span")).last() == "L"
    expect tab.attribute(css(".picture rect"), "fill") == "rgb(181 217 232)"

    middle_carriage = css(`polygon[points="300,190 520,190 520,300 300,300"]`)
    expect tab.attribute(middle_carriage, "fill") == "rgb(229 171 47)"
  })
}
