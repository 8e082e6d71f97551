// What the scenes share.
import server/scenarios { TestClient }
import ../share/damage { Damage }
import ../share/grid { Square }
import ./account { signed_in }
import ./people { invited }
import ./reports { Sighting }
import ./walls

// Reads a label such as "C4".
pub fn square(label: Str) -> Square {
  Square { column: Int(label[0] - 'A'), row: (label[1..].to_int() else panic("not a square")) - 1 }
}

pub fn squares(labels: Str) -> List<Square> { labels.words().list().map(label => square(label)) }

// Loads the murals, and returns the painter.
pub fn town_painter() -> TestClient {
  signed_in("admin").send(Server.walls.load())
  invited("pia", :painter).0
}

pub fn sightings(labels: Str, damage: Damage) -> List<Sighting> {
  squares(labels).map(it => Sighting { square: it, damage })
}

pub fn send_report(
  resident: TestClient,
  wall_id: Str,
  labels: Str,
  damage: Damage,
  note: Str = "",
) {
  _ = resident.send(Server.reports.send(wall_id, sightings(labels, damage), note))
}
