// What the scenes share.
import calls { ExportCall, Seen }
import test_tabs { BrowserTab }
import time
import server/scenarios { Checkpoint, TestClient, wait }
import ../share/damage { Damage, Finding }
import ../share/grid { Square }
import ./account { joined, signed_in }
import ./declines
import ./history { Entry, Wanted }
import ./moisture { Made }
import ./people { invited }
import ./plans { Details, PlannedRepair }
import ./repairs { Finish }
import ./reports { Sighting }
import ./review { OpenReport }
import ./visits
import ./walls

// Reads a label such as "C4".
pub fn square(label: Str) -> Square {
  Square { column: Int(label[0] - 'A'), row: (label[1..].to_int() else panic("not a square")) - 1 }
}

pub fn squares(labels: Str) -> List<Square> { labels.words().list().map(label => square(label)) }

// Loads the murals, and returns the painter.
pub fn town_painter() -> TestClient {
  signed_in("admin").send(Server.walls.load())
  invited("pia", :painter).0
}

pub fn sightings(labels: Str, damage: Damage) -> List<Sighting> {
  squares(labels).map(it => Sighting { square: it, damage })
}

pub fn send_report(
  resident: TestClient,
  wall_id: Str,
  labels: Str,
  damage: Damage,
  note: Str = "",
) {
  _ = resident.send(Server.reports.send(wall_id, sightings(labels, damage), note))
}

// Three people have reported D3 of the train, and some squares of their own. Returns the painter.
pub fn with_train_reports() -> TestClient {
  painter = town_painter()
  send_report(joined("ann"), "train", "D3 E3", :peeling, note: "Under the windows")
  wait(1m)
  send_report(joined("bo"), "train", "D3 A1", :fading)
  wait(1m)
  send_report(joined("cy"), "train", "D3", :peeling)
  wait(1m)
  painter
}

// The heron has three reports. Returns the painter.
pub fn with_heron_reports() -> TestClient {
  (painter, ann) = (town_painter(), joined("ann"))
  send_report(ann, "heron", "E2 F2 G2 F3", :peeling, note: "Near the bird")
  send_report(ann, "heron", "B7 C7", :graffiti, note: "Tags by the reeds")
  send_report(joined("bo"), "heron", "A5 B5 H5 I4", :fading)
  painter
}

// A scene starts at 09:00 on March 1.
pub fn march(day: Int) -> time.Date { time.Date { year: 2027, month: 3, day } }

pub fn planned(painter: TestClient, wall_id: Str) -> List<PlannedRepair> {
  painter.send(Server.review.wall(wall_id)).planned
}

// The oldest comes first.
pub fn open_reports(painter: TestClient, wall_id: Str) -> List<OpenReport> {
  painter.send(Server.review.wall(wall_id)).reports else panic("there are too many for one part")
}

// The newest comes first.
pub fn history_of(painter: TestClient, wall_id: Str) -> List<Entry> {
  painter.send(Server.history.of_wall(wall_id, [], Wanted { page_size: 1000 })).entries
}

pub fn plan_repair(
  painter: TestClient,
  wall_id: Str,
  labels: Str,
  title: Str = "Touch-up",
  day: Int = 20,
  clean_only: Str = "",
) -> PlannedRepair {
  details = Details { title, day: march(day) }
  painter.send(Server.plans.add(wall_id, squares(labels), squares(clean_only), details))
  planned(painter, wall_id).max_by(plan => plan.id[..]) else panic("it was just added")
}

// Makes these the plan's "Clean only" squares.
pub fn treating(plan: PlannedRepair, clean_only: Str) -> ExportCall<()> {
  Server.plans.set_treatments(Seen.of(plan), squares(clean_only))
}

// Declines these squares for everyone who is waiting on them.
pub fn decline_all(painter: TestClient, wall_id: Str, labels: Str, reason: Str) {
  chosen = squares(labels)
  count = painter.send(Server.review.part(wall_id, chosen, 1)).count
  all = List.filled_by(count, i => painter.send(Server.review.part(wall_id, chosen, i + 1)))
  ids = all.flat_map(part => part.reports).map(it => it.id)
  painter.send(Server.declines.decline(wall_id, chosen, ids, reason))
}

// She has been shown all of the repair's reports so far.
pub fn just_now(painter: TestClient, plan: PlannedRepair) -> Finish {
  jobs = painter.send(Server.visits.sheet(plan.details.day)).stops.flat_map(stop => stop.jobs)
  :just_now(jobs.filter(job => job.repair.id == plan.id).flat_map(job => job.report_ids))
}

pub fn recording(
  plan: PlannedRepair,
  painted: Str,
  finish: Finish,
  cleaned: Str = "",
) -> ExportCall<()> {
  Server.repairs.record(Seen.of(plan), squares(painted), squares(cleaned), finish, "")
}

pub fn record_now(painter: TestClient, plan: PlannedRepair, painted: Str, cleaned: Str = "") {
  painter.send(recording(plan, painted, just_now(painter, plan), cleaned))
}

// Plans a repair, records it, and lets a minute pass.
pub fn repair_now(painter: TestClient, wall_id: Str, labels: Str) {
  record_now(painter, plan_repair(painter, wall_id, labels), labels)
  wait(1m)
}

// The same, for a cleaning.
pub fn clean_now(painter: TestClient, wall_id: Str, labels: Str) {
  record_now(
    painter,
    plan_repair(painter, wall_id, labels, clean_only: labels),
    "",
    cleaned: labels,
  )
  wait(1m)
}

// "Just now", in a moisture check's form that she opens at this moment.
pub fn fresh_form(painter: TestClient, wall_id: Str) -> Made {
  :just_now(painter.send(Server.review.wall(wall_id)).signs)
}

pub fn checking(
  wall_id: Str,
  labels: Str,
  finding: Finding,
  made: Made,
  note: Str = "",
) -> ExportCall<()> {
  Server.moisture.record(wall_id, squares(labels), finding, made, note)
}

// The text of each email that they've been sent, once any that's due has had time to come.
pub fn emails_to(name: Str, since: Checkpoint) -> List<Text> {
  wait(30s)
  since.outgoing_calls("MAIL {name}@example.com").map(it => it.body.replace("\r\n", "\n"))
}

// An email about the heron begins with this, and then has a paragraph for each report.
pub const thanks = "Thank you for reporting damage to Heron at Dawn.\n"

pub fn paragraph(number: Int, answers: Str, status: Str) -> Text {
  "\nReport {number}\n{answers}\nThis report is {status}.\nhttps://app.example/reports/{number}\n"
}

// The labels have a semicolon between them.
pub fn click_each(tab: BrowserTab, labels: Str) {
  for label in labels.split(';') { tab.click(label) }
}

// Each passes for a Reason or a Title, and has no letter or digit that shows.
pub const unreadable: List<Text> = [
  "\u{0}",
  "\u{ad}",
  "\u{200e}",
  "\u{3164}",
  "\u{2800}",
  "...",
  "\u{200b}",
  " \u{200b}",
]

pub const readable: List<Text> = ["No.", "7", "雨"]
