// What the painter plans and does, as it's saved.
import time
import ../share/damage { Finding, Note, Title }
import ../share/grid { Square }
import ../share/treatment { Treatment, mends }
import ./report { Report }

// A repair that's still to do. It can be changed or canceled, and residents know nothing of it.
pub data Plan {
  wall_id: Text,
  title: Title,
  day: time.Date,
  squares: List<Square>,
  clean_only: List<Square> = [],  // The rest of its squares are to be repainted.

  // Counts the changes of treatment, so that one which was undone still shows a screen to be stale.
  revision: Int = 0,
}

// A repair that has been done. It's never changed.
pub data Repair {
  wall_id: Text,
  title: Title,
  squares: List<Square>,
  finished_at: Moment,
  painter_id: Text,
  note: Note,
  cleaned: List<Square> = [],  // The rest of its squares were repainted.
}

// None if the square isn't one of its own.
pub fn Repair.treatment_of(self, square: Square) -> Treatment? {
  if not @squares.has(square) { return none }
  if @cleaned.has(square) { :clean } else { :repaint }
}

// A report that was sent after she finished is about new damage, so it stays open.
pub fn Repair.answers(self, report: Report) -> Bool {
  report.wall_id == @wall_id and report.sent_at <= @finished_at and report.marks.any(mark => {
    mark.outcome is :waiting
      and @treatment_of(mark.square) is some(done)
      and mends(done, mark.damage)
  })
}

pub data MoistureCheck {
  wall_id: Text,
  squares: List<Square>,
  finding: Finding,
  at: Moment,  // when it was made, which may be well before it was saved
  painter_id: Text,
  note: Note,
}

pub fn MoistureCheck.found(self, finding: Finding, square: Square) -> Bool {
  @finding == finding and @squares.has(square)
}
