// A report as it's saved. It has no status of its own: it's closed once no square is waiting.
import ../share/damage { Damage, Note, Reason }
import ../share/grid { Square }
import ../share/treatment { mends }

pub type Outcome =
  | waiting
  | repaired(at: Moment, repair_id: Text)  // by repainting
  | declined(at: Moment, reason: Reason)
  | cleaned(at: Moment, repair_id: Text)

pub data Mark { square: Square, damage: Damage, outcome: Outcome = :waiting }

// Its copies share the large fields, or a wall's reports wouldn't fit in a request after a flood.
pub data Report { wall_id: Text, marks: Frozen<List<Mark>>, note: Frozen<Note>, sent_at: Moment }
  where not marks.is_empty()

pub fn Report.is_closed(self) -> Bool {
  claim result == every mark in @marks {
    mark.outcome is :repaired(_, _) | :cleaned(_, _) | :declined(_, _)
  }

  not @marks.any(mark => mark.outcome is :waiting)
}

pub fn Report.is_waiting_on(self, squares: [Square]) -> Bool {
  @marks.any(mark => mark.outcome is :waiting and squares.has(mark.square))
}

// Gives this outcome to those of `squares` that are still waiting, unless it's a cleaning that
// doesn't mend their damage.
pub fn Report.answered(self, squares: [Square], outcome: Outcome) -> Report {
  claim result.is_answer_to(self, squares, outcome)

  // It stays open while any square that the answer left out is waiting.
  claim every mark in @marks {
    if mark.outcome is :waiting and not squares.has(mark.square) { not result.is_closed() }
  }

  marks = @marks.map(mark => {
    applies = outcome is not :cleaned(_, _) or mends(:clean, mark.damage)
    if mark.outcome is :waiting and squares.has(mark.square) and applies {
      Mark { ..mark, outcome }
    } else {
      mark
    }
  })

  Report { ..self, marks: Frozen.of(marks) }
}

pub spec fn Report.is_answer_to(
  self,
  earlier: Report,
  squares: [Square],
  outcome: Outcome,
) -> Bool {
  @follows(earlier) and every i, mark in earlier.marks {
    is_due = mark.outcome is :waiting
      and squares.has(mark.square)
      and not (outcome is :cleaned(_, _) and mark.damage is :peeling | :fading)
    @marks[i].outcome == if is_due { outcome } else { mark.outcome }
  }
}

// Whether this says all that `earlier` did, and differs only in answering squares that were
// waiting.
pub fn Report.follows(self, earlier: Report) -> Bool {
  @wall_id == earlier.wall_id
    and @note == earlier.note
    and @sent_at == earlier.sent_at
    and @marks.size == earlier.marks.size
    and every i in 0..@marks.size { @marks[i].follows(earlier.marks[i]) }
}

fn Mark.follows(self, earlier: Mark) -> Bool {
  @square == earlier.square
    and @damage == earlier.damage
    and (earlier.outcome is :waiting or @outcome == earlier.outcome)
}
