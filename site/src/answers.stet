// What has become of each square of a report.
import locale
import ../../share/damage { Damage }
import ../../share/grid { Square, labels }
import ../../src/reports { Answer, AnsweredMark }
import ./symbols { DamageSymbol }

// The squares that have the same damage and the same answer, which share a line.
data Alike { damage: Damage, answer: Answer, squares: List<Square> }

fn grouped(marks: [AnsweredMark]) -> List<Alike> {
  var groups = List<Alike>()
  for mark in marks {
    match groups.find_where(it => it.damage == mark.damage and it.answer == mark.answer) {
      some(position) => groups[position].squares.push(mark.square)
      none =>
        groups.push(Alike { damage: mark.damage, answer: mark.answer, squares: [mark.square] })
    }
  }

  groups
}

pub view Answers(marks: [AnsweredMark]) {
  <ul class="answers">
    for i, group in grouped(marks) key i {
      <li>
        <DamageSymbol damage={group.damage}/>
        <p>"{group.damage.label}: {labels(group.squares)}"</p>
        match group.answer {
          :waiting => <p class="badge">"Waiting"</p>
          :repaired(at) => <p class="badge success"><Dated words="Repaired" at={at}/></p>
          :cleaned(at) => <p class="badge success"><Dated words="Repaired by cleaning" at={at}/></p>
          :declined(at, reason) => {
            <p class="badge warning"><Dated words="Declined" at={at}/></p>
            <p class="reason">{reason}</p>
          }
        }
      </li>
    }
  </ul>
}

// On a narrow screen, the line can break before the date but not inside it.
view Dated(words: Str, at: Moment) {
  <span>"{words} " <time>{locale.moment_date(at)}</time></span>
}
