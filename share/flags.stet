// The squares of a wall that need a moisture check, by cause. A square can have both causes.
import ./grid { Square }

// Each list is in reading order.
pub data Flags { damp: List<Square>, peeled: List<Square> }

pub fn Flags.has(self, square: Square) -> Bool { @damp.has(square) or @peeled.has(square) }

// Each flagged square once, in reading order.
pub fn Flags.squares(self) -> List<Square> {
  (@damp + @peeled.filter(square => not @damp.has(square))).sorted()
}

pub fn Flags.among(self, squares: [Square]) -> Flags {
  Flags {
    damp: @damp.filter(square => squares.has(square)),
    peeled: @peeled.filter(square => squares.has(square)),
  }
}
