// What people report, and the words that go with it.
import unicode

pub table Damage | label: Str | hint: Str {
  peeling        | "Peeling"  | "Paint is flaking or lifting"
  fading         | "Fading"   | "Color is washed out"
  damp           | "Damp"     | "Wet patches, mold or salt"
  graffiti       | "Graffiti" | "Tags, marker or stickers"
}

// A form shows the message that follows each `where`.
pub type Note = Text where it.char_count() <= 500, "Keep the note to 500 characters."

// These two allow text that nobody can read, since an older row may have it. `State.rules` requires
// that a new one `is_readable`.
pub type Reason = Text
  where not unicode.trim(it).is_empty() and it.char_count() <= 500,
    "Give a reason, in up to 500 characters."

pub type Title = Text
  where not unicode.trim(it).is_empty() and it.char_count() <= 80,
    "Name the repair, in up to 80 characters."

// Whether it has a letter or a digit, in any script. A few letters, such as U+3164, are invisible.
pub fn is_readable(text: Str) -> Bool {
  text.chars.any(it => {
    (unicode.is_letter(it) or unicode.is_digit(it)) and not unicode.is_default_ignorable(it)
  })
}

// What a moisture check found.
pub type Finding = dry | damp
