// What people report, and the words that go with it.
import unicode

pub table Damage | label: Str | hint: Str                     | preparation: Str {
  peeling        | "Peeling"  | "Paint is flaking or lifting" | "scrape back to sound paint, and prime."
  fading         | "Fading"   | "Color is washed out"         | "wash, and sand lightly."
  damp           | "Damp"     | "Wet patches, mold or salt"   | "brush off mold and salt, and let it dry."
  graffiti       | "Graffiti" | "Tags, marker or stickers"    | "lift it with remover, and seal the stain."
}

// A form shows the message that follows each `where`.
pub type Note = Text where it.char_count() <= 500, "Keep the note to 500 characters."

// These two allow zero-width spaces, since a saved row may have them. So a mutation that takes one
// also tests `is_blank`.
pub type Reason = Text
  where not unicode.trim(it).is_empty() and it.char_count() <= 500,
    "Give a reason, in up to 500 characters."

pub type Title = Text
  where not unicode.trim(it).is_empty() and it.char_count() <= 80,
    "Name the repair, in up to 80 characters."

// What a moisture check found.
pub type Finding = dry | damp
