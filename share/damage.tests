// Every character that has this Unicode category or property.
fn all_with(name: Str) -> List<Char> {
  ranges = unicode.property_ranges(name) else panic("no such property")
  var found = List<Char>()
  for range in ranges.chunks(2) {
    for code in range[0]..=range[1] {
      if Char.of(u32(code)) is some(it) { found.push(it) }
    }
  }

  found
}

test "no invisible character, space, mark, symbol or punctuation is readable" {
  for it in all_with(each("Default_Ignorable_Code_Point", "Cc", "Cf", "Z", "M", "S", "P")) {
    expect not is_readable("{it}")
  }
}

test "any letter or digit that shows is enough, wherever it is" {
  invisible = Set.of(all_with("Default_Ignorable_Code_Point"))
  for it in all_with(each("L", "Nd")) {
    expect is_readable("\u{3164}.{it}\u{0}") == not invisible.has(it)
  }
}
