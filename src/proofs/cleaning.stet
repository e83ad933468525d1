part of cleaning

// Cleaning an already cleaned comment changes nothing.
pub proof fn cleaning_twice_changes_nothing(tables: Tables, raw: [u8]) {
  claim clean(tables, clean(tables, raw)) == clean(tables, raw)
}

// Nothing is left that could reorder or break the overlay's line. The characters are listed again
// here, so that a slip in the code's list can't change this one.
pub proof fn no_control_survives(tables: Tables, raw: [u8]) {
  claim every c in chars_of(clean(tables, raw)) {
    code = Int(c)
    code >= 0x20
      and not 0x7f <= code <= 0x9f
      and code != 0x61c
      and code != 0x200e
      and code != 0x200f
      and not 0x2028 <= code <= 0x202e
      and not 0x2066 <= code <= 0x2069
  }

  clean_text_has_no_controls(tables, chars_of(clean(tables, raw)))
}

// No character is left with more than four accents, whatever widths the tables give them and
// whatever is put between them. None is left before the first character.
pub proof fn no_pile_survives(tables: Tables, raw: [u8], start: Size, end: Size) {
  spec chars = chars_of(clean(tables, raw))

  require start <= end <= chars.size
  require every c in chars[start..end] { not holds_accents(tables, c) }

  claim accent_count(tables, chars[start..end]) <= if start == 0 { 0 } else { 4 }

  prefix_is_clean(tables, chars, end)
  accents_use_up_room(tables, chars[..end], start)
}

// These say again what `role` decides, so that a slip there can't change the claims.
spec fn is_accent(tables: Tables, c: Char) -> Bool {
  match tables.traits(c).category {
    :accent | :linker => true
    :extend | :joiner => false
    else => tables.traits(c).width == 0
  }
}

spec fn holds_accents(tables: Tables, c: Char) -> Bool {
  traits = tables.traits(c)
  traits.width > 0 and traits.category is not :accent | :linker | :extend | :joiner | :spacing_mark
}

spec fn accent_count(tables: Tables, chars: [Char]) -> Int {
  chars.count(c => is_accent(tables, c))
}

proof fn clean_text_has_no_controls(tables: Tables, chars: [Char]) {
  require is_clean(tables, chars)
  claim every c in chars { role(tables, c) is not :control }
}

proof fn accents_use_up_room(tables: Tables, chars: [Char], start: Size) {
  require start <= chars.size, is_clean(tables, chars)
  require every c in chars[start..] { not holds_accents(tables, c) }
  claim accent_count(tables, chars[start..]) + room_after(tables, chars)
    == room_after(tables, chars[..start])

  if start < chars.size { accents_use_up_room(tables, chars[..chars.size - 1], start) }
}

proof fn prefix_is_clean(tables: Tables, chars: [Char], size: Int) {
  require 0 <= size <= chars.size
  claim if is_clean(tables, chars) { is_clean(tables, chars[..size]) }
}

proof fn chars_match_code_points(text: Str) {
  claim chars_of(text).map(c => Int(u32(c))) == utf8_chars(text)
}

proof fn same_chars_are_same_text(a: Str, b: Str) {
  claim if chars_of(a) == chars_of(b) { a == b }

  utf8_back(a, b)
  chars_match_code_points(a)
}
