part of cleaning

// Cleaning an already cleaned comment changes nothing.
pub proof fn cleaning_twice_changes_nothing(tables: Tables, raw: [u8]) {
  claim clean(tables, clean(tables, raw)) == clean(tables, raw)
}

// Nothing is left that could reorder or break the overlay's line. The characters are listed again
// here, so that a slip in the code's list can't change this one.
pub proof fn no_control_survives(tables: Tables, raw: [u8]) {
  claim every c in chars_of(clean(tables, raw)) {
    code = Int(c)
    code >= 0x20
      and not 0x7f <= code <= 0x9f
      and code != 0x61c
      and code != 0x200e
      and code != 0x200f
      and not 0x2028 <= code <= 0x202e
      and not 0x2066 <= code <= 0x2069
  }

  clean_text_has_no_controls(tables, chars_of(clean(tables, raw)))
}

// In any stretch that has more than four accents, some character takes up room.
pub proof fn no_pile_survives(tables: Tables, raw: [u8], start: Size, end: Size) {
  spec chars = chars_of(clean(tables, raw))

  require start <= end <= chars.size
  require every c in chars[start..end] { tables.traits(c).width == 0 }

  claim chars[start..end].count(c => tables.traits(c).category is :accent | :linker) <= 4

  prefix_is_clean(tables, chars, end)
  accents_use_up_room(tables, chars[..end], start)
}

proof fn clean_text_has_no_controls(tables: Tables, chars: [Char]) {
  require is_clean(tables, chars)
  claim every c in chars { role(tables, c) is not :control }
}

proof fn accents_use_up_room(tables: Tables, chars: [Char], start: Size) {
  require start <= chars.size, is_clean(tables, chars)
  require every c in chars[start..] { tables.traits(c).width == 0 }
  claim chars[start..].count(c => tables.traits(c).category is :accent | :linker)
      + room_after(tables, chars)
    <= max_accents

  if start < chars.size { accents_use_up_room(tables, chars[..chars.size - 1], start) }
}

proof fn prefix_is_clean(tables: Tables, chars: [Char], size: Int) {
  require 0 <= size <= chars.size
  claim if is_clean(tables, chars) { is_clean(tables, chars[..size]) }
}

proof fn chars_match_code_points(text: Str) {
  claim chars_of(text).map(c => Int(u32(c))) == utf8_chars(text)
}

proof fn same_chars_are_same_text(a: Str, b: Str) {
  claim if chars_of(a) == chars_of(b) { a == b }

  utf8_back(a, b)
  chars_match_code_points(a)
}
