part of cleaning

// Cleaning an already cleaned comment changes nothing.
pub proof fn cleaning_twice_changes_nothing(tables: Tables, raw: [u8]) {
  claim clean(tables, clean(tables, raw)) == clean(tables, raw)
}

// Nothing is left that could reorder or break the overlay's line.
pub proof fn no_control_survives(tables: Tables, raw: [u8]) {
  claim every c in chars_of(clean(tables, raw)) { not is_control(tables, c) }

  clean_text_has_no_controls(tables, chars_of(clean(tables, raw)))
}

// No character is left with more than four accents, whatever widths the tables give them and
// whatever is put between them. None is left before the first character.
pub proof fn no_pile_survives(tables: Tables, raw: [u8], start: Size, end: Size) {
  spec chars = chars_of(clean(tables, raw))

  require start <= end <= chars.size

  claim not is_pile(tables, chars, start, end)

  no_control_survives(tables, raw)
  prefix_is_clean(tables, chars, end)
  if is_pile(tables, chars, start, end) { accents_use_up_room(tables, chars[..end], start) }
}

// A comment can't be padded with what takes no room, of whatever kind: it starts with a code point
// that has a width, and there's one among any thirteen in a row.
pub proof fn no_padding_survives(tables: Tables, raw: [u8], end: Size) {
  spec chars = chars_of(clean(tables, raw))

  require 0 < end <= chars.size

  claim any c in chars[max(end - 13, 0)..end] { tables.traits(c).width > 0 }
}

// A comment with no controls and no piles keeps everything, accents included.
pub proof fn harmless_text_is_left_alone(tables: Tables, text: Str) {
  require is_harmless(tables, chars_of(text))
  claim clean(tables, text) == text

  harmless_start_is_clean(tables, chars_of(text), chars_of(text).size)
}

spec fn is_harmless(tables: Tables, chars: [Char]) -> Bool {
  (every c in chars { not is_control(tables, c) }) and every end in 0..=chars.size {
    every start in 0..=end { not is_pile(tables, chars, start, end) }
  }
}

// `chars[start..end]` has nothing for an accent to sit on, and more accents than the character
// before it may have.
spec fn is_pile(tables: Tables, chars: [Char], start: Int, end: Int) -> Bool {
  0 <= start <= end <= chars.size
    and (every c in chars[start..end] { not holds_accents(tables, c) })
    and accent_count(tables, chars[start..end]) > if start == 0 { 0 } else { 4 }
}

// These say again what `role` decides, so that a slip in the code can't change the claims.
spec fn is_control(tables: Tables, c: Char) -> Bool {
  Int(c) is 0..=0x1f | 0x7f..=0x9f | 0x61c | 0x200e | 0x200f | 0x2028..=0x202e | 0x2066..=0x2069
    or tables.traits(c).category is :control
}

spec fn is_accent(tables: Tables, c: Char) -> Bool {
  match tables.traits(c).category {
    :accent | :linker => true
    :extend | :joiner => false
    else => tables.traits(c).width == 0
  }
}

spec fn holds_accents(tables: Tables, c: Char) -> Bool {
  traits = tables.traits(c)
  traits.width > 0 and traits.category is not :accent | :linker | :extend | :joiner | :spacing_mark
}

spec fn accent_count(tables: Tables, chars: [Char]) -> Int {
  chars.count(c => is_accent(tables, c))
}

spec fn writing_in(tables: Tables, chars: [Char]) -> [Char] {
  chars.filter(c => not is_control(tables, c) and not is_accent(tables, c))
}

spec fn with_spaces(chars: [Char]) -> [Char] {
  chars.map(c => if Int(c) is 9..=13 | 0x85 | 0x2028 | 0x2029 { ' ' } else { c })
}

proof fn clean_text_has_no_controls(tables: Tables, chars: [Char]) {
  require is_clean(tables, chars)
  claim every c in chars { role(tables, c) is not :control }
}

proof fn accents_use_up_room(tables: Tables, chars: [Char], start: Int) {
  require 0 <= start <= chars.size
  require every c in chars[start..] { not is_control(tables, c) and not holds_accents(tables, c) }
  claim accent_count(tables, chars[start..]) + room_after(tables, chars)
    == room_after(tables, chars[..start])

  if start < chars.size { accents_use_up_room(tables, chars[..chars.size - 1], start) }
}

proof fn harmless_start_is_clean(tables: Tables, chars: [Char], size: Int) {
  require 0 <= size <= chars.size, is_harmless(tables, chars)
  claim is_clean(tables, chars[..size])

  if size == 0 { return }
  harmless_start_is_clean(tables, chars, size - 1)
  start = (chars[..size].find_last_where(c => holds_accents(tables, c)) else -1) + 1
  accents_use_up_room(tables, chars[..size], start)
  prove not is_pile(tables, chars, start, size)
}

proof fn prefix_is_clean(tables: Tables, chars: [Char], size: Int) {
  require 0 <= size <= chars.size
  claim if is_clean(tables, chars) { is_clean(tables, chars[..size]) }
}

proof fn chars_match_code_points(text: Str) {
  claim chars_of(text).map(c => Int(u32(c))) == utf8_chars(text)
}

proof fn same_chars_are_same_text(a: Str, b: Str) {
  claim if chars_of(a) == chars_of(b) { a == b }

  utf8_back(a, b)
  chars_match_code_points(a)
}
