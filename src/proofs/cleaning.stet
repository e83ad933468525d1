part of cleaning

// Cleaning an already cleaned comment changes nothing.
pub proof fn cleaning_twice_changes_nothing(tables: Tables, raw: [u8]) {
  claim clean(tables, clean(tables, raw)) == clean(tables, raw)
}

// Nothing is left that could reorder or break the overlay's line.
pub proof fn no_control_survives(tables: Tables, raw: [u8]) {
  claim every c in chars_of(clean(tables, raw)) { not is_control(tables, c) }

  clean_text_has_no_controls(tables, chars_of(clean(tables, raw)))
}

// No character is left with more than four accents, whatever widths the tables give them and
// whatever is put between them. None is left before the first character.
pub proof fn no_pile_survives(tables: Tables, raw: [u8], start: Size, end: Size) {
  spec chars = chars_of(clean(tables, raw))

  require start <= end <= chars.size

  claim not is_pile(tables, chars, start, end)

  no_control_survives(tables, raw)
  prefix_is_clean(tables, chars, end)
  if is_pile(tables, chars, start, end) { accents_use_up_room(tables, chars[..end], start) }
}

// A comment can't be padded with what takes no room, of whatever kind: it starts with a code point
// that has a width, and there's one among any thirteen in a row.
pub proof fn no_padding_survives(tables: Tables, raw: [u8], end: Size) {
  spec chars = chars_of(clean(tables, raw))

  require 0 < end <= chars.size

  claim any c in chars[max(end - 13, 0)..end] { tables.traits(c).width > 0 }

  no_control_survives(tables, raw)
  prefix_is_clean(tables, chars, end)
  start = max(end - 13, 0)
  if every c in chars[start..end] { tables.traits(c).width == 0 } {
    no_width_uses_up_room(tables, chars[..end], start)
  }
}

// A comment with no controls, piles or padding keeps everything, accents included.
pub proof fn harmless_text_is_left_alone(tables: Tables, text: Str) {
  require is_harmless(tables, chars_of(text))
  claim clean(tables, text) == text

  harmless_start_is_clean(tables, chars_of(text), chars_of(text).size)
}

spec fn is_clean(tables: Tables, chars: [Char]) -> Bool {
  last = chars.last() else return true
  is_clean(tables, chars[..chars.size - 1])
    and role(tables, last) is not :control
    and accent_room_after(tables, chars) >= 0
    and invisible_room_after(tables, chars) >= 0
}

// How many more accents may follow these characters.
spec fn accent_room_after(tables: Tables, chars: [Char]) -> Int {
  claim result <= max_accents

  last = chars.last() else return 0
  before = accent_room_after(tables, chars[..chars.size - 1])
  match role(tables, last) {
    :base => max_accents
    :accent => before - 1
    :invisible | :attached | :control => before
  }
}

// How many more invisibles may follow them.
spec fn invisible_room_after(tables: Tables, chars: [Char]) -> Int {
  claim result <= max_invisibles

  last = chars.last() else return 0
  before = invisible_room_after(tables, chars[..chars.size - 1])
  match role(tables, last) {
    :base | :attached => max_invisibles
    :invisible => before - 1
    :accent | :control => before
  }
}

proof fn clean_text_has_no_controls(tables: Tables, chars: [Char]) {
  require is_clean(tables, chars)
  claim every c in chars { role(tables, c) is not :control }
}

proof fn accents_use_up_room(tables: Tables, chars: [Char], start: Int) {
  require 0 <= start <= chars.size
  require every c in chars[start..] { not is_control(tables, c) and not holds_accents(tables, c) }
  claim accent_count(tables, chars[start..]) + accent_room_after(tables, chars)
    == accent_room_after(tables, chars[..start])

  if start < chars.size { accents_use_up_room(tables, chars[..chars.size - 1], start) }
}

proof fn invisibles_use_up_room(tables: Tables, chars: [Char], start: Int) {
  require 0 <= start <= chars.size
  require every c in chars[start..] {
    not is_control(tables, c) and (is_invisible(tables, c) or is_accent(tables, c))
  }

  claim invisible_count(tables, chars[start..]) + invisible_room_after(tables, chars)
    == invisible_room_after(tables, chars[..start])

  if start < chars.size {
    invisibles_use_up_room(tables, chars[..chars.size - 1], start)
  }
}

proof fn no_width_uses_up_room(tables: Tables, chars: [Char], start: Int) {
  require 0 <= start <= chars.size
  require every c in chars[start..] { not is_control(tables, c) and tables.traits(c).width == 0 }
  claim chars.size - start + accent_room_after(tables, chars) + invisible_room_after(tables, chars)
    == accent_room_after(tables, chars[..start]) + invisible_room_after(tables, chars[..start])

  if start < chars.size {
    no_width_uses_up_room(tables, chars[..chars.size - 1], start)
  }
}

proof fn room_shows_recent_width(tables: Tables, chars: [Char]) {
  spec is_writing = every c in chars { not is_control(tables, c) and not is_accent(tables, c) }

  claim if is_writing and chars.size > 0 {
    has_recent_width(tables, chars) == (invisible_room_after(tables, chars) >= 0)
  }

  if is_writing {
    start = (chars.find_last_where(c => not is_invisible(tables, c)) else -1) + 1
    invisibles_use_up_room(tables, chars, start)
  }
}

proof fn harmless_start_is_clean(tables: Tables, chars: [Char], size: Int) {
  require 0 <= size <= chars.size, is_harmless(tables, chars)
  claim is_clean(tables, chars[..size])

  if size == 0 { return }
  harmless_start_is_clean(tables, chars, size - 1)
  start = (chars[..size].find_last_where(c => holds_accents(tables, c)) else -1) + 1
  accents_use_up_room(tables, chars[..size], start)
  prove not is_pile(tables, chars, start, size)

  wide =
    chars[..size].find_last_where(c => not is_invisible(tables, c) and not is_accent(tables, c))
  run_start = (wide else -1) + 1
  invisibles_use_up_room(tables, chars[..size], run_start)
  prove not is_padding(tables, chars, run_start, size)
}

proof fn prefix_is_clean(tables: Tables, chars: [Char], size: Int) {
  require 0 <= size <= chars.size
  claim if is_clean(tables, chars) { is_clean(tables, chars[..size]) }
}
