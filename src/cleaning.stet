// Removes whatever would let one comment disturb the rest of the overlay.

import ./char_tables { Tables }
import ./code_points { chars_of }

part proofs/cleaning

// The most accents that one character keeps.
export const max_accents = 4

// Returns the comment as valid UTF-8, with U+FFFD for each malformed sequence and a space for each
// tab or line break. Controls are removed, and so are accents that have no character to sit on or
// come after its first `max_accents`.
export fn clean(tables: Tables, raw: [u8]) -> Text {
  claim is_clean(tables, chars_of(result))
  claim if is_utf8(raw) and is_clean(tables, chars_of(raw.utf8_lossy())) { result == raw }

  // Leaving controls and accents aside, nothing is lost, added or moved.
  claim writing_in(tables, chars_of(result))
    == writing_in(tables, with_spaces(chars_of(raw.utf8_lossy())))

  text = raw.utf8_lossy()
  var cleaned = "", room = 0
  cleaned.reserve(text.size)
  spec var seen: [Char] = []
  for typed in text.chars {
    invariant seen + _rest.chars.remaining() == chars_of(text)

    // What's been kept is clean, and if the whole text is clean, nothing has been dropped.
    invariant is_clean(tables, chars_of(cleaned))
    invariant if is_clean(tables, chars_of(text)) { chars_of(cleaned) == seen }
    invariant room == room_after(tables, chars_of(cleaned)) and 0 <= room <= max_accents
    invariant writing_in(tables, chars_of(cleaned)) == writing_in(tables, with_spaces(seen))

    spec seen += [typed]
    proof prefix_is_clean(tables, chars_of(text), seen.size)
    c = if is_tab_or_line_break(typed) { ' ' } else { typed }
    match role(tables, c) {
      :control => continue
      :accent if room == 0 => continue
      :accent => room -= 1
      :attached => {}
      :base => room = max_accents
    }

    cleaned.push_char(c)
  }

  proof same_chars_are_same_text(cleaned, text)
  cleaned
}

// An `attached` character is neither an accent nor a new place for one. Otherwise a joiner or a
// variation selector between the accents would let a pile through.
type Role = control | accent | attached | base

fn role(tables: Tables, c: Char) -> Role {
  traits = tables.traits(c)
  if is_always_removed(c) or traits.category is :control { return :control }
  if traits.category is :extend | :joiner { return :attached }

  // Whatever is drawn without taking any room piles up just as accents do.
  if traits.category is :accent | :linker or traits.width == 0 { return :accent }
  if traits.category is :spacing_mark { :attached } else { :base }
}

fn is_tab_or_line_break(c: Char) -> Bool { c is '\t'..='\r' | '\u{85}' | '\u{2028}' | '\u{2029}' }

// These don't depend on the tables, so that a gap in the host's data can't let them through.
pub fn is_always_removed(c: Char) -> Bool {
  is_tab_or_line_break(c)
    or c is '\u{0}'..='\u{1f}' | '\u{7f}'..='\u{9f}'
    or is_direction_control(c)
}

fn is_direction_control(c: Char) -> Bool {
  c is '\u{61c}' | '\u{200e}' | '\u{200f}' | '\u{202a}'..='\u{202e}' | '\u{2066}'..='\u{2069}'
}

// How many more accents may follow these characters.
spec fn room_after(tables: Tables, chars: [Char]) -> Int {
  claim result <= max_accents

  last = chars.last() else return 0
  before = room_after(tables, chars[..chars.size - 1])
  match role(tables, last) {
    :base => max_accents
    :accent => before - 1
    :attached | :control => before
  }
}

spec fn is_clean(tables: Tables, chars: [Char]) -> Bool {
  last = chars.last() else return true
  is_clean(tables, chars[..chars.size - 1])
    and role(tables, last) is not :control
    and room_after(tables, chars) >= 0
}
