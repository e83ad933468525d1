// Removes whatever would let one comment disturb the rest of the overlay.

import ./char_tables { Tables }
import ./rules/cleaning_rules {
  accent_count, has_recent_width, holds_accents, invisible_count, is_accent, is_control,
  is_harmless, is_invisible, is_padding, is_pile, with_spaces, without_padding, writing_in,
}
import ./rules/code_points { chars_of, same_chars_are_same_text }

part proofs/cleaning

// The most accents that one character keeps.
export const max_accents = 4

// The most joiners, variation selectors, tags and the like that follow a code point with a width.
const max_invisibles = 8

// Returns the comment as valid UTF-8, with U+FFFD for each malformed sequence and a space for each
// tab or line break. Controls are removed, and so are accents that have no character to sit on or
// come after its first `max_accents`. The same goes for invisibles, with `max_invisibles`.
export fn clean(tables: Tables, raw: [u8]) -> Text {
  claim is_clean(tables, chars_of(result))
  claim if is_utf8(raw) and is_clean(tables, chars_of(raw.utf8_lossy())) { result == raw }

  // Leaving controls and accents aside, nothing is added or moved, and only padding is lost.
  claim writing_in(tables, chars_of(result))
    == without_padding(tables, writing_in(tables, with_spaces(chars_of(raw.utf8_lossy()))))

  text = raw.utf8_lossy()
  var cleaned = "", accent_room = 0, invisible_room = 0
  cleaned.reserve(text.size)
  spec var so_far: [Char] = []
  for typed in text.chars {
    spec writing = writing_in(tables, with_spaces(so_far))

    invariant so_far + _rest.chars.remaining() == chars_of(text)

    // What's been kept is clean, and if the whole text is clean, nothing has been dropped.
    invariant is_clean(tables, chars_of(cleaned))
    invariant if is_clean(tables, chars_of(text)) { chars_of(cleaned) == so_far }
    invariant 0 <= accent_room <= max_accents and 0 <= invisible_room <= max_invisibles
    invariant accent_room == accent_room_after(tables, chars_of(cleaned))
    invariant invisible_room == invisible_room_after(tables, chars_of(cleaned))
    invariant invisible_room == max(invisible_room_after(tables, writing), 0)
    invariant writing_in(tables, chars_of(cleaned)) == without_padding(tables, writing)

    spec so_far += [typed]
    proof prefix_is_clean(tables, chars_of(text), so_far.size)
    c = if is_tab_or_line_break(typed) { ' ' } else { typed }
    proof room_shows_recent_width(tables, writing + [c])
    match role(tables, c) {
      :control => continue
      :accent if accent_room == 0 => continue
      :accent => accent_room -= 1
      :invisible if invisible_room == 0 => continue
      :invisible => invisible_room -= 1
      :attached => invisible_room = max_invisibles
      :base => {
        accent_room = max_accents
        invisible_room = max_invisibles
      }
    }

    cleaned.push_char(c)
  }

  proof same_chars_are_same_text(cleaned, text)
  cleaned
}

// An `invisible` has no width, like a joiner, and an `attached` has one, like a skin tone. Neither
// is an accent or a new place for one. Otherwise one between the accents would let a pile through.
type Role = control | accent | invisible | attached | base

fn role(tables: Tables, c: Char) -> Role {
  traits = tables.traits(c)
  if is_always_removed(c) or traits.category is :control { return :control }
  if traits.is_invisible() { return :invisible }
  if traits.category is :extend | :joiner { return :attached }

  // Whatever is drawn without taking any room piles up just as accents do.
  if traits.category is :accent | :linker or traits.width == 0 { return :accent }
  if traits.category is :spacing_mark { :attached } else { :base }
}

fn is_tab_or_line_break(c: Char) -> Bool { c is '\t'..='\r' | '\u{85}' | '\u{2028}' | '\u{2029}' }

// These don't depend on the tables, so that a gap in the host's data can't let them through.
pub fn is_always_removed(c: Char) -> Bool {
  is_tab_or_line_break(c)
    or c is '\u{0}'..='\u{1f}' | '\u{7f}'..='\u{9f}'
    or is_direction_control(c)
}

fn is_direction_control(c: Char) -> Bool {
  c is '\u{61c}' | '\u{200e}' | '\u{200f}' | '\u{202a}'..='\u{202e}' | '\u{2066}'..='\u{2069}'
}
