// States where one visible character ends and the next begins, as Unicode's UAX #29 does: by
// looking back through the text. Only claims use it. It shares nothing with the state machine in
// clusters.stet, so that one slip can't change both.

import ../char_tables { Tables }
import ./code_points { chars_between }

// Whether a byte offset is between two visible characters, or at either end of the text.
pub spec fn is_break(tables: Tables, text: Str, at: Int) -> Bool {
  if not text.is_boundary(at) { return false }

  next = chars_between(text, at, text.size).first() else return true
  not stay_together(tables, chars_between(text, 0, at), next)
}

// GB3 to GB5 are left out, since they're about the controls that cleaning removes.
pub spec fn stay_together(tables: Tables, before: [Char], next: Char) -> Bool {
  last = before.last() else return false
  match (tables.traits(last).category, tables.traits(next).category) {
    (:hangul_l, :hangul_l | :hangul_v | :hangul_lv | :hangul_lvt) => true         // GB6
    (:hangul_lv | :hangul_v, :hangul_v | :hangul_t) => true                       // GB7
    (:hangul_lvt | :hangul_t, :hangul_t) => true                                  // GB8
    (_, :accent | :linker | :extend | :joiner) => true                            // GB9
    (_, :spacing_mark) => true                                                    // GB9a
    (:prepend, _) => true                                                         // GB9b
    (_, :consonant) => ends_with_linked_consonant(tables, before)                 // GB9c
    (:joiner, :pictograph) => ends_with_emoji(tables, before[..before.size - 1])  // GB11
    (_, :regional_indicator) => flag_letters_at_end(tables, before) % 2 == 1      // GB12 and GB13
    else => false
  }
}

// A pictograph, and then any number of accents, variation selectors, tags or skin tones.
pub spec fn ends_with_emoji(tables: Tables, chars: [Char]) -> Bool {
  last = chars.last() else return false
  match tables.traits(last).category {
    :pictograph => true
    :accent | :linker | :extend => ends_with_emoji(tables, chars[..chars.size - 1])
    else => false
  }
}

// A flag is two regional indicators, and a run of them pairs up from the left.
pub spec fn flag_letters_at_end(tables: Tables, chars: [Char]) -> Int {
  claim result >= 0

  last = chars.last() else return 0
  if tables.traits(last).category is not :regional_indicator { return 0 }
  flag_letters_at_end(tables, chars[..chars.size - 1]) + 1
}

// A consonant, and then any number of marks that let a conjunct go on.
pub spec fn ends_with_consonant(tables: Tables, chars: [Char]) -> Bool {
  last = chars.last() else return false
  if extends_conjunct(tables, last) { return ends_with_consonant(tables, chars[..chars.size - 1]) }
  tables.traits(last).category is :consonant and last != non_joiner
}

// The same, where one of the marks is a linker.
pub spec fn ends_with_linked_consonant(tables: Tables, chars: [Char]) -> Bool {
  last = chars.last() else return false
  before = chars[..chars.size - 1]
  extends_conjunct(tables, last)
    and (ends_with_linked_consonant(tables, before)
      or (tables.traits(last).category is :linker and ends_with_consonant(tables, before)))
}

const non_joiner = '\u{200c}'

spec fn extends_conjunct(tables: Tables, c: Char) -> Bool {
  tables.traits(c).category is :accent | :linker | :extend | :joiner and c != non_joiner
}
