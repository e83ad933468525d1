// States what cleaning has to remove, and what it has to keep.

import ../char_tables { Tables }

pub spec fn is_harmless(tables: Tables, chars: [Char]) -> Bool {
  (every c in chars { not is_control(tables, c) }) and every end in 0..=chars.size {
    every start in 0..=end {
      not is_pile(tables, chars, start, end) and not is_padding(tables, chars, start, end)
    }
  }
}

// `chars[start..end]` has nothing for an accent to sit on, and more accents than the character
// before it may have.
pub spec fn is_pile(tables: Tables, chars: [Char], start: Int, end: Int) -> Bool {
  0 <= start <= end <= chars.size
    and (every c in chars[start..end] { not holds_accents(tables, c) })
    and accent_count(tables, chars[start..end]) > if start == 0 { 0 } else { 4 }
}

// `chars[start..end]` has only invisibles and accents, and more invisibles than the code point
// before it may have.
pub spec fn is_padding(tables: Tables, chars: [Char], start: Int, end: Int) -> Bool {
  0 <= start <= end <= chars.size
    and (every c in chars[start..end] { is_invisible(tables, c) or is_accent(tables, c) })
    and invisible_count(tables, chars[start..end]) > if start == 0 { 0 } else { 8 }
}

// These say again what `role` in cleaning.stet decides, so that a slip in the code can't change the
// claims.
pub spec fn is_control(tables: Tables, c: Char) -> Bool {
  Int(c) is 0..=0x1f | 0x7f..=0x9f | 0x61c | 0x200e | 0x200f | 0x2028..=0x202e | 0x2066..=0x2069
    or tables.traits(c).category is :control
}

pub spec fn is_accent(tables: Tables, c: Char) -> Bool {
  match tables.traits(c).category {
    :accent | :linker => true
    :extend | :joiner => false
    else => tables.traits(c).width == 0
  }
}

pub spec fn is_invisible(tables: Tables, c: Char) -> Bool {
  tables.traits(c).width == 0 and not is_accent(tables, c)
}

pub spec fn holds_accents(tables: Tables, c: Char) -> Bool {
  traits = tables.traits(c)
  traits.width > 0 and traits.category is not :accent | :linker | :extend | :joiner | :spacing_mark
}

pub spec fn accent_count(tables: Tables, chars: [Char]) -> Int {
  chars.count(c => is_accent(tables, c))
}

pub spec fn invisible_count(tables: Tables, chars: [Char]) -> Int {
  chars.count(c => is_invisible(tables, c))
}

pub spec fn writing_in(tables: Tables, chars: [Char]) -> [Char] {
  chars.filter(c => not is_control(tables, c) and not is_accent(tables, c))
}

// Keeps a code point if it, or one of the eight before it, has a width. `writing` has no accents.
pub spec fn without_padding(tables: Tables, writing: [Char]) -> [Char] {
  last = writing.last() else return []
  before = without_padding(tables, writing[..writing.size - 1])
  if has_recent_width(tables, writing) { before + [last] } else { before }
}

pub spec fn has_recent_width(tables: Tables, writing: [Char]) -> Bool {
  opaque

  any c in writing[max(writing.size - 9, 0)..] { tables.traits(c).width > 0 }
}

pub spec fn with_spaces(chars: [Char]) -> [Char] {
  chars.map(c => if Int(c) is 9..=13 | 0x85 | 0x2028 | 0x2029 { ' ' } else { c })
}
