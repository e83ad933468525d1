// States how a listed name is compared with what was typed.

import ./folding_rules { ordinary_text }

// What's left to compare of some code points that are in their ordinary forms.
pub spec fn comparable(ordinary: [Int]) -> [Int] {
  ordinary.filter(c => c != 0xfe0f).map(c => if 0x41 <= c <= 0x5a { c + 0x20 } else { c })
}

// A name that's been cleaned is spelled by these comparable code points.
pub spec fn is_name(cleaned: Str, spelling: [Int]) -> Bool {
  opaque

  spelling.size > 0 and spelling == without_end_spaces(comparable(ordinary_text(cleaned)))
}

pub spec fn without_end_spaces(chars: [Int]) -> [Int] {
  if chars.first() == 0x20 { return without_end_spaces(chars[1..]) }
  if chars.last() == 0x20 { without_end_spaces(chars[..chars.size - 1]) } else { chars }
}
