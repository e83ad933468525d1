// States the ordinary form of each code point.

import ./code_points { chars_of }

// This goes by Unicode's numbers, so that a slip in the code's characters can't change it.
pub spec fn ordinary_form(c: Char) -> Int {
  match Int(c) {
    0xff01..=0xff5e => Int(c) - 0xfee0
    0xff5f => 0x2985
    0xff60 => 0x2986
    0xffe0 => 0xa2
    0xffe1 => 0xa3
    0xffe2 => 0xac
    0xffe3 => 0xaf
    0xffe4 => 0xa6
    0xffe5 => 0xa5
    0xffe6 => 0x20a9
    0x3000 => 0x20
    0x3010 => 0x5b
    0x3011 => 0x5d
    else => Int(c)
  }
}

pub spec fn ordinary_forms(chars: [Char]) -> [Int] { chars.map(c => ordinary_form(c)) }

pub spec fn ordinary_text(text: Str) -> [Int] { ordinary_forms(chars_of(text)) }
