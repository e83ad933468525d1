// Maps the forms that a Chinese keyboard types to their ordinary ones, for recognizing tokens. The
// comment itself keeps the forms that were typed.

import ./rules/code_points { chars_of }

// Besides the full-width forms, this covers 【 and 】, which the bracket keys type.
pub fn fold_char(c: Char) -> Char {
  claim Int(result) == ordinary_form(c)

  match c {
    '！'..='～' => Char(u8(Int(c) - Int('！') + Int('!')))
    '｟' => '⦅'
    '｠' => '⦆'
    '￠' => '¢'
    '￡' => '£'
    '￢' => '¬'
    '￣' => '¯'
    '￤' => '¦'
    '￥' => '¥'
    '￦' => '₩'
    '\u{3000}' => ' '
    '【' => '['
    '】' => ']'
    else => c
  }
}

pub fn fold(text: Str) -> Text {
  claim utf8_chars(result) == ordinary_text(text)

  var folded = ""
  for c in text.chars {
    invariant utf8_chars(folded) + ordinary_text(_rest) == ordinary_text(text)

    folded.push_char(fold_char(c))
  }

  folded
}

// This goes by Unicode's numbers, so that a slip in the code's characters can't change it.
pub spec fn ordinary_form(c: Char) -> Int {
  match Int(c) {
    0xff01..=0xff5e => Int(c) - 0xfee0
    0xff5f => 0x2985
    0xff60 => 0x2986
    0xffe0 => 0xa2
    0xffe1 => 0xa3
    0xffe2 => 0xac
    0xffe3 => 0xaf
    0xffe4 => 0xa6
    0xffe5 => 0xa5
    0xffe6 => 0x20a9
    0x3000 => 0x20
    0x3010 => 0x5b
    0x3011 => 0x5d
    else => Int(c)
  }
}

pub spec fn ordinary_forms(chars: [Char]) -> [Int] { chars.map(c => ordinary_form(c)) }

pub spec fn ordinary_text(text: Str) -> [Int] { ordinary_forms(chars_of(text)) }
