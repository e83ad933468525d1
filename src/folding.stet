// Maps the forms that a Chinese keyboard types to their ordinary ones, for recognizing tokens. The
// comment itself keeps the forms that were typed.

import ./rules/folding_rules { ordinary_form, ordinary_text }

// Besides the full-width forms, this covers 【 and 】, which the bracket keys type.
pub fn fold_char(c: Char) -> Char {
  claim Int(result) == ordinary_form(c)

  match c {
    '！'..='～' => Char(u8(Int(c) - Int('！') + Int('!')))
    '｟' => '⦅'
    '｠' => '⦆'
    '￠' => '¢'
    '￡' => '£'
    '￢' => '¬'
    '￣' => '¯'
    '￤' => '¦'
    '￥' => '¥'
    '￦' => '₩'
    '\u{3000}' => ' '
    '【' => '['
    '】' => ']'
    else => c
  }
}

pub fn fold(text: Str) -> Text {
  claim utf8_chars(result) == ordinary_text(text)

  var folded = ""
  for c in text.chars {
    invariant utf8_chars(folded) + ordinary_text(_rest) == ordinary_text(text)

    folded.push_char(fold_char(c))
  }

  folded
}
