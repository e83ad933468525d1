// Maps the forms that a Chinese keyboard types to their ordinary ones, for recognizing tokens. The
// comment itself keeps the forms that were typed.

// Besides the full-width forms, this covers 【 and 】, which the bracket keys type.
pub fn fold_char(c: Char) -> Char {
  match c {
    '！'..='～' => Char(u8(Int(c) - Int('！') + Int('!')))
    '\u{3000}' => ' '
    '【' => '['
    '】' => ']'
    else => c
  }
}

pub fn fold(text: Str) -> Text {
  var folded = ""
  for c in text.chars { folded.push_char(fold_char(c)) }
  folded
}
