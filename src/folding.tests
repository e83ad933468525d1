import unicode

test "every full-width form of ASCII is folded as Unicode folds it" {
  for code in 0xff01..=0xff5e {
    typed = "{Char.of(u32(code)) else panic("it's a character")}"
    expect fold(typed) == unicode.nfkc(typed)
  }
}

test "the neighbors of the folded forms are left alone" {
  text = "\u{ff00}｡\u{ffdf}\u{ffe7}\u{2fff}、』〒"
  expect fold(text) == text
}
