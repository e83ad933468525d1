import ./samples { tables }

fn show_with(name: Str, width: u8 = 2) -> Show {
  Show.new(tables, [Emote { id: 1, name: "ok", width: 2 }, Emote { id: 2, name, width }], [])
}

test "a name that no comment could match is refused" {
  name =
    each("", "[ok]", "a】", "a\nb", "a\u{200b}", "\u{301}a", "a\u{600}", "a" + "\u{200d}".repeat(9))
  expect show_with(name) fails :bad_name(1)
}

test "a name can't be used twice, in either form" {
  expect show_with(each("ok", "ｏｋ")) fails :duplicate_name(1)
}

test "an emote needs a width" { expect show_with("wave", 0) fails :no_width(1) }

test "a product may be listed twice" { expect Show.new(tables, [], [7, 7]).has_product(7) }
