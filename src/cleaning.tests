import ./char_tables { Category, CharRange, Traits }
import ./samples { family, keycap_one, scotland, tables }

const acute = "\u{301}"
const joiner = "\u{200d}"

test "ordinary text and emoji are left alone" {
  text = each("", "主播好，多少钱？", "Ｈｉ there", "e\u{323}\u{302}", family, keycap_one, scotland)
  expect clean(tables, text) == text
}

test "direction controls are removed, whatever the tables say" {
  control = each(
    0x61c,
    0x200e,
    0x200f,
    0x202a,
    0x202b,
    0x202c,
    0x202d,
    0x202e,
    0x2066,
    0x2067,
    0x2068,
    0x2069,
  )
  c = Char.of(u32(control)) else panic("it's a character")
  expect clean(Tables.new([], []), "a{c}b") == "ab"
}

test "other controls are removed" {
  expect clean(tables, "a\u{0}\u{1b}\u{7f}\u{9b}\u{200b}b") == "ab"
}

test "a tab or a line break becomes a space" {
  gap = each("\t", "\n", "\u{b}", "\u{c}", "\r", "\u{85}", "\u{2028}", "\u{2029}")
  expect clean(tables, "a{gap}b") == "a b"
}

test "malformed bytes become U+FFFD" {
  expect clean(tables, ['a', 0xff, 'b', 0xe4, 0xb8]) == "a\u{fffd}b\u{fffd}"
  expect clean(tables, [0xed, 0xa0, 0x80]) == "\u{fffd}".repeat(3)
}

test "removing a control doesn't join the bytes around it into another" {
  expect clean(tables, [0xe2, 0x80, 0, 0xae]) == "\u{fffd}\u{fffd}"
}

test "each character keeps its first four accents" {
  count = each(3, 4, 5, 100)
  kept = acute.repeat(min(count, 4))
  expect clean(tables, "a{acute.repeat(count)}b{acute.repeat(count)}") == "a{kept}b{kept}"
}

test "a pile can't hide behind invisible characters" {
  filler = each("\u{202e}", "\u{200b}", "\u{200c}", "\u{200d}", "\u{fe0f}", "\u{1160}", "\u{93e}")
  expect clean(tables, "a" + "{acute}{acute}{acute}{acute}{filler}".repeat(5)).count(acute) == 4
}

test "an accent at the start is removed, since it would land on the sender's name" {
  expect clean(tables, "{acute}\u{202e}{acute}a") == "a"
}

fn tables_where_acute_is(category: Category, width: u8) -> Tables {
  traits = Traits { category, width, is_letter: false }
  Tables.new([CharRange { first: 0x301, last: 0x301, traits }], [])
}

test "a pile is cut down even if the tables give its accents a width" {
  wide = tables_where_acute_is(each(Category.accent, :linker), each(1, 2, 255))
  expect clean(wide, "{acute}a{acute.repeat(9)}") == "a{acute.repeat(4)}"
}

test "each character keeps its first eight joiners" {
  count = each(7, 8, 9, 5000)
  kept = joiner.repeat(min(count, 8))
  expect clean(tables, "a{joiner.repeat(count)}b{joiner.repeat(count)}") == "a{kept}b{kept}"
}

test "accents and joiners don't use up or restart each other's count" {
  pair = joiner + acute
  expect clean(tables, "a{pair.repeat(20)}") == "a{pair.repeat(4)}{joiner.repeat(4)}"
}

test "invisible code points at the start are removed" {
  expect clean(tables, "{joiner}\u{fe0f}好") == "好"
  expect clean(tables, joiner) == ""
}

test "joiners, variation selectors and tags share one count, which nothing removed restarts" {
  four = "{joiner}\u{200c}\u{fe0f}\u{e0067}"
  removed = each("", "\u{0}", "\u{202e}", "\u{200b}", acute)
  start = "a{acute.repeat(4)}"
  expect clean(tables, start + "{four}{removed}".repeat(5)) == start + four.repeat(2)
}

test "a skin tone, a vowel sign or a line break restarts the count of joiners" {
  (typed, kept) = each(("🏽", "🏽"), ("\u{93e}", "\u{93e}"), ("\n", " "))
  expect clean(tables, "{typed}{joiner.repeat(9)}".repeat(2))
    == "{kept}{joiner.repeat(8)}".repeat(2)
}

test "an accent doesn't restart the count of joiners, even if the tables give it a width" {
  wide = Tables.new(
    [
      CharRange {
        first: 0x301,
        last: 0x301,
        traits: Traits { ..tables.traits('\u{301}'), width: 1 },
      },
      CharRange { first: 0x200d, last: 0x200d, traits: tables.traits('\u{200d}') },
    ],
    [],
  )
  expect clean(wide, "{acute}{joiner}a{joiner.repeat(8)}{acute}{joiner}")
    == "a{joiner.repeat(8)}{acute}"
}
