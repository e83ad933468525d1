const wide = Traits { category: :other, width: 2, is_letter: true }
const accent = Traits { category: :accent, width: 0, is_letter: false }

fn range(first: u32, last: u32, traits: Traits = wide) -> CharRange {
  CharRange { first, last, traits }
}

test "a range covers both of its ends and nothing else" {
  tables = Tables.new([range('b', 'd'), range('e', 'e', accent), range('g', 'g')], [])
  expect "abdefgh".char_list().map(c => tables.traits(c))
    == [unlisted, wide, wide, accent, unlisted, wide, unlisted]
}

test "the first and last code points can be listed" {
  tables = Tables.new([range(0, 0), range(0x10_ffff, 0x10_ffff)], [])
  expect tables.traits('\u{0}') == wide and tables.traits('\u{10ffff}') == wide
}

test "a bad range is refused by its index" {
  bad = each(
    range(30, 29),
    range(20, 25),
    range(1, 2),
    range(30, 0x11_0000),
    range(30, 0xffff_ffff),
  )
  expect Tables.new([range(10, 20), bad], []) fails :bad_range(1)
}

test "only a whole listed sequence is an emoji" {
  tables = Tables.new([], ["🇨🇳"])
  expect tables.has_emoji("🇨🇳") and not tables.has_emoji("🇨")
}
