// Small tables and a show that the tests share. The tables agree with Unicode on the characters
// that the tests use.

import ./char_tables { Category, CharRange, Tables, Traits }
import ./shows { Emote, Show }

pub const family = "👨\u{200d}👩\u{200d}👧"
pub const keycap_one = "1\u{fe0f}\u{20e3}"
pub const scotland = "🏴\u{e0067}\u{e0062}\u{e0073}\u{e0063}\u{e0074}\u{e007f}"

pub const sample_emoji: List<Text> = ["🇨🇳", "🇸🇬", "👍🏽", family, keycap_one, scotland]
pub const tables: Tables = sample_tables()

pub const sample_emotes: List<Emote> = [
  Emote { id: 1, name: "doge", width: 3 },
  Emote { id: 2, name: "比心", width: 2 },
  Emote { id: 3, name: "ＯＫ 👍🏽", width: 20 },
]

pub const sample_products: List<u64> = [1, 3, 9, 11, 12, 18_446_744_073_709_551_615]
pub const sample_show: Show = make_show()

fn make_show() -> Show {
  Show.new(tables, sample_emotes, sample_products) catch _ { panic("the sample emotes are valid") }
}

fn sample_tables() -> Tables {
  ranges = [
    letters('0', '9', 1),
    letters('A', 'Z', 1),
    letters('a', 'z', 1),
    range(0x300, 0x36f, :accent, 0),
    range(0x600, 0x605, :prepend, 1),
    range(0x915, 0x939, :consonant, 1),
    range(0x93e, 0x940, :spacing_mark, 1),
    range(0x94d, 0x94d, :linker, 0),
    range(0x1100, 0x115f, :hangul_l, 2),
    range(0x1160, 0x11a7, :hangul_v, 0),
    range(0x11a8, 0x11ff, :hangul_t, 0),
    range(0x200b, 0x200b, :control, 0),
    range(0x200c, 0x200c, :extend, 0),
    range(0x200d, 0x200d, :joiner, 0),
    range(0x2026, 0x2026, :other, 2),
    range(0x20e3, 0x20e3, :accent, 0),
    range(0x3000, 0x3011, :other, 2),
    letters(0x4e00, 0x9fff, 2),
    range(0xac00, 0xac00, :hangul_lv, 2),
    range(0xac01, 0xac1b, :hangul_lvt, 2),
    range(0xfe00, 0xfe0f, :extend, 0),
    range(0xff01, 0xff0f, :other, 2),
    letters(0xff10, 0xff19, 2),
    range(0xff1a, 0xff20, :other, 2),
    letters(0xff21, 0xff3a, 2),
    range(0xff3b, 0xff40, :other, 2),
    letters(0xff41, 0xff5a, 2),
    range(0x1_f1e6, 0x1_f1ff, :regional_indicator, 2),
    range(0x1_f300, 0x1_f3fa, :pictograph, 2),
    range(0x1_f3fb, 0x1_f3ff, :extend, 2),
    range(0x1_f400, 0x1_f64f, :pictograph, 2),
    range(0xe_0020, 0xe_007f, :extend, 0),
  ]

  Tables.new(ranges, sample_emoji) catch _ { panic("the sample ranges are in order") }
}

fn range(first: u32, last: u32, category: Category, width: u8) -> CharRange {
  CharRange { first, last, traits: Traits { category, width, is_letter: false } }
}

fn letters(first: u32, last: u32, width: u8) -> CharRange {
  CharRange { first, last, traits: Traits { category: :other, width, is_letter: true } }
}
