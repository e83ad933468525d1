// Holds what the host knows about each code point. The library has no Unicode data of its own, so
// the host can match its tables to the overlay's font.

import ./rules/table_rules { are_listed_traits, is_in_order }

// How a code point joins its neighbors. These are the Grapheme_Cluster_Break values of Unicode's
// UAX #29, with a few of them divided further:
// - `control` is Control, CR or LF.
// - `accent` is an Extend that's drawn on the character before it.
// - `linker` is an accent that joins Indic consonants (InCB=Linker).
// - `extend` is any other Extend, such as a variation selector, a tag or a skin tone.
// - `joiner` is ZWJ.
// - `pictograph` is Extended_Pictographic.
// - `consonant` is InCB=Consonant.
pub type Category =
  | other
  | control
  | accent
  | linker
  | extend
  | joiner
  | spacing_mark
  | prepend
  | regional_indicator
  | pictograph
  | consonant
  | hangul_l
  | hangul_v
  | hangul_t
  | hangul_lv
  | hangul_lvt

pub data Traits {
  category: Category,
  // The columns that it takes on the overlay.
  width: u8,
  // Whether it's a letter, a vowel sign or a digit, in any script. A mention's name is made of
  // these.
  is_letter: Bool,
}

// Whether it's attached, takes no room and isn't an accent, like a joiner or a variation selector.
pub fn Traits.is_invisible(self) -> Bool { @category is :extend | :joiner and @width == 0 }

// The code points from `first` to `last`, both included.
pub data CharRange { first: u32, last: u32, traits: Traits }

// `bad_range` holds the index of a range that runs backward, passes U+10FFFF, or doesn't come after
// the one before it.
pub type TablesError = bad_range(Size)

const unlisted = Traits { category: :other, width: 1, is_letter: false }
const max_code_point = 0x10_ffff

// The character tables. They never change once they're built, so threads can share them.
pub type Tables { by_code_point: List<Traits>, emoji: Set<Text> }

// Builds the tables from ranges in rising order. A code point that's in none of them is an `other`
// of one column. `emoji` lists the sequences of code points that the font draws as one picture,
// such as flags, families and keycaps.
export fn Tables.new(ranges: [CharRange], emoji: [Text]) -> Tables fails TablesError {
  claim succeeds == every index in 0..ranges.size { is_in_order(ranges, index) }
  claim if succeeds {
    every c: Char { are_listed_traits(ranges, Int(c), result.traits(c)) }
  }

  claim if succeeds {
    every sequence: Text { result.has_emoji(sequence) == emoji.has(sequence) }
  }

  var by_code_point = List<Traits>()
  for index, range in ranges {
    invariant by_code_point.size == if index == 0 { 0 } else { ranges[index - 1].last + 1 }

    if not by_code_point.size <= range.first <= range.last <= max_code_point {
      fail :bad_range(index)
    }

    by_code_point.grow_to(range.first, unlisted)
    by_code_point.grow_to(Int(range.last) + 1, range.traits)
  }

  Tables { by_code_point, emoji: Set.of(emoji) }
}

pub fn Tables.traits(self, c: Char) -> Traits { @by_code_point.get(Int(c)) else unlisted }

pub fn Tables.has_emoji(self, sequence: Str) -> Bool { @emoji.has(sequence) }
