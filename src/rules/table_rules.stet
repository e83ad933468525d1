// States which ranges make valid tables, and what the tables then hold.

import ../char_tables { CharRange, Traits }

pub spec fn is_in_order(ranges: [CharRange], index: Int) -> Bool {
  range = ranges.get(index) else return false
  range.first <= range.last <= 0x10_ffff and (index == 0 or ranges[index - 1].last < range.first)
}

// The traits are those of the range that has this code point, or an ordinary character's if none
// does.
pub spec fn are_listed_traits(ranges: [CharRange], code: Int, traits: Traits) -> Bool {
  unlisted = Traits { category: :other, width: 1, is_letter: false }
  (traits == unlisted or any range in ranges { range.first <= code <= range.last })
    and every range in ranges {
      if range.first <= code <= range.last { traits == range.traits }
    }
}
