// States what has to have been typed for a piece to be a token. Only claims use it, and it reads
// the comment's own text. What's `typed` is all of a piece's code points, in their ordinary forms.
// What's `seen` is the same without any invisibles on its end.

import ../clusters { Cluster }
import ../people { People }
import ../pieces { Piece, Token }
import ../shows { Show }
import ./cluster_rules { count_up_to }
import ./code_points { chars_between }
import ./folding_rules { ordinary_form, ordinary_forms, ordinary_text }

pub spec fn links_only_to(show: Show, found: [Piece]) -> Bool {
  every piece in found {
    if piece.token is :product(number) { show.has_product(number) }
  }
}

// Each token is the one that its piece of the text spells, and an emote is as wide as its picture.
pub spec fn are_as_typed(
  show: Show,
  people: read People?,
  text: Str,
  clusters: [Cluster],
  found: [Piece],
) -> Bool {
  every piece in found {
    typed = typed_between(text, piece.start, piece.end)
    seen = seen_between(text, clusters, piece.start, piece.end)
    match piece.token {
      :product(number) => spells_link(seen, number)
        and is_whole_number(clusters, seen, piece.start, piece.end)
        and has_no_part_of_decimal(clusters, piece.start, piece.end)
      :emote(id) => spells_emote(show, seen, id, piece.width)
      :mention(name) =>
        spells_mention(typed, name) and has_letter_within(clusters, piece.start, piece.end)
      :person(id) => spells_person(people, typed, id) and not divides_word(clusters, piece.end)
      :text => true
      :ellipsis => false
    }
  }
}

// The code points between two byte offsets, in their ordinary forms.
pub spec fn typed_between(text: Str, start: Int, end: Int) -> [Int] {
  ordinary_forms(chars_between(text, start, end))
}

// The same, but if the last visible character has only invisibles attached, they're left out.
pub spec fn seen_between(text: Str, clusters: [Cluster], start: Int, end: Int) -> [Int] {
  opaque

  if clusters.get(count_up_to(clusters, end) - 1) is some(last) and last.looks_bare {
    typed_between(text, start, last.start) + [ordinary_form(last.base)]
  } else {
    typed_between(text, start, end)
  }
}

// It's the name, in brackets, of an emote of this show that has this id and a picture this wide.
pub spec fn spells_emote(show: Show, seen: [Int], id: Int, width: Int) -> Bool {
  opaque

  any emote in show.all_emotes() {
    emote.id == id
      and emote.width == width
      and seen == [Int('[')] + ordinary_text(emote.name) + [Int(']')]
  }
}

pub spec fn spells_mention(typed: [Int], name: Str) -> Bool {
  opaque

  typed == [Int('@')] + utf8_chars(name)
}

// One of the visible characters after the byte offset `start`, and up to `end`, is a letter or
// digit.
pub spec fn has_letter_within(clusters: [Cluster], start: Int, end: Int) -> Bool {
  opaque

  any cluster in clusters { start < cluster.start < end and cluster.is_letter }
}

pub spec fn spells_person(people: read People?, typed: [Int], id: Int) -> Bool {
  people is some(listed) and listed.is_mentioned_by(id, typed)
}

// The characters in "号链接".
pub const suffix_size = 3

// It's "#12", "12号链接" or "#12号链接", with this number's digits.
pub spec fn spells_link(seen: [Int], number: Int) -> Bool {
  opaque

  start = if starts_with_hash(seen) { 1 } else { 0 }
  end = seen.size - if ends_with_suffix(seen) { suffix_size } else { 0 }
  (starts_with_hash(seen) or ends_with_suffix(seen))
    and start < end
    and spells_number(seen[start..end], number)
}

pub spec fn starts_with_hash(seen: [Int]) -> Bool { seen.first() == Int('#') }

pub spec fn ends_with_suffix(seen: [Int]) -> Bool {
  seen.size >= suffix_size and seen[seen.size - suffix_size..] == [Int('号'), Int('链'), Int('接')]
}

pub spec fn spells_number(digits: [Int], number: Int) -> Bool {
  (every digit in digits { Int('0') <= digit <= Int('9') }) and value_of(digits) == number
}

// A claim's arithmetic is exact, so this can't wrap around.
pub spec fn value_of(digits: [Int]) -> Int {
  last = digits.last() else return 0
  10 * value_of(digits[..digits.size - 1]) + last - Int('0')
}

// No ASCII letter or digit, in either form, is drawn right up against the number of the link
// between these byte offsets. So what reads as "#123" is never a link to 12, and nor is
// "112号链接".
pub spec fn is_whole_number(clusters: [Cluster], seen: [Int], start: Int, end: Int) -> Bool {
  opaque

  every cluster in clusters {
    if ordinary_form(cluster.base) is 0x30..=0x39 | 0x41..=0x5a | 0x61..=0x7a {
      (starts_with_hash(seen) or not are_drawn_together(clusters, cluster.end, start))
        and (ends_with_suffix(seen) or not are_drawn_together(clusters, end, cluster.start))
    }
  }
}

// Wherever a viewer sees a digit, a dot and a digit, neither digit is between these byte offsets.
pub spec fn has_no_part_of_decimal(clusters: [Cluster], start: Int, end: Int) -> Bool {
  opaque

  every left in clusters {
    every right in clusters {
      if read_as_decimal(clusters, left, right) {
        not start <= left.start < end and not start <= right.start < end
      }
    }
  }
}

pub spec fn read_as_decimal(clusters: [Cluster], left: Cluster, right: Cluster) -> Bool {
  ordinary_form(left.base) is 0x30..=0x39
    and ordinary_form(right.base) is 0x30..=0x39
    and any dot in clusters {
      ordinary_form(dot.base) == 0x2e
        and are_drawn_together(clusters, left.end, dot.start)
        and are_drawn_together(clusters, dot.end, right.start)
    }
}

// A Latin letter or a digit is drawn on each side of this byte offset, as after the m of "Tomás".
pub spec fn divides_word(clusters: [Cluster], offset: Int) -> Bool {
  opaque

  (any left in clusters {
    is_latin_or_digit(left.base) and are_drawn_together(clusters, left.end, offset)
  })
    and any right in clusters {
      is_latin_or_digit(right.base) and are_drawn_together(clusters, offset, right.start)
    }
}

spec fn is_latin_or_digit(c: Char) -> Bool {
  ordinary_form(c) is 0x30..=0x39 | 0x41..=0x5a | 0x61..=0x7a
    or Int(c) is 0xc0..=0xd6 | 0xd8..=0xf6 | 0xf8..=0x24f | 0x1e00..=0x1eff
}

// One byte offset leads to another with nothing between them that takes any room.
pub spec fn are_drawn_together(clusters: [Cluster], left: Int, right: Int) -> Bool {
  left <= right and every cluster in clusters {
    if left <= cluster.start and cluster.end <= right { cluster.width == 0 }
  }
}

// A piece, with numbers that have no limit.
pub spec data Placed { token: Token, start: Int, end: Int, width: Int }

pub spec fn emotes_and_links(all: [Piece]) -> [Placed] {
  all.filter(piece => piece.token is :emote(_) | :product(_)).map(piece => Placed {
    token: piece.token,
    start: piece.start,
    end: piece.end,
    width: piece.width,
  })
}
