// Reads the signs and digits that tokens are spelled with, in their ordinary forms.
//
// Nothing may be attached to a symbol, so the keycap 1️⃣ isn't a digit. The one exception is the
// last character of an emote or a link, which may have invisibles. That rule is all here, and the
// other token modules never look at what's attached.

import ../clusters { Cluster }
import ../folding { fold_char }

// Returns the symbol at a position, if nothing is attached to it.
pub fn symbol_at(clusters: [Cluster], at: Int) -> Char? {
  cluster = try clusters.get(at)
  if cluster.is_bare { fold_char(cluster.base) } else { none }
}

pub fn is_symbol(clusters: [Cluster], at: Int, symbol: Char) -> Bool {
  symbol_at(clusters, at) == symbol
}

// Returns the symbol at a position where an emote or a link may end, so it may have invisibles.
pub fn last_symbol_at(clusters: [Cluster], at: Int) -> Char? {
  cluster = try clusters.get(at)
  if cluster.looks_bare { fold_char(cluster.base) } else { none }
}

// Whether a token that's been read up to `end` may take more symbols. It can't after invisibles.
pub inline fn can_go_on(clusters: [Cluster], end: Size) -> Bool {
  proved require 0 < end <= clusters.size

  clusters[end - 1].is_bare
}

// Whether it goes on with this word, whose characters have no full-width forms.
pub inline fn goes_on_with(clusters: [Cluster], end: Size, word: [Char]) -> Bool {
  proved require 0 < end <= clusters.size

  for i, symbol in word {
    next = clusters.get(end + i) else return false
    if not (next.base == symbol and next.looks_bare and can_go_on(clusters, end + i)) {
      return false
    }
  }

  true
}
