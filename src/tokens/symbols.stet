// Reads the signs and digits that tokens are spelled with, in their ordinary forms.

import ../clusters { Cluster }
import ../folding { fold_char }

// Returns the ordinary form of the character at a position. It's none if anything is attached to
// the character, so that the keycap 1️⃣ isn't a digit.
pub fn symbol_at(characters: [Cluster], at: Int) -> Char? {
  cluster = try characters.get(at)
  if cluster.is_bare { fold_char(cluster.base) } else { none }
}

pub fn is_symbol(characters: [Cluster], at: Int, symbol: Char) -> Bool {
  symbol_at(characters, at) == symbol
}

// Does the same for the last character of an emote or a link, which may have invisibles attached.
pub fn last_symbol_at(characters: [Cluster], at: Int) -> Char? {
  cluster = try characters.get(at)
  if cluster.looks_bare { fold_char(cluster.base) } else { none }
}
