// Holds what one show has on offer.

import ./char_tables { Tables }
import ./cleaning { clean }
import ./clusters { split }
import ./folding { fold }
import ./rules/folding_rules { ordinary_text }

part proofs/shows

// An emote that's typed as its name in square brackets, and drawn as a picture `width` columns
// wide.
pub data Emote { id: u64, name: Text, width: u8 }

// Each case holds the emote's index. A bad name is one that no comment could match, and two names
// are duplicates if they differ only by full-width forms.
pub type ShowError = bad_name(Size) | duplicate_name(Size) | no_width(Size)

// A show's emotes and product numbers. It never changes once it's built, so threads can share it.
pub type Show { emotes: Map<Text, Emote>, products: Set<u64> }
  claim every name, emote in @emotes {
    utf8_chars(name) == ordinary_text(emote.name) and emote.width > 0
  }

// Builds a show from its emotes and product numbers, in any order.
export fn Show.new(tables: Tables, emotes: [Emote], products: [u64]) -> Show fails ShowError {
  claim if succeeds {
    every number: u64 { result.has_product(number) == products.has(number) }
  }

  claim if succeeds { result.all_emotes() == emotes }

  var by_name = Map<Text, Emote>()
  for index, emote in emotes {
    name = fold(emote.name)
    if not can_be_typed(tables, name) { fail :bad_name(index) }
    if by_name.has(name) { fail :duplicate_name(index) }

    // Any number of such pictures would seem to fit on the overlay.
    if emote.width == 0 { fail :no_width(index) }
    by_name[name] = emote
  }

  Show { emotes: by_name, products: Set.of(products) }
}

// The name has to survive cleaning, and leave its brackets as characters of their own.
fn can_be_typed(tables: Tables, name: Str) -> Bool {
  if name.is_empty() or name.has('[') or name.has(']') { return false }

  typed = "[{name}]"
  if clean(tables, typed) != typed { return false }
  [open, .., close] = split(tables, typed) else return false
  open.is_bare and close.is_bare
}

pub fn Show.has_product(self, number: u64) -> Bool { @products.has(number) }

pub fn Show.emote(self, name: Str) -> read Emote? {
  claim match result {
    some(found) => @all_emotes().has(found) and ordinary_text(found.name) == ordinary_text(name)
    none => every emote in @all_emotes() { ordinary_text(emote.name) != ordinary_text(name) }
  }

  key = fold(name)
  prove every other, _ in @emotes { other == key or utf8_chars(other) != utf8_chars(key) } by {
    utf8_back(other, key)
  }

  @emotes.get(key)
}
