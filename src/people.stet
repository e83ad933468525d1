// Holds the people who are in the room, by their names.

import ./char_tables { Tables }
import ./cleaning { clean }
import ./folding { fold_char }
import ./rules/code_points { chars_of }
import ./rules/folding_rules { ordinary_forms, ordinary_text }
import ./rules/name_rules { comparable, is_name, without_end_spaces }

part proofs/people

// One of a person's names. Viewers choose their own, so it may be any bytes.
pub data Person { id: u64, name: List<u8> }

// A list of people. It never changes once it's built, so threads can share it.
pub type People { ids: Map<Text, u64> }

// Builds a list, for use with these tables. An id may be listed under several names. Where names
// compare equal, the first wins.
export fn People.new(tables: Tables, listed: [Person]) -> People {
  claim every key, id in result.ids {
    any person in listed {
      person.id == id and is_name(clean(tables, person.name), utf8_chars(key))
    }
  }

  claim terminates

  var ids = Map<Text, u64>()
  for person in listed {
    key = listed_key(tables, person.name)
    if not key.is_empty() and not ids.has(key) { ids[key] = person.id }
  }

  People { ids }
}

pub fn People.id_of(self, key: Str) -> u64? { @ids.get(key) }

// A name's key is the form that it's compared in. This adds some more of the name to it.
pub fn add_to_key(edit key: Text, text: Str) {
  claim utf8_chars(key) == utf8_chars(old key) + comparable(ordinary_text(text))

  spec var so_far: [Char] = []
  for c in text.chars {
    invariant so_far + chars_of(_rest) == chars_of(text)
    invariant utf8_chars(key) == utf8_chars(old key) + comparable(ordinary_forms(so_far))

    proof one_more_is_comparable(so_far, c)
    spec so_far += [c]
    if c != '\u{fe0f}' { key.push_char(fold_char(c).lower_ascii()) }
  }
}

// The spaces are dropped last, since U+3000 becomes one, and a U+FE0F may follow one.
fn listed_key(tables: Tables, name: [u8]) -> Text {
  claim result.is_empty() or is_name(clean(tables, name), utf8_chars(result))

  var key = ""
  add_to_key(edit key, clean(tables, name))
  proof trimming_drops_end_spaces(key)
  key.trim_chars(" ")
}
