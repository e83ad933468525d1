// Calls the library with the sample tables and show, for the tests in this folder.

import /comments { Comment, tokenize, tokenize_with_people }
import /src/people { People, Person }
import /src/pieces { Line }
import /src/samples { sample_show, tables }

// Writes each piece as it was typed, with its token in front unless it's text.
pub fn describe(line: Line) -> List<Text> {
  line.pieces.map(piece => {
    typed = line.text[piece.start..piece.end]
    match piece.token {
      :text => copy typed
      :ellipsis => "ellipsis: {typed}"
      :emote(id) => "emote {id}: {typed}"
      :mention(name) => "mention {name}: {typed}"
      :person(id) => "person {id}: {typed}"
      :product(number) => "product {number}: {typed}"
    }
  })
}

pub fn full(raw: Str) -> Line { tokenize(tables, sample_show, raw, 0).full }

pub fn trimmed(raw: Str, max_width: Int) -> Line {
  tokenize(tables, sample_show, raw, max_width).trimmed
}

pub fn pieces_of(raw: Str) -> List<Text> { describe(full(raw)) }

// Lists these names with the ids 1, 2 and so on.
pub fn among(names: [Str], raw: Str, max_width: Int = 0) -> Comment {
  var listed = List<Person>()
  for i, name in names { listed.push(Person { id: u64(i + 1), name: name.bytes }) }
  tokenize_with_people(tables, sample_show, People.new(tables, listed), raw, max_width)
}

pub fn pieces_among(names: [Str], raw: Str) -> List<Text> { describe(among(names, raw).full) }

// What may come between two characters, and still leave them side by side.
pub fn each_clutter() -> Text {
  each("", "\u{200d}", "\u{301}", "\u{93e}", "\u{600}", "\u{1160}", "\u{11a8}\u{1160}".repeat(2))
}
