// Tests what holds of every kind of piece.

import ./helpers { full, pieces_of }
import /comments { tokenize }
import /src/pieces { Line }
import /src/samples { tables }
import /src/shows { Emote, Show }

test "an empty comment has no pieces" {
  expect full(each("", "\u{202e}")) == Line { text: "", pieces: [], width: 0 }
}

test "tokens are found after cleaning" { expect pieces_of("#1\u{202e}2") == ["product 12: #12"] }

test "a piece is as wide as its characters" {
  line = full("好a＃１2🇨🇳")
  expect line.pieces.map(piece => piece.width) == [3, 5, 2] and line.width == 10
}

test "a token may be of any length" {
  name = "好".repeat(5000)
  show = Show.new(tables, [Emote { id: 7, name, width: 2 }], [12])
  line = tokenize(tables, show, "[{name}]@{name}#{"0".repeat(5000)}12", 0).full
  expect line.pieces.map(piece => piece.token) == [:emote(7), :mention(name), :product(12)]
}
