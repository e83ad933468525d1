// Shortens the long runs of one visible character that come from holding a key down.

import ./clusters { Cluster, text_between }
import ./pieces { Line, Piece }
import ./trimming { may_be_cut }

// A shorter run stays, since prices have them.
const long_run_size = 10
const kept_run_size = 3

// A line with its visible characters, which trimming needs.
pub data Shortened { line: Line, characters: List<Cluster> }

// Drops all but the first few characters of each long run, or returns none if the line has no such
// run. What trimming can't cut stays whole here too, or a link to 10000000000 would read "#1000".
// For the same reason the pieces keep their tokens, and the new text is never scanned.
pub fn shorten(line: Line, characters: [Cluster]) -> Shortened? {
  if not has_long_run(line.text, characters) { return none }

  var text = "", kept = List<Cluster>(), found = List<Piece>(), at: Size = 0
  for piece in line.pieces {
    start = text.size
    var width = piece.width
    while at < characters.size and characters[at].end <= piece.end {
      cluster = characters[at]
      if may_be_cut(piece.token) and is_extra(line.text, characters, at) {
        width -= cluster.width
      } else {
        offset = text.size
        text.add(line.text[cluster.start..cluster.end])
        kept.push(Cluster { ..cluster, start: offset, end: text.size })
      }

      at += 1
    }

    if start < text.size {
      found.push(Piece { token: piece.token, start, end: text.size, width })
    }
  }

  width = found.sum(piece => piece.width)
  Shortened { line: Line { text, pieces: found, width }, characters: kept }
}

// Every comment that's too wide pays for this. A long run has at least seven extra characters in a
// row, so it's enough to try every seventh.
fn has_long_run(text: Str, characters: [Cluster]) -> Bool {
  for at in long_run_size - 1..characters.size by long_run_size - kept_run_size {
    if is_extra(text, characters, at) { return true }
  }

  false
}

// Whether a character is in a long run, and comes after its first few. It looks at no more of the
// run than it has to, so that a huge one doesn't take quadratic time.
fn is_extra(text: Str, characters: [Cluster], at: Size) -> Bool {
  var first = at, end = at + 1
  while end - first < long_run_size {
    if first > 0 and are_same(text, characters, first - 1, at) {
      first -= 1
    } else if end < characters.size and are_same(text, characters, end, at) {
      end += 1
    } else {
      return false
    }
  }

  at - first >= kept_run_size
}

// Whether the characters at two positions have the same code points.
inline fn are_same(text: Str, characters: [Cluster], a: Size, b: Size) -> Bool {
  if characters[a].is_bare and characters[b].is_bare {
    return characters[a].base == characters[b].base
  }

  text_between(text, characters, a, a + 1) == text_between(text, characters, b, b + 1)
}
