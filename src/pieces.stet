// The typed pieces that a comment is divided into.

import ./clusters { Cluster }
import ./rules/piece_rules { end_of, tile }

part proofs/pieces

pub type Token =
  | text
  // The show's emote with this id.
  | emote(u64)
  // The name without its @, in ordinary forms. The host decides whether anyone has that name.
  | mention(Text)
  // A link to the product with this number.
  | product(u64)
  // The … that ends a trimmed line.
  | ellipsis
  // A mention of the listed person with this id. With a list, it takes the place of `mention`.
  | person(u64)

// `start` and `end` are byte offsets in the line's text, and `width` is in columns.
pub data Piece { token: Token, start: Size, end: Size, width: Size }

// Something to draw. Its pieces cover all of its text, in order, and its width is the sum of
// theirs.
pub data Line { text: Text, pieces: List<Piece>, width: Size }

// A line with its visible characters, which shortening and trimming need.
pub data ClusteredLine { line: Line, clusters: List<Cluster> }
