// States how a line's pieces fit its text and its visible characters.

import ../clusters { Cluster }
import ../pieces { Line, Piece }
import ./cluster_rules { is_edge, width_within }

pub spec fn is_well_formed(line: Line) -> Bool {
  tile(line.pieces, line.text.size) and line.width == total_width(line.pieces)
}

// The pieces follow one another from offset 0 to `end`, and none is empty.
pub spec fn tile(pieces: [Piece], end: Int) -> Bool {
  end_of(pieces, pieces.size) == end
    and every i, piece in pieces { piece.start == end_of(pieces, i) and piece.start < piece.end }
}

// The byte offset after the first `count` pieces.
pub spec fn end_of(pieces: [Piece], count: Int) -> Int {
  if 0 < count <= pieces.size { pieces[count - 1].end } else { 0 }
}

pub spec fn total_width(pieces: [Piece]) -> Int { pieces.sum(piece => piece.width) }

pub spec fn end_at_edges(clusters: [Cluster], found: [Piece]) -> Bool {
  every piece in found { is_edge(clusters, piece.end) }
}

// Each piece that's drawn as the comment's own characters is exactly as wide as they are.
pub spec fn are_measured(clusters: [Cluster], found: [Piece]) -> Bool {
  every piece in found {
    piece.token is :emote(_) | :ellipsis
      or piece.width == width_within(clusters, piece.start, piece.end)
  }
}
