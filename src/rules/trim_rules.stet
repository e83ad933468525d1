// States where a line that's too wide is cut.

import ../clusters { Cluster }
import ../pieces { Line, Piece }
import ./cluster_rules { is_edge }

// `trimmed` is the start of `full` and then an ellipsis, and the cut isn't inside a visible
// character, an emote, a product link or the mention of a listed person.
pub spec fn is_cut_safely(
  full: Line,
  trimmed: Line,
  clusters: [Cluster],
  ellipsis_width: Int,
) -> Bool {
  last = trimmed.pieces.last() else return false
  cut = last.start
  last.token is :ellipsis
    and last.width == ellipsis_width
    and cut <= full.text.size
    and trimmed.text.bytes == full.text.bytes[..cut] + "…".bytes
    and (cut == 0 or is_edge(clusters, cut))
    and is_start_of(full.pieces, trimmed.pieces[..trimmed.pieces.size - 1])
    and every piece in full.pieces {
      if piece.token is :emote(_) | :product(_) | :person(_) { not piece.start < cut < piece.end }
    }
}

// What comes just after the cut wouldn't have fitted.
pub spec fn keeps_all_that_fits(
  full: Line,
  trimmed: Line,
  clusters: [Cluster],
  max_width: Int,
) -> Bool {
  last = trimmed.pieces.last() else return false
  next_is_too_wide(full.pieces, clusters, last.start, max_width - trimmed.width)
}

pub spec fn next_is_too_wide(all: [Piece], clusters: [Cluster], cut: Int, room: Int) -> Bool {
  any piece in all {
    piece.start <= cut < piece.end
      and if piece.token is :text | :mention(_) {
        is_too_wide_at(clusters, cut, room)
      } else {
        piece.width > room
      }
  }
}

pub spec fn is_too_wide_at(clusters: [Cluster], offset: Int, room: Int) -> Bool {
  any cluster in clusters { cluster.start == offset and cluster.width > room }
}

// Each kept piece is the original one, or a shorter part of text or of a mention.
pub spec fn is_start_of(all: [Piece], kept: [Piece]) -> Bool {
  kept.size <= all.size and every i, piece in kept {
    piece == all[i]
      or (piece.token is :text | :mention(_)
        and piece.token == all[i].token
        and piece.start == all[i].start
        and piece.end < all[i].end)
  }
}
