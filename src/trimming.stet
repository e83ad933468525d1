// Cuts a line to a width, and ends it with an ellipsis.

import ./clusters { Cluster, clusters_are_in_order, start_of, width_of_one }
import ./pieces { Line, Piece, Token, pieces_are_in_order }
import ./rules/cluster_rules { are_adjacent, covers, is_edge, width_within }
import ./rules/piece_rules { are_measured, end_at_edges, end_of, is_well_formed, tile, total_width }
import ./rules/trim_rules {
  is_cut_safely, is_start_of, is_too_wide_at, keeps_all_that_fits, next_is_too_wide,
}

pub const ellipsis = '…'

// Returns the longest start of the line that fits along with an ellipsis. `clusters` are the
// line's, and say where text may be cut.
pub fn trim(line: Line, clusters: [Cluster], max_width: Int, ellipsis_width: u8) -> Line {
  proved require is_well_formed(line), covers(clusters, line.text, line.text.size)
  proved require end_at_edges(clusters, line.pieces), are_measured(clusters, line.pieces)
  claim are_measured(clusters, result.pieces)
  claim is_well_formed(result) and result.width <= max(max_width, 0)
  claim if line.width <= max_width { result == line }
  claim if max_width < min(line.width, ellipsis_width) { result.text.is_empty() }
  claim if ellipsis_width <= max_width < line.width {
    is_cut_safely(line, result, clusters, ellipsis_width)
      and keeps_all_that_fits(line, result, clusters, max_width)
  }

  if line.width <= max_width { return line }
  if max_width < ellipsis_width { return Line { text: "", pieces: [], width: 0 } }

  var kept = pieces_that_fit(line.pieces, clusters, max_width - ellipsis_width)
  cut = if kept.last() is some(last) { last.end } else { 0 }
  proof pieces_are_in_order(line.pieces)
  width = kept.sum(piece => piece.width) + ellipsis_width
  text = "{line.text[..cut]}{ellipsis}"
  kept.push(Piece { token: :ellipsis, start: cut, end: text.size, width: ellipsis_width })
  Line { text, pieces: kept, width }
}

fn pieces_that_fit(all: [Piece], clusters: [Cluster], room: Size) -> List<Piece> {
  proved require tile(all, end_of(all, all.size)), end_at_edges(clusters, all)
  proved require are_adjacent(clusters), are_measured(clusters, all)
  claim are_measured(clusters, result)
  claim result == all
    or next_is_too_wide(all, clusters, end_of(result, result.size), room - total_width(result))
  claim is_start_of(all, result) and total_width(result) <= room
  claim tile(result, end_of(result, result.size)) and end_at_edges(clusters, result)

  var kept = List<Piece>(), left = room
  for piece in all {
    if piece.width > left {
      if may_be_cut(piece.token) and part_that_fits(piece, clusters, left) is some(part) {
        kept.push(part)
      }

      break
    }

    kept.push(piece)
    left -= piece.width
  }

  kept
}

pub table may_be_cut(token: Token) -> Bool {
  :text or :mention(_)                                => true
  :emote(_) or :product(_) or :person(_) or :ellipsis => false
}

// Returns as many of the piece's characters as fit, short of all of them, or none if the first
// doesn't.
fn part_that_fits(piece: Piece, clusters: [Cluster], room: Size) -> Piece? {
  proved require are_adjacent(clusters), piece.start == 0 or is_edge(clusters, piece.start)
  proved require piece.start < piece.end, is_edge(clusters, piece.end)
  proved require room < width_within(clusters, piece.start, piece.end)
  claim if result is none { is_too_wide_at(clusters, piece.start, room) }
  claim if result is some(part) {
    part.token == piece.token
      and piece.start == part.start < part.end < piece.end
      and part.width == width_within(clusters, part.start, part.end)
      and part.width <= room
      and is_edge(clusters, part.end)
      and is_too_wide_at(clusters, part.end, room - part.width)
  }

  var end = piece.start, width = 0
  for i, cluster in clusters {
    invariant end == max(piece.start, start_of(clusters, i)) and end < piece.end
    invariant width == width_within(clusters, piece.start, end)

    proof clusters_are_in_order(clusters)
    proof width_of_one(clusters, i)
    if cluster.end <= piece.start { continue }
    if cluster.end >= piece.end or cluster.width > room - width { break }
    end = cluster.end
    width += cluster.width
  }

  if end == piece.start { none } else { Piece { ..piece, end, width } }
}
