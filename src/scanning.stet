// Divides a cleaned comment into pieces.

import ./clusters { Cluster, max_width_per_byte, offsets_rise, start_of, width_between }
import ./people { People }
import ./pieces { Line, Piece }
import ./rules/cluster_rules { cover_and_match, width_within }
import ./rules/piece_rules { are_measured, end_at_edges, is_well_formed, tile, total_width }
import ./rules/token_rules { Placed, are_as_typed, emotes_and_links, links_only_to }
import ./shows { Show }
import ./tokens { token_at }
import ./tokens/listed_names { emote_or_link_at, start_no_emote_or_link }

part proofs/scanning

pub fn scan(show: Show, people: read People?, take text: Text, clusters: [Cluster]) -> Line {
  proved require cover_and_match(clusters, text)
  claim result.text == old text and is_well_formed(result)
  claim links_only_to(show, result.pieces)
  claim end_at_edges(clusters, result.pieces) and are_measured(clusters, result.pieces)
  claim are_as_typed(show, people, result.text, clusters, result.pieces)
  claim people is none
    or emotes_and_links(result.pieces) == found_without_mentions(show, result.text, clusters, 0)

  var found = List<Piece>(), width = 0, at: Size = 0
  while at < clusters.size {
    invariant at <= clusters.size and tile(found, start_of(clusters, at))
    invariant width == total_width(found)
    invariant 0 <= width <= max_width_per_byte * start_of(clusters, at)
    invariant links_only_to(show, found) and end_at_edges(clusters, found)
    invariant are_measured(clusters, found)
    invariant are_as_typed(show, people, text, clusters, found)
    invariant people is none
      or emotes_and_links(found) + found_without_mentions(show, text, clusters, at)
        == found_without_mentions(show, text, clusters, 0)

    next = token_at(show, people, text, clusters, at)
    proof offsets_rise(clusters, at, next.end)
    spec rest = found_without_mentions(show, text, clusters, next.end)
    proof nothing_is_skipped(show, text, clusters, at, next.end)
    piece = Piece {
      token: next.token,
      start: clusters[at].start,
      end: clusters[next.end - 1].end,
      width: next.picture_width else width_between(clusters, at, next.end),
    }

    prove people is none
      or found_without_mentions(show, text, clusters, at) == emotes_and_links([piece]) + rest
    spec after = emotes_and_links(found) + emotes_and_links([piece])
    width += piece.width
    append(edit found, piece)
    prove emotes_and_links(found) == after
    at = next.end
  }

  Line { text, pieces: found, width }
}

// Text that follows text joins its piece.
inline fn append(edit found: List<Piece>, take piece: Piece) {
  if piece.token is :text and edit found.last() is some(last) and last.token is :text {
    last.end = piece.end
    last.width += piece.width
  } else {
    found.push(piece)
  }
}
