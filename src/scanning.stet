// Divides a cleaned comment into pieces.

import ./clusters {
  Cluster, cover_and_match, is_edge, max_width_per_byte, offsets_rise, start_of, width_between,
  width_within,
}
import ./people { People }
import ./pieces { Line, Piece, Token, is_well_formed, tile, total_width }
import ./shows { Show }
import ./token_rules {
  divides_word, has_letter_within, has_no_part_of_decimal, is_whole_number, seen_between,
  spells_emote, spells_link, spells_mention, spells_person, typed_between,
}
import ./tokens { token_at }
import ./tokens/listed_names { emote_or_link_at, start_no_emote_or_link }

part proofs/scanning

pub fn scan(show: Show, people: read People?, take text: Text, clusters: [Cluster]) -> Line {
  proved require cover_and_match(clusters, text)
  claim result.text == old text and is_well_formed(result)
  claim links_only_to(show, result.pieces)
  claim end_at_edges(clusters, result.pieces) and are_measured(clusters, result.pieces)
  claim are_as_typed(show, people, result.text, clusters, result.pieces)
  claim people is none
    or emotes_and_links(result.pieces) == found_without_mentions(show, result.text, clusters, 0)

  var found = List<Piece>(), width = 0, at: Size = 0
  while at < clusters.size {
    invariant at <= clusters.size and tile(found, start_of(clusters, at))
    invariant width == total_width(found)
    invariant 0 <= width <= max_width_per_byte * start_of(clusters, at)
    invariant links_only_to(show, found) and end_at_edges(clusters, found)
    invariant are_measured(clusters, found)
    invariant are_as_typed(show, people, text, clusters, found)
    invariant people is none
      or emotes_and_links(found) + found_without_mentions(show, text, clusters, at)
        == found_without_mentions(show, text, clusters, 0)

    next = token_at(show, people, text, clusters, at)
    proof offsets_rise(clusters, at, next.end)
    spec rest = found_without_mentions(show, text, clusters, next.end)
    proof nothing_is_skipped(show, text, clusters, at, next.end)
    piece = Piece {
      token: next.token,
      start: clusters[at].start,
      end: clusters[next.end - 1].end,
      width: next.picture_width else width_between(clusters, at, next.end),
    }

    prove people is none
      or found_without_mentions(show, text, clusters, at) == emotes_and_links([piece]) + rest
    spec after = emotes_and_links(found) + emotes_and_links([piece])
    width += piece.width
    append(edit found, piece)
    prove emotes_and_links(found) == after
    at = next.end
  }

  Line { text, pieces: found, width }
}

pub spec fn links_only_to(show: Show, found: [Piece]) -> Bool {
  every piece in found {
    if piece.token is :product(number) { show.has_product(number) }
  }
}

// Each token is the one that its piece of the text spells, and an emote is as wide as its picture.
pub spec fn are_as_typed(
  show: Show,
  people: read People?,
  text: Str,
  clusters: [Cluster],
  found: [Piece],
) -> Bool {
  every piece in found {
    typed = typed_between(text, piece.start, piece.end)
    seen = seen_between(text, clusters, piece.start, piece.end)
    match piece.token {
      :product(number) => spells_link(seen, number)
        and is_whole_number(clusters, seen, piece.start, piece.end)
        and has_no_part_of_decimal(clusters, piece.start, piece.end)
      :emote(id) => spells_emote(show, seen, id, piece.width)
      :mention(name) =>
        spells_mention(typed, name) and has_letter_within(clusters, piece.start, piece.end)
      :person(id) => spells_person(people, typed, id) and not divides_word(clusters, piece.end)
      :text => true
      :ellipsis => false
    }
  }
}

pub spec fn end_at_edges(clusters: [Cluster], found: [Piece]) -> Bool {
  every piece in found { is_edge(clusters, piece.end) }
}

// Each piece that's drawn as the comment's own characters is exactly as wide as they are.
pub spec fn are_measured(clusters: [Cluster], found: [Piece]) -> Bool {
  every piece in found {
    piece.token is :emote(_) | :ellipsis
      or piece.width == width_within(clusters, piece.start, piece.end)
  }
}

// Text that follows text joins its piece.
inline fn append(edit found: List<Piece>, take piece: Piece) {
  if piece.token is :text and edit found.last() is some(last) and last.token is :text {
    last.end = piece.end
    last.width += piece.width
  } else {
    found.push(piece)
  }
}
