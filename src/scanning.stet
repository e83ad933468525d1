// Divides a cleaned comment into pieces.

import ./clusters { Cluster, is_edge, max_width_per_byte, spell, start_of, width_within }
import ./people { People }
import ./pieces { Line, Piece, Token, is_well_formed, tile, total_width }
import ./shows { Show }
import ./token_rules {
  divides_word, has_letter_within, has_no_part_of_decimal, is_whole_number, spells_emote,
  spells_link, spells_mention, spells_person, typed_between, typed_without_invisibles,
}
import ./tokens { token_at }
import ./tokens/listed_names { emote_or_link_at, start_no_emote_or_link }

part proofs/scanning

pub fn scan(show: Show, people: read People?, take text: Text, characters: [Cluster]) -> Line {
  proved require spell(characters, text)
  claim result.text == old text and is_well_formed(result)
  claim links_only_to(show, result.pieces)
  claim end_at_edges(characters, result.pieces) and are_measured(characters, result.pieces)
  claim are_as_typed(show, people, result.text, characters, result.pieces)
  claim people is none
    or emotes_and_links(result.pieces) == found_without_mentions(show, result.text, characters, 0)

  var found = List<Piece>(), width = 0, at: Size = 0
  while at < characters.size {
    invariant at <= characters.size and tile(found, start_of(characters, at))
    invariant width == total_width(found)
    invariant 0 <= width <= max_width_per_byte * start_of(characters, at)
    invariant links_only_to(show, found) and end_at_edges(characters, found)
    invariant are_measured(characters, found)
    invariant are_as_typed(show, people, text, characters, found)
    invariant people is none
      or emotes_and_links(found) + found_without_mentions(show, text, characters, at)
        == found_without_mentions(show, text, characters, 0)

    next = token_at(show, people, text, characters, at)
    proof clusters.offsets_rise(characters, at, next.end)
    spec rest = found_without_mentions(show, text, characters, next.end)
    proof nothing_is_skipped(show, text, characters, at, next.end)
    piece = Piece {
      token: next.token,
      start: characters[at].start,
      end: characters[next.end - 1].end,
      width: next.picture_width else clusters.width_between(characters, at, next.end),
    }

    prove people is none
      or found_without_mentions(show, text, characters, at) == emotes_and_links([piece]) + rest
    spec after = emotes_and_links(found) + emotes_and_links([piece])
    width += piece.width
    append(edit found, piece)
    prove emotes_and_links(found) == after
    at = next.end
  }

  Line { text, pieces: found, width }
}

pub spec fn links_only_to(show: Show, found: [Piece]) -> Bool {
  every piece in found {
    if piece.token is :product(number) { show.has_product(number) }
  }
}

// Each token is the one that its piece of the text spells, and an emote is as wide as its picture.
pub spec fn are_as_typed(
  show: Show,
  people: read People?,
  text: Str,
  characters: [Cluster],
  found: [Piece],
) -> Bool {
  every piece in found {
    typed = typed_between(text, piece.start, piece.end)
    seen = typed_without_invisibles(text, characters, piece.start, piece.end)
    match piece.token {
      :product(number) => spells_link(seen, number)
        and is_whole_number(characters, seen, piece.start, piece.end)
        and has_no_part_of_decimal(characters, piece.start, piece.end)
      :emote(id) => spells_emote(show, seen, id, piece.width)
      :mention(name) =>
        spells_mention(typed, name) and has_letter_within(characters, piece.start, piece.end)
      :person(id) => spells_person(people, typed, id) and not divides_word(characters, piece.end)
      :text => true
      :ellipsis => false
    }
  }
}

pub spec fn end_at_edges(characters: [Cluster], found: [Piece]) -> Bool {
  every piece in found { is_edge(characters, piece.end) }
}

// Each piece that's drawn as the comment's own characters is exactly as wide as they are.
pub spec fn are_measured(characters: [Cluster], found: [Piece]) -> Bool {
  every piece in found {
    piece.token is :emote(_) | :ellipsis
      or piece.width == width_within(characters, piece.start, piece.end)
  }
}

// Text that follows text joins its piece.
inline fn append(edit found: List<Piece>, take piece: Piece) {
  if piece.token is :text and edit found.last() is some(last) and last.token is :text {
    last.end = piece.end
    last.width += piece.width
  } else {
    found.push(piece)
  }
}
