part of repeats

// `kept` divides `text` into copies of those of the line's first `count` characters that stay.
pub spec fn are_kept(
  line: Line,
  characters: [Cluster],
  count: Int,
  text: Str,
  kept: [Cluster],
) -> Bool {
  positions = kept_positions(line, characters, count)
  covers(kept, text, text.size) and kept.size == positions.size and every i, cluster in kept {
    characters.get(positions[i]) is some(original) and is_copy(line.text, original, text, cluster)
  }
}

// More has been added to a text and its characters, and what was there is as it was.
spec fn extends(text: Str, kept: [Cluster], longer: Str, more: [Cluster]) -> Bool {
  text.bytes.is_prefix_of(longer.bytes)
    and kept.is_prefix_of(more)
    and every offset in 0..=text.size { width_up_to(more, offset) == width_up_to(kept, offset) }
}

proof fn only_its_piece_counts(line: Line, characters: [Cluster], piece: Piece, at: Size) {
  require is_well_formed(line), line.pieces.has(piece)
  require at < characters.size, piece.start <= characters[at].start < piece.end
  claim is_dropped(line, characters, at)
    == (may_be_cut(piece.token) and is_repeat(line.text, characters, at))

  trimming.pieces_are_in_order(line.pieces)
}

// Shortening never joins two visible characters, or divides one. So the characters that it returns
// are just those that Unicode's rules find in the new text.
pub proof fn kept_are_characters(
  tables: Tables,
  line: Line,
  characters: [Cluster],
  text: Str,
  kept: [Cluster],
) {
  require are_characters_of(tables, line.text, characters)
  require are_kept(line, characters, characters.size, text, kept)
  claim are_characters_of(tables, text, kept)

  positions = kept_positions(line, characters, characters.size)
  prove every i in 0..kept.size { is_character_of(tables, text, kept[i]) } by {
    break_is_kept(tables, line, characters, text, kept, i + 1)
    clusters.copy_is_a_character(tables, line.text, characters[positions[i]], text, kept[i])
  }
}

proof fn break_is_kept(
  tables: Tables,
  line: Line,
  characters: [Cluster],
  text: Str,
  kept: [Cluster],
  i: Int,
) {
  require are_characters_of(tables, line.text, characters)
  require are_kept(line, characters, characters.size, text, kept), 0 <= i <= kept.size
  decreases i
  claim is_break(tables, text, start_of(kept, i))

  if 0 < i < kept.size {
    break_is_kept(tables, line, characters, text, kept, i - 1)
    neighbor_is_the_same(line, characters, characters.size, i)
    at = kept_positions(line, characters, characters.size)[i]
    (left, right) = (kept[i - 1], kept[i])
    before = characters[at - 1]
    prove bytes_between(line.text, before.start, before.end)
      == bytes_between(text, left.start, left.end)
    clusters.same_text_has_same_breaks(
      tables,
      line.text,
      before.start,
      text,
      left.start,
      right.end - left.start,
      left.end - left.start,
    )
  }
}

// Each character that stays follows the same character as it did before.
proof fn neighbor_is_the_same(line: Line, characters: [Cluster], count: Int, i: Int) {
  spec positions = kept_positions(line, characters, count)

  require 0 < i <= positions.size
  decreases count

  spec next = positions.get(i) else count
  claim next > 0
    and character_at(line.text, characters, positions[i - 1])
      == character_at(line.text, characters, next - 1)

  if i <= kept_positions(line, characters, count - 1).size {
    neighbor_is_the_same(line, characters, count - 1, i)
  }
}
