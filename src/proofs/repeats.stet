part of repeats

// `kept` divides `text` into copies of those of the line's first `count` characters that stay.
pub spec fn are_kept(
  line: Line,
  clusters: [Cluster],
  count: Int,
  text: Str,
  kept: [Cluster],
) -> Bool {
  positions = kept_positions(line, clusters, count)
  covers(kept, text, text.size) and kept.size == positions.size and every i, cluster in kept {
    clusters.get(positions[i]) is some(original) and is_copy(line.text, original, text, cluster)
  }
}

// More has been added to a text and its characters, and what was there is as it was.
spec fn extends(text: Str, kept: [Cluster], longer: Str, more: [Cluster]) -> Bool {
  text.bytes.is_prefix_of(longer.bytes)
    and kept.is_prefix_of(more)
    and every offset in 0..=text.size { width_up_to(more, offset) == width_up_to(kept, offset) }
}

proof fn only_its_piece_counts(line: Line, clusters: [Cluster], piece: Piece, at: Size) {
  require is_well_formed(line), line.pieces.has(piece)
  require at < clusters.size, piece.start <= clusters[at].start < piece.end
  claim is_dropped(line, clusters, at)
    == (may_be_cut(piece.token) and is_repeat(line.text, clusters, at))

  pieces_are_in_order(line.pieces)
}

// Shortening never joins two visible characters, or divides one. So the characters that it returns
// are just those that Unicode's rules find in the new text.
pub proof fn kept_are_clusters(
  tables: Tables,
  line: Line,
  clusters: [Cluster],
  text: Str,
  kept: [Cluster],
) {
  require are_clusters_of(tables, line.text, clusters)
  require are_kept(line, clusters, clusters.size, text, kept)
  claim are_clusters_of(tables, text, kept)

  positions = kept_positions(line, clusters, clusters.size)
  prove every i in 0..kept.size { is_cluster_of(tables, text, kept[i]) } by {
    break_is_kept(tables, line, clusters, text, kept, i + 1)
    copy_is_a_cluster(tables, line.text, clusters[positions[i]], text, kept[i])
  }
}

proof fn break_is_kept(
  tables: Tables,
  line: Line,
  clusters: [Cluster],
  text: Str,
  kept: [Cluster],
  i: Int,
) {
  require are_clusters_of(tables, line.text, clusters)
  require are_kept(line, clusters, clusters.size, text, kept), 0 <= i <= kept.size
  decreases i
  claim is_break(tables, text, start_of(kept, i))

  if 0 < i < kept.size {
    break_is_kept(tables, line, clusters, text, kept, i - 1)
    neighbor_is_the_same(line, clusters, clusters.size, i)
    at = kept_positions(line, clusters, clusters.size)[i]
    (left, right) = (kept[i - 1], kept[i])
    before = clusters[at - 1]
    prove bytes_between(line.text, before.start, before.end)
      == bytes_between(text, left.start, left.end)
    same_text_has_same_breaks(
      tables,
      line.text,
      before.start,
      text,
      left.start,
      right.end - left.start,
      left.end - left.start,
    )
  }
}

// Each character that stays follows the same character as it did before.
proof fn neighbor_is_the_same(line: Line, clusters: [Cluster], count: Int, i: Int) {
  spec positions = kept_positions(line, clusters, count)

  require 0 < i <= positions.size
  decreases count

  spec next = positions.get(i) else count
  claim next > 0
    and cluster_bytes(line.text, clusters, positions[i - 1])
      == cluster_bytes(line.text, clusters, next - 1)

  if i <= kept_positions(line, clusters, count - 1).size {
    neighbor_is_the_same(line, clusters, count - 1, i)
  }
}
