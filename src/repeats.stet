// Shortens the long runs of one visible character that come from holding a key down.

import ./char_tables { Tables }
import ./clusters {
  Cluster, clusters_are_in_order, copy_is_a_cluster, count_of_first, is_copy, max_width_per_byte,
  offsets_rise, same_text_has_same_breaks, start_of, width_of_one, widths_after_adding,
}
import ./pieces { ClusteredLine, Line, Piece, pieces_are_in_order }
import ./rules/break_rules { is_break }
import ./rules/cluster_rules {
  are_clusters_of, cover_and_match, covers, is_cluster_of, is_edge, width_up_to, width_within,
}
import ./rules/code_points { bytes_between, is_span, same_chars_are_same_text }
import ./rules/piece_rules { are_measured, end_at_edges, end_of, is_well_formed, tile, total_width }
import ./rules/repeat_rules {
  cluster_bytes, come_from, is_dropped, is_repeat, kept_positions, kept_text, starts_long_run,
}
import ./trimming { may_be_cut }

part proofs/repeats

// A shorter run stays, since prices have them.
const long_run_size = 10
const kept_run_size = 3

// Drops all but the first few characters of each long run, or returns none if the line has no such
// run. What trimming can't cut stays whole here too, or a link to 10000000000 would read "#1000".
// For the same reason the pieces keep their tokens, and the new text is never scanned.
pub fn shorten(line: Line, clusters: [Cluster]) -> ClusteredLine? {
  proved require is_well_formed(line), cover_and_match(clusters, line.text)
  proved require end_at_edges(clusters, line.pieces), are_measured(clusters, line.pieces)
  claim (result is none)
    == every at in 0..clusters.size { not starts_long_run(line.text, clusters, at) }
  claim if result is some(short) {
    short.line.text.bytes == kept_text(line, clusters, clusters.size)
      and come_from(line, clusters, short.line.text, short.line.pieces)
      and are_kept(line, clusters, clusters.size, short.line.text, short.clusters)
      and is_well_formed(short.line)
      and end_at_edges(short.clusters, short.line.pieces)
      and are_measured(short.clusters, short.line.pieces)
  }

  if not has_long_run(line.text, clusters) { return none }

  var text = "", kept = List<Cluster>(), found = List<Piece>(), line_width: Size = 0, at: Size = 0
  for i, piece in line.pieces {
    invariant at <= clusters.size and start_of(clusters, at) == end_of(line.pieces, i)
    invariant text.bytes == kept_text(line, clusters, at)
    invariant are_kept(line, clusters, at, text, kept)
    invariant come_from(line, clusters, text, found)
    invariant tile(found, text.size) and line_width == total_width(found)
    invariant line_width <= total_width(line.pieces[..i])
    invariant every done in found { done.end <= text.size }
    invariant end_at_edges(kept, found) and are_measured(kept, found)

    start = text.size
    proof count_of_first(clusters, at)
    width = add_kept(line, clusters, piece, edit at, edit text, edit kept)
    proof count_of_first(clusters, at)
    if start < text.size {
      found.push(Piece { token: piece.token, start, end: text.size, width })
      line_width += width
    }
  }

  proof offsets_rise(clusters, at, clusters.size)
  ClusteredLine { line: Line { text, pieces: found, width: line_width }, clusters: kept }
}

// Adds what stays of a piece to `text` and `kept`, and returns its width. `at` moves from the
// piece's first character to the next piece's.
fn add_kept(
  line: Line,
  clusters: [Cluster],
  piece: Piece,
  edit at: Size,
  edit text: Text,
  edit kept: List<Cluster>,
) -> Size {
  proved require is_well_formed(line), cover_and_match(clusters, line.text), line.pieces.has(piece)
  proved require at <= clusters.size, start_of(clusters, at) == piece.start
  proved require is_edge(clusters, piece.end), are_measured(clusters, line.pieces)
  proved require text.bytes == kept_text(line, clusters, at),
    are_kept(line, clusters, at, text, kept)
  claim at <= clusters.size and start_of(clusters, at) == piece.end
  claim text.bytes == kept_text(line, clusters, at) and are_kept(line, clusters, at, text, kept)
  claim extends(old text, old kept, text, kept)
  claim result <= piece.width
  claim piece.token is :emote(_) | :ellipsis
    or result == width_within(kept, old text.size, text.size)
  claim may_be_cut(piece.token)
    or (result == piece.width
      and text.bytes == (old text).bytes + bytes_between(line.text, piece.start, piece.end))

  var width: Int = piece.width
  while at < clusters.size and clusters[at].end <= piece.end {
    spec done = start_of(clusters, at)

    invariant at <= clusters.size and piece.start <= done <= piece.end
    invariant text.bytes == kept_text(line, clusters, at)
    invariant are_kept(line, clusters, at, text, kept)
    invariant extends(old text, old kept, text, kept)
    invariant -max_width_per_byte * done <= width <= piece.width
    invariant width_within(kept, old text.size, text.size) >= 0
    invariant piece.token is :emote(_) | :ellipsis
      or width
        == width_within(kept, old text.size, text.size) + width_within(clusters, done, piece.end)
    invariant may_be_cut(piece.token)
      or (width == piece.width
        and text.bytes == (old text).bytes + bytes_between(line.text, piece.start, done))

    cluster = clusters[at]
    proof width_of_one(clusters, at)
    proof only_its_piece_counts(line, clusters, piece, at)
    if may_be_cut(piece.token) and is_extra(line.text, clusters, at) {
      width -= cluster.width
    } else {
      add_copy(line.text, cluster, edit text, edit kept)
    }

    at += 1
  }

  proof clusters_are_in_order(clusters)
  width
}

fn add_copy(original: Str, cluster: Cluster, edit text: Text, edit kept: List<Cluster>) {
  proved require is_span(original, cluster.start, cluster.end), covers(kept, text, text.size)
  claim text.bytes == (old text).bytes + bytes_between(original, cluster.start, cluster.end)
  claim kept.size == old kept.size + 1 and is_copy(original, cluster, text, kept[kept.size - 1])
  claim covers(kept, text, text.size) and extends(old text, old kept, text, kept)
  claim width_within(kept, old text.size, text.size) == cluster.width

  start = text.size
  text.add(original[cluster.start..cluster.end])
  moved = Cluster { ..cluster, start, end: text.size }
  proof widths_after_adding(kept, moved)
  kept.push(moved)
}

// Every comment that's too wide pays for this. A long run has at least seven extra characters in a
// row, so it's enough to try every seventh.
fn has_long_run(text: Str, clusters: [Cluster]) -> Bool {
  proved require cover_and_match(clusters, text)
  claim result == any first in 0..clusters.size { starts_long_run(text, clusters, first) }

  for at in long_run_size - 1..clusters.size by long_run_size - kept_run_size {
    invariant every first in 0..at - 9 { not starts_long_run(text, clusters, first) }

    if is_extra(text, clusters, at) { return true }
  }

  false
}

// Whether a character is in a long run, and comes after its first few. It looks at no more of the
// run than it has to, so that a huge one doesn't take quadratic time.
fn is_extra(text: Str, clusters: [Cluster], at: Size) -> Bool {
  proved require cover_and_match(clusters, text), at < clusters.size
  claim result == is_repeat(text, clusters, at)

  var first = at, end = at + 1
  while end - first < long_run_size {
    spec repeated = cluster_bytes(text, clusters, at)

    invariant every i in first..end { cluster_bytes(text, clusters, i) == repeated }

    // It only looks ahead once it has found where the run starts.
    invariant end == at + 1 or first == 0 or cluster_bytes(text, clusters, first - 1) != repeated

    if first > 0 and are_same(text, clusters, first - 1, at) {
      first -= 1
    } else if end < clusters.size and are_same(text, clusters, end, at) {
      end += 1
    } else {
      return false
    }
  }

  prove starts_long_run(text, clusters, first)
  at - first >= kept_run_size
}

// Whether the characters at two positions have the same code points.
inline fn are_same(text: Str, clusters: [Cluster], a: Size, b: Size) -> Bool {
  proved require cover_and_match(clusters, text), a < clusters.size, b < clusters.size
  claim result == (cluster_bytes(text, clusters, a) == cluster_bytes(text, clusters, b))

  (one, other) = (clusters[a], clusters[b])
  proof same_chars_are_same_text(text[one.start..one.end], text[other.start..other.end])
  if one.is_bare and other.is_bare { return one.base == other.base }
  text.bytes[one.start..one.end] == text.bytes[other.start..other.end]
}
