// States what shortening keeps of a line. Only claims use it, and it shares nothing with
// repeats.stet, so that one slip can't change both.

import ../clusters { Cluster }
import ../pieces { Line, Piece }
import ./cluster_rules { count_up_to }
import ./code_points { bytes_between }

pub spec fn cluster_bytes(text: Str, clusters: [Cluster], at: Int) -> [u8] {
  cluster = clusters.get(at) else return []
  bytes_between(text, cluster.start, cluster.end)
}

// The ten visible characters from this position on are all the same.
pub spec fn starts_long_run(text: Str, clusters: [Cluster], first: Int) -> Bool {
  0 <= first <= clusters.size - 10 and every at in first..first + 10 {
    cluster_bytes(text, clusters, at) == cluster_bytes(text, clusters, first)
  }
}

// It's in a run of ten or more, and isn't one of the first three.
pub spec fn is_repeat(text: Str, clusters: [Cluster], at: Int) -> Bool {
  any first in 0..clusters.size {
    starts_long_run(text, clusters, first) and first + 3 <= at < first + 10
  }
}

// A repeat is dropped unless it's in an emote, a link or a listed person's mention.
pub spec fn is_dropped(line: Line, clusters: [Cluster], at: Int) -> Bool {
  opaque

  cluster = clusters.get(at) else return false
  is_repeat(line.text, clusters, at) and every piece in line.pieces {
    if piece.start <= cluster.start < piece.end { piece.token is :text | :mention(_) }
  }
}

// Which of the first `count` characters stay.
pub spec fn kept_positions(line: Line, clusters: [Cluster], count: Int) -> [Int] {
  // Nothing is added or reordered, and only a repeat is left out.
  claim every i, at in result { 0 <= at < count and (i == 0 or result[i - 1] < at) }
  claim every at in 0..count { result.has(at) or is_repeat(line.text, clusters, at) }

  if count <= 0 { return [] }

  before = kept_positions(line, clusters, count - 1)
  if is_dropped(line, clusters, count - 1) { before } else { before + [count - 1] }
}

// The text of those that stay.
pub spec fn kept_text(line: Line, clusters: [Cluster], count: Int) -> [u8] {
  kept_positions(line, clusters, count).flat_map(at => cluster_bytes(line.text, clusters, at))
}

// Each piece of the shortened text is what's left of one of the line's, and has its token. An
// emote, a link or a listed person's mention also has the same text and width.
pub spec fn come_from(line: Line, clusters: [Cluster], text: Str, found: [Piece]) -> Bool {
  every piece in found {
    any original in line.pieces {
      piece.token == original.token
        and piece.start == kept_text(line, clusters, count_up_to(clusters, original.start)).size
        and piece.end == kept_text(line, clusters, count_up_to(clusters, original.end)).size
        and (piece.token is :text | :mention(_) or looks_the_same(line.text, original, text, piece))
    }
  }
}

pub spec fn looks_the_same(text: Str, piece: Piece, other_text: Str, other: Piece) -> Bool {
  piece.token == other.token
    and piece.width == other.width
    and bytes_between(text, piece.start, piece.end)
      == bytes_between(other_text, other.start, other.end)
}
