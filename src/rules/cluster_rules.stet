// States what a text's visible characters are, and how wide.

import ../char_tables { Tables }
import ../clusters { Cluster, start_of }
import ./break_rules { is_break }
import ./code_points { chars_between, is_span }

// The clusters are the text's visible characters, each with its true width and base.
pub spec fn are_clusters_of(tables: Tables, text: Str, clusters: [Cluster]) -> Bool {
  covers(clusters, text, text.size)
    and every cluster in clusters { is_cluster_of(tables, text, cluster) }
}

pub spec fn is_cluster_of(tables: Tables, text: Str, cluster: Cluster) -> Bool {
  is_one_cluster(tables, text, cluster.start, cluster.end)
    and cluster.width == cluster_width(tables, text, cluster.start, cluster.end)
    and has_true_base(tables, text, cluster)
}

// Unicode's rules allow a break at both of these offsets, and nowhere between them.
pub spec fn is_one_cluster(tables: Tables, text: Str, start: Int, end: Int) -> Bool {
  is_break(tables, text, start)
    and is_break(tables, text, end)
    and every at in start + 1..end { not is_break(tables, text, at) }
}

// A sequence that the font knows takes two columns, and anything else is drawn as its parts.
pub spec fn cluster_width(tables: Tables, text: Str, start: Int, end: Int) -> Int {
  chars = chars_between(text, start, end)
  if is_span(text, start, end) and chars.size > 1 and tables.has_emoji(text[start..end]) {
    return 2
  }

  chars.sum(c => tables.traits(c).width)
}

// The base is the first code point that isn't a prepended mark, if there is one.
spec fn has_true_base(tables: Tables, text: Str, cluster: Cluster) -> Bool {
  chars = chars_between(text, cluster.start, cluster.end)
  base_of(tables, chars) == cluster.base
    and (tables.traits(cluster.base).is_letter or not cluster.is_letter)
    and cluster.is_bare == (chars == [cluster.base])
    and cluster.looks_bare == is_base_and_invisibles(tables, chars, cluster.base)
}

pub spec fn is_base_and_invisibles(tables: Tables, chars: [Char], base: Char) -> Bool {
  chars.first() == base and every c in chars[1..] {
    tables.traits(c).width == 0 and tables.traits(c).category is :extend | :joiner
  }
}

pub spec fn base_of(tables: Tables, chars: [Char]) -> Char? {
  chars.first_where(c => tables.traits(c).category is not :prepend) else chars.last()
}

// The clusters cover the whole text, and each bare one's base matches the text there. So tokens can
// be read from the bases.
pub spec fn cover_and_match(clusters: [Cluster], text: Str) -> Bool {
  covers(clusters, text, text.size) and every cluster in clusters {
    if cluster.is_bare {
      chars_between(text, cluster.start, cluster.end) == [cluster.base]
    }
  }
}

// The clusters follow one another with no gaps, from the start of the text to `end`.
pub spec fn covers(clusters: [Cluster], text: Str, end: Int) -> Bool {
  are_adjacent(clusters)
    and start_of(clusters, clusters.size) == end
    and every cluster in clusters { text.is_boundary(cluster.end) }
}

pub spec fn are_adjacent(clusters: [Cluster]) -> Bool {
  every i, cluster in clusters { cluster.start == start_of(clusters, i) }
}

// Some visible character ends at this byte offset.
pub spec fn is_edge(clusters: [Cluster], offset: Int) -> Bool {
  any cluster in clusters { cluster.end == offset }
}

// The width of the visible characters that end after one byte offset, and no later than another.
pub spec fn width_within(clusters: [Cluster], start: Int, end: Int) -> Int {
  width_up_to(clusters, end) - width_up_to(clusters, start)
}

pub spec fn width_up_to(clusters: [Cluster], offset: Int) -> Int {
  opaque

  clusters.sum(cluster => if cluster.end <= offset { cluster.width } else { 0 })
}

// How many visible characters end at or before a byte offset.
pub spec fn count_up_to(clusters: [Cluster], offset: Int) -> Int {
  opaque

  clusters.count(cluster => cluster.end <= offset)
}
