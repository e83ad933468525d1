// States what each stage of a call has to give. Only claims use it.

import ../char_tables { Tables }
import ../clusters { Cluster }
import ../people { People }
import ../pieces { ClusteredLine, Line, Piece }
import ../shows { Show }
import ./break_rules { is_break }
import ./cluster_rules { are_clusters_of }
import ./code_points { chars_between }
import ./piece_rules { are_measured, end_at_edges, is_well_formed }
import ./repeat_rules { come_from, kept_text, looks_the_same, starts_long_run }
import ./token_rules { are_as_typed, links_only_to }
import ./trim_rules { is_cut_safely, keeps_all_that_fits }

pub spec fn is_divided_as_typed(
  tables: Tables,
  show: Show,
  people: read People?,
  full: Line,
  clusters: [Cluster],
) -> Bool {
  // The pieces are the text, with nothing lost or repeated.
  is_well_formed(full)
    // Each ends where Unicode's rules allow a break.
    and end_at_edges(clusters, full.pieces)
    and (every piece in full.pieces { is_break(tables, full.text, piece.end) })
    // Text, mentions and links are exactly as wide as their visible characters.
    and are_measured(clusters, full.pieces)
    // A product number becomes a link only if it's in this show.
    and links_only_to(show, full.pieces)
    // Each link, emote and mention is the one that was typed, and an emote is as wide as its
    // picture. A mention's name has a letter or digit. No link is part of a longer number or of a
    // decimal, and no listed name ends inside a Latin word. `come_from` and `is_cut_safely`, below,
    // say that the trimmed line has the very same tokens.
    and are_as_typed(show, people, full.text, clusters, full.pieces)
}

pub spec fn drops_only_repeats(
  tables: Tables,
  full: Line,
  clusters: [Cluster],
  uncut: ClusteredLine,
  max_width: Int,
) -> Bool {
  has_long_run = any at in 0..clusters.size { starts_long_run(full.text, clusters, at) }

  // What's left is whole visible characters, and is exactly as wide as they are.
  is_well_formed(uncut.line)
    and are_clusters_of(tables, uncut.line.text, uncut.clusters)
    and are_measured(uncut.clusters, uncut.line.pieces)
    // Only a comment that's too wide and has a long run is shortened, and it loses only repeats.
    and if full.width > max_width and has_long_run {
      uncut.line.text.bytes == kept_text(full, clusters, clusters.size)
        and come_from(full, clusters, uncut.line.text, uncut.line.pieces)
    } else {
      uncut.line == full and uncut.clusters == clusters
    }
}

pub spec fn is_cut_to_fit(
  tables: Tables,
  uncut: ClusteredLine,
  trimmed: Line,
  max_width: Int,
) -> Bool {
  ellipsis_width = tables.traits('…').width

  // The trimmed line fits, counting its ellipsis, and is exactly as wide as its visible characters.
  is_well_formed(trimmed)
    and trimmed.width <= max(max_width, 0)
    and are_measured(uncut.clusters, trimmed.pieces)
    // Each piece, and so the cut, starts where Unicode's rules allow a break.
    and (every piece in trimmed.pieces { is_break(tables, uncut.line.text, piece.start) })
    and if uncut.line.width <= max_width {
      trimmed == uncut.line
    } else if max_width < ellipsis_width {
      trimmed.text.is_empty()
    } else {
      // The cut splits no visible character, emote, link or listed person's mention, and leaves out
      // no more than it has to.
      is_cut_safely(uncut.line, trimmed, uncut.clusters, ellipsis_width)
        and keeps_all_that_fits(uncut.line, trimmed, uncut.clusters, max_width)
    }
}

// Part of a number or a name would be another product's, or somebody else's.
pub spec fn shows_tokens_whole(show: Show, full: Line, trimmed: Line) -> Bool {
  links_only_to(show, trimmed.pieces) and every piece in trimmed.pieces {
    if piece.token is :emote(_) | :product(_) | :person(_) {
      any original in full.pieces { looks_the_same(full.text, original, trimmed.text, piece) }
    }
  }
}

// The people whom the pieces mention, once each, in order of first mention.
pub spec fn first_mentions(all: [Piece]) -> [u64] {
  claim every id: u64 {
    result.count_of(id) == if mentions(all, id) { 1 } else { 0 }
  }

  last = all.last() else return []
  before = all[..all.size - 1]
  if last.token is :person(id) and not mentions(before, id) {
    first_mentions(before) + [id]
  } else {
    first_mentions(before)
  }
}

pub spec fn mentions(all: [Piece], id: u64) -> Bool {
  any piece in all { piece.token == :person(id) }
}

// How many code points the trimmed line shows of the text that it was cut from.
pub spec fn shown_count(text: Str, trimmed: Line) -> Int {
  last = trimmed.pieces.last() else return 0
  chars_between(text, 0, if last.token is :ellipsis { last.start } else { last.end }).size
}

// `chars[start..end]` is pictographs with a joiner between each and the next. Each may have a skin
// tone, a variation selector, accents or tags, so this covers flags such as Scotland's too.
pub spec fn is_joined_emoji(tables: Tables, chars: [Char], start: Int, end: Int) -> Bool {
  0 <= start < end <= chars.size
    and tables.traits(chars[start]).category is :pictograph
    and every i in start + 1..end {
      if tables.traits(chars[i - 1]).category is :joiner {
        tables.traits(chars[i]).category is :pictograph
      } else {
        tables.traits(chars[i]).category is :extend | :accent | :joiner
      }
    }
}
