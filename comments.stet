// Turns raw livestream comments into typed pieces, and trims them to a display width.

// A panic would end the chat server.
must not panic

import ./src/break_rules { is_break, stay_together }
import ./src/char_tables { Tables }
import ./src/cleaning { clean }
import ./src/clusters { Cluster, are_clusters_of, split }
import ./src/code_points { chars_between, chars_of }
import ./src/people { People, Person, comparable, is_name, names_are_as_listed }
import ./src/pieces { Line, Piece, is_well_formed }
import ./src/repeat_rules { come_from, kept_text, looks_the_same, starts_long_run }
import ./src/repeats { Shortened, shorten }
import ./src/scanning {
  are_as_typed, are_measured, emotes_and_links, end_at_edges, found_without_mentions, links_only_to,
  scan,
}
import ./src/shows { Show }
import ./src/token_rules { typed_between }
import ./src/trimming { ellipsis, is_cut_safely, keeps_all_that_fits, trim }

part src/proofs/comments

pub data Comment {
  // The whole cleaned comment.
  full: Line,
  // The same if it fits. Otherwise its long repeats are shortened, and if it's still too wide, it's
  // cut and ends in an ellipsis. It's empty if not even the ellipsis fits.
  trimmed: Line,
  // The id of each listed person that the full line mentions, once, in order of first mention.
  to_notify: List<u64>,
}

// Cleans a comment, divides it into pieces, and trims it to `max_width` columns. It accepts any
// bytes and any width.
export fn tokenize(tables: Tables, show: Show, raw: [u8], max_width: Int) -> Comment {
  claim result == make_comment(tables, show, none, raw, max_width) and result.to_notify.is_empty()
  claim terminates

  make_comment(tables, show, none, raw, max_width)
}

// Does the same, but an @ mentions only a person in the list.
export fn tokenize_with_people(
  tables: Tables,
  show: Show,
  people: People,
  raw: [u8],
  max_width: Int,
) -> Comment {
  claim result == make_comment(tables, show, people, raw, max_width)
  claim terminates

  make_comment(tables, show, people, raw, max_width)
}

// These claims hold of both calls above.
fn make_comment(
  tables: Tables,
  show: Show,
  people: read People?,
  raw: [u8],
  max_width: Int,
) -> Comment {
  // The pieces are the cleaned comment, with nothing lost or repeated.
  claim result.full.text == clean(tables, raw) and is_well_formed(result.full)

  // A product number becomes a link only if it's in this show.
  claim links_only_to(show, result.full.pieces) and links_only_to(show, result.trimmed.pieces)

  // The claim on `split` says exactly what these characters and their widths are.
  spec full_clusters = split(tables, result.full.text)
  claim end_at_edges(full_clusters, result.full.pieces)

  // Each link, emote and mention is the one that was typed, and an emote is as wide as its picture.
  // A mention's name has a letter or digit. No link is part of a longer number or of a decimal, and
  // no listed name ends inside a Latin word. `come_from` and `is_cut_safely`, below, say that the
  // trimmed line has the very same tokens.
  claim are_as_typed(show, people, result.full.text, full_clusters, result.full.pieces)

  // Only a comment that's too wide and has a long run is shortened, and it loses only repeats.
  spec uncut = before_cut(tables, result.full, max_width)
  spec has_long_run = any at in 0..full_clusters.size {
    starts_long_run(result.full.text, full_clusters, at)
  }

  claim if result.full.width > max_width and has_long_run {
    uncut.line.text.bytes == kept_text(result.full, full_clusters, full_clusters.size)
      and come_from(result.full, full_clusters, uncut.line.text, uncut.line.pieces)
  } else {
    uncut.line == result.full and uncut.clusters == full_clusters
  }

  claim is_well_formed(uncut.line) and are_clusters_of(tables, uncut.line.text, uncut.clusters)

  // Text, mentions and links, whole or cut, are exactly as wide as their visible characters.
  claim are_measured(full_clusters, result.full.pieces)
    and are_measured(uncut.clusters, uncut.line.pieces)
  claim are_measured(uncut.clusters, result.trimmed.pieces)

  // The trimmed line fits, counting its ellipsis, and a comment that fits is left alone.
  claim is_well_formed(result.trimmed) and result.trimmed.width <= max(max_width, 0)
  claim if result.full.width <= max_width { result.trimmed == result.full }
  claim if uncut.line.width <= max_width { result.trimmed == uncut.line }

  // Part of a number or a name would be another product's, or somebody else's.
  claim every piece in result.trimmed.pieces {
    if piece.token is :emote(_) | :product(_) | :person(_) {
      any typed in result.full.pieces {
        looks_the_same(result.full.text, typed, result.trimmed.text, piece)
      }
    }
  }

  // Trimming never splits a visible character, an emote, a link or a listed person's mention.
  spec ellipsis_width = tables.traits('…').width
  claim if max_width < min(uncut.line.width, ellipsis_width) { result.trimmed.text.is_empty() }
  claim if ellipsis_width <= max_width < uncut.line.width {
    is_cut_safely(uncut.line, result.trimmed, uncut.clusters, ellipsis_width)
  }

  // Nor does it leave out more than it has to.
  claim if ellipsis_width <= max_width < uncut.line.width {
    keeps_all_that_fits(uncut.line, result.trimmed, uncut.clusters, max_width)
  }

  // Each piece, and so the cut, ends where Unicode's rules allow a break.
  claim every piece in result.full.pieces { is_break(tables, result.full.text, piece.end) }

  claim every piece in result.trimmed.pieces { is_break(tables, uncut.line.text, piece.start) }

  // No listed name captures an emote or a link.
  claim people is none
    or emotes_and_links(result.full.pieces)
      == found_without_mentions(show, result.full.text, full_clusters, 0)

  // Just the people who are mentioned are notified, whatever the width.
  claim result.to_notify == first_mentions(result.full.pieces)

  // No comment can hang the server.
  claim terminates

  text = clean(tables, raw)
  clusters = split(tables, text)
  full = scan(show, people, text, clusters)
  shortened = if full.width > max_width { shorten(full, clusters) } else { none }
  proof if shortened is some(short) {
    repeats.kept_are_clusters(tables, full, clusters, short.line.text, short.clusters)
  }

  trimmed = match shortened {
    some(short) => trim(short.line, short.clusters, max_width, tables.traits(ellipsis).width)
    none => trim(full, clusters, max_width, tables.traits(ellipsis).width)
  }

  spec source = before_cut(tables, full, max_width)
  proof cut_keeps_pieces(tables, source.line, source.clusters, trimmed)
  to_notify = if people is none { List<u64>() } else { mentioned_ids(full.pieces) }
  Comment { full, trimmed, to_notify }
}

// The line that's cut to fit. Only claims use this.
fn before_cut(tables: Tables, full: Line, max_width: Int) -> Shortened {
  spec full_clusters = split(tables, full.text)
  proved require is_well_formed(full),
    end_at_edges(full_clusters, full.pieces),
    are_measured(full_clusters, full.pieces)

  clusters = split(tables, full.text)
  if full.width > max_width and shorten(full, clusters) is some(short) { return short }
  Shortened { line: full, clusters }
}

fn mentioned_ids(all: [Piece]) -> List<u64> {
  claim result == first_mentions(all)

  var ids = Set<u64>()
  for i, piece in all {
    invariant ids.keys() == first_mentions(all[..i])

    if piece.token is :person(id) { ids.add(id) }
  }

  ids.into_list()
}
