// Turns raw livestream comments into typed pieces, and trims them to a display width.

// A panic would end the chat server.
must not panic

import ./src/char_tables { Tables }
import ./src/cleaning { clean }
import ./src/clusters { Cluster, split }
import ./src/people { People, Person, names_are_as_listed }
import ./src/pieces { ClusteredLine, Line, Piece, pieces_are_in_order }
import ./src/repeats { kept_are_clusters, shorten }
import ./src/rules/break_rules { ends_with_emoji, flag_letters_at_end, is_break, stay_together }
import ./src/rules/cluster_rules { are_clusters_of }
import ./src/rules/code_points { chars_between, chars_of, text_is_its_two_sides }
import ./src/rules/comment_rules {
  drops_only_repeats, first_mentions, is_cut_to_fit, is_divided_as_typed, is_joined_emoji, mentions,
  shown_count, shows_tokens_whole,
}
import ./src/rules/name_rules { comparable, is_name }
import ./src/rules/piece_rules { are_measured, end_at_edges, is_well_formed }
import ./src/rules/repeat_rules { looks_the_same }
import ./src/rules/token_rules { emotes_and_links, typed_between }
import ./src/rules/trim_rules { is_cut_safely }
import ./src/scanning { found_without_mentions, scan }
import ./src/shows { Show }
import ./src/trimming { ellipsis, trim }

part src/proofs/comments

pub data Comment {
  // The whole cleaned comment.
  full: Line,
  // The same if it fits. Otherwise its long repeats are shortened, and if it's still too wide, it's
  // cut and ends in an ellipsis. It's empty if not even the ellipsis fits.
  trimmed: Line,
  // The id of each listed person that the full line mentions, once, in order of first mention.
  to_notify: List<u64>,
}

// Cleans a comment, divides it into pieces, and trims it to `max_width` columns. It accepts any
// bytes and any width.
export fn tokenize(tables: Tables, show: Show, raw: [u8], max_width: Int) -> Comment {
  claim result == make_comment(tables, show, none, raw, max_width) and result.to_notify.is_empty()
  claim terminates

  make_comment(tables, show, none, raw, max_width)
}

// Does the same, but an @ mentions only a person in the list.
export fn tokenize_with_people(
  tables: Tables,
  show: Show,
  people: People,
  raw: [u8],
  max_width: Int,
) -> Comment {
  claim result == make_comment(tables, show, people, raw, max_width)
  claim terminates

  make_comment(tables, show, people, raw, max_width)
}

// These claims hold of both calls above. They follow the order of the work, and are spelled out in
// src/rules/comment_rules.stet. src/proofs/comments.stet derives more from them.
fn make_comment(
  tables: Tables,
  show: Show,
  people: read People?,
  raw: [u8],
  max_width: Int,
) -> Comment {
  // The claim on `split` says exactly what these clusters and their widths are.
  spec clusters = split(tables, result.full.text)
  spec uncut = before_cut(tables, result.full, max_width)

  // The full line is the cleaned comment, and no listed name captures an emote or a link in it.
  claim result.full.text == clean(tables, raw)
  claim is_divided_as_typed(tables, show, people, result.full, clusters)
  claim people is none
    or emotes_and_links(result.full.pieces)
      == found_without_mentions(show, result.full.text, clusters, 0)

  // A comment that fits is left alone. Any other is shortened, and then cut.
  claim if result.full.width <= max_width { result.trimmed == result.full }
  claim drops_only_repeats(tables, result.full, clusters, uncut, max_width)
  claim is_cut_to_fit(tables, uncut, result.trimmed, max_width)
  claim shows_tokens_whole(show, result.full, result.trimmed)

  // Just the people who are mentioned are notified, whatever the width.
  claim result.to_notify == first_mentions(result.full.pieces)

  // No comment can hang the server.
  claim terminates

  full = full_line(tables, show, people, raw)
  trimmed = trimmed_line(tables, full, max_width)
  proof if people is none { nobody_is_mentioned(full.line.pieces) }
  to_notify = if people is none { List<u64>() } else { mentioned_ids(full.line.pieces) }
  Comment { full: full.line, trimmed, to_notify }
}

fn full_line(tables: Tables, show: Show, people: read People?, raw: [u8]) -> ClusteredLine {
  text = clean(tables, raw)
  clusters = split(tables, text)
  ClusteredLine { line: scan(show, people, text, clusters), clusters }
}

fn trimmed_line(tables: Tables, full: ClusteredLine, max_width: Int) -> Line {
  proved require is_well_formed(full.line), are_clusters_of(tables, full.line.text, full.clusters)
  proved require end_at_edges(full.clusters, full.line.pieces)
  proved require are_measured(full.clusters, full.line.pieces)

  shortened = if full.line.width > max_width { shorten(full.line, full.clusters) } else { none }
  proof if shortened is some(short) {
    kept_are_clusters(tables, full.line, full.clusters, short.line.text, short.clusters)
  }

  uncut = shortened else full
  trimmed = trim(uncut.line, uncut.clusters, max_width, tables.traits(ellipsis).width)
  proof cut_keeps_pieces(tables, uncut.line, uncut.clusters, trimmed)
  trimmed
}

fn mentioned_ids(all: [Piece]) -> List<u64> {
  claim result == first_mentions(all)

  var ids = Set<u64>()
  for i, piece in all {
    invariant ids.keys() == first_mentions(all[..i])

    if piece.token is :person(id) { ids.add(id) }
  }

  ids.into_list()
}
