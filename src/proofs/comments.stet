part of comments

// These say what a viewer must never see, without relying on how break_rules.stet words the rules.

// In a row of flags, trimming shows both letters of each flag or neither.
pub proof fn no_flag_is_split(
  tables: Tables,
  show: Show,
  people: read People?,
  raw: [u8],
  max_width: Int,
  start: Size,
  end: Size,
) {
  spec comment = make_comment(tables, show, people, raw, max_width)
  spec text = before_cut(tables, comment.full, max_width).line.text
  spec chars = chars_of(text)
  spec shown = shown_count(text, comment.trimmed)

  require start <= shown < end <= chars.size
  require every c in chars[start..end] { tables.traits(c).category is :regional_indicator }
  require start == 0 or tables.traits(chars[start - 1]).category is not :regional_indicator

  claim (shown - start) % 2 == 0

  cut_follows_the_rules(tables, show, people, raw, max_width)
  flag_letters_are_counted(tables, chars, start, shown)
}

// Trimming shows all of a joined emoji or none of it.
pub proof fn no_joined_emoji_is_split(
  tables: Tables,
  show: Show,
  people: read People?,
  raw: [u8],
  max_width: Int,
  start: Size,
  end: Size,
) {
  spec comment = make_comment(tables, show, people, raw, max_width)
  spec text = before_cut(tables, comment.full, max_width).line.text
  spec chars = chars_of(text)
  spec shown = shown_count(text, comment.trimmed)

  require is_joined_emoji(tables, chars, start, end)

  claim not start < shown < end

  cut_follows_the_rules(tables, show, people, raw, max_width)
  if start < shown < end { emoji_goes_on(tables, chars, start, end, shown) }
}

// Shortening keeps or drops whole visible characters, and none ends inside a flag or a joined
// emoji.
pub proof fn no_cluster_ends_inside_an_emoji(
  tables: Tables,
  text: Str,
  at: Size,
  start: Size,
  end: Size,
) {
  spec clusters = split(tables, text)

  require at < clusters.size

  spec chars = chars_of(text)
  spec edge = chars_between(text, 0, clusters[at].end).size

  require start < edge < end <= chars.size

  claim not is_joined_emoji(tables, chars, start, end)
  claim if (every c in chars[start..end] { tables.traits(c).category is :regional_indicator })
      and (start == 0 or tables.traits(chars[start - 1]).category is not :regional_indicator) {
    (edge - start) % 2 == 0
  } by {
    flag_letters_are_counted(tables, chars, start, edge)
  }

  text_is_its_two_sides(text, clusters[at].end)
  if is_joined_emoji(tables, chars, start, end) { emoji_goes_on(tables, chars, start, end, edge) }
}

// A person is mentioned or notified only if one of the names that the host listed for them was
// typed just after an @.
pub proof fn nobody_is_mentioned_unless_named(
  tables: Tables,
  show: Show,
  listed: [Person],
  raw: [u8],
  max_width: Int,
  id: u64,
) {
  spec comment = tokenize_with_people(tables, show, People.new(tables, listed), raw, max_width)

  require comment.to_notify.has(id)
    or mentions(comment.full.pieces, id)
    or mentions(comment.trimmed.pieces, id)

  claim mentions(comment.full.pieces, id)
  claim every piece in comment.full.pieces {
    if piece.token == :person(id) {
      typed = typed_between(comment.full.text, piece.start, piece.end)
      typed.first() == Int('@') and any person in listed {
        person.id == id and is_name(clean(tables, person.name), comparable(typed[1..]))
      }
    }
  } by {
    names_are_as_listed(
      tables,
      listed,
      id,
      typed_between(comment.full.text, piece.start, piece.end),
    )
  }
}

// Whichever names are listed, a comment's full line has the same text, emotes and product links.
pub proof fn no_list_changes_an_emote_or_a_link(
  tables: Tables,
  show: Show,
  people: People,
  others: People,
  raw: [u8],
  max_width: Int,
) {
  spec line = tokenize_with_people(tables, show, people, raw, max_width).full
  spec other = tokenize_with_people(tables, show, others, raw, max_width).full

  claim line.text == other.text and emotes_and_links(line.pieces) == emotes_and_links(other.pieces)
}

// The line that's cut to fit, whether it was shortened or not. Only claims use this. It isn't a
// `spec fn`, since it runs the code.
fn before_cut(tables: Tables, full: Line, max_width: Int) -> ClusteredLine {
  proved require is_well_formed(full),
    end_at_edges(split(tables, full.text), full.pieces),
    are_measured(split(tables, full.text), full.pieces)

  clusters = split(tables, full.text)
  if full.width > max_width and shorten(full, clusters) is some(short) { return short }
  ClusteredLine { line: full, clusters }
}

proof fn nobody_is_mentioned(all: [Piece]) {
  require every piece in all { piece.token is not :person(_) }
  claim first_mentions(all).is_empty()
}

proof fn cut_keeps_pieces(tables: Tables, line: Line, clusters: [Cluster], trimmed: Line) {
  require is_well_formed(line), is_well_formed(trimmed)
  require are_clusters_of(tables, line.text, clusters), end_at_edges(clusters, line.pieces)
  require trimmed == line
    or trimmed.text.is_empty()
    or is_cut_safely(line, trimmed, clusters, tables.traits('…').width)
  claim every piece in trimmed.pieces { is_break(tables, line.text, piece.start) }
  claim every piece in trimmed.pieces {
    if piece.token is :emote(_) | :product(_) | :person(_) {
      line.pieces.has(piece) and looks_the_same(line.text, piece, trimmed.text, piece)
    }
  }

  pieces_are_in_order(trimmed.pieces)
}

proof fn cut_follows_the_rules(
  tables: Tables,
  show: Show,
  people: read People?,
  raw: [u8],
  max_width: Int,
) {
  spec comment = make_comment(tables, show, people, raw, max_width)
  spec text = before_cut(tables, comment.full, max_width).line.text
  spec chars = chars_of(text)
  spec shown = shown_count(text, comment.trimmed)

  claim if shown < chars.size { not stay_together(tables, chars[..shown], chars[shown]) }

  if comment.trimmed.pieces.last() is some(last) {
    cut = if last.token is :ellipsis { last.start } else { last.end }
    text_is_its_two_sides(text, cut)
  }
}

proof fn flag_letters_are_counted(tables: Tables, chars: [Char], start: Int, end: Int) {
  require 0 <= start <= end <= chars.size
  require every c in chars[start..end] { tables.traits(c).category is :regional_indicator }
  require start == 0 or tables.traits(chars[start - 1]).category is not :regional_indicator
  claim flag_letters_at_end(tables, chars[..end]) == end - start

  if start < end { flag_letters_are_counted(tables, chars, start, end - 1) }
}

proof fn emoji_goes_on(tables: Tables, chars: [Char], start: Int, end: Int, at: Int) {
  require is_joined_emoji(tables, chars, start, end), start < at < end

  spec is_after_joiner = tables.traits(chars[at - 1]).category is :joiner
  claim ends_with_emoji(tables, chars[..if is_after_joiner { at - 1 } else { at }])

  if start + 1 < at { emoji_goes_on(tables, chars, start, end, at - 1) }
}
