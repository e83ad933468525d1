part of clusters

// What each state means, in the words of Unicode's rules.
spec fn state_after(tables: Tables, chars: [Char]) -> State {
  last = chars.last() else return :other
  if ends_with_linked_consonant(tables, chars) { return :linked_consonant }
  if ends_with_consonant(tables, chars) { return :consonant }
  if ends_with_emoji(tables, chars) { return :emoji }
  if flag_letters_at_end(tables, chars) % 2 == 1 { return :half_flag }

  match tables.traits(last).category {
    :joiner if ends_with_emoji(tables, chars[..chars.size - 1]) => :emoji_and_joiner
    :prepend => :prepended
    :hangul_l => :hangul_lead
    :hangul_v | :hangul_lv => :hangul_vowel
    :hangul_t | :hangul_lvt => :hangul_trail
    else => :other
  }
}

proof fn endings_are_distinct(tables: Tables, chars: [Char]) {
  claim if ends_with_linked_consonant(tables, chars) { ends_with_consonant(tables, chars) }
  claim not (ends_with_consonant(tables, chars) and ends_with_emoji(tables, chars))
}

proof fn joins_follows_the_rules(tables: Tables, before: [Char], c: Char) {
  claim stay_together(tables, before, c)
    == (not before.is_empty() and joins(state_after(tables, before), tables.traits(c).category))

  endings_are_distinct(tables, before)
}

// After a break, what came before it makes no difference, so each cluster can start afresh.
proof fn next_state_follows_the_rules(tables: Tables, before: [Char], c: Char) {
  spec category = tables.traits(c).category
  spec after = state_after(tables, before + [c])

  claim next_state(state_after(tables, before), c, category) == after
  claim stay_together(tables, before, c) or next_state(:prepended, c, category) == after

  endings_are_distinct(tables, before)
}

pub proof fn width_of_one(clusters: [Cluster], at: Int) {
  require 0 <= at < clusters.size, are_adjacent(clusters)
  claim width_within(clusters, clusters[at].start, clusters[at].end) == clusters[at].width

  width_of_first(clusters, at)
  width_of_first(clusters, at + 1)
}

proof fn width_of_first(clusters: [Cluster], count: Int) {
  require 0 <= count <= clusters.size, are_adjacent(clusters)

  spec offset = start_of(clusters, count)
  claim width_up_to(clusters, offset) == clusters[..count].sum(cluster => cluster.width)

  prove every cluster in clusters[count..] { cluster.end > offset }
  prove clusters == clusters[..count] + clusters[count..]
}

pub proof fn clusters_are_in_order(clusters: [Cluster]) {
  require are_adjacent(clusters)
  claim every j in 0..clusters.size {
    every i in 0..j { clusters[i].end <= clusters[j].start }
  }
}

pub proof fn count_of_first(clusters: [Cluster], count: Int) {
  require 0 <= count <= clusters.size, are_adjacent(clusters)

  spec offset = start_of(clusters, count)
  claim count_up_to(clusters, offset) == count

  prove every cluster in clusters[..count] { cluster.end <= offset }
  prove every cluster in clusters[count..] { cluster.end > offset }
  prove clusters == clusters[..count] + clusters[count..]
}

pub proof fn widths_after_adding(clusters: [Cluster], next: Cluster) {
  require are_adjacent(clusters), next.start == start_of(clusters, clusters.size)
  claim every offset in 0..=next.start {
    width_up_to(clusters + [next], offset) == width_up_to(clusters, offset)
  }

  claim width_within(clusters + [next], next.start, next.end) == next.width
}

// They're the same visible character, in two texts.
pub spec fn is_copy(text: Str, cluster: Cluster, other_text: Str, other: Cluster) -> Bool {
  other.end <= other_text.size
    and bytes_between(text, cluster.start, cluster.end)
      == bytes_between(other_text, other.start, other.end)
    and (cluster.width, cluster.base, cluster.is_bare, cluster.looks_bare, cluster.is_letter)
      == (other.width, other.base, other.is_bare, other.looks_bare, other.is_letter)
}

// What comes before a break makes no difference to the breaks after it.
pub proof fn same_text_has_same_breaks(
  tables: Tables,
  text: Str,
  start: Int,
  other: Str,
  other_start: Int,
  size: Int,
  offset: Int,
) {
  require is_span(text, start, start + size), is_span(other, other_start, other_start + size)
  require bytes_between(text, start, start + size)
    == bytes_between(other, other_start, other_start + size)
  require is_break(tables, text, start), is_break(tables, other, other_start), 0 < offset < size
  claim is_break(tables, text, start + offset) == is_break(tables, other, other_start + offset)

  break_is_local(tables, text, start, start + size, offset)
  break_is_local(tables, other, other_start, other_start + size, offset)
}

proof fn break_is_local(tables: Tables, text: Str, start: Int, end: Int, offset: Int) {
  require is_span(text, start, end), is_break(tables, text, start), 0 < offset < end - start

  spec at = start + offset
  spec part = text[start..end]
  claim is_break(tables, text, at) == is_break(tables, part, offset)

  if text.is_boundary(at) {
    prove chars_between(text, start, at).size > 0 and chars_between(text, at, end).size > 0
    spans_join(text, at, end, text.size)
    state_starts_afresh(tables, chars_between(text, 0, start), chars_between(text, start, at))
    next = chars_between(text, at, end)[0]
    joins_follows_the_rules(tables, chars_between(text, 0, at), next)
    joins_follows_the_rules(tables, chars_between(text, start, at), next)
  }
}

proof fn state_starts_afresh(tables: Tables, before: [Char], chars: [Char]) {
  require chars.size > 0, not stay_together(tables, before, chars[0])
  claim state_after(tables, before + chars) == state_after(tables, chars)

  (most, last) = (chars[..chars.size - 1], chars[chars.size - 1])
  next_state_follows_the_rules(tables, before + most, last)
  next_state_follows_the_rules(tables, most, last)
  if chars.size > 1 { state_starts_afresh(tables, before, most) }
}

// A copy of a visible character is one too, if it's between two breaks.
pub proof fn copy_is_a_cluster(
  tables: Tables,
  text: Str,
  cluster: Cluster,
  other_text: Str,
  other: Cluster,
) {
  require is_cluster_of(tables, text, cluster), is_copy(text, cluster, other_text, other)
  require is_break(tables, other_text, other.start), is_break(tables, other_text, other.end)
  claim is_cluster_of(tables, other_text, other)

  prove every at in other.start + 1..other.end { not is_break(tables, other_text, at) } by {
    same_text_has_same_breaks(
      tables,
      text,
      cluster.start,
      other_text,
      other.start,
      other.end - other.start,
      at - other.start,
    )
  }
}

pub proof fn offsets_rise(clusters: [Cluster], first: Size, end: Size) {
  require first <= end <= clusters.size, are_adjacent(clusters)
  claim first == end or start_of(clusters, first) < start_of(clusters, end)
}
