// Groups code points into visible characters, which Unicode calls grapheme clusters (UAX #29), and
// measures them. Throughout the code, a visible character is a `cluster` and a code point is a
// `char`.

import ./char_tables { Category, Tables }
import ./rules/break_rules {
  ends_with_consonant, ends_with_emoji, ends_with_linked_consonant, flag_letters_at_end, is_break,
  stay_together,
}
import ./rules/cluster_rules {
  are_adjacent, are_clusters_of, base_of, cluster_width, count_up_to, covers,
  is_base_and_invisibles, is_cluster_of, is_one_cluster, width_up_to, width_within,
}
import ./rules/code_points { bytes_between, chars_between, first_char_of_rest, is_span, spans_join }

part proofs/clusters

// The columns that an emoji sequence from the tables takes.
export const emoji_width = 2

// These bounds follow from the types, and show that sums of widths can't overflow.
const max_text_size = 1 << 48
pub const max_width_per_byte = 255

// One visible character, as a range of bytes in a cleaned comment.
pub data Cluster {
  start: Size,
  end: Size,
  width: Size,
  // The code point that the others are attached to.
  base: Char,
  // Whether the base is all there is.
  is_bare: Bool,
  // Whether it's all there is apart from any invisibles after it.
  looks_bare: Bool,
  is_letter: Bool,
} where start < end <= max_text_size and width <= max_width_per_byte * (end - start)

// The text has to be clean, since this leaves out Unicode's rules for controls and line breaks.
pub fn split(tables: Tables, text: Str) -> List<Cluster> {
  claim are_clusters_of(tables, text, result)

  var clusters = List<Cluster>(), at: Size = 0
  clusters.reserve(text.char_count())
  while at < text.size {
    cluster = cluster_at(tables, text, at)
    clusters.push(cluster)
    at = cluster.end
  }

  clusters
}

// Returns the byte offset after the first `count` clusters.
pub fn start_of(clusters: [Cluster], count: Int) -> Size {
  require 0 <= count <= clusters.size

  if count == 0 { 0 } else { clusters[count - 1].end }
}

// Returns the text of `clusters[first..end]`.
pub fn text_between(text: Str, clusters: [Cluster], first: Size, end: Size) -> Str {
  proved require first <= end <= clusters.size, covers(clusters, text, text.size)

  text[start_of(clusters, first)..start_of(clusters, end)]
}

// Returns the width of `clusters[first..end]`.
pub fn width_between(clusters: [Cluster], first: Size, end: Size) -> Size {
  proved require first < end <= clusters.size, are_adjacent(clusters)
  claim result <= max_width_per_byte * (clusters[end - 1].end - clusters[first].start)
  claim result == width_within(clusters, clusters[first].start, clusters[end - 1].end)

  var width = 0
  for i in first..end {
    invariant 0 <= width <= max_width_per_byte * (start_of(clusters, i) - clusters[first].start)
    invariant width == width_within(clusters, clusters[first].start, start_of(clusters, i))

    proof width_of_one(clusters, i)
    width += clusters[i].width
  }

  width
}

fn cluster_at(tables: Tables, text: Str, start: Size) -> Cluster {
  require start < text.size, text.is_boundary(start)
  proved require is_break(tables, text, start)
  claim result.start == start and start < result.end and text.is_boundary(result.end)
  claim is_one_cluster(tables, text, start, result.end)
  claim result.width == cluster_width(tables, text, start, result.end)

  // Starting as if after a prepended mark makes the first code point join, and become the base.
  var state = State.prepended, end = start, width = 0, base = ' ', looks_bare = false
  for c in text[start..].chars {
    spec so_far = chars_between(text, start, end)

    invariant start <= end <= text.size and _rest.bytes == text.bytes[end..]
    invariant text.is_boundary(end)
    invariant every at in start + 1..end { not is_break(tables, text, at) }
    invariant state
      == if end == start { :prepended } else { state_after(tables, chars_between(text, 0, end)) }
    invariant width == so_far.sum(part => tables.traits(part).width)
    invariant (state is :prepended) == so_far.all(part => tables.traits(part).category is :prepend)
    invariant so_far.is_empty() or base_of(tables, so_far) == base
    invariant looks_bare == is_base_and_invisibles(tables, so_far, base)
    invariant match so_far {
      [] => end == start
      [only] => only == base and end - start == base.utf8_size()
      else => end - start > base.utf8_size()
    }

    proof {
      first_char_of_rest(text, end, c)
      spans_join(text, 0, end, end + c.utf8_size())
      spans_join(text, start, end, end + c.utf8_size())
      joins_follows_the_rules(tables, chars_between(text, 0, end), c)
      next_state_follows_the_rules(tables, chars_between(text, 0, end), c)
    }

    traits = tables.traits(c)
    if not joins(state, traits.category) { break }
    if state is :prepended {
      base = c
      looks_bare = end == start
    } else if not traits.is_invisible() {
      looks_bare = false
    }

    state = next_state(state, c, traits.category)
    width += traits.width
    end += c.utf8_size()
  }

  // A font draws a sequence that it doesn't know as its parts, side by side.
  is_bare = end - start == base.utf8_size()
  is_emoji = not is_bare and tables.has_emoji(text[start..end])
  Cluster {
    start,
    end,
    width: if is_emoji { emoji_width } else { width },
    base,
    is_bare,
    looks_bare,
    is_letter: not is_emoji and tables.traits(base).is_letter,
  }
}

// What a cluster ends with so far.
type State =
  | other
  | prepended
  | half_flag
  | emoji
  | emoji_and_joiner
  | consonant
  | linked_consonant
  | hangul_lead
  | hangul_vowel
  | hangul_trail

table joins(state: State, next: Category) -> Bool {
  _                 | :accent or :linker or :extend or :joiner or :spacing_mark => true
  :prepended        | _                      => true
  :half_flag        | :regional_indicator    => true
  :emoji_and_joiner | :pictograph            => true
  :linked_consonant | :consonant             => true
  :hangul_lead      | :hangul_l or :hangul_v or :hangul_lv or :hangul_lvt => true
  :hangul_vowel     | :hangul_v or :hangul_t => true
  :hangul_trail     | :hangul_t              => true
  _                 | _                      => false
}

table advance(state: State, next: Category) -> State {
  _                 | :prepend                                 => :prepended
  :half_flag        | :regional_indicator                      => :other
  _                 | :regional_indicator                      => :half_flag
  _                 | :pictograph                              => :emoji
  :emoji            | :accent or :linker or :extend            => :emoji
  :emoji            | :joiner                                  => :emoji_and_joiner
  _                 | :consonant                               => :consonant
  :consonant        | :accent or :extend or :joiner            => :consonant
  :consonant        | :linker                                  => :linked_consonant
  :linked_consonant | :accent or :linker or :extend or :joiner => :linked_consonant
  _                 | :hangul_l                                => :hangul_lead
  _                 | :hangul_v or :hangul_lv                  => :hangul_vowel
  _                 | :hangul_t or :hangul_lvt                 => :hangul_trail
  _                 | _                                        => :other
}

// The zero-width non-joiner is the one `extend` that keeps two consonants apart.
fn next_state(state: State, c: Char, category: Category) -> State {
  next = advance(state, category)
  if c == '\u{200c}' and next is :consonant | :linked_consonant { :other } else { next }
}
