part of clusters

// What each state means, in the words of Unicode's rules.
spec fn state_after(tables: Tables, chars: [Char]) -> State {
  last = chars.last() else return :other
  if ends_with_linked_consonant(tables, chars) { return :linked_consonant }
  if ends_with_consonant(tables, chars) { return :consonant }
  if ends_with_emoji(tables, chars) { return :emoji }
  if flag_letters_at_end(tables, chars) % 2 == 1 { return :half_flag }

  match tables.traits(last).category {
    :joiner if ends_with_emoji(tables, chars[..chars.size - 1]) => :emoji_and_joiner
    :prepend => :prepended
    :hangul_l => :hangul_lead
    :hangul_v | :hangul_lv => :hangul_vowel
    :hangul_t | :hangul_lvt => :hangul_trail
    else => :other
  }
}

proof fn endings_are_distinct(tables: Tables, chars: [Char]) {
  claim if ends_with_linked_consonant(tables, chars) { ends_with_consonant(tables, chars) }
  claim not (ends_with_consonant(tables, chars) and ends_with_emoji(tables, chars))
}

proof fn joins_follows_the_rules(tables: Tables, before: [Char], c: Char) {
  claim stay_together(tables, before, c)
    == (not before.is_empty() and joins(state_after(tables, before), tables.traits(c).category))

  endings_are_distinct(tables, before)
}

// After a break, what came before it makes no difference, so each cluster can start afresh.
proof fn next_state_follows_the_rules(tables: Tables, before: [Char], c: Char) {
  spec category = tables.traits(c).category
  spec after = state_after(tables, before + [c])

  claim next_state(state_after(tables, before), c, category) == after
  claim stay_together(tables, before, c) or next_state(:prepended, c, category) == after

  endings_are_distinct(tables, before)
}

pub proof fn width_of_one(clusters: [Cluster], at: Int) {
  require 0 <= at < clusters.size, are_adjacent(clusters)
  claim width_within(clusters, clusters[at].start, clusters[at].end) == clusters[at].width

  width_of_first(clusters, at)
  width_of_first(clusters, at + 1)
}

proof fn width_of_first(clusters: [Cluster], count: Int) {
  require 0 <= count <= clusters.size, are_adjacent(clusters)

  spec offset = start_of(clusters, count)
  claim width_up_to(clusters, offset) == clusters[..count].sum(cluster => cluster.width)

  prove every cluster in clusters[count..] { cluster.end > offset }
  prove clusters == clusters[..count] + clusters[count..]
}

pub proof fn clusters_are_in_order(clusters: [Cluster]) {
  require are_adjacent(clusters)
  claim every j in 0..clusters.size {
    every i in 0..j { clusters[i].end <= clusters[j].start }
  }
}
