part of links

// The ordinary forms of the characters, without whatever is attached to them.
spec fn symbols(clusters: [Cluster]) -> [Int] {
  clusters.map(cluster => ordinary_form(cluster.base))
}

spec fn are_bare(clusters: [Cluster]) -> Bool {
  every cluster in clusters { cluster.is_bare }
}

// Nothing is attached to them, apart from any invisibles on the last.
spec fn can_spell_token(clusters: [Cluster]) -> Bool {
  clusters.last() is some(last) and last.looks_bare and are_bare(clusters[..clusters.size - 1])
}

// What `link_at` can tell from the characters alone.
spec fn symbols_make_link(clusters: [Cluster], first: Size, end: Size, number: Int) -> Bool {
  if not first < end <= clusters.size { return false }

  seen = symbols(clusters[first..end])
  digits_start = if starts_with_hash(seen) { first + 1 } else { first }
  digits_end = if ends_with_suffix(seen) { end - suffix_size } else { end }
  can_spell_token(clusters[first..end])
    and spells_link(seen, number)
    and (starts_with_hash(seen) or is_apart_before(clusters, first))
    and (ends_with_suffix(seen) or is_apart_after(clusters, end))
    and is_apart_from_points(clusters, digits_start, digits_end)
}

// Something that takes room comes between this position and each letter or digit before it.
spec fn is_apart_before(clusters: [Cluster], at: Int) -> Bool {
  every i in 0..at {
    if is_ascii_alphanumeric(clusters, i) { takes_room(clusters, i + 1, at) }
  }
}

spec fn is_apart_after(clusters: [Cluster], at: Int) -> Bool {
  every i in at..clusters.size {
    if is_ascii_alphanumeric(clusters, i) { takes_room(clusters, at, i) }
  }
}

// Something that takes room comes between `start..end` and each decimal point outside it.
spec fn is_apart_from_points(clusters: [Cluster], start: Int, end: Int) -> Bool {
  every i in 0..clusters.size {
    if is_decimal_point(clusters, i) {
      start <= i < end or takes_room(clusters, i + 1, start) or takes_room(clusters, end, i)
    }
  }
}

spec fn is_decimal_point(clusters: [Cluster], at: Int) -> Bool {
  is_dot(clusters, at) and has_digit_before(clusters, at) and has_digit_after(clusters, at + 1)
}

spec fn has_digit_before(clusters: [Cluster], at: Int) -> Bool {
  opaque

  any i in 0..at {
    is_digit(clusters, i) and not takes_room(clusters, i + 1, at)
  }
}

spec fn has_digit_after(clusters: [Cluster], at: Int) -> Bool {
  opaque

  any i in at..clusters.size { is_digit(clusters, i) and not takes_room(clusters, at, i) }
}

spec fn takes_room(clusters: [Cluster], first: Int, end: Int) -> Bool {
  any i, cluster in clusters { first <= i < end and cluster.width > 0 }
}

proof fn symbols_are_as_typed(text: Str, clusters: [Cluster], first: Size, end: Size) {
  require cover_and_match(clusters, text),
    first <= end <= clusters.size,
    are_bare(clusters[first..end])
  claim typed_as(text, clusters, first, end) == symbols(clusters[first..end])

  if first < end {
    symbols_are_as_typed(text, clusters, first, end - 1)
    typed_parts_join(text, clusters, first, end - 1, end)
  }
}

pub proof fn link_is_as_typed(text: Str, clusters: [Cluster], first: Size, end: Size, number: Int) {
  require cover_and_match(clusters, text), symbols_make_link(clusters, first, end, number)
  claim is_link(text, clusters, first, end, number)

  symbols_are_as_typed(text, clusters, first, end - 1)
  last_is_seen_as_its_base(text, clusters, first, end - 1)
  prove seen_as(text, clusters, first, end) == symbols(clusters[first..end])
  clusters_are_in_order(clusters)
  link_has_no_part_of_decimal(clusters, first, end, number)
}

proof fn link_has_no_part_of_decimal(clusters: [Cluster], first: Size, end: Size, number: Int) {
  require are_adjacent(clusters), symbols_make_link(clusters, first, end, number)
  claim has_no_part_of_decimal(clusters, clusters[first].start, clusters[end - 1].end)

  clusters_are_in_order(clusters)
  prove every i in first..end { not is_dot(clusters, i) }
  prove every left in 0..clusters.size {
    every right in 0..clusters.size {
      if read_as_decimal(clusters, clusters[left], clusters[right]) {
        not first <= left < end and not first <= right < end
      }
    }
  } by {
    decimal_has_point(clusters, left, right)
  }
}

proof fn decimal_has_point(clusters: [Cluster], left: Size, right: Size) {
  require are_adjacent(clusters), left < clusters.size, right < clusters.size
  claim if read_as_decimal(clusters, clusters[left], clusters[right]) {
    any point in left + 1..right {
      is_decimal_point(clusters, point)
        and not takes_room(clusters, left + 1, point)
        and not takes_room(clusters, point + 1, right)
    }
  }

  clusters_are_in_order(clusters)
}
