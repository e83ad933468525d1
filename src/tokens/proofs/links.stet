part of links

// The ordinary forms of the characters, without whatever is attached to them.
spec fn symbols(characters: [Cluster]) -> [Int] {
  characters.map(cluster => ordinary_form(cluster.base))
}

spec fn are_bare(characters: [Cluster]) -> Bool {
  every cluster in characters { cluster.is_bare }
}

// Nothing is attached to them, apart from any invisibles on the last.
spec fn can_spell_token(characters: [Cluster]) -> Bool {
  characters.last() is some(last)
    and last.looks_bare
    and are_bare(characters[..characters.size - 1])
}

// What `link_at` can tell from the characters alone.
spec fn symbols_make_link(characters: [Cluster], first: Size, end: Size, number: Int) -> Bool {
  if not first < end <= characters.size { return false }

  typed = symbols(characters[first..end])
  digits_start = if starts_with_hash(typed) { first + 1 } else { first }
  digits_end = if ends_with_suffix(typed) { end - suffix_size } else { end }
  can_spell_token(characters[first..end])
    and spells_link(typed, number)
    and (starts_with_hash(typed) or is_apart_before(characters, first))
    and (ends_with_suffix(typed) or is_apart_after(characters, end))
    and is_apart_from_points(characters, digits_start, digits_end)
}

// Something that takes room comes between this position and each letter or digit before it.
spec fn is_apart_before(characters: [Cluster], at: Int) -> Bool {
  every i in 0..at {
    if is_ascii_alphanumeric(characters, i) { takes_room(characters, i + 1, at) }
  }
}

spec fn is_apart_after(characters: [Cluster], at: Int) -> Bool {
  every i in at..characters.size {
    if is_ascii_alphanumeric(characters, i) { takes_room(characters, at, i) }
  }
}

// Something that takes room comes between `start..end` and each decimal point outside it.
spec fn is_apart_from_points(characters: [Cluster], start: Int, end: Int) -> Bool {
  every i in 0..characters.size {
    if is_decimal_point(characters, i) {
      start <= i < end or takes_room(characters, i + 1, start) or takes_room(characters, end, i)
    }
  }
}

spec fn is_decimal_point(characters: [Cluster], at: Int) -> Bool {
  is_dot(characters, at)
    and has_digit_before(characters, at)
    and has_digit_after(characters, at + 1)
}

spec fn has_digit_before(characters: [Cluster], at: Int) -> Bool {
  opaque

  any i in 0..at {
    is_digit(characters, i) and not takes_room(characters, i + 1, at)
  }
}

spec fn has_digit_after(characters: [Cluster], at: Int) -> Bool {
  opaque

  any i in at..characters.size {
    is_digit(characters, i) and not takes_room(characters, at, i)
  }
}

spec fn takes_room(characters: [Cluster], first: Int, end: Int) -> Bool {
  any i, cluster in characters { first <= i < end and cluster.width > 0 }
}

proof fn symbols_are_as_typed(text: Str, characters: [Cluster], first: Size, end: Size) {
  require spell(characters, text), first <= end <= characters.size, are_bare(characters[first..end])
  claim typed_as(text, characters, first, end) == symbols(characters[first..end])

  if first < end {
    symbols_are_as_typed(text, characters, first, end - 1)
    typed_parts_join(text, characters, first, end - 1, end)
  }
}

pub proof fn link_is_as_typed(
  text: Str,
  characters: [Cluster],
  first: Size,
  end: Size,
  number: Int,
) {
  require spell(characters, text), symbols_make_link(characters, first, end, number)
  claim is_link(text, characters, first, end, number)

  symbols_are_as_typed(text, characters, first, end - 1)
  last_is_seen_as_its_base(text, characters, first, end - 1)
  prove seen_as(text, characters, first, end) == symbols(characters[first..end])
  clusters.clusters_are_in_order(characters)
  link_has_no_part_of_decimal(characters, first, end, number)
}

proof fn link_has_no_part_of_decimal(characters: [Cluster], first: Size, end: Size, number: Int) {
  require clusters.are_adjacent(characters), symbols_make_link(characters, first, end, number)
  claim has_no_part_of_decimal(characters, characters[first].start, characters[end - 1].end)

  clusters.clusters_are_in_order(characters)
  prove every i in first..end { not is_dot(characters, i) }
  prove every left in 0..characters.size {
    every right in 0..characters.size {
      if read_as_decimal(characters, characters[left], characters[right]) {
        not first <= left < end and not first <= right < end
      }
    }
  } by {
    decimal_has_point(characters, left, right)
  }
}

proof fn decimal_has_point(characters: [Cluster], left: Size, right: Size) {
  require clusters.are_adjacent(characters), left < characters.size, right < characters.size
  claim if read_as_decimal(characters, characters[left], characters[right]) {
    any point in left + 1..right {
      is_decimal_point(characters, point)
        and not takes_room(characters, left + 1, point)
        and not takes_room(characters, point + 1, right)
    }
  }

  clusters.clusters_are_in_order(characters)
}
