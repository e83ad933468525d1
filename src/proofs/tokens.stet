part of tokens

// The match is the token that was typed from position `at`. Only an emote has a picture.
spec fn is_as_typed(
  show: Show,
  people: read People?,
  text: Str,
  characters: [Cluster],
  at: Size,
  found: Match,
) -> Bool {
  if not at < found.end <= characters.size { return false }

  typed = typed_as(text, characters, at, found.end)
  match (found.token, found.picture_width) {
    (:text, none) => true
    (:person(id), none) => spells_person(people, typed, id)
      and not divides_word(characters, start_of(characters, found.end))
    (:emote(id), some(width)) =>
      spells_emote(show, seen_as(text, characters, at, found.end), id, width)
    (:mention(name), none) => spells_mention(typed, name)
      and has_letter_within(characters, start_of(characters, at), start_of(characters, found.end))
    (:product(number), none) =>
      show.has_product(number) and is_link(text, characters, at, found.end, number)
    else => false
  }
}

// The match is the emote or link that starts at `at`, if one does. Otherwise none starts inside it.
pub spec fn leaves_emotes_and_links(
  show: Show,
  text: Str,
  characters: [Cluster],
  at: Size,
  found: Match,
) -> Bool {
  match emote_or_link_at(show, text, characters, at) {
    some(expected) => found == expected
    none => found.token is :text | :person(_)
      and start_no_emote_or_link(show, text, characters, at + 1, found.end)
  }
}

pub spec fn start_no_emote_or_link(
  show: Show,
  text: Str,
  characters: [Cluster],
  first: Int,
  end: Int,
) -> Bool {
  every i in first..end { emote_or_link_at(show, text, characters, i) is none }
}

// What was typed for `characters[first..end]`, in ordinary forms.
spec fn typed_as(text: Str, characters: [Cluster], first: Int, end: Int) -> [Int] {
  if not 0 <= first <= end <= characters.size { return [] }
  typed_between(text, start_of(characters, first), start_of(characters, end))
}

// The same, without any invisibles on the last character.
spec fn seen_as(text: Str, characters: [Cluster], first: Int, end: Int) -> [Int] {
  if not 0 <= first <= end <= characters.size { return [] }
  typed_without_invisibles(text, characters, start_of(characters, first), start_of(characters, end))
}

proof fn last_is_seen_as_its_base(text: Str, characters: [Cluster], first: Size, last: Size) {
  require spell(characters, text), first <= last < characters.size, characters[last].looks_bare
  claim seen_as(text, characters, first, last + 1)
    == typed_as(text, characters, first, last) + [ordinary_form(characters[last].base)]

  clusters.count_of_first(characters, last + 1)
}

proof fn typed_parts_join(text: Str, characters: [Cluster], first: Size, middle: Size, end: Size) {
  require spell(characters, text), first <= middle <= end <= characters.size
  claim typed_as(text, characters, first, end)
    == typed_as(text, characters, first, middle) + typed_as(text, characters, middle, end)

  clusters.offsets_rise(characters, first, middle)
  clusters.offsets_rise(characters, middle, end)
  code_points.spans_join(
    text,
    start_of(characters, first),
    start_of(characters, middle),
    start_of(characters, end),
  )
}

// The ordinary forms of the characters, without whatever is attached to them.
spec fn symbols(characters: [Cluster]) -> [Int] {
  characters.map(cluster => ordinary_form(cluster.base))
}

spec fn are_bare(characters: [Cluster]) -> Bool {
  every cluster in characters { cluster.is_bare }
}

// Nothing is attached to them, apart from any invisibles on the last.
spec fn can_spell_token(characters: [Cluster]) -> Bool {
  characters.last() is some(last)
    and last.looks_bare
    and are_bare(characters[..characters.size - 1])
}

proof fn symbols_are_as_typed(text: Str, characters: [Cluster], first: Size, end: Size) {
  require spell(characters, text), first <= end <= characters.size, are_bare(characters[first..end])
  claim typed_as(text, characters, first, end) == symbols(characters[first..end])

  if first < end {
    symbols_are_as_typed(text, characters, first, end - 1)
    typed_parts_join(text, characters, first, end - 1, end)
  }
}

// A name comes after the symbol at `at`, and runs up to position `end`, where there may be another.
proof fn name_is_as_typed(text: Str, characters: [Cluster], at: Size, end: Size) {
  require spell(characters, text), at < end <= characters.size, characters[at].is_bare

  spec name = ordinary_text(clusters.text_between(text, characters, at + 1, end))
  spec typed = typed_as(text, characters, at, end)

  claim typed == [ordinary_form(characters[at].base)] + name
  claim if characters.get(end) is some(close) and close.looks_bare {
    seen_as(text, characters, at, end + 1) == typed + [ordinary_form(close.base)]
  } by {
    last_is_seen_as_its_base(text, characters, at, end)
  }

  typed_parts_join(text, characters, at, at + 1, end)
}

// The name after the symbol at `at` gains the character at `last`.
proof fn name_goes_on(text: Str, characters: [Cluster], at: Size, last: Size) {
  require spell(characters, text), at < last < characters.size, characters[at].is_bare

  spec name = typed_as(text, characters, at + 1, last + 1)
  spec added = ordinary_text(clusters.text_between(text, characters, last, last + 1))

  claim comparable(name) == comparable(typed_as(text, characters, at + 1, last)) + comparable(added)
  claim typed_as(text, characters, at, last + 1) == [ordinary_form(characters[at].base)] + name

  typed_parts_join(text, characters, at, at + 1, last + 1)
  typed_parts_join(text, characters, at + 1, last, last + 1)
  prove typed_as(text, characters, last, last + 1) == added
}

// What `product_at` can tell from the characters alone.
spec fn symbols_make_link(characters: [Cluster], first: Size, end: Size, number: Int) -> Bool {
  if not first < end <= characters.size { return false }

  typed = symbols(characters[first..end])
  digits_start = if starts_with_hash(typed) { first + 1 } else { first }
  digits_end = if ends_with_suffix(typed) { end - 3 } else { end }
  can_spell_token(characters[first..end])
    and spells_link(typed, number)
    and (starts_with_hash(typed) or is_apart_before(characters, first))
    and (ends_with_suffix(typed) or is_apart_after(characters, end))
    and is_apart_from_points(characters, digits_start, digits_end)
}

// Something that takes room comes between this position and each letter or digit before it.
spec fn is_apart_before(characters: [Cluster], at: Int) -> Bool {
  every i in 0..at {
    if is_alphanumeric(characters, i) { takes_room(characters, i + 1, at) }
  }
}

spec fn is_apart_after(characters: [Cluster], at: Int) -> Bool {
  every i in at..characters.size {
    if is_alphanumeric(characters, i) { takes_room(characters, at, i) }
  }
}

// Something that takes room comes between `start..end` and each decimal point outside it.
spec fn is_apart_from_points(characters: [Cluster], start: Int, end: Int) -> Bool {
  every i in 0..characters.size {
    if is_decimal_point(characters, i) {
      start <= i < end or takes_room(characters, i + 1, start) or takes_room(characters, end, i)
    }
  }
}

spec fn is_decimal_point(characters: [Cluster], at: Int) -> Bool {
  is_dot(characters, at)
    and has_digit_before(characters, at)
    and has_digit_after(characters, at + 1)
}

spec fn has_digit_before(characters: [Cluster], at: Int) -> Bool {
  opaque

  any i in 0..at {
    is_digit(characters, i) and not takes_room(characters, i + 1, at)
  }
}

spec fn has_digit_after(characters: [Cluster], at: Int) -> Bool {
  opaque

  any i in at..characters.size {
    is_digit(characters, i) and not takes_room(characters, at, i)
  }
}

spec fn takes_room(characters: [Cluster], first: Int, end: Int) -> Bool {
  any i, cluster in characters { first <= i < end and cluster.width > 0 }
}

spec fn is_link(text: Str, characters: [Cluster], first: Int, end: Int, number: Int) -> Bool {
  typed = seen_as(text, characters, first, end)
  0 <= first < end <= characters.size
    and spells_link(typed, number)
    and is_whole_number(characters, typed, characters[first].start, characters[end - 1].end)
    and has_no_part_of_decimal(characters, characters[first].start, characters[end - 1].end)
}

proof fn link_is_as_typed(text: Str, characters: [Cluster], first: Size, end: Size, number: Int) {
  require spell(characters, text), symbols_make_link(characters, first, end, number)
  claim is_link(text, characters, first, end, number)

  symbols_are_as_typed(text, characters, first, end - 1)
  last_is_seen_as_its_base(text, characters, first, end - 1)
  prove seen_as(text, characters, first, end) == symbols(characters[first..end])
  clusters.clusters_are_in_order(characters)
  link_has_no_part_of_decimal(characters, first, end, number)
}

proof fn link_has_no_part_of_decimal(characters: [Cluster], first: Size, end: Size, number: Int) {
  require clusters.are_adjacent(characters), symbols_make_link(characters, first, end, number)
  claim has_no_part_of_decimal(characters, characters[first].start, characters[end - 1].end)

  clusters.clusters_are_in_order(characters)
  prove every i in first..end { not is_dot(characters, i) }
  prove every left in 0..characters.size {
    every right in 0..characters.size {
      if read_as_decimal(characters, characters[left], characters[right]) {
        not first <= left < end and not first <= right < end
      }
    }
  } by {
    decimal_has_point(characters, left, right)
  }
}

proof fn decimal_has_point(characters: [Cluster], left: Size, right: Size) {
  require clusters.are_adjacent(characters), left < characters.size, right < characters.size
  claim if read_as_decimal(characters, characters[left], characters[right]) {
    any point in left + 1..right {
      is_decimal_point(characters, point)
        and not takes_room(characters, left + 1, point)
        and not takes_room(characters, point + 1, right)
    }
  }

  clusters.clusters_are_in_order(characters)
}
