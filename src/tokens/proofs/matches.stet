part of matches

// The match is the token that was typed from position `at`. Only an emote has a picture.
pub spec fn is_as_typed(
  show: Show,
  people: read People?,
  text: Str,
  characters: [Cluster],
  at: Size,
  found: Match,
) -> Bool {
  if not at < found.end <= characters.size { return false }

  typed = typed_as(text, characters, at, found.end)
  match (found.token, found.picture_width) {
    (:text, none) => true
    (:person(id), none) => spells_person(people, typed, id)
      and not divides_word(characters, start_of(characters, found.end))
    (:emote(id), some(width)) =>
      spells_emote(show, seen_as(text, characters, at, found.end), id, width)
    (:mention(name), none) => spells_mention(typed, name)
      and has_letter_within(characters, start_of(characters, at), start_of(characters, found.end))
    (:product(number), none) =>
      show.has_product(number) and is_link(text, characters, at, found.end, number)
    else => false
  }
}

// What was typed for `characters[first..end]`, in ordinary forms.
pub spec fn typed_as(text: Str, characters: [Cluster], first: Int, end: Int) -> [Int] {
  if not 0 <= first <= end <= characters.size { return [] }
  typed_between(text, start_of(characters, first), start_of(characters, end))
}

// The same, without any invisibles on the last character.
pub spec fn seen_as(text: Str, characters: [Cluster], first: Int, end: Int) -> [Int] {
  if not 0 <= first <= end <= characters.size { return [] }
  typed_without_invisibles(text, characters, start_of(characters, first), start_of(characters, end))
}

pub spec fn is_link(text: Str, characters: [Cluster], first: Int, end: Int, number: Int) -> Bool {
  typed = seen_as(text, characters, first, end)
  0 <= first < end <= characters.size
    and spells_link(typed, number)
    and is_whole_number(characters, typed, characters[first].start, characters[end - 1].end)
    and has_no_part_of_decimal(characters, characters[first].start, characters[end - 1].end)
}

pub proof fn last_is_seen_as_its_base(text: Str, characters: [Cluster], first: Size, last: Size) {
  require spell(characters, text), first <= last < characters.size, characters[last].looks_bare
  claim seen_as(text, characters, first, last + 1)
    == typed_as(text, characters, first, last) + [ordinary_form(characters[last].base)]

  clusters.count_of_first(characters, last + 1)
}

pub proof fn typed_parts_join(
  text: Str,
  characters: [Cluster],
  first: Size,
  middle: Size,
  end: Size,
) {
  require spell(characters, text), first <= middle <= end <= characters.size
  claim typed_as(text, characters, first, end)
    == typed_as(text, characters, first, middle) + typed_as(text, characters, middle, end)

  clusters.offsets_rise(characters, first, middle)
  clusters.offsets_rise(characters, middle, end)
  code_points.spans_join(
    text,
    start_of(characters, first),
    start_of(characters, middle),
    start_of(characters, end),
  )
}

// A name comes after the symbol at `at`, and runs up to position `end`, where there may be another.
pub proof fn name_is_as_typed(text: Str, characters: [Cluster], at: Size, end: Size) {
  require spell(characters, text), at < end <= characters.size, characters[at].is_bare

  spec name = ordinary_text(clusters.text_between(text, characters, at + 1, end))
  spec typed = typed_as(text, characters, at, end)

  claim typed == [ordinary_form(characters[at].base)] + name
  claim if characters.get(end) is some(close) and close.looks_bare {
    seen_as(text, characters, at, end + 1) == typed + [ordinary_form(close.base)]
  } by {
    last_is_seen_as_its_base(text, characters, at, end)
  }

  typed_parts_join(text, characters, at, at + 1, end)
}
