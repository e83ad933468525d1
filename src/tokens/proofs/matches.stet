part of matches

// The match is the token that was typed from position `at`. Only an emote has a picture.
pub spec fn is_as_typed(
  show: Show,
  people: read People?,
  text: Str,
  clusters: [Cluster],
  at: Size,
  found: Match,
) -> Bool {
  if not at < found.end <= clusters.size { return false }

  typed = typed_as(text, clusters, at, found.end)
  match (found.token, found.picture_width) {
    (:text, none) => true
    (:person(id), none) =>
      spells_person(people, typed, id) and not divides_word(clusters, start_of(clusters, found.end))
    (:emote(id), some(width)) =>
      spells_emote(show, seen_as(text, clusters, at, found.end), id, width)
    (:mention(name), none) => spells_mention(typed, name)
      and has_letter_within(clusters, start_of(clusters, at), start_of(clusters, found.end))
    (:product(number), none) =>
      show.has_product(number) and is_link(text, clusters, at, found.end, number)
    else => false
  }
}

// What was typed for `clusters[first..end]`, in ordinary forms.
pub spec fn typed_as(text: Str, clusters: [Cluster], first: Int, end: Int) -> [Int] {
  if not 0 <= first <= end <= clusters.size { return [] }
  typed_between(text, start_of(clusters, first), start_of(clusters, end))
}

// The same, without any invisibles on the last character.
pub spec fn seen_as(text: Str, clusters: [Cluster], first: Int, end: Int) -> [Int] {
  if not 0 <= first <= end <= clusters.size { return [] }
  seen_between(text, clusters, start_of(clusters, first), start_of(clusters, end))
}

pub spec fn is_link(text: Str, clusters: [Cluster], first: Int, end: Int, number: Int) -> Bool {
  seen = seen_as(text, clusters, first, end)
  0 <= first < end <= clusters.size
    and spells_link(seen, number)
    and is_whole_number(clusters, seen, clusters[first].start, clusters[end - 1].end)
    and has_no_part_of_decimal(clusters, clusters[first].start, clusters[end - 1].end)
}

pub proof fn last_is_seen_as_its_base(text: Str, clusters: [Cluster], first: Size, last: Size) {
  require cover_and_match(clusters, text), first <= last < clusters.size, clusters[last].looks_bare
  claim seen_as(text, clusters, first, last + 1)
    == typed_as(text, clusters, first, last) + [ordinary_form(clusters[last].base)]

  count_of_first(clusters, last + 1)
}

pub proof fn typed_parts_join(
  text: Str,
  clusters: [Cluster],
  first: Size,
  middle: Size,
  end: Size,
) {
  require cover_and_match(clusters, text), first <= middle <= end <= clusters.size
  claim typed_as(text, clusters, first, end)
    == typed_as(text, clusters, first, middle) + typed_as(text, clusters, middle, end)

  offsets_rise(clusters, first, middle)
  offsets_rise(clusters, middle, end)
  spans_join(text, start_of(clusters, first), start_of(clusters, middle), start_of(clusters, end))
}

// A name comes after the symbol at `at`, and runs up to position `end`, where there may be another.
pub proof fn name_is_as_typed(text: Str, clusters: [Cluster], at: Size, end: Size) {
  require cover_and_match(clusters, text), at < end <= clusters.size, clusters[at].is_bare

  spec name = ordinary_text(text_between(text, clusters, at + 1, end))
  spec typed = typed_as(text, clusters, at, end)

  claim typed == [ordinary_form(clusters[at].base)] + name
  claim if clusters.get(end) is some(close) and close.looks_bare {
    seen_as(text, clusters, at, end + 1) == typed + [ordinary_form(close.base)]
  } by {
    last_is_seen_as_its_base(text, clusters, at, end)
  }

  typed_parts_join(text, clusters, at, at + 1, end)
}
