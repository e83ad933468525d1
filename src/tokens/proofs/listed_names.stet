part of listed_names

pub spec fn start_no_emote_or_link(
  show: Show,
  text: Str,
  characters: [Cluster],
  first: Int,
  end: Int,
) -> Bool {
  every i in first..end { emote_or_link_at(show, text, characters, i) is none }
}

// The name after the symbol at `at` gains the character at `last`.
proof fn name_goes_on(text: Str, characters: [Cluster], at: Size, last: Size) {
  require spell(characters, text), at < last < characters.size, characters[at].is_bare

  spec name = typed_as(text, characters, at + 1, last + 1)
  spec added = ordinary_text(clusters.text_between(text, characters, last, last + 1))

  claim comparable(name) == comparable(typed_as(text, characters, at + 1, last)) + comparable(added)
  claim typed_as(text, characters, at, last + 1) == [ordinary_form(characters[at].base)] + name

  typed_parts_join(text, characters, at, at + 1, last + 1)
  typed_parts_join(text, characters, at + 1, last, last + 1)
  prove typed_as(text, characters, last, last + 1) == added
}
