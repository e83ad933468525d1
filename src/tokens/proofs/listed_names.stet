part of listed_names

pub spec fn start_no_emote_or_link(
  show: Show,
  text: Str,
  clusters: [Cluster],
  first: Int,
  end: Int,
) -> Bool {
  every i in first..end { emote_or_link_at(show, text, clusters, i) is none }
}

// The name after the symbol at `at` gains the character at `last`.
proof fn name_goes_on(text: Str, clusters: [Cluster], at: Size, last: Size) {
  require cover_and_match(clusters, text), at < last < clusters.size, clusters[at].is_bare

  spec name = typed_as(text, clusters, at + 1, last + 1)
  spec added = ordinary_text(text_between(text, clusters, last, last + 1))

  claim comparable(name) == comparable(typed_as(text, clusters, at + 1, last)) + comparable(added)
  claim typed_as(text, clusters, at, last + 1) == [ordinary_form(clusters[at].base)] + name

  typed_parts_join(text, clusters, at, at + 1, last + 1)
  typed_parts_join(text, clusters, at + 1, last, last + 1)
  prove typed_as(text, clusters, last, last + 1) == added
}
