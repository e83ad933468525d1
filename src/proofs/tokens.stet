part of tokens

// The match is the emote or link that starts at `at`, if one does. Otherwise none starts inside it.
pub spec fn leaves_emotes_and_links(
  show: Show,
  text: Str,
  clusters: [Cluster],
  at: Size,
  found: Match,
) -> Bool {
  match emote_or_link_at(show, text, clusters, at) {
    some(expected) => found == expected
    none => found.token is :text | :person(_)
      and start_no_emote_or_link(show, text, clusters, at + 1, found.end)
  }
}
