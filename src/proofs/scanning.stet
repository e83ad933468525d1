part of scanning

// The emotes and links from a position on, if every @ is text. No list of people comes into it.
pub spec fn found_without_mentions(
  show: Show,
  text: Str,
  clusters: [Cluster],
  at: Int,
) -> [Placed] {
  require cover_and_match(clusters, text)
  decreases clusters.size - at

  if not 0 <= at < clusters.size { return [] }
  next = emote_or_link_at(show, text, clusters, at)
    else return found_without_mentions(show, text, clusters, at + 1)
  (start, end) = (clusters[at].start, clusters[next.end - 1].end)
  width = if next.picture_width is some(picture) {
    Int(picture)
  } else {
    width_within(clusters, start, end)
  }

  [Placed { token: next.token, start, end, width }]
    + found_without_mentions(show, text, clusters, next.end)
}

proof fn nothing_is_skipped(show: Show, text: Str, clusters: [Cluster], at: Size, end: Size) {
  require cover_and_match(clusters, text), at <= end <= clusters.size
  decreases end - at
  claim if start_no_emote_or_link(show, text, clusters, at, end) {
    found_without_mentions(show, text, clusters, at)
      == found_without_mentions(show, text, clusters, end)
  }

  if at < end { nothing_is_skipped(show, text, clusters, at + 1, end) }
}
