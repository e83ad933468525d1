// Recognizes mentions when there's no list of people, and the emoticons that look like them.

import ../clusters { Cluster, clusters_are_in_order, text_between }
import ../folding { fold }
import ../rules/cluster_rules { cover_and_match }
import ../shows { Show }
import ./addresses { is_email_address }
import ./matches { Match, is_as_typed, name_is_as_typed }
import ./names { name_end }
import ./symbols { is_symbol }

// Matches an @ and the name after it. They're a mention if the name has a letter or digit, and
// otherwise they begin an emoticon.
pub fn mention_or_emoticon_at(show: Show, text: Str, clusters: [Cluster], at: Size) -> Match? {
  proved require cover_and_match(clusters, text), is_symbol(clusters, at, '@')
  claim if result is some(found) {
    found.token is :mention(_) | :text and is_as_typed(show, none, text, clusters, at, found)
  }

  end = name_end(show, clusters, at + 1)
  if end == at + 1 or is_email_address(text, clusters, at, end) { return none }
  if not has_letter(clusters[at + 1..end]) { return emoticon(show, clusters, end) }

  proof clusters_are_in_order(clusters)
  proof name_is_as_typed(text, clusters, at, end)
  Match { token: :mention(fold(text_between(text, clusters, at + 1, end))), end }
}

// Matches an emoticon such as "@_@" as text, given the end of its first name. It takes the @ after
// each name that has no letter or digit, so "@_@_@" is one, and its last @ starts no mention.
fn emoticon(show: Show, clusters: [Cluster], first_end: Size) -> Match {
  require first_end <= clusters.size
  claim first_end <= result.end <= clusters.size
  claim result.token is :text and result.picture_width is none

  var end = first_end
  while is_symbol(clusters, end, '@') {
    start = end + 1
    end = name_end(show, clusters, start)
    if end == start or has_letter(clusters[start..end]) {
      return Match { token: :text, end: start }
    }
  }

  Match { token: :text, end }
}

fn has_letter(name: [Cluster]) -> Bool { name.any(cluster => cluster.is_letter) }
