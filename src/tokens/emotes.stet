// Recognizes the show's emotes.

import ../clusters { Cluster, text_between }
import ../rules/cluster_rules { cover_and_match }
import ../shows { Show }
import ./matches { Match, is_as_typed, name_is_as_typed }
import ./symbols { is_symbol, last_symbol_at }

// Matches "[name]".
pub inline fn emote_at(show: Show, text: Str, clusters: [Cluster], at: Size) -> Match? {
  proved require cover_and_match(clusters, text), is_symbol(clusters, at, '[')
  claim if result is some(found) {
    found.token is :emote(_) and is_as_typed(show, none, text, clusters, at, found)
  }

  for close in at + 1..clusters.size {
    // No name has a bracket, and stopping here keeps a long run of them from taking quadratic time.
    if is_symbol(clusters, close, '[') { return none }
    if last_symbol_at(clusters, close) == ']' {
      emote = try show.emote(text_between(text, clusters, at + 1, close))
      proof name_is_as_typed(text, clusters, at, close)
      return Match { token: :emote(emote.id), end: close + 1, picture_width: emote.width }
    }
  }

  none
}
