// Recognizes the token that starts at a given visible character. Positions here count clusters, so
// a token never takes part of one. Each kind of token has a module in tokens/.

import ./clusters { Cluster }
import ./people { People }
import ./rules/cluster_rules { cover_and_match }
import ./shows { Show }
import ./tokens/emotes { emote_at }
import ./tokens/links { link_at, link_is_as_typed }
import ./tokens/listed_names { emote_or_link_at, person_at, start_no_emote_or_link }
import ./tokens/matches { Match, is_as_typed }
import ./tokens/mentions { mention_or_emoticon_at }
import ./tokens/symbols { symbol_at }

part proofs/tokens

// A character that starts no token is one character of text.
pub fn token_at(
  show: Show,
  people: read People?,
  text: Str,
  clusters: [Cluster],
  at: Size,
) -> Match {
  proved require cover_and_match(clusters, text)
  require at < clusters.size
  claim at < result.end <= clusters.size
  claim is_as_typed(show, people, text, clusters, at, result)
  claim people is none or leaves_emotes_and_links(show, text, clusters, at, result)

  // For speed, this repeats the cases of `emote_or_link_at`. The last claim keeps them the same.
  found = match symbol_at(clusters, at) {
    some('[') => emote_at(show, text, clusters, at)
    some('@') if people is some(listed) => person_at(show, listed, text, clusters, at)
    some('@') => mention_or_emoticon_at(show, text, clusters, at)
    some('#' | '0'..='9') => link_at(show, clusters, at)
    else => none
  }

  proof if found is some(link) and link.token is :product(number) {
    link_is_as_typed(text, clusters, at, link.end, number)
  }

  found else Match { token: :text, end: at + 1 }
}
