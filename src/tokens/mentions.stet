// Recognizes mentions when there's no list of people, and the emoticons that look like them.

import ../clusters { Cluster, spell }
import ../folding { fold }
import ../shows { Show }
import ./addresses { is_email_address }
import ./matches { Match, is_as_typed, name_is_as_typed }
import ./names { name_end }
import ./symbols { is_symbol }

// Matches an @ and the name after it. They're a mention if the name has a letter or digit, and
// otherwise they begin an emoticon.
pub fn mention_or_emoticon_at(show: Show, text: Str, characters: [Cluster], at: Size) -> Match? {
  proved require spell(characters, text), is_symbol(characters, at, '@')
  claim if result is some(found) {
    found.token is :mention(_) | :text and is_as_typed(show, none, text, characters, at, found)
  }

  end = name_end(show, characters, at + 1)
  if end == at + 1 or is_email_address(text, characters, at, end) { return none }
  if not has_letter(characters[at + 1..end]) { return emoticon(show, characters, end) }

  proof clusters.clusters_are_in_order(characters)
  proof name_is_as_typed(text, characters, at, end)
  Match { token: :mention(fold(clusters.text_between(text, characters, at + 1, end))), end }
}

// Matches an emoticon such as "@_@" as text, given the end of its first name. It takes the @ after
// each name that has no letter or digit, so "@_@_@" is one, and its last @ starts no mention.
fn emoticon(show: Show, characters: [Cluster], first_end: Size) -> Match {
  require first_end <= characters.size
  claim first_end <= result.end <= characters.size
  claim result.token is :text and result.picture_width is none

  var end = first_end
  while is_symbol(characters, end, '@') {
    start = end + 1
    end = name_end(show, characters, start)
    if end == start or has_letter(characters[start..end]) {
      return Match { token: :text, end: start }
    }
  }

  Match { token: :text, end }
}

fn has_letter(name: [Cluster]) -> Bool { name.any(cluster => cluster.is_letter) }
