// Recognizes mentions when there's no list of people, and the emoticons that look like them.

import ../clusters { Cluster, spell }
import ../folding { fold }
import ../shows { Show }
import ./addresses { is_email_address }
import ./matches { Match, is_as_typed, name_is_as_typed }
import ./names { has_letter, name_end }
import ./symbols { is_symbol }

// Matches "@name", when there's no list of people. An emoticon such as "@_@" is matched as text, so
// that its last @ doesn't start a mention.
pub fn mention_at(show: Show, text: Str, characters: [Cluster], at: Size) -> Match? {
  proved require spell(characters, text), is_symbol(characters, at, '@')
  claim if result is some(found) {
    found.token is :mention(_) | :text and is_as_typed(show, none, text, characters, at, found)
  }

  end = name_end(show, characters, at + 1)
  if end == at + 1 or is_email_address(text, characters, at, end) { return none }
  if not has_letter(characters[at + 1..end]) {
    return Match { token: :text, end: emoticon_end(show, characters, end) }
  }

  proof clusters.clusters_are_in_order(characters)
  proof name_is_as_typed(text, characters, at, end)
  Match { token: :mention(fold(clusters.text_between(text, characters, at + 1, end))), end }
}

// Returns where an emoticon ends, given the end of its first name that has no letter or digit. It
// takes the @ after each such name, so "@_@_@" is one.
fn emoticon_end(show: Show, characters: [Cluster], first_end: Size) -> Size {
  require first_end <= characters.size
  claim first_end <= result <= characters.size

  var end = first_end
  while is_symbol(characters, end, '@') {
    start = end + 1
    end = name_end(show, characters, start)
    if end == start or has_letter(characters[start..end]) { return start }
  }

  end
}
