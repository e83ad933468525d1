// Recognizes the show's emotes.

import ../clusters { Cluster, spell }
import ../shows { Show }
import ./matches { Match, is_as_typed, name_is_as_typed }
import ./symbols { is_symbol, last_symbol_at }

// Matches "[name]".
pub inline fn emote_at(show: Show, text: Str, characters: [Cluster], at: Size) -> Match? {
  proved require spell(characters, text), is_symbol(characters, at, '[')
  claim if result is some(found) {
    found.token is :emote(_) and is_as_typed(show, none, text, characters, at, found)
  }

  for close in at + 1..characters.size {
    // No name has a bracket, and stopping here keeps a long run of them from taking quadratic time.
    if is_symbol(characters, close, '[') { return none }
    if last_symbol_at(characters, close) == ']' {
      emote = try show.emote(clusters.text_between(text, characters, at + 1, close))
      proof name_is_as_typed(text, characters, at, close)
      return Match { token: :emote(emote.id), end: close + 1, picture_width: emote.width }
    }
  }

  none
}
