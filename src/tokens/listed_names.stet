// Recognizes mentions of the people in a list.

import ../clusters { Cluster, clusters_are_in_order, start_of, text_between }
import ../people { People, add_to_key }
import ../rules/cluster_rules { are_adjacent, cover_and_match }
import ../rules/folding_rules { ordinary_form, ordinary_text }
import ../rules/name_rules { comparable }
import ../rules/token_rules { divides_word }
import ../shows { Show }
import ./addresses { is_email_address }
import ./emotes { emote_at }
import ./links { link_at }
import ./matches { Match, is_as_typed, typed_as, typed_parts_join }
import ./names { name_end }
import ./neighbors { follows, is_ascii_alphanumeric, precedes }
import ./symbols { is_symbol, symbol_at }

part proofs/listed_names

// The most visible characters that may spell a listed name.
const max_name_size = 32

// Matches an @ and the longest listed name that fits.
pub fn person_at(show: Show, people: People, text: Str, clusters: [Cluster], at: Size) -> Match? {
  proved require cover_and_match(clusters, text), is_symbol(clusters, at, '@')
  claim if result is some(found) {
    found.token is :person(_)
      and is_as_typed(show, people, text, clusters, at, found)
      and start_no_emote_or_link(show, text, clusters, at + 1, found.end)
  }

  if is_email_address(text, clusters, at, name_end(show, clusters, at + 1)) { return none }

  var key = "", longest: Match? = none
  for last in at + 1..min(at + 1 + max_name_size, clusters.size) {
    invariant utf8_chars(key) == comparable(typed_as(text, clusters, at + 1, last))
    invariant if longest is some(found) {
      found.token is :person(_)
        and is_as_typed(show, people, text, clusters, at, found)
        and found.end <= last
    }

    // No emote or link starts in the name so far.
    invariant start_no_emote_or_link(show, text, clusters, at + 1, last)

    // Otherwise a viewer could capture an emote or a link by their choice of name.
    if emote_or_link_at(show, text, clusters, last) is not none { break }

    end = last + 1
    proof name_goes_on(text, clusters, at, last)
    add_to_key(edit key, text_between(text, clusters, last, end))
    if not is_between_latin_alphanumerics(clusters, end) and people.id_of(key) is some(id) {
      longest = Match { token: :person(id), end }
    }
  }

  longest
}

// `token_at` has its own copy of these cases, since calling this there slows every comment. The
// helpers that both kinds of mention reach are `inline` for speed too.
pub fn emote_or_link_at(show: Show, text: Str, clusters: [Cluster], at: Size) -> Match? {
  proved require cover_and_match(clusters, text)
  claim if result is some(found) {
    at < found.end <= clusters.size and found.token is :emote(_) | :product(_)
  }

  claim never panics
  claim terminates

  match symbol_at(clusters, at) {
    some('[') => emote_at(show, text, clusters, at)
    some('#' | '0'..='9') => link_at(show, clusters, at)
    else => none
  }
}

// A listed name can't end at such a position, or "@Tommy" would notify Tom.
fn is_between_latin_alphanumerics(clusters: [Cluster], at: Size) -> Bool {
  require at <= clusters.size
  proved require are_adjacent(clusters)
  claim result or not divides_word(clusters, start_of(clusters, at))

  proof clusters_are_in_order(clusters)
  follows(clusters, at, i => is_latin_alphanumeric(clusters, i))
    and precedes(clusters, at, i => is_latin_alphanumeric(clusters, i))
}

// Unlike the rules for numbers and addresses, this takes in the Latin letters beyond ASCII.
fn is_latin_alphanumeric(clusters: [Cluster], at: Int) -> Bool {
  cluster = clusters.get(at) else return false
  is_ascii_alphanumeric(clusters, at)
    or (cluster.base is '\u{c0}'..='\u{24f}' | '\u{1e00}'..='\u{1eff}'
      and cluster.base is not '×' | '÷')
}
