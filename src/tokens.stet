// Recognizes the token that starts at a given visible character. Positions here count clusters, so
// a token never takes part of one.

import ./clusters { Cluster, spell, start_of }
import ./code_points
import ./folding { fold, fold_char, ordinary_form, ordinary_text }
import ./people { People, add_to_key, comparable }
import ./pieces { Token }
import ./shows { Show }
import ./token_rules {
  divides_word, ends_with_suffix, has_letter_within, has_no_part_of_decimal, is_whole_number,
  read_as_decimal, spells_emote, spells_link, spells_mention, spells_number, spells_person,
  starts_with_hash, typed_between, typed_without_invisibles,
}

part proofs/tokens

// A token, and the position after it. One that's drawn as a picture has that picture's width.
pub data Match { token: Token, end: Size, picture_width: u8? = none }

// A character that starts no token is one character of text.
pub fn token_at(
  show: Show,
  people: read People?,
  text: Str,
  characters: [Cluster],
  at: Size,
) -> Match {
  proved require spell(characters, text)
  require at < characters.size
  claim at < result.end <= characters.size
  claim is_as_typed(show, people, text, characters, at, result)
  claim people is none or leaves_emotes_and_links(show, text, characters, at, result)

  found = match symbol_at(characters, at) {
    some('[') => emote_at(show, text, characters, at)
    some('@') if people is some(listed) => person_at(show, listed, text, characters, at)
    some('@') => mention_at(show, text, characters, at)
    some('#' | '0'..='9') => product_at(show, characters, at)
    else => none
  }

  proof if found is some(link) and link.token is :product(number) {
    link_is_as_typed(text, characters, at, link.end, number)
  }

  found else Match { token: :text, end: at + 1 }
}

// `token_at` has these cases written out, since calling this there slows every comment. The
// helpers that both kinds of mention reach are `inline` for speed too.
pub fn emote_or_link_at(show: Show, text: Str, characters: [Cluster], at: Size) -> Match? {
  proved require spell(characters, text)
  claim if result is some(found) {
    at < found.end <= characters.size and found.token is :emote(_) | :product(_)
  }

  claim never panics
  claim terminates

  match symbol_at(characters, at) {
    some('[') => emote_at(show, text, characters, at)
    some('#' | '0'..='9') => product_at(show, characters, at)
    else => none
  }
}

// Matches "[name]".
inline fn emote_at(show: Show, text: Str, characters: [Cluster], at: Size) -> Match? {
  proved require spell(characters, text), is_symbol(characters, at, '[')
  claim if result is some(found) {
    found.token is :emote(_) and is_as_typed(show, none, text, characters, at, found)
  }

  for close in at + 1..characters.size {
    // No name has a bracket, and stopping here keeps a long run of them from taking quadratic time.
    if is_symbol(characters, close, '[') { return none }
    if last_symbol_at(characters, close) == ']' {
      emote = try show.emote(clusters.text_between(text, characters, at + 1, close))
      proof name_is_as_typed(text, characters, at, close)
      return Match { token: :emote(emote.id), end: close + 1, picture_width: emote.width }
    }
  }

  none
}

// Matches "@name", when there's no list of people. An emoticon such as "@_@" is matched as text, so
// that its last @ doesn't start a mention.
fn mention_at(show: Show, text: Str, characters: [Cluster], at: Size) -> Match? {
  proved require spell(characters, text), is_symbol(characters, at, '@')
  claim if result is some(found) {
    found.token is :mention(_) | :text and is_as_typed(show, none, text, characters, at, found)
  }

  end = name_end(show, characters, at + 1)
  if end == at + 1 or is_email_address(text, characters, at, end) { return none }
  if not has_letter(characters[at + 1..end]) {
    return Match { token: :text, end: emoticon_end(show, characters, end) }
  }

  proof clusters.clusters_are_in_order(characters)
  proof name_is_as_typed(text, characters, at, end)
  Match { token: :mention(fold(clusters.text_between(text, characters, at + 1, end))), end }
}

// Returns where an emoticon ends, given the end of its first name that has no letter or digit. It
// takes the @ after each such name, so "@_@_@" is one.
fn emoticon_end(show: Show, characters: [Cluster], first_end: Size) -> Size {
  require first_end <= characters.size
  claim first_end <= result <= characters.size

  var end = first_end
  while is_symbol(characters, end, '@') {
    start = end + 1
    end = name_end(show, characters, start)
    if end == start or has_letter(characters[start..end]) { return start }
  }

  end
}

fn has_letter(name: [Cluster]) -> Bool { name.any(cluster => cluster.is_letter) }

// The most visible characters that may spell a listed name.
const max_name_size = 32

// Matches an @ and the longest listed name that fits.
fn person_at(show: Show, people: People, text: Str, characters: [Cluster], at: Size) -> Match? {
  proved require spell(characters, text), is_symbol(characters, at, '@')
  claim if result is some(found) {
    found.token is :person(_)
      and is_as_typed(show, people, text, characters, at, found)
      and start_no_emote_or_link(show, text, characters, at + 1, found.end)
  }

  if is_email_address(text, characters, at, name_end(show, characters, at + 1)) { return none }

  var key = "", longest: Match? = none
  for last in at + 1..min(at + 1 + max_name_size, characters.size) {
    invariant utf8_chars(key) == comparable(typed_as(text, characters, at + 1, last))
    invariant if longest is some(found) {
      found.token is :person(_)
        and is_as_typed(show, people, text, characters, at, found)
        and found.end <= last
    }

    // No emote or link starts in the name so far.
    invariant start_no_emote_or_link(show, text, characters, at + 1, last)

    // Otherwise a viewer could capture an emote or a link by their choice of name.
    if emote_or_link_at(show, text, characters, last) is not none { break }

    end = last + 1
    proof name_goes_on(text, characters, at, last)
    add_to_key(edit key, clusters.text_between(text, characters, last, end))
    if not is_inside_word(characters, end) and people.id_of(key) is some(id) {
      longest = Match { token: :person(id), end }
    }
  }

  longest
}

// Returns where a name ends, going by its characters alone. Chinese has no spaces, so it also ends
// where a product link begins.
inline fn name_end(show: Show, characters: [Cluster], start: Size) -> Size {
  require start <= characters.size
  claim start <= result <= characters.size

  var end = start
  while is_in_name(characters, start, end) and product_at(show, characters, end) is none {
    end += 1
  }

  end
}

// Whether the @ at `at`, whose name runs up to `end`, seems to be part of an email address.
inline fn is_email_address(text: Str, characters: [Cluster], at: Size, end: Size) -> Bool {
  proved require spell(characters, text), at < end <= characters.size

  end > at + 1
    and can_end_mailbox(characters, at - 1)
    and is_symbol(characters, end, '.')
    and is_alphanumeric(characters, end + 1)
    and fold(clusters.text_between(text, characters, at + 1, end)).is_ascii()
}

// A character of no width stays with the one before it, as an accent does.
fn is_in_name(characters: [Cluster], start: Size, at: Size) -> Bool {
  cluster = characters.get(at) else return false
  cluster.is_letter
    or fold_char(cluster.base) is '_' | '-' | '·'
    or (cluster.width == 0 and at > start)
}

fn can_end_mailbox(characters: [Cluster], at: Int) -> Bool {
  cluster = characters.get(at) else return false
  cluster.is_letter or symbol_at(characters, at) is some('_' | '-' | '+')
}

// Matches "#12", "12号链接" or "#12号链接". The number mustn't be part of a longer word, number
// or decimal, or a viewer could be sent to a product that nobody named.
fn product_at(show: Show, characters: [Cluster], at: Size) -> Match? {
  require at < characters.size
  claim if result is some(found) {
    at < found.end <= characters.size
      and found.token is :product(number)
      and found.picture_width is none
      and show.has_product(number)
      and symbols_make_link(characters, at, found.end, number)
  }

  has_hash = is_symbol(characters, at, '#')
  if not has_hash and follows_alphanumeric(characters, at) { return none }
  start = if has_hash { at + 1 } else { at }
  (number, end) = try number_at(characters, start)
  if not show.has_product(number) or is_part_of_decimal(characters, start, end) { return none }

  if characters[end - 1].is_bare and has_link_suffix(characters, end) {
    return Match { token: :product(number), end: end + 3 }
  }

  if not has_hash or precedes_alphanumeric(characters, end) { return none }
  Match { token: :product(number), end }
}

// Returns a number and the position after it, or none if there are no digits or it's too large to
// be any product's. A digit with invisibles attached is the last.
fn number_at(characters: [Cluster], start: Size) -> (u64, Size)? {
  proved require start <= characters.size
  claim if result is some((number, end)) {
    start < end <= characters.size
      and can_spell_token(characters[start..end])
      and spells_number(symbols(characters[start..end]), number)
  }

  var number: u64 = 0, end = start
  while last_symbol_at(characters, end) is some(c) and c.to_digit(10) is some(digit) {
    // The digits so far spell the number so far.
    invariant start <= end <= characters.size
      and spells_number(symbols(characters[start..end]), number)

    tens = try number.checked_mul(10)
    number = try tens.checked_add(u64(digit))
    end += 1
    if not characters[end - 1].is_bare { break }
  }

  if end == start { none } else { (number, end) }
}

fn has_link_suffix(characters: [Cluster], at: Size) -> Bool {
  claim if result {
    at + 3 <= characters.size
      and can_spell_token(characters[at..at + 3])
      and ends_with_suffix(symbols(characters[at..at + 3]))
  }

  is_symbol(characters, at, '号')
    and is_symbol(characters, at + 1, '链')
    and last_symbol_at(characters, at + 2) == '接'
}

// Returns the ordinary form of the character at a position. It's none if anything is attached to
// the character, so that the keycap 1️⃣ isn't a digit.
fn symbol_at(characters: [Cluster], at: Int) -> Char? {
  cluster = try characters.get(at)
  if cluster.is_bare { fold_char(cluster.base) } else { none }
}

// Does the same for the last character of an emote or a link, which may have invisibles attached.
fn last_symbol_at(characters: [Cluster], at: Int) -> Char? {
  cluster = try characters.get(at)
  if cluster.looks_bare { fold_char(cluster.base) } else { none }
}

fn is_symbol(characters: [Cluster], at: Int, symbol: Char) -> Bool {
  symbol_at(characters, at) == symbol
}

// Whether a position is between two Latin letters or digits.
fn is_inside_word(characters: [Cluster], at: Size) -> Bool {
  require at <= characters.size
  proved require clusters.are_adjacent(characters)
  claim result or not divides_word(characters, start_of(characters, at))

  proof clusters.clusters_are_in_order(characters)
  follows(characters, at, i => is_in_word(characters, i))
    and precedes(characters, at, i => is_in_word(characters, i))
}

// Unlike the rules for numbers and addresses, this takes in the Latin letters beyond ASCII.
fn is_in_word(characters: [Cluster], at: Int) -> Bool {
  cluster = characters.get(at) else return false
  is_alphanumeric(characters, at)
    or (cluster.base is '\u{c0}'..='\u{24f}' | '\u{1e00}'..='\u{1eff}'
      and cluster.base is not '×' | '÷')
}

fn follows_alphanumeric(characters: [Cluster], at: Size) -> Bool {
  require at <= characters.size
  claim result or is_apart_before(characters, at)

  follows(characters, at, i => is_alphanumeric(characters, i))
}

fn precedes_alphanumeric(characters: [Cluster], at: Size) -> Bool {
  claim result or is_apart_after(characters, at)

  precedes(characters, at, i => is_alphanumeric(characters, i))
}

// Whether a single dot joins the number at `start..end` to another digit.
fn is_part_of_decimal(characters: [Cluster], start: Size, end: Size) -> Bool {
  require start <= characters.size
  claim result or is_apart_from_points(characters, start, end)

  follows(characters, start, i => is_dot(characters, i) and follows_digit(characters, i))
    or precedes(characters, end, i => is_dot(characters, i) and precedes_digit(characters, i + 1))
}

fn follows_digit(characters: [Cluster], at: Size) -> Bool {
  require at <= characters.size
  claim result or not has_digit_before(characters, at)

  follows(characters, at, i => is_digit(characters, i))
}

fn precedes_digit(characters: [Cluster], at: Size) -> Bool {
  claim result or not has_digit_after(characters, at)

  precedes(characters, at, i => is_digit(characters, i))
}

// Whether a character that matches is drawn just before a position. This looks past characters of
// no width, and cleaning leaves only a few of those in a row.
inline fn follows(characters: [Cluster], at: Size, matches: fn(Size) -> Bool) -> Bool {
  for i in reverse 0..at {
    if matches(i) { return true }
    if characters[i].width > 0 { break }
  }

  false
}

// Whether one is drawn just after it.
inline fn precedes(characters: [Cluster], at: Size, matches: fn(Size) -> Bool) -> Bool {
  for i in at..characters.size {
    if matches(i) { return true }
    if characters[i].width > 0 { break }
  }

  false
}

// These three match an ASCII character in either form, whatever is attached to it.
fn is_alphanumeric(characters: [Cluster], at: Int) -> Bool {
  characters.get(at) is some(cluster)
    and fold_char(cluster.base) is '0'..='9' | 'A'..='Z' | 'a'..='z'
}

fn is_digit(characters: [Cluster], at: Int) -> Bool {
  characters.get(at) is some(cluster) and fold_char(cluster.base) is '0'..='9'
}

fn is_dot(characters: [Cluster], at: Int) -> Bool {
  characters.get(at) is some(cluster) and fold_char(cluster.base) == '.'
}
