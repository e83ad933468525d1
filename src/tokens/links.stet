// Recognizes links to the show's products.

import ../clusters { Cluster, spell }
import ../folding { fold_char, ordinary_form }
import ../shows { Show }
import ../token_rules {
  ends_with_suffix, has_no_part_of_decimal, read_as_decimal, spells_link, spells_number,
  starts_with_hash,
}
import ./matches { Match, is_link, last_is_seen_as_its_base, seen_as, typed_as, typed_parts_join }
import ./neighbors { follows, is_ascii_alphanumeric, precedes }
import ./symbols { is_symbol, last_symbol_at }

part proofs/links

// Matches "#12", "12号链接" or "#12号链接". The number mustn't be part of a longer word, number
// or decimal, or a viewer could be sent to a product that nobody named.
pub fn link_at(show: Show, characters: [Cluster], at: Size) -> Match? {
  require at < characters.size
  claim if result is some(found) {
    at < found.end <= characters.size
      and found.token is :product(number)
      and found.picture_width is none
      and show.has_product(number)
      and symbols_make_link(characters, at, found.end, number)
  }

  has_hash = is_symbol(characters, at, '#')
  if not has_hash and follows_ascii_alphanumeric(characters, at) { return none }
  start = if has_hash { at + 1 } else { at }
  (number, end) = try number_at(characters, start)
  if not show.has_product(number) or is_part_of_decimal(characters, start, end) { return none }

  if characters[end - 1].is_bare and has_link_suffix(characters, end) {
    return Match { token: :product(number), end: end + 3 }
  }

  if not has_hash or precedes_ascii_alphanumeric(characters, end) { return none }
  Match { token: :product(number), end }
}

// Returns a number and the position after it, or none if there are no digits or it's too large to
// be any product's. A digit with invisibles attached is the last.
fn number_at(characters: [Cluster], start: Size) -> (u64, Size)? {
  proved require start <= characters.size
  claim if result is some((number, end)) {
    start < end <= characters.size
      and can_spell_token(characters[start..end])
      and spells_number(symbols(characters[start..end]), number)
  }

  var number: u64 = 0, end = start
  while last_symbol_at(characters, end) is some(c) and c.to_digit(10) is some(digit) {
    // The digits so far spell the number so far.
    invariant start <= end <= characters.size
      and spells_number(symbols(characters[start..end]), number)

    tens = try number.checked_mul(10)
    number = try tens.checked_add(u64(digit))
    end += 1
    if not characters[end - 1].is_bare { break }
  }

  if end == start { none } else { (number, end) }
}

fn has_link_suffix(characters: [Cluster], at: Size) -> Bool {
  claim if result {
    at + 3 <= characters.size
      and can_spell_token(characters[at..at + 3])
      and ends_with_suffix(symbols(characters[at..at + 3]))
  }

  is_symbol(characters, at, '号')
    and is_symbol(characters, at + 1, '链')
    and last_symbol_at(characters, at + 2) == '接'
}

fn follows_ascii_alphanumeric(characters: [Cluster], at: Size) -> Bool {
  require at <= characters.size
  claim result or is_apart_before(characters, at)

  follows(characters, at, i => is_ascii_alphanumeric(characters, i))
}

fn precedes_ascii_alphanumeric(characters: [Cluster], at: Size) -> Bool {
  claim result or is_apart_after(characters, at)

  precedes(characters, at, i => is_ascii_alphanumeric(characters, i))
}

// Whether a single dot joins the number at `start..end` to another digit.
fn is_part_of_decimal(characters: [Cluster], start: Size, end: Size) -> Bool {
  require start <= characters.size
  claim result or is_apart_from_points(characters, start, end)

  follows(characters, start, i => is_dot(characters, i) and follows_digit(characters, i))
    or precedes(characters, end, i => is_dot(characters, i) and precedes_digit(characters, i + 1))
}

fn follows_digit(characters: [Cluster], at: Size) -> Bool {
  require at <= characters.size
  claim result or not has_digit_before(characters, at)

  follows(characters, at, i => is_digit(characters, i))
}

fn precedes_digit(characters: [Cluster], at: Size) -> Bool {
  claim result or not has_digit_after(characters, at)

  precedes(characters, at, i => is_digit(characters, i))
}

// These two match either form, whatever is attached.
fn is_digit(characters: [Cluster], at: Int) -> Bool {
  characters.get(at) is some(cluster) and fold_char(cluster.base) is '0'..='9'
}

fn is_dot(characters: [Cluster], at: Int) -> Bool {
  characters.get(at) is some(cluster) and fold_char(cluster.base) == '.'
}
