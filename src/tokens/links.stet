// Recognizes links to the show's products.

import ../clusters { Cluster, clusters_are_in_order }
import ../folding { fold_char }
import ../rules/cluster_rules { are_adjacent, cover_and_match }
import ../rules/folding_rules { ordinary_form }
import ../rules/token_rules {
  ends_with_suffix, has_no_part_of_decimal, read_as_decimal, spells_link, spells_number,
  starts_with_hash, suffix_size,
}
import ../shows { Show }
import ./matches { Match, is_link, last_is_seen_as_its_base, seen_as, typed_as, typed_parts_join }
import ./neighbors { follows, is_ascii_alphanumeric, precedes }
import ./symbols { can_go_on, goes_on_with, is_symbol, last_symbol_at }

part proofs/links

const suffix = ['号', '链', '接']

// Matches "#12", "12号链接" or "#12号链接". The number mustn't be part of a longer word, number
// or decimal, or a viewer could be sent to a product that nobody named.
pub fn link_at(show: Show, clusters: [Cluster], at: Size) -> Match? {
  require at < clusters.size
  claim if result is some(found) {
    at < found.end <= clusters.size
      and found.token is :product(number)
      and found.picture_width is none
      and show.has_product(number)
      and symbols_make_link(clusters, at, found.end, number)
  }

  has_hash = is_symbol(clusters, at, '#')
  if not has_hash and follows_ascii_alphanumeric(clusters, at) { return none }
  start = if has_hash { at + 1 } else { at }
  (number, end) = try number_at(clusters, start)
  if not show.has_product(number) or is_part_of_decimal(clusters, start, end) { return none }

  if has_suffix(clusters, end) {
    return Match { token: :product(number), end: end + suffix.size }
  }

  if not has_hash or precedes_ascii_alphanumeric(clusters, end) { return none }
  Match { token: :product(number), end }
}

// Returns a number and the position after it, or none if there are no digits or it's too large to
// be any product's.
fn number_at(clusters: [Cluster], start: Size) -> (u64, Size)? {
  proved require start <= clusters.size
  claim if result is some((number, end)) {
    start < end <= clusters.size
      and can_spell_token(clusters[start..end])
      and spells_number(symbols(clusters[start..end]), number)
  }

  var number: u64 = 0, end = start
  while last_symbol_at(clusters, end) is some(c) and c.to_digit(10) is some(digit) {
    // The digits so far spell the number so far.
    invariant start <= end <= clusters.size and spells_number(symbols(clusters[start..end]), number)

    tens = try number.checked_mul(10)
    number = try tens.checked_add(u64(digit))
    end += 1
    if not can_go_on(clusters, end) { break }
  }

  if end == start { none } else { (number, end) }
}

// Whether the suffix follows the number that ends at `end`.
fn has_suffix(clusters: [Cluster], end: Size) -> Bool {
  proved require 0 < end <= clusters.size
  claim if result {
    end + suffix.size <= clusters.size
      and can_spell_token(clusters[end - 1..end + suffix.size])
      and ends_with_suffix(symbols(clusters[end..end + suffix.size]))
  }

  goes_on_with(clusters, end, suffix)
}

fn follows_ascii_alphanumeric(clusters: [Cluster], at: Size) -> Bool {
  require at <= clusters.size
  claim result or is_apart_before(clusters, at)

  follows(clusters, at, i => is_ascii_alphanumeric(clusters, i))
}

fn precedes_ascii_alphanumeric(clusters: [Cluster], at: Size) -> Bool {
  claim result or is_apart_after(clusters, at)

  precedes(clusters, at, i => is_ascii_alphanumeric(clusters, i))
}

// Whether a single dot joins the number at `start..end` to another digit.
fn is_part_of_decimal(clusters: [Cluster], start: Size, end: Size) -> Bool {
  require start <= clusters.size
  claim result or is_apart_from_points(clusters, start, end)

  follows(clusters, start, i => is_dot(clusters, i) and follows_digit(clusters, i))
    or precedes(clusters, end, i => is_dot(clusters, i) and precedes_digit(clusters, i + 1))
}

fn follows_digit(clusters: [Cluster], at: Size) -> Bool {
  require at <= clusters.size
  claim result or not has_digit_before(clusters, at)

  follows(clusters, at, i => is_digit(clusters, i))
}

fn precedes_digit(clusters: [Cluster], at: Size) -> Bool {
  claim result or not has_digit_after(clusters, at)

  precedes(clusters, at, i => is_digit(clusters, i))
}

// These two match either form, whatever is attached.
fn is_digit(clusters: [Cluster], at: Int) -> Bool {
  clusters.get(at) is some(cluster) and fold_char(cluster.base) is '0'..='9'
}

fn is_dot(clusters: [Cluster], at: Int) -> Bool {
  clusters.get(at) is some(cluster) and fold_char(cluster.base) == '.'
}
