// The plain version of finding each kind of token.

import ./hosts { Host }
import ./plain_text { PlainCluster, ordinary, plain_clean }
import /src/people { Person }
import /src/pieces { Token }

fn is_ascii_alphanumeric(cluster: PlainCluster) -> Bool {
  cluster.base.get(0) is some(byte) and (byte.is_letter() or byte.is_digit())
}

fn is_latin_alphanumeric(cluster: PlainCluster) -> Bool {
  is_ascii_alphanumeric(cluster)
    or (("\u{c0}" <= cluster.base <= "\u{24f}" or "\u{1e00}" <= cluster.base <= "\u{1eff}")
      and cluster.base is not "×" | "÷")
}

fn at(clusters: [PlainCluster], index: Int) -> PlainCluster {
  clusters.get(index) else PlainCluster {}
}

// What a viewer sees beside a number or a name is the nearest character that takes any room.
fn touches(outward: [PlainCluster], matches: fn(PlainCluster) -> Bool) -> Bool {
  outward.first_where(next => next.has_width or matches(next)) is some(nearest) and matches(nearest)
}

// Reading outward from a number, a viewer sees a dot and then a digit.
fn is_joined_by_dot(outward: [PlainCluster]) -> Bool {
  for digit in 0..outward.size {
    for dot in 0..digit {
      if outward[dot].base == "." and "0123456789".contains(outward[digit].base) {
        others = (copy outward[..dot]) + outward[dot + 1..digit]
        if not others.any(other => other.has_width) { return true }
      }
    }
  }

  false
}

fn text_of(clusters: [PlainCluster]) -> Text { clusters.map(cluster => cluster.text).join("") }

// The last character of an emote or a link may have invisibles attached.
fn seen_text(clusters: [PlainCluster]) -> Text {
  last = clusters.size - 1
  text_of(clusters[..last]) + clusters[last].seen
}

fn plain_link(host: Host, clusters: [PlainCluster], start: Int, end: Int) -> Token? {
  seen = seen_text(clusters[start..end])
  digits = seen.trim_prefix("#").trim_suffix("号链接")
  number = try digits.to_u64()
  if digits == seen or seen.char_count() != end - start { return none }
  if not seen.starts_with("#") and touches(clusters[..start].reversed(), is_ascii_alphanumeric) {
    return none
  }

  if not seen.ends_with("号链接") and touches(clusters[end..], is_ascii_alphanumeric) {
    return none
  }

  before = clusters[..start + seen.count("#")]
  after = clusters[end - 3 * seen.count("号链接")..]
  if is_joined_by_dot(before.reversed()) or is_joined_by_dot(after) { return none }
  if host.products.has(number) { :product(number) } else { none }
}

fn plain_emote(host: Host, clusters: [PlainCluster]) -> Token? {
  [open, .., close] = clusters else return none
  if open.text != "[" or close.seen != "]" { return none }
  found = try host.emotes.first_where(emote => "[{ordinary(emote.name)}]" == seen_text(clusters))
  :emote(found.id)
}

// Returns the longest emote or link that starts at a character, and where it ends.
pub fn plain_emote_or_link(host: Host, clusters: [PlainCluster], start: Int) -> (Token, Int)? {
  for end in reverse start + 1..clusters.size + 1 {
    found = plain_emote(host, clusters[start..end]) else plain_link(host, clusters, start, end)
    if found is some(token) { return (token, end) }
  }

  none
}

// Returns where the name after the @ at `start` ends, as it's read without a list.
fn plain_name_end(host: Host, clusters: [PlainCluster], start: Int) -> Int {
  var end = start + 1
  while end < clusters.size
      and plain_emote_or_link(host, clusters, end) is not some((:product(_), _)) {
    next = clusters[end]
    is_accent = end > start + 1 and not next.has_width
    if not (next.is_letter or is_accent or next.base is "_" | "-" | "·") { break }
    end += 1
  }

  end
}

// If there's an @ at `start` whose name has no letter or digit, returns where the text that they
// make ends. That takes in an @ directly after the name.
pub fn plain_emoticon_end(host: Host, clusters: [PlainCluster], start: Int) -> Int? {
  if host.people is not none or clusters[start].text != "@" { return none }
  end = plain_name_end(host, clusters, start)
  if end == start + 1 or clusters[start + 1..end].any(next => next.is_letter) { return none }
  if at(clusters, end).text == "@" { end + 1 } else { end }
}

pub fn plain_mention(host: Host, clusters: [PlainCluster], start: Int) -> (Token, Int)? {
  if clusters[start].text != "@" { return none }

  end = plain_name_end(host, clusters, start)
  before = at(clusters, start - 1)
  name = text_of(clusters[start + 1..end])
  is_email = (before.is_letter or before.text is "_" | "-" | "+")
    and name.size == name.char_count()
    and at(clusters, end).text == "."
    and is_ascii_alphanumeric(at(clusters, end + 1))
  if end > start + 1 and is_email { return none }
  if host.people is some(listed) { return plain_person(host, listed, clusters, start) }
  if end == start + 1 { none } else { (:mention(name), end) }
}

fn comparable(text: Str) -> Text { ordinary(text).replace("\u{fe0f}", "").lower_ascii() }

// Tries every name at every length.
fn plain_person(
  host: Host,
  listed: [Person],
  clusters: [PlainCluster],
  start: Int,
) -> (Token, Int)? {
  taken = in_emotes_and_links(host, clusters)
  for end in reverse start + 2..min(start + 33, clusters.size) + 1 {
    if taken.any(i => start <= i < end) { continue }
    sides = [clusters[..end].reversed(), copy clusters[end..]]
    if sides.all(outward => touches(outward, is_latin_alphanumeric)) { continue }

    typed = comparable(text_of(clusters[start + 1..end]))
    for person in listed {
      name = comparable(plain_clean(host, person.name.utf8_lossy()))
      if name.trim() == typed and typed != "" { return (:person(person.id), end) }
    }
  }

  none
}

// The positions that emotes and links take when nobody is mentioned.
fn in_emotes_and_links(host: Host, clusters: [PlainCluster]) -> List<Int> {
  var taken = List<Int>()
  for start in 0..clusters.size {
    if not taken.has(start) and plain_emote_or_link(host, clusters, start) is some((_, end)) {
      for i in start..end { taken.push(i) }
    }
  }

  taken
}
