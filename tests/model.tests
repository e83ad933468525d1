// Compares the library with a slow, plain version on generated comments. The plain version shares
// only the sample tables with the library, and takes its visible characters from `unicode`.

import unicode

import /comments { tokenize }
import /src/cleaning { clean }
import /src/pieces { Line, Piece, Token }
import /src/samples { family, sample_show, tables }

// What comments are made from, with a | between one fragment and the next.
const links = "#|＃|1|2|３|0|号链接|号|#12|3号链接"
const mentions = "@|＠|a|Ｂ|好|_|.| |@a"
const emotes = "[|]|【|】|doge|比心|[doge]|【比心】"
const emoji = "🇨|🇳|🇨🇳|👍|🏽|{family}|\u{200d}|\u{fe0f}\u{20e3}"
const clutter = "\u{301}|\u{301}\u{301}\u{301}|\u{1161}|\u{93e}|\u{202e}|\u{200b}|\n"
const fragments: List<Text> = parts("{links}|{mentions}|{emotes}|{emoji}|{clutter}")

fn parts(text: Str) -> List<Text> { text.split('|').map(part => copy part) }

type Fragment = Int where 0 <= it < fragments.size

fn plain_clean(raw: Str) -> Text {
  var kept = "", accents = 4
  for c in raw.replace("\n", " ").replace("\u{202e}", "").replace("\u{200b}", "").chars {
    is_accent = c is '\u{301}' | '\u{20e3}' | '\u{1161}'
    if is_accent { accents += 1 }
    if not is_accent and c is not '\u{200d}' | '\u{fe0f}' | '\u{93e}' | '🏽' { accents = 0 }
    if not is_accent or accents <= 4 { kept.push_char(c) }
  }

  kept
}

fn plain_width(character: Str) -> Int {
  if tables.has_emoji(character) { return 2 }
  character.char_list().sum(c => tables.traits(c).width)
}

fn ordinary(character: Str) -> Text {
  pairs = [("＃", "#"), ("３", "3"), ("＠", "@"), ("Ｂ", "B"), ("【", "["), ("】", "]")]
  var text = copy character
  for (typed, meant) in pairs { text = text.replace(typed, meant) }
  text
}

fn starts_alphanumeric(text: Str) -> Bool {
  text.get(0) is some(byte) and (byte.is_letter() or byte.is_digit())
}

// `before` is the character before a stretch of the comment, and `after` is the one after it.
fn plain_product(before: Str, typed: Str, after: Str) -> Token? {
  digits = typed.trim_prefix("#").trim_suffix("号链接")
  number = try digits.to_u64()
  if digits == typed or number is not 1 | 3 | 12 { return none }
  if not typed.starts_with("#") and starts_alphanumeric(before) { return none }
  if not typed.ends_with("号链接") and starts_alphanumeric(after) { return none }
  :product(number)
}

// Returns the longest emote or link that starts at a character, and where it ends.
fn plain_emote_or_link(characters: [Text], start: Int) -> (Token, Int)? {
  for end in reverse start + 1..characters.size + 1 {
    typed = characters[start..end].join("")
    if typed == "[doge]" { return (:emote(1), end) }
    if typed == "[比心]" { return (:emote(2), end) }
    if plain_product(at(characters, start - 1), typed, at(characters, end)) is some(token) {
      return (token, end)
    }
  }

  none
}

fn at(characters: [Text], index: Int) -> Text { characters.get(index) else "" }

fn plain_mention(characters: [Text], start: Int) -> (Token, Int)? {
  if characters[start] != "@" { return none }

  var end = start + 1
  while end < characters.size and plain_emote_or_link(characters, end) is none {
    first = characters[end].char_list()[0]
    if not (tables.traits(first).is_letter or first == '_') or tables.has_emoji(characters[end]) {
      break
    }

    end += 1
  }

  is_email = starts_alphanumeric(at(characters, start - 1))
    and at(characters, end) == "."
    and starts_alphanumeric(at(characters, end + 1))
  if end == start + 1 or is_email { return none }
  (:mention(characters[start + 1..end].join("")), end)
}

// The least that trimming can keep or drop.
data Unit { token: Token, text: Text, width: Size, starts_token: Bool }

fn plain_units(cleaned: Str) -> List<Unit> {
  typed = unicode.graphemes(cleaned).map(character => copy character)
  characters = typed.map(character => ordinary(character))
  var units = List<Unit>(), start = 0
  while start < typed.size {
    (token, end) = plain_emote_or_link(characters, start)
      else plain_mention(characters, start)
      else (Token.text, start + 1)
    whole = typed[start..end]
    if token is :text | :mention(_) {
      for i, text in whole {
        starts_token = i == 0 and token is not :text
        units.push(Unit { token, text, width: plain_width(text), starts_token })
      }
    } else {
      width = match token {
        :emote(1) => 3
        :emote(_) => 2
        else => whole.sum(text => plain_width(text))
      }

      units.push(Unit { token, text: whole.join(""), width, starts_token: true })
    }

    start = end
  }

  units
}

fn plain_line(units: [Unit]) -> Line {
  var line = Line { text: "", pieces: [], width: 0 }
  for i, unit in units {
    start = line.text.size
    if i == 0 or unit.starts_token or unit.token != units[i - 1].token {
      line.pieces.push(Piece { token: unit.token, start, end: start, width: 0 })
    }

    edit piece = line.pieces[line.pieces.size - 1]
    piece.end += unit.text.size
    piece.width += unit.width
    line.text.add(unit.text)
    line.width += unit.width
  }

  line
}

fn plain_trimmed(units: [Unit], max_width: Int) -> Line {
  if plain_line(units).width <= max_width { return plain_line(units) }

  ellipsis = Unit { token: :ellipsis, text: "…", width: 2, starts_token: true }
  for count in reverse 0..units.size {
    line = plain_line((copy units[..count]) + [ellipsis])
    if line.width <= max_width { return line }
  }

  plain_line([])
}

fn check_at_every_width(raw: Str) {
  units = plain_units(plain_clean(raw))
  full = plain_line(units)
  for max_width in 0..=full.width {
    comment = tokenize(tables, sample_show, raw, max_width)
    expect comment.full == full
    expect comment.trimmed == plain_trimmed(units, max_width)
  }
}

type Fragments = List<Fragment> where it.size <= 16

test "generated comments agree with the plain version" (typed: Fragments) {
  check_at_every_width(typed.map(i => fragments[i]).join(""))
}

test "every three fragments in a row agree with the plain version" {
  set_time_limit(120s)
  for a in fragments {
    for b in fragments {
      for c in fragments { check_at_every_width(a + b + c) }
    }
  }
}

test "any bytes are cleaned once and for all, and trimmed to fit" (raw: List<u8>, max_width: u8) {
  comment = tokenize(tables, sample_show, raw, max_width)
  expect clean(tables, comment.full.text) == comment.full.text
  expect comment.trimmed.width <= max_width
}
