import unicode

import ./samples { family, keycap_one, scotland, tables }

fn texts(text: Str) -> List<Text> {
  split(tables, text).map(cluster => copy text[cluster.start..cluster.end])
}

fn widths(text: Str) -> List<Size> { split(tables, text).map(cluster => cluster.width) }

test "each of these is one visible character" {
  text = each(
    "好",
    "e\u{301}",
    "🇨🇳",
    "👍🏽",
    family,
    keycap_one,
    scotland,
    "क्षि",
    "\u{1100}\u{1161}\u{11a8}",
  )
  expect texts("a{text}b") == ["a", text, "b"]
}

test "flags pair up from the left" { expect texts("🇨🇳🇸🇬🇨") == ["🇨🇳", "🇸🇬", "🇨"] }

test "a character is as wide as its code points together" {
  expect widths("a好e\u{301}क्षि") == [1, 2, 1, 3]
}

test "an emoji that the font knows takes two columns" {
  expect widths("🇨🇳👍🏽{family}{keycap_one}{scotland}") == [2, 2, 2, 2, 2]
}

test "a lone code point keeps its own width, even if it's listed as a sequence" {
  expect split(Tables.new([], ["❤"]), "❤")[0].width == 1
}

test "a made-up emoji is as wide as its parts" {
  expect widths("👨\u{200d}".repeat(49) + "👨") == [100]
  expect widths("🇳🇨") == [4]
}

// There's one character of each category, apart from the controls that cleaning removes.
const alphabet: List<Char> = (
  "a\u{301}\u{94d}\u{fe0f}\u{200c}\u{200d}\u{93e}\u{600}🇨👨क"
    + "\u{1100}\u{1161}\u{11a8}\u{ac00}\u{ac01}"
).char_list()

fn agrees_with_unicode(chars: [Char]) -> Bool {
  text = Text.from_chars(chars)
  texts(text) == unicode.graphemes(text).map(grapheme => copy grapheme)
}

test "every four categories in a row are grouped as Unicode groups them" {
  for a in alphabet {
    for b in alphabet {
      for c in alphabet {
        for d in alphabet { expect agrees_with_unicode([a, b, c, d]) }
      }
    }
  }
}

type AlphabetIndex = Int where 0 <= it < 16

test "longer texts are grouped as Unicode groups them" (indexes: List<AlphabetIndex>) {
  expect agrees_with_unicode(indexes.map(i => alphabet[i]))
}
