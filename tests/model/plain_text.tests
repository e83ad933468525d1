// The plain version of cleaning, and of visible characters, which it takes from `unicode`.

import unicode

import ./hosts { Host }
import /src/char_tables { Category, Traits }

pub fn plain_clean(host: Host, raw: Str) -> Text {
  var kept = "", accents = 4, invisibles = 8
  for c in raw.replace("\n", " ").replace("\u{202e}", "").chars {
    Traits { category, width, .. } = host.traits(c)
    if category is :control { continue }
    is_attached = category is :extend | :joiner
    if category is :accent | :linker or (width == 0 and not is_attached) {
      accents += 1
      if accents <= 4 { kept.push_char(c) }
    } else {
      if not is_attached and category is not :spacing_mark { accents = 0 }
      invisibles = if width == 0 { invisibles + 1 } else { 0 }
      if invisibles <= 8 { kept.push_char(c) }
    }
  }

  kept
}

// A code point that really has this category.
table stand_in(category: Category) -> Char {
  :other              => 'a'
  :control            => '\u{200b}'
  :accent             => '\u{301}'
  :linker             => '\u{94d}'
  :extend             => '\u{fe0f}'
  :joiner             => '\u{200d}'
  :spacing_mark       => '\u{93e}'
  :prepend            => '\u{600}'
  :regional_indicator => '🇨'
  :pictograph         => '👨'
  :consonant          => 'क'
  :hangul_l           => '\u{1100}'
  :hangul_v           => '\u{1161}'
  :hangul_t           => '\u{11a8}'
  :hangul_lv          => '\u{ac00}'
  :hangul_lvt         => '\u{ac01}'
}

// `unicode` has its own tables, so it's given stand-ins to group.
pub fn plain_split(host: Host, text: Str) -> List<Text> {
  chars = text.char_list()
  stand_ins = Text.from_chars(chars.map(c => stand_in(host.traits(c).category)))
  var clusters = List<Text>(), start = 0
  for group in unicode.graphemes(stand_ins) {
    end = start + group.char_count()
    clusters.push(Text.from_chars(chars[start..end]))
    start = end
  }

  clusters
}

pub fn plain_width(host: Host, cluster: Text) -> Int {
  if host.is_sequence(cluster) { return 2 }
  cluster.char_list().sum(c => Int(host.traits(c).width))
}

pub fn ordinary(text: Str) -> Text {
  // NFKC would go on to take the ordinary macron apart.
  narrow = text.replace("￣", "¯").char_list().map(c => {
    if c is '！'..='｠' | '￠'..='￦' | '\u{3000}' { unicode.nfkc("{c}") } else { "{c}" }
  })

  narrow.join("").replace("【", "[").replace("】", "]")
}

// A visible character, in ordinary forms.
pub data PlainCluster {
  text: Text = "",
  base: Text = "",
  // Just the base if the rest is invisibles after it, and otherwise all of the text.
  seen: Text = "",
  is_letter: Bool = false,
  has_width: Bool = false,
}

pub fn plain_cluster(host: Host, typed: Text) -> PlainCluster {
  chars = typed.char_list()
  base = chars.first_where(c => host.traits(c).category is not :prepend) else chars[chars.size - 1]
  is_letter = host.traits(base).is_letter and not host.is_sequence(typed)
  has_width = plain_width(host, typed) > 0
  looks_like_base = chars[0] == base and chars[1..].all(c => host.is_invisible(c))
  PlainCluster {
    text: ordinary(typed),
    base: ordinary("{base}"),
    seen: ordinary(if looks_like_base { "{base}" } else { typed }),
    is_letter,
    has_width,
  }
}
