// Compares the library with a slow, plain version on generated comments, tables, shows and lists
// of people. That version, the generators and the comparisons are in model/.

import ./model/comparisons {
  compare_under_generated_host, compare_under_given_host, compare_under_sample_host,
}
import ./model/generators {
  Fragments, Invisibles, Listing, Parts, Spelling, fragments, invisible_chars, words,
}
import ./model/hosts { sample_host }
import /comments { tokenize }
import /src/char_tables { Category, Traits }
import /src/cleaning { clean }
import /src/people { Person }
import /src/pieces { Line, Token }
import /src/samples { sample_show }
import /src/shows { Emote }

test "generated comments agree with the plain version" (typed: Fragments) {
  compare_under_sample_host(words(typed))
}

// What a viewer can tell of each piece.
fn looks(line: Line) -> List<(Token, Size)> { line.pieces.map(piece => (piece.token, piece.width)) }

// This doesn't use the plain version, which could share a mistake about what a token is.
test "invisibles on the end of every emote and link change nothing that's seen" (
  typed: Fragments,
  attached: Invisibles,
) {
  padding = Text.from_chars(attached.map(i => invisible_chars[i]))
  line = tokenize(samples.tables, sample_show, words(typed), 0).full
  padded = line.pieces.map(piece => {
    ending = if piece.token is :emote(_) | :product(_) { padding } else { "" }
    line.text[piece.start..piece.end] + ending
  })

  expect looks(tokenize(samples.tables, sample_show, padded.join(""), 0).full) == looks(line)
}

test "every three fragments in a row agree with the plain version" {
  set_time_limit(120s)
  for a in fragments {
    for b in fragments {
      for c in fragments { compare_under_sample_host(a + b + c) }
    }
  }
}

test "every ASCII character, in either form, agrees with the plain version around each token" {
  for code in 0x21..=0x7e {
    for form in [code, code + 0xfee0] {
      c = Char.of(u32(form)) else panic("it's a character")
      for raw in [
        "#1{c}",
        "{c}3号链接",
        "#1{c}5",
        "#1.{c}",
        "5{c}3号链接",
        "{c}.3号链接",
        "@a{c}b",
        "{c}@a.b",
        "a@b{c}c",
        "a@b.{c}",
        "{c}doge]",
        "[doge{c}",
      ] {
        compare_under_sample_host(raw)
      }
    }
  }
}

test "generated tables and shows agree with the plain version" (typed: Parts, ellipsis: Traits) {
  compare_under_generated_host(typed, ellipsis)
}

test "generated lists of people agree with the plain version" (typed: Parts, ellipsis: Traits) {
  compare_under_generated_host(typed, ellipsis, has_list: true)
}

test "every two fragments after an @, with each start of them listed, agree with the plain version" {
  set_time_limit(120s)
  letter = fragments.find("a") else panic("it's a fragment")
  spelling = each(Spelling.all)
  listings: List<Listing> =
    [1, 2, 3, 4, 5, 6, 7, 8].map(size => Listing { id: u64(size % 4), size, spelling })
  for a in 0..fragments.size {
    for b in 0..fragments.size {
      typed: Parts = [:plain([letter]), :mention([a, b], listings), :plain([letter])]
      compare_under_generated_host(typed, sample_host.traits('…'), has_list: true)
    }
  }
}

test "every Latin letter, and those around them, agrees with the plain version beside a name or a link" {
  (first, last) = each((0xa0, 0x2ff), (0x1df0, 0x1f0f))
  for code in first..=last {
    c = Char.of(u32(code)) else panic("it's a character")
    var host = copy sample_host
    host.people = ["a", "{c}"].map(name => Person { id: u64(name.size), name: name.bytes })
    compare_under_given_host(host, "@a{c} @{c}a #1{c}3号链接")
  }
}

test "a run in or beside any token agrees with the plain version" {
  set_time_limit(120s)
  typed =
    each("[doge]", "[好]", "#10", "10号链接", "@好", "@好好a", "@@", "a@b.c", "#1.5").char_list()
  has_list = each(false, true)
  for i, c in typed {
    for size in [8, 9, 10, 14] {
      raw = Text.from_chars(typed[..i]) + "{c}".repeat(size) + Text.from_chars(typed[i + 1..])
      var host = copy sample_host
      host.emotes.push(Emote { id: 4, name: "好".repeat(10), width: 2 })
      host.products += [10, 10_000_000_000, 1000]
      if has_list {
        names = ["好", "好好a", "@", "好好好好好好好好好好"]
        host.people = names.map(name => Person { id: u64(name.size), name: name.bytes })
      }

      compare_under_given_host(host, raw + raw)
    }
  }
}

test "any fragment may have any category, with or without a width" {
  set_time_limit(120s)
  mention = fragments.find("@") else panic("it's a fragment")
  for i in 0..fragments.size {
    for category in Category.all {
      for (width, is_letter) in [(0, false), (1, true), (255, false)] {
        traits = Traits { category, width: u8(width), is_letter }
        compare_under_generated_host([:plain([mention]), :pile(i, traits), :link(7, :hash)], traits)
      }
    }
  }
}

test "what's attached to any character of an emote or a link may have any traits" {
  typed = each("[doge]", "#12", "3号链接", "#12号链接", "@a#12", "#12.5").char_list()
  traits = Traits { category: each(Category.all), width: each(0, 1), is_letter: false }
  for i in 1..=typed.size {
    var host = copy sample_host
    host.changed['~'] = traits
    for attached in ["~", "\u{fe0f}~", "~\u{fe0f}"] {
      compare_under_given_host(
        host,
        Text.from_chars(typed[..i]) + attached + Text.from_chars(typed[i..]),
      )
    }
  }
}

test "any bytes are cleaned once and for all, and trimmed to fit" (raw: List<u8>, max_width: u8) {
  comment = tokenize(samples.tables, sample_show, raw, max_width)
  expect clean(samples.tables, comment.full.text) == comment.full.text
  expect comment.trimmed.width <= max_width
}
