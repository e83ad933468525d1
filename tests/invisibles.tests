// Tests the invisibles that an emote or a link may end with.

import ./helpers { describe, full, pieces_among, pieces_of, trimmed }
import /src/samples { keycap_one }

test "invisibles on the last character of an emote or a link belong to its piece" {
  (token, typed, rest, width) = each(
    ("product 3", "3号链接\u{fe0f}", "", 7),
    ("product 12", "＃１２\u{200c}\u{200d}", "", 6),
    ("emote 1", "[doge]\u{fe0f}", "好", 3),
    ("product 12", "#12\u{fe0f}", "号链接", 3),
  )
  line = full(typed + rest)
  expect describe(line)[0] == "{token}: {typed}" and line.pieces[0].width == width
  expect describe(line)[1..] == pieces_of(rest)
}

test "an emote or a link with an invisible on its end is kept whole or not at all" {
  start = "{"好看".repeat(8)}呀"
  expect trimmed("{start}3号链接\u{fe0f}", 40).text == "{start}…"
  expect trimmed("{start}呀[doge]\u{fe0f}好", 41).text == "{start}呀[doge]\u{fe0f}好"
}

test "no name takes a link that has an invisible on its end" {
  (typed, link) = ("@主播3号链接\u{fe0f}", "product 3: 3号链接\u{fe0f}")
  expect pieces_of(typed) == ["mention 主播: @主播", link]
  expect pieces_among(["主播", "主播3号链接"], typed) == ["person 1: @主播", link]
}

test "anything else on the last character, or an invisible on an earlier one, makes it text" {
  typed = each(
    "#{keycap_one}",
    "[doge]\u{fe0f}\u{301}",
    "[doge]\u{301}\u{fe0f}",
    "[doge\u{600}]\u{fe0f}",
    "3号链接🏽",
    "3\u{fe0f}号链接",
    "3号链\u{fe0f}接",
    "#\u{fe0f}12",
    "#1\u{fe0f}2",
    "[\u{fe0f}doge]",
  )
  expect pieces_of(typed) == [typed]
}

test "an invisible doesn't make a link of a longer number, a decimal or another show's product" {
  typed = each("#12\u{fe0f}3", "#12\u{fe0f}a", "#12\u{fe0f}.5", "#99\u{fe0f}")
  expect pieces_of(typed) == [typed]
}
