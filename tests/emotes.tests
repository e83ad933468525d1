// Tests emotes.

import ./helpers { describe, full, pieces_of }
import /comments { tokenize }
import /src/samples { tables }
import /src/shows { Emote, Show }

test "an emote of this show is recognized in every form" {
  typed = each("[doge]", "［ｄｏｇｅ］", "【doge】", "[doge】")
  expect pieces_of("a{typed}b") == ["a", "emote 1: {typed}", "b"]
}

test "an emote's name may have spaces, emoji and full-width forms" {
  expect pieces_of("[OK\u{3000}👍🏽][比心]") == ["emote 3: [OK\u{3000}👍🏽]", "emote 2: [比心]"]
}

test "an emote's name may have the first and last full-width forms" {
  (name, typed) = each(("ok!", "［ｏｋ！］"), ("ok~", "［ｏｋ～］"), ("ｏｋ！～", "[ok!~]"))
  show = Show.new(tables, [Emote { id: 7, name, width: 2 }], [])
  expect describe(tokenize(tables, show, typed, 0).full) == ["emote 7: {typed}"]
}

test "an emote's name may have a yuan sign, in either form" {
  (name, typed) = each(("¥100", "［￥１００］"), ("￥券", "[¥券]"))
  show = Show.new(tables, [Emote { id: 7, name, width: 2 }], [])
  expect describe(tokenize(tables, show, typed, 0).full) == ["emote 7: {typed}"]
}

test "anything else in brackets is text" {
  typed = each("[cat]", "[]", "[doge", "doge]", "[Doge]", "[ doge]", "[doge]\u{301}")
  expect pieces_of(typed) == [typed]
}

test "other brackets don't hide a token" {
  expect pieces_of("[[doge]]") == ["[", "emote 1: [doge]", "]"]
  expect pieces_of("【3号链接】") == ["【", "product 3: 3号链接", "】"]
}

test "an emote is as wide as its picture" { expect full("【ｄｏｇｅ】[比心]").width == 5 }
