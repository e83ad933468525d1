// Tests that an emoticon such as @_@ is text, when there's no list of people.

import ./helpers { pieces_of }

test "a name with no letter or digit is text, and so is an @ directly after it" {
  typed = each("好贵@_@", "＠＿＿＠", "@-@", "@·", "@_@好贵", "@_@_@好")
  expect pieces_of(typed) == [typed]
}

test "an emoticon hides no link, and no mention that comes later" {
  expect pieces_of("@_3号链接") == ["@_", "product 3: 3号链接"]
  before = each("@_@ ", "@_@@", "@_@好", "@_ ", "@")
  expect pieces_of("{before}@小美") == [copy before, "mention 小美: @小美"]
}

table Sign   | text: Str {
  underscore | "_"
  hyphen     | "-"
  middle_dot | "·"
  full_width | "＿"
  accented   | "_\u{301}"
  padded     | "-\u{1160}"
}

type Mouth = List<Sign> where it.size > 0
type Mouths = List<Mouth> where it.size > 0

test "no row of emoticons mentions anybody, whatever is around it" (mouths: Mouths) {
  eye = each("@", "＠")
  faces = mouths.map(mouth => eye + mouth.map(sign => sign.text).join("")).join("")
  typed = "{each("", "好贵", "ok", "@")}{faces}{each("", "@", "＠好贵", "@Tom", "@1", " 好")}"
  expect pieces_of(typed) == [typed]
}

test "one letter or digit anywhere in a name is enough" {
  expect pieces_of("@_1") == ["mention _1: @_1"]
  expect pieces_of("@Tom_@小美") == ["mention Tom_: @Tom_", "mention 小美: @小美"]
}
