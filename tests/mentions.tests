// Tests mentions, when there's no list of people.

import ./helpers { pieces_of }
import /src/samples { keycap_one }

test "a mention carries its name in ordinary forms" {
  typed = each("@Li_2", "＠Ｌｉ＿２")
  expect pieces_of("666{typed} hi") == ["666", "mention Li_2: {typed}", " hi"]
}

test "a name may have any letters, accents, hyphens and middle dots" {
  name = each("主播", "e\u{301}-b", "古丽·阿里")
  expect pieces_of("@{name}") == ["mention {name}: @{name}"]
}

test "a name ends at a space, punctuation or an emoji" {
  rest = each(" 好", "\u{3000}好", "，好", ".com", "🇨🇳", keycap_one)
  expect pieces_of("@主播{rest}") == ["mention 主播: @主播", rest]
}

test "a character of no width doesn't end a name, or begin one" {
  expect pieces_of("@小美\u{1160}美") == ["mention 小美\u{1160}美: @小美\u{1160}美"]
  expect pieces_of("@\u{1160}") == ["@\u{1160}"]
}

test "a name ends at another token" {
  expect pieces_of("@a@b[doge]") == ["mention a: @a", "mention b: @b", "emote 1: [doge]"]
  expect pieces_of("@主播3号链接多少钱") == ["mention 主播: @主播", "product 3: 3号链接", "多少钱"]
  expect pieces_of("@3号链接") == ["@", "product 3: 3号链接"]
}

test "an @ with no name, or in an email address, is text" {
  typed = each("@", "@ a", "@@", "li@example.com", "ｌｉ＠１６３．ｃｏｍ")
  expect pieces_of(typed) == [typed]
}
