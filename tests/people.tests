// Tests mentions with a list of people, and who is notified.

import ./helpers { among, describe, each_clutter, pieces_among }
import /comments { tokenize }
import /src/samples { family, keycap_one, sample_show, tables }

test "an @ mentions the person with the longest name that fits" {
  names = ["小美", "小美妈妈"]
  expect pieces_among(names, "@小美妈妈好") == ["person 2: @小美妈妈", "好"]
  expect pieces_among(names, "＠小美妈呀") == ["person 1: ＠小美", "妈呀"]
}

test "a listed name may hold anything" {
  name = each("Lily Wang", "小美🌸", "【官方】客服", "猫@主播", "@", "#2", family)
  expect pieces_among([name, "主播"], "@{name}好") == ["person 1: @{name}", "好"]
}

test "an @ with no listed name is text, and what follows is read as usual" {
  expect pieces_among([], "@主播这个多少钱") == ["@主播这个多少钱"]
  expect pieces_among(["主播"], "@路人@主播@#12")
    == ["@路人", "person 1: @主播", "@", "product 12: #12"]
  typed = each("@ 主播", "@\u{fe0f}主播", "主播@")
  expect pieces_among(["主播"], typed) == [typed]
}

test "a listed name is 1 to 32 whole visible characters" {
  typed = "@小美{each("\u{301}", "\u{200d}")}"
  expect pieces_among(["小美"], typed) == [typed]
  expect pieces_among([family.repeat(33), family.repeat(32)], "@{family.repeat(33)}")
    == ["person 2: @{family.repeat(32)}", family]
}

test "a listed name doesn't end between two Latin letters or digits" {
  clutter = each_clutter()
  typed = "@{each("Tom", "Ｔｏｍ", "小美3")}{clutter}{each("my", "２", keycap_one)}"
  expect pieces_among(["Tom", "Tom{clutter}", "小美3"], typed) == [typed]
}

const latin_names: List<Str> = ["Tom", "José", "Nguy", "小美", "小美é"]

test "a listed name doesn't end inside a word that has accented letters" {
  typed = each("@Tomás", "@Josée", "@José２", "@Nguyễn", "@Tom\u{1160}ás")
  comment = among(latin_names, typed)
  expect describe(comment.full) == [typed] and comment.to_notify.is_empty()
  expect pieces_among(latin_names, "@小美éa") == ["person 4: @小美", "éa"]
}

test "a listed name may end before a sign or another script, and a link before an accented letter" {
  expect pieces_among(latin_names, "@José好") == ["person 2: @José", "好"]
  expect pieces_among(latin_names, "@Tom×2") == ["person 1: @Tom", "×2"]
  expect pieces_among(latin_names, "#12é") == ["product 12: #12", "é"]
}

test "a listed name takes no part of an emote or a link" {
  (token, typed) = each(("product 3", "3号链接"), ("product 12", "#12"), ("emote 1", "[doge]"))
  part = Text.from_chars(typed.char_list().first_items(each(1..=6)))
  expect pieces_among(["主播{part}", "主播{typed}好", "主播"], "@主播{typed}好")
    == ["person 3: @主播", "{token}: {typed}", "好"]
}

test "with a list, an emoticon is read as any other @ is" {
  expect pieces_among(["主播"], "@_@主播") == ["@_", "person 1: @主播"]
  expect pieces_among(["_"], "@_@") == ["person 1: @_", "@"]
}

test "an email address mentions nobody, whoever is listed" {
  expect pieces_among([each("qq", "qq.", "qq.com")], "张三@qq.com") == ["张三@qq.com"]
  expect pieces_among([".com"], "张三@.com") == ["张三", "person 1: @.com"]
}

test "the mention of a listed person is kept whole or not at all" {
  max_width = each(6..=16)
  expect among(["小美", "小美妈妈"], "谢谢@小美妈妈真好", max_width).trimmed.text
    == if max_width < 15 { "谢谢…" } else { "谢谢@小美妈妈…" }
}

test "each person is notified once, in order of first mention, whatever was trimmed away" {
  comment = among(["主播", "小美", "Tom", "路人"], "@小美@主播@Tom@主播@小美", each(0, 8, 40))
  expect comment.to_notify == [2, 1, 3]
}

test "nobody is notified without a list, or with an empty one" {
  expect tokenize(tables, sample_show, "@主播", 40).to_notify.is_empty()
  expect among([], "@主播").to_notify.is_empty()
}
