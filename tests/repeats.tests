// Tests how long runs are shortened.

import ./helpers { among, describe, full, trimmed }
import /comments { tokenize, tokenize_with_people }
import /src/people { People, Person }
import /src/samples { family, sample_show, tables }
import /src/shows { Emote, Show }

test "a long run is shortened to three in the trimmed line alone" {
  typed = "{"哈".repeat(30)}3号链接还有吗"
  comment = tokenize(tables, sample_show, typed, 40)
  expect describe(comment.trimmed) == ["哈哈哈", "product 3: 3号链接", "还有吗"]
  expect comment.trimmed.width == 19 and comment.full.width == 73 and comment.full.text == typed
}

test "a comment that fits keeps its runs" {
  typed = "哈".repeat(20)
  expect trimmed(typed, 40) == full(typed)
  expect trimmed(typed, each(6..=39)).text == "哈哈哈"
}

test "a shortened comment that's still too wide is trimmed from there" {
  expect trimmed("哈".repeat(20), each(4, 5)).text == "哈…"
  expect trimmed("哈".repeat(20), each(1, -1)).text == ""
  expect trimmed("{"哈".repeat(12)}主播看看这件", each(16, 17)).text == "哈哈哈主播看看…"
}

test "a run of nine stays" {
  expect trimmed("{"哈".repeat(10)}好看", 20).text == "哈哈哈好看"
  expect trimmed("{"哈".repeat(9)}好看", 20).text == "{"哈".repeat(9)}…"
}

test "every run is shortened, even if one would be enough" {
  (a, b) = each(("👍", "👍🏽"), ("6", "６"), ("🇨🇳", "🇨🇦"), ("e\u{301}", "e\u{302}"), (family, " "))
  typed = a.repeat(12) + b.repeat(12)
  expect trimmed(typed, full(typed).width - 1).text == a.repeat(3) + b.repeat(3)
}

test "a mention that's shortened keeps its whole name" {
  name = "小美{"啊".repeat(30)}"
  expect describe(trimmed("@{name}", 40)) == ["mention {name}: @小美啊啊啊"]
  expect describe(trimmed("@{name}", 10)) == ["mention {name}: @小美啊", "ellipsis: …"]
}

test "a run inside an emote, a link or a listed person's mention stays" {
  name = "哈".repeat(10)
  show = Show.new(tables, [Emote { id: 7, name, width: 2 }], [1000, 10_000_000_000])
  people = People.new(tables, [Person { id: 1, name: name.bytes }])
  (token, typed) =
    each(("emote 7", "[{name}]"), ("product 10000000000", "#10000000000"), ("person 1", "@{name}"))
  comment = tokenize_with_people(tables, show, people, typed + "!".repeat(40), 40)
  expect describe(comment.trimmed) == ["{token}: {typed}", "!!!"]
}

test "a run is counted across pieces" {
  expect describe(trimmed("3号链{"接".repeat(10)}", 20)) == ["product 3: 3号链接", "接接"]
  expect describe(trimmed("{"#".repeat(10)}12", 10)) == ["###", "product 12: #12"]
  expect describe(trimmed("{"@".repeat(10)}小美", 10)) == ["@@@", "mention 小美: 小美"]
  expect describe(among(["哈哈哈哈"], "@{"哈".repeat(10)}", 10).trimmed) == ["person 1: @哈哈哈哈"]
}

test "shortening makes no new token" {
  show = Show.new(tables, [Emote { id: 7, name: "哈哈哈", width: 2 }], [1000])
  expect describe(tokenize(tables, show, "#10000000000[{"哈".repeat(10)}]", 20).trimmed)
    == ["#1000[哈哈哈]"]
}
