import ./src/char_tables { CharRange, Traits }
import ./src/people { Person }
import ./src/samples { family, keycap_one, sample_show, scotland, tables }
import ./src/shows { Emote }

// Writes each piece as it was typed, with its token in front unless it's text.
fn describe(line: Line) -> List<Text> {
  line.pieces.map(piece => {
    typed = line.text[piece.start..piece.end]
    match piece.token {
      :text => copy typed
      :ellipsis => "ellipsis: {typed}"
      :emote(id) => "emote {id}: {typed}"
      :mention(name) => "mention {name}: {typed}"
      :person(id) => "person {id}: {typed}"
      :product(number) => "product {number}: {typed}"
    }
  })
}

fn full(raw: Str) -> Line { tokenize(tables, sample_show, raw, 0).full }

fn trimmed(raw: Str, max_width: Int) -> Line {
  tokenize(tables, sample_show, raw, max_width).trimmed
}

fn pieces_of(raw: Str) -> List<Text> { describe(full(raw)) }

test "an empty comment has no pieces" {
  expect full(each("", "\u{202e}")) == Line { text: "", pieces: [], width: 0 }
}

test "a product number in this show is a link, in every form" {
  typed = each("#12", "＃１２", "#１2", "#012", "12号链接", "１２号链接", "#12号链接")
  expect pieces_of("买{typed}吧") == ["买", "product 12: {typed}", "吧"]
  expect pieces_of(typed) == ["product 12: {typed}"]
}

test "links can follow one another" {
  expect pieces_of("#1#3号链接12号链接")
    == ["product 1: #1", "product 3: #3号链接", "product 12: 12号链接"]
}

test "a number that isn't in this show is text" {
  typed = each("#2", "#0", "2号链接", "#2号链接")
  expect pieces_of("买{typed}吧") == ["买{typed}吧"]
}

test "a number needs a hash or the whole suffix" {
  typed = each("12", "12号发货", "12号链", "#", "# 12", "号链接")
  expect pieces_of(typed) == [typed]
}

test "part of a longer number or word isn't a link" {
  typed = each(
    "#123",
    "112号链接",
    "#1st",
    "A12号链接",
    "#12\u{301}",
    "#1{keycap_one}",
    "1\u{200d}3号链接",
    "\u{600}13号链接",
    "#\u{fe0f}\u{20e3}12",
  )
  expect pieces_of(typed) == [typed]
}

test "a character of no width doesn't divide a number or a word" {
  filler = "\u{1160}".repeat(each(1, 4))
  typed = each("#1{filler}2", "1{filler}3号链接", "#1{filler}st", "A{filler}12号链接")
  expect pieces_of(typed) == [typed]
}

test "a character of no width doesn't hide a link that stands alone" {
  expect pieces_of("\u{fe0f}3号链接") == ["product 3: 3号链接"]
  expect pieces_of("好\u{1160}3号链接") == ["好\u{1160}", "product 3: 3号链接"]
  expect pieces_of("#1\u{1160} 2") == ["product 1: #1", "\u{1160} 2"]
}

test "a price or a date isn't a link" {
  typed = each("#9.9包邮", "9.9号链接", "#11.11狂欢", "＃１１．１１狂欢", "1.3号链接", "#1.3号链接")
  expect pieces_of(typed) == [typed]
}

// What may come between two characters, and still leave them side by side.
fn each_clutter() -> Text {
  each("", "\u{200d}", "\u{301}", "\u{93e}", "\u{600}", "\u{1160}", "\u{11a8}\u{1160}".repeat(2))
}

test "no part of a decimal is a link, in any form, whatever is attached or has no width" {
  (whole, dot, fraction) = (each("12", "９"), each(".", "．"), each("03", "１１", keycap_one))
  typed =
    "{each("", "#")}{whole}{each_clutter()}{dot}{each_clutter()}{fraction}{each("", "号链接")}"
  expect pieces_of(typed) == [typed]
}

test "a hash or a suffix that the tables give no width doesn't divide a decimal" {
  traits = Traits { category: :other, width: 0, is_letter: false }
  ranges = "#号接链".char_list().map(c => CharRange { first: u32(c), last: u32(c), traits })
  typed = each("2.#12", "12号链接.3")
  expect describe(tokenize(Tables.new(ranges, []), sample_show, typed, 0).full) == [typed]
}

test "a dot that doesn't join a number to another digit doesn't hide a link" {
  expect pieces_of("#1.#3") == ["product 1: #1", ".", "product 3: #3"]
  (before, link, after) = each(
    ("要", "#12", "."),
    ("要", "#12", "...3个"),
    ("要", "#12", "。3个"),
    ("要", "#12", ". 3个"),
    ("要", "#12", ".ok"),
    ("2.", "#12", "吧"),
    ("要", "12号链接", ".3个"),
    ("2..", "12号链接", "吧"),
    ("2。", "12号链接", "吧"),
    ("2. ", "12号链接", "吧"),
    ("ok.", "12号链接", "吧"),
  )
  expect pieces_of("{before}{link}{after}") == [copy before, "product 12: {link}", after]
}

test "a number that's too large doesn't wrap around to a product's" {
  expect pieces_of("#18446744073709551615")
    == ["product 18446744073709551615: #18446744073709551615"]
  typed = each("#18446744073709551617", "#184467440737095516163", "18446744073709551617号链接")
  expect pieces_of(typed) == [typed]
}

test "tokens are found after cleaning" { expect pieces_of("#1\u{202e}2") == ["product 12: #12"] }

test "a piece is as wide as its characters" {
  line = full("好a＃１2🇨🇳")
  expect line.pieces.map(piece => piece.width) == [3, 5, 2] and line.width == 10
}

test "an emote of this show is recognized in every form" {
  typed = each("[doge]", "［ｄｏｇｅ］", "【doge】", "[doge】")
  expect pieces_of("a{typed}b") == ["a", "emote 1: {typed}", "b"]
}

test "an emote's name may have spaces, emoji and full-width forms" {
  expect pieces_of("[OK\u{3000}👍🏽][比心]") == ["emote 3: [OK\u{3000}👍🏽]", "emote 2: [比心]"]
}

test "an emote's name may have the first and last full-width forms" {
  (name, typed) = each(("ok!", "［ｏｋ！］"), ("ok~", "［ｏｋ～］"), ("ｏｋ！～", "[ok!~]"))
  show = Show.new(tables, [Emote { id: 7, name, width: 2 }], [])
  expect describe(tokenize(tables, show, typed, 0).full) == ["emote 7: {typed}"]
}

test "an emote's name may have a yuan sign, in either form" {
  (name, typed) = each(("¥100", "［￥１００］"), ("￥券", "[¥券]"))
  show = Show.new(tables, [Emote { id: 7, name, width: 2 }], [])
  expect describe(tokenize(tables, show, typed, 0).full) == ["emote 7: {typed}"]
}

test "anything else in brackets is text" {
  typed = each("[cat]", "[]", "[doge", "doge]", "[Doge]", "[ doge]", "[doge]\u{301}")
  expect pieces_of(typed) == [typed]
}

test "other brackets don't hide a token" {
  expect pieces_of("[[doge]]") == ["[", "emote 1: [doge]", "]"]
  expect pieces_of("【3号链接】") == ["【", "product 3: 3号链接", "】"]
}

test "an emote is as wide as its picture" { expect full("【ｄｏｇｅ】[比心]").width == 5 }

test "invisibles on the last character of an emote or a link belong to its piece" {
  (token, typed, rest, width) = each(
    ("product 3", "3号链接\u{fe0f}", "", 7),
    ("product 12", "＃１２\u{200c}\u{200d}", "", 6),
    ("emote 1", "[doge]\u{fe0f}", "好", 3),
    ("product 12", "#12\u{fe0f}", "号链接", 3),
  )
  line = full(typed + rest)
  expect describe(line)[0] == "{token}: {typed}" and line.pieces[0].width == width
  expect describe(line)[1..] == pieces_of(rest)
}

test "an emote or a link with an invisible on its end is kept whole or not at all" {
  start = "{"好看".repeat(8)}呀"
  expect trimmed("{start}3号链接\u{fe0f}", 40).text == "{start}…"
  expect trimmed("{start}呀[doge]\u{fe0f}好", 41).text == "{start}呀[doge]\u{fe0f}好"
}

test "no name takes a link that has an invisible on its end" {
  (typed, link) = ("@主播3号链接\u{fe0f}", "product 3: 3号链接\u{fe0f}")
  expect pieces_of(typed) == ["mention 主播: @主播", link]
  expect pieces_among(["主播", "主播3号链接"], typed) == ["person 1: @主播", link]
}

test "anything else on the last character, or an invisible on an earlier one, makes it text" {
  typed = each(
    "#{keycap_one}",
    "[doge]\u{fe0f}\u{301}",
    "[doge]\u{301}\u{fe0f}",
    "[doge\u{600}]\u{fe0f}",
    "3号链接🏽",
    "3\u{fe0f}号链接",
    "3号链\u{fe0f}接",
    "#\u{fe0f}12",
    "#1\u{fe0f}2",
    "[\u{fe0f}doge]",
  )
  expect pieces_of(typed) == [typed]
}

test "an invisible doesn't make a link of a longer number, a decimal or another show's product" {
  typed = each("#12\u{fe0f}3", "#12\u{fe0f}a", "#12\u{fe0f}.5", "#99\u{fe0f}")
  expect pieces_of(typed) == [typed]
}

test "a mention carries its name in ordinary forms" {
  typed = each("@Li_2", "＠Ｌｉ＿２")
  expect pieces_of("666{typed} hi") == ["666", "mention Li_2: {typed}", " hi"]
}

test "a name may have any letters, accents, hyphens and middle dots" {
  name = each("主播", "e\u{301}-b", "古丽·阿里")
  expect pieces_of("@{name}") == ["mention {name}: @{name}"]
}

test "a name ends at a space, punctuation or an emoji" {
  rest = each(" 好", "\u{3000}好", "，好", ".com", "🇨🇳", keycap_one)
  expect pieces_of("@主播{rest}") == ["mention 主播: @主播", rest]
}

test "a character of no width doesn't end a name, or begin one" {
  expect pieces_of("@小美\u{1160}美") == ["mention 小美\u{1160}美: @小美\u{1160}美"]
  expect pieces_of("@\u{1160}") == ["@\u{1160}"]
}

test "a name ends at another token" {
  expect pieces_of("@a@b[doge]") == ["mention a: @a", "mention b: @b", "emote 1: [doge]"]
  expect pieces_of("@主播3号链接多少钱") == ["mention 主播: @主播", "product 3: 3号链接", "多少钱"]
  expect pieces_of("@3号链接") == ["@", "product 3: 3号链接"]
}

test "an @ with no name, or in an email address, is text" {
  typed = each("@", "@ a", "@@", "li@example.com", "ｌｉ＠１６３．ｃｏｍ")
  expect pieces_of(typed) == [typed]
}

test "a name with no letter or digit is text, and so is an @ directly after it" {
  typed = each("好贵@_@", "＠＿＿＠", "@-@", "@·", "@_@好贵", "@_@_@好")
  expect pieces_of(typed) == [typed]
}

test "an emoticon hides no link, and no mention that comes later" {
  expect pieces_of("@_3号链接") == ["@_", "product 3: 3号链接"]
  before = each("@_@ ", "@_@@", "@_@好", "@_ ", "@")
  expect pieces_of("{before}@小美") == [copy before, "mention 小美: @小美"]
}

table Sign   | text: Str {
  underscore | "_"
  hyphen     | "-"
  middle_dot | "·"
  full_width | "＿"
  accented   | "_\u{301}"
  padded     | "-\u{1160}"
}

type Mouth = List<Sign> where it.size > 0
type Mouths = List<Mouth> where it.size > 0

test "no row of emoticons mentions anybody, whatever is around it" (mouths: Mouths) {
  eye = each("@", "＠")
  faces = mouths.map(mouth => eye + mouth.map(sign => sign.text).join("")).join("")
  typed = "{each("", "好贵", "ok", "@")}{faces}{each("", "@", "＠好贵", "@Tom", "@1", " 好")}"
  expect pieces_of(typed) == [typed]
}

test "one letter or digit anywhere in a name is enough" {
  expect pieces_of("@_1") == ["mention _1: @_1"]
  expect pieces_of("@Tom_@小美") == ["mention Tom_: @Tom_", "mention 小美: @小美"]
}

test "an email address is text even if a sign comes just before its @" {
  typed = each("li_@example.com", "li-@163.com", "li+@gmail.com", "ｌｉ＿＠１６３．ｃｏｍ")
  expect pieces_of(typed) == [typed]
}

test "an email address is text even if its mailbox is Chinese" {
  typed = each("张三@qq.com", "手机号＠１６３．ｃｏｍ")
  expect pieces_of(typed) == [typed]
}

test "a dot after a Chinese name doesn't make an email address" {
  expect pieces_of("666@主播.3号链接") == ["666", "mention 主播: @主播", ".", "product 3: 3号链接"]
}

table AddressPart | text: Str {
  letter          | "li"
  capital         | "Z"
  digit           | "8"
  full_width      | "ｑ"
  chinese         | "张"
  accented        | "e\u{301}"
  underscore      | "_"
  hyphen          | "-"
  plus            | "+"
  dotted          | "a.b"
}

type Mailbox = List<AddressPart> where it.size > 0

test "no ordinary email address has a mention" (mailbox: Mailbox) {
  domain = each("qq.com", "163.com", "vip.163.com", "my-shop.com.cn", "ｑｑ．ｃｏｍ")
  typed = "邮箱{mailbox.map(part => part.text).join("")}{each("@", "＠")}{domain}谢谢"
  expect pieces_of(typed) == [typed]
}

test "a name that isn't all ASCII is mentioned, whatever is around it" (mailbox: Mailbox) {
  before = mailbox.map(part => part.text).join("")
  (name, after) = (each("例子", "Tom哥", "小T", "e\u{301}", "a·b"), each(".cn", "．３个"))
  expect pieces_of("{before}@{name}{after}") == [before, "mention {name}: @{name}", after]
}

test "an @ after a space, punctuation or an emoji is never part of an address" {
  before = each("", "好 ", "好，", "li.", "👍", keycap_one)
  expect pieces_of("{before}@Tom.ok").has("mention Tom: @Tom")
}

test "a sign before an @ doesn't hide a mention" {
  before = each("^_^", "-_-", "1+", "li_")
  expect pieces_of("{before}@小美 好") == [copy before, "mention 小美: @小美", " 好"]
}

test "a token may be of any length" {
  name = "好".repeat(5000)
  show = Show.new(tables, [Emote { id: 7, name, width: 2 }], [12])
  line = tokenize(tables, show, "[{name}]@{name}#{"0".repeat(5000)}12", 0).full
  expect line.pieces.map(piece => piece.token) == [:emote(7), :mention(name), :product(12)]
}

test "a comment that fits exactly isn't trimmed" {
  expect trimmed("主播好", each(6, 7, Int.max_value())) == full("主播好")
}

test "the ellipsis counts toward the width" {
  line = trimmed("主播你好", each(6, 7))
  expect describe(line) == ["主播", "ellipsis: …"] and line.width == 6
  expect trimmed("主播你好", each(2, 3)).text == "…"
}

test "nothing is shown if not even the ellipsis fits" {
  expect trimmed("abc", each(1, 0, -1, Int.min_value())) == Line { text: "", pieces: [], width: 0 }
}

test "a character, an emote or a link is kept whole or not at all" {
  (unit, width) = each(
    ("🇨🇳", 2),
    (family, 2),
    (scotland, 2),
    ("👍🏽", 2),
    (keycap_one, 2),
    ("e\u{301}", 1),
    ("👨\u{200d}👨", 4),
    ("[doge]", 3),
    ("＃１２", 6),
    ("12号链接", 8),
  )
  typed = "好{unit} and more"
  for room in 0..width { expect trimmed(typed, 4 + room).text == "好…" }
  expect trimmed(typed, 4 + width).text == "好{unit}…"
}

test "nothing after a dropped token is kept, even if it would fit" {
  expect trimmed("好12号链接b", 10).text == "好…"
}

test "a mention that's cut keeps its whole name" {
  expect describe(trimmed("@主播小美", 7)) == ["mention 主播小美: @主播", "ellipsis: …"]
}

test "trimming doesn't turn a longer number into a link" {
  expect describe(trimmed("#123456", 5)) == ["#12", "ellipsis: …"]
}

// Lists these names with the ids 1, 2 and so on.
fn among(names: [Str], raw: Str, max_width: Int = 0) -> Comment {
  var listed = List<Person>()
  for i, name in names { listed.push(Person { id: u64(i + 1), name: name.bytes }) }
  tokenize_with_people(tables, sample_show, People.new(tables, listed), raw, max_width)
}

fn pieces_among(names: [Str], raw: Str) -> List<Text> { describe(among(names, raw).full) }

test "an @ mentions the person with the longest name that fits" {
  names = ["小美", "小美妈妈"]
  expect pieces_among(names, "@小美妈妈好") == ["person 2: @小美妈妈", "好"]
  expect pieces_among(names, "＠小美妈呀") == ["person 1: ＠小美", "妈呀"]
}

test "a listed name may hold anything" {
  name = each("Lily Wang", "小美🌸", "【官方】客服", "猫@主播", "@", "#2", family)
  expect pieces_among([name, "主播"], "@{name}好") == ["person 1: @{name}", "好"]
}

test "an @ with no listed name is text, and what follows is read as usual" {
  expect pieces_among([], "@主播这个多少钱") == ["@主播这个多少钱"]
  expect pieces_among(["主播"], "@路人@主播@#12")
    == ["@路人", "person 1: @主播", "@", "product 12: #12"]
  typed = each("@ 主播", "@\u{fe0f}主播", "主播@")
  expect pieces_among(["主播"], typed) == [typed]
}

test "a listed name is 1 to 32 whole visible characters" {
  typed = "@小美{each("\u{301}", "\u{200d}")}"
  expect pieces_among(["小美"], typed) == [typed]
  expect pieces_among([family.repeat(33), family.repeat(32)], "@{family.repeat(33)}")
    == ["person 2: @{family.repeat(32)}", family]
}

test "a listed name doesn't end between two ASCII letters or digits" {
  clutter = each_clutter()
  typed = "@{each("Tom", "Ｔｏｍ", "小美3")}{clutter}{each("my", "２", keycap_one)}"
  expect pieces_among(["Tom", "Tom{clutter}", "小美3"], typed) == [typed]
}

const latin_names: List<Str> = ["Tom", "José", "Nguy", "小美", "小美é"]

test "a listed name doesn't end inside a word that has accented letters" {
  typed = each("@Tomás", "@Josée", "@José２", "@Nguyễn", "@Tom\u{1160}ás")
  comment = among(latin_names, typed)
  expect describe(comment.full) == [typed] and comment.to_notify.is_empty()
  expect pieces_among(latin_names, "@小美éa") == ["person 4: @小美", "éa"]
}

test "a listed name may end before a sign or another script, and a link before an accented letter" {
  expect pieces_among(latin_names, "@José好") == ["person 2: @José", "好"]
  expect pieces_among(latin_names, "@Tom×2") == ["person 1: @Tom", "×2"]
  expect pieces_among(latin_names, "#12é") == ["product 12: #12", "é"]
}

test "a listed name takes no part of an emote or a link" {
  (token, typed) = each(("product 3", "3号链接"), ("product 12", "#12"), ("emote 1", "[doge]"))
  part = Text.from_chars(typed.char_list().first_items(each(1..=6)))
  expect pieces_among(["主播{part}", "主播{typed}好", "主播"], "@主播{typed}好")
    == ["person 3: @主播", "{token}: {typed}", "好"]
}

test "with a list, an emoticon is read as any other @ is" {
  expect pieces_among(["主播"], "@_@主播") == ["@_", "person 1: @主播"]
  expect pieces_among(["_"], "@_@") == ["person 1: @_", "@"]
}

test "an email address mentions nobody, whoever is listed" {
  expect pieces_among([each("qq", "qq.", "qq.com")], "张三@qq.com") == ["张三@qq.com"]
  expect pieces_among([".com"], "张三@.com") == ["张三", "person 1: @.com"]
}

test "the mention of a listed person is kept whole or not at all" {
  max_width = each(6..=16)
  expect among(["小美", "小美妈妈"], "谢谢@小美妈妈真好", max_width).trimmed.text
    == if max_width < 15 { "谢谢…" } else { "谢谢@小美妈妈…" }
}

test "each person is notified once, in order of first mention, whatever was trimmed away" {
  comment = among(["主播", "小美", "Tom", "路人"], "@小美@主播@Tom@主播@小美", each(0, 8, 40))
  expect comment.to_notify == [2, 1, 3]
}

test "nobody is notified without a list, or with an empty one" {
  expect tokenize(tables, sample_show, "@主播", 40).to_notify.is_empty()
  expect among([], "@主播").to_notify.is_empty()
}

test "a long run is shortened to three in the trimmed line alone" {
  typed = "{"哈".repeat(30)}3号链接还有吗"
  comment = tokenize(tables, sample_show, typed, 40)
  expect describe(comment.trimmed) == ["哈哈哈", "product 3: 3号链接", "还有吗"]
  expect comment.trimmed.width == 19 and comment.full.width == 73 and comment.full.text == typed
}

test "a comment that fits keeps its runs" {
  typed = "哈".repeat(20)
  expect trimmed(typed, 40) == full(typed)
  expect trimmed(typed, each(6..=39)).text == "哈哈哈"
}

test "a shortened comment that's still too wide is trimmed from there" {
  expect trimmed("哈".repeat(20), each(4, 5)).text == "哈…"
  expect trimmed("哈".repeat(20), each(1, -1)).text == ""
  expect trimmed("{"哈".repeat(12)}主播看看这件", each(16, 17)).text == "哈哈哈主播看看…"
}

test "a run of nine stays" {
  expect trimmed("{"哈".repeat(10)}好看", 20).text == "哈哈哈好看"
  expect trimmed("{"哈".repeat(9)}好看", 20).text == "{"哈".repeat(9)}…"
}

test "every run is shortened, even if one would be enough" {
  (a, b) = each(("👍", "👍🏽"), ("6", "６"), ("🇨🇳", "🇨🇦"), ("e\u{301}", "e\u{302}"), (family, " "))
  typed = a.repeat(12) + b.repeat(12)
  expect trimmed(typed, full(typed).width - 1).text == a.repeat(3) + b.repeat(3)
}

test "a mention that's shortened keeps its whole name" {
  name = "小美{"啊".repeat(30)}"
  expect describe(trimmed("@{name}", 40)) == ["mention {name}: @小美啊啊啊"]
  expect describe(trimmed("@{name}", 10)) == ["mention {name}: @小美啊", "ellipsis: …"]
}

test "a run inside an emote, a link or a listed person's mention stays" {
  name = "哈".repeat(10)
  show = Show.new(tables, [Emote { id: 7, name, width: 2 }], [1000, 10_000_000_000])
  people = People.new(tables, [Person { id: 1, name: name.bytes }])
  (token, typed) =
    each(("emote 7", "[{name}]"), ("product 10000000000", "#10000000000"), ("person 1", "@{name}"))
  comment = tokenize_with_people(tables, show, people, typed + "!".repeat(40), 40)
  expect describe(comment.trimmed) == ["{token}: {typed}", "!!!"]
}

test "a run is counted across pieces" {
  expect describe(trimmed("3号链{"接".repeat(10)}", 20)) == ["product 3: 3号链接", "接接"]
  expect describe(trimmed("{"#".repeat(10)}12", 10)) == ["###", "product 12: #12"]
  expect describe(trimmed("{"@".repeat(10)}小美", 10)) == ["@@@", "mention 小美: 小美"]
  expect describe(among(["哈哈哈哈"], "@{"哈".repeat(10)}", 10).trimmed) == ["person 1: @哈哈哈哈"]
}

test "shortening makes no new token" {
  show = Show.new(tables, [Emote { id: 7, name: "哈哈哈", width: 2 }], [1000])
  expect describe(tokenize(tables, show, "#10000000000[{"哈".repeat(10)}]", 20).trimmed)
    == ["#1000[哈哈哈]"]
}
