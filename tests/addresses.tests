// Tests that an email address is told from a mention.

import ./helpers { pieces_of }
import /src/samples { keycap_one }

test "an email address is text even if a sign comes just before its @" {
  typed = each("li_@example.com", "li-@163.com", "li+@gmail.com", "ｌｉ＿＠１６３．ｃｏｍ")
  expect pieces_of(typed) == [typed]
}

test "an email address is text even if its mailbox is Chinese" {
  typed = each("张三@qq.com", "手机号＠１６３．ｃｏｍ")
  expect pieces_of(typed) == [typed]
}

test "a dot after a Chinese name doesn't make an email address" {
  expect pieces_of("666@主播.3号链接") == ["666", "mention 主播: @主播", ".", "product 3: 3号链接"]
}

table AddressPart | text: Str {
  letter          | "li"
  capital         | "Z"
  digit           | "8"
  full_width      | "ｑ"
  chinese         | "张"
  accented        | "e\u{301}"
  underscore      | "_"
  hyphen          | "-"
  plus            | "+"
  dotted          | "a.b"
}

type Mailbox = List<AddressPart> where it.size > 0

test "no ordinary email address has a mention" (mailbox: Mailbox) {
  domain = each("qq.com", "163.com", "vip.163.com", "my-shop.com.cn", "ｑｑ．ｃｏｍ")
  typed = "邮箱{mailbox.map(part => part.text).join("")}{each("@", "＠")}{domain}谢谢"
  expect pieces_of(typed) == [typed]
}

test "a name that isn't all ASCII is mentioned, whatever is around it" (mailbox: Mailbox) {
  before = mailbox.map(part => part.text).join("")
  (name, after) = (each("例子", "Tom哥", "小T", "e\u{301}", "a·b"), each(".cn", "．３个"))
  expect pieces_of("{before}@{name}{after}") == [before, "mention {name}: @{name}", after]
}

test "an @ after a space, punctuation or an emoji is never part of an address" {
  before = each("", "好 ", "好，", "li.", "👍", keycap_one)
  expect pieces_of("{before}@Tom.ok").has("mention Tom: @Tom")
}

test "a sign before an @ doesn't hide a mention" {
  before = each("^_^", "-_-", "1+", "li_")
  expect pieces_of("{before}@小美 好") == [copy before, "mention 小美: @小美", " 好"]
}
