// Tests product links.

import ./helpers { describe, each_clutter, pieces_of }
import /comments { tokenize }
import /src/char_tables { CharRange, Tables, Traits }
import /src/samples { keycap_one, sample_show }

test "a product number in this show is a link, in every form" {
  typed = each("#12", "＃１２", "#１2", "#012", "12号链接", "１２号链接", "#12号链接")
  expect pieces_of("买{typed}吧") == ["买", "product 12: {typed}", "吧"]
  expect pieces_of(typed) == ["product 12: {typed}"]
}

test "links can follow one another" {
  expect pieces_of("#1#3号链接12号链接")
    == ["product 1: #1", "product 3: #3号链接", "product 12: 12号链接"]
}

test "a number that isn't in this show is text" {
  typed = each("#2", "#0", "2号链接", "#2号链接")
  expect pieces_of("买{typed}吧") == ["买{typed}吧"]
}

test "a number needs a hash or the whole suffix" {
  typed = each("12", "12号发货", "12号链", "#", "# 12", "号链接")
  expect pieces_of(typed) == [typed]
}

test "part of a longer number or word isn't a link" {
  typed = each(
    "#123",
    "112号链接",
    "#1st",
    "A12号链接",
    "#12\u{301}",
    "#1{keycap_one}",
    "1\u{200d}3号链接",
    "\u{600}13号链接",
    "#\u{fe0f}\u{20e3}12",
  )
  expect pieces_of(typed) == [typed]
}

test "a character of no width doesn't divide a number or a word" {
  filler = "\u{1160}".repeat(each(1, 4))
  typed = each("#1{filler}2", "1{filler}3号链接", "#1{filler}st", "A{filler}12号链接")
  expect pieces_of(typed) == [typed]
}

test "a character of no width doesn't hide a link that stands alone" {
  expect pieces_of("\u{fe0f}3号链接") == ["product 3: 3号链接"]
  expect pieces_of("好\u{1160}3号链接") == ["好\u{1160}", "product 3: 3号链接"]
  expect pieces_of("#1\u{1160} 2") == ["product 1: #1", "\u{1160} 2"]
}

test "a price or a date isn't a link" {
  typed = each("#9.9包邮", "9.9号链接", "#11.11狂欢", "＃１１．１１狂欢", "1.3号链接", "#1.3号链接")
  expect pieces_of(typed) == [typed]
}

test "no part of a decimal is a link, in any form, whatever is attached or has no width" {
  (whole, dot, fraction) = (each("12", "９"), each(".", "．"), each("03", "１１", keycap_one))
  typed =
    "{each("", "#")}{whole}{each_clutter()}{dot}{each_clutter()}{fraction}{each("", "号链接")}"
  expect pieces_of(typed) == [typed]
}

test "a hash or a suffix that the tables give no width doesn't divide a decimal" {
  traits = Traits { category: :other, width: 0, is_letter: false }
  ranges = "#号接链".char_list().map(c => CharRange { first: u32(c), last: u32(c), traits })
  typed = each("2.#12", "12号链接.3")
  expect describe(tokenize(Tables.new(ranges, []), sample_show, typed, 0).full) == [typed]
}

test "a dot that doesn't join a number to another digit doesn't hide a link" {
  expect pieces_of("#1.#3") == ["product 1: #1", ".", "product 3: #3"]
  (before, link, after) = each(
    ("要", "#12", "."),
    ("要", "#12", "...3个"),
    ("要", "#12", "。3个"),
    ("要", "#12", ". 3个"),
    ("要", "#12", ".ok"),
    ("2.", "#12", "吧"),
    ("要", "12号链接", ".3个"),
    ("2..", "12号链接", "吧"),
    ("2。", "12号链接", "吧"),
    ("2. ", "12号链接", "吧"),
    ("ok.", "12号链接", "吧"),
  )
  expect pieces_of("{before}{link}{after}") == [copy before, "product 12: {link}", after]
}

test "a number that's too large doesn't wrap around to a product's" {
  expect pieces_of("#18446744073709551615")
    == ["product 18446744073709551615: #18446744073709551615"]
  typed = each("#18446744073709551617", "#184467440737095516163", "18446744073709551617号链接")
  expect pieces_of(typed) == [typed]
}
