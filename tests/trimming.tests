// Tests where a comment that's too wide is cut.

import ./helpers { describe, full, trimmed }
import /src/pieces { Line }
import /src/samples { family, keycap_one, scotland }

test "a comment that fits exactly isn't trimmed" {
  expect trimmed("主播好", each(6, 7, Int.max_value())) == full("主播好")
}

test "the ellipsis counts toward the width" {
  line = trimmed("主播你好", each(6, 7))
  expect describe(line) == ["主播", "ellipsis: …"] and line.width == 6
  expect trimmed("主播你好", each(2, 3)).text == "…"
}

test "nothing is shown if not even the ellipsis fits" {
  expect trimmed("abc", each(1, 0, -1, Int.min_value())) == Line { text: "", pieces: [], width: 0 }
}

test "a character, an emote or a link is kept whole or not at all" {
  (unit, width) = each(
    ("🇨🇳", 2),
    (family, 2),
    (scotland, 2),
    ("👍🏽", 2),
    (keycap_one, 2),
    ("e\u{301}", 1),
    ("👨\u{200d}👨", 4),
    ("[doge]", 3),
    ("＃１２", 6),
    ("12号链接", 8),
  )
  typed = "好{unit} and more"
  for room in 0..width { expect trimmed(typed, 4 + room).text == "好…" }
  expect trimmed(typed, 4 + width).text == "好{unit}…"
}

test "nothing after a dropped token is kept, even if it would fit" {
  expect trimmed("好12号链接b", 10).text == "好…"
}

test "a mention that's cut keeps its whole name" {
  expect describe(trimmed("@主播小美", 7)) == ["mention 主播小美: @主播", "ellipsis: …"]
}

test "trimming doesn't turn a longer number into a link" {
  expect describe(trimmed("#123456", 5)) == ["#12", "ellipsis: …"]
}
