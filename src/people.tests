import ./samples { tables }

// Lists these names with the ids 0, 1 and so on, and looks one up.
fn id_among(names: [List<u8>], typed: Str) -> u64? {
  var listed = List<Person>(), key = ""
  for id, name in names { listed.push(Person { id: u64(id), name }) }
  add_to_key(edit key, typed)
  People.new(tables, listed).id_of(key)
}

test "names are compared in ordinary forms, ignoring the case of A to Z and U+FE0F" {
  (a, b) = each(
    ("Lily Wang", "ｌｉｌｙ\u{3000}ＷＡＮＧ"),
    ("【官方】", "[官方]"),
    ("❤❤", "❤\u{fe0f}❤\u{fe0f}"),
  )
  expect id_among([a.bytes], b) == 0 and id_among([b.bytes], a) == 0
}

test "nothing else is ignored" {
  (name, typed) =
    each(("É", "é"), ("e", "e\u{301}"), ("❤", "❤\u{fe0e}"), ("a b", "a  b"), ("a", "a "))
  expect id_among([name.bytes], typed) is none
}

test "a listed name is cleaned, and loses the spaces at its ends" {
  name = each(" \u{202e}阿花\n", "\u{3000}阿\u{200b}花\t", " \u{fe0f} 阿花 \u{fe0f}", "\u{301}阿花")
  expect id_among([name.bytes], "阿花") == 0
  expect id_among([['a', 0xff]], "a\u{fffd}") == 0
}

test "a name with nothing left is nobody's" {
  expect id_among([each("", "  ", "\u{202e}", " \u{fe0f}").bytes], "") is none
}

test "the first of the names that compare equal wins" {
  expect id_among(["Tommy".bytes, "Tom".bytes, "ＴＯＭ".bytes, "tom ".bytes], "ＴＯＭ") == 1
}
