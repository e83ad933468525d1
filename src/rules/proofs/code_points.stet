part of code_points

pub proof fn spans_join(text: Str, start: Int, middle: Int, end: Int) {
  require is_span(text, start, middle), is_span(text, middle, end)
  claim chars_between(text, start, end)
    == chars_between(text, start, middle) + chars_between(text, middle, end)

  texts_join(text[start..end], text[start..middle], text[middle..end])
}

pub proof fn text_is_its_two_sides(text: Str, at: Int) {
  require text.is_boundary(at)
  claim chars_of(text) == chars_between(text, 0, at) + chars_between(text, at, text.size)

  spans_join(text, 0, at, text.size)
}

proof fn texts_join(whole: Str, a: Str, b: Str) {
  require whole.bytes == a.bytes + b.bytes
  claim chars_of(whole) == chars_of(a) + chars_of(b)
}

// The code point that starts at this offset is `c`.
pub spec fn is_char_at(text: Str, at: Int, c: Char) -> Bool {
  end = at + c.utf8_size()
  is_span(text, at, end)
    and chars_between(text, at, end) == [c]
    and chars_between(text, at, text.size).first() == c
    and every inside in at + 1..end { not text.is_boundary(inside) }
}

pub proof fn first_char_of_rest(text: Str, at: Int, c: Char) {
  require text.is_boundary(at), chars_of(text[at..]).first() == c
  claim is_char_at(text, at, c)
}

proof fn chars_match_code_points(text: Str) {
  claim chars_of(text).map(c => Int(u32(c))) == utf8_chars(text)
}

pub proof fn same_chars_are_same_text(a: Str, b: Str) {
  claim if chars_of(a) == chars_of(b) { a == b }

  utf8_back(a, b)
  chars_match_code_points(a)
}
