// Lets claims speak of a text's code points, where the code works with its bytes.

part proofs/code_points

pub spec fn chars_of(text: Str) -> [Char] { text.chars.remaining() }

// The code points between two byte offsets. There are none if an offset is inside a code point.
pub spec fn chars_between(text: Str, start: Int, end: Int) -> [Char] {
  opaque

  if is_span(text, start, end) { chars_of(text[start..end]) } else { [] }
}

pub spec fn bytes_between(text: Str, start: Int, end: Int) -> [u8] {
  if 0 <= start <= end <= text.size { text.bytes[start..end] } else { [] }
}

pub spec fn is_span(text: Str, start: Int, end: Int) -> Bool {
  start <= end and text.is_boundary(start) and text.is_boundary(end)
}
