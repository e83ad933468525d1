// Lets claims speak of a text's code points, where the code works with its bytes.

pub spec fn chars_of(text: Str) -> [Char] { text.chars.remaining() }
