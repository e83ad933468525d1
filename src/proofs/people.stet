part of people

// What was typed, in ordinary forms, is an @ and a name that the list has for this id.
pub spec fn People.is_mentioned_by(self, id: Int, typed: [Int]) -> Bool {
  opaque

  typed.first() == Int('@') and any key, listed_id in @ids {
    listed_id == id and utf8_chars(key) == comparable(typed[1..])
  }
}

pub proof fn names_are_as_listed(tables: Tables, listed: [Person], id: u64, typed: [Int]) {
  require People.new(tables, listed).is_mentioned_by(id, typed)
  claim typed.first() == Int('@') and any person in listed {
    person.id == id and is_name(clean(tables, person.name), comparable(typed[1..]))
  }
}

proof fn trimming_drops_end_spaces(text: Str) {
  decreases text.size
  claim utf8_chars(text.trim_chars(" ")) == without_end_spaces(utf8_chars(text))

  if text.starts_with(" ") {
    trimming_drops_end_spaces(text[1..])
    prove text.trim_chars(" ") == text[1..].trim_chars(" ")
    prove utf8_chars(text) == [0x20] + utf8_chars(text[1..])
  } else if text.ends_with(" ") {
    prove utf8_chars(text).first() != 0x20
    trimming_drops_end_spaces(text[..text.size - 1])
    prove text.trim_chars(" ") == text[..text.size - 1].trim_chars(" ")
    utf8_chars_join(text[..text.size - 1], " ")
    prove text.bytes == text.bytes[..text.size - 1] + " ".bytes
    prove utf8_chars(text) == utf8_chars(text[..text.size - 1]) + [0x20]
  } else {
    prove utf8_chars(text).first() != 0x20
    last_space_is_last_byte(text)
    prove text.trim_chars(" ") == text
  }
}

proof fn last_space_is_last_byte(bytes: [u8]) {
  require is_utf8(bytes)
  decreases bytes.size
  claim if utf8_chars(bytes).last() == 0x20 { bytes.last() == ' ' }

  if bytes.size > 0 { last_space_is_last_byte(bytes[utf8_width(bytes[0])..]) }
}

proof fn one_more_is_comparable(before: [Char], c: Char) {
  claim comparable(ordinary_forms(before + [c]))
    == comparable(ordinary_forms(before))
      + if c == '\u{fe0f}' { [] } else { [Int(fold_char(c).lower_ascii())] }
}
