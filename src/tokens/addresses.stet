// Tells an email address from a mention, with or without a list of people.

import ../clusters { Cluster, spell }
import ../folding { fold }
import ./neighbors { is_ascii_alphanumeric }
import ./symbols { is_symbol, symbol_at }

// Whether the @ at `at`, whose name runs up to `end`, seems to be part of an email address.
pub inline fn is_email_address(text: Str, characters: [Cluster], at: Size, end: Size) -> Bool {
  proved require spell(characters, text), at < end <= characters.size

  end > at + 1
    and can_end_mailbox(characters, at - 1)
    and is_symbol(characters, end, '.')
    and is_ascii_alphanumeric(characters, end + 1)
    and fold(clusters.text_between(text, characters, at + 1, end)).is_ascii()
}

fn can_end_mailbox(characters: [Cluster], at: Int) -> Bool {
  cluster = characters.get(at) else return false
  cluster.is_letter or symbol_at(characters, at) is some('_' | '-' | '+')
}
