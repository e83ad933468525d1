// Tells an email address from a mention, with or without a list of people.

import ../clusters { Cluster, text_between }
import ../folding { fold }
import ../rules/cluster_rules { cover_and_match }
import ./neighbors { is_ascii_alphanumeric }
import ./symbols { is_symbol, symbol_at }

// Whether the @ at `at`, whose name runs up to `end`, seems to be part of an email address.
pub inline fn is_email_address(text: Str, clusters: [Cluster], at: Size, end: Size) -> Bool {
  proved require cover_and_match(clusters, text), at < end <= clusters.size

  end > at + 1
    and can_end_mailbox(clusters, at - 1)
    and is_symbol(clusters, end, '.')
    and is_ascii_alphanumeric(clusters, end + 1)
    and fold(text_between(text, clusters, at + 1, end)).is_ascii()
}

fn can_end_mailbox(clusters: [Cluster], at: Int) -> Bool {
  cluster = clusters.get(at) else return false
  cluster.is_letter or symbol_at(clusters, at) is some('_' | '-' | '+')
}
