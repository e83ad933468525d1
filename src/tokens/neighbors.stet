// Looks at what's drawn beside a token.

import ../clusters { Cluster }
import ../folding { fold_char }

// Whether a character that matches is drawn just before a position. This looks past characters of
// no width, and cleaning leaves only a few of those in a row.
pub inline fn follows(clusters: [Cluster], at: Size, matches: fn(Size) -> Bool) -> Bool {
  for i in reverse 0..at {
    if matches(i) { return true }
    if clusters[i].width > 0 { break }
  }

  false
}

// Whether one is drawn just after it.
pub inline fn precedes(clusters: [Cluster], at: Size, matches: fn(Size) -> Bool) -> Bool {
  for i in at..clusters.size {
    if matches(i) { return true }
    if clusters[i].width > 0 { break }
  }

  false
}

// Matches an ASCII letter or digit in either form, whatever is attached to it.
pub fn is_ascii_alphanumeric(clusters: [Cluster], at: Int) -> Bool {
  clusters.get(at) is some(cluster) and fold_char(cluster.base) is '0'..='9' | 'A'..='Z' | 'a'..='z'
}
