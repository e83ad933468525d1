// Reads the name after an @ from its characters alone. Mentions without a list of people, emoticons
// and email addresses all go by this.

import ../clusters { Cluster }
import ../folding { fold_char }
import ../shows { Show }
import ./links { link_at }

// Returns where a name ends, going by its characters alone. Chinese has no spaces, so it also ends
// where a product link begins.
pub inline fn name_end(show: Show, clusters: [Cluster], start: Size) -> Size {
  require start <= clusters.size
  claim start <= result <= clusters.size

  var end = start
  while continues_name(clusters, start, end) and link_at(show, clusters, end) is none { end += 1 }

  end
}

// Whether the name that begins at `start` goes on through `at`. A character of no width stays with
// the one before it, as an accent does.
fn continues_name(clusters: [Cluster], start: Size, at: Size) -> Bool {
  cluster = clusters.get(at) else return false
  cluster.is_letter
    or fold_char(cluster.base) is '_' | '-' | '·'
    or (cluster.width == 0 and at > start)
}
