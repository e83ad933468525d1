// The plain version of the full line, the trimmed line and the ids to notify.

import ./hosts { Host }
import ./plain_text { plain_cluster, plain_split, plain_width }
import ./plain_tokens { plain_emote_or_link, plain_emoticon_end, plain_mention }
import /src/pieces { Line, Piece, Token }

// The least that trimming can keep or drop.
pub data Unit { token: Token, text: Text, width: Size, starts_token: Bool }

pub fn plain_units(host: Host, cleaned: Str) -> List<Unit> {
  typed = plain_split(host, cleaned)
  clusters = typed.map(cluster => plain_cluster(host, cluster))
  var units = List<Unit>(), start = 0, text_end = 0
  while start < typed.size {
    if plain_emoticon_end(host, clusters, start) is some(end) { text_end = end }
    found = plain_emote_or_link(host, clusters, start) else plain_mention(host, clusters, start)
    (token, end) = if start >= text_end and found is some(both) {
      both
    } else {
      (Token.text, start + 1)
    }

    whole = typed[start..end]
    if token is :text | :mention(_) {
      for i, text in whole {
        starts_token = i == 0 and token is not :text
        units.push(Unit { token, text, width: plain_width(host, text), starts_token })
      }
    } else {
      width = match token {
        :emote(id) => Int(host.emotes.filter(emote => emote.id == id)[0].width)
        else => whole.sum(text => plain_width(host, text))
      }

      units.push(Unit { token, text: whole.join(""), width, starts_token: true })
    }

    start = end
  }

  units
}

pub fn plain_line(units: [Unit]) -> Line {
  var line = Line { text: "", pieces: [], width: 0 }
  for i, unit in units {
    start = line.text.size
    if i == 0 or unit.starts_token or unit.token != units[i - 1].token {
      line.pieces.push(Piece { token: unit.token, start, end: start, width: 0 })
    }

    edit piece = line.pieces[line.pieces.size - 1]
    piece.end += unit.text.size
    piece.width += unit.width
    line.text.add(unit.text)
    line.width += unit.width
  }

  line
}

// An emote, a link or a person is one unit, and is never dropped.
fn plain_shortened(host: Host, units: [Unit]) -> List<Unit> {
  clusters = plain_split(host, plain_line(units).text)
  var is_extra = List<Bool>()  // For each byte.
  for run in clusters.chunks_by(cluster => copy cluster) {
    for i, cluster in run { is_extra.grow_by(cluster.size, run.size >= 10 and i >= 3) }
  }

  var kept = List<Unit>(), offset = 0
  for unit in units {
    if not (is_extra[offset] and unit.token is :text | :mention(_)) { kept.push(unit) }
    offset += unit.text.size
  }

  kept
}

pub fn plain_trimmed(host: Host, all: [Unit], max_width: Int) -> Line {
  if plain_line(all).width <= max_width { return plain_line(all) }

  units = plain_shortened(host, all)
  if plain_line(units).width <= max_width { return plain_line(units) }

  ellipsis = Unit { token: :ellipsis, text: "…", width: plain_width(host, "…"), starts_token: true }
  for count in reverse 0..units.size {
    line = plain_line((copy units[..count]) + [ellipsis])
    if line.width <= max_width { return line }
  }

  plain_line([])
}

pub fn plain_to_notify(units: [Unit]) -> List<u64> {
  var ids = List<u64>()
  for unit in units {
    if unit.token is :person(id) and not ids.has(id) { ids.push(id) }
  }

  ids
}
