// Turns raw livestream comments into typed pieces, and trims them to a display width.

// A panic would end the chat server.
must not panic

import ./src/char_tables { Tables }
import ./src/cleaning { clean }
import ./src/clusters
import ./src/pieces { Line, is_well_formed }
import ./src/scanning { links_only_to, scan }
import ./src/shows { Show }

// Cleans a comment, and divides it into pieces. It accepts any bytes.
export fn tokenize(tables: Tables, show: Show, raw: [u8]) -> Line {
  // The pieces are the cleaned comment, with nothing lost or repeated.
  claim result.text == clean(tables, raw) and is_well_formed(result)

  // A product number becomes a link only if it's in this show.
  claim links_only_to(show, result.pieces)

  text = clean(tables, raw)
  characters = clusters.split(tables, text)
  scan(show, text, characters)
}
