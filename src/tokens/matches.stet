// What the search for each kind of token returns.

import ../clusters { Cluster, count_of_first, offsets_rise, start_of, text_between }
import ../people { People }
import ../pieces { Token }
import ../rules/cluster_rules { cover_and_match }
import ../rules/code_points { spans_join }
import ../rules/folding_rules { ordinary_form, ordinary_text }
import ../rules/token_rules {
  divides_word, has_letter_within, has_no_part_of_decimal, is_whole_number, seen_between,
  spells_emote, spells_link, spells_mention, spells_person, typed_between,
}
import ../shows { Show }

part proofs/matches

// A token, and the position after it. One that's drawn as a picture has that picture's width.
pub data Match { token: Token, end: Size, picture_width: u8? = none }
