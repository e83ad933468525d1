# Notes
## Open questions about the spec
None.

## Rules that must always hold
1. A trimmed comment is never wider than the room it was given, counting its ellipsis.
2. Trimming never splits a flag, a joined emoji, any other visible character, an emote or a product
   link.
3. A product number becomes a link only if it's in this show, and the link is to the number that was
   typed. No part of a decimal number ever becomes a link.
4. Cleaning an already cleaned comment changes nothing, and neither does cleaning any emoji that
   Unicode lists.
5. No comment can smear the overlay: what's shown is valid UTF-8 with no direction controls, line
   breaks or piles of accents.
6. The pieces are the cleaned comment, in order, with nothing lost or repeated.
7. No comment, however malformed, brings down the chat server.
8. No cleaned comment has more than twelve code points of no width in a row, or starts with one.
9. A person is mentioned or notified only if one of their listed names was typed just after an `@`.
10. Whichever names are listed, a comment's full line has the same text, emotes and product links.
11. Trimming never splits the mention of a listed person, and the line still fits.
12. A comment that fits is shown unchanged, however it repeats.
13. Shortening drops only repeats from a run of ten or more, and never adds or reorders a character.
14. A call that runs out of memory gives back all that it took, and harms nothing that was made before.
15. An emote or a product link is still one, and is trimmed whole, when only invisibles are attached to its end.
16. A listed name never ends between two Latin letters or digits. Those are ASCII's, in either form, and U+00C0
    to U+024F and U+1E00 to U+1EFF, apart from `×` and `÷`.

## Other rules
- A bare `12号` is text, since it's often a date.
- Pieces keep the forms that were typed. Only a mention's name is given in ordinary forms.
- Emote names are case-sensitive, and the two brackets may be in different forms.
- A show is refused if an emote has no width, a name that no comment could match, or another's name.
- A token is made of whole visible characters. The last character of an emote or a link may have invisibles
  attached, which belong to its piece. Anything else on it makes it text, as in `#1️⃣`, or `#12` with an accent
  on the 2. `#12`, U+FE0F, `号链接` is a link and then the text `号链接`.
- A product number may have leading zeros. It's text if it touches an ASCII letter or digit of either
  form, as in `#1st` or `A12号链接`, even across a character of no width. `#12号链接` is one link.
- A number is also text when a single dot, just before or just after it, joins it to another digit. The dot
  and the digit may be in either form, whatever is attached to them, and characters of no width don't set
  them apart. `。` isn't a dot.
- Without a list of people, a mention's name is letters, digits, `_`, `-` and `·`, with their accents and
  whatever else takes no room. It ends at anything else, or where a product link begins, so `@主播3号链接` is
  a mention and a link.
- Without a list, a name also needs a letter or digit, as the tables say. Where an `@` is followed by a name that
  has none, both are text, and so is an `@` directly after that name. So `@_@好` and `@_@_@好` mention nobody.
- An email address isn't a mention. That's an `@` just after a letter or digit of any script, as the tables
  say, or after `_`, `-` or `+`, whose name is all ASCII and is followed by a dot and an ASCII letter or
  digit. Each may be in either form. A keycap such as `1️⃣` is an emoji, and doesn't end a mailbox. The name
  here is the one that's read without a list, whoever is listed.
- A listed name is any bytes. It's cleaned as a comment is, and compared in ordinary forms, ignoring the case
  of A to Z and every U+FE0F. Spaces at its ends are dropped last, so U+3000 goes too, and so does a space
  with U+FE0F on it. A name with nothing left never fits. Of names that compare equal, the first listed wins.
- With a list, an `@` mentions the person with the longest name that the next 1 to 32 whole visible
  characters spell, and is text if there's none. An `@` with anything attached, even U+FE0F, is always text.
- A listed name doesn't fit if it would end between two Latin letters or digits, whatever is attached to
  them, and characters of no width don't set them apart. Nor does it fit if it would take any part of an
  emote or a product link. A shorter name may still fit.
- The ids to notify are the people in the full line, once each, in order of first mention. There are none
  without a list.
- An emote is as wide as its picture, and an emoji sequence that the tables list is two columns. Any
  other character, even a made-up flag or joined emoji, is as wide as its code points together.
  A sequence has at least two code points, so listing a lone one doesn't change its width.
- A run is counted across pieces. It keeps its first three characters, and any others that are in an emote, a
  product link or a listed person's mention. So ten `#` and `12` is the text `###` and the link `#12`.
- Without a list, a mention's `@` may be a repeat too. Ten `@` and `小美` is the text `@@@` and a mention
  that's shown as `小美`.
- Shortening makes no new token, so text that comes to read `#1000` or `[哈哈哈]` is still text. A piece with
  nothing left is dropped.
- Trimming stops at the first thing that doesn't fit, even if something after it would.
- A negative width gives an empty line.
- Accents at the very start are removed. Any other visible code point of no width counts as an accent.
- Invisibles are the attached code points that have no width and aren't accents. After each code point that
  has a width, cleaning keeps the first eight, of all kinds together. Those before the first such code point
  are all removed.
- Accents and invisibles don't use up or restart each other's count, even if the tables give an accent a
  width. A removed control restarts nothing.
- Spaces aren't collapsed or stripped, so CR LF becomes two.
