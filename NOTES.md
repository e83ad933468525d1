# Notes
## Open questions about the spec
- **Which direction controls are "stray"?** All of them are removed, even a matched pair. A matched
  override can show `#12` as `#21`, and trimming would leave half of a pair. Arabic and Hebrew
  letters still run right to left without them.
- **How many accents make a pile?** A character keeps its first four, which is enough for everyday
  Vietnamese, Thai and Tibetan.
- **How are tokens typed?** The spec gives no syntax. They are `[name]` for an emote, `@name` for a
  mention, and `#12` or `12号链接` for a product. A bare `12号` is text, since it's often a date.
- **May trimming cut a mention?** The spec's list of what's never split leaves mentions out, so yes.
  The part that's shown still carries the whole name.

## Rules that must always hold
1. A trimmed comment is never wider than the room it was given, counting its ellipsis.
2. Trimming never splits a flag, a joined emoji, any other visible character, an emote or a product
   link.
3. A product number becomes a link only if it's in this show, and the link is to the number that was
   typed.
4. Cleaning an already cleaned comment changes nothing.
5. No comment can smear the overlay: what's shown is valid UTF-8 with no direction controls, line
   breaks or piles of accents.
6. The pieces are the cleaned comment, in order, with nothing lost or repeated.
7. No comment, however malformed, brings down the chat server.

## Other rules
- Pieces keep the forms that were typed. Only a mention's name is given in ordinary forms.
- Emote names are case-sensitive, and the two brackets may be in different forms.
- A show is refused if an emote has no width, a name that no comment could match, or another's name.
- A token is made of whole visible characters, so `#1️⃣`, or `#12` with an accent on the 2, is text.
- A product number may have leading zeros. It's text if it touches an ASCII letter or digit of either
  form, as in `#1st` or `A12号链接`, even across a character of no width. `#12号链接` is one link.
- A mention's name is letters, digits, `_`, `-` and `·`, with their accents and whatever else takes no
  room. It ends at anything else, or where a product link begins, so `@主播3号链接` is a mention and a link.
- An email address isn't a mention. That's an `@` with an ASCII letter, a digit, `_`, `-` or `+` before
  it, whose name is followed by a dot and an ASCII letter or digit.
- An emote is as wide as its picture, and an emoji sequence that the tables list is two columns. Any
  other character, even a made-up flag or joined emoji, is as wide as its code points together.
  A sequence has at least two code points, so listing a lone one doesn't change its width.
- Trimming stops at the first thing that doesn't fit, even if something after it would.
- A negative width gives an empty line.
- Accents at the very start are removed. Any other visible code point of no width counts as an accent.
- Joiners, variation selectors and tags are kept, however many there are, since they draw nothing.
- Spaces aren't collapsed or stripped, so CR LF becomes two.
