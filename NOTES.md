# Notes
## Open questions about the spec
- **Which direction controls are "stray"?** All of them are removed, even a matched pair. A matched
  override can show `#12` as `#21`, and trimming would leave half of a pair. Arabic and Hebrew
  letters still run right to left without them.
- **How many accents make a pile?** A character keeps its first four, which is enough for everyday
  Vietnamese, Thai and Tibetan.
- **How are tokens typed?** The spec gives no syntax. They are `[name]` for an emote, `@name` for a
  mention, and `#12` or `12号链接` for a product. A bare `12号` is text, since it's often a date.
- **May trimming cut a mention?** The spec's list of what's never split leaves mentions out, so yes.
  The part that's shown still carries the whole name.

## Rules that must always hold
1. A trimmed comment is never wider than the room it was given, counting its ellipsis.
2. Trimming never splits a flag, a joined emoji, any other visible character, an emote or a product
   link.
3. A product number becomes a link only if it's in this show.
4. Cleaning an already cleaned comment changes nothing.
5. No comment can smear the overlay: what's shown is valid UTF-8 with no direction controls, line
   breaks or piles of accents.
6. The pieces are the cleaned comment, in order, with nothing lost or repeated.
7. No comment, however malformed, brings down the chat server.
