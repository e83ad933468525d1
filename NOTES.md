# Notes
## Open questions about the spec
None.

## Rules that must always hold
1. A trimmed comment is never wider than the room it was given, counting its ellipsis.
2. Trimming never splits a flag, a joined emoji, any other visible character, an emote, a product link or the
   mention of a listed person.
3. A comment that fits is shown unchanged, however it repeats. Shortening one that doesn't fit drops only repeats
   from a run of ten or more, and never adds or reorders a character.
4. A product number becomes a link only if it's in this show, and the link is to the number that was typed. No
   part of a decimal number ever becomes a link.
5. An emote or a product link is still one when only invisibles are attached to its end. They belong to its piece.
6. Cleaning an already cleaned comment changes nothing, and neither does cleaning any emoji that Unicode lists.
7. No comment can smear the overlay. What's shown is valid UTF-8 with no direction controls, line breaks or piles
   of accents. It never starts with a code point of no width, or has more than twelve of those in a row.
8. The pieces are the cleaned comment, in order, with nothing lost or repeated.
9. A person is mentioned or notified only if one of their listed names was typed just after an `@`.
10. A listed name never ends between two Latin letters or digits. Those are ASCII's, in either form, and U+00C0
    to U+024F and U+1E00 to U+1EFF, apart from `×` and `÷`.
11. Whichever names are listed, a comment's full line has the same text, emotes and product links.
12. No comment, however malformed, brings down the chat server. A call that runs out of memory gives back all that
    it took, and harms nothing that was made before.

## Other rules
### Cleaning
- Malformed bytes become U+FFFD, and each tab or line break becomes a space. Spaces aren't collapsed or stripped,
  so CR LF becomes two.
- A character keeps its first four accents, and those at the very start are removed. Any other visible code point
  of no width counts as an accent.
- Invisibles are the attached code points that have no width and aren't accents. The first eight, of all kinds
  together, are kept after each code point that has a width. None is kept before the first.
- Accents and invisibles don't use up or restart each other's count, even if the tables give an accent a width. A
  removed control restarts nothing.

### Tables and widths
- Tables are refused for a range that runs backward, passes U+10FFFF or is out of order, and for bad UTF-8 or an
  unknown category. A code point that they leave out is an ordinary character of one column.
- An emoji sequence that the tables list is two columns. It has at least two code points, so listing a lone one
  changes nothing. Any other character, even a made-up flag, is as wide as its code points together.

### Tokens
- Pieces keep the forms that were typed. Only a mention's name is given in ordinary forms.
- A token is made of whole visible characters. Anything but invisibles on the end of an emote or a link makes it
  text, as in `#1️⃣`. `#12`, U+FE0F, `号链接` is a link and then the text `号链接`.
- An `@` with anything attached, even U+FE0F, is text.
- Where a rule looks at the letter, digit or dot beside a number or a listed name, that may be in either
  form, with anything attached. Characters of no width don't set it apart.

### Emotes and links
- Emote names are case-sensitive, and the two brackets may be in different forms.
- A show is refused if an emote has no width, a name that no comment could match, or another's name.
- A product number may have leading zeros. `#12号链接` is one link, and a bare `12号` is text, since it's often a date.
- A number is text if it touches an ASCII letter or digit, as in `#1st` or `A12号链接`, or if a single dot on
  either side joins it to another digit.

### Mentions
- Without a list of people, a name is letters, digits, `_`, `-` and `·`, with their accents and whatever else takes
  no room. It also ends where a product link begins, so `@主播3号链接` is a mention and a link.
- If such a name has no letter or digit, as the tables say, an `@` directly after it is text too. So `@_@_@好`
  mentions nobody.
- An email address is an `@` just after a letter or digit of any script, or after `_`, `-` or `+`, whose name is
  all ASCII and is followed by a dot and an ASCII letter or digit. Each may be in either form, but a keycap such as
  `1️⃣` doesn't end a mailbox. The name here is the one that's read without a list.
- A listed name is any bytes, and an id may have several. It's cleaned as a comment is, and compared in ordinary
  forms, ignoring the case of A to Z and every U+FE0F. Spaces at its ends are dropped last, so U+3000 goes too, and
  so does a space with U+FE0F on it. A name with nothing left never fits.
- Where a listed name doesn't fit, a shorter one still may. If none does, the `@` is text.
- The ids to notify come from the full line, in order of first mention. There are none without a list.

### Trimming
- Shortening changes only the trimmed line. Characters are the same if they have the same code points after
  cleaning, so `6` and `６` differ.
- A run is counted across pieces. It keeps its first three characters, and any others that are in an emote, a
  link or a listed person's mention. So ten `#` and `12` is the text `###` and the link `#12`. Without a list, ten
  `@` and `小美` is the text `@@@` and a mention that's shown as `小美`.
- Shortening makes no new token, so text that comes to read `#1000` or `[哈哈哈]` is still text. A piece with
  nothing left is dropped.
- Trimming stops at the first thing that doesn't fit, even if something after it would.
- If a comment doesn't fit and nor does the ellipsis, as at a negative width, the line is empty.
