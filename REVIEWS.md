# Reviews
## 2027-01-08, of 62ba937
**No bug found.**

### What I tried
All of it called the release build from C++, with the tables from ICU 72. Other tables were tried only empty.
- 100,000 random comments against a model written for this review, which took its visible characters from
  ICU. They mixed bad bytes, controls, accents, both forms, tokens, runs of 9 to 11 and of 32 and 33, the
  largest product number, lists of odd names, and widths from -1 to the largest. Both lines and the ids to
  notify always agreed.
- Ten of each of ICU's 2,485 emoji sequences, at every width from 0 to 22, and README.md's examples.
- 22 hostile comments at 0.8 and 6.4 MB, without a list and in a room of 100,000. Time grew in proportion, at
  up to 1.5 µs a byte. Memory reached 129 times the size, or 210 if shortened, as README.md says.
- Rooms of 100,000 names that start or end alike, all mentioned in one comment. Each took under a second.
- Eight threads sharing the tables, a show and a list, while building other lists and refused shows. No answer
  differed, and the heap stayed level.

### For the owner to decide
Each of these follows the rules as they're written, but could hurt a user. The show has products 1, 3 and 12,
and the width is 40 unless one is given.
1. **A viewer's name can keep the host from being notified.** With 主播 listed first, a viewer called `主播，`
   takes `@主播，多少钱`, and only that viewer is notified. One called `小美 @主播` takes `@小美 @主播 看` from
   both people. Should the host and staff win over a longer name?
2. **A shortened number reads as another number.** `我出10000000000元买这件` at width 20 shows as
   `我出1000元买这件`, with no ellipsis. The ticket accepts that for a phone number. Does it for a price?
3. **A price with a comma, or a time, links to a product.** `#1,299包邮` links to 1, and `#12:30开抢` to 12.
   Should `,` and `:` between digits count as a dot does?
4. **A held `6` just before a link loses the link.** `6`×30 and `3号链接还有吗` shows as the text
   `6663号链接还有吗`, so the host reads a question about product 6663.
5. **Some rows still hide the question.** `[doge]`×21 and `问` is 19 emotes and `…`, as the ticket asks.
   A bare skin tone `🏽`×30 and `问题` is `…` alone, since the tones are one visible character.
6. **A listed person can be missed, or wrongly notified.** With Tom listed, `666@Tom.3号链接` is taken for an
   email address and notifies nobody, while `@Tomás` and `@Tom_2` notify Tom.
7. **Without a list, a trimmed line can still be megabytes.** `@` and a million `啊` shows as `@啊啊啊`, but its
   token carries the whole 3 MB name. That matters if the server sends tokens to every viewer.

## 2027-01-08, of 4fae365
**No bug found.** This review looked where the one above didn't.

### What I tried
All of it called the release build from C++.
- **Other tables.** 200,000 random comments under 4,000 small tables, against a new model. In most of the tables,
  some code points had a random category, or a width of up to 255, or were left out, even `#`, `@`, the digits,
  the space and `…`. Both lines and the ids to notify always agreed, and so did which of 16,000 emotes were refused.
- **Running out of memory,** at each allocation in turn of one sample of each of the six calls, by way of
  `comments_use_allocator`. Each threw, and none crashed. But see case 8.
- **The C++.** tests.cpp, and moving and sorting comments that outlive their tables, with the address and
  undefined-behavior sanitizers on the C and C++. Also a 64 KB stack, a call after `fork`, bad arguments to the
  demo, and 2,000 fresh processes in which four threads made the first calls at once. Nothing went wrong.
- **Time.** A million product numbers, or 100,000 ids, that differ only in their high bits took under 0.3 s.
  Twelve more hostile comments at 0.5 and 4 MB, such as one huge character after many `@`, took under 0.5 µs a byte.
- **About 60 everyday comments** that resemble tokens, with emoticons, numbered lists and other scripts.

I didn't compare the widths with a real font.

### For the owner to decide
These go on from the list above, with the same show and width, and the tables from ICU.

8. **A call that runs out of memory never gives back what it took.** With 64 MB left for the library, `@a `×40,000
   (120 KB) works. Then `@a `×350,000 (1 MB) throws, and 52 MB stay allocated. After that the first comment
   throws too, and loses more each time. Building `Tables`, a `Show` or `People` leaks in the same way. README.md
   says to limit a comment's size and that memory can run out, but not that a server which catches the exception
   has lost that memory until it restarts. Should it be freed, or should README.md say so?
9. **A character that can't be seen turns a link or an emote into text.** `3号链接`, `#12` or `[doge]` and then
   U+FE0F looks the same as without it, but is text. So `好看`×8, `呀3号链接` and U+FE0F is cut after `3号`.
   A listed `@主播` still notifies with U+FE0F after it, but not with U+200C or U+200D. Should an invisible on a
   token's last character be ignored?
10. **The emoticon `@_@` is a mention.** Without a list, `好贵@_@` mentions `_`. With one, it notifies a viewer
    who is called `_`. Should a name need a letter or a digit?
11. **A link can read as another product's.** `二十3号链接` is the text `二十` and a link to 3. `#1و2` links to 1,
    but FriBidi lays it out with the `2` straight after `#1`, so an overlay that lays out the whole line at once
    would show `#12`. README.md says to draw each comment on its own, but not each piece.

## 2027-01-08, the owner's answers
None of the cases above is open any longer. Cases 8 and 10 are fixed, and so are the links and emotes of case 9
and `@Tomás` in case 6. The rest stand as they are.
