# Reviews
## 2027-01-08, of 62ba937
**No bug found.**

### What I tried
All of it called the release build from C++, with the tables from ICU 72. Other tables were tried only empty.
- 100,000 random comments against a model written for this review, which took its visible characters from
  ICU. They mixed bad bytes, controls, accents, both forms, tokens, runs of 9 to 11 and of 32 and 33, the
  largest product number, lists of odd names, and widths from -1 to the largest. Both lines and the ids to
  notify always agreed.
- Ten of each of ICU's 2,485 emoji sequences, at every width from 0 to 22, and README.md's examples.
- 22 hostile comments at 0.8 and 6.4 MB, without a list and in a room of 100,000. Time grew in proportion, at
  up to 1.5 µs a byte. Memory reached 129 times the size, or 210 if shortened, as README.md says.
- Rooms of 100,000 names that start or end alike, all mentioned in one comment. Each took under a second.
- Eight threads sharing the tables, a show and a list, while building other lists and refused shows. No answer
  differed, and the heap stayed level.

### For the owner to decide
Each of these follows the rules as they're written, but could hurt a user. The show has products 1, 3 and 12,
and the width is 40 unless one is given.
1. **A viewer's name can keep the host from being notified.** With 主播 listed first, a viewer called `主播，`
   takes `@主播，多少钱`, and only that viewer is notified. One called `小美 @主播` takes `@小美 @主播 看` from
   both people. Should the host and staff win over a longer name?
2. **A shortened number reads as another number.** `我出10000000000元买这件` at width 20 shows as
   `我出1000元买这件`, with no ellipsis. The ticket accepts that for a phone number. Does it for a price?
3. **A price with a comma, or a time, links to a product.** `#1,299包邮` links to 1, and `#12:30开抢` to 12.
   Should `,` and `:` between digits count as a dot does?
4. **A held `6` just before a link loses the link.** `6`×30 and `3号链接还有吗` shows as the text
   `6663号链接还有吗`, so the host reads a question about product 6663.
5. **Some rows still hide the question.** `[doge]`×21 and `问` is 19 emotes and `…`, as the ticket asks.
   A bare skin tone `🏽`×30 and `问题` is `…` alone, since the tones are one visible character.
6. **A listed person can be missed, or wrongly notified.** With Tom listed, `666@Tom.3号链接` is taken for an
   email address and notifies nobody, while `@Tomás` and `@Tom_2` notify Tom.
7. **Without a list, a trimmed line can still be megabytes.** `@` and a million `啊` shows as `@啊啊啊`, but its
   token carries the whole 3 MB name. That matters if the server sends tokens to every viewer.
