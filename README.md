# Live comment tokenizer
This library gets livestream comments ready to draw on an overlay. A C++ chat server passes in a comment's raw
bytes. The library removes whatever could smear the overlay, divides the rest into text, emotes, mentions and
product links, and trims it to a width without breaking an emoji.

## Try it
The demo needs Stet, make, g++ with C++20, and ICU 70 or later. The library itself doesn't use ICU.

```sh
stet release comments.stet --lib c -o dist/c
make -C hosts/cpp
echo '＠小美 ３号链接还有吗【比心】🇨🇳🇨🇳🇨🇳' | dist/overlay 28
```
```text
＠小美 ３号链接还有吗【比心】🇨🇳…  (27 columns)
  mention 小美: "＠小美"
  text: " "
  product 3: "３号链接"
  text: "还有吗"
  emote 2: "【比心】"
  text: "🇨🇳"
  ellipsis: "…"
```

An emote is typed as `[doge]` or `【doge】`, a mention as `@小美`, and a link as `#12` or `12号链接`. Full-width
forms work too. In a comment that's too wide, each run of ten or more of one character is first *shortened* to
three. If it's still too wide, it's cut and ends in an ellipsis. NOTES.md has the finer rules.

## Call it
Save this as hosts/cpp/example.cpp, and run `make -C hosts/cpp ../../dist/example && dist/example`.
The Makefile shows what to link.

```cpp
#include <iostream>

#include "icu_tables.hpp"

int main() {
  const comments::Tables tables = comments::icu_tables();           // Once, at startup.
  const comments::Show show(tables, {{1, "doge", 2}}, {1, 3, 12});  // Emotes (id, name, width), products.
  const comments::People people(tables, {{7, "主播"}});             // Ids and names.

  comments::Comment comment(tables, show, people, "@主播买＃１２[doge]还是#99呢", 21);
  const comments::Line &line = comment.trimmed();  // full() has all of it.
  std::cout << comments::view(line.text) << "\n";  // @主播买＃１２[doge]还是…
  for (const comments::Piece &piece : comments::pieces(line)) {
    if (piece.token.kind == comments_Token_product) std::cout << piece.token.product << "\n";  // 12
  }
  for (uint64_t id : comment.to_notify()) std::cout << id << "\n";  // 7
}
```

The list of people is optional. With one, an `@` and the longest listed name that fits make a `person` piece,
which holds an id. Without one, an `@` and any name make a `mention` piece, which holds that name.

## What a caller has to do
- **Match the tables to your font.** They give each code point's category and width, and list the emoji that
  are drawn as one picture. Those from ICU give a stray Hangul vowel or final no width, and a bare keycap (`1⃣`)
  one column, so wider ones would overflow.
- **Draw from the pieces,** and escape their text in HTML. Don't tokenize trimmed text again, since `#123456`
  may have been cut to `#12…`.
- **Draw each comment apart from its sender's name.** Otherwise right-to-left letters can reorder the line, and
  a leading skin tone or vowel sign can attach to the name.
- **Make links stand out,** since right-to-left text can make `#1و2` look like `#12`.
- **List the host and staff first,** since the first of equal names wins.
- **Build a new `Show` or `People` when they change,** with the same tables, and keep the old one until its
  calls have returned. Threads may share a `Tables`, a `Show` and a `People`.
- **Limit a comment's size,** since the library doesn't. Time and memory grow in proportion to it. A comment
  can take about 130 times its size in memory, or 215 if it's shortened, and even a short `Comment` holds 1 to 4 KB.
- **Catch `std::exception`.** Bad tables or emotes throw. A call that runs out of memory throws
  `std::runtime_error` or `std::bad_alloc`, and gives back what it took. If you call the C functions yourself,
  give each call its own heap, as hosts/cpp/comments.hpp does, or that memory is lost.

## Limits
- A typical comment takes about a microsecond. A list of 100,000 names takes about 50 ms to build. With any
  list, an `@` costs at most 32 lookups, and a comment that's all `@` takes about 1.5 microseconds a byte.
- Cleaning removes every direction control, even a matched pair. A character keeps four accents, and eight
  *invisibles* such as joiners and variation selectors. Only the line's width limits other marks that have a width.
- Nothing marks a shortened run, so `18888888888` can show as `1888`, and a price as another price.
  `好看好看好看` isn't a run, and an emote, a link or a listed person's mention is never shortened.
- Without a list, a name takes every letter, so `@主播这个多少钱` mentions 主播这个多少钱. Trimming may shorten
  or cut the mention, but it still carries the whole name, however long. A name needs a letter or digit, so
  `@_@好贵` is text.
- With a list, nothing says where a Chinese name ends. `@小美丽` mentions 小美 if only she is listed, and a
  viewer called 主播这 takes `@主播这个`. A name that holds an `@` can take somebody else's mention.
- A listed name has to be typed in at most 32 whole visible characters, and can't take part of an emote or a
  link. `@Tommy` and `@Tomás` aren't Tom, but `@Tom_2` is, and a name in another alphabet may end inside a word.
- A link needs digits, and `#` or `号链接`, so `三号链接` and `12號鏈接` are text. `#12月大促#`, `C#12`,
  `a.cn/p#12` and `#12:30开抢` link to 12, `#1𝟐` to 1, and `二十3号链接` to 3.
- A single dot between digits makes both numbers text, as in `#9.9包邮` or the list item `1.3号链接`. Only a dot
  does, so `#9。9` links to 9, and `#1,299` to 1.
- An invisible inside an emote or a link makes it text.
- An email address is only a guess, and mentions nobody, whoever is listed. `张三@qq.com` is text, but so is
  `谢谢@Tom.ok`, while `li@中文.cn` mentions 中文.

## What's proved
These hold for any bytes, tables, show and width, with any list of people or none. *Typed* means as the comment
reads after cleaning, apart from invisibles on the end of an emote or a link.

- **Cleaning** gives valid UTF-8 with no controls, line breaks, piles of accents or long rows of invisibles, and
  leaves alone any valid text that has none. It replaces malformed bytes, tabs and line breaks, and loses nothing
  but controls, accents and excess invisibles. Cleaning again changes nothing.
- **The pieces** are the cleaned comment, with nothing lost or repeated. Each is exactly as wide as its
  characters, or as an emote's picture.
- **Each emote, mention and link** is the one that was typed, and a name without a list has a letter or digit.
  A link is to a product in this show, and is never part of a longer number or a decimal in ordinary or
  full-width digits.
- **A listed person** is mentioned only if one of their names was typed after an `@`, and the mention never
  ends between two Latin letters or digits. Just those who are mentioned are notified, once each and in order.
  Any two lists give a full line the same emotes and links.
- **The trimmed line** fits, counting its ellipsis, and a comment that fits is unchanged. Shortening drops just
  the repeats. The cut comes as late as it can, and never splits a flag, a joined emoji, any other visible
  character, an emote, a link or a listed person's mention.
- **The tables and a show** hold just what was listed.
- **Tokenizing** always ends and never panics, though it can run out of memory.

The proofs trust your tables, so wrong ones can split an emoji, let accents pile up or overflow a line. They
cover the tokens that were found. One that was missed would be text, which could be cut and would notify nobody.

## What's only tested
- A slow, plain version in tests/model/ checks that no token is missed, with or without a list or invisibles on
  its end. It also checks where a name ends, which listed name wins, what's an email address or an emoticon, which
  accents are kept and which emotes a show refuses.
- ICU checks that the rules for visible characters and full-width forms are Unicode's, and that cleaning changes
  no emoji.
- Huge, hostile comments check that time grows in proportion to size.
- All of the C++ is only tested, including the tables from ICU, threads and running out of memory.

To check it all, run `stet prove --thorough` and then `stet test --thorough --scripts`.
