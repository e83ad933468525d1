# Live comment tokenizer
A library for a C++ chat server. It cleans a raw livestream comment, divides it into text, emotes,
mentions and product links, and trims it to a display width.

| Piece | Typed as | Its token holds |
|-|-|-|
| Emote of this show | `[doge]`, `［ｄｏｇｅ］`, `【doge】` | the emote's id |
| Mention | `@小美`, `＠小美` | the name, or with a list of people, the person's id |
| Link to a product in this show | `#12`, `＃１２`, `12号链接` | the number |

Cleaning replaces malformed bytes with U+FFFD and tabs and line breaks with spaces, removes controls,
and keeps at most four accents on a character. It also keeps at most eight *invisibles*, such as joiners,
variation selectors and tags, after each code point that has a width. Invisibles on the end of an emote or a
link are part of its piece. NOTES.md has the finer rules.

When a comment is too wide, every run of ten or more of the same visible character is first shortened to its
first three, so thirty `哈` and `3号链接还有吗` shows as `哈哈哈3号链接还有吗`. It's cut, with an ellipsis, only if
it's still too wide. Characters are the same if they have the same code points after cleaning, so `6` and `６`
differ. This is only for the trimmed line, and doesn't change the cleaned text, the full line or the ids to notify.

## Try it
The demo needs make, g++ with C++20, and ICU 70 or later. The library itself doesn't use ICU.

```sh
stet release comments.stet --lib c -o dist/c
make -C hosts/cpp
echo '＠小美 ３号链接还有吗【比心】🇨🇳🇨🇳🇨🇳' | dist/overlay 28
```
```text
＠小美 ３号链接还有吗【比心】🇨🇳…  (27 columns)
  mention 小美: "＠小美"
  text: " "
  product 3: "３号链接"
  text: "还有吗"
  emote 2: "【比心】"
  text: "🇨🇳"
  ellipsis: "…"
```

## Call it
Save this as hosts/cpp/example.cpp, and run `make -C hosts/cpp ../../dist/example && dist/example`.
The Makefile shows what to link.

```cpp
#include <iostream>

#include "icu_tables.hpp"

int main() {
  const comments::Tables tables = comments::icu_tables();           // Once, at startup.
  const comments::Show show(tables, {{1, "doge", 2}}, {1, 3, 12});  // Emotes (id, name, width), products.

  comments::Comment comment(tables, show, "买＃１２[doge]还是#99呢", 16);
  const comments::Line &line = comment.trimmed();  // full() has all of it.
  std::cout << comments::view(line.text) << "\n";  // 买＃１２[doge]还是…
  for (const comments::Piece &piece : comments::pieces(line)) {
    if (piece.token.kind == comments_Token_product) std::cout << piece.token.product << "\n";  // 12
  }
}
```

- **The tables are yours.** They give each code point's category and width, and list the emoji
  sequences that your font draws as one picture. hosts/cpp/icu_tables.hpp fills them in from ICU. A
  width is only as true as the tables.
- **Draw from the pieces,** and escape their text if you draw HTML. Don't tokenize trimmed text again,
  since `#123456` may have been cut to `#12…`, or `#10000000000` shortened to `#1000`.
- **Draw each comment on its own,** apart from the sender's name. Otherwise right-to-left letters can
  reorder the line around them, and a skin tone or a vowel sign at the start can attach to the name.
- **Threads may share** a `Tables` and a `Show`. When the products change, build a new `Show`.
- **Limit a comment's size in the server.** The library sets no limit. A typical comment takes about
  a microsecond. Time and memory grow in proportion to size, and a comment that's all tokens can
  take about 130 times its size in memory, or about 215 if it's shortened. A short one holds 1 to 4 KB
  for as long as you keep its `Comment`.
- **A call that runs out of memory throws,** a `std::runtime_error` or a `std::bad_alloc`, and gives back all
  that it took. Whatever was made before stays usable. hosts/cpp/comments.hpp sees to that by giving each
  call a heap of its own, so do the same if you call the C functions yourself.

## Mention the people who are in the room
Pass a list with the comment, and an `@` mentions the person with the longest listed name that fits. If none
does, the `@` is text. Such a piece's kind is `person`, and not `mention`.

```cpp
#include <iostream>

#include "icu_tables.hpp"

int main() {
  const comments::Tables tables = comments::icu_tables();
  const comments::Show show(tables, {{1, "doge", 2}}, {1, 3, 12});
  const comments::People people(tables, {{1, "主播"}, {1, "琦琦"}, {4, "Lily Wang"}});  // Ids and names.

  comments::Comment comment(tables, show, people, "@主播这个多少钱＠lily wang", 20);
  const comments::Line &line = comment.trimmed();
  std::cout << comments::view(line.text) << "\n";  // @主播这个多少钱…
  for (const comments::Piece &piece : comments::pieces(line)) {
    if (piece.token.kind == comments_Token_person) std::cout << piece.token.person << "\n";  // 1
  }
  for (uint64_t id : comment.to_notify()) std::cout << id << "\n";  // 1, and 4, who was trimmed away.
}
```

- **A name is any bytes.** It's cleaned, loses the spaces at its ends, and is compared in ordinary forms,
  ignoring the case of A to Z and U+FE0F. The first of equal names wins, so list the host and staff first.
- **Threads may share** a `People`. As people come and go, build another with the same tables, and keep the
  old one until the calls that use it have returned, as a `shared_ptr` does.
- **A room may be large.** A list of 100,000 names takes about 50 ms to build. Each `@` then costs at most
  32 lookups in a hash table, whoever is listed. Time still grows in proportion to a comment's size, and one
  that's all `@` takes about 1.5 microseconds a byte.

## Limits
- **Cleaning** removes every direction control, even a matched pair, and any accent after a character's
  fourth. Other marks that have a width aren't piles, so only the line's width limits them.
- **Nothing marks a shortened run,** so in a comment that's too wide, the phone number `18888888888` shows as
  `1888`, and a shortened price reads as another price. Only one character repeated is a run, so `好看好看好看`
  isn't. An emote, a product link or a listed person's mention is never shortened.
- **Without a list,** a name takes every letter, so `@主播这个多少钱` mentions 主播这个多少钱. Trimming may
  shorten or cut such a mention. The part that's shown still carries the whole name, however long. A name needs
  a letter or digit, so the emoticon `@_@` is text, even in `@_@好贵`.
- **With a list,** nothing says where a Chinese name ends. `@小美丽` mentions 小美 if only she is listed, and a
  viewer called 主播这 takes `@主播这个`. A listed name that holds an `@` can take somebody else's mention.
- **A listed name** has to be typed in at most 32 whole visible characters. It can't end between two Latin
  letters or digits, so `@Tommy` and `@Tomás` aren't Tom, and it can't take any part of an emote or a link.
  But `@Tom_2` mentions Tom, and a name in another alphabet may end inside a word.
- **Links** need digits, and `#` or `号链接`, so `三号链接` and `12號鏈接` are text. `#12月大促#`, `C#12` and
  `a.cn/p#12` link to 12, as does `#12:30开抢`. `#1𝟐` links to 1, and `二十3号链接` to 3.
- **An invisible inside a link or an emote,** as in `3`, U+FE0F, `号链接`, makes it text.
- **Right-to-left text** can put a digit beside a link, so that `#1و2` looks like `#12`. Draw a link so that it
  stands out.
- **A single dot** between two digits makes both numbers text, as in `#9.9包邮`. So `1.3号链接` is text even
  in a numbered list. `。` isn't a dot, so `#9。9` links to 9.
- **An email address** is only a guess: an `@` after a letter, a digit, `_`, `-` or `+`, and then an ASCII
  name, a dot and an ASCII letter or digit. So `张三@qq.com` is text, but so is `谢谢@Tom.ok`, and
  `li@中文.cn` mentions 中文. What's taken for an address mentions nobody, whoever is listed.
- **The tables from ICU** give a stray Hangul vowel or final no width, and a bare keycap (`1⃣`, with no
  variation selector) one column. Check those against your own font, since wider ones would overflow.

## What's proved
These hold for any bytes, tables, show and width, with any list of people or none. *Typed* means as the comment
reads after cleaning, so `#1`, a removed control and `2` is `#12`. Invisibles on the end of an emote or a link
don't count.

**Cleaning**
- Cleaning an already cleaned comment changes nothing.
- A cleaned comment is valid UTF-8, with no direction controls, line breaks or C0 or C1 controls.
- No letter or symbol keeps more than four accents, whatever widths the tables give the accents, and no
  accent comes before the first character.
- No cleaned comment has more than twelve code points of no width in a row, or starts with one.
- After each code point that has a width, cleaning keeps just the first eight invisibles, whatever controls
  and accents are among them. It keeps none at the start of a comment.
- It replaces tabs, line breaks and malformed bytes. Everything else that isn't a control, an accent or an
  invisible is kept, in order.
- Valid text that has no control and is within these limits is left alone.

**Pieces**
- The full line's pieces cover the cleaned comment in order, with nothing lost or repeated.
- Every product link is to a product in this show. Its number is the one that was typed, in ordinary or
  full-width digits, and no other ASCII letter or digit of either form is drawn right up against it.
- No part of a decimal number is a link. Where a digit, a dot and a digit are drawn side by side, in either
  form, neither digit is in one. Only a dot counts, so `#1,299` links to 1.
- An emote is the one that the host listed under the name that was typed, in either form. Without a list,
  a mention carries the name that was typed, and the tables call some character of that a letter or digit.
- An emote is exactly as wide as its picture. Any other piece, whole, shortened or cut, is exactly as wide as
  the tables make its visible characters. An emoji sequence that they list is always two columns.

**People**
- A person is mentioned or notified only if one of the names that the host listed for them was typed just
  after an `@`.
- A listed person's mention never ends between two Latin letters or digits that are drawn side by side. NOTES.md
  lists those.
- With any two lists of people, a comment's full line has the same text, emotes and product links.
- The ids to notify are just the people in the full line, once each, in order of first mention. There are
  none without a list.

**Trimming**
- A trimmed comment's pieces, with the ellipsis, are no wider than the width that was asked for. A comment
  that fits isn't changed, however it repeats.
- One that doesn't fit is shortened. That drops just the characters after the third of each run of ten or more,
  apart from those in an emote, a link or a listed person's mention. It never adds, reorders, joins or divides
  a visible character, and what's left of a piece keeps its token.
- If it then fits, that's the trimmed line. Otherwise it's cut just before the first character, emote, link or
  listed person's mention that wouldn't leave room for an ellipsis, and the ellipsis is added. If not even the
  ellipsis fits, the line is empty.
- Each emote, link and listed person's mention that's shown has the text and width that it has in the full line.
- The cut is never inside an emote, a product link, a listed person's mention or a visible character. Visible
  characters are those of Unicode's rules (UAX #29), as src/break_rules.stet writes them out.
- A flag or a joined emoji is shown whole or not at all.

**The library**
- The tables and a show hold just what the host listed. A code point that the tables leave out is an ordinary
  character, one column wide. Tables are refused only for a bad range.
- Tokenizing always ends, and never panics. It can still run out of memory.

## Where the proofs stop
- They take the host's word for each code point's category and width. Tables that don't mark flag letters
  or joiners let a flag or an emoji be split, tables that leave out an accent let it pile up, and tables that
  understate a width let a line overflow.
- They cover the emotes, links and mentions that were found. Finding them all is only tested. One that was
  missed would be text, so it could be shortened or cut, and would notify nobody.
- They end at the values that the library returns, and don't cover the C++ or the drawing.

## What's only tested
- That no token is missed, where a mention's name ends, what's an email address, that the `@` that ends an
  emoticon is text, and which emotes a show refuses. Those are compared with a slow, plain version in
  tests/model.tests, on generated comments, tables and shows.
- That an emote or a link is still found with invisibles on its end. Generated comments are compared with and
  without them, and each invisible that ICU has is tried.
- That each character keeps its first four accents when anything in the comment needs cleaning. The same plain
  version checks that.
- That a comment has the same emotes and links with a list of people as without one. Each way is compared with
  the plain version.
- Which listed name is chosen: that it's the longest that fits and the first of equal ones, and that it's
  within 32 characters. The same plain version checks those, on generated lists.
- That time grows in proportion to a comment's size. Huge, hostile comments are tried, without a list and in
  a room of 100,000.
- That src/break_rules.stet says what Unicode does. The library is compared with ICU and with a second
  implementation of Unicode's rules, and tried on every emoji sequence that ICU lists.
- That cleaning changes no emoji that Unicode lists. Each one that ICU has is tried.
- That the full-width forms are the ones that Unicode lists. Each one that ICU has is tried.
- That a call that runs out of memory keeps none, and harms nothing that was made before. Memory runs out at
  each allocation in turn, in samples of each call.
- All of the C++ in hosts/cpp, including the tables from ICU, and calls from several threads.
  test/hosts.sh builds and runs it.

Bad UTF-8 or an unknown category in the host's tables or emotes is checked at run time, and throws.
