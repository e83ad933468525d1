// Tests the built library from C++, with the real Unicode tables. ICU's own BreakIterator says where
// visible characters end.
#include <unicode/brkiter.h>
#include <unicode/normalizer2.h>

#include <algorithm>
#include <memory>
#include <mutex>
#include <random>
#include <set>
#include <thread>

#include "icu_tables.hpp"
#include "test_helpers.hpp"

using comments::Comment;
using comments::People;
using comments::view;

inline std::vector<void (*)()> all_tests;

// Defines a test, and adds it to those that `main` runs.
#define TEST(name)                                                       \
  static void name();                                                    \
  static const bool name##_is_added = (all_tests.push_back(name), true); \
  static void name()

static const comments::Tables tables = comments::icu_tables();
static const comments::Show show(tables, {{1, "doge", 2}, {2, "比心", 3}}, {1, 3, 9, 11, 12});

static std::string utf8(UChar32 c) {
  std::string text;
  return icu::UnicodeString(c).toUTF8String(text);
}

// Returns the code points and sequences that a pattern gives, such as [:Emoji:]. There must be some.
static std::set<std::string> icu_set(const char *pattern) {
  UErrorCode status = U_ZERO_ERROR;
  icu::UnicodeSet set(icu::UnicodeString::fromUTF8(pattern), status);
  EXPECT(U_SUCCESS(status) && !set.isEmpty(), pattern);

  std::set<std::string> members;
  for (icu::UnicodeSetIterator each(set); each.next();) {
    std::string member;
    members.insert(each.getString().toUTF8String(member));
  }
  return members;
}

// Returns the byte offset after each visible character.
static std::vector<int64_t> icu_edges(std::string_view text) {
  UErrorCode status = U_ZERO_ERROR;
  static std::unique_ptr<icu::BreakIterator> breaks(
      icu::BreakIterator::createCharacterInstance(icu::Locale::getRoot(), status));
  icu::LocalUTextPointer utext(utext_openUTF8(nullptr, text.data(), text.size(), &status));
  breaks->setText(utext.getAlias(), status);
  EXPECT(U_SUCCESS(status), text);

  std::vector<int64_t> edges;
  for (int32_t edge; (edge = breaks->next()) != icu::BreakIterator::DONE;) edges.push_back(edge);
  return edges;
}

// Trimming to each width in turn has to cut just where ICU does, apart from before a character that
// takes no room.
static void expect_cuts_like_icu(const std::string &raw) {
  Comment whole(tables, show, raw + "好好", INT64_MAX);
  std::string_view text = view(whole.full().text);
  std::vector<int64_t> edges = icu_edges(text);
  for (int64_t width = 2; width < whole.full().width; width++) {
    int64_t expected = 0;
    for (int64_t edge : edges) {
      if (Comment(tables, show, text.substr(0, edge), 0).full().width + 2 <= width) expected = edge;
    }
    Comment comment(tables, show, text, width);
    EXPECT(view(comment.trimmed().text) == std::string(text.substr(0, expected)) + "…", raw);
  }
}

TEST(every_emoji_is_kept_whole) {
  std::vector<std::string> emoji = comments::icu_emoji();
  EXPECT(emoji.size() > 2000, "ICU's emoji");
  for (const std::string &one : emoji) {
    std::string raw = repeat(one, 3);
    EXPECT(view(Comment(tables, show, raw, 6).trimmed().text) == raw, raw);
    EXPECT(view(Comment(tables, show, raw, 5).trimmed().text) == one + "…", raw);
    EXPECT(view(Comment(tables, show, raw, 3).trimmed().text) == "…", raw);
  }
}

// Besides the sequences, this has the emoji of one code point, such as a lone skin tone.
TEST(cleaning_changes_no_emoji) {
  const std::set<std::string> emoji = icu_set("[[:RGI_Emoji:][:Emoji:]]");
  EXPECT(emoji.size() > 3000, "ICU's emoji");
  for (const std::string &raw : emoji) EXPECT(comments::clean(tables, raw) == raw, raw);
}

TEST(every_code_point_is_cleaned_and_cut_as_icu_says) {
  for (UChar32 c = 0; c <= UCHAR_MAX_VALUE; c++) {
    if (U_IS_SURROGATE(c)) continue;
    std::string one = utf8(c), raw = "好" + repeat(one, 6);
    std::string cleaned = comments::clean(tables, raw);
    if (u_hasBinaryProperty(c, UCHAR_BIDI_CONTROL)) EXPECT(cleaned == "好", raw);
    if (u_getCombiningClass(c) != 0 && u_charType(c) == U_NON_SPACING_MARK) {
      EXPECT(cleaned == "好" + repeat(one, 4), raw);
    }
    // Many marks that stack, such as Thai vowels and enclosing circles, have no combining class.
    bool is_mark = u_charType(c) == U_NON_SPACING_MARK || u_charType(c) == U_ENCLOSING_MARK;
    if (is_mark && !u_hasBinaryProperty(c, UCHAR_DEFAULT_IGNORABLE_CODE_POINT)) {
      EXPECT(cleaned == "好" + repeat(one, 4), raw);
    }
    if (u_charType(c) != U_UNASSIGNED && u_charType(c) != U_PRIVATE_USE_CHAR) {
      expect_cuts_like_icu("a" + one + one);
    }
  }
}

TEST(everyday_writing_is_left_alone) {
  for (std::string raw : {"Tie\u0302\u0301ng Việt", "ที่นี่น้ำ", "བསྒྲུབས་", "स्त्र्यं", "ياخشىمۇسىز", "שָׁלוֹם",
                          "ကျွန်ုပ်", "\u1112\u1161\u11ab글", "(๑•̀ㅂ•́)و✧", "ｶﾞｷﾞ"}) {
    EXPECT(comments::clean(tables, raw) == raw, raw);
  }
}

TEST(a_character_keeps_only_eight_joiners) {
  for (size_t count : {5000, 1000000}) {
    std::string raw = "a" + repeat("\u200d", count), kept = "a" + repeat("\u200d", 8);
    Comment comment(tables, show, raw, 40);
    EXPECT(comments::clean(tables, raw) == kept && view(comment.trimmed().text) == kept, raw);
    EXPECT(comment.trimmed().text.size == 25 && comment.trimmed().width == 1, raw);
  }

  std::string flags = repeat("🏴\U000e0067\U000e0062\U000e0065\U000e006e\U000e0067\U000e007f", 3);
  std::pair<std::string, std::string> cases[] = {
      {"a" + repeat("\u200d\u0301", 20), "a" + repeat("\u200d\u0301", 4) + repeat("\u200d", 4)},
      {"\u200d\ufe0f好", "好"}, {"\u200d", ""}, {flags, flags}};
  for (const auto &[raw, cleaned] : cases) EXPECT(comments::clean(tables, raw) == cleaned, raw);
}

static void expect_pieces(const std::string &raw, const std::vector<std::string> &expected) {
  EXPECT(describe(Comment(tables, show, raw, 40).trimmed()) == expected, raw);
}

TEST(a_price_or_a_date_is_not_a_link) {
  for (std::string raw : {"#9.9包邮", "＃１１．１１狂欢", "9.9号链接", "1.3号链接", "#12.\u200d5", "#12\u1160.5"}) {
    expect_pieces(raw, {raw});
  }
  expect_pieces("要#12.", {"要", "product 12: #12", "."});
  expect_pieces("#12...3个", {"product 12: #12", "...3个"});
  expect_pieces("#12。3个", {"product 12: #12", "。3个"});
  expect_pieces("2.#12", {"2.", "product 12: #12"});
  expect_pieces("12号链接.3个", {"product 12: 12号链接", ".3个"});
  expect_pieces("#1.#3", {"product 1: #1", ".", "product 3: #3"});
}

TEST(the_limits_in_the_readme_hold) {
  for (std::string raw : {"三号链接", "12號鏈接", "谢谢@Tom.ok"}) expect_pieces(raw, {raw});
  expect_pieces("@主播这个多少钱", {"mention 主播这个多少钱: @主播这个多少钱"});
  expect_pieces("#12月大促#", {"product 12: #12", "月大促#"});
  expect_pieces("C#12", {"C", "product 12: #12"});
  expect_pieces("a.cn/p#12", {"a.cn/p", "product 12: #12"});
  expect_pieces("#1𝟐", {"product 1: #1", "𝟐"});
  expect_pieces("#12:30开抢", {"product 12: #12", ":30开抢"});
  expect_pieces("二十3号链接", {"二十", "product 3: 3号链接"});
  expect_pieces("#1و2", {"product 1: #1", "و2"});
  expect_pieces("#9。9", {"product 9: #9", "。9"});

  std::string musical_flags = "a" + repeat("\U0001d16e", 39);
  expect_pieces(musical_flags, {musical_flags});
  for (std::string raw : {"a\u1161", "1\u20e3"}) EXPECT(Comment(tables, show, raw, 0).full().width == 1, raw);
}

TEST(an_email_address_is_told_from_a_mention) {
  for (std::string raw : {"张三@qq.com", "手机号＠１６３．ｃｏｍ", "li_@example.com"}) expect_pieces(raw, {raw});
  expect_pieces("666@主播.3号链接", {"666", "mention 主播: @主播", ".", "product 3: 3号链接"});
  expect_pieces("谢谢@Tom.", {"谢谢", "mention Tom: @Tom", "."});
  expect_pieces("@Tom.ok", {"mention Tom: @Tom", ".ok"});
  expect_pieces("li@中文.cn", {"li", "mention 中文: @中文", ".cn"});
}

// Unicode's own categories say what a letter or a digit is. One that's prepended would join the @.
TEST(a_mailbox_may_be_in_any_script_but_a_domain_is_ascii) {
  const std::set<std::string> ascii = icu_set("[0-9A-Za-z０-９Ａ-Ｚａ-ｚ]");
  for (const std::string &one : icu_set("[[:L:][:Nd:]-[:DI:]-[:GCB=Prepend:]]")) {
    std::string raw = "li@a" + one + ".cn";
    expect_pieces("a" + one + "@qq.com", {"a" + one + "@qq.com"});
    if (ascii.contains(one)) {
      expect_pieces(raw, {raw});
    } else {
      expect_pieces(raw, {"li", "mention a" + one + ": @a" + one, ".cn"});
    }
  }
}

static void expect_one_mention(const std::string &name) {
  Comment comment(tables, show, "@" + name + " 好", 0);
  const comments::Piece &first = comments::pieces(comment.full()).front();
  EXPECT(first.token.kind == comments_Token_mention && first.end == int64_t(1 + name.size()), name);
}

TEST(everyday_names_are_mentioned_whole) {
  for (std::string name : {"二〇二四", "亨利Ⅷ", "မောင်မောင်", "ᨲᩣ", "佐々木", "प्रिया", "น้ำ"}) expect_one_mention(name);
}

// Unicode's list of what identifiers may hold says what's part of a word. It has a little punctuation
// and a few symbols too, which a name needn't.
TEST(a_name_holds_every_part_of_a_word_and_ends_at_a_space_or_sign) {
  for (const std::string &part : icu_set("[[:ID_Continue:]-[:P:]-[:S:]-[:No:]-[:DI:]]")) {
    expect_one_mention("a" + part + "b");
  }
  for (const std::string &end : icu_set("[[:Z:][:P:][:S:]-[:Emoji_Modifier:]-[_＿\\-－·]]")) {
    std::string raw = "@a" + end + "b";
    EXPECT(comments::pieces(Comment(tables, show, raw, 0).full()).front().end == 2, raw);
  }
}

// The proofs have their own list of the full-width forms, so this asks ICU for Unicode's.
TEST(every_full_width_form_matches_its_ordinary_one) {
  UErrorCode status = U_ZERO_ERROR;
  const icu::Normalizer2 *nfkc = icu::Normalizer2::getNFKCInstance(status);
  EXPECT(U_SUCCESS(status), "ICU's normalizer");
  for (const std::string &wide : icu_set("[[:Decomposition_Type=Wide:]-[［］]]")) {  // No name has a bracket.
    icu::UnicodeString decomposed;
    nfkc->getRawDecomposition(icu::UnicodeString::fromUTF8(wide).char32At(0), decomposed);
    std::string ordinary = utf8(decomposed.char32At(0));
    for (const auto &[name, typed] : {std::pair(wide, ordinary), std::pair(ordinary, wide)}) {
      Comment comment(tables, comments::Show(tables, {{1, name, 2}}, {}), "[" + typed + "]", 0);
      EXPECT(comments::pieces(comment.full()).front().token.kind == comments_Token_emote, wide);
    }
  }
}

// The proofs take the tables' widths on trust, and so does the comparison with ICU.
TEST(the_tables_give_the_usual_widths) {
  std::pair<std::string, int64_t> cases[] = {
      {"a", 1}, {"ｶ", 1}, {"e\u0301", 1}, {"a\u200d\ufe0f", 1}, {"好", 2}, {"Ａ", 2}, {"…", 2}, {"❤", 2},
      {"🇨", 2}, {"\u1112\u1161\u11ab", 2}, {"a🏽", 3}, {"⸺", 4}, {"⸻", 6}, {"\ufdfd", 20}};
  for (const auto &[raw, width] : cases) EXPECT(Comment(tables, show, raw, 0).full().width == width, raw);
}

// ICU's rule for conjuncts depends on its version, so this one is written out.
TEST(a_conjunct_is_kept_whole) {
  std::string raw = "क्षि好好";
  EXPECT(view(Comment(tables, show, raw, 4).trimmed().text) == "…", raw);
  EXPECT(view(Comment(tables, show, raw, 5).trimmed().text) == "क्षि…", raw);
}

TEST(mixed_comments_are_cut_as_icu_says) {
  const char *fragments[] = {"a", "好", "🇨", "🇳", "👩", "❤", "🏽", "\u200d", "\ufe0f", "\u0301", "\u0600",
                             "\u1100", "\u1161", "\u11a8", "가", "\u093e", "\u202e", "\n", "\xff", "\xe2\x80"};
  std::mt19937 random(1);
  for (int round = 0; round < 20000; round++) {
    std::string raw;
    for (int i = 0; i < 10; i++) raw += fragments[random() % std::size(fragments)];
    expect_cuts_like_icu(raw);
  }
}

template <typename Build>
static std::string refusal(Build build) {
  try {
    build();
  } catch (const std::exception &error) {
    return error.what();
  }
  return "";
}

TEST(bad_tables_and_emotes_throw) {
  auto of_range = [](comments::CharRange range) { return refusal([&] { comments::Tables({range}, {}); }); };
  EXPECT(of_range({2, 1, {}}) == "bad range at index 0", "a backward range");
  EXPECT(!of_range({1, 2, {99, 1, false}}).empty(), "an unknown category");

  auto of_emote = [](comments::Emote emote) {
    return refusal([&] { comments::Show(tables, {{1, "ok", 2}, emote}, {}); });
  };
  EXPECT(of_emote({2, "[a]", 2}) == "bad emote name at index 1", "brackets");
  EXPECT(of_emote({2, "ｏｋ", 2}) == "duplicate emote name at index 1", "a duplicate");
  EXPECT(of_emote({2, "a", 0}) == "emote with no width at index 1", "no width");
  EXPECT(!of_emote({2, "\xff", 2}).empty(), "bad UTF-8");
}

TEST(empty_arguments_are_accepted) {
  comments::Tables no_tables({}, {});
  comments::Show no_show(no_tables, {}, {});
  EXPECT(comments::pieces(Comment(no_tables, no_show, std::string_view(), 10).trimmed()).empty(), "");
  EXPECT(view(Comment(no_tables, no_show, "#1\u202e[doge]", 4).trimmed().text) == "#1[…", "no tables");
}

TEST(threads_share_the_tables_and_the_show) {
  std::vector<std::jthread> threads;
  for (int id = 0; id < 4; id++) {
    threads.emplace_back([id] {
      std::string name = "观众" + std::to_string(id), raw = "＠" + name + " #12【比心】还有吗";
      std::vector<Comment> queue;
      for (int i = 0; i < 20000; i++) queue.emplace_back(tables, show, raw, 16);
      queue.erase(queue.begin(), queue.begin() + 10000);
      for (const Comment &comment : queue) {
        EXPECT(view(comment.trimmed().text) == "＠" + name + " #12【比心】…", raw);
        EXPECT(view(comments::pieces(comment.trimmed())[0].token.mention) == name, raw);
      }
    });
  }
}

// Any of these would take hours if its time grew with the square of its size.
TEST(huge_comments_are_handled) {
  for (std::string_view part : {"[", "[a", "]", "0", "#", "#0", "@", "@a", "a", "a@", "好0", "#1", "[doge]", "🇨",
                                "👩\u200d", "\u0301", "\u0600", "\u202e", "\xff", "\u1160", "\u1160#1", "1.",
                                "#1\u1160.\u1160", "\u200d", "\ufe0f\u0301\u202e", "_", "_@", "_@a", "1\ufe0f",
                                "#1\ufe0f", "[doge]\ufe0f"}) {
    for (std::string start : {"@", "["}) {
      std::string raw = start + repeat(part, (2 << 20) / part.size()) + "].a";
      Comment comment(tables, show, raw, 40);
      EXPECT(comment.trimmed().width <= 40, raw);
      EXPECT(comment.trimmed().text.size <= 40 * 13 * 4, raw);  // 13 code points a column, of 4 bytes.
      EXPECT(comments::clean(tables, view(comment.full().text)) == view(comment.full().text), raw);
    }
  }
}

static const People room(tables, {{1, "主播"}, {1, "琦琦"}, {2, "小美"}, {3, "小美妈妈"}, {4, "Lily Wang"}, {5, "Tom"},
                                  {6, "小美❤"}, {7, "小美3"}, {8, "主播3号链接"}, {9, "小美[doge]"},
                                  {10, "【官方】客服"}, {11, "qq"}, {12, "qq.com"}, {13, "ＴＯＭ"}, {14, "小美👩"},
                                  {15, "猫@主播"}});

using Ids = std::vector<uint64_t>;

static Ids notified(const Comment &comment) { return {comment.to_notify().begin(), comment.to_notify().end()}; }

static void expect_among(const People &people, const std::string &raw, const std::vector<std::string> &expected,
                         const Ids &ids, const comments::Show &in_show = show) {
  Comment comment(tables, in_show, people, raw, 40);
  EXPECT(describe(comment.full()) == expected && notified(comment) == ids, raw);
}

TEST(a_listed_name_is_found_in_any_form) {
  std::string raw = "@主播这个多少钱";
  expect_among(room, raw, {"person 1: @主播", "这个多少钱"}, {1});
  expect_among(room, "＠ｌｉｌｙ\u3000ＷＡＮＧ看看", {"person 4: ＠ｌｉｌｙ\u3000ＷＡＮＧ", "看看"}, {4});
  expect_among(room, "@[官方]客服在吗", {"person 10: @[官方]客服", "在吗"}, {10});
  expect_among(People(tables, {}), raw, {raw}, {});

  Comment unlisted(tables, show, raw, 40);
  EXPECT(describe(unlisted.full()) == std::vector{"mention 主播这个多少钱: " + raw} && notified(unlisted).empty(), raw);
}

TEST(the_longest_name_of_whole_characters_wins) {
  expect_among(room, "@小美妈妈好", {"person 3: @小美妈妈", "好"}, {3});
  expect_among(room, "@小美妈呀", {"person 2: @小美", "妈呀"}, {2});
  expect_among(room, "@小美❤\ufe0f来", {"person 6: @小美❤\ufe0f", "来"}, {6});
  expect_among(room, "@小美👩\u200d💻", {"person 2: @小美", "👩\u200d💻"}, {2});
  expect_among(room, "@猫@主播", {"person 15: @猫@主播"}, {15});
  expect_among(room, "@路人@主播", {"@路人", "person 1: @主播"}, {1});
}

TEST(part_of_a_word_or_an_address_is_nobody) {
  for (std::string raw : {"@Tommy", "@Tom２", "@Tom\u1160my", "张三@qq.com"}) expect_among(room, raw, {raw}, {});
  expect_among(room, "@TOM你好", {"person 5: @TOM", "你好"}, {5});
  expect_among(room, "@小美35", {"person 2: @小美", "35"}, {2});
  expect_among(room, "@qq.com", {"person 12: @qq.com"}, {12});
}

TEST(part_of_a_word_with_accents_is_nobody) {
  People people(tables, {{1, "Tom"}, {2, "José"}, {3, "Nguy"}, {4, "小美"}, {5, "小美é"}});
  for (std::string raw : {"@Tomás", "@Josée", "@José２", "@Nguyễn", "@Tom\u1160ás"}) expect_among(people, raw, {raw}, {});
  expect_among(people, "@José好", {"person 2: @José", "好"}, {2});
  expect_among(people, "@Tom×2", {"person 1: @Tom", "×2"}, {1});
  expect_among(people, "@小美éa", {"person 4: @小美", "éa"}, {4});
  expect_among(people, "#12é", {"product 12: #12", "é"}, {});
}

TEST(no_name_captures_an_emote_or_a_link) {
  expect_among(room, "@小美3号链接", {"person 2: @小美", "product 3: 3号链接"}, {2});
  expect_among(room, "@主播3号链接", {"person 1: @主播", "product 3: 3号链接"}, {1});
  expect_among(room, "@小美[doge]", {"person 2: @小美", "emote 1: [doge]"}, {2});

  comments::Show bare(tables, {}, {});
  expect_among(room, "@小美3号链接", {"person 7: @小美3", "号链接"}, {7}, bare);
  expect_among(room, "@主播3号链接", {"person 8: @主播3号链接"}, {8}, bare);
  expect_among(room, "@小美[doge]", {"person 9: @小美[doge]"}, {9}, bare);
}

TEST(a_person_is_shown_whole_or_not_at_all_and_notified_once) {
  std::string raw = "谢谢@小美妈妈真好";
  for (int64_t width = 0; width <= 16; width++) {
    Comment comment(tables, show, room, raw, width);
    EXPECT(comment.full().width == 17 && notified(comment) == Ids{3}, raw);
    if (width >= 6) EXPECT(view(comment.trimmed().text) == (width < 15 ? "谢谢…" : "谢谢@小美妈妈…"), raw);
  }

  expect_among(room, "@小美@琦琦@Tom@主播@小美",
               {"person 2: @小美", "person 1: @琦琦", "person 5: @Tom", "person 1: @主播", "person 2: @小美"}, {2, 1, 5});
}

TEST(any_bytes_are_a_name_and_any_number_an_id) {
  People odd(tables, {{20, ""}, {21, "  "}, {22, " \u202e阿花\n"}, {23, "a\xff"}});
  expect_among(odd, "@  ", {"@  "}, {});
  expect_among(odd, "@阿花好", {"person 22: @阿花", "好"}, {22});
  expect_among(odd, "@a\ufffd", {"person 23: @a\ufffd"}, {23});

  People laughing(tables, {{0, repeat("哈", 33)}, {UINT64_MAX, repeat("哈", 32)}});
  std::string raw = "@" + repeat("哈", 33);
  expect_among(laughing, raw, {"person 18446744073709551615: @" + repeat("哈", 32), "哈"}, {UINT64_MAX});
  EXPECT(view(Comment(tables, show, laughing, raw, 40).trimmed().text) == "…", raw);
}

TEST(the_limits_of_a_list_in_the_readme_hold) {
  People people(tables, {{1, "主播"}, {2, "小美"}, {3, "主播这"}, {4, "Tom"}, {5, "Иван"}, {6, "小美 @主播"}});
  expect_among(people, "@Tom_2", {"person 4: @Tom", "_2"}, {4});
  expect_among(people, "@Иванов", {"person 5: @Иван", "ов"}, {5});
  expect_among(people, "@小美 @主播", {"person 6: @小美 @主播"}, {6});
  expect_among(people, "@小美丽", {"person 2: @小美", "丽"}, {2});
  expect_among(people, "@主播这个", {"person 3: @主播这", "个"}, {3});
  expect_among(people, "谢谢@Tom.ok", {"谢谢@Tom.ok"}, {});
}

// Each thread also replaces the list now and then, while the others may still be reading the old one.
TEST(threads_share_a_list_and_replace_it) {
  auto make = [](uint64_t id) { return std::make_shared<const People>(tables, std::vector<comments::Person>{{id, "小美"}}); };
  std::mutex mutex;
  std::pair<uint64_t, std::shared_ptr<const People>> latest = {0, make(0)};
  std::vector<std::jthread> threads;
  for (int thread = 0; thread < 4; thread++) {
    threads.emplace_back([&] {
      for (int i = 0; i < 20000; i++) {
        std::unique_lock lock(mutex);
        if (i % 100 == 0) latest = {latest.first + 1, make(latest.first + 1)};
        auto [id, people] = latest;
        lock.unlock();

        Comment comment(tables, show, *people, "@小美好", 40);
        people.reset();
        EXPECT(notified(comment) == Ids{id}, "a shared list");
      }
    });
  }
}

// These would take hours if each name were tried, or a long one were followed to its end.
TEST(huge_comments_are_handled_in_a_full_room) {
  std::vector<comments::Person> listed;
  for (uint64_t id = 0; id < 100000; id++) listed.push_back({id, "观众" + std::to_string(id)});
  std::string everyone;
  Ids ids;
  for (const comments::Person &person : listed) {
    everyone += "@" + person.name;
    ids.push_back(person.id);
  }

  const std::string_view parts[] = {"@", "@a", "a", "@[", "0", "@#0", "@ ", "👩\u200d", "\u0600", "@\u1160"};
  for (std::string_view part : parts) listed.push_back({0, repeat(part, 100000) + "!"});
  People people(tables, listed);
  EXPECT(notified(Comment(tables, show, people, everyone + everyone, 40)) == ids, everyone);
  for (std::string_view part : parts) {
    std::string raw = repeat("@", 30) + "[" + repeat(part, (1 << 20) / part.size()) + "]@观众7";
    EXPECT(notified(Comment(tables, show, people, raw, 40)) == Ids{7}, raw);
  }
}

static void expect_trimmed(const std::string &raw, int64_t max_width, const std::vector<std::string> &expected,
                           int64_t width) {
  Comment comment(tables, show, raw, max_width);
  EXPECT(describe(comment.trimmed()) == expected && comment.trimmed().width == width, raw);
  EXPECT(view(comment.full().text) == comments::clean(tables, raw), raw);
}

TEST(a_long_run_is_shortened_only_in_a_comment_that_is_too_wide) {
  std::string question = repeat("哈", 30) + "3号链接还有吗";
  expect_trimmed(question, 40, {"哈哈哈", "product 3: 3号链接", "还有吗"}, 19);
  EXPECT(Comment(tables, show, question, 40).full().width == 73, question);

  std::string laugh = repeat("哈", 20);
  expect_trimmed(laugh, 40, {laugh}, 40);
  for (int64_t width = 6; width <= 39; width++) expect_trimmed(laugh, width, {"哈哈哈"}, 6);
  for (int64_t width : {4, 5}) expect_trimmed(laugh, width, {"哈", "ellipsis: …"}, 4);
  expect_trimmed(laugh, 1, {}, 0);

  std::string request = repeat("哈", 12) + "主播看看这件";
  expect_trimmed(request, 18, {"哈哈哈主播看看这件"}, 18);
  for (int64_t width : {16, 17}) expect_trimmed(request, width, {"哈哈哈主播看看", "ellipsis: …"}, 16);

  expect_trimmed("18888888888", 11, {"18888888888"}, 11);
  expect_trimmed("18888888888", 10, {"1888"}, 4);
}

TEST(a_long_run_is_ten_of_one_visible_character_after_cleaning) {
  expect_trimmed(repeat("哈", 10) + "好看", 20, {"哈哈哈好看"}, 10);
  expect_trimmed(repeat("哈", 9) + "好看", 20, {repeat("哈", 9), "ellipsis: …"}, 20);
  expect_trimmed(repeat("\n", 50) + "你好", 40, {"   你好"}, 7);
  expect_trimmed(repeat(" ", 5) + "\u202e" + repeat("\t", 5) + "你好", 10, {"   你好"}, 7);
  expect_trimmed(repeat("🇨🇳", 25) + "[doge]", 40, {"🇨🇳🇨🇳🇨🇳", "emote 1: [doge]"}, 8);
  expect_trimmed(repeat("👍", 12) + repeat("👍🏽", 12), 40, {"👍👍👍👍🏽👍🏽👍🏽"}, 12);
  expect_trimmed(repeat("6６", 20), 40, {repeat("6６", 12) + "6", "ellipsis: …"}, 39);
  expect_trimmed(repeat("好看", 20), 40, {repeat("好看", 9) + "好", "ellipsis: …"}, 40);

  std::vector<std::string> emotes(19, "emote 1: [doge]");
  emotes.push_back("ellipsis: …");
  expect_trimmed(repeat("[doge]", 21), 40, emotes, 40);

  for (const std::string &one : comments::icu_emoji()) expect_trimmed(repeat(one, 10), 19, {repeat(one, 3)}, 6);
}

TEST(shortening_changes_no_name_and_nobody_to_notify) {
  std::string raw = repeat("6", 40) + "@主播" + repeat("!", 10);
  Comment comment(tables, show, People(tables, {{1, "主播"}}), raw, 40);
  std::vector<std::string> expected = {"666", "person 1: @主播", "!!!"};
  EXPECT(describe(comment.trimmed()) == expected && notified(comment) == Ids{1}, raw);

  std::string name = "小美" + repeat("啊", 30);
  expect_trimmed("@" + name, 40, {"mention " + name + ": @小美啊啊啊"}, 11);
}

// These would take hours if each run or piece cost a pass over the comment.
TEST(huge_comments_are_shortened) {
  const size_t count = 200000;
  const std::string chain = repeat("👩\u200d", count / 10) + "👩", nines = repeat("666666666#3 ", count);
  std::pair<std::string, std::string> cases[] = {
      {repeat("6", 10 * count), "666"},
      {repeat("6666666666#3 ", count), repeat("666#3 ", count)},
      {"@" + repeat("aaaaaaaaaab", count), "@" + repeat("aaab", count)},
      {nines + repeat("!", 10), nines + "!!!"},
      {repeat(chain, 20), repeat(chain, 3)}};
  for (const auto &[raw, shown] : cases) {
    int64_t width = Comment(tables, show, raw, 0).full().width;
    EXPECT(view(Comment(tables, show, raw, width - 1).trimmed().text) == shown, raw);
  }
}

TEST(an_invisible_on_its_end_leaves_a_link_or_an_emote_whole) {
  const std::string link = "3号链接\ufe0f", emote = "[doge]\ufe0f", start = repeat("好看", 8) + "呀";
  expect_trimmed(link, 40, {"product 3: " + link}, 7);
  expect_trimmed("＃１２\u200c\u200d", 40, {"product 12: ＃１２\u200c\u200d"}, 6);
  expect_trimmed(emote + "好", 40, {"emote 1: " + emote, "好"}, 4);
  expect_pieces("#12\ufe0f号链接", {"product 12: #12\ufe0f", "号链接"});

  EXPECT(Comment(tables, show, start + link, 40).full().width == 41, link);
  expect_trimmed(start + link, 40, {start, "ellipsis: …"}, 36);
  expect_trimmed(start + "呀" + emote + "好", 40, {start + "呀", "emote 1: " + emote, "好"}, 40);

  expect_pieces("@主播" + link, {"mention 主播: @主播", "product 3: " + link});
  People people(tables, {{1, "主播"}, {2, "主播3号链接"}});
  expect_among(people, "@主播" + link, {"person 1: @主播", "product 3: " + link}, {1});

  for (std::string raw : {"#1\ufe0f\u20e3", "[doge]\ufe0f\u0301", "3号链接🏽", "3\ufe0f号链接", "#12\ufe0f3",
                          "#12\ufe0f.5", "#99\ufe0f"}) {
    expect_pieces(raw, {raw});
  }
}

// Unicode's own properties say what attaches to a character, and which of those can't be seen.
TEST(only_what_is_unseen_may_be_attached_to_a_link_or_an_emote) {
  const std::set<std::string> attached = icu_set("[[:GCB=Extend:][:GCB=ZWJ:][:GCB=SpacingMark:]]");
  const std::set<std::string> unseen = icu_set("[:DI:]");
  EXPECT(std::ranges::any_of(attached, [&](const std::string &one) { return unseen.contains(one); }), "ICU's sets");
  std::pair<std::string, std::string> tokens[] = {
      {"emote 1: ", "[doge]"}, {"product 12: ", "#12"}, {"product 3: ", "3号链接"}};
  for (const std::string &one : attached) {
    for (const auto &[token, typed] : tokens) {
      std::string raw = typed + one;
      expect_pieces(raw, {unseen.contains(one) ? token + raw : raw});
    }
  }
}

TEST(an_emoticon_is_not_a_mention) {
  for (std::string raw : {"好贵@_@", "＠＿＿＠", "@-@", "@·", "@_@好贵", "@_@_@好"}) expect_pieces(raw, {raw});
  expect_pieces("@_3号链接", {"@_", "product 3: 3号链接"});
  expect_pieces("@_@ @小美", {"@_@ ", "mention 小美: @小美"});
  expect_pieces("@_1", {"mention _1: @_1"});
  expect_pieces("@Tom_@小美", {"mention Tom_: @Tom_", "mention 小美: @小美"});
  expect_pieces("@@小美", {"@", "mention 小美: @小美"});
  expect_among(People(tables, {{1, "主播"}}), "@_@主播", {"@_", "person 1: @主播"}, {1});
}

TEST(a_comment_outlives_all_that_it_was_made_from) {
  const std::string typed = "＠小美 3号链接[doge]";
  std::vector<Comment> made;
  {
    const comments::Tables own_tables = comments::icu_tables();
    const comments::Show own_show(own_tables, {{1, "doge", 2}}, {1, 3, 12});
    const People people(own_tables, {{7, "小美"}});
    std::string raw = typed;
    made.emplace_back(own_tables, own_show, raw, 40);
    made.emplace_back(own_tables, own_show, people, raw, 40);
    raw.assign(raw.size(), 'x');
  }

  auto expect_intact = [&](const Comment &comment, const std::string &mention, const Ids &ids) {
    const std::vector<std::string> expected = {mention, " ", "product 3: 3号链接", "emote 1: [doge]"};
    for (const comments::Line *line : {&comment.full(), &comment.trimmed()}) {
      EXPECT(describe(*line) == expected && line->width == 16, typed);
    }
    EXPECT(notified(comment) == ids, typed);
  };
  expect_intact(made[0], "mention 小美: ＠小美", {});
  expect_intact(made[1], "person 7: ＠小美", {7});

  const Comment without_list = std::move(made[0]), with_list = std::move(made[1]);
  made.clear();
  expect_intact(without_list, "mention 小美: ＠小美", {});
  expect_intact(with_list, "person 7: ＠小美", {7});
}

TEST(an_emoji_sequence_that_is_not_utf8_throws_a_runtime_error) {
  try {
    comments::Tables({}, {"\xff"});
    EXPECT(false, "the byte 0xFF");
  } catch (const std::runtime_error &) {
  }
}

TEST(spaces_are_not_collapsed_or_stripped) {
  const std::string raw = " 好\r\n好 ", cleaned = " 好  好 ";
  EXPECT(comments::clean(tables, raw) == cleaned, raw);
  expect_trimmed(raw, 40, {cleaned}, 8);
}

TEST(emotes_may_share_an_id_and_a_product_may_be_zero) {
  const comments::Show own_show(tables, {{1, "doge", 2}, {1, "狗头", 4}}, {0});
  const std::string raw = "[doge]【狗头】#000", first = "emote 1: [doge]", second = "emote 1: 【狗头】";
  auto shown_at = [&](int64_t max_width) { return describe(Comment(tables, own_show, raw, max_width).trimmed()); };
  EXPECT((shown_at(40) == std::vector<std::string>{first, second, "product 0: #000"}), raw);
  EXPECT((shown_at(8) == std::vector<std::string>{first, second, "ellipsis: …"}), raw);
  EXPECT((shown_at(7) == std::vector<std::string>{first, "ellipsis: …"}), raw);

  const Comment comment(tables, own_show, raw, 40);
  const auto pieces = comments::pieces(comment.full());
  EXPECT(pieces[0].width == 2 && pieces[1].width == 4 && pieces[2].width == 4, raw);
}

TEST(what_is_left_of_an_emoticon_or_a_mention_keeps_its_kind) {
  expect_trimmed("@" + repeat("_", 30) + "@好", 20, {"@___@好"}, 7);
  expect_trimmed("@___小美", 6, {"mention ___小美: @___", "ellipsis: …"}, 6);
}

TEST(an_invisible_stays_on_its_token_and_sets_its_character_apart_from_a_run) {
  expect_trimmed(repeat("哈", 30) + "[doge]\ufe0f", 40, {"哈哈哈", "emote 1: [doge]\ufe0f"}, 8);
  expect_trimmed("3号链接\ufe0f" + repeat("接", 9), 20, {"product 3: 3号链接\ufe0f", repeat("接", 5), "ellipsis: …"}, 19);
}

TEST(a_listed_name_ignores_no_invisible_but_the_emoji_selector) {
  const People people(tables, {{1, "主播"}, {2, "Tom"}});
  expect_among(people, "@主播\ufe0f好", {"person 1: @主播\ufe0f", "好"}, {1});
  expect_among(people, "@主播\u200c好", {"@主播\u200c好"}, {});
}

TEST(what_is_taken_for_an_address_notifies_nobody_and_hides_no_link) {
  const People people(tables, {{1, "主播"}, {2, "Tom"}});
  expect_among(people, "666@Tom.3号链接", {"666@Tom.", "product 3: 3号链接"}, {});
}

TEST(a_comma_does_not_join_digits_as_a_dot_does) { expect_pieces("#1,299包邮", {"product 1: #1", ",299包邮"}); }

TEST(nothing_marks_a_shortened_price) { expect_trimmed("我出10000000000元买这件", 20, {"我出1000元买这件"}, 16); }

TEST(a_row_of_skin_tones_is_one_character_and_not_a_run) {
  expect_trimmed(repeat("🏽", 30) + "问题", 40, {"ellipsis: …"}, 2);
}

int main() {
  for (auto test : all_tests) test();
}
