// Tests emotes and product links, and the invisibles that either may end with.
#include <unicode/normalizer2.h>

#include <algorithm>

#include "fixtures.hpp"

// The proofs have their own list of the full-width forms, so this asks ICU for Unicode's.
TEST(every_full_width_form_matches_its_ordinary_one) {
  UErrorCode status = U_ZERO_ERROR;
  const icu::Normalizer2 *nfkc = icu::Normalizer2::getNFKCInstance(status);
  EXPECT(U_SUCCESS(status), "ICU's normalizer");
  for (const std::string &wide : icu_set("[[:Decomposition_Type=Wide:]-[［］]]")) {  // No name has a bracket.
    icu::UnicodeString decomposed;
    nfkc->getRawDecomposition(icu::UnicodeString::fromUTF8(wide).char32At(0), decomposed);
    std::string ordinary = utf8(decomposed.char32At(0));
    for (const auto &[name, typed] : {std::pair(wide, ordinary), std::pair(ordinary, wide)}) {
      Comment comment(tables, comments::Show(tables, {{1, name, 2}}, {}), "[" + typed + "]", 0);
      EXPECT(comments::pieces(comment.full()).front().token.kind == comments_Token_emote, wide);
    }
  }
}

TEST(emotes_may_share_an_id_and_a_product_may_be_zero) {
  const comments::Show own_show(tables, {{1, "doge", 2}, {1, "狗头", 4}}, {0});
  const std::string raw = "[doge]【狗头】#000", first = "emote 1: [doge]", second = "emote 1: 【狗头】";
  auto shown_at = [&](int64_t max_width) { return describe(Comment(tables, own_show, raw, max_width).trimmed()); };
  EXPECT((shown_at(40) == std::vector<std::string>{first, second, "product 0: #000"}), raw);
  EXPECT((shown_at(8) == std::vector<std::string>{first, second, "ellipsis: …"}), raw);
  EXPECT((shown_at(7) == std::vector<std::string>{first, "ellipsis: …"}), raw);

  const Comment comment(tables, own_show, raw, 40);
  const auto pieces = comments::pieces(comment.full());
  EXPECT(pieces[0].width == 2 && pieces[1].width == 4 && pieces[2].width == 4, raw);
}

TEST(a_price_or_a_date_is_not_a_link) {
  for (std::string raw : {"#9.9包邮", "＃１１．１１狂欢", "9.9号链接", "1.3号链接", "#12.\u200d5", "#12\u1160.5"}) {
    expect_pieces(raw, {raw});
  }
  expect_pieces("要#12.", {"要", "product 12: #12", "."});
  expect_pieces("#12...3个", {"product 12: #12", "...3个"});
  expect_pieces("#12。3个", {"product 12: #12", "。3个"});
  expect_pieces("2.#12", {"2.", "product 12: #12"});
  expect_pieces("12号链接.3个", {"product 12: 12号链接", ".3个"});
  expect_pieces("#1.#3", {"product 1: #1", ".", "product 3: #3"});
}

TEST(a_comma_does_not_join_digits_as_a_dot_does) { expect_pieces("#1,299包邮", {"product 1: #1", ",299包邮"}); }

TEST(the_limits_of_links_in_the_readme_hold) {
  for (std::string raw : {"三号链接", "12號鏈接"}) expect_pieces(raw, {raw});
  expect_pieces("#12月大促#", {"product 12: #12", "月大促#"});
  expect_pieces("C#12", {"C", "product 12: #12"});
  expect_pieces("a.cn/p#12", {"a.cn/p", "product 12: #12"});
  expect_pieces("#1𝟐", {"product 1: #1", "𝟐"});
  expect_pieces("#12:30开抢", {"product 12: #12", ":30开抢"});
  expect_pieces("二十3号链接", {"二十", "product 3: 3号链接"});
  expect_pieces("#1و2", {"product 1: #1", "و2"});
  expect_pieces("#9。9", {"product 9: #9", "。9"});
}

TEST(an_invisible_on_its_end_leaves_a_link_or_an_emote_whole) {
  const std::string link = "3号链接\ufe0f", emote = "[doge]\ufe0f", start = repeat("好看", 8) + "呀";
  expect_trimmed(link, 40, {"product 3: " + link}, 7);
  expect_trimmed("＃１２\u200c\u200d", 40, {"product 12: ＃１２\u200c\u200d"}, 6);
  expect_trimmed(emote + "好", 40, {"emote 1: " + emote, "好"}, 4);
  expect_pieces("#12\ufe0f号链接", {"product 12: #12\ufe0f", "号链接"});

  EXPECT(Comment(tables, show, start + link, 40).full().width == 41, link);
  expect_trimmed(start + link, 40, {start, "ellipsis: …"}, 36);
  expect_trimmed(start + "呀" + emote + "好", 40, {start + "呀", "emote 1: " + emote, "好"}, 40);

  expect_pieces("@主播" + link, {"mention 主播: @主播", "product 3: " + link});
  People people(tables, {{1, "主播"}, {2, "主播3号链接"}});
  expect_among(people, "@主播" + link, {"person 1: @主播", "product 3: " + link}, {1});

  for (std::string raw : {"#1\ufe0f\u20e3", "[doge]\ufe0f\u0301", "3号链接🏽", "3\ufe0f号链接", "#12\ufe0f3",
                          "#12\ufe0f.5", "#99\ufe0f"}) {
    expect_pieces(raw, {raw});
  }
}

// Unicode's own properties say what attaches to a character, and which of those can't be seen.
TEST(only_what_is_unseen_may_be_attached_to_a_link_or_an_emote) {
  const std::set<std::string> attached = icu_set("[[:GCB=Extend:][:GCB=ZWJ:][:GCB=SpacingMark:]]");
  const std::set<std::string> unseen = icu_set("[:DI:]");
  EXPECT(std::ranges::any_of(attached, [&](const std::string &one) { return unseen.contains(one); }), "ICU's sets");
  std::pair<std::string, std::string> tokens[] = {
      {"emote 1: ", "[doge]"}, {"product 12: ", "#12"}, {"product 3: ", "3号链接"}};
  for (const std::string &one : attached) {
    for (const auto &[token, typed] : tokens) {
      std::string raw = typed + one;
      expect_pieces(raw, {unseen.contains(one) ? token + raw : raw});
    }
  }
}
