// Tests mentions without a list of people, and the emoticons and email addresses that look like them.
#include "fixtures.hpp"

static void expect_one_mention(const std::string &name) {
  Comment comment(tables, show, "@" + name + " 好", 0);
  const comments::Piece &first = comments::pieces(comment.full()).front();
  EXPECT(first.token.kind == comments_Token_mention && first.end == int64_t(1 + name.size()), name);
}

TEST(everyday_names_are_mentioned_whole) {
  for (std::string name : {"二〇二四", "亨利Ⅷ", "မောင်မောင်", "ᨲᩣ", "佐々木", "प्रिया", "น้ำ"}) expect_one_mention(name);
}

// Unicode's list of what identifiers may hold says what's part of a word. It has a little punctuation
// and a few symbols too, which a name needn't.
TEST(a_name_holds_every_part_of_a_word_and_ends_at_a_space_or_sign) {
  for (const std::string &part : icu_set("[[:ID_Continue:]-[:P:]-[:S:]-[:No:]-[:DI:]]")) {
    expect_one_mention("a" + part + "b");
  }
  for (const std::string &end : icu_set("[[:Z:][:P:][:S:]-[:Emoji_Modifier:]-[_＿\\-－·]]")) {
    std::string raw = "@a" + end + "b";
    EXPECT(comments::pieces(Comment(tables, show, raw, 0).full()).front().end == 2, raw);
  }
}

TEST(an_emoticon_is_not_a_mention) {
  for (std::string raw : {"好贵@_@", "＠＿＿＠", "@-@", "@·", "@_@好贵", "@_@_@好"}) expect_pieces(raw, {raw});
  expect_pieces("@_3号链接", {"@_", "product 3: 3号链接"});
  expect_pieces("@_@ @小美", {"@_@ ", "mention 小美: @小美"});
  expect_pieces("@_1", {"mention _1: @_1"});
  expect_pieces("@Tom_@小美", {"mention Tom_: @Tom_", "mention 小美: @小美"});
  expect_pieces("@@小美", {"@", "mention 小美: @小美"});
  expect_among(People(tables, {{1, "主播"}}), "@_@主播", {"@_", "person 1: @主播"}, {1});
}

TEST(an_email_address_is_told_from_a_mention) {
  for (std::string raw : {"张三@qq.com", "手机号＠１６３．ｃｏｍ", "li_@example.com"}) expect_pieces(raw, {raw});
  expect_pieces("666@主播.3号链接", {"666", "mention 主播: @主播", ".", "product 3: 3号链接"});
  expect_pieces("谢谢@Tom.", {"谢谢", "mention Tom: @Tom", "."});
  expect_pieces("@Tom.ok", {"mention Tom: @Tom", ".ok"});
  expect_pieces("li@中文.cn", {"li", "mention 中文: @中文", ".cn"});
}

// Unicode's own categories say what a letter or a digit is. One that's prepended would join the @.
TEST(a_mailbox_may_be_in_any_script_but_a_domain_is_ascii) {
  const std::set<std::string> ascii = icu_set("[0-9A-Za-z０-９Ａ-Ｚａ-ｚ]");
  for (const std::string &one : icu_set("[[:L:][:Nd:]-[:DI:]-[:GCB=Prepend:]]")) {
    std::string raw = "li@a" + one + ".cn";
    expect_pieces("a" + one + "@qq.com", {"a" + one + "@qq.com"});
    if (ascii.contains(one)) {
      expect_pieces(raw, {raw});
    } else {
      expect_pieces(raw, {"li", "mention a" + one + ": @a" + one, ".cn"});
    }
  }
}

TEST(the_limits_of_mentions_in_the_readme_hold) {
  expect_pieces("@主播这个多少钱", {"mention 主播这个多少钱: @主播这个多少钱"});
  expect_pieces("谢谢@Tom.ok", {"谢谢@Tom.ok"});
}
