// Tests how long runs are shortened.
#include "fixtures.hpp"

TEST(a_long_run_is_shortened_only_in_a_comment_that_is_too_wide) {
  std::string question = repeat("哈", 30) + "3号链接还有吗";
  expect_trimmed(question, 40, {"哈哈哈", "product 3: 3号链接", "还有吗"}, 19);
  EXPECT(Comment(tables, show, question, 40).full().width == 73, question);

  std::string laugh = repeat("哈", 20);
  expect_trimmed(laugh, 40, {laugh}, 40);
  for (int64_t width = 6; width <= 39; width++) expect_trimmed(laugh, width, {"哈哈哈"}, 6);
  for (int64_t width : {4, 5}) expect_trimmed(laugh, width, {"哈", "ellipsis: …"}, 4);
  expect_trimmed(laugh, 1, {}, 0);

  std::string request = repeat("哈", 12) + "主播看看这件";
  expect_trimmed(request, 18, {"哈哈哈主播看看这件"}, 18);
  for (int64_t width : {16, 17}) expect_trimmed(request, width, {"哈哈哈主播看看", "ellipsis: …"}, 16);

  expect_trimmed("18888888888", 11, {"18888888888"}, 11);
  expect_trimmed("18888888888", 10, {"1888"}, 4);
}

TEST(a_long_run_is_ten_of_one_visible_character_after_cleaning) {
  expect_trimmed(repeat("哈", 10) + "好看", 20, {"哈哈哈好看"}, 10);
  expect_trimmed(repeat("哈", 9) + "好看", 20, {repeat("哈", 9), "ellipsis: …"}, 20);
  expect_trimmed(repeat("\n", 50) + "你好", 40, {"   你好"}, 7);
  expect_trimmed(repeat(" ", 5) + "\u202e" + repeat("\t", 5) + "你好", 10, {"   你好"}, 7);
  expect_trimmed(repeat("🇨🇳", 25) + "[doge]", 40, {"🇨🇳🇨🇳🇨🇳", "emote 1: [doge]"}, 8);
  expect_trimmed(repeat("👍", 12) + repeat("👍🏽", 12), 40, {"👍👍👍👍🏽👍🏽👍🏽"}, 12);
  expect_trimmed(repeat("6６", 20), 40, {repeat("6６", 12) + "6", "ellipsis: …"}, 39);
  expect_trimmed(repeat("好看", 20), 40, {repeat("好看", 9) + "好", "ellipsis: …"}, 40);

  std::vector<std::string> emotes(19, "emote 1: [doge]");
  emotes.push_back("ellipsis: …");
  expect_trimmed(repeat("[doge]", 21), 40, emotes, 40);

  for (const std::string &one : comments::icu_emoji()) expect_trimmed(repeat(one, 10), 19, {repeat(one, 3)}, 6);
}

TEST(a_row_of_skin_tones_is_one_character_and_not_a_run) {
  expect_trimmed(repeat("🏽", 30) + "问题", 40, {"ellipsis: …"}, 2);
}

TEST(an_invisible_stays_on_its_token_and_sets_its_character_apart_from_a_run) {
  expect_trimmed(repeat("哈", 30) + "[doge]\ufe0f", 40, {"哈哈哈", "emote 1: [doge]\ufe0f"}, 8);
  expect_trimmed("3号链接\ufe0f" + repeat("接", 9), 20, {"product 3: 3号链接\ufe0f", repeat("接", 5), "ellipsis: …"}, 19);
}

TEST(nothing_marks_a_shortened_price) { expect_trimmed("我出10000000000元买这件", 20, {"我出1000元买这件"}, 16); }

TEST(shortening_changes_no_name_and_nobody_to_notify) {
  std::string raw = repeat("6", 40) + "@主播" + repeat("!", 10);
  Comment comment(tables, show, People(tables, {{1, "主播"}}), raw, 40);
  std::vector<std::string> expected = {"666", "person 1: @主播", "!!!"};
  EXPECT(describe(comment.trimmed()) == expected && notified(comment) == Ids{1}, raw);

  std::string name = "小美" + repeat("啊", 30);
  expect_trimmed("@" + name, 40, {"mention " + name + ": @小美啊啊啊"}, 11);
}

TEST(what_is_left_of_an_emoticon_or_a_mention_keeps_its_kind) {
  expect_trimmed("@" + repeat("_", 30) + "@好", 20, {"@___@好"}, 7);
  expect_trimmed("@___小美", 6, {"mention ___小美: @___", "ellipsis: …"}, 6);
}
