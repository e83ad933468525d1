// Tests mentions with a list of people, and who is notified.
#include "fixtures.hpp"

static const People room(tables, {{1, "主播"}, {1, "琦琦"}, {2, "小美"}, {3, "小美妈妈"}, {4, "Lily Wang"}, {5, "Tom"},
                                  {6, "小美❤"}, {7, "小美3"}, {8, "主播3号链接"}, {9, "小美[doge]"},
                                  {10, "【官方】客服"}, {11, "qq"}, {12, "qq.com"}, {13, "ＴＯＭ"}, {14, "小美👩"},
                                  {15, "猫@主播"}});

TEST(a_listed_name_is_found_in_any_form) {
  std::string raw = "@主播这个多少钱";
  expect_among(room, raw, {"person 1: @主播", "这个多少钱"}, {1});
  expect_among(room, "＠ｌｉｌｙ\u3000ＷＡＮＧ看看", {"person 4: ＠ｌｉｌｙ\u3000ＷＡＮＧ", "看看"}, {4});
  expect_among(room, "@[官方]客服在吗", {"person 10: @[官方]客服", "在吗"}, {10});
  expect_among(People(tables, {}), raw, {raw}, {});

  Comment unlisted(tables, show, raw, 40);
  EXPECT(describe(unlisted.full()) == std::vector{"mention 主播这个多少钱: " + raw} && notified(unlisted).empty(), raw);
}

TEST(a_listed_name_ignores_no_invisible_but_the_emoji_selector) {
  const People people(tables, {{1, "主播"}, {2, "Tom"}});
  expect_among(people, "@主播\ufe0f好", {"person 1: @主播\ufe0f", "好"}, {1});
  expect_among(people, "@主播\u200c好", {"@主播\u200c好"}, {});
}

TEST(the_longest_name_of_whole_characters_wins) {
  expect_among(room, "@小美妈妈好", {"person 3: @小美妈妈", "好"}, {3});
  expect_among(room, "@小美妈呀", {"person 2: @小美", "妈呀"}, {2});
  expect_among(room, "@小美❤\ufe0f来", {"person 6: @小美❤\ufe0f", "来"}, {6});
  expect_among(room, "@小美👩\u200d💻", {"person 2: @小美", "👩\u200d💻"}, {2});
  expect_among(room, "@猫@主播", {"person 15: @猫@主播"}, {15});
  expect_among(room, "@路人@主播", {"@路人", "person 1: @主播"}, {1});
}

TEST(part_of_a_word_or_an_address_is_nobody) {
  for (std::string raw : {"@Tommy", "@Tom２", "@Tom\u1160my", "张三@qq.com"}) expect_among(room, raw, {raw}, {});
  expect_among(room, "@TOM你好", {"person 5: @TOM", "你好"}, {5});
  expect_among(room, "@小美35", {"person 2: @小美", "35"}, {2});
  expect_among(room, "@qq.com", {"person 12: @qq.com"}, {12});
}

TEST(part_of_a_word_with_accents_is_nobody) {
  People people(tables, {{1, "Tom"}, {2, "José"}, {3, "Nguy"}, {4, "小美"}, {5, "小美é"}});
  for (std::string raw : {"@Tomás", "@Josée", "@José２", "@Nguyễn", "@Tom\u1160ás"}) expect_among(people, raw, {raw}, {});
  expect_among(people, "@José好", {"person 2: @José", "好"}, {2});
  expect_among(people, "@Tom×2", {"person 1: @Tom", "×2"}, {1});
  expect_among(people, "@小美éa", {"person 4: @小美", "éa"}, {4});
  expect_among(people, "#12é", {"product 12: #12", "é"}, {});
}

TEST(what_is_taken_for_an_address_notifies_nobody_and_hides_no_link) {
  const People people(tables, {{1, "主播"}, {2, "Tom"}});
  expect_among(people, "666@Tom.3号链接", {"666@Tom.", "product 3: 3号链接"}, {});
}

TEST(no_name_captures_an_emote_or_a_link) {
  expect_among(room, "@小美3号链接", {"person 2: @小美", "product 3: 3号链接"}, {2});
  expect_among(room, "@主播3号链接", {"person 1: @主播", "product 3: 3号链接"}, {1});
  expect_among(room, "@小美[doge]", {"person 2: @小美", "emote 1: [doge]"}, {2});

  comments::Show bare(tables, {}, {});
  expect_among(room, "@小美3号链接", {"person 7: @小美3", "号链接"}, {7}, bare);
  expect_among(room, "@主播3号链接", {"person 8: @主播3号链接"}, {8}, bare);
  expect_among(room, "@小美[doge]", {"person 9: @小美[doge]"}, {9}, bare);
}

TEST(a_person_is_shown_whole_or_not_at_all_and_notified_once) {
  std::string raw = "谢谢@小美妈妈真好";
  for (int64_t width = 0; width <= 16; width++) {
    Comment comment(tables, show, room, raw, width);
    EXPECT(comment.full().width == 17 && notified(comment) == Ids{3}, raw);
    if (width >= 6) EXPECT(view(comment.trimmed().text) == (width < 15 ? "谢谢…" : "谢谢@小美妈妈…"), raw);
  }

  expect_among(room, "@小美@琦琦@Tom@主播@小美",
               {"person 2: @小美", "person 1: @琦琦", "person 5: @Tom", "person 1: @主播", "person 2: @小美"}, {2, 1, 5});
}

TEST(any_bytes_are_a_name_and_any_number_an_id) {
  People odd(tables, {{20, ""}, {21, "  "}, {22, " \u202e阿花\n"}, {23, "a\xff"}});
  expect_among(odd, "@  ", {"@  "}, {});
  expect_among(odd, "@阿花好", {"person 22: @阿花", "好"}, {22});
  expect_among(odd, "@a\ufffd", {"person 23: @a\ufffd"}, {23});

  People laughing(tables, {{0, repeat("哈", 33)}, {UINT64_MAX, repeat("哈", 32)}});
  std::string raw = "@" + repeat("哈", 33);
  expect_among(laughing, raw, {"person 18446744073709551615: @" + repeat("哈", 32), "哈"}, {UINT64_MAX});
  EXPECT(view(Comment(tables, show, laughing, raw, 40).trimmed().text) == "…", raw);
}

TEST(the_limits_of_a_list_in_the_readme_hold) {
  People people(tables, {{1, "主播"}, {2, "小美"}, {3, "主播这"}, {4, "Tom"}, {5, "Иван"}, {6, "小美 @主播"}});
  expect_among(people, "@Tom_2", {"person 4: @Tom", "_2"}, {4});
  expect_among(people, "@Иванов", {"person 5: @Иван", "ов"}, {5});
  expect_among(people, "@小美 @主播", {"person 6: @小美 @主播"}, {6});
  expect_among(people, "@小美丽", {"person 2: @小美", "丽"}, {2});
  expect_among(people, "@主播这个", {"person 3: @主播这", "个"}, {3});
  expect_among(people, "谢谢@Tom.ok", {"谢谢@Tom.ok"}, {});
}
