// Tests what cleaning removes and keeps.
#include "fixtures.hpp"

// Besides the sequences, this has the emoji of one code point, such as a lone skin tone.
TEST(cleaning_changes_no_emoji) {
  const std::set<std::string> emoji = icu_set("[[:RGI_Emoji:][:Emoji:]]");
  EXPECT(emoji.size() > 3000, "ICU's emoji");
  for (const std::string &raw : emoji) EXPECT(comments::clean(tables, raw) == raw, raw);
}

TEST(everyday_writing_is_left_alone) {
  for (std::string raw : {"Tie\u0302\u0301ng Việt", "ที่นี่น้ำ", "བསྒྲུབས་", "स्त्र्यं", "ياخشىمۇسىز", "שָׁלוֹם",
                          "ကျွန်ုပ်", "\u1112\u1161\u11ab글", "(๑•̀ㅂ•́)و✧", "ｶﾞｷﾞ"}) {
    EXPECT(comments::clean(tables, raw) == raw, raw);
  }
}

TEST(spaces_are_not_collapsed_or_stripped) {
  const std::string raw = " 好\r\n好 ", cleaned = " 好  好 ";
  EXPECT(comments::clean(tables, raw) == cleaned, raw);
  expect_trimmed(raw, 40, {cleaned}, 8);
}

TEST(a_character_keeps_only_eight_joiners) {
  for (size_t count : {5000, 1000000}) {
    std::string raw = "a" + repeat("\u200d", count), kept = "a" + repeat("\u200d", 8);
    Comment comment(tables, show, raw, 40);
    EXPECT(comments::clean(tables, raw) == kept && view(comment.trimmed().text) == kept, raw);
    EXPECT(comment.trimmed().text.size == 25 && comment.trimmed().width == 1, raw);
  }

  std::string flags = repeat("🏴\U000e0067\U000e0062\U000e0065\U000e006e\U000e0067\U000e007f", 3);
  std::pair<std::string, std::string> cases[] = {
      {"a" + repeat("\u200d\u0301", 20), "a" + repeat("\u200d\u0301", 4) + repeat("\u200d", 4)},
      {"\u200d\ufe0f好", "好"}, {"\u200d", ""}, {flags, flags}};
  for (const auto &[raw, cleaned] : cases) EXPECT(comments::clean(tables, raw) == cleaned, raw);
}
