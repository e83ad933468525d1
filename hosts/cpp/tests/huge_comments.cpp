// Tests that time grows in proportion to a comment's size.
#include "fixtures.hpp"

// Any of these would take hours if its time grew with the square of its size.
TEST(huge_comments_are_handled) {
  for (std::string_view part : {"[", "[a", "]", "0", "#", "#0", "@", "@a", "a", "a@", "好0", "#1", "[doge]", "🇨",
                                "👩\u200d", "\u0301", "\u0600", "\u202e", "\xff", "\u1160", "\u1160#1", "1.",
                                "#1\u1160.\u1160", "\u200d", "\ufe0f\u0301\u202e", "_", "_@", "_@a", "1\ufe0f",
                                "#1\ufe0f", "[doge]\ufe0f"}) {
    for (std::string start : {"@", "["}) {
      std::string raw = start + repeat(part, (2 << 20) / part.size()) + "].a";
      Comment comment(tables, show, raw, 40);
      EXPECT(comment.trimmed().width <= 40, raw);
      EXPECT(comment.trimmed().text.size <= 40 * 13 * 4, raw);  // 13 code points a column, of 4 bytes.
      EXPECT(comments::clean(tables, view(comment.full().text)) == view(comment.full().text), raw);
    }
  }
}

// These would take hours if each name were tried, or a long one were followed to its end.
TEST(huge_comments_are_handled_in_a_full_room) {
  std::vector<comments::Person> listed;
  for (uint64_t id = 0; id < 100000; id++) listed.push_back({id, "观众" + std::to_string(id)});
  std::string everyone;
  Ids ids;
  for (const comments::Person &person : listed) {
    everyone += "@" + person.name;
    ids.push_back(person.id);
  }

  const std::string_view parts[] = {"@", "@a", "a", "@[", "0", "@#0", "@ ", "👩\u200d", "\u0600", "@\u1160"};
  for (std::string_view part : parts) listed.push_back({0, repeat(part, 100000) + "!"});
  People people(tables, listed);
  EXPECT(notified(Comment(tables, show, people, everyone + everyone, 40)) == ids, everyone);
  for (std::string_view part : parts) {
    std::string raw = repeat("@", 30) + "[" + repeat(part, (1 << 20) / part.size()) + "]@观众7";
    EXPECT(notified(Comment(tables, show, people, raw, 40)) == Ids{7}, raw);
  }
}

// These would take hours if each run or piece cost a pass over the comment.
TEST(huge_comments_are_shortened) {
  const size_t count = 200000;
  const std::string chain = repeat("👩\u200d", count / 10) + "👩", nines = repeat("666666666#3 ", count);
  std::pair<std::string, std::string> cases[] = {
      {repeat("6", 10 * count), "666"},
      {repeat("6666666666#3 ", count), repeat("666#3 ", count)},
      {"@" + repeat("aaaaaaaaaab", count), "@" + repeat("aaab", count)},
      {nines + repeat("!", 10), nines + "!!!"},
      {repeat(chain, 20), repeat(chain, 3)}};
  for (const auto &[raw, shown] : cases) {
    int64_t width = Comment(tables, show, raw, 0).full().width;
    EXPECT(view(Comment(tables, show, raw, width - 1).trimmed().text) == shown, raw);
  }
}
