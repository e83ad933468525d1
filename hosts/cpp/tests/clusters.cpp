// Tests how wide visible characters are, and that none is cut. ICU's own BreakIterator says where they end.
#include <unicode/brkiter.h>

#include <memory>
#include <random>

#include "fixtures.hpp"

// Returns the byte offset after each visible character.
static std::vector<int64_t> icu_edges(std::string_view text) {
  UErrorCode status = U_ZERO_ERROR;
  static std::unique_ptr<icu::BreakIterator> breaks(
      icu::BreakIterator::createCharacterInstance(icu::Locale::getRoot(), status));
  icu::LocalUTextPointer utext(utext_openUTF8(nullptr, text.data(), text.size(), &status));
  breaks->setText(utext.getAlias(), status);
  EXPECT(U_SUCCESS(status), text);

  std::vector<int64_t> edges;
  for (int32_t edge; (edge = breaks->next()) != icu::BreakIterator::DONE;) edges.push_back(edge);
  return edges;
}

// Trimming to each width in turn has to cut just where ICU does, apart from before a character that
// takes no room.
static void expect_cuts_like_icu(const std::string &raw) {
  Comment whole(tables, show, raw + "好好", INT64_MAX);
  std::string_view text = view(whole.full().text);
  std::vector<int64_t> edges = icu_edges(text);
  for (int64_t width = 2; width < whole.full().width; width++) {
    int64_t expected = 0;
    for (int64_t edge : edges) {
      if (Comment(tables, show, text.substr(0, edge), 0).full().width + 2 <= width) expected = edge;
    }
    Comment comment(tables, show, text, width);
    EXPECT(view(comment.trimmed().text) == std::string(text.substr(0, expected)) + "…", raw);
  }
}

TEST(every_emoji_is_kept_whole) {
  std::vector<std::string> emoji = comments::icu_emoji();
  EXPECT(emoji.size() > 2000, "ICU's emoji");
  for (const std::string &one : emoji) {
    std::string raw = repeat(one, 3);
    EXPECT(view(Comment(tables, show, raw, 6).trimmed().text) == raw, raw);
    EXPECT(view(Comment(tables, show, raw, 5).trimmed().text) == one + "…", raw);
    EXPECT(view(Comment(tables, show, raw, 3).trimmed().text) == "…", raw);
  }
}

TEST(every_code_point_is_cleaned_and_cut_as_icu_says) {
  for (UChar32 c = 0; c <= UCHAR_MAX_VALUE; c++) {
    if (U_IS_SURROGATE(c)) continue;
    std::string one = utf8(c), raw = "好" + repeat(one, 6);
    std::string cleaned = comments::clean(tables, raw);
    if (u_hasBinaryProperty(c, UCHAR_BIDI_CONTROL)) EXPECT(cleaned == "好", raw);
    if (u_getCombiningClass(c) != 0 && u_charType(c) == U_NON_SPACING_MARK) {
      EXPECT(cleaned == "好" + repeat(one, 4), raw);
    }
    // Many marks that stack, such as Thai vowels and enclosing circles, have no combining class.
    bool is_mark = u_charType(c) == U_NON_SPACING_MARK || u_charType(c) == U_ENCLOSING_MARK;
    if (is_mark && !u_hasBinaryProperty(c, UCHAR_DEFAULT_IGNORABLE_CODE_POINT)) {
      EXPECT(cleaned == "好" + repeat(one, 4), raw);
    }
    if (u_charType(c) != U_UNASSIGNED && u_charType(c) != U_PRIVATE_USE_CHAR) {
      expect_cuts_like_icu("a" + one + one);
    }
  }
}

TEST(mixed_comments_are_cut_as_icu_says) {
  const char *fragments[] = {"a", "好", "🇨", "🇳", "👩", "❤", "🏽", "\u200d", "\ufe0f", "\u0301", "\u0600",
                             "\u1100", "\u1161", "\u11a8", "가", "\u093e", "\u202e", "\n", "\xff", "\xe2\x80"};
  std::mt19937 random(1);
  for (int round = 0; round < 20000; round++) {
    std::string raw;
    for (int i = 0; i < 10; i++) raw += fragments[random() % std::size(fragments)];
    expect_cuts_like_icu(raw);
  }
}

// ICU's rule for conjuncts depends on its version, so this one is written out.
TEST(a_conjunct_is_kept_whole) {
  std::string raw = "क्षि好好";
  EXPECT(view(Comment(tables, show, raw, 4).trimmed().text) == "…", raw);
  EXPECT(view(Comment(tables, show, raw, 5).trimmed().text) == "क्षि…", raw);
}

// The proofs take the tables' widths on trust, and so does the comparison with ICU.
TEST(the_tables_give_the_usual_widths) {
  std::pair<std::string, int64_t> cases[] = {
      {"a", 1}, {"ｶ", 1}, {"e\u0301", 1}, {"a\u200d\ufe0f", 1}, {"好", 2}, {"Ａ", 2}, {"…", 2}, {"❤", 2},
      {"🇨", 2}, {"\u1112\u1161\u11ab", 2}, {"a🏽", 3}, {"⸺", 4}, {"⸻", 6}, {"\ufdfd", 20}};
  for (const auto &[raw, width] : cases) EXPECT(Comment(tables, show, raw, 0).full().width == width, raw);
}

TEST(the_limits_of_widths_in_the_readme_hold) {
  std::string musical_flags = "a" + repeat("\U0001d16e", 39);
  expect_pieces(musical_flags, {musical_flags});
  for (std::string raw : {"a\u1161", "1\u20e3"}) EXPECT(Comment(tables, show, raw, 0).full().width == 1, raw);
}
