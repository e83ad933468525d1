// What the files in this folder share. Together they test the built library from C++, with the real
// Unicode tables.
#pragma once

#include <set>

#include "../icu_tables.hpp"
#include "../test_helpers.hpp"

using comments::Comment;
using comments::People;
using comments::view;
using Ids = std::vector<uint64_t>;

inline std::vector<void (*)()> all_tests;

// Defines a test, and adds it to those that `main` runs.
#define TEST(name)                                                       \
  static void name();                                                    \
  static const bool name##_is_added = (all_tests.push_back(name), true); \
  static void name()

inline const comments::Tables tables = comments::icu_tables();

// Every test has this show, unless it builds its own.
inline const comments::Show show(tables, {{1, "doge", 2}, {2, "比心", 3}}, {1, 3, 9, 11, 12});

inline std::string utf8(UChar32 c) {
  std::string text;
  return icu::UnicodeString(c).toUTF8String(text);
}

// Returns the code points and sequences that a pattern gives, such as [:Emoji:]. There must be some.
inline std::set<std::string> icu_set(const char *pattern) {
  UErrorCode status = U_ZERO_ERROR;
  icu::UnicodeSet set(icu::UnicodeString::fromUTF8(pattern), status);
  EXPECT(U_SUCCESS(status) && !set.isEmpty(), pattern);

  std::set<std::string> members;
  for (icu::UnicodeSetIterator each(set); each.next();) {
    std::string member;
    members.insert(each.getString().toUTF8String(member));
  }
  return members;
}

inline Ids notified(const Comment &comment) { return {comment.to_notify().begin(), comment.to_notify().end()}; }

// Checks the trimmed line at a width of 40, without a list.
inline void expect_pieces(const std::string &raw, const std::vector<std::string> &expected) {
  EXPECT(describe(Comment(tables, show, raw, 40).trimmed()) == expected, raw);
}

// Checks the trimmed line and its width, without a list, and that the full line loses nothing.
inline void expect_trimmed(const std::string &raw, int64_t max_width, const std::vector<std::string> &expected,
                           int64_t width) {
  Comment comment(tables, show, raw, max_width);
  EXPECT(describe(comment.trimmed()) == expected && comment.trimmed().width == width, raw);
  EXPECT(view(comment.full().text) == comments::clean(tables, raw), raw);
}

// Checks the full line and the ids to notify, with a list.
inline void expect_among(const People &people, const std::string &raw, const std::vector<std::string> &expected,
                         const Ids &ids, const comments::Show &in_show = show) {
  Comment comment(tables, in_show, people, raw, 40);
  EXPECT(describe(comment.full()) == expected && notified(comment) == ids, raw);
}
