// C++20 owners for the library's values. Tables, Show and People never change once they're built, so
// any number of threads may share them.
#pragma once

#include <cstdint>
#include <span>
#include <stdexcept>
#include <string>
#include <string_view>
#include <utility>
#include <vector>

// Otherwise the C types are hidden, and g++ warns about every class that holds one.
#ifndef STET_HIDES_NOTHING
#define STET_HIDES_NOTHING
#endif
#include "comments.h"

namespace comments {

using CharRange = comments_CharRange;
using Line = comments_Line;
using Piece = comments_Piece;

struct Emote {
  uint64_t id;
  std::string name;  // Without its brackets.
  uint8_t width;     // The picture's, in columns.
};

struct Person {
  uint64_t id;
  std::string name;  // Any bytes.
};

// These views last as long as the Comment that they point into.
inline std::string_view view(const comments_Text &text) { return {text.data, text.size}; }

inline std::span<const Piece> pieces(const Line &line) { return {line.pieces.data, line.pieces.size}; }

inline std::string_view text_of(const Line &line, const Piece &piece) {
  return view(line.text).substr(piece.start, piece.end - piece.start);
}

namespace detail {

// A capacity of 0 tells the library that the text is only lent.
inline comments_Text lend(std::string_view text) { return {text.data(), text.size(), 0}; }

inline comments_Bytes bytes(std::string_view raw) {
  return {reinterpret_cast<const uint8_t *>(raw.data()), raw.size()};
}

// The C type has no const, but the library never writes to a list that's only lent.
inline comments_U8List lend_bytes(std::string_view raw) { return {const_cast<uint8_t *>(bytes(raw).data), raw.size(), 0}; }

// A call stops if memory runs out, or if a table or an emote has bad UTF-8 or an unknown category.
inline void check(comments_TryStatus status) {
  if (status != comments_RETURNED) throw std::runtime_error(comments_stopped());
}

[[noreturn]] inline void refuse(const char *problem, int64_t index) {
  throw std::invalid_argument(std::string(problem) + " at index " + std::to_string(index));
}

}  // namespace detail

class Tables {
 public:
  // Throws std::invalid_argument if the ranges aren't valid and in rising order.
  Tables(const std::vector<CharRange> &ranges, const std::vector<std::string> &emoji) {
    std::vector<comments_Text> lent;
    for (const std::string &sequence : emoji) lent.push_back(detail::lend(sequence));

    comments_TablesOrTablesError made;
    detail::check(comments_try_Tables_new(nullptr, {ranges.data(), ranges.size()},
                                          {lent.data(), lent.size()}, &made));
    if (made.kind == comments_TablesOrTablesError_failed) detail::refuse("bad range", made.failed.bad_range);
    handle_ = made.ok;
  }
  Tables(const Tables &) = delete;
  Tables &operator=(const Tables &) = delete;
  ~Tables() { comments_drop_Tables(&handle_); }

  const comments_Tables *handle() const { return &handle_; }

 private:
  comments_Tables handle_;
};

class Show {
 public:
  // Throws std::invalid_argument if an emote can't be used.
  Show(const Tables &tables, const std::vector<Emote> &emotes, const std::vector<uint64_t> &products) {
    std::vector<comments_Emote> lent;
    for (const Emote &emote : emotes) {
      lent.push_back({.id = emote.id, .name = detail::lend(emote.name), .width = emote.width});
    }

    comments_ShowOrShowError made;
    detail::check(comments_try_Show_new(nullptr, tables.handle(), {lent.data(), lent.size()},
                                        {products.data(), products.size()}, &made));
    if (made.kind == comments_ShowOrShowError_failed) refuse(made.failed);
    handle_ = made.ok;
  }
  Show(const Show &) = delete;
  Show &operator=(const Show &) = delete;
  ~Show() { comments_drop_Show(&handle_); }

  const comments_Show *handle() const { return &handle_; }

 private:
  [[noreturn]] static void refuse(const comments_ShowError &error) {
    switch (error.kind) {
      case comments_ShowError_bad_name: detail::refuse("bad emote name", error.bad_name);
      case comments_ShowError_duplicate_name: detail::refuse("duplicate emote name", error.duplicate_name);
      case comments_ShowError_no_width: detail::refuse("emote with no width", error.no_width);
    }
    throw std::logic_error("unknown ShowError");
  }

  comments_Show handle_;
};

// The people who are in the room. An id may have several names, and the first of equal names wins.
class People {
 public:
  People(const Tables &tables, const std::vector<Person> &listed) {
    std::vector<comments_Person> lent;
    for (const Person &person : listed) lent.push_back({.id = person.id, .name = detail::lend_bytes(person.name)});

    detail::check(comments_try_People_new(nullptr, tables.handle(), {lent.data(), lent.size()}, &handle_));
  }
  People(const People &) = delete;
  People &operator=(const People &) = delete;
  ~People() { comments_drop_People(&handle_); }

  const comments_People *handle() const { return &handle_; }

 private:
  comments_People handle_;
};

// A tokenized comment. It borrows nothing, so it may outlive all that it was made from.
class Comment {
 public:
  Comment(const Tables &tables, const Show &show, std::string_view raw, int64_t max_width) {
    detail::check(comments_try_tokenize(nullptr, tables.handle(), show.handle(), detail::bytes(raw),
                                        max_width, &value_));
  }
  // With a list, an @ mentions only a person who's in it.
  Comment(const Tables &tables, const Show &show, const People &people, std::string_view raw, int64_t max_width) {
    detail::check(comments_try_tokenize_with_people(nullptr, tables.handle(), show.handle(), people.handle(),
                                                    detail::bytes(raw), max_width, &value_));
  }
  Comment(Comment &&other) noexcept : value_(other.value_), is_owner_(std::exchange(other.is_owner_, false)) {}
  Comment &operator=(Comment &&other) noexcept {
    std::swap(value_, other.value_);
    std::swap(is_owner_, other.is_owner_);
    return *this;
  }
  ~Comment() {
    if (is_owner_) comments_drop_Comment(&value_);
  }

  const Line &full() const { return value_.full; }
  const Line &trimmed() const { return value_.trimmed; }

  // Each listed person that's mentioned, once, in order of first mention, even if trimmed away.
  std::span<const uint64_t> to_notify() const { return {value_.to_notify.data, value_.to_notify.size}; }

 private:
  comments_Comment value_;
  bool is_owner_ = true;
};

// Returns just the cleaned text, as for moderation or a log.
inline std::string clean(const Tables &tables, std::string_view raw) {
  comments_Text text;
  detail::check(comments_try_clean(nullptr, tables.handle(), detail::bytes(raw), &text));
  struct Owner {
    comments_Text *text;
    ~Owner() { comments_drop_Text(text); }
  } owner{&text};
  return std::string(view(text));
}

}  // namespace comments
