// C++20 owners for the library's values. Tables, Show and People never change once they're built, so
// any number of threads may share them. A call that throws keeps no memory, and harms no other value.
#pragma once

#include <cstdint>
#include <memory>
#include <span>
#include <stdexcept>
#include <string>
#include <string_view>
#include <type_traits>
#include <vector>

// Otherwise the C types are hidden, and g++ warns about every class that holds one.
#ifndef STET_HIDES_NOTHING
#define STET_HIDES_NOTHING
#endif
#include "comments.h"

namespace comments {

using CharRange = comments_CharRange;
using Line = comments_Line;
using Piece = comments_Piece;

struct Emote {
  uint64_t id;
  std::string name;  // Without its brackets.
  uint8_t width;     // The picture's, in columns.
};

struct Person {
  uint64_t id;
  std::string name;  // Any bytes.
};

// These views last as long as the Comment that they point into.
inline std::string_view view(const comments_Text &text) { return {text.data, text.size}; }

inline std::span<const Piece> pieces(const Line &line) { return {line.pieces.data, line.pieces.size}; }

inline std::string_view text_of(const Line &line, const Piece &piece) {
  return view(line.text).substr(piece.start, piece.end - piece.start);
}

namespace detail {

// A capacity of 0 tells the library that the text is only lent.
inline comments_Text lend(std::string_view text) { return {text.data(), text.size(), 0}; }

inline comments_Bytes bytes(std::string_view raw) {
  return {reinterpret_cast<const uint8_t *>(raw.data()), raw.size()};
}

// The C type has no const, but the library never writes to a list that's only lent.
inline comments_U8List lend_bytes(std::string_view raw) { return {const_cast<uint8_t *>(bytes(raw).data), raw.size(), 0}; }

// Owns all the memory of one call and its result. A call that stops leaks if it has no heap, and
// otherwise frees all that's in its heap. So every call needs one, and no two values may share one.
class Heap {
 public:
  // A call stops if memory runs out, or if a table or an emote has bad UTF-8 or an unknown category.
  template <typename... Parameters>
  void call(comments_TryStatus (*function)(comments_Heap *, Parameters...),
            std::type_identity_t<Parameters>... arguments) {
    if (function(heap_.get(), arguments...) != comments_RETURNED) throw std::runtime_error(comments_stopped());
  }

 private:
  struct Free {
    void operator()(comments_Heap *heap) const {
      comments_free_heap(heap);
      delete heap;
    }
  };

  // The library keeps its address, so it stays put when its owner moves.
  std::unique_ptr<comments_Heap, Free> heap_{new comments_Heap{}};
};

[[noreturn]] inline void refuse(const char *problem, int64_t index) {
  throw std::invalid_argument(std::string(problem) + " at index " + std::to_string(index));
}

}  // namespace detail

class Tables {
 public:
  // Throws std::invalid_argument if the ranges aren't valid and in rising order.
  Tables(const std::vector<CharRange> &ranges, const std::vector<std::string> &emoji) {
    std::vector<comments_Text> lent;
    for (const std::string &sequence : emoji) lent.push_back(detail::lend(sequence));

    comments_TablesOrTablesError made;
    heap_.call(comments_try_Tables_new, {ranges.data(), ranges.size()}, {lent.data(), lent.size()}, &made);
    if (made.kind == comments_TablesOrTablesError_failed) detail::refuse("bad range", made.failed.bad_range);
    handle_ = made.ok;
  }
  Tables(const Tables &) = delete;
  Tables &operator=(const Tables &) = delete;

  const comments_Tables *handle() const { return &handle_; }

 private:
  detail::Heap heap_;
  comments_Tables handle_;
};

class Show {
 public:
  // Throws std::invalid_argument if an emote can't be used.
  Show(const Tables &tables, const std::vector<Emote> &emotes, const std::vector<uint64_t> &products) {
    std::vector<comments_Emote> lent;
    for (const Emote &emote : emotes) {
      lent.push_back({.id = emote.id, .name = detail::lend(emote.name), .width = emote.width});
    }

    comments_ShowOrShowError made;
    heap_.call(comments_try_Show_new, tables.handle(), {lent.data(), lent.size()},
               {products.data(), products.size()}, &made);
    if (made.kind == comments_ShowOrShowError_failed) refuse(made.failed);
    handle_ = made.ok;
  }
  Show(const Show &) = delete;
  Show &operator=(const Show &) = delete;

  const comments_Show *handle() const { return &handle_; }

 private:
  [[noreturn]] static void refuse(const comments_ShowError &error) {
    switch (error.kind) {
      case comments_ShowError_bad_name: detail::refuse("bad emote name", error.bad_name);
      case comments_ShowError_duplicate_name: detail::refuse("duplicate emote name", error.duplicate_name);
      case comments_ShowError_no_width: detail::refuse("emote with no width", error.no_width);
    }
    throw std::logic_error("unknown ShowError");
  }

  detail::Heap heap_;
  comments_Show handle_;
};

// The people who are in the room. An id may have several names, and the first of equal names wins.
class People {
 public:
  People(const Tables &tables, const std::vector<Person> &listed) {
    std::vector<comments_Person> lent;
    for (const Person &person : listed) lent.push_back({.id = person.id, .name = detail::lend_bytes(person.name)});

    heap_.call(comments_try_People_new, tables.handle(), {lent.data(), lent.size()}, &handle_);
  }
  People(const People &) = delete;
  People &operator=(const People &) = delete;

  const comments_People *handle() const { return &handle_; }

 private:
  detail::Heap heap_;
  comments_People handle_;
};

// A tokenized comment. It borrows nothing, so it may outlive all that it was made from.
class Comment {
 public:
  Comment(const Tables &tables, const Show &show, std::string_view raw, int64_t max_width) {
    heap_.call(comments_try_tokenize, tables.handle(), show.handle(), detail::bytes(raw), max_width, &value_);
  }
  // With a list, an @ mentions only a person who's in it.
  Comment(const Tables &tables, const Show &show, const People &people, std::string_view raw, int64_t max_width) {
    heap_.call(comments_try_tokenize_with_people, tables.handle(), show.handle(), people.handle(),
               detail::bytes(raw), max_width, &value_);
  }

  const Line &full() const { return value_.full; }
  const Line &trimmed() const { return value_.trimmed; }

  // Each listed person that's mentioned, once, in order of first mention, even if trimmed away.
  std::span<const uint64_t> to_notify() const { return {value_.to_notify.data, value_.to_notify.size}; }

 private:
  detail::Heap heap_;
  comments_Comment value_;
};

// Returns just the cleaned text, as for moderation or a log.
inline std::string clean(const Tables &tables, std::string_view raw) {
  detail::Heap heap;
  comments_Text text;
  heap.call(comments_try_clean, tables.handle(), detail::bytes(raw), &text);
  return std::string(view(text));
}

}  // namespace comments
