// What the test programs share.
#pragma once

#include <cstdlib>
#include <iostream>

#include "comments.hpp"

#define EXPECT(condition, input) expect(condition, #condition, __FILE__, __LINE__, input)

inline void expect(bool is_true, const char *condition, const char *file, int line, std::string_view input) {
  if (is_true) return;
  std::cerr << file << ":" << line << ": " << condition << " is false for: " << input.substr(0, 200) << "\n";
  std::_Exit(1);
}

inline std::string repeat(std::string_view part, size_t count) {
  std::string text;
  while (count--) text += part;
  return text;
}

// Writes each piece as it was typed, with its token in front unless it's text.
inline std::vector<std::string> describe(const comments::Line &line) {
  std::vector<std::string> found;
  for (const comments::Piece &piece : comments::pieces(line)) {
    std::string &text = found.emplace_back();
    switch (piece.token.kind) {
      case comments_Token_text: break;
      case comments_Token_emote: text = "emote " + std::to_string(piece.token.emote) + ": "; break;
      case comments_Token_mention: text = "mention " + std::string(comments::view(piece.token.mention)) + ": "; break;
      case comments_Token_person: text = "person " + std::to_string(piece.token.person) + ": "; break;
      case comments_Token_product: text = "product " + std::to_string(piece.token.product) + ": "; break;
      case comments_Token_ellipsis: text = "ellipsis: "; break;
    }
    text += comments::text_of(line, piece);
  }
  return found;
}
