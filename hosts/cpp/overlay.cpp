// A small caller. It reads one comment from each line of its input, and prints what an overlay of
// the given width would draw for a sample show.
#include <charconv>
#include <iostream>

#include "icu_tables.hpp"

static void draw(const comments::Line &line) {
  std::cout << comments::view(line.text) << "  (" << line.width << " columns)\n";
  for (const comments::Piece &piece : comments::pieces(line)) {
    switch (piece.token.kind) {
      case comments_Token_text: std::cout << "  text"; break;
      case comments_Token_emote: std::cout << "  emote " << piece.token.emote; break;
      case comments_Token_mention: std::cout << "  mention " << comments::view(piece.token.mention); break;
      case comments_Token_person: std::cout << "  person " << piece.token.person; break;
      case comments_Token_product: std::cout << "  product " << piece.token.product; break;
      case comments_Token_ellipsis: std::cout << "  ellipsis"; break;
    }
    std::cout << ": \"" << comments::text_of(line, piece) << "\"\n";
  }
}

int main(int argc, char **argv) {
  std::string_view argument = argc == 2 ? argv[1] : "";
  int64_t width = 0;
  auto [end, error] = std::from_chars(argument.begin(), argument.end(), width);
  if (error != std::errc() || end != argument.end() || width < 0) {
    std::cerr << "usage: overlay WIDTH < comments.txt\n";
    return 2;
  }

  const comments::Tables tables = comments::icu_tables();
  const comments::Show show(tables, {{1, "doge", 2}, {2, "比心", 2}}, {1, 2, 3, 12});
  for (std::string raw; std::getline(std::cin, raw);) {
    comments::Comment comment(tables, show, raw, width);
    draw(comment.trimmed());
  }
  return std::cout.flush() ? 0 : 1;
}
