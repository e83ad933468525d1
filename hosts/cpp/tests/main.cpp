// Runs each TEST in this folder. The first expectation that fails ends the program.
#include "fixtures.hpp"

int main() {
  EXPECT(!all_tests.empty(), "the tests that were linked");
  for (auto test : all_tests) test();
}
