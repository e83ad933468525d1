# Builds the C++ programs in dist/, against the library that's been built in dist/c.
DIST := ../../dist
CXXFLAGS := -std=c++20 -O2 -Wall -Wextra -Werror -isystem $(DIST)/c
LIBRARY := $(DIST)/comments_rt.o $(DIST)/comments_try.o $(DIST)/c/libcomments.a

all: $(DIST)/overlay $(DIST)/tests $(DIST)/memory_tests

$(DIST)/%: %.cpp $(wildcard *.hpp) $(LIBRARY)
	$(CXX) $(CXXFLAGS) $< $(LIBRARY) -licuuc -pthread -o $@

$(DIST)/%.o: $(DIST)/c/%.c $(DIST)/c/libcomments.a
	$(CC) -O2 -c $< -o $@

.SECONDARY:
