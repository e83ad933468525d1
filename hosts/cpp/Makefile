# Builds the C++ programs in dist/, against the library that's been built in dist/c. By itself, make
# builds just the demo.
DIST := ../../dist
CXXFLAGS := -std=c++20 -O2 -Wall -Wextra -Werror -isystem $(DIST)/c
LDLIBS := -licuuc -pthread
HEADERS := $(wildcard *.hpp)

# A program links the library, and the runtime that it gets its memory from.
LIBRARY := $(DIST)/comments_try.o $(DIST)/c/libcomments.a
RUNTIME := $(DIST)/comments_rt.o

demo: $(DIST)/overlay

# Builds and runs the three test programs, side by side if make is given -j.
check: run_tests run_memory_tests run_memory_tests_without_spans

run_%: $(DIST)/%
	$<

$(DIST)/%: %.cpp $(HEADERS) $(RUNTIME) $(LIBRARY)
	$(CXX) $(CXXFLAGS) $< $(RUNTIME) $(LIBRARY) $(LDLIBS) -o $@

$(DIST)/%.o: $(DIST)/c/%.c $(DIST)/c/libcomments.a
	$(CC) -O2 -c $< -o $@

$(DIST)/tests: $(patsubst tests/%.cpp,$(DIST)/tests_%.o,$(wildcard tests/*.cpp)) $(RUNTIME) $(LIBRARY)
	$(CXX) $^ $(LDLIBS) -o $@

$(DIST)/tests_%.o: tests/%.cpp tests/fixtures.hpp $(HEADERS) $(DIST)/c/libcomments.a
	$(CXX) $(CXXFLAGS) -c $< -o $@

# A heap cuts small blocks from larger spans. This program has a runtime without those in place of
# the usual one, so that a test can refuse each block.
$(DIST)/memory_tests_without_spans: memory_tests.cpp $(HEADERS) $(DIST)/rt_without_spans.o $(LIBRARY)
	$(CXX) $(CXXFLAGS) $< $(DIST)/rt_without_spans.o $(LIBRARY) $(LDLIBS) -o $@

$(DIST)/rt_without_spans.o: $(DIST)/c/comments_rt.c $(DIST)/c/libcomments.a
	$(CC) -O2 -Dcomments_WITHOUT_SPANS -c $< -o $@

.PHONY: demo check
.SECONDARY:
