# Builds the C++ programs in dist/, against the library that's been built in dist/c.
DIST := ../../dist
CXXFLAGS := -std=c++20 -O2 -Wall -Wextra -Werror -isystem $(DIST)/c
LIBRARY := $(DIST)/comments_rt.o $(DIST)/comments_try.o $(DIST)/c/libcomments.a

all: $(DIST)/overlay $(DIST)/tests $(DIST)/memory_tests $(DIST)/memory_tests_without_spans

$(DIST)/%: %.cpp $(wildcard *.hpp) $(LIBRARY)
	$(CXX) $(CXXFLAGS) $< $(LIBRARY) -licuuc -pthread -o $@

$(DIST)/tests: $(patsubst tests/%.cpp,$(DIST)/tests_%.o,$(wildcard tests/*.cpp)) $(LIBRARY)
	$(CXX) $^ -licuuc -pthread -o $@

$(DIST)/tests_%.o: tests/%.cpp $(wildcard *.hpp tests/*.hpp) $(DIST)/c/libcomments.a
	$(CXX) $(CXXFLAGS) -c $< -o $@

$(DIST)/%.o: $(DIST)/c/%.c $(DIST)/c/libcomments.a
	$(CC) -O2 -c $< -o $@

# A heap cuts small blocks from larger spans. Without those, a test can refuse each block.
$(DIST)/memory_tests_without_spans: memory_tests.cpp $(wildcard *.hpp) $(DIST)/without_spans.o $(LIBRARY)
	$(CXX) $(CXXFLAGS) $< $(filter-out %_rt.o %pp,$^) -licuuc -pthread -o $@

$(DIST)/without_spans.o: $(DIST)/c/comments_rt.c $(DIST)/c/libcomments.a
	$(CC) -O2 -Dcomments_WITHOUT_SPANS -c $< -o $@

.SECONDARY:
