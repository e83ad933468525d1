// Tests what happens when memory runs out. The library and `new` both get their memory from the
// allocator here, which counts it and can refuse it.
#include <atomic>
#include <cstring>
#include <thread>

#include "icu_tables.hpp"
#include "test_helpers.hpp"

using comments::Comment;
using comments::People;
using comments::Show;
using comments::Tables;

static std::atomic<size_t> bytes_taken = 0;

// These only limit the thread that sets them.
static thread_local size_t max_bytes_taken = SIZE_MAX, allocations_left = SIZE_MAX;

struct alignas(std::max_align_t) Header {
  size_t size;
};

static void *resize(void *block, size_t size) {
  Header *header = block ? static_cast<Header *>(block) - 1 : nullptr;
  size_t old_size = header ? header->size : 0;
  if (bytes_taken - old_size + size > max_bytes_taken || allocations_left == 0) return nullptr;
  allocations_left--;

  header = static_cast<Header *>(std::realloc(header, sizeof(Header) + size));
  EXPECT(header, "the machine's own memory");
  header->size = size;
  bytes_taken += size - old_size;
  return header + 1;
}

static void *allocate(size_t size) { return resize(nullptr, size); }

static void *allocate_zeros(size_t size) {
  void *block = allocate(size);
  return block ? std::memset(block, 0, size) : nullptr;
}

[[gnu::noinline]] static void release(void *block) {
  if (!block) return;
  Header *header = static_cast<Header *>(block) - 1;
  bytes_taken -= header->size;
  std::free(header);
}

void *operator new(size_t size) {
  if (void *block = allocate(size)) return block;
  throw std::bad_alloc();
}
void operator delete(void *block) noexcept { release(block); }
void operator delete(void *block, size_t) noexcept { release(block); }

template <typename Call>
static bool runs_out(Call call) {
  try {
    call();
    return false;
  } catch (const std::bad_alloc &) {
    return true;
  } catch (const std::runtime_error &error) {
    EXPECT(comments_stopped_status() == comments_OUT_OF_MEMORY, error.what());
    return true;
  }
}

static void a_huge_comment_costs_no_memory_for_good(const Tables &tables, bool has_list) {
  const Show show(tables, {{1, "doge", 2}}, {1, 3, 12});
  const People people(tables, {{1, "a"}});
  auto tokenize = [&](const std::string &raw) {
    return has_list ? Comment(tables, show, people, raw, 40) : Comment(tables, show, raw, 40);
  };
  const std::string large = repeat("@a ", 40000), huge = repeat("@a ", 350000);
  const Comment first = tokenize("@a 3号链接[doge]");
  const std::vector<std::string> first_pieces = describe(first.full());

  const size_t before = bytes_taken;
  max_bytes_taken = before + (64 << 20);
  EXPECT(tokenize(large).full().pieces.size == 80000, large);
  for (int i = 0; i < 10; i++) {
    EXPECT(runs_out([&] { tokenize(huge); }), huge);
    EXPECT(bytes_taken == before, huge);
  }
  EXPECT(tokenize(large).full().pieces.size == 80000, large);
  EXPECT(describe(first.full()) == first_pieces, "the first comment");
  max_bytes_taken = SIZE_MAX;
}

// Has memory run out at each of a call's allocations in turn, until there's room for them all. Returns
// whether it ran out at all.
template <typename Call>
static bool run_out_at_each_allocation(Call call, auto after_each) {
  for (size_t count = 0;; count++) {
    allocations_left = count;
    bool ran_out = runs_out(call);
    allocations_left = SIZE_MAX;
    after_each();
    if (!ran_out) return count > 0;
  }
}

static void expect_keeps_nothing(std::string_view name, auto call) {
  const size_t before = bytes_taken;
  EXPECT(run_out_at_each_allocation(call, [&] { EXPECT(bytes_taken == before, name); }), name);
}

static void no_call_keeps_anything_wherever_memory_runs_out(const Tables &tables) {
  const std::vector<comments::CharRange> ranges = comments::icu_ranges();
  std::vector<std::string> emoji = comments::icu_emoji();
  emoji.resize(200);
  std::vector<comments::Emote> emotes;
  std::vector<uint64_t> products;
  std::vector<comments::Person> listed;
  std::string tokens;
  for (uint64_t id = 0; id < 50; id++) {
    std::string name = "观众" + std::to_string(id);
    emotes.push_back({id, name, 2});
    products.push_back(id);
    listed.push_back({id, name + "\xff"});
    tokens += "@" + name + "\xff[" + name + "]#" + std::to_string(id) + repeat("哈", id);
  }

  expect_keeps_nothing("tables", [&] { Tables(ranges, emoji); });
  expect_keeps_nothing("a show", [&] { Show(tables, emotes, products); });
  expect_keeps_nothing("a list", [&] { People(tables, listed); });

  const Show show(tables, emotes, products);
  const People people(tables, listed);
  for (const std::string &raw : {std::string("好"), tokens, repeat(tokens, 4)}) {
    expect_keeps_nothing("cleaning", [&] { comments::clean(tables, raw); });
    for (int64_t width : {int64_t(40), INT64_MAX}) {
      expect_keeps_nothing("a comment", [&] { Comment(tables, show, raw, width); });
      expect_keeps_nothing("a comment with a list", [&] { Comment(tables, show, people, raw, width); });
    }
  }

  emotes.push_back(emotes.front());
  expect_keeps_nothing("a show that's refused", [&] {
    try {
      Show(tables, emotes, products);
      EXPECT(false, "a duplicate emote");
    } catch (const std::invalid_argument &) {
    }
  });
}

// A thread makes the values and ends. Four others share them, and keep running out of memory as each
// tries to replace a comment.
static void running_out_harms_nothing_made_before_on_any_thread(const Tables &tables) {
  const std::string raw = repeat("@小美 3号链接[doge]", 20);
  const size_t before = bytes_taken;
  {
    std::unique_ptr<Show> show;
    std::unique_ptr<People> people;
    std::vector<Comment> earlier;
    std::jthread([&] {
      show.reset(new Show(tables, {{1, "doge", 2}}, {3}));
      people.reset(new People(tables, {{1, "小美"}}));
      for (int i = 0; i < 4; i++) earlier.emplace_back(tables, *show, *people, raw, 40);
    }).join();
    const std::vector<std::string> expected = describe(earlier[0].full());
    EXPECT(expected.size() == 80, raw);

    std::vector<std::jthread> threads;
    for (Comment &comment : earlier) {
      threads.emplace_back([&] {
        for (int i = 0; i < 200; i++) {
          run_out_at_each_allocation([&] { comment = Comment(tables, *show, *people, raw, 40); },
                                     [&] { EXPECT(describe(comment.full()) == expected, raw); });
        }
      });
    }
  }
  EXPECT(bytes_taken == before, raw);
}

int main() {
  static const comments_Allocator allocator = {allocate, allocate_zeros, resize, release};
  comments_use_allocator(&allocator);

  const Tables tables = comments::icu_tables();
  no_call_keeps_anything_wherever_memory_runs_out(tables);
  running_out_harms_nothing_made_before_on_any_thread(tables);
  for (bool has_list : {false, true}) a_huge_comment_costs_no_memory_for_good(tables, has_list);
}
