// Tests what happens when memory runs out. The library and `new` both get their memory from the
// allocator here, which counts it and can refuse it.
#include <atomic>
#include <cstring>

#include "icu_tables.hpp"
#include "test_helpers.hpp"

using comments::Comment;
using comments::People;
using comments::Show;
using comments::Tables;

static std::atomic<size_t> bytes_taken = 0;

// This only limits the thread that sets it.
static thread_local size_t max_bytes_taken = SIZE_MAX;

struct alignas(std::max_align_t) Header {
  size_t size;
};

static void *resize(void *block, size_t size) {
  Header *header = block ? static_cast<Header *>(block) - 1 : nullptr;
  size_t old_size = header ? header->size : 0;
  if (bytes_taken - old_size + size > max_bytes_taken) return nullptr;

  header = static_cast<Header *>(std::realloc(header, sizeof(Header) + size));
  EXPECT(header, "the machine's own memory");
  header->size = size;
  bytes_taken += size - old_size;
  return header + 1;
}

static void *allocate(size_t size) { return resize(nullptr, size); }

static void *allocate_zeros(size_t size) {
  void *block = allocate(size);
  return block ? std::memset(block, 0, size) : nullptr;
}

[[gnu::noinline]] static void release(void *block) {
  if (!block) return;
  Header *header = static_cast<Header *>(block) - 1;
  bytes_taken -= header->size;
  std::free(header);
}

void *operator new(size_t size) {
  if (void *block = allocate(size)) return block;
  throw std::bad_alloc();
}
void operator delete(void *block) noexcept { release(block); }
void operator delete(void *block, size_t) noexcept { release(block); }

template <typename Call>
static bool runs_out(Call call) {
  try {
    call();
    return false;
  } catch (const std::bad_alloc &) {
    return true;
  } catch (const std::runtime_error &error) {
    EXPECT(comments_stopped_status() == comments_OUT_OF_MEMORY, error.what());
    return true;
  }
}

static void a_huge_comment_costs_no_memory_for_good(const Tables &tables, bool has_list) {
  const Show show(tables, {{1, "doge", 2}}, {1, 3, 12});
  const People people(tables, {{1, "a"}});
  auto tokenize = [&](const std::string &raw) {
    return has_list ? Comment(tables, show, people, raw, 40) : Comment(tables, show, raw, 40);
  };
  const std::string large = repeat("@a ", 40000), huge = repeat("@a ", 350000);
  const Comment first = tokenize("@a 3号链接[doge]");
  const std::vector<std::string> first_pieces = describe(first.full());

  const size_t before = bytes_taken;
  max_bytes_taken = before + (64 << 20);
  EXPECT(tokenize(large).full().pieces.size == 80000, large);
  for (int i = 0; i < 10; i++) {
    EXPECT(runs_out([&] { tokenize(huge); }), huge);
    EXPECT(bytes_taken == before, huge);
  }
  EXPECT(tokenize(large).full().pieces.size == 80000, large);
  EXPECT(describe(first.full()) == first_pieces, "the first comment");
  max_bytes_taken = SIZE_MAX;
}

int main() {
  static const comments_Allocator allocator = {allocate, allocate_zeros, resize, release};
  comments_use_allocator(&allocator);

  const Tables tables = comments::icu_tables();
  for (bool has_list : {false, true}) a_huge_comment_costs_no_memory_for_good(tables, has_list);
}
