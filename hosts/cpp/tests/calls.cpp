// Tests what a caller relies on: which arguments throw, how long values last, and what threads may share.
#include <memory>
#include <mutex>
#include <thread>

#include "fixtures.hpp"

template <typename Build>
static std::string refusal(Build build) {
  try {
    build();
  } catch (const std::exception &error) {
    return error.what();
  }
  return "";
}

TEST(bad_tables_and_emotes_throw) {
  auto of_range = [](comments::CharRange range) { return refusal([&] { comments::Tables({range}, {}); }); };
  EXPECT(of_range({2, 1, {}}) == "bad range at index 0", "a backward range");
  EXPECT(!of_range({1, 2, {99, 1, false}}).empty(), "an unknown category");

  auto of_emote = [](comments::Emote emote) {
    return refusal([&] { comments::Show(tables, {{1, "ok", 2}, emote}, {}); });
  };
  EXPECT(of_emote({2, "[a]", 2}) == "bad emote name at index 1", "brackets");
  EXPECT(of_emote({2, "ｏｋ", 2}) == "duplicate emote name at index 1", "a duplicate");
  EXPECT(of_emote({2, "a", 0}) == "emote with no width at index 1", "no width");
  EXPECT(!of_emote({2, "\xff", 2}).empty(), "bad UTF-8");
}

TEST(an_emoji_sequence_that_is_not_utf8_throws_a_runtime_error) {
  try {
    comments::Tables({}, {"\xff"});
    EXPECT(false, "the byte 0xFF");
  } catch (const std::runtime_error &) {
  }
}

TEST(empty_arguments_are_accepted) {
  comments::Tables no_tables({}, {});
  comments::Show no_show(no_tables, {}, {});
  EXPECT(comments::pieces(Comment(no_tables, no_show, std::string_view(), 10).trimmed()).empty(), "");
  EXPECT(view(Comment(no_tables, no_show, "#1\u202e[doge]", 4).trimmed().text) == "#1[…", "no tables");
}

TEST(a_comment_outlives_all_that_it_was_made_from) {
  const std::string typed = "＠小美 3号链接[doge]";
  std::vector<Comment> made;
  {
    const comments::Tables own_tables = comments::icu_tables();
    const comments::Show own_show(own_tables, {{1, "doge", 2}}, {1, 3, 12});
    const People people(own_tables, {{7, "小美"}});
    std::string raw = typed;
    made.emplace_back(own_tables, own_show, raw, 40);
    made.emplace_back(own_tables, own_show, people, raw, 40);
    raw.assign(raw.size(), 'x');
  }

  auto expect_intact = [&](const Comment &comment, const std::string &mention, const Ids &ids) {
    const std::vector<std::string> expected = {mention, " ", "product 3: 3号链接", "emote 1: [doge]"};
    for (const comments::Line *line : {&comment.full(), &comment.trimmed()}) {
      EXPECT(describe(*line) == expected && line->width == 16, typed);
    }
    EXPECT(notified(comment) == ids, typed);
  };
  expect_intact(made[0], "mention 小美: ＠小美", {});
  expect_intact(made[1], "person 7: ＠小美", {7});

  const Comment without_list = std::move(made[0]), with_list = std::move(made[1]);
  made.clear();
  expect_intact(without_list, "mention 小美: ＠小美", {});
  expect_intact(with_list, "person 7: ＠小美", {7});
}

TEST(threads_share_the_tables_and_the_show) {
  std::vector<std::jthread> threads;
  for (int id = 0; id < 4; id++) {
    threads.emplace_back([id] {
      std::string name = "观众" + std::to_string(id), raw = "＠" + name + " #12【比心】还有吗";
      std::vector<Comment> queue;
      for (int i = 0; i < 20000; i++) queue.emplace_back(tables, show, raw, 16);
      queue.erase(queue.begin(), queue.begin() + 10000);
      for (const Comment &comment : queue) {
        EXPECT(view(comment.trimmed().text) == "＠" + name + " #12【比心】…", raw);
        EXPECT(view(comments::pieces(comment.trimmed())[0].token.mention) == name, raw);
      }
    });
  }
}

// Each thread also replaces the list now and then, while the others may still be reading the old one.
TEST(threads_share_a_list_and_replace_it) {
  auto make = [](uint64_t id) { return std::make_shared<const People>(tables, std::vector<comments::Person>{{id, "小美"}}); };
  std::mutex mutex;
  std::pair<uint64_t, std::shared_ptr<const People>> latest = {0, make(0)};
  std::vector<std::jthread> threads;
  for (int thread = 0; thread < 4; thread++) {
    threads.emplace_back([&] {
      for (int i = 0; i < 20000; i++) {
        std::unique_lock lock(mutex);
        if (i % 100 == 0) latest = {latest.first + 1, make(latest.first + 1)};
        auto [id, people] = latest;
        lock.unlock();

        Comment comment(tables, show, *people, "@小美好", 40);
        people.reset();
        EXPECT(notified(comment) == Ids{id}, "a shared list");
      }
    });
  }
}
