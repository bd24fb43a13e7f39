// Tests what a C++ caller sees: the wrapper, its errors, and its use on several threads.
#include <cmath>
#include <cstdlib>
#include <future>
#include <iostream>
#include <string>

#include "shot_finder.hpp"

namespace {

void expect(bool is_true, const char *what) {
  if (is_true) return;
  std::cerr << "FAILED: " << what << '\n';
  std::exit(1);
}

template <typename Error, typename Call>
bool throws(Call call) {
  try {
    call();
  } catch (const Error &) {
    return true;
  }
  return false;
}

const shots::Settings settings = shots::settings_for(16, 9, 24);
constexpr uint32_t stride = 64;  // Each row has 16 bytes of padding.

std::string describe(const std::vector<shots::Segment> &segments) {
  std::string text;
  for (const shots::Segment &segment : segments) {
    text += name(segment.kind) + (" " + std::to_string(segment.start)) + "-" + std::to_string(segment.end);
    if (segment.representative) text += " at " + std::to_string(*segment.representative);
    text += "; ";
  }
  return text;
}

// Pushes a plain gray card for some frames, and describes the segments that come back.
std::string push_card(shots::Finder &finder, uint8_t gray, int count) {
  std::vector<uint8_t> frame(stride * settings.height, gray);
  std::string text;
  while (count-- > 0) text += describe(finder.push(frame.data(), frame.size(), stride));
  return text;
}

std::string divide_two_cards() {
  shots::Finder finder(settings);
  std::string text = push_card(finder, 40, 301);
  text += push_card(finder, 200, 101);
  return text + describe(finder.finish());
}

void test_threads() {
  std::vector<std::future<std::string>> runs;
  for (int i = 0; i < 4; i++) runs.push_back(std::async(std::launch::async, divide_two_cards));
  for (auto &run : runs) {
    expect(run.get() == "shot 0-301 at 150; cut 301-301; shot 301-402 at 351; ",
           "finders on separate threads each divide their own film");
  }
}

void test_refusals() {
  shots::Settings no_width = settings;
  no_width.width = 0;
  expect(throws<std::invalid_argument>([&] { shots::Finder{no_width}; }), "a width of 0 is refused");
  for (double rate : {0.0, -24.0, 1001.0, std::nan("")}) {
    expect(throws<std::invalid_argument>([&] { shots::settings_for(16, 9, rate); }), "a bad frame rate is refused");
  }

  shots::Finder finder(settings);
  push_card(finder, 40, 2);
  uint8_t few[100] = {};
  expect(throws<std::invalid_argument>([&] { finder.push(few, sizeof few, stride); }), "a short frame is refused");
  expect(throws<std::invalid_argument>([&] { finder.push(few, sizeof few, 10); }), "a short stride is refused");
  expect(throws<std::invalid_argument>([&] { finder.push(nullptr, 0, stride); }), "an empty frame is refused");
  push_card(finder, 40, 1);
  expect(describe(finder.finish()) == "shot 0-3 at 1; ", "refused frames aren't counted");
  expect(throws<std::logic_error>([&] { finder.finish(); }), "a finder can't be finished twice");
  expect(throws<std::logic_error>([&] { push_card(finder, 40, 1); }), "a finished finder takes no frames");
}

void test_margin_range() {
  expect(settings.margin == 0, "the usual settings have no margin");
  auto is_refused = [](int64_t margin) {
    shots::Settings chosen = settings;
    chosen.margin = margin;
    return throws<std::invalid_argument>([&] { shots::Finder{chosen}; });
  };
  for (int64_t margin : {0, 48}) expect(!is_refused(margin), "a margin from 0 to 48 is accepted");
  for (int64_t margin : {-1, 49, 260}) expect(is_refused(margin), "any other margin is refused");
}

void test_moving() {
  shots::Finder first(settings);
  push_card(first, 40, 2);
  shots::Finder second = std::move(first);
  push_card(second, 40, 3);
  expect(describe(second.finish()) == "shot 0-5 at 2; ", "a finder that was moved carries on");
}

const shots::ListOptions list_options{"lagos.mov", 25, "10:00:00:00", true};

// Lists a fade and a shot, and calls `between` after the fade.
template <typename Call>
std::string list_one_shot(Call between) {
  shots::EditLists lists(list_options);
  shots::Piece opening = lists.opening();
  expect(!lists.add({shots::Kind::fade, 0, 24, {}}), "with shots only, a fade has no event");
  between(lists);
  shots::Piece event = lists.add({shots::Kind::shot, 24, 124, 70}).value();
  expect(opening.list == 1 && event.list == 1, "the first list is number 1");
  return opening.text + event.text;
}

const std::string one_shot_list = R"(TITLE: lagos.mov 1
FCM: NON-DROP FRAME

001  AX       AA/V  C        10:00:00:24 10:00:04:24 10:00:00:00 10:00:04:00
* FROM CLIP NAME: lagos.mov
* SHOT
* LOC: 10:00:01:21 RED     REPRESENTATIVE
)";

void test_lists_on_threads() {
  auto list = [] { return list_one_shot([](shots::EditLists &) {}); };
  std::vector<std::future<std::string>> runs;
  for (int i = 0; i < 4; i++) runs.push_back(std::async(std::launch::async, list));
  for (auto &run : runs) expect(run.get() == one_shot_list, "lists on separate threads each have their own events");
}

void test_list_refusals() {
  for (const shots::ListOptions &options : std::vector<shots::ListOptions>{
           {"", 24}, {std::string("a\0b", 3), 24}, {"a", 12.5}, {"a", std::nan("")},
           {"a", 24, "\xff"}, {"a", 24, "00:00:00;00"}, {"a", 24, "00:00:00:24"}}) {
    expect(throws<std::invalid_argument>([&] { shots::EditLists{options}; }), "a bad option is refused");
  }

  using shots::Kind;
  std::string text = list_one_shot([](shots::EditLists &lists) {
    for (const shots::Segment &segment : std::vector<shots::Segment>{
             {Kind::shot, 25, 124, 70}, {Kind::shot, 23, 124, 70}, {Kind::shot, 24, 124, 124},
             {Kind::shot, 24, 124, {}}, {Kind::fade, 24, 124, 70}, {Kind(4), 24, 124, {}}, {Kind(256), 24, 124, 70}}) {
      expect(throws<std::invalid_argument>([&] { lists.add(segment); }), "a bad segment is refused");
    }
    expect(throws<std::out_of_range>([&] { lists.add({Kind::shot, 24, INT64_MAX, 70}); }), "timecodes never wrap");
  });
  expect(text == one_shot_list, "refused segments change nothing");
}

}  // namespace

int main() {
  test_threads();
  test_refusals();
  test_margin_range();
  test_moving();
  test_lists_on_threads();
  test_list_refusals();
}
