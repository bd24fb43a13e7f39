// Tests what a C++ caller sees: the wrapper, its errors, and finders on several threads.
#include <cmath>
#include <cstdlib>
#include <future>
#include <iostream>
#include <string>

#include "shot_finder.hpp"

namespace {

void expect(bool is_true, const char *what) {
  if (is_true) return;
  std::cerr << "FAILED: " << what << '\n';
  std::exit(1);
}

template <typename Error, typename Call>
bool throws(Call call) {
  try {
    call();
  } catch (const Error &) {
    return true;
  }
  return false;
}

const shots::Settings settings = shots::settings_for(16, 9, 24);
constexpr uint32_t stride = 64;  // Each row has 16 bytes of padding.

std::string describe(const std::vector<shots::Segment> &segments) {
  std::string text;
  for (const shots::Segment &segment : segments) {
    text += name(segment.kind) + (" " + std::to_string(segment.start)) + "-" + std::to_string(segment.end);
    if (segment.representative) text += " at " + std::to_string(*segment.representative);
    text += "; ";
  }
  return text;
}

// Pushes a plain gray card for some frames, and describes the segments that come back.
std::string push_card(shots::Finder &finder, uint8_t gray, int count) {
  std::vector<uint8_t> frame(stride * settings.height, gray);
  std::string text;
  while (count-- > 0) text += describe(finder.push(frame.data(), frame.size(), stride));
  return text;
}

std::string divide_two_cards() {
  shots::Finder finder(settings);
  std::string text = push_card(finder, 40, 301);
  text += push_card(finder, 200, 101);
  return text + describe(finder.finish());
}

void test_threads() {
  std::vector<std::future<std::string>> runs;
  for (int i = 0; i < 4; i++) runs.push_back(std::async(std::launch::async, divide_two_cards));
  for (auto &run : runs) {
    expect(run.get() == "shot 0-301 at 150; cut 301-301; shot 301-402 at 351; ",
           "finders on separate threads each divide their own film");
  }
}

void test_refusals() {
  shots::Settings no_width = settings;
  no_width.width = 0;
  expect(throws<std::invalid_argument>([&] { shots::Finder{no_width}; }), "a width of 0 is refused");
  for (double rate : {0.0, -24.0, 1001.0, std::nan("")}) {
    expect(throws<std::invalid_argument>([&] { shots::settings_for(16, 9, rate); }), "a bad frame rate is refused");
  }

  shots::Finder finder(settings);
  push_card(finder, 40, 2);
  uint8_t few[100] = {};
  expect(throws<std::invalid_argument>([&] { finder.push(few, sizeof few, stride); }), "a short frame is refused");
  expect(throws<std::invalid_argument>([&] { finder.push(few, sizeof few, 10); }), "a short stride is refused");
  expect(throws<std::invalid_argument>([&] { finder.push(nullptr, 0, stride); }), "an empty frame is refused");
  push_card(finder, 40, 1);
  expect(describe(finder.finish()) == "shot 0-3 at 1; ", "refused frames aren't counted");
  expect(throws<std::logic_error>([&] { finder.finish(); }), "a finder can't be finished twice");
  expect(throws<std::logic_error>([&] { push_card(finder, 40, 1); }), "a finished finder takes no frames");
}

void test_moving() {
  shots::Finder first(settings);
  push_card(first, 40, 2);
  shots::Finder second = std::move(first);
  push_card(second, 40, 3);
  expect(describe(second.finish()) == "shot 0-5 at 2; ", "a finder that was moved carries on");
}

}  // namespace

int main() {
  test_threads();
  test_refusals();
  test_moving();
}
