// Reads raw RGB frames from standard input, and prints the film's shots and transitions as CSV.
#include <charconv>
#include <cstdio>
#include <iostream>
#include <string_view>

#include "shot_finder.hpp"

namespace {

// Returns a whole number from 1 to 65535, or nothing if the text isn't one.
std::optional<uint16_t> parse_count(std::string_view text) {
  uint16_t count = 0;
  auto [end, error] = std::from_chars(text.data(), text.data() + text.size(), count);
  if (error != std::errc() || end != text.data() + text.size() || count == 0) return std::nullopt;
  return count;
}

std::optional<shots::Settings> parse_arguments(int argc, char **argv) {
  if (argc != 3) return std::nullopt;
  auto width = parse_count(argv[1]), height = parse_count(argv[2]);
  if (!width || !height) return std::nullopt;
  return shots::Settings{*width, *height};
}

void print(const std::vector<shots::Segment> &segments) {
  for (const shots::Segment &segment : segments) {
    std::cout << name(segment.kind) << ',' << segment.start << ',' << segment.end << ',';
    if (segment.representative) std::cout << *segment.representative;
    std::cout << std::endl;
  }
}

void list_shots(const shots::Settings &settings) {
  shots::Finder finder(settings);
  const uint32_t stride = 3 * settings.width;
  std::vector<uint8_t> frame(size_t{stride} * settings.height);

  std::cout << "kind,start,end,representative" << std::endl;
  size_t size;
  while ((size = std::fread(frame.data(), 1, frame.size(), stdin)) == frame.size()) {
    print(finder.push(frame.data(), size, stride));
  }
  print(finder.finish());

  if (std::ferror(stdin)) throw std::runtime_error("can't read the input");
  if (size != 0) throw std::runtime_error("the input ends partway through a frame");
  if (!std::cout) throw std::runtime_error("can't write the output");
}

}  // namespace

int main(int argc, char **argv) {
  auto settings = parse_arguments(argc, argv);
  if (!settings) {
    std::cerr << "usage: list_shots WIDTH HEIGHT < frames.rgb\n";
    return 2;
  }

  try {
    list_shots(*settings);
  } catch (const std::exception &error) {
    std::cerr << "list_shots: " << error.what() << '\n';
    return 1;
  }
}
