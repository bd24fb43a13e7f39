// Reads raw RGB frames from standard input, and prints the film's shots and transitions as CSV.
#include <charconv>
#include <cstdio>
#include <iostream>
#include <string_view>

#include "shot_finder.hpp"

namespace {

template <typename Number>
Number parse(std::string_view text) {
  Number number{};
  auto [end, error] = std::from_chars(text.data(), text.data() + text.size(), number);
  if (error == std::errc() && end == text.data() + text.size()) return number;
  throw std::invalid_argument("not a usable number: " + std::string(text));
}

// A rate is a number, or a fraction of whole numbers.
double parse_rate(std::string_view text) {
  const size_t slash = text.find('/');
  if (slash == text.npos) return parse<double>(text);

  const auto frames = parse<uint64_t>(text.substr(0, slash)), seconds = parse<uint64_t>(text.substr(slash + 1));
  if (frames == 0 || seconds == 0) throw std::invalid_argument("not a usable rate: " + std::string(text));
  return double(frames) / double(seconds);
}

shots::Settings parse_arguments(int argc, char **argv) {
  if (argc != 4) throw std::invalid_argument("expected three arguments");
  return shots::settings_for(parse<uint16_t>(argv[1]), parse<uint16_t>(argv[2]), parse_rate(argv[3]));
}

void print(const std::vector<shots::Segment> &segments) {
  for (const shots::Segment &segment : segments) {
    std::cout << name(segment.kind) << ',' << segment.start << ',' << segment.end << ',';
    if (segment.representative) std::cout << *segment.representative;
    std::cout << std::endl;
  }
}

void list_shots(const shots::Settings &settings) {
  shots::Finder finder(settings);
  const uint32_t stride = 3 * settings.width;
  std::vector<uint8_t> frame(size_t{stride} * settings.height);

  std::cout << "kind,start,end,representative" << std::endl;
  size_t size;
  while ((size = std::fread(frame.data(), 1, frame.size(), stdin)) == frame.size()) {
    print(finder.push(frame.data(), size, stride));
  }
  print(finder.finish());

  if (std::ferror(stdin)) throw std::runtime_error("can't read the input");
  if (size != 0) throw std::runtime_error("the input ends partway through a frame");
  if (!std::cout) throw std::runtime_error("can't write the output");
}

}  // namespace

int main(int argc, char **argv) {
  shots::Settings settings;
  try {
    settings = parse_arguments(argc, argv);
  } catch (const std::invalid_argument &error) {
    std::cerr << "list_shots: " << error.what() << "\nusage: list_shots WIDTH HEIGHT FRAMES_PER_SECOND < frames.rgb\n";
    return 2;
  }

  try {
    list_shots(settings);
  } catch (const std::exception &error) {
    std::cerr << "list_shots: " << error.what() << '\n';
    return 1;
  }
}
