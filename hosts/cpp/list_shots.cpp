// Reads raw RGB frames from standard input, and prints the film's shots and transitions as CSV.
// It can write them as edit lists too.
#include <charconv>
#include <csignal>
#include <cstdio>
#include <iostream>
#include <set>
#include <string_view>

#include "list_files.hpp"
#include "shot_finder.hpp"

namespace {

constexpr const char *usage =
    "usage: list_shots WIDTH HEIGHT FRAMES_PER_SECOND [--margin FRAMES]\n"
    "                  [--edl CLIP [--start TIMECODE] [--shots-only]] < frames.rgb";

template <typename Number>
Number parse(std::string_view text) {
  Number number{};
  auto [end, error] = std::from_chars(text.data(), text.data() + text.size(), number);
  if (error == std::errc() && end == text.data() + text.size()) return number;
  throw std::invalid_argument("not a usable number: " + std::string(text));
}

// A rate is a number, or a fraction of whole numbers.
double parse_rate(std::string_view text) {
  const size_t slash = text.find('/');
  if (slash == text.npos) return parse<double>(text);

  const auto frames = parse<uint64_t>(text.substr(0, slash)), seconds = parse<uint64_t>(text.substr(slash + 1));
  if (frames == 0 || seconds == 0) throw std::invalid_argument("not a usable rate: " + std::string(text));
  return double(frames) / double(seconds);
}

// The finder would refuse a bad margin too, but it isn't made until the arguments have been accepted.
int64_t parse_margin(std::string_view text) {
  try {
    const auto margin = parse<int64_t>(text);
    if (0 <= margin && margin <= shots::max_margin) return margin;
  } catch (const std::invalid_argument &) {
    // It gets the same message as a number that's out of range.
  }
  throw std::invalid_argument("the margin has to be a whole number of frames from 0 to " +
                              std::to_string(shots::max_margin));
}

struct Options {
  int64_t margin = 0;
  std::optional<shots::ListOptions> lists;
};

Options parse_options(const std::vector<std::string> &words, double rate) {
  Options options;
  shots::ListOptions lists{"", rate};
  std::set<std::string> seen;
  for (size_t at = 0; at < words.size(); at++) {
    const std::string &option = words[at];
    auto value = [&] {
      if (++at == words.size()) throw std::invalid_argument(option + " needs a value");
      return words[at];
    };

    if (!seen.insert(option).second) throw std::invalid_argument(option + " is given twice");
    if (option == "--margin") {
      options.margin = parse_margin(value());
    } else if (option == "--edl") {
      lists.clip = value();
    } else if (option == "--start") {
      lists.start = value();
    } else if (option == "--shots-only") {
      lists.shots_only = true;
    } else {
      throw std::invalid_argument("not an option: " + option);
    }
  }

  if (seen.count("--edl")) {
    options.lists = lists;
  } else if (seen.count("--start") || seen.count("--shots-only")) {
    throw std::invalid_argument("--start and --shots-only need --edl");
  }
  return options;
}

struct Job {
  shots::Settings settings;
  std::string clip;
  std::optional<shots::EditLists> lists;
};

Job parse_arguments(int argc, char **argv) {
  if (argc < 4) throw std::invalid_argument("expected three numbers");
  const auto width = parse<uint16_t>(argv[1]), height = parse<uint16_t>(argv[2]);
  const double rate = parse_rate(argv[3]);
  const Options options = parse_options({argv + 4, argv + argc}, rate);

  Job job;
  if (options.lists) {
    job.clip = options.lists->clip;
    job.lists.emplace(*options.lists);
  }
  job.settings = shots::settings_for(width, height, rate);
  job.settings.margin = options.margin;
  return job;
}

void print(const std::vector<shots::Segment> &segments) {
  for (const shots::Segment &segment : segments) {
    std::cout << name(segment.kind) << ',' << segment.start << ',' << segment.end << ',';
    if (segment.representative) std::cout << *segment.representative;
    std::cout << std::endl;
  }
}

void list_shots(Job &job) {
  shots::Finder finder(job.settings);
  const uint32_t stride = 3 * job.settings.width;
  std::vector<uint8_t> frame(size_t{stride} * job.settings.height);

  ListFiles files(job.clip);
  if (job.lists) {
    // If standard output were closed, a list would take its place and get what's printed.
    if (fcntl(STDOUT_FILENO, F_GETFD) < 0) throw std::runtime_error("can't write the output");

    // A limit on a file's size should fail the write, and not kill us partway through an event.
    std::signal(SIGXFSZ, SIG_IGN);
    files.add(job.lists->opening());
  }

  auto report = [&](const std::vector<shots::Segment> &segments) {
    print(segments);
    if (!job.lists) return;
    for (const shots::Segment &segment : segments) {
      if (auto piece = job.lists->add(segment)) files.add(*piece);
    }
  };

  std::cout << "kind,start,end,representative" << std::endl;
  size_t size;
  while ((size = std::fread(frame.data(), 1, frame.size(), stdin)) == frame.size()) {
    report(finder.push(frame.data(), size, stride));
  }
  report(finder.finish());
  files.close();

  if (std::ferror(stdin)) throw std::runtime_error("can't read the input");
  if (size != 0) throw std::runtime_error("the input ends partway through a frame");
  if (!std::cout) throw std::runtime_error("can't write the output");
}

}  // namespace

int main(int argc, char **argv) {
  Job job;
  try {
    job = parse_arguments(argc, argv);
  } catch (const std::invalid_argument &error) {
    std::cerr << "list_shots: " << error.what() << '\n' << usage << '\n';
    return 2;
  }

  try {
    list_shots(job);
  } catch (const std::exception &error) {
    std::cerr << "list_shots: " << error.what() << '\n';
    return 1;
  }
}
