// Divides made-up films whose edits are known, and scores what the library finds.
#include <future>
#include <iostream>
#include <map>

#include "made_up_film.hpp"

namespace {

using shots::Kind;
using shots::Segment;

struct Count {
  int real = 0, found = 0, ends_within_3 = 0, false_alarms = 0;
};

struct Score {
  std::map<Kind, Count> kinds;
  int64_t frames = 0;
  int shots = 0, flashes = 0, whip_pans = 0;
  int broken_segments = 0, flashes_cut = 0, whip_pans_divided = 0, bad_representatives = 0;
};

struct Run {
  made_up::Edit edit;
  std::vector<Segment> segments;
  int64_t frames = 0;
};

Run divide(unsigned seed, int bar) {
  Run run;
  shots::Finder finder(shots::settings_for(made_up::width, made_up::height, 24));
  auto keep = [&](const std::vector<Segment> &more) { run.segments.insert(run.segments.end(), more.begin(), more.end()); };
  auto view = [&](const std::vector<uint8_t> &frame) {
    keep(finder.push(frame.data(), frame.size(), 3 * made_up::width));
    run.frames++;
  };
  run.edit = made_up::Film(seed, bar, view).play(150);
  keep(finder.finish());
  return run;
}

template <typename Span>
bool touches(const Segment &a, const Span &b) {
  return a.start <= b.end && b.start <= a.end;
}

template <typename Spans>
bool any_touches(const Spans &spans, const Segment &segment) {
  return std::any_of(spans.begin(), spans.end(), [&](auto &span) { return touches(segment, span); });
}

template <typename Spans>
bool any_holds(const Spans &spans, int64_t frame) {
  return std::any_of(spans.begin(), spans.end(), [&](auto &span) { return span.start <= frame && frame < span.end; });
}

// A transition is found if exactly one segment of its kind, and no other transition, touches it.
void score_real_transitions(Score &score, const Run &run) {
  for (const Segment &real : run.edit.transitions) {
    std::vector<Segment> near;
    for (const Segment &segment : run.segments) {
      if (segment.kind != Kind::shot && touches(segment, real)) near.push_back(segment);
    }
    Count &count = score.kinds[real.kind];
    count.real++;
    if (near.size() != 1 || near[0].kind != real.kind) continue;
    count.found++;
    count.ends_within_3 += std::abs(near[0].start - real.start) <= 3 && std::abs(near[0].end - real.end) <= 3;
  }
}

void score_segments(Score &score, const Run &run) {
  int64_t next = 0;
  for (const Segment &segment : run.segments) {
    score.broken_segments += segment.start != next;
    next = segment.end;
    if (segment.kind == Kind::shot) {
      int64_t chosen = segment.representative.value();
      score.shots++;
      score.broken_segments += chosen < segment.start || chosen >= segment.end;
      score.bad_representatives += any_holds(run.edit.transitions, chosen) || any_holds(run.edit.flashes, chosen);
    } else if (!any_touches(run.edit.transitions, segment)) {
      score.kinds[segment.kind].false_alarms++;
      score.flashes_cut += segment.kind == Kind::cut && any_touches(run.edit.flashes, segment);
      score.whip_pans_divided += any_touches(run.edit.whip_pans, segment);
    }
  }
  score.broken_segments += next != run.frames;
  score.frames += run.frames;
  score.flashes += run.edit.flashes.size();
  score.whip_pans += run.edit.whip_pans.size();
}

bool has_failed = false;

// Prints a count, and fails the test unless it's from `low` to `high` percent of the whole.
void expect_share(const std::string &what, int count, int whole, int low, int high) {
  bool is_good = whole > 0 && 100 * count >= low * whole && 100 * count <= high * whole;
  std::cout << (is_good ? "" : "FAILED: ") << what << ": " << count << " of " << whole << '\n';
  has_failed |= !is_good;
}

}  // namespace

int main() {
  // The limits below leave a little room, as another compiler may render other pixels.
  // The last film is letterboxed.
  std::vector<std::future<Run>> runs;
  for (unsigned seed : {101, 102, 103, 104}) runs.push_back(std::async(std::launch::async, divide, seed, seed == 104 ? 12 : 0));

  Score score;
  for (auto &pending : runs) {
    Run run = pending.get();
    score_real_transitions(score, run);
    score_segments(score, run);
  }

  std::cout << score.frames << " frames\n";
  for (auto [kind, count] : score.kinds) {
    std::string plural = name(kind) + std::string("s");
    bool is_dissolve = kind == Kind::dissolve;
    expect_share(plural + " found", count.found, count.real, is_dissolve ? 85 : 97, 100);
    expect_share(plural + " with both ends within 3 frames", count.ends_within_3, count.found, is_dissolve ? 75 : 90, 100);
    expect_share("false " + plural + ", against real ones", count.false_alarms, count.real, 0, is_dissolve ? 5 : 1);
  }
  expect_share("flashes that made a cut", score.flashes_cut, score.flashes, 0, 0);
  expect_share("whip pans that made a transition", score.whip_pans_divided, score.whip_pans, 0, 4);
  expect_share("representatives in a real transition or flash", score.bad_representatives, score.shots, 0, 1);
  expect_share("gaps, overlaps and stray representatives", score.broken_segments, score.shots, 0, 0);
  return has_failed;
}
