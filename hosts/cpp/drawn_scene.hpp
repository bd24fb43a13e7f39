// Draws short films at 160 by 90 whose edits are known, and counts how many are divided rightly.
#pragma once

#include <future>
#include <iostream>
#include <string>

#include "made_up_film.hpp"

namespace made_up {

using shots::Kind;
using shots::Segment;

// Renders a take's frame at a time.
using Camera = std::function<Image(int)>;

template <typename Paint>
Image painted(Paint color_at) {
  Image image(width * height);
  for (int i = 0; i < width * height; i++) image[i] = color_at(i % width, i / width);
  return image;
}

// Gives the color at any point of a view that goes on in every direction.
using Scenery = std::function<Color(float, float)>;

inline Image view(const Scenery &scenery, float left, float top) {
  return painted([&](int x, int y) { return scenery(left + x, top + y); });
}

// Three layers of small tiles or of clouds. Unlike a Backdrop it never repeats, and a long smear
// leaves little of it.
inline Scenery mottled(Dice &dice, const Lighting &lighting) {
  uint32_t seed = dice.engine();
  float finest = dice.real(2, 6), growth = dice.real(0.6f, 1.3f);
  bool is_smooth = dice.chance(0.5f);
  auto tile = [=](int x, int y, int layer) {
    uint32_t hash = (x * 0x9e3779b1u) ^ (y * 0x85ebca77u) ^ (seed + layer * 0xc2b2ae3du);
    hash = (hash ^ hash >> 15) * 0x2c1b3c6du, hash = (hash ^ hash >> 13) * 0x297a2d39u, hash ^= hash >> 16;
    auto part = [&](int byte) { return (hash >> 8 * byte & 255) / 255.f - 0.5f; };
    return Color{part(3) + 0.4f * part(0), part(3) + 0.4f * part(1), part(3) + 0.4f * part(2)};
  };
  return [=](float x, float y) {
    Color color = lighting.tint;
    float size = finest, strength = 110 * lighting.contrast;
    for (int layer = 0; layer < 3; layer++, size *= 2.3f, strength *= growth) {
      int left = std::floor(x / size), top = std::floor(y / size);
      float across = x / size - left, down = y / size - top;
      Color shade = tile(left, top, layer);
      if (is_smooth) {
        shade = mix(mix(shade, tile(left + 1, top, layer), across),
                    mix(tile(left, top + 1, layer), tile(left + 1, top + 1, layer), across), down);
      }
      for (int c = 0; c < 3; c++) color[c] += strength * shade[c];
    }
    return color;
  };
}

inline Image scaled(Image image, float strength) {
  for (Color &color : image) {
    for (float &channel : color) channel *= strength;
  }
  return image;
}

inline Image lit(Image image, float strength) { return scaled(clipped(std::move(image)), strength); }

// The same image, with black bars over some rows at its top and its bottom.
inline Image letterboxed(Image image, int rows) {
  std::fill_n(image.begin(), rows * width, Color{});
  std::fill_n(image.rbegin(), rows * width, Color{});
  return image;
}

inline Camera fixed(Image image) {
  return [=](int) { return image; };
}

inline Camera plain(float level) { return fixed(flat({level, level, level})); }

// A camera's picture with a plain sky over its top rows.
inline Camera under_sky(const Camera &camera, Color sky = {110, 160, 230}, int rows = 70) {
  return [=](int t) {
    Image image = clipped(camera(t));
    std::fill_n(image.begin(), rows * width, sky);
    return image;
  };
}

// Draws something over a picture, such as subtitles or bars.
using Overlay = std::function<Image(Image)>;

inline Image no_overlay(Image image) { return image; }

inline Camera overlaid(const Camera &camera, const Overlay &overlay) {
  return [=](int t) { return overlay(camera(t)); };
}

// The share of a picture that's shown in each of some frames.
using Ramp = std::vector<float>;

// Even steps that leave out `from` and `to` themselves.
inline Ramp between(float from, float to, int count) {
  Ramp ramp;
  for (int k = 1; k <= count; k++) ramp.push_back(from + (to - from) * k / (count + 1));
  return ramp;
}

inline Ramp reversed(const Ramp &ramp) { return Ramp(ramp.rbegin(), ramp.rend()); }
inline Ramp rising(int count) { return between(0, 1, count); }

// This rounds a little differently from `between(1, 0, count)`, which would change a case's films.
inline Ramp falling(int count) { return reversed(rising(count)); }

// A fade out, some frames of a flat level, and a fade in. Any of the three may have no frames.
struct Fade {
  Ramp out;
  int pause;
  Ramp in;
  float level = 0;
};

// A pause of up to three seconds belongs to its fade, and a longer one is a shot.
constexpr int longest_pause = 72;

inline shots::Settings usual_settings() { return shots::settings_for(width, height, 24); }

// One short film, which is divided as it's shown.
class Scene {
 public:
  Dice dice;
  bool is_gray = false;
  bool clips_highlights = true;  // Otherwise a level may be over 255 until it has been dimmed and given grain.
  int side_bar = 0;
  float softness = 0;  // The share of daylight's contrast that its takes lack.
  float grain;         // The most levels that a pixel is out by.

  explicit Scene(unsigned seed) : dice{std::mt19937(seed)}, grain(dice.real(0, 4)) {}
  Scene(unsigned seed, float grain, const shots::Settings &settings = usual_settings())
      : dice{std::mt19937(seed)}, grain(grain), finder_(settings) {}

  int size() const { return size_; }

  // A detailed view in daylight.
  Scenery scenery() {
    Lighting lighting = daylight();
    if (dice.chance(0.5f)) return mottled(dice, lighting);
    return [backdrop = Backdrop(dice, lighting, dice.real(0.3f, 1.5f))](float x, float y) { return backdrop.at(x, y); };
  }

  Camera still() { return fixed(view(scenery(), 0, 0)); }

  // Any of the made-up film's takes, with whatever movement it has.
  Camera any_take() {
    return [take = Take(dice, daylight())](int t) { return take.frame(t); };
  }

  // A figure a third of the frame wide walks back and forth across the middle half of the frame, at
  // 2 pixels a frame, while the backdrop pans at `pan`.
  Camera walk(int pan = 0) {
    Backdrop backdrop(dice, daylight()), costume(dice, daylight());
    int start = dice.whole(0, width);
    return [=](int t) {
      Image image(width * height);
      int middle = width / 4 + std::abs((start + 2 * t) % width - width / 2);
      for (int i = 0; i < width * height; i++) {
        int x = i % width, y = i / width;
        bool is_figure = std::abs(x - middle) <= width / 6 && y >= 10 && y < height - 5;
        image[i] = is_figure ? costume.at(2 * (x - middle), 2 * y) : backdrop.at(x + pan * t, y);
      }
      return image;
    };
  }

  Camera track() { return walk(1); }

  // Shows the frames between two strengths of light, in even steps.
  void light(const Camera &camera, int count, float from, float to) {
    for (float strength : between(from, to, count)) show(scaled(shoot(camera), strength));
  }

  void hold(const Camera &camera, int count, float strength = 1) { light(camera, count, strength, strength); }

  // One picture turns into another, and that's no transition.
  void melt(const Camera &from, const Camera &to, int count, float from_strength = 1, float to_strength = 1) {
    for (float share : rising(count)) {
      show(mix(scaled(shoot(from), from_strength), scaled(shoot(to), to_strength), share));
    }
  }

  // With no frames, it's a cut.
  void dissolve(const Camera &from, float from_strength, const Camera &to, float to_strength, int count) {
    melt(from, to, count, from_strength, to_strength);
    expect(Kind::dissolve, count);
  }

  // The overlay doesn't fade.
  void fade(const Camera &from, const Camera &to, const Fade &fade, const Overlay &overlay = no_overlay) {
    const Image blank = flat({fade.level, fade.level, fade.level});
    auto show_faded = [&](const Image &image, float share) { show(overlay(mix(blank, image, share))); };
    bool is_pause_a_shot = fade.pause > longest_pause;

    for (float share : fade.out) show_faded(shoot(from), share);
    if (is_pause_a_shot) expect(Kind::fade, fade.out.size());
    for (int k = 0; k < fade.pause; k++) show_faded(blank, 0);
    for (float share : fade.in) show_faded(shoot(to), share);
    expect(Kind::fade, is_pause_a_shot ? fade.in.size() : fade.out.size() + fade.pause + fade.in.size());
  }

  // Notes a real transition, which is the last `count` frames that were shown. With no frames it's a cut,
  // unless it's at an end of the film.
  void expect(Kind kind, int count) {
    if (size_ > 0) expected_.push_back({count > 0 ? kind : Kind::cut, size_ - count, size_, std::nullopt});
  }

  // Notes that no frame from `start` up to `end` may represent a shot.
  void rule_out(int start, int end) { unfit_ = {start, end}; }

  // Ends the film, and returns all of its segments.
  const std::vector<Segment> &finish() {
    keep(finder_.finish());
    return segments_;
  }

  // Ends the film. Returns whether just the real transitions were found, with each end at most `slack` frames out.
  bool is_divided_rightly(int slack) {
    finish();
    if (!expected_.empty() && expected_.back().start == size_) expected_.pop_back();

    auto is_near = [&](const Segment &a, const Segment &b) {
      return a.kind == b.kind && std::abs(a.start - b.start) <= slack && std::abs(a.end - b.end) <= slack;
    };
    return !unfit_choice_ && std::equal(found_.begin(), found_.end(), expected_.begin(), expected_.end(), is_near);
  }

  std::string report() const {
    std::string choice = unfit_choice_ ? " and chose frame " + std::to_string(*unfit_choice_) : "";
    return "found" + list(found_) + " but expected" + list(expected_) + choice;
  }

 private:
  static std::string list(const std::vector<Segment> &segments) {
    std::string text = segments.empty() ? " none," : "";
    for (const Segment &s : segments) {
      text += " " + (name(s.kind) + (" " + std::to_string(s.start))) + "-" + std::to_string(s.end) + ",";
    }
    return text;
  }

  Lighting daylight() {
    Lighting lighting(dice);
    for (float &channel : lighting.tint) channel = dice.real(90, 170);
    lighting.contrast = dice.real(0.5f, 0.9f) * (1 - softness);
    return lighting;
  }

  Image shoot(const Camera &camera) const { return clips_highlights ? clipped(camera(size_)) : camera(size_); }

  void show(const Image &image) {
    std::vector<uint8_t> bytes(3 * image.size());
    for (int i = 0; i < width * height; i++) {
      if (i % width < side_bar || i % width >= width - side_bar) continue;
      float error = dice.real(-grain, grain);
      for (int c = 0; c < 3; c++) bytes[3 * i + c] = std::clamp(image[i][is_gray ? 1 : c] + error, 0.f, 255.f);
    }
    keep(finder_.push(bytes.data(), bytes.size(), 3 * width));
    size_++;
  }

  void keep(const std::vector<Segment> &segments) {
    for (const Segment &segment : segments) {
      segments_.push_back(segment);
      if (segment.kind != Kind::shot) found_.push_back(segment);
      auto chosen = segment.representative;
      if (chosen && unfit_.start <= *chosen && *chosen < unfit_.end) unfit_choice_ = chosen;
    }
  }

  shots::Finder finder_{usual_settings()};
  int size_ = 0;
  std::vector<Segment> segments_;
  std::vector<Segment> found_, expected_;  // These have only transitions.
  Span unfit_{};
  std::optional<int64_t> unfit_choice_;
};

struct Case {
  // Its films have the seeds from 1000 times this on, so another number gives it other films. A new case
  // takes one that's unused, and may go anywhere in its table.
  int series;
  std::string name;
  std::function<void(Scene &)> play;
  int least_percent;
  int slack = 0;
};

inline int count_right(const Case &drawn, int scenes, bool shows_faults) {
  int right = 0, first_seed = 1000 * drawn.series;
  for (int seed = first_seed; seed < first_seed + scenes; seed++) {
    Scene scene(seed);
    drawn.play(scene);
    bool is_right = scene.is_divided_rightly(drawn.slack);
    if (!is_right && shows_faults) {
      std::cout << drawn.name + ", seed " + std::to_string(seed) + ": " + scene.report() + "\n";
    }
    right += is_right;
  }
  return right;
}

// Draws `scenes` films of each case, and returns the exit status. The program's arguments may give
// another count, and then some words that a case's name has to contain, to have its faults listed.
inline int run(const std::vector<Case> &cases, int scenes, int argc, char **argv) {
  if (argc > 1) scenes = std::stoi(argv[1]);
  std::vector<std::future<int>> counts(cases.size());
  for (size_t i = 0; i < cases.size(); i++) {
    if (argc > 2 && cases[i].name.find(argv[2]) == std::string::npos) continue;
    counts[i] = std::async(std::launch::async, count_right, std::cref(cases[i]), scenes, argc > 2);
  }

  bool has_failed = false;
  for (size_t i = 0; i < cases.size(); i++) {
    if (!counts[i].valid()) continue;
    int right = counts[i].get();
    bool is_good = 100 * right >= cases[i].least_percent * scenes;
    std::cout << (is_good ? "" : "FAILED: ") << cases[i].name << ": " << right << " of " << scenes << " right\n";
    has_failed |= !is_good;
  }
  return has_failed;
}

}  // namespace made_up
