// Renders a film with a known edit, and with the things that mislead a shot finder: moving actors,
// shaky cameras, zooms, whip pans, flashes, grain, dark and soft scenes, and reverse shots.
#pragma once

#include <algorithm>
#include <array>
#include <cmath>
#include <functional>
#include <random>

#include "shot_finder.hpp"

namespace made_up {

constexpr int width = 160, height = 90;
constexpr float tau = 6.2831853f;

using Color = std::array<float, 3>;
using Image = std::vector<Color>;

inline Color mix(Color a, const Color &b, float share) {
  for (int c = 0; c < 3; c++) a[c] += (b[c] - a[c]) * share;
  return a;
}

// Two images laid over each other, with `share` of the second.
inline Image mix(Image a, const Image &b, float share) {
  for (size_t i = 0; i < a.size(); i++) a[i] = mix(a[i], b[i], share);
  return a;
}

inline Image flat(const Color &color) { return Image(width * height, color); }

// What a camera records of an image, which has no level below 0 or above 255.
inline Image clipped(Image image) {
  for (Color &color : image) {
    for (float &channel : color) channel = std::clamp(channel, 0.f, 255.f);
  }
  return image;
}

// The standard distributions differ between compilers, so these are written out.
struct Dice {
  std::mt19937 engine;
  float real(float low, float high) { return low + (high - low) * (engine() >> 8) / float(1 << 24); }
  int whole(int low, int high) { return low + engine() % (high - low + 1); }
  bool chance(float probability) { return real(0, 1) < probability; }
};

struct Lighting {
  Color tint;
  float contrast;

  explicit Lighting(Dice &dice) {
    float level = dice.chance(0.2f) ? dice.real(20, 45) : dice.real(60, 170);
    for (float &channel : tint) channel = level * dice.real(0.7f, 1.3f);
    contrast = dice.real(0.35f, 0.9f);
  }
};

// Overlapping shaded ellipses of every size, whose statistics are much like a photograph's.
class Backdrop {
 public:
  Backdrop(Dice &dice, const Lighting &lighting) : pixels_(side * side, lighting.tint) {
    fill(dice, lighting, 0.03f + std::pow(dice.real(0, 1), 3));
    if (dice.chance(0.3f)) soften(dice.whole(3, 8));
  }

  // One that's in focus, and is covered to some share with small things.
  Backdrop(Dice &dice, const Lighting &lighting, float clutter) : pixels_(side * side, lighting.tint) {
    fill(dice, lighting, clutter);
  }

  Color at(float x, float y) const {
    int left = std::floor(x), top = std::floor(y);
    return mix(mix(pixels_[index(left, top)], pixels_[index(left + 1, top)], x - left),
               mix(pixels_[index(left, top + 1)], pixels_[index(left + 1, top + 1)], x - left), y - top);
  }

 private:
  static constexpr int side = 512;
  static int index(int x, int y) { return (y & (side - 1)) * side + (x & (side - 1)); }

  void fill(Dice &dice, const Lighting &lighting, float clutter) {
    for (float radius = 90; radius > 1.5f; radius *= 0.6f) {
      float cover = radius > 40 ? 1.2f : radius > 20 ? 0.35f : 0.25f * clutter;
      for (int n = cover * side * side / (2 * radius * radius); n > 0; n--) paint(dice, lighting, radius);
    }
  }

  void paint(Dice &dice, const Lighting &lighting, float radius) {
    int x0 = dice.whole(0, side), y0 = dice.whole(0, side);
    float across = radius * dice.real(0.4f, 1.2f), down = radius * dice.real(0.4f, 1.2f);
    float light = 1 + lighting.contrast * dice.real(-1, 1), shade = dice.real(-0.2f, 0.2f);
    Color color = lighting.tint;
    for (float &channel : color) channel *= light * dice.real(0.85f, 1.15f);
    for (int y = -down; y <= down; y++) {
      int half = across * std::sqrt(std::max(0.f, 1 - y * y / (down * down)));
      for (int x = -half; x <= half; x++) {
        pixels_[index(x0 + x, y0 + y)] = mix(color, {}, shade * (x / across + y / down));
      }
    }
  }

  void soften(int reach) {
    for (int is_down : {0, 1}) {
      Image sharp = pixels_;
      for (int i = 0; i < side * side; i++) {
        for (int k = 1; k < reach; k++) {
          int other = index(i % side + k * !is_down, i / side + k * is_down);
          pixels_[i] = mix(pixels_[i], sharp[other], 1.f / (k + 1));
        }
      }
    }
  }

  Image pixels_;
};

// A smooth, irregular movement to and fro.
struct Sway {
  float reach = 0, rate = 0, phase = 0;

  Sway() = default;
  Sway(Dice &dice, float reach, float speed) : reach(reach), rate(speed / reach), phase(dice.real(0, tau)) {}
  float at(float t) const { return reach * (0.7f * std::sin(rate * t + phase) + 0.3f * std::sin(1.7f * rate * t)); }
};

struct Actor {
  float x, y, across, down;
  Sway sway_x, sway_y, turn;
};

// One run of the camera. Times are in frames, and distances in pixels.
class Take {
 public:
  int whip_start = 0, whip_length = 0;

  Take(Dice &dice, const Lighting &lighting) : backdrop_(dice, lighting), costume_(dice, lighting) {
    is_busy_ = dice.chance(0.2f);
    if (dice.chance(0.4f)) {
      pan_x_ = dice.real(-1, 1) * (is_busy_ ? 14 : 1.2f);
      pan_y_ = dice.real(-1, 1) * (is_busy_ ? 3 : 0.3f);
    }
    if (dice.chance(0.4f)) {
      shake_x_ = Sway(dice, 4, dice.real(0.2f, is_busy_ ? 6 : 1));
      shake_y_ = Sway(dice, 3, dice.real(0.2f, is_busy_ ? 5 : 1));
    }
    if (dice.chance(0.2f)) zoom_ = Sway(dice, 0.3f, is_busy_ ? 0.03f : 0.005f);
    whip_distance_ = dice.real(100, 400) * (dice.chance(0.5f) ? 1 : -1);
    for (int n = dice.whole(0, is_busy_ ? 6 : 3); n > 0; n--) {
      float size = dice.real(8, 35), speed = is_busy_ ? dice.real(3, 12) : dice.real(0.1f, 1.2f);
      actors_.push_back({dice.real(0, width), dice.real(25, height), size, size * dice.real(1, 2),
                         Sway(dice, is_busy_ ? 60 : 15, speed), Sway(dice, 8, speed / 3), Sway(dice, 15, speed / 2)});
    }
  }

  bool is_busy() const { return is_busy_; }

  // The shutter is open for half of each frame, which blurs a quick move.
  Image frame(int t) const {
    int samples = std::min(12.f, 1 + std::abs(camera_x(t + 0.5f) - camera_x(t)) / 1.5f);
    Image image = instant(t);
    for (int k = 1; k < samples; k++) image = mix(std::move(image), instant(t + 0.5f * k / samples), 1.f / (k + 1));
    return image;
  }

 private:
  float whipped(float t) const {
    float done = whip_length ? std::clamp((t - whip_start) / whip_length, 0.f, 1.f) : 0;
    return whip_distance_ * done * done * (3 - 2 * done);
  }

  float camera_x(float t) const { return pan_x_ * t + shake_x_.at(t) + whipped(t); }

  Image instant(float t) const {
    Image image(width * height);
    float center_x = camera_x(t), center_y = pan_y_ * t + shake_y_.at(t), scale = 1 + zoom_.at(t);
    for (int i = 0; i < width * height; i++) {
      image[i] = backdrop_.at(center_x + scale * (i % width - width / 2), center_y + scale * (i / width - height / 2));
    }
    for (const Actor &actor : actors_) {
      float x0 = actor.x + actor.sway_x.at(t) - shake_x_.at(t) - whipped(t);
      float y0 = actor.y + actor.sway_y.at(t) - shake_y_.at(t), turn = actor.turn.at(t);
      for (int i = 0; i < width * height; i++) {
        float x = i % width - x0, y = i / width - y0;
        if (x * x / (actor.across * actor.across) + y * y / (actor.down * actor.down) > 1) continue;
        image[i] = costume_.at(3 * actor.x + x + turn, 3 * actor.y + y);
      }
    }
    return image;
  }

  Backdrop backdrop_, costume_;
  std::vector<Actor> actors_;
  bool is_busy_;
  float pan_x_ = 0, pan_y_ = 0, whip_distance_;
  Sway shake_x_, shake_y_, zoom_;
};

struct Span {
  int64_t start, end;
};

// What's really in a film.
struct Edit {
  std::vector<shots::Segment> transitions;
  std::vector<Span> flashes, whip_pans;
};

class Film {
 public:
  using Viewer = std::function<void(const std::vector<uint8_t> &)>;

  // `bar` is the height of the black bars above and below the picture.
  Film(unsigned seed, int bar, Viewer viewer) : dice_{std::mt19937(seed)}, bar_(bar), viewer_(viewer) {}

  // Shows the viewer each frame in turn.
  Edit play(int shot_count) {
    Lighting lighting(dice_);
    Take take(dice_, lighting);
    int t = 0;
    for (int shot = 1;; shot++) {
      play_shot(take, t);
      if (shot == shot_count) return edit_;

      // Half of the shots keep the last one's colors, as a reverse angle does.
      if (dice_.chance(0.5f)) lighting = Lighting(dice_);
      Take next(dice_, lighting);
      int64_t start = shown_;
      float choice = dice_.real(0, 1);
      auto kind = choice < 0.7f ? shots::Kind::cut : choice < 0.9f ? shots::Kind::dissolve : shots::Kind::fade;
      t = kind == shots::Kind::cut ? 0 : kind == shots::Kind::fade ? fade(take, t, next) : dissolve(take, t, next);
      edit_.transitions.push_back({kind, start, shown_, std::nullopt});
      take = std::move(next);
    }
  }

 private:
  void play_shot(Take &take, int &t) {
    int length = take.is_busy() ? dice_.whole(8, 60) : dice_.whole(20, 120), flash_start = 0, flash_length = 0;
    if (length > 40 && dice_.chance(0.25f)) {
      take.whip_start = t + 10, take.whip_length = dice_.whole(5, 20);
      edit_.whip_pans.push_back({shown_ + 10, shown_ + 10 + take.whip_length});
    } else if (length > 20 && dice_.chance(0.35f)) {
      flash_length = dice_.whole(1, 5), flash_start = dice_.whole(2, length - flash_length - 2);
      edit_.flashes.push_back({shown_ + flash_start, shown_ + flash_start + flash_length});
    }

    float power = dice_.chance(0.3f) ? 20 : dice_.real(0.5f, 4), decay = dice_.real(0.3f, 1);
    for (int k = 0; k < length; k++) {
      Image image = take.frame(t++);
      if (k >= flash_start && k < flash_start + flash_length) light_up(image, power * std::pow(decay, k - flash_start));
      show(image);
    }
  }

  // A flash is brightest in the middle of the picture.
  static void light_up(Image &image, float power) {
    for (int i = 0; i < width * height; i++) {
      float reach = power * (1 - std::abs(i % width - width / 2.f) / width);
      for (float &channel : image[i]) channel += reach * (channel + 25);
    }
  }

  // These two return how many frames of the next take they used.
  int dissolve(const Take &from, int t, const Take &to) {
    int length = dice_.chance(0.2f) ? dice_.whole(1, 7) : dice_.whole(8, 60);
    bool is_eased = dice_.chance(0.2f);
    for (int k = 0; k < length; k++) {
      float share = (k + 1.f) / (length + 1);
      if (is_eased) share = share * share * (3 - 2 * share);
      show(mix(clipped(from.frame(t + k)), clipped(to.frame(k)), share));
    }
    return length;
  }

  int fade(const Take &from, int t, const Take &to) {
    float level = dice_.chance(0.8f) ? 0 : 255;
    int out = dice_.chance(0.15f) ? 0 : dice_.whole(4, 48);
    int in = out > 0 && dice_.chance(0.15f) ? 0 : dice_.whole(4, 48);
    const Image blank = flat({level, level, level});
    auto show_faded = [&](Image image, float share) { show(mix(clipped(std::move(image)), blank, share)); };
    for (int k = 0; k < out; k++) show_faded(from.frame(t + k), (k + 1.f) / (out + 1));
    for (int hold = dice_.whole(1, 20); hold > 0; hold--) show(blank);
    for (int k = 0; k < in; k++) show_faded(to.frame(k), (in - k) / (in + 1.f));
    return in;
  }

  void show(const Image &image) {
    std::vector<uint8_t> bytes(3 * width * height);
    for (int i = bar_ * width; i < (height - bar_) * width; i++) {
      float grain = dice_.real(-3, 3);
      for (int c = 0; c < 3; c++) bytes[3 * i + c] = std::clamp(image[i][c] + grain, 0.f, 255.f);
    }
    viewer_(bytes);
    shown_++;
  }

  Dice dice_;
  int bar_;
  Viewer viewer_;
  Edit edit_;
  int64_t shown_ = 0;
};

}  // namespace made_up
