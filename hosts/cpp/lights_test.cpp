// Draws moving scenes at 160 by 90 whose light changes, and real transitions that look much like
// them, and counts how many are divided rightly.
#include <future>
#include <iostream>
#include <string>

#include "made_up_film.hpp"

namespace {

using namespace made_up;
using shots::Kind;
using shots::Segment;

// Renders a take's frame at a time.
using Camera = std::function<Image(int)>;

// One short film, which is divided as it's shown.
class Scene {
 public:
  Dice dice;
  bool is_gray = false;
  int side_bar = 0;
  float softness = 0;  // The share of daylight's contrast that its takes lack.

  explicit Scene(unsigned seed) : dice{std::mt19937(seed)}, grain_(dice.real(0, 4)) {}

  // Any of the made-up film's takes, with whatever movement it has.
  Camera any_take() {
    return [take = Take(dice, daylight())](int t) { return take.frame(t); };
  }

  // A figure a third of the frame wide walks back and forth across the middle half of the frame, at
  // 2 pixels a frame, while the backdrop pans at `pan`.
  Camera walk(int pan = 0) {
    Backdrop backdrop(dice, daylight()), costume(dice, daylight());
    int start = dice.whole(0, width);
    return [=](int t) {
      Image image(width * height);
      int middle = width / 4 + std::abs((start + 2 * t) % width - width / 2);
      for (int i = 0; i < width * height; i++) {
        int x = i % width, y = i / width;
        bool is_figure = std::abs(x - middle) <= width / 6 && y >= 10 && y < height - 5;
        image[i] = is_figure ? costume.at(2 * (x - middle), 2 * y) : backdrop.at(x + pan * t, y);
      }
      return image;
    };
  }

  Camera track() { return walk(1); }

  // Shows the frames between two strengths of light, in even steps.
  void light(const Camera &camera, int count, float from, float to) {
    for (int k = 1; k <= count; k++) show(lit(camera(size_), from + (to - from) * k / (count + 1)));
  }

  void hold(const Camera &camera, int count, float strength) { light(camera, count, strength, strength); }

  // With no frames, it's a cut.
  void dissolve(const Camera &from, float from_strength, const Camera &to, float to_strength, int count) {
    for (int k = 1; k <= count; k++) {
      Image image = lit(from(size_), from_strength), next = lit(to(size_), to_strength);
      for (size_t i = 0; i < image.size(); i++) image[i] = mix(image[i], next[i], k / (count + 1.f));
      show(image);
    }
    expect(count > 0 ? Kind::dissolve : Kind::cut, count);
  }

  // Notes a real transition, which is the last `count` frames that were shown.
  void expect(Kind kind, int count) { expected_.push_back({kind, size_ - count, size_, std::nullopt}); }

  // Whether just the real transitions were found, with each end at most `slack` frames out.
  bool is_divided_rightly(int slack) {
    keep(finder_.finish());
    auto is_near = [&](const Segment &a, const Segment &b) {
      return a.kind == b.kind && std::abs(a.start - b.start) <= slack && std::abs(a.end - b.end) <= slack;
    };
    return std::equal(found_.begin(), found_.end(), expected_.begin(), expected_.end(), is_near);
  }

 private:
  Lighting daylight() {
    Lighting lighting(dice);
    for (float &channel : lighting.tint) channel = dice.real(90, 170);
    lighting.contrast = dice.real(0.5f, 0.9f) * (1 - softness);
    return lighting;
  }

  static Image lit(Image image, float strength) {
    for (Color &color : image) {
      for (float &channel : color) channel = std::clamp(channel, 0.f, 255.f) * strength;
    }
    return image;
  }

  void show(const Image &image) {
    std::vector<uint8_t> bytes(3 * image.size());
    for (int i = 0; i < width * height; i++) {
      if (i % width < side_bar || i % width >= width - side_bar) continue;
      float grain = dice.real(-grain_, grain_);
      for (int c = 0; c < 3; c++) bytes[3 * i + c] = std::clamp(image[i][is_gray ? 1 : c] + grain, 0.f, 255.f);
    }
    keep(finder_.push(bytes.data(), bytes.size(), 3 * width));
    size_++;
  }

  void keep(const std::vector<Segment> &segments) {
    for (const Segment &segment : segments) {
      if (segment.kind != Kind::shot) found_.push_back(segment);
    }
  }

  float grain_;
  shots::Finder finder_{shots::settings_for(width, height, 24)};
  int size_ = 0;
  std::vector<Segment> found_, expected_;
};

constexpr float third = 1 / 3.f;

void change_light(Scene &scene, const Camera &camera, int count, float from, float to) {
  scene.hold(camera, 48, from);
  scene.light(camera, count, from, to);
  scene.hold(camera, 48, to);
}

void sag(Scene &scene) {
  Camera camera = scene.track();
  scene.hold(camera, 48, 1);
  scene.light(camera, 12, 1, third);
  scene.hold(camera, 12, third);
  scene.light(camera, 12, third, 1);
  scene.hold(camera, 48, 1);
}

void dim_and_cut(Scene &scene) {
  Camera camera = scene.track();
  scene.hold(camera, 48, 1);
  scene.light(camera, 24, 1, third);
  scene.expect(Kind::cut, 0);
  scene.hold(scene.track(), 48, 1);
}

void fade_out(Scene &scene) {
  Camera camera = scene.track();
  scene.hold(camera, 48, 1);
  scene.light(camera, 24, 1, 0);
  scene.expect(Kind::fade, 24);
}

void dissolve_walks(Scene &scene, int count, float from, float to) {
  Camera first = scene.walk(), second = scene.walk();
  scene.hold(first, 48, from);
  scene.dissolve(first, from, second, to, count);
  scene.hold(second, 48, to);
}

void soften(Scene &scene) { scene.softness = scene.dice.real(0, 0.9f); }

// Full light and a dimmer one, in either order.
std::pair<float, float> draw_strengths(Scene &scene, float least) {
  float dim = scene.dice.real(least, 0.6f);
  return scene.dice.chance(0.5f) ? std::pair(1.f, dim) : std::pair(dim, 1.f);
}

void any_light(Scene &scene, int shortest, int longest) {
  auto [from, to] = draw_strengths(scene, 0.25f);
  Camera camera = scene.dice.chance(0.5f) ? scene.any_take() : scene.walk(scene.dice.whole(-2, 2));
  change_light(scene, camera, scene.dice.whole(shortest, longest), from, to);
}

// Bars are the same in both scenes, and so are the colors of a black-and-white film.
void any_dark_transition(Scene &scene, int shortest, int longest) {
  scene.is_gray = scene.dice.chance(0.3f);
  scene.side_bar = scene.dice.chance(0.3f) ? 20 : 0;
  auto [from, to] = draw_strengths(scene, 0.15f);
  dissolve_walks(scene, scene.dice.whole(shortest, longest), from, to);
}

void dissolve_and_dim(Scene &scene) {
  Camera first = scene.walk(), second = scene.walk();
  scene.hold(first, 24, 1);
  scene.dissolve(first, 1, second, 0.7f, 24);
  scene.light(second, 12, 0.7f, 0.3f);
  scene.hold(second, 24, 0.3f);
}

// A flash whites out a quarter of a second, and the two cameras may be the same.
void flash_between(Scene &scene, const Camera &first, const Camera &second, bool is_cut) {
  scene.hold(first, 16, 1);
  if (is_cut) scene.expect(Kind::cut, 0);
  scene.hold([](int) { return Image(width * height, {255, 255, 255}); }, 6, 1);
  if (is_cut) scene.expect(Kind::cut, 0);
  scene.hold(second, 16, 1);
}

void flash_over(Scene &scene, const Camera &camera) { flash_between(scene, camera, camera, false); }

Camera any_pan(Scene &scene) { return scene.walk(scene.dice.whole(-20, 20)); }

void cut_on_flash(Scene &scene) {
  Camera first = any_pan(scene), second = any_pan(scene);
  flash_between(scene, first, second, true);
}

struct Case {
  std::string name;
  std::function<void(Scene &)> play;
  int least_percent;
  int slack = 0;
};

// A few scenes move too much to be judged, and another compiler may render other pixels.
const Case cases[] = {
    {"lights come up on a walk", [](Scene &s) { change_light(s, s.walk(), 24, third, 1); }, 100},
    {"a track dims to half", [](Scene &s) { change_light(s, s.track(), 24, 1, 0.5f); }, 100},
    {"a track slowly dims to a quarter", [](Scene &s) { change_light(s, s.track(), 48, 1, 0.25f); }, 95},
    {"a track's lights sag and recover", sag, 100},
    {"a track dims and is cut", dim_and_cut, 100},
    {"a track fades out", fade_out, 90, 1},
    {"a walk dissolves into a dark one", [](Scene &s) { dissolve_walks(s, 24, 1, third); }, 85, 3},
    {"any gradual light on any movement", [](Scene &s) { any_light(s, 4, 64); }, 93},
    {"any dissolve into or out of a dark shot", [](Scene &s) { any_dark_transition(s, 4, 48); }, 90, 6},
    {"a dissolve runs into a dimming light", dissolve_and_dim, 80, 15},
    {"any sudden light on any movement", [](Scene &s) { soften(s), any_light(s, 0, 0); }, 100},
    {"any cut into or out of a dark shot", [](Scene &s) { soften(s), any_dark_transition(s, 0, 0); }, 100},
    {"the longest flash over a pan of any speed", [](Scene &s) { flash_over(s, any_pan(s)); }, 100},
    {"the longest flash over any movement", [](Scene &s) { flash_over(s, s.any_take()); }, 100},
    {"a cut on a flash between any two pans", cut_on_flash, 90},
};

constexpr int scenes = 30;

int count_right(const Case &drawn) {
  int right = 0;
  for (int seed = 0; seed < scenes; seed++) {
    Scene scene(1000 * (&drawn - cases) + seed);
    drawn.play(scene);
    right += scene.is_divided_rightly(drawn.slack);
  }
  return right;
}

}  // namespace

int main() {
  std::vector<std::future<int>> counts;
  for (const Case &drawn : cases) counts.push_back(std::async(std::launch::async, count_right, std::cref(drawn)));

  bool has_failed = false;
  for (size_t i = 0; i < counts.size(); i++) {
    int right = counts[i].get();
    bool is_good = 100 * right >= cases[i].least_percent * scenes;
    std::cout << (is_good ? "" : "FAILED: ") << cases[i].name << ": " << right << " of " << scenes << " right\n";
    has_failed |= !is_good;
  }
  return has_failed;
}
