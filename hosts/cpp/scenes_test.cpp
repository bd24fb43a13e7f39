// Draws press scenes and quick dips from grainy stills at 160 by 90, and expects each exact edit.
#include <iostream>
#include <string>

#include "made_up_film.hpp"

namespace {

using namespace made_up;

const Color black = {0, 0, 0}, white = {255, 255, 255};

// One short film, which is divided as it's shown.
class Scene {
 public:
  Dice dice;

  explicit Scene(unsigned seed) : dice{std::mt19937(seed)} {}

  // A picture with the contrast of daylight. All of a scene's pictures have the same colors.
  Image still() {
    Lighting lighting(dice);
    lighting.tint = {130, 115, 100}, lighting.contrast = 0.8f;
    return Take(dice, lighting).frame(0);
  }

  int64_t size() const { return size_; }

  // Shows what's left of an image when it has faded toward a color.
  void show(const Image &image, int count, const Color &color = black, float share_left = 1) {
    std::vector<uint8_t> bytes(3 * image.size());
    for (; count > 0; count--, size_++) {
      for (size_t i = 0; i < image.size(); i++) {
        Color faded = mix(color, image[i], share_left);
        float grain = dice.real(-3, 3);
        for (int c = 0; c < 3; c++) bytes[3 * i + c] = std::clamp(faded[c] + grain, 0.f, 255.f);
      }
      keep(finder_.push(bytes.data(), bytes.size(), 3 * width));
    }
  }

  // Notes a real transition, which ends with the last frame that was shown.
  void expect(shots::Kind kind, int64_t start) { expected_ += describe({kind, start, size_, std::nullopt}); }

  bool is_divided_rightly() {
    keep(finder_.finish());
    if (found_ != expected_) std::cout << "FAILED: found " << found_ << "but expected " << expected_ << '\n';
    return found_ == expected_;
  }

 private:
  static std::string describe(const shots::Segment &segment) {
    return name(segment.kind) + (" " + std::to_string(segment.start)) + "-" + std::to_string(segment.end) + ", ";
  }

  void keep(const std::vector<shots::Segment> &segments) {
    for (const shots::Segment &segment : segments) {
      if (segment.kind != shots::Kind::shot) found_ += describe(segment);
    }
  }

  shots::Finder finder_{shots::settings_for(width, height, 24)};
  int64_t size_ = 0;
  std::string found_, expected_;
};

// Two shots with about three flashes a second, and a cut on one.
bool test_press_scene(unsigned seed) {
  Scene scene(seed);
  const Image flash(width * height, seed % 4 ? white : black);
  auto play_shot = [&](int flashes) {
    Image picture = scene.still();
    for (; flashes > 0; flashes--) {
      scene.show(picture, scene.dice.whole(1, 12));
      scene.show(flash, scene.dice.whole(1, 2));
    }
    scene.show(picture, scene.dice.whole(1, 12));
  };

  play_shot(3);
  scene.expect(shots::Kind::cut, scene.size());
  scene.show(flash, scene.dice.whole(1, 2));
  scene.expect(shots::Kind::cut, scene.size());
  play_shot(8);
  return scene.is_divided_rightly();
}

// A fade out and a fade in, in even steps that leave out the flat frame between them.
bool test_dip(unsigned seed) {
  Scene scene(seed);
  Image first = scene.still(), second = scene.still();
  const Color &color = seed % 4 ? black : white;
  int out = scene.dice.whole(0, 14), in = scene.dice.whole(out ? 0 : 1, 14);

  scene.show(first, 24);
  for (int k = out; k > 0; k--) scene.show(first, 1, color, k / (out + 1.f));
  for (int k = 1; k <= in; k++) scene.show(second, 1, color, k / (in + 1.f));
  scene.expect(shots::Kind::fade, 24);
  scene.show(second, 24);
  return scene.is_divided_rightly();
}

}  // namespace

int main() {
  int wrong = 0;
  for (unsigned seed = 0; seed < 40; seed++) wrong += !test_press_scene(seed) + !test_dip(seed);
  std::cout << "press scenes and dips that were divided wrongly: " << wrong << " of 80\n";
  return wrong > 0;
}
