// What several groups of hard cases draw with.
#pragma once

#include "../lettering.hpp"

namespace hard_cases {

using namespace made_up;
using Lines = std::vector<std::string>;

inline const Camera black = plain(0), white = plain(255);

inline Camera still_or_walk(Scene &scene) { return scene.dice.chance(0.7f) ? scene.still() : scene.walk(); }

inline float any_flat_level(Scene &scene) { return std::array{0, 16, 16, 235, 255}[scene.dice.whole(0, 4)]; }

inline Lines any_lines(Scene &scene, int count) {
  Lines lines;
  while (count-- > 0) lines.push_back(any_line(scene.dice));
  return lines;
}

inline Camera white_on_black(Scene &scene, int lines) {
  return fixed(Pen().written(black(0), any_lines(scene, lines)));
}

inline void cut_to(Scene &scene, const Camera &camera, int count) {
  scene.expect(Kind::cut, 0);
  scene.hold(camera, count);
}

// A fade with some whole frames of each shot beside it.
inline void fade_between(Scene &scene, const Camera &first, const Camera &second, int whole, const Fade &fade,
                         const Overlay &overlay = no_overlay) {
  scene.hold(overlaid(first, overlay), whole);
  scene.fade(first, second, fade, overlay);
  scene.hold(overlaid(second, overlay), whole);
}

// The flash is white or black, or is a strong light on the scene that dies away.
inline void any_flash(Scene &scene, const Camera &camera) {
  int look = scene.dice.whole(0, 3), length = scene.dice.whole(1, 6);
  if (look < 3) return scene.hold(look < 2 ? white : black, length);
  for (int k = 0; k < length; k++) scene.hold(camera, 1, 1 + 4 * std::pow(0.75f, k));
}

}  // namespace hard_cases
