// Shots in which grain or dim light hides which frame is sharp.
#pragma once

#include "common.hpp"

namespace hard_cases {

// The mean of a picture and of its copies up to `pixels` - 1 further across or down.
inline Image blurred(const Scenery &scenery, int pixels, bool is_down = false) {
  Image image = view(scenery, 0, 0);
  for (int k = 1; k < pixels; k++) image = mix(image, view(scenery, k * !is_down, k * is_down), 1.f / (k + 1));
  return image;
}

// The picture blurs within two frames, and dims within six.
inline void blur_and_dim(Scene &scene, const Scenery &scenery, int pixels, bool is_down, float dim, int count) {
  scene.rule_out(scene.size(), scene.size() + count);
  Camera half = fixed(blurred(scenery, (pixels + 1) / 2, is_down)), full = fixed(blurred(scenery, pixels, is_down));
  for (int k = 1; k <= count; k++) scene.hold(k == 1 ? half : full, 1, 1 + (dim - 1) * std::min(k, 6) / 6);
}

inline void dim_ending(Scene &scene) {
  scene.grain = 8;
  Scenery scenery = scene.scenery();
  scene.hold(fixed(view(scenery, 0, 0)), 52);
  blur_and_dim(scene, scenery, 4, false, 0.15f, 44);
}

// The blurred part may be no dimmer, and may have more grain, as it does when a camera raises its gain.
inline void any_blurred_part(Scene &scene) {
  Dice &dice = scene.dice;
  Scenery scenery = scene.scenery();
  Camera sharp = fixed(view(scenery, 0, 0));
  float heavy = dice.real(0, 16), light = dice.chance(0.5f) ? heavy : dice.real(0, heavy);
  scene.grain = light, scene.hold(sharp, 40);
  scene.grain = heavy;
  blur_and_dim(scene, scenery, dice.whole(3, 6), dice.chance(0.5f), dice.chance(0.2f) ? 1 : dice.real(0.15f, 0.6f), 36);
}

// Only one frame is in focus, and the others may be a little brighter.
inline void one_sharp_frame(Scene &scene) {
  scene.grain = scene.dice.real(0, 8);
  Scenery scenery = scene.scenery();
  Camera soft = fixed(blurred(scenery, scene.dice.whole(3, 4), scene.dice.chance(0.5f)));
  scene.hold(soft, 12), scene.hold(fixed(view(scenery, 0, 0)), 1, scene.dice.real(0.95f, 1)), scene.hold(soft, 35);
  scene.rule_out(13, 48);
}

inline const std::vector<Case> representatives = {
    {34, "representatives: a grainy shot that ends dim and blurred", dim_ending, 100},
    {35, "representatives: any blurred part, with any grain", any_blurred_part, 100},
    {36, "representatives: the one sharp frame of a grainy shot", one_sharp_frame, 100},
};

}  // namespace hard_cases
