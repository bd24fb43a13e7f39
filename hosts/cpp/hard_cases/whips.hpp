// Whip pans, and scenes that are streaked by themselves.
#pragma once

#include "common.hpp"

namespace hard_cases {

// A camera that swings over a backdrop in one direction, and may drift before and after.
struct Whip {
  Scenery backdrop;
  float angle, shutter = 0.5f, drift = 0, x = 0, y = 0;

  void rest(Scene &scene, int count) {
    if (drift == 0) return scene.hold(fixed(view(backdrop, x, y)), count);
    for (; count > 0; count--) scene.hold(fixed(view(backdrop, x += drift, y)), 1);
  }

  // Each frame is smeared over the part of its move for which the shutter is open.
  void swing(Scene &scene, const std::vector<float> &moves) {
    for (float move : moves) {
      float across = move * std::cos(angle), down = move * std::sin(angle);
      x += across, y += down;
      Image image = view(backdrop, x, y);
      for (int k = 1, samples = std::min(move * shutter, 40.f); k < samples; k++) {
        Image earlier = view(backdrop, x - across * shutter * k / samples, y - down * shutter * k / samples);
        image = mix(std::move(image), earlier, 1.f / (k + 1));
      }
      scene.hold(fixed(image), 1);
    }
  }
};

inline void plain_whip(Scene &scene, float angle, const std::vector<float> &moves) {
  scene.grain = 0;
  Whip whip{scene.scenery(), angle};
  whip.rest(scene, 48), whip.swing(scene, moves), whip.rest(scene, 48);
}

inline Whip any_whip(Scene &scene) {
  Dice &dice = scene.dice;
  scene.grain = dice.chance(0.3f) ? 8 : dice.real(0, 4);
  Whip whip{scene.scenery(), dice.chance(0.4f) ? dice.whole(0, 3) * tau / 4 : dice.real(0, tau)};
  whip.shutter = dice.chance(0.7f) ? 0.5f : dice.real(0.3f, 1);
  whip.drift = dice.chance(0.7f) ? 0 : dice.real(-2, 2);
  return whip;
}

// Up to 11 moves of up to a frame's width, which may start and stop at once.
inline std::vector<float> any_moves(Dice &dice) {
  std::vector<float> moves(dice.whole(2, 11), dice.real(40, width));
  if (dice.chance(0.3f)) return moves;
  for (size_t k = 0; k < moves.size(); k++) moves[k] *= std::sin(tau / 2 * (k + 0.5f) / moves.size());
  return moves;
}

inline void whip_in_shot(Scene &scene) {
  Whip whip = any_whip(scene);
  whip.rest(scene, 20), whip.swing(scene, any_moves(scene.dice)), whip.rest(scene, 20);
}

// With no frames, the transition is a cut.
inline void whip_near_transition(Scene &scene, int length) {
  Whip whip = any_whip(scene);
  whip.drift = 0;
  whip.rest(scene, 16), whip.swing(scene, any_moves(scene.dice)), whip.rest(scene, scene.dice.whole(3, 10));
  Camera next = scene.still();
  scene.dissolve(fixed(view(whip.backdrop, whip.x, whip.y)), 1, next, 1, length);
  scene.hold(next, 16);
}

// Blinds or a row of trees streak a picture too.
inline Camera streaked_still(Scene &scene) {
  Scenery backdrop = scene.scenery();
  float across = scene.dice.real(0.1f, 1), down = scene.dice.real(0.1f, 1);
  return fixed(painted([&](int x, int y) { return backdrop(across * x, down * y); }));
}

inline void transitions_of_streaks(Scene &scene) {
  Camera first = streaked_still(scene), second = streaked_still(scene), third = streaked_still(scene);
  scene.hold(first, 16), scene.dissolve(first, 1, second, 1, scene.dice.whole(0, 11)), scene.hold(second, 16);
  int in = scene.dice.whole(3, 5), out = scene.dice.whole(3, 5);
  fade_between(scene, second, third, 36, {falling(out), 1, rising(in), any_flat_level(scene)});
}

inline const std::vector<Case> whips = {
    {20, "whips: one that goes down", [](Scene &s) { plain_whip(s, tau / 4, {15, 45, 75, 75, 45, 15}); }, 100},
    {21, "whips: one that goes sideways", [](Scene &s) { plain_whip(s, 0, {30, 100, 150, 150, 100, 30}); }, 100},
    {22, "whips: any, in any direction", whip_in_shot, 100},
    {23, "whips: one just before a cut", [](Scene &s) { whip_near_transition(s, 0); }, 100},
    {24, "whips: one just before a dissolve", [](Scene &s) { whip_near_transition(s, s.dice.whole(4, 24)); }, 100, 2},
    {25, "whips: short transitions between streaked scenes", transitions_of_streaks, 100, 1},
};

}  // namespace hard_cases
