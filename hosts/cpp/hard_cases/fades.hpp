// Fades, and the plain shots and changes of light that look like them.
#pragma once

#include "common.hpp"

namespace hard_cases {

// Grainy fades

inline void grainy_fade(Scene &scene) {
  scene.grain = 8;
  Camera first = scene.still(), second = scene.still();
  fade_between(scene, first, second, 36, {falling(24), 12, rising(24), 16});
}

// It may have only one of its two ramps.
inline void any_grainy_fade(Scene &scene, int least_pause, int most_pause) {
  Dice &dice = scene.dice;
  scene.grain = dice.real(4, 16);
  scene.side_bar = dice.chance(0.2f) ? 20 : 0;
  Camera first = still_or_walk(scene), second = still_or_walk(scene);
  float level = any_flat_level(scene);
  int out = dice.chance(0.15f) ? 0 : dice.whole(4, 36), in = out > 0 && dice.chance(0.15f) ? 0 : dice.whole(4, 36);
  fade_between(scene, first, second, 36, {falling(out), dice.whole(least_pause, most_pause), rising(in), level});
}

inline void grainy_plain_shot(Scene &scene) {
  scene.grain = scene.dice.real(4, 16);
  cut_to(scene, scene.still(), 16);
  cut_to(scene, plain(any_flat_level(scene)), scene.dice.whole(2, 30));
  cut_to(scene, scene.still(), 16);
}

inline void grainy_dissolve_to_dark(Scene &scene) {
  scene.grain = 8;
  Camera first = scene.still(), second = scene.still();
  float dim = scene.dice.real(0.2f, 0.4f);
  scene.hold(first, 24), scene.dissolve(first, 1, second, dim, scene.dice.whole(8, 24)), scene.hold(second, 24, dim);
}

// Fades next to a long black

inline void fade_out_to_long_black(Scene &scene) {
  scene.grain = 0;
  Camera camera = scene.still();
  scene.hold(camera, 96), scene.fade(camera, black, {between(1, 0, 24), 96, {}});
}

inline void fade_in_from_long_black(Scene &scene) {
  scene.grain = 0;
  Camera camera = scene.still();
  scene.fade(black, camera, {{}, 96, between(0, 1, 24)}), scene.hold(camera, 96);
}

inline void fades_around_black(Scene &scene, int pause) {
  scene.grain = 0;
  Camera first = scene.still(), second = scene.still();
  fade_between(scene, first, second, 96, {between(1, 0, 24), pause, between(0, 1, 24)});
}

// A dim or soft picture and a title card are blank for much of a slow fade.
inline Camera anything_to_fade(Scene &scene) {
  Dice &dice = scene.dice;
  if (dice.chance(0.2f)) return white_on_black(scene, 2);
  float strength = dice.chance(0.5f) ? 1 : dice.real(0.4f, 1);
  return [strength, camera = still_or_walk(scene)](int t) { return lit(camera(t), strength); };
}

// The flat color lasts for about three seconds or much longer. On one side of it there may be a cut or an end of the
// film.
inline void any_fade_and_long_pause(Scene &scene) {
  Dice &dice = scene.dice;
  scene.grain = dice.chance(0.3f) ? 0 : dice.real(0, 8);
  Camera first = anything_to_fade(scene), second = anything_to_fade(scene);
  float level = dice.chance(0.8f) ? 16 * dice.whole(0, 1) : 255;
  int out = dice.chance(0.25f) ? 0 : dice.whole(4, 64), in = out > 0 && dice.chance(0.33f) ? 0 : dice.whole(4, 64);
  int pause = dice.chance(0.5f) ? dice.whole(60, 69) : dice.whole(76, 130);
  bool has_cut = dice.chance(0.5f);

  if (out > 0 || has_cut) scene.hold(first, 24);
  scene.fade(first, second, {falling(out), pause, rising(in), level});
  if (in > 0 || has_cut) scene.hold(second, 24);
}

// Fades that are even in light

// A picture's levels on its way up from black, if its light grows in even steps.
inline Ramp even_in_light(int count, float gamma) {
  Ramp ramp = rising(count);
  for (float &share : ramp) share = std::pow(share, 1 / gamma);
  return ramp;
}

// The same, if it jumps to `least` and goes on evenly from there.
inline Ramp rising_from(float least, int count) {
  Ramp ramp;
  for (int k = 0; k < count; k++) ramp.push_back(least + (1 - least) * k / count);
  return ramp;
}

inline void fade_at_gamma(Scene &scene, float gamma, int count) {
  scene.grain = 0;
  Camera first = scene.still(), second = scene.still();
  Ramp ramp = even_in_light(count, gamma);
  fade_between(scene, first, second, 96, {reversed(ramp), 12, ramp});
}

inline void dim_stay_and_cut(Scene &scene) {
  scene.grain = 0;
  Camera camera = scene.still();
  scene.hold(camera, 96), scene.light(camera, 24, 1, 0.3f), scene.hold(camera, 48, 0.3f), cut_to(scene, black, 96);
}

// Each ramp is even in light at some gamma, or goes evenly part of the way and then takes one large step.
inline void any_dimming_to_black(Scene &scene) {
  Dice &dice = scene.dice;
  scene.grain = dice.chance(0.3f) ? 0 : dice.real(0, 4);
  scene.softness = dice.chance(0.7f) ? 0 : dice.real(0, 0.7f);
  Camera first = still_or_walk(scene), second = dice.chance(0.2f) ? first : still_or_walk(scene);
  float level = 16 * dice.whole(0, 1), gamma = dice.real(1, 3), least = dice.chance(0.7f) ? 0 : dice.real(0.1f, 0.6f);
  auto ramp = [&](int count) { return least > 0 ? rising_from(least, count) : even_in_light(count, gamma); };
  int out = dice.chance(0.2f) ? 0 : dice.whole(4, 40), in = out > 0 && dice.chance(0.25f) ? 0 : dice.whole(4, 40);
  int pause = dice.chance(0.8f) ? dice.whole(out > 0 && in > 0 ? 1 : 7, 24) : 90;
  fade_between(scene, first, second, 24, {reversed(ramp(out)), pause, ramp(in), level});
}

// The light stays for as little as three frames, and the same happens backward after the black.
inline void any_light_beside_black(Scene &scene) {
  Dice &dice = scene.dice;
  Camera first = still_or_walk(scene), second = still_or_walk(scene);
  float dim = dice.real(0.25f, 0.7f);
  scene.hold(first, 16), scene.light(first, dice.whole(4, 24), 1, dim), scene.hold(first, dice.whole(3, 12), dim);
  cut_to(scene, black, 12), scene.expect(Kind::cut, 0);
  scene.hold(second, dice.whole(3, 12), dim), scene.light(second, dice.whole(4, 24), dim, 1), scene.hold(second, 16);
}

// A pan or an actor may take the picture toward the dark too.
inline void any_takes_beside_black(Scene &scene) {
  cut_to(scene, scene.any_take(), 30), cut_to(scene, black, 12), cut_to(scene, scene.any_take(), 30);
}

inline void black_flash_as_light_dims(Scene &scene) {
  Camera camera = still_or_walk(scene);
  float dim = scene.dice.real(0.4f, 0.7f), last = dim * scene.dice.real(0.7f, 1);
  scene.hold(camera, 16), scene.light(camera, scene.dice.whole(4, 24), 1, dim);
  scene.hold(black, scene.dice.whole(1, 6));
  scene.light(camera, 8, dim, last), scene.hold(camera, 16, last);
}

inline const std::vector<Case> fades = {
    {15, "grain: a fade out and in", grainy_fade, 100},
    {16, "grain: any fade, with up to 16 levels", [](Scene &s) { any_grainy_fade(s, 1, 24); }, 100, 2},
    {17, "grain: the same with no blank frame", [](Scene &s) { any_grainy_fade(s, 0, 0); }, 100, 2},
    {18, "grain: a plain shot between two cuts", grainy_plain_shot, 100},
    {19, "grain: a dissolve into a dark shot", grainy_dissolve_to_dark, 100, 2},

    {37, "blacks: a fade out to a long one", fade_out_to_long_black, 100},
    {38, "blacks: a fade in from a long one", fade_in_from_long_black, 100},
    {39, "blacks: 72 frames between two fades", [](Scene &s) { fades_around_black(s, 72); }, 100},
    {40, "blacks: 73 frames between two fades", [](Scene &s) { fades_around_black(s, 73); }, 100},
    {41, "blacks: any fade beside any long pause", any_fade_and_long_pause, 80, 3},

    {42, "dimming: a fade at a gamma of 2.2", [](Scene &s) { fade_at_gamma(s, 2.2f, 24); }, 100, 4},
    {43, "dimming: a fade at a gamma of 2.4", [](Scene &s) { fade_at_gamma(s, 2.4f, 24); }, 100, 4},
    {44, "dimming: a fade of 12 steps each way", [](Scene &s) { fade_at_gamma(s, 2.2f, 12); }, 100, 4},
    {45, "dimming: a fade of 48 steps each way", [](Scene &s) { fade_at_gamma(s, 2.4f, 48); }, 100, 4},
    {46, "dimming: a light that stays, and then a cut to black", dim_stay_and_cut, 100},
    {47, "dimming: any that goes right up to black", any_dimming_to_black, 90, 4},
    {48, "dimming: any light that stays beside black", any_light_beside_black, 100},
    {49, "dimming: cuts between black and any movement", any_takes_beside_black, 100},
    {50, "dimming: a black flash in a change of light", black_flash_as_light_dims, 100},
};

}  // namespace hard_cases
