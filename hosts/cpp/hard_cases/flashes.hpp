// Flashes after which the picture has changed.
#pragma once

#include "common.hpp"

namespace hard_cases {

// Flashes over crowds

// Figures that are a third of the frame wide keep crossing a panning scene, half of them each way.
inline Camera crowd(Scene &scene, float pan, int count, float least_speed, float most_speed) {
  struct Figure {
    Scenery costume;
    float start, speed;
  };
  std::vector<Figure> figures;
  for (int k = 0; k < count; k++) {
    float way = k % 2 ? 1 : -1;
    figures.push_back({scene.scenery(), scene.dice.real(0, 1000), way * scene.dice.real(least_speed, most_speed)});
  }
  return [figures, pan, backdrop = scene.scenery()](int t) {
    constexpr int figure_width = width / 3, lap = width + figure_width;
    Image image = view(backdrop, pan * t, 0);
    for (const Figure &figure : figures) {
      int left = (int(figure.start + figure.speed * t) % lap + lap) % lap - figure_width;
      for (int y = 10; y < height - 5; y++) {
        for (int x = std::max(left, 0); x < std::min(left + figure_width, width); x++) {
          image[y * width + x] = figure.costume(x - left, y);
        }
      }
    }
    return image;
  };
}

inline void flash_over_crowd(Scene &scene) {
  scene.grain = 0;
  Camera camera = crowd(scene, 8, 4, 8, 12);
  scene.hold(camera, 48), scene.hold(white, 6), scene.hold(camera, 48);
}

inline Camera any_crowd(Scene &scene) {
  float pan = scene.dice.real(-12, 12), speed = scene.dice.real(6, 12);
  return crowd(scene, pan, scene.dice.whole(3, 6), speed, speed + 4);
}

inline void any_flashes_over_crowd(Scene &scene) {
  Camera camera = any_crowd(scene);
  scene.hold(camera, 16), any_flash(scene, camera);
  scene.hold(camera, scene.dice.whole(4, 12)), any_flash(scene, camera);
  scene.hold(camera, 16);
}

inline void cut_on_flash(Scene &scene, const Camera &first, const Camera &second) {
  cut_to(scene, first, 16), cut_to(scene, white, scene.dice.whole(1, 6)), cut_to(scene, second, 16);
}

inline void crowd_and_still(Scene &scene) {
  Camera busy = any_crowd(scene), quiet = scene.still();
  if (scene.dice.chance(0.5f)) std::swap(busy, quiet);
  cut_on_flash(scene, busy, quiet);
}

inline void crowds_by_day_and_night(Scene &scene) {
  Camera day = any_crowd(scene), night = any_crowd(scene);
  cut_on_flash(scene, day, [&](int t) { return lit(night(t), 0.25f); });
}

// Flashes in dissolves

// The dissolve starts at frame `start`, and `flash` is drawn over the frames from `from` up to `to`.
inline void flash_in_dissolve(Scene &scene, const Camera &first, const Camera &second, int start, int length,
                              int from, int to, const Overlay &flash) {
  Camera camera = [&](int t) {
    float share = std::clamp((t - start + 1.f) / (length + 1), 0.f, 1.f);
    Image image = mix(clipped(first(t)), clipped(second(t)), share);
    return from <= t && t < to ? flash(image) : image;
  };
  scene.hold(camera, start + length);
  scene.expect(Kind::dissolve, length);
  scene.hold(camera, start);
}

inline void white_in_dissolve(Scene &scene) {
  scene.grain = 0;
  Camera first = scene.still(), second = scene.still();
  flash_in_dissolve(scene, first, second, 48, 12, 52, 56, [](Image) { return white(0); });
}

// The flash may hide either end of the dissolve, but leaves two or more of its frames.
inline void any_flash_in_dissolve(Scene &scene, const Camera &first, const Camera &second) {
  Dice &dice = scene.dice;
  int length = dice.chance(0.5f) ? dice.whole(6, 12) : dice.whole(13, 36), look = dice.whole(0, 3);
  int count = dice.whole(1, std::min(length - 2, 6)), from = 20 + dice.whole(1 - count, length - 1);
  flash_in_dissolve(scene, first, second, 20, length, from, from + count,
                    [&](Image image) { return look < 2 ? white(0) : look == 2 ? black(0) : lit(image, 3); });
}

inline void flash_between_stills(Scene &scene) {
  Camera first = scene.still(), second = scene.still();
  any_flash_in_dissolve(scene, first, second);
}

inline void flash_between_walks(Scene &scene) {
  Camera first = scene.walk(scene.dice.whole(-1, 1)), second = scene.walk(scene.dice.whole(-1, 1));
  any_flash_in_dissolve(scene, first, second);
}

// The picture changes steadily on the way into the flash, as it would in a dissolve.
inline void dimming_cut_on_flash(Scene &scene) {
  Camera first = still_or_walk(scene), second = still_or_walk(scene);
  scene.hold(first, 16), scene.light(first, scene.dice.whole(4, 16), 1, 0.6f);
  cut_to(scene, white, scene.dice.whole(1, 6));
  cut_to(scene, [&, dim = scene.dice.real(0.3f, 0.7f)](int t) { return lit(second(t), dim); }, 16);
}

// Flashes in quick succession

// From frame 96, six frames are white and one is left, ten times over.
inline void ten_flashes(Scene &scene, const Camera &camera, int frames) {
  scene.grain = 0;
  scene.hold([&](int t) { return 96 <= t && t < 166 && (t - 96) % 7 < 6 ? white(t) : camera(t); }, frames);
}

inline void ten_flashes_and_cut(Scene &scene) {
  ten_flashes(scene, scene.walk(), 190);
  cut_to(scene, scene.still(), 96);
}

inline void two_flashes(Scene &scene, const Camera &camera) {
  scene.grain = 0;
  scene.hold(camera, 96), scene.hold(white, 6), scene.hold(camera, 2), scene.hold(white, 6), scene.hold(camera, 98);
}

// Up to 12 flashes of any kind and length, with one to three frames of the scene between them.
inline void any_volley(Scene &scene, const Camera &camera) {
  Dice &dice = scene.dice;
  bool is_longest = dice.chance(0.5f);
  int most_between = dice.whole(1, 3);
  for (int count = dice.whole(2, 12); count > 0; count--) {
    is_longest ? scene.hold(white, 6) : any_flash(scene, camera);
    if (count > 1) scene.hold(camera, dice.whole(1, most_between));
  }
}

inline void volley_over(Scene &scene, const Camera &camera) {
  scene.hold(camera, 16), any_volley(scene, camera), scene.hold(camera, 16);
}

// The cut has a frame or more of each shot beside it.
inline void cut_in_volley(Scene &scene) {
  Dice &dice = scene.dice;
  Camera first = scene.walk(dice.whole(-1, 1)), second = scene.walk(dice.whole(-1, 1));
  scene.hold(first, 16), any_volley(scene, first), scene.hold(first, dice.whole(1, 3));
  cut_to(scene, second, dice.whole(1, 3)), any_volley(scene, second), scene.hold(second, 16);
}

inline void cut_on_flash_in_volley(Scene &scene) {
  Dice &dice = scene.dice;
  Camera first = scene.walk(dice.whole(-1, 1)), second = scene.walk(dice.whole(-1, 1));
  scene.hold(first, 16), any_volley(scene, first), scene.hold(first, dice.whole(1, 3));
  cut_to(scene, white, dice.whole(1, 6));
  cut_to(scene, second, dice.whole(1, 3)), any_volley(scene, second), scene.hold(second, 16);
}

inline const std::vector<Case> flashes = {
    {26, "crowds: the longest flash", flash_over_crowd, 100},
    {27, "crowds: any two flashes over any", any_flashes_over_crowd, 100},
    {28, "crowds: a cut on a flash, to or from a still scene", crowd_and_still, 85},
    {29, "crowds: a cut on a flash, to one in other colors", crowds_by_day_and_night, 85},

    {30, "dissolves: four white frames in the middle", white_in_dissolve, 100},
    {31, "dissolves: any flash, between stills", flash_between_stills, 100},
    {32, "dissolves: any flash, between walks", flash_between_walks, 60, 3},
    {33, "dissolves: a cut on a flash as the light dims isn't one", dimming_cut_on_flash, 90},

    {57, "volleys: ten flashes over a walk", [](Scene &s) { ten_flashes(s, s.walk(), 262); }, 100},
    {58, "volleys: ten flashes over a walk and a pan", [](Scene &s) { ten_flashes(s, s.track(), 262); }, 100},
    {59, "volleys: ten flashes, and later a cut", ten_flashes_and_cut, 100},
    {60, "volleys: two flashes over a walk", [](Scene &s) { two_flashes(s, s.walk()); }, 100},
    {61, "volleys: any over a walk and any slow pan",
     [](Scene &s) { volley_over(s, s.walk(s.dice.whole(-3, 3))); }, 100},
    {62, "volleys: any over a walk and any quick pan",
     [](Scene &s) { volley_over(s, s.walk(s.dice.whole(-12, 12))); }, 90},
    {63, "volleys: any over any movement", [](Scene &s) { volley_over(s, s.any_take()); }, 90},
    {64, "volleys: a cut in the middle of one", cut_in_volley, 90},
    {65, "volleys: a cut on a flash in the middle of one", cut_on_flash_in_volley, 85},
    {76, "volleys: two flashes as the actor turns back", [](Scene &s) { two_flashes(s, Scene(5).walk()); }, 100},
};

}  // namespace hard_cases
