// Landscapes under a plain sky, and the subtitles and bars that look like their land.
#pragma once

#include "common.hpp"

namespace hard_cases {

inline void landscape_between_dissolves(Scene &scene) {
  scene.grain = 0;
  Camera first = scene.still(), second = under_sky(scene.still()), third = scene.still();
  scene.hold(first, 96), scene.dissolve(first, 1, second, 1, 24);
  scene.hold(second, 60), scene.dissolve(second, 1, third, 1, 24), scene.hold(third, 96);
}

inline void fade_between_landscapes(Scene &scene) {
  scene.grain = 0;
  Camera first = under_sky(scene.still()), second = under_sky(scene.still());
  fade_between(scene, first, second, 96, {falling(24), 12, rising(24)});
}

inline void fade_under_lettering(Scene &scene) {
  scene.grain = 0;
  Camera first = scene.still(), second = scene.still();
  Lines lines = any_lines(scene, 2);
  fade_between(scene, first, second, 96, {falling(24), 12, rising(24)}, [&](Image image) {
    return Pen().written(Pen().written(clipped(image), lines, 80, 80), {"TV"}, 145, 7);
  });
}

// The sky may be blue, overcast or dark, and the land may pan.
inline Camera any_landscape(Scene &scene) {
  Dice &dice = scene.dice;
  const Color skies[] = {{110, 160, 230}, {60, 110, 200}, {215, 215, 220}, {245, 170, 90}, {8, 10, 30}, {0, 0, 0}};
  Color sky = skies[dice.whole(0, 5)];
  float pan = dice.chance(0.6f) ? 0 : dice.real(-2, 2);
  return under_sky([pan, land = scene.scenery()](int t) { return view(land, pan * t, 0); }, sky, dice.whole(69, 72));
}

// Lays subtitles of up to the frame's width over a camera's picture, or else bars, or neither.
struct Dressing {
  Lines lines;
  int bar = 0;

  explicit Dressing(Scene &scene) {
    int kind = scene.dice.whole(0, 5);
    if (kind < 2) lines = any_lines(scene, 2);
    for (std::string &line : lines) line = (line + line).substr(0, 26);
    if (kind == 2) bar = scene.dice.whole(2, 6);
    if (kind == 3) scene.side_bar = 20;
  }

  Image operator()(Image image) const { return letterboxed(Pen().written(std::move(image), lines, 80, 80), bar); }
  Camera over(const Camera &camera) const { return overlaid(camera, *this); }
};

// A cut, a dissolve or a fade. The two cameras have already been shown, and go on being shown.
inline void any_transition(Scene &scene, const Dressing &dressing, const Camera &from, const Camera &to, Kind kind) {
  Dice &dice = scene.dice;
  if (kind != Kind::fade) {
    return scene.dissolve(dressing.over(from), 1, dressing.over(to), 1, kind == Kind::cut ? 0 : dice.whole(2, 48));
  }
  float level = dice.chance(0.8f) ? 0 : 255;
  int out = dice.whole(6, 36), pause = dice.whole(1, 16), in = dice.whole(6, 36);
  scene.fade(from, to, {falling(out), pause, rising(in), level}, dressing);
}

inline void any_landscape_between(Scene &scene, Kind before, Kind after) {
  Dressing dressing(scene);
  dressing.bar = 0;  // The land has to reach the frame's bottom edge.
  Camera first = still_or_walk(scene), second = any_landscape(scene), third = still_or_walk(scene);
  scene.hold(dressing.over(first), 20), any_transition(scene, dressing, first, second, before);
  scene.hold(dressing.over(second), scene.dice.whole(16, 70)), any_transition(scene, dressing, second, third, after);
  scene.hold(dressing.over(third), 20);
}

inline void any_landscape_and_transitions(Scene &scene) {
  const Kind kinds[] = {Kind::cut, Kind::dissolve, Kind::fade};
  Kind before = kinds[scene.dice.whole(0, 2)], after = kinds[scene.dice.whole(0, 2)];
  any_landscape_between(scene, before, after);
}

inline void any_dressed_fade(Scene &scene) {
  Dressing dressing(scene);
  scene.grain = dressing.bar > 0 ? 0 : scene.dice.real(0, 12);
  Camera first = scene.still(), second = scene.still();
  scene.hold(dressing.over(first), 20), any_transition(scene, dressing, first, second, Kind::fade);
  scene.hold(dressing.over(second), 20);
}

// Its light changes, it has a flash, and a title in its sky comes, changes and goes.
inline void life_in_landscape(Scene &scene) {
  Dice &dice = scene.dice;
  Camera bare = any_landscape(scene), last = bare;
  Pen pen{bare(0)[0][1] < 165 ? Color{255, 255, 255} : Color{20, 20, 20}};
  float dim = dice.real(0.5f, 1);
  scene.hold(bare, 12, dim), scene.light(bare, dice.whole(0, 24), dim, 1);
  scene.hold(bare, 12), any_flash(scene, bare), scene.hold(bare, 12);
  for (int count : {1, 1, 0}) {
    Camera next = [=, lines = any_lines(scene, count)](int t) { return pen.written(bare(t), lines, 80, 36); };
    scene.melt(last, next, dice.chance(0.5f) ? 0 : dice.whole(4, 24));
    scene.hold(last = next, 16);
  }
}

inline void tilt_to_sky(Scene &scene) {
  float speed = scene.dice.real(0.5f, 4);
  scene.hold([&, land = scene.scenery()](int t) {
    float rows = std::clamp((t - 20) * speed, 0.f, 70.f);
    return under_sky(fixed(view(land, 0, -rows)), {110, 160, 230}, rows)(t);
  }, 30 + 70 / speed);
}

inline void brief_landscape(Scene &scene) {
  Dice &dice = scene.dice;
  scene.grain = dice.chance(0.5f) ? 0 : scene.grain;
  Camera first = scene.still(), second = under_sky(still_or_walk(scene)), third = scene.still();
  scene.hold(first, 16), scene.dissolve(first, 1, second, 1, dice.whole(1, 48));
  scene.hold(second, dice.whole(8, 16)), scene.dissolve(second, 1, third, 1, dice.whole(1, 48)), scene.hold(third, 16);
}

inline const std::vector<Case> landscapes = {
    {51, "landscapes: one between two dissolves", landscape_between_dissolves, 100, 3},
    {52, "landscapes: a fade between two", fade_between_landscapes, 100, 3},
    {53, "landscapes: subtitles and a logo over a fade aren't one", fade_under_lettering, 100, 3},
    {54, "landscapes: any, between any two transitions", any_landscape_and_transitions, 80, 3},
    {55, "landscapes: any subtitles or bars over any fade", any_dressed_fade, 100, 3},
    {56, "landscapes: lights, flashes and titles don't split one", life_in_landscape, 90},
    {74, "landscapes: a tilt up to the sky", tilt_to_sky, 90},
    {75, "landscapes: a brief one between any two dissolves", brief_landscape, 90, 3},
};

}  // namespace hard_cases
