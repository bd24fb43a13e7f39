// Draws moving scenes at 160 by 90 whose light changes, and real transitions that look much like
// them, and counts how many are divided rightly.
#include "drawn_scene.hpp"

namespace {

using namespace made_up;

constexpr float third = 1 / 3.f;

void change_light(Scene &scene, const Camera &camera, int count, float from, float to) {
  scene.hold(camera, 48, from);
  scene.light(camera, count, from, to);
  scene.hold(camera, 48, to);
}

void sag(Scene &scene) {
  Camera camera = scene.track();
  scene.hold(camera, 48, 1);
  scene.light(camera, 12, 1, third);
  scene.hold(camera, 12, third);
  scene.light(camera, 12, third, 1);
  scene.hold(camera, 48, 1);
}

void dim_and_cut(Scene &scene) {
  Camera camera = scene.track();
  scene.hold(camera, 48, 1);
  scene.light(camera, 24, 1, third);
  scene.expect(Kind::cut, 0);
  scene.hold(scene.track(), 48, 1);
}

void fade_out(Scene &scene) {
  Camera camera = scene.track();
  scene.hold(camera, 48, 1);
  scene.light(camera, 24, 1, 0);
  scene.expect(Kind::fade, 24);
}

void dissolve_walks(Scene &scene, int count, float from, float to) {
  Camera first = scene.walk(), second = scene.walk();
  scene.hold(first, 48, from);
  scene.dissolve(first, from, second, to, count);
  scene.hold(second, 48, to);
}

void soften(Scene &scene) { scene.softness = scene.dice.real(0, 0.9f); }

// Full light and a dimmer one, in either order.
std::pair<float, float> draw_strengths(Scene &scene, float least) {
  float dim = scene.dice.real(least, 0.6f);
  return scene.dice.chance(0.5f) ? std::pair(1.f, dim) : std::pair(dim, 1.f);
}

void any_light(Scene &scene, int shortest, int longest) {
  auto [from, to] = draw_strengths(scene, 0.25f);
  Camera camera = scene.dice.chance(0.5f) ? scene.any_take() : scene.walk(scene.dice.whole(-2, 2));
  change_light(scene, camera, scene.dice.whole(shortest, longest), from, to);
}

// Bars are the same in both scenes, and so are the colors of a black-and-white film.
void any_dark_transition(Scene &scene, int shortest, int longest) {
  scene.is_gray = scene.dice.chance(0.3f);
  scene.side_bar = scene.dice.chance(0.3f) ? 20 : 0;
  auto [from, to] = draw_strengths(scene, 0.15f);
  dissolve_walks(scene, scene.dice.whole(shortest, longest), from, to);
}

void dissolve_and_dim(Scene &scene) {
  Camera first = scene.walk(), second = scene.walk();
  scene.hold(first, 24, 1);
  scene.dissolve(first, 1, second, 0.7f, 24);
  scene.light(second, 12, 0.7f, 0.3f);
  scene.hold(second, 24, 0.3f);
}

// A flash whites out a quarter of a second, and the two cameras may be the same.
void flash_between(Scene &scene, const Camera &first, const Camera &second, bool is_cut) {
  scene.hold(first, 16, 1);
  if (is_cut) scene.expect(Kind::cut, 0);
  scene.hold(plain(255), 6, 1);
  if (is_cut) scene.expect(Kind::cut, 0);
  scene.hold(second, 16, 1);
}

void flash_over(Scene &scene, const Camera &camera) { flash_between(scene, camera, camera, false); }

Camera any_pan(Scene &scene) { return scene.walk(scene.dice.whole(-20, 20)); }

void cut_on_flash(Scene &scene) {
  Camera first = any_pan(scene), second = any_pan(scene);
  flash_between(scene, first, second, true);
}

// A few scenes move too much to be judged, and another compiler may render other pixels.
const std::vector<Case> cases = {
    {0, "lights come up on a walk", [](Scene &s) { change_light(s, s.walk(), 24, third, 1); }, 100},
    {1, "a track dims to half", [](Scene &s) { change_light(s, s.track(), 24, 1, 0.5f); }, 100},
    {2, "a track slowly dims to a quarter", [](Scene &s) { change_light(s, s.track(), 48, 1, 0.25f); }, 95},
    {3, "a track's lights sag and recover", sag, 100},
    {4, "a track dims and is cut", dim_and_cut, 100},
    {5, "a track fades out", fade_out, 90, 1},
    {6, "a walk dissolves into a dark one", [](Scene &s) { dissolve_walks(s, 24, 1, third); }, 85, 3},
    {7, "any gradual light on any movement", [](Scene &s) { any_light(s, 4, 64); }, 93},
    {8, "any dissolve into or out of a dark shot", [](Scene &s) { any_dark_transition(s, 4, 48); }, 90, 6},
    {9, "a dissolve runs into a dimming light", dissolve_and_dim, 80, 15},
    {10, "any sudden light on any movement", [](Scene &s) { soften(s), any_light(s, 0, 0); }, 100},
    {11, "any cut into or out of a dark shot", [](Scene &s) { soften(s), any_dark_transition(s, 0, 0); }, 100},
    {12, "the longest flash over a pan of any speed", [](Scene &s) { flash_over(s, any_pan(s)); }, 100},
    {13, "the longest flash over any movement", [](Scene &s) { flash_over(s, s.any_take()); }, 100},
    {14, "a cut on a flash between any two pans", cut_on_flash, 90},
};

}  // namespace

int main(int argc, char **argv) { return run(cases, 30, argc, argv); }
