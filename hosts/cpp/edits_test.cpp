// Draws films with no grain in which landscapes, cards, long blacks and settings meet, and expects every
// segment exactly.
#include "lettering.hpp"

namespace {

using namespace made_up;

const Camera black = plain(0);

bool has_failed = false;

// The representatives are compared only if some are given.
void expect_edit(const std::string &what, Scene &scene, const std::string &expected,
                 const std::string &expected_choices = "") {
  std::string found, choices;
  for (const Segment &segment : scene.finish()) {
    found += (found.empty() ? "" : ", ") + (name(segment.kind) + (" " + std::to_string(segment.start)));
    if (segment.kind != Kind::cut) found += "-" + std::to_string(segment.end);
    if (segment.representative) choices += (choices.empty() ? "" : " ") + std::to_string(*segment.representative);
  }
  if (found == expected && (expected_choices.empty() || choices == expected_choices)) return;
  std::cout << "FAILED: " << what << ": found " << found << ", represented by " << choices << '\n';
  has_failed = true;
}

shots::Settings with_margin(int margin) {
  shots::Settings settings = usual_settings();
  settings.margin = margin;
  return settings;
}

Camera any_card(Scene &scene) { return fixed(Pen().written(black(0), {any_line(scene.dice), any_line(scene.dice)})); }

Image with_band(Image image) {
  std::fill_n(image.rbegin(), 10 * width, Color{20, 40, 160});
  return image;
}

Ramp doubled(const Ramp &ramp) {
  Ramp twice;
  for (float share : ramp) twice.insert(twice.end(), 2, share);
  return twice;
}

void test_cut_between_skies(unsigned seed) {
  Scene scene(seed, /* grain */ 0);
  scene.hold(under_sky(scene.still()), 48);
  scene.hold(under_sky(scene.still(), {245, 170, 90}), 48);
  expect_edit("a cut between landscapes with different skies", scene, "shot 0-48, cut 48, shot 48-96");
}

void test_repeated_fade_between_landscapes(unsigned seed) {
  Scene scene(seed, /* grain */ 0, shots::settings_for(width, height, 48));
  Camera first = under_sky(scene.still()), second = under_sky(scene.still());
  scene.hold(first, 192);
  scene.fade(first, second, {doubled(falling(24)), 24, doubled(rising(24))});
  scene.hold(second, 192);
  expect_edit("a fade between landscapes, with each frame twice", scene, "shot 0-192, fade 192-312, shot 312-504");
}

void test_margins_between_cards(unsigned seed) {
  Scene scene(seed, /* grain */ 0, with_margin(4));
  Camera card = any_card(scene);
  scene.hold(card, 48);
  for (int more = 0; more < 3; more++) {
    Camera next = any_card(scene);
    scene.dissolve(card, 1, next, 1, 12);
    scene.hold(card = next, 48);
  }
  expect_edit("dissolves between four cards, with a margin", scene,
              "shot 0-44, dissolve 44-64, shot 64-104, dissolve 104-124, shot 124-164, dissolve 164-184, shot 184-228",
              "22 84 144 206");
}

void test_cut_soon_after_fade(unsigned seed, int whole_frames, const std::string &expected) {
  Scene scene(seed, /* grain */ 0);
  Camera first = scene.still(), second = scene.still();
  scene.fade(black, first, {{}, 12, rising(24)});
  scene.hold(first, whole_frames);
  scene.hold(second, 48);
  expect_edit("a cut just after a fade in", scene, expected);
}

void test_margins_beside_long_blacks(unsigned seed) {
  Scene scene(seed, /* grain */ 0, with_margin(4));
  Camera camera = scene.still();
  scene.fade(black, camera, {{}, 96, rising(24)});
  scene.hold(camera, 72);
  scene.fade(camera, black, {falling(24), 96, {}});
  expect_edit("fades beside long blacks, with a margin", scene,
              "shot 0-92, fade 92-124, shot 124-188, fade 188-220, shot 220-312", "46 156 266");
}

void test_fade_behind_band(unsigned seed) {
  Scene scene(seed, /* grain */ 0);
  Camera first = scene.still(), second = scene.still();
  scene.hold(overlaid(first, with_band), 96);
  scene.fade(first, second, {falling(24), 12, rising(24)}, with_band);
  scene.hold(overlaid(second, with_band), 96);
  expect_edit("a fade behind a narrow band", scene, "shot 0-96, fade 96-156, shot 156-252");
}

void test_cards_with_band(unsigned seed) {
  Scene scene(seed, /* grain */ 0);
  for (int card = 0; card < 2; card++) scene.hold(overlaid(any_card(scene), with_band), 48);
  expect_edit("a cut between cards with a narrow band", scene, "shot 0-48, cut 48, shot 48-96");
}

}  // namespace

int main() {
  for (unsigned seed = 1; seed <= 3; seed++) {
    test_cut_between_skies(seed);
    test_repeated_fade_between_landscapes(seed);
    test_margins_between_cards(seed);
    test_cut_soon_after_fade(seed, 1, "fade 0-37, shot 37-85");
    test_cut_soon_after_fade(seed, 2, "fade 0-36, shot 36-38, cut 38, shot 38-86");
    test_margins_beside_long_blacks(seed);
    test_fade_behind_band(seed);
    test_cards_with_band(seed);
  }
  return has_failed;
}
