// Draws the films that are hardest to divide, and counts how many come out right.
#include "lettering.hpp"

namespace {

using namespace made_up;
using Lines = std::vector<std::string>;

const Camera black = plain(0), white = plain(255);

void cut_to(Scene &scene, const Camera &camera, int count) {
  if (scene.size() > 0) scene.expect(Kind::cut, 0);
  scene.hold(camera, count);
}

// Title cards

Lines any_lines(Scene &scene, int count) {
  Lines lines;
  while (count-- > 0) lines.push_back(any_line(scene.dice));
  return lines;
}

Camera white_on_black(Scene &scene, int lines) { return fixed(Pen().written(black(0), any_lines(scene, lines))); }

void three_cards(Scene &scene, int lines) {
  scene.grain = 0;
  for (int card = 0; card < 3; card++) cut_to(scene, white_on_black(scene, lines), 48);
}

void plain_roll(Scene &scene) {
  scene.grain = 0;
  Lines lines = any_lines(scene, 12);
  scene.hold([&](int t) { return Pen().written(black(0), lines, width / 2, 160 - t); }, 144);
}

void flash_on_card(Scene &scene) {
  scene.grain = 0;
  Camera card = white_on_black(scene, 1);
  scene.hold(card, 48), scene.hold(white, 2), scene.hold(card, 48);
}

void two_captions(Scene &scene) {
  scene.grain = 0;
  Camera camera = scene.still();
  scene.hold(camera, 48);
  for (int k = 0; k < 2; k++) scene.hold(fixed(Pen().written(camera(0), any_lines(scene, 1))), 48);
  scene.hold(camera, 48);
}

const std::vector<Case> cases = {
    {"cards: three of one line", [](Scene &s) { three_cards(s, 1); }, 100},
    {"cards: three of two lines", [](Scene &s) { three_cards(s, 2); }, 100},
    {"cards: credits that roll a pixel a frame", plain_roll, 100},
    {"cards: a white flash on one", flash_on_card, 100},
    {"cards: two captions over a scene", two_captions, 100},
};

}  // namespace

int main(int argc, char **argv) { return run(cases, 15, argc, argv); }
