// Draws press scenes and quick dips from grainy stills at 160 by 90, and expects each exact edit.
#include "drawn_scene.hpp"

namespace {

using namespace made_up;

// A picture with the contrast of daylight. All of these have the same colors.
Camera brown_still(Scene &scene) {
  Lighting lighting(scene.dice);
  lighting.tint = {130, 115, 100}, lighting.contrast = 0.8f;
  return fixed(Take(scene.dice, lighting).frame(0));
}

// Two shots with about three flashes a second, and a cut on one.
void press_scene(Scene &scene, unsigned seed) {
  const Camera flash = plain(seed % 4 ? 255 : 0);
  auto play_shot = [&](int flashes) {
    Camera picture = brown_still(scene);
    for (; flashes > 0; flashes--) {
      scene.hold(picture, scene.dice.whole(1, 12));
      scene.hold(flash, scene.dice.whole(1, 2));
    }
    scene.hold(picture, scene.dice.whole(1, 12));
  };

  play_shot(3);
  scene.expect(Kind::cut, 0);
  scene.hold(flash, scene.dice.whole(1, 2));
  scene.expect(Kind::cut, 0);
  play_shot(8);
}

// A fade out and a fade in, in even steps that leave out the flat frame between them.
void dip(Scene &scene, unsigned seed) {
  Camera first = brown_still(scene), second = brown_still(scene);
  float level = seed % 4 ? 0 : 255;
  int out = scene.dice.whole(0, 14), in = scene.dice.whole(out ? 0 : 1, 14);

  scene.hold(first, 24);
  scene.fade(first, second, {falling(out), 0, rising(in), level});
  scene.hold(second, 24);
}

}  // namespace

int main() {
  int wrong = 0;
  for (unsigned seed = 0; seed < 40; seed++) {
    for (auto play : {press_scene, dip}) {
      Scene scene(seed, /* grain */ 3);
      scene.clips_highlights = false;
      play(scene, seed);
      if (scene.is_divided_rightly(0)) continue;
      std::cout << "FAILED: seed " << seed << ": " << scene.report() << '\n';
      wrong++;
    }
  }
  std::cout << "press scenes and dips that were divided wrongly: " << wrong << " of 80\n";
  return wrong > 0;
}
