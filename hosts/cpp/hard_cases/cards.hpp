// Title cards, and the credits, captions and subtitles that look like them.
#pragma once

#include "common.hpp"

namespace hard_cases {

// Cuts and fades

inline void three_cards(Scene &scene, int lines) {
  scene.grain = 0;
  for (int card = 0; card < 3; card++) cut_to(scene, white_on_black(scene, lines), 48);
}

inline void plain_roll(Scene &scene) {
  scene.grain = 0;
  Lines lines = any_lines(scene, 12);
  scene.hold([&](int t) { return Pen().written(black(0), lines, width / 2, 160 - t); }, 144);
}

inline void flash_on_card(Scene &scene) {
  scene.grain = 0;
  Camera card = white_on_black(scene, 1);
  scene.hold(card, 48), scene.hold(white, 2), scene.hold(card, 48);
}

inline void two_captions(Scene &scene) {
  scene.grain = 0;
  Camera camera = scene.still();
  scene.hold(camera, 48);
  for (int k = 0; k < 2; k++) scene.hold(fixed(Pen().written(camera(0), any_lines(scene, 1))), 48);
  scene.hold(camera, 48);
}

// A way of lettering cards, on a ground of any color, which may be between black bars.
struct Style {
  Pen pen;
  Image ground;
  int bar;

  explicit Style(Scene &scene) : bar(scene.dice.chance(0.25f) ? 12 : 0) {
    Dice &dice = scene.dice;
    bool is_dark = dice.chance(0.7f), is_black = is_dark && dice.chance(0.5f);
    Color color;
    for (int c = 0; c < 3; c++) {
      color[c] = is_black ? 16 : is_dark ? dice.real(0, 90) : dice.real(170, 255);
      pen.color[c] = is_dark ? dice.real(170, 255) : dice.real(0, 90);
    }
    ground = flat(color);
    pen.scale = dice.chance(0.5f) ? 1 : dice.real(0.8f, 1.5f);
    scene.grain = dice.chance(0.3f) ? 0 : dice.real(0, 8);
  }

  Image at(const Lines &lines, float middle_x = width / 2, float middle_y = 42) const {
    return letterboxed(pen.written(ground, lines, middle_x, middle_y), bar);
  }
};

inline Camera any_card(Scene &scene, const Style &style) {
  Lines lines = any_lines(scene, scene.dice.whole(1, 2));
  float x = scene.dice.whole(70, 90), y = scene.dice.whole(32, 52), weave = scene.dice.chance(0.3f) ? 0.4f : 0;
  return [=](int t) { return style.at(lines, x + weave * std::sin(1.3f * t), y + weave * std::sin(2.1f * t)); };
}

inline void any_cards(Scene &scene) {
  Style style(scene);
  for (int card = 0; card < 4; card++) cut_to(scene, any_card(scene, style), scene.dice.whole(7, 20));
}

inline void cards_with_one_heading(Scene &scene) {
  Style style(scene);
  std::string heading = any_line(scene.dice);
  for (const char *number : {"ONE", "TWO", "SIX"}) cut_to(scene, fixed(style.at({heading, number})), 16);
}

inline void cards_with_gaps(Scene &scene) {
  Style style(scene);
  for (int card = 0; card < 2; card++) {
    cut_to(scene, fixed(style.ground), scene.dice.whole(7, 12));
    cut_to(scene, any_card(scene, style), 16);
  }
}

// The flash may be of other lettering, or of the bare ground.
inline void flashes_among_cards(Scene &scene) {
  Style style(scene);
  for (int card = 0; card < 3; card++) {
    Camera camera = any_card(scene, style);
    const Camera flashes[] = {plain(style.ground[0][1] < 128 ? 255 : 0), any_card(scene, style), fixed(style.ground)};
    cut_to(scene, camera, scene.dice.whole(7, 12));
    scene.hold(flashes[scene.dice.whole(0, 2)], scene.dice.whole(1, 6));
    scene.hold(camera, scene.dice.whole(7, 12));
  }
}

inline void flash_between_cards(Scene &scene) {
  Style style(scene);
  cut_to(scene, any_card(scene, style), 16);
  cut_to(scene, plain(style.ground[0][1] < 128 ? 255 : 0), scene.dice.whole(1, 6));
  cut_to(scene, any_card(scene, style), 16);
}

// The credits go up, down or across, may come in from an empty frame, and may have a flash in them.
inline void any_roll(Scene &scene) {
  Style style(scene);
  Dice &dice = scene.dice;
  bool is_crawl = dice.chance(0.2f), is_stepped = dice.chance(0.5f);
  float speed = (dice.chance(0.8f) ? -1 : 1) * (dice.chance(0.7f) ? dice.real(0.1f, 2) : dice.real(2, 5));
  float start = dice.chance(0.5f) ? 0 : speed < 0 ? 130 : -130;
  Lines lines = any_lines(scene, is_crawl ? 1 : 16);
  for (std::string &line : lines) line = is_crawl ? line + line + line : dice.chance(0.3f) ? "" : line;
  Camera camera = [&](int t) {
    float moved = is_stepped ? std::floor(start + speed * t) : start + speed * t;
    return is_crawl ? style.at(lines, 80 + moved, 42) : style.at(lines, 80, 42 + moved);
  };
  scene.hold(camera, dice.whole(10, 25));
  scene.hold(plain(style.ground[0][1] < 128 ? 255 : 0), dice.chance(0.3f) ? dice.whole(1, 3) : 0);
  scene.hold(camera, 50);
}

// The lines that were there may move up to make room.
inline void lines_added(Scene &scene) {
  Style style(scene);
  style.pen.scale = 1;
  bool is_centered = scene.dice.chance(0.5f);
  Lines lines;
  for (int count = 1; count <= 3; count++) {
    lines.push_back(any_line(scene.dice));
    scene.hold(fixed(style.at(lines, 80, is_centered ? 42 : 28 + line_height * (count - 1) / 2)), 16);
  }
}

inline void any_captions(Scene &scene) {
  Camera camera = scene.dice.chance(0.5f) ? scene.still() : scene.walk(scene.dice.whole(-1, 1));
  float y = scene.dice.whole(20, 80), strength = scene.dice.real(0.3f, 1);
  for (int count : {0, 1, 1, 0}) {
    Lines lines = any_lines(scene, count);
    scene.hold([&](int t) { return Pen().written(lit(camera(t), strength), lines, 80, y); }, 14);
  }
}

// They may reach a little way out of their usual places.
inline void subtitles_and_logos(Scene &scene) {
  Style style(scene);
  style.pen.scale = 1, style.bar = 0;
  Image card = style.at(any_lines(scene, scene.dice.whole(0, 1)));
  float low = scene.dice.whole(68, 84), high = scene.dice.whole(6, 14);
  for (int k = 0; k < 5; k++) {
    Image image = card;
    if (k % 3) style.pen.write(image, any_line(scene.dice), 80, low);
    if (k > 1) style.pen.write(image, any_line(scene.dice).substr(0, 3), 140, high);
    scene.hold(fixed(image), 12);
  }
}

inline void cards_that_fade(Scene &scene) {
  Camera first = white_on_black(scene, 2), second = white_on_black(scene, 2);
  int ramp = scene.dice.whole(4, 16), pause = scene.dice.whole(1, 10);
  fade_between(scene, first, second, 16, {between(1, 0, ramp), pause, between(0, 1, ramp)});
}

// Dissolves

inline void dissolve_cards(Scene &scene, const Color &from, const Color &to, int count) {
  scene.grain = 0;
  Camera first = fixed(Pen().written(flat(from), any_lines(scene, 2)));
  Camera second = fixed(Pen().written(flat(to), any_lines(scene, 2)));
  scene.hold(first, 96), scene.dissolve(first, 1, second, 1, count), scene.hold(second, 96);
}

inline void dissolve_captions(Scene &scene) {
  scene.grain = 0;
  Image picture = scene.still()(0);
  Camera first = fixed(Pen().written(picture, any_lines(scene, 1)));
  Camera second = fixed(Pen().written(picture, any_lines(scene, 1)));
  scene.hold(first, 96), scene.melt(first, second, 24), scene.hold(second, 96);
}

// The two cards may have different grounds and pens, or share a heading.
inline void any_card_dissolve(Scene &scene) {
  Dice &dice = scene.dice;
  Style style(scene), other = dice.chance(0.5f) ? style : Style(scene);
  other.bar = style.bar;
  Camera first = any_card(scene, style), second = any_card(scene, other);
  if (dice.chance(0.2f)) {
    std::string heading = any_line(dice);
    first = fixed(style.at({heading, any_line(dice)})), second = fixed(style.at({heading, any_line(dice)}));
  }
  int count = dice.chance(0.3f) ? dice.whole(1, 8) : dice.whole(9, 72);
  scene.hold(first, 20), scene.dissolve(first, 1, second, 1, count), scene.hold(second, 20);
}

inline void any_melting_captions(Scene &scene) {
  Dice &dice = scene.dice;
  Camera camera = dice.chance(0.5f) ? scene.still() : scene.walk(dice.whole(-1, 1));
  float y = dice.whole(20, 80), strength = dice.real(0.3f, 1);
  auto captioned = [&](Lines lines) -> Camera {
    return [=](int t) { return Pen().written(lit(camera(t), strength), lines, 80, y); };
  };
  Camera first = captioned(any_lines(scene, 1)), second = captioned(any_lines(scene, 1));
  scene.hold(first, 16), scene.melt(first, second, dice.whole(2, 36)), scene.hold(second, 16);
}

// A line is added to a card, and then its subtitle changes.
inline void card_that_grows(Scene &scene) {
  Dice &dice = scene.dice;
  Style style(scene);
  style.pen.scale = 1, style.bar = 0;
  Image card = style.at(any_lines(scene, 1), 80, 32), more = style.pen.written(card, any_lines(scene, 1), 80, 46);
  Camera last = fixed(card);
  scene.hold(last, 12);
  for (int subtitles : {0, 1, 1}) {
    Camera next = fixed(style.pen.written(more, any_lines(scene, subtitles), 80, dice.whole(70, 84)));
    scene.melt(last, next, dice.whole(2, 24)), scene.hold(last = next, 12);
  }
}

inline const std::vector<Case> cards = {
    {0, "cards: three of one line", [](Scene &s) { three_cards(s, 1); }, 100},
    {1, "cards: three of two lines", [](Scene &s) { three_cards(s, 2); }, 100},
    {2, "cards: credits that roll a pixel a frame", plain_roll, 100},
    {3, "cards: a white flash on one", flash_on_card, 100},
    {4, "cards: two captions over a scene", two_captions, 100},
    {5, "cards: any, on any ground", any_cards, 100},
    {6, "cards: some with the same heading", cards_with_one_heading, 100},
    {7, "cards: some with bare ground between", cards_with_gaps, 100},
    {8, "cards: any flash on each", flashes_among_cards, 100},
    {9, "cards: a flash between two", flash_between_cards, 100},
    {10, "cards: any rolling credits", any_roll, 100},
    {11, "cards: lines that are added", lines_added, 100},
    {12, "cards: captions over any scene", any_captions, 100},
    {13, "cards: subtitles and logos on a plain ground", subtitles_and_logos, 100},
    {14, "cards: two with a fade between", cards_that_fade, 100, 3},

    {66, "cards: a dissolve on black", [](Scene &s) { dissolve_cards(s, {}, {}, 24); }, 100, 2},
    {67, "cards: a dissolve of 8 frames", [](Scene &s) { dissolve_cards(s, {}, {}, 8); }, 100, 2},
    {68, "cards: a dissolve of 48 frames", [](Scene &s) { dissolve_cards(s, {}, {}, 48); }, 100, 2},
    {69, "cards: a dissolve from blue to red",
     [](Scene &s) { dissolve_cards(s, {20, 40, 160}, {160, 20, 20}, 24); }, 100, 2},
    {70, "cards: a dissolve between captions isn't one", dissolve_captions, 100},
    {71, "cards: any dissolve between any two", any_card_dissolve, 90, 2},
    {72, "cards: any dissolve between captions", any_melting_captions, 100},
    {73, "cards: any line or subtitle that dissolves onto one", card_that_grows, 100},
};

}  // namespace hard_cases
