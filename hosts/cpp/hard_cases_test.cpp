// Draws the films that are hardest to divide, and counts how many come out right.
#include "lettering.hpp"

namespace {

using namespace made_up;
using Lines = std::vector<std::string>;

const Camera black = plain(0), white = plain(255);

void cut_to(Scene &scene, const Camera &camera, int count) {
  scene.expect(Kind::cut, 0);
  scene.hold(camera, count);
}

// A fade with some whole frames of each shot beside it.
void fade_between(Scene &scene, const Camera &first, const Camera &second, int whole, const Fade &fade,
                  const Overlay &overlay = no_overlay) {
  scene.hold(overlaid(first, overlay), whole);
  scene.fade(first, second, fade, overlay);
  scene.hold(overlaid(second, overlay), whole);
}

// Title cards

Lines any_lines(Scene &scene, int count) {
  Lines lines;
  while (count-- > 0) lines.push_back(any_line(scene.dice));
  return lines;
}

Camera white_on_black(Scene &scene, int lines) { return fixed(Pen().written(black(0), any_lines(scene, lines))); }

void three_cards(Scene &scene, int lines) {
  scene.grain = 0;
  for (int card = 0; card < 3; card++) cut_to(scene, white_on_black(scene, lines), 48);
}

void plain_roll(Scene &scene) {
  scene.grain = 0;
  Lines lines = any_lines(scene, 12);
  scene.hold([&](int t) { return Pen().written(black(0), lines, width / 2, 160 - t); }, 144);
}

void flash_on_card(Scene &scene) {
  scene.grain = 0;
  Camera card = white_on_black(scene, 1);
  scene.hold(card, 48), scene.hold(white, 2), scene.hold(card, 48);
}

void two_captions(Scene &scene) {
  scene.grain = 0;
  Camera camera = scene.still();
  scene.hold(camera, 48);
  for (int k = 0; k < 2; k++) scene.hold(fixed(Pen().written(camera(0), any_lines(scene, 1))), 48);
  scene.hold(camera, 48);
}

// A way of lettering cards, on a ground of any color, which may be between black bars.
struct Style {
  Pen pen;
  Image ground;
  int bar;

  explicit Style(Scene &scene) : bar(scene.dice.chance(0.25f) ? 12 : 0) {
    Dice &dice = scene.dice;
    bool is_dark = dice.chance(0.7f), is_black = is_dark && dice.chance(0.5f);
    Color color;
    for (int c = 0; c < 3; c++) {
      color[c] = is_black ? 16 : is_dark ? dice.real(0, 90) : dice.real(170, 255);
      pen.color[c] = is_dark ? dice.real(170, 255) : dice.real(0, 90);
    }
    ground = flat(color);
    pen.scale = dice.chance(0.5f) ? 1 : dice.real(0.8f, 1.5f);
    scene.grain = dice.chance(0.3f) ? 0 : dice.real(0, 8);
  }

  Image at(const Lines &lines, float middle_x = width / 2, float middle_y = 42) const {
    return letterboxed(pen.written(ground, lines, middle_x, middle_y), bar);
  }
};

Camera any_card(Scene &scene, const Style &style) {
  Lines lines = any_lines(scene, scene.dice.whole(1, 2));
  float x = scene.dice.whole(70, 90), y = scene.dice.whole(32, 52), weave = scene.dice.chance(0.3f) ? 0.4f : 0;
  return [=](int t) { return style.at(lines, x + weave * std::sin(1.3f * t), y + weave * std::sin(2.1f * t)); };
}

void any_cards(Scene &scene) {
  Style style(scene);
  for (int card = 0; card < 4; card++) cut_to(scene, any_card(scene, style), scene.dice.whole(7, 20));
}

void cards_with_one_heading(Scene &scene) {
  Style style(scene);
  std::string heading = any_line(scene.dice);
  for (const char *number : {"ONE", "TWO", "SIX"}) cut_to(scene, fixed(style.at({heading, number})), 16);
}

void cards_with_gaps(Scene &scene) {
  Style style(scene);
  for (int card = 0; card < 2; card++) {
    cut_to(scene, fixed(style.ground), scene.dice.whole(7, 12));
    cut_to(scene, any_card(scene, style), 16);
  }
}

// The flash may be of other lettering, or of the bare ground.
void flashes_among_cards(Scene &scene) {
  Style style(scene);
  for (int card = 0; card < 3; card++) {
    Camera camera = any_card(scene, style);
    const Camera flashes[] = {plain(style.ground[0][1] < 128 ? 255 : 0), any_card(scene, style), fixed(style.ground)};
    cut_to(scene, camera, scene.dice.whole(7, 12));
    scene.hold(flashes[scene.dice.whole(0, 2)], scene.dice.whole(1, 6));
    scene.hold(camera, scene.dice.whole(7, 12));
  }
}

void flash_between_cards(Scene &scene) {
  Style style(scene);
  cut_to(scene, any_card(scene, style), 16);
  cut_to(scene, plain(style.ground[0][1] < 128 ? 255 : 0), scene.dice.whole(1, 6));
  cut_to(scene, any_card(scene, style), 16);
}

// The credits go up, down or across, may come in from an empty frame, and may have a flash in them.
void any_roll(Scene &scene) {
  Style style(scene);
  Dice &dice = scene.dice;
  bool is_crawl = dice.chance(0.2f), is_stepped = dice.chance(0.5f);
  float speed = (dice.chance(0.8f) ? -1 : 1) * (dice.chance(0.7f) ? dice.real(0.1f, 2) : dice.real(2, 5));
  float start = dice.chance(0.5f) ? 0 : speed < 0 ? 130 : -130;
  Lines lines = any_lines(scene, is_crawl ? 1 : 16);
  for (std::string &line : lines) line = is_crawl ? line + line + line : dice.chance(0.3f) ? "" : line;
  Camera camera = [&](int t) {
    float moved = is_stepped ? std::floor(start + speed * t) : start + speed * t;
    return is_crawl ? style.at(lines, 80 + moved, 42) : style.at(lines, 80, 42 + moved);
  };
  scene.hold(camera, dice.whole(10, 25));
  scene.hold(plain(style.ground[0][1] < 128 ? 255 : 0), dice.chance(0.3f) ? dice.whole(1, 3) : 0);
  scene.hold(camera, 50);
}

// The lines that were there may move up to make room.
void lines_added(Scene &scene) {
  Style style(scene);
  style.pen.scale = 1;
  bool is_centered = scene.dice.chance(0.5f);
  Lines lines;
  for (int count = 1; count <= 3; count++) {
    lines.push_back(any_line(scene.dice));
    scene.hold(fixed(style.at(lines, 80, is_centered ? 42 : 28 + line_height * (count - 1) / 2)), 16);
  }
}

void any_captions(Scene &scene) {
  Camera camera = scene.dice.chance(0.5f) ? scene.still() : scene.walk(scene.dice.whole(-1, 1));
  float y = scene.dice.whole(20, 80), strength = scene.dice.real(0.3f, 1);
  for (int count : {0, 1, 1, 0}) {
    Lines lines = any_lines(scene, count);
    scene.hold([&](int t) { return Pen().written(lit(camera(t), strength), lines, 80, y); }, 14);
  }
}

// They may reach a little way out of their usual places.
void subtitles_and_logos(Scene &scene) {
  Style style(scene);
  style.pen.scale = 1, style.bar = 0;
  Image card = style.at(any_lines(scene, scene.dice.whole(0, 1)));
  float low = scene.dice.whole(68, 84), high = scene.dice.whole(6, 14);
  for (int k = 0; k < 5; k++) {
    Image image = card;
    if (k % 3) style.pen.write(image, any_line(scene.dice), 80, low);
    if (k > 1) style.pen.write(image, any_line(scene.dice).substr(0, 3), 140, high);
    scene.hold(fixed(image), 12);
  }
}

void cards_that_fade(Scene &scene) {
  Camera first = white_on_black(scene, 2), second = white_on_black(scene, 2);
  int ramp = scene.dice.whole(4, 16), pause = scene.dice.whole(1, 10);
  fade_between(scene, first, second, 16, {between(1, 0, ramp), pause, between(0, 1, ramp)});
}

// Grain

void grainy_fade(Scene &scene) {
  scene.grain = 8;
  Camera first = scene.still(), second = scene.still();
  fade_between(scene, first, second, 36, {falling(24), 12, rising(24), 16});
}

Camera still_or_walk(Scene &scene) { return scene.dice.chance(0.7f) ? scene.still() : scene.walk(); }

float any_flat_level(Scene &scene) { return std::array{0, 16, 16, 235, 255}[scene.dice.whole(0, 4)]; }

// It may have only one of its two ramps.
void any_grainy_fade(Scene &scene, int least_pause, int most_pause) {
  Dice &dice = scene.dice;
  scene.grain = dice.real(4, 16);
  scene.side_bar = dice.chance(0.2f) ? 20 : 0;
  Camera first = still_or_walk(scene), second = still_or_walk(scene);
  float level = any_flat_level(scene);
  int out = dice.chance(0.15f) ? 0 : dice.whole(4, 36), in = out > 0 && dice.chance(0.15f) ? 0 : dice.whole(4, 36);
  fade_between(scene, first, second, 36, {falling(out), dice.whole(least_pause, most_pause), rising(in), level});
}

void grainy_plain_shot(Scene &scene) {
  scene.grain = scene.dice.real(4, 16);
  cut_to(scene, scene.still(), 16);
  cut_to(scene, plain(any_flat_level(scene)), scene.dice.whole(2, 30));
  cut_to(scene, scene.still(), 16);
}

void grainy_dissolve_to_dark(Scene &scene) {
  scene.grain = 8;
  Camera first = scene.still(), second = scene.still();
  float dim = scene.dice.real(0.2f, 0.4f);
  scene.hold(first, 24), scene.dissolve(first, 1, second, dim, scene.dice.whole(8, 24)), scene.hold(second, 24, dim);
}

// Whip pans

// A camera that swings over a backdrop in one direction, and may drift before and after.
struct Whip {
  Scenery backdrop;
  float angle, shutter = 0.5f, drift = 0, x = 0, y = 0;

  void rest(Scene &scene, int count) {
    if (drift == 0) return scene.hold(fixed(view(backdrop, x, y)), count);
    for (; count > 0; count--) scene.hold(fixed(view(backdrop, x += drift, y)), 1);
  }

  // Each frame is smeared over the part of its move for which the shutter is open.
  void swing(Scene &scene, const std::vector<float> &moves) {
    for (float move : moves) {
      float across = move * std::cos(angle), down = move * std::sin(angle);
      x += across, y += down;
      Image image = view(backdrop, x, y);
      for (int k = 1, samples = std::min(move * shutter, 40.f); k < samples; k++) {
        Image earlier = view(backdrop, x - across * shutter * k / samples, y - down * shutter * k / samples);
        image = mix(std::move(image), earlier, 1.f / (k + 1));
      }
      scene.hold(fixed(image), 1);
    }
  }
};

void plain_whip(Scene &scene, float angle, const std::vector<float> &moves) {
  scene.grain = 0;
  Whip whip{scene.scenery(), angle};
  whip.rest(scene, 48), whip.swing(scene, moves), whip.rest(scene, 48);
}

Whip any_whip(Scene &scene) {
  Dice &dice = scene.dice;
  scene.grain = dice.chance(0.3f) ? 8 : dice.real(0, 4);
  Whip whip{scene.scenery(), dice.chance(0.4f) ? dice.whole(0, 3) * tau / 4 : dice.real(0, tau)};
  whip.shutter = dice.chance(0.7f) ? 0.5f : dice.real(0.3f, 1);
  whip.drift = dice.chance(0.7f) ? 0 : dice.real(-2, 2);
  return whip;
}

// Up to 11 moves of up to a frame's width, which may start and stop at once.
std::vector<float> any_moves(Dice &dice) {
  std::vector<float> moves(dice.whole(2, 11), dice.real(40, width));
  if (dice.chance(0.3f)) return moves;
  for (size_t k = 0; k < moves.size(); k++) moves[k] *= std::sin(tau / 2 * (k + 0.5f) / moves.size());
  return moves;
}

void whip_in_shot(Scene &scene) {
  Whip whip = any_whip(scene);
  whip.rest(scene, 20), whip.swing(scene, any_moves(scene.dice)), whip.rest(scene, 20);
}

// With no frames, the transition is a cut.
void whip_near_transition(Scene &scene, int length) {
  Whip whip = any_whip(scene);
  whip.drift = 0;
  whip.rest(scene, 16), whip.swing(scene, any_moves(scene.dice)), whip.rest(scene, scene.dice.whole(3, 10));
  Camera next = scene.still();
  scene.dissolve(fixed(view(whip.backdrop, whip.x, whip.y)), 1, next, 1, length);
  scene.hold(next, 16);
}

// Blinds or a row of trees streak a picture too.
Camera streaked_still(Scene &scene) {
  Scenery backdrop = scene.scenery();
  float across = scene.dice.real(0.1f, 1), down = scene.dice.real(0.1f, 1);
  return fixed(painted([&](int x, int y) { return backdrop(across * x, down * y); }));
}

void transitions_of_streaks(Scene &scene) {
  Camera first = streaked_still(scene), second = streaked_still(scene), third = streaked_still(scene);
  scene.hold(first, 16), scene.dissolve(first, 1, second, 1, scene.dice.whole(0, 11)), scene.hold(second, 16);
  int in = scene.dice.whole(3, 5), out = scene.dice.whole(3, 5);
  fade_between(scene, second, third, 36, {falling(out), 1, rising(in), any_flat_level(scene)});
}

// Flashes over crowds

// Figures that are a third of the frame wide keep crossing a panning scene, half of them each way.
Camera crowd(Scene &scene, float pan, int count, float least_speed, float most_speed) {
  struct Figure {
    Scenery costume;
    float start, speed;
  };
  std::vector<Figure> figures;
  for (int k = 0; k < count; k++) {
    float way = k % 2 ? 1 : -1;
    figures.push_back({scene.scenery(), scene.dice.real(0, 1000), way * scene.dice.real(least_speed, most_speed)});
  }
  return [figures, pan, backdrop = scene.scenery()](int t) {
    constexpr int figure_width = width / 3, lap = width + figure_width;
    Image image = view(backdrop, pan * t, 0);
    for (const Figure &figure : figures) {
      int left = (int(figure.start + figure.speed * t) % lap + lap) % lap - figure_width;
      for (int y = 10; y < height - 5; y++) {
        for (int x = std::max(left, 0); x < std::min(left + figure_width, width); x++) {
          image[y * width + x] = figure.costume(x - left, y);
        }
      }
    }
    return image;
  };
}

void flash_over_crowd(Scene &scene) {
  scene.grain = 0;
  Camera camera = crowd(scene, 8, 4, 8, 12);
  scene.hold(camera, 48), scene.hold(white, 6), scene.hold(camera, 48);
}

Camera any_crowd(Scene &scene) {
  float pan = scene.dice.real(-12, 12), speed = scene.dice.real(6, 12);
  return crowd(scene, pan, scene.dice.whole(3, 6), speed, speed + 4);
}

// The flash is white or black, or is a strong light on the scene that dies away.
void any_flash(Scene &scene, const Camera &camera) {
  int look = scene.dice.whole(0, 3), length = scene.dice.whole(1, 6);
  if (look < 3) return scene.hold(look < 2 ? white : black, length);
  for (int k = 0; k < length; k++) scene.hold(camera, 1, 1 + 4 * std::pow(0.75f, k));
}

void any_flashes_over_crowd(Scene &scene) {
  Camera camera = any_crowd(scene);
  scene.hold(camera, 16), any_flash(scene, camera);
  scene.hold(camera, scene.dice.whole(4, 12)), any_flash(scene, camera);
  scene.hold(camera, 16);
}

void cut_on_flash(Scene &scene, const Camera &first, const Camera &second) {
  cut_to(scene, first, 16), cut_to(scene, white, scene.dice.whole(1, 6)), cut_to(scene, second, 16);
}

void crowd_and_still(Scene &scene) {
  Camera busy = any_crowd(scene), quiet = scene.still();
  if (scene.dice.chance(0.5f)) std::swap(busy, quiet);
  cut_on_flash(scene, busy, quiet);
}

void crowds_by_day_and_night(Scene &scene) {
  Camera day = any_crowd(scene), night = any_crowd(scene);
  cut_on_flash(scene, day, [&](int t) { return lit(night(t), 0.25f); });
}

// Flashes in dissolves

// The dissolve starts at frame `start`, and `flash` is drawn over the frames from `from` up to `to`.
void flash_in_dissolve(Scene &scene, const Camera &first, const Camera &second, int start, int length, int from, int to,
                       const std::function<Image(Image)> &flash) {
  Camera camera = [&](int t) {
    float share = std::clamp((t - start + 1.f) / (length + 1), 0.f, 1.f);
    Image image = mix(clipped(first(t)), clipped(second(t)), share);
    return from <= t && t < to ? flash(image) : image;
  };
  scene.hold(camera, start + length);
  scene.expect(Kind::dissolve, length);
  scene.hold(camera, start);
}

void white_in_dissolve(Scene &scene) {
  scene.grain = 0;
  Camera first = scene.still(), second = scene.still();
  flash_in_dissolve(scene, first, second, 48, 12, 52, 56, [](Image) { return white(0); });
}

// The flash may hide either end of the dissolve, but leaves two or more of its frames.
void any_flash_in_dissolve(Scene &scene, const Camera &first, const Camera &second) {
  Dice &dice = scene.dice;
  int length = dice.chance(0.5f) ? dice.whole(6, 12) : dice.whole(13, 36), look = dice.whole(0, 3);
  int count = dice.whole(1, std::min(length - 2, 6)), from = 20 + dice.whole(1 - count, length - 1);
  flash_in_dissolve(scene, first, second, 20, length, from, from + count,
                    [&](Image image) { return look < 2 ? white(0) : look == 2 ? black(0) : lit(image, 3); });
}

void flash_between_stills(Scene &scene) {
  Camera first = scene.still(), second = scene.still();
  any_flash_in_dissolve(scene, first, second);
}

void flash_between_walks(Scene &scene) {
  Camera first = scene.walk(scene.dice.whole(-1, 1)), second = scene.walk(scene.dice.whole(-1, 1));
  any_flash_in_dissolve(scene, first, second);
}

// The picture changes steadily on the way into the flash, as it would in a dissolve.
void dimming_cut_on_flash(Scene &scene) {
  Camera first = still_or_walk(scene), second = still_or_walk(scene);
  scene.hold(first, 16), scene.light(first, scene.dice.whole(4, 16), 1, 0.6f);
  cut_to(scene, white, scene.dice.whole(1, 6));
  cut_to(scene, [&, dim = scene.dice.real(0.3f, 0.7f)](int t) { return lit(second(t), dim); }, 16);
}

// Representatives

// The mean of a picture and of its copies up to `pixels` - 1 further across or down.
Image blurred(const Scenery &scenery, int pixels, bool is_down = false) {
  Image image = view(scenery, 0, 0);
  for (int k = 1; k < pixels; k++) image = mix(image, view(scenery, k * !is_down, k * is_down), 1.f / (k + 1));
  return image;
}

// The picture blurs within two frames, and dims within six.
void blur_and_dim(Scene &scene, const Scenery &scenery, int pixels, bool is_down, float dim, int count) {
  scene.rule_out(scene.size(), scene.size() + count);
  Camera half = fixed(blurred(scenery, (pixels + 1) / 2, is_down)), full = fixed(blurred(scenery, pixels, is_down));
  for (int k = 1; k <= count; k++) scene.hold(k == 1 ? half : full, 1, 1 + (dim - 1) * std::min(k, 6) / 6);
}

void dim_ending(Scene &scene) {
  scene.grain = 8;
  Scenery scenery = scene.scenery();
  scene.hold(fixed(view(scenery, 0, 0)), 52);
  blur_and_dim(scene, scenery, 4, false, 0.15f, 44);
}

// The blurred part may be no dimmer, and may have more grain, as it does when a camera raises its gain.
void any_blurred_part(Scene &scene) {
  Dice &dice = scene.dice;
  Scenery scenery = scene.scenery();
  Camera sharp = fixed(view(scenery, 0, 0));
  float heavy = dice.real(0, 16), light = dice.chance(0.5f) ? heavy : dice.real(0, heavy);
  scene.grain = light, scene.hold(sharp, 40);
  scene.grain = heavy;
  blur_and_dim(scene, scenery, dice.whole(3, 6), dice.chance(0.5f), dice.chance(0.2f) ? 1 : dice.real(0.15f, 0.6f), 36);
}

// Only one frame is in focus, and the others may be a little brighter.
void one_sharp_frame(Scene &scene) {
  scene.grain = scene.dice.real(0, 8);
  Scenery scenery = scene.scenery();
  Camera soft = fixed(blurred(scenery, scene.dice.whole(3, 4), scene.dice.chance(0.5f)));
  scene.hold(soft, 12), scene.hold(fixed(view(scenery, 0, 0)), 1, scene.dice.real(0.95f, 1)), scene.hold(soft, 35);
  scene.rule_out(13, 48);
}

// Fades next to a long black

void fade_out_to_long_black(Scene &scene) {
  scene.grain = 0;
  Camera camera = scene.still();
  scene.hold(camera, 96), scene.fade(camera, black, {between(1, 0, 24), 96, {}});
}

void fade_in_from_long_black(Scene &scene) {
  scene.grain = 0;
  Camera camera = scene.still();
  scene.fade(black, camera, {{}, 96, between(0, 1, 24)}), scene.hold(camera, 96);
}

void fades_around_black(Scene &scene, int pause) {
  scene.grain = 0;
  Camera first = scene.still(), second = scene.still();
  fade_between(scene, first, second, 96, {between(1, 0, 24), pause, between(0, 1, 24)});
}

// A dim or soft picture and a title card are blank for much of a slow fade.
Camera anything_to_fade(Scene &scene) {
  Dice &dice = scene.dice;
  if (dice.chance(0.2f)) return white_on_black(scene, 2);
  float strength = dice.chance(0.5f) ? 1 : dice.real(0.4f, 1);
  return [strength, camera = still_or_walk(scene)](int t) { return lit(camera(t), strength); };
}

// The flat color lasts for about three seconds or much longer. On one side of it there may be a cut or an end of the film.
void any_fade_and_long_pause(Scene &scene) {
  Dice &dice = scene.dice;
  scene.grain = dice.chance(0.3f) ? 0 : dice.real(0, 8);
  Camera first = anything_to_fade(scene), second = anything_to_fade(scene);
  float level = dice.chance(0.8f) ? 16 * dice.whole(0, 1) : 255;
  int out = dice.chance(0.25f) ? 0 : dice.whole(4, 64), in = out > 0 && dice.chance(0.33f) ? 0 : dice.whole(4, 64);
  int pause = dice.chance(0.5f) ? dice.whole(60, 69) : dice.whole(76, 130);
  bool has_cut = dice.chance(0.5f);

  if (out > 0 || has_cut) scene.hold(first, 24);
  scene.fade(first, second, {falling(out), pause, rising(in), level});
  if (in > 0 || has_cut) scene.hold(second, 24);
}

// Fades that are even in light

// A picture's levels on its way up from black, if its light grows in even steps.
Ramp even_in_light(int count, float gamma) {
  Ramp ramp = rising(count);
  for (float &share : ramp) share = std::pow(share, 1 / gamma);
  return ramp;
}

// The same, if it jumps to `least` and goes on evenly from there.
Ramp rising_from(float least, int count) {
  Ramp ramp;
  for (int k = 0; k < count; k++) ramp.push_back(least + (1 - least) * k / count);
  return ramp;
}

void fade_at_gamma(Scene &scene, float gamma, int count) {
  scene.grain = 0;
  Camera first = scene.still(), second = scene.still();
  Ramp ramp = even_in_light(count, gamma);
  fade_between(scene, first, second, 96, {reversed(ramp), 12, ramp});
}

void dim_stay_and_cut(Scene &scene) {
  scene.grain = 0;
  Camera camera = scene.still();
  scene.hold(camera, 96), scene.light(camera, 24, 1, 0.3f), scene.hold(camera, 48, 0.3f), cut_to(scene, black, 96);
}

// Each ramp is even in light at some gamma, or goes evenly part of the way and then takes one large step.
void any_dimming_to_black(Scene &scene) {
  Dice &dice = scene.dice;
  scene.grain = dice.chance(0.3f) ? 0 : dice.real(0, 4);
  scene.softness = dice.chance(0.7f) ? 0 : dice.real(0, 0.7f);
  Camera first = still_or_walk(scene), second = dice.chance(0.2f) ? first : still_or_walk(scene);
  float level = 16 * dice.whole(0, 1), gamma = dice.real(1, 3), least = dice.chance(0.7f) ? 0 : dice.real(0.1f, 0.6f);
  auto ramp = [&](int count) { return least > 0 ? rising_from(least, count) : even_in_light(count, gamma); };
  int out = dice.chance(0.2f) ? 0 : dice.whole(4, 40), in = out > 0 && dice.chance(0.25f) ? 0 : dice.whole(4, 40);
  int pause = dice.chance(0.8f) ? dice.whole(out > 0 && in > 0 ? 1 : 7, 24) : 90;
  fade_between(scene, first, second, 24, {reversed(ramp(out)), pause, ramp(in), level});
}

// The light stays for as little as three frames, and the same happens backward after the black.
void any_light_beside_black(Scene &scene) {
  Dice &dice = scene.dice;
  Camera first = still_or_walk(scene), second = still_or_walk(scene);
  float dim = dice.real(0.25f, 0.7f);
  scene.hold(first, 16), scene.light(first, dice.whole(4, 24), 1, dim), scene.hold(first, dice.whole(3, 12), dim);
  cut_to(scene, black, 12), scene.expect(Kind::cut, 0);
  scene.hold(second, dice.whole(3, 12), dim), scene.light(second, dice.whole(4, 24), dim, 1), scene.hold(second, 16);
}

// A pan or an actor may take the picture toward the dark too.
void any_takes_beside_black(Scene &scene) {
  cut_to(scene, scene.any_take(), 30), cut_to(scene, black, 12), cut_to(scene, scene.any_take(), 30);
}

void black_flash_as_light_dims(Scene &scene) {
  Camera camera = still_or_walk(scene);
  float dim = scene.dice.real(0.4f, 0.7f), last = dim * scene.dice.real(0.7f, 1);
  scene.hold(camera, 16), scene.light(camera, scene.dice.whole(4, 24), 1, dim);
  scene.hold(black, scene.dice.whole(1, 6));
  scene.light(camera, 8, dim, last), scene.hold(camera, 16, last);
}

// Landscapes

// A camera's picture with a plain sky over its top rows.
Camera under_sky(const Camera &camera, Color sky = {110, 160, 230}, int rows = 70) {
  return [=](int t) {
    Image image = clipped(camera(t));
    std::fill_n(image.begin(), rows * width, sky);
    return image;
  };
}

void landscape_between_dissolves(Scene &scene) {
  scene.grain = 0;
  Camera first = scene.still(), second = under_sky(scene.still()), third = scene.still();
  scene.hold(first, 96), scene.dissolve(first, 1, second, 1, 24);
  scene.hold(second, 60), scene.dissolve(second, 1, third, 1, 24), scene.hold(third, 96);
}

void fade_between_landscapes(Scene &scene) {
  scene.grain = 0;
  Camera first = under_sky(scene.still()), second = under_sky(scene.still());
  fade_between(scene, first, second, 96, {falling(24), 12, rising(24)});
}

void fade_under_lettering(Scene &scene) {
  scene.grain = 0;
  Camera first = scene.still(), second = scene.still();
  Lines lines = any_lines(scene, 2);
  fade_between(scene, first, second, 96, {falling(24), 12, rising(24)}, [&](Image image) {
    return Pen().written(Pen().written(clipped(image), lines, 80, 80), {"TV"}, 145, 7);
  });
}

// The sky may be blue, overcast or dark, and the land may pan.
Camera any_landscape(Scene &scene) {
  Dice &dice = scene.dice;
  const Color skies[] = {{110, 160, 230}, {60, 110, 200}, {215, 215, 220}, {245, 170, 90}, {8, 10, 30}, {0, 0, 0}};
  Color sky = skies[dice.whole(0, 5)];
  float pan = dice.chance(0.6f) ? 0 : dice.real(-2, 2);
  return under_sky([pan, land = scene.scenery()](int t) { return view(land, pan * t, 0); }, sky, dice.whole(69, 72));
}

// Lays subtitles of up to the frame's width over a camera's picture, or else bars, or neither.
struct Dressing {
  Lines lines;
  int bar = 0;

  explicit Dressing(Scene &scene) {
    int kind = scene.dice.whole(0, 5);
    if (kind < 2) lines = any_lines(scene, 2);
    for (std::string &line : lines) line = (line + line).substr(0, 26);
    if (kind == 2) bar = scene.dice.whole(2, 6);
    if (kind == 3) scene.side_bar = 20;
  }

  Image operator()(Image image) const { return letterboxed(Pen().written(std::move(image), lines, 80, 80), bar); }
  Camera over(const Camera &camera) const { return overlaid(camera, *this); }
};

// A cut, a dissolve or a fade. The two cameras have already been shown, and go on being shown.
void any_transition(Scene &scene, const Dressing &dressing, const Camera &from, const Camera &to, Kind kind) {
  Dice &dice = scene.dice;
  if (kind != Kind::fade) {
    return scene.dissolve(dressing.over(from), 1, dressing.over(to), 1, kind == Kind::cut ? 0 : dice.whole(2, 48));
  }
  float level = dice.chance(0.8f) ? 0 : 255;
  int out = dice.whole(6, 36), pause = dice.whole(1, 16), in = dice.whole(6, 36);
  scene.fade(from, to, {falling(out), pause, rising(in), level}, dressing);
}

void any_landscape_between(Scene &scene, Kind before, Kind after) {
  Dressing dressing(scene);
  dressing.bar = 0;  // The land has to reach the frame's bottom edge.
  Camera first = still_or_walk(scene), second = any_landscape(scene), third = still_or_walk(scene);
  scene.hold(dressing.over(first), 20), any_transition(scene, dressing, first, second, before);
  scene.hold(dressing.over(second), scene.dice.whole(16, 70)), any_transition(scene, dressing, second, third, after);
  scene.hold(dressing.over(third), 20);
}

void any_landscape_and_transitions(Scene &scene) {
  const Kind kinds[] = {Kind::cut, Kind::dissolve, Kind::fade};
  Kind before = kinds[scene.dice.whole(0, 2)], after = kinds[scene.dice.whole(0, 2)];
  any_landscape_between(scene, before, after);
}

void any_dressed_fade(Scene &scene) {
  Dressing dressing(scene);
  scene.grain = dressing.bar > 0 ? 0 : scene.dice.real(0, 12);
  Camera first = scene.still(), second = scene.still();
  scene.hold(dressing.over(first), 20), any_transition(scene, dressing, first, second, Kind::fade);
  scene.hold(dressing.over(second), 20);
}

// Its light changes, it has a flash, and a title in its sky comes, changes and goes.
void life_in_landscape(Scene &scene) {
  Dice &dice = scene.dice;
  Camera bare = any_landscape(scene), last = bare;
  Pen pen{bare(0)[0][1] < 165 ? Color{255, 255, 255} : Color{20, 20, 20}};
  float dim = dice.real(0.5f, 1);
  scene.hold(bare, 12, dim), scene.light(bare, dice.whole(0, 24), dim, 1);
  scene.hold(bare, 12), any_flash(scene, bare), scene.hold(bare, 12);
  for (int count : {1, 1, 0}) {
    Camera next = [=, lines = any_lines(scene, count)](int t) { return pen.written(bare(t), lines, 80, 36); };
    scene.melt(last, next, dice.chance(0.5f) ? 0 : dice.whole(4, 24));
    scene.hold(last = next, 16);
  }
}

// Flashes in quick succession

// From frame 96, six frames are white and one is left, ten times over.
void ten_flashes(Scene &scene, const Camera &camera, int frames) {
  scene.grain = 0;
  scene.hold([&](int t) { return 96 <= t && t < 166 && (t - 96) % 7 < 6 ? white(t) : camera(t); }, frames);
}

void ten_flashes_and_cut(Scene &scene) {
  ten_flashes(scene, scene.walk(), 190);
  cut_to(scene, scene.still(), 96);
}

void two_flashes(Scene &scene, const Camera &camera) {
  scene.grain = 0;
  scene.hold(camera, 96), scene.hold(white, 6), scene.hold(camera, 2), scene.hold(white, 6), scene.hold(camera, 98);
}

// Up to 12 flashes of any kind and length, with one to three frames of the scene between them.
void any_volley(Scene &scene, const Camera &camera) {
  Dice &dice = scene.dice;
  bool is_longest = dice.chance(0.5f);
  int most_between = dice.whole(1, 3);
  for (int count = dice.whole(2, 12); count > 0; count--) {
    is_longest ? scene.hold(white, 6) : any_flash(scene, camera);
    if (count > 1) scene.hold(camera, dice.whole(1, most_between));
  }
}

void volley_over(Scene &scene, const Camera &camera) {
  scene.hold(camera, 16), any_volley(scene, camera), scene.hold(camera, 16);
}

// The cut has a frame or more of each shot beside it.
void cut_in_volley(Scene &scene) {
  Dice &dice = scene.dice;
  Camera first = scene.walk(dice.whole(-1, 1)), second = scene.walk(dice.whole(-1, 1));
  scene.hold(first, 16), any_volley(scene, first), scene.hold(first, dice.whole(1, 3));
  cut_to(scene, second, dice.whole(1, 3)), any_volley(scene, second), scene.hold(second, 16);
}

void cut_on_flash_in_volley(Scene &scene) {
  Dice &dice = scene.dice;
  Camera first = scene.walk(dice.whole(-1, 1)), second = scene.walk(dice.whole(-1, 1));
  scene.hold(first, 16), any_volley(scene, first), scene.hold(first, dice.whole(1, 3));
  cut_to(scene, white, dice.whole(1, 6));
  cut_to(scene, second, dice.whole(1, 3)), any_volley(scene, second), scene.hold(second, 16);
}

// Dissolves between title cards

void dissolve_cards(Scene &scene, const Color &from, const Color &to, int count) {
  scene.grain = 0;
  Camera first = fixed(Pen().written(flat(from), any_lines(scene, 2)));
  Camera second = fixed(Pen().written(flat(to), any_lines(scene, 2)));
  scene.hold(first, 96), scene.dissolve(first, 1, second, 1, count), scene.hold(second, 96);
}

void dissolve_captions(Scene &scene) {
  scene.grain = 0;
  Image picture = scene.still()(0);
  Camera first = fixed(Pen().written(picture, any_lines(scene, 1)));
  Camera second = fixed(Pen().written(picture, any_lines(scene, 1)));
  scene.hold(first, 96), scene.melt(first, second, 24), scene.hold(second, 96);
}

// The two cards may have different grounds and pens, or share a heading.
void any_card_dissolve(Scene &scene) {
  Dice &dice = scene.dice;
  Style style(scene), other = dice.chance(0.5f) ? style : Style(scene);
  other.bar = style.bar;
  Camera first = any_card(scene, style), second = any_card(scene, other);
  if (dice.chance(0.2f)) {
    std::string heading = any_line(dice);
    first = fixed(style.at({heading, any_line(dice)})), second = fixed(style.at({heading, any_line(dice)}));
  }
  int count = dice.chance(0.3f) ? dice.whole(1, 8) : dice.whole(9, 72);
  scene.hold(first, 20), scene.dissolve(first, 1, second, 1, count), scene.hold(second, 20);
}

void any_melting_captions(Scene &scene) {
  Dice &dice = scene.dice;
  Camera camera = dice.chance(0.5f) ? scene.still() : scene.walk(dice.whole(-1, 1));
  float y = dice.whole(20, 80), strength = dice.real(0.3f, 1);
  auto captioned = [&](Lines lines) -> Camera {
    return [=](int t) { return Pen().written(lit(camera(t), strength), lines, 80, y); };
  };
  Camera first = captioned(any_lines(scene, 1)), second = captioned(any_lines(scene, 1));
  scene.hold(first, 16), scene.melt(first, second, dice.whole(2, 36)), scene.hold(second, 16);
}

// A line is added to a card, and then its subtitle changes.
void card_that_grows(Scene &scene) {
  Dice &dice = scene.dice;
  Style style(scene);
  style.pen.scale = 1, style.bar = 0;
  Image card = style.at(any_lines(scene, 1), 80, 32), more = style.pen.written(card, any_lines(scene, 1), 80, 46);
  Camera last = fixed(card);
  scene.hold(last, 12);
  for (int subtitles : {0, 1, 1}) {
    Camera next = fixed(style.pen.written(more, any_lines(scene, subtitles), 80, dice.whole(70, 84)));
    scene.melt(last, next, dice.whole(2, 24)), scene.hold(last = next, 12);
  }
}

// Landscapes that are hard to tell from dissolves

void tilt_to_sky(Scene &scene) {
  float speed = scene.dice.real(0.5f, 4);
  scene.hold([&, land = scene.scenery()](int t) {
    float rows = std::clamp((t - 20) * speed, 0.f, 70.f);
    return under_sky(fixed(view(land, 0, -rows)), {110, 160, 230}, rows)(t);
  }, 30 + 70 / speed);
}

void brief_landscape(Scene &scene) {
  Dice &dice = scene.dice;
  scene.grain = dice.chance(0.5f) ? 0 : scene.grain;
  Camera first = scene.still(), second = under_sky(still_or_walk(scene)), third = scene.still();
  scene.hold(first, 16), scene.dissolve(first, 1, second, 1, dice.whole(1, 48));
  scene.hold(second, dice.whole(8, 16)), scene.dissolve(second, 1, third, 1, dice.whole(1, 48)), scene.hold(third, 16);
}

const std::vector<Case> cases = {
    {0, "cards: three of one line", [](Scene &s) { three_cards(s, 1); }, 100},
    {1, "cards: three of two lines", [](Scene &s) { three_cards(s, 2); }, 100},
    {2, "cards: credits that roll a pixel a frame", plain_roll, 100},
    {3, "cards: a white flash on one", flash_on_card, 100},
    {4, "cards: two captions over a scene", two_captions, 100},
    {5, "cards: any, on any ground", any_cards, 100},
    {6, "cards: some with the same heading", cards_with_one_heading, 100},
    {7, "cards: some with bare ground between", cards_with_gaps, 100},
    {8, "cards: any flash on each", flashes_among_cards, 100},
    {9, "cards: a flash between two", flash_between_cards, 100},
    {10, "cards: any rolling credits", any_roll, 100},
    {11, "cards: lines that are added", lines_added, 100},
    {12, "cards: captions over any scene", any_captions, 100},
    {13, "cards: subtitles and logos on a plain ground", subtitles_and_logos, 100},
    {14, "cards: two with a fade between", cards_that_fade, 100, 3},
    {15, "grain: a fade out and in", grainy_fade, 100},
    {16, "grain: any fade, with up to 16 levels", [](Scene &s) { any_grainy_fade(s, 1, 24); }, 100, 2},
    {17, "grain: the same with no blank frame", [](Scene &s) { any_grainy_fade(s, 0, 0); }, 100, 2},
    {18, "grain: a plain shot between two cuts", grainy_plain_shot, 100},
    {19, "grain: a dissolve into a dark shot", grainy_dissolve_to_dark, 100, 2},
    {20, "whips: one that goes down", [](Scene &s) { plain_whip(s, tau / 4, {15, 45, 75, 75, 45, 15}); }, 100},
    {21, "whips: one that goes sideways", [](Scene &s) { plain_whip(s, 0, {30, 100, 150, 150, 100, 30}); }, 100},
    {22, "whips: any, in any direction", whip_in_shot, 100},
    {23, "whips: one just before a cut", [](Scene &s) { whip_near_transition(s, 0); }, 100},
    {24, "whips: one just before a dissolve", [](Scene &s) { whip_near_transition(s, s.dice.whole(4, 24)); }, 100, 2},
    {25, "whips: short transitions between streaked scenes", transitions_of_streaks, 100, 1},
    {26, "crowds: the longest flash", flash_over_crowd, 100},
    {27, "crowds: any two flashes over any", any_flashes_over_crowd, 100},
    {28, "crowds: a cut on a flash, to or from a still scene", crowd_and_still, 85},
    {29, "crowds: a cut on a flash, to one in other colors", crowds_by_day_and_night, 85},
    {30, "dissolves: four white frames in the middle", white_in_dissolve, 100},
    {31, "dissolves: any flash, between stills", flash_between_stills, 100},
    {32, "dissolves: any flash, between walks", flash_between_walks, 60, 3},
    {33, "dissolves: a cut on a flash as the light dims isn't one", dimming_cut_on_flash, 90},
    {34, "representatives: a grainy shot that ends dim and blurred", dim_ending, 100},
    {35, "representatives: any blurred part, with any grain", any_blurred_part, 100},
    {36, "representatives: the one sharp frame of a grainy shot", one_sharp_frame, 100},
    {37, "blacks: a fade out to a long one", fade_out_to_long_black, 100},
    {38, "blacks: a fade in from a long one", fade_in_from_long_black, 100},
    {39, "blacks: 72 frames between two fades", [](Scene &s) { fades_around_black(s, 72); }, 100},
    {40, "blacks: 73 frames between two fades", [](Scene &s) { fades_around_black(s, 73); }, 100},
    {41, "blacks: any fade beside any long pause", any_fade_and_long_pause, 80, 3},
    {42, "dimming: a fade at a gamma of 2.2", [](Scene &s) { fade_at_gamma(s, 2.2f, 24); }, 100, 4},
    {43, "dimming: a fade at a gamma of 2.4", [](Scene &s) { fade_at_gamma(s, 2.4f, 24); }, 100, 4},
    {44, "dimming: a fade of 12 steps each way", [](Scene &s) { fade_at_gamma(s, 2.2f, 12); }, 100, 4},
    {45, "dimming: a fade of 48 steps each way", [](Scene &s) { fade_at_gamma(s, 2.4f, 48); }, 100, 4},
    {46, "dimming: a light that stays, and then a cut to black", dim_stay_and_cut, 100},
    {47, "dimming: any that goes right up to black", any_dimming_to_black, 90, 4},
    {48, "dimming: any light that stays beside black", any_light_beside_black, 100},
    {49, "dimming: cuts between black and any movement", any_takes_beside_black, 100},
    {50, "dimming: a black flash in a change of light", black_flash_as_light_dims, 100},
    {51, "landscapes: one between two dissolves", landscape_between_dissolves, 100, 3},
    {52, "landscapes: a fade between two", fade_between_landscapes, 100, 3},
    {53, "landscapes: subtitles and a logo over a fade aren't one", fade_under_lettering, 100, 3},
    {54, "landscapes: any, between any two transitions", any_landscape_and_transitions, 80, 3},
    {55, "landscapes: any subtitles or bars over any fade", any_dressed_fade, 100, 3},
    {56, "landscapes: lights, flashes and titles don't split one", life_in_landscape, 90},
    {57, "volleys: ten flashes over a walk", [](Scene &s) { ten_flashes(s, s.walk(), 262); }, 100},
    {58, "volleys: ten flashes over a walk and a pan", [](Scene &s) { ten_flashes(s, s.track(), 262); }, 100},
    {59, "volleys: ten flashes, and later a cut", ten_flashes_and_cut, 100},
    {60, "volleys: two flashes over a walk", [](Scene &s) { two_flashes(s, s.walk()); }, 100},
    {61, "volleys: any over a walk and any slow pan", [](Scene &s) { volley_over(s, s.walk(s.dice.whole(-3, 3))); }, 100},
    {62, "volleys: any over a walk and any quick pan", [](Scene &s) { volley_over(s, s.walk(s.dice.whole(-12, 12))); }, 90},
    {63, "volleys: any over any movement", [](Scene &s) { volley_over(s, s.any_take()); }, 90},
    {64, "volleys: a cut in the middle of one", cut_in_volley, 90},
    {65, "volleys: a cut on a flash in the middle of one", cut_on_flash_in_volley, 85},
    {66, "titles: a dissolve on black", [](Scene &s) { dissolve_cards(s, {}, {}, 24); }, 100, 2},
    {67, "titles: a dissolve of 8 frames", [](Scene &s) { dissolve_cards(s, {}, {}, 8); }, 100, 2},
    {68, "titles: a dissolve of 48 frames", [](Scene &s) { dissolve_cards(s, {}, {}, 48); }, 100, 2},
    {69, "titles: a dissolve from blue to red", [](Scene &s) { dissolve_cards(s, {20, 40, 160}, {160, 20, 20}, 24); }, 100, 2},
    {70, "titles: a dissolve between captions isn't one", dissolve_captions, 100},
    {71, "titles: any dissolve between any two", any_card_dissolve, 90, 2},
    {72, "titles: any dissolve between captions", any_melting_captions, 100},
    {73, "titles: any line or subtitle that dissolves onto one", card_that_grows, 100},
    {74, "landscapes: a tilt up to the sky", tilt_to_sky, 90},
    {75, "landscapes: a brief one between any two dissolves", brief_landscape, 90, 3},
    {76, "volleys: two flashes as the actor turns back", [](Scene &s) { two_flashes(s, Scene(5).walk()); }, 100},
};

}  // namespace

int main(int argc, char **argv) { return run(cases, 15, argc, argv); }
