import ./footage {
  Scene, black, blend, cool, fade_between, fade_in, fade_out, flat, hold, lit, transitions, warm,
  white,
}

test "a fade out, a pause and a fade in are one transition" {
  (first, second) = (Scene.new(1, warm), Scene.new(2, cool))
  (color, ramp, pause) = (each(black, white), each(2, 12, 48), each(1, 20))
  film = first.still(15)
    + fade_between(first.still(ramp), pause, second.still(ramp), color)
    + second.still(15)
  expect transitions(film) == "fade 15-{15 + 2 * ramp + pause}"
}

test "a film may open and close with a fade" {
  (scene, dark) = (Scene.new(1, warm), hold(flat(black), 5))
  film = dark + fade_in(scene.still(10), black) + scene.still(20) + fade_out(scene.still(10), black)
  expect transitions(film + dark) == "fade 0-15, fade 35-50"
}

test "a fade is followed through a pan, and through repeated frames" {
  pan = Scene.new(1, warm).pan(30, 4)
  film = pan[..18] + fade_out(pan[18..], black) + hold(flat(black), 3)
  expect transitions(film) == "fade 18-33"
  expect transitions(film.flat_map(image => hold(image, 2))) == "fade 36-66"
}

test "a fade may end with a cut" {
  scene = Scene.new(1, warm)
  film = scene.still(15) + fade_out(scene.still(10), black) + hold(flat(black), 5)
  expect transitions(film + Scene.new(2, cool).still(15)) == "fade 15-30"
}

test "a fade out and back in to the same picture is still a fade" {
  scene = Scene.new(1, warm)
  dip = fade_between(scene.still(10), 1, scene.still(10), black)
  expect transitions(scene.still(15) + dip + scene.still(15)) == "fade 15-36"
}

test "more than three seconds of black is a shot between two fades" {
  scene = Scene.new(1, warm)
  pause = each(72, 73)
  film =
    scene.still(15) + fade_between(scene.still(10), pause, scene.still(10), black) + scene.still(15)
  expect transitions(film) == if pause == 72 { "fade 15-107" } else { "fade 15-25, fade 98-108" }
}

test "black with a cut at each end is a shot" {
  film = Scene.new(1, warm).still(15) + hold(flat(black), 10) + Scene.new(2, cool).still(15)
  expect transitions(film) == "cut 15, cut 25"
}

test "a picture that slides up into an empty frame isn't a fade" {
  strip = flat(black) + Scene.new(1, warm).view()
  size = strip.size / 2
  slide = List.filled_by(55, row => copy strip[row * footage.stride..][..size])
  expect not transitions(hold(flat(black), 10) + slide).contains("fade")
}

test "a dip with no blank frame is one fade" {
  (first, second, color) = (Scene.new(3, warm), Scene.new(4, cool), each(black, white))
  dip = fade_between(first.still(12), 0, second.still(12), color)
  expect transitions(first.still(48) + dip + second.still(48)) == "fade 48-72"
}

test "a fade out with no blank frame may end with a cut" {
  (first, second) = (Scene.new(1, warm), Scene.new(2, cool))
  expect transitions(first.still(48) + fade_out(first.still(12), black) + second.still(48))
    == "fade 48-60"
}

test "a film may open and close with a fade that has no blank frame" {
  scene = Scene.new(1, warm)
  film = fade_in(scene.still(12), black) + scene.still(48) + fade_out(scene.still(12), black)
  expect transitions(film) == "fade 0-12, fade 60-72"
}

test "a light that dims to half isn't a fade" {
  room = Scene.new(1, warm).view()
  dim = lit(room, 50)
  expect transitions(hold(room, 48) + blend(hold(room, 12), hold(dim, 12)) + hold(dim, 48)) == ""
}

test "a dip may be as short as one frame on each side" {
  (first, second, ramp) = (Scene.new(3, warm), Scene.new(4, cool), each(1, 2, 3))
  dip = fade_between(first.still(ramp), 0, second.still(ramp), black)
  expect transitions(first.still(12) + dip + second.still(12)) == "fade 12-{12 + 2 * ramp}"
}

test "a dip that comes back to the same picture is a fade if it's longer than a flash" {
  (scene, color, ramp, pause) = (Scene.new(3, warm), each(black, white), each(4, 6, 12), each(0, 1))
  dip = fade_between(scene.still(ramp), pause, scene.still(ramp), color)
  expect transitions(scene.still(12) + dip + scene.still(12)) == "fade 12-{12 + dip.size}"
}

test "a picture that stays where its fade ended has faded if next to nothing is left of it" {
  scene = Scene.new(3, warm)
  (long, short) = (fade_out(scene.still(12), black), fade_out(scene.still(2), black))
  expect transitions(scene.still(12) + long + hold(long[11], 12)) == "fade 12-24"
  expect transitions(scene.still(12) + short + hold(short[1], 12)) == ""
}

test "a short dissolve into a faint picture isn't a fade" {
  (first, second) = (Scene.new(3, warm).still(12), hold(lit(Scene.new(4, cool).view(), 30), 12))
  expect not transitions(first + blend(first[..1], second[..1]) + second).contains("fade")
}

test "a washed-out frame at a cut is a flash, and not a fade of one frame" {
  (first, second) = (Scene.new(3, warm), Scene.new(4, cool))
  washed = fade_in(second.still(4), white)[..1]
  expect not transitions(first.still(12) + washed + second.still(12)).contains("fade")
}

test "a dim picture's fade to white has all of its frames, though the last few are blank" {
  (dim, ramp) = (lit(Scene.new(3, cool).view(), each(30, 50)), each(8, 12, 14))
  film = hold(dim, 12) + fade_out(hold(dim, ramp), white) + Scene.new(4, warm).still(12)
  expect transitions(film) == "fade 12-{12 + ramp}"
  expect transitions(film.reversed()) == "fade 12-{12 + ramp}"
}

test "a flash in a fade or just before it doesn't hide it" {
  (scene, flash_at) = (Scene.new(3, cool), each(10, 16))
  var film = scene.still(12) + fade_out(scene.still(12), black) + hold(flat(black), each(0, 3))
  film[flash_at] = flat(white)
  expect transitions(film) == "fade 12-{film.size}"
}

test "a dissolve out of a very dark shot isn't a fade" {
  (night, day) = (hold(lit(Scene.new(3, cool).view(), 8), 12), Scene.new(4, warm).still(12))
  bright = day.map(image => lit(image, 130))
  expect not transitions(night + blend(night[..7], bright[..7]) + bright).contains("fade")
}

test "a single faded frame is a fade only if it's about halfway" {
  (first, second) = (Scene.new(1, warm), Scene.new(11, cool))
  (percent, is_fade) = each((30, false), (38, false), (42, true), (53, true), (60, false))
  film = first.still(12) + [lit(first.view(), percent)] + second.still(12)
  expect transitions(film) == if is_fade { "fade 12-13" } else { "cut 13" }
}

test "a picture that's cut away has faded if about one more step would have reached black" {
  (first, second) = (Scene.new(1, warm), Scene.new(11, cool))

  // Five even steps to 16% leave one more, and five to 23% leave one and a half.
  (percent, expected) = each((16, "fade 12-17"), (23, "cut 17"))
  faint = lit(first.view(), percent)
  film = first.still(12) + blend(first.still(4), hold(faint, 4)) + [faint] + second.still(12)
  expect transitions(film) == expected
}

test "a flash of several frames doesn't cut a fade short" {
  scene = Scene.new(3, cool)
  var film = scene.still(12) + fade_out(scene.still(24), black) + hold(flat(black), 3)
  film[28..31].fill(flat(white))
  expect transitions(film) == "fade 12-39"
}

test "a flash anywhere inside a fade leaves both of its ends where they are" {
  scene = Scene.new(3, cool)
  (start, length) = (each(13, 18, 24, 30, 34), each(2, 4, 6))
  var film = scene.still(12) + fade_out(scene.still(30), black) + hold(flat(black), 3)
  film[start..start + length].fill(flat(white))
  expect transitions(film) == "fade 12-45"
  expect transitions(film.reversed()) == "fade 0-33"
}

test "a flash that doubles the light just after a cut isn't a fade in" {
  room = Scene.new(3, cool).view()
  dim = lit(room, 50)
  expect transitions(Scene.new(1, warm).still(12) + [dim, room] + hold(dim, 12)) == "cut 12"
}

test "grain isn't contrast, so a grainy black is blank and belongs to its fade" {
  scene = Scene.new(3, warm)
  dark = footage.grainy(flat([16; 3]), 6, each(4, 8))
  expect transitions(scene.still(12) + fade_out(scene.still(12), [16; 3]) + dark) == "fade 12-30"
}

test "a picture that keeps dimming right up to black has faded, if it's down to under 85%" {
  room = Scene.new(3, warm).view()
  (percent, expected) = each((50, "fade 12-30"), (84, "fade 12-30"), (86, "cut 18"))
  dim = lit(room, percent)
  film = hold(room, 12) + blend(hold(room, 5), hold(dim, 5)) + [dim] + hold(flat(black), 12)
  expect transitions(film) == expected
}

test "a dimmed picture has stayed if it's shown three times before the black" {
  room = Scene.new(3, warm).view()
  dim = lit(room, 50)
  film = hold(room, 12) + blend(hold(room, 5), hold(dim, 5)) + hold(dim, 3) + hold(flat(black), 12)
  expect transitions(film) == "cut 20"
  expect transitions(film.reversed()) == "cut 12"
}

test "a black frame at the bottom of a steep fade is no flash, though the same picture follows" {
  room = Scene.new(3, warm).view()
  fall = [95, 89, 83, 77, 69, 61, 51, 37].map(percent => lit(room, percent))
  film = hold(room, 12) + fall + hold(flat(black), each(1, 3)) + fall.reversed() + hold(room, 12)
  expect transitions(film) == "fade 12-{film.size - 12}"
}
