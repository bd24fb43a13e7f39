// The margin of a fade or a dissolve, in whole films. src/timeline.tests has the finer cases.

import ../shotfinder { Settings }
import ./footage {
  Clip, Scene, black, blend, cool, divide, fade_between, fade_in, fade_out, flat, green, hold, warm,
  white,
}
import ./segments { cut, dissolve, fade, shot }

fn first(count: Int) -> Clip { Scene.new(1, warm).still(count) }
fn second(count: Int) -> Clip { Scene.new(2, cool).still(count) }
fn third(count: Int) -> Clip { Scene.new(3, green).still(count) }

fn with_margin(margin: Int) -> Settings { Settings { ..footage.settings, margin } }

test "a dissolve takes its margin from both shots" {
  film = first(96) + blend(first(12), second(12)) + second(96)
  expect divide(film) == [shot(0, 96, 48), dissolve(96, 108), shot(108, 204, 156)]
  expect divide(film, with_margin(4)) == [shot(0, 92, 46), dissolve(92, 112), shot(112, 204, 158)]
}

test "a fade gets a margin, and a cut doesn't" {
  dip = fade_between(second(12), 6, third(12), black)
  film = first(96) + second(96) + dip + third(96)
  expect footage.transitions(film) == "cut 96, fade 192-222"
  expect divide(film, with_margin(6))
    == [shot(0, 96, 48), cut(96), shot(96, 186, 141), fade(186, 228), shot(228, 318, 273)]
}

test "a fade that opens or closes the film grows only on its other side" {
  film = fade_in(first(12), black) + first(120) + fade_out(first(12), black)
  expect divide(film) == [fade(0, 12), shot(12, 132, 72), fade(132, 144)]
  expect divide(film, with_margin(4)) == [fade(0, 16), shot(16, 128, 72), fade(128, 144)]
}

test "a film with only a flash and a cut is the same with any margin" {
  film = first(48) + hold(flat(white), 2) + first(46) + second(96)
  expect divide(film, with_margin(each(0, 48))) == [shot(0, 96, 12), cut(96), shot(96, 192, 144)]
}

test "a margin loses no short shot, and no cut or transition next to one" {
  film =
    first(20) + second(20) + blend(second(12), third(12)) + third(30) + fade_out(third(12), black)
  expect divide(film, with_margin(48)) == [
    shot(0, 20, 10),
    cut(20),
    shot(20, 21, 20),
    dissolve(21, 67),
    shot(67, 68, 67),
    fade(68, 94),
  ]
}

test "a sharp frame that a margin takes no longer represents its shot" {
  blurred = hold(Scene.new(1, warm).smear(0, 3), 60)
  var film = blurred + blend(blurred[..12], second(12)) + second(60)
  (film[15], film[40]) = (Scene.new(1, warm).smear(0, 2), Scene.new(1, warm).view())
  expect divide(film)[0] == shot(0, 60, 40)
  expect divide(film, with_margin(24))[0] == shot(0, 36, 15)
}
