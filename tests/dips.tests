// Draws short fades, which may have no blank frame, and changes of light that aren't fades.

import ../shotfinder { Settings }
import ./footage {
  Clip, Scene, black, cool, fade_between, fade_out, faded, flat, hold, lit, transitions, warm,
}
import ../src/thumbnail { Color }

type Tenths = Int where 1 <= it <= 10

// Some frames that come up from a flat color in even steps, starting `offset` of a step from it.
data Ramp { length: Length, offset: Tenths }
type Length = Int where 2 <= it <= 14

// A picture that comes up along a ramp, if there is one, and then stays for eight frames.
fn rise(scene: Scene, speed: Int, color: Color, ramp: Ramp?) -> Clip {
  Ramp { length, offset } = ramp else return scene.pan(8, speed)
  var clip = scene.pan(length + 8, speed)
  for at in 0..length {
    clip[at] = faded(clip[at], color, F64(10 * at + offset) / F64(10 * length + offset))
  }

  clip
}

type Speed = Int where 0 <= it <= 1
type Sides = both(Ramp, Ramp) | only_out(Ramp) | only_in(Ramp)

test "a steady fade has all of its partly faded frames, wherever its flat moment falls" (
  color: Color,
  sides: Sides,
  speed: Speed,
  is_doubled: Bool,
  is_alone: Bool,
) {
  (out, back): (Ramp?, Ramp?) = match sides {
    :both(one, other) => (one, other)
    :only_out(ramp) => (ramp, none)
    :only_in(ramp) => (none, ramp)
  }

  // The side that doesn't fade has another shot, or else it's an end of the film.
  first = if out is none and is_alone {
    Clip()
  } else {
    rise(Scene.new(3, warm), speed, color, out).reversed()
  }

  second = if back is none and is_alone {
    Clip()
  } else {
    rise(Scene.new(4, cool), speed, color, back)
  }

  (start, end) = (first.size - (out?.length else 0), first.size + (back?.length else 0))
  copies = if is_doubled { 2 } else { 1 }
  expect transitions((first + second).flat_map(image => hold(image, copies)))
    == "fade {copies * start}-{copies * end}"
}

test "a panning picture's fade doesn't grow by being taken for a dissolve first" {
  color: Color = [11, 22, 22]
  fall = rise(Scene.new(3, warm), 1, color, Ramp { length: 13, offset: 5 }).reversed()
  climb = rise(Scene.new(4, cool), 1, color, Ramp { length: 6, offset: 5 })
  expect transitions(fall + climb) == "fade 8-27"
}

type Percent = Int where 20 <= it <= 90

test "a light that changes part of the way and stays is no transition" (
  level: Percent,
  length: Length,
  is_rising: Bool,
) {
  room = Scene.new(3, warm).view()
  film = List.filled_by(length + 16, at => {
    done = F64((at - 8).clamp(0, length)) / F64(length)
    faded(room, black, 1.0 - done * F64(100 - level) / 100.0)
  })

  expect transitions(if is_rising { film.reversed() } else { film }) == ""
}

test "a picture that's two steps short of flat when it's cut hasn't faded" (
  color: Color,
  length: Length,
) {
  fall = rise(Scene.new(3, warm), 0, color, Ramp { length, offset: 10 })[1..].reversed()
  expect transitions(fall + Scene.new(4, cool).still(8)) == "cut {fall.size}"
}

type Brief = Int where 1 <= it <= 3

test "a dip that's as brief as a flash, and comes back to the same picture, is no transition" (
  color: Color,
  down: Brief,
  up: Brief,
) {
  room = Scene.new(3, warm).view()
  fall = List.filled_by(down, at => faded(room, color, F64(down - at) / F64(down + 1)))
  climb = List.filled_by(up, at => faded(room, color, F64(at + 1) / F64(up + 1)))
  expect transitions(hold(room, 8) + fall + climb + hold(room, 8)) == ""
}

test "a dark picture that dips for a quarter of a second at 60 frames a second hasn't faded" {
  room = lit(Scene.new(3, warm).view(), 10)
  settings = Settings.new(footage.width, footage.height, 60.0)
  dip = fade_between(hold(room, 9), 0, hold(room, 6), black)
  expect transitions(hold(room, 8) + dip + hold(room, 8), settings) == ""
}

test "however dark or gentle a dip is, it's no transition if it's as brief as a flash" {
  room = lit(Scene.new(3, warm).view(), each(10, 15, 25, 50))
  (down, blank, up) = each((5, 1, 0), (3, 0, 3), (7, 1, 7), (8, 3, 2), (9, 0, 6))
  dip = fade_between(hold(room, down), blank, hold(room, up), black)
  settings = Settings { ..footage.settings, longest_flash: u8(dip.size) }
  expect transitions(hold(room, 8) + dip + hold(room, 8), settings) == ""
}

test "a dark picture's fade is found, though its blank frames look like a flash" {
  room = lit(Scene.new(3, warm).view(), 15)
  dip = fade_between(hold(room, 8), 3, hold(room, 2), black)
  expect transitions(hold(room, 8) + dip + hold(room, 8)) == "fade 8-21"
}

test "a dark picture's dip is a fade if it's longer than a flash" {
  room = lit(Scene.new(3, warm).view(), each(15, 20, 30, 50))
  (down, blank, up) = (each(3, 5, 8), each(1, 3), each(3, 6))
  dip = fade_between(hold(room, down), blank, hold(room, up), black)
  expect transitions(hold(room, 8) + dip + hold(room, 8)) == "fade 8-{8 + dip.size}"
}

type SlowLength = Int where 4 <= it <= 14
type Strength = Int where 20 <= it <= 100
type Pause = Int where 1 <= it <= 20
type Lead = whole | cut_to | film_starts

// With a limit of 16 frames, some of these pauses belong to the fade and some are shots.
test "no shot is made only of a fade's partly faded frames" (
  length: SlowLength,
  strength: Strength,
  pause: Pause,
  lead: Lead,
  is_white: Bool,
  is_reversed: Bool,
) {
  (room, color) =
    (lit(Scene.new(3, warm).view(), strength), if is_white { footage.white } else { black })
  ramp = fade_out(hold(room, length), color)

  // Unless the picture is seen whole, it's already fading when it comes on.
  before = match lead {
    :whole => hold(room, 8)
    :cut_to => Scene.new(4, cool).still(8)
    :film_starts => Clip()
  }

  var film = before + ramp + hold(flat(color), pause)
  if is_reversed { film.reverse() }
  for segment in footage.divide(film, Settings { ..footage.settings, longest_transition: 16 }) {
    expect segment.kind != :shot or film[segment.start..segment.end].any(one => not ramp.has(one))
  }
}
