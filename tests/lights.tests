// Changes the light on scenes in which an actor or the camera moves.

import ./footage { Clip, Image, Scene, blend, cool, green, hold, lit, transitions, warm }

// An actor in front of a fixed camera, and of one that pans.
fn walk(seed: Int, count: Int) -> Clip { take_of(seed, count, 0) }
fn track(seed: Int, count: Int) -> Clip { take_of(seed, count, 1) }

fn take_of(seed: Int, count: Int, speed: Int) -> Clip {
  Scene.new(seed, if seed % 2 == 0 { warm } else { cool })
    .with_actor(Scene.new(seed + 50, green), count, speed)
}

// A light's strength in percent, for each of some frames.
fn steady(percent: Int, count: Int) -> List<Int> { List.filled(count, percent) }

fn ramp(from: Int, to: Int, count: Int) -> List<Int> {
  List.filled_by(count, at => from + (to - from) * (at + 1) / (count + 1))
}

fn under(light: [Int], clip: Clip) -> Clip {
  List.filled_by(clip.size, at => lit(clip[at], light[at]))
}

test "lights that come up on a walking actor are no transition" {
  light = steady(33, 48) + ramp(33, 100, 24) + steady(100, 48)
  expect transitions(under(light, walk(each(1..4), 120))) == ""
}

test "lights that dim to half during a tracking shot are no transition" {
  light = steady(100, 48) + ramp(100, 50, 24) + steady(50, 48)
  expect transitions(under(light, track(each(1..4), 120))) == ""
}

test "lights that slowly dim to a quarter during a tracking shot are no transition" {
  light = steady(100, 48) + ramp(100, 25, 48) + steady(25, 48)
  expect transitions(under(light, track(each(1..4), 144))) == ""
}

test "lights that sag and recover during a tracking shot are no transition" {
  sag = ramp(100, 33, 12) + steady(33, 12) + ramp(33, 100, 12)
  expect transitions(under(steady(100, 48) + sag + steady(100, 48), track(each(1..4), 132))) == ""
}

test "a cut is found while the lights are dimming" {
  dimming = under(steady(100, 48) + ramp(100, 33, 24), track(1, 72))
  expect transitions(dimming + track(each(2, 3), 48)) == "cut 72"
}

test "a tracking shot that dims all the way has faded" {
  light = steady(100, 48) + ramp(100, 0, 24)
  expect transitions(under(light, track(each(1..4), 72))) == "fade 48-72"
}

test "a dissolve into or out of a dark shot is found, with an actor in each" {
  (day, night) = (walk(1, 72), under(steady(33, 72), walk(each(2, 3), 72)))
  film = day[..48] + blend(day[48..], night[..24]) + night[24..]
  expect transitions(film) == "dissolve 48-72"
  expect transitions(film.reversed()) == "dissolve 48-72"
}

test "a flash doesn't make a change of light a dissolve" {
  var film = under(steady(100, 24) + ramp(100, 25, 48) + steady(25, 24), track(1, 96))
  film[each(30, 48, 66)] = footage.flat(footage.white)
  expect transitions(film) == ""
}

test "a dissolve between two takes of one view is a light if one of them is darker" {
  (first, second) = (walk(1, 48), under(steady(33, 48), walk(1, 72)[24..].reversed()))
  expect transitions(first[..24] + blend(first[24..], second[..24]) + second[24..]) == ""
}

test "a dissolve is found, though the light goes on dimming after it" {
  light = steady(70, 24) + ramp(70, 30, 12) + steady(30, 24)
  (first, second) = (walk(1, 48), under(light, walk(2, 60)))
  film = first[..24] + blend(first[24..], second[..24]) + second[24..]
  expect transitions(film) == "dissolve 24-48"
}

test "a dissolve into a dark shot is found, though both scenes have the same horizon" {
  (day, night) = (walk(1, 48).map(outdoors), under(steady(33, 48), walk(2, 48).map(outdoors)))
  expect transitions(day[..24] + blend(day[24..], night[..24]) + night[24..]) == "dissolve 24-48"
}

// The same image, with open sky and grass in its right half.
fn outdoors(image: Image) -> Image {
  List.filled_by(image.size, at => {
    color = if at < image.size * 2 / 5 { footage.white } else { green }
    if at % footage.stride < footage.stride / 2 { image[at] } else { color[at % 3] }
  })
}

test "a light that's switched part of the way on a soft, moving scene isn't a cut" {
  film = under(steady(100, 16) + steady(each(25, 33), 16), track(each(1..4), 32).map(hazy))
  expect transitions(film) == ""
  expect transitions(film.reversed()) == ""
}

// The same image, with a quarter of its contrast.
fn hazy(image: Image) -> Image { image.map(level => level / 4 + 120) }

// Another take of the same view, just as bright, in which the leftmost `columns` are mirrored.
fn retake(image: Image, columns: Int) -> Image {
  List.filled_by(image.size, at => {
    x = at % footage.stride / 3
    if x < columns { image[at + 3 * (columns - 1 - 2 * x)] } else { image[at] }
  })
}

test "a dissolve to another take is a light from 85% of the brightness down to a tenth" {
  view = Scene.new(each(1, 3), warm).view()
  (percent, expected) = each((86, "dissolve 12-24"), (84, ""), (11, ""), (9, "dissolve 12-24"))
  (first, second) = (hold(view, 12), hold(lit(retake(view, 72), percent), 12))
  film = first + blend(first, second) + second
  expect transitions(film) == expected
  expect transitions(film.reversed()) == expected
}

test "a cut to another take is a light under 85% of the brightness, if little has moved" {
  // In these scenes, that's enough of a change for a cut, and most of the view is still there.
  view = Scene.new(each(9, 20), warm).view()
  (percent, expected) = each((86, "cut 12"), (84, ""))
  film = hold(view, 12) + hold(lit(retake(view, 38), percent), 12)
  expect transitions(film) == expected
  expect transitions(film.reversed()) == expected
}

test "a light that's switched down to a tenth or less is a cut" {
  view = Scene.new(each(1..4), warm).view()
  (percent, expected) = each((11, ""), (9, "cut 12"))
  film = hold(view, 12) + hold(lit(view, percent), 12)
  expect transitions(film) == expected
  expect transitions(film.reversed()) == expected
}

test "a dissolve into a dark shot is found, though the light was already dimming" {
  light = steady(100, 24) + ramp(100, 45, 24) + steady(45, 12)
  (first, second) = (under(light, walk(1, 60)), under(steady(25, 36), walk(each(2, 3), 36)))
  film = first[..48] + blend(first[48..], second[..12]) + second[12..]
  found = footage.divide(film).filter(segment => segment.kind != :shot)
  expect found.size == 1 and found[0].kind == :dissolve
  expect found[0].start <= 49 and 59 <= found[0].end <= 61
}

test "a cut to a darker take is found if much of the view has changed" {
  view = Scene.new(each(1..4), warm).view()
  film = hold(view, 12) + hold(lit(retake(view, 54), 50), 12)
  expect transitions(film) == "cut 12"
  expect transitions(film.reversed()) == "cut 12"
}

// In black and white, no colors help to tell two scenes apart.
fn gray(image: Image) -> Image { List.filled_by(image.size, at => image[at / 3 * 3 + 1]) }

test "a cut or a dissolve to a darker scene is found in black and white" {
  seed = each(1..7)
  day = hold(gray(Scene.new(seed, warm).view()), 12)
  night = hold(lit(gray(Scene.new(seed + 20, warm).view()), each(25, 60)), 12)
  expect transitions(day + night) == "cut 12"
  expect transitions(day + blend(day, night) + night) == "dissolve 12-24"
}
