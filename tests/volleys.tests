// Films in which flashes come thick and fast around the cuts.

import ./footage { Clip, Image, Scene, black, cool, flat, hold, lit, transitions, warm, white }

// Each of these is flat, or brighter than any shot.
type Look = white_out | black_out | glare

fn image_of(look: Look) -> Image {
  match look {
    :white_out => flat(white)
    :black_out => flat(black)
    :glare => Scene.new(99, [200, 215, 200]).view()
  }
}

// A dim picture and a bright one, which take turns for three frames and two.
fn turns(count: Int) -> Clip { (dim(3) + bright(2)).repeat(count) }

fn dim(count: Int) -> Clip { Scene.new(2, cool).still(count) }
fn bright(count: Int) -> Clip { hold(image_of(:glare), count) }
fn other(count: Int) -> Clip { Scene.new(1, warm).still(count) }

test "of two pictures that take turns after a cut, the brighter is the flash" {
  count = each(1, 5, 60)
  expect transitions(other(12) + bright(2) + turns(count) + dim(12)) == "cut 12, cut 14"
}

test "that's so even if the brighter is the one that stays, which puts the cut in the wrong place" {
  expect transitions(other(12) + turns(2) + bright(12)) == "cut 12, cut 20"
}

test "a picture that had the shot is the flash, if it takes turns with the next one and leaves" {
  (first, count) = (image_of(each(Look.all)), each(1, 12))
  expect transitions(hold(first, 12) + (dim(3) + hold(first, 2)).repeat(count) + dim(12))
    == "cut 12"
}

test "flashes within one shot make no cut, however long they go on" {
  expect transitions(bright(12) + turns(60) + bright(12)) == ""
  expect transitions(bright(2) + turns(each(1, 60))) == ""
  expect transitions(other(12) + bright(2) + turns(each(1, 16)) + bright(12)) == "cut 12"
}

test "a shot between two flashes that look alike is found, and is represented by its own picture" {
  flash = [flat(white)]
  film = other(12) + (flash + dim(4)).repeat(3) + flash + other(12)
  expect transitions(film) == "cut 12, cut 13, cut 27, cut 28"
  expect footage.divide(film).filter_map(segment => segment.representative).map(at => film[at])
    == other(1) + flash + dim(1) + flash + other(1)
}

test "a film may open on a flash" {
  expect transitions(bright(2) + turns(2) + dim(12)) == "cut 2"
}

type FlashLength = Int where 1 <= it <= 6

// How long a shot is in view at a time, which may be less than a flash's limit or more.
type Stay = Int where 1 <= it <= 8
type LongestStay = Int where 3 <= it <= 8

data Flash { length: FlashLength, stay: Stay }
type Volley = List<Flash> where it.size <= 2

// A shot may be cut to on a flash, and has more flashes on either side of its middle.
data Shot { is_warm: Bool, lead: FlashLength?, early: Volley, middle: LongestStay, late: Volley }
type Shots = List<Shot> where 1 <= it.size <= 3

test "wherever the flashes fall, the cuts are where the picture changes" (
  look: Look,
  shots: Shots,
  last_lead: FlashLength?,
) {
  flash = image_of(look)
  last = Shot { is_warm: true, lead: last_lead, early: [], middle: 8, late: [] }
  var film = Scene.new(0, warm).still(8), cuts = List<Text>()
  for number, shot in shots + [last] {
    if shot.lead is some(length) {
      cuts.push("cut {film.size}")
      film.append(hold(flash, length))
    }

    cuts.push("cut {film.size}")
    view = Scene.new(number + 1, if shot.is_warm { warm } else { cool }).view()
    for next in shot.early {
      film.append(hold(view, next.stay) + hold(flash, next.length))
    }

    film.append(hold(view, shot.middle))
    for next in shot.late {
      film.append(hold(flash, next.length) + hold(view, next.stay))
    }
  }

  expect transitions(film) == cuts.join(", ")
}

test "flashes within one shot make no cut, whatever they show and however near a cut they are" (
  is_dark: Bool,
  look: Look?,
  early: Volley,
  late: Volley,
) {
  view = if is_dark { flat(black) } else { Scene.new(2, cool).view() }
  flash = if look is some(bright) { image_of(bright) } else { lit(Scene.new(4, warm).view(), 50) }
  var shot = Clip()
  for next in early {
    shot.append(hold(view, next.stay) + hold(flash, next.length))
  }

  shot.append(hold(view, 7))
  for next in late {
    shot.append(hold(flash, next.length) + hold(view, next.stay))
  }

  film = Scene.new(1, warm).still(8) + shot + Scene.new(3, warm).still(8)
  expect transitions(film) == "cut 8, cut {8 + shot.size}"
}

test "a picture that ends the film has stayed if it's there for longer than a flash" {
  film = other(12) + bright(2) + dim(3)
  expect transitions(film + bright(7)) == "cut 12"
  expect transitions(film + bright(6)) == "cut 12, cut 14, cut 17"
}

test "a picture takes a shot over in turns, even if it changes during one of them" {
  changing = dim(2) + hold(lit(Scene.new(2, cool).view(), 40), 2) + dim(1)
  expect transitions(bright(12) + changing + bright(2) + dim(12)) == "cut 12"
}

test "a darker flash makes no cut in a brief shot, though another flash and a cut came just before" {
  (shot, dark) = (dim(1), lit(Scene.new(4, footage.green).view(), 30))
  last = Scene.new(3, [170, 60, 170]).still(24)
  film = other(24) + shot + [flat(white)] + shot + [dark] + shot + last
  expect transitions(film) == "cut 24, cut 29"
}

test "a darker flash after any other makes no cut, however brief the shot's turns are" {
  (shot, length) = (dim(each(1, 2)), each(1, 2))
  first = hold(image_of(each(Look.all)), length)
  dark = hold(lit(Scene.new(4, footage.green).view(), 30), length)
  brief = shot + first + shot + dark + shot
  expect transitions(other(12) + brief + Scene.new(3, [170, 60, 170]).still(12))
    == "cut 12, cut {12 + brief.size}"
}
