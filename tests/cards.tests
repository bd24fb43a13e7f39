// Title cards. hosts/cpp/hard_cases/cards.hpp draws many more kinds.

import random
import ../shotfinder { Settings }
import ./footage { Image, Scene, black, flat, hold, stride, transitions, warm }

// Writes four made-up letters from a row down, which is too little to make a cut in a scene.
// They're different for each `line`.
fn written(take image: Image, line: Int, top: Int = 22) -> Image {
  var rng = random.new(line)
  for y in top..top + 7 {
    for x in 36..60 {
      if x % 6 != 5 and rng.below(5) < 2 { image[y * stride + 3 * x..][..3].fill(235) }
    }
  }

  image
}

fn card(line: Int) -> Image { written(flat(black), line) }

test "other lettering is a cut only if it stays for longer than a flash" {
  (first, second) = (hold(card(1), 10), hold(card(2), 7))
  expect transitions(first + second + first) == "cut 10, cut 17"
  expect transitions(first + second[1..] + first) == ""
  expect transitions(first + second[1..] + hold(card(3), 10)) == "cut 16"
  expect transitions(first + second) == "cut 10"
  expect transitions(first + second[1..]) == ""
}

test "lettering that keeps changing is one shot" {
  expect transitions([1, 2, 3, 4, 5].flat_map(line => hold(card(line), 4))) == ""
}

test "a line that's added to a card or taken off it makes no cut" {
  film = hold(card(1), 10) + hold(written(card(1), 2, 31), 10)
  expect transitions(film + hold(card(1), 10)) == ""
}

test "cards and credits are told apart when their pictures are repeated" {
  settings = Settings.new(footage.width, footage.height, 60.0)
  expect transitions(hold(card(1), 16) + hold(card(2), 16), settings) == "cut 16"

  roll = List.filled_by(47, moved => written(flat(black), 1, 47 - moved))
  expect transitions(roll.flat_map(image => hold(image, 3)), settings) == ""
}

test "a caption that comes on at a cut doesn't hide it" {
  (first, second) = (Scene.new(1, warm).view(), Scene.new(2, warm).view())
  dim = each(30, 100)
  film = hold(footage.lit(first, dim), 10) + hold(written(footage.lit(second, dim), 1), 10)
  expect transitions(film) == "cut 10"
}

test "a dissolve between two cards is found, also when its pictures are repeated" {
  length = each(1, 2, 12)
  mixed = footage.blend(hold(card(1), length), hold(card(2), length))
  film = hold(card(1), 10) + mixed + hold(card(2), 10)
  expect transitions(film) == "dissolve 10-{10 + length}"

  settings = Settings.new(footage.width, footage.height, 48.0)
  expect transitions(film.flat_map(image => hold(image, 2)), settings)
    == "dissolve 20-{20 + 2 * length}"
}
