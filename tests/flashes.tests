import random
import ../shotfinder { Settings }
import ./footage { Image, Scene, black, churn, cool, flat, hold, lit, transitions, warm, white }

test "a flash of up to a quarter of a second is no transition" {
  scene = Scene.new(1, warm)
  flash = each(flat(white), flat(black), lit(scene.view(), 400), Scene.new(2, cool).view())
  expect transitions(scene.still(12) + hold(flash, each(1, 2, 6)) + scene.still(12)) == ""
}

test "a picture that stays for longer is a shot" {
  scene = Scene.new(1, warm)
  film = scene.still(12) + Scene.new(2, cool).still(7) + scene.still(12)
  expect transitions(film) == "cut 12, cut 19"
  expect transitions(film, Settings { ..footage.settings, longest_flash: 7 }) == ""
}

test "a flash next to either end of the film is no transition" {
  scene = Scene.new(1, warm)
  expect transitions(scene.still(each(1, 40)) + hold(flat(white), 6) + scene.still(each(1, 40)))
    == ""
}

test "a flash that dies away during a pan is no transition" {
  var film = Scene.new(1, warm).pan(30, each(1, 5))
  for age, percent in [5000, 600, 300, 170, 120] { film[12 + age] = lit(film[12 + age], percent) }
  expect transitions(film) == ""
}

test "a flash over a scene that never looks the same twice is no transition" {
  var film = churn(24, cool)
  film[10..10 + each(1, 4)].fill(flat(white))
  expect transitions(film) == ""
}

test "lightning in the dark is no transition" {
  expect transitions(hold(flat(black), 12) + Scene.new(1, cool).still(3) + hold(flat(black), 12))
    == ""
}

test "a volley of flashes doesn't hide a cut" {
  (first, second, flash) = (Scene.new(1, warm).view(), Scene.new(2, cool).view(), flat(white))
  expect transitions([first, flash].repeat(8) + [first] + [second, flash].repeat(8) + [second])
    == "cut 17"
}

test "a flash that's followed by another picture does divide the shots" {
  film = Scene.new(1, warm).still(12) + [flat(white)] + Scene.new(2, cool).still(12)
  expect transitions(film) == "cut 12, cut 13"
}

test "a cut on a flash stays there when more flashes follow" {
  (first, second) = (Scene.new(1, warm), Scene.new(2, cool))
  flash = [flat(each(white, black))]
  volley = each(second.still(3) + flash, (second.still(4) + flash).repeat(10))
  expect transitions(first.still(48) + flash + volley + second.still(48)) == "cut 48, cut 49"
}

test "a cut between two flashes stays between them" {
  (first, second, flash) = (Scene.new(1, warm), Scene.new(2, cool), [flat(white)])
  film = first.still(48) + flash + first.still(2) + second.still(2) + flash + second.still(48)
  expect transitions(film) == "cut 51"
}

test "lightning that strikes twice in the dark is no transition" {
  (dark, strike) = (flat(black), Scene.new(2, cool).still(3))
  expect transitions(hold(dark, 48) + strike + hold(dark, 2) + strike + hold(dark, 48)) == ""
}

test "a flash between two scenes with the same colors doesn't hide the cut" {
  (first, second, third) = (Scene.new(1, warm), Scene.new(2, warm), Scene.new(3, warm))
  flash = [flat(white)]
  expect transitions(first.still(12) + second.still(3) + flash + third.still(12))
    == "cut 12, cut 15, cut 16"
  expect transitions(first.still(12) + flash + first.still(2) + flash + third.still(12))
    == "cut 15, cut 16"
}

test "a scene that never looks the same twice may have a flash just after a cut or another flash" {
  var busy = churn(24, cool)
  for at in [1, 8, 10, 12, 14] { busy[at] = flat(white) }
  expect transitions(Scene.new(1, warm).still(12) + busy) == "cut 12"
}

test "flashes at both ends of a short shot don't make its scene seem too busy for a cut" {
  (first, second, third) = (Scene.new(1, warm), Scene.new(2, cool), Scene.new(3, warm))
  film = first.still(12) + [flat(white)] + second.still(3) + [flat(each(white, black))]
  expect transitions(film + third.still(12)) == "cut 12, cut 13, cut 16, cut 17"
}

test "a flash soon after a cut to a streaky picture doesn't make the cut a whip pan" {
  streaks = Scene.new(2, warm).smear(0, 30)
  film = Scene.new(1, warm).still(12) + hold(streaks, 8) + [flat(white)] + hold(streaks, 12)
  expect transitions(film) == "cut 12"
}

test "a flash between two pictures isn't a dissolve" {
  seed = each(8, 20, 22)
  film = Scene.new(seed, warm).still(12) + [flat(white)] + Scene.new(seed + 1, warm).still(12)
  expect transitions(film) == "cut 12, cut 13"
}

type Look = plain(u8) | static(u8) | scenery(u8)
type Flash = List<Look> where 1 <= it.size <= 6
type Pause = Int where 1 <= it <= 30

fn image_of(look: Look) -> Image {
  match look {
    :plain(gray) => flat([gray, gray, gray])
    :scenery(seed) => Scene.new(seed, cool).view()
    :static(seed) => {
      var rng = random.new(seed)
      rng.bytes(footage.stride * footage.height)
    }
  }
}

test "whatever the picture and whatever the flash, there's one shot" (
  look: Look,
  flash: Flash,
  before: Pause,
  after: Pause,
) {
  steady = image_of(look)
  expect transitions(hold(steady, before) + flash.map(image_of) + hold(steady, after)) == ""
}

test "the picture may come back darker, while the camera's exposure recovers" {
  room = Scene.new(1, warm).view()
  expect transitions(hold(room, 12) + hold(flat(white), 2) + hold(lit(room, 60), 12)) == ""
}

test "a flash is no transition, though an actor and the camera go on moving behind it" {
  var film = Scene.new(each(1..4), warm).with_actor(Scene.new(50, cool), 30, each(0, 3, 8))
  film[12..18].fill(flat(white))
  expect transitions(film) == ""
}

test "a flash is no transition, though the pan behind it leaves little of the view" {
  var film = Scene.new(each(1, 4, 5, 12), warm).with_actor(Scene.new(50, cool), 22, 3)
  film[8..14].fill(flat(white))
  expect transitions(film) == ""
}
