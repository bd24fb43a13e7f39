import ./footage { Clip, Scene, churn, cool, flat, grainy, green, hold, lit, transitions, warm }

test "one scene has no transitions" { expect transitions(Scene.new(1, warm).still(30)) == "" }

test "a cut is at the first frame of the new shot" {
  film = Scene.new(1, warm).still(10) + Scene.new(2, cool).still(15) + Scene.new(3, green).still(9)
  expect transitions(film) == "cut 10, cut 25"
}

test "there's a cut between two plain cards" {
  expect transitions(hold(flat(warm), 10) + hold(flat(cool), 10)) == "cut 10"
}

test "a plain card that changes its level in every frame isn't a run of cuts" {
  film = List.filled_by(24, at => flat([u8(90 + 12 * (at - 6).clamp(0, 12)); 3]))
  expect transitions(film) == ""
}

test "there's a cut between two scenes with the same colors" {
  expect transitions(Scene.new(1, warm).still(10) + Scene.new(each(2..6), warm).still(10))
    == "cut 10"
}

test "a light that's switched on isn't a cut" {
  room = Scene.new(1, warm).view()
  expect transitions(hold(lit(room, 40), 15) + hold(room, 15)) == ""
}

test "a quick pan isn't a cut, even if it starts and stops at once" {
  scene = Scene.new(1, warm)
  speed = each(-40, -7, 3, 24)
  expect transitions(scene.still(10) + scene.pan(10, speed) + hold(scene.view(10 * speed), 10))
    == ""
}

test "a scene that changes all the time is one shot, with a cut at each end" {
  film = Scene.new(1, warm).still(10) + churn(20, cool) + Scene.new(2, green).still(10)
  expect transitions(film) == "cut 10, cut 30"
}

test "a busy scene is one shot even if each frame is shown twice" {
  expect transitions(churn(15, cool).flat_map(image => hold(image, 2))) == ""
}

test "a change to half of a still picture is a cut" {
  before = Scene.new(1, warm).view()
  after = before[..before.size / 2] + Scene.new(2, cool).view()[before.size / 2..]
  expect transitions(hold(before, 10) + hold(after, 10)) == "cut 10"
}

test "every cut of a fast montage is found" {
  var film = Clip()
  for shot in 0..6 {
    film.append(Scene.new(shot, [warm, cool, green][shot % 3]).still(3))
  }

  expect transitions(film) == "cut 3, cut 6, cut 9, cut 12, cut 15"
}

test "a shot may have only one frame, anywhere in the film" {
  (first, second, third) = (Scene.new(1, warm), Scene.new(2, cool), Scene.new(3, green))
  expect transitions(first.still(10) + second.still(1) + third.still(10)) == "cut 10, cut 11"
  expect transitions(first.still(1) + second.still(10) + third.still(1)) == "cut 1, cut 11"
}

test "a whip pan that smears the picture isn't a cut" {
  scene = Scene.new(each(1..5), warm)
  whip = List.filled_by(4, frame => scene.smear(30 + 50 * frame, 30))
  expect transitions(scene.still(10) + whip + hold(scene.view(240), 10)) == ""
}

test "there's a cut to a still picture that's all streaks" {
  streaks = Scene.new(2, warm).smear(0, 30)
  expect transitions(Scene.new(1, warm).still(10) + hold(streaks, 10)) == "cut 10"
}

test "a cut to or from a whip pan of another scene is found" {
  scene = Scene.new(each(11..14), cool)
  whip = List.filled_by(4, frame => scene.smear(30 + 50 * frame, 30))
  film = Scene.new(1, warm).still(10) + whip + hold(scene.view(240), 10)
  expect transitions(film) == "cut 10"
  expect transitions(film.reversed()) == "cut 14"
}

test "a cut to a darker scene with the same colors isn't a light" {
  darker = lit(Scene.new(each(2..6), warm).view(), each(15, 40, 80))
  film = Scene.new(1, warm).still(12) + hold(darker, 12)
  expect transitions(film) == "cut 12"
  expect transitions(film.reversed()) == "cut 12"
}

test "a quick pan that follows an actor isn't a cut" {
  scene = Scene.new(each(1..9), warm)
  expect transitions(scene.with_actor(Scene.new(50, cool), 30, each(8, 12))) == ""
}

test "a jump cut is found, though the backdrop stays and the actor is only somewhere else" {
  clip = Scene.new(each(1..6), warm).with_actor(Scene.new(50, cool), 17, 0)
  expect transitions(hold(clip[0], 12) + hold(clip[each(8, 16)], 12)) == "cut 12"
}

test "there's no cut between two grainy black frames" {
  film = Scene.new(1, warm).still(10) + grainy(flat([16; 3]), 2, 3) + Scene.new(2, cool).still(10)
  expect transitions(film) == "cut 10, cut 12"
}

test "a plain card is one shot, however short and grainy it is" {
  card = grainy(flat(each([16; 3], [235; 3], green)), each(1..5), each(1, 2, 3))
  film = Scene.new(1, warm).still(8) + card + Scene.new(2, cool).still(8)
  expect transitions(film) == "cut 8, cut {8 + card.size}"
  expect transitions(card) == ""
}

test "streaks in the scene's colors are a whip pan only if they pass in under 12 pictures" {
  scene = Scene.new(1, warm)
  (length, expected) = each((1, ""), (11, ""), (12, "cut 10, cut 22"))
  film = scene.still(10) + hold(scene.smear(120, 30), length) + hold(scene.view(240), 10)
  expect transitions(film) == expected
}

test "brief streaks in other colors are a shot" {
  scene = Scene.new(1, warm)
  streaks = hold(Scene.new(2, cool).smear(0, 30), 8)
  expect transitions(scene.still(10) + streaks + hold(scene.view(240), 10)) == "cut 10, cut 18"
}
