import ./footage { Scene, cool, flat, green, hold, lit, transitions, warm }

test "one scene has no transitions" { expect transitions(Scene.new(1, warm).still(30)) == "" }

test "a cut is at the first frame of the new shot" {
  film = Scene.new(1, warm).still(10) + Scene.new(2, cool).still(15) + Scene.new(3, green).still(9)
  expect transitions(film) == "cut 10, cut 25"
}

test "there's a cut between two plain cards" {
  expect transitions(hold(flat(warm), 10) + hold(flat(cool), 10)) == "cut 10"
}

test "there's a cut between two scenes with the same colors" {
  expect transitions(Scene.new(1, warm).still(10) + Scene.new(each(2..6), warm).still(10))
    == "cut 10"
}

test "a light that's switched on isn't a cut" {
  room = Scene.new(1, warm).view()
  expect transitions(hold(lit(room, 40), 15) + hold(room, 15)) == ""
}

test "a quick pan isn't a cut, even if it starts and stops at once" {
  scene = Scene.new(1, warm)
  speed = each(-40, -7, 3, 24)
  expect transitions(scene.still(10) + scene.pan(10, speed) + hold(scene.view(10 * speed), 10))
    == ""
}
