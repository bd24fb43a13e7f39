import ./footage { Scene, cool, flat, green, hold, transitions, warm }

test "one scene has no transitions" { expect transitions(Scene.new(1, warm).still(30)) == "" }

test "a cut is at the first frame of the new shot" {
  film = Scene.new(1, warm).still(10) + Scene.new(2, cool).still(15) + Scene.new(3, green).still(9)
  expect transitions(film) == "cut 10, cut 25"
}

test "there's a cut between two plain cards" {
  expect transitions(hold(flat(warm), 10) + hold(flat(cool), 10)) == "cut 10"
}
