import ./footage { Image, Scene, blend, cool, divide, flat, hold, lit, warm, white }

fn representatives(film: [Image]) -> List<Int> {
  divide(film).filter_map(segment => segment.representative)
}

test "a still shot is represented by its middle frame" {
  expect representatives(Scene.new(1, warm).still(9) + Scene.new(2, cool).still(40)) == [4, 29]
}

test "the one sharp frame of a blurred shot is chosen" {
  (scene, sharp_at) = (Scene.new(1, warm), each(12, 20, 47))
  var film = hold(scene.smear(0, each(2, 4)), 60)
  film[sharp_at] = scene.view()
  expect representatives(film) == [sharp_at]
}

test "a sharp frame next to a transition isn't chosen" {
  scene = Scene.new(1, warm)
  var film = hold(scene.smear(0, 3), 60)
  film[each(0, 11, 48, 59)] = scene.view()
  expect representatives(film) == [30]
}

test "a sharper frame that's unlike the rest of its shot isn't chosen" {
  room = Scene.new(1, warm).view()
  var film = hold(lit(room, 60), 60)
  film[20..35].fill(room)
  chosen = representatives(film)
  expect chosen.size == 1 and not 20 <= chosen[0] < 35
}

test "a flash isn't chosen, even if it's sharp and has the shot's colors" {
  var film = hold(Scene.new(1, warm).smear(0, 3), 30)
  film[13..18].fill(Scene.new(2, warm).view())
  chosen = representatives(film)
  expect chosen.size == 1 and not 13 <= chosen[0] < 18
}

test "a shot that's nearly all flash is still represented" {
  room = Scene.new(1, warm).view()
  expect representatives([room] + hold(flat(white), 6) + [room]) == [4]
}

test "short shots on either side of a long dissolve are represented by their own frames" {
  (first, second) = (Scene.new(1, warm), Scene.new(2, cool))
  film = first.still(3) + blend(first.still(30), second.still(30)) + second.still(3)
  expect representatives(film) == [1, 34]
}
