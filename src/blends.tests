import ../tests/footage { Image, Scene, blend, cool, green, lit, picture_of, warm }

fn looks_blended(before: Image, middle: Image, after: Image) -> Bool {
  is_double_exposure(picture_of(before), picture_of(middle), picture_of(after), 0.7)
}

test "a double exposure is a blend, even if both of its layers have moved" {
  (first, second, moved) = (Scene.new(1, warm), Scene.new(2, each(warm, cool)), each(0, 3, 15))
  middle = blend([first.view()], [second.view()])[0]
  expect looks_blended(first.view(-moved), middle, second.view(0, moved))
}

test "a pan, a wipe, a change of light and a third scene aren't blends" {
  scene = Scene.new(1, warm)
  (first, second) = (scene.view(), Scene.new(2, cool).view())
  expect not looks_blended(first, scene.view(45), scene.view(90))
  expect not looks_blended(first, scene.smear(30, 30), scene.view(90))
  expect not looks_blended(first, first[..first.size / 2] + second[first.size / 2..], second)
  expect not looks_blended(first, lit(first, each(40, 50, 60)), second)
  expect not looks_blended(lit(first, 10), lit(first, 55), first)
  expect not looks_blended(first, lit(Scene.new(3, green).view(), 60), second)
}
