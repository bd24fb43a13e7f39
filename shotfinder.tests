import ./tests/footage { Scene, divide, warm }

test "a film with no frames has no segments" { expect divide([]).is_empty() }

test "a film of one frame is one shot" {
  expect divide(Scene.new(1, warm).still(1))
    == [Segment { kind: :shot, start: 0, end: 1, representative: 0 }]
}

test "a frame that doesn't match the settings is refused, and isn't counted" {
  var finder = Finder.new(Settings { ..footage.settings, width: 2, height: 2 })
  bytes = [u8(0); 17]
  expect finder.push(bytes[..10], 5) fails :stride_too_small
  expect finder.push(bytes[..each(0, 13, 17)], 8) fails :wrong_size
  expect finder.frames_pushed() == 0

  expect finder.push(bytes[..each(14, 16)], 8) succeeds
  expect finder.frames_pushed() == 1
}
