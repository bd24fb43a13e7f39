import random

// Patches of random levels, seen with the top left corner at a point.
fn patches(seed: Int, left: Int = 0, top: Int = 0) -> Texture {
  var levels = [i8(0); area]
  for at in 0..area {
    (x, y) = (at % width + left + 100, at / width + top + 100)
    var rng = random.stream(seed, y / 4 * 1000 + x / 4)
    levels[at] = i8(rng.between(-100, 100))
  }

  levels
}

test "a pan is found, and leaves nothing unmatched" {
  (across, down) = (each(-32, -10, 0, 2, 32), each(-20, 0, 6, 20))
  (before, after) = (patches(1), patches(1, -across, -down))
  expect find_pan(before, after) == Shift { across, down }
  expect compare(before, after).unmatched == 0
}

test "blocks follow two halves that move apart" {
  (before, rising) = (patches(1), patches(1, 0, 3))
  var after = patches(1, 0, -2)
  for at in 0..area {
    if at % width >= width / 2 { after[at] = rising[at] }
  }

  fit = compare(before, after)
  expect fit.unmatched * 10 < fit.total
}

test "unrelated textures leave much unmatched" {
  fit = compare(patches(1), patches(each(2..6)))
  expect fit.unmatched * 5 > fit.total * 2
}

test "the strongest textures don't overflow" {
  fit = compare([-128; area], [127; area])
  expect fit.unmatched == fit.total and fit.total == 16 * 128 * 255
}
