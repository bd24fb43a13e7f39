// Upright stripes, each 4 pixels wide, that differ by `contrast` levels.
fn stripes(dark: F32, contrast: F32) -> Texture {
  var light = [dark; area]
  for at in 0..area {
    if at / 4 % 2 == 0 { light[at] += contrast }
  }

  of(detail(light))
}

fn mean_size(texture: Texture) -> Int { texture.sum(level => Int(level).abs()) / area }

test "a flat picture has no texture" (level: u8) { expect mean_size(stripes(F32(level), 0.0)) == 0 }

test "lighting barely changes a texture" {
  (dim, bright) = (stripes(10.0, 60.0), stripes(50.0, 200.0))
  for at in 0..area { expect (Int(dim[at]) - Int(bright[at])).abs() <= 6 }
  expect 36 <= mean_size(bright) <= full_strength
}

test "detail as faint as grain stays faint" {
  expect mean_size(stripes(100.0, 1.0)) < full_strength / 4
}

test "a blur spreads a point evenly over a square" {
  var point = [F32(0); area]
  point[10 * width + 20] = 25.0
  for at, level in blur<2>(point) {
    is_near = (at / width - 10).abs() <= 2 and (at % width - 20).abs() <= 2
    expect (level - if is_near { 1.0 } else { 0.0 }).abs() < 0.001
  }
}
