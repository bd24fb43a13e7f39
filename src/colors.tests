import ./thumbnail { Color }

fn flat(color: Color) -> Histogram { histogram([color; thumbnail.area]) }

// A picture that's red in the given rows, and blue elsewhere.
fn striped(top: Int, bottom: Int) -> Histogram {
  var picture = [[u8(0), 0, 255]; thumbnail.area]
  picture[top * thumbnail.width..bottom * thumbnail.width].fill([255, 0, 0])
  histogram(picture)
}

test "the distance is the share of the picture that changed color" {
  expect distance(striped(0, 0), striped(0, 48)) == 1.0
  expect distance(striped(0, 12), striped(0, 24)) == 0.25
}

test "moving things about changes nothing" {
  expect distance(striped(0, 12), striped(30, 42)) == 0.0
}

test "a slightly brighter color is always near" (red: u8, green: u8, blue: u8) {
  brighter = [red.saturating_add(1), green.saturating_add(1), blue.saturating_add(1)]
  expect distance(flat([red, green, blue]), flat(brighter)) < 0.04
}
