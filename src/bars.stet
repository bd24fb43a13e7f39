// Finds the black bars around a letterboxed or pillarboxed picture. Their edges are the same in
// every shot, so they'd make any two look alike, and a white frame would never be blank.

import ./texture { Plane }
import ./thumbnail { height, width }

// How many rows are covered at the top and at the bottom, and how many columns at each side.
pub data Bars { rows: Int, columns: Int }
  where 0 <= rows <= height / 4 + 1 and 0 <= columns <= width / 4 + 1

// Black is 16 in video that wasn't brought to full range.
const max_black: F32 = 20.0
const max_unevenness: F32 = 2.0

// Each frame is judged alone. A dark frame may seem to have wider bars than it does, but those hide
// nothing, since they're flat.
pub fn Bars.of(light: Plane) -> Bars {
  if light[0] > max_black { return Bars { rows: 0, columns: 0 } }

  var rows = 0, columns = 0
  while rows < height / 4 and is_bar_row(light, rows) and is_bar_row(light, height - 1 - rows) {
    rows += 1
  }

  while columns < width / 4
      and is_bar_column(light, columns)
      and is_bar_column(light, width - 1 - columns) {
    columns += 1
  }

  // The next line is usually part bar and part picture.
  Bars { rows: rows + Int(rows > 0), columns: columns + Int(columns > 0) }
}

fn is_bar_row(light: Plane, y: Int) -> Bool {
  light[y * width..(y + 1) * width].all(level => (level - light[0]).abs() <= max_unevenness)
}

fn is_bar_column(light: Plane, x: Int) -> Bool {
  for y in 0..height {
    if (light[y * width + x] - light[0]).abs() > max_unevenness { return false }
  }

  true
}

// The pixels between the bars.
pub fn Bars.inside(self, plane: Plane) -> List<F32> {
  var pixels = List<F32>()
  for y in @rows..height - @rows {
    pixels.extend(plane[y * width + @columns..(y + 1) * width - @columns])
  }

  pixels
}

// A picture's detail, with none in the bars or along their edges.
pub fn Bars.detail(self, light: Plane) -> Plane {
  if @rows == 0 and @columns == 0 { return texture.detail(light) }

  // Cover the bars with the picture's outermost pixels, which leaves no edge to find.
  var covered = light
  for y in 0..height {
    row = y.clamp(@rows, height - 1 - @rows) * width
    for x in 0..width {
      covered[y * width + x] = light[row + x.clamp(@columns, width - 1 - @columns)]
    }
  }

  everywhere = texture.detail(covered)
  var details = [F32(0); thumbnail.area]
  for y in @rows..height - @rows {
    (start, end) = (y * width + @columns, (y + 1) * width - @columns)
    details[start..end].copy_from(everywhere[start..end])
  }

  details
}
