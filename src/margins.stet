// Finds the edges of a frame that say nothing about its shot. Black bars and a channel's logo are
// the same in every shot, so they'd make any two look alike, and subtitles change within one.
// Any of them would keep the bottom of a fade from being blank.

import ./texture { Plane }
import ./thumbnail { height, width }

// How many rows are left out at the top and the bottom, and how many columns at each side.
pub data Margins { top: Int, bottom: Int, side: Int }
  where 0 <= top <= height / 4 + 1 and 0 <= bottom <= height / 4 + 1 and 0 <= side <= width / 4 + 1

// These are always left out, as the places for a logo and for two lines of subtitles.
pub const logo_rows = 7
pub const subtitle_rows = 11

pub fn Margins.of(light: Plane) -> Margins {
  (rows, columns) = find_bars(light)
  Margins { top: max(rows, logo_rows), bottom: max(rows, subtitle_rows), side: columns }
}

// Black is 16 in video that wasn't brought to full range.
const max_black: F32 = 20.0
const max_unevenness: F32 = 2.0

// Returns how many rows and columns are covered by black bars on opposite sides. A dark frame may
// seem to have wider bars than it does, but those hide nothing, since they're flat.
fn find_bars(light: Plane) -> (Int, Int) {
  if light[0] > max_black { return (0, 0) }

  var rows = 0, columns = 0
  while rows < height / 4 and is_bar_row(light, rows) and is_bar_row(light, height - 1 - rows) {
    rows += 1
  }

  while columns < width / 4
      and is_bar_column(light, columns)
      and is_bar_column(light, width - 1 - columns) {
    columns += 1
  }

  // The next line is usually part bar and part picture.
  (rows + Int(rows > 0), columns + Int(columns > 0))
}

fn is_bar_row(light: Plane, y: Int) -> Bool {
  require 0 <= y < height

  light[y * width..(y + 1) * width].all(level => (level - light[0]).abs() <= max_unevenness)
}

fn is_bar_column(light: Plane, x: Int) -> Bool {
  require 0 <= x < width

  for y in 0..height {
    if (light[y * width + x] - light[0]).abs() > max_unevenness { return false }
  }

  true
}

// The pixels between the margins.
pub fn Margins.inside(self, plane: Plane) -> List<F32> {
  var pixels = List<F32>()
  for y in @top..height - @bottom {
    pixels.extend(plane[y * width + @side..(y + 1) * width - @side])
  }

  pixels
}

// A picture's detail, with none in the margins or along their edges.
pub fn Margins.detail(self, light: Plane) -> Plane {
  // Cover the margins with the picture's outermost pixels, which leaves no edge to find.
  var covered = light
  for y in 0..height {
    row = y.clamp(@top, height - 1 - @bottom) * width
    for x in 0..width {
      covered[y * width + x] = light[row + x.clamp(@side, width - 1 - @side)]
    }
  }

  everywhere = texture.detail(covered)
  var details = [F32(0); thumbnail.area]
  for y in @top..height - @bottom {
    (start, end) = (y * width + @side, (y + 1) * width - @side)
    details[start..end].copy_from(everywhere[start..end])
  }

  details
}
