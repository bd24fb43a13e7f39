// Crops the edges off a frame before its shapes are measured. Black bars and a channel's logo are
// the same in every shot, so they'd make any two look alike, and subtitles change within one.
// Any of them would keep the bottom of a fade from being blank. The edges still count in a frame's
// colors, and land.stet looks for scenery in the bottom one.

import ./texture { Plane }
import ./thumbnail { height, width }

// How many rows are left out at the top and the bottom, and how many columns at each side.
pub data Crop { top: Int, bottom: Int, side: Int }
  where 0 <= top <= height / 4 + 1 and 0 <= bottom <= height / 4 + 1 and 0 <= side <= width / 4 + 1

// These are always left out, as the places for a logo and for two lines of subtitles.
pub const logo_rows = 7
pub const subtitle_rows = 11

// Those of a frame with no bars.
pub fn Crop.least() -> Crop { Crop { top: logo_rows, bottom: subtitle_rows, side: 0 } }

// The line next to a bar is usually part bar and part picture, so it's left out too. A dark frame
// may seem to have wider bars than it does, but those hide nothing, since they're flat.
pub fn Crop.of(light: Plane) -> Crop {
  top = if is_bar_row(light, 0) and is_bar_row(light, height - 1) {
    bar_rows(light) + 1
  } else {
    logo_rows
  }

  columns = bar_columns(light)
  Crop { top, bottom: max(top, subtitle_rows), side: columns + Int(columns > 0) }
}

// How many rows are covered by the bars at the top and the bottom. A logo or a subtitle may be in a
// bar, so their rows aren't looked at.
fn bar_rows(light: Plane) -> Int {
  var rows = logo_rows
  while rows < height / 4
      and is_bar_row(light, rows)
      and (rows < subtitle_rows or is_bar_row(light, height - 1 - rows)) {
    rows += 1
  }

  rows
}

// How many columns are covered by the wider of the bars at the sides. Rounding can make them differ
// by one.
fn bar_columns(light: Plane) -> Int {
  for x in 0..width / 4 {
    (left, right) = (is_bar_column(light, x), is_bar_column(light, width - 1 - x))
    if not (left and right) { return x + Int(left or right) }
  }

  width / 4
}

fn is_bar_row(light: Plane, y: Int) -> Bool {
  require 0 <= y < height

  light[y * width..(y + 1) * width].all(level => is_like_bar(level, light[0]))
}

fn is_bar_column(light: Plane, x: Int) -> Bool {
  require 0 <= x < width

  for y in logo_rows..height - subtitle_rows {
    if not is_like_bar(light[y * width + x], light[logo_rows * width]) { return false }
  }

  true
}

// Black is 16 in video that wasn't brought to full range.
pub const max_black: F32 = 20.0
const max_unevenness: F32 = 2.0

// Whether a pixel is as black as the first one of its bar.
pub fn is_like_bar(level: F32, first: F32) -> Bool {
  first <= max_black and (level - first).abs() <= max_unevenness
}

// How many columns to leave out at each side, to be clear of a bar that's too thin to be found.
pub fn Crop.clear_side(self) -> Int { max(@side, 1) }

// The pixels that the crop leaves.
pub fn Crop.inside(self, plane: Plane) -> List<F32> {
  side = @clear_side()
  var pixels = List<F32>()
  for y in @top..height - @bottom {
    pixels.extend(plane[y * width + side..(y + 1) * width - side])
  }

  pixels
}

// A picture's detail, with none in what's cropped or along its edges.
pub fn Crop.detail(self, light: Plane) -> Plane {
  // Cover what's cropped with the picture's outermost pixels, which leaves no edge to find.
  var covered = light
  for y in 0..height {
    row = y.clamp(@top, height - 1 - @bottom) * width
    for x in 0..width {
      covered[y * width + x] = light[row + x.clamp(@side, width - 1 - @side)]
    }
  }

  everywhere = texture.detail(covered)
  var details = [F32(0); thumbnail.area]
  for y in @top..height - @bottom {
    (start, end) = (y * width + @side, (y + 1) * width - @side)
    details[start..end].copy_from(everywhere[start..end])
  }

  details
}
