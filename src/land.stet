// Tells scenery from subtitles at the bottom of a frame. Both are cropped, but only scenery fills
// the bottom fifth from side to side. Under a clear sky, it's all that there is to see.

import ./cards
import ./colors
import ./crop { Crop, is_like_bar, max_black }
import ./picture { Picture }
import ./texture { Plane }
import ./thumbnail { Color, Thumbnail, height, width }
import ./tone { contrast_of_land, min_contrast }

const first_row = height - height / 5

// Subtitles leave this many columns clear at a side, or else a row between their lines.
const edge_columns = 4

// How many levels the bottom fifth stands out by from the picture above it, where that's least. It
// grows evenly through a fade in. `level` is the mean brightness of that picture.
pub simd fn strength(small: Thumbnail, light: Plane, crop: Crop, level: F64) -> F64 {
  // A black sky is taken for bars at the sides.
  side = if is_like_bar(F32(level), light[crop.top * width]) { 1 } else { crop.clear_side() }
  (left, right) = (side, width - side)
  if ends_in_bar(light, left, right, level) { return 0.0 }

  // The plainest row is clear of any title in the sky.
  var sky = Region.of(small, crop.top, crop.top + 1, left, right)
  for y in crop.top + 1..height - crop.bottom {
    row = Region.of(small, y, y + 1, left, right)
    if row.variance < sky.variance { sky = row }
  }

  var least = min(
    Region.of(small, first_row, height, left, left + edge_columns).excess_over(sky),
    Region.of(small, first_row, height, right - edge_columns, right).excess_over(sky),
  )
  for y in first_row..height {
    least = min(least, Region.of(small, y, y + 1, left, right).excess_over(sky))
  }

  max(least, 0.0).sqrt()
}

// Whether the frame has a black bar along its bottom, which may have a subtitle in its middle.
// Grain makes a bar uneven, but so is dark land, and that's the likelier under a dark sky.
fn ends_in_bar(light: Plane, left: Int, right: Int, sky_level: F64) -> Bool {
  require 0 <= left <= right - 2 * edge_columns, right <= width

  row = light[(height - 1) * width..][left..right]
  ends = row.first_items(edge_columns) + row.last_items(edge_columns)
  ends.all(level => is_like_bar(level, row[0]))
    or (sky_level > 2.0 * F64(max_black) and ends.sum() <= max_black * F32(ends.size))
}

// Whether there's land enough to see. A plain ground is then a sky, and its lettering is a caption.
pub fn is_seen_in(shown: Picture) -> Bool { contrast_of_land(shown.land) >= min_contrast }

// Whether a picture's land is the most that there is to see.
pub fn is_landscape(shown: Picture) -> Bool {
  is_seen_in(shown) and contrast_of_land(shown.land) >= shown.tone.contrast
}

// Whether it's a landscape in which blocks see nothing.
pub fn has_empty_sky(shown: Picture) -> Bool {
  is_seen_in(shown) and shown.ground is some(sky) and sky.strength == 0
}

// Whether what looks like a cut is only texture that comes out of an empty sky, or goes into one. A
// real cut changes the colors too.
pub fn explains_cut(last: Picture, next: Picture) -> Bool {
  (has_empty_sky(last) or has_empty_sky(next))
    and colors.distance(last.colors, next.colors) < picture.large_difference
}

// Whether two pictures are one landscape, in which only the light or a caption has changed.
pub fn are_one_landscape(a: Picture, b: Picture) -> Bool {
  if not is_seen_in(a) or not is_seen_in(b) { return false }

  has_caption = a.ground is some(one)
    and b.ground is some(other)
    and F64(max(one.strength, other.strength)) >= cards.min_marks_range
    and colors.distance(a.colors, b.colors) < picture.large_difference
  has_caption or (is_landscape(a) and is_landscape(b) and is_same_view(a.thumbnail, b.thumbnail))
}

// A landscape changes by fewer levels than this from one frame to the next, unless it moves
// quickly.
const max_change = 10.0

// Whether two pictures have the same sky and the same land, under any strength of light.
fn is_same_view(a: Thumbnail, b: Thumbnail) -> Bool {
  (a_light, b_light) = (total_light(a), total_light(b))
  (a_gain, b_gain) = (max(b_light / a_light, 1.0), max(a_light / b_light, 1.0))
  [(0, first_row * width), (first_row * width, height * width)].all(((start, end)) => {
    var change = 0.0
    for at in start..end {
      change += [0, 1, 2].sum(c => (a_gain * F64(a[at][c]) - b_gain * F64(b[at][c])).abs()) / 3.0
    }

    change < max_change * F64(end - start)
  })
}

// The addition is for a black picture.
fn total_light(small: Thumbnail) -> F64 {
  small.sum(color => F64(texture.brightness_of(color))) + 1.0
}

// The mean color of part of a thumbnail, and the mean of its channels' variances.
data Region { color: [F64; 3], variance: F64 }

inline fn Region.of(small: Thumbnail, top: Int, bottom: Int, left: Int, right: Int) -> Region {
  require 0 <= top < bottom <= height, 0 <= left < right <= width

  var sums = [0.0; 3], squares = 0.0
  for y in top..bottom {
    for color in small[y * width..][left..right] {
      (red, green, blue) = (Int(color[0]), Int(color[1]), Int(color[2]))
      sums[0] += F64(red)
      sums[1] += F64(green)
      sums[2] += F64(blue)
      squares += F64(red * red + green * green + blue * blue)
    }
  }

  count = F64(bottom - top) * F64(right - left)
  color = [sums[0] / count, sums[1] / count, sums[2] / count]
  Region { color, variance: (squares / count - color.sum(mean => mean * mean)) / 3.0 }
}

// The mean square of its distance from the sky's color, beyond the sky's own grain and detail.
fn Region.excess_over(self, sky: Region) -> F64 {
  [0, 1, 2].sum(channel => (@color[channel] - sky.color[channel]).powi(2)) / 3.0
    + @variance
    - sky.variance
}
