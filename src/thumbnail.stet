// Shrinks a frame of any size to one fixed size, so that every threshold has one meaning.

import ./grain { Twists }
import ./crop { Crop }
import ./texture

pub const width = 64
pub const height = 48
pub const area = width * height

// A frame's width or height in pixels.
pub type Side = u16 where it >= 1

// A frame as the caller holds it: rows of red, green and blue bytes, which start `stride` bytes
// apart. The last row needs no padding.
pub data Raster { bytes: [u8], width: Side, height: Side, stride: u32 }
  where @stride >= 3 * @width and @bytes.size >= (@height - 1) * @stride + 3 * @width

pub fn Raster.row(self, y: Int) -> [u8] {
  require 0 <= y < @height
  claim result.size == 3 * Int(@width)

  start = y * Int(@stride)
  @bytes[start..start + 3 * Int(@width)]
}

// The mean square of the steps between neighboring pixels, which any blur lowers. It's measured
// before the frame is shrunk, since that hides a slight one, but only inside the crop, or the
// frame with the most lettering would be the sharpest. Grain's share is left out, so it may be a
// little under 0.
pub simd fn Raster.sharpness(self, crop: Crop) -> F64 {
  top = share(crop.top, height, @height).0
  bottom = share(height - 1 - crop.bottom, height, @height).1
  left = share(crop.clear_side(), width, @width).0
  right = share(width - 1 - crop.clear_side(), width, @width).1

  // A large frame's grain can be measured from some of its rows.
  row_spacing = 1 + Int(@height) / 100
  var sum = 0.0, twists = Twists.new()
  for y in top..bottom {
    row = @row(y)[3 * left..3 * right]
    sum += F64(squared_steps(row[3..], row[..row.size - 3]))
    if y > top {
      above = @row(y - 1)[3 * left..3 * right]
      sum += F64(squared_steps(row, above))
      if y % row_spacing == 0 { twists.count(row, above) }
    }
  }

  // Grain adds twice its variance to each step, across and down, in each of three colors.
  sum / (F64(right - left) * F64(bottom - top)) - 12.0 * twists.grain()
}

inline fn squared_steps(one: [u8], other: [u8]) -> u64 {
  require one.size == other.size, one.size <= 3 * u16.max_value()

  var sum: u64 = 0
  for at in 0..one.size {
    // A row has under 2^18 bytes, so this is far from overflowing.
    invariant sum <= at * 255 * 255

    step = u16(max(one[at], other[at]) - min(one[at], other[at]))
    sum = sum + u64(step * step)
  }

  sum
}

pub type Color = [u8; 3]
pub type Thumbnail = [Color; area]

// Each pixel of the result is the mean of those that it covers.
pub simd fn shrink(raster: Raster) -> Thumbnail {
  var thumbnail = [[u8(0); 3]; area]
  var column_sums = List.filled(3 * Int(raster.width), u32(0))
  for y in 0..height {
    (top, bottom) = share(y, height, raster.height)
    column_sums.fill(0)
    for source_y in top..bottom {
      invariant every sum in column_sums { sum <= (source_y - top) * 255 }

      add_row(edit column_sums, raster.row(source_y))
    }

    for x in 0..width {
      (left, right) = share(x, width, raster.width)
      var sums = [0.0; 3]
      for source_x in left..right {
        for channel in 0..3 { sums[channel] += F64(column_sums[3 * source_x + channel]) }
      }

      scale = 1.0 / F64((right - left) * (bottom - top))
      for channel in 0..3 {
        thumbnail[y * width + x][channel] = to_byte(sums[channel] * scale)
      }
    }
  }

  thumbnail
}

// The mean brightness of two by two cells, if the frame is divided into `columns` and `rows` of
// them. Taking in the next cell each way hides a move of less than one.
pub fn Raster.soft_brightness(self, x: Int, columns: Side, y: Int, rows: Side) -> F64 {
  require 0 <= x < columns - 1, 0 <= y < rows - 1

  (left, right) = (share(x, columns, @width).0, share(x + 1, columns, @width).1)
  (top, bottom) = (share(y, rows, @height).0, share(y + 1, rows, @height).1)
  var sum = 0.0
  for source_y in top..bottom {
    row = @row(source_y)
    for at in left..right {
      sum += F64(texture.brightness_of([row[3 * at], row[3 * at + 1], row[3 * at + 2]]))
    }
  }

  sum / (F64(right - left) * F64(bottom - top))
}

// The pixels that go into one of `parts` equal parts of a side. There's always at least one, so a
// small frame is stretched.
inline fn share(part: Int, parts: Int, side: Side) -> (Int, Int) {
  start = part * Int(side) / parts
  (start, max(start + 1, (part + 1) * Int(side) / parts))
}

inline fn add_row(edit sums: [u32], row: [u8]) {
  require sums.size == row.size
  proved require every sum in sums { sum + 255 <= u32.max_value() }
  claim every i in 0..row.size { sums[i] == old sums[i] + row[i] }

  for i, byte in row { sums[i] = sums[i] + u32(byte) }
}

// Rounds a level to the nearest that a pixel can hold.
pub inline fn to_byte(level: F64) -> u8 { u8((level + 0.5).to_int_clamped(0, 255)) }

// A far smaller picture still, in which a small move changes little. It has the red, green and blue
// levels of each square of the thumbnail.
pub type Sketch = [F32; sketch_size]

const square = 4
pub const sketch_size = 3 * area / (square * square)

pub fn sketch(picture: Thumbnail) -> Sketch {
  var levels = [F32(0); sketch_size]
  for y in 0..height {
    for x in 0..width {
      cell = y / square * (width / square) + x / square
      for channel in 0..3 {
        levels[3 * cell + channel] += F32(picture[y * width + x][channel]) / F32(square * square)
      }
    }
  }

  levels
}
