// The distribution of a picture's colors, which stays much the same when things in it move.

import ./thumbnail { Color, Thumbnail }

const levels = 4
pub const bin_count = levels * levels * levels

// The bins of a histogram add up to this, less rounding.
const whole = 1 << 15

pub type Histogram = [u16; bin_count]

// Counts every other pixel of every other row.
pub fn histogram(picture: Thumbnail) -> Histogram {
  var bins = [u32(0); bin_count]
  for y in 0..thumbnail.height by 2 {
    for x in 0..thumbnail.width by 2 {
      invariant every weight in bins { weight <= y / 2 * row_weight + x / 2 * pixel_weight }

      add_pixel(edit bins, picture[y * thumbnail.width + x])
    }
  }

  var shares = [u16(0); bin_count]
  for bin, weight in bins { shares[bin] = u16(Int(weight) * whole / total_weight) }
  shares
}

const level_spacing = 255 / (levels - 1)
const pixel_weight = level_spacing * level_spacing * level_spacing
const row_weight = thumbnail.width / 2 * pixel_weight
const total_weight = thumbnail.height / 2 * row_weight

// A pixel is shared among the eight nearest bins, so that a small change of color is a small change
// here too, even in a flat picture that lies at the edge of a bin.
inline fn add_pixel(edit bins: [u32; bin_count], color: Color) {
  proved require every weight in bins { weight <= total_weight }
  claim every bin in 0..bin_count { bins[bin] <= old bins[bin] + pixel_weight }

  (red, red_weights) = nearest_levels(color[0])
  (green, green_weights) = nearest_levels(color[1])
  (blue, blue_weights) = nearest_levels(color[2])
  for r in 0..2 {
    for g in 0..2 {
      for b in 0..2 {
        bin = ((red + r) * levels + green + g) * levels + blue + b
        bins[bin] += u32(red_weights[r] * green_weights[g] * blue_weights[b])
      }
    }
  }
}

// Returns the level below a value, and the weights of that level and the next.
inline fn nearest_levels(value: u8) -> (Int, [Int; 2]) {
  lower = min(Int(value) / level_spacing, levels - 2)
  above = Int(value) - lower * level_spacing
  (lower, [level_spacing - above, above])
}

// The share of one picture that would have to change color to match the other, from 0 to 1.
pub fn distance(a: Histogram, b: Histogram) -> F64 {
  claim result >= 0.0
  claim if a == b { result == 0.0 }

  var moved = 0
  for bin in 0..bin_count { moved += (Int(a[bin]) - Int(b[bin])).abs() }
  F64(moved) / F64(2 * whole)
}

pub fn mean(histograms: [Histogram]) -> Histogram {
  require not histograms.is_empty()

  var means = [u16(0); bin_count]
  for bin in 0..bin_count {
    means[bin] = u16(histograms.sum(shares => i128(shares[bin])) / histograms.size)
  }

  means
}
