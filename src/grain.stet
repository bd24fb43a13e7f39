// Measures grain, which is the part of a picture that has nothing to do with the pixels around it.
// It shows in the twist of two by two pixels, which is the difference between their two diagonals.
// That's 0 on a slope or a straight edge, and its mean square is four times the variance of any
// grain.

import ./crop { Crop }
import ./texture { Plane }
import ./thumbnail { height, width }

// The heaviest grain, of 16 levels either way, has about this variance in a thumbnail.
const max_variance: F32 = 25.0

// Grain is seldom more than three standard deviations out, and the corner of a shape often is.
const max_spread: F32 = 9.0

// The variance of the grain in a thumbnail's brightness, inside its crop.
pub simd fn variance(light: Plane, crop: Crop) -> F64 {
  side = crop.clear_side()
  var estimate = max_variance
  for _ in 0..2 {
    var sums = [F32(0); width], counts = [F32(0); width]
    for y in crop.top + 1..height - crop.bottom {
      for x in 1..width {
        at = y * width + x
        twist = light[at] - light[at - 1] - light[at - width] + light[at - width - 1]
        share = twist * twist / 4.0
        is_grain = share <= max_spread * estimate
        sums[x] += if is_grain { share } else { 0.0 }
        counts[x] += if is_grain { 1.0 } else { 0.0 }
      }
    }

    // The addition is for a picture that's all corners.
    estimate = sums[side + 1..width - side].sum() / (counts[side + 1..width - side].sum() + 1.0)
  }

  F64(min(estimate, max_variance))
}

// How many of a frame's twists in green have each size, up to the largest that grain could make.
pub type Twists { counts: [F64; 64] }

pub fn Twists.new() -> Twists { Twists { counts: [0.0; 64] } }

// Counts those between two rows of pixels, using each pixel once.
pub fn Twists.count(edit self, row: [u8], above: [u8]) {
  require row.size == above.size

  for at in 4..row.size by 6 {
    size = (Int(row[at]) - Int(row[at - 3]) - Int(above[at]) + Int(above[at - 3])).abs()
    if size < @counts.size { @counts[size] += 1.0 }
  }
}

// The variance of the grain in one color. Each round leaves out more of the corners.
pub fn Twists.grain(self) -> F64 {
  var estimate = F64.infinity()
  for _ in 0..6 {
    var sum = 0.0, total = 1.0
    for size, count in @counts {
      share = F64(size * size) / 4.0
      if share <= F64(max_spread) * estimate { (sum, total) = (sum + count * share, total + count) }
    }

    estimate = sum / total
  }

  estimate
}
