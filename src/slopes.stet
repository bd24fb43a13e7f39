// How steeply a picture's brightness changes in each direction. A smear flattens it along the way
// that the camera moved, and leaves streaks.

import math
import ./crop { Crop }
import ./texture { Plane }
import ./thumbnail { height, width }

// One of some directions that are spread evenly over half a turn.
pub type Way = Int where 0 <= it < way_count

pub const way_count = 12

// The mean square of the slope in each direction.
pub type Slopes { squares: [F64; way_count] }

// `grain` is its variance, which is left out.
pub simd fn Slopes.of(light: Plane, crop: Crop, grain: F64) -> Slopes {
  var across = [F32(0); width], down = [F32(0); width], both = [F32(0); width]
  for y in crop.top + 1..height - crop.bottom - 1 {
    for x in 1..width - 1 {
      // Scharr's weights measure a slanted slope as well as a straight one.
      at = y * width + x
      falling = light[at + width + 1] - light[at - width - 1]
      rising = light[at - width + 1] - light[at + width - 1]
      right = (3.0 * (falling + rising) + 10.0 * (light[at + 1] - light[at - 1])) / 32.0
      below = (3.0 * (falling - rising) + 10.0 * (light[at + width] - light[at - width])) / 32.0
      across[x] += right * right
      down[x] += below * below
      both[x] += right * below
    }
  }

  (start, end) = (crop.clear_side() + 1, width - crop.clear_side() - 1)
  count = F64((end - start) * (height - crop.top - crop.bottom - 2))
  (all_across, all_down) = (F64(across[start..end].sum()), F64(down[start..end].sum()))
  all_both = F64(both[start..end].sum())
  var squares = [0.0; way_count]
  for way, edit square in squares {
    angle = math.pi * F64(way) / F64(way_count)
    (cos, sin) = (angle.cos(), angle.sin())
    total = all_across * cos * cos + 2.0 * all_both * cos * sin + all_down * sin * sin

    // The addition is for a flat picture, which changes in no direction.
    square = max(total / count - grain_share * grain, least_grain_share * grain) + 0.02
  }

  Slopes { squares }
}

// Grain adds this share of its variance in every direction. Less than the second can't be measured.
const grain_share = 0.23
const least_grain_share = 0.05

pub fn Slopes.along(self, way: Way) -> F64 { @squares[way] }

// How many times more the picture changes across a direction than along it.
pub fn Slopes.streakiness(self, way: Way) -> F64 {
  @squares[(way + way_count / 2) % way_count] / @squares[way]
}
