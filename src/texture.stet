// A picture's edges and patterns with the lighting taken out, so that a scene keeps its texture
// when it's lit by a flash or dimmed by a fade.

import math
import ./thumbnail { Color, Thumbnail, area, height, width }

// One number for each pixel of a thumbnail.
pub type Plane = [F32; area]

// How much lighter or darker each pixel is than its surroundings. Where there's plenty to see, the
// mean size of these is about `full_strength`, and where the picture is flat they're near 0.
pub type Texture = [i8; area]

pub const full_strength = 40

// Detail that's fainter than this many levels is mostly grain, so it isn't amplified.
const grain: F32 = 1.5

pub simd fn brightness(picture: Thumbnail) -> Plane {
  var plane = [F32(0); area]
  for at, color in picture { plane[at] = brightness_of(color) }
  plane
}

pub inline fn brightness_of(color: Color) -> F32 {
  0.3 * F32(color[0]) + 0.6 * F32(color[1]) + 0.1 * F32(color[2])
}

// The red, green and blue of a picture, without the fine detail that changes with a small move.
pub fn softened(picture: Thumbnail) -> [Plane; 3] {
  var planes = [[F32(0); area]; 3]
  for channel in 0..3 {
    for at, color in picture { planes[channel][at] = F32(color[channel]) }
    planes[channel] = blur<1>(planes[channel])
  }

  planes
}

// Keeps the features that are a few pixels wide. Finer ones change too much with a small move.
pub simd fn detail(light: Plane) -> Plane {
  var plane = blur<1>(light)
  surroundings = blur<4>(light)
  for at in 0..area { plane[at] -= surroundings[at] }
  plane
}

// Evens out the strength of a picture's detail.
pub simd fn of(details: Plane) -> Texture {
  var sizes = [F32(0); area], texture = [i8(0); area]
  for at in 0..area { sizes[at] = details[at].abs() }

  strength = blur<6>(sizes)
  for at in 0..area {
    level = F32(full_strength) * details[at] / (strength[at] + grain)
    texture[at] = i8(level.to_int_clamped(-127, 127))
  }

  texture
}

// The mean square of some detail.
pub fn energy(details: Plane) -> F64 { F64(math.dot(details, details)) / F64(area) }

// Detail in plain proportion, on a scale at which the given energy is about full strength.
pub simd fn scaled(details: Plane, full_energy: F64) -> Texture {
  // The addition is for a flat picture, which has no energy.
  scale = F32(F64(full_strength) / (full_energy + 0.01).sqrt())
  var texture = [i8(0); area]
  for at in 0..area {
    texture[at] = i8((details[at] * scale).to_int_clamped(-127, 127))
  }

  texture
}

// Each pixel becomes the mean of those within `reach` of it. The edges are repeated outward.
simd fn blur<reach>(plane: Plane) -> Plane {
  var blurred = [F32(0); area]
  for y in 0..height {
    var columns = [F32(0); width + 2 * reach]
    for near in y - reach..y + reach + 1 {
      row = near.clamp(0, height - 1) * width
      for x in 0..width { columns[reach + x] += plane[row + x] }
    }

    for x in 0..reach {
      (columns[x], columns[reach + width + x]) = (columns[reach], columns[reach + width - 1])
    }

    var sums = [F32(0); width]
    for offset in 0..2 * reach + 1 {
      for x in 0..width { sums[x] += columns[offset + x] }
    }

    scale = 1.0 / F32((2 * reach + 1) * (2 * reach + 1))
    for x in 0..width { blurred[y * width + x] = sums[x] * scale }
  }

  blurred
}
