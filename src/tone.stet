// How bright a picture is, and how much its brightness varies. All of these are in levels from 0
// to 255.

pub data Tone {
  mean: F64,
  // The standard deviation, apart from grain.
  contrast: F64,
  // From the darkest pixel to the brightest.
  range: F64,
}

// `grain` is how much of the variance isn't part of the picture.
pub fn Tone.of(light: [F32], grain: F64 = 0.0) -> Tone {
  require not light.is_empty()

  var sum = 0.0, squares = 0.0, darkest = light[0], brightest = light[0]
  for level in light {
    sum += F64(level)
    squares += F64(level) * F64(level)
    (darkest, brightest) = (min(darkest, level), max(brightest, level))
  }

  mean = sum / F64(light.size)

  // Rounding or grain can leave a flat picture's variance just below 0.
  variance = max(squares / F64(light.size) - mean * mean - grain, 0.0)
  Tone { mean, contrast: variance.sqrt(), range: F64(brightest - darkest) }
}

// Land is a small part of the frame, so this share of its strength counts as contrast.
pub fn contrast_of_land(strength: F64) -> F64 { strength / 4.0 }

// The tone of a whole picture, if this is that of the part above its land.
pub fn Tone.with_land(self, strength: F64) -> Tone {
  contrast = contrast_of_land(strength)
  if contrast > @contrast { Tone { mean: @mean, contrast, range: @range + strength } } else { self }
}

// Whether there's nothing to see but one flat level and some grain.
pub fn Tone.is_blank(self) -> Bool { @contrast < min_contrast }

pub const min_contrast = 2.0

// Movement alone can take a picture down to about this share of its brightness.
pub const max_dimmed_share = 0.85

// A picture that stays at more than this share of its contrast is only under a dimmer light.
pub const max_faded_share = 0.1

// Of two pictures that take turns, a flat one is the flash, and otherwise the brighter one is.
pub fn Tone.is_likelier_flash(self, other: Tone) -> Bool {
  if @is_blank() != other.is_blank() { @is_blank() } else { @mean > other.mean }
}

// The root mean square of each pixel's distance from a flat level. It grows evenly through a fade
// from that level, and hardly changes when things move.
pub fn Tone.distance_from(self, level: F64) -> F64 { (@mean - level).hypot(@contrast) }

// A level that's worked out from two moving pictures may be this far out.
const max_level_error = 25.0

// If a picture fades from `stronger` to this, returns the flat level that it's heading for, unless
// there's none within two more such steps.
pub fn Tone.flat_level(self, stronger: Tone) -> F64? {
  step = stronger.contrast - @contrast
  if @contrast >= 2.0 * step { return none }

  level = @mean + (@mean - stronger.mean) * @contrast / step
  if -max_level_error <= level <= 255.0 + max_level_error { level } else { none }
}
