// What's kept of a frame's pixels, and how much two such pictures differ.

import ./blocks
import ./colors { Histogram }
import ./texture { Texture }
import ./thumbnail { Raster }
import ./tone { Tone }

pub data Picture { colors: Histogram, texture: Box<Texture>, streakiness: F64, tone: Tone }

pub fn Picture.of(raster: Raster) -> Picture {
  small = thumbnail.shrink(raster)
  light = texture.brightness(small)
  details = texture.detail(light)
  Picture {
    colors: colors.histogram(small),
    texture: Box.of(texture.of(details)),
    streakiness: texture.streakiness(details),
    tone: Tone.of(light),
  }
}

// This is true of two frames with the same pixels.
pub fn Picture.is_same(self, other: Picture) -> Bool {
  @colors == other.colors and @texture == other.texture
}

// Pictures that differ by this much may well be from different shots.
pub const large_difference = 0.25

// Returns 0 for the same picture, about 0.5 for unrelated ones with the same colors, and up to
// about 1.5 if their colors differ too. A change of color alone counts for little, since a light
// does that, unless there's too little texture to go by.
pub fn difference(a: Picture, b: Picture) -> F64 {
  recolored = colors.distance(a.colors, b.colors)
  fit = blocks.compare(a.texture, b.texture)
  unmatched = (F64(fit.unmatched) + recolored * color_weight) / (F64(fit.total) + color_weight)
  unmatched * (1.0 + recolored / 2.0)
}

// The colors count for as much as this amount of texture.
const color_weight = 0.05 * F64(blocks.full_total)
