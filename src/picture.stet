// What's kept of a frame's pixels, and how much two such pictures differ.

import ./colors { Histogram }
import ./thumbnail { Raster }

pub data Picture { colors: Histogram }

pub fn Picture.of(raster: Raster) -> Picture {
  Picture { colors: colors.histogram(thumbnail.shrink(raster)) }
}

// Pictures that differ by this much may well be from different shots.
pub const large_difference = 0.3

// Returns 0 for the same picture, and more the less that two have in common.
pub fn difference(a: Picture, b: Picture) -> F64 { colors.distance(a.colors, b.colors) }
