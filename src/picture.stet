// What's kept of a frame's pixels, and how much two such pictures differ.

import math
import ./blocks
import ./colors { Histogram }
import ./grain
import ./land
import ./lettering { Ground }
import ./crop { Crop }
import ./slopes { Slopes }
import ./texture { Plane, Texture }
import ./thumbnail { Raster, Sketch, Thumbnail }
import ./tone { Tone }

pub data Picture {
  thumbnail: Box<Thumbnail>,
  crop: Crop,
  colors: Histogram,
  texture: Box<Texture>,
  sketch: Box<Sketch>,
  details: Box<Plane>,
  // The mean square of `details`.
  energy: F64,
  sharpness: F64,
  slopes: Slopes,
  tone: Tone,
  // The strength of any scenery that fills the bottom fifth.
  land: F64,
  // This is none unless the picture is a plain ground, with or without lettering. That may be a
  // title card, a blank frame or a landscape's sky, which cards.stet and land.stet tell apart.
  ground: Ground?,
}

pub fn Picture.of(raster: Raster) -> Picture {
  small = thumbnail.shrink(raster)
  light = texture.brightness(small)
  crop = Crop.of(light)
  details = crop.detail(light)
  graininess = grain.variance(light, crop)
  inside = Tone.of(crop.inside(light), graininess)
  land_strength = land.strength(small, light, crop, inside.mean)
  Picture {
    thumbnail: Box.of(small),
    crop,
    colors: colors.histogram(small),
    texture: Box.of(texture.of(details)),
    sketch: Box.of(thumbnail.sketch(small)),
    details: Box.of(details),
    energy: texture.energy(details),
    sharpness: raster.sharpness(crop),
    slopes: Slopes.of(light, crop, graininess),
    tone: inside.with_land(land_strength),
    land: land_strength,
    ground: Ground.of(raster, light, crop, inside),
  }
}

// This is true of two frames with the same pixels.
pub fn Picture.is_same(self, other: Picture) -> Bool {
  claim if identical(self, other) { result }

  @colors == other.colors and @texture == other.texture
}

// Pictures that differ by this much may well be from different shots.
pub const large_difference = 0.25

// Returns 0 for the same picture, about 0.5 for unrelated ones with the same colors, and up to
// about 1.5 if their colors differ too. A change of color alone counts for little, since a light
// does that, unless there's too little texture to go by.
pub fn difference(a: Picture, b: Picture) -> F64 {
  claim never panics
  claim if a.is_same(b) { result == 0.0 }

  difference_after(blocks.compare(a.texture, b.texture), a, b)
}

// The same, if the camera is panning to follow an actor.
pub fn difference_when_tracking(a: Picture, b: Picture) -> F64 {
  difference_after(blocks.compare_backdrops(a.texture, b.texture), a, b)
}

fn difference_after(fit: blocks.Match, a: Picture, b: Picture) -> F64 {
  recolored = colors.distance(a.colors, b.colors)
  total = F64(fit.total) + grain_total
  flatness = grain_total / total
  (F64(fit.unmatched) / total + recolored * flatness * flatness) * (1.0 + recolored / 2.0)
}

// Grain alone has about this much texture, and never matches. Counting as much again as matched
// keeps a dark or soft scene from seeming to change all the time.
const grain_total = 0.12 * F64(blocks.full_total)

// Whether two pictures are alike once the fainter is brought up to the strength of the other.
pub fn have_same_shapes(a: Picture, b: Picture) -> Bool {
  fit = blocks.compare(texture.scaled(a.details, a.energy), texture.scaled(b.details, b.energy))
  F64(fit.unmatched) <= large_difference * F64(fit.total)
}

// How well two pictures' details agree where they are, whatever their strength. It's 1 at most, and
// about 0 for unrelated ones.
pub fn overlap(a: Picture, b: Picture) -> F64 {
  // The addition is for a flat picture, which has no energy.
  F64(math.dot(a.details, b.details)) / F64(thumbnail.area) / (a.energy * b.energy + 0.0001).sqrt()
}

// If `middle` is `from` with some of `to` mixed in, returns the share of that. What's new in each
// of those two has to overlap by `min_fit`. More or less of `from` isn't new, since a light does
// that.
pub fn share_mixed_in(from: Picture, middle: Picture, to: Picture, min_fit: F64) -> F64? {
  (in_middle, in_to) = (overlap(from, middle), overlap(from, to))
  (new_in_middle, new_in_to) = (1.0 - in_middle * in_middle, 1.0 - in_to * in_to)
  shared = overlap(middle, to) - in_middle * in_to
  if not shared > min_fit * (new_in_middle * new_in_to).sqrt() { return none }
  shared / new_in_to * (middle.energy / to.energy).sqrt()
}

// Whether the camera swung by an eighth of the picture or more between two frames.
pub fn is_quick_pan(a: Picture, b: Picture) -> Bool {
  fit = blocks.compare(a.texture, b.texture)
  fit.pan.across.abs() + fit.pan.down.abs() >= 8 and F64(fit.unmatched) < 0.3 * F64(fit.total)
}
