// Reads a picture that's only lettering on a plain ground, at a finer scale than a thumbnail's.

import ./crop { Crop, max_black }
import ./texture { Plane }
import ./thumbnail { Raster, Side }
import ./tone { Tone }

// The frame is divided into this many cells, so that a letter can be 5 by 7 of them.
const width = 160
const height = 90

// A plain ground and any lettering on it. Only the rows in `top..bottom` are in view.
pub type Ground {
  // How far each cell's brightness is from the ground's. A bare ground has no cells.
  levels: List<u8> = [],
  top: Int = 0,
  bottom: Int = height,
  // The greatest of the levels.
  pub readonly strength: u8 = 0,
  // The cells that the letters cover, leaving out a line that's partly out of view.
  ink: List<Cell> = [],
} where 0 <= top and bottom <= height

data Cell { x: Int, y: Int, level: u8 } where 0 <= x < width and 0 <= y < height

// Fainter marks than this could be grain.
const min_strength = 30

// A mark that reaches further into view than this isn't a line of lettering on its way in or out.
const max_cut_off_rows = 16

// Returns none unless the picture has a plain ground. `light` and `tone` are its thumbnail's.
pub fn Ground.of(raster: Raster, light: Plane, crop: Crop, tone: Tone) -> Ground? {
  if tone.is_blank() { return Ground {} }

  // A black ground is taken for bars wherever there's no lettering.
  least = Crop.least()
  base = plain_ground(light, crop)
    else try (if crop == least { none } else { plain_ground(light, least) })
  view = if base <= F64(max_black) { least } else { crop }
  (top, bottom) = cells_inside(view.top, view.bottom, thumbnail.height, height)
  (left, right) = cells_inside(view.clear_side(), view.clear_side(), thumbnail.width, width)

  var levels = List.filled(width * height, u8(0))
  for y in top..bottom {
    for x in left..right {
      level = raster.soft_brightness(x, width, y, height)
      levels[y * width + x] = thumbnail.to_byte((level - base).abs())
    }
  }

  strength = levels.max() else 0
  if strength < min_strength { return Ground { levels, top, bottom, strength } }

  rows = List.filled_by(height, y => inked_cells(levels, y, strength))
  var first = top, end = bottom
  while first < end and not rows[first].is_empty() { first += 1 }
  while first < end and not rows[end - 1].is_empty() { end -= 1 }
  if max(first - top, bottom - end) > max_cut_off_rows or not are_strokes(rows) { return none }

  Ground { levels, top, bottom, strength, ink: rows[first..end].flat_map(row => row) }
}

// The first and the end of the cells along one side that are inside a crop, which is in a
// thumbnail's pixels. The last is left out, since each cell takes in the next.
fn cells_inside(before: Int, after: Int, pixels: Side, cells: Side) -> (Int, Int) {
  require 0 <= before <= pixels, 0 <= after <= pixels

  ((before * cells).ceil_div(pixels), (pixels - after) * cells / pixels - 1)
}

const tile_width = 4
const tile_height = 3

// Grain seldom varies a tile by this much, and the faint edge of a letter mustn't count as ground.
const max_grain_range = 16.0

// The brightness of the ground, if a third of the picture or more has no marks, and all of that is
// one flat level.
fn plain_ground(light: Plane, crop: Crop) -> F64? {
  var means = List<F32>(), tiles = 0
  side = crop.clear_side()
  for top in crop.top..=thumbnail.height - crop.bottom - tile_height by tile_height {
    for left in side..=thumbnail.width - side - tile_width by tile_width {
      var pixels = [F32(0); tile_width * tile_height]
      for at in 0..pixels.size {
        pixels[at] = light[(top + at / tile_width) * thumbnail.width + left + at % tile_width]
      }

      tile = Tone.of(pixels)
      tiles += 1
      if tile.range < max_grain_range { means.push(F32(tile.mean)) }
    }
  }

  if means.is_empty() or 3 * means.size < tiles { return none }

  // The strokes of small letters can fill a tile evenly, so the odd ones are left out.
  means.sort_by(mean => mean)
  odd = means.size / 20
  ground = Tone.of(means[odd..means.size - odd])
  if ground.is_blank() { ground.mean } else { none }
}

// Half a cell's move changes a level by less than this share of the lettering's strength.
const ink_percent = 45

fn is_ink(level: i16, strength: u8) -> Bool { 100 * Int(level) > ink_percent * Int(strength) }

fn inked_cells(levels: [u8], y: Int, strength: u8) -> List<Cell> {
  require levels.size == width * height, 0 <= y < height

  var cells = List<Cell>()
  for x in 0..width {
    level = levels[y * width + x]
    if is_ink(level, strength) { cells.push(Cell { x, y, level }) }
  }

  cells
}

// Marks that are wider than this on average aren't letters.
const max_stroke = 12.0

fn are_strokes(rows: [List<Cell>]) -> Bool {
  var cells = 0.0, strokes = 0.0
  for row in rows {
    for at, cell in row {
      cells += 1.0
      if at == 0 or row[at - 1].x < cell.x - 1 { strokes += 1.0 }
    }
  }

  // The tops of a line's letters may run together, when that's all that's in view.
  cells <= max_stroke * strokes + F64(width)
}

// A speck has fewer cells than this, and three letters have more.
const min_lettering = 40

pub fn Ground.has_lettering(self) -> Bool { @ink.size >= min_lettering }

// Whether neither has all of the other's lettering, as one would if that had only moved or been
// added to. A bare ground differs from any lettering that isn't on its way in or out.
pub fn Ground.differs_from(self, other: Ground) -> Bool {
  (@has_lettering() or other.has_lettering())
    and not @is_found_in(other)
    and not other.is_found_in(self)
}

// How far lettering is followed, up and down or across.
const max_move = 30

fn Ground.is_found_in(self, other: Ground) -> Bool {
  for distance in 0..=max_move {
    for along in [distance, -distance] {
      // A print weaves a little the other way too.
      for aside in [0, -1, 1] {
        if @fits(other, i8(aside), i8(along)) or @fits(other, i8(along), i8(aside)) { return true }
      }
    }
  }

  false
}

// Whether it has lettering, all of which is in the same place in `other`.
pub fn Ground.is_at_rest_in(self, other: Ground) -> Bool { @fits(other, 0, 0) }

// This many cells at each side may be out of view.
const side_cells = 4

// A changed letter loses this many cells or more.
const min_lost = 4

// Whether the lettering is all in `other` after a move, which may take most of it out of view.
fn Ground.fits(self, other: Ground, across: i8, down: i8) -> Bool {
  if not @has_lettering() { return false }

  var seen = 0, lost = 0
  for cell in @ink {
    (x, y) = (cell.x + across, cell.y + down)
    if not (side_cells <= x < width - side_cells and other.top <= y < other.bottom) { continue }

    seen += 1
    if is_ink(i16(cell.level) - i16(other.levels.get(y * width + x) else 0), @strength) {
      lost += 1
    }

    if lost == min_lost { return false }
  }

  5 * seen >= @ink.size
}
