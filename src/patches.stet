// Looks for small patches of one picture in another, which may be under a different light. They're
// sought far away, and only some need be found, so people and the camera may have moved for many
// frames.

import ./crop { Crop }
import ./picture { Picture }
import ./texture { Plane }
import ./thumbnail { height, width }

const side = 8
const columns = 8
const rows = 4

// How far a patch may have moved.
const reach_across = 24
const reach_down = 8

// A patch's top left pixel.
data Corner { x: Int, y: Int } where 0 <= x <= width - side and 0 <= y <= height - side

// A patch may get `max_error` of its pattern wrong, and those that are found have to hold
// `min_share` of the picture's texture.
pub data Likeness { max_error: F64, min_share: F64 }

// These were set by trial. The first is strict enough to tell a scene from its double exposure with
// another, and the second allows for more movement.
pub const close = Likeness { max_error: 0.38, min_share: 0.11 }
pub const loose = Likeness { max_error: 0.47, min_share: 0.08 }

// Whether some of `brighter` is in `darker` too. Any one patch may fit somewhere by chance, so they
// count together only if they've all moved the same way, as those of a backdrop or an actor do.
pub simd fn are_found(brighter: Picture, darker: Picture, likeness: Likeness) -> Bool {
  (wanted, searched) = (texture.softened(brighter.thumbnail), texture.softened(darker.thumbnail))
  corners = spread(brighter.crop)
  var untried = corners.sum(corner => strength(brighter, corner))
  needed = likeness.min_share * untried

  // How much texture has been found at each shift.
  var found = [[0.0; 2 * reach_across + 1]; 2 * reach_down + 1], most = 0.0
  for corner in corners {
    (patch, weight) = (Patch.at(wanted, corner), strength(brighter, corner))
    limit = likeness.max_error * patch.variation()
    for y in max(corner.y - reach_down, 0)..=min(corner.y + reach_down, height - side) {
      for x in max(corner.x - reach_across, 0)..=min(corner.x + reach_across, width - side) {
        if patch.error(Patch.at(searched, Corner { x, y })) >= limit { continue }

        edit total = found[y - corner.y + reach_down][x - corner.x + reach_across]
        total += weight
        most = max(most, total)
      }
    }

    untried -= weight
    if most > needed or most + untried < needed { break }
  }

  most > needed
}

// Spreads the patches inside the crop, since bars and logos are the same in any two pictures.
fn spread(crop: Crop) -> List<Corner> {
  (across, down) = (width - 2 * crop.side - side, height - crop.top - crop.bottom - side)
  List.filled_by(columns * rows, patch => Corner {
    x: crop.side + across * (patch % columns) / (columns - 1),
    y: crop.top + down * (patch / columns) / (rows - 1),
  })
}

// How much texture a patch has. A flat one would fit in any scene, so it counts for little.
fn strength(picture: Picture, corner: Corner) -> F64 {
  var sum = 0.0
  for y in corner.y..corner.y + side {
    for x in corner.x..corner.x + side { sum += F64(picture.texture[y * width + x]).abs() }
  }

  sum
}

// Rows of red, then of green and of blue, as shares of their total, which a light doesn't change.
type Patch { levels: [[F32; side]; 3 * side] }

inline fn Patch.at(planes: [Plane; 3], corner: Corner) -> Patch {
  var levels = [[F32(0); side]; 3 * side], sums = [F32(0); side]
  for channel in 0..3 {
    for y in 0..side {
      for x in 0..side {
        level = planes[channel][(corner.y + y) * width + corner.x + x]
        levels[channel * side + y][x] = level
        sums[x] += level
      }
    }
  }

  // The addition is for a black patch.
  scale = 1.0 / (sums.sum() + 1.0)
  for y in 0..3 * side {
    for x in 0..side { levels[y][x] *= scale }
  }

  Patch { levels }
}

inline fn Patch.error(self, other: Patch) -> F64 {
  var sums = [F32(0); side]
  for y in 0..3 * side {
    for x in 0..side { sums[x] += (@levels[y][x] - other.levels[y][x]).abs() }
  }

  F64(sums.sum())
}

// The error that's left if each row is flat. A horizon or a sky has none, since it can be the same
// in two different scenes.
fn Patch.variation(self) -> F64 {
  var flat = self
  for edit row in flat.levels { row = [row.sum() / F32(side); side] }
  @error(flat)
}
