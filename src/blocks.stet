// Compares two textures a block at a time, and lets each block shift to where it fits best. That
// explains a move of the camera or of things in the scene, but not a change of scene.

import ./crop
import ./texture { Texture }
import ./thumbnail { area, height, width }

// How far the camera's view can move between two pictures and still be followed.
const max_pan_across = width / 2
const max_pan_down = 20

// Something at (x, y) in one picture is at (x + across, y + down) in the other.
pub data Shift { across: Int, down: Int }
  where -max_pan_across <= across <= max_pan_across and -max_pan_down <= down <= max_pan_down

const no_shift = Shift { across: 0, down: 0 }

const block_width = 16
const block_height = 8
const block_columns = 4
const block_rows = 4

// How far a block may move by itself.
const slack = 3

// The position in a texture of a block's top left pixel.
type Corner = Int where 0 <= it <= last_corner

const last_corner = area - (block_height - 1) * width - block_width

// How much texture the blocks of two pictures have, and how much of it found no match after
// the camera's pan.
pub data Match { total: u32, unmatched: u32, pan: Shift }

// The `total` of two pictures that are full of detail.
pub const full_total =
  2 * block_columns * block_rows * block_width * block_height * texture.full_strength

pub fn compare(a: Texture, b: Texture) -> Match {
  claim if a == b { result.unmatched == 0 }

  // Most frames are much like the one before, and don't need the search for a pan.
  still = compare_shifted(a, b, no_shift)
  if Int(still.unmatched) * 8 <= still.total { return still }

  panned = compare_shifted(a, b, find_pan(a, b))
  is_better = u64(panned.unmatched) * still.total < u64(still.unmatched) * panned.total
  if is_better { panned } else { still }
}

// The same, after a pan that's further than a block can move by itself. The pan that fits best may
// be only the move of an actor whom the camera is following, and this is then the backdrop's.
pub fn compare_backdrops(a: Texture, b: Texture) -> Match {
  compare_shifted(a, b, find_pan(a, b, least: slack + 1))
}

simd fn compare_shifted(a: Texture, b: Texture, pan: Shift) -> Match {
  claim if a == b and pan == no_shift { result.unmatched == 0 }

  var total: u32 = 0, unmatched: u32 = 0
  for corner in spread_blocks(pan, pan) else never {
    best = best_fit_with_pan(a, corner, b, pan)
    total += u32(strength(a, corner)) + strength(b, best.corner)
    unmatched += best.error
  }

  Match { total, unmatched, pan }
}

// Spreads the blocks over the part of a picture that's still in view after either of two pans.
fn spread_blocks(one: Shift, other: Shift) -> [Corner; block_columns * block_rows]? {
  claim if one == other { result is not none }
  claim if result is some(corners) {
    every corner in corners {
      has_room(corner, no_shift) and has_room(corner, one) and has_room(corner, other)
    }
  }

  left = slack - min(min(one.across, other.across), 0)
  right = width - block_width - slack - max(max(one.across, other.across), 0)
  top = crop.logo_rows - min(min(one.down, other.down), 0)
  bottom = height - block_height - crop.subtitle_rows - max(max(one.down, other.down), 0)
  if right < left or bottom < top { return none }

  var corners: [Corner; block_columns * block_rows] = [0; block_columns * block_rows]
  for block in 0..corners.size {
    x = left + (right - left) * (block % block_columns) / (block_columns - 1)
    y = top + (bottom - top) * (block / block_columns) / (block_rows - 1)
    corners[block] = y * width + x
  }

  corners
}

// A block that a pan has moved can still go `slack` further each way without leaving the texture.
spec fn has_room(corner: Int, pan: Shift) -> Bool {
  moved = corner + pan.down * width + pan.across
  slack * (width + 1) <= moved <= last_corner - slack * (width + 1)
}

// How well one picture is explained as an even mix of two others, each shifted as it needs.
pub data Mix {
  // The size of the picture's detail.
  total: Int,
  // How much of that the mix gets wrong.
  unexplained: Int,
  // How much either of the two would get wrong by itself, if the mix were perfect.
  spread: Int,
  // How much is still wrong if each block takes just the one of the two that fits it better.
  unmixed: Int,
  // How much is still wrong if one of the two is taken at half strength, and the other is left out.
  halved: Int,
}

// In fewer pixels than this, unrelated pictures can fit by chance.
const min_mix_area = 5 * block_width * block_height

// The three textures have to be in proportion to their pictures' detail, and each pan leads from
// `mixed` to one of the others. Returns none if too little of the picture is in all three.
pub simd fn unmix(mixed: Texture, a: Texture, a_pan: Shift, b: Texture, b_pan: Shift) -> Mix? {
  corners = try spread_blocks(a_pan, b_pan)
  extent = corners[corners.size - 1] - corners[0]
  if (extent % width + block_width) * (extent / width + block_height) < min_mix_area { return none }

  var rest = flat, total = 0, unexplained = 0, spread = 0, unmixed = 0
  var half_of_a = 0, half_of_b = 0
  for corner in corners {
    // Take one layer away to find the other, and then look again at the first.
    peel(edit rest, mixed, corner, flat, corner)
    var in_a = best_fit_with_pan(rest, corner, a, a_pan)
    half_of_a += in_a.error
    half_of_b += best_fit_with_pan(rest, corner, b, b_pan).error
    peel(edit rest, mixed, corner, a, in_a.corner)
    in_b = best_fit_with_pan(rest, corner, b, b_pan)
    peel(edit rest, mixed, corner, b, in_b.corner)
    in_a = best_fit_with_pan(rest, corner, a, a_pan)

    total += 2 * Int(strength(mixed, corner))
    unexplained += in_a.error
    spread += block_error(a, in_a.corner, b, in_b.corner)
    only_a = best_fit_with_pan(mixed, corner, a, a_pan)
    unmixed += 2 * Int(min(only_a.error, best_fit_with_pan(mixed, corner, b, b_pan).error))
  }

  Mix { total, unexplained, spread, unmixed, halved: min(half_of_a, half_of_b) }
}

// Writes what the other layer of a block would be, if one is the block of `layer` at `from`.
inline fn peel(edit rest: Texture, mixed: Texture, corner: Corner, layer: Texture, from: Corner) {
  for y in 0..block_height {
    for x in 0..block_width {
      offset = y * width + x
      level = 2 * i16(mixed[corner + offset]) - i16(layer[from + offset])
      rest[corner + offset] = i8(level.clamp(-128, 127))
    }
  }
}

data Fit { corner: Corner, error: u16 }

// A block looks for itself where the pan would take it, and also where it was, in case the camera
// is following it.
inline fn best_fit_with_pan(a: Texture, corner: Corner, b: Texture, pan: Shift) -> Fit {
  stayed = best_fit(a, corner, b, corner)
  if pan == no_shift { return stayed }

  moved = best_fit(a, corner, b, corner + pan.down * width + pan.across)
  if moved.error < stayed.error { moved } else { stayed }
}

// Finds the block of `b` within `slack` of `near` that's most like one block of `a`.
inline fn best_fit(a: Texture, corner: Corner, b: Texture, near: Corner) -> Fit {
  claim if a == b and near == corner { result.error == 0 }

  var best = Fit { corner: near, error: u16.max_value() }
  for down in -slack..slack + 1 {
    for across in -slack..slack + 1 {
      other = near + down * width + across
      error = block_error(a, corner, b, other)
      if error < best.error { best = Fit { corner: other, error } }
    }
  }

  best
}

inline fn block_error(a: Texture, corner: Corner, b: Texture, other: Corner) -> u16 {
  claim if a == b and other == corner { result == 0 }

  var columns = [u16(0); block_width]
  for y in 0..block_height {
    invariant every column in columns { column <= 255 * y }

    for x in 0..block_width {
      offset = y * width + x
      columns[x] = columns[x] + (i16(a[corner + offset]) - i16(b[other + offset])).abs()
    }
  }

  var sum: i32 = 0
  for x in 0..block_width {
    invariant 0 <= sum <= 255 * block_height * x

    sum += i32(columns[x])
  }

  u16(sum)
}

const flat: Texture = [0; area]

inline fn strength(levels: Texture, corner: Corner) -> u16 { block_error(levels, corner, flat, 0) }

const padded_width = width + 2 * max_pan_across

// Of the even rows, those that aren't always blank.
const first_row = (crop.logo_rows + 1) / 2
const end_row = (height - crop.subtitle_rows + 1) / 2

const max_product = 128 * 128

// Finds the shift of the whole picture at which the most texture agrees. It tries every other
// shift on every other row, so it may be a pixel out. It has to be `least` pixels or more across or
// down.
pub simd fn find_pan(a: Texture, b: Texture, least: Int = 0) -> Shift {
  // Rows of `b` with nothing on either side, so that every shift has the same inner loop.
  var padded = [i8(0); padded_width * height / 2]
  for y in 0..height / 2 {
    for x in 0..width {
      padded[y * padded_width + max_pan_across + x] = b[2 * y * width + x]
    }
  }

  var best = no_shift, most_agreement: i32 = 0
  for down in -max_pan_down / 2..max_pan_down / 2 + 1 {
    for across in -max_pan_across / 2..max_pan_across / 2 + 1 {
      var columns = [i32(0); width]
      for y in max(-down, first_row)..min(height / 2 - down, end_row) {
        invariant every sum in columns { -y * max_product <= sum <= y * max_product }

        start = (y + down) * padded_width + max_pan_across + 2 * across
        for x in 0..width {
          columns[x] = columns[x] + i32(i16(a[2 * y * width + x]) * i16(padded[start + x]))
        }
      }

      var agreement: i32 = 0
      for x in 0..width { agreement += columns[x] }
      if agreement > most_agreement and 2 * max(across.abs(), down.abs()) >= least {
        (best, most_agreement) = (Shift { across: 2 * across, down: 2 * down }, agreement)
      }
    }
  }

  best
}
