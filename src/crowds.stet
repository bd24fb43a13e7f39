// How far a crowd's colors may drift behind a flash. All of this is for claims.

import ./colors
import ./frame { Frame }

// The colors at `before` and `after` differ by less than they would have at the mean of two paces,
// one from just before and one from just after.
pub spec fn could_drift(
  frames: [Frame],
  before: Int,
  after: Int,
  longest_flash: Int,
  repeats: u8,
) -> Bool {
  opaque

  require 0 <= before < after < frames.size

  // Numbers in a claim have no limit, but only those that fit in an Int can become floats.
  if Int.of(after - before) is none or Int.of(longest_flash) is none { return false }

  any going_in: F64 {
    any coming_out: F64 {
      is_pace(going_in, frames, before, -1, longest_flash, repeats)
        and is_pace(coming_out, frames, after, 1, longest_flash, repeats)
        and recolored(frames, before, after)
          < (going_in + coming_out) / 2.0
            * pictures_of_drift(after - before, longest_flash, repeats)
    }
  }
}

// The colors may speed up by 5%, but for no more than 76% of the way across the longest flash.
pub spec fn pictures_of_drift(gap: Int, longest_flash: Int, repeats: u8) -> F64 {
  min(1.05 * F64(gap), 0.76 * (F64(longest_flash) + 1.0)) / F64(repeats + 1)
}

// The colors change by `pace` in the scene's first or second step from the frame at `from`, going
// in the direction of `step`. That's within a flash's length and two pictures of it.
pub spec fn is_pace(
  pace: F64,
  frames: [Frame],
  from: Int,
  step: Int,
  longest_flash: Int,
  repeats: u8,
) -> Bool {
  spacing = (repeats + 1) * step
  any far in 1..longest_flash / (repeats + 1) + 3 {
    any near in 0..far {
      (near == 0 or is_step(frames, from, spacing, 0, near))
        and is_step(frames, from, spacing, near, far)
        and identical(pace, recolored(frames, from + near * spacing, from + far * spacing))
    }
  }
}

// Of the pictures that are `spacing` frames apart from `from` on, number `far` is the first after
// `near` to have like colors. Those in between are of another flash or another shot.
pub spec fn is_step(frames: [Frame], from: Int, spacing: Int, near: Int, far: Int) -> Bool {
  (last, next) = (from + near * spacing, from + far * spacing)
  0 <= last < frames.size
    and 0 <= next < frames.size
    and recolored(frames, last, next) < 0.25
    and passes_over(frames, from, spacing, near, far)
}

pub spec fn passes_over(frames: [Frame], from: Int, spacing: Int, near: Int, far: Int) -> Bool {
  every between in near + 1..far {
    (last, next) = (from + near * spacing, from + between * spacing)
    0 <= last < frames.size and 0 <= next < frames.size and recolored(frames, last, next) >= 0.25
  }
}

pub spec fn recolored(frames: [Frame], a: Int, b: Int) -> F64 {
  require 0 <= a < frames.size, 0 <= b < frames.size

  colors.distance(frames[a].picture.colors, frames[b].picture.colors)
}

pub proof fn step_gives_pace(
  frames: [Frame],
  from: Int,
  step: Int,
  longest_flash: Int,
  repeats: u8,
  near: Int,
  far: Int,
) {
  spec spacing = (repeats + 1) * step

  require 0 <= near < far < longest_flash / (repeats + 1) + 3
  require near == 0 or is_step(frames, from, spacing, 0, near)
  require is_step(frames, from, spacing, near, far)

  claim is_pace(
    recolored(frames, from + near * spacing, from + far * spacing),
    frames,
    from,
    step,
    longest_flash,
    repeats,
  )
}

// `film` has the colors of `frames`, from position `shift` on.
pub spec fn has_colors_of(film: [Frame], frames: [Frame], shift: Int) -> Bool {
  0 <= shift <= film.size - frames.size
    and every at in 0..frames.size { film[at + shift].picture.colors == frames[at].picture.colors }
}

// A drift stays possible however the frames are judged, and whatever comes before or after them.
pub proof fn drifts_stay(
  frames: [Frame],
  film: [Frame],
  shift: Int,
  longest_flash: Int,
  repeats: u8,
) {
  require has_colors_of(film, frames, shift)
  claim every before in 0..frames.size {
    every after in before + 1..frames.size {
      if could_drift(frames, before, after, longest_flash, repeats) {
        could_drift(film, before + shift, after + shift, longest_flash, repeats)
      }
    }
  } by {
    drift_stays(frames, film, shift, before, after, longest_flash, repeats)
  }
}

proof fn drift_stays(
  frames: [Frame],
  film: [Frame],
  shift: Int,
  before: Int,
  after: Int,
  longest_flash: Int,
  repeats: u8,
) {
  require has_colors_of(film, frames, shift), 0 <= before < after < frames.size
  require could_drift(frames, before, after, longest_flash, repeats)
  claim could_drift(film, before + shift, after + shift, longest_flash, repeats)

  prove every pace: F64 {
    if is_pace(pace, frames, before, -1, longest_flash, repeats) {
      is_pace(pace, film, before + shift, -1, longest_flash, repeats)
    }
  } by {
    pace_stays(pace, frames, film, shift, before, -1, longest_flash, repeats)
  }

  prove every pace: F64 {
    if is_pace(pace, frames, after, 1, longest_flash, repeats) {
      is_pace(pace, film, after + shift, 1, longest_flash, repeats)
    }
  } by {
    pace_stays(pace, frames, film, shift, after, 1, longest_flash, repeats)
  }
}

proof fn pace_stays(
  pace: F64,
  frames: [Frame],
  film: [Frame],
  shift: Int,
  from: Int,
  step: Int,
  longest_flash: Int,
  repeats: u8,
) {
  require has_colors_of(film, frames, shift),
    is_pace(pace, frames, from, step, longest_flash, repeats)
  claim is_pace(pace, film, from + shift, step, longest_flash, repeats)
}
