// Tells a cut that ends a fade from a step of that fade which only looks like one.

import ./colors
import ./frame { Frame, Step }
import ./picture

// A picture with less contrast than this is barely there.
const faint_contrast = 5.0

// Whether there's a frame next to `from` in the direction of `step`, with no cut between them.
// Texture that comes out of nothing looks like a cut, so a faint picture has to change color too,
// and not just by one more step of a fade.
pub fn can_step(frames: [Frame], from: Int, step: Step) -> Bool {
  require 0 <= from < frames.size

  next = frames.get(from + step) else return false
  (here, later) = (frames[from].picture, max(from, from + step))
  if frames[later].role != :cut { return true }

  here.tone.contrast < faint_contrast
    and (colors.distance(here.colors, next.picture.colors) < picture.large_difference
      or is_one_of_several(frames, later))
}

// How many frames away to look for a like step.
const reach = 2

// One step of a fade is between these two multiples of another. A step to or from black may be much
// the largest, so one near that may be a far smaller share of it.
const min_step_ratio = 0.6
const max_step_ratio = 1.6
const min_ratio_to_black_step = 0.15

// Whether a change of level nearby goes the same way as the one at `at`, and about as far.
fn is_one_of_several(frames: [Frame], at: Int) -> Bool {
  require 0 < at < frames.size

  touches_black = frames[at - 1].is_black() or frames[at].is_black()
  least = if touches_black { min_ratio_to_black_step } else { min_step_ratio }
  for near in max(at - reach, 1)..min(at + reach + 1, frames.size) {
    if near != at and least < rise(frames, near) / rise(frames, at) < max_step_ratio { return true }
  }

  false
}

fn rise(frames: [Frame], at: Int) -> F64 {
  require 0 < at < frames.size

  frames[at].picture.tone.mean - frames[at - 1].picture.tone.mean
}
