// Tells whether a dissolve goes on behind a flash. The picture then comes back changed, but only by
// more of what was already coming in, or by less of what goes on to leave.

import ./blends
import ./frame { Frame }
import ./limits { Limits }
import ./picture { Picture }

// `near` is a mix of the pictures on each side of it.
pub spec fn is_mix(beyond: Picture, near: Picture, far: Picture) -> Bool {
  opaque

  picture.share_mixed_in(beyond, near, far, 0.4) is not none
    or blends.is_double_exposure(beyond, near, far, 0.62)
}

// One of the frames at `before` and `after` is a mix of the other and of a frame beyond itself.
pub spec fn has_mixed_side(frames: [Frame], before: Int, after: Int) -> Bool {
  require 0 <= before < after < frames.size

  (last, next) = (frames[before].picture, frames[after].picture)
  (any beyond in 0..before { is_mix(frames[beyond].picture, last, next) })
    or any beyond in after + 1..frames.size { is_mix(frames[beyond].picture, next, last) }
}

// Unrelated pictures hardly ever fit this well by chance, and those of a moving dissolve often do.
const min_fit = 0.4
const max_unexplained = 0.62

// Whether a dissolve runs from the frame at `before` to the one at `after`.
pub fn goes_on(frames: [Frame], before: Int, after: Int, limits: Limits) -> Bool {
  require 0 <= before < after < frames.size
  claim if result { has_mixed_side(frames, before, after) }

  if frames[before].is_flash_like() or frames[after].is_flash_like() { return false }
  is_mixed_side(frames, before, after, limits) or is_mixed_side(frames, after, before, limits)
}

fn is_mixed_side(frames: [Frame], near: Int, far: Int, limits: Limits) -> Bool {
  require 0 <= near < frames.size, 0 <= far < frames.size
  claim if result {
    any beyond in 0..frames.size {
      (if near < far { beyond < near } else { beyond > near })
        and is_mix(frames[beyond].picture, frames[near].picture, frames[far].picture)
    }
  }

  if find_lead_in(frames, near, far, limits, min_fit) is not none { return true }

  // Blocks can follow layers that have moved, but only if there's about half of each. A picture
  // that has only dimmed can pass for that.
  for pictures in 2..=6 by 2 {
    beyond = find_beyond(frames, near, far, u8(pictures), limits) else continue
    (from, middle) = (frames[beyond].picture, frames[near].picture)
    if blends.is_double_exposure(from, middle, frames[far].picture, max_unexplained)
        and not picture.have_same_shapes(from, middle) {
      return true
    }
  }

  false
}

// Finds a frame just beyond `near`, from which the picture is on its way to that of `far`, and is
// going fast enough to get there. `fit` is for `picture.share_mixed_in`.
pub fn find_lead_in(frames: [Frame], near: Int, far: Int, limits: Limits, fit: F64) -> Int? {
  require 0 <= near < frames.size, 0 <= far < frames.size
  claim if result is some(beyond) {
    (if near < far { 0 <= beyond < near } else { near < beyond < frames.size })
      and picture.share_mixed_in(
        frames[beyond].picture,
        frames[near].picture,
        frames[far].picture,
        fit,
      ) is not none
  }

  // One picture may be all that's left of the dissolve, and a few show through grain.
  for pictures in 1..=3 {
    beyond = find_beyond(frames, near, far, u8(pictures), limits) else continue
    share = picture.share_mixed_in(
      frames[beyond].picture,
      frames[near].picture,
      frames[far].picture,
      fit,
    ) else continue

    // After a cut from `beyond`, the picture is all the way there already.
    if share > 0.6 { continue }

    // An eased dissolve is this much slower near its ends.
    if share * F64((far - beyond).abs()) > 0.4 * F64((near - beyond).abs()) { return beyond }
  }

  none
}

// The frame that's some pictures from `near`, away from `far`, unless it's of another flash.
fn find_beyond(frames: [Frame], near: Int, far: Int, pictures: u8, limits: Limits) -> Int? {
  require 0 <= near < frames.size, pictures >= 1
  claim if result is some(beyond) {
    if near < far { 0 <= beyond < near } else { near < beyond < frames.size }
  }

  distance = Int(pictures) * limits.frames_per_picture()
  beyond = if near < far { near - distance } else { near + distance }
  if (try frames.get(beyond)).is_flash_like() { none } else { beyond }
}
