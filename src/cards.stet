// Decides whether one title card has replaced another. Its lettering is too small a part of the
// frame for any other change to show that.

import ./colors
import ./frame { Frame, Step }
import ./limits { Limits }
import ./picture { Picture }

// Whether other lettering comes at `at`, and stays for more than `limits.flash` frames.
pub fn is_cut(frames: [Frame], at: Int, limits: Limits) -> Bool {
  require 0 <= at < frames.size
  claim if result {
    frames[at].has_other_lettering and not frame.touches_flash(frames, at)
  }

  if at == 0 or not frames[at].has_other_lettering or frame.touches_flash(frames, at) {
    return false
  }

  if at + limits.flash >= frames.size { return false }
  for next in at + 1..=at + limits.flash {
    has_gone = frames[next].has_other_lettering or frames[next].picture.card is none
    if has_gone and not frame.touches_flash(frames, next) { return false }
  }

  is_replaced(frames, at - 1, at, limits)
}

// Whether the frames at `before` and `after` are different cards. Credits may roll too far to be
// followed, so one of the two has to be at rest.
pub fn is_replaced(frames: [Frame], before: Int, after: Int, limits: Limits) -> Bool {
  require 0 <= before < after < frames.size

  picture.have_other_lettering(frames[before].picture, frames[after].picture)
    and (is_lettering_at_rest(frames, before, -1, limits)
      or is_lettering_at_rest(frames, after, 1, limits))
}

// Whether two pictures are different cards, and neither is a bare ground.
pub fn are_two(a: Picture, b: Picture) -> Bool {
  a.is_marked_card() and b.is_marked_card() and picture.have_other_lettering(a, b)
}

// Whether the frame at `at` is about half of each of two different cards.
pub fn is_blend(frames: [Frame], before: Int, at: Int, after: Int, limits: Limits) -> Bool {
  require 0 <= before < at < after < frames.size

  (first, last) = (frames[before].picture, frames[after].picture)
  first.is_marked_card()
    and last.is_marked_card()
    and picture.is_halfway(first, frames[at].picture, last, max_unexplained)
    and is_replaced(frames, before, after, limits)
}

// Two blocks of lettering have much the same shapes, so they're compared pixel by pixel. This
// allows for grain and weave.
const max_unexplained = 0.06

fn is_lettering_at_rest(frames: [Frame], at: Int, step: Step, limits: Limits) -> Bool {
  require 0 <= at < frames.size

  // A print that weaves is soon back in its place, and credits that roll never are.
  card = frames[at].picture.card else return false
  for pictures in 1..=5 {
    next = frames.get(at + step * pictures * limits.frames_per_picture()) else break
    if next.picture.card is some(other) and card.is_at_rest_in(other) { return true }
  }

  false
}

// Lettering that comes into view changes no more of the colors than this.
const max_recoloring = 0.1

// Whether the lettering of `whole` came in over the edge. That brings up the picture's contrast as
// a fade does, but halfway through a fade it's all there already, and is only dimmer.
pub fn is_rolling_in(halfway: Frame, whole: Frame) -> Bool {
  last = whole.picture.card else return false
  if not whole.picture.is_marked_card() { return false }
  if colors.distance(halfway.picture.colors, whole.picture.colors) > max_recoloring { return false }
  if not last.has_lettering() { return true }

  if halfway.picture.card is some(first) {
    if F64(first.strength) >= 0.75 * F64(last.strength) { return true }

    // Credits may fade while they roll.
    if first.has_lettering() { return false }
  }

  picture.overlap(halfway.picture, whole.picture) < 0.92
}
