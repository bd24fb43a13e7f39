// Knows a title card, and decides whether one has replaced another. Its lettering is too small a
// part of the frame for any other change to show that.

import ./colors
import ./frame { Frame, Step }
import ./land
import ./limits { Limits }
import ./picture { Picture }

// Grain, or the faint shapes of a very dark scene, have less range than this.
pub const min_marks_range = 36.0

// Whether a picture is a plain ground with something on it, if only the edge of some lettering. A
// blank frame isn't a card, and nor is a sky, whose lettering is a caption.
pub fn is_card(shown: Picture) -> Bool {
  shown.ground is not none
    and not land.is_seen_in(shown)
    and not shown.tone.is_blank()
    and shown.tone.range >= min_marks_range
}

// Whether there's only a plain ground, with at most the edge of some lettering.
pub fn is_bare(shown: Picture) -> Bool {
  shown.tone.is_blank()
    or (is_card(shown) and shown.ground is some(ground) and not ground.has_lettering())
}

// Whether two pictures are plain grounds, and neither has the other's lettering. One may be bare.
pub fn have_other_lettering(a: Picture, b: Picture) -> Bool {
  claim if a.is_same(b) { not result }

  if land.is_seen_in(a) and land.is_seen_in(b) { return false }
  a.ground is some(one) and b.ground is some(other) and not a.is_same(b) and one.differs_from(other)
}

// Whether two pictures are one card, whose lettering has at most moved or been added to.
pub fn are_one(a: Picture, b: Picture) -> Bool {
  a.ground is some(one)
    and b.ground is some(other)
    and (is_card(a) or is_card(b))
    and colors.distance(a.colors, b.colors) < picture.large_difference
    and not one.differs_from(other)
}

// Whether two pictures are different cards, and neither is a bare ground.
pub fn are_two(a: Picture, b: Picture) -> Bool {
  is_card(a) and is_card(b) and have_other_lettering(a, b)
}

// Whether other lettering comes at `at`, and stays for more than `limits.flash` frames.
pub fn is_cut(frames: [Frame], at: Int, limits: Limits) -> Bool {
  require 0 <= at < frames.size
  claim if result {
    frames[at].has_other_lettering and not frame.touches_flash(frames, at)
  }

  if at == 0 or not frames[at].has_other_lettering or frame.touches_flash(frames, at) {
    return false
  }

  if at + limits.flash >= frames.size { return false }
  for next in at + 1..=at + limits.flash {
    has_gone = frames[next].has_other_lettering or frames[next].picture.ground is none
    if has_gone and not frame.touches_flash(frames, next) { return false }
  }

  is_replaced(frames, at - 1, at, limits)
}

// Whether the frames at `before` and `after` have different lettering. Credits may roll too far to
// be followed, so one of the two has to be at rest.
pub fn is_replaced(frames: [Frame], before: Int, after: Int, limits: Limits) -> Bool {
  require 0 <= before < after < frames.size

  have_other_lettering(frames[before].picture, frames[after].picture)
    and (is_lettering_at_rest(frames, before, -1, limits)
      or is_lettering_at_rest(frames, after, 1, limits))
}

fn is_lettering_at_rest(frames: [Frame], at: Int, step: Step, limits: Limits) -> Bool {
  require 0 <= at < frames.size

  // A print that weaves is soon back in its place, and credits that roll never are.
  ground = frames[at].picture.ground else return false
  for pictures in 1..=5 {
    next = frames.get(at + step * pictures * limits.frames_per_picture()) else break
    if next.picture.ground is some(other) and ground.is_at_rest_in(other) { return true }
  }

  false
}

// Lettering that comes into view changes no more of the colors than this.
const max_recoloring = 0.1

// Whether the lettering of `whole` came in over the edge. That brings up the picture's contrast as
// a fade does, but halfway through a fade it's all there already, and is only dimmer.
pub fn is_rolling_in(halfway: Frame, whole: Frame) -> Bool {
  last = whole.picture.ground else return false
  if not is_card(whole.picture) { return false }
  if colors.distance(halfway.picture.colors, whole.picture.colors) > max_recoloring { return false }
  if not last.has_lettering() { return true }

  if halfway.picture.ground is some(first) {
    if F64(first.strength) >= 0.75 * F64(last.strength) { return true }

    // Credits may fade while they roll.
    if first.has_lettering() { return false }
  }

  picture.overlap(halfway.picture, whole.picture) < 0.92
}
