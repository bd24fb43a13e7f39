// Decides whether a change is a cut, by how far it stands out from the changes around it.

import ./captions
import ./cards
import ./colors
import ./frame { Frame }
import ./land
import ./lights
import ./limits { Limits }
import ./picture { Picture }
import ./whips

// How many frames on each side of a change have a say in it. That's 12 pictures and their repeats.
pub fn reach(limits: Limits) -> Int { 12 * limits.frames_per_picture() }

// The nearest of those pictures, apart from flashes, show how busy the scene is.
const busy_reach = 6

// How far a cut's change has to rise above the scene's own.
const min_excess = 0.15

// One large change beside another may be part of a lurch of the camera, or the other end of a very
// short shot. Counting it for at most this much lets only a complete change of picture through.
const max_lurch = 0.35

// Whether the frame at `at` is the first of a new shot.
pub fn is_cut(frames: [Frame], at: Int, limits: Limits) -> Bool {
  require 0 <= at < frames.size
  claim if result {
    not frames[at].is_like_last() and not frame.touches_flash(frames, at)
  }

  change = frames[at].change
  if change < picture.large_difference or frame.touches_flash(frames, at) { return false }
  if at > 0 and whips.explain_change(frames, at, limits) { return false }

  (start, end) = (max(at - reach(limits), 0), min(at + 1 + reach(limits), frames.size))
  before = by_picture(lasting_changes(frames, start, at).reversed(), limits)
  after = by_picture(lasting_changes(frames, at + 1, end), limits)
  lurch = min(max(before.first() else 0.0, after.first() else 0.0), max_lurch)
  busy = max(busyness(before.first_items(busy_reach)), busyness(after.first_items(busy_reach)))
  if not change >= max(busy, lurch) + min_excess { return false }
  if at == 0 { return true }

  (last, next) = (frames[at - 1].picture, frames[at].picture)
  not is_only_grain(last, next)
    and not cards.are_one(last, next)
    and not land.are_one_landscape(last, next)
    and not captions.is_only_change(last, next)
    and not lights.is_sudden_change(last, next)
    and not is_tracking_pan(last, next, change, busy)
}

// Grain changes less of a picture's colors than this.
const max_grain_recoloring = 0.05

// Two blank pictures have no shapes to differ in, so only their colors can make a cut.
fn is_only_grain(last: Picture, next: Picture) -> Bool {
  last.tone.is_blank()
    and next.tone.is_blank()
    and colors.distance(last.colors, next.colors) < max_grain_recoloring
}

// Whether the camera is following an actor, whose move was taken for the pan. The backdrop's pan
// has to fit much better, since any does a little by chance. What's left has to be like the changes
// nearby, or this would hide a jump cut in which only the actor has moved.
fn is_tracking_pan(last: Picture, next: Picture, change: F64, busy: F64) -> Bool {
  picture.difference_when_tracking(last, next) < min(0.75 * change, 1.5 * busy)
}

fn lasting_changes(frames: [Frame], start: Int, end: Int) -> List<F64> {
  require 0 <= start, end <= frames.size

  var changes = List<F64>()
  for at in start..end {
    if not is_flash_edge(frames[max(at - 1, 0)], frames[at]) { changes.push(frames[at].change) }
  }

  changes
}

// A repeat says nothing of how busy a scene is, so this keeps the largest change of each run of
// frames that's long enough to have a new picture.
fn by_picture(changes: [F64], limits: Limits) -> List<F64> {
  changes.chunks(limits.frames_per_picture()).filter_map(run => run.max())
}

// Blank frames that keep changing are a busy scene of their own, as at the bottom of a fade.
fn is_flash_edge(before: Frame, after: Frame) -> Bool {
  if before.is_flash or after.is_flash { return true }
  if before.is_blank() and after.is_blank() { return false }
  before.is_flash_like() or after.is_flash_like()
}

// The third largest of some changes, or 0 if there are fewer. That overlooks two other cuts, and
// isn't dragged down if every other frame is a repeat.
fn busyness(changes: [F64]) -> F64 { changes.sorted_by(change => -change).get(2) else 0.0 }
