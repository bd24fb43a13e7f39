// Decides whether a change is a cut, by how far it stands out from the changes around it.

import ./frame { Frame }
import ./picture

// How many frames on each side show how busy the scene is.
pub const reach = 6

// How far a cut's change has to rise above the scene's own.
const margin = 0.15

// One large change beside another may be part of a lurch of the camera, or the other end of a very
// short shot. Counting it for at most this much lets only a complete change of picture through.
const max_lurch = 0.35

// Whether the frame at `at` is the first of a new shot.
pub fn is_cut(frames: [Frame], at: Int) -> Bool {
  require 0 <= at < frames.size
  claim if result {
    not frames[at].change < picture.large_difference and not frame.touches_flash(frames, at)
  }

  change = frames[at].change
  if change < picture.large_difference or frame.touches_flash(frames, at) { return false }

  before = lasting_changes(frames, max(at - reach, 0), at)
  after = lasting_changes(frames, at + 1, min(at + 1 + reach, frames.size))
  lurch = min(max(before.last() else 0.0, after.first() else 0.0), max_lurch)
  change >= max(max(busyness(before), busyness(after)), lurch) + margin
}

fn lasting_changes(frames: [Frame], start: Int, end: Int) -> List<F64> {
  require 0 <= start, end <= frames.size

  var changes = List<F64>()
  for at in start..end {
    if not frame.touches_flash(frames, at) { changes.push(frames[at].change) }
  }

  changes
}

// The third largest of some changes, or 0 if there are fewer. That overlooks two other cuts, and
// isn't dragged down if every other frame is a repeat.
fn busyness(changes: [F64]) -> F64 { changes.sorted_by(change => -change).get(2) else 0.0 }
