// Finds fades, by starting at a blank frame and following the picture as it emerges.

import ./colors
import ./frame { Frame, Step }
import ./picture
import ./tone { Tone }

// If the frame at `at` is blank and a fade leads to or from it, marks that fade. It looks at
// `longest` + 2 frames on each side.
pub fn mark(edit frames: [Frame], at: Int, longest: u16) {
  require 0 <= at < frames.size
  claim frame.adds_no_cut(old frames, frames)

  if not is_blank(frames[at]) { return }

  for step in [-1, 1] {
    if not 0 <= at + step < frames.size or is_blank(frames[at + step]) { continue }

    found = find_from_blank(frames, at, step, longest)
    if found is some((start, end)) { frame.mark_transition(edit frames, start, end, :fade) }
  }
}

fn is_blank(frame: Frame) -> Bool { frame.picture.tone.is_blank() }

// Returns the start and end of a fade whose picture emerges from the blank frame at `at`, in the
// direction of `step`.
fn find_from_blank(frames: [Frame], at: Int, step: Step, longest: u16) -> (Int, Int)? {
  require 0 <= at < frames.size, 0 <= at + step < frames.size

  ramp = climb(frames, at, step, frames[at].picture.tone.mean, longest)
  top = ramp.size - 1
  if top < 2 or not is_dimmed(ramp[(top + 2) / 3], ramp[top]) { return none }
  if ramp[top].contrast <= 2.0 * ramp[0].contrast { return none }

  (start, end) = span(at, step, hold_length(frames, at, -step, longest), top)

  // A flash that whites out the picture and dies away has the shape of a fade.
  flash_count = frames[start..end].count(frame => frame.is_flash)
  lit_count = frames[start..end].count(frame => not (frame.is_flash or is_blank(frame)))
  if lit_count <= flash_count { none } else { (start, end) }
}

// The start and end of a fade whose picture is whole `top` steps from `at`, and which has `hold`
// frames from `at` on in the other direction.
fn span(at: Int, step: Step, hold: Int, top: Int) -> (Int, Int) {
  if step > 0 { (at + 1 - hold, at + top) } else { (at + 1 - top, at + hold) }
}

// A fade dims the whole picture. If its range is there from the start, then something is moving
// into an empty frame, as rolling credits do.
fn is_dimmed(early: Tone, whole: Tone) -> Bool { early.range < 0.75 * whole.range }

// A ramp ends where the picture grows at less than this share of its average rate.
const least_rate = 0.4

// Follows a picture as it emerges from a flat level, from `at` in the direction of `step`. Returns
// the tone of each frame, up to and including the first that's whole.
fn climb(frames: [Frame], at: Int, step: Step, level: F64, longest: u16) -> List<Tone> {
  require 0 <= at < frames.size, 0 <= at + step < frames.size
  claim result.size >= 2 and 0 <= at + (result.size - 1) * step < frames.size

  // A cut ends a ramp, but in a short one the first step is large enough to look like a cut.
  var tones: List<Tone> = [frames[at].picture.tone, frames[at + step].picture.tone]
  while tones.size < Int(longest) + 3 and can_step(frames, at + (tones.size - 1) * step, step) {
    invariant tones.size >= 2 and 0 <= at + (tones.size - 1) * step < frames.size

    tones.push(frames[at + tones.size * step].picture.tone)
  }

  tones.truncate(find_top(tones.map(tone => tone.distance_from(level))) + 1)
  tones
}

// Returns where some levels stop rising. A repeated frame or a movement can stall them for a
// while, so it looks further ahead the longer that they've risen.
fn find_top(levels: [F64]) -> Int {
  require levels.size >= 2
  claim 1 <= result < levels.size

  var top = 1, next = 2
  while next < levels.size and next - top <= 2 + top / 4 {
    least_rise = least_rate * (levels[top] - levels[0]) * F64(next - top) / F64(top)
    if levels[next] > levels[top] + least_rise { top = next }
    next += 1
  }

  top
}

// Counts the blank frames from `at` on, in the direction of `step`. More than `longest` of them are
// a shot of their own, and then none belongs to the fade.
fn hold_length(frames: [Frame], at: Int, step: Step, longest: u16) -> Int {
  require 0 <= at < frames.size
  claim result >= 0 and -1 <= at + result * step <= frames.size

  for count in 1..=Int(longest) {
    last = at + (count - 1) * step
    if not can_step(frames, last, step) or not is_blank(frames[last + step]) { return count }
  }

  0
}

// A picture with less contrast than this is barely there.
const faint_contrast = 5.0

// Whether there's a frame next to `from` in the direction of `step`, with no cut between them.
// Texture that comes out of nothing looks like a cut, so a faint picture has to change color too.
fn can_step(frames: [Frame], from: Int, step: Step) -> Bool {
  require 0 <= from < frames.size

  next = frames.get(from + step) else return false
  here = frames[from].picture
  frames[max(from, from + step)].role != :cut
    or (here.tone.contrast < faint_contrast
      and colors.distance(here.colors, next.picture.colors) < picture.large_difference)
}
