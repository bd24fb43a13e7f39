// Finds fades, by starting at a flat color and following the picture as it emerges. That color may
// be a blank frame's, or may only be reached between two frames.

import ./dissolves
import ./fade_steps { can_step }
import ./flashes
import ./frame { Frame, Step }
import ./limits { Limits }
import ./pauses
import ./picture
import ./ramps
import ./tone { Tone, max_faded_share }
import ./whips

// If the frame at `at` is the faintest of a fade, or the first or last of a pause in one, marks
// that. It looks back at `limits.transition` + 2 frames, or a little more than `limits.flash`.
pub fn mark(edit frames: [Frame], at: Int, limits: Limits) {
  require 0 <= at < frames.size
  claim frame.only_marks_transitions(old frames, frames)

  mark_ramp(edit frames, at, -1, limits)
  mark_ramp(edit frames, at, 1, limits)
  mark_pause_left_by_ramp(edit frames, at, limits)
}

// All that has changed is that some frames have joined a fade, or have left a dissolve.
spec fn only_marks_fades(before: [Frame], after: [Frame]) -> Bool {
  frame.keeps_marks(before, after) and every at in 0..after.size {
    (was, now) = (before[at].role, after[at].role)
    now == was or now == :fade or (was == :dissolve and now == :shot)
  }
}

// Marks a ramp that comes up from `at` in the direction of `step`, and the frames at its bottom.
fn mark_ramp(edit frames: [Frame], at: Int, step: Step, limits: Limits) {
  require 0 <= at < frames.size
  claim only_marks_fades(old frames, frames)

  if not 0 <= at + step < frames.size or frames[at + step].is_blank() { return }

  found = if frames[at].is_blank() {
    find_from_blank(frames, at, step, limits)
  } else {
    find_from_faint(frames, at, step, limits)
  }

  (start, end) = found else return
  if whips.explain_span(frames, start, end, limits) { return }

  dissolves.drop_false_dissolve(edit frames, start, end, step)
  (first, last) = if step > 0 {
    (start, end + count_cut_away_top(frames, end, step, limits))
  } else {
    (start - count_cut_away_top(frames, start - 1, step, limits), end)
  }

  frame.mark_transition(edit frames, first, last, :fade)
}

// Marks a pause that begins or ends at `at`, if there are blank frames that are still fading
// between it and a ramp. Those may make the run too long for the ramp to take, as pauses.stet
// explains.
fn mark_pause_left_by_ramp(edit frames: [Frame], at: Int, limits: Limits) {
  require 0 <= at < frames.size
  claim only_marks_fades(old frames, frames)

  if not frames[at].is_blank() or frames[at].role == :fade { return }

  if pauses.find_after_fade_out(frames, at, limits) is some((start, end)) {
    frame.mark_transition(edit frames, start, end, :fade)
  } else if pauses.find_before_picture(frames, at, limits) is some((start, end))
      and find_from_blank(frames, end - 1, 1, limits) is not none {
    frame.mark_transition(edit frames, start, end, :fade)
  }
}

// A picture that's cut away as soon as its ramp has reached it was still partly faded. Counts its
// frames from `whole` on in the direction of `step`, or returns 0 if it stays.
fn count_cut_away_top(frames: [Frame], whole: Int, step: Step, limits: Limits) -> Int {
  require 0 <= whole < frames.size
  claim result >= 0 and -1 <= whole + result * step <= frames.size

  for count in 1..=limits.frames_per_picture() {
    if not can_step(frames, whole + (count - 1) * step, step) { return count }
  }

  0
}

// A whole picture has more than this many times the contrast of its fade's blank frame.
const min_contrast_gain = 2.0

// A picture with more than this share of the whole one's contrast hasn't begun to fade.
const unfaded_share = 0.8

// Returns the start and end of a fade whose picture emerges from the blank frame at `at`, in the
// direction of `step`.
fn find_from_blank(frames: [Frame], at: Int, step: Step, limits: Limits) -> (Int, Int)? {
  require 0 <= at < frames.size, 0 <= at + step < frames.size

  ramp =
    ramps.find_steep(frames, at, step, limits) else try ramps.find_even(frames, at, step, limits)
  top = ramp.size - 1
  if ramp[top].contrast <= min_contrast_gain * ramp[0].contrast { return none }

  if stays_dim(frames, at, -step, ramp[top], limits) { return none }

  level = ramp[0].mean
  if is_back_soon(frames, at + top * step, top, -step, level, limits) { return none }

  blanks = pauses.count_blanks_with_ramp(frames, at, -step, limits.transition, limits)
  (start, end) = span(at, step, blanks, top)

  // A flash that whites out the picture and dies away has the shape of a fade. But blank frames
  // that hide only a picture which had already faded may be the fade's own bottom.
  behind = frames[frame.clear_of_flash(frames, at, -step)].picture.tone
  hides_whole = behind.contrast > unfaded_share * ramp[top].contrast
  flash_count =
    frames[start..end].count(frame => frame.is_flash and (hides_whole or not frame.is_blank()))
  lit_count = frames[start..end].count(frame => not (frame.is_flash or frame.is_blank()))
  if lit_count <= flash_count { none } else { (start, end) }
}

// A picture that stays moves by at most this share of the way between its level and the whole
// one's.
const max_wander = 0.02

// A soft picture under a dim light can be blank too. Returns whether the one at `at` stays as it is
// for longer than a flash, in the direction of `step`, with too much left of `whole` to have faded.
fn stays_dim(frames: [Frame], at: Int, step: Step, whole: Tone, limits: Limits) -> Bool {
  require 0 <= at < frames.size

  level = frames[at].picture.tone.mean
  for distance in 1..=Int(limits.flash) + 1 {
    next = (frames.get(at + distance * step) else return false).picture
    if next.tone.contrast <= max_faded_share * whole.contrast
        or (next.tone.mean - level).abs() > max_wander * (whole.mean - level).abs() {
      return false
    }
  }

  true
}

// Returns the start and end of a fade whose faintest frame is at `at`, if that isn't blank, but one
// more step like the last would make it so.
fn find_from_faint(frames: [Frame], at: Int, step: Step, limits: Limits) -> (Int, Int)? {
  require 0 <= at < frames.size, 0 <= at + step < frames.size

  level = try frames[at].picture.tone.flat_level(frames[at + step].picture.tone)
  ramp = try ramps.find_faint(frames, at, step, level, limits)
  top = ramp.size - 1

  // So few steps could be a glimpse of some fainter picture, or the blur of a quick pan.
  whole = at + top * step
  (dimmed, full) = (frames[whole - step].picture, frames[whole].picture)
  if top <= 2
      and (not picture.have_same_shapes(dimmed, full) or picture.is_quick_pan(dimmed, full)) {
    return none
  }

  if frames[whole].is_flash or frames[whole - step].is_flash { return none }
  if is_back_soon(frames, whole, top, -step, level, limits) { return none }

  if pauses.count_faint_bottom(frames, at, -step, top, level, limits) is some(bottom) {
    return span(at, step, bottom, top)
  }

  // What stays has to be a trace of the same picture, and not a dark shot that it dissolved into.
  if ramp[0].contrast > max_faded_share * ramp[top].contrast { return none }
  if not picture.have_same_shapes(frames[at].picture, frames[at + step].picture) { return none }
  span(at, step, 1, top)
}

// A picture is back once it has more than this share of its strength.
const min_returned_share = 0.9

// Whether the picture at `whole` is back at nearly its full strength after at most `limits.flash`
// frames, in the direction of `step`. The nearest `top` of those frames are known to be faded.
fn is_back_soon(
  frames: [Frame],
  whole: Int,
  top: Int,
  step: Step,
  level: F64,
  limits: Limits,
) -> Bool {
  require 0 <= whole < frames.size, 1 <= top < frames.size

  strength = frames[whole].picture.tone.distance_from(level)
  for distance in top + 1..Int(limits.flash) + 2 {
    other = whole + distance * step
    if not 0 <= other < frames.size { break }
    if frames[other].picture.tone.distance_from(level) > min_returned_share * strength
        and flashes.comes_back(frames, min(whole, other), max(whole, other), limits) {
      return true
    }
  }

  false
}

// The start and end of a fade whose picture is whole `top` steps from `at`, and which has `bottom`
// frames from `at` on in the other direction.
fn span(at: Size, step: Step, bottom: Size, top: Size) -> (Int, Int) {
  if step > 0 { (at + 1 - bottom, at + top) } else { (at + 1 - top, at + bottom) }
}
