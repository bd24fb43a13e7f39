// Follows a fade's ramp, which is the run of frames in which a picture comes up from a flat color.
// A fade out is followed backward. There are three kinds:
// - An even one starts at a blank frame.
// - A steep one starts at a black frame, and its first step is much the largest.
// - A faint one has no blank frame, and starts within one step of the flat color.
//
// Each is returned as the tones of its frames, up to and including the first that's whole.

import ./cards
import ./fade_steps { can_step }
import ./frame { Frame, Step }
import ./limits { Limits }
import ./tone { Tone, max_dimmed_share }

spec fn is_in_view(ramp: [Tone], frames: [Frame], at: Int, step: Int) -> Bool {
  ramp.size >= 2 and 0 <= at + (ramp.size - 1) * step < frames.size
}

// The tones of a picture that comes up in about even steps from the blank frame at `at`, starting
// with that frame's.
pub fn find_even(frames: [Frame], at: Int, step: Step, limits: Limits) -> List<Tone>? {
  require 0 <= at < frames.size, 0 <= at + step < frames.size
  claim if result is some(ramp) { is_in_view(ramp, frames, at, step) }

  ramp = climb(frames, at, step, frames[at].picture.tone.mean, limits)
  top = ramp.size - 1
  if top < 2 or not is_dimmed(ramp[(top + 2) / 3], ramp[top]) { return none }
  if cards.is_rolling_in(frames[at + top / 2 * step], frames[at + top * step]) { return none }
  ramp
}

// The first step of a steep ramp is at least this many times the next.
const min_steepness = 1.5

// The tones of a picture that comes up from a black frame at `at`, starting with that frame's, if
// the step from it is much the largest. That's so in a fade that's even in light.
pub fn find_steep(frames: [Frame], at: Int, step: Step, limits: Limits) -> List<Tone>? {
  require 0 <= at < frames.size
  claim if result is some(ramp) { is_in_view(ramp, frames, at, step) }

  bottom = frames[at].picture.tone
  lit = try brightening(frames, at, step, limits)

  // A frame that's blank may still have some of a dark picture, which isn't part of the step.
  per_picture = limits.frames_per_picture()
  (lowest, later) =
    (lit[0].distance_from(bottom.mean), lit[per_picture + 1].distance_from(bottom.mean))
  next_step = (later - lowest) * F64(per_picture) / F64(per_picture + 1)
  if lowest - bottom.contrast < min_steepness * next_step { return none }

  // A black flash may come while a light dims. In a fade, the picture comes up on its far side too.
  if frames[at].is_flash {
    var far = at
    while 0 <= far - step < frames.size and frames[far - step].is_black() { far -= step }
    if brightening(frames, far, -step, limits) is none { return none }
  }

  [bottom] + lit
}

// The faintest picture mustn't stay, so it has to rise by this share of a mean step in two
// pictures. At 30 frames a second it may be shown twice, with no repeats set.
const min_early_rise = 0.9

// The tones of a picture that follows a black frame at `at`, if it gets brighter from the start.
fn brightening(frames: [Frame], at: Int, step: Step, limits: Limits) -> List<Tone>? {
  require 0 <= at < frames.size
  claim if result is some(lit) {
    lit.size > limits.repeats + 2 and is_in_view(lit, frames, at + step, step)
  }

  (first, level, per_picture) =
    (at + step, frames[at].picture.tone.mean, limits.frames_per_picture())
  if not frames[at].is_black() or not 0 <= first + step < frames.size { return none }
  if not can_step(frames, first, step) { return none }

  lit = climb(frames, first, step, level, limits, least_steep_rate)
  top = lit.size - 1
  if top <= per_picture { return none }

  // Movement can make a picture darker, but doesn't take its contrast and range down with it.
  (faint, whole) = (lit[0], lit[top])
  (lowest, highest) = (faint.distance_from(level), whole.distance_from(level))
  if lowest >= max_dimmed_share * highest
      or faint.contrast >= max_dimmed_share * whole.contrast
      or faint.range >= max_dimmed_share * whole.range {
    return none
  }

  // Credits that roll in start steeply too, but with only the edge of a line.
  if cards.is_bare(frames[first].picture) { return none }
  if cards.is_rolling_in(frames[first], frames[first + top * step]) { return none }

  early_rise = lit[per_picture + 1].distance_from(level) - lowest
  if early_rise < min_early_rise * (highest - lowest) / F64(top) { return none }
  lit
}

// The tones of a picture that comes up steadily from a flat level, starting with its faintest frame
// at `at`, which isn't blank.
pub fn find_faint(frames: [Frame], at: Int, step: Step, level: F64, limits: Limits) -> List<Tone>? {
  require 0 <= at < frames.size, 0 <= at + step < frames.size
  claim if result is some(ramp) { is_in_view(ramp, frames, at, step) }

  ramp = climb(frames, at, step, level, limits)
  top = ramp.size - 1
  if not is_steady(ramp, level) or not is_dimmed(ramp[top / 3], ramp[top]) { return none }
  if cards.is_rolling_in(frames[at + top / 2 * step], frames[at + top * step]) { return none }
  ramp
}

// Movement and grain can make one step of a steady fade seem to be this many.
const max_steps_left = 1.2

// One step can't show that it's steady, so a lone frame has to be about halfway, or it's a flash.
const min_lone_share = 0.4
const max_lone_share = 0.55

// This many steps even out the grain, and are too few for the scene to change much.
const early_steps = 4

// A steady ramp's mean step is at most this many times its first.
const max_speedup = 2.0

// A fade brings up contrast and level together, and a flash that clips the picture doesn't. So the
// faintest frame has at most this many times the contrast for its level that a later one has.
const max_contrast_lead = 1.5

// Whether a ramp falls evenly toward a flat level, and ends within one step of it.
fn is_steady(ramp: [Tone], level: F64) -> Bool {
  require ramp.size >= 2

  top = ramp.size - 1
  faint = ramp[0].contrast
  if top == 1 {
    return min_lone_share <= faint / ramp[top].contrast <= max_lone_share
  }

  few = min(top, early_steps)
  first_step = ramp[1].contrast - faint
  early_step = (ramp[few].contrast - faint) / F64(few)
  mean_step = (ramp[top].contrast - faint) / F64(top)
  if faint > max_steps_left * max(first_step, early_step) or mean_step > max_speedup * first_step {
    return false
  }

  faint / ramp[0].distance_from(level)
    <= max_contrast_lead * ramp[few].contrast / ramp[few].distance_from(level)
}

// A third of the way up a ramp, a picture has less than this share of its range.
const max_early_range = 0.75

// A fade dims the whole picture. If its range is there from the start, then something is moving
// into an empty frame, as rolling credits do.
fn is_dimmed(early: Tone, whole: Tone) -> Bool { early.range < max_early_range * whole.range }

// A ramp ends where the picture grows at less than this share of its average rate. One that
// starts steeply may be down to half of that rate before it ends.
const least_even_rate = 0.4
const least_steep_rate = 0.3

// Follows a picture as it emerges from a flat level, from `at` in the direction of `step`. Returns
// the tone of each frame, up to and including the first that's whole.
fn climb(
  frames: [Frame],
  at: Int,
  step: Step,
  level: F64,
  limits: Limits,
  least_rate: F64 = least_even_rate,
) -> List<Tone> {
  require 0 <= at < frames.size, 0 <= at + step < frames.size
  claim is_in_view(result, frames, at, step)

  // A cut ends a ramp, but in a short one the first step is large enough to look like a cut.
  var tones: List<Tone> = [frames[at].picture.tone, frames[at + step].picture.tone]
  var top = 1, stalled = 0
  while tones.size < Int(limits.transition) + 3
      and can_step(frames, at + (tones.size - 1) * step, step) {
    // A flash over the ramp is passed over. If the ramp began in it, it may be the ramp itself.
    next = frames[at + tones.size * step]
    is_hidden = next.is_flash and not frames[at + step].is_flash
    tones.push(if is_hidden { tones[tones.size - 1] } else { next.picture.tone })
    if is_hidden { continue }

    // Repeated frames or a movement can stall it for a while, which is longer the more it has
    // risen.
    stalled += 1
    if stalled > 2 + Int(limits.repeats) + top / 4 { break }

    (lowest, highest) = (tones[0].distance_from(level), tones[top].distance_from(level))
    least_rise = least_rate * (highest - lowest) * F64(stalled) / F64(top + limits.repeats)
    if next.picture.tone.distance_from(level) > highest + least_rise {
      (top, stalled) = (tones.size - 1, 0)
    }
  }

  tones.truncate(top + 1)
  tones
}
