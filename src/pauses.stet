// Counts the frames at the bottom of a fade, beyond its ramp.

import ./fade_steps { can_step }
import ./frame { Frame, Step }
import ./limits { Limits }

// The faintest frames of a fade out and of the fade in after it may each be shown twice, apart
// from the repeats that the settings allow for.
const max_faint_frames = 4

// Counts the frames at the bottom of a fade of `top` steps toward `level`, from `at` on in the
// direction of `step`. Returns none if the picture stays there, and doesn't go or come up again.
pub fn faint_length(
  frames: [Frame],
  at: Int,
  step: Step,
  top: Int,
  level: F64,
  limits: Limits,
) -> Int? {
  require 0 <= at < frames.size, 1 <= top < frames.size
  claim if result is some(count) { count >= 1 and -1 <= at + count * step <= frames.size }

  for count in 1..=min(top + 1, max_faint_frames) + 2 * Int(limits.repeats) {
    last = at + (count - 1) * step
    next = frames.get(last + step) else return count

    // More blank frames than a flash could have are found from their own side.
    if next.is_blank() and can_step(frames, last, step) {
      return count + hold_length(frames, last + step, step, limits.flash, limits)
    }

    // A faint picture that's nearer to the level may be what this one was dissolving into.
    (here, beyond) = (frames[last].picture.tone, next.picture.tone)
    is_cut_away = frames[max(last, last + step)].role == :cut
      and (next.is_blank() or beyond.distance_from(level) > here.distance_from(level))
    if is_cut_away or beyond.contrast > 1.5 * here.contrast { return count }
  }

  none
}

// Counts the blank frames of a fade, from the first at `at` on in the direction of `step`. If there
// are more than `most`, the flat ones may be a shot of their own, and are left out.
pub fn hold_length(frames: [Frame], at: Int, step: Step, most: u16, limits: Limits) -> Int {
  require 0 <= at < frames.size, 0 <= at - step < frames.size
  claim result >= 0 and -1 <= at + result * step <= frames.size

  blank_length(frames, at, step, most) else faded_length(frames, at, step, most, limits)
}

// Counts the blank frames from `at` on in the direction of `step`, up to any that's already in a
// fade. Returns none if there are more than `most`.
pub fn blank_length(frames: [Frame], at: Int, step: Step, most: u16) -> Int? {
  require 0 <= at < frames.size
  claim if result is some(count) { count >= 1 and -1 <= at + count * step <= frames.size }

  for count in 1..=Int(most) {
    last = at + (count - 1) * step
    if not can_step(frames, last, step) { return count }
    if not frames[last + step].is_blank() or frames[last + step].role == :fade { return count }
  }

  none
}

// Grain moves a blank frame's mean by less than this many levels.
const least_fading = 0.3

// A slow fade may take this many pictures to go that far.
const max_stalled = 4

// A picture is blank some frames before it has gone. Counts those, from the first blank one at `at`
// on in the direction of `step`.
pub fn faded_length(frames: [Frame], at: Int, step: Step, most: u16, limits: Limits) -> Int {
  require 0 <= at < frames.size, 0 <= at - step < frames.size
  claim result >= 0 and 0 <= at + result * step < frames.size

  way = if frames[at].picture.tone.mean < frames[at - step].picture.tone.mean { -1.0 } else { 1.0 }
  var count = 0, stalled = 0
  for distance in 1..=Int(most) {
    next = at + distance * step
    if not can_step(frames, next - step, step) { break }
    if frames[next].is_flash { continue }

    stalled += 1
    if not frames[next].is_blank() or stalled > max_stalled * limits.frames_per_picture() { break }

    // Lettering hardly shows in the mean.
    (last, now) = (frames[at + count * step].picture.tone, frames[next].picture.tone)
    if way * (now.mean - last.mean) > least_fading or now.range < 0.75 * last.range - least_fading {
      (count, stalled) = (distance, 0)
    }
  }

  count
}
