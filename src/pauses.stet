// Counts the frames at the bottom of a fade, beyond its ramp.
//
// A run of blank frames next to a ramp has two parts. Those nearest to the ramp are still fading,
// and always belong to the fade. The rest are flat, and are its pause. That belongs to the fade too
// if it lasts at most `limits.transition` frames, and is otherwise a shot.
//
// A ramp can only see that many frames beyond itself, so the run's length decides what marks it:
// - If both parts together are within the limit, the ramp takes them along.
// - If not, the ramp takes just the frames that are still fading. The pause is then measured by
//   itself, from where it meets those, by `find_after_fade_out` or `find_before_picture`.

import ./fade_steps { can_step }
import ./frame { Frame, Step }
import ./limits { Limits }

// Counts the blank frames that a ramp takes along, from the first at `at` on in the direction of
// `step`. That's the whole run if it has at most `most` frames, or else those that are still
// fading.
pub fn count_blanks_with_ramp(
  frames: [Frame],
  at: Int,
  step: Step,
  most: u16,
  limits: Limits,
) -> Int {
  require 0 <= at < frames.size, 0 <= at - step < frames.size
  claim result >= 0 and -1 <= at + result * step <= frames.size

  count_short_blank_run(frames, at, step, most)
    else count_still_fading(frames, at, step, most, limits)
}

// Returns the start and end of a short pause that begins at the blank frame at `at`, after the
// blank frames that a fade out has taken.
pub fn find_after_fade_out(frames: [Frame], at: Int, limits: Limits) -> (Int, Int)? {
  require 0 <= at < frames.size
  claim if result is some((start, end)) { 0 <= start and end <= frames.size }

  if at == 0 or frames[at - 1].role != :fade or not frames[at - 1].is_blank() { return none }
  if not can_step(frames, at - 1, 1) { return none }
  (at, at + (try count_short_blank_run(frames, at, 1, limits.transition)))
}

// Returns the start of a short pause that ends with the blank frame at `at`, and the end of the
// blank frames that are already fading in after it. This can't wait for their ramp's turn, since
// the pause's start may be out of sight by then.
pub fn find_before_picture(frames: [Frame], at: Int, limits: Limits) -> (Int, Int)? {
  require 0 <= at < frames.size
  claim if result is some((start, end)) { 0 <= start <= at < end < frames.size }

  end = at + (try count_short_blank_run(frames, at, 1, limits.transition))
  fading = end - (at + 1)
  if fading == 0 or end == frames.size or frames[end].is_blank() { return none }
  if count_still_fading(frames, end - 1, -1, limits.transition, limits) != fading { return none }
  (at + 1 - (try count_short_blank_run(frames, at, -1, limits.transition)), end)
}

// Counts the blank frames from `at` on in the direction of `step`, up to any that's already in a
// fade. Returns none if there are more than `most`.
fn count_short_blank_run(frames: [Frame], at: Int, step: Step, most: u16) -> Int? {
  require 0 <= at < frames.size
  claim if result is some(count) { count >= 1 and -1 <= at + count * step <= frames.size }

  for count in 1..=Int(most) {
    last = at + (count - 1) * step
    if not can_step(frames, last, step) { return count }
    if not frames[last + step].is_blank() or frames[last + step].role == :fade { return count }
  }

  none
}

// Grain moves a blank frame's mean by less than this many levels.
const least_fading = 0.3

// Lettering hardly shows in the mean, so it's still fading if its range falls to this share.
const fading_range_share = 0.75

// A slow fade may take this many pictures to change by either of those.
const max_stalled = 4

// A picture is blank some frames before it has gone. Counts those, from the first blank one at `at`
// on in the direction of `step`.
fn count_still_fading(frames: [Frame], at: Int, step: Step, most: u16, limits: Limits) -> Int {
  require 0 <= at < frames.size, 0 <= at - step < frames.size
  claim result >= 0 and 0 <= at + result * step < frames.size

  way = if frames[at].picture.tone.mean < frames[at - step].picture.tone.mean { -1.0 } else { 1.0 }
  var count = 0, stalled = 0
  for distance in 1..=Int(most) {
    next = at + distance * step
    if not can_step(frames, next - step, step) { break }
    if frames[next].is_flash { continue }

    stalled += 1
    if not frames[next].is_blank() or stalled > max_stalled * limits.frames_per_picture() { break }

    (last, now) = (frames[at + count * step].picture.tone, frames[next].picture.tone)
    if way * (now.mean - last.mean) > least_fading
        or now.range < fading_range_share * last.range - least_fading {
      (count, stalled) = (distance, 0)
    }
  }

  count
}

// The faintest frames of a fade out and of the fade in after it may each be shown twice, apart
// from the repeats that the settings allow for.
const max_faint_frames = 4

// The picture is coming up again once it has this many times the contrast.
const min_comeback = 1.5

// Counts the frames at the bottom of a faint ramp of `top` steps toward `level`, from `at` on in
// the direction of `step`. Returns none if the picture stays there, and doesn't go or come up
// again.
pub fn count_faint_bottom(
  frames: [Frame],
  at: Int,
  step: Step,
  top: Int,
  level: F64,
  limits: Limits,
) -> Int? {
  require 0 <= at < frames.size, 1 <= top < frames.size
  claim if result is some(count) { count >= 1 and -1 <= at + count * step <= frames.size }

  for count in 1..=min(top + 1, max_faint_frames) + 2 * Int(limits.repeats) {
    last = at + (count - 1) * step
    next = frames.get(last + step) else return count

    // More blank frames than a flash could have are found from their own side.
    if next.is_blank() and can_step(frames, last, step) {
      return count + count_blanks_with_ramp(frames, last + step, step, limits.flash, limits)
    }

    // A faint picture that's nearer to the level may be what this one was dissolving into.
    (here, beyond) = (frames[last].picture.tone, next.picture.tone)
    is_cut_away = frames[max(last, last + step)].role == :cut
      and (next.is_blank() or beyond.distance_from(level) > here.distance_from(level))
    if is_cut_away or beyond.contrast > min_comeback * here.contrast { return count }
  }

  none
}
