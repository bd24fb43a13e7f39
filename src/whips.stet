// Knows a whip pan by streaks that soon pass, unlike those of a horizon or a blind. Blocks can't
// match its frames, so they'd look like cuts, and its smear dims the detail as a fade or a mix
// does.

import ./colors
import ./frame { Frame, Step }
import ./limits { Limits }
import ./picture
import ./slopes { Way, way_count }
import ./thumbnail { Sketch, sketch_size }

// Whether the change at `at` leads into, through or out of a whip pan.
pub fn explain_change(frames: [Frame], at: Int, limits: Limits) -> Bool {
  require 0 < at < frames.size

  (was_smeared, now) = (is_smeared(frames, at - 1, limits), is_smeared(frames, at, limits))
  if (was_smeared or now) and keeps_colors(frames[at - 1], frames[at]) { return true }

  // In full swing, the camera may pass from the light to the shade in one frame.
  was_smeared and now and keeps_hue(frames[at - 1], frames[at])
}

// Whether at least half of the changes from `start` through `end` are a whip pan's, and none of the
// others changes the colors.
pub fn explain_span(frames: [Frame], start: Int, end: Int, limits: Limits) -> Bool {
  require 0 <= start <= end <= frames.size

  var explained = 0
  for at in max(start, 1)..min(end + 1, frames.size) {
    if explain_change(frames, at, limits) {
      explained += 1
    } else if not keeps_colors(frames[at - 1], frames[at]) {
      return false
    }
  }

  2 * explained > end - start
}

// Whether a whip pan is why the frame at `at` passes for a mix of two that are `radius` from it.
pub fn explain_mix(frames: [Frame], at: Int, radius: Int, limits: Limits) -> Bool {
  require 0 <= radius <= at, at + radius < frames.size

  keeps_colors(frames[at - radius], frames[at + radius])
    and (is_smeared(frames, at - radius, limits)
      or is_smeared(frames, at, limits)
      or is_smeared(frames, at + radius, limits))
}

// A whip pan stays within one scene, so it changes no more than this share of the colors, or of
// their mean.
const max_recoloring = 0.35
const max_shift_of_mean = 0.15

// A smear draws all of a picture's colors toward their mean, so it's enough if that stays.
fn keeps_colors(a: Frame, b: Frame) -> Bool {
  (one, other) = (channel_sums(a.picture.sketch), channel_sums(b.picture.sketch))
  mean_sum = (one.sum() + other.sum()) / 2.0
  colors.distance(a.picture.colors, b.picture.colors) <= max_recoloring
    or distance(one, mean_sum, other, mean_sum) <= max_shift_of_mean
}

// The same, under any strength of light.
fn keeps_hue(a: Frame, b: Frame) -> Bool {
  (one, other) = (channel_sums(a.picture.sketch), channel_sums(b.picture.sketch))
  distance(one, one.sum(), other, other.sum()) <= max_shift_of_mean
}

fn channel_sums(sketch: Sketch) -> [F64; 3] {
  // Starting above 0 is for a black picture.
  var sums = [1.0; 3]
  for at in 0..sketch_size { sums[at % 3] += F64(sketch[at]) }
  sums
}

fn distance(a: [F64; 3], a_scale: F64, b: [F64; 3], b_scale: F64) -> F64 {
  [0, 1, 2].sum(channel => (a[channel] / a_scale - b[channel] / b_scale).abs())
}

// A whip pan has fewer pictures than this.
const max_pictures = 12

// Each of its frames is this many times more streaked than the scene, which may itself be streaked
// the other way.
const min_added_streaks = 2.25

// Whether the frame at `at` is in a brief passage that's streaked one way.
fn is_smeared(frames: [Frame], at: Int, limits: Limits) -> Bool {
  require 0 <= at < frames.size

  most_frames = max_pictures * limits.frames_per_picture()
  for way in 0..way_count {
    before = find_sharp(frames, at, -1, way, most_frames) else continue
    after = find_sharp(frames, at, 1, way, most_frames) else continue
    if after - before <= most_frames and is_streaked(frames[before + 1..after], way) { return true }
  }

  false
}

// A passage has to look streaked by itself too. A soft scene's streaks are faint, and so are those
// of a shaky camera, so faint ones count only if the view changes as well.
const clear_streakiness = 2.5
const faint_streakiness = 1.5

fn is_streaked(passage: [Frame], way: Way) -> Bool {
  require not passage.is_empty()

  most = passage.map(frame => frame.picture.slopes.streakiness(way)).max() else never
  most >= clear_streakiness
    or (most >= faint_streakiness
      and picture.difference(passage[0].picture, passage[passage.size - 1].picture)
        >= picture.large_difference)
}

// Finds the nearest frame, in the direction of `step`, that lacks the streaks of the one at `at`.
fn find_sharp(frames: [Frame], at: Int, step: Step, way: Way, most_frames: Size) -> Int? {
  require 0 <= at < frames.size
  claim if result is some(sharp) {
    if step > 0 { at < sharp < frames.size } else { 0 <= sharp < at }
  }

  smeared = frames[at].picture.slopes
  for away in 1..most_frames {
    other = try frames.get(at + away * step)
    if not other.is_flash_like()
        and other.picture.slopes.along(way) > smeared.along(way)
        and min_added_streaks * other.picture.slopes.streakiness(way) < smeared.streakiness(way) {
      return at + away * step
    }
  }

  none
}
