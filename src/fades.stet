// Finds fades, by starting at a flat color and following the picture as it emerges. That color may
// be a blank frame's, or may only be reached between two frames.

import ./cards
import ./colors
import ./flashes
import ./frame { Frame, Step }
import ./crop { max_black }
import ./limits { Limits }
import ./picture
import ./tone { Tone, max_dimmed_share, max_faded_share }
import ./whips

// If the frame at `at` is the faintest of a fade, or the first or last of a pause in one, marks
// that. It looks back at `limits.transition` + 2 frames, or a little more than `limits.flash`.
pub fn mark(edit frames: [Frame], at: Int, limits: Limits) {
  require 0 <= at < frames.size
  claim frame.only_marks_transitions(old frames, frames)

  for step in [-1, 1] {
    if not 0 <= at + step < frames.size or is_blank(frames[at + step]) { continue }

    found = if is_blank(frames[at]) {
      find_from_blank(frames, at, step, limits)
    } else {
      find_from_faint(frames, at, step, limits)
    }

    (start, end) = found else continue
    if whips.explain_span(frames, start, end, limits) { continue }

    drop_false_dissolve(edit frames, start, end, step)
    (first, last) = if step > 0 {
      (start, end + glimpse_length(frames, end, step, limits))
    } else {
      (start - glimpse_length(frames, start - 1, step, limits), end)
    }

    frame.mark_transition(edit frames, first, last, :fade)
  }

  if find_pause(frames, at, limits) is some((start, end)) {
    frame.mark_transition(edit frames, start, end, :fade)
  }
}

// A picture that's cut away as soon as its ramp has reached it was still partly faded. Counts its
// frames from `whole` on in the direction of `step`, or returns 0 if it stays.
fn glimpse_length(frames: [Frame], whole: Int, step: Step, limits: Limits) -> Int {
  require 0 <= whole < frames.size
  claim result >= 0 and -1 <= whole + result * step <= frames.size

  for count in 1..=limits.frames_per_picture() {
    if not can_step(frames, whole + (count - 1) * step, step) { return count }
  }

  0
}

// Returns the start and end of a short pause that begins or ends at `at`, next to partly faded
// frames that are blank too. Those may put its other end out of sight of their ramp.
fn find_pause(frames: [Frame], at: Int, limits: Limits) -> (Int, Int)? {
  require 0 <= at < frames.size

  if not is_blank(frames[at]) or frames[at].role == :fade { return none }
  if at > 0
      and frames[at - 1].role == :fade
      and is_blank(frames[at - 1])
      and can_step(frames, at - 1, 1) {
    if blank_length(frames, at, 1, limits.transition) is some(count) { return (at, at + count) }
  }

  edge = at + (try blank_length(frames, at, 1, limits.transition)) - 1
  if edge == at or edge + 1 == frames.size or is_blank(frames[edge + 1]) { return none }
  if faded_length(frames, edge, -1, limits.transition, limits) != edge - at { return none }
  if find_from_blank(frames, edge, 1, limits) is none { return none }
  (at + 1 - (try blank_length(frames, at, -1, limits.transition)), edge + 1)
}

// A ramp may have been taken for a dissolve before its bottom was reached. One that's mostly in the
// fade was the fade, so the rest of it, beyond the ramp in the direction of `step`, is shot again.
fn drop_false_dissolve(edit frames: [Frame], start: Int, end: Int, step: Step) {
  require 0 <= start <= end <= frames.size
  claim frame.only_marks_transitions(old frames, frames)

  var first = start, last = end
  while step < 0 and first > 0 and frames[first - 1].role == :dissolve { first -= 1 }
  while step > 0 and last < frames.size and frames[last].role == :dissolve { last += 1 }

  inside = frames[start..end].count(frame => frame.role == :dissolve)
  if inside <= (start - first) + (last - end) { return }
  for at in first..last {
    if frames[at].role == :dissolve { frames[at].role = :shot }
  }
}

fn is_blank(frame: Frame) -> Bool { frame.picture.tone.is_blank() }

fn is_black(frame: Frame) -> Bool {
  is_blank(frame) and frame.picture.tone.mean <= F64(max_black)
}

// Returns the start and end of a fade whose picture emerges from the blank frame at `at`, in the
// direction of `step`.
fn find_from_blank(frames: [Frame], at: Int, step: Step, limits: Limits) -> (Int, Int)? {
  require 0 <= at < frames.size, 0 <= at + step < frames.size

  ramp = steep_ramp(frames, at, step, limits) else try even_ramp(frames, at, step, limits)
  top = ramp.size - 1
  if ramp[top].contrast <= 2.0 * ramp[0].contrast { return none }

  if stays_dim(frames, at, -step, ramp[top], limits) { return none }

  level = ramp[0].mean
  if is_back_soon(frames, at + top * step, top, -step, level, limits) { return none }

  (start, end) = span(at, step, hold_length(frames, at, -step, limits.transition, limits), top)

  // A flash that whites out the picture and dies away has the shape of a fade. But blank frames
  // that hide only a picture which had already faded may be the fade's own bottom.
  behind = frames[frame.clear_of_flash(frames, at, -step)].picture.tone
  hides_whole = behind.contrast > 0.8 * ramp[top].contrast
  flash_count =
    frames[start..end].count(frame => frame.is_flash and (hides_whole or not is_blank(frame)))
  lit_count = frames[start..end].count(frame => not (frame.is_flash or is_blank(frame)))
  if lit_count <= flash_count { none } else { (start, end) }
}

// The tones of a picture that comes up in about even steps from the blank frame at `at`, starting
// with that frame's.
fn even_ramp(frames: [Frame], at: Int, step: Step, limits: Limits) -> List<Tone>? {
  require 0 <= at < frames.size, 0 <= at + step < frames.size
  claim if result is some(ramp) { is_in_view(ramp, frames, at, step) }

  ramp = climb(frames, at, step, frames[at].picture.tone.mean, limits)
  top = ramp.size - 1
  if top < 2 or not is_dimmed(ramp[(top + 2) / 3], ramp[top]) { return none }
  if cards.is_rolling_in(frames[at + top / 2 * step], frames[at + top * step]) { return none }
  ramp
}

spec fn is_in_view(ramp: [Tone], frames: [Frame], at: Int, step: Int) -> Bool {
  ramp.size >= 2 and 0 <= at + (ramp.size - 1) * step < frames.size
}

// The same, if the frame at `at` is black, and the step from it is much the largest. That's so in a
// fade that's even in light.
fn steep_ramp(frames: [Frame], at: Int, step: Step, limits: Limits) -> List<Tone>? {
  require 0 <= at < frames.size
  claim if result is some(ramp) { is_in_view(ramp, frames, at, step) }

  bottom = frames[at].picture.tone
  lit = try brightening(frames, at, step, limits)

  // A frame that's blank may still have some of a dark picture, which isn't part of the step.
  per_picture = limits.frames_per_picture()
  (lowest, later) =
    (lit[0].distance_from(bottom.mean), lit[per_picture + 1].distance_from(bottom.mean))
  next_step = (later - lowest) * F64(per_picture) / F64(per_picture + 1)
  if lowest - bottom.contrast < 1.5 * next_step { return none }

  // A black flash may come while a light dims. In a fade, the picture comes up on its far side too.
  if frames[at].is_flash {
    var far = at
    while 0 <= far - step < frames.size and is_black(frames[far - step]) { far -= step }
    if brightening(frames, far, -step, limits) is none { return none }
  }

  [bottom] + lit
}

// The tones of a picture that follows a black frame at `at`, if it gets brighter from the start.
fn brightening(frames: [Frame], at: Int, step: Step, limits: Limits) -> List<Tone>? {
  require 0 <= at < frames.size
  claim if result is some(lit) {
    lit.size > limits.repeats + 2 and is_in_view(lit, frames, at + step, step)
  }

  (first, level, per_picture) =
    (at + step, frames[at].picture.tone.mean, limits.frames_per_picture())
  if not is_black(frames[at]) or not 0 <= first + step < frames.size { return none }
  if not can_step(frames, first, step) { return none }

  lit = climb(frames, first, step, level, limits, least_steep_rate)
  top = lit.size - 1
  if top <= per_picture { return none }

  // Movement can make a picture darker, but doesn't take its contrast and range down with it.
  (faint, whole) = (lit[0], lit[top])
  (lowest, highest) = (faint.distance_from(level), whole.distance_from(level))
  if lowest >= max_dimmed_share * highest
      or faint.contrast >= max_dimmed_share * whole.contrast
      or faint.range >= max_dimmed_share * whole.range {
    return none
  }

  // Credits that roll in start steeply too, but with only the edge of a line.
  if frames[first].picture.is_bare() { return none }
  if cards.is_rolling_in(frames[first], frames[first + top * step]) { return none }

  // The faintest picture mustn't stay, so it has to rise by about one step in two pictures. At 30
  // frames a second it may be shown twice, with no repeats set.
  next = lit[per_picture + 1]
  if next.distance_from(level) - lowest < 0.9 * (highest - lowest) / F64(top) { return none }
  lit
}

// A soft picture under a dim light can be blank too. Returns whether the one at `at` stays as it is
// for longer than a flash, in the direction of `step`, with too much left of `whole` to have faded.
fn stays_dim(frames: [Frame], at: Int, step: Step, whole: Tone, limits: Limits) -> Bool {
  require 0 <= at < frames.size

  dim = frames[at].picture
  for distance in 1..=Int(limits.flash) + 1 {
    next = (frames.get(at + distance * step) else return false).picture
    if next.tone.contrast <= max_faded_share * whole.contrast
        or (next.tone.mean - dim.tone.mean).abs() > 0.02 * (whole.mean - dim.tone.mean).abs() {
      return false
    }
  }

  true
}

// Returns the start and end of a fade whose faintest frame is at `at`, if that isn't blank, but one
// more step like the last would make it so.
fn find_from_faint(frames: [Frame], at: Int, step: Step, limits: Limits) -> (Int, Int)? {
  require 0 <= at < frames.size, 0 <= at + step < frames.size

  level = try frames[at].picture.tone.flat_level(frames[at + step].picture.tone)
  ramp = climb(frames, at, step, level, limits)
  top = ramp.size - 1
  if not is_steady(ramp, level) or not is_dimmed(ramp[top / 3], ramp[top]) { return none }
  if cards.is_rolling_in(frames[at + top / 2 * step], frames[at + top * step]) { return none }

  // So few steps could be a glimpse of some fainter picture, or the blur of a quick pan.
  whole = at + top * step
  (dimmed, full) = (frames[whole - step].picture, frames[whole].picture)
  if top <= 2
      and (not picture.have_same_shapes(dimmed, full) or picture.is_quick_pan(dimmed, full)) {
    return none
  }

  if frames[whole].is_flash or frames[whole - step].is_flash { return none }
  if is_back_soon(frames, whole, top, -step, level, limits) { return none }

  if faint_length(frames, at, -step, top, level, limits) is some(hold) {
    return span(at, step, hold, top)
  }

  // What stays has to be a trace of the same picture, and not a dark shot that it dissolved into.
  if ramp[0].contrast > max_faded_share * ramp[top].contrast { return none }
  if not picture.have_same_shapes(frames[at].picture, frames[at + step].picture) { return none }
  span(at, step, 1, top)
}

// Movement and grain can make one step of a steady fade seem to be this many.
const max_steps_left = 1.2

// Whether a ramp falls evenly toward a flat level, and ends within one step of it.
fn is_steady(ramp: [Tone], level: F64) -> Bool {
  require ramp.size >= 2

  // One step can't show that it's steady, so a lone frame has to be halfway, or it's a flash.
  top = ramp.size - 1
  faint = ramp[0].contrast
  if top == 1 { return 0.4 <= faint / ramp[top].contrast <= 0.55 }

  // A few steps even out the grain, and are too few for the scene to change much.
  few = min(top, 4)
  first_step = ramp[1].contrast - faint
  early_step = (ramp[few].contrast - faint) / F64(few)
  mean_step = (ramp[top].contrast - faint) / F64(top)
  if faint > max_steps_left * max(first_step, early_step) or mean_step > 2.0 * first_step {
    return false
  }

  // A fade brings up contrast and level together. A flash that clips the picture doesn't.
  faint / ramp[0].distance_from(level) <= 1.5 * ramp[few].contrast / ramp[few].distance_from(level)
}

// Whether the picture at `whole` is back at nearly its full strength after at most `limits.flash`
// frames, in the direction of `step`. The nearest `top` of those frames are known to be faded.
fn is_back_soon(
  frames: [Frame],
  whole: Int,
  top: Int,
  step: Step,
  level: F64,
  limits: Limits,
) -> Bool {
  require 0 <= whole < frames.size, 1 <= top < frames.size

  strength = frames[whole].picture.tone.distance_from(level)
  for distance in top + 1..Int(limits.flash) + 2 {
    other = whole + distance * step
    if not 0 <= other < frames.size { break }
    if frames[other].picture.tone.distance_from(level) > 0.9 * strength
        and flashes.comes_back(frames, min(whole, other), max(whole, other), limits) {
      return true
    }
  }

  false
}

// The faintest frames of a fade out and of the fade in after it may each be shown twice, apart
// from the repeats that the settings allow for.
const max_faint_frames = 4

// Counts the frames at the bottom of a fade of `top` steps toward `level`, from `at` on in the
// direction of `step`. Returns none if the picture stays there, and doesn't go or come up again.
fn faint_length(
  frames: [Frame],
  at: Int,
  step: Step,
  top: Int,
  level: F64,
  limits: Limits,
) -> Int? {
  require 0 <= at < frames.size, 1 <= top < frames.size
  claim if result is some(count) { count >= 1 and -1 <= at + count * step <= frames.size }

  for count in 1..=min(top + 1, max_faint_frames) + 2 * Int(limits.repeats) {
    last = at + (count - 1) * step
    next = frames.get(last + step) else return count

    // More blank frames than a flash could have are found from their own side.
    if is_blank(next) and can_step(frames, last, step) {
      return count + hold_length(frames, last + step, step, limits.flash, limits)
    }

    // A faint picture that's nearer to the level may be what this one was dissolving into.
    (here, beyond) = (frames[last].picture.tone, next.picture.tone)
    is_cut_away = frames[max(last, last + step)].role == :cut
      and (is_blank(next) or beyond.distance_from(level) > here.distance_from(level))
    if is_cut_away or beyond.contrast > 1.5 * here.contrast { return count }
  }

  none
}

// The start and end of a fade whose picture is whole `top` steps from `at`, and which has `hold`
// frames from `at` on in the other direction.
fn span(at: Size, step: Step, hold: Size, top: Size) -> (Int, Int) {
  if step > 0 { (at + 1 - hold, at + top) } else { (at + 1 - top, at + hold) }
}

// A fade dims the whole picture. If its range is there from the start, then something is moving
// into an empty frame, as rolling credits do.
fn is_dimmed(early: Tone, whole: Tone) -> Bool { early.range < 0.75 * whole.range }

// A ramp ends where the picture grows at less than this share of its average rate. One that
// starts steeply may be down to half of that rate before it ends.
const least_even_rate = 0.4
const least_steep_rate = 0.3

// Follows a picture as it emerges from a flat level, from `at` in the direction of `step`. Returns
// the tone of each frame, up to and including the first that's whole.
fn climb(
  frames: [Frame],
  at: Int,
  step: Step,
  level: F64,
  limits: Limits,
  least_rate: F64 = least_even_rate,
) -> List<Tone> {
  require 0 <= at < frames.size, 0 <= at + step < frames.size
  claim is_in_view(result, frames, at, step)

  // A cut ends a ramp, but in a short one the first step is large enough to look like a cut.
  var tones: List<Tone> = [frames[at].picture.tone, frames[at + step].picture.tone]
  var top = 1, stalled = 0
  while tones.size < Int(limits.transition) + 3
      and can_step(frames, at + (tones.size - 1) * step, step) {
    // A flash over the ramp is passed over. If the ramp began in it, it may be the ramp itself.
    next = frames[at + tones.size * step]
    is_hidden = next.is_flash and not frames[at + step].is_flash
    tones.push(if is_hidden { tones[tones.size - 1] } else { next.picture.tone })
    if is_hidden { continue }

    // Repeated frames or a movement can stall it for a while, which is longer the more it has
    // risen.
    stalled += 1
    if stalled > 2 + Int(limits.repeats) + top / 4 { break }

    (lowest, highest) = (tones[0].distance_from(level), tones[top].distance_from(level))
    least_rise = least_rate * (highest - lowest) * F64(stalled) / F64(top + limits.repeats)
    if next.picture.tone.distance_from(level) > highest + least_rise {
      (top, stalled) = (tones.size - 1, 0)
    }
  }

  tones.truncate(top + 1)
  tones
}

// Counts the blank frames of a fade, from the first at `at` on in the direction of `step`. If there
// are more than `most`, the flat ones may be a shot of their own, and are left out.
fn hold_length(frames: [Frame], at: Int, step: Step, most: u16, limits: Limits) -> Int {
  require 0 <= at < frames.size, 0 <= at - step < frames.size
  claim result >= 0 and -1 <= at + result * step <= frames.size

  blank_length(frames, at, step, most) else faded_length(frames, at, step, most, limits)
}

// Counts the blank frames from `at` on in the direction of `step`, up to any that's already in a
// fade. Returns none if there are more than `most`.
fn blank_length(frames: [Frame], at: Int, step: Step, most: u16) -> Int? {
  require 0 <= at < frames.size
  claim if result is some(count) { count >= 1 and -1 <= at + count * step <= frames.size }

  for count in 1..=Int(most) {
    last = at + (count - 1) * step
    if not can_step(frames, last, step) { return count }
    if not is_blank(frames[last + step]) or frames[last + step].role == :fade { return count }
  }

  none
}

// Grain moves a blank frame's mean by less than this many levels.
const least_fading = 0.3

// A slow fade may take this many pictures to go that far.
const max_stalled = 4

// A picture is blank some frames before it has gone. Counts those, from the first blank one at `at`
// on in the direction of `step`.
fn faded_length(frames: [Frame], at: Int, step: Step, most: u16, limits: Limits) -> Int {
  require 0 <= at < frames.size, 0 <= at - step < frames.size
  claim result >= 0 and 0 <= at + result * step < frames.size

  way = if frames[at].picture.tone.mean < frames[at - step].picture.tone.mean { -1.0 } else { 1.0 }
  var count = 0, stalled = 0
  for distance in 1..=Int(most) {
    next = at + distance * step
    if not can_step(frames, next - step, step) { break }
    if frames[next].is_flash { continue }

    stalled += 1
    if not is_blank(frames[next]) or stalled > max_stalled * limits.frames_per_picture() { break }

    // Lettering hardly shows in the mean.
    (last, now) = (frames[at + count * step].picture.tone, frames[next].picture.tone)
    if way * (now.mean - last.mean) > least_fading or now.range < 0.75 * last.range - least_fading {
      (count, stalled) = (distance, 0)
    }
  }

  count
}

// A picture with less contrast than this is barely there.
const faint_contrast = 5.0

// Whether there's a frame next to `from` in the direction of `step`, with no cut between them.
// Texture that comes out of nothing looks like a cut, so a faint picture has to change color too,
// and not just by one more step of a fade.
fn can_step(frames: [Frame], from: Int, step: Step) -> Bool {
  require 0 <= from < frames.size

  next = frames.get(from + step) else return false
  (here, later) = (frames[from].picture, max(from, from + step))
  if frames[later].role != :cut { return true }

  here.tone.contrast < faint_contrast
    and (colors.distance(here.colors, next.picture.colors) < picture.large_difference
      or is_one_of_several(frames, later))
}

// Whether a change of level nearby goes the same way as the one at `at`, and about as far. A step
// to or from black may be much the largest.
fn is_one_of_several(frames: [Frame], at: Int) -> Bool {
  require 0 < at < frames.size

  least = if is_black(frames[at - 1]) or is_black(frames[at]) { 0.15 } else { 0.6 }
  for near in max(at - 2, 1)..min(at + 3, frames.size) {
    if near != at and least < rise(frames, near) / rise(frames, at) < 1.6 { return true }
  }

  false
}

fn rise(frames: [Frame], at: Int) -> F64 {
  require 0 < at < frames.size

  frames[at].picture.tone.mean - frames[at - 1].picture.tone.mean
}
