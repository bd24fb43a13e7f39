// Finds dissolves, by starting at a frame that's half of one picture and half of another, and
// following the change outward.

import ./blends { is_usable, past_flash }
import ./frame { Frame, Step }
import ./land
import ./limits { Limits }
import ./mixes
import ./picture
import ./thumbnail { Sketch, sketch_size }

// If the frame at `at` is in the middle of a dissolve, marks that dissolve. It looks at
// `limits.transition` + 1 frames on each side.
pub fn mark(edit frames: [Frame], at: Int, limits: Limits) {
  require 0 <= at < frames.size
  claim frame.only_marks_transitions(old frames, frames)
  claim every other in 0..frames.size {
    frames[other].role == :dissolve or frames[other].role == old frames[other].role
  }

  if frames[at].role == :dissolve or frames[at].is_relit or not is_usable(frames[at]) { return }

  (near_first, near_last) = find_middle(frames, at, limits) else return

  // The first gauge sees only the middle of the dissolve, and the second most of it.
  var first = near_first, last = near_last
  for _ in 0..2 {
    gauge = Gauge.new(frames[first..=last])
    first = find_end(frames, at, -1, gauge, limits)
    last = find_end(frames, at, 1, gauge, limits)
  }

  // Two distant pictures can fit by chance, but then no steady change leads from one to the other.
  if 2 * (last - first) < near_last - near_first { return }

  match blends.judge_ends(frames, first, last, limits) {
    :two_pictures => frame.mark_transition(edit frames, first + 1, last, :dissolve)
    :two_lights => {
      for inside in first + 1..last { frames[inside].is_relit = true }
    }
    :one_picture => {}
  }
}

// A fade's ramp may have been taken for a dissolve before its bottom was reached. One that's mostly
// in the fade was the fade, so the rest of it, beyond the ramp in the direction of `step`, is shot
// again.
pub fn drop_false_dissolve(edit frames: [Frame], start: Int, end: Int, step: Step) {
  require 0 <= start <= end <= frames.size
  claim frame.only_marks_transitions(old frames, frames)
  claim every at in 0..frames.size {
    frames[at].role == :shot or frames[at].role == old frames[at].role
  }

  var first = start, last = end
  while step < 0 and first > 0 and frames[first - 1].role == :dissolve { first -= 1 }
  while step > 0 and last < frames.size and frames[last].role == :dissolve { last += 1 }

  inside = frames[start..end].count(frame => frame.role == :dissolve)
  if inside <= (start - first) + (last - end) { return }
  for at in first..last {
    if frames[at].role == :dissolve { frames[at].role = :shot }
  }
}

// Returns two frames around `at`, if it's a mix of them.
fn find_middle(frames: [Frame], at: Int, limits: Limits) -> (Int, Int)? {
  require 0 <= at < frames.size
  claim if result is some((first, last)) { 0 <= first < at < last < frames.size }

  if find_radius(frames, at, limits) is some(radius) { return (at - radius, at + radius) }

  // A flash may hide every frame that has about half of each.
  for step in [-1, 1] {
    if not 0 <= at + step < frames.size or not frames[at + step].is_flash { continue }

    far = past_flash(frames, at + step, step)
    if not is_usable(frames[far]) { continue }

    beyond = mixes.find_lead_in(frames, at, far, limits, sure_lead_in) else continue
    if picture.difference(frames[beyond].picture, frames[far].picture) >= picture.large_difference {
      return (min(beyond, far), max(beyond, far))
    }
  }

  none
}

// A scene that moves steadily behind a flash fits less well than this, unless it hardly changes.
const sure_lead_in = 0.8

// The steps of a dissolve this short are large enough to look like cuts.
const abrupt_radius = 3

// Returns a distance at which the frames on each side of `at` are the two layers of its picture.
fn find_radius(frames: [Frame], at: Int, limits: Limits) -> Int? {
  require 0 <= at < frames.size
  claim if result is some(radius) { 1 <= radius <= at and at + radius < frames.size }

  var radius = 1
  while radius <= (Int(limits.transition) + 1) / 2 and radius <= at and at + radius < frames.size {
    (first, last) = (at - radius, at + radius)
    if radius > abrupt_radius and frames[first + 1..=last].any(frame => frame.role == :cut) {
      break
    }

    wider = radius + 1 + radius / 3
    match blends.judge_middle(frames, at, radius, wider, limits) {
      :blend => return radius
      :smear => return none
      :neither => radius = wider
    }
  }

  none
}

// Measures how far a picture has gone along a dissolve, in frames of the dissolve's own progress.
type Gauge { weights: [F64; sketch_size] }

// The parts of the picture that change most steadily through `span` count the most, since the
// others are probably moving.
fn Gauge.new(span: [Frame]) -> Gauge {
  require span.size >= 3

  // The dissolve may have ended behind a flash, so steps past one count only if there are no
  // others.
  seen = List.filled_by(span.size, at => at).filter(at => not span[at].is_flash)
  all = List.filled_by(max(seen.size - 1, 0), step => (seen[step], seen[step + 1]))
  single = all.filter(((from, to)) => to == from + 1)
  steps = if single.is_empty() { all } else { single }
  frame_count = steps.sum(((from, to)) => F64(to) - F64(from))

  var weights = [0.0; sketch_size], reading = 0.0
  if steps.is_empty() { return Gauge { weights } }

  for cell in 0..sketch_size {
    levels = span.map(frame => F64(frame.picture.sketch[cell]))
    rate = steps.sum(((from, to)) => levels[to] - levels[from]) / frame_count
    var jitter = 0.0
    for (from, to) in steps {
      jitter += (levels[to] - levels[from] - rate * (F64(to) - F64(from))).powi(2) / frame_count
    }

    // The additions keep any one part from counting for too much.
    weights[cell] = rate / (jitter + 0.1 + 0.1 * rate * rate)
    reading += weights[cell] * rate
  }

  // If nothing in the sketch changed, the weights are all 0 and the gauge shows no progress.
  if reading > 0.0 {
    for edit weight in weights { weight /= reading }
  }

  Gauge { weights }
}

fn Gauge.read(self, frame: Frame) -> F64 {
  var sum = 0.0
  for cell, level in frame.picture.sketch { sum += @weights[cell] * F64(level) }
  sum
}

// A dissolve ends where it advances at less than this share of its rate in the middle.
const least_rate = 0.3

// It may fall this many frames behind that rate and still pick up again.
const max_setback = 1.5

// Whether a cut at `at` stops a dissolve.
fn is_broken_off(frames: [Frame], at: Int) -> Bool {
  require 0 < at < frames.size

  frames[at].role == :cut and not land.explains_cut(frames[at - 1].picture, frames[at].picture)
}

// Returns the nearest frame in the direction of `step` that's clear of the dissolve.
fn find_end(frames: [Frame], at: Int, step: Step, gauge: Gauge, limits: Limits) -> Int {
  require 0 < at < frames.size - 1
  claim if step > 0 { at < result < frames.size } else { 0 <= result < at }

  var end = at + step, best = -F64.infinity()
  var hidden = 0, last_reading = F64(step) * gauge.read(frames[at])
  for distance in 1..=Int(limits.transition) + 1 {
    next = at + distance * step
    if not 0 <= next < frames.size { break }
    if distance > abrupt_radius and is_broken_off(frames, max(next, next - step)) { break }

    // A dissolve runs into a fade only if it was still advancing. Otherwise there's a shot between.
    if frames[next].role == :fade {
      return if end == next - step { next } else { end }
    }

    if frames[next].is_flash {
      hidden += 1
      continue
    }

    // It went on at its usual rate behind a flash, so it may have ended with some frames to spare.
    reading = F64(step) * gauge.read(frames[next])
    spare = (F64(hidden + 1) - (reading - last_reading)).round().to_int_clamped(0, hidden)
    (hidden, last_reading) = (0, reading)

    lead = reading - least_rate * F64(distance - spare)
    if lead > best { (end, best) = (next - spare * step, lead) }
    if lead < best - max_setback { break }
  }

  end
}
