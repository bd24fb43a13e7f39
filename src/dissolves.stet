// Finds dissolves, by starting at a frame that's half of one picture and half of another, and
// following the change outward.

import ./frame { Frame, Step }
import ./lights
import ./picture
import ./thumbnail { Sketch, sketch_size }
import ./whips

// If the frame at `at` is in the middle of a dissolve, marks that dissolve. It looks at `longest` +
// 1 frames on each side.
pub fn mark(edit frames: [Frame], at: Int, longest: u16, repeats: u8) {
  require 0 <= at < frames.size
  claim frame.only_marks_transitions(old frames, frames)
  claim every other in 0..frames.size {
    frames[other].role == :dissolve or frames[other].role == old frames[other].role
  }

  if frames[at].role == :dissolve or frames[at].is_relit or not is_usable(frames[at]) { return }

  radius = find_radius(frames, at, longest, repeats) else return

  // The first gauge sees only the middle of the dissolve, and the second most of it.
  var first = at - radius, last = at + radius
  for _ in 0..2 {
    gauge = Gauge.new(frames[first..=last])
    first = find_end(frames, at, -1, gauge, longest)
    last = find_end(frames, at, 1, gauge, longest)
  }

  // Two distant pictures can fit by chance, but then no steady change leads from one to the other.
  if last - first < radius { return }

  // A soft scene that slowly drifts can pass for a mix too, but it ends much as it began.
  if picture.difference(frames[first].picture, frames[last].picture) < min_difference { return }

  if whips.explain_span(frames, first + 1, last, repeats) { return }

  // A light that changes while things move passes all of those tests.
  if lights.is_gradual_change(frames[first..=last]) {
    for inside in first + 1..last { frames[inside].is_relit = true }
    return
  }

  frame.mark_transition(edit frames, first + 1, last, :dissolve)
}

// How much the pictures at the two ends of a dissolve have to differ.
const min_difference = 0.36

// The steps of a dissolve this short are large enough to look like cuts.
const abrupt_radius = 3

// Returns a distance at which the frames on each side of `at` are the two layers of its picture.
fn find_radius(frames: [Frame], at: Int, longest: u16, repeats: u8) -> Int? {
  require 0 <= at < frames.size
  claim if result is some(radius) { 1 <= radius <= at and at + radius < frames.size }

  var radius = 1
  while radius <= (Int(longest) + 1) / 2 and radius <= at and at + radius < frames.size {
    (first, last) = (at - radius, at + radius)
    if radius > abrupt_radius and frames[first + 1..=last].any(frame => frame.role == :cut) {
      break
    }

    wider = radius + 1 + radius / 3
    if is_mixed(frames, at, radius, doubtful_fit)
        and (is_mixed(frames, at, radius, sure_fit) or is_mixed(frames, at, wider, doubtful_fit)) {
      near = frames[max(first - 2, 0)..min(last + 3, frames.size)]
      is_whip = whips.explain_mix(frames, at, radius, repeats)
      return if is_whip or has_quick_pan(near) { none } else { radius }
    }

    radius = wider
  }

  none
}

// Unrelated pictures sometimes fit as well as the layers of a busy dissolve do, so a fit between
// these two needs a second one, from further out.
const sure_fit = 0.55
const doubtful_fit = 0.7

fn is_mixed(frames: [Frame], at: Int, radius: Size, fit: F64) -> Bool {
  require 0 <= at < frames.size

  before = frames.get(at - radius) else return false
  after = frames.get(at + radius) else return false
  is_usable(before)
    and is_usable(after)
    and picture.is_blend(before.picture, frames[at].picture, after.picture, fit)
}

// The smear of a quick pan cancels detail as a mix does, and is vague enough to fit one by chance.
fn has_quick_pan(frames: [Frame]) -> Bool {
  for at in 1..frames.size {
    if picture.is_quick_pan(frames[at - 1].picture, frames[at].picture) { return true }
  }

  false
}

fn is_usable(frame: Frame) -> Bool {
  frame.role != :fade and not frame.is_flash and not frame.picture.is_bare()
}

// Measures how far a picture has gone along a dissolve, in frames of the dissolve's own progress.
type Gauge { weights: [F64; sketch_size] }

// The parts of the picture that change most steadily through `span` count the most, since the
// others are probably moving.
fn Gauge.new(span: [Frame]) -> Gauge {
  require span.size >= 3

  steps = F64(span.size - 1)
  var weights = [0.0; sketch_size], reading = 0.0
  for cell in 0..sketch_size {
    levels = span.map(frame => F64(frame.picture.sketch[cell]))
    rate = (levels[span.size - 1] - levels[0]) / steps
    var jitter = 0.0
    for at in 1..span.size {
      jitter += (levels[at] - levels[at - 1] - rate).powi(2) / steps
    }

    // The additions keep any one part from counting for too much.
    weights[cell] = rate / (jitter + 0.1 + 0.1 * rate * rate)
    reading += weights[cell] * rate
  }

  // If nothing in the sketch changed, the weights are all 0 and the gauge shows no progress.
  if reading > 0.0 {
    for edit weight in weights { weight /= reading }
  }

  Gauge { weights }
}

fn Gauge.read(self, frame: Frame) -> F64 {
  var sum = 0.0
  for cell, level in frame.picture.sketch { sum += @weights[cell] * F64(level) }
  sum
}

// A dissolve ends where it advances at less than this share of its rate in the middle.
const least_rate = 0.3

// It may fall this many frames behind that rate and still pick up again.
const max_setback = 1.5

// Returns the nearest frame in the direction of `step` that's clear of the dissolve.
fn find_end(frames: [Frame], at: Int, step: Step, gauge: Gauge, longest: u16) -> Int {
  require 0 < at < frames.size - 1
  claim if step > 0 { at < result < frames.size } else { 0 <= result < at }

  var end = at + step, best = -F64.infinity()
  for distance in 1..=Int(longest) + 1 {
    next = at + distance * step
    if not 0 <= next < frames.size { break }
    if distance > abrupt_radius and frames[max(next, next - step)].role == :cut { break }

    // A dissolve runs into a fade only if it was still advancing. Otherwise there's a shot between.
    if frames[next].role == :fade {
      return if end == next - step { next } else { end }
    }

    if frames[next].is_flash { continue }

    lead = F64(step) * gauge.read(frames[next]) - least_rate * F64(distance)
    if lead > best { (end, best) = (next, lead) }
    if lead < best - max_setback { break }
  }

  end
}
