// Decides what counts as the middle of a dissolve, and as its two ends. That depends on what the
// dissolve is between:
// - Two scenes make a double exposure, whose layers blocks can follow as they move.
// - A scene and a landscape don't, since blocks see nothing in a sky. The scene seems to fade.
// - Two title cards have much the same shapes, so only their pixels show the mix.

import ./blocks
import ./cards
import ./colors
import ./crop { logo_rows, subtitle_rows }
import ./frame { Frame, Step }
import ./land
import ./lights
import ./limits { Limits }
import ./picture { Picture }
import ./texture
import ./thumbnail
import ./whips

// What a frame is to one on each side of it. A `smear` only passes for their blend, in a quick pan.
pub type Middle = blend | smear | neither

// Unrelated pictures sometimes fit as well as the layers of a busy dissolve do, so a fit between
// these two needs a second one, from further out.
const sure_fit = 0.55
const doubtful_fit = 0.7

// Judges the frame at `at` by the two that are `radius` from it. If the fit is doubtful, those that
// are `wider` from it have to fit too.
pub fn judge_middle(frames: [Frame], at: Int, radius: Int, wider: Size, limits: Limits) -> Middle {
  require 1 <= radius <= at, at + radius < frames.size

  if is_between_cards(frames, at, radius, limits) { return :blend }

  is_blend = is_between_views(frames, at, radius, doubtful_fit)
    and (is_between_views(frames, at, radius, sure_fit)
      or is_between_views(frames, at, wider, doubtful_fit))
  if not is_blend { return :neither }

  near = frames[max(at - radius - 2, 0)..min(at + radius + 3, frames.size)]
  if whips.explain_mix(frames, at, radius, limits) or has_quick_pan(near) { :smear } else { :blend }
}

// What a steady change leads between. Only the first of these makes it a dissolve.
pub type Ends = two_pictures | two_lights | one_picture

// How much the pictures at the two ends of a dissolve have to differ.
const min_difference = 0.36

// Judges a steady change that leads from the frame at `first` to the one at `last`.
pub fn judge_ends(frames: [Frame], first: Int, last: Int, limits: Limits) -> Ends {
  require 0 <= first < last < frames.size

  (from, to) = (frame.clear_of_flash(frames, first, -1), frame.clear_of_flash(frames, last, 1))
  (before, after) = (frames[from].picture, frames[to].picture)

  // Two cards differ in too little of the picture for the other tests.
  if cards.are_two(before, after) { return :two_pictures }

  // A soft scene that slowly drifts can pass for a mix too, but it ends much as it began.
  if picture.difference(before, after) < min_difference
      or land.are_one_landscape(before, after)
      or whips.explain_span(frames, first + 1, last, limits) {
    return :one_picture
  }

  // A light that changes while things move passes all of those tests, but doesn't clear the sky.
  if land.is_landscape(before) != land.is_landscape(after) { return :two_pictures }
  if lights.is_gradual_change(frames[from..=to]) { :two_lights } else { :two_pictures }
}

// Steps past a flash at `at`. What only passed for one in a very busy scene has that scene's
// colors, and isn't stepped past, since more tries there would fit by chance.
pub fn past_flash(frames: [Frame], at: Int, step: Step) -> Int {
  require 0 <= at < frames.size
  claim if step > 0 { at <= result < frames.size } else { 0 <= result <= at }

  clear = frame.clear_of_flash(frames, at, step)
  recolored = colors.distance(frames[at].picture.colors, frames[clear].picture.colors)
  if recolored >= picture.large_difference { clear } else { at }
}

// The smear of a quick pan cancels detail as a mix does, and is vague enough to fit one by chance.
fn has_quick_pan(frames: [Frame]) -> Bool {
  for at in 1..frames.size {
    if picture.is_quick_pan(frames[at - 1].picture, frames[at].picture) { return true }
  }

  false
}

// Whether a frame has a picture that could be a dissolve's middle or one of its layers.
pub fn is_usable(frame: Frame) -> Bool {
  frame.role != :fade and not frame.is_flash and not cards.is_bare(frame.picture)
}

// Whether the frame at `at` is about half of each of two scenes, or of a scene and a landscape.
fn is_between_views(frames: [Frame], at: Int, radius: Size, fit: F64) -> Bool {
  require 0 <= at < frames.size

  if radius > at or at + radius >= frames.size { return false }

  before = frames[past_flash(frames, at - radius, -1)]
  after = frames[past_flash(frames, at + radius, 1)]
  if not is_usable(before) or not is_usable(after) { return false }

  is_double_exposure(before.picture, frames[at].picture, after.picture, fit)
    or is_half_sky(before.picture, frames[at].picture, after.picture)
}

// An even mix of unrelated pictures has half of their mean energy, and the middle of a dissolve has
// 0.8 of that at its quarters. The least spread was set by trial.
const max_blend_energy = 0.85
const min_spread = 0.65

// If half of one picture fits this much better by itself than with the other, it has only dimmed.
const min_halved_error = 0.75

// Whether `middle` is a double exposure of two different pictures, with about half of each. A pan
// or a wipe isn't, because each part of it is in only one of them, or is the same in both.
// The mix may leave `max_unexplained` of the error that the better picture would leave by itself.
pub fn is_double_exposure(
  before: Picture,
  middle: Picture,
  after: Picture,
  max_unexplained: F64,
) -> Bool {
  // Mixing unrelated pictures cancels some of their detail, which is a quick thing to test.
  if middle.energy > max_blend_energy * (before.energy + after.energy) / 2.0 { return false }
  if land.has_empty_sky(before) or land.has_empty_sky(middle) or land.has_empty_sky(after) {
    return false
  }

  if picture.have_same_shapes(before, after) { return false }

  energy = max(before.energy, after.energy)
  mix = blocks.unmix(
    texture.scaled(middle.details, energy),
    texture.scaled(before.details, energy),
    blocks.find_pan(middle.texture, before.texture),
    texture.scaled(after.details, energy),
    blocks.find_pan(middle.texture, after.texture),
  ) else return false
  F64(mix.spread) > min_spread * F64(mix.total)
    and F64(mix.unexplained) < max_unexplained * F64(mix.unmixed)
    and F64(mix.halved) > min_halved_error * F64(mix.unexplained)
}

// Half of a picture has between the first two shares of its energy, and a sky has less than the
// last.
const min_half_energy = 0.15
const max_half_energy = 0.4
const max_sky_energy = 0.05

// This allows for the land to move.
const max_unexplained_with_sky = 0.15

// Whether `middle` is about half of each of two pictures, one of which is a landscape. Blocks see
// only its sky, so the other picture seems to be fading, and isn't just leaving the view.
fn is_half_sky(before: Picture, middle: Picture, after: Picture) -> Bool {
  if land.is_landscape(before) == land.is_landscape(after) { return false }

  (sky, other) = if land.is_landscape(before) { (before, after) } else { (after, before) }
  sky.energy < max_sky_energy * other.energy
    and min_half_energy * other.energy < middle.energy < max_half_energy * other.energy
    and is_halfway(before, middle, after, max_unexplained_with_sky)
}

// Two blocks of lettering have much the same shapes, so they're compared pixel by pixel. This
// allows for grain and weave.
const max_unexplained_in_cards = 0.06

// Whether the frame at `at` is about half of each of two different cards.
fn is_between_cards(frames: [Frame], at: Int, radius: Int, limits: Limits) -> Bool {
  require 1 <= radius <= at, at + radius < frames.size

  (before, after) = (past_flash(frames, at - radius, -1), past_flash(frames, at + radius, 1))
  (first, last) = (frames[before].picture, frames[after].picture)
  cards.is_card(first)
    and cards.is_card(last)
    and is_halfway(first, frames[at].picture, last, max_unexplained_in_cards)
    and cards.is_replaced(frames, before, after, limits)
}

// Whether each pixel of `middle` is about halfway from `before` to `after`. That may leave
// `max_unexplained` of the change between those. A cut, a wipe or a pan leaves a quarter or more.
simd fn is_halfway(before: Picture, middle: Picture, after: Picture, max_unexplained: F64) -> Bool {
  var change = [F32(0); thumbnail.width], unexplained = [F32(0); thumbnail.width]
  for y in logo_rows..thumbnail.height - subtitle_rows {
    for x in 0..thumbnail.width {
      for channel in 0..3 {
        at = y * thumbnail.width + x
        (from, to) = (F32(before.thumbnail[at][channel]), F32(after.thumbnail[at][channel]))
        error = F32(middle.thumbnail[at][channel]) - (from + to) / 2.0
        change[x] += (to - from) * (to - from)
        unexplained[x] += error * error
      }
    }
  }

  F64(unexplained.sum()) < max_unexplained * F64(change.sum())
}
