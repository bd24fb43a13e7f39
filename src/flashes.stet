// Looks a short way ahead to see whether a change lasts.

part flash_lemmas

import ./cards
import ./colors
import ./crowds
import ./frame { Frame, Step }
import ./limits { Limits }
import ./mixes
import ./patches
import ./picture { Picture }
import ./stillness { is_calm }

// The frames at `before` and `after` could be on either side of a flash that explains the change
// at `at`. A flash's own frames don't count as what came before, or two flashes that look alike
// would hide a cut between them. Nor does a frame that gives way to one of those between.
pub spec fn may_enclose(
  frames: [Frame],
  before: Int,
  at: Int,
  after: Int,
  longest_flash: Int,
) -> Bool {
  0 <= before < at <= after < frames.size
    and 1 <= after - before - 1 <= longest_flash
    and not frames[before].is_flash
    and every between in before + 1..after { not frames[before].gives_way_to(frames[between]) }
}

spec fn is_return(frames: [Frame], before: Int, at: Int, after: Int, longest_flash: Int) -> Bool {
  may_enclose(frames, before, at, after, longest_flash)
    and frames[before].picture.is_same(frames[after].picture)
}

// No picture from before the change at `at` comes back within `longest_flash` frames of leaving.
pub spec fn never_returns(frames: [Frame], at: Int, longest_flash: Int) -> Bool {
  every before in 0..at {
    every after in at..frames.size {
      if may_enclose(frames, before, at, after, longest_flash) {
        not frames[before].picture.is_same(frames[after].picture)
      }
    }
  }
}

// Wherever `frames` has a cut, there's a large change, and no picture comes back across it, even
// from among the earlier frames.
pub spec fn has_no_flash_cut(earlier: [Frame], frames: [Frame], longest_flash: Int) -> Bool {
  opaque

  every at in 0..frames.size {
    if frames[at].role == :cut {
      not frames[at].is_like_last()
        and never_returns(earlier + frames, earlier.size + at, longest_flash)
    }
  }
}

// The change at `at` is too small for a cut, or is marked as a flash, or isn't undone.
spec fn is_checked(frames: [Frame], at: Int, longest_flash: Int) -> Bool {
  if not 0 < at < frames.size { return true }
  frames[at].is_like_last()
    or frames[at].is_flash
    or frames[at - 1].is_flash
    or never_returns(frames, at, longest_flash)
}

// Each run of frames that are marked as a flash lies between two that aren't, and could be one.
pub spec fn has_only_brief_flashes(frames: [Frame], longest_flash: Int, repeats: u8) -> Bool {
  opaque

  if frames.is_empty() { return true }
  not frames[0].is_flash
    and not frames[frames.size - 1].is_flash
    and every before in 0..frames.size {
      every after in before + 2..frames.size {
        if is_marked_between(frames, before, after) {
          may_be_flash(frames, before, after, longest_flash, repeats)
        }
      }
    }
}

spec fn is_marked_between(frames: [Frame], before: Int, after: Int) -> Bool {
  require 0 <= before < after < frames.size

  not frames[before].is_flash
    and not frames[after].is_flash
    and every between in before + 1..after { frames[between].is_flash }
}

// The frames between these two are few enough for a flash, and hold an abrupt change that's undone.
spec fn may_be_flash(
  frames: [Frame],
  before: Int,
  after: Int,
  longest_flash: Int,
  repeats: u8,
) -> Bool {
  require 0 <= before < after < frames.size

  after - before - 1 <= longest_flash
    and may_come_back(frames, before, after, longest_flash, repeats)
    and any at in before + 1..=after { not is_calm(frames, at) }
}

spec fn may_come_back(
  frames: [Frame],
  before: Int,
  after: Int,
  longest_flash: Int,
  repeats: u8,
) -> Bool {
  require 0 <= before < after < frames.size

  are_alike(frames[before].picture, frames[after].picture)
    or mixes.has_mixed_side(frames, before, after)
    or ((any at in max(before - longest_flash, 0)..=before { frames[at].change >= 0.15 })
      and (any at in after + 1..min(after + longest_flash + 1, frames.size) {
        frames[at].change >= 0.15
      })
      and crowds.could_drift(frames, before, after, longest_flash, repeats))
}

spec fn are_alike(a: Picture, b: Picture) -> Bool {
  opaque

  recolored = colors.distance(a.colors, b.colors)
  has_same_patches =
    patches.are_found(a, b, patches.close) or patches.are_found(a, b, patches.loose)
  a.is_same(b)
    or picture.difference(a, b) < 0.42
    or recolored < 0.2
    or (recolored < 0.35 and has_same_patches)
}

// The search for flashes has looked at each change before `next`, and has marked nothing but
// flashes, among `frames` or the `earlier` ones.
pub spec fn is_searched(earlier: [Frame], frames: [Frame], next: Int, limits: Limits) -> Bool {
  opaque

  has_only_brief_flashes(earlier + frames, limits.flash, limits.repeats)
    and has_no_flash_ahead(frames, next)
    and every at in 0..next { is_checked(frames, at, limits.flash) }
}

// The only marks from `next` on are those of a flash that began before it.
spec fn has_no_flash_ahead(frames: [Frame], next: Int) -> Bool {
  every ahead in max(next, 0)..frames.size {
    if frames[ahead].is_flash {
      next > 0 and every at in next - 1..ahead { frames[at].is_flash }
    }
  }
}

// Each new mark is near an abrupt change at `at`, and none is on a picture that comes back after
// it.
pub spec fn is_marked_near(before: [Frame], after: [Frame], at: Int, longest_flash: Int) -> Bool {
  require 0 <= at < before.size == after.size

  every marked in 0..after.size {
    if after[marked].is_flash and not before[marked].is_flash {
      at - longest_flash <= marked < at + longest_flash
        and not is_calm(before, at)
        and every back in at..before.size { not is_return(before, marked, at, back, longest_flash) }
    }
  }
}

// If the change at `at` is undone within `limits.flash` frames, marks the frames in between as a
// flash.
pub fn mark(edit frames: [Frame], at: Int, limits: Limits, earlier: ProofOnly<List<Frame>>) {
  require 0 <= at < frames.size
  proved require is_searched(earlier, frames, at, limits)
  claim is_searched(earlier, frames, at + 1, limits)
  claim frame.only_adds_flashes(old frames, frames)
  claim is_marked_near(old frames, frames, at, limits.flash)

  if at == 0 or frame.touches_flash(frames, at) or not is_abrupt(frames, at) { return }

  (before, after) = find_return(frames, at, limits) else return
  for between in before + 1..after { frames[between].is_flash = true }
  proof new_flash_is_brief(
    earlier,
    old frames,
    frames,
    before,
    at,
    after,
    limits.flash,
    limits.repeats,
  )
}

// Whether the shapes or the colors change enough at `at` for a flash to start or end there.
pub fn is_abrupt(frames: [Frame], at: Int) -> Bool {
  require 0 < at < frames.size

  not (frames[at].is_like_last()
    and recoloring(frames[at - 1], frames[at]) < picture.large_difference)
}

// Finds the frames on either side of a change that are most alike, if they're alike enough.
fn find_return(frames: [Frame], at: Int, limits: Limits) -> (Int, Int)? {
  require 0 <= at < frames.size
  claim if result is some((before, after)) { may_enclose(frames, before, at, after, limits.flash) }
  claim if result is some((before, after)) {
    may_come_back(frames, before, after, limits.flash, limits.repeats)
  }

  claim if result is some((before, _)) {
    every nearer in before + 1..at {
      every after in at..frames.size { not is_return(frames, nearer, at, after, limits.flash) }
    }
  }

  claim if result is none { never_returns(frames, at, limits.flash) }

  var best: (Int, Int)? = none, least = F64.infinity()
  for before in reverse max(at - limits.flash - 1, 0)..at {
    if frames[before].is_flash { continue }

    for after in max(at, before + 2)..min(before + limits.flash + 2, frames.size) {
      if frames[before + 1..after].any(other => frames[before].gives_way_to(other)) { break }
      if frames[before].picture.is_same(frames[after].picture) { return (before, after) }

      // A large change comes near the start or the end of a flash. Trying every other pair too
      // would make the work grow with the square of the frame rate.
      if at - before > 2 and after - at > 1 { continue }

      drift = picture.difference(frames[before].picture, frames[after].picture)
      recolored = recoloring(frames[before], frames[after])
      between = frames[min(at, after - 1)]

      // Most pairs are either side of a plain cut, and their colors are enough to show that.
      flashed = min(recoloring(frames[before], between), recoloring(between, frames[after]))
      if drift >= max_drift and recolored >= max(max_recoloring, flashed) { continue }

      // The scene's own motion takes longer to measure, so it's left to the last.
      difference = max(drift, recolored)
      if difference < least
          and stands_out(frames[before], between, frames[after], difference)
          and comes_back(frames, before, after, limits) {
        (best, least) = ((before, after), difference)
      }
    }
  }

  best
}

// Whether the picture at `after` is the one at `before`, as far as a flash between lets that be
// told.
pub fn comes_back(frames: [Frame], before: Int, after: Int, limits: Limits) -> Bool {
  require 0 <= before < after < frames.size
  claim if result {
    may_come_back(frames, before, after, limits.flash, limits.repeats)
  }

  if cards.is_replaced(frames, before, after, limits) { return false }

  (last, next) = (frames[before].picture, frames[after].picture)
  (drift, recolored) = (picture.difference(last, next), recoloring(frames[before], frames[after]))
  if drift < picture.large_difference { return true }

  // A picture that's fading comes back fainter or stronger.
  if drift < max_drift and not last.tone.is_blank() and picture.have_same_shapes(last, next) {
    return true
  }

  if mixes.goes_on(frames, before, after, limits) { return true }

  // A scene that was moving goes on moving behind a flash, so it comes back less like itself.
  Motion { going_in, coming_out, recoloring: pace } = motion(frames, before, after, limits)
  if drift < min(picture.large_difference + 2.0 * going_in, max_drift) { return true }

  // A crowd may leave nothing where it was, so it's enough if its colors could have come this far.
  // They may speed up a little, but seldom keep going the same way for all of the longest flash.
  frames_of_drift = min(1.05 * F64(after - before), 0.76 * (F64(limits.flash) + 1.0))
  pictures = frames_of_drift / F64(limits.frames_per_picture())
  if recolored < pace * pictures and is_restless_around(frames, before, after, limits) {
    // No colors are within a pace of 0, so this one was measured on both sides.
    prove recolored >= 0.0
    prove pictures >= 0.0
    prove not identical(pace, 0.0)
    prove identical(
      pictures,
      crowds.pictures_of_drift(after - before, limits.flash, limits.repeats),
    )
    prove crowds.could_drift(frames, before, after, limits.flash, limits.repeats)
    return true
  }

  // It may have moved too far for blocks to follow, and still have the same colors or patches.
  if is_scene_still(frames, before, limits) or recolored >= max_recoloring { return false }
  if going_in < restless_change { return patches.are_found(last, next, patches.close) }

  recolored < (if coming_out < restless_change { 0.15 } else { 0.2 })
    or patches.are_found(last, next, patches.loose)
}

// Unrelated pictures can differ by little more than this.
const max_drift = 0.42

// A scene that changes by less than this in each picture is still.
const least_motion = 0.015

// One that changes by this much may look unrelated after a flash. Then its colors are enough to go
// by, and they may differ more if it's just as restless afterward.
const restless_change = 0.15

// No pan changes more of the colors than this, while part of the view stays.
const max_recoloring = 0.35

// Whether the scene is seen to be still over the two pictures up to `before`. After another flash
// or a cut it isn't, and may be moving unseen.
fn is_scene_still(frames: [Frame], before: Int, limits: Limits) -> Bool {
  require 0 <= before < frames.size

  for at in before + 1 - 2 * limits.frames_per_picture()..=before {
    if at <= 0 or frames[at].change >= least_motion or frame.touches_flash(frames, at) {
      return false
    }
  }

  true
}

// Whether there's a restless change within `limits.flash` frames of each side of a flash.
fn is_restless_around(frames: [Frame], before: Int, after: Int, limits: Limits) -> Bool {
  require 0 <= before < after < frames.size

  frames[max(before - limits.flash, 0)..=before].any(frame => frame.change >= restless_change)
    and frames[after + 1..min(after + limits.flash + 1, frames.size)].any(
      frame => frame.change >= restless_change
    )
}

// How much a scene changes in a picture, on the way into a flash and out of it.
data Motion {
  // One change by itself may be a cut, so this counts only as far as another nearby bears it out.
  // One over an earlier flash is known to be no cut, and may be the only one in sight.
  going_in: F64,
  coming_out: F64,
  // How fast its colors change. This is 0 unless it keeps moving on both sides.
  recoloring: F64,
}

// The motion around a flash that lies between `before` and `after`.
fn motion(frames: [Frame], before: Int, after: Int, limits: Limits) -> Motion {
  require 0 <= before < after < frames.size
  claim identical(result.recoloring, 0.0) or any going_in: F64 {
    any coming_out: F64 {
      crowds.is_pace(going_in, frames, before, -1, limits.flash, limits.repeats)
        and crowds.is_pace(coming_out, frames, after, 1, limits.flash, limits.repeats)
        and identical(result.recoloring, (going_in + coming_out) / 2.0)
    }
  }

  earlier = changes_in_scene(frames, before, -1, limits)
  later = changes_in_scene(frames, after, 1, limits)
  others = (later + earlier[min(1, earlier.size)..]).map(change => change.shapes)
  latest = earlier.first()?.shapes else frames[before].change
  is_borne_out = frame.touches_flash(frames, before)
  Motion {
    going_in: if is_borne_out { latest } else { min(latest, others.max() else 0.0) },
    coming_out: later.first()?.shapes else 0.0,
    recoloring: if keeps_moving(earlier) and keeps_moving(later) {
      (fastest_recoloring(earlier) + fastest_recoloring(later)) / 2.0
    } else {
      0.0
    },
  }
}

data Change { shapes: F64, colors: F64 }

// Even a crowd has lulls, in which it's only half as restless.
fn keeps_moving(changes: [Change]) -> Bool {
  not changes.is_empty() and changes.all(change => change.shapes >= restless_change / 2.0)
}

fn fastest_recoloring(changes: [Change]) -> F64 {
  changes.map(change => change.colors).max() else 0.0
}

// The changes over the next two pictures from `from`, in the direction of `step`. Frames with other
// colors are passed over, as they're of another flash or another shot.
fn changes_in_scene(frames: [Frame], from: Int, step: Step, limits: Limits) -> List<Change> {
  require 0 <= from < frames.size
  claim every change in result {
    crowds.is_pace(change.colors, frames, from, step, limits.flash, limits.repeats)
  }

  var changes = List<Change>(), last = from
  spacing = limits.frames_per_picture()
  spec var reached = 0  // How many pictures `last` is from `from`.
  for distance in 1..Int(limits.flash) / spacing + 3 {
    invariant 0 <= reached < distance and last == from + reached * (spacing * step)
    invariant (reached == 0) == changes.is_empty()
    invariant if changes.size == 1 { crowds.is_step(frames, from, spacing * step, 0, reached) }
    invariant crowds.passes_over(frames, from, spacing * step, reached, distance)

    next = from + distance * spacing * step
    if not 0 <= next < frames.size or changes.size == 2 { break }
    recolored = recoloring(frames[last], frames[next])
    if recolored >= picture.large_difference { continue }

    proof crowds.step_gives_pace(
      frames, from, step, limits.flash, limits.repeats, reached, distance,
    )
    shapes = picture.difference(frames[last].picture, frames[next].picture)
    changes.push(Change { shapes, colors: recolored })
    last = next
    spec reached = distance
  }

  changes
}

// Whether a frame is further from two others than they are from each other, which is `difference`.
// A plain cut fails this, as the frame between is like one side or the other.
fn stands_out(before: Frame, between: Frame, after: Frame, difference: F64) -> Bool {
  difference < 0.75 * visible_difference(before, between)
    and difference < 0.75 * visible_difference(between, after)
}

// A soft flash changes only the colors. It could never make a cut, but it has to be known, or it
// might be chosen to represent its shot or be taken for the end of a dissolve.
fn visible_difference(a: Frame, b: Frame) -> F64 {
  if cards.have_other_lettering(a.picture, b.picture) { return 1.0 }
  max(picture.difference(a.picture, b.picture), recoloring(a, b))
}

fn recoloring(a: Frame, b: Frame) -> F64 { colors.distance(a.picture.colors, b.picture.colors) }
