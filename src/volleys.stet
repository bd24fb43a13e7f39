// Settles which of two pictures is the flash, where they take turns next to a cut. The search for
// flashes takes whichever came first for the shot, since it can't yet see how the turns end.

import ./cuts
import ./flashes
import ./frame { Frame }
import ./limits { Limits }
import ./stillness { is_calm, is_calm_over }

// How a volley ends. A picture that `stays` does so for longer than a flash could.
type Ending = stays | cut | film_ends | out_of_sight

// A run of flashes and of brief returns to one picture. `turns` are where one picture takes over
// from another, including at a cut that ends it.
data Volley { turns: List<Int>, ending: Ending }

spec fn are_in_order(turns: [Int], frame_count: Int) -> Bool {
  every i in 0..turns.size {
    0 < turns[i] < frame_count and (i == 0 or turns[i - 1] < turns[i])
  }
}

// A flash starts just after `at`, and the picture at `at` is flat where one of the flash's isn't,
// or is the brighter.
pub spec fn is_unlikely_flash_after(frames: [Frame], at: Int) -> Bool {
  require 0 <= at < frames.size

  not frames[at].is_flash and any other in at + 1..frames.size {
    (one, next) = (frames[at].picture.tone, frames[other].picture.tone)
    (every between in at + 1..=other { frames[between].is_flash })
      and if one.is_blank() == next.is_blank() { one.mean > next.mean } else { one.is_blank() }
  }
}

// From `start` up to `end`, no picture is in view for more than `longest_flash` frames at a time.
pub spec fn keeps_changing(frames: [Frame], start: Int, end: Int, longest_flash: Int) -> Bool {
  require 0 <= start, end <= frames.size, longest_flash >= 0

  every first in start..end - longest_flash {
    not is_calm_over(frames, first, first + longest_flash)
  }
}

// The picture at `at` was only just cut to, or there's a cut at `end`.
pub spec fn is_next_to_cut(frames: [Frame], at: Int, end: Int, limits: Limits) -> Bool {
  require 0 <= at < end <= frames.size

  (any start in max(at + 1 - limits.flash, 0)..=at { frames[start].role == :cut })
    or (end < frames.size and cuts.is_cut(frames, end, limits))
}

// The frame at `near` is in a volley that starts after `at` and is next to a cut, or is just before
// it.
pub spec fn is_in_volley(
  frames: [Frame],
  near: Int,
  at: Int,
  limits: Limits,
  searched: Int,
) -> Bool {
  require 0 <= at < frames.size

  at - limits.flash < near and any end in max(at, near) + 1..=frames.size {
    keeps_changing(frames, at + 1, end, limits.flash)
      and is_next_to_cut(frames, at, end, limits)
      and (end == frames.size or end <= searched)
  }
}

// If flashes follow the frame at `at`, but it's that picture which is really the flash, makes it
// give way and returns true. The flashes and cuts after `at` are then forgotten, and have to be
// found again. Flashes have been looked for up to position `searched`.
pub fn settle(edit frames: [Frame], at: Int, limits: Limits, searched: Int) -> Bool {
  require 0 <= at < frames.size
  proved require searched + limits.flash + 1 >= frames.size
  claim frame.is_same_film(old frames, frames)
  claim result or identical(frames, old frames)
  claim frame.keeps_decisions(old frames, frames, at)
  claim every near in 0..frames.size {
    if frames[near].gives_way and not old frames[near].gives_way {
      is_in_volley(old frames, near, at, limits, searched)
    }
  }

  claim every earlier in 0..=at {
    frames[earlier].is_flash == old frames[earlier].is_flash
      and frames[earlier].role == old frames[earlier].role
  }

  claim if result {
    not frames[at].is_flash and every later in at + 1..frames.size {
      frames[later].role
          == (if old frames[later].role == :cut { :shot } else { old frames[later].role })
        and not frames[later].is_flash
    }
  }

  if not is_before_unlikely_flash(frames, at) { return false }

  volley = follow(frames, at, limits, searched)
  if not is_mistaken(frames, at, volley, limits) { return false }

  end = if volley.ending == :cut and volley.turns.last() is some(cut) { cut } else { frames.size }
  frame.give_way(edit frames, at, end, limits)
  for later in at + 1..frames.size {
    frames[later].is_flash = false
    if frames[later].role == :cut { frames[later].role = :shot }
  }

  true
}

// Whether a flash starts just after `at`, and has a picture that's less like a flash than that one.
fn is_before_unlikely_flash(frames: [Frame], at: Int) -> Bool {
  require 0 <= at < frames.size
  claim if result { is_unlikely_flash_after(frames, at) }

  if frames[at].is_flash { return false }
  for next in frames[at + 1..] {
    if not next.is_flash { break }
    if frames[at].picture.tone.is_likelier_flash(next.picture.tone) { return true }
  }

  false
}

// Follows the volley that starts after `at`, as far as it can be seen.
fn follow(frames: [Frame], at: Int, limits: Limits, searched: Int) -> Volley {
  require 0 <= at < frames.size
  proved require searched + limits.flash + 1 >= frames.size
  claim are_in_order(result.turns, frames.size)
  claim every turn in result.turns { turn > at }
  claim match result.ending {
    :stays => true
    :cut => result.turns.last() is some(cut)
      and cut <= searched
      and cuts.is_cut(frames, cut, limits)
      and keeps_changing(frames, at + 1, cut, limits.flash)
    :film_ends | :out_of_sight => keeps_changing(frames, at + 1, frames.size, limits.flash)
  }

  var turns = List<Int>()
  for next in at + 1..frames.size {
    invariant keeps_changing(frames, at + 1, turns.last() else at + 1, limits.flash)
    invariant every turn in turns { at < turn < next and not is_calm(frames, turn) }

    if next - (turns.last() else at + 1) > limits.flash { return Volley { turns, ending: :stays } }

    if frame.touches_flash(frames, next) {
      if flashes.is_abrupt(frames, next) { turns.push(next) }
    } else if cuts.is_cut(frames, next, limits) {
      turns.push(next)
      return Volley { turns, ending: if next <= searched { :cut } else { :out_of_sight } }
    }
  }

  if frames.size - (turns.last() else at + 1) > limits.flash {
    return Volley { turns, ending: :stays }
  }

  Volley { turns, ending: if searched >= frames.size { :film_ends } else { :out_of_sight } }
}

// Whether the first picture, which is the likelier flash, has no better claim to be the shot.
fn is_mistaken(frames: [Frame], at: Int, volley: Volley, limits: Limits) -> Bool {
  require 0 <= at < frames.size
  proved require are_in_order(volley.turns, frames.size)

  // The flashes are all within one shot, whatever they show.
  if volley.ending == :stays { return false }

  // It was only just cut to.
  first = volley.turns.first() else return false
  for start in reverse max(first - limits.flash, 0)..at + 1 {
    if frames[start].role == :cut { return true }
    if frames[start].is_flash { break }
  }

  // With no cut before it, there has to be one after. And unless the film has only just begun, it
  // had the shot to itself, and gives way only to a picture that takes that over.
  volley.ending == :cut and (first <= limits.flash or is_taken_over(frames, volley.turns, limits))
}

// Whether the other picture comes back after each turn of the first, including its last.
fn is_taken_over(frames: [Frame], turns: [Int], limits: Limits) -> Bool {
  proved require are_in_order(turns, frames.size)

  for turn in 1..turns.size {
    (start, end) = (turns[turn - 1], turns[turn])
    if frames[start..end].all(frame => frame.is_flash) { continue }
    if not flashes.comes_back(frames, start - 1, end, limits) { return false }
  }

  true
}
