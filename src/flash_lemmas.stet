// Why each run of marked frames could still be a flash after the marks change, from those of `was`
// to those of `now`.

part of flashes

// The new marks make a run of their own, and the runs before it are as they were.
proof fn new_flash_is_brief(
  earlier: [Frame],
  was: [Frame],
  now: [Frame],
  before: Int,
  at: Int,
  after: Int,
  longest_flash: u8,
  repeats: u8,
) {
  require may_enclose(was, before, at, after, longest_flash),
    may_be_flash(was, before, after, longest_flash, repeats)
  require has_only_brief_flashes(earlier + was, longest_flash, repeats)
  require every ahead in at..was.size { not was[ahead].is_flash }
  require frame.is_same_film(was, now)
  require every i in 0..now.size { now[i].is_flash == (was[i].is_flash or before < i < after) }
  claim has_only_brief_flashes(earlier + now, longest_flash, repeats)

  stays_a_flash(was, earlier + now, earlier.size, before, after, longest_flash, repeats)
  prove every first in 0..earlier.size + now.size {
    every last in first + 2..earlier.size + now.size {
      if is_marked_between(earlier + now, first, last) and first != earlier.size + before {
        may_be_flash(earlier + now, first, last, longest_flash, repeats)
      }
    }
  } by {
    stays_a_flash(earlier + was, earlier + now, 0, first, last, longest_flash, repeats)
  }
}

// What could be a flash in `frames` still could in a film that has them from `shift` on.
proof fn stays_a_flash(
  frames: [Frame],
  film: [Frame],
  shift: Int,
  before: Int,
  after: Int,
  longest_flash: Size,
  repeats: u8,
) {
  require 0 <= before < after < frames.size, 0 <= shift, shift + frames.size == film.size
  require frame.is_same_film(frames, film[shift..])
  require may_be_flash(frames, before, after, longest_flash, repeats)
  claim may_be_flash(film, before + shift, after + shift, longest_flash, repeats)

  crowds.drifts_stay(frames, film, shift, longest_flash, repeats)
}

// The marks up to `kept` are as they were, and there are none after it.
pub proof fn kept_flashes_are_brief(
  was: [Frame],
  now: [Frame],
  kept: Int,
  longest_flash: Size,
  repeats: u8,
) {
  require has_only_brief_flashes(was, longest_flash, repeats), frame.is_same_film(was, now)
  require kept >= was.size or (kept >= 0 and not was[kept].is_flash)
  require every i in 0..now.size { now[i].is_flash == (i <= kept and was[i].is_flash) }
  claim has_only_brief_flashes(now, longest_flash, repeats)

  prove every first in 0..now.size {
    every last in first + 2..now.size {
      if is_marked_between(now, first, last) {
        may_be_flash(now, first, last, longest_flash, repeats)
      }
    }
  } by {
    stays_a_flash(was, now, 0, first, last, longest_flash, repeats)
  }
}
