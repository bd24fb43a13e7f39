// Why each stage leaves the window's claims true. In these, `before` and `after` are the frames on
// either side of a stage, and `earlier` are those that have left the window.

part of window

// A new frame is too far ahead to bear on any change that has been looked at.
proof fn arrival_does_no_harm(earlier: [Frame], before: [Frame], after: [Frame], limits: Limits) {
  require after.size == before.size + 1, identical(after[..before.size], before)
  require not after[before.size].is_flash,
    not after[before.size].gives_way,
    after[before.size].role == :shot
  require every at in 0..before.size {
    if before[at].role == :cut { at + limits.flash < before.size }
  }

  require is_searched(earlier, before, before.size - limits.flash, limits)
  require has_no_flash_cut(earlier, before, limits.flash)
  require is_spared(earlier, before, before.size - 1, limits.flash)
  claim is_searched(earlier, after, before.size - limits.flash, limits)
  claim has_no_flash_cut(earlier, after, limits.flash)
  claim is_spared(earlier, after, before.size, limits.flash)

  crowds.drifts_stay(earlier + before, earlier + after, 0, limits.flash, limits.repeats)
}

proof fn release_does_no_harm(earlier: [Frame], frames: [Frame], limits: Limits) {
  spec next = frames.size - limits.flash

  require next > 1
  require is_searched(earlier, frames, next, limits),
    has_no_flash_cut(earlier, frames, limits.flash)
  require is_spared(earlier, frames, frames.size - 1, limits.flash)

  claim is_searched(earlier + [frames[0]], frames[1..], next - 1, limits)
  claim has_no_flash_cut(earlier + [frames[0]], frames[1..], limits.flash)
  claim is_spared(earlier + [frames[0]], frames[1..], frames.size - 2, limits.flash)
}

// A new flash can only excuse a cut. It can't cover the frame before an interruption, since there's
// no abrupt change near that but in the interruption itself, and there the picture is seen to
// return.
proof fn flashes_do_no_harm(
  earlier: [Frame],
  before: [Frame],
  after: [Frame],
  at: Int,
  newest: Int,
  limits: Limits,
) {
  require 0 <= at < before.size, at + limits.flash <= newest
  require frame.only_adds_flashes(before, after),
    flashes.is_marked_near(before, after, at, limits.flash)
  require has_no_flash_cut(earlier, before, limits.flash),
    is_spared(earlier, before, newest, limits.flash)
  claim has_no_flash_cut(earlier, after, limits.flash)
  claim is_spared(earlier, after, newest, limits.flash)
}

// Roles may change, so long as each new cut is at a large change that the search for flashes has
// passed over, with all that came just before it still in view.
proof fn roles_do_no_harm(
  earlier: [Frame],
  before: [Frame],
  after: [Frame],
  newest: Int,
  limits: Limits,
) {
  spec next = newest + 1 - limits.flash

  require frame.keeps_marks(before, after)
  require every at in 0..after.size {
    if after[at].role == :cut and before[at].role != :cut {
      at < next
        and (earlier.is_empty() or at > limits.flash)
        and not after[at].is_like_last()
        and not after[at].is_flash
        and (at == 0 or not after[at - 1].is_flash)
    }
  }

  require is_searched(earlier, before, next, limits),
    has_no_flash_cut(earlier, before, limits.flash)
  require is_spared(earlier, before, newest, limits.flash)

  claim is_searched(earlier, after, next, limits)
  claim has_no_flash_cut(earlier, after, limits.flash)
  claim is_spared(earlier, after, newest, limits.flash)

  flashes.kept_flashes_are_brief(
    earlier + before,
    earlier + after,
    earlier.size + before.size,
    limits.flash,
    limits.repeats,
  )
}

// The flashes and cuts after `from` can be forgotten, since they're too late to bear on the rest.
proof fn forgetting_does_no_harm(
  earlier: [Frame],
  before: [Frame],
  after: [Frame],
  from: Int,
  next: Int,
  limits: Limits,
) {
  require 0 <= from < before.size,
    from < next,
    is_same_film(before, after),
    not before[from].is_flash
  require every at in 0..after.size {
    (if before[at].gives_way { after[at].gives_way })
      and after[at].is_flash == (at <= from and before[at].is_flash)
      and if after[at].role == :cut { at <= from and before[at].role == :cut }
  }

  require is_searched(earlier, before, next, limits),
    has_no_flash_cut(earlier, before, limits.flash)
  claim is_searched(earlier, after, from + 1, limits)
  claim has_no_flash_cut(earlier, after, limits.flash)

  flashes.kept_flashes_are_brief(
    earlier + before,
    earlier + after,
    earlier.size + from,
    limits.flash,
    limits.repeats,
  )
}

// No frame before an interruption gives way, since it's in no volley.
proof fn giving_way_does_no_harm(
  earlier: [Frame],
  before: [Frame],
  after: [Frame],
  from: Int,
  newest: Int,
  limits: Limits,
) {
  require 0 <= from < before.size, from + 2 * limits.flash < newest
  require is_same_film(before, after)
  require every at in 0..after.size {
    (if after[at].is_flash { before[at].is_flash })
      and if after[at].gives_way and not before[at].gives_way {
        volleys.is_in_volley(before, at, from, limits, newest - limits.flash)
      }
  }

  require is_searched(earlier, before, newest + 1 - limits.flash, limits)
  require has_no_flash_cut(earlier, before, limits.flash),
    is_spared(earlier, before, newest, limits.flash)
  claim is_spared(earlier, after, newest, limits.flash)

  prove every near in 0..before.size {
    if is_before_interruption(earlier, before, near, newest, limits.flash) {
      not volleys.is_in_volley(before, near, from, limits, newest - limits.flash)
    }
  } by {
    interruption_is_no_volley(earlier, before, near, from, newest, limits)
  }
}

// A volley never rests for long, so one that took in the frame before an interruption would have to
// start near it and end soon after. There's no cut that near.
proof fn interruption_is_no_volley(
  earlier: [Frame],
  frames: [Frame],
  near: Int,
  from: Int,
  newest: Int,
  limits: Limits,
) {
  require 0 <= from < frames.size, from + 2 * limits.flash < newest, 0 <= near < frames.size
  require is_before_interruption(earlier, frames, near, newest, limits.flash)
  require is_searched(earlier, frames, newest + 1 - limits.flash, limits)
  require has_no_flash_cut(earlier, frames, limits.flash),
    is_spared(earlier, frames, newest, limits.flash)
  claim not volleys.is_in_volley(frames, near, from, limits, newest - limits.flash)

  prove not frames[near].is_flash and not frames[near].gives_way
  prove every back in near + 2..near + limits.flash + 2 {
    if (back < frames.size or back > newest)
        and is_interruption(
          earlier + frames,
          earlier.size + near,
          earlier.size + back,
          limits.flash,
        ) {
      not volleys.is_in_volley(frames, near, from, limits, newest - limits.flash)
    }
  } by {
    prove is_interruption(frames, near, back, limits.flash)
    prove is_calm_over(frames, back + limits.flash, back + 2 * limits.flash)
    prove every at in near + 1..=back {
      if back < frames.size {
        not never_returns(frames, at, limits.flash)
          and not never_returns(earlier + frames, earlier.size + at, limits.flash)
      }
    }
  }
}

// A still picture is calm, so nothing excuses a cut at a flash over it.
proof fn cuts_spare_stills(earlier: [Frame], frames: [Frame], newest: Int, limits: Limits) {
  spec film = earlier + frames

  require is_calm_when_still(film)
  require has_no_flash_cut(earlier, frames, limits.flash),
    is_spared(earlier, frames, newest, limits.flash)

  claim every at in 0..frames.size {
    if frames[at].role == :cut { not breaks_a_still(film, earlier.size + at, limits.flash) }
  }

  prove every before in 0..film.size {
    every after in before + 2..min(before + limits.flash + 2, film.size) {
      if is_still_around(film, before, after, limits.flash) {
        is_interruption(film, before, after, limits.flash)
          and is_before_interruption(earlier, frames, before - earlier.size, newest, limits.flash)
      }
    }
  }
}
