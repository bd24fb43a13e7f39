// A picture that's at rest on both sides of a flash is never taken for a flash itself, and never
// gives way. So nothing excuses a cut there. All of this is for claims.

import ./colors
import ./frame { Frame }

// The change at `at` is at the start, in the middle or at the end of a flash over a still picture.
// That's there for twice `longest_flash` frames more on each side, or as far as the film goes.
pub spec fn breaks_a_still(film: [Frame], at: Int, longest_flash: Int) -> Bool {
  opaque

  any before in 0..min(at, film.size) {
    any after in max(at, before + 2)..min(before + longest_flash + 2, film.size) {
      is_still_around(film, before, after, longest_flash)
    }
  }
}

pub spec fn is_still_around(film: [Frame], before: Int, after: Int, longest_flash: Int) -> Bool {
  require 0 <= before < film.size

  every at in 0..film.size {
    if before - 2 * longest_flash <= at <= before or after <= at <= after + 2 * longest_flash {
      film[at].picture.is_same(film[before].picture)
    }
  }
}

// Neither the shapes nor the colors change much at `at`.
pub spec fn is_calm(frames: [Frame], at: Int) -> Bool {
  require 0 <= at < frames.size

  frames[at].change < 0.25
    and not frames[at].has_other_lettering
    and (at == 0
      or colors.distance(frames[at - 1].picture.colors, frames[at].picture.colors) < 0.25)
}

// There's no abrupt change from the frame at `first` through the one at `last`, as far as the
// frames go.
pub spec fn is_calm_over(frames: [Frame], first: Int, last: Int) -> Bool {
  every at in max(first + 1, 0)..min(last + 1, frames.size) { is_calm(frames, at) }
}

// The film starts calmly, and is calm wherever a picture is shown again.
pub spec fn is_calm_when_still(film: [Frame]) -> Bool {
  opaque

  every at in 0..film.size {
    if at == 0 or film[at - 1].picture.is_same(film[at].picture) { is_calm(film, at) }
  }
}

// The picture at `before` is back at `after`, or may yet be, and all is calm for twice
// `longest_flash` frames on each side.
pub spec fn is_interruption(frames: [Frame], before: Int, after: Int, longest_flash: Int) -> Bool {
  0 <= before < frames.size
    and 1 <= after - before - 1 <= longest_flash
    and is_calm_over(frames, before - 2 * longest_flash, before)
    and is_calm_over(frames, after, after + 2 * longest_flash)
    and (after >= frames.size or frames[before].picture.is_same(frames[after].picture))
}

// An interruption follows position `at` of `frames`, or still could, if frames arrive after
// position `newest`. A position below 0 is among the `earlier` frames.
pub spec fn is_before_interruption(
  earlier: [Frame],
  frames: [Frame],
  at: Int,
  newest: Int,
  longest_flash: Int,
) -> Bool {
  any back in at + 2..at + longest_flash + 2 {
    (back < frames.size or back > newest)
      and is_interruption(earlier + frames, earlier.size + at, earlier.size + back, longest_flash)
  }
}

// No frame before an interruption is marked as a flash or gives way.
pub spec fn is_spared(earlier: [Frame], frames: [Frame], newest: Int, longest_flash: Int) -> Bool {
  opaque

  every at, frame in earlier + frames {
    if is_before_interruption(earlier, frames, at - earlier.size, newest, longest_flash) {
      not frame.is_flash and not frame.gives_way
    }
  }
}
