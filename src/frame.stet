// A frame that's still being judged, along with its neighbors.

import ./picture { Picture }
import ./representative { Candidate }
import ./timeline { Role, Verdict }

pub data Frame {
  picture: Picture,
  // How much its picture differs from that of the frame before.
  change: F64,
  is_flash: Bool = false,
  // It takes turns with another picture next to a cut, and looks more like a flash than that does.
  gives_way: Bool = false,
  // It's in a change of light that looked like a dissolve, and needn't be tried for one again.
  is_relit: Bool = false,
  role: Role = :shot,
}

// A step to the next frame or to the one before.
pub type Step = Int where it == 1 or it == -1

pub fn Frame.candidate(self) -> Candidate {
  Candidate { colors: @picture.colors, sharpness: @picture.sharpness, is_flash: @is_flash }
}

pub spec fn verdicts_on(frames: [Frame]) -> [Verdict] {
  frames.map(frame => Verdict { role: frame.role, is_flash: frame.is_flash })
}

pub fn Frame.gives_way_to(self, other: Frame) -> Bool {
  @gives_way and @picture.tone.is_likelier_flash(other.picture.tone)
}

// Whether the change at `at` leads into, through or out of a flash.
pub fn touches_flash(frames: [Frame], at: Int) -> Bool {
  require 0 <= at < frames.size

  frames[at].is_flash or (at > 0 and frames[at - 1].is_flash)
}

// `after` has the same frames as `before`, however they've been judged.
pub spec fn is_same_film(before: [Frame], after: [Frame]) -> Bool {
  after.size == before.size and every at in 0..after.size {
    identical(after[at].picture, before[at].picture)
      and identical(after[at].change, before[at].change)
  }
}

// The same, and none has stopped being a flash or giving way.
pub spec fn is_marked_up(before: [Frame], after: [Frame]) -> Bool {
  is_same_film(before, after) and every at in 0..after.size {
    (after[at].is_flash or not before[at].is_flash)
      and (after[at].gives_way or not before[at].gives_way)
  }
}

// The same, and none has become a cut.
pub spec fn adds_no_cut(before: [Frame], after: [Frame]) -> Bool {
  is_marked_up(before, after) and every at in 0..after.size {
    if after[at].role == :cut { before[at].role == :cut }
  }
}

// `after` has the same frames as `before`, and the same ones are flashes or give way.
pub spec fn keeps_marks(before: [Frame], after: [Frame]) -> Bool {
  is_same_film(before, after) and every at in 0..after.size {
    after[at].is_flash == before[at].is_flash and after[at].gives_way == before[at].gives_way
  }
}

// Makes some frames part of a fade or a dissolve. A fade wins if they're in both.
pub fn mark_transition(edit frames: [Frame], start: Int, end: Int, role: Role) {
  require 0 <= start, end <= frames.size, role != :cut
  claim adds_no_cut(old frames, frames) and keeps_marks(old frames, frames)

  for at in start..end {
    if frames[at].role != :fade { frames[at].role = role }
  }
}
