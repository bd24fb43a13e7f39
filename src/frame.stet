// A frame that's still being judged, along with its neighbors.

import ./crop { max_black }
import ./limits { Limits }
import ./picture { Picture }
import ./representative { Candidate }
import ./timeline { Role, Verdict }
import ./volleys

pub type Frame {
  pub picture: Picture,
  // How much its picture differs from that of the frame before.
  pub change: F64,
  // It and the frame before have other lettering on a plain ground, which is only a small `change`.
  pub has_other_lettering: Bool = false,
  pub is_flash: Bool = false,
  // It takes turns with another picture next to a cut, and looks more like a flash than that does.
  // A flash that follows it may then make a cut, so only `give_way` can set this.
  pub readonly gives_way: Bool = false,
  // It's in a change of light that looked like a dissolve, and needn't be tried for one again.
  pub is_relit: Bool = false,
  pub role: Role = :shot,
}

pub fn Frame.new(take current: Picture, change: F64, has_other_lettering: Bool = false) -> Frame {
  Frame { picture: current, change, has_other_lettering }
}

// Whether it's too much like the frame before for a cut to come between them.
pub fn Frame.is_like_last(self) -> Bool {
  @change < picture.large_difference and not @has_other_lettering
}

pub fn Frame.is_blank(self) -> Bool { @picture.tone.is_blank() }

pub fn Frame.is_black(self) -> Bool { @is_blank() and @picture.tone.mean <= F64(max_black) }

// A step to the next frame or to the one before.
pub type Step = Int where it == 1 or it == -1

pub fn Frame.candidate(self) -> Candidate {
  Candidate {
    colors: @picture.colors,
    sharpness: @picture.sharpness,
    brightness: @picture.tone.mean,
    is_flash: @is_flash,
  }
}

pub spec fn verdicts_on(frames: [Frame]) -> [Verdict] {
  frames.map(frame => Verdict { role: frame.role, is_flash: frame.is_flash })
}

pub fn Frame.gives_way_to(self, other: Frame) -> Bool {
  @gives_way and @picture.tone.is_likelier_flash(other.picture.tone)
}

// A flash between two shots is a shot too, but it says no more of those scenes than any other does.
pub fn Frame.is_flash_like(self) -> Bool { @is_flash or @gives_way or @is_blank() }

// Whether the change at `at` leads into, through or out of a flash.
pub fn touches_flash(frames: [Frame], at: Int) -> Bool {
  require 0 <= at < frames.size

  frames[at].is_flash or (at > 0 and frames[at - 1].is_flash)
}

// The nearest frame that isn't a flash, from `at` on in the direction of `step`.
pub fn clear_of_flash(frames: [Frame], at: Int, step: Step) -> Int {
  require 0 <= at < frames.size
  claim if step > 0 { at <= result < frames.size } else { 0 <= result <= at }

  var clear = at
  while frames[clear].is_flash and 0 <= clear + step < frames.size {
    decreases if step > 0 { frames.size - clear } else { clear }

    clear += step
  }

  clear
}

// `after` has the same frames as `before`, however they've been judged.
pub spec fn is_same_film(before: [Frame], after: [Frame]) -> Bool {
  after.size == before.size and every at in 0..after.size {
    identical(after[at].picture, before[at].picture)
      and identical(after[at].change, before[at].change)
      and after[at].has_other_lettering == before[at].has_other_lettering
  }
}

// The same, and all that has changed is that some may have become flashes.
pub spec fn only_adds_flashes(before: [Frame], after: [Frame]) -> Bool {
  is_same_film(before, after) and every at in 0..after.size {
    (if before[at].is_flash { after[at].is_flash })
      and after[at].gives_way == before[at].gives_way
      and after[at].role == before[at].role
  }
}

// `after` has the same frames as `before`, and the same ones are flashes or give way.
pub spec fn keeps_marks(before: [Frame], after: [Frame]) -> Bool {
  is_same_film(before, after) and every at in 0..after.size {
    after[at].is_flash == before[at].is_flash and after[at].gives_way == before[at].gives_way
  }
}

// The same, and none has become a cut or left a fade. A cut may have become part of a transition.
pub spec fn only_marks_transitions(before: [Frame], after: [Frame]) -> Bool {
  keeps_marks(before, after) and every at in 0..after.size {
    match after[at].role {
      :shot => before[at].role is :shot | :dissolve
      :cut => before[at].role == :cut
      :dissolve => before[at].role != :fade
      :fade => true
    }
  }
}

// What was decided about the frames of `before` still holds in `after`, which may have more. A
// flash or a cut is taken back only if it follows the frame at `settled`, and that gives way.
pub spec fn keeps_decisions(before: [Frame], after: [Frame], settled: Int) -> Bool {
  before.size <= after.size and every at in 0..before.size {
    (was, now) = (before[at], after[at])
    (if was.gives_way { now.gives_way })
      and (if was.role == :fade { now.role == :fade })
      and if (was.is_flash and not now.is_flash) or (was.role == :cut and now.role == :shot) {
        0 <= settled < at and after[settled].gives_way
      }
  }
}

// Makes some frames part of a fade or a dissolve. A fade wins if they're in both.
pub fn mark_transition(edit frames: [Frame], start: Int, end: Int, role: Role) {
  require 0 <= start, end <= frames.size, role is :fade | :dissolve
  claim only_marks_transitions(old frames, frames)
  claim every at in start..end { frames[at].role == role or frames[at].role == :fade }

  for at in start..end {
    if frames[at].role != :fade { frames[at].role = role }
  }
}

// Makes the frames of a volley give way, apart from its flashes. It starts after `at`, and the
// picture's first turn may be up to `limits.flash` frames before that.
pub fn give_way(edit frames: [Frame], at: Int, end: Int, limits: Limits) {
  require 0 <= at < end <= frames.size
  proved require volleys.is_unlikely_flash_after(frames, at)
  proved require volleys.keeps_changing(frames, at + 1, end, limits.flash)
  proved require volleys.is_next_to_cut(frames, at, end, limits)
  claim is_same_film(old frames, frames)
  claim every near in 0..frames.size {
    frames[near].role == old frames[near].role
      and frames[near].is_flash == old frames[near].is_flash
      and frames[near].gives_way
        == (old frames[near].gives_way
          or (at - limits.flash < near < end and not frames[near].is_flash))
  }

  for near in max(at + 1 - limits.flash, 0)..end {
    if not frames[near].is_flash { frames[near].gives_way = true }
  }
}
