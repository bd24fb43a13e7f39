// The latest frames, which are held until enough is known of what follows them.

part window_lemmas

import ./cards
import ./crowds
import ./cuts
import ./dissolves
import ./fades
import ./flashes { has_no_flash_cut, has_only_brief_flashes, is_searched, never_returns }
import ./frame { Frame, is_same_film, keeps_decisions }
import ./limits { Limits }
import ./picture { Picture }
import ./stillness {
  breaks_a_still, is_still_around, is_before_interruption, is_calm_over, is_calm_when_still,
  is_interruption, is_spared,
}
import ./volleys

// Each stage looks at a frame once this many have arrived after it. A flash is marked backward as
// well as forward, so cuts wait until every mark within their reach is final.
fn flash_lag(limits: Limits) -> Int { limits.flash }
fn cut_lag(limits: Limits) -> Int { flash_lag(limits) + limits.flash + cuts.reach(limits) }
fn gradual_lag(limits: Limits) -> Int { cut_lag(limits) + limits.transition + 2 }

// A frame is kept for as long as the judging of a later one may look back at it.
pub fn delay(limits: Limits) -> Int {
  gradual_lag(limits) + max(max(limits.transition + 2, limits.flash + 1), cuts.reach(limits))
}

pub type Window {
  pub readonly limits: Limits,
  pub readonly frames: List<Frame> = [],
  // The frames that have left the window.
  pub readonly released: ProofOnly<List<Frame>> = proof_only([]),
}
  claim @frames.size <= delay(@limits)
  claim @released.is_empty() or @frames.size == delay(@limits)
  claim is_searched(@released, @frames, @frames.size - @limits.flash, @limits)
  claim every at in 0..@frames.size {
    if @frames[at].role == :cut { at + @limits.flash < @frames.size }
  }
  claim has_no_flash_cut(@released, @frames, @limits.flash)
  claim is_calm_when_still(@released + @frames)
  claim is_spared(@released, @frames, @frames.size - 1, @limits.flash)

// Every frame so far.
pub spec fn Window.film(self) -> [Frame] { @released + @frames }

pub fn Window.new(limits: Limits) -> Window {
  claim result.frames.is_empty() and result.released.is_empty() and result.limits == limits

  Window { limits }
}

// Takes the next picture, and returns the oldest frame once nothing more can change it.
pub fn Window.push(edit self, take current: Picture) -> Frame? {
  claim @limits == old @limits
  claim @frames.size + Int(result is not none) == old @frames.size + 1
  claim @released.size == old @released.size + Int(result is not none)
  claim if result is some(oldest) and oldest.role == :cut {
    never_returns(@film(), old @released.size, @limits.flash)
      and not breaks_a_still(@film(), old @released.size, @limits.flash)
  }

  claim identical(
    @released,
    if result is some(oldest) { old @released + [oldest] } else { old @released },
  )
  claim is_same_film((old self).film(), @film()[..@film().size - 1])
  claim identical(@film()[@film().size - 1].picture, old current)

  // Marks stay, unless the volley that's settled in this call takes them back.
  claim keeps_decisions((old self).film(), @film(), @film().size - 1 - gradual_lag(@limits))

  (change, has_other_lettering) = if @frames.last() is some(last) {
    (picture.difference(last.picture, current), cards.have_other_lettering(last.picture, current))
  } else {
    (0.0, false)
  }

  @frames.push(Frame.new(current, change, has_other_lettering))
  proof arrival_does_no_harm(@released, old @frames, @frames, @limits)
  judge(edit @frames, @frames.size - 1, @limits, @released)
  if @frames.size <= delay(@limits) { return none }

  proof cuts_spare_stills(@released, @frames, @frames.size - 1, @limits)
  proof release_does_no_harm(@released, @frames, @limits)
  oldest = @frames.remove(0)
  @released = proof_only(@released + [oldest])
  oldest
}

// Judges the frames that were waiting for more to arrive, and returns all that are left.
pub fn Window.finish(take self) -> List<Frame> {
  claim is_same_film(old @frames, result)
  claim has_no_flash_cut(old @released, result, old @limits.flash)
  claim has_only_brief_flashes(old @released + result, old @limits.flash, old @limits.repeats)
  claim every at in 0..result.size {
    if result[at].role == :cut {
      not breaks_a_still(old @released + result, old @released.size + at, old @limits.flash)
    }
  }

  // Marks stay, but for the flashes of a volley that hadn't been settled yet.
  claim every at, was in old @frames {
    (if was.gives_way { result[at].gives_way })
      and (if was.role == :fade { result[at].role == :fade })
      and if was.is_flash and not result[at].is_flash {
        any settled in max(old @frames.size - gradual_lag(old @limits), 0)..at {
          result[settled].gives_way
        }
      }
  }

  Window { limits, frames, released } = take self
  var rest = frames
  for newest in rest.size..rest.size + delay(limits) {
    invariant is_same_film(old @frames, rest)

    // The search for flashes stays ahead of the search for cuts, as it does in `push`.
    invariant is_searched(released, rest, newest - limits.flash, limits)

    judge(edit rest, newest, limits, released)
  }

  proof cuts_spare_stills(released, rest, rest.size + delay(limits) - 1, limits)
  rest
}

// Does the work that falls due when a frame arrives at position `newest`. After the film's end,
// that's a position with no frame.
fn judge(edit frames: [Frame], newest: Size, limits: Limits, released: ProofOnly<List<Frame>>) {
  proved require frames.size <= newest + 1
  proved require released.is_empty() or newest >= delay(limits)
  proved require is_searched(released, frames, newest - limits.flash, limits)
  proved require has_no_flash_cut(released, frames, limits.flash)
  proved require is_spared(released, frames, newest, limits.flash)
  claim is_spared(released, frames, newest, limits.flash)
  claim is_same_film(old frames, frames)
  claim keeps_decisions(old frames, frames, newest - gradual_lag(limits))
  claim is_searched(released, frames, newest + 1 - limits.flash, limits)
  claim has_no_flash_cut(released, frames, limits.flash)
  claim every at in 0..frames.size {
    if frames[at].role == :cut {
      old frames[at].role == :cut or at <= newest - cut_lag(limits)
    }
  }

  flash_at = newest - flash_lag(limits)
  if 0 <= flash_at < frames.size {
    flashes.mark(edit frames, flash_at, limits, released)
    proof flashes_do_no_harm(released, old frames, frames, flash_at, newest, limits)
  }

  spec uncut = frames
  cut_at = newest - cut_lag(limits)
  if 0 <= cut_at < frames.size { mark_cut(edit frames, cut_at, limits) }
  proof roles_do_no_harm(released, uncut, frames, newest, limits)

  gradual_at = newest - gradual_lag(limits)
  if 0 <= gradual_at < frames.size {
    settle_volley(edit frames, gradual_at, newest, limits, released)

    spec settled = frames
    fades.mark(edit frames, gradual_at, limits)
    dissolves.mark(edit frames, gradual_at, limits)
    proof roles_do_no_harm(released, settled, frames, newest, limits)
  }
}

// If the wrong picture was taken for the flash after `from`, puts that right, and brings the
// searches for flashes and cuts back up to where they were.
fn settle_volley(
  edit frames: [Frame],
  from: Int,
  newest: Size,
  limits: Limits,
  released: ProofOnly<List<Frame>>,
) {
  spec flash_end = newest + 1 - limits.flash

  require 0 <= from < frames.size, from + gradual_lag(limits) == newest
  proved require frames.size <= newest + 1
  proved require released.is_empty() or from > limits.flash
  proved require is_searched(released, frames, flash_end, limits)
  proved require has_no_flash_cut(released, frames, limits.flash)
  proved require is_spared(released, frames, newest, limits.flash)
  claim is_spared(released, frames, newest, limits.flash)
  claim is_same_film(old frames, frames)
  claim keeps_decisions(old frames, frames, from)
  claim is_searched(released, frames, flash_end, limits)
  claim has_no_flash_cut(released, frames, limits.flash)
  claim every at in 0..frames.size {
    frames[at].role == old frames[at].role
      or frames[at].role == :shot
      or (frames[at].role == :cut and at <= newest - cut_lag(limits))
  }

  flash_at = newest - flash_lag(limits)
  if not volleys.settle(edit frames, from, limits, flash_at) { return }

  proof forgetting_does_no_harm(released, old frames, frames, from, flash_end, limits)
  proof giving_way_does_no_harm(released, old frames, frames, from, newest, limits)

  for next in from + 1..min(flash_at + 1, frames.size) {
    invariant is_searched(released, frames, next, limits)
    invariant has_no_flash_cut(released, frames, limits.flash)
    invariant is_spared(released, frames, newest, limits.flash)

    spec unmarked = frames
    flashes.mark(edit frames, next, limits, released)
    proof flashes_do_no_harm(released, unmarked, frames, next, newest, limits)
  }

  for next in from + 1..min(newest - cut_lag(limits) + 1, frames.size) {
    // Every flash is known again before any cut is made.
    invariant is_searched(released, frames, flash_end, limits)
    invariant has_no_flash_cut(released, frames, limits.flash)
    invariant is_spared(released, frames, newest, limits.flash)

    spec uncut = frames
    mark_cut(edit frames, next, limits)
    proof roles_do_no_harm(released, uncut, frames, newest, limits)
  }
}

fn mark_cut(edit frames: [Frame], at: Int, limits: Limits) {
  require 0 <= at < frames.size
  claim frame.keeps_marks(old frames, frames)
  claim every other in 0..frames.size {
    other == at or frames[other].role == old frames[other].role
  }

  claim if frames[at].role != old frames[at].role {
    old frames[at].role == :shot
      and frames[at].role == :cut
      and not frames[at].is_like_last()
      and not frame.touches_flash(frames, at)
  }

  if frames[at].role != :shot { return }
  if cuts.is_cut(frames, at, limits) or cards.is_cut(frames, at, limits) { frames[at].role = :cut }
}
