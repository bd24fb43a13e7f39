// Turns a verdict on each frame into shots and transitions that cover the film exactly once.

import ./representative { Candidate }

pub type Kind = shot | cut | fade | dissolve

// A shot or a transition. It has the frames from `start` up to but not including `end`, counted
// from 0. A cut has no frames, so both are the first frame of the shot that follows it.
pub data Segment {
  kind: Kind,
  start: Int,
  end: Int,
  // The frame that stands for a shot. A transition has none.
  representative: Int? = none,
}

// How many frames a fade or a dissolve takes from the shot on each side of it. It's an Int, so that
// a C++ caller's -1 or 260 is refused, and doesn't wrap.
pub type Margin = Int where 0 <= it <= max_margin

export const max_margin = 48

// What a frame was found to be. A `cut` frame is the first of a new shot.
pub type Role = shot | cut | fade | dissolve

// All that was decided about a frame.
pub data Verdict { role: Role, is_flash: Bool }

pub spec fn Verdict.is_in_shot(self) -> Bool { @role is :shot | :cut }

// The frames from `start` up to `end` were judged to be what a segment of this kind holds. A shot
// has no frame of a transition and no cut inside it, and a transition has no frame of a shot but
// for its margins.
pub spec fn is_judged(kind: Kind, start: Int, end: Int, verdicts: [Verdict], margin: Int) -> Bool {
  0 <= start <= end <= verdicts.size and match kind {
    :shot => every at in start..end {
      verdicts[at].role == :shot or (verdicts[at].role == :cut and at == start)
    }
    :cut => is_cut_between_shots(verdicts, start)
    :dissolve => has_only_margins(start, end, verdicts, margin)
      and (every at in start..end { verdicts[at].role != :fade })
      and any at in start..end { verdicts[at].role == :dissolve }
    :fade => has_only_margins(start, end, verdicts, margin)
      and any at in start..end { verdicts[at].role == :fade }
  }
}

// Any frames of a shot are at the transition's two ends, and there are at most `margin` at each.
// They never reach the film's start or end, so no shot is lost there or between two transitions.
spec fn has_only_margins(start: Int, end: Int, verdicts: [Verdict], margin: Int) -> Bool {
  0 <= start and end <= verdicts.size and every at in start..end {
    if verdicts[at].is_in_shot() {
      (0 < start and at < start + margin and are_in_shots(verdicts, start, at))
        or (end < verdicts.size and at >= end - margin and are_in_shots(verdicts, at, end))
    }
  }
}

spec fn are_in_shots(verdicts: [Verdict], start: Int, end: Int) -> Bool {
  0 <= start and end <= verdicts.size and every at in start..end { verdicts[at].is_in_shot() }
}

// Each segment is what its frames were judged to be.
pub spec fn agrees_with(segments: [Segment], verdicts: [Verdict], margin: Int) -> Bool {
  every segment in segments {
    is_judged(segment.kind, segment.start, segment.end, verdicts, margin)
  }
}

// A fade or a dissolve has its whole margin on each side, unless the shot there is down to one
// frame.
pub spec fn have_full_margins(segments: [Segment], verdicts: [Verdict], margin: Int) -> Bool {
  every i in 1..segments.size {
    (before, after) = (segments[i - 1], segments[i])
    (if before.kind is :fade | :dissolve and after.end - after.start > 1 {
      are_in_shots(verdicts, before.end - margin, before.end)
    })
      and if after.kind is :fade | :dissolve and before.end - before.start > 1 {
        are_in_shots(verdicts, after.start, after.start + margin)
      }
  }
}

// A representative is a flash only if every frame that's as clear of its shot's ends is one.
pub spec fn avoids_flashes(segments: [Segment], verdicts: [Verdict]) -> Bool {
  every segment in segments { avoids_flash(segment, verdicts) }
}

spec fn avoids_flash(segment: Segment, verdicts: [Verdict]) -> Bool {
  frame = segment.representative else return true
  clear = min((segment.end - segment.start) / 4, 12)
  0 <= segment.start <= frame < segment.end <= verdicts.size
    and if verdicts[frame].is_flash {
      every at in segment.start + clear..segment.end - clear { verdicts[at].is_flash }
    }
}

// Shots and transitions take turns.
pub spec fn take_turns(segments: [Segment]) -> Bool {
  every i in 1..segments.size {
    (segments[i - 1].kind == :shot) != (segments[i].kind == :shot)
  }
}

// No cut that was judged between two shots is left out.
pub spec fn has_every_cut(segments: [Segment], verdicts: [Verdict]) -> Bool {
  every at in 0..verdicts.size {
    if is_cut_between_shots(verdicts, at) {
      any segment in segments { segment.kind == :cut and segment.start == at }
    }
  }
}

spec fn is_cut_between_shots(verdicts: [Verdict], at: Int) -> Bool {
  0 < at < verdicts.size and verdicts[at].role == :cut and verdicts[at - 1].is_in_shot()
}

// The segments follow one another with no gap or overlap, from frame `from` up to frame `to`.
pub spec fn covers(segments: [Segment], from: Int, to: Int) -> Bool {
  if segments.is_empty() { return from == to }
  segments[0].start == from
    and segments[segments.size - 1].end == to
    and every i in 1..segments.size { segments[i - 1].end == segments[i].start }
}

// Only a cut is empty, and exactly the shots have a representative, which is one of their frames.
// It isn't in the first or last quarter of its shot, unless it's 12 frames or more from that end.
pub spec fn is_sound(segment: Segment) -> Bool {
  (if segment.kind == :cut { segment.start == segment.end } else { segment.start < segment.end })
    and match segment.representative {
      some(frame) => {
        clear = min((segment.end - segment.start) / 4, 12)
        segment.kind == :shot and segment.start + clear <= frame < segment.end - clear
      }
      none => segment.kind != :shot
    }
}

pub type Timeline {
  pub readonly margin: Margin,
  // The frames before this one are in segments that have been returned.
  pub readonly reported: Int = 0,
  // How many frames have been added.
  pub readonly size: Int = 0,
  // The kind of the segment that starts at `reported`.
  open: Kind = :shot,
  // The latest frames, if they're of a shot. They may follow a transition that's still open, since
  // its margin depends on how long that shot turns out to be.
  candidates: List<Candidate> = [],
  // The verdict on each frame that has been added, and the segments that have been returned.
  pub readonly verdicts: ProofOnly<List<Verdict>> = proof_only([]),
  pub readonly returned: ProofOnly<List<Segment>> = proof_only([]),
}
  claim 0 <= @reported <= @size and @open != :cut
  claim if @open == :shot {
    @candidates.size == @size - @reported
  } else {
    @candidates.size < @size - @reported and @candidates.size <= 2 * @margin
  }
  claim @verdicts.size == @size and covers(@returned, 0, @reported)
  claim every at, candidate in @candidates {
    candidate.is_flash == @verdicts[@size - @candidates.size + at].is_flash
  }
  claim agrees_with(@returned, @verdicts, @margin) and avoids_flashes(@returned, @verdicts)
  claim take_turns(@returned) and has_every_cut(@returned, @verdicts)
  claim if @returned.last() is some(last) {
    @reported < @size and (last.kind == :shot) != (@open == :shot)
  }
  claim @candidates.is_empty()
    or is_judged(:shot, @size - @candidates.size, @size, @verdicts, @margin)

  // A transition that's open has only the margin at its start so far.
  claim if @open != :shot {
    end = @size - @candidates.size
    is_judged(@open, @reported, end, @verdicts, @margin) and not @verdicts[end - 1].is_in_shot()
  }

  claim have_full_margins(@returned, @verdicts, @margin)
  claim if @returned.last() is some(last) {
    match last.kind {
      :shot => last.end - last.start == 1 or are_in_shots(@verdicts, @reported, @reported + @margin)
      :cut => true
      :fade | :dissolve => are_in_shots(@verdicts, @reported - @margin, @reported)
    }
  }

pub fn Timeline.new(margin: Margin) -> Timeline {
  claim result.reported == 0 and result.size == 0 and result.returned.is_empty()
  claim result.margin == margin

  Timeline { margin }
}

// Adds the next frame, and returns the segments that it makes certain.
pub fn Timeline.add(edit self, role: Role, candidate: Candidate) -> List<Segment> {
  claim @size == old @size + 1 and @margin == old @margin
  claim @verdicts == old @verdicts + [Verdict { role, is_flash: candidate.is_flash }]
  claim @returned == old @returned + result
  claim covers(result, old @reported, @reported)
  claim every segment in result { is_sound(segment) }
  claim every segment in result {
    if segment.kind == :cut { role == :cut and segment.start == old @size }
  }

  kind = kind_of(role)
  var ended = List<Segment>()
  if role != :shot and not @candidates.is_empty() {
    ended = @to_end_of_shot(has_transition_next: kind != :shot)
    if role == :cut { ended.push(Segment { kind: :cut, start: @size, end: @size }) }
    (@reported, @open) = (ended[ended.size - 1].end, kind)
    @candidates.clear()
  } else if kind == :shot and @open != :shot and @candidates.size == 2 * @margin {
    // With this frame, the shot is long enough to give both of its margins in full.
    ended.push(@open_transition(@margin))
    (@reported, @open) = (ended[0].end, :shot)
    @candidates.remove_range(0, @margin)
  } else if @size == 0 or kind == :fade {
    // Transitions that touch become one, which is a fade if any part of it is.
    @open = kind
  }

  if kind == :shot { @candidates.push(candidate) }
  @verdicts = proof_only(@verdicts + [Verdict { role, is_flash: candidate.is_flash }])
  @returned = proof_only(@returned + ended)
  @size += 1
  ended
}

// Returns the segments that are left at the film's end.
pub fn Timeline.finish(self) -> List<Segment> {
  spec all = @returned + result

  claim covers(result, @reported, @size)
  claim every segment in result { is_sound(segment) and segment.kind != :cut }
  claim agrees_with(all, @verdicts, @margin) and avoids_flashes(all, @verdicts)
  claim take_turns(all) and has_every_cut(all, @verdicts)
  claim have_full_margins(all, @verdicts, @margin)

  if not @candidates.is_empty() { return @to_end_of_shot(has_transition_next: false) }
  if @open == :shot { [] } else { [@open_transition(0)] }
}

// The latest shot without its margins, after the transition before it if that's still open. A shot
// that's too short for them keeps the one frame that's farthest from its transitions.
fn Timeline.to_end_of_shot(self, has_transition_next: Bool) -> List<Segment> {
  require not @candidates.is_empty()
  claim avoids_flashes(result, @verdicts)

  length = @candidates.size
  var segments = List<Segment>(), head = 0
  if @open != :shot {
    head = min(@margin, if has_transition_next { length / 2 } else { length - 1 })
    segments.push(@open_transition(head))
  }

  tail = if has_transition_next { min(@margin, length - head - 1) } else { 0 }
  start = @size - length + head
  chosen = start + representative.choose(@candidates[head..length - tail])
  segments.push(Segment { kind: :shot, start, end: @size - tail, representative: chosen })
  segments
}

// The open transition, with this many frames taken from the shot after it.
fn Timeline.open_transition(self, taken: Int) -> Segment {
  require @open != :shot, 0 <= taken <= @candidates.size

  Segment { kind: @open, start: @reported, end: @size - @candidates.size + taken }
}

table kind_of(role: Role) -> Kind {
  :shot or :cut => :shot
  :fade         => :fade
  :dissolve     => :dissolve
}
