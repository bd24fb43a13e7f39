// Turns a verdict on each frame into shots and transitions that cover the film exactly once.

import ./representative { Candidate }

pub type Kind = shot | cut | fade | dissolve

// A shot or a transition. It has the frames from `start` up to but not including `end`, counted
// from 0. A cut has no frames, so both are the first frame of the shot that follows it.
pub data Segment {
  kind: Kind,
  start: Int,
  end: Int,
  // The frame that stands for a shot. A transition has none.
  representative: Int? = none,
}

// What a frame was found to be. A `cut` frame is the first of a new shot.
pub type Role = shot | cut | fade | dissolve

// All that was decided about a frame.
pub data Verdict { role: Role, is_flash: Bool }

pub spec fn Verdict.is_in_shot(self) -> Bool { @role is :shot | :cut }

// The frames from `start` up to `end` were judged to be what a segment of this kind holds. A shot
// has no frame of a transition and no cut inside it, and a transition has no frame of a shot.
pub spec fn is_judged(kind: Kind, start: Int, end: Int, verdicts: [Verdict]) -> Bool {
  0 <= start <= end <= verdicts.size and match kind {
    :shot => every at in start..end {
      verdicts[at].role == :shot or (verdicts[at].role == :cut and at == start)
    }
    :cut => is_cut_between_shots(verdicts, start)
    :dissolve => every at in start..end { verdicts[at].role == :dissolve }
    :fade => (every at in start..end { not verdicts[at].is_in_shot() })
      and any at in start..end { verdicts[at].role == :fade }
  }
}

// Each segment is what its frames were judged to be.
pub spec fn agrees_with(segments: [Segment], verdicts: [Verdict]) -> Bool {
  every segment in segments {
    is_judged(segment.kind, segment.start, segment.end, verdicts)
  }
}

// A representative is a flash only if every frame that's as clear of its shot's ends is one.
pub spec fn avoids_flashes(segments: [Segment], verdicts: [Verdict]) -> Bool {
  every segment in segments { avoids_flash(segment, verdicts) }
}

spec fn avoids_flash(segment: Segment, verdicts: [Verdict]) -> Bool {
  frame = segment.representative else return true
  clear = min((segment.end - segment.start) / 4, 12)
  0 <= segment.start <= frame < segment.end <= verdicts.size
    and if verdicts[frame].is_flash {
      every at in segment.start + clear..segment.end - clear { verdicts[at].is_flash }
    }
}

// Shots and transitions take turns.
pub spec fn take_turns(segments: [Segment]) -> Bool {
  every i in 1..segments.size {
    (segments[i - 1].kind == :shot) != (segments[i].kind == :shot)
  }
}

// No cut that was judged between two shots is left out.
pub spec fn has_every_cut(segments: [Segment], verdicts: [Verdict]) -> Bool {
  every at in 0..verdicts.size {
    if is_cut_between_shots(verdicts, at) {
      any segment in segments { segment.kind == :cut and segment.start == at }
    }
  }
}

spec fn is_cut_between_shots(verdicts: [Verdict], at: Int) -> Bool {
  0 < at < verdicts.size and verdicts[at].role == :cut and verdicts[at - 1].is_in_shot()
}

// The segments follow one another with no gap or overlap, from frame `from` up to frame `to`.
pub spec fn covers(segments: [Segment], from: Int, to: Int) -> Bool {
  if segments.is_empty() { return from == to }
  segments[0].start == from
    and segments[segments.size - 1].end == to
    and every i in 1..segments.size { segments[i - 1].end == segments[i].start }
}

// Only a cut is empty, and exactly the shots have a representative, which is one of their frames.
// It isn't in the first or last quarter of its shot, unless it's 12 frames or more from that end.
pub spec fn is_sound(segment: Segment) -> Bool {
  (if segment.kind == :cut { segment.start == segment.end } else { segment.start < segment.end })
    and match segment.representative {
      some(frame) => {
        clear = min((segment.end - segment.start) / 4, 12)
        segment.kind == :shot and segment.start + clear <= frame < segment.end - clear
      }
      none => segment.kind != :shot
    }
}

pub type Timeline {
  // The frames before this one are in segments that have been returned.
  pub readonly reported: Int = 0,
  // How many frames have been added.
  pub readonly size: Int = 0,
  // The kind of the segment that the frames from `reported` on belong to.
  open: Kind = :shot,
  // Those frames, if it's a shot.
  candidates: List<Candidate> = [],
  // The verdict on each frame that has been added, and the segments that have been returned.
  pub readonly verdicts: ProofOnly<List<Verdict>> = proof_only([]),
  pub readonly returned: ProofOnly<List<Segment>> = proof_only([]),
}
  claim 0 <= @reported <= @size and @open != :cut
  claim @candidates.size == if @open == :shot { @size - @reported } else { 0 }
  claim @verdicts.size == @size and covers(@returned, 0, @reported)
  claim every at, candidate in @candidates {
    candidate.is_flash == @verdicts[@reported + at].is_flash
  }
  claim agrees_with(@returned, @verdicts) and avoids_flashes(@returned, @verdicts)
  claim take_turns(@returned) and has_every_cut(@returned, @verdicts)
  claim if @returned.last() is some(last) {
    @reported < @size and (last.kind == :shot) != (@open == :shot)
  }
  claim @reported == @size or is_judged(@open, @reported, @size, @verdicts)

pub fn Timeline.new() -> Timeline {
  claim result.reported == 0 and result.size == 0 and result.returned.is_empty()

  Timeline {}
}

// Adds the next frame, and returns the segments that it brings to an end.
pub fn Timeline.add(edit self, role: Role, candidate: Candidate) -> List<Segment> {
  claim @size == old @size + 1
  claim @verdicts == old @verdicts + [Verdict { role, is_flash: candidate.is_flash }]
  claim @returned == old @returned + result
  claim covers(result, old @reported, @reported)
  claim every segment in result { is_sound(segment) }
  claim every segment in result {
    if segment.kind == :cut { role == :cut and segment.start == old @size }
  }

  kind = kind_of(role)
  was_in_shot = @open == :shot
  var ended = List<Segment>()
  if @reported == @size {
    @open = kind
  } else if was_in_shot != (kind == :shot) or (was_in_shot and role == :cut) {
    ended.push(@open_segment())
    if was_in_shot and role == :cut { ended.push(Segment { kind: :cut, start: @size, end: @size }) }
    (@reported, @open) = (@size, kind)
    @candidates.clear()
  } else if kind == :fade {
    // Transitions that touch become one, which is a fade if any part of it is.
    @open = :fade
  }

  if kind == :shot { @candidates.push(candidate) }
  @verdicts = proof_only(@verdicts + [Verdict { role, is_flash: candidate.is_flash }])
  @returned = proof_only(@returned + ended)
  @size += 1
  ended
}

// Returns the last segment, or none if the film had no frames.
pub fn Timeline.finish(self) -> Segment? {
  spec all = if result is some(last) { @returned + [last] } else { @returned }

  claim match result {
    some(last) => last.start == @reported and last.end == @size and is_sound(last)
    none => @reported == @size
  }

  claim agrees_with(all, @verdicts) and avoids_flashes(all, @verdicts)
  claim take_turns(all) and has_every_cut(all, @verdicts)

  if @reported == @size { none } else { @open_segment() }
}

fn Timeline.open_segment(self) -> Segment {
  require @reported < @size
  claim avoids_flash(result, @verdicts)

  segment = Segment { kind: @open, start: @reported, end: @size }
  if @open != :shot { return segment }
  Segment { ..segment, representative: @reported + representative.choose(@candidates) }
}

table kind_of(role: Role) -> Kind {
  :shot or :cut => :shot
  :fade         => :fade
  :dissolve     => :dissolve
}
