// Lays a film's segments on a timeline, as the events of an edit list.

import ./timecode { Counting }
import ./timeline { Kind, Segment, covers, is_sound }

// A piece of the film and its place on the timeline. These numbers are frames from 00:00:00:00, and
// an out is one past the last frame.
pub data Event {
  kind: Kind,
  film_in: Int,
  film_out: Int,
  timeline_in: Int,
  timeline_out: Int,
  // Where a shot's representative is on the timeline.
  marker: Int?,
}

// It has some frames, and as many on the timeline as in the film. Each of its numbers has a
// timecode, and it has a marker exactly if it's a shot.
pub spec fn Event.is_playable(self, counting: Counting) -> Bool {
  0 <= @timeline_in <= @film_in < @film_out < counting.per_day()
    and @timeline_out - @timeline_in == @film_out - @film_in
    and @kind != :cut
    and match @marker {
      some(marker) => @kind == :shot and @timeline_in <= marker < @timeline_out
      none => @kind != :shot
    }
}

// It has a segment's frames, and the one that plays at its marker is the representative. `start` is
// the number of the film's first frame.
pub spec fn Event.shows(self, segment: Segment, start: Int) -> Bool {
  @kind == segment.kind
    and @film_in == start + segment.start
    and @film_out == start + segment.end
    and if @marker is some(marker) {
      segment.representative is some(frame) and @film_in + (marker - @timeline_in) == start + frame
    }
}

// Why a segment was refused.
pub type BadSegment = out_of_order | impossible | past_midnight

pub type Assembly {
  pub readonly counting: Counting,
  // The number of the first frame, both in the film and on the timeline.
  pub readonly start: Int,
  pub readonly shots_only: Bool,
  // Where the next segment has to start, counted from the film's first frame.
  pub readonly covered: Int = 0,
  // Where the next event goes.
  pub readonly timeline_end: Int,
  // The segments that have been accepted, and the events that have been returned.
  pub readonly segments: ProofOnly<List<Segment>> = proof_only([]),
  pub readonly events: ProofOnly<List<Event>> = proof_only([]),
}
  claim 0 <= @start <= @timeline_end <= @start + @covered and @timeline_end < @counting.per_day()
  claim @shots_only or @timeline_end == @start + @covered
  claim covers(@segments, 0, @covered)
  claim every segment in @segments { segment.end <= @covered }
  claim every event in @events {
    event.is_playable(@counting) and event.film_out <= @start + @covered
  }

  // The events are in the film's order, and leave no gap or overlap on the timeline.
  claim every i in 1..@events.size { @events[i - 1].film_out <= @events[i].film_in }
  claim fills(@events, @start, @timeline_end)

  // Each frame is played once, unless it's left out for not being in a shot.
  claim every frame in 0..@covered {
    times_played(@events, @start + frame) == Int(not @shots_only or is_in_shot(@segments, frame))
  }

spec fn fills(events: [Event], from: Int, to: Int) -> Bool {
  if events.is_empty() { return from == to }
  events[0].timeline_in == from
    and events[events.size - 1].timeline_out == to
    and every i in 1..events.size { events[i - 1].timeline_out == events[i].timeline_in }
}

spec fn times_played(events: [Event], frame: Int) -> Int {
  events.count(event => event.film_in <= frame < event.film_out)
}

spec fn is_in_shot(segments: [Segment], frame: Int) -> Bool {
  any segment in segments {
    segment.kind == :shot and segment.start <= frame < segment.end
  }
}

pub fn Assembly.new(counting: Counting, start: Int, shots_only: Bool) -> Assembly {
  require 0 <= start < counting.per_day()
  claim result.counting == counting and result.start == start and result.shots_only == shots_only
  claim result.segments.is_empty() and result.events.is_empty()

  Assembly { counting, start, shots_only, timeline_end: start }
}

pub spec fn Assembly.gives_event(self, segment: Segment) -> Bool {
  segment.kind == :shot or (segment.kind != :cut and not @shots_only)
}

pub spec fn Assembly.accepts(self, segment: Segment) -> Bool {
  segment.start == @covered
    and could_exist(segment)
    and if @gives_event(segment) { @start + segment.end < @counting.per_day() }
}

// Takes the next segment, and returns its event if it has one.
pub fn Assembly.add(edit self, segment: Segment) -> Event? fails BadSegment {
  spec has_event = (old self).gives_event(segment)

  claim succeeds == (old self).accepts(segment)
  claim if fails { identical(self, old self) }
  claim @counting == old @counting and @start == old @start and @shots_only == old @shots_only
  claim if succeeds {
    @segments == old @segments + [segment] and @covered == segment.end
  }

  claim if succeeds {
    match result {
      some(event) => has_event and event.shows(segment, @start) and @events == old @events + [event]
      none => not has_event and @events == old @events
    }
  }

  if segment.start != @covered { fail :out_of_order }
  if not could_exist(segment) { fail :impossible }

  is_left_out = segment.kind == :cut or (@shots_only and segment.kind != :shot)
  event = if is_left_out { none } else { @next_event(segment) }
  if event is some(added) {
    @timeline_end = added.timeline_out
    @events = proof_only(@events + [added])
  }

  @covered = segment.end
  @segments = proof_only(@segments + [segment])
  event
}

fn Assembly.next_event(self, segment: Segment) -> Event fails BadSegment {
  require segment.start == @covered, could_exist(segment)

  // The timeline is never ahead of the film, so it ends in time if the film does.
  if segment.end >= @counting.per_day() - @start { fail :past_midnight }

  shift = @timeline_end - segment.start
  Event {
    kind: segment.kind,
    film_in: @start + segment.start,
    film_out: @start + segment.end,
    timeline_in: @timeline_end,
    timeline_out: segment.end + shift,
    marker: segment.representative.map(frame => frame + shift),
  }
}

// Only a cut is empty, and exactly the shots have a representative, which is one of their frames.
pub fn could_exist(segment: Segment) -> Bool {
  // Whatever the finder returns could.
  claim if is_sound(segment) { result }

  Segment { kind, start, end, representative } = segment
  match kind {
    :shot => representative is some(frame) and start <= frame < end
    :cut => representative is none and start == end
    :fade | :dissolve => representative is none and start < end
  }
}
