// Makes the text of CMX 3600 edit lists, which lay a film on a timeline, already divided.

import ./events { Assembly, BadSegment, Event }
import ./timecode { Counting }
import ./timeline { Segment }

// An event's number has three digits.
const events_per_list = 999

// Why no lists can be made.
pub type BadOption = clip_name | rate | malformed_start | no_drop_frame | no_such_start

// Some text to add to the end of one list. Lists are numbered from 1.
pub data Piece { list: Int, text: List<u8> }

// The lists of one film. Their text is the `opening`, and then each piece that `add` returns.
pub type EditLists { clip: List<u8>, assembly: Assembly, event_count: Int = 0 }
  claim @event_count == @assembly.events.size
  claim @event_count <= @assembly.timeline_end

// `clip` is the name of the film's file, and `start` is the timecode of its first frame. A
// semicolon before its frames asks for drop frame.
export fn EditLists.new(clip: [u8], rate: F64, start: [u8], shots_only: Bool) -> EditLists
    fails BadOption {
  claim if succeeds {
    assembly = result.assembly
    timecode.parse(start)
        == (assembly.counting.timecode_of(assembly.start), assembly.counting.is_drop())
      and assembly.shots_only == shots_only
      and assembly.segments.is_empty()
      and assembly.events.is_empty()
  }

  if not is_clip_name(clip) { fail :clip_name }
  countings = timecode.countings_at(rate) else fail :rate
  (time, is_drop) = timecode.parse(start) else fail :malformed_start
  counting = if is_drop { countings.drop else fail :no_drop_frame } else { countings.plain }
  if not counting.has(time) { fail :no_such_start }

  EditLists { clip, assembly: Assembly.new(counting, counting.frame_at(time), shots_only) }
}

// A file's name needn't be UTF-8, so only the parts of it that are can be control characters.
fn is_clip_name(name: [u8]) -> Bool {
  not name.is_empty() and not name.utf8_lossy().char_list().any(c => c == '/' or is_control(c))
}

fn is_control(c: Char) -> Bool { Int(c) is 0..=0x1f | 0x7f..=0x9f }

// The first list's heading, which is all that there is if the film has no events.
export fn EditLists.opening(self) -> Piece { Piece { list: 1, text: @heading(1) } }

// Takes the next segment, and returns its event's text if it has one. That comes with a heading if
// it starts another list.
export fn EditLists.add(edit self, segment: Segment) -> Piece? fails BadSegment {
  spec earlier = old @assembly.events

  claim succeeds == (old @assembly).accepts(segment)
  claim if succeeds { (result is not none) == (old @assembly).gives_event(segment) }
  claim if fails { identical(self, old self) }
  claim @assembly.counting == old @assembly.counting
    and @assembly.start == old @assembly.start
    and @assembly.shots_only == old @assembly.shots_only
  claim if succeeds { @assembly.segments == old @assembly.segments + [segment] }

  // Each event is returned once, and a list has 999 of them before the next begins.
  claim if succeeds {
    match result {
      some(piece) =>
        @assembly.events.size == earlier.size + 1 and piece.list == earlier.size / 999 + 1
      none => @assembly.events == earlier
    }
  }

  event = @assembly.add(segment) else return none
  (list, number) = (@event_count / events_per_list + 1, @event_count % events_per_list + 1)
  @event_count += 1

  var text = if number == 1 and list > 1 { @heading(list) } else { [] }
  text.append(event_text(event, number, @clip, @assembly.counting))
  Piece { list, text }
}

fn EditLists.heading(self, list: Int) -> List<u8> {
  mode = if @assembly.counting.is_drop() { "DROP FRAME" } else { "NON-DROP FRAME" }
  concat(["TITLE: ", @clip, " {list}\nFCM: {mode}\n"])
}

fn event_text(event: Event, number: Int, clip: [u8], counting: Counting) -> List<u8> {
  proved require event.is_playable(counting)

  var text = concat(["\n{number.zero_pad(3)}  AX       AA/V  C       "])
  for frame in [event.film_in, event.film_out, event.timeline_in, event.timeline_out] {
    text.append(concat([" ", counting.label(frame)]))
  }

  text.append(concat(["\n* FROM CLIP NAME: ", clip, "\n* {event.kind.name.upper_ascii()}\n"]))
  if event.marker is some(marker) {
    text.append(concat(["* LOC: ", counting.label(marker), " RED     REPRESENTATIVE\n"]))
  }

  text
}
