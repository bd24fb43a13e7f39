// Compares the lists with a slow model, which plays the film a frame at a time past two counters.

import /src/edit_lists { EditLists }
import /src/timeline { Segment }
import ./segments { cut, dissolve, fade, shot }

table Format | rate: F64 | per_second: Int | skipped: Int {
  film       | 24.0      | 24              | 0
  slow_film  | 23.976    | 24              | 0
  pal        | 25.0      | 25              | 0
  thirty     | 30.0      | 30              | 0
  ntsc       | 29.97     | 30              | 0
  ntsc_drop  | 29.97     | 30              | 2
  high_film  | 48.0      | 48              | 0
  fifty      | 50.0      | 50              | 0
  sixty      | 60.0      | 60              | 0
  high_ntsc  | 59.94     | 60              | 0
  high_drop  | 59.94     | 60              | 4
}

data Counter { format: Format, hours: Int, minutes: Int, seconds: Int, frames: Int = 0 }

fn Counter.tick(edit self) {
  @frames += 1
  if @frames == @format.per_second { (@seconds, @frames) = (@seconds + 1, 0) }
  if @seconds == 60 { (@minutes, @seconds) = (@minutes + 1, 0) }
  if @minutes == 60 { (@hours, @minutes) = (@hours + 1, 0) }
  if @minutes % 10 != 0 and @seconds == 0 and @frames < @format.skipped { @tick() }
}

fn Counter.reading(self) -> Text {
  mark = if @format.skipped > 0 { ";" } else { ":" }
  "{@hours.zero_pad(2)}:{@minutes.zero_pad(2)}:{@seconds.zero_pad(2)}{mark}{@frames.zero_pad(2)}"
}

fn heading(format: Format, list: Int) -> Text {
  "TITLE: a.mov {list}\nFCM: {if format.skipped > 0 { "" } else { "NON-" }}DROP FRAME\n"
}

// Each list's text, and whether the run reached midnight.
fn by_model(start: Counter, shots_only: Bool, film: [Segment]) -> (List<Text>, Bool) {
  var lists: List<Text> = [heading(start.format, 1)], number = 0, source = start, record = start
  for segment in film {
    is_kept = segment.kind == :shot or (segment.kind != :cut and not shots_only)
    (source_in, record_in) = (source, record)
    var marker = ""
    for frame in segment.start..segment.end {
      if segment.representative == frame {
        marker = "* LOC: {record.reading()} RED     REPRESENTATIVE\n"
      }

      source.tick()
      if is_kept { record.tick() }
    }

    if not is_kept { continue }
    if source.hours >= 24 or record.hours >= 24 { return (lists, true) }
    if number == 999 {
      lists.push(heading(start.format, lists.size + 1))
      number = 0
    }

    number += 1
    times = [source_in, source, record_in, record].map(counter => counter.reading()).join(" ")
    edit text = lists[lists.size - 1]
    text.add("\n{number.zero_pad(3)}  AX       AA/V  C        {times}\n* FROM CLIP NAME: a.mov\n")
    text.add("* {segment.kind.name.upper_ascii()}\n{marker}")
  }

  (lists, false)
}

fn by_library(start: Counter, shots_only: Bool, film: [Segment]) -> (List<Text>, Bool) {
  var maker = EditLists.new("a.mov", start.format.rate, start.reading(), shots_only)
  var lists: List<Text> = [maker.opening().text.utf8_lossy()]
  for segment in film {
    added = maker.add(segment) catch :past_midnight { return (lists, true) }
    piece = added else continue
    lists.grow_to(piece.list, "")
    lists[piece.list - 1].add(piece.text.utf8_lossy())
  }

  (lists, false)
}

type Step = shot(before: u8, after: u8) | cut | fade(u8) | dissolve(u8)

fn film_of(steps: [Step]) -> List<Segment> {
  var film = List<Segment>()
  for step in steps {
    at = film.last()?.end else 0
    film.push(match step {
      :shot(before, after) => shot(at, at + before + 1 + after, at + before)
      :cut => cut(at)
      :fade(more) => fade(at, at + 1 + more)
      :dissolve(more) => dissolve(at, at + 1 + more)
    })
  }

  film
}

test "any film's lists are the model's" (format: Format, shots_only: Bool, steps: List<Step>) {
  // These are just before an ordinary minute, a tenth one, an hour and midnight.
  (hours, minutes) = each((0, 0), (1, 9), (9, 59), (23, 59))
  start = Counter { format, hours, minutes, seconds: 55 }
  film = film_of(steps)
  expect by_library(start, shots_only, film) == by_model(start, shots_only, film)
}

test "so are those of a film that needs several" {
  steps: List<Step> = [:shot(3, 1), :cut, :shot(0, 0), :dissolve(2), :shot(2, 9), :fade(4)]
  film = film_of(steps.repeat(700))
  start = Counter { format: each(Format.pal, :ntsc_drop), hours: 0, minutes: 58, seconds: 30 }
  shots_only = each(false, true)
  (lists, _) = by_library(start, shots_only, film)
  expect lists.size == if shots_only { 3 } else { 4 }
  expect (lists, false) == by_model(start, shots_only, film)
}
