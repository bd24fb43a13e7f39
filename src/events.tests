import /tests/segments { cut, dissolve, fade, shot }

test "with shots only, a shot and its marker move up to close the gap" {
  var assembly = Assembly.new(:plain_24, 1000, true)
  expect assembly.add(fade(0, 10)) is none
  expect assembly.add(shot(10, 30, 15)) == Event {
    kind: :shot,
    film_in: 1010,
    film_out: 1030,
    timeline_in: 1000,
    timeline_out: 1020,
    marker: 1005,
  }
}

test "a segment has to start where the last one ended" {
  var assembly = Assembly.new(:plain_24, 0, each(false, true))
  expect assembly.add(fade(each(Int.min_value(), -1, 1), 10)) fails :out_of_order
  expect assembly.add(fade(0, 10)) succeeds
  expect assembly.add(each(cut(9), cut(11), fade(0, 10), shot(11, 20, 15))) fails :out_of_order
  expect assembly.add(cut(10)) is none
}

test "a segment that couldn't exist is refused, even if it would have no event" {
  var assembly = Assembly.new(:plain_24, 0, each(false, true))
  segment = each(
    shot(0, 0, 0),
    shot(0, -5, -1),
    shot(0, 5, -1),
    shot(0, 5, 5),
    Segment { kind: :shot, start: 0, end: 5 },
    Segment { kind: :cut, start: 0, end: 1 },
    Segment { ..cut(0), representative: 0 },
    Segment { ..fade(0, 5), representative: 2 },
    Segment { ..dissolve(0, 5), representative: 2 },
    fade(0, 0),
    dissolve(0, Int.min_value()),
  )

  expect assembly.add(segment) fails :impossible
  expect assembly.add(shot(0, 5, each(0, 4))) succeeds
}

test "an event has to end before midnight" {
  counting = each(Counting.all)
  var assembly = Assembly.new(counting, counting.per_day() - 10, false)
  expect assembly.add(fade(0, each(10, 11, Int.max_value()))) fails :past_midnight
  expect assembly.add(shot(0, 9, 4)) succeeds
  expect assembly.add(cut(9)) is none
  expect assembly.add(shot(9, 10, 9)) fails :past_midnight
}

test "a fade that's left out may pass midnight, but no shot can follow it" {
  var assembly = Assembly.new(:plain_24, Counting.plain_24.per_day() - 10, true)
  end = each(9, 10, Int.max_value() - 1)
  expect assembly.add(fade(0, end)) is none
  expect assembly.add(shot(end, end + 1, end)) fails :past_midnight
}
