// Names each frame of a day by its hours, minutes, seconds and frames.

// A way of counting frames. With drop frame, the first few frame numbers of each minute but every
// tenth are skipped, so that the timecodes keep up with a clock.
pub table Counting | per_second: Int | skipped: Int {
  plain_24         | 24              | 0
  plain_25         | 25              | 0
  plain_30         | 30              | 0
  plain_48         | 48              | 0
  plain_50         | 50              | 0
  plain_60         | 60              | 0
  drop_30          | 30              | 2
  drop_60          | 60              | 4
}

// How a film's frames are counted without drop frame, and with it if that's allowed.
pub data Countings { plain: Counting, drop: Counting? = none }

// Returns none for a rate that has no timecodes.
pub fn countings_at(rate: F64) -> Countings? {
  if rate == 24.0 or rate == 24_000.0 / 1001.0 or rate == 23.976 {
    Countings { plain: :plain_24 }
  } else if rate == 25.0 {
    Countings { plain: :plain_25 }
  } else if rate == 30_000.0 / 1001.0 or rate == 29.97 {
    Countings { plain: :plain_30, drop: :drop_30 }
  } else if rate == 30.0 {
    Countings { plain: :plain_30 }
  } else if rate == 48.0 {
    Countings { plain: :plain_48 }
  } else if rate == 50.0 {
    Countings { plain: :plain_50 }
  } else if rate == 60_000.0 / 1001.0 or rate == 59.94 {
    Countings { plain: :plain_60, drop: :drop_60 }
  } else if rate == 60.0 {
    Countings { plain: :plain_60 }
  } else {
    none
  }
}

type Field = Int where 0 <= it <= 99

// Four fields as they're written, which needn't name a frame.
pub data Timecode { hours: Field, minutes: Field, seconds: Field, frames: Field }

pub fn Counting.is_drop(self) -> Bool { @skipped > 0 }

fn Counting.per_ten_minutes(self) -> Int { 600 * @per_second - 9 * @skipped }

// The frame with this number would be 24:00:00:00.
pub fn Counting.per_day(self) -> Int { 24 * 6 * @per_ten_minutes() }

// Whether a timecode names a frame.
pub fn Counting.has(self, time: Timecode) -> Bool {
  time.hours < 24
    and time.minutes < 60
    and time.seconds < 60
    and time.frames < @per_second
    and not (time.minutes % 10 != 0 and time.seconds == 0 and time.frames < @skipped)
}

// The frame that a timecode names, counted from 0 at 00:00:00:00.
pub fn Counting.frame_at(self, time: Timecode) -> Int {
  require @has(time)
  claim 0 <= result < @per_day()

  minutes = 60 * time.hours + time.minutes
  (60 * minutes + time.seconds) * @per_second + time.frames - (minutes - minutes / 10) * @skipped
}

pub fn Counting.timecode_of(self, frame: Int) -> Timecode {
  require 0 <= frame < @per_day()
  claim @has(result) and @frame_at(result) == frame

  (tens, in_ten) = (frame / @per_ten_minutes(), frame % @per_ten_minutes())

  // The first minute of the ten is longer than the others, by the numbers that they skip.
  short_minute = 60 * @per_second - @skipped
  minute = max(in_ten - @skipped, 0) / short_minute
  in_minute = in_ten - minute * short_minute
  Timecode {
    hours: tens / 6,
    minutes: tens % 6 * 10 + minute,
    seconds: in_minute / @per_second,
    frames: in_minute % @per_second,
  }
}

// The timecode of a frame, as it's written.
pub fn Counting.label(self, frame: Int) -> List<u8> {
  require 0 <= frame < @per_day()
  claim parse(result) == (@timecode_of(frame), @is_drop())

  Timecode { hours, minutes, seconds, frames } = @timecode_of(frame)
  separator: u8 = if @is_drop() { ';' } else { ':' }
  [
    digit(hours / 10),
    digit(hours % 10),
    ':',
    digit(minutes / 10),
    digit(minutes % 10),
    ':',
    digit(seconds / 10),
    digit(seconds % 10),
    separator,
    digit(frames / 10),
    digit(frames % 10),
  ]
}

fn digit(value: Int) -> u8 {
  require 0 <= value <= 9

  '0' + u8(value)
}

// Reads four fields of two digits, and whether they're marked as drop frame.
pub fn parse(text: [u8]) -> (Timecode, Bool)? {
  [h1, h2, ':', m1, m2, ':', s1, s2, separator, f1, f2] = text else return none
  if separator is not ':' | ';' { return none }

  time = Timecode {
    hours: try parse_field(h1, h2),
    minutes: try parse_field(m1, m2),
    seconds: try parse_field(s1, s2),
    frames: try parse_field(f1, f2),
  }

  (time, separator == ';')
}

fn parse_field(tens: u8, ones: u8) -> Field? {
  if not (tens.is_digit() and ones.is_digit()) { return none }
  10 * Int(tens - '0') + Int(ones - '0')
}

// No two timecodes name the same frame.
pub proof fn names_one_frame(counting: Counting, time: Timecode) {
  require counting.has(time)
  claim counting.timecode_of(counting.frame_at(time)) == time
}

// Timecodes start at zero, and go up as a counter's wheels do, so they never drift.
pub proof fn never_drifts(counting: Counting, frame: Int) {
  require 0 <= frame < counting.per_day() - 1
  claim counting.timecode_of(0) == Timecode { hours: 0, minutes: 0, seconds: 0, frames: 0 }
  claim comes_next(counting, counting.timecode_of(frame), counting.timecode_of(frame + 1))
}

spec fn comes_next(counting: Counting, time: Timecode, next: Timecode) -> Bool {
  Timecode { hours, minutes, seconds, frames } = time
  fields = (next.hours, next.minutes, next.seconds, next.frames)
  if frames + 1 < counting.per_second { return fields == (hours, minutes, seconds, frames + 1) }
  if seconds < 59 { return fields == (hours, minutes, seconds + 1, 0) }
  if minutes == 59 { return fields == (hours + 1, 0, 0, 0) }
  fields == (hours, minutes + 1, 0, if (minutes + 1) % 10 == 0 { 0 } else { counting.skipped })
}
