// Short ways to write segments, for the tests that expect them.

import /src/timeline { Segment }

pub fn shot(start: Int, end: Int, representative: Int) -> Segment {
  Segment { kind: :shot, start, end, representative }
}

pub fn cut(at: Int) -> Segment { Segment { kind: :cut, start: at, end: at } }
pub fn fade(start: Int, end: Int) -> Segment { Segment { kind: :fade, start, end } }
pub fn dissolve(start: Int, end: Int) -> Segment { Segment { kind: :dissolve, start, end } }
