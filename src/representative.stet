// Chooses a sharp, typical frame to stand for a shot.

import ./colors { Histogram }

// What's kept of each frame until its shot ends.
pub data Candidate { colors: Histogram, sharpness: F64, brightness: F64, is_flash: Bool }

// The faint end of a fade or a dissolve may have been taken for part of the shot, so this many
// frames at each end are passed over, or a quarter of a short shot.
const max_passed_over = 12

// Returns a position in the shot. If no frame is better than the middle one, it's that.
pub fn choose(shot: [Candidate]) -> Int {
  spec clear = min(shot.size / 4, 12)

  require not shot.is_empty()
  claim clear <= result < shot.size - clear
  claim if shot[result].is_flash {
    every at in clear..shot.size - clear { shot[at].is_flash }
  }

  passed_over = min(shot.size / 4, max_passed_over)
  usual = Usual.of(shot)
  var best = shot.size / 2
  for at in passed_over..shot.size - passed_over {
    if usual.prefers(shot[at], shot[best]) { best = at }
  }

  best
}

// The colors of a shot as a whole, how far from those a typical frame may be, and its median
// brightness.
type Usual { colors: Histogram, max_distance: F64, brightness: F64 }

// Half of the frames are typical, and so are any that are nearly as close. Blur alone can move the
// colors this far, and a sharp frame mustn't lose to blurred ones for that.
const tolerance = 0.1

fn Usual.of(frames: [Candidate]) -> Usual {
  require not frames.is_empty()

  mean = colors.mean(frames.map(frame => frame.colors))
  distances = frames.map(frame => colors.distance(frame.colors, mean)).sorted_by(d => d)
  levels = frames.map(frame => frame.brightness).sorted_by(level => level)
  Usual {
    colors: mean,
    max_distance: distances[(distances.size - 1) / 2] + tolerance,
    brightness: levels[levels.size / 2],
  }
}

fn Usual.prefers(self, one: Candidate, other: Candidate) -> Bool {
  if one.is_flash != other.is_flash { return other.is_flash }
  if @is_typical(one) != @is_typical(other) { return @is_typical(one) }
  @focus(one) > @focus(other)
}

// A frame gains nothing by having less than this share of the usual brightness, since any error in
// measuring its grain would gain too.
const least_brightness = 0.75

// Sharpness is taken in proportion to the brightness, or more light would pass for better focus.
fn Usual.focus(self, candidate: Candidate) -> F64 {
  candidate.sharpness / (max(candidate.brightness, least_brightness * @brightness) + 1.0).powi(2)
}

fn Usual.is_typical(self, candidate: Candidate) -> Bool {
  colors.distance(candidate.colors, @colors) <= @max_distance
}
