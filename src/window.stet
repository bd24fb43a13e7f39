// The latest frames, which are held until enough is known of what follows them.

import ./cuts
import ./dissolves
import ./fades
import ./flashes
import ./frame { Frame }
import ./picture { Picture }

pub type Window { pub readonly frames: List<Frame>, longest_flash: u8, longest_transition: u16 }

pub fn Window.new(longest_flash: u8, longest_transition: u16) -> Window {
  claim result.frames.is_empty()

  Window { frames: [], longest_flash, longest_transition }
}

// Each stage looks at a frame once this many have arrived after it. A flash is marked backward as
// well as forward, so cuts wait until every mark within their reach is final.
fn Window.flash_lag(self) -> Int { @longest_flash }
fn Window.cut_lag(self) -> Int { @flash_lag() + @longest_flash + cuts.reach }
fn Window.gradual_lag(self) -> Int { @cut_lag() + @longest_transition + 2 }

// A frame is kept for as long as the judging of a later one may look back at it.
fn Window.delay(self) -> Int { @gradual_lag() + max(@longest_transition + 2, cuts.reach) }

// Takes the next picture, and returns the oldest frame once nothing more can change it.
pub fn Window.push(edit self, take current: Picture) -> Frame? {
  claim @frames.size + Int(result is not none) == old @frames.size + 1

  change = if @frames.last() is some(last) {
    picture.difference(last.picture, current)
  } else {
    0.0
  }

  @frames.push(Frame { picture: current, change })
  @judge(@frames.size - 1)
  if @frames.size > @delay() { @frames.remove(0) } else { none }
}

// Judges the frames that were waiting for more to arrive, and returns all that are left.
pub fn Window.finish(take self) -> List<Frame> {
  claim result.size == old @frames.size

  for newest in @frames.size..@frames.size + @delay() { @judge(newest) }
  @frames
}

// Does the work that falls due when a frame arrives at position `newest`. After the film's end,
// that's a position with no frame.
fn Window.judge(edit self, newest: Int) {
  claim @frames.size == old @frames.size

  flash_at = newest - @flash_lag()
  if 0 <= flash_at < @frames.size { flashes.mark(edit @frames, flash_at, @longest_flash) }

  cut_at = newest - @cut_lag()
  if 0 <= cut_at < @frames.size and cuts.is_cut(@frames, cut_at) { @frames[cut_at].role = :cut }

  gradual_at = newest - @gradual_lag()
  if 0 <= gradual_at < @frames.size {
    fades.mark(edit @frames, gradual_at, @longest_transition)
    dissolves.mark(edit @frames, gradual_at, @longest_transition)
  }
}
