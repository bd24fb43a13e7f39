// Tells a change of light from a change of scene. If the same scene stays in view, and only gets
// brighter or darker, it's a light.

import ./frame { Frame }
import ./patches { Likeness }
import ./picture { Picture }
import ./tone { Tone, max_dimmed_share, max_faded_share }

fn is_partly_dimmed(darker: Tone, brighter: Tone) -> Bool {
  darker.mean < max_dimmed_share * brighter.mean
    and darker.contrast > max_faded_share * brighter.contrast
}

// Grain hides a dim picture's patches, but if nothing has moved, the whole of it still fits this
// well.
const min_overlap = 0.6

// Whether the light changes part of the way during `span`, and the scene doesn't.
pub fn is_gradual_change(span: [Frame]) -> Bool {
  pictures = span.filter(frame => not frame.is_flash).map(frame => frame.picture)
  darkest = pictures.find_min_by(picture => picture.tone.mean) else return false
  brightest = pictures.find_max_by(picture => picture.tone.mean) else return false
  if not is_partly_dimmed(pictures[darkest].tone, pictures[brightest].tone) { return false }

  if picture.overlap(pictures[0], pictures[pictures.size - 1]) > min_overlap { return true }

  rise = if darkest < brightest {
    copy pictures[darkest..=brightest]
  } else {
    pictures[brightest..=darkest].reversed()
  }

  (dark, even) = find_even_mix(rise.map(picture => picture.tone.mean))
  if not is_same_scene(rise[dark], rise[even], patches.close) { return false }

  // A real dissolve may come just before or after a change of light, so every quarter is tried too.
  for quarter in 0..4 {
    (from, to) = ((pictures.size - 1) * quarter / 4, (pictures.size - 1) * (quarter + 1) / 4)
    if not is_same_scene(pictures[from], pictures[to], patches.loose) { return false }
  }

  true
}

// If some rising levels were a dissolve's, returns where the dark scene would last be alone, and
// where the two would show equally. The brighter outshines it, so that's well short of halfway, and
// things have had the least time to move.
fn find_even_mix(levels: [F64]) -> (Int, Int) {
  require not levels.is_empty()
  claim 0 <= result.0 < levels.size and 0 <= result.1 < levels.size

  last = levels.size - 1
  (low, high) = (levels[0], levels[last])
  share = low / (low + high)
  var dark = 0
  for at in 1..last {
    // Movement changes the level too, so it takes both the level and the time to say how far it is.
    if levels[at] >= low + share * (high - low) and F64(at) >= share * F64(last) {
      return (dark, at)
    }

    if levels[at] < 1.02 * low { dark = at }
  }

  (dark, last)
}

// Little moves from one frame to the next, so most of a scene is still there.
const hardly_moved = Likeness { max_error: 0.75, min_share: 0.55 }

// Whether the light changes part of the way from one frame to the next, and the scene doesn't.
pub fn is_sudden_change(before: Picture, after: Picture) -> Bool {
  (is_partly_dimmed(before.tone, after.tone) or is_partly_dimmed(after.tone, before.tone))
    and is_same_scene(before, after, hardly_moved)
}

fn is_same_scene(a: Picture, b: Picture, likeness: Likeness) -> Bool {
  if a.tone.mean > b.tone.mean {
    patches.are_found(a, b, likeness)
  } else {
    patches.are_found(b, a, likeness)
  }
}
