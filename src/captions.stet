// Tells a caption that comes or goes over a picture from a change of that picture.

import ./picture { Picture }
import ./texture
import ./thumbnail { height, width }
import ./tone { Tone }

// A row is the same if it changes by less than this share of its own variance.
const max_row_error = 0.5

// A caption makes more than this share of the change, or else something has moved.
const min_caption_share = 0.8

// Whether nearly all of the change is in a third of the rows or fewer, and the others show the same
// things as before.
pub fn is_only_change(before: Picture, after: Picture) -> Bool {
  (last, next) = (texture.brightness(before.thumbnail), texture.brightness(after.thumbnail))
  (crop, side) = (before.crop, before.crop.clear_side())
  var changed_rows = 0, in_changed_rows = 0.0, in_all_rows = 0.0
  for y in crop.top..height - crop.bottom {
    (start, end) = (y * width + side, (y + 1) * width - side)
    var error = 0.0
    for at in start..end { error += F64(next[at] - last[at]).powi(2) / F64(end - start) }

    variation = min(Tone.of(last[start..end]).contrast, Tone.of(next[start..end]).contrast)
    in_all_rows += error
    if error >= max_row_error * variation.powi(2) {
      changed_rows += 1
      in_changed_rows += error
    }
  }

  3 * changed_rows <= height - crop.top - crop.bottom
    and in_changed_rows > min_caption_share * in_all_rows
}
