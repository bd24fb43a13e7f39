import ./picture { Picture }
import ./thumbnail { Raster }
import ./timeline { Role }

const pixel: [u8; 3] = [0, 0, 0]

// How many frames are left in a dissolve of frames 2 to 12, once a fade out is found from `start`.
fn dissolve_left(start: Int) -> Int {
  black = Picture.of(Raster { bytes: pixel, width: 1, height: 1, stride: 3 })
  var frames = List.filled(16, Frame.new(black, 0.0))
  frame.mark_transition(edit frames, 2, 12, Role.dissolve)
  drop_false_dissolve(edit frames, start, 16, -1)
  frames.count(frame => frame.role == :dissolve)
}

test "a dissolve is taken for a fade's own ramp only if most of it is in that fade" {
  expect dissolve_left(each(2, 6)) == 0
  expect dissolve_left(each(7, 11, 12)) == 10
}
