import ../tests/footage { Image, Scene, boxed, flat, picture_of, warm, white }

// Bars may cover up to a quarter of the frame on each side.
data Bars { rows: BarRows, columns: BarColumns, is_full_range: Bool }
type BarRows = Int where 0 <= it <= footage.height / 4
type BarColumns = Int where 0 <= it <= footage.width / 4

// A stroke of a logo or a subtitle. It's anywhere in the top 15% or the bottom 23% of the frame,
// apart from the very edge.
data Stroke { row: StrokeRow, from: Column, to: Column, level: u8 }
type StrokeRow = Int where 1 <= it <= 6 or 41 <= it <= 51
type Column = Int where 0 <= it <= footage.width

fn dressed(image: Image, bars: Bars, strokes: [Stroke]) -> Picture {
  var shown = boxed(image, bars.rows, bars.columns, if bars.is_full_range { 0 } else { 16 })
  for Stroke { row, from, to, level } in strokes {
    shown[row * footage.stride..][3 * min(from, to)..3 * max(from, to)].fill(level)
  }

  picture_of(shown)
}

test "lettering changes none of a picture's shapes, whatever bars it has" (
  bars: Bars,
  strokes: List<Stroke>,
) {
  view = Scene.new(1, warm).view()
  (clean, lettered) = (dressed(view, bars, []), dressed(view, bars, strokes))
  expect lettered.tone == clean.tone
  expect lettered.texture == clean.texture
  expect lettered.sharpness == clean.sharpness
}

test "a flat picture is blank, whatever bars and lettering it has" (
  bars: Bars,
  strokes: List<Stroke>,
) {
  expect dressed(flat(white), bars, strokes).tone.is_blank()
}

test "the edges of bars aren't sharp detail" (bars: Bars) {
  expect dressed(flat(white), bars, []).sharpness == 0.0
}

type Horizon = Int where 1 <= it <= footage.height * 4 / 5

test "a picture isn't blank if its scenery fills the bottom fifth, whatever its sky and subtitles" (
  sky: [u8; 3],
  horizon: Horizon,
  seed: u8,
  strokes: List<Stroke>,
) {
  rows = horizon * footage.stride
  view = flat(sky)[..rows] + Scene.new(seed, warm).view()[rows..]
  expect not dressed(view, Bars { rows: 0, columns: 0, is_full_range: true }, strokes).tone
    .is_blank()
}
