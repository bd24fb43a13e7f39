import ../tests/footage { Image, Scene, blend, boxed, cool, flat, green, lit, warm, white }

fn picture_of(image: Image) -> Picture {
  (width, height, stride) = (footage.width, footage.height, footage.stride)
  Picture.of(Raster { bytes: image, width: u16(width), height: u16(height), stride: u32(stride) })
}

fn looks_blended(before: Image, middle: Image, after: Image) -> Bool {
  is_blend(picture_of(before), picture_of(middle), picture_of(after), 0.7)
}

test "a double exposure is a blend, even if both of its layers have moved" {
  (first, second, moved) = (Scene.new(1, warm), Scene.new(2, each(warm, cool)), each(0, 3, 15))
  middle = blend([first.view()], [second.view()])[0]
  expect looks_blended(first.view(-moved), middle, second.view(0, moved))
}

test "a pan, a wipe, a change of light and a third scene aren't blends" {
  scene = Scene.new(1, warm)
  (first, second) = (scene.view(), Scene.new(2, cool).view())
  expect not looks_blended(first, scene.view(45), scene.view(90))
  expect not looks_blended(first, scene.smear(30, 30), scene.view(90))
  expect not looks_blended(first, first[..first.size / 2] + second[first.size / 2..], second)
  expect not looks_blended(first, lit(first, each(40, 50, 60)), second)
  expect not looks_blended(lit(first, 10), lit(first, 55), first)
  expect not looks_blended(first, lit(Scene.new(3, green).view(), 60), second)
}

// Bars may cover up to a quarter of the frame on each side.
data Bars { rows: BarRows, columns: BarColumns, is_full_range: Bool }
type BarRows = Int where 0 <= it <= footage.height / 4
type BarColumns = Int where 0 <= it <= footage.width / 4

// A stroke of a logo or a subtitle. It's anywhere in the top 15% or the bottom 23% of the frame,
// apart from the very edge.
data Stroke { row: StrokeRow, from: Column, to: Column, level: u8 }
type StrokeRow = Int where 1 <= it <= 6 or 41 <= it <= 51
type Column = Int where 0 <= it <= footage.width

fn dressed(image: Image, bars: Bars, strokes: [Stroke]) -> Picture {
  var shown = boxed(image, bars.rows, bars.columns, if bars.is_full_range { 0 } else { 16 })
  for Stroke { row, from, to, level } in strokes {
    shown[row * footage.stride..][3 * min(from, to)..3 * max(from, to)].fill(level)
  }

  picture_of(shown)
}

test "lettering changes none of a picture's shapes, whatever bars it has" (
  bars: Bars,
  strokes: List<Stroke>,
) {
  view = Scene.new(1, warm).view()
  (clean, lettered) = (dressed(view, bars, []), dressed(view, bars, strokes))
  expect lettered.tone == clean.tone
  expect lettered.texture == clean.texture
  expect lettered.sharpness == clean.sharpness
}

test "a flat picture is blank, whatever bars and lettering it has" (
  bars: Bars,
  strokes: List<Stroke>,
) {
  expect dressed(flat(white), bars, strokes).tone.is_blank()
}

test "the edges of bars aren't sharp detail" (bars: Bars) {
  expect dressed(flat(white), bars, []).sharpness == 0.0
}

type Horizon = Int where 1 <= it <= footage.height * 4 / 5

test "a picture isn't blank if its scenery fills the bottom fifth, whatever its sky and subtitles" (
  sky: [u8; 3],
  horizon: Horizon,
  seed: u8,
  strokes: List<Stroke>,
) {
  rows = horizon * footage.stride
  view = flat(sky)[..rows] + Scene.new(seed, warm).view()[rows..]
  expect not dressed(view, Bars { rows: 0, columns: 0, is_full_range: true }, strokes).tone
    .is_blank()
}
