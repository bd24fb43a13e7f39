// Films with black bars, logos and subtitles, which src/crop.stet leaves out.

import ./footage {
  Clip, Image, Scene, blend, boxed, cool, fade_out, flat, hold, lit, transitions, warm, white,
}

const edit_list = "cut 10, dissolve 20-32, fade 42-55"

fn short_film() -> Clip {
  (first, second, third) = (Scene.new(1, warm), Scene.new(2, warm), Scene.new(3, warm))
  first.still(10)
    + second.still(10)
    + blend(second.still(12), third.still(12))
    + third.still(10)
    + fade_out(third.still(10), white)
    + hold(flat(white), 3)
}

test "black bars change nothing that's found" {
  ((rows, columns), black) = (each((0, 0), (7, 0), (12, 0), (0, 12), (5, 10)), each(u8(0), 16))
  expect transitions(short_film().map(image => boxed(image, rows, columns, black))) == edit_list
}

// Writes something like lettering across some rows. It's different for each `line`.
fn lettered(take image: Image, top: Int, bottom: Int, line: Int) -> Image {
  for at in top * footage.stride..bottom * footage.stride {
    image[at] = if at / 3 / (2 + line % 3) % 2 == 0 { 250 } else { 20 }
  }

  image
}

test "a logo and changing subtitles change nothing that's found" {
  var film = short_film()
  for frame, edit image in film {
    image = lettered(image, 2, 7, 0)
    if frame % 16 < 12 { image = lettered(image, 44, 51, frame / 16) }
  }

  expect transitions(film) == edit_list
}

test "a subtitle makes no cut in a dark shot, and doesn't make its frame the sharpest" {
  room = lit(Scene.new(1, cool).view(), 20)
  film = hold(room, 10) + hold(lettered(room, 44, 51, 0), 8) + hold(room, 22)
  expect footage.divide(film).map(segment => segment.representative) == [some(20)]
}

test "a subtitle in a wide black bar makes no cut" {
  soft = Scene.new(1, cool).view().map(level => level / 8 + 120)
  wide = boxed(soft, 12, 0, 0)
  expect transitions(hold(wide, 12) + hold(lettered(wide, 45, 50, 0), 12) + hold(wide, 12)) == ""
}

test "lettering in a black bar doesn't hide a fade" {
  (rows, columns, top, bottom) = each((12, 0, 45, 50), (12, 0, 2, 7), (0, 12, 2, 7))
  film = short_film().map(image => lettered(boxed(image, rows, columns, 0), top, bottom, 0))
  expect transitions(film) == edit_list
}

test "a logo doesn't make a blurred frame the sharpest" {
  scene = Scene.new(1, cool)
  (sharp, blurred) = (scene.view(), scene.smear(0, 3))
  film = hold(blurred, 14) + [sharp] + hold(blurred, 5) + hold(lettered(blurred, 2, 5, 0), 20)
  expect footage.divide(film).map(segment => segment.representative) == [some(14)]
}
