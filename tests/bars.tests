import ./footage { Image, Scene, blend, flat, height, hold, transitions, warm, white, width }

fn boxed(image: Image, rows: Int, columns: Int, black: u8) -> Image {
  List.filled_by(image.size, at => {
    (x, y) = (at / 3 % width, at / 3 / width)
    if rows <= y < height - rows and columns <= x < width - columns { image[at] } else { black }
  })
}

test "black bars change nothing that's found" {
  (first, second, third) = (Scene.new(1, warm), Scene.new(2, warm), Scene.new(3, warm))
  film = first.still(10)
    + second.still(10)
    + blend(second.still(12), third.still(12))
    + third.still(10)
    + blend(third.still(10), hold(flat(white), 10))
    + hold(flat(white), 3)
  ((rows, columns), black) = (each((0, 0), (7, 0), (12, 0), (0, 12), (5, 10)), each(u8(0), 16))
  expect transitions(film.map(image => boxed(image, rows, columns, black)))
    == "cut 10, dissolve 20-32, fade 42-55"
}
