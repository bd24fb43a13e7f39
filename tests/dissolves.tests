import ../src/timeline { Segment }
import ./footage {
  Scene, black, blend, cool, fade_in, fade_out, flat, green, hold, lit, transitions, warm,
}

test "a dissolve is found from its first mixed frame to its last" {
  (first, second) = (Scene.new(1, warm), Scene.new(2, each(warm, cool)))
  length = each(1, 2, 5, 24, 72)
  film = first.still(15) + blend(first.still(length), second.still(length)) + second.still(15)
  expect transitions(film) == "dissolve 15-{15 + length}"
}

test "a dissolve between two pans is found" {
  (first, second) = (Scene.new(1, warm).pan(35, 1), Scene.new(2, cool).pan(35, -2))
  expect transitions(first[..15] + blend(first[15..], second[..20]) + second[20..])
    == "dissolve 15-35"
}

test "a dissolve is followed through repeated frames" {
  (first, second) = (Scene.new(1, warm), Scene.new(2, cool))
  film = first.still(8) + blend(first.still(10), second.still(10)) + second.still(8)
  expect transitions(film.flat_map(image => hold(image, 2))) == "dissolve 16-36"
}

test "a dissolve doesn't swallow a cut that's close to it" {
  (first, second, third) = (Scene.new(1, warm), Scene.new(2, cool), Scene.new(3, green))
  film = third.still(10) + first.still(3) + blend(first.still(12), second.still(12))
  expect transitions(film + second.still(3) + third.still(10)) == "cut 10, dissolve 13-25, cut 28"
}

test "a slow pan into another part of the scene isn't a dissolve" {
  expect transitions(Scene.new(each(1..4), warm).pan(100, 2)) == ""
}

test "a light that slowly comes up isn't a dissolve" {
  room = Scene.new(1, warm).view()
  dim = lit(room, 20)
  expect transitions(hold(dim, 15) + blend(hold(dim, 24), hold(room, 24)) + hold(room, 15)) == ""
}

test "a soft flash just after a cut doesn't make it a dissolve" {
  (dark, room) = (lit(Scene.new(1, cool).view(), 15), lit(Scene.new(2, warm).view(), 50))
  film = hold(dark, 15) + hold(room, each(1, 2, 3)) + [lit(room, 200)] + hold(room, 15)
  expect transitions(film) == "cut 15"
}

test "a short shot between a fade and a dissolve is kept, and so is the dissolve" {
  (first, second, stay) = (Scene.new(11, cool), Scene.new(1, warm), each(2, 4, 6))
  fade = hold(flat(black), 3) + fade_in(first.still(8), black)
  film = fade + first.still(stay) + blend(first.still(24), second.still(24)) + second.still(12)
  expect transitions(film) == "fade 0-11, dissolve {11 + stay}-{35 + stay}"
  expect transitions(film.reversed()) == "dissolve 12-36, fade {36 + stay}-{film.size}"
}

test "a dissolve that a fade runs straight into is part of that fade" {
  (first, second) = (Scene.new(11, cool), Scene.new(1, warm))
  fade = hold(flat(black), 3) + fade_in(first.still(8), black)
  film = fade + blend(first.still(24), second.still(24)) + second.still(12)
  expect transitions(film) == "fade 0-35"
}

test "a dissolve stops short of a cut that takes the picture further the same way" {
  (first, second, stay) = (Scene.new(1, warm), lit(Scene.new(11, cool).view(), 70), each(1, 3))
  film = first.still(12) + blend(first.still(12), hold(second, 12)) + hold(second, stay)
  expect transitions(film + hold(lit(Scene.new(31, cool).view(), 30), 12))
    == "dissolve 12-24, cut {24 + stay}"
}

test "a cut is kept if it breaks off a dissolve" {
  (first, second) = (Scene.new(1, warm), Scene.new(11, cool))
  film = first.still(12) + blend(first.still(24), second.still(24))[..20]
  found = footage.divide(film + Scene.new(each(31..34), cool).still(12))
  expect found.map(segment => segment.kind).count(kind => kind == :dissolve) == 1
  expect found.has(Segment { kind: :cut, start: 32, end: 32 })
}

test "a flash in a dissolve or next to it doesn't move its ends" {
  (first, second) = (Scene.new(1, warm), Scene.new(11, cool))
  var film = first.still(12) + blend(first.still(24), second.still(24)) + second.still(12)
  film[each(10, 14, 24, 34, 37)] = flat(each(footage.white, black))
  expect transitions(film) == "dissolve 12-36"
}

test "a dissolve stays a transition when a fade follows at once" {
  (first, second) = (Scene.new(1, warm), Scene.new(11, cool))
  dissolve = blend(first.still(24), second.still(24))
  fade = fade_out(second.still(8), black) + hold(flat(black), 3)
  segments = footage.divide(first.still(12) + dissolve + fade)
  expect segments[0].end == 12 and segments[1].end >= 35
}

test "a dissolve between two very dark scenes is found, though they're nearly a plain ground" {
  dim = each(10, 12)
  (first, second) = (lit(Scene.new(1, warm).view(), dim), lit(Scene.new(2, warm).view(), dim))
  film = hold(first, 12) + blend(hold(first, 12), hold(second, 12)) + hold(second, 12)
  expect transitions(film).starts_with("dissolve")
}
