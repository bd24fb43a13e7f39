import random
import ./tests/footage { Scene, black, blend, cool, divide, fade_out, flat, hold, warm }

test "a film with no frames has no segments" { expect divide([]).is_empty() }

test "a film of one frame is one shot" {
  expect divide(Scene.new(1, warm).still(1))
    == [Segment { kind: :shot, start: 0, end: 1, representative: 0 }]
}

test "a frame that doesn't match the settings is refused, and isn't counted" {
  var finder = Finder.new(Settings { ..footage.settings, width: 2, height: 2 })
  bytes = [u8(0); 17]
  expect finder.push(bytes[..10], 5) fails :stride_too_small
  expect finder.push(bytes[..each(0, 13, 17)], 8) fails :wrong_size
  expect finder.frames_pushed() == 0

  expect finder.push(bytes[..each(14, 16)], 8) succeeds
  expect finder.frames_pushed() == 1
}

test "the padding between rows changes nothing, whatever is in it" {
  scene = Scene.new(1, warm)
  var film = hold(scene.smear(0, 3), 12) + [flat(black)] + hold(scene.smear(0, 3), 17)
  film[20] = scene.view()
  film.append(Scene.new(2, cool).still(10))

  var finder = Finder.new(footage.settings), segments = List<Segment>(), rng = random.new(1)
  for image in film {
    padding = rng.below(400)
    var padded = List<u8>()
    for row in image.chunks(footage.stride) { padded.append(row + rng.bytes(padding)) }
    segments.append(finder.push(padded, u32(footage.stride + padding)))
  }

  expect segments + finder.finish() == [
    Segment { kind: :shot, start: 0, end: 30, representative: 20 },
    Segment { kind: :cut, start: 30, end: 30 },
    Segment { kind: :shot, start: 30, end: 40, representative: 35 },
  ]
}

test "the usual lengths follow the frame rate" {
  lengths = [0.1, 23.976, 60.0, 1000.0].map(rate => {
    settings = Settings.new(1, 1, rate)
    (Int(settings.longest_flash), Int(settings.longest_transition))
  })

  expect lengths == [(1, 1), (6, 72), (15, 180), (250, 3000)]
}

test "the usual settings have no margin" { expect Settings.new(160, 90, 24.0).margin == 0 }

test "repeats are allowed for above 30 frames a second" {
  rates = [0.1, 30.0, 48.0, 50.0, 59.94, 120.0, 1000.0]
  expect rates.map(rate => Int(Settings.new(1, 1, rate).repeats)) == [0, 0, 1, 1, 2, 4, 41]
}

// Checks rules 1 and 3 frame by frame.
fn is_divided_soundly(segments: [Segment], frame_count: Int) -> Bool {
  for frame in 0..frame_count {
    if segments.count(segment => segment.start <= frame < segment.end) != 1 { return false }
  }

  segments.sum(segment => segment.end - segment.start) == frame_count and segments.all(segment => {
    match segment.representative {
      some(frame) => segment.kind == :shot and segment.start <= frame < segment.end
      none => segment.kind != :shot
    }
  })
}

test "the least and the greatest settings divide a film soundly" {
  (first, second) = (Scene.new(1, warm), Scene.new(2, cool))
  film = first.still(8)
    + blend(first.still(6), second.still(6))
    + second.still(8)
    + fade_out(second.still(6), black)
    + hold(flat(black), 2)
  settings = Settings {
    ..footage.settings,
    longest_flash: each(u8(0), 255),
    longest_transition: each(u16(0), 1, 65_535),
    repeats: each(u8(0), 255),
    margin: each(0, 48),
  }

  expect is_divided_soundly(divide(film, settings), film.size)
}

type TinySide = Side where it <= 8
type Few = u8 where it <= 8

// Each frame is one of a few pictures of noise, at some brightness.
type Noise = List<(Few, Few)> where it.size <= 80

test "any frames of any small size are divided soundly" (
  width: TinySide,
  height: TinySide,
  longest_flash: Few,
  longest_transition: Few,
  repeats: Few,
  film: Noise,
) {
  var finder = Finder.new(Settings { width, height, longest_flash, longest_transition, repeats })
  var segments = List<Segment>()
  for (seed, brightness) in film {
    var rng = random.new(seed)
    pixels = rng.bytes(3 * width * height).map(level => level / 8 * brightness)
    segments.append(finder.push(pixels, 3 * width))
  }

  expect is_divided_soundly(segments + finder.finish(), film.size)
}

test "a shot is returned while the film goes on" {
  var finder = Finder.new(footage.settings), segments = List<Segment>()
  for image in Scene.new(1, warm).still(10) + Scene.new(2, cool).still(173) {
    expect segments.is_empty()
    segments = finder.push(image, footage.stride)
  }

  expect segments.map(segment => segment.kind) == [:shot, :cut]
}
