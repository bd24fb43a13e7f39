// Films of 24 pictures a second that are stored at a higher rate, by repeating their pictures.

import ../shotfinder { Settings }
import ./footage {
  Clip, Image, Scene, black, blend, churn, cool, fade_between, fade_out, flat, hold, transitions,
  warm,
}

// The first frame that shows one of the film's pictures.
fn frame_of(picture: Int, rate: Int) -> Int { picture * rate / 24 }

fn stored(film: [Image], rate: Int) -> Clip {
  var frames = Clip()
  for at, image in film {
    frames.append(hold(image, frame_of(at + 1, rate) - frame_of(at, rate)))
  }

  frames
}

fn settings_at(rate: Int) -> Settings { Settings.new(footage.width, footage.height, F64(rate)) }

test "a busy scene is one shot at 60 frames a second" {
  expect transitions(stored(churn(16, cool), 60), settings_at(60)) == ""
}

test "a fade has all of its frames at 60 frames a second" {
  scene = Scene.new(1, warm)
  film = scene.still(8) + fade_out(scene.still(10), black) + hold(flat(black), 2)
  expect transitions(stored(film, 60), settings_at(60)) == "fade 20-50"
}

test "a flash over a busy scene makes no cut at 60 frames a second" {
  var film = churn(16, cool)
  film[each(7, 8)] = flat(footage.white)
  expect transitions(stored(film, 60), settings_at(60)) == ""
}

type Passage =
  | busy_scene
  | whip_pan
  | montage
  | flash
  | fade
  | steep_fade
  | dip
  | one_faded_frame
  | dissolve

// A passage with a still picture on each side of it.
fn film_with(passage: Passage, seed: Int) -> Clip {
  (first, second) = (Scene.new(seed, warm), Scene.new(seed + 10, cool))
  length = 3 * seed
  (leaving, coming) = (first.still(length), second.still(length))
  middle: Clip = match passage {
    :busy_scene => churn(12, footage.green)
    :whip_pan => second.still(8) + List.filled_by(7 + seed, at => second.smear(30 + 50 * at, 30))
    :montage =>
      [1, 2, 3, 4, 5].flat_map(shot => Scene.new(20 + shot, [warm, cool][shot % 2]).still(4))
    :flash => {
      var clip = second.with_actor(Scene.new(50, warm), 22, 2 * seed)
      clip[8..14].fill(flat(footage.white))
      clip
    }
    :fade => fade_between(leaving, seed, coming, black)
    :steep_fade =>
      [92, 83, 73, 61, 44].map(percent => footage.lit(first.view(), percent)) + hold(flat(black), 8)
    :dip => fade_between(leaving, 0, coming, black)
    :one_faded_frame => [footage.lit(first.view(), 50)]
    :dissolve => blend(leaving, coming)
  }

  first.still(7 + seed) + middle + second.still(8)
}

test "a film has the same edit at whatever rate it's stored" {
  set_time_limit(300s)
  (seed, rate) = each((1, 30), (2, 48), (3, 50), (1, 60), (4, 60), (2, 100))
  film = film_with(each(Passage.all), seed)
  expected = footage.divide(film).map(segment => (segment.kind, frame_of(segment.start, rate)))
  found = footage.divide(stored(film, rate), settings_at(rate))
  expect found.map(segment => (segment.kind, segment.start)) == expected
}

test "a caller can allow for an animation whose drawings are each shown three times" {
  film = churn(10, cool).flat_map(image => hold(image, 3))
  expect transitions(film, Settings { ..footage.settings, repeats: 2 }) == ""
}
