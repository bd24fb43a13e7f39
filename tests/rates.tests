// Films of 24 pictures a second that are stored at a higher rate, by repeating their pictures.

import ../shotfinder { Settings }
import ./footage { Clip, Image, Scene, black, blend, churn, cool, flat, hold, transitions, warm }

// The first frame that shows one of the film's pictures.
fn frame_of(picture: Int, rate: Int) -> Int { picture * rate / 24 }

fn stored(film: [Image], rate: Int) -> Clip {
  var frames = Clip()
  for at, image in film {
    frames.append(hold(image, frame_of(at + 1, rate) - frame_of(at, rate)))
  }

  frames
}

fn settings_at(rate: Int) -> Settings { Settings.new(footage.width, footage.height, F64(rate)) }

test "a busy scene is one shot at 60 frames a second" {
  expect transitions(stored(churn(16, cool), 60), settings_at(60)) == ""
}

test "a fade has all of its frames at 60 frames a second" {
  scene = Scene.new(1, warm)
  film = scene.still(8) + blend(scene.still(10), hold(flat(black), 10)) + hold(flat(black), 2)
  expect transitions(stored(film, 60), settings_at(60)) == "fade 20-50"
}
