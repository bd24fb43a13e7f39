// Makes up footage for the tests, and runs it through a Finder.

import random
import ../shotfinder { Finder, Settings }
import ../src/picture { Picture }
import ../src/thumbnail { Color, Raster }
import ../src/timeline { Segment }

pub const width = 96
pub const height = 54
pub const stride = 3 * width

pub type Image = List<u8>
pub type Clip = List<Image>

const scene_width = 4 * width
const scene_height = 2 * height

// A backdrop that's larger than the frame, and wraps around at its edges.
pub type Scene { pixels: List<Color> }

pub const warm: Color = [190, 110, 60]
pub const cool: Color = [50, 110, 180]
pub const white: Color = [255, 255, 255]
pub const black: Color = [0, 0, 0]
pub const green: Color = [70, 170, 70]

// Overlapping patches of many sizes, whose statistics are much like a photograph's.
pub fn Scene.new(seed: Int, tint: Color) -> Scene {
  var rng = random.new(seed), pixels = List.filled(scene_width * scene_height, tint)
  for size, count in Map.of_pairs([(40, 80), (16, 200), (6, 400)]) {
    for _ in 0..count {
      (left, top, light) = (rng.below(scene_width), rng.below(scene_height), rng.between(-60, 60))
      var color = tint
      for edit level in color { level = to_level(Int(level) + light + rng.between(-20, 20)) }
      across = rng.between(size / 2, size)
      for y in top..top + rng.between(size / 2, size) {
        for x in left..left + across { pixels[scene_index(x, y)] = color }
      }
    }
  }

  Scene { pixels }
}

fn to_level(level: Int) -> u8 { u8(level.clamp(0, 255)) }

fn scene_index(x: Int, y: Int) -> Int {
  y.floor_mod(scene_height) * scene_width + x.floor_mod(scene_width)
}

// What a camera sees with its top left corner at a point.
pub fn Scene.view(self, left: Int = 0, top: Int = 0) -> Image {
  var image = Image()
  for y in 0..height {
    for x in 0..width { image.extend(@pixels[scene_index(left + x, top + y)]) }
  }

  image
}

pub fn Scene.still(self, count: Int) -> Clip { hold(@view(), count) }

// A camera that moves `speed` pixels to the right in each frame.
pub fn Scene.pan(self, count: Int, speed: Int) -> Clip {
  List.filled_by(count, frame => @view(frame * speed))
}

// The same, with an actor in front who's a third of the frame wide. The actor walks back and forth
// across the middle half of the frame, at 2 pixels a frame.
pub fn Scene.with_actor(self, costume: Scene, count: Int, speed: Int) -> Clip {
  var clip = @pan(count, speed)
  figure = costume.view()
  for frame, edit image in clip {
    left = width / 12 + ((2 * frame) % width - width / 2).abs()
    for y in height / 8..height - height / 16 {
      image[y * stride + 3 * left..][..width].copy_from(figure[y * stride..][..width])
    }
  }

  clip
}

// What a camera sees if it moves `distance` pixels to the right while its shutter is open.
pub fn Scene.smear(self, left: Int, distance: Int) -> Image {
  var sums = List.filled(stride * height, 0)
  for moved in 0..distance {
    for at, level in @view(left + moved) { sums[at] += level }
  }

  sums.map(sum => u8(sum / distance))
}

// Something like rough water, in which no frame has much to do with the one before.
pub fn churn(count: Int, tint: Color) -> Clip {
  List.filled_by(count, frame => Scene.new(100 + frame, tint).view())
}

// The same image under a brighter or a dimmer light.
pub fn lit(image: Image, percent: Int) -> Image {
  image.map(level => to_level(Int(level) * percent / 100))
}

// Some frames of the same image, in each of which every pixel is up to `amount` levels out.
pub fn grainy(image: Image, count: Int, amount: Int) -> Clip {
  var rng = random.new(count), clip = hold(image, count)
  for edit frame in clip {
    for at in 0..frame.size by 3 {
      grain = rng.between(-amount, amount)
      for edit level in frame[at..at + 3] { level = to_level(Int(level) + grain) }
    }
  }

  clip
}

// The same image behind black bars, which cover some rows or columns on two opposite sides.
pub fn boxed(image: Image, rows: Int, columns: Int, level: u8) -> Image {
  List.filled_by(image.size, at => {
    (x, y) = (at / 3 % width, at / 3 / width)
    if rows <= y < height - rows and columns <= x < width - columns { image[at] } else { level }
  })
}

// Two images laid over each other, with `share` of the second.
fn mix(from: Image, to: Image, share: F64) -> Image {
  List.filled_by(stride * height, at => {
    thumbnail.to_byte(F64(from[at]) * (1.0 - share) + F64(to[at]) * share)
  })
}

// One clip turning evenly into another of the same length. Every frame has some of both.
pub fn blend(from: [Image], to: [Image]) -> Clip {
  List.filled_by(from.size, frame => {
    mix(from[frame], to[frame], F64(frame + 1) / F64(from.size + 1))
  })
}

// What's left of an image when it has faded toward a color.
pub fn faded(image: Image, color: Color, share_left: F64) -> Image {
  mix(flat(color), image, share_left)
}

// Every frame of these is partly faded, so none is flat.
pub fn fade_out(clip: [Image], color: Color) -> Clip { blend(clip, hold(flat(color), clip.size)) }
pub fn fade_in(clip: [Image], color: Color) -> Clip { blend(hold(flat(color), clip.size), clip) }

// A fade out of one clip, `pause` frames of flat color, and a fade in to another.
pub fn fade_between(from: [Image], pause: Int, to: [Image], color: Color) -> Clip {
  fade_out(from, color) + hold(flat(color), pause) + fade_in(to, color)
}

pub fn hold(image: Image, count: Int) -> Clip { List.filled(count, image) }

pub fn flat(color: Color) -> Image { color.repeat(width * height) }

pub fn picture_of(image: Image) -> Picture {
  Picture.of(Raster { bytes: image, width: u16(width), height: u16(height), stride: u32(stride) })
}

pub const settings = Settings.new(width, height, 24.0)

pub fn divide(film: [Image], chosen: Settings = settings) -> List<Segment> {
  var finder = Finder.new(chosen), segments = List<Segment>()
  for image in film { segments.append(finder.push(image, stride)) }
  segments + finder.finish()
}

// Lists a film's transitions, as in "cut 10, fade 20-32".
pub fn transitions(film: [Image], chosen: Settings = settings) -> Text {
  found = divide(film, chosen).filter(segment => segment.kind != :shot)
  found.map(describe).join(", ")
}

fn describe(segment: Segment) -> Text {
  if segment.kind == :cut { return "cut {segment.start}" }
  "{segment.kind.name} {segment.start}-{segment.end}"
}
