// Divides a stream of raw picture frames into shots and the transitions between them.

// A panic would cost the caller its finder, so each index and sum has to be proved safe.
must only panic explicitly

import ./src/edit_lists  // This has the exports for edit lists.
import ./src/flashes { has_only_brief_flashes, never_returns }
import ./src/frame { Frame, is_same_film, verdicts_on }
import ./src/limits { Limits }
import ./src/picture { Picture }
import ./src/stillness { breaks_a_still }
import ./src/thumbnail { Raster, Side }
import ./src/timeline {
  Margin, Segment, Timeline, agrees_with, avoids_flashes, covers, has_every_cut, have_full_margins,
  is_sound, take_turns,
}
import ./src/window { Window }

pub data Settings {
  // The size of every frame, in pixels.
  width: Side,
  height: Side,
  // The most frames that a picture can be away for, and still be the same shot when it comes back.
  longest_flash: u8,
  // How many frames to allow for a dissolve, or for each part of a fade: out, blank and in.
  longest_transition: u16,
  // How many frames in a row may only show the picture before them again, as they do when a film of
  // 24 pictures a second is stored at a higher rate.
  repeats: u8 = 0,
  // How many frames each fade and dissolve takes from the shot on each side. A shot keeps at least
  // one frame.
  margin: Margin = 0,
}

// Frames in a second. The upper limit is so that the lengths in Settings fit their types.
pub type FrameRate = F64 where 0.0 < it <= 1000.0

// The usual settings for a film, in which a flash lasts up to a quarter of a second, and a
// transition up to three seconds. Above 30 frames a second, there may be only 24 new pictures.
export fn Settings.new(width: Side, height: Side, rate: FrameRate) -> Settings {
  Settings {
    width,
    height,
    longest_flash: u8(frames_in(0.25, rate, 255)),
    longest_transition: u16(frames_in(3.0, rate, 65_535)),
    repeats: u8(((rate - 30.0) / 24.0).ceil().to_int_clamped(0, 255)),
  }
}

fn frames_in(seconds: F64, rate: FrameRate, most: Size) -> Int {
  claim 0 <= result <= most

  (seconds * rate).ceil().to_int(0, most) else panic("a FrameRate is low enough")
}

// Why a frame was refused.
pub type BadFrame = stride_too_small | wrong_size

// Divides one film. Push its frames in order, and then finish it.
pub type Finder { settings: Settings, window: Window, timeline: Timeline, pushed: Int = 0 }
  claim @pushed == @timeline.size + @window.frames.size
  claim @timeline.size == @window.released.size
  claim @timeline.verdicts == verdicts_on(@window.released)
  claim @window.limits.flash == @settings.longest_flash
  claim @window.limits.transition == @settings.longest_transition
  claim @window.limits.repeats == @settings.repeats
  claim @timeline.margin == @settings.margin

export fn Finder.new(settings: Settings) -> Finder {
  claim result.frames_pushed() == 0 and result.frames_reported() == 0
  claim result.settings == settings

  Finder {
    settings,
    window: Window.new(Limits {
      flash: settings.longest_flash,
      transition: settings.longest_transition,
      repeats: settings.repeats,
    }),
    timeline: Timeline.new(settings.margin),
  }
}

// How many frames have been accepted, which is also the number that the next one will get.
export fn Finder.frames_pushed(self) -> Int { @pushed }

// How many frames are in the segments that have been returned so far.
export fn Finder.frames_reported(self) -> Int { @timeline.reported }

// Takes the next frame, and returns the segments that are now certain, which are usually none.
// The pixels are rows of red, green and blue bytes that start `stride` bytes apart. The last row's
// padding may be left off. They're only read during the call.
export fn Finder.push(edit self, pixels: [u8], stride: u32) -> List<Segment> fails BadFrame {
  spec row_size = 3 * (old @settings).width
  spec padded_size = (old @settings).height * stride

  claim succeeds
    == (stride >= row_size and padded_size - (stride - row_size) <= pixels.size <= padded_size)
  claim if fails { identical(self, old self) }
  claim if succeeds { @frames_pushed() == (old self).frames_pushed() + 1 }

  // The film gains the picture of these pixels, and keeps those that it had. What has been settled
  // about a frame stays as it is.
  claim if succeeds {
    is_same_film((old @window).film(), @window.film()[..old @pushed])
      and identical(@window.film()[old @pushed].picture, Picture.of(Raster {
        bytes: pixels,
        width: @settings.width,
        height: @settings.height,
        stride,
      }))
  }

  claim identical(@window.released[..old @window.released.size], old @window.released)
  claim @settings == old @settings
  claim if succeeds {
    covers(result, (old self).frames_reported(), @frames_reported())
  }

  claim if succeeds {
    every segment in result { is_sound(segment) }
  }

  // Every segment so far is what its frames were judged to be, and no cut is left out. A
  // representative avoids the frames that were taken for a flash.
  claim if succeeds { @timeline.returned == old @timeline.returned + result }
  claim agrees_with(@timeline.returned, verdicts_on(@window.released), @settings.margin)
  claim have_full_margins(@timeline.returned, verdicts_on(@window.released), @settings.margin)
  claim has_every_cut(@timeline.returned, verdicts_on(@window.released))
  claim avoids_flashes(@timeline.returned, verdicts_on(@window.released))
  claim take_turns(@timeline.returned)

  // A flash that the same picture follows makes no cut.
  claim if succeeds {
    no_cut_is_a_flash(result, @window.film(), @settings.longest_flash)
  }

  // That excuses a picture which was itself taken for a flash, so this limits which ones are.
  claim has_only_brief_flashes(@window.film(), @settings.longest_flash, @settings.repeats)

  // A flash over a still picture makes no cut, whatever was taken for a flash.
  claim if succeeds {
    no_cut_breaks_a_still(result, @window.film(), @settings.longest_flash)
  }

  current = Picture.of(checked_raster(@settings, pixels, stride))
  @pushed += 1
  settled = @window.push(current) else return []
  @timeline.add(settled.role, settled.candidate())
}

// Ends the film, and returns the rest of its segments.
export fn Finder.finish(take self) -> List<Segment> {
  spec film = old @window.released + (old @window).finish()
  spec all = old @timeline.returned + result

  claim is_same_film((old @window).film(), film)
  claim covers(result, (old self).frames_reported(), (old self).frames_pushed())
  claim every segment in result { is_sound(segment) }
  claim agrees_with(all, verdicts_on(film), old @settings.margin)
  claim have_full_margins(all, verdicts_on(film), old @settings.margin)
  claim no_shot_has_a_ghost(all, film)
  claim has_every_cut(all, verdicts_on(film))
  claim avoids_flashes(all, verdicts_on(film))
  claim take_turns(all)
  claim no_cut_is_a_flash(result, film, old @settings.longest_flash)
  claim has_only_brief_flashes(film, old @settings.longest_flash, old @settings.repeats)
  claim no_cut_breaks_a_still(result, film, old @settings.longest_flash)

  spec released = @window.released
  spec returned = @timeline.returned
  rest = (take @window).finish()
  var gathered = take @timeline, segments = List<Segment>()
  for at, frame in rest {
    invariant gathered.margin == old @settings.margin
    invariant gathered.returned == returned + segments
    invariant gathered.verdicts == verdicts_on(released + rest[..at])

    // The prover finds this by itself, but only after a long search.
    invariant every segment in segments { is_sound(segment) }

    segments.append(gathered.add(frame.role, frame.candidate()))
  }

  segments + gathered.finish()
}

// Whatever the margin, no shot has a frame that was judged to be in a fade or a dissolve.
spec fn no_shot_has_a_ghost(segments: [Segment], film: [Frame]) -> Bool {
  every segment in segments {
    every at, frame in film {
      if segment.kind == :shot and segment.start <= at < segment.end {
        frame.role is not :fade | :dissolve
      }
    }
  }
}

// None of the cuts is at the start, in the middle or at the end of a flash that the same picture
// follows.
spec fn no_cut_is_a_flash(segments: [Segment], film: [Frame], longest_flash: Int) -> Bool {
  every segment in segments {
    if segment.kind == :cut { never_returns(film, segment.start, longest_flash) }
  }
}

// The same, for a picture that's still on both sides of the flash. This reads only the pictures.
spec fn no_cut_breaks_a_still(segments: [Segment], film: [Frame], longest_flash: Int) -> Bool {
  every segment in segments {
    if segment.kind == :cut { not breaks_a_still(film, segment.start, longest_flash) }
  }
}

fn checked_raster(settings: Settings, pixels: [u8], stride: u32) -> Raster fails BadFrame {
  padding = Int(stride) - 3 * Int(settings.width)
  if padding < 0 { fail :stride_too_small }

  // Extra bytes suggest another size or pixel format, which would be read as nonsense.
  padded_size = Int(settings.height) * Int(stride)
  if not padded_size - padding <= pixels.size <= padded_size { fail :wrong_size }
  Raster { bytes: pixels, width: settings.width, height: settings.height, stride }
}
