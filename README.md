# Shot Change Finder
A library for C++ that divides a stream of raw picture frames into shots. It tells cuts, fades and
dissolves from camera flashes and quick pans, and picks a sharp, typical frame for each shot.

## Build it and try it
    stet release shotfinder.stet --lib c -o dist/c
    make -f hosts/cpp/Makefile

`dist/list_shots WIDTH HEIGHT FRAMES_PER_SECOND` is a small caller that reads raw 8-bit RGB frames,
such as a decoder's `rgb24` output. Here it gets one second of black and one of static:

    { head -c 1036800 /dev/zero; head -c 1036800 /dev/urandom; } | dist/list_shots 160 90 24

    kind,start,end,representative
    shot,0,24,12
    cut,24,24,
    shot,24,48,37

The last number varies with the static. Frames count from 0, and `end` is one past a segment's last
frame. A cut has no frames of its own.

## Call it
```cpp
#include <iostream>
#include "shot_finder.hpp"

int main() {
  auto print = [](const std::vector<shots::Segment> &segments) {
    for (const shots::Segment &s : segments) std::cout << name(s.kind) << ' ' << s.start << ' ' << s.end << '\n';
  };

  shots::Finder finder(shots::settings_for(160, 90, 24));
  for (int i = 0; i < 100; i++) {
    std::vector<uint8_t> rgb(160 * 90 * 3, i < 60 ? 40 : 200);  // Decode a frame here.
    print(finder.push(rgb.data(), rgb.size(), 160 * 3));         // The last number is the stride.
  }
  print(finder.finish());
}
```
    c++ -std=c++17 -Ihosts/cpp -Idist/c example.cpp dist/shotfinder_rt.o dist/shotfinder_try.o dist/c/libshotfinder.a -pthread -o example

- Frames may be any size. About 160 by 90 is enough, and larger ones show sharpness better.
- A segment comes back about seven seconds of film after it ends, and `finish` returns the rest.
- `settings_for` allows a quarter of a second for a flash and three seconds for a transition. To
  change those, set `longest_flash` and `longest_transition`, in frames. Lower ones shorten the wait.
- Above 30 frames a second, `settings_for` allows for a film of 24 pictures a second whose frames
  are repeated. For an animation that shows each drawing three times, set `repeats` to 2.
- A frame of the wrong size throws `std::invalid_argument`, and the finder carries on without it.
- Two hours at 160 by 90 take about half a minute on one core, and under 15 MB. The current shot
  adds a few hundred bytes for each of its frames.

[hosts/cpp/shot_finder.hpp](hosts/cpp/shot_finder.hpp) is the whole C++ interface, and
[NOTES.md](NOTES.md) has the finer rules.

## Which picture is the flash
Where two pictures take turns next to a cut, each for no longer than `longest_flash`, the frames
can't prove which is the flash. So **a frame of flat color is the flash rather than a picture, and
otherwise the brighter one is.** That only settles where the cut goes. Flashes within one shot make
no cut, whatever they show, and a flash between two different pictures is a shot of its own.

The rule has its limits:
- It's wrong if the real flash is the darker picture, or the real shot is the flat one, as with
  lightning in the dark. A cut next to such turns can come out at their other end.
- The finder sees how the turns end only if that's within about four seconds (`longest_transition`
  and a little more). Longer ones that start at a cut go by the rule even if the flat or brighter
  picture stays in the end, so it gets a cut where it first leaves and another where it comes to
  stay. If that picture was the shot before they started, or opens the film, it keeps all but their
  last four seconds.

## A light or a dissolve
**If the same scene stays in view and only gets brighter or darker, it's a light.** That's no
transition, and its frames stay in the shot, also while people or the camera move. A picture that
goes all the way, to a tenth of its contrast or less, isn't covered by this.

The rule has its limits:
- A real dissolve between two takes of the same view, one darker than the other, can look just like
  a light, and the frames can't settle which it is. It's taken for a light, so the two takes come
  back as one shot. The same goes for a cut between them, if little has moved.
- The scene is known by the parts of it that stay in view. If nearly all of it moves away or changes
  shape while the light changes, or the light changes color too, there may still be a dissolve.
- Two different scenes are harder to tell apart in black and white, where about 1 in 100 dissolves
  into or out of a dark shot is taken for a light.

## How it works
| In src/ | |
|-|-|
| thumbnail, margins, colors, texture, tone | Measure a frame, leaving out bars, logos and subtitles |
| blocks, picture | Compare pictures by their colors and by shifted blocks |
| flashes | Looks ahead to see whether the picture comes back |
| volleys | Settles which is the flash, where two pictures take turns next to a cut |
| cuts | Weighs a lasting change against how busy the scene is |
| fades, dissolves | Follow a picture out of a flat color, or out of a double exposure |
| patches | Finds the same scene again, after it has moved or under another light |
| lights | Tells a change of light from a dissolve or a cut |
| window | Holds the latest frames, and runs those stages in turn |
| timeline, representative | Gather frames into segments, and choose one frame for each shot |
| stillness, window_lemmas | Are only for the proofs that a flash makes no cut |

## What's proved
These hold for any frames and any settings. A frame's picture is what's measured from the pixels
that were pushed for it, and never changes. Two frames have the same picture if the same bytes were
pushed with the same stride.

**Segments**
- Every frame that's accepted is in exactly one shot or transition, and they come back in order.
- Shots and transitions take turns.
- A frame that ends up judged a fade or a dissolve is in a transition, and every other is in a shot.
  A transition is a fade exactly if one of its frames was judged to be.
- A cut is reported exactly where one ends up judged, just after a frame of a shot.
- Every shot has a representative, which is one of its own frames. It's never among the shot's first
  or last 12 frames, or its outer quarters if those are shorter. It was taken for a flash only if
  every frame that's left was.

**Flashes**
- If a still picture goes away for at most `longest_flash` frames and comes back, there's no cut
  from where it left to where it came back. This has no exceptions, but the picture has to be the
  same for more than twice `longest_flash` frames on each side, or as far as the film goes.
- That also holds for a picture that's seen for less time, if exactly the same one comes back. The
  exception is one that was itself taken for part of a flash, or that *gives way* to a picture in
  between, by the rule for which is the flash.
- Frames are taken for a flash only in a run of at most `longest_flash`, with an abrupt change,
  between two pictures that are alike in their shapes or their colors, or have patches in common.
- Frames give way only in turns that start with the likelier flash of two pictures, and in which
  nothing stays for more than `longest_flash` frames. There has to be a cut just before the turns or
  at their end, though that cut may then move or go. The frames up to a flash's length before the
  turns give way with them.
- A frame that's taken for a flash stays one, unless an earlier frame gives way.

**Safety**
- A frame is refused exactly when its size or stride doesn't fit the settings, and then nothing
  changes.
- No index is out of range, and no sum of whole numbers overflows or wraps, apart from the count of
  frames at 2^63.

That a frame rate's lengths fit in the settings is checked at run time instead. The C++ wrapper
would throw if they didn't, as it does if memory runs out.

## What's only tested
Judging the frames is only tested, and a finder that never found a transition would meet every
claim above. So the proofs keep a representative clear of the transitions and flashes that were
found, and not of one that was missed, and it's tests that show that flashes don't move or hide a
cut. Also only tested are:
- what's measured from the pixels, including how alike two different pictures are, and that the
  padding between rows is ignored
- a flash after which the picture has moved or is grainy, and that a flash makes no fade or dissolve
- that a film has the same edit when its pictures are repeated for a higher frame rate
- telling a light or a pan from a transition. The two limits of the rule for a light, 85% of the
  brightness and a tenth of the contrast, are tested from both sides
- the choice of a sharp and typical frame
- all of the C++

Many limits in src/ were set by trial, and can move some way with every test passing.

All of the test footage is made up, and **no real film has been tried**. test/hosts.sh renders half
an hour with a known edit, with actors, shake, zooms, grain and dark scenes. It was among the films
that the library was tuned on, so expect real ones to score lower.

| | In the film | Found | False |
|-|-:|-:|-:|
| Cuts | 423 | 423 | 0 |
| Fades | 59 | 58 | 0 |
| Dissolves | 114 | 104 | 2 |

None of its 154 flashes makes a cut, and 2 of its 102 whip pans make those false dissolves. A
dissolve between two fast-moving shots is the likeliest thing to be missed, or to have an end
that's some frames out.

Drawn scenes with volleys of flashes around their cuts, and short fades with no blank frame, come
back exactly if their pictures are still and in daylight. A short fade of a very dark or fast-moving
picture can be missed. So can a cut on a flash, from a very busy shot to one with the same colors.

Of drawn scenes with assorted movement and a changing light, about 1 in 100 still gets a false
dissolve. A light that's switched on a very soft picture makes a cut about 2 times in 100.

These were also seen in drawn scenes. NOTES.md asks the owner about those that are a choice.

| What's drawn | What can go wrong | How often |
|-|-|-:|
| The longest flash over a quick pan that follows an actor | It makes cuts | 1 in 400 |
| A flash of any kind over a very busy scene | It splits the shot | 1 in 80 |
| A flash in a dissolve | The dissolve is cut short, or becomes cuts | 1 in 25 |
| A whip pan of up to a frame's width in each frame | It makes a cut or a dissolve | 1 in 20 |
| The same, up, down or on a slant | The same | 1 in 6 |
| A jump cut in which only the actor has moved | It's missed | 1 in 2 |
| A cut between two lines of titles on black | It's missed | 9 in 10 |
| A cut between plain cards, with the widest bars on all four sides | It's missed | 1 in 5 |
| A shot of 2 to 10 frames between a fade and a dissolve | It joins the fade | 1 in 3 |
| A fade to black with heavy grain, of 4 to 16 levels | It's a dissolve to a black shot | 4 in 5 |
| A shot that's dim and blurred for nearly half its length | Grain gets a dim frame chosen | 1 in 6 |
