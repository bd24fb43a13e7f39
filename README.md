# Shot Change Finder
This is a library for C++ that divides a film into its shots, so that an editor can recut a film
whose project files are lost. You push raw picture frames, and it returns the shots and the cuts,
fades and dissolves between them. It tells those from camera flashes and quick pans, and picks a
sharp, typical frame to represent each shot. It can also write edit lists, which lay the film on a
timeline already divided.

## Divide a film
Build the library and its small caller from the project's top:

    stet release shotfinder.stet --lib c -o dist/c
    make -f hosts/cpp/Makefile dist/list_shots

`dist/list_shots WIDTH HEIGHT FRAMES_PER_SECOND` reads raw 8-bit RGB frames, such as a decoder's
`rgb24` output. Here it gets a film of 48 dark frames and 60 light ones:

    head -c 2073600 /dev/zero | tr '\0' '\050' >film.rgb
    head -c 2592000 /dev/zero | tr '\0' '\310' >>film.rgb
    dist/list_shots 160 90 24 <film.rgb

It prints one line for each *segment*, which is a shot or a transition:

    kind,start,end,representative
    shot,0,48,24
    cut,48,48,
    shot,48,108,78

Frames count from 0, and `end` is one past a segment's last frame. A cut has no frames of its own.
The rate may be a fraction of whole numbers, like 24000/1001. Frames may be any size. About 160 by
90 is enough, and larger ones show sharpness better.

## What's proved and what's only tested
The finder first *judges* whether each frame is a cut, a flash, or part of a fade or a dissolve.
Then it gathers the frames into segments. These things are proved for any frames and any settings,
and [the last section](#just-what-is-proved) says them exactly:
- Every frame is in exactly one shot or transition, and those follow what was judged.
- Each shot's representative is one of its own frames.
- A brief flash makes no cut if the very same picture stays for a while on both sides of it.
- The edit lists' events give each frame once, apart from any that you ask to leave out, and each
  timecode names one frame.
- A frame or a segment that's refused changes nothing, and no index is out of range.

**That it judges rightly is only tested,** apart from the rules for flashes. A finder that never
found a transition would meet every proof, and a fade that it misses stays in a shot, where one of
its frames may be the representative. These are only tested too:
- a flash over grain or movement, as in most real film, and that a flash makes no fade or dissolve,
  and doesn't move or hide a real cut
- all that's measured from the pixels, that the padding between rows is ignored, and the choice of a
  sharp and typical frame
- that frames are judged the same with any margin, so that a margin takes none out of a fade or a
  dissolve, and the same when pictures are repeated for a higher frame rate
- which frame is kept of a shot that's too short for a margin on both sides
- that every call returns, how long it takes, and how soon segments come back
- an edit list's text, including that each timecode is in its right place. It's compared with a
  model that counts one frame at a time, but **no editing program has read a list**
- how many frames each rate counts and skips, which margins, names, rates and starts are refused,
  and just which segments could exist
- all of the C++, including the options and the writing of files

All of the test footage is made up, and **no real film has been tried**. test/hosts.sh renders half
an hour with a known edit, with actors, shake, zooms, grain and dark scenes. In it, the finder finds
all 423 cuts, 58 of 59 fades and 104 of 114 dissolves. It reports no false transition, despite 154
flashes and 102 whip pans. The library was tuned on that film among others, so expect real ones to
score lower, and see [the films that still go wrong](#films-that-still-go-wrong). Many limits in
src/ were set by trial, and can move some way with every test passing.

## Call it from C++
[hosts/cpp/shot_finder.hpp](hosts/cpp/shot_finder.hpp) is the whole interface. Save this as
example.cpp, and build it with the command below it.
```cpp
#include <iostream>
#include "shot_finder.hpp"

int main() {
  auto print = [](const std::vector<shots::Segment> &segments) {
    for (const shots::Segment &s : segments) std::cout << name(s.kind) << ' ' << s.start << ' ' << s.end << '\n';
  };

  shots::Finder finder(shots::settings_for(160, 90, 24));
  for (int i = 0; i < 100; i++) {
    std::vector<uint8_t> rgb(160 * 90 * 3, i < 60 ? 40 : 200);  // Decode a frame here.
    print(finder.push(rgb.data(), rgb.size(), 160 * 3));         // The last number is the stride.
  }
  print(finder.finish());
}
```
    c++ -std=c++17 -Ihosts/cpp -Idist/c example.cpp dist/shotfinder_rt.o dist/shotfinder_try.o dist/c/libshotfinder.a -pthread -o example

A segment comes back about seven seconds of film after it ends, and `finish` returns the rest. A
frame of the wrong size throws `std::invalid_argument`, and the finder carries on without it. Two
hours at 160 by 90 take about half a minute on one core, and under 20 MB. The current shot adds a
few hundred bytes for each of its frames.

You can change these settings before you make the `Finder`. All are in frames.

| Setting | Usually | What it is |
|-|-|-|
| `longest_flash` | A quarter of a second | The longest brief flash. A lower one shortens the wait |
| `longest_transition` | Three seconds | The allowance for a dissolve, or for each part of a fade. A lower one shortens the wait |
| `repeats` | 0, or above 30 frames a second enough for a film of 24 pictures | How many more frames a picture may be shown for. Set 2 for an animation that shows each drawing three times |
| `margin` | 0 | See below. One that's out of range throws `std::invalid_argument` |

## The caller's options
These go in any order after the three numbers.

| Option | |
|-|-|
| `--margin FRAMES` | Widens each fade and dissolve, by a whole number from 0 to 48 |
| `--edl CLIP` | Names the film's file, and also writes CMX 3600 lists in the current folder, as `CLIP.1.edl`, `CLIP.2.edl` and so on |
| `--start TIMECODE` | Is the first frame's, and 00:00:00:00 unless given. A semicolon, as in `'01:00:00;00'`, asks for drop frame, at 29.97 or 59.94 only |
| `--shots-only` | Leaves fades and dissolves out of the lists, and closes the gaps |

| Exit | When | What's left |
|-|-|-|
| 2 | An option is unknown, repeated or lacks its value, or one of the last two has no `--edl`. The margin, the rate or the start won't do. The clip's name is empty, or has a slash or a control character | No file, and no frame is read |
| 1 | An event's out would be 24:00:00:00 or later. A list can't be written, or its file already exists | The events before it, whole |
| 1 | The input ends partway through a frame | Lists of all the whole frames |

### A margin
A dissolve between moving shots may be found a little short, which leaves a ghost of one shot in the
other. A margin gives up some clean frames to be rid of it. With a margin of 4, a dissolve of 96–108
becomes 92–112, in the edit lists too.
- Each fade and dissolve takes that many frames from the shot on each side, keeps its kind, and
  comes back up to twice that many frames later. A cut gets none.
- **A shot always keeps one frame,** so no shot, cut or transition is lost. If it's too short for
  its margins, that's the frame farthest from its fades and dissolves. It **may be a flash,** or
  still have a ghost.
- A representative is chosen from what's left of its shot, as if it had no other frames.

### Edit lists
`dist/list_shots 160 90 24 --edl lagos.mov <film.rgb` writes this to lagos.mov.1.edl:

    TITLE: lagos.mov 1
    FCM: NON-DROP FRAME

    001  AX       AA/V  C        00:00:00:00 00:00:02:00 00:00:00:00 00:00:02:00
    * FROM CLIP NAME: lagos.mov
    * SHOT
    * LOC: 00:00:01:00 RED     REPRESENTATIVE

    002  AX       AA/V  C        00:00:02:00 00:00:04:12 00:00:02:00 00:00:04:12
    * FROM CLIP NAME: lagos.mov
    * SHOT
    * LOC: 00:00:03:06 RED     REPRESENTATIVE

- Each shot, fade and dissolve is one event of type C, noted SHOT, FADE or DISSOLVE. A cut has none.
- The timecodes are in and out in the film, and then on the timeline, which also begins at the
  start. An out is one past the last frame.
- A list holds 999 events. The next has its own heading and numbers from 001, and its timecodes
  carry on. With no events, there's one list with just its heading.
- The rate has to be 24, 25, 30, 48, 50, 60, 24000/1001, 30000/1001 or 60000/1001. The last three
  may be written 23.976, 29.97 and 59.94, and count 24, 30 and 60 frames to a timecode's second.
- Drop frame skips frame numbers 00 and 01, or 00 to 03 at 59.94, at the start of each minute but
  every tenth.

In your own tool, `EditLists` makes the text as the segments come back, and you save it:
```cpp
shots::EditLists lists({"lagos.mov", 30000.0 / 1001, "01:00:00;00", /* shots_only */ false});
std::map<int64_t, std::string> texts;  // By the list's number.
auto keep = [&](const shots::Piece &piece) { texts[piece.list] += piece.text; };

keep(lists.opening());
for (const shots::Segment &segment : segments) {  // From each `push`, and then from `finish`.
  if (auto piece = lists.add(segment)) keep(*piece);
}
```
A bad name, rate, start or segment throws `std::invalid_argument`, and an event that would reach
24:00:00:00 throws `std::out_of_range`.

## How frames are judged
These rules settle what the frames alone can't. [NOTES.md](NOTES.md) has their thresholds, and some
finer rules.

- **Flashes.** A flash may show anything, and belongs to the shot around it. One between two
  different pictures is a shot of its own. Where two pictures take quick turns next to a cut, a flat
  one is the flash, and otherwise the brighter one is. That only settles where the cut goes.
- **Crowds.** A flash makes no cut if the scene is very busy on both sides, and its colors differ by
  no more than they would at the pace that they were changing just before and after.
- **Lights.** If the same scene stays in view and only gets brighter or darker, that's no
  transition, even if it's sudden, or people or the camera move.
- **Fades.** A picture that keeps dimming, frame after frame, right up to black is a fade, even if
  its last step is the largest, as in a fade that's even in light. The same goes for a fade in. One
  that dims part of the way, stays there and then goes black at once is a light and a cut.
- **Landscapes.** A picture that fills the bottom fifth of the frame from side to side is scenery,
  so that frame isn't blank. A landscape under a clear sky is a shot, and a title in its sky is a
  caption. A fade under subtitles or a logo is still a fade.
- **Title cards.** Where the picture is only lettering on a plain ground, and other lettering
  replaces it at once and stays for longer than a flash, that's a cut. So is lettering that comes on
  over the bare ground, or goes off. One card may also dissolve into another, whatever their
  grounds. Rolling credits, a line that's added or taken off, captions, subtitles and logos make no
  transition.
- **Whip pans.** A passage of under 12 pictures that's streaked in any one direction and keeps the
  scene's colors is a whip pan, and is part of its shot.

## Films that still go wrong
None of these gives a warning, and the counts are of drawn films. After test/hard_cases.sh has built
it, `dist/hard/hard_cases_test 400` draws 400 films of each hard case, and counts the right ones.

**A cut is missed or misplaced:**
- in a jump cut where only the actor has moved (1 in 2), or the same view is reframed or darker
- between landscapes with much the same sky, or into a whip pan of another scene (9 of 40)
- around a real insert or a card that's as brief as a flash, or a run of two-frame shots
- between cards with a border, a vignette or the widest bars, lettering as bright as its ground, or
  a colored band over their bottom 20 rows of 90 (40 of 40)
- on a flash between very busy shots (1 in 10), or amid other flashes (27 of 400). Two frames after
  another flash, a cut on a flash to a moving shot in the same colors was missed in 3 of 40
- next to quick turns in which the flash is the darker picture or the shot is the flat one, as with
  lightning in the dark

**A fade is missed, broken up or found short:**
- under a speck of dust, a scratch, a watermark or a band that fills the bottom fifth, or on a print
  that flickers or has grain in its bars
- if its picture is very dark, moves quickly or is a colored card, or goes from plain white to black
- before a cut in its middle, or beside a long pause with grain or movement (26 of 400)

**A dissolve is missed or found short:**
- between moving shots (75 of 400), and more often with a flash in it (114 of 400)
- between two landscapes, into a darker take of the same view, or now and then into a dark shot in
  black and white
- between cards with weave or heavy grain (18 of 400), or next to rolling credits
- if it's additive, is in upright phone video or lasts six seconds. A wipe is never found
- if it's short and is next to a card or a landscape, when it may come back as a cut or a fade

**A shot is split:**
- by a long, blurred pan (38 of 40), a whip pan over stripes or into other colors, or a tracking
  shot behind a round mask
- by a pan onto a plain wall, an exit from a black stage, or going far out of focus
- by a short false fade, in a pan over a landscape whose top 70 of 90 rows are plain sky (6 of 60 at
  10 pixels a frame, and 1 of 60 at 1 pixel)
- by a large title over a picture, or credits that roll over 5 pixels a frame or leave the frame
  empty behind a flash
- by a white flash that dies away evenly, at a cut or for longer than `longest_flash`, or by flashes
  over a crowd or quick movement (2 in 100)
- by a light that changes color, changes as nearly everything moves, or is switched on a very soft
  picture

**A shot is lost or badly represented:**
- A landscape above a black bar, or a silhouette, counts as blank, so a fade can swallow it.
- A shot of a few frames may come back as a dissolve, or join a fade beside it.
- A frame that's spoiled by a flashbulb or a dropout may be chosen as the sharpest.

## How it works
| In src/ | |
|-|-|
| thumbnail, crop, colors, texture, tone, grain | Measure a frame, leaving out bars, logos, subtitles and grain |
| blocks, patches, picture | Compare pictures by their colors, by shifted blocks and by patches that have moved |
| frame, limits, window | Hold the latest frames, and run the stages below within the caller's lengths |
| flashes, volleys, mixes | Look ahead to see whether the picture comes back, or a dissolve goes on |
| cuts | Weighs a lasting change against how busy the scene is |
| fades, ramps, pauses, fade_steps | Follow a picture out of a flat color, and count the frames at its bottom |
| dissolves, blends | Find a frame that's half of two pictures, and follow it outward |
| lettering, cards, captions, land | Know title cards, captions and landscapes |
| lights, slopes, whips | Know a change of light and a whip pan |
| timeline, representative | Gather frames into segments, give transitions their margins, and choose one frame for each shot |
| timecode, events, edit_lists | Name frames, lay segments on a timeline, and make the lists' text |
| stillness, crowds, flash_lemmas, window_lemmas | Are only for the proofs about flashes |

## Just what is proved
**Segments**
- Every frame that's accepted is in exactly one shot or transition, and they come back in order.
- Shots and transitions take turns.
- A frame that's judged a fade or a dissolve is never in a shot. Every other frame is in one, unless
  a margin takes it. A transition is a fade exactly if one of its frames was judged to be.
- A fade or a dissolve takes exactly the margin from the shot on each side. It may take less if that
  shot is down to one frame, and it never takes a whole shot.
- Every cut that's judged is reported, and no other, except that there's none at the film's start or
  straight after a fade or a dissolve.
- Every shot has a representative, which is one of its own frames. It's never among the shot's first
  or last 12 frames, or its outer quarters if those are shorter. It's a frame that was judged a
  flash only if all the frames between those ends were.

**Flashes**

Here "the same picture" means the very same bytes, pushed with the same stride.
- If a picture goes away for at most `longest_flash` frames and the same picture comes back, there's
  no cut from where it left to where it came back.
- That has no exceptions if the picture stays the same for more than twice `longest_flash` frames on
  each side, or as far as the film goes. A briefer picture may get a cut if it was itself judged a
  flash, or if it *gives way*, which is to be taken for the flash where two pictures take turns.
- A picture gives way only where it takes quick turns with another next to a cut, or up to a flash's
  length before such turns. No turn lasts more than `longest_flash` frames, and the first is of the
  flat or brighter picture. That cut may then move or go.
- A run of frames is judged a flash only if it lasts at most `longest_flash` and has an abrupt
  change. The pictures on its two sides also have to measure as alike, as two stages of a dissolve,
  or as a crowd.
- They measure as a crowd only if the scene is busy on both sides, and its colors could have changed
  that much at the pace that they had just before and after. src/crowds.stet has the exact limit.
- A frame that's judged a flash stays one, unless an earlier frame gives way.

**Edit lists**
- Played in order, the events give every frame of the accepted segments exactly once, or with shots
  only every frame of the shots and no other. They fill the timeline from the start, with no gap or
  overlap, and each is as long there as in the film.
- Each shot's event has a marker, and no other does. The frame that plays there is its
  representative.
- A segment is refused exactly when it doesn't start where the last ended, couldn't exist, or has an
  event that would reach 24:00:00:00, and then nothing changes. Any that the finder returns could
  exist.
- Each event is given to one list, and a list gets 999 before the next begins.
- Each frame of a day has one timecode, and each timecode that exists names one frame. They go up
  one at a time from 00:00:00:00, apart from the numbers that drop frame skips, which never appear.
  A timecode's text reads back as the same timecode, and the first frame's is the start.

**Safety**
- A frame is refused exactly when its size or stride doesn't fit the settings, and then nothing
  changes.
- No index is out of range, and no sum of whole numbers overflows or wraps, apart from the count of
  frames at 2^63.

That a frame rate's lengths fit in the settings is checked at run time instead. The C++ wrapper
would throw if they didn't, as it does if memory runs out.
