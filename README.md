# Shot Change Finder
A library for C++ that divides a stream of raw picture frames into shots. It tells cuts, fades and
dissolves from camera flashes and quick pans, and picks a sharp, typical frame for each shot.
It also writes edit lists, which lay the film on a timeline already divided.

## Build it and try it
    stet release shotfinder.stet --lib c -o dist/c
    make -f hosts/cpp/Makefile

`dist/list_shots WIDTH HEIGHT FRAMES_PER_SECOND` is a small caller that reads raw 8-bit RGB frames,
such as a decoder's `rgb24` output. Here it gets one second of black and one of static:

    { head -c 1036800 /dev/zero; head -c 1036800 /dev/urandom; } | dist/list_shots 160 90 24

    kind,start,end,representative
    shot,0,24,12
    cut,24,24,
    shot,24,48,37

The last number varies with the static. Frames count from 0, and `end` is one past a segment's last
frame. A cut has no frames of its own. The rate may be a fraction of whole numbers, like 24000/1001.

## Call it
```cpp
#include <iostream>
#include "shot_finder.hpp"

int main() {
  auto print = [](const std::vector<shots::Segment> &segments) {
    for (const shots::Segment &s : segments) std::cout << name(s.kind) << ' ' << s.start << ' ' << s.end << '\n';
  };

  shots::Finder finder(shots::settings_for(160, 90, 24));
  for (int i = 0; i < 100; i++) {
    std::vector<uint8_t> rgb(160 * 90 * 3, i < 60 ? 40 : 200);  // Decode a frame here.
    print(finder.push(rgb.data(), rgb.size(), 160 * 3));         // The last number is the stride.
  }
  print(finder.finish());
}
```
    c++ -std=c++17 -Ihosts/cpp -Idist/c example.cpp dist/shotfinder_rt.o dist/shotfinder_try.o dist/c/libshotfinder.a -pthread -o example

- Frames may be any size. About 160 by 90 is enough, and larger ones show sharpness better.
- A segment comes back about seven seconds of film after it ends, and `finish` returns the rest.
- `settings_for` allows a quarter of a second for a flash and three seconds for a transition. To
  change those, set `longest_flash` and `longest_transition`, in frames. Lower ones shorten the
  wait.
- Above 30 frames a second, `settings_for` allows for a film of 24 pictures a second whose frames
  are repeated. For an animation that shows each drawing three times, set `repeats` to 2.
- A frame of the wrong size throws `std::invalid_argument`, and the finder carries on without it.
- Two hours at 160 by 90 take about half a minute on one core, and under 20 MB. The current shot
  adds a few hundred bytes for each of its frames.

[hosts/cpp/shot_finder.hpp](hosts/cpp/shot_finder.hpp) is the whole C++ interface, and
[NOTES.md](NOTES.md) has the finer rules.

## A margin for fades and dissolves
A dissolve between moving shots may be found a little short, which leaves a ghost of one shot in the
other. A margin gives up some clean frames to be rid of it. It's a whole number from 0 to 48, and
it's 0 unless you set it:

    dist/list_shots 160 90 24 --margin 4 < frames.rgb

| Margin | Shot | Dissolve | Shot |
|-|-|-|-|
| 0 | 0–96 | 96–108 | 108–204 |
| 4 | 0–92 | 92–112 | 112–204 |

- Each fade and dissolve takes that many frames from the shot on each side, and keeps its kind. Cuts
  get none, and frames are judged just as they are without it.
- **A shot always keeps one frame,** so no shot, cut or transition is lost. If it's too short for
  its margins, that's the frame farthest from its fades and dissolves, so it's the middle one if
  there's one on each side. That frame **may be a flash,** or still have a ghost.
- A representative is chosen from what's left of its shot.
- The margin is in the segments, so it's in the edit lists too, and `--shots-only` leaves it out.
- `--margin` goes anywhere among the options, with or without `--edl`. If it's repeated, or its
  value is missing or isn't one of those numbers, that's exit 2, with no file and no frame read.
- In your own tool, set `margin` in the settings before you make the `Finder`, which throws
  `std::invalid_argument` if it's out of range. A fade or a dissolve then comes back up to twice
  that many frames later.

## Edit lists
The small caller takes three more options, in any order after its numbers. It prints the same with
them.

| Option | |
|-|-|
| `--edl CLIP` | Names the film's file, and writes CMX 3600 lists in the current folder, as `CLIP.1.edl`, `CLIP.2.edl` and so on |
| `--start TIMECODE` | Is the first frame's, and 00:00:00:00 unless given. A semicolon, as in `'01:00:00;00'`, asks for drop frame, at 29.97 or 59.94 only |
| `--shots-only` | Leaves out fades and dissolves, and closes the gaps |

Here it gets 48 dark frames and 60 light ones, and writes lagos.mov.1.edl:

    { head -c 2073600 /dev/zero | tr '\0' '\050'; head -c 2592000 /dev/zero | tr '\0' '\310'; } |
      dist/list_shots 160 90 24 --edl lagos.mov

    TITLE: lagos.mov 1
    FCM: NON-DROP FRAME

    001  AX       AA/V  C        00:00:00:00 00:00:02:00 00:00:00:00 00:00:02:00
    * FROM CLIP NAME: lagos.mov
    * SHOT
    * LOC: 00:00:01:00 RED     REPRESENTATIVE

    002  AX       AA/V  C        00:00:02:00 00:00:04:12 00:00:02:00 00:00:04:12
    * FROM CLIP NAME: lagos.mov
    * SHOT
    * LOC: 00:00:03:06 RED     REPRESENTATIVE

- Each shot, fade and dissolve is one event of type C, noted SHOT, FADE or DISSOLVE. A cut has none.
- The timecodes are in and out in the film, and then on the timeline, which also begins at the
  start. An out is one past the last frame. Each shot has a marker on its representative.
- A list holds 999 events. The next has its own heading and numbers from 001, and its timecodes
  carry on. With no events, there's one list with just its heading.
- The rate has to be 24, 25, 30, 48, 50, 60, 24000/1001, 30000/1001 or 60000/1001. The last three
  may be written 23.976, 29.97 and 59.94, and count 24, 30 and 60 frames to a timecode's second.
- Drop frame skips frame numbers 00 and 01, or 00 to 03 at 59.94, at the start of each minute but
  every tenth.

| Exit | When | What's left |
|-|-|-|
| 2 | Any other rate, or a start that's malformed or doesn't exist. A clip's name that's empty, or has a slash or a control character. An option that's unknown, repeated or lacks its value, or one of the last two without `--edl` | No file, and no frame is read |
| 1 | An event's out would be 24:00:00:00 or later. A list can't be written, or its file already exists, and is never overwritten | The events before it, whole |
| 1 | The input ends partway through a frame | Lists of all the whole frames |

In your own tool, `EditLists` makes the text as the segments come back, and you save it:
```cpp
shots::EditLists lists({"lagos.mov", 30000.0 / 1001, "01:00:00;00", /* shots_only */ false});
std::map<int64_t, std::string> texts;  // By the list's number.
auto keep = [&](const shots::Piece &piece) { texts[piece.list] += piece.text; };

keep(lists.opening());
for (const shots::Segment &segment : segments) {  // From each `push`, and then from `finish`.
  if (auto piece = lists.add(segment)) keep(*piece);
}
```
A bad name, rate or start throws `std::invalid_argument`. So does a segment that doesn't start where
the last ended (the first at 0) or couldn't exist, and an event that would reach 24:00:00:00 throws
`std::out_of_range`. A segment that's refused changes nothing.

## Which picture is the flash
Where two pictures take turns next to a cut, each for no longer than `longest_flash`, the frames
can't prove which is the flash. So **a frame of flat color is the flash rather than a picture, and
otherwise the brighter one is.** That only settles where the cut goes. Flashes within one shot make
no cut, whatever they show, and a flash between two different pictures is a shot of its own.

The rule has its limits:
- It's wrong if the real flash is the darker picture, or the real shot is the flat one, as with
  lightning in the dark. A cut next to such turns can come out at their other end.
- The finder sees how the turns end only if that's within about four seconds (`longest_transition`
  and a little more). Longer ones that start at a cut go by the rule even if the flat or brighter
  picture stays in the end, so it gets a cut where it first leaves and another where it comes to
  stay. If that picture was the shot before they started, or opens the film, it keeps all but their
  last four seconds.

## A light or a dissolve
**If the same scene stays in view and only gets brighter or darker, it's a light.** That's no
transition, and its frames stay in the shot, also while people or the camera move. A picture that
goes all the way, to a tenth of its contrast or less, isn't covered by this.

The rule has its limits:
- A real dissolve between two takes of the same view, one darker than the other, can look just like
  a light, and the frames can't settle which it is. It's taken for a light, so the two takes come
  back as one shot. The same goes for a cut between them, if little has moved. That's only if the
  darker has under 85% of the other's brightness.
- The scene is known by the parts of it that stay in view. If nearly all of it moves away or changes
  shape while the light changes, or the light changes color too, there may still be a dissolve.
- Two different scenes are harder to tell apart in black and white, where about 1 in 100 dissolves
  into or out of a dark shot is taken for a light.

## A fade or a cut to black
**A picture that keeps dimming, frame after frame, right up to black is a fade, even if its last
step is the largest.** The same goes for a fade in. That covers a fade that's even in light, at any
usual gamma. One that dims part of the way, stays there and then goes black at once is a light and a
cut.

The rule has its limits:
- A light that's still dimming when the film cuts to black is taken for a fade.
- It takes two dimmed pictures or more, and the last has to be under 85% of the whole one.
- The last has stayed if it's shown three times, apart from what `repeats` allows for.
- There has to be a black frame, with a level of 20 or less. A fade to another color, or one that
  has no blank frame, is found only if its steps are about even.
- The bright end of such a fade changes slowly, so movement can hide some of it.

## A landscape or a blank frame
The bottom of a frame is where subtitles go, so its shapes are usually ignored. But **a picture that
fills the bottom fifth of the frame from side to side is scenery, so that frame isn't blank.** A
landscape under a clear sky is a shot, and a title in its sky is a caption. A fade
under subtitles or a logo is still a fade.

The rule has its limits:
- The land has to differ from the sky by about 8 levels or more, in each of its rows and at both of
  its sides. Its own fades are found from about twice that.
- It has to reach the frame's bottom edge, and not be black in both corners. So above a black
  bar, or as a silhouette, it still counts as blank. So does scenery that's only at the top, or
  that's under a black sky between bars at the sides.
- A band or a block of lettering that fills the bottom fifth, with no gap, is scenery too. A fade
  behind it may come back as dissolves.
- A dissolve from one landscape to another is missed, and so is a cut if they have much the same
  sky. A dissolve of three frames or fewer to or from a landscape may come back as a fade.

## Title cards
**Where the picture is only lettering on a plain ground, and other lettering replaces it at once and
stays for longer than a flash, that's a cut.** So is lettering that comes on at once over the bare
ground, or goes off. If one card dissolves into another, that's a dissolve, whatever their grounds.
Rolling credits, a line that's added to a card or taken off it, a caption over a picture, subtitles
and logos make neither.

The rule has its limits:
- The ground has to be one flat brightness, apart from grain, and fill a third of the picture. Over
  a vignette or a pattern, lettering is a caption. Over a picture that's nearly black, it's a card.
- Letters have to be about 5 by 7 pixels or more at 160 by 90, and some 50 levels brighter or darker
  than the ground. A card needs about three of them, and a change of just one may be missed.
- A line that reaches into the top 15% or the bottom 23% of the frame is a logo or a subtitle. One
  that's wholly between those is a card's, if the ground is plain.
- The same words in a place that's straight above, below or beside the old one have only moved.
- One of the two cards has to be at rest. Credits that roll more than about 5 pixels a frame, or
  that leave the frame empty behind a flash, may make a cut.
- A dissolve may be missed or found short if its cards weave, or have heavy grain and faint
  lettering. One into or out of rolling credits isn't looked for.

## Whip pans
**A whip pan in any direction is part of its shot.** Where the frames can't settle it, a passage of
under 12 pictures that's streaked one way and keeps the scene's colors is a whip pan.

The rule has its limits:
- A real cut into or out of such a passage is hidden, if the other shot has like colors. So is a
  streaked shot of under 12 pictures between two such shots.
- A swing that's evenly streaked for 12 pictures or more isn't covered.
- Nor is one that goes from a sharp frame to much darker or other colors in a single step.
- Streaks are hard to see in a scene that's very soft, or is strongly striped itself.

## A flash over a crowd
**If the scene is very busy on both sides of a brief flash, and such movement could have made the
change, there's no cut.** It could have if the colors differ by no more than they would at the pace
that they were changing just before and after.

The rule has its limits:
- It may hide a real cut between two very busy shots, the more so the longer the flash is. Of drawn
  cuts on the longest flash between two quick pans with an actor, 1 in 10 is hidden.
- The scene has to be seen moving on both sides, so the rule doesn't cover a flash that's followed
  by just one frame of its shot. A lull on either side can leave the cuts in.

## How it works
| In src/ | |
|-|-|
| thumbnail, crop, colors, texture, tone, grain | Measure a frame, leaving out bars, logos, subtitles and grain |
| land | Tells scenery from subtitles at the bottom of a frame |
| blocks, picture | Compare pictures by their colors and by shifted blocks |
| flashes | Looks ahead to see whether the picture comes back |
| volleys | Settles which is the flash, where two pictures take turns next to a cut |
| cuts | Weighs a lasting change against how busy the scene is |
| lettering, cards, captions | Read a title card, find where another replaces it or is mixed in, and overlook a caption |
| slopes, whips | Measure streaks, and know a whip pan by them |
| mixes | Tells whether a dissolve goes on behind a flash |
| fades, dissolves | Follow a picture out of a flat color, or out of a double exposure |
| ramps, pauses, fade_steps | Follow a fade's ramp, count the frames at its bottom, and step over what only looks like a cut |
| patches | Finds the same scene again, after it has moved or under another light |
| lights | Tells a change of light from a dissolve or a cut |
| limits | Holds the lengths that those stages go by |
| window | Holds the latest frames, and runs those stages in turn |
| timeline, representative | Gather frames into segments, give transitions their margins, and choose one frame for each shot |
| timecode, events, edit_lists | Name frames, lay segments on a timeline, and make the lists' text |
| stillness, crowds, flash_lemmas, window_lemmas | Are only for the proofs about flashes |

## What's proved
The finder first *judges* each frame: is it a cut, a flash, or part of a fade or a dissolve? Then it
gathers the frames into segments. **That it judges rightly is only tested,** apart from the rules
for flashes below. A finder that never found a transition would meet all of these rules, and a fade
that it misses stays in a shot, where one of its frames may be the representative.

The rules hold for any frames and any settings.

**Segments**
- Every frame that's accepted is in exactly one shot or transition, and they come back in order.
- Shots and transitions take turns.
- A frame that's judged a fade or a dissolve is never in a shot. Every other frame is in one, unless
  a margin takes it. A transition is a fade exactly if one of its frames was judged to be.
- A fade or a dissolve takes exactly the margin from the shot on each side. It may take less if that
  shot is down to one frame, and it never takes a whole shot.
- Every cut that's judged is reported, and no other, except that there's none at the film's start or
  straight after a fade or a dissolve.
- Every shot has a representative, which is one of its own frames. It's never among the shot's first
  or last 12 frames, or its outer quarters if those are shorter. It's a frame that was judged a
  flash only if all the frames between those ends were.

**Flashes**

Here "the same picture" means the very same bytes, pushed with the same stride. A flash over grain
or movement, as in most real film, is only tested.
- If a picture goes away for at most `longest_flash` frames and the same picture comes back, there's
  no cut from where it left to where it came back.
- That has no exceptions if the picture stays the same for more than twice `longest_flash` frames on
  each side, or as far as the film goes. A briefer picture may get a cut if it was itself judged a
  flash, or if it *gives way*, which is to lose by the rule in "Which picture is the flash".
- A picture gives way only where it takes quick turns with another next to a cut, or up to a flash's
  length before such turns. No turn lasts more than `longest_flash` frames, and the first is of the
  flat or brighter picture. That cut may then move or go.
- A run of frames is judged a flash only if it lasts at most `longest_flash` and has an abrupt
  change. The pictures on its two sides also have to measure as alike, as two stages of a dissolve,
  or as a crowd.
- They measure as a crowd only if the scene is busy on both sides, and its colors could have changed
  that much at the pace that they had just before and after. src/crowds.stet has the exact limit.
- A frame that's judged a flash stays one, unless an earlier frame gives way.

**Edit lists**
- Played in order, the events give every frame of the accepted segments exactly once, or with shots
  only every frame of the shots and no other. They fill the timeline from the start, with no gap or
  overlap, and each is as long there as in the film.
- Each shot's event has a marker, and no other does. The frame that plays there is its
  representative.
- A segment is refused exactly when it doesn't start where the last ended, couldn't exist, or has an
  event that would reach 24:00:00:00, and then nothing changes. Any that the finder returns could
  exist.
- Each event is given to one list, and a list gets 999 before the next begins.
- Each frame of a day has one timecode, and each timecode that exists names one frame. They go up
  one at a time from 00:00:00:00, apart from the numbers that drop frame skips, which never appear.
  A timecode's text reads back as the same timecode, and the first frame's is the start.

**Safety**
- A frame is refused exactly when its size or stride doesn't fit the settings, and then nothing
  changes.
- No index is out of range, and no sum of whole numbers overflows or wraps, apart from the count of
  frames at 2^63.

That a frame rate's lengths fit in the settings is checked at run time instead. The C++ wrapper
would throw if they didn't, as it does if memory runs out.

## What's only tested
Judging the frames is only tested, and [REVIEWS.md](REVIEWS.md) lists films that it got wrong.
Some of those are still wrong, and its first paragraph says which have been fixed.

These are only tested too:
- that a flash doesn't move or hide a real cut
- that frames are judged the same with any margin. The rule that a margin keeps every frame of a
  fade or a dissolve in one rests on that
- that every call returns, and how long it takes
- what's measured from the pixels, including how alike two different pictures are, and that the
  padding between rows is ignored
- a flash after which the picture has moved or is grainy, and that a flash makes no fade or dissolve
- that a film has the same edit when its pictures are repeated for a higher frame rate
- the rules for title cards, landscapes, whip pans and crowds, and that a grainy fade is a fade
- that a picture which dims right up to black is a fade, and that no shot is made only of a fade's
  partly faded frames
- telling a light or a pan from a transition. The two limits of the rule for a light, 85% of the
  brightness and a tenth of the contrast, are tested from both sides
- the choice of a sharp and typical frame
- which frame is kept of a shot that's too short for a margin on both sides, how soon segments come
  back, and which margins are refused
- an edit list's text, including that each of an event's timecodes is in its right place. It's
  compared with a model that counts one frame at a time, but **no editing program has read a list**
- how many frames each rate counts and skips, which names, rates and starts are refused, and just
  which other segments could exist
- all of the C++, including the options and the writing of files

Many limits in src/ were set by trial, and can move some way with every test passing.

All of the test footage is made up, and **no real film has been tried**. test/hosts.sh renders half
an hour with a known edit, with actors, shake, zooms, grain and dark scenes. It was among the films
that the library was tuned on, so expect real ones to score lower.

| | In the film | Found | False |
|-|-:|-:|-:|
| Cuts | 423 | 423 | 0 |
| Fades | 59 | 58 | 0 |
| Dissolves | 114 | 104 | 0 |

None of its 154 flashes makes a cut, and none of its 102 whip pans makes a transition. A dissolve
between two fast-moving shots is the likeliest thing to be missed, or to have an end that's some
frames out.

Drawn scenes with volleys of flashes around their cuts, and short fades with no blank frame, come
back exactly if their pictures are still and in daylight. A short fade of a very dark or fast-moving
picture can be missed.

Of drawn scenes with assorted movement and a changing light, about 1 in 100 still gets a false
dissolve. A light that's switched on a very soft picture makes a cut about 2 times in 100.

test/hard_cases.sh draws 15 films of each hard case. These counts are of 400 each, from
`dist/hard/hard_cases_test 400`, which marks a case as failed if even one of them is wrong. They
include films that the library was tuned on.

| What's drawn | What can go wrong | Of 400 |
|-|-|-:|
| Three cards of white lettering on black | A cut is missed | 0 |
| Cards on any ground, with grain, weave and bars | A cut is missed, or there's a false one | 2 |
| Cards that differ in one short word | A cut is missed | 4 |
| Credits that roll any way, at up to 5 pixels a frame | They split the shot | 1 |
| Captions over a scene, which may be dim or moving | They split the shot | 1 |
| A fade with up to 16 levels of grain | It's not one fade, or an end is over 2 frames out | 0 |
| The same, with no blank frame | The same | 1 |
| A whip pan of six frames that goes down | It makes a transition | 1 |
| The same sideways, at up to 150 pixels a frame | The same | 0 |
| A whip pan of 2 to 11 frames in any direction | The same | 0 |
| The longest flash over a crowd | The shot is split | 2 |
| Two flashes of any kind over any crowd | The same | 8 |
| A flash anywhere in a dissolve between still scenes | It's not the same dissolve | 0 |
| The same, while actors and cameras move | It's missed, becomes cuts, or an end is over 3 frames out | 114 |
| A grainy shot that's dim and blurred for nearly half its length | A dim frame is chosen, or it's split | 1 |
| A landscape under a clear sky, between two dissolves or around a fade | It's lost, or an end is over 3 frames out | 0 |
| A landscape under any sky, between any transitions, with movement, subtitles and bars at the sides | A transition is missed, is of the wrong kind, or has an end over 3 frames out | 14 |
| A landscape of 8 to 16 frames between any two dissolves | The same | 16 |
| Lights, flashes and titles over a landscape | They split the shot | 13 |
| Ten flashes with one frame between, over a walk, with or without a slow pan | They split the shot | 0 |
| Up to 12 flashes of any kind in quick succession, over a walk and a slow pan | The same | 2 |
| The same over a quick pan | The same | 5 |
| The same over any movement | The same | 7 |
| A cut on a flash in the middle of those | One of its two cuts is missed, or both | 27 |
| A fade of 24 frames beside 72, 73 or 96 of black | Any frame is in the wrong segment | 0 |
| Any fade beside a long pause, with grain, movement and title cards | A ramp is missed, or an end is over 3 frames out | 26 |
| A fade that's even in light, of 12, 24 or 48 steps each way | It's not one fade, or an end is over 4 frames out | 0 |
| Any dimming that goes right up to black, with grain and movement | The same | 5 |
| A dissolve of 8, 24 or 48 frames between still cards, on black or from blue to red | It's missed, or an end is over 2 frames out | 0 |
| A dissolve between any two cards, with grain, weave and bars | The same | 18 |

With no flash, about 75 of the 400 moving dissolves go wrong too, and the flash makes cuts in
about 20. Whip pans do worse over other scenery: about 1 in 10 makes a transition if the scene is
strongly striped, or has wide bands of light and shade. Grain in black bars keeps them from being
known as bars, which can hide a fade to any other color.

These were seen in earlier drawn scenes, and are accepted limits.

| What's drawn | What can go wrong | How often |
|-|-|-:|
| The longest flash over a quick pan that follows an actor | It makes cuts | 1 in 400 |
| A jump cut in which only the actor has moved | It's missed | 1 in 2 |
| A cut between plain cards, with the widest bars on all four sides | It's missed | 1 in 5 |
| A shot of 2 to 10 frames between a fade and a dissolve | It joins the fade | 1 in 3 |
