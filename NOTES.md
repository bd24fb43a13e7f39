# Notes

## Open questions
SPEC.md is a short brief. These are the answers that were chosen, for the owner to confirm.

- **How brief is a brief flash?** A quarter of a second at most, unless the caller says otherwise.
  A real insert that short, between two parts of one shot, is taken for a flash too.
- **Which frames does a cut own?** None. It's a transition of no length between two shots.
- **Is black a shot?** Up to three seconds of black next to a fade belongs to the fade, so a fade
  out, a pause and a fade in are one transition. Any other black is a shot.
- **Does rule 2 hold of a picture that's itself a flash?** No. Otherwise the white frames of two
  flashes would hide a real cut between them.

## Rules that must always hold
1. Every frame that I push belongs to exactly one shot or transition. None is lost or counted twice.
2. A brief flash followed by the same picture never creates a cut.
3. A shot's representative frame comes from inside that shot, clear of any transition.
4. My cuts, fades and dissolves are found, and a quick pan isn't taken for one.
5. A frame that's refused changes nothing, and no picture crashes my tool.

## Other rules
- A flash may be of anything, dark or bright, and its frames belong to the shot around it.
- In a very busy scene, the same colors after a flash count as the same picture.
- A flash between two different pictures isn't covered by rule 2. It comes back as a shot of its
  own, with a cut on each side.
- A whip pan, which streaks the picture for under 12 frames, is part of its shot.
- A single blended frame between two shots is a dissolve of one frame. A dissolve isn't looked for
  during a quick pan, and a wipe isn't looked for at all.
- A fade may go to any flat color, and a film may begin or end with one.
- Transitions that touch are returned as one, which is a fade if any part of it is.
- The representative is the sharpest of the frames whose colors are nearest to the shot's mean. It's
  never among the shot's first or last 12 frames, or its outer quarters if those are shorter. It's
  a flash only if every frame that's left is one.
- Shapes in the top 15% and the bottom 23% of a frame are ignored, since logos and subtitles go
  there. So are black bars of up to a quarter of the frame on each of two opposite sides.
- A change of lighting that leaves the scene in view isn't a cut, even if it lasts. One from near
  darkness may be.
