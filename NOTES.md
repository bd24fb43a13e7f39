# Notes

## Open questions
None.

## Rules that must always hold
1. Every frame that I push belongs to exactly one shot or transition. None is lost or counted twice.
2. A brief flash followed by the same picture never creates a cut, also just after a real cut or
   another flash, however soon the next one comes. Flashes don't hide a real cut, except between two
   very busy shots, and two that look alike don't move one.
3. A shot's representative frame comes from inside that shot, clear of any transition, and the
   shot's marker in my edit lists is on it.
4. My cuts, fades and dissolves are found, each as what it is. That includes a fade that's grainy or
   has no fully blank frame, a dissolve into or out of a dark shot, and a cut to each title card.
5. My shot isn't split by a quick pan or a whip pan in any direction, by lettering that rolls or
   lies over a picture, or by a light that changes part of the way, even as people or the camera
   move.
6. A fade never leaves a false shot that's made only of its own partly faded frames, and never
   swallows a shot whose scenery is in full view.
7. A margin never takes a frame out of a fade or a dissolve.
8. A frame or a segment that's refused changes nothing, and no picture crashes my tool.
9. Played in order, my edit lists give every frame of the film exactly once, or with shots only
   every frame of its shots, with no gap or overlap on the timeline.
10. A timecode names exactly one frame, and never drifts, wraps or is a skipped number.
11. No file of mine is overwritten, and a run that fails leaves the events before it whole.

## Other rules
- A brief flash is a quarter of a second at most, unless the caller says otherwise. A real insert
  that short, between two parts of one shot, is taken for a flash too.
- A flash may be of anything, dark or bright, and its frames belong to the shot around it.
- In any moving scene, a part of the view that's still there after a flash counts as the same
  picture, if the colors are near. A scene counts as moving unless it's seen still for two pictures
  before the flash, so a jump cut on a flash that closely follows another may be missed.
- A flash in a dissolve leaves it as it would have been, even if it hides one end. One that hides
  all of a dissolve is a flash between two different pictures.
- A flash between two different pictures isn't covered by rule 2. It comes back as a shot of its
  own, with a cut on each side.
- A picture that's seen only briefly, just before and just after another, is two flashes if it's
  flat or the brighter one and has a cut next to it. So a very short shot with a darker insert in
  its middle comes back as three shots.
- Frames and answers aren't held back for turns between two pictures that outlast the look ahead,
  which is about four seconds. README.md says where the cuts then go.
- A picture that's shown for up to `repeats` more frames counts once in how busy a scene is. So four
  or more shots in a row that each last for just one or two such pictures are a busy scene.
- Apart from title cards, a change in a small part of the frame needn't be a cut. So a jump cut in
  which only the actor has moved may be missed, and a change in just a third of the rows between the
  logo and the subtitles is taken for a caption.
- A single blended frame between two shots is a dissolve of one frame. A dissolve isn't looked for
  during a quick pan, and a wipe isn't looked for at all.
- A flash that dies away evenly from white may come back as a fade, if it's at a cut or lasts longer
  than the flash limit.
- A fade may go to any flat color, and a film may begin or end with one. It needs no blank frame, if
  one more step would have reached that color. All of its partly faded frames belong to it.
- Without a blank frame, a single faded frame is a fade only if it's about halfway. A dip that's
  back to the same picture within the flash limit is a flash.
- A picture that dims to within one step of black and then stays there has faded if a tenth of its
  contrast or less is left. Otherwise it's a light.
- Up to three seconds of black next to a fade belongs to the fade, so a fade out, a pause and a fade
  in are one transition. Any other black is a shot, with no cut between it and a fade. Partly faded
  frames don't count toward the three seconds, however faint they are.
- A single picture between a fade's ramp and a cut or an end of the film is taken to be partly
  faded, and belongs to the fade.
- A shot of a few frames between a fade and a dissolve may join the fade.
- A transition gets three seconds unless the caller says otherwise. A dissolve of twice that is
  missed, and so is the start of a longer fade.
- Transitions that touch are returned as one, which is a fade if any part of it is.
- The representative is the sharpest of the frames whose colors are nearest to the shot's mean.
  Grain isn't sharpness, and a frame that's much dimmer than most of its shot counts as less sharp.
  It's never among the shot's first or last 12 frames, or its outer quarters if those are shorter.
  It's a flash only if every frame that's left is one.
- A fade or a dissolve takes its margin from the shot on each side, and keeps its kind. A cut gets
  none, and a margin never reaches past one.
- A shot's representative is chosen from the frames that the margins leave it, as if it had no
  others. So a margin may change it.
- Shapes in the top 15% and the bottom 23% of a frame are ignored, since logos and subtitles go
  there. So are those of black bars, of up to a quarter of the frame on each of two opposite sides,
  if no lettering touches the frame's top or bottom edge. The colors of all of these still count.
  Scenery that fills the bottom fifth also keeps its frame from being blank or a title card.
- A change of lighting that leaves the scene in view isn't a cut, even if it's sudden and lasts. One
  from near darkness may be.
- A title card that comes on over its bare ground, or goes off, makes a cut. So the black between
  two cards is a shot too, if it's longer than a flash.
- A list's rate goes by its value, so 24.0 and 48/2 are 24, and 2997/100 is 29.97. 23.98 is refused.
- A clip's name needn't be UTF-8. Its control characters are those of ASCII, and U+0080 to U+009F.
- The word after `--edl`, `--start` or `--margin` is its value, even if it looks like an option.
- The first list is made before any frame is read, and each later one with its first event. A file
  that couldn't be given that much is removed again.
- An old list that this run doesn't need, such as `CLIP.2.edl`, is left alone, and the run succeeds.
- A segment needn't have a cut before it. It only has to start where the last ended and be possible
  by itself, so a shot may touch a shot, and there may be two cuts in one place.
- With shots only, a fade or a dissolve may run past midnight, since it has no event. A shot's out
  in the film may not, even if its out on the timeline is earlier.
- A cut with frames couldn't exist, and nor could an empty fade or dissolve, or any of those three
  with a representative. A shot's representative may be any of its frames.
