# Notes

## Open questions
None.

## Rules that must always hold
1. Every frame that I push belongs to exactly one shot or transition. None is lost or counted twice.
2. A brief flash followed by the same picture never creates a cut, also just after a real cut or
   another flash, however soon the next one comes. Flashes don't hide a real cut, except between two
   very busy shots, and two that look alike don't move one.
3. A shot's representative frame comes from inside that shot, clear of any transition, and the
   shot's marker in my edit lists is on it.
4. My cuts, fades and dissolves are found, each as what it is. That includes a fade that's grainy or
   has no fully blank frame, a dissolve into or out of a dark shot, and a cut to each title card.
5. My shot isn't split by a quick pan or a whip pan in any direction, by lettering that rolls or
   lies over a picture, or by a light that changes part of the way, even as people or the camera
   move.
6. A fade never leaves a false shot that's made only of its own partly faded frames, and never
   swallows a shot whose scenery is in full view.
7. A margin never takes a frame out of a fade or a dissolve.
8. A frame or a segment that's refused changes nothing, and no picture crashes my tool.
9. Played in order, my edit lists give every frame of the film exactly once, or with shots only
   every frame of its shots, with no gap or overlap on the timeline.
10. A timecode names exactly one frame, and never drifts, wraps or is a skipped number.
11. No file of mine is overwritten, and a run that fails leaves the events before it whole.

## Other rules
Flashes
- In any moving scene, a part of the view that's still there after a flash counts as the same
  picture, if the colors are near. A scene counts as moving unless it's seen still for two pictures
  before the flash.
- A crowd has to be seen moving on both sides of a flash, so a lull, or a single frame after the
  flash, can leave the cuts in.
- A flash in a dissolve leaves it as it would have been, even if it hides one end. One that hides
  all of a dissolve is a flash between two different pictures, which rule 2 doesn't cover.
- A picture that's seen only briefly, just before and just after another, is two flashes if it's
  flat or the brighter one and has a cut next to it. So a very short shot with a darker insert in
  its middle comes back as three shots.
- Answers aren't held back for turns between two pictures that outlast the look ahead, which is
  `longest_transition` and a little more. If those start at a cut, the flat or brighter picture is
  the flash even if it stays in the end, so it gets a cut where it first leaves and another where it
  comes to stay. If it was the shot before they started, or opens the film, it keeps all but their
  last four seconds.

Cuts, lights and whip pans
- A picture that's shown for up to `repeats` more frames counts once in how busy a scene is. So four
  or more shots in a row that each last for just one or two such pictures are a busy scene.
- Apart from title cards, a change in a small part of the frame needn't be a cut. One in just a
  third of the rows between the logo and the subtitles is taken for a caption.
- A change is a light only if the darker picture has under 85% of the other's brightness, and more
  than a tenth of its contrast. The scene is known by the parts of it that stay in view.
- A streaked shot of under 12 pictures between two shots with like colors is taken for a whip pan.
  Streaks are hard to see in a very soft scene.

Fades and dissolves
- A single blended frame between two shots is a dissolve of one frame. A dissolve isn't looked for
  during a quick pan.
- A fade may go to any flat color, and a film may begin or end with one. It needs no blank frame, if
  one more step would have reached that color. All of its partly faded frames belong to it, up to
  `longest_transition` of them in each ramp.
- Without a blank frame, a single faded frame is a fade only if it's about halfway. A dip that's
  back to the same picture within the flash limit is a flash.
- A picture that dims to within one step of black and then stays there has faded if a tenth of its
  contrast or less is left. Otherwise it's a light.
- A fade whose steps aren't about even needs a black frame, with a level of 20 or less, and two
  dimmed pictures or more. The last has to be under 85% of the whole one, and has stayed if it's
  shown three times, apart from `repeats`. So a light that's still dimming at a cut to black is a
  fade.
- Up to three seconds of black next to a fade belongs to the fade, so a fade out, a pause and a fade
  in are one transition. Any other black is a shot, with no cut between it and a fade. Partly faded
  frames don't count toward the three seconds, however faint they are.
- A single picture between a fade's ramp and a cut or an end of the film is taken to be partly
  faded, and belongs to the fade.
- Transitions that touch are returned as one.

What's seen in a frame
- Shapes in the top 15% and the bottom 23% of a frame are ignored, since logos and subtitles go
  there. So are those of black bars, of up to a quarter of the frame on each of two opposite sides,
  if no lettering touches the frame's top or bottom edge. The colors of all of these still count.
- Land has to differ from the sky by about 8 levels or more, in each of its rows and at both of its
  sides, and its own fades are found from about twice that. It has to reach the frame's bottom edge,
  and not be black in both corners. Scenery that's only at the top, or that's under a black sky
  between bars at the sides, counts as blank. A band or a block of lettering with no gap is land.
- A card's ground has to be one flat brightness, apart from grain, and fill a third of the picture.
  Over a pattern, lettering is a caption, and over a picture that's nearly black, it's a card.
- A card's letters have to be about 5 by 7 pixels or more at 160 by 90, and some 50 levels from the
  ground's brightness. It needs about three of them, and a change of just one may be missed. A line
  that reaches into the ignored top or bottom is a logo or a subtitle.
- The same words straight above, below or beside their old place have only moved. One of two cards
  has to be at rest for there to be a transition. The bare ground between two cards is a shot, if
  it's longer than a flash.
- The representative is the sharpest of the frames whose colors are nearest to the shot's mean.
  Grain isn't sharpness, and a frame that's much dimmer than most of its shot counts as less sharp.

Edit lists
- A list's rate goes by its value, so 24.0 and 48/2 are 24, and 2997/100 is 29.97. 23.98 is refused.
- A clip's name needn't be UTF-8. Its control characters are those of ASCII, and U+0080 to U+009F.
- The word after `--edl`, `--start` or `--margin` is its value, even if it looks like an option.
- The first list is made before any frame is read, and each later one with its first event. A file
  that couldn't be given that much is removed again.
- An old list that this run doesn't need, such as `CLIP.2.edl`, is left alone, and the run succeeds.
- A segment needn't have a cut before it. It only has to start where the last ended and be possible
  by itself, so a shot may touch a shot, and there may be two cuts in one place.
- With shots only, a fade or a dissolve may run past midnight, since it has no event. A shot's out
  in the film may not, even if its out on the timeline is earlier.
- A cut with frames couldn't exist, and nor could an empty fade or dissolve, or any of those three
  with a representative. A shot's representative may be any of its frames.
