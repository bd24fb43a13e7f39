# Reviews

## 2027-01-09, after the margin (224eff2)
I drew about 200 kinds of film with known edits, 20 or more times each: fades of several curves and
colors, long blacks, dissolves, title cards, flashes, pans, zooms, fast cutting and repeated frames.
No real film was tried. These showed no fault:
- margins of 1, 4, 13 and 48 on 60 films with many short shots, against a model of my own
- bad options, drop frame, midnight, input that's cut short, a file or a link in a list's way, and
  a full standard output
- frames from 1 by 1 to 65535 by 1 and 3840 by 2160, and rates up to 1000, with no crash or slow run

### Bugs
All are in judging the frames, which isn't proved. Each was seen with `dist/list_shots 160 90 24`.
The films have no grain, and levels are rounded. Frame k of a fade or a dissolve of n has k/(n + 1)
of the new picture. These are drawn with the helpers in hosts/cpp:
- A, B and C are the first three `still()`s of `Scene(1)`, clipped to 0–255.
- P is `Pen().written(black, {"DIRECTED", "ADAOKAFOR"})`, and Q the same of `{"MUSICBY", "TUNDEBELLO"}`.

1. **A fade next to a long black leaves a false shot and a false cut.**
   - Input: 96 of A, 24 that fade to black, and 96 of black.
   - Right: shot 0–96, fade 96–120, shot 120–216, since all partly faded frames belong to the fade.
   - Got: fade 96–118, **shot 118–120, cut at 120**, shot 120–216. The false shot's representative
     is a frame of the fade, against rule 3. It's so for 38 of 40 scenes, and for a fade in too.
     With `--margin 4 --shots-only`, the list still has it, as an event of one frame.
   - It also splits a fade whose black lasts three seconds, which NOTES.md says is one transition.
     96 of A, 24 out, 72 of black, 24 in and 96 of B should have one fade, 96–216. It has two fades,
     with three shots and two cuts between them (40 of 40 go wrong).
2. **A dissolve between two title cards is lost, and the cards become one shot.**
   - Input: 96 of P, a dissolve of 24, and 96 of Q.
   - Right: shot 0–96, dissolve 96–120, shot 120–216 (rule 4).
   - Got: **shot 0–216**. It was so for every pair on black, with dissolves of 2 to 72 frames. It's
     the same if P's ground is blue (20, 40, 160) and Q's is red (160, 20, 20).
3. **A short dissolve from a picture to a title card is a cut, and the shot keeps every mixed frame.**
   - Input: 96 of A, a dissolve of 8, and 96 of P.
   - Right: shot 0–96, dissolve 96–104, shot 104–200 (rule 4).
   - Got: **shot 0–104, cut at 104**, shot 104–200, for 34 of 40 scenes. A margin can't trim the
     ghost, since cuts get none. With a dissolve of 12, about 1 in 4 goes wrong, in either direction.
4. **A fade that's even in light, at a gamma of 2.2, comes back as two cuts.**
   - Input: 96 of A, 24 of A times (k/25)^(1/2.2) for k from 24 down to 1, 12 of black, the same 24
     steps up for B, and 96 of B.
   - Right: shot 0–96, fade 96–156, shot 156–252 (rules 4 and 7).
   - Got: **shot 0–120, cut, shot 120–132, cut, shot 132–252**, for 40 of 40 scenes. It's much the
     same with 6 to 72 steps, or a gamma of 2.4. A gamma of 1.8 and the sRGB curve are found.
5. **A colored title card keeps over half of its fade out, and a faded frame represents it.**
   - Input: 96 of `Pen().written(blue, {"DIRECTED"})` on (20, 40, 160), 48 that fade to black, and
     12 of black.
   - Right: shot 0–96, fade 96–156, as it is if the lettering is "THEEND".
   - Got: **shot 0–124, represented by frame 97**, and fade 124–156, against rule 3. About half of
     the lines that I drew go wrong, with a fade of 24 or 48.
6. **A cut between title cards that have a border is missed,** as with a silent film's titles.
   - Input: 96 of P and 96 of Q, both with a line of level 235 and 2 pixels wide, around the inside
     of the rectangle from (8, 5) up to (152, 85).
   - Right: a cut at 96 (rule 10). The ground is flat black, with no vignette or pattern.
   - Got: **shot 0–192**. It was so for 20 of 20 sets of cards.
7. **A still shot of a few frames can come back as a dissolve,** so `--shots-only` drops it.
   - Input: 96, 4 and 96 frames of the first three `still()`s of `Scene(77)`.
   - Right: cuts at 96 and 100, since no frame is mixed.
   - Got: shot 0–96, **dissolve 96–100**, shot 100–196. That's 1 of 200 such films, but 19 of 100
     with eight such shots in a row have a false dissolve.

### Gaps for the owner to decide
README.md or NOTES.md names each of these, or leaves it open. Each could spoil a recut, with no
warning.

| What's drawn | What came back |
|-|-|
| A quick pan of 24 frames, at 30 pixels a frame, with motion blur | One or two false cuts, in 38 of 40. The spec says that quick pans are told from cuts |
| A wipe of 24 frames from A to B | One shot |
| A dissolve of six seconds from A to B | One shot |
| A, then eight shots of 2 frames each, then B | One shot, so even A and B aren't parted |
| A real insert of 6 frames | No cuts |
| P cut to Q, over a vignette | One shot |
| A fade to white between grainy black bars at the sides | One shot, in 40 of 40 |
| A plain white shot that fades to a plain black one | One shot, or two cuts if it takes 12 frames |
| A dissolve to a darker take of the same view | One shot |
| A jump cut in which only the actor has moved | Missed, in 18 of 40 |
| A cut into a whip pan of another scene | Missed or misplaced, in 9 of 40 |
| A cut on a flash of 6 frames, between two quick pans | Missed or misplaced, in 5 of 40 |
| A dissolve of 24 between moving shots | Missed, or over 3 frames out, in 6 of 40. A margin is no help if it's missed |
| A white flash that dies away over 8 frames | A fade that splits the shot, in 37 of 40 |
| A shot of 72 frames between dissolves, with a flash in its middle, and `--margin 48` | Only a white frame is left of it. This is the open question in NOTES.md |
