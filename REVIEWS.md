# Reviews
Bugs 1, 2 and 4 of the first review and bugs 1 and 2 of the second have since been fixed. So has the
false shot in the second's bug 7, though the frames before its cut still stay in their shot. The
owner has confirmed that the one frame which margins leave may be a flash. The rest stands.

## 2027-01-09, after the margin (224eff2)
I drew about 200 kinds of film with known edits, 20 or more times each: fades of several curves and
colors, long blacks, dissolves, title cards, flashes, pans, zooms, fast cutting and repeated frames.
No real film was tried. These showed no fault:
- margins of 1, 4, 13 and 48 on 60 films with many short shots, against a model of my own
- bad options, drop frame, midnight, input that's cut short, a file or a link in a list's way, and
  a full standard output
- frames from 1 by 1 to 65535 by 1 and 3840 by 2160, and rates up to 1000, with no crash or slow run

### Bugs
All are in judging the frames, which isn't proved. Each was seen with `dist/list_shots 160 90 24`.
The films have no grain, and levels are rounded. Frame k of a fade or a dissolve of n has k/(n + 1)
of the new picture. These are drawn with the helpers in hosts/cpp:
- A, B and C are the first three `still()`s of `Scene(1)`, clipped to 0–255.
- P is `Pen().written(black, {"DIRECTED", "ADAOKAFOR"})`, and Q the same of `{"MUSICBY", "TUNDEBELLO"}`.

1. **A fade next to a long black leaves a false shot and a false cut.**
   - Input: 96 of A, 24 that fade to black, and 96 of black.
   - Right: shot 0–96, fade 96–120, shot 120–216, since all partly faded frames belong to the fade.
   - Got: fade 96–118, **shot 118–120, cut at 120**, shot 120–216. The false shot's representative
     is a frame of the fade, against rule 3. It's so for 38 of 40 scenes, and for a fade in too.
     With `--margin 4 --shots-only`, the list still has it, as an event of one frame.
   - It also splits a fade whose black lasts three seconds, which NOTES.md says is one transition.
     96 of A, 24 out, 72 of black, 24 in and 96 of B should have one fade, 96–216. It has two fades,
     with three shots and two cuts between them (40 of 40 go wrong).
2. **A dissolve between two title cards is lost, and the cards become one shot.**
   - Input: 96 of P, a dissolve of 24, and 96 of Q.
   - Right: shot 0–96, dissolve 96–120, shot 120–216 (rule 4).
   - Got: **shot 0–216**. It was so for every pair on black, with dissolves of 2 to 72 frames. It's
     the same if P's ground is blue (20, 40, 160) and Q's is red (160, 20, 20).
3. **A short dissolve from a picture to a title card is a cut, and the shot keeps every mixed frame.**
   - Input: 96 of A, a dissolve of 8, and 96 of P.
   - Right: shot 0–96, dissolve 96–104, shot 104–200 (rule 4).
   - Got: **shot 0–104, cut at 104**, shot 104–200, for 34 of 40 scenes. A margin can't trim the
     ghost, since cuts get none. With a dissolve of 12, about 1 in 4 goes wrong, in either direction.
4. **A fade that's even in light, at a gamma of 2.2, comes back as two cuts.**
   - Input: 96 of A, 24 of A times (k/25)^(1/2.2) for k from 24 down to 1, 12 of black, the same 24
     steps up for B, and 96 of B.
   - Right: shot 0–96, fade 96–156, shot 156–252 (rules 4 and 7).
   - Got: **shot 0–120, cut, shot 120–132, cut, shot 132–252**, for 40 of 40 scenes. It's much the
     same with 6 to 72 steps, or a gamma of 2.4. A gamma of 1.8 and the sRGB curve are found.
5. **A colored title card keeps over half of its fade out, and a faded frame represents it.**
   - Input: 96 of `Pen().written(blue, {"DIRECTED"})` on (20, 40, 160), 48 that fade to black, and
     12 of black.
   - Right: shot 0–96, fade 96–156, as it is if the lettering is "THEEND".
   - Got: **shot 0–124, represented by frame 97**, and fade 124–156, against rule 3. About half of
     the lines that I drew go wrong, with a fade of 24 or 48.
6. **A cut between title cards that have a border is missed,** as with a silent film's titles.
   - Input: 96 of P and 96 of Q, both with a line of level 235 and 2 pixels wide, around the inside
     of the rectangle from (8, 5) up to (152, 85).
   - Right: a cut at 96 (rule 10). The ground is flat black, with no vignette or pattern.
   - Got: **shot 0–192**. It was so for 20 of 20 sets of cards.
7. **A still shot of a few frames can come back as a dissolve,** so `--shots-only` drops it.
   - Input: 96, 4 and 96 frames of the first three `still()`s of `Scene(77)`.
   - Right: cuts at 96 and 100, since no frame is mixed.
   - Got: shot 0–96, **dissolve 96–100**, shot 100–196. That's 1 of 200 such films, but 19 of 100
     with eight such shots in a row have a false dissolve.

### Gaps for the owner to decide
README.md or NOTES.md names each of these, or leaves it open. Each could spoil a recut, with no
warning.

| What's drawn | What came back |
|-|-|
| A quick pan of 24 frames, at 30 pixels a frame, with motion blur | One or two false cuts, in 38 of 40. The spec says that quick pans are told from cuts |
| A wipe of 24 frames from A to B | One shot |
| A dissolve of six seconds from A to B | One shot |
| A, then eight shots of 2 frames each, then B | One shot, so even A and B aren't parted |
| A real insert of 6 frames | No cuts |
| P cut to Q, over a vignette | One shot |
| A fade to white between grainy black bars at the sides | One shot, in 40 of 40 |
| A plain white shot that fades to a plain black one | One shot, or two cuts if it takes 12 frames |
| A dissolve to a darker take of the same view | One shot |
| A jump cut in which only the actor has moved | Missed, in 18 of 40 |
| A cut into a whip pan of another scene | Missed or misplaced, in 9 of 40 |
| A cut on a flash of 6 frames, between two quick pans | Missed or misplaced, in 5 of 40 |
| A dissolve of 24 between moving shots | Missed, or over 3 frames out, in 6 of 40. A margin is no help if it's missed |
| A white flash that dies away over 8 frames | A fade that splits the shot, in 37 of 40 |
| A shot of 72 frames between dissolves, with a flash in its middle, and `--margin 48` | Only a white frame is left of it. This is the open question in NOTES.md |

## 2027-01-09, a second look at the same code (224eff2)
I looked where the review above didn't: dirty and flickering prints, tints, masks, skies and walls,
titles over pictures, strobes, other mixes, representatives, other rates and sizes, and the library's
calls. Most films were drawn 20 times. No real film was tried. These showed no fault:
- cuts in tinted, dark, letterboxed and video-range pictures, and at 64 by 36, 320 by 180 and 90 by 160
- eased fades and dissolves, dissolves that are even in light, and chains of dissolves
- a press crowd's flashes, rolling-shutter flashes, camera rolls and tilts, and two photographs
- eight finders at once, padded rows, refused frames, the same film twice, and extreme settings
- odd clip names, closed input and error streams, and segments that end at 2^63 - 1
- two hours of a still shot, in 16 seconds. Static takes 25 times as long for each frame

### Bugs
All are in judging frames or in choosing a typical one, and neither of those is proved. Each was
seen with `dist/list_shots 160 90 24`. Films are drawn as above, from `Scene(1)` unless another is
named, and the counts are over `Scene(1)` to `Scene(40)`. "The fade" is 96 of A, 24 that fade to
black, 12 of black, 24 that fade in and 96 of B, which should give shot 0–96, fade 96–156 and shot
156–252.

1. **A landscape under a clear sky is swallowed by a fade, so `--shots-only` drops the whole shot.**
   - Input: 96 of A, a dissolve of 24, 60 of B with its top 70 rows (110, 160, 230), a dissolve of 24,
     and 96 of C.
   - Right: dissolve 96–120, shot 120–180, dissolve 180–204 (rule 4). The land is in full view, and
     nothing fades.
   - Got: shot 0–96, **fade 96–204**, shot 204–300, for 40 of 40.
   - Also, the fade with that sky over both A and B is **shot 0–252**, black and all (40 of 40).
2. **Brief flashes in quick succession make cuts while an actor walks.**
   - Input: 262 frames of `Scene(1).walk()`. From frame 96, 6 are white and 1 is left, ten times over.
   - Right: one shot. Each flash is brief and the same picture follows it (SPEC.md and rule 2).
   - Got: **cut at 145**, and some cut for 32 of 40. Flashes of 4 frames do it less often.
   - Two can be enough. 208 frames of `Scene(5).walk()`, with 96–102 and 104–110 white, have **cuts
     at 104 and 110**, and so a white shot (4 of 40).
3. **One speck of dust breaks a fade,** as on any scanned print.
   - Input: the fade, with 2 by 2 pixels of level 230 at (60, 40) in frame 125 alone.
   - Right: fade 96–156, as without the speck (rule 4).
   - Got: fade 96–125, **shot 125–126**, fade 126–156, for 40 of 40. With `--margin 4 --shots-only`,
     the list has that black frame as an event.
   - With the speck in frame 110, it's **shot 0–118**, which keeps 22 faded frames (11 of 40).
   - With a faint scratch, column 50 of every frame an eighth of the way to white, it's **dissolve
     96–120, shot 120–132, dissolve 132–156** (40 of 40), against rule 7.
4. **A pan onto a plain wall, or an actor's exit from a black stage, makes a cut or a fade.**
   - Input: 96 of A, 19 in which it slides left by 8 pixels a frame to uncover (200, 190, 170), and
     48 of that color.
   - Right: one shot (rule 4).
   - Got: **cut at 115**, and some transition for 33 of 40. At 4 pixels a frame it's 16 of 40, and
     `Scene(7)` has **fade 133–183**, which `--shots-only` would drop.
   - Also, take 192 black frames that show A below row 10 and under 20 columns from m. m is 80 until
     frame 96, and then grows by 2 a frame. There's a **cut at 143** (some transition for 40 of 40).
5. **A main title or a block of credits over a picture splits the shot.**
   - Input: 288 of A, with `Pen{{235, 235, 235}, 3}.written(A, {"LAGOS", "NIGHTS"})` for 96–192.
   - Right: one shot, since lettering that lies over a picture doesn't split it (rule 10).
   - Got: **cuts at 96 and 192**, for 39 of 40. It's the same for P's and Q's four lines at their
     usual size, over A at half brightness (16 of 40).
6. **Only half of an additive dissolve is found.**
   - Input: 96 of `Scene(2)`'s A, 24 of min(1, 2 - 2s) A + min(1, 2s) B for s = k/25, and 96 of B.
   - Right: dissolve 96–120 (rule 4).
   - Got: **dissolve 96–107**, so the next shot opens with 13 mixed frames, on both pictures at about
     full strength. 33 of 40 are over 4 frames out, and it's much the same with 12 to 72 frames.
7. **A cut during a fade out leaves a false shot of one frame.**
   - Input: 96 of A, 48 that fade to black, of which 30 show A and then 18 show B, and 12 of black.
   - Right: shot 0–96, fade 96–156, since all partly faded frames belong to the fade.
   - Got: **shot 0–126, cut, shot 126–127**, fade 127–156, for 40 of 40.
8. **A shot that goes far out of focus has a false dissolve.**
   - Input: 96 of `Scene(3)`'s A, 24 with a box blur whose radius grows evenly to 6, and 96 like that.
     A radius between two whole numbers is a mix of their blurs.
   - Right: one shot, since there's only one picture.
   - Got: **dissolve 96–119**, for 16 of 40. A radius of 4 is safe.
9. **A shot's one spoiled frame is chosen to represent it.**
   - Input: 96 of A, with a flashbulb in frame 30 alone: a white disc of radius 12 around (60, 40).
   - Right: any of the clean frames, which are sharp and typical (SPEC.md).
   - Got: **frame 30**, for 24 of 40. It's 33 of 40 for a dropout that turns rows 40–48 green. A soft
     glow is seldom chosen.

### Gaps for the owner to decide
README.md or NOTES.md names each of these, or leaves it open. None gives a warning.

| What's drawn | What came back |
|-|-|
| A cut between two landscapes with one sky, which fills the top 57 rows | Missed, in 38 of 40 |
| A dissolve of 24 in upright phone video, 50 pixels wide between black bars | One shot, in 40 of 40 |
| The fade, with A and B at a tenth of their brightness, or with only their blue | Missed or over 4 frames out, in 34 of 40 |
| The fade, under a watermark in the middle of the frame | Two dissolves and a shot, in 40 of 40 |
| The fade, but to white, on a print that flickers by 3% either way | Cuts, or over 4 frames out, in 23 of 40 |
| A tracking shot seen through a round mask | False transitions, in 8 of 40 |
| A cut to the same view, reframed by up to half its width | Missed, in 20 of 20 |
| A cut between cards of red lettering on a green that's about as bright | Missed |
| A card of 6 frames between two others | It joins the first |
