# Reviews

## 2027-01-08, after the route was added (595b3d2)
**No bug was found.**

### What was tried
- The built program in a real terminal: whole treks, the help, quit and summary cards over other screens, Ctrl-C, and negative, extreme and malformed seeds.
- Eight runs of 120 random keys, with four terminal settings. Each was typed once in a burst, and once slowly while the window was resized. Both ended with the same text on the screen.
- All five passes of seeds 0 to 999, from 80 by 24 to 160 by 60, with up to seven sightings, and guesses on the map's edge, near summits and anywhere. Each drew the view after a jump, the sketch after `p`, and the open map. Nothing panicked.
- Those 5,000 maps were read back. "Walked" always matched exact arithmetic, and every verdict and arm's number was there. Each of the 10,000 letters was on its pass, or one row off (36 of them), and none hid a peak's number.
- Each peak that's called hidden from one of those passes, searched for its top every 0.05°. The widest piece that showed was 0.45°, within the half degree that's allowed (seed 229, pass 5, peak 4).
- Speed. The slowest of those seeds took 1.2 s to invent. An arrow that's held at 30 keys a second keeps up at 280 by 75. At 400 by 110, the view pans on for 1.2 s after a hold of under 3 s.

### For the owner to decide
None of these breaks a written rule, but a player could trip on them. The likeliest comes first.

1. **Two names that are swapped can both be "right".** On seed 5's first pass, name 5 at 106° and 2 at 111°, and guess. Those are the summits of 2 Lumo Table and 5 Brenn Dome, the other way round. The verdicts are "5? was right, 5.1° off" and "2? was right, 5.4° off", so she isn't told of the misreading. The 6° rule allows it. Of the 5,000 passes, 287 have two peaks in sight within 6°.
2. **The `+` and the `@` hide a peak's lettering.** On seed 20 at 80 by 24, the small map starts with `▲+` for peak 4. On seed 50, guess the center and open the map, and Zirn reads `Zir@`. Rule 14 holds only if the `@` isn't counted as part of the route, though README.md says that the pass "joins the route" as the `@`.
3. **"New mountains" may be ones that she has walked.** After seed 31, Enter always gives seed 708736, so walking a trek again leads to the same next one. A few seeds go round in a short loop: 93766, 430410, 170425, 753524 and then 93766 again.
4. **A needle that's in sight may not show to the bare eye.** On seed 26's fifth pass, at 80 by 24 without color, there's no sign of one at 312° until she zooms to 2×. The instructions don't warn of it, and they tell her to check a spot by the peaks that are hidden.
5. **A right sighting can be dropped without a word.** On seed 20's first pass, at 8×, name 6 at 334.8° and then 7 at 335.6°. Both are right, but only 7 is kept, since they're within 1°. Of the 5,000 passes, 20 have such a pair.
6. **The arms can hide most of a leg.** In the ticket's case 6, one dot is left between B and C.

## 2027-01-08, a second look at the same code (c460615)
**One bug was found.** It's in the picture, and only on a terminal with 256 colors.

### The bug: with 256 colors, a summit can be drawn in the sky's own color
Run the built program with `TERM=xterm-256color` and no `COLORTERM`, at 80 by 24. To reach a later pass, press Tab, Enter and `n` on each one before it.

| Input | With `COLORTERM=truecolor` | With 256 colors |
|-|-|-|
| Seed 39, pass 3, `c` | 5 Nuvo Horn comes to a point at 244.8°. | Its top two rows of pixels are #5f5f87, as the sky beside them is, so it has no point. |
| Seed 79, pass 5, `c` | 1 Corva Needle reaches its height at 234.8°. | It's two pixels short. Its tip and the sky are both #875f87. |
| Seed 52, pass 5, `c` | 6 Ulva Needle reaches its height at 236.0°. | The same. |
| Seed 20, pass 5, turn to 59°, `+++` | Tarn Table has a flat top. | Most of its snow is the sky's color, so it looks like a row of jagged spires, with scraps floating over them. |

The right answer is the middle column's outline. README.md says that the sketch "reaches every mapped summit's height to within a pixel, with colors or without", and rule 10 that no mapped summit is lost. The first three cases fall short of that. The fourth breaks no rule about the sketch, but it's the likeliest to mislead, since she's told to know the peaks by their shapes.

In the sketches of seeds 0 to 149, about 50 of the 4,313 summits in sight had a tip of the sky's color, most for just one pixel. Nearly all were on a third or a fifth pass. A larger screen doesn't cure it: at 200 by 50, on seed 31's fifth pass, Sella Horn's top is a broken outline with sky inside.

### What else was tried
- The view, the sketch and the open map as pictures, in 24-bit color, 256 colors and none. Looking down at the ground all round two passes showed no clue to north.
- Guesses away from the passes: on and around every summit, and in the map's corners and on its edges, 2,320 in all on seeds 0 to 39. Each was followed by a jump, a zoom, `p` and the sketch, on a small screen. Nothing panicked, and "hidden" never disagreed with the tests' plain model, for 15,680 peaks.
- A paste, function keys, mouse and focus reports, other terminals' arrows, and letters outside ASCII. None was taken for another key. Enter on the help card marks no guess, and `n` on the quit card doesn't walk on.
- Ctrl-Z and `fg`, 1,620 arrows in one burst (18 circles), and resizing through 0 by 0, 2 by 200 and 600 by 2. Each ended on the same picture, colors included.
- Closing the terminal ends it at once. It uses no processor time while idle, and stayed under 9 MB through twelve bursts of a whole trek's keys.

### For the owner to decide
These are in addition to the six above.

1. **A peak's label can stand on another peak.** On seed 103's fifth pass, guess the center, and press `]` until the dial reads 151.6°. Hauk Dome's summit is behind Tarn Needle, so "5 Hauk" sits on the needle's tip, under "7 Tarn". At 8×, she sees only the needle. NOTES.md allows it: a label stands over its summit, even when it's another part of the top that shows.
2. **Without color, there's no snow to tell the mapped peaks by.** The instructions say "Only the great snowy peaks are mapped". In the line drawing of seed 31's first pass, the tallest thing in the sketch is a nameless hill near 160°, which looks like a horn.
3. **A trek that's given up can't be walked again.** Its seed is shown only in the summary, after the fifth guess.
