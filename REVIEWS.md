# Reviews

## 2027-01-08, after the route was added (595b3d2)
**No bug was found.**

### What was tried
- The built program in a real terminal: whole treks, the help, quit and summary cards over other screens, Ctrl-C, and negative, extreme and malformed seeds.
- Eight runs of 120 random keys, with four terminal settings. Each was typed once in a burst, and once slowly while the window was resized. Both ended with the same text on the screen.
- All five passes of seeds 0 to 999, from 80 by 24 to 160 by 60, with up to seven sightings, and guesses on the map's edge, near summits and anywhere. Each drew the view after a jump, the sketch after `p`, and the open map. Nothing panicked.
- Those 5,000 maps were read back. "Walked" always matched exact arithmetic, and every verdict and arm's number was there. Each of the 10,000 letters was on its pass, or one row off (36 of them), and none hid a peak's number.
- Each peak that's called hidden from one of those passes, searched for its top every 0.05°. The widest piece that showed was 0.45°, within the half degree that's allowed (seed 229, pass 5, peak 4).
- Speed. The slowest of those seeds took 1.2 s to invent. An arrow that's held at 30 keys a second keeps up at 280 by 75. At 400 by 110, the view pans on for 1.2 s after a hold of under 3 s.

### For the owner to decide
None of these breaks a written rule, but a player could trip on them. The likeliest comes first.

1. **Two names that are swapped can both be "right".** On seed 5's first pass, name 5 at 106° and 2 at 111°, and guess. Those are the summits of 2 Lumo Table and 5 Brenn Dome, the other way round. The verdicts are "5? was right, 5.1° off" and "2? was right, 5.4° off", so she isn't told of the misreading. The 6° rule allows it. Of the 5,000 passes, 287 have two peaks in sight within 6°.
2. **The `+` and the `@` hide a peak's lettering.** On seed 20 at 80 by 24, the small map starts with `▲+` for peak 4. On seed 50, guess the center and open the map, and Zirn reads `Zir@`. Rule 14 holds only if the `@` isn't counted as part of the route, though README.md says that the pass "joins the route" as the `@`.
3. **"New mountains" may be ones that she has walked.** After seed 31, Enter always gives seed 708736, so walking a trek again leads to the same next one. A few seeds go round in a short loop: 93766, 430410, 170425, 753524 and then 93766 again.
4. **A needle that's in sight may not show to the bare eye.** On seed 26's fifth pass, at 80 by 24 without color, there's no sign of one at 312° until she zooms to 2×. The instructions don't warn of it, and they tell her to check a spot by the peaks that are hidden.
5. **A right sighting can be dropped without a word.** On seed 20's first pass, at 8×, name 6 at 334.8° and then 7 at 335.6°. Both are right, but only 7 is kept, since they're within 1°. Of the 5,000 passes, 20 have such a pair.
6. **The arms can hide most of a leg.** In the ticket's case 6, one dot is left between B and C.
