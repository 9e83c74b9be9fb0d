# Notes

## What must always hold
1. The mountains that I see are the mountains on my map.
2. A nearer ridge always hides what lies behind it.
3. Wherever I start, I can see at least three mapped peaks, well spread out.
4. When I pan a full circle, I get exactly the same view.
5. Nothing tells me where I am, or where north is, until I have guessed.
6. The skyline that's drawn after my guess is the one from the spot I marked, and a closer guess never scores less.
7. The game never tells me that a peak is hidden from a spot where I can see its top, slivers aside.
8. A peak whose whole top is behind a ridge is called hidden.
9. If I put the crosshair on a peak's top and give its number, I'm told that I was right.
10. The sketch shows the same skyline as the view, on the same readings, with no mapped summit lost.
11. Before a guess, neither the sketch nor a jump tells me where I am, where north is, or which summits are mapped.
12. Sketching and jumping never change my sightings, marker or score.
13. The route joins my real passes in the order that I walked them, and the distance is that route's length.
14. The route never hides a peak's number or name, an arm's number, the `+` or the `@`.
15. With 256 colors, I can see the same skyline as in 24-bit color.
16. If I aim at a mapped summit that's in sight, and name a peak that's more than 2° away, with none of its top under the crosshair, I'm never told that I was right.
17. On either map, I can always read every peak's number, wherever the `+` and the `@` are.

## Other rules

### The mountains and the passes
- The map is 20 km square with north at the top, and names seven peaks. Lesser tops have no names. Its edge is under the clouds, so nothing in sight is off the map.
- The world is flat, and the eye is 10 m above the ground.
- Whether a top shows goes by the ground that the view is painted from, with every crest at its full height. Ground within 750 m of a summit is the peak itself, and not a ridge. So a peak is in sight if nothing else is in front of its summit, even where its own shoulder covers its top.
- A trek's passes are saddles of one range, above the clouds. On the straight line to each of a pass's three landmarks, the ground at each pace, up to 25 m apart, leaves all of the top 200 m clear, and the crests between paces all but 10 cm.
- A seed keeps its trek for as long as its passes meet these rules. A pass that doesn't is left out, and a range that's short of five gives way to the seed's next. After 100 ranges, the seed gets the mountains and passes of seed 6.

### Looking and naming
- Zooming aims the binoculars at the skyline under the crosshair, and zooming right out restores the first tilt. When a jump, or a whole visit to the sketch, leaves her facing a new way, the view keeps its zoom and is aimed like that too. Otherwise it keeps its tilt.
- The dial reads 0.0° where it would round to 360.0°, and leaves out a number that the readout would touch.
- Naming a peak again moves its sighting.
- With 256 colors, a mountain turns gray where it would have one of the sky's colors. A cell has only two colors, so where a hairline or her line shares one with both, it covers the mountain's part. Mist may still blur the skyline as it lifts.
- The sketch has two to six equal strips, and how many goes by the screen's size alone. Its one scale of height fits the real skyline, and after a guess her line too, which is dashed along the top where it's over 30°. A column shows the highest top within it, mapped or not, so a narrow summit keeps its height.

### The guess
- A guess can be anywhere on the map, even under the clouds, where its skyline is drawn as if they weren't there. The two skylines are lined up by north, and not by her sightings.
- Points fall to 0 at a miss of about 4 km. Sightings don't affect the score.
- A sighting is judged at any tilt, and halfway between two summits either name is right. How far off it was is measured to the summit. One that isn't right is put down to the top that shows highest under the crosshair, or else to the nearest summit within 6° whose peak is in sight, or else to no mapped summit.

### Jumps
- With no stop but the one under the crosshair, a jump changes nothing. Summits that are exactly in line are one stop, which tells of the lower number.
- `p` takes the whole degree of the dial where the skylines' angles differ most, to a second of arc, and the lowest reading on a tie. If that rounds to 0.0°, it stays put and says that they agree.
- After a guess, a jump's line of text says how far right or left, and higher or lower, the summit is from the guess, leaving out a part that rounds to 0.0°. Or else the summit "is no different", "is hidden" or, if she guessed that very summit, "is underfoot". In the view, that line or `p`'s takes the lowest free row, and labels make way for it only if there's none. It stays as she tilts, zooms and changes screens, and goes when she turns or walks on.

### Labels
- Only the map names the peaks, until she has guessed. Then a peak's label stands over its summit, even when it's another part of the top that shows. The labels from her guess never say that a summit is behind something. Where a peak's two labels are stacked, the one whose summit stands higher in the view is on top, and on a tie the real one is.
- The label of a summit, a sighting or the pin, an arm's number and a route's letter never cover other text or lie under it. Each moves up or down to a free row, and sideways only if there's none. In the sketch, labels also keep clear of the real skyline, and move in from a strip's ends. In the view, one at either side is cut by the edge, one below the picture isn't drawn, and one above it goes at the top.
- The map's `▲`, `+` and `@` never move aside. The `@` covers either of the others, and the `+` covers a `▲`. A number or a name that a mark would cover moves, whole, to the nearest place that's clear of other text, and goes back when the mark has gone. A row counts as two columns, and on a tie it keeps its column, and goes up before down. Only the route's letters make way for it.

### The route
- The route's legs are straight, and their dots are under the arms and all text. A pass that's marked `@` has no letter, so E is never shown. Nothing moves for a letter, not even a later letter that's clear on its own pass.
- "Walked" is the sum of the legs, ignoring height, to the nearest 0.1 km. Like the route, it stops at the pass before until she guesses, and starts afresh with new mountains. The summary gives it too.

### Leaving
- Nothing is saved, so `q` asks first if an unfinished trek has a sighting or a guess.
