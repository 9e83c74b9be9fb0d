# Notes

## Open questions about the spec
- **Does rule 16 cover a nameless summit?** No. The ticket says "just when" a name is right, and only mapped peaks that are in sight count there as nearer. So if she aims at a nameless top, and names a peak whose summit is 4° away, she's told that she was right. The alternative is to allow just 2° wherever a nameless top is nearer, which needs a rule for what counts as one.

## What must always hold
1. The mountains that I see are the mountains on my map.
2. A nearer ridge always hides what lies behind it.
3. Wherever I start, I can see at least three mapped peaks, well spread out.
4. When I pan a full circle, I get exactly the same view.
5. Nothing tells me where I am, or where north is, until I have guessed.
6. The skyline that's drawn after my guess is the one from the spot I marked, and a closer guess never scores less.
7. The game never tells me that a peak is hidden from a spot where I can see its top, slivers aside.
8. A peak whose whole top is behind a ridge is called hidden.
9. If I put the crosshair on a peak's top and give its number, I'm told that I was right.
10. The sketch shows the same skyline as the view, on the same readings, with no mapped summit lost.
11. Before a guess, neither the sketch nor a jump tells me where I am, where north is, or which summits are mapped.
12. Sketching and jumping never change my sightings, marker or score.
13. The route joins my real passes in the order that I walked them, and the distance is that route's length.
14. The route never hides a peak's number or name, an arm's number, the `+` or the `@`.
15. With 256 colors, I can see the same skyline as in 24-bit color.
16. If I aim at one summit and name a peak that's more than 2° away, with none of its top under the crosshair, I'm never told that I was right.
17. On either map, I can always read every peak's number, wherever the `+` and the `@` are.

## Other rules
- The map is 20 km square with north at the top, and names seven peaks. Lesser tops have no names. Its edge is under the clouds, so nothing in sight is off the map.
- The world is flat, and the eye is 10 m above the ground.
- Whether a top shows goes by the ground that the view is painted from, with every crest at its full height.
- Ground within 750 m of a summit is the peak itself, and not a ridge. So a peak is in sight if nothing else is in front of its summit, even where its own shoulder covers its top.
- With 256 colors, a mountain never has one of the sky's colors, and turns gray where it would. A cell has only two colors, so where a hairline or her line shares one with both, it covers the mountain's part. Mist may still blur the skyline as it lifts.
- Only the map names the peaks, until she has guessed.
- A start's three peaks are well spread out if they surround the player, each 60° to 170° round from the one before.
- Each of those three shows at least its top 200 m, on the straight line to its summit. The ground at each pace, up to 25 m apart, leaves all 200 m clear, and the crests between paces all but 10 cm.
- They needn't show to the bare eye. At 80 by 24, a far needle can fall between two of the view's columns of pixels until she zooms to 2×.
- A seed's trek changes only if one of its passes falls short of these rules. That pass is left out, and if its range is then short of passes, the seed gets other mountains.
- A trek's passes are saddles of one range, above the clouds and at least 1.5 km apart.
- A seed tries up to 100 ranges for one with five passes. If none has them, it gets the mountains and passes of seed 6.
- Zooming aims the binoculars at the skyline under the crosshair, and zooming right out restores the first tilt.
- Naming a peak again moves its sighting. A new name within 1° of another replaces that one at any zoom, so two summits that close can't both be named.
- A guess can be anywhere on the map, even under the clouds, where its skyline is drawn as if they weren't there. It's final, and so are the sightings behind it.
- The two skylines are lined up by north, and not by the player's sightings.
- After a guess, a summit's label never covers other text or lies under it. It moves up or down to a free row, and sideways only if there's none. Where a peak's two labels are stacked, the one whose summit stands higher in the view is on top, and on a tie the real one is.
- The labels of sightings and of the pin, and the numbers of the map's arms, keep clear of other text in the same way.
- The map's `▲`, `+` and `@` never move aside. The `@` covers either of the others, and the `+` covers a `▲`.
- On both maps, a number or a name that the `+` or the `@` would cover moves, whole, to the nearest place that's clear of other text, and goes back when the mark has gone. A row counts as two columns, and on a tie it keeps its column, and goes up before down. Only the route's letters make way for it.
- In the view, a label at either side is cut by the edge, and one below the picture isn't drawn. A summit above the picture has its label at the top.
- A peak's label stands over its summit, even when it's another part of the top that shows. If anything but the peak itself is in front of that summit, the real label says so: "5 Hauk (behind)" in the view, and "(5)" in the sketch. The labels from her guess never do.
- A sighting is right if the named peak's top shows under the crosshair, at any tilt, or if that peak is in sight with its summit within 2°. From there to 6°, it's right only if no other peak in sight has its summit nearer the crosshair, and a tie is right for both. How far off it was is measured to the summit. Sightings don't affect the score.
- A sighting that isn't right is put down to the top that shows highest under the crosshair, or else to the nearest summit within 6° whose peak is in sight, or else to no mapped summit.
- The sketch shows the circle once, from the dial's 0, in two to six equal strips. How many goes by the screen's size alone.
- Its one scale of height fits the real skyline, and after a guess her line too, up to 30°. Above that, her line is dashed along the top.
- A column of the sketch shows the highest top within it, mapped or not, so a narrow summit keeps its height.
- The sketch's labels keep clear of each other and of the real skyline, and move in from a strip's ends. As in the view, the dial leaves out a number that the readout would touch.
- When a jump, or a whole visit to the sketch, leaves her facing a new way, the view keeps its zoom and aims as zooming does. Otherwise it keeps its tilt.
- A jump passes over a stop that's exactly under the crosshair, and with no other stop, nothing changes. Summits that are exactly in line are one stop, which tells of the lower number.
- After a guess, a jump to a summit says how far right or left, and higher or lower, it is from the guess, leaving out a part that rounds to 0.0°. Or else it "is no different", "is hidden" or, if she guessed that very summit, "is underfoot".
- `p` takes the whole degree of the dial where the skylines' angles differ most, to a second of arc, and the lowest reading on a tie. If that rounds to 0.0°, it stays put and says that they agree.
- Those lines of text hide no label, and go when she turns or walks on. In the view, a line takes the lowest free row, and labels make way for it only if there's none. Tilting, zooming and changing screens leave them.
- A jump's line of text isn't part of the view. It goes at the first turn, and a full circle doesn't bring it back, though it brings back all else.
- The route is drawn only on the open map. Its legs are straight dotted lines, under the arms and all text.
- Until she guesses, the route and "Walked" stop at the pass before. The fifth pass is either secret or marked `@`, so E is never shown.
- The route's passes are lettered from A, apart from one that's marked `@`. A letter that would touch other text moves as an arm's number does. Nothing moves for it, not even a later letter that's clear on its own pass.
- "Walked" is the sum of the route's legs, ignoring height, rounded once to the nearest 0.1 km. It's beside the open map and in the summary. New mountains start a new route.
- No angle prints as "-0.0°", and the dial reads 0.0° where it would round to 360.0°.
- Points fall from 1,000 to 0 at a miss of about 4 km.
- Enter on the summary draws a fresh seed, as starting without one does, but never the one that she has just walked.
- Nothing is saved, so `q` asks first if an unfinished trek has a sighting or a guess.
