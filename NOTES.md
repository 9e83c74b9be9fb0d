# Notes

## Open questions about the spec
- **How far apart is "well spread out"?** Here, three peaks surround the player, and each is 60° to 170° round from the one before. Two angles then fix her place, which they needn't do from outside the peaks' triangle.
- **When is a peak "in sight"?** For a starting place, when at least its top 200 m shows, so that its shape can be made out. That's judged on the straight line to its summit. The ground at each pace, up to 25 m apart, has to leave all 200 m clear, and the crests between paces all but 10 cm. With no such allowance, seed 62 would lose its mountains for under 7 cm.
- **Must a start's three peaks show to the bare eye?** No. At 80 by 24, a far needle can fall between two columns of pixels until she zooms to 2×. On about one pass in 250, such as seed 26's fifth, the bare eye then lacks three well spread peaks. The alternatives are to draw far needles wider than they are, or to refuse those passes, which changes those seeds' treks.
- **May a seed's trek change, to keep that promise?** Yes, but only if one of its passes falls short. That pass is left out, and if its range is then short of passes, the seed gets other mountains.
- **Is a peak's own shoulder a ridge?** No. Ground within 750 m of a summit is the peak itself, so a peak is in sight if nothing else is in front of its summit, even from so close that its shoulder covers its top. So from about one spot in 100, the legend counts a dome as in sight though only its side shows. The alternative is to call it hidden there.
- **Can two summits under 1° apart both be named?** No. The second name is taken as a correction, and replaces the first. On about one pass in 170, such as seed 20's first, two peaks in sight are that close. The alternative is to narrow the 1° as she zooms in.
- **Does the view name the peaks?** Only the map does, until she has guessed. Telling which summit is which is the puzzle.
- **When does a label "fall in the picture"?** When all of its text does. One at either side is cut by the edge, and one below the picture isn't drawn. A summit above the picture has its label at the top.

## What must always hold
1. The mountains that I see are the mountains on my map.
2. A nearer ridge always hides what lies behind it.
3. Wherever I start, I can see at least three mapped peaks, well spread out.
4. When I pan a full circle, I get exactly the same view.
5. Nothing tells me where I am, or where north is, until I have guessed.
6. The skyline that's drawn after my guess is the one from the spot I marked, and a closer guess never scores less.
7. The game never tells me that a peak is hidden from a spot where I can see its top, slivers aside.
8. A peak whose whole top is behind a ridge is called hidden.
9. If I put the crosshair on a peak's top and give its number, I'm told that I was right.

## Other rules
- The map is 20 km square with north at the top, and names seven peaks. Lesser tops have no names. Its edge is under the clouds, so nothing in sight is off the map.
- The world is flat, and the eye is 10 m above the ground.
- Whether a top shows goes by the ground that the view is painted from, with every crest at its full height.
- A trek's passes are saddles of one range, above the clouds and at least 1.5 km apart.
- A seed tries up to 100 ranges for one with five passes. If none has them, it gets the mountains and passes of seed 6.
- Zooming aims the binoculars at the skyline under the crosshair, and zooming right out restores the first tilt.
- Naming a peak again moves its sighting. A new name within 1° of another replaces that one.
- A guess can be anywhere on the map, even under the clouds, where its skyline is drawn as if they weren't there. It's final, and so are the sightings behind it.
- The two skylines are lined up by north, and not by the player's sightings.
- After a guess, a summit's label never covers other text or lies under it. It moves up or down to a free row, and sideways only if there's none. Where a peak's two labels are stacked, the one whose summit stands higher in the view is on top, and on a tie the real one is.
- The labels of sightings and of the pin, and the numbers of the map's arms, keep clear of other text in the same way. The map's `+` and `@` never move aside, and cover whatever is under them.
- A peak's label stands over its summit, even when it's another part of the top that shows.
- A sighting is right if the named peak's top shows under the crosshair, at any tilt, or if that peak is in sight with its summit within 6°. How far off it was is measured to the summit. Sightings don't affect the score.
- A sighting that isn't right is put down to the top that shows highest under the crosshair, or else to the nearest summit within 6° whose peak is in sight, or else to no mapped summit.
- Points fall from 1,000 to 0 at a miss of about 4 km.
- Nothing is saved, so `q` asks first if an unfinished trek has a sighting or a guess.
