# Lost Above the Clouds

The mist lifts on a pass in invented mountains. You have a map and binoculars, but no compass. Read the skyline, measure between its summits, and mark where you think you are. The skyline from that spot is then drawn over the real one, and you're told which summits you misread. A trek has five passes.

    stet build
    tmp/main             # new mountains
    tmp/main --seed 31   # the same trek each time

It's a full-screen terminal game, for 80 by 24 or larger. It looks best in 24-bit color. With 256 colors the mountains are grayer, to keep them apart from the sky. With 16 colors or `NO_COLOR`, it's a line drawing.

| Key | In the view | In the sketch | On the map |
|-|-|-|-|
| Arrows or `w a s d` | Pan and tilt | Turn 4° | Move the marker 500 m |
| The same with Shift | Pan and tilt finely | Turn 1° | Move it 100 m |
| `+` `-` | Zoom, up to 8× | | |
| Space | Drop a pin to measure from | | |
| `1` to `7` | Name the summit under the crosshair | | |
| `x` | Take back the nearest name | | |
| `[` `]` | Jump left or right to the next stop | The same | |
| `p` | After a guess, jump to where the skylines differ most | The same | |
| `c` | Open the sketch | Go to the view, as Esc does | Open the sketch |
| Tab or `m` | Open the map | Open the map | Go back to the view |
| Enter | | | Mark your guess |

`n` walks on after a guess, Enter on the summary starts new mountains, `?` shows the instructions, and `q` quits.

The mapped peaks are horns, domes, tables and needles. One shape has only one peak, so look for that first. The summits that you name become the arms of a protractor on the map. Move it until each arm meets its peak. If they won't all meet, or the legend says that a peak you can see is hidden from there, you may have misnamed one.

After a guess, you're told whether each name was right. It was if that peak's top was under the crosshair, or if the peak is in sight and its summit was within 2°, or within 6° with no other mapped summit in sight nearer. So a swap of two very close summits can go unnoticed.

The sketch shows the whole circle at once, in strips, from the dial's 0. After a guess it adds your line, up to 30° high, and numbers the peaks in sight. Before a guess, a jump stops at your sightings and the pin. Afterwards it stops at each summit in sight, and says how that would have looked from your guess.

The open map shows your route: the passes where you really stood, lettered from A and joined by dots, and how far you've walked. The pass that you're on joins the route when you guess, as the `@`.

A peak's top is its highest 60 m, and the peak is hidden only when none of its top shows. A sliver under half a degree wide may go either way. If some of the top shows but something else is in front of the summit, its label reads "5 Hauk (behind)" in the view, and "(5)" in the sketch.

## What's proved
The proofs are about what the game works out. Reading your keys and drawing the answers on the screen are only tested, for every rule here.

- **Ridges hide what's behind them.** The ground in each direction is checked at points up to 25 m apart, nearest first. A line of sight stops at the first point that reaches it, and never at one behind a ridge. It's only tested that those points reach the map's edge, have the right heights and take in every crest that shows.
- **A skyline is the highest of those points in the view,** or the horizon if that's higher. It's only tested that your line is the skyline from the spot that you marked.
- **A full circle comes back.** In the view, any mix of left and right pans that adds up to whole circles at one zoom leaves the game as it was, except that a jump's line of text has gone. A full circle in the sketch is only tested.
- **Every start is checked** as the trek is made, and you never stand on a pass that failed. The check has to find three mapped peaks in clear sight, each 60° to 170° round from the one before. That it judges sight and directions rightly is only tested.
- **A trek's passes are at least 1.5 km apart.**
- **The next trek's seed is drawn by lot,** and is never the one that you've just walked.
- **The search for mountains ends,** after at most 100 ranges and a spare one. That it ends with five passes, and not by giving up, is only tested.
- **Before a guess, the map itself gives nothing away.** It depends only on the mountains, your marker, your sightings and, when it's open, the passes that you've already guessed. At every pass, the dial starts at 0 and the marker at the center. It's only tested that the dial's 0 is no clue to north, and that the legend, the angles, "Walked" and the rest of the screen keep the secret.
- **A guess and its sightings are final** until you walk on.
- **A closer guess never scores less.** The miss is the straight line from your guess to the pass, and it gets the full 1,000 points just when it's 150 m or less. Adding up the trek's score is only tested.
- **A sighting records exactly where the crosshair pointed,** and no peak is ever named in two directions.
- **A name is right** just when that peak's top is found under the crosshair, or the peak is found in sight with its summit within 2°, or within 6° with no summit nearer among those found in sight. So if you aim right at one of those summits, no peak over 2° away is right unless its top is found there. Where any top is found, you're never told "no mapped summit". Finding those peaks, and the rest of the verdict, are only tested.
- **A jump skips no stop.** From its list of stops, it picks the first on that side, apart from one that's exactly under the crosshair. Making that list, and turning to the stop, are only tested.
- **Before a guess, where a jump turns you gives nothing away.** It depends only on where the crosshair, your sightings and the pin are on the dial. There's no line of text, and `p` changes nothing. How a jump tilts the view is only tested.
- **Looking around never changes your work.** Jumping, turning in the sketch, and opening or closing it leave your sightings, the pin, the marker and the score alone. That the keys for naming, pinning and guessing do nothing in the sketch is only tested.
- **`p` picks the widest of the gaps** that were measured between the skylines, and the first on a tie. Measuring them, and turning there, are only tested.
- **The sketch's scale has room** for every height from the horizon to the highest that was found, and the dial's readings are in order and evenly spaced. Finding the highest is only tested.
- **With 256 colors, the color that's chosen for a mountain is never one that can be chosen for the sky.** Telling which pixels are which, and that the terminal shows those colors, are only tested.
- **The route is your real passes, in the order that you walked them.** It includes the one that you're on only once you've guessed, and walking on adds nothing to it. Measuring it is only tested.
- **On the map, no number or name is left under a fixed mark.** It's only tested that the `▲`, the `+` and the `@` are those marks, that nothing else moves for them, and that what does move finds the nearest free place and isn't dropped.
- **The route's letters move no other text.** A letter is added only where a check finds it clear of the map's other labels. It's only tested that the check is right and is given every label, that each letter finds a place, and that the dots hide no text.

## What's only tested
- The map and the view are drawn the right way round from one terrain, and each mapped peak is a summit of it, as high as the legend says. A peak in clear sight is drawn in the view on the bearing that's read off the drawn map.
- Every pass shows the top 200 m of three well spread peaks, to within 10 cm, on a walk toward each in 1 m steps.
- No line of sight passes through a ridge, on a walk in half-meter steps.
- Each pixel of the view shows what a separate, plain model finds first on its line of sight.
- With 256 colors, once the mist has lifted, every pixel of mountain above the horizon stands out from all of the sky, in the view and in the sketch. That's judged by xterm's standard colors.
- Before a guess, the same keys give the same screen on any pass and wherever north is, apart from the scenery and the hairlines over it. Neither the sun nor the view's outlines show north.
- The line that's drawn after a guess is the outline of the view from the marked spot, at any zoom and tilt.
- The legend and the labels count a peak as hidden just when the view would show none of its top, apart from slivers and a top that only its own shoulder covers.
- After a guess, both of a peak's labels can be read, with the higher summit's on top.
- A real label says that its summit is behind something just when the plain model finds a ridge or another peak in front of it.
- Each column of the sketch shows the view's skyline on a reading within that column, and reaches every mapped summit's height to within a pixel, with colors or without. Its line is the skyline from the marked spot.
- Before a guess, the sketch has the same words on any pass, and its skyline doesn't show north. It's painted without the list of peaks, and draws a nameless top as fully as a mapped one.
- The sketch's labels can all be read, and none covers the real skyline. The picture that's kept between keys is never out of date.
- What a jump or `p` says agrees with a separate, plain model, and hides no label.
- No angle prints as "-0.0°".
- A player who names the summits rightly and fits the angles gets full marks, on two whole treks.
- The labels of sightings, the pin and the map's arms can all be read, however close they are.
- On either map, every peak's number and name can be read, wherever the `+` and the `@` are.
- The route's dots follow each leg with no gap but for the arms and the text, and break or hide neither. They stand out from the ground, and the small map has no route.
- "Walked" is the length of the route's legs, rounded once, and the summary agrees.
- From 80 by 24 up, the legend, the angles, the verdicts, the distance, the hints and the cards are never cut short.
- Whatever card is open, `q` asks before it ends a trek that's under way.
- The keys, that no size of screen crashes it, and putting the terminal back.
