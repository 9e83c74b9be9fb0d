# Lost Above the Clouds

This is a terminal game about finding where you are by reading a skyline. The mist lifts on a pass in invented mountains, and you have a map and binoculars, but no compass. You measure the angles between the summits, and mark where you think you are. The game then draws the skyline from that spot over the real one, and tells you what you misread. A trek has five passes, and each is worth up to 1,000 points.

    stet build
    tmp/main             # new mountains
    tmp/main --seed 31   # the same trek each time

The game fills the screen, which should be 80 by 24 or larger. It looks best in 24-bit color. With 256 colors the mountains are grayer, to keep them apart from the sky. With 16 colors or `NO_COLOR`, it's a line drawing.

## How to play a pass
1. **Look around.** The dial under the view says how far you've turned, but its 0 isn't north. The sketch shows the whole circle at once, in strips that start from that 0.
2. **Name three summits.** The map's legend lists seven snowy peaks, which are horns, domes, tables and needles. One shape has only one peak, so look for that first. Turn until the crosshair is on a summit, and press the number of the peak that you take it for. That makes a sighting. To measure any other angle, drop the pin and turn away from it.
3. **Find the spot.** Open the map, where the summits that you named are the arms of a protractor. Move the marker, which is the `+`, until each arm meets its peak, and the angles beside the map agree. If they won't all meet, or the legend says that a peak you can see is hidden from there, you may have misnamed one.
4. **Guess.** Press Enter to make the `+` your guess. After that you can't change it, or your names. The `@` shows where you really were. A miss of 150 m or less gets full points.
5. **See what you misread.** Your line, which is the skyline from your guess, is drawn over the real one, and you're told whether each name was right. Then press `n` to walk on.

### An example
Start the game with `tmp/main --seed 31`, and press these keys. The capitals are typed with Shift.

| Press | What happens |
|-|-|
| Enter | The instructions close, and the mist lifts. |
| `d` 4 times, `D`, `3` | The dial reads 17.0°, and you've named the dome there as 3, Anvar Dome. |
| `d` 27 times, `D` twice, `5` | The dial reads 127.0°, and you've named the needle as 5, Pyrr Needle. |
| `d` 40 times, `D`, `7` | The dial reads 288.0°, and you've named the flat top as 7, Zirn Table. |
| Tab | The map opens, with the `+` at its center. The three angles are 18.6°, 2.6° and -21.2° off. |
| `d` 3 times, `s` twice | The `+` moves 1,500 m east and 1,000 m south. The angles are -1.1°, 5.8° and -4.7° off. |
| `S` 3 times | It moves 300 m farther south. The angles are 0.3°, 0.3° and -0.6° off, so they agree. |
| Enter | All three names were right. The title reads "Spot on! 0 m off: 1,000 points" and "Score 1000". |

### The keys
| Key | In the view | In the sketch | On the map |
|-|-|-|-|
| Arrows or `w a s d` | Pan and tilt | Turn 4° | Move the marker 500 m |
| The same with Shift | Pan and tilt finely | Turn 1° | Move it 100 m |
| `+` or `=` | Zoom in, up to 8× | | |
| `-` | Zoom out | | |
| Space | Drop a pin to measure from | | |
| `1` to `7` | Name the summit under the crosshair | | |
| `x` | Take back the nearest name | | |
| `[` `]` | Jump left or right to the next stop | The same | |
| `p` | After a guess, jump to where the skylines differ most | The same | |
| `c` | Open the sketch | Go to the view, as Esc does | Open the sketch |
| Tab or `m` | Open the map | Open the map | Go back to the view |
| Enter | | | Mark your guess |

`n` walks on after a guess, and after the fifth it shows the trek's summary. Enter there starts new mountains. `?` shows the instructions, and `q` quits.

### What the game tells you
A peak's top is its highest 60 m, and the peak is hidden only when none of its top shows. A sliver under half a degree wide may go either way. After a guess, the peaks in sight are labeled. If some of a top shows but something else is in front of the summit, its label reads "5 Hauk (behind)" in the view, and "(5)" in the sketch.

A name is right if that peak's top was under the crosshair. It's also right if the peak is in sight and its summit was within 2°, or within 6° with no other mapped summit in sight nearer. So a swap of two very close summits can go unnoticed.

Before a guess, a jump stops at your sightings and at the pin. Afterwards it stops at each summit in sight, and a line of text says how that would have looked from your guess.

The open map shows your route, which is the passes where you really stood, lettered from A and joined by dots. Beside it, "Walked" gives the route's length. The pass that you're on joins the route when you guess, as the `@`.

### Limits
- A far needle may not show until you zoom to 2×.
- The line drawing has no snow to tell the mapped peaks by.
- A name within 1° of another replaces it, so two summits that close can't both be named.
- The seed is shown only in the summary, so you have to finish a trek to learn how to walk it again.
- The sketch draws your line only up to 30° high.

## What's proved, and what's only tested
What's proved holds for every game, and what's tested has only been tried on many. The proofs are about what the game works out. Reading your keys and drawing the answers on the screen are only tested, for every rule here. To check them all, run `stet prove` and `stet test --scripts`.

### You can trust the view
**Proved.** Nearer ridges hide what's behind them. The ground in each direction is checked at points up to 25 m apart, nearest first, and a line of sight stops at the first point that reaches it. A skyline is the highest of those points in the view, or the horizon if that's higher. The sketch's scale has room for every height from the horizon to the highest that was found, and its readings are in order and evenly spaced. With 256 colors, the color that's chosen for a mountain is never one that can be chosen for the sky.

**Only tested.** Those points reach the map's edge, have the right heights and take in every crest that shows. No line of sight passes through a ridge, on a walk in half-meter steps, and each pixel of the view shows what a separate, plain model finds first. The map and the view are drawn the right way round from one terrain, and each mapped peak is a summit of it, as high as the legend says. A peak counts as hidden just when the view would show none of its top, apart from slivers and a top that only its own shoulder covers.

The sketch shows the view's skyline on the same readings, reaches every mapped summit's height to within a pixel, and is never out of date. With 256 colors, once the mist has lifted, every pixel of mountain above the horizon stands out from the sky, as xterm shows those colors.

### Every pass is fair
**Proved.** Each pass is checked as the trek is made, and you never stand on one that failed. The check has to find the pass's three landmarks, which are mapped peaks in clear sight, each 60° to 170° round from the one before. A trek's passes are at least 1.5 km apart. The search for mountains ends, after at most 100 ranges and a spare one. The next trek's seed is drawn by lot, and is never the one that you've just walked.

**Only tested.** The check judges sight and directions rightly, so that every pass shows the top 200 m of its landmarks, to within 10 cm. The search ends with five passes, and not by giving up. A player who names the summits rightly and fits the angles gets full marks, on two whole treks.

### Nothing gives the answer away
**Proved.** At every pass, the dial starts at 0 and the marker at the map's center. Before a guess, the map itself depends only on the mountains, your marker, your sightings and, when it's open, the passes that you've already guessed. Where a jump turns you depends only on where the crosshair, your sightings and the pin are on the dial. A jump has no line of text then, and `p` changes nothing.

**Only tested.** Before a guess, the same keys give the same screen on any pass and wherever north is, apart from the route so far, the scenery and the hairlines over it. That takes in the legend, the angles and the words of the sketch. Neither the dial's 0, the sun nor the mountains' outlines show north. The sketch draws a nameless top as fully as a mapped one.

### Your guess is judged rightly
**Proved.** A guess and its sightings are final until you walk on. The miss is the straight line from your guess to the pass. A closer guess never scores less, and gets the full 1,000 points just when the miss is 150 m or less.

A sighting records exactly where the crosshair pointed, and no peak is ever named in two directions. A name is right just when the rule above says so, going by the tops and summits that were found. So if you aim right at one of those summits, no peak over 2° away is right unless its top was found there. Where any top was found, you're never told "no mapped summit". `p` picks the widest of the gaps that were measured between the skylines, and the first on a tie.

**Only tested.** The right tops and summits are found, a wrong name is put down to the peak that you aimed at, and the trek's score adds up. Your line is the skyline from the spot that you marked, in the sketch and at any zoom and tilt. A label says "behind" just when the plain model finds something in front of that summit. What a jump or `p` says agrees with that model too, and `p` turns to the gap that it tells of.

### Looking around is safe
**Proved.** In the view, any mix of left and right pans that adds up to whole circles at one zoom leaves the game as it was, except that a jump's line of text has gone. Jumping, turning in the sketch, and opening or closing it leave your sightings, the pin, the marker and the score alone. A jump skips none of its list of stops, apart from one that's exactly under the crosshair.

**Only tested.** A full circle comes back in the sketch too, and the keys for naming, pinning and guessing do nothing there. A jump has the right stops, and turns and tilts the view to the one that it picks. Whatever card is open, `q` asks before it ends a trek that's under way. No size of screen crashes the game, and it puts the terminal back when it ends.

### You can read the screen, and your route
**Proved.** The route is your real passes, in the order that you walked them. It includes the one that you're on only once you've guessed, and walking on adds nothing to it. On the map, no number or name is left under a fixed mark. The route's letters move no other text, and each is added only where a check finds it clear of the map's other labels.

**Only tested.** That check is right, and the fixed marks are the `▲`s, the `+` and the `@`. Wherever they are, every peak's number and name can be read, and what has to move finds the nearest free place. Each letter finds a place too. The route's dots follow each leg, stand out from the ground, and break or hide no arm or text. The small map has no route. "Walked" is the length of the legs, rounded once, and the summary agrees.

The labels of sightings, the pin, the map's arms and the summits can all be read, however close they are. A jump's line of text hides none, and none covers the sketch's real skyline. From 80 by 24 up, the legend, the angles, the verdicts, the distance, the hints and the cards are never cut short. No angle prints as "-0.0°".
