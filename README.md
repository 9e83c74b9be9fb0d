# Lost Above the Clouds

The mist lifts on a pass in invented mountains. You have a map and binoculars, but no compass. Read the skyline, measure between its summits, and mark where you think you are. The skyline from that spot is then drawn over the real one, and you're told which summits you misread. A trek has five passes.

    stet build
    tmp/main             # new mountains
    tmp/main --seed 31   # the same trek each time

It's a full-screen terminal game, for 80 by 24 or larger. It looks best in 24-bit color. With 16 colors or `NO_COLOR`, it's a line drawing.

| Key | In the view | On the map |
|-|-|-|
| Arrows or `w a s d` | Pan and tilt | Move the marker 500 m |
| The same with Shift | Pan and tilt finely | Move it 100 m |
| `+` `-` | Zoom, up to 8× | |
| Space | Drop a pin to measure from | |
| `1` to `7` | Name the summit under the crosshair | |
| `x` | Take back the nearest name | |
| Tab or `m` | Open the map | Go back to the view |
| Enter | | Mark your guess |

`n` walks on after a guess, `?` shows the instructions, and `q` quits.

The mapped peaks are horns, domes, tables and needles. One shape has only one peak, so look for that first. The summits that you name become the arms of a protractor on the map. Move it until each arm meets its peak. If they won't all meet, or the legend says that a peak you can see is hidden from there, you may have misnamed one.

A peak's top is its highest 60 m, and the peak is hidden only when none of its top shows. A sliver under half a degree wide may go either way.

## What's proved
- **Ridges hide what's behind them.** Of the ground that's sampled along a bearing, each line of sight gets the first piece that reaches it, and never one behind a ridge as high in the view. Taking those samples, nearest first, and painting the result are only tested.
- **A full circle comes back.** Pans add up exactly, a full circle either way at any zoom restores the direction of view, and panning changes nothing else in the trek. That the screen is then the same is only tested.
- **Every start is checked.** Each pass is checked at run time for three mapped peaks in clear sight, and the player never stands anywhere that failed that check. Bearings that it accepts as well spread include three at least 60° apart, and are never all on one side of her. That it judges sight and bearings rightly, and that the search finds five such passes, are only tested.
- **A shorter miss never scores less,** and only a miss of 150 m or less gets the full 1,000 points.
- **A top that's found under the crosshair is never denied.** Giving its number is right, and a sighting of it is never "no mapped summit". Finding those tops, and the rest of the verdict, are only tested.
- The notebook never has one peak in two directions.

## What's only tested
- The map and the view are drawn the right way round from one terrain, and each mapped peak is a summit of it, as high as the legend says.
- Before a guess, the map looks the same from every pass, and neither the dial nor the sun shows north.
- The line that's drawn after a guess is the outline of the view from the marked spot.
- The legend and the labels count a peak as hidden just when the view would show none of its top, apart from slivers and a top that only its own shoulder covers.
- After a guess, both of a peak's labels can be read, with the higher summit's on top.
- A player who names the summits rightly and fits the angles gets full marks, on two whole treks.
- The keys, the layout at any size, and putting the terminal back.
