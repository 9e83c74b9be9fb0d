# Notes

## Open questions about the spec
- **How far apart is "well spread out"?** Here, three peaks surround the player, and each is 60° to 170° round from the one before. Two angles then fix her place, which they needn't do from outside the peaks' triangle.
- **When is a peak "in sight"?** For a starting place, when at least its top 200 m shows, so that its shape can be made out.
- **Does the view name the peaks?** Only the map does, until she has guessed. Telling which summit is which is the puzzle.

## What must always hold
1. The mountains that I see are the mountains on my map.
2. A nearer ridge always hides what lies behind it.
3. Wherever I start, I can see at least three mapped peaks, well spread out.
4. When I pan a full circle, I get exactly the same view.
5. Nothing tells me where I am, or where north is, until I have guessed.
6. The skyline that's drawn after my guess is the one from the spot I marked, and a closer guess never scores less.
