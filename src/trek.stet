// The state of a game, and what the player can do to it. This knows nothing about the screen.
import random { Rng }
import ./angle { full_circle }
import ./gaze { Gaze }
import ./mountains { Mountains }
import ./panorama { Scene, Weather }
import ./route { Route }
import ./sight
import ./terrain { Spot, extent }

// The state is copied for each key, so the terrain is frozen, to be shared among the copies.
pub type Trek {
  route: Frozen<Route>,
  pub readonly scene: Scene,
  pub readonly gaze: Gaze,
  pub readonly guess: Spot = terrain.center,
}

pub fn Trek.new(seed: Int) -> Trek {
  var rng = random.new(seed)
  planned = Route(edit rng)
  scene = Scene { spot: planned.passes[0], weather: :clear, sun: rng.below(full_circle) }
  Trek { route: Frozen.of(planned), scene, gaze: Gaze { heading: rng.below(full_circle) } }
}

pub fn Trek.range(self) -> read Mountains { @route.range }

pub fn Trek.pan(edit self, nudges: Int) { @gaze = @gaze.panned(nudges) }

pub fn Trek.tilt(edit self, nudges: Int) { @gaze = @gaze.tilted(nudges) }

pub fn Trek.zoom(edit self, steps: Int) {
  @gaze = @gaze.zoomed(steps, sight.skyline(@range().ground, @scene.spot, @gaze.heading))
}

// The marker stops at the map's edge.
pub fn Trek.move_guess(edit self, east: Int, north: Int) {
  @guess = Spot {
    east: (@guess.east + east).clamp(0, extent),
    north: (@guess.north + north).clamp(0, extent),
  }
}
