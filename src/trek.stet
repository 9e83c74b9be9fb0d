// The state of a game, and what the player can do to it. This knows nothing about the screen.
import random
import ./angle { Bearing, full_circle }
import ./gaze { Gaze }
import ./mountains { Mountains }
import ./notebook { Notebook, Reading, Sighting }
import ./panorama { Scene }
import ./peaks { PeakId }
import ./route { Route }
import ./sight
import ./terrain { Spot, extent }

pub type Trek {
  // The state is copied for each key, and the copies share this.
  route: Frozen<Route>,
  pub readonly scene: Scene,
  // The way that she faced when the mist lifted, which is drawn by lot.
  dial_zero: Bearing,
  pub readonly gaze: Gaze,
  // A direction that she's measuring from.
  pub readonly pin: Bearing? = none,
  pub readonly notebook: Notebook = Notebook(),
  pub readonly guess: Spot = terrain.center,
  pub readonly has_guessed: Bool = false,
}

pub fn Trek.new(seed: Int) -> Trek {
  var rng = random.new(seed)
  planned = Route(edit rng)
  scene = Scene { spot: planned.passes[0], weather: :clear, sun: rng.below(full_circle) }
  dial_zero = rng.below(full_circle)
  Trek { route: Frozen.of(planned), scene, dial_zero, gaze: Gaze { heading: dial_zero } }
}

pub fn Trek.range(self) -> read Mountains { @route.range }

// What the dial shows under the crosshair.
pub fn Trek.reading(self) -> Reading { angle.clockwise(@dial_zero, @gaze.heading) }

pub fn Trek.bearing_of(self, reading: Reading) -> Bearing { angle.turn(@dial_zero, reading) }

pub fn Trek.pan(edit self, nudges: Int) { @gaze = @gaze.panned(nudges) }

pub fn Trek.tilt(edit self, nudges: Int) { @gaze = @gaze.tilted(nudges) }

pub fn Trek.zoom(edit self, steps: Int) {
  @gaze = @gaze.zoomed(steps, sight.skyline(@range().ground, @scene.spot, @gaze.heading))
}

// Moves the pin to the crosshair, or takes it away if it's there already.
pub fn Trek.toggle_pin(edit self) {
  @pin = if @pin == @gaze.heading { none } else { @gaze.heading }
}

pub fn Trek.name_summit(edit self, peak: PeakId) {
  if not @has_guessed { @notebook.record(Sighting { peak, reading: @reading() }) }
}

pub fn Trek.erase_sighting(edit self) {
  if not @has_guessed { @notebook.erase_nearest(@reading()) }
}

// The marker stops at the map's edge.
pub fn Trek.move_guess(edit self, east: Int, north: Int) {
  if @has_guessed { return }

  @guess = Spot {
    east: (@guess.east + east).clamp(0, extent),
    north: (@guess.north + north).clamp(0, extent),
  }
}

pub fn Trek.mark_guess(edit self) {
  @has_guessed = true
  @gaze = Gaze { heading: @gaze.heading }
  @pin = none
}

// How far the guess was from the pass, once it has been marked.
pub fn Trek.miss(self) -> Size? {
  if @has_guessed { @guess.distance_to(@scene.spot) } else { none }
}
