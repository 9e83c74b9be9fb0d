// The state of a game, and what the player can do to it. This knows nothing about the screen.
import random
import ./angle { Bearing, degree, full_circle }
import ./debrief
import ./findings { Finding }
import ./gaze { Gaze }
import ./itinerary { Itinerary, has_landmarks, pass_count }
import ./jumps { Side }
import ./mountains { Mountains }
import ./notebook { Notebook, Reading, Sighting }
import ./panorama { Scene, Weather }
import ./peaks { PeakId }
import ./sight
import ./summits
import ./terrain { Spot, extent }

pub type Trek {
  pub readonly seed: Int,
  // The state is copied for each key, and the copies share this.
  itinerary: Frozen<Itinerary>,
  // How far off she was at each pass before this one.
  earlier_misses: List<Size>,
  pub readonly scene: Scene,
  // The way that she faced when the mist lifted, which is drawn by lot.
  dial_zero: Bearing,
  pub readonly gaze: Gaze,
  // A direction that she's measuring from.
  pub readonly pin: Bearing? = none,
  pub readonly notebook: Notebook = Notebook(),
  pub readonly guess: Spot = terrain.center,
  pub readonly has_guessed: Bool = false,
  // What her last jump found, until she turns away.
  pub readonly finding: Finding? = none,
}
  claim @earlier_misses.size < pass_count

  // She only ever stands where three well spread peaks are in sight.
  claim has_landmarks(@itinerary.range, @scene.spot)

  claim @scene.spot == @itinerary.passes[@earlier_misses.size]

  // She's told nothing until she has guessed.
  claim @has_guessed or @finding is none

  // Until she walks on, she stays where she is, and a guess and its sightings are final.
  claim every method except [walk_on] {
    @scene == old @scene
      and @dial_zero == old @dial_zero
      and if old @has_guessed {
        @has_guessed and @guess == old @guess and @notebook == old @notebook
      }
  }

pub fn Trek.new(seed: Int) -> Trek {
  var rng = random.new(seed)
  arrive(seed, Frozen.of(Itinerary(edit rng)), [])
}

// The state as the mist lifts on the first pass that hasn't been guessed.
fn arrive(seed: Int, take itinerary: Frozen<Itinerary>, take earlier_misses: List<Size>) -> Trek {
  require earlier_misses.size < pass_count

  // Her instruments start the same on every pass, so they give nothing away.
  claim result.reading() == 0 and result.guess == terrain.center and not result.has_guessed

  day = earlier_misses.size
  var rng = random.stream(seed, day)
  scene = Scene {
    spot: itinerary.passes[day],
    weather: Weather.all[day],
    sun: rng.below(full_circle),
  }

  dial_zero = rng.below(full_circle)
  Trek { seed, itinerary, earlier_misses, scene, dial_zero, gaze: Gaze { heading: dial_zero } }
}

pub fn Trek.range(self) -> read Mountains { @itinerary.range }

// What the dial shows under the crosshair.
pub fn Trek.reading(self) -> Reading { @reading_of(@gaze.heading) }

pub fn Trek.reading_of(self, bearing: Bearing) -> Reading { angle.clockwise(@dial_zero, bearing) }

pub fn Trek.bearing_of(self, reading: Reading) -> Bearing { angle.turn(@dial_zero, reading) }

pub fn Trek.pan(edit self, nudges: Int) {
  // Nothing else changes, so when the gaze comes back, the game is as it was, less any finding.
  claim @differs_only_in_looking(old self) and @gaze == (old @gaze).panned(nudges)
  claim @finding == if nudges == 0 { old @finding } else { none }

  @gaze = @gaze.panned(nudges)
  if nudges != 0 { @finding = none }
}

// Only where she looks, and what she's told of it, may differ.
pub spec fn Trek.differs_only_in_looking(self, other: Trek) -> Bool {
  identical(Trek { ..self, finding: none }, Trek { ..other, gaze: @gaze, finding: none })
}

// So whatever changes only that leaves her work alone.
pub proof fn looking_is_harmless(before: Trek, after: Trek) {
  require after.differs_only_in_looking(before)

  claim after.notebook == before.notebook and after.pin == before.pin
  claim after.guess == before.guess and after.score() == before.score()
}

pub fn Trek.tilt(edit self, nudges: Int) { @gaze = @gaze.tilted(nudges) }

pub fn Trek.zoom(edit self, steps: Int) {
  @gaze = @gaze.zoomed(steps, sight.skyline(@range().ground, @scene.spot, @gaze.heading))
}

fn Trek.face(edit self, bearing: Bearing) {
  @gaze = @gaze.turned_to(bearing, sight.skyline(@range().ground, @scene.spot, bearing))
}

// Takes up an earlier gaze again, as if she had turned from there to here in one move.
pub fn Trek.resume(edit self, earlier: Gaze) {
  claim @gaze.heading == old @gaze.heading
  claim @gaze.heading != earlier.heading or @gaze == earlier

  heading = @gaze.heading
  @gaze = earlier
  @face(heading)
}

pub fn Trek.jump(edit self, side: Side) {
  claim @differs_only_in_looking(old self)

  if @has_guessed {
    @jump_to_summit(side)
  } else if jumps.next_stop(@noted_readings(), @reading(), side) is some(stop) {
    @face(@bearing_of(stop))
  }
}

// Her sightings and the pin. She chose them all herself, so jumping to them gives nothing away.
fn Trek.noted_readings(self) -> List<Reading> {
  sighted = @notebook.sightings.map(sighting => sighting.reading)
  if @pin is some(pin) { sighted + [@reading_of(pin)] } else { sighted }
}

// Before a guess, where a jump ends on the dial can't depend on the pass, on north or on the peaks.
pub fn jumps_keep_the_secret(here: Trek, there: Trek, side: Side) -> ProofOnly<Bool> {
  require not here.has_guessed and not there.has_guessed
  require here.notebook == there.notebook and here.reading() == there.reading()
  require here.pin.map(pin => here.reading_of(pin)) == there.pin.map(pin => there.reading_of(pin))

  claim result

  var ours = copy here, theirs = copy there
  ours.jump(side)
  theirs.jump(side)
  proof_only(ours.reading() == theirs.reading())
}

fn Trek.jump_to_summit(edit self, side: Side) {
  require @has_guessed

  in_sight = summits.in_sight_from(@range(), @scene.spot)
  stop = jumps.next_stop(in_sight.map(summit => summit.bearing), @gaze.heading, side) else return
  faced = in_sight.first_where(summit => summit.bearing == stop) else panic("a stop is a summit")
  @face(stop)
  @finding = findings.of_summit(@range(), faced, @guess)
}

// Turns to the whole degree of the dial where the two skylines differ most.
pub fn Trek.jump_to_misfit(edit self) {
  claim @differs_only_in_looking(old self)
  claim @has_guessed or identical(self, old self)

  if not @has_guessed { return }

  misfits = List.filled_by(360, degrees => {
    findings.misfit(@range().ground, @scene.spot, @guess, @bearing_of(degrees * degree))
  })

  worst = findings.worst(misfits)
  if angle.rounds_to_zero(misfits[worst]) {
    @finding = :agreement
  } else {
    @face(@bearing_of(worst * degree))
    @finding = :misfit(misfits[worst])
  }
}

// Moves the pin to the crosshair, or takes it away if it's there already.
pub fn Trek.toggle_pin(edit self) {
  @pin = if @pin == @gaze.heading { none } else { @gaze.heading }
}

pub fn Trek.name_summit(edit self, peak: PeakId) {
  // A sighting is judged on the very bearing that the crosshair had.
  claim @has_guessed or any sighting in @notebook.sightings {
    sighting.peak == peak and @bearing_of(sighting.reading) == @gaze.heading
  }

  if not @has_guessed { @notebook.record(Sighting { peak, reading: @reading() }) }
}

pub fn Trek.erase_sighting(edit self) {
  if not @has_guessed { @notebook.erase_nearest(@reading()) }
}

// The marker stops at the map's edge.
pub fn Trek.move_guess(edit self, east: Int, north: Int) {
  if @has_guessed { return }

  @guess = Spot {
    east: (@guess.east + east).clamp(0, extent),
    north: (@guess.north + north).clamp(0, extent),
  }
}

pub fn Trek.mark_guess(edit self) {
  @has_guessed = true
  @gaze = Gaze { heading: @gaze.heading }
  @pin = none
}

// How far the guess was from the pass, once it has been marked.
pub fn Trek.miss(self) -> Size? {
  claim (result is not none) == @has_guessed

  // It's the length of the straight line, in whole meters.
  spec east = @guess.east - @scene.spot.east
  spec north = @guess.north - @scene.spot.north
  claim if result is some(meters) {
    meters * meters <= east * east + north * north < (meters + 1) * (meters + 1)
  }

  if @has_guessed { @guess.distance_to(@scene.spot) } else { none }
}

// The misses of all the guesses that have been marked.
pub fn Trek.misses(self) -> List<Size> {
  if @miss() is some(latest) { @earlier_misses + [latest] } else { @earlier_misses }
}

pub fn Trek.score(self) -> Int { @misses().sum(miss => debrief.points(miss)) }

// The passes that she has guessed, in the order that she walked them. The one that she's on is a
// secret until then, and so is the leg that led to it.
pub fn Trek.known_passes(self) -> [Spot] {
  claim result
    == @itinerary.passes[..@earlier_misses.size] + if @has_guessed { [@scene.spot] } else { [] }
  claim result.has(@scene.spot) == @has_guessed

  @itinerary.passes[..@misses().size]
}

// This counts from 1.
pub fn Trek.pass_number(self) -> Int { @earlier_misses.size + 1 }

pub type Stage = lost | found | finished

pub fn Trek.stage(self) -> Stage {
  if not @has_guessed { :lost } else if @pass_number() < pass_count { :found } else { :finished }
}

// Whether quitting now would lose some of her work.
pub fn Trek.is_under_way(self) -> Bool {
  @stage() is not :finished and not (@misses().is_empty() and @notebook.sightings.is_empty())
}

pub fn Trek.walk_on(edit self) {
  require @stage() is :found

  // Setting out tells her nothing of where she's going.
  claim @known_passes() == (old self).known_passes()

  self = arrive(@seed, @itinerary, @misses())
}
