// A player who presses keys or acts at random, to give other tests treks in all sorts of states.
import random { Rng }
import extra/term_ui as ui
import extra/tui { Frame }
import ./angle { degree }
import ./app { App, Mist }
import ./badges
import ./blocks { Medium }
import ./itinerary { pass_count }
import ./overlay { Tag }
import ./peaks { peak_count }
import ./terrain { Spot }
import ./theme
import ./trek { Trek }
import ./view

pub fn render(edit session: ui.Session, edit app: App, medium: Medium = :paint) -> Frame {
  session.render((edit provider) => with ui.View = edit provider { view.show(edit app, medium) })
}

// Types, and returns the screen. The mist has lifted, unless the test asks for some.
pub fn play(
  edit app: App,
  typed: Str,
  size: (Int, Int) = (80, 24),
  medium: Medium = :paint,
  mist: Mist = 0,
) -> Frame {
  var session = ui.Session.new(size)
  app.mist = mist
  session.send_keys(typed)
  render(edit session, edit app, medium)
}

// Each key redraws the screen, so this is quicker than `play`. It leaves the mist as it is.
pub fn press(edit app: App, typed: Str) { _ = play(edit app, typed, (8, 8), mist: app.mist) }

pub fn at_pass(seed: Int, pass: Int) -> App {
  var app = App(seed)
  press(edit app, "\t\rn".repeat(pass - 1))
  app
}

// The keys that turn the bare eye to within half a degree of a bearing.
pub fn keys_to_face(trek: Trek, bearing: angle.Bearing) -> Text {
  degrees = (angle.clockwise(trek.gaze.heading, bearing) + degree / 2) / degree
  "d".repeat(degrees / 4) + "D".repeat(degrees % 4)
}

// Turns the bare eye until the dial shows this many degrees.
pub fn face(edit app: App, degrees: Int) {
  press(edit app, keys_to_face(app.trek, app.trek.bearing_of(degrees * degree)))
}

// The keys that move the marker from one spot to another.
pub fn keys_to_move(from: Spot, to: Spot) -> Text {
  (east, north) = ((to.east - from.east) / 100, (to.north - from.north) / 100)
  (across, up) = (if east > 0 { "D" } else { "A" }, if north > 0 { "W" } else { "S" })
  across.repeat(east.abs()) + up.repeat(north.abs())
}

// Opens the map, and moves the marker by this many meters.
pub fn move_marker(edit app: App, east: Int, north: Int) {
  press(edit app, "\t")
  app.trek.move_guess(east, north)
}

// Seed 31, with 3 named at 17°, 5 at 127°, the pin at 200°, and 7 at 288°, where she still faces.
pub fn with_four_stops() -> App {
  var app = App(31)
  for (degrees, key) in [(17, "3"), (127, "5"), (200, " "), (288, "7")] {
    face(edit app, degrees)
    press(edit app, key)
  }

  app
}

// Seed 31, facing 0°, after a guess that's this many meters from the center.
pub fn guessed_at(east: Int, north: Int) -> App {
  var app = App(31)
  move_marker(edit app, east, north)
  press(edit app, "\r")
  app
}

// The tags of her sightings, the pin and the crosshair.
pub fn tags_while_measuring(trek: Trek) -> List<Tag> {
  crosshair = overlay.crosshair_tag(trek) else panic("there's no pin")
  overlay.noted_tags(trek) + [crosshair]
}

// The line of text that says what she misread.
pub fn finding_on(screen: Frame) -> Text? {
  line = try badges.texts(screen, theme.finding_color).first()
  "{line.trim()}"
}

// What the screen says that the dial reads.
pub fn readout(screen: Frame) -> Text {
  [text] = badges.texts(screen, theme.crosshair_color).filter(badge => badge.ends_with("° "))
    else panic("there isn't just one readout")
  text.trim()
}

// A trek draws its mountains, suns and dials from streams 0 to 4 of its seed. A test's own choices
// come from another, or they'd repeat those numbers. Any other would do, but a test that pins a
// seed relies on the choices that this one gives.
const spare_stream = 9

pub fn dice(seed: Int) -> Rng { random.stream(seed, spare_stream) }

// These seeds find their passes in the first range that they try, where most try about seven.
const quick_seeds: List<Int> = [
  0, 6, 17, 30, 36, 38, 49, 58, 59, 65, 68, 70, 76, 77, 84, 96, 106, 108, 112, 116, 117, 120, 126,
  135, 138, 146, 148, 153, 157, 158, 167, 171, 183, 185, 186, 187, 199,
]

pub fn quick_seed(edit rng: Rng) -> Int { quick_seeds[rng.below(quick_seeds.size)] }

pub fn at_a_quick_pass(edit rng: Rng) -> Trek {
  seed = quick_seed(edit rng)
  at_any_pass(seed, edit rng)
}

pub fn at_any_pass(seed: Int, edit rng: Rng) -> Trek { at_every_pass(seed)[rng.below(pass_count)] }

// The trek as she arrives at each of its passes.
pub fn at_every_pass(seed: Int) -> List<Trek> {
  var trek = Trek(seed), arrivals: List<Trek> = [trek]
  for _ in 1..pass_count {
    trek.mark_guess()
    trek.walk_on()
    arrivals.push(trek)
  }

  arrivals
}

// She may name summits and drop the pin, and ends at any heading and zoom, and some tilt.
pub fn look_about(edit trek: Trek, edit rng: Rng) {
  for _ in 0..rng.below(5) {
    trek.pan(rng.below(360))
    trek.name_summit(rng.below(peak_count))
  }

  trek.zoom(rng.below(4))
  trek.tilt(rng.between(-20, 20))
  if rng.chance(0.5) { trek.toggle_pin() }
  trek.pan(rng.between(-15, 15))
}

// Puts the marker at most this many steps of 100 m to the east or west, and north or south.
pub fn move_marker_near(edit trek: Trek, spot: Spot, steps: Int, edit rng: Rng) {
  trek.move_guess(
    spot.east - trek.guess.east + 100 * rng.between(-steps, steps),
    spot.north - trek.guess.north + 100 * rng.between(-steps, steps),
  )
}
