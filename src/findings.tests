import ./angle { degree }
import ./app { App }
import ./hiker { finding_on, guessed_at, play, press, readout }
import ./summits
import ./survey
import ./trek { Trek }

test "a part that rounds to 0.0° is left out" {
  expect movement(180, -180) == "0.1° right and 0.1° lower"
  expect movement(-180, -179) == "0.1° left"
  expect movement(179, 180) == "0.1° higher"
  expect movement(-179, 179) == "no different"
}

test "each jump says what she misread about the next summit" {
  var app = guessed_at(1_800, -1_500)
  expect app.trek.score() == 897
  press(edit app, each("", "c"))
  for (reading, line) in [
    ("16.7°", "From your guess, 3 Anvar Dome is 3.5° right and 1.0° higher."),
    ("45.7°", "From your guess, 1 Sella Horn is hidden."),
    ("127.0°", "From your guess, 5 Pyrr Needle is hidden."),
    ("224.8°", "From your guess, 2 Isk Horn is 2.9° left and 1.0° higher."),
    ("288.3°", "From your guess, 7 Zirn Table is 0.6° left and 2.1° higher."),
    ("16.7°", "From your guess, 3 Anvar Dome is 3.5° right and 1.0° higher."),
  ] {
    screen = play(edit app, "]")
    expect readout(screen) == reading and finding_on(screen) == line
  }
}

test "a summit may have moved only sideways, be no different, or be underfoot" {
  (east, north, typed, reading, line) = each(
    (1_500, -1_200, "[[", "224.8°", "From your guess, 2 Isk Horn is 0.7° right."),
    (1_500, -1_300, "[", "288.3°", "From your guess, 7 Zirn Table is no different."),
    (6_100, -3_500, "[", "288.3°", "From your guess, 7 Zirn Table is underfoot."),
  )
  var app = guessed_at(east, north)
  screen = play(edit app, typed)
  expect readout(screen) == reading and finding_on(screen) == line
}

test "the line goes when she turns or walks on, and not before" {
  var app = guessed_at(1_500, -1_200)
  line = finding_on(play(edit app, each("]", "p")))
  expect line is not none and finding_on(play(edit app, "wS+ x1\tad\t?\rcwc")) == line
  expect finding_on(play(edit app, each("d", "A", "da", "cD", "n"))) is none
}

test "a full circle after a jump brings back all but the line" {
  var app = guessed_at(1_500, -1_200)
  before = play(edit app, "]")
  press(edit app, "d".repeat(90))
  after = play(edit app, "")
  expect finding_on(after) is none
  for row, text in before.text().lines() {
    expect (after.runs()[row] == before.runs()[row]) != text.contains("From your guess")
  }
}

// A summit's bearing and its height over the horizon, in degrees.
fn place_of(trek: Trek, from: Spot, peak: Peak) -> (F64, F64) {
  way = peak.spot.point() - from.point()
  up = F64(peak.height) - survey.eye_level(trek.range().ground, from)
  (way.x.atan2(way.y).to_degrees(), up.atan2(way.length()).to_degrees())
}

// The degrees that a line gives before one of these words.
fn figure(line: Str, positive: Str, negative: Str) -> F64 {
  for (word, sign) in [(positive, 1.0), (negative, -1.0)] {
    (before, some(_)) = line.cut_text("° {word}") else continue
    return sign * (before.words().last()?.to_float() else panic("there's no figure"))
  }

  0.0
}

test "after any guess, the jumps visit each summit in sight, and tell the truth of it" (seed: Int) {
  set_time_limit(120s)
  var rng = hiker.dice(seed), trek = hiker.at_a_quick_pass(edit rng)
  hiker.move_marker_near(edit trek, trek.scene.spot, if rng.chance(0.5) { 5 } else { 60 }, edit rng)
  trek.mark_guess()

  var app = App { trek }
  in_sight = summits.in_sight_from(trek.range(), trek.scene.spot)
  for summit in in_sight.sorted_by(summit => trek.reading_of(summit.bearing)) {
    // Summits that are exactly in line are one stop.
    if summit.bearing == app.trek.gaze.heading { continue }

    peak = trek.range().peaks[summit.peak]
    line = finding_on(play(edit app, "]")) else panic("the jump says nothing")
    expect app.trek.gaze.heading == summit.bearing and line.contains(peak.title())
    expect line.contains("underfoot") == (trek.guess == peak.spot)
    if trek.guess == peak.spot { continue }

    expect survey.is_in_sight(trek.range(), trek.guess, summit.peak) != line.contains("hidden")
    if line.contains("hidden") { continue }

    // Besides the rounding, the game measures distances in whole meters.
    (real, guessed) = (place_of(trek, trek.scene.spot, peak), place_of(trek, trek.guess, peak))
    turns = (guessed.0 - real.0 - figure(line, "right", "left")) / 360.0
    expect 360.0 * (turns - turns.round()).abs() < 0.051

    nearest = min(trek.guess.distance_to(peak.spot), trek.scene.spot.distance_to(peak.spot))
    expect (guessed.1 - real.1 - figure(line, "higher", "lower")).abs()
      < 0.051 + (0.5 / F64(nearest)).to_degrees()
  }
}

test "p finds where the skylines differ most, or stays put if they agree" {
  (north, reading, line) = each(
    (-1_200, "153.0°", "Your line is 3.8° too high here."),
    (-1_400, "236.0°", "Your line is 3.9° too low here."),
    (-1_300, "0.0°", "The skylines agree."),
  )
  var app = guessed_at(1_500, north)
  screen = play(edit app, each("p", "cp"))
  expect readout(screen) == reading and finding_on(screen) == line
}

test "p keeps her tilt if it doesn't turn her" {
  var app = guessed_at(1_500, each(-1_200, -1_300))
  press(edit app, "ddp+ww")
  gaze = app.trek.gaze
  expect finding_on(play(edit app, "p")) is not none and app.trek.gaze == gaze
}

fn skyline_degrees(trek: Trek, from: Spot, reading: Bearing) -> F64 {
  highest = survey.skyline(trek.range().ground, from, trek.bearing_of(reading))
  (F64(highest) / 1e6).atan().to_degrees()
}

test "after any guess, p tells of the widest gap between the skylines" (seed: Int) {
  set_time_limit(120s)
  var rng = hiker.dice(seed), trek = hiker.at_a_quick_pass(edit rng)
  hiker.move_marker_near(
    edit trek,
    trek.scene.spot,
    if rng.chance(0.5) { 2 } else { 150 },
    edit rng,
  )
  trek.mark_guess()
  gaps = List.filled_by(360, degrees => {
    reading = degrees * degree
    skyline_degrees(trek, trek.guess, reading) - skyline_degrees(trek, trek.scene.spot, reading)
  })

  var app = App { trek }
  line = finding_on(play(edit app, "p")) else panic("p says nothing")
  expect app.trek.reading() % degree == 0

  found = gaps[app.trek.reading() / degree]
  expect gaps.all(gap => gap.abs() <= found.abs() + 1.0 / 3_600.0)
  expect (figure(line, "too high", "too low") - found).abs() < 0.051
}
