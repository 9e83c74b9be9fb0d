// These tests play the game by its keys, with no terminal.
import extra/tui { Frame }
import ./angle { degree }
import ./terrain { Spot }

fn play(edit app: App, typed: Str, size: (Int, Int) = (80, 24)) -> Frame {
  var session = ui.Session.new(size)
  session.send_keys(typed)
  session.render((edit provider) => with ui.View = edit provider { show(edit app, :paint) })
}

test "panning a full circle brings back the same screen, and half of one doesn't" {
  var app = App(1)
  for (zoom, key, half_circle) in [("", "d", 45), ("", "A", 180), ("+", "\x1b[D", 90)] {
    before = play(edit app, zoom).runs()
    expect play(edit app, key.repeat(half_circle)).runs() != before
    expect play(edit app, key.repeat(half_circle)).runs() == before
  }
}

test "the map names every peak" {
  var app = App(1)
  screen = play(edit app, "\t").text()
  for peak in app.trek.range().peaks { expect screen.count(peak.name) == 2 }
}

test "on the map the arrows move the marker, as far as the edge, and leave the view alone" {
  var app = App(1)
  gaze = app.trek.gaze
  _ = play(edit app, "\t\x1b[C\x1b[1;2A")
  expect app.trek.guess == Spot { east: 10_500, north: 10_100 }

  _ = play(edit app, "as".repeat(25))
  expect app.trek.guess == Spot { east: 0, north: 0 } and app.trek.gaze == gaze
}

test "the pin measures the shorter way round, until it's taken away" {
  var app = App(1)
  expect play(edit app, "d aaa+A").text().contains(" 12.5° from pin")
  expect not play(edit app, "  ").text().contains("pin")
}

test "naming summits lists the angles between them, and x takes a name back" {
  var app = App(1)
  screen = play(edit app, "3dddddD7").text()
  expect screen.contains("3 → 7   21.0°") and screen.contains("7 → 3  339.0°")
  expect screen.contains("3?") and screen.contains("7?")

  erased = play(edit app, "x").text()
  expect erased.contains("3?") and not erased.contains("7?")
}

// The keys that turn the bare eye to within half a degree of a bearing.
fn keys_to_face(trek: Trek, bearing: angle.Bearing) -> Text {
  degrees = (angle.clockwise(trek.gaze.heading, bearing) + degree / 2) / degree
  "d".repeat(degrees / 4) + "D".repeat(degrees % 4)
}

test "after a guess, the screen says which summits she misread" {
  var app = App(1)
  [first, second, third, ..] =
    debrief.landmarks(app.trek.range(), app.trek.scene.spot) else panic("too few")
  _ = play(edit app, keys_to_face(app.trek, first.bearing) + "{first.peak + 1}")
  before = play(edit app, keys_to_face(app.trek, second.bearing) + "{third.peak + 1}").text()
  after = play(edit app, "\t\r").text()

  real_name = "{second.peak + 1} {app.trek.range().peaks[second.peak].name}"
  expect before.count(real_name) == 0 and after.count(real_name) == 2
  expect after.contains("{first.peak + 1}? was right")
  expect after.contains("{third.peak + 1}? was {real_name}")
  expect after.contains("{terrain.center.distance_to(app.trek.scene.spot).with_commas()} m off")
}

test "a guess is marked only on the map, and can't be changed afterward" {
  var app = App(1)
  _ = play(edit app, "1\r")
  expect not app.trek.has_guessed

  _ = play(edit app, "\t\r")
  (guess, notebook) = (app.trek.guess, app.trek.notebook)
  _ = play(edit app, "x2\tddw\r")
  expect app.trek.has_guessed and app.trek.guess == guess and app.trek.notebook == notebook
}
