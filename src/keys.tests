// What the keys do in the view and on the map. The sketch, the jumps and the cards have their own
// tests.
import random
import ./blocks { Medium }
import ./hiker { face, play, press, render }
import ./terrain { Spot }

test "panning a full circle brings back the same screen, and half of one doesn't" {
  set_time_limit(120s)
  var app = App(1)
  for (zoom, key, half_circle) in [("", "d", 45), ("", "A", 180), ("+", "\x1b[D", 90)] {
    before = play(edit app, zoom).runs()
    expect play(edit app, key.repeat(half_circle)).runs() != before
    expect play(edit app, key.repeat(half_circle)).runs() == before
  }
}

// Strides, nudges and a few turns back, in any order, that add up to one circle either way.
fn keys_for_a_circle(power: Int, edit rng: random.Rng) -> List<Text> {
  ways: List<(Text, Text, Text)> = [("d", "\x1b[1;2C", "A"), ("\x1b[D", "A", "D")]
  (stride, nudge, back) = ways[rng.below(2)]
  (split, backs) = (rng.below(3), rng.below(3))
  var typed = List.filled(90 * power - split, stride)
    + List.filled(4 * split + backs, nudge)
    + List.filled(backs, back)
  rng.shuffle(edit typed)
  typed
}

test "a full circle brings back any screen, with a pin, with sightings or after a guess" (
  seed: Int,
) {
  set_time_limit(120s)
  var rng = hiker.dice(seed)
  var app = App { trek: hiker.at_any_pass(seed, edit rng), mist: 0 }
  hiker.move_marker_near(edit app.trek, app.trek.scene.spot, 20, edit rng)
  for _ in 0..2 {
    hiker.look_about(edit app.trek, edit rng)
    var session = ui.Session.new((rng.between(80, 140), rng.between(24, 40)))
    medium: Medium = if rng.chance(0.5) { :paint } else { :ink }
    before = render(edit session, edit app, medium).runs()

    var typed = keys_for_a_circle(app.trek.gaze.zoom.power, edit rng)
    last = typed.pop() else panic("there are no keys")
    _ = play(edit app, typed.join(""), (0, 0))
    expect render(edit session, edit app, medium).runs() != before

    session.send_keys(last)
    expect render(edit session, edit app, medium).runs() == before
    app.trek.mark_guess()
  }
}

test "on the map the arrows move the marker, as far as the edge, and leave the view alone" {
  var app = App(1)
  gaze = app.trek.gaze
  press(edit app, "\t\x1b[C\x1b[1;2A")
  expect app.trek.guess == Spot { east: 10_500, north: 10_100 }

  press(edit app, "as".repeat(25))
  expect app.trek.guess == Spot { east: 0, north: 0 } and app.trek.gaze == gaze
}

test "closing the map, or zooming right out, brings back the first view" {
  (away, back) = each(("\t", "\t"), ("++ww", "--"))
  var app = App(1)
  first = play(edit app, "").runs()
  expect play(edit app, away).runs() != first
  expect play(edit app, back).runs() == first
}

test "= zooms as + does" {
  var by_equals = App(31), by_plus = copy by_equals
  bare = play(edit by_equals, "").runs()
  zoomed = play(edit by_equals, "==").runs()
  expect zoomed == play(edit by_plus, "++").runs() and zoomed != bare
}

test "the pin measures the shorter way round, until it's taken away" {
  var app = App(1)
  expect play(edit app, "d aaa+A").text().contains(" 12.5° from pin")
  expect not play(edit app, "  ").text().contains("pin")
}

test "naming summits lists the angles between them, and x takes a name back" {
  var app = App(1)
  screen = play(edit app, "3dddddD7").text()
  expect screen.contains("3 → 7   21.0°") and screen.contains("7 → 3  339.0°")
  expect screen.contains("3?") and screen.contains("7?")

  erased = play(edit app, "x").text()
  expect erased.contains("3?") and not erased.contains("7?")
}

test "a guess is marked only on the map, and can't be changed afterward" {
  var app = App(1)
  press(edit app, "1\r")
  expect not app.trek.has_guessed

  press(edit app, "\t\r")
  (guess, notebook) = (app.trek.guess, app.trek.notebook)
  press(edit app, "x2\tddw\r")
  expect app.trek.has_guessed and app.trek.guess == guess and app.trek.notebook == notebook
}

test "a guess takes away the pin, and puts back the zoom and the tilt" {
  var busy = App(31), plain = copy busy
  press(edit busy, " ")
  face(edit busy, 40)
  face(edit plain, 40)
  expect play(edit busy, "++ww\t\r").runs() == play(edit plain, "\t\r").runs()
}

test "a stray key on the map can't spoil the sightings" {
  var app = App(1)
  press(edit app, "1dddd2\t")
  notebook = app.trek.notebook
  press(edit app, "1x3")
  expect app.trek.notebook == notebook
}
