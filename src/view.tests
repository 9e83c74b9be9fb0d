// These tests play the game by its keys, with no terminal.
import extra/tui { Frame }
import ./terrain { Spot }

fn play(edit app: App, typed: Str, size: (Int, Int) = (80, 24)) -> Frame {
  var session = ui.Session.new(size)
  session.send_keys(typed)
  session.render((edit provider) => with ui.View = edit provider { show(edit app, :paint) })
}

test "panning a full circle brings back the same screen, and half of one doesn't" {
  var app = App(1)
  for (zoom, key, half_circle) in [("", "d", 45), ("", "A", 180), ("+", "\x1b[D", 90)] {
    before = play(edit app, zoom).runs()
    expect play(edit app, key.repeat(half_circle)).runs() != before
    expect play(edit app, key.repeat(half_circle)).runs() == before
  }
}

test "the map names every peak" {
  var app = App(1)
  screen = play(edit app, "\t").text()
  for peak in app.trek.range().peaks { expect screen.count(peak.name) == 2 }
}

test "on the map the arrows move the marker, as far as the edge, and leave the view alone" {
  var app = App(1)
  gaze = app.trek.gaze
  _ = play(edit app, "\t\x1b[C\x1b[1;2A")
  expect app.trek.guess == Spot { east: 10_500, north: 10_100 }

  _ = play(edit app, "as".repeat(25))
  expect app.trek.guess == Spot { east: 0, north: 0 } and app.trek.gaze == gaze
}

test "the pin measures the shorter way round, until it's taken away" {
  var app = App(1)
  expect play(edit app, "d aaa+A").text().contains(" 12.5° from pin")
  expect not play(edit app, "  ").text().contains("pin")
}

test "naming summits lists the angles between them, and x takes a name back" {
  var app = App(1)
  screen = play(edit app, "3dddddD7").text()
  expect screen.contains("3 → 7   21.0°") and screen.contains("7 → 3  339.0°")
  expect screen.contains("3?") and screen.contains("7?")

  erased = play(edit app, "x").text()
  expect erased.contains("3?") and not erased.contains("7?")
}
