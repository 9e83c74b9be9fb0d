// Whether everything fits on the screen, whatever its size.
import ./badges
import ./hiker { play, render }
import ./peaks

test "any keys can be pressed on a screen of any size" (
  choices: [u8; 30],
  columns: u8,
  rows: u8,
  medium: Medium,
  is_also_under_help: Bool,
) {
  set_time_limit(120s)
  size = (Int(columns), Int(rows) / 4)
  var app = App(1), session = ui.Session.new(size)
  for choice in choices {
    expect render(edit session, edit app, medium).columns == columns
    if is_also_under_help {
      var covered = App { ..app, card: :help }
      expect play(edit covered, "", size, medium, app.mist).columns == columns
    }

    events = session.active_events()
    session.send_event(events[choice % events.size])
  }
}

test "at 80 by 40, the angles and the verdicts can be read to their ends" {
  var app = App(7)
  expect play(edit app, "1ddd3dddddd4", (80, 40)).text().contains("3 → 4   24.0°  240.3° -143.7°")
  expect play(edit app, "\t\r", (80, 40)).text().contains("4? was no mapped summit")
}

// A widget that has no room for all of its text ends it with an ellipsis.
test "from 80 by 24 up, no text is cut short, on any screen" (seed: Int) {
  set_time_limit(120s)
  var rng = hiker.dice(seed)
  var app = App { trek: hiker.at_any_pass(seed, edit rng), mist: 0 }
  for peak in 0..rng.between(0, peaks.peak_count) {
    app.trek.pan(rng.between(1, 50))
    app.trek.name_summit(peak)
  }

  for _ in 0..2 {
    for typed in ["", "\t", "c", "?", "q", "n"] {
      // The layout changes most among the narrow screens.
      size = (80 + rng.below(if rng.chance(0.8) { 16 } else { 100 }), rng.between(24, 60))
      var shown = copy app
      screen = play(edit shown, typed, size).text()
      expect not screen.contains("…")
      if typed == "\t" { expect screen.contains("Walked ") and screen.contains(" km") }
    }

    app.trek.mark_guess()
  }
}

test "at 80 columns, the view is over the open map only from 29 rows up" {
  var app = App(31)
  tall = play(edit app, "\t", (80, 29))
  expect badges.find(tall, " 0.0° ", theme.crosshair_color)?.row == 6
  expect tall.text().lines()[7].contains("Peaks")

  short = play(edit app, "", (80, 28))
  expect badges.texts(short, theme.crosshair_color).is_empty()
  expect short.text().lines()[1].contains("Peaks")
}
