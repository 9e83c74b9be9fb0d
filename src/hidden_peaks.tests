// Which peaks the screen calls hidden. sight.tests tries the rule alone, on simple ground.
import ./app { App }
import ./hiker { at_pass, face, move_marker, play, press }
import ./summits
import ./survey

fn called_hidden(edit app: App) -> List<Text> {
  screen = play(edit app, "").text()
  titles = app.trek.range().peaks.map(peak => peak.title())
  titles.filter(title => screen.contains("{title.pad_end(12)} hidden from +")).sorted()
}

test "a table with half of its top against the sky is in sight" {
  (key, verdict) = each(("2", "2? was right, 2.5° off"), ("1", "1? was 2 Sella Table"))
  var app = at_pass(62, 1)
  move_marker(edit app, 3_300, -2_700)
  expect called_hidden(edit app) == ["Morra Dome", "Ulva Needle"]
  expect play(edit app, "").text().contains("Sella Table  4780 m")

  app = at_pass(62, 1)
  face(edit app, 79)
  screen = play(edit app, "{key}\t\r")
  expect screen.text().contains(verdict)
  expect screen.runs().any(row => row.any(run => run.text == "2 Sella (behind)"))
}

test "a table with only its rim over a ridge is in sight" {
  var app = at_pass(19, 3)
  face(edit app, 289)
  press(edit app, "2")
  move_marker(edit app, 2_200, -3_200)
  expect called_hidden(edit app) == ["Nuvo Horn", "Tarn Table"]
  expect play(edit app, "\r").text().contains("2? was right, 1.5° off") and app.trek.miss() == 0
}

test "a table whose whole top is behind a hill is hidden" {
  var app = at_pass(7, 1)
  face(edit app, 144)
  press(edit app, "7")
  face(edit app, 23)
  press(edit app, "1")
  move_marker(edit app, 2_200, 2_300)
  expect called_hidden(edit app) == ["Nuvo Table"]

  screen = play(edit app, "\r").text()
  expect screen.contains("7? was no mapped summit") and screen.contains("1? was right, 0.3° off")
  expect app.trek.miss() == 0
}

test "a peak that's behind a sharp crest is hidden" {
  // Walked in 2 m steps, a ridge covers all of this dome's top.
  var app = App(85)
  move_marker(edit app, 7_100, -5_300)
  expect called_hidden(edit app).has(app.trek.range().peaks[5].title())
}

test "from any spot, a peak is called hidden, and has no label, just when none of its top shows" (
  seed: Int,
) {
  set_time_limit(120s)
  var rng = hiker.dice(seed)
  start = App(seed)
  range = start.trek.range()
  for _ in 0..6 {
    var app = copy start
    move_marker(edit app, 100 * rng.between(-100, 100), 100 * rng.between(-100, 100))
    hidden = called_hidden(edit app)
    labeled = summits.in_sight_from(range, app.trek.guess).map(summit => summit.peak)
    for id, peak in range.peaks {
      is_hidden = hidden.has(peak.title())
      if survey.is_in_sight(range, app.trek.guess, id) is some(shows) { expect is_hidden != shows }
      expect labeled.has(id) == (not is_hidden and peak.spot != app.trek.guess)
    }
  }
}
