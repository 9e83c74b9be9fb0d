// These tests play the game by its keys, with no terminal.
import random
import ./angle { degree }
import ./badges
import ./cells { Cells }
import ./hiker { at_pass, face, keys_to_face, move_marker, play, press, render }
import ./survey
import ./terrain { Spot }
import ./peaks

test "panning a full circle brings back the same screen, and half of one doesn't" {
  set_time_limit(120s)
  var app = App(1)
  for (zoom, key, half_circle) in [("", "d", 45), ("", "A", 180), ("+", "\x1b[D", 90)] {
    before = play(edit app, zoom).runs()
    expect play(edit app, key.repeat(half_circle)).runs() != before
    expect play(edit app, key.repeat(half_circle)).runs() == before
  }
}

// Strides, nudges and a few turns back, in any order, that add up to one circle either way.
fn keys_for_a_circle(power: Int, edit rng: random.Rng) -> List<Text> {
  ways: List<(Text, Text, Text)> = [("d", "\x1b[1;2C", "A"), ("\x1b[D", "A", "D")]
  (stride, nudge, back) = ways[rng.below(2)]
  (split, backs) = (rng.below(3), rng.below(3))
  var typed = List.filled(90 * power - split, stride)
    + List.filled(4 * split + backs, nudge)
    + List.filled(backs, back)
  rng.shuffle(edit typed)
  typed
}

test "a full circle brings back any screen, with a pin, with sightings or after a guess" (
  seed: Int,
) {
  set_time_limit(120s)
  var rng = hiker.dice(seed)
  var app = App { trek: hiker.at_any_pass(seed, edit rng), mist: 0 }
  hiker.move_marker_near(edit app.trek, app.trek.scene.spot, 20, edit rng)
  for _ in 0..2 {
    hiker.look_about(edit app.trek, edit rng)
    var session = ui.Session.new((rng.between(80, 140), rng.between(24, 40)))
    medium: Medium = if rng.chance(0.5) { :paint } else { :ink }
    before = render(edit session, edit app, medium).runs()

    var typed = keys_for_a_circle(app.trek.gaze.zoom.power, edit rng)
    last = typed.pop() else panic("there are no keys")
    _ = play(edit app, typed.join(""), (0, 0))
    expect render(edit session, edit app, medium).runs() != before

    session.send_keys(last)
    expect render(edit session, edit app, medium).runs() == before
    app.trek.mark_guess()
  }
}

test "the map names every peak" {
  var app = App(1)
  screen = play(edit app, "\t").text()
  for peak in app.trek.range().peaks { expect screen.count(peak.name) == 2 }
}

test "on the map the arrows move the marker, as far as the edge, and leave the view alone" {
  var app = App(1)
  gaze = app.trek.gaze
  press(edit app, "\t\x1b[C\x1b[1;2A")
  expect app.trek.guess == Spot { east: 10_500, north: 10_100 }

  press(edit app, "as".repeat(25))
  expect app.trek.guess == Spot { east: 0, north: 0 } and app.trek.gaze == gaze
}

test "closing the map, or zooming right out, brings back the first view" {
  (away, back) = each(("\t", "\t"), ("++ww", "--"))
  var app = App(1)
  first = play(edit app, "").runs()
  expect play(edit app, away).runs() != first
  expect play(edit app, back).runs() == first
}

test "the pin measures the shorter way round, until it's taken away" {
  var app = App(1)
  expect play(edit app, "d aaa+A").text().contains(" 12.5° from pin")
  expect not play(edit app, "  ").text().contains("pin")
}

test "naming summits lists the angles between them, and x takes a name back" {
  var app = App(1)
  screen = play(edit app, "3dddddD7").text()
  expect screen.contains("3 → 7   21.0°") and screen.contains("7 → 3  339.0°")
  expect screen.contains("3?") and screen.contains("7?")

  erased = play(edit app, "x").text()
  expect erased.contains("3?") and not erased.contains("7?")
}

test "after a guess, the screen says which summits she misread" {
  var app = App(1)
  [first, second, third, ..] =
    debrief.landmarks(app.trek.range(), app.trek.scene.spot) else panic("too few")
  press(edit app, keys_to_face(app.trek, first.bearing) + "{first.peak + 1}")
  before = play(edit app, keys_to_face(app.trek, second.bearing) + "{third.peak + 1}").text()
  after = play(edit app, "\t\r").text()

  real_name = "{second.peak + 1} {app.trek.range().peaks[second.peak].name}"
  expect before.count(real_name) == 0 and after.count(real_name) == 2
  expect after.contains("{first.peak + 1}? was right")
  expect after.contains("{third.peak + 1}? was {real_name}")
  expect after.contains("{terrain.center.distance_to(app.trek.scene.spot).with_commas()} m off")
}

test "a guess is marked only on the map, and can't be changed afterward" {
  var app = App(1)
  press(edit app, "1\r")
  expect not app.trek.has_guessed

  press(edit app, "\t\r")
  (guess, notebook) = (app.trek.guess, app.trek.notebook)
  press(edit app, "x2\tddw\r")
  expect app.trek.has_guessed and app.trek.guess == guess and app.trek.notebook == notebook
}

// Finds the spot where the notebook's angles fit best, using only the notebook and the map.
fn best_fit(trek: Trek) -> Spot {
  spots =
    List.filled_by(201 * 201, index => Spot { east: index % 201 * 100, north: index / 201 * 100 })
  spots.min_by(spot => trek.notebook.gaps(trek.range().peaks, spot).sum(gap => gap.misfit().abs()))
    else panic("there are no spots")
}

fn keys_to_move(from: Spot, to: Spot) -> Text {
  (east, north) = ((to.east - from.east) / 100, (to.north - from.north) / 100)
  (across, up) = (if east > 0 { "D" } else { "A" }, if north > 0 { "W" } else { "S" })
  across.repeat(east.abs()) + up.repeat(north.abs())
}

test "a player who names the summits rightly and fits the angles gets full marks" {
  set_time_limit(120s)
  var app = App(each(1, 2))
  for pass in 1..=5 {
    expect play(edit app, "n").text().contains("Pass {pass} of 5")
    expect app.trek.notebook.sightings.is_empty() and app.trek.guess == terrain.center
    for landmark in debrief.landmarks(app.trek.range(), app.trek.scene.spot) {
      press(edit app, keys_to_face(app.trek, landmark.bearing) + "{landmark.peak + 1}")
    }

    press(edit app, "\t{keys_to_move(app.trek.guess, best_fit(app.trek))}")
    screen = play(edit app, "\r").text()
    expect screen.contains("Spot on!") and screen.contains("Score {1_000 * pass}")
    press(edit app, "n")
  }

  old_peaks = app.trek.range().peaks
  expect play(edit app, "").text().contains("5000 out of 5000")
  expect play(edit app, "\r").text().contains("Pass 1 of 5  Score 0")
  expect app.trek.range().peaks != old_peaks
}

test "before a guess, the map and the papers look the same from every pass, but for the route" {
  var app = App(1)
  typed = "1dddddddddd4dddddddddddddddddddd6\tddw"
  first = Cells(play(edit app, typed))
  walked = first.writing().find_where(line => line.contains("Walked")) else panic("no distance")
  for _ in 2..=5 {
    later = Cells(play(edit app, "\rn{typed}"))
    for row in 1..24 {
      // The map is 42 columns wide, and the distance is beside it.
      for column in 0..if row == walked { 42 } else { 80 } {
        cell = later.rows[row][column]
        is_letter = cell.char is 'A'..='D' and cell.style == theme.badge(theme.truth_color)
        expect cell == first.rows[row][column] or is_letter or cell.char == '•'
      }
    }
  }
}

test "the mist waits for the help to be closed, and then lifts" {
  var app = App(1), session = ui.Session.new((80, 24))
  session.send_keys("?")
  expect render(edit session, edit app).text().contains("no compass")
    and session.next_timeout() is none

  session.send_keys("\r")
  misty = render(edit session, edit app).runs()
  while session.next_timeout() is some(wait) {
    session.advance(wait)
    _ = render(edit session, edit app)
  }

  expect app.mist == 0 and render(edit session, edit app).runs() != misty
}

test "any keys can be pressed on a screen of any size" (
  choices: [u8; 30],
  columns: u8,
  rows: u8,
  medium: Medium,
) {
  set_time_limit(120s)
  var app = App(1), session = ui.Session.new((Int(columns), Int(rows) / 4))
  for choice in choices {
    expect render(edit session, edit app, medium).columns == columns
    events = session.active_events()
    session.send_event(events[choice % events.size])
  }
}

test "a guess can be on a summit, or under the clouds in a corner" {
  var app = App(1)
  spot = each(app.trek.range().peaks[0].spot, Spot { east: 0, north: 20_000 })
  press(edit app, "1dd2\t{keys_to_move(app.trek.guess, spot)}")
  expect play(edit app, "").text().contains("1 → 2")
  expect play(edit app, "\r").text().contains("skyline from your guess")
}

test "a stray key on the map can't spoil the sightings" {
  var app = App(1)
  press(edit app, "1dddd2\t")
  notebook = app.trek.notebook
  press(edit app, "1x3")
  expect app.trek.notebook == notebook
}

test "q asks first if there's work to lose" {
  (typed, quits) =
    each(("q", true), ("1qq", false), ("1qny", false), ("\t\rnq", false), ("1qy", true))
  var app = App(1), session = ui.Session.new((80, 24))
  session.send_keys(typed)
  _ = render(edit session, edit app)
  expect session.has_quit() == quits
}

test "q on the help card asks first too" {
  (typed, quits) = each(("?q", true), ("\t\rn?q", false), ("1?qn", false), ("1?qy", true))
  var app = App(1), session = ui.Session.new((80, 24))
  session.send_keys(typed)
  _ = render(edit session, edit app)
  expect session.has_quit() == quits
}

// Tries every key that the screen listens for, and goes on from each new screen that it leads to.
fn check_ways_out(start: App, has_work: Bool) {
  var screens: List<App> = [start], done = 0
  while screens.get(done) is some(screen) {
    var app = copy screen, session = ui.Session.new((80, 24))
    is_asking = render(edit session, edit app).text().contains("Give up this trek?")
    var next = List<App>(), can_quit = false
    for event in session.active_events() {
      var after = copy app, trial = ui.Session.new((0, 0))
      trial.send_event(event)
      _ = render(edit trial, edit after)
      if trial.has_quit() {
        expect not has_work or (is_asking and event is :key(:char('y'), _))
      }

      if event is :key(:char('q'), _) { can_quit = trial.has_quit() or after.card is :leaving }
      next.push(App { ..app, focus: after.focus, card: after.card })
    }

    expect can_quit or is_asking
    for found in next {
      if not screens.any(seen => seen.focus == found.focus and seen.card == found.card) {
        screens.push(found)
      }
    }

    done += 1
  }
}

test "on any screen, q leads out, and no key loses her work until she has said yes" {
  (pass, has_named, has_guessed) = (each(1, 2, 5), each(false, true), each(false, true))
  var app = at_pass(6, pass)
  if has_named { app.trek.name_summit(0) }
  if has_guessed { app.trek.mark_guess() }

  is_over = pass == 5 and has_guessed
  check_ways_out(app, not is_over and (pass > 1 or has_named or has_guessed))
}

test "Esc puts the summary away, and leaves the last guess to look at" {
  var app = at_pass(6, 5)
  last = play(edit app, "\t\r").runs()
  expect play(edit app, "n").text().contains("--seed 6")
  expect play(edit app, "\x1b").runs() == last
}

// The trek that Enter starts from this one's summary.
fn next_trek(finished: App) -> Trek {
  var app = App { ..finished, card: :summary }
  press(edit app, "\r")
  expect app.card is none
  app.trek
}

test "new mountains aren't always the same, and their summary's seed walks them again" {
  set_time_limit(120s)
  var finished = at_pass(31, 5)
  press(edit finished, "\t\r")
  treks = List.filled_by(3, _ => next_trek(finished))
  seeds = Set.of(treks.map(trek => trek.seed))
  expect seeds.size > 1 and not seeds.has(31)
  for trek in treks {
    var app = App { trek }
    summary = play(edit app, "\t\rn".repeat(5)).text()
    seed = summary.cut_text("--seed ").1?.words().first()?.to_int() else panic("there's no seed")
    expect Trek(seed) == trek
  }
}

test "Enter takes the seed that's drawn, and draws again if that's the one she has just walked" {
  for _ in 0..each(0, 1, 3) { Random.below.answer_next(6) }
  Random.below.answer_next(17)
  expect next_trek(App(6)) == Trek(17)
}

fn called_hidden(edit app: App) -> List<Text> {
  screen = play(edit app, "").text()
  titles = app.trek.range().peaks.map(peak => peak.title())
  titles.filter(title => screen.contains("{title.pad_end(12)} hidden from +")).sorted()
}

test "a table with half of its top against the sky is in sight" {
  (key, verdict) = each(("2", "2? was right, 2.5° off"), ("1", "1? was 2 Sella Table"))
  var app = at_pass(62, 1)
  move_marker(edit app, 3_300, -2_700)
  expect called_hidden(edit app) == ["Morra Dome", "Ulva Needle"]
  expect play(edit app, "").text().contains("Sella Table  4780 m")

  app = at_pass(62, 1)
  face(edit app, 79)
  screen = play(edit app, "{key}\t\r")
  expect screen.text().contains(verdict)
  expect screen.runs().any(row => row.any(run => run.text == "2 Sella (behind)"))
}

test "a table with only its rim over a ridge is in sight" {
  var app = at_pass(19, 3)
  face(edit app, 289)
  press(edit app, "2")
  move_marker(edit app, 2_200, -3_200)
  expect called_hidden(edit app) == ["Nuvo Horn", "Tarn Table"]
  expect play(edit app, "\r").text().contains("2? was right, 1.5° off") and app.trek.miss() == 0
}

test "a table whose whole top is behind a hill is hidden" {
  var app = at_pass(7, 1)
  face(edit app, 144)
  press(edit app, "7")
  face(edit app, 23)
  press(edit app, "1")
  move_marker(edit app, 2_200, 2_300)
  expect called_hidden(edit app) == ["Nuvo Table"]

  screen = play(edit app, "\r").text()
  expect screen.contains("7? was no mapped summit") and screen.contains("1? was right, 0.3° off")
  expect app.trek.miss() == 0
}

test "from any spot, a peak is called hidden, and has no label, just when none of its top shows" (
  seed: Int,
) {
  set_time_limit(120s)
  var rng = hiker.dice(seed)
  start = App(seed)
  range = start.trek.range()
  for _ in 0..6 {
    var app = copy start
    move_marker(edit app, 100 * rng.between(-100, 100), 100 * rng.between(-100, 100))
    hidden = called_hidden(edit app)
    labeled = debrief.landmarks(range, app.trek.guess).map(landmark => landmark.peak)
    for id, peak in range.peaks {
      is_hidden = hidden.has(peak.title())
      if survey.is_in_sight(range, app.trek.guess, id) is some(shows) { expect is_hidden != shows }
      expect labeled.has(id) == (not is_hidden and peak.spot != app.trek.guess)
    }
  }
}

test "a wide table can be named anywhere along its top, but not beside it" {
  (degrees, key, verdict) = each(
    (233, "4", "4? was right, 8.3° off"),
    (233, "3", "3? was 4 Orsa Table"),
    (260, "4", "4? was no mapped summit"),
  )
  var app = at_pass(6, 2)
  face(edit app, degrees)
  expect play(edit app, "{key}\t\r").text().contains(verdict)
}

test "two names that are swapped are each put down to the other peak" {
  var app = App(5)
  face(edit app, 106)
  press(edit app, "5")
  face(edit app, 111)
  screen = play(edit app, "2\t\r").text()
  expect screen.contains("5? was 2 Lumo Table") and screen.contains("2? was 5 Brenn Dome")
}

test "beside another summit, a name is right if it's the nearest, on its top, or within 2°" {
  (seed, pass, degrees, key, verdict) = each(
    (5, 1, 100, "2", "2? was right, 5.6° off"),
    (5, 1, 116, "5", "5? was right, 4.9° off"),
    (5, 1, 109, "2", "2? was right, 3.4° off"),
    (103, 5, 152, "7", "7? was right, 0.6° off"),
  )
  var app = at_pass(seed, pass)
  face(edit app, degrees)
  expect play(edit app, "{key}\t\r").text().contains(verdict)
}

// What she should be told if she gives this name to what's under the crosshair.
fn due_verdict(trek: Trek, named: peaks.PeakId) -> Text {
  (range, from, aim) = (trek.range(), trek.scene.spot, trek.gaze.heading)
  offs = range.peaks.map(peak => angle.offset(aim, from.bearing_to(peak.spot)).abs())
  tops = survey.painted_tops(range, from, aim)
  near = debrief.landmarks(range, from).map(seen => seen.peak).filter(id => offs[id] <= 6 * degree)
  is_nearest = near.all(id => offs[id] >= offs[named])
  if tops.has(named) or (near.has(named) and (offs[named] <= 2 * degree or is_nearest)) {
    return "right, {angle.in_degrees(offs[named])} off"
  }

  other = tops.last() else near.min_by(id => offs[id]) else return "no mapped summit"
  "{other + 1} {range.peaks[other].title()}"
}

fn check_verdict(trek: Trek, named: peaks.PeakId) {
  var app = App { trek, focus: :map }
  app.trek.name_summit(named)
  app.trek.mark_guess()
  expect play(edit app, "").text().contains("{named + 1}? was {due_verdict(trek, named)}")
}

test "wherever she aims, a sighting is judged by the tops under the crosshair" (seed: Int) {
  set_time_limit(120s)
  var rng = hiker.dice(seed)
  for start in hiker.at_every_pass(seed) {
    var trek = copy start
    tops = List.filled_by(360, degrees => {
      survey.painted_tops(trek.range(), trek.scene.spot, trek.bearing_of(degrees * degree))
    })

    // She names each top from just inside and outside its edges, and now and then names at random.
    for degrees in 0..360 {
      (left, right) = (tops[(degrees + 359) % 360], tops[(degrees + 1) % 360])
      for id in 0..peaks.peak_count {
        if left.has(id) != right.has(id) or rng.below(200) == 0 { check_verdict(trek, id) }
      }

      trek.pan(1)
    }
  }
}

test "between two close summits, each name is judged as the plain model judges it" {
  set_time_limit(120s)
  (seed, pass, first, names) = each((5, 1, 99, [1, 4]), (103, 5, 145, [4, 6]), (20, 1, 328, [5, 6]))
  var trek = at_pass(seed, pass).trek
  for degrees in first..first + 20 {
    trek.pan(degrees - trek.reading() / degree)
    for named in names { check_verdict(trek, named) }
  }
}

test "a label says so when its summit is behind another peak" {
  (seed, pass, degrees, reading, front, behind) = each(
    (103, 5, 152, "151.6°", "7 Tarn", "5 Hauk (behind)"),
    (5, 1, 106, "105.6°", "2 Lumo", "5 Brenn (behind)"),
  )
  var app = at_pass(seed, pass)
  face(edit app, degrees)
  screen = play(edit app, "\t\r[")
  expect hiker.readout(screen) == reading
  expect badges.find(screen, front, theme.truth_color) is not none
  expect badges.find(screen, behind, theme.truth_color) is not none
}

test "a guess's numbers stand over the real names, where its summits are the higher" {
  (number, name) = each(("1", "1 Isk"), ("3", "3 Varg"))
  var app = at_pass(7, 1)
  face(edit app, 40)
  move_marker(edit app, 2_600, 2_000)
  screen = play(edit app, "\r")
  expect screen.text().contains("500 m off: 832 points")

  real = badges.find(screen, name, theme.truth_color) else panic("{name} can't be read")
  guessed = badges.find(screen, number, theme.guess_color) else panic("{number} can't be read")
  expect guessed.row < real.row
}

test "at 80 by 40, the angles and the verdicts can be read to their ends" {
  var app = App(7)
  expect play(edit app, "1ddd3dddddd4", (80, 40)).text().contains("3 → 4   24.0°  240.3° -143.7°")
  expect play(edit app, "\t\r", (80, 40)).text().contains("4? was no mapped summit")
}

// A widget that has no room for all of its text ends it with an ellipsis.
test "from 80 by 24 up, no text is cut short, on any screen" (seed: Int) {
  set_time_limit(120s)
  var rng = hiker.dice(seed)
  var app = App { trek: hiker.at_any_pass(seed, edit rng), mist: 0 }
  for peak in 0..rng.between(0, peaks.peak_count) {
    app.trek.pan(rng.between(1, 50))
    app.trek.name_summit(peak)
  }

  for _ in 0..2 {
    for typed in ["", "\t", "c", "?", "q", "n"] {
      // The layout changes most among the narrow screens.
      size = (80 + rng.below(if rng.chance(0.8) { 16 } else { 100 }), rng.between(24, 60))
      var shown = copy app
      screen = play(edit shown, typed, size).text()
      expect not screen.contains("…")
      if typed == "\t" { expect screen.contains("Walked ") and screen.contains(" km") }
    }

    app.trek.mark_guess()
  }
}

test "at 80 by 24, the instructions mention the route, and can be read to their end" {
  var app = App(6)
  screen = play(edit app, "?").text()
  expect screen.contains("You've climbed all day") and screen.contains("enter look around")
  expect screen.contains("Route    Dots on the open map join your real passes, once guessed.")
}

test "two summits that are nearly in line both keep their numbers, in the view and on the map" {
  // Two peaks are 1.5° apart from this pass.
  var app = App(12)
  for landmark in debrief.landmarks(app.trek.range(), app.trek.scene.spot) {
    press(edit app, keys_to_face(app.trek, landmark.bearing) + "{landmark.peak + 1}")
  }

  for sighting in copy app.trek.notebook.sightings {
    face(edit app, sighting.reading / degree)
    (screen, number) = (play(edit app, ""), "{sighting.peak + 1}")
    expect badges.find(screen, "{number}?", theme.sighting_color) is not none
    expect badges.find(screen, number, theme.guess_color) is not none
  }
}

test "a peak that's behind a sharp crest is hidden" {
  // Walked in 2 m steps, a ridge covers all of this dome's top.
  var app = App(85)
  move_marker(edit app, 7_100, -5_300)
  expect called_hidden(edit app).has(app.trek.range().peaks[5].title())
}
