import extra/tui { Frame }
import ./angle { degree }
import ./app { App, full_mist }
import ./badges
import ./blocks { Medium }
import ./cells { Cells }
import ./gaze { Lens }
import ./hiker { keys_to_face, keys_to_move, play, press }
import ./summits
import ./theme

test "neither the dial's 0 nor the sun is a compass" {
  var dial_quarters = Set<Int>(), sun_quarters = Set<Int>()
  planned = Trek(1).itinerary
  for seed in 0..40 {
    trek = arrive(seed, planned, [])
    expect trek.reading() == 0
    dial_quarters.add(trek.gaze.heading / (90 * degree))
    sun_quarters.add(trek.scene.sun / (90 * degree))
  }

  expect dial_quarters.size == 4 and sun_quarters.size == 4
}

test "each pass is the next on the itinerary, with a new dial and a new sun" {
  var trek = Trek(1)
  for day in 1..5 {
    (dial_zero, sun) = (trek.dial_zero, trek.scene.sun)
    trek.mark_guess()
    trek.walk_on()
    expect trek.scene.spot == trek.itinerary.passes[day]
    expect trek.dial_zero != dial_zero and trek.scene.sun != sun
  }
}

// The same day in the same mountains, but on another pass, and with north somewhere else.
fn elsewhere(trek: Trek, edit rng: random.Rng) -> Trek {
  spot = trek.itinerary.passes[(trek.earlier_misses.size + rng.between(1, 4)) % pass_count]
  dial_zero = rng.below(full_circle)
  scene = Scene { ..trek.scene, spot, sun: rng.below(full_circle) }
  Trek { ..trek, scene, dial_zero, gaze: Gaze { heading: dial_zero } }
}

// A screen, and what its view would be with only the mountains and the mist in it.
data Shot { screen: Cells, scenery: Cells, hairline_columns: List<Int> }

fn Shot.new(frame: Frame, app: App, medium: Medium) -> Shot {
  trek = app.trek
  dial = badges.find(frame, " {angle.in_degrees(trek.reading())} ", theme.crosshair_color)

  // The view lies between the title and the dial, unless the map leaves no room for it.
  rows = (dial?.row else 1) - 1
  lens = Lens(trek.gaze, 2 * frame.columns, 2 * rows)
  var picture = panorama.paint(trek.range().ground, trek.scene, lens)
  var scenery = Frame.new((frame.columns, rows))
  if app.mist > 0 { panorama.veil(edit picture, F64(app.mist) / F64(full_mist)) }
  blocks.draw(edit scenery, picture, medium, :in_front)

  pointed = trek.notebook.sightings.map(sighting => trek.bearing_of(sighting.reading))
    + [trek.gaze.heading, trek.pin else trek.gaze.heading]
  hairline_columns = pointed.map(bearing => lens.x_of(bearing).floor_div(2))
  Shot { screen: Cells(frame), scenery: Cells(scenery), hairline_columns }
}

// A hairline counts too, since it stops at the skyline.
fn Shot.is_scenery(self, column: Int, row: Int) -> Bool {
  1 <= row <= @scenery.rows.size
    and (@hairline_columns.has(column)
      or @screen.rows[row][column] == @scenery.rows[row - 1][column])
}

test "before a guess, only the scenery depends on where she is and where north is" (seed: Int) {
  set_time_limit(120s)
  var rng = hiker.dice(seed)
  (trek, mist) = (hiker.at_any_pass(seed, edit rng), max(rng.between(-90, 30), 0))
  var here = App { trek, mist }
  var there = App { ..here, trek: elsewhere(here.trek, edit rng) }
  keys = "wasdddddWASD+- 1234567xn[]p".char_list()
  for ending in ["", "\t", "m", "?"] {
    typed = List.filled_by(30, _ => "{keys[rng.below(keys.size)]}").join("") + ending
    size = (rng.between(80, 110), rng.between(24, 50))
    medium: Medium = if rng.chance(0.5) { :paint } else { :ink }
    press(edit here, typed)
    press(edit there, typed)
    (ours, theirs) =
      (play(edit here, "", size, medium, mist), play(edit there, "", size, medium, mist))
    expect Cells(ours).writing() == Cells(theirs).writing()
    if here.card is not none { continue }

    (a, b) = (Shot(ours, here, medium), Shot(theirs, there, medium))
    for row, line in a.screen.rows {
      for column, cell in line {
        expect cell == b.screen.rows[row][column]
          or (a.is_scenery(column, row) and b.is_scenery(column, row))
      }
    }
  }
}

test "before a guess, the map and the papers look the same from every pass, but for the route" {
  var app = App(1)
  typed = "1dddddddddd4dddddddddddddddddddd6\tddw"
  first = Cells(play(edit app, typed))
  walked = first.writing().find_where(line => line.contains("Walked")) else panic("no distance")
  for _ in 2..=5 {
    later = Cells(play(edit app, "\rn{typed}"))
    for row in 1..24 {
      // The map is 42 columns wide, and the distance is beside it.
      for column in 0..if row == walked { 42 } else { 80 } {
        cell = later.rows[row][column]
        is_letter = cell.char is 'A'..='D' and cell.style == theme.badge(theme.truth_color)
        expect cell == first.rows[row][column] or is_letter or cell.char == '•'
      }
    }
  }
}

test "before a guess, the sketch says the same on any pass, and wherever north is" (seed: Int) {
  set_time_limit(120s)
  var rng = hiker.dice(seed)
  var here = App { trek: hiker.at_a_quick_pass(edit rng), mist: 0 }
  var there = App { ..here, trek: elsewhere(here.trek, edit rng) }, on_the_spot = copy here
  hiker.move_marker_near(edit on_the_spot.trek, here.trek.scene.spot, 0, edit rng)

  keys = "wasdddddAD+- 1234567x[]p".char_list()
  typed =
    List.filled_by(40, at => if at == 30 { "c" } else { "{keys[rng.below(keys.size)]}" }).join("")
  size = (rng.between(80, 110), rng.between(24, 50))
  press(edit here, typed)
  press(edit there, typed)
  (ours, theirs) = (play(edit here, "", size, :ink), play(edit there, "", size, :ink))

  // A label may move aside for the skyline.
  expect words_on(ours) == words_on(theirs)

  // Nor does it show whether her marker is on the pass.
  press(edit on_the_spot, typed)
  expect play(edit on_the_spot, "", size, :ink).runs() == ours.runs()
}

fn words_on(screen: Frame) -> List<Text> {
  Cells(screen).writing().join(" ").words().map(word => "{word}").sorted()
}

test "no key in the sketch, and no jump, changes her sightings, her marker or her score" (
  seed: Int,
) {
  set_time_limit(120s)
  var rng = hiker.dice(seed)
  var app = App { trek: hiker.at_a_quick_pass(edit rng), mist: 0 }
  hiker.look_about(edit app.trek, edit rng)
  hiker.move_marker_near(edit app.trek, app.trek.scene.spot, 9, edit rng)
  if rng.chance(0.5) { app.trek.mark_guess() }

  before = copy app.trek
  var keys = "wasdWASD+=- 1234567x[]p\r".char_list().map(key => "{key}")
  rng.shuffle(edit keys)
  press(edit app, "]p[\tc{keys.join("")}c")
  expect app.trek.notebook == before.notebook and app.trek.pin == before.pin
  expect app.trek.guess == before.guess and app.trek.score() == before.score()
}

test "a guess can be on a summit, or under the clouds in a corner" {
  var app = App(1)
  spot = each(app.trek.range().peaks[0].spot, Spot { east: 0, north: 20_000 })
  press(edit app, "1dd2\t{keys_to_move(app.trek.guess, spot)}")
  expect play(edit app, "").text().contains("1 → 2")
  expect play(edit app, "\r").text().contains("skyline from your guess")
}

test "README.md's example runs as shown" {
  var app = App(31)
  app.card = :help
  steps: List<(Text, List<Text>)> = [
    ("\r", ["Score 0", " 0.0° "]),
    ("d".repeat(4) + "D3", [" 17.0° ", "3?", "3 ▃▅▆▅▃ Anvar Dome"]),
    ("d".repeat(27) + "DD5", [" 127.0° ", "5?", "5 ▁▁▇▁▁ Pyrr Needle"]),
    ("d".repeat(40) + "D7", [" 288.0° ", "7?", "7 ▁▅▅▅▁ Zirn Table"]),
    ("\t", [" 18.6°", " 2.6°", " -21.2°"]),
    ("dddss", [" -1.1°", " 5.8°", " -4.7°"]),
    ("SSS", ["110.3°    0.3°", "161.3°    0.3°", " -0.6°"]),
    ("\r", ["3? was right", "5? was right", "7? was right"]),
    ("", ["Spot on! 0 m off: 1,000 points", "Score 1000"]),
  ]
  for (typed, shown) in steps {
    screen = play(edit app, typed).text()
    for text in shown { expect screen.contains(text) }
  }
}

// Finds the spot where the notebook's angles fit best, using only the notebook and the map.
fn best_fit(trek: Trek) -> Spot {
  spots =
    List.filled_by(201 * 201, index => Spot { east: index % 201 * 100, north: index / 201 * 100 })
  spots.min_by(spot => trek.notebook.gaps(trek.range().peaks, spot).sum(gap => gap.misfit().abs()))
    else panic("there are no spots")
}

test "a player who names the summits rightly and fits the angles gets full marks" {
  set_time_limit(120s)
  var app = App(each(1, 2))
  for pass in 1..=5 {
    expect play(edit app, "n").text().contains("Pass {pass} of 5")
    expect app.trek.notebook.sightings.is_empty() and app.trek.guess == terrain.center
    for summit in summits.in_sight_from(app.trek.range(), app.trek.scene.spot) {
      press(edit app, keys_to_face(app.trek, summit.bearing) + "{summit.peak + 1}")
    }

    press(edit app, "\t{keys_to_move(app.trek.guess, best_fit(app.trek))}")
    screen = play(edit app, "\r").text()
    expect screen.contains("Spot on!") and screen.contains("Score {1_000 * pass}")
    press(edit app, "n")
  }

  old_peaks = app.trek.range().peaks
  expect play(edit app, "").text().contains("5000 out of 5000")
  expect play(edit app, "\r").text().contains("Pass 1 of 5  Score 0")
  expect app.trek.range().peaks != old_peaks
}
