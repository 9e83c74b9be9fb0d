import random
import ./badges
import ./cells { Cells }
import ./hiker { at_pass, face, keys_to_face, move_marker, play, press }
import ./palette { skyless }
import ./peaks
import ./summits { Summit }
import ./survey
import ./terrain { Spot }
import ./xterm

fn top_inked(picture: Picture, x: Int) -> Int? {
  List.filled_by(picture.height, y => picture.at(x, y)).find_where(pixel => pixel.is_inked)
}

test "the traced line is the outline of the view from the guess, all the way round" {
  var trek = Trek(1)
  pass = trek.scene.spot
  guess = each(pass, Spot { east: pass.east + 700, north: pass.north - 400 })
  trek.move_guess(guess.east - trek.guess.east, guess.north - trek.guess.north)
  trek.mark_guess()
  for _ in 0..6 {
    trek.pan(60)

    // It's tall enough to hold the skyline from down in a valley.
    lens = Lens(trek.gaze, 60, 96)
    var traced = Picture(30, 48, skyless)
    trace_guessed_skyline(edit traced, trek, lens, :paint)
    painted =
      panorama.paint(trek.range().ground, panorama.Scene { ..trek.scene, spot: guess }, lens)

    horizon = lens.y_of(0)
    outline = List.filled_by(60, x => min(top_inked(painted, x) else horizon, horizon))
    for x in 1..60 {
      expect traced.at(x, outline[x]).is_inked
      expect top_inked(traced, x) == min(outline[x], outline[x - 1] + 1)
    }
  }
}

// The highest row that isn't sky, or the row just outside the picture if the skyline is beyond it.
fn skyline_row(trek: Trek, from: Spot, lens: Lens, x: Int) -> Int {
  highest = survey.skyline(trek.range().ground, from, lens.bearing_at(x))
  var y = -1
  while y < lens.height and lens.slope_at(y) > highest { y += 1 }
  y
}

fn check_traced_line(trek: Trek, marked: Spot, columns: Size, rows: Size) {
  var traced = Picture(columns, rows, skyless), frame = Frame.new((columns, rows + 1))
  lens = Lens(trek.gaze, traced.width, traced.height)
  trace_guessed_skyline(edit traced, trek, lens, :paint)
  draw(edit frame, App { trek, mist: 0 }, :ink)
  screen = Cells(frame)

  exact = List.filled_by(lens.width, x => skyline_row(trek, marked, lens, x))
  outline = exact.map(y => y.clamp(0, lens.height - 1))
  for x, y in outline {
    is_in_dash = x % 4 < 2
    expect traced.at(x, y).is_inked == (is_in_dash or y == exact[x])
    if is_in_dash { expect screen.is_inked(x, y) != false }

    // Any other ink only joins this column to the last.
    last = outline[max(x - 1, 0)]
    for row in 0..lens.height {
      if traced.at(x, row).is_inked { expect row == y or min(last, y) < row < max(last, y) }
    }
  }
}

test "after any guess, at any zoom and tilt, the line is the skyline from the marked spot" (
  seed: Int,
) {
  set_time_limit(120s)
  var rng = hiker.dice(seed)
  start = hiker.at_any_pass(seed, edit rng)
  for steps_off in [0, 3, 30, 150] {
    var trek = copy start
    hiker.move_marker_near(edit trek, start.scene.spot, steps_off, edit rng)
    marked = trek.guess
    trek.mark_guess()
    hiker.look_about(edit trek, edit rng)
    check_traced_line(trek, marked, rng.between(1, 80), rng.between(1, 30))
  }
}

test "a skyline that's too high for the picture is dashed along its top" {
  var traced = Picture(4, 2, skyless), frame = Frame.new((4, 2))
  trek = Trek(1)
  trace_guessed_skyline(edit traced, trek, Lens(trek.gaze.tilted(-99), 8, 4), :paint)
  blocks.draw(edit frame, traced, :ink, :in_front)
  expect frame.text().trim_end() == "▀ ▀"
}

test "with 256 colors, Tarn Table has an unbroken flat top, and no sky under it" {
  var app = at_pass(20, 5)
  face(edit app, 59)
  screen = xterm.shown(play(edit app, "+++", medium: xterm.medium))

  // The view has 12 rows under the title.
  (trek, lens) = (app.trek, Lens(app.trek.gaze, 160, 24))
  var tops = Set<Int>(), table = List<(Int, Int)>()
  for x in lens.x_of(trek.bearing_of(56 * degree))..=lens.x_of(trek.bearing_of(61 * degree)) {
    top = skyline_row(trek, trek.scene.spot, lens, x)
    tops.add(top)
    for y in top..24 { table.push((x, 2 + y)) }
  }

  expect tops.all(top => 9 <= top <= 11)

  // The sky reaches lowest at the view's right edge.
  depth = skyline_row(trek, trek.scene.spot, lens, 159)
  expect depth >= 16
  xterm.check_apart(screen, table, List.filled_by(depth, y => (159, 2 + y)))
}

// The view's own pixels of mountain and of sky, leaving out those under a label or one of her
// lines. Below the horizon there may be only cloud, so that's left out too.
fn mountain_and_sky(trek: Trek, lens: Lens, screen: Cells) -> (List<(Int, Int)>, List<(Int, Int)>) {
  var traced = Picture(lens.width / 2, lens.height / 2, skyless)
  if trek.has_guessed { trace_guessed_skyline(edit traced, trek, lens, :paint) }

  hairlines = overlay.hairlines(trek).map(hairline => lens.x_of(hairline.bearing))
  var mountain = List<(Int, Int)>(), sky = List<(Int, Int)>()
  for x in 0..lens.width {
    top = skyline_row(trek, trek.scene.spot, lens, x)
    for y in 0..lens.height {
      if screen.rows[y / 2][x / 2].style.reverse or lens.slope_at(y) <= 0 { continue }

      if y >= top {
        mountain.push((x, y))
      } else if not hairlines.has(x) and not traced.at(x, y).is_inked {
        sky.push((x, y))
      }
    }
  }

  (mountain, sky)
}

test "with 256 colors, no mountain has a color of the sky, on any pass, at any zoom and size" (
  seed: Int,
) {
  set_time_limit(120s)
  var rng = hiker.dice(seed)
  for start in hiker.at_every_pass(hiker.quick_seed(edit rng)) {
    // Far peaks are the likeliest to melt.
    var trek = copy start
    hiker.move_marker_near(edit trek, trek.scene.spot, 3, edit rng)
    if rng.chance(0.3) { trek.mark_guess() }
    peak = trek.range().peaks[rng.below(peak_count)].spot
    trek.pan(angle.offset(trek.gaze.heading, trek.scene.spot.bearing_to(peak)) / degree)
    trek.name_summit(0)
    trek.zoom(rng.below(4))
    trek.pan(rng.between(-8, 8))
    trek.tilt(rng.between(-6, 6))

    var frame = Frame.new((rng.between(20, 100), rng.between(6, 30)))
    draw(edit frame, App { trek, mist: 0 }, xterm.medium)
    (screen, lens) = (xterm.shown(frame), Lens(trek.gaze, 2 * frame.columns, 2 * (frame.rows - 1)))
    (mountain, sky) = mountain_and_sky(trek, lens, screen)
    xterm.check_apart(screen, mountain, sky)
  }
}

// How far each channel of the pixels is from its 24-bit color, on average.
fn mean_error(screen: Cells, exact: Cells, pixels: [(Int, Int)]) -> Int {
  pixels.sum(((x, y)) => cells.contrast(screen.color_at(x, y), exact.color_at(x, y)))
    / (3 * pixels.size)
}

test "with 256 colors, the sky and the mountains stay within half a step of their own colors" {
  trek = at_pass(6, each(1..=5)).trek
  var coarse = Frame.new((40, 13)), exact = copy coarse
  draw(edit coarse, App { trek, mist: 0 }, xterm.medium)
  draw(edit exact, App { trek, mist: 0 }, :paint)
  screen = xterm.shown(coarse)
  (mountain, sky) = mountain_and_sky(trek, Lens(trek.gaze, 80, 24), screen)
  expect mean_error(screen, Cells(exact), mountain) < 20
    and mean_error(screen, Cells(exact), sky) < 20
}

test "a label says so when its summit is behind another peak" {
  (seed, pass, degrees, reading, front, behind) = each(
    (103, 5, 152, "151.6°", "7 Tarn", "5 Hauk (behind)"),
    (5, 1, 106, "105.6°", "2 Lumo", "5 Brenn (behind)"),
  )
  var app = at_pass(seed, pass)
  face(edit app, degrees)
  screen = play(edit app, "\t\r[")
  expect hiker.readout(screen) == reading
  expect badges.find(screen, front, theme.truth_color) is not none
  expect badges.find(screen, behind, theme.truth_color) is not none
}

test "a guess's numbers stand over the real names, where its summits are the higher" {
  (number, name) = each(("1", "1 Isk"), ("3", "3 Varg"))
  var app = at_pass(7, 1)
  face(edit app, 40)
  move_marker(edit app, 2_600, 2_000)
  screen = play(edit app, "\r")
  expect screen.text().contains("500 m off: 832 points")

  real = badges.find(screen, name, theme.truth_color) else panic("{name} can't be read")
  guessed = badges.find(screen, number, theme.guess_color) else panic("{number} can't be read")
  expect guessed.row < real.row
}

test "two summits that are nearly in line both keep their numbers, in the view and on the map" {
  // Two peaks are 1.5° apart from this pass.
  var app = App(12)
  for summit in summits.in_sight_from(app.trek.range(), app.trek.scene.spot) {
    press(edit app, keys_to_face(app.trek, summit.bearing) + "{summit.peak + 1}")
  }

  for sighting in copy app.trek.notebook.sightings {
    face(edit app, sighting.reading / degree)
    (screen, number) = (play(edit app, ""), "{sighting.peak + 1}")
    expect badges.find(screen, "{number}?", theme.sighting_color) is not none
    expect badges.find(screen, number, theme.guess_color) is not none
  }
}

// Whether there's a row over this summit, and room to either side for its label.
fn is_in_picture(lens: Lens, summit: Summit, label: Str) -> Bool {
  (left, right) = ((label.size - 1) / 2, label.size / 2)
  left <= lens.x_of(summit.bearing).floor_div(2) < lens.width / 2 - right
    and lens.y_of(summit.slope) < lens.height + 2
}

fn due_label(trek: Trek, id: peaks.PeakId) -> Text {
  name = "{id + 1} {trek.range().peaks[id].name}"
  is_open = survey.is_summit_over_the_ridges(trek.range(), trek.scene.spot, id)
  if is_open { name } else { "{name} (behind)" }
}

test "on any pass, a name stands over its summit, and says just when that's behind something" (
  seed: Int,
) {
  set_time_limit(120s)
  var rng = hiker.dice(seed)
  for start in hiker.at_every_pass(hiker.quick_seed(edit rng)) {
    var trek = copy start
    trek.mark_guess()
    for summit in summits.in_sight_from(trek.range(), trek.scene.spot) {
      trek.pan(angle.offset(trek.gaze.heading, summit.bearing) / degree)
      (lens, due) = (Lens(trek.gaze, 160, 24), due_label(trek, summit.peak))
      label = lettering(trek, lens).first_where(label => label.text == due)
      expect label?.column == lens.x_of(summit.bearing) / 2 - (due.size - 1) / 2
    }
  }
}

fn check_labels(trek: Trek, columns: Size, rows: Size) {
  var frame = Frame.new((columns, rows))
  draw(edit frame, App { trek, mist: 0 }, :ink)
  lens = Lens(trek.gaze, 2 * columns, 2 * (rows - 1))
  from_guess = summits.in_sight_from(trek.range(), trek.guess)
  for real in summits.in_sight_from(trek.range(), trek.scene.spot) {
    guessed = from_guess.first_where(other => other.peak == real.peak) else continue
    text = due_label(trek, real.peak)
    if not (is_in_picture(lens, real, text) and is_in_picture(lens, guessed, text[..1])) {
      continue
    }

    name = badges.find(frame, text, theme.truth_color) else panic("a name can't be read")
    number = badges.find(frame, text[..1], theme.guess_color) else panic("a number can't be read")
    if name.row != number.row {
      expect (name.row < number.row) == (real.slope >= guessed.slope)
    }
  }
}

test "after any guess, both of a peak's labels can be read, with the higher summit's on top" (
  seed: Int,
) {
  set_time_limit(120s)
  var rng = hiker.dice(seed)
  start = Trek(seed)
  pass = start.scene.spot
  for steps_off in [0, 2, 6, 40] {
    var trek = copy start
    hiker.move_marker_near(edit trek, pass, steps_off, edit rng)
    trek.mark_guess()
    for peak in start.range().peaks {
      // She looks near each peak at some zoom and tilt, and may have dropped the pin there.
      trek.pan(angle.offset(trek.gaze.heading, pass.bearing_to(peak.spot)) / degree)
      var looking = copy trek
      looking.zoom(rng.below(4))
      looking.tilt(rng.between(-20, 20))
      if rng.below(2) == 0 { looking.toggle_pin() }
      looking.pan(rng.between(-15, 15))

      // The view has 13 rows at 80 by 24, and as few as 6 over an open map.
      check_labels(looking, 80, if rng.below(2) == 0 { 13 } else { 6 })
    }
  }
}

test "however close the sightings and the pin are, each label can be read over its own line" (
  seed: Int,
) {
  set_time_limit(120s)
  var rng = random.new(seed), trek = Trek(6)
  trek.zoom(rng.below(4))
  for peak in 0..peak_count {
    trek.pan(rng.between(-12, 12))
    trek.name_summit(peak)
  }

  if rng.chance(0.5) { trek.mark_guess() }
  trek.toggle_pin()
  trek.pan(rng.between(-12, 12))

  var frame = Frame.new((rng.between(80, 120), rng.between(13, 30)))
  draw(edit frame, App { trek, mist: 0 }, :ink)
  lens = Lens(trek.gaze, 2 * frame.columns, 2 * (frame.rows - 1))
  for tag in hiker.tags_while_measuring(trek) {
    column = lens.x_of(tag.bearing).floor_div(2)
    if not (1 <= column < frame.columns - 1) { continue }

    found = badges.find(frame, tag.text, tag.color)
    expect found?.column == column - (tag.text.char_count() - 1) / 2
  }
}

fn check_findings(take trek: Trek, edit rng: random.Rng) {
  hiker.look_about(edit trek, edit rng)
  hiker.move_marker_near(edit trek, trek.scene.spot, 5, edit rng)
  trek.mark_guess()
  trek.zoom(rng.below(4))
  for _ in 0..8 {
    trek.jump(:right)
    trek.toggle_pin()

    // Looking up brings the summit's labels down to the finding's row.
    trek.tilt(rng.between(0, 25))
    var plain = copy trek
    plain.pan(360 * trek.gaze.zoom.power)

    var told = Frame.new((80, if rng.chance(0.5) { 13 } else { 6 })), untold = copy told
    draw(edit told, App { trek, mist: 0 }, :ink)
    draw(edit untold, App { trek: plain, mist: 0 }, :ink)
    expect hiker.finding_on(told) == trek.finding?.sentence(trek.range().peaks)
    for color in [
      theme.truth_color,
      theme.guess_color,
      theme.sighting_color,
      theme.pin_color,
      theme.crosshair_color,
    ] {
      // A label that was cut by the edge may be whole once it has made way.
      (shown, due) = (badges.texts(told, color), badges.texts(untold, color))
      expect shown.size == due.size and due.all(text => shown.any(other => other.contains(text)))
    }

    // In the full view there's room enough that no label moves.
    if told.rows == 13 {
      for row, text in told.text().lines() {
        expect told.runs()[row] == untold.runs()[row] or text.contains("From your guess")
      }
    }
  }
}

test "a finding hides no label, at any zoom and tilt" (seed: Int) {
  set_time_limit(120s)
  var rng = hiker.dice(seed)
  trek = hiker.at_a_quick_pass(edit rng)
  check_findings(trek, edit rng)
}

test "a finding hides no label among five names, one of them cut by the edge" {
  var rng = hiker.dice(112)
  trek = hiker.at_any_pass(112, edit rng)
  check_findings(trek, edit rng)
}

// The dial's words, from left to right.
fn dial_on(screen: Frame) -> List<Text> {
  readout = badges.find(screen, " {hiker.readout(screen)} ", theme.crosshair_color)
    else panic("there's no dial")
  screen.text().lines()[readout.row].words().map(word => "{word}")
}

test "the dial's numbers are finer at 8×, and leave room for the readout" {
  var app = App(31)
  expect dial_on(play(edit app, "")) == ["320", "340", "0.0°", "20", "40"]

  face(edit app, 59)
  expect dial_on(play(edit app, "+++")) == ["54", "56", "59.0°", "62", "64"]
}
