// These tests open the sketch by its keys, and read it back from the screen.
import random
import shading { Rgb }
import ./badges
import ./cells { Cells, contrast }
import ./hiker { at_pass, play, press }
import ./rgb
import ./summits
import ./survey
import ./xterm

// A screen that shows the sketch, and the sheet that it should be cut from.
data Page { screen: Frame, cells: Cells, sheet: Sheet }

fn Page.new(edit app: App, typed: Str, medium: Medium = :ink, size: (Int, Int) = (80, 24)) -> Page {
  screen = play(edit app, typed, size, medium)
  sheet = Sheet(app.trek.range().ground, subject_of(app.trek, size.0, size.1 - 2))
  Page { screen, cells: Cells(screen), sheet }
}

// The screen's pixel for a pixel of the sheet.
fn Page.place_of(self, x: Int, y: Int) -> (Int, Int) {
  width = 2 * @screen.columns
  (x % width, 2 + x / width * (@sheet.picture.height + 2) + y)
}

// The screen's pixel for the top of a strip, on this reading.
fn Page.top_of(self, reading: Reading) -> (Int, Int) {
  @place_of(reading * @sheet.picture.width / (360 * degree), 0)
}

fn Page.degrees_at(self, y: Int) -> F64 {
  (F64(@sheet.scale.slope_at(y)) / 1e6).atan().to_degrees()
}

test "c opens the sketch from the view or the map, and c, Esc, Tab or m leaves it" {
  var app = App(31)
  press(edit app, each("", "\t", "\t\r", "\t\r\t"))
  expect play(edit app, "").text().contains("c sketch")
  expect not play(edit app, "c").text().contains("Peaks") and app.focus is :sketch(_)

  (key, is_to_map) = each(("c", false), ("\x1b", false), ("\t", true), ("m", true))
  press(edit app, key)
  expect app.focus == if is_to_map { :map } else { :skyline }
}

test "tilting, zooming, naming, erasing, Space and Enter do nothing in the sketch" {
  var app = hiker.with_four_stops()
  press(edit app, "+c")
  before = copy app
  for key in ["w", "S", "\x1b[A", "+", "-", "1", "x", " ", "\r", "n", "?\x1b", "qn"] {
    press(edit app, key)
    expect app == before
  }
}

test "the dials go once round from 0, and the strips fill the screen" {
  var app = App(31)
  page = Page(edit app, "c", size: each((80, 24), (81, 41), (80, 90), (200, 50), (300, 24)))
  var numbers = List<Int>(), last_row = 0
  for row, line in page.cells.writing()[..page.screen.rows - 1] {
    for number in line.words().filter_map(word => word.to_int()).filter(_ => row > 0) {
      (x, y) = page.top_of(number * degree)
      expect row == (y + page.sheet.picture.height) / 2
        and page.cells.rows[row][x / 2].char.is_digit()
      numbers.push(number)
      last_row = row
    }
  }

  expect hiker.readout(page.screen) == "0.0°"
  expect numbers == List.filled_by(360 / numbers[0] - 1, index => (index + 1) * numbers[0])

  // Too few rows are left over to give each strip another.
  expect page.screen.rows - 2 - last_row < page.sheet.subject.columns / page.screen.columns
}

test "a far needle reaches its height, with colors or without" {
  (seed, pass, tenths, degrees) = each((20, 1, 3_348, 8.5), (26, 5, 3_121, 9.1))
  var app = at_pass(seed, pass)
  (drawn, painted) = (Page(edit app, "c"), Page(edit app, "", :paint))
  (x, top) = drawn.top_of(tenths * degree / 10)

  var y = 0
  while drawn.cells.is_inked(x, top + y) == false { y += 1 }
  expect drawn.degrees_at(y) <= degrees + 0.05 and degrees - 0.05 < drawn.degrees_at(y - 1)

  // Its tip isn't the color of the sky to either side.
  tip = painted.cells.color_at(x, top + y)
  expect tip != painted.cells.color_at(x - 2, top + y)
    and tip != painted.cells.color_at(x + 2, top + y)
}

fn any_size(edit rng: random.Rng) -> (Int, Int) {
  if rng.chance(0.5) { (80, 24) } else { (rng.between(80, 120), rng.between(24, 45)) }
}

test "every pixel of the skyline shows against the sky, with colors or without" (seed: Int) {
  set_time_limit(120s)
  var rng = hiker.dice(seed)
  var app = App { trek: hiker.at_a_quick_pass(edit rng) }
  size = any_size(edit rng)
  (drawn, painted) = (Page(edit app, "c", :ink, size), Page(edit app, "", :paint, size))
  for column, row in drawn.sheet.skyline {
    // The horizon itself may be only cloud.
    if drawn.sheet.scale.slope_at(row) == 0 { continue }

    (x, y) = drawn.place_of(column, row)
    expect drawn.cells.is_inked(x, y) == true and drawn.cells.is_inked(x, y - 1) == false

    // The nearest sky is beside it in its own cell, or else over it.
    (sky_x, sky_y) = if drawn.sheet.skyline[column ^ 1] > row { (x ^ 1, y) } else { (x, y - 1) }
    expect contrast(painted.cells.color_at(x, y), painted.cells.color_at(sky_x, sky_y)) >= 15
  }
}

test "with 256 colors, a summit is solid up to its point" {
  set_time_limit(120s)
  (seed, pass, tenths, size) = each(
    (39, 3, 2_448, (80, 24)),
    (79, 5, 2_348, (80, 24)),
    (52, 5, 2_360, (80, 24)),
    (31, 5, 1_670, (200, 50)),
  )
  var app = at_pass(seed, pass)
  page = Page(edit app, "c", xterm.medium, size)
  middle = tenths * page.sheet.picture.width / 3_600
  var mountain = List<(Int, Int)>(), sky = List<(Int, Int)>()
  for x in middle - 5..=middle + 5 {
    for y in 0..page.sheet.skyline[x] { sky.push(page.place_of(x, y)) }
    for y in page.sheet.skyline[x]..page.sheet.scale.y_of(0) { mountain.push(page.place_of(x, y)) }
  }

  xterm.check_apart(xterm.shown(page.screen), mountain, sky)
}

test "with 256 colors, no mountain in the sketch has a color of the sky" (seed: Int) {
  set_time_limit(120s)
  var rng = hiker.dice(seed)
  var app = App { trek: hiker.at_a_quick_pass(edit rng) }
  page = Page(edit app, "c", xterm.medium, any_size(edit rng))
  var mountain = List<(Int, Int)>(), sky = List<(Int, Int)>()
  for x, top in page.sheet.skyline {
    for y in top..page.sheet.scale.y_of(0) { mountain.push(page.place_of(x, y)) }

    // The crosshair's hairline is in the first column.
    if x > 0 {
      for y in 0..top { sky.push(page.place_of(x, y)) }
    }
  }

  xterm.check_apart(xterm.shown(page.screen), mountain, sky)
}

test "a full circle in the sketch brings back the sketch, and then the view with its tilt" {
  var app = App(31)
  (view, opened) = (play(edit app, "+++ww").runs(), play(edit app, "c").runs())
  expect hiker.readout(play(edit app, "\x1b[C")) == "4.0°"

  press(edit app, "d".repeat(89))
  expect play(edit app, "").runs() == opened and play(edit app, "c").runs() == view
}

test "the view is aimed as zooming does, if the sketch leaves her facing a new way" {
  (zoom, way_out) = each(("", "c"), ("+", "\x1b"), ("+++", "\t"))
  var app = App(31), by_hand = copy app
  press(edit app, "{zoom}wwcddaD\x1b[1;2C{way_out}")
  press(edit by_hand, "dDD{zoom}")
  expect app.trek.reading() == 6 * degree and app.trek == by_hand.trek
}

test "a sheet that's kept is never out of date" {
  // The screen widens, and then she guesses, walks on, and starts another trek.
  steps = [("c", 80), ("", 81), ("\t\rc", 81), ("nc", 81), ("\t\rcn\rc", 81)]
  var app = at_pass(6, 4)
  for (typed, columns) in steps {
    _ = play(edit app, typed, (columns, 24))
    kept = play(edit app, "d", (columns, 24)).runs()
    expect app.last_sheet.take() is not none
    expect play(edit app, "", (columns, 24)).runs() == kept
  }
}

// Whether a label can be read, in the right strip, and centered on this reading.
fn Page.has_label(self, text: Str, color: Rgb, reading: Reading) -> Bool {
  found = badges.find(@screen, text, color) else return false
  (x, top) = @top_of(reading)
  found.column == x / 2 - (text.char_count() - 1) / 2
    and 0 <= found.row - top / 2 < @sheet.subject.rows
}

test "the sketch shows the sightings, the pin and the crosshair, and no other peak's number" {
  var app = hiker.with_four_stops()
  page = Page(edit app, "ca", each(Medium.paint, Medium.ink))
  for (text, color, degrees) in [
    ("3?", theme.sighting_color, 17),
    ("5?", theme.sighting_color, 127),
    ("pin", theme.pin_color, 200),
    ("7?", theme.sighting_color, 288),
    (" 84.0° from pin ", theme.crosshair_color, 284),
  ] {
    expect page.has_label(text, color, degrees * degree)
  }

  writing = page.cells.writing()
  expect (writing[1..11] + writing[12..22]).join(" ").words().list()
    == ["3?", "5?", "7?", "pin", "84.0°", "from", "pin"]
}

test "the crosshair's hairline follows the dial" {
  var app = App(31)
  strides = each(0, 10, 45, 89)
  press(edit app, "c" + "d".repeat(strides))
  page = Page(edit app, "")
  (x, top) = page.top_of(4 * strides * degree)
  for column in 0..160 { expect page.cells.is_inked(column, top) == (column == x) }
}

fn Page.check_labels(self, trek: Trek) {
  for tag in hiker.tags_while_measuring(trek) {
    expect badges.find(@screen, tag.text, tag.color) is not none
  }

  for column, row in @sheet.skyline {
    (x, y) = @place_of(column, row)
    expect @cells.is_inked(x, y) is not none
  }
}

test "however they're crowded, all labels can be read, and none covers the skyline" (seed: Int) {
  set_time_limit(120s)
  var rng = hiker.dice(seed)
  var app = App { trek: hiker.at_a_quick_pass(edit rng) }

  // They crowd round a peak, or round the end of a strip.
  peak = app.trek.reading_of(app.trek.scene.spot.bearing_to(app.trek.range().peaks[0].spot))
  app.trek.pan(if rng.chance(0.5) { peak / degree - 5 } else { 180 * rng.below(2) - 5 })
  for id in 0..7 {
    app.trek.pan(rng.between(1, 2))
    app.trek.name_summit(id)
  }

  Page(edit app, "a c", :ink, any_size(edit rng)).check_labels(app.trek)

  hiker.move_marker_near(edit app.trek, app.trek.scene.spot, rng.below(10), edit rng)
  press(edit app, "\t\r c]")
  page = Page(edit app, "", :ink, any_size(edit rng))
  page.check_labels(app.trek)
  expect hiker.finding_on(page.screen) == app.trek.finding?.sentence(app.trek.range().peaks)

  // A number is in brackets just when something else is in front of its summit.
  (range, pass) = (app.trek.range(), app.trek.scene.spot)
  due = summits.in_sight_from(range, pass).map(summit => {
    number = "{summit.peak + 1}"
    if survey.is_summit_over_the_ridges(range, pass, summit.peak) { number } else { "({number})" }
  })

  expect badges.texts(page.screen, theme.truth_color)[1..].sorted() == due.sorted()
}

test "after a guess, the sketch numbers just the peaks in sight from the pass" {
  var app = hiker.guessed_at(1_800, -1_500)
  page = Page(edit app, "c", :paint)

  // The first badge of this color is the title's.
  expect badges.texts(page.screen, theme.truth_color)[1..].size == 5
  for (number, tenths) in [("3", 167), ("1", 457), ("5", 1_270), ("2", 2_248), ("7", 2_883)] {
    expect page.has_label(number, theme.truth_color, tenths * degree / 10)
  }
}

test "the sketch brackets the number of a summit that's behind another peak" {
  var app = at_pass(103, 5)
  page = Page(edit app, "\t\rc", each(Medium.paint, Medium.ink))
  expect badges.texts(page.screen, theme.truth_color)[1..].sorted()
    == ["(1)", "(5)", "2", "3", "4", "6", "7"]
  for (label, tenths) in [("7", 1_514), ("(5)", 1_516), ("(1)", 2_114)] {
    expect page.has_label(label, theme.truth_color, tenths * degree / 10)
  }
}

test "a line over 30° high is dashed along the top, and n leaves nothing of it behind" {
  var app = hiker.guessed_at(0, 0)
  (page, drawn) = (Page(edit app, "c]", :paint), Page(edit app, ""))
  (x, top) = page.top_of(239 * degree)
  pink = rgb.terminal_color(theme.guess_color)
  for column in x - 4..x + 4 {
    expect (page.cells.color_at(column, top) == pink) == (column % 4 < 2)
  }

  expect page.degrees_at(0) < 30.0 < page.degrees_at(-1)
  for column, row in drawn.sheet.skyline {
    place = drawn.place_of(column, row)
    expect drawn.sheet.scale.slope_at(row) == 0 or drawn.cells.is_inked(place.0, place.1) == true
  }

  next = play(edit app, "n")
  expect app.focus is :skyline and next.text().contains("Pass 2 of 5")
  expect not next.text().contains("your guess")
}
