// This reads places off the drawn map, as a player would, and looks for them in the view.
import random { Rng }
import vectors { vec2 }
import ./badges
import ./cells { Cell, Cells, place_on_map }
import ./gaze { Lens }
import ./hiker { at_pass, play }
import ./itinerary
import ./lookout
import ./mountains
import ./notebook { Sighting }
import ./survey { Mark }
import ./terrain { Point, Terrain }

// A map this large has a row and two columns for every 100 m, so places can be read off exactly.
fn large_map(trek: Trek) -> Text {
  var frame = Frame.new((402, 201))
  draw_map(edit frame, trek, is_open: true, medium: :ink, layer: :in_front)
  frame.text()
}

fn read_spot(map: [Str], symbol: Str) -> Spot {
  row = map.find_where(line => line.contains(symbol)) else panic("{symbol} isn't on the map")
  column = map[row].cut_text(symbol).0.char_count()
  Spot { east: column / 2 * 100, north: 20_000 - row * 100 }
}

// The marker goes in a corner, where it covers nothing.
fn after_a_guess(take trek: Trek) -> Trek {
  trek.move_guess(-10_000, -10_000)
  trek.mark_guess()
  trek
}

// At 8×, this has 16 pixels to a degree, and the crosshair is at pixel 60.
fn drawn_view(trek: Trek) -> Frame {
  var frame = Frame.new((60, 16))
  lookout.draw(edit frame, App { trek, mist: 0 }, :ink)
  frame
}

// Aims the binoculars at 8×, `aside` eighths of a degree from a bearing, and returns the column of
// pixels that the bearing is then in.
fn aim(edit trek: Trek, bearing: angle.Bearing, slope: Int, aside: Int) -> Int {
  trek.zoom(3)
  trek.pan(angle.offset(trek.gaze.heading, bearing) * 8 / degree + aside)
  trek.tilt((slope - trek.gaze.tilt) * 8 / 17_456)
  60 + (angle.offset(trek.gaze.heading, bearing) * 16 + degree / 2).floor_div(degree)
}

// The part of a peak that shows highest on this bearing.
fn crest_on(ground: Terrain, from: Spot, bearing: angle.Bearing, summit: Point) -> Mark {
  survey.uncovered(ground, from, bearing).last_where(mark => (mark.point - summit).length() < 750.0)
    else panic("the peak isn't on this bearing")
}

test "a peak's summit and name are drawn in the view where the drawn map puts them" (seed: Int) {
  set_time_limit(120s)
  var rng = hiker.dice(seed)
  lost = hiker.at_any_pass(seed, edit rng)
  found = after_a_guess(lost)
  ground = lost.range().ground
  map = large_map(found)
  pass = read_spot(map.lines(), "@")

  var seen = 0
  for id, peak in lost.range().peaks {
    summit = read_spot(map.lines(), "▲{id + 1}").point()
    expect ground.height_at(summit) == F64(peak.height)
    if not sight.is_clear(ground, pass, peak) { continue }

    way = summit - pass.point()
    bearing = angle.turn(0, angle.from_radians(way.x.atan2(way.y)))
    aside = rng.between(3, 20) * if rng.chance(0.5) { 1 } else { -1 }

    // The outline crosses that bearing at the peak's own top, which for a table is its near rim.
    var looking = copy lost
    x = aim(edit looking, bearing, crest_on(ground, pass, bearing, summit).slope, aside)
    crest = crest_on(ground, pass, angle.turn(looking.gaze.heading, (x - 60) * degree / 16), summit)
    y = Lens(looking.gaze, 120, 30).y_of(crest.slope)
    expect Cells(drawn_view(looking)).is_inked(x, y) == true

    looking = copy found
    rise = F64(peak.height) - survey.eye_level(ground, pass)
    column = aim(edit looking, bearing, survey.slope(rise, way.length()), aside) / 2
    name = "{id + 1} {peak.name}"
    label = badges.find(drawn_view(looking), name, theme.truth_color)
    expect label?.column == column - (name.size - 1) / 2
    seen += 1
  }

  expect seen >= 3
}

test "the map names every peak" {
  var app = App(1)
  screen = play(edit app, "\t").text()
  for peak in app.trek.range().peaks { expect screen.count(peak.name) == 2 }
}

test "however close the arms are, each has its number, and no peak's lettering is covered" (
  seed: Int,
) {
  set_time_limit(120s)
  var rng = hiker.dice(seed), trek = Trek(seed)
  for peak in 0..peak_count {
    trek.pan(if rng.chance(0.5) { rng.between(1, 5) } else { rng.below(360) })
    trek.name_summit(peak)
  }

  for rows in 9..32 {
    hiker.move_marker_near(edit trek, terrain.center, 100, edit rng)
    var frame = Frame.new((2 * rows, rows)), bare = Frame.new((2 * rows, rows))
    draw_map(edit frame, trek, is_open: true, medium: :ink, layer: :in_front)
    for sighting in trek.notebook.sightings {
      expect badges.find(frame, "{sighting.peak + 1}", theme.guess_color) is not none
    }

    // What's under the + may have moved, and has a test of its own.
    plus = chart.mark_at(bare, trek.guess, "+", Style {})
    peaks = trek.range().peaks
    written = chart.summit_marks(bare, peaks) + chart.peak_lettering(bare, peaks)
    labels.draw(edit bare, written.filter(label => {
      label.row != plus.row or not (0 <= plus.column - label.column < label.text.char_count())
    }))

    map = Cells(frame)
    for row, line in Cells(bare).rows {
      for column, cell in line {
        shown = map.rows[row][column]
        expect cell.style == Style {} or shown == cell
      }
    }
  }
}

// How far off the papers say that an angle is, and whether its row is green.
fn fit_on(screen: Frame, angle_name: Str) -> (Text, Bool)? {
  row = try screen.runs().flat_map(runs => runs).first_where(run => run.text.contains(angle_name))
  ("{try row.text.words().last()}", row.style.color == :green)
}

test "an angle's row is green when it fits to within 2°" {
  (east, fits) = each(
    (100, [("-1.4°", true), ("1.6°", true), ("-0.2°", true)]),
    (200, [("-3.0°", false), ("2.9°", false), ("0.1°", true)]),
  )
  var app = hiker.with_four_stops()
  hiker.move_marker(edit app, 1_500 + east, -1_300)
  screen = play(edit app, "")
  for row, angle_name in ["3 → 5", "5 → 7", "7 → 3"] {
    expect fit_on(screen, angle_name) is some((off, is_green))
      and off == fits[row].0
      and is_green == fits[row].1
  }
}

// These keys guess the center, and open the map again.
const guess_and_look = "\t\r\t"

// What the screen says after "Walked", if it says that once.
fn walked_on(screen: Frame) -> Text? {
  text = screen.text()
  if text.count("Walked ") != 1 { return none }
  after = try text.cut_text("Walked ").1
  "{after.cut_text(" km").0} km"
}

test "the open map says how far she has walked, and rounds only the total" {
  (seed, pass, distance) = each(
    (31, 1, "0.0 km"),
    (31, 2, "1.5 km"),
    (31, 3, "6.0 km"),
    (31, 5, "20.6 km"),
    (20, 2, "7.2 km"),
    (20, 5, "27.7 km"),
  )
  var app = at_pass(seed, pass)
  expect walked_on(play(edit app, guess_and_look)) == distance
  expect walked_on(play(edit app, "\t")) is none
    and walked_on(play(edit app, "", (120, 60))) is none
}

test "the distance leaves out the last leg until she has guessed" {
  var app = App(31)
  for distance in ["0.0 km", "0.0 km", "1.5 km", "6.0 km", "8.0 km"] {
    expect walked_on(play(edit app, "\t")) == distance
    hiker.press(edit app, "\rn")
  }
}

test "the summary gives the same distance, and new mountains start a new route" {
  var app = at_pass(31, 5)
  summary = play(edit app, "\t\rn")
  expect walked_on(summary) == "20.6 km" and summary.text().contains("1077 out of 5000")

  afresh = play(edit app, "\r{guess_and_look}")
  expect walked_on(afresh) == "0.0 km"
  expect letters_on(afresh).is_empty() and dots_on(Cells(afresh)).is_empty()
}

// The column and row of the screen where a letter or the @ is.
fn place_of(screen: Frame, symbol: Str) -> (Int, Int)? {
  badges.find(screen, symbol, theme.truth_color).map(place => (place.column, place.row))
}

fn letters_on(screen: Frame) -> List<Text> {
  badges.texts(screen, theme.truth_color).filter(text => text.size == 1 and text != "@").sorted()
}

// Where seed 31's passes are at 80 by 24, on a map of 42 by 21 under the title.
const places: List<(Int, Int)> = [(24, 12), (22, 11), (24, 6), (28, 6), (11, 16)]

test "each pass before the @ has its letter, with colors or without" {
  (pass, medium) = (each(1, 3, 5), each(Medium.paint, :ink))
  var app = at_pass(31, pass)
  screen = play(edit app, guess_and_look, medium: medium)
  letters: List<Text> = ["A", "B", "C", "D"]
  expect letters_on(screen) == letters[..pass - 1]
  for day, letter in letters_on(screen) { expect place_of(screen, letter) == places[day] }
  expect place_of(screen, "@") == places[pass - 1]
  expect badges.find(screen, "+", theme.guess_color) is not none
}

test "a letter steps aside for the +" {
  var app = at_pass(31, 2)
  hiker.move_marker(edit app, 1_500, -1_300)
  screen = play(edit app, "\r\t")
  expect screen.text().contains("438 points") and walked_on(screen) == "1.5 km"
  expect badges.find(screen, "+", theme.guess_color) == badges.Place { column: 24, row: 12 }
  expect place_of(screen, "A") == (24, 11)
}

test "the small map has no route" {
  var app = at_pass(31, 3)
  rows = play(edit app, "{guess_and_look}\t", medium: :ink).text().lines().map(line => "{line}")
  expect rows[14..23].map(row => row.char_list()[..18].map(char => "{char}").join("")) == [
    "~~~   ~~~~~~     ~",
    "~~:::▲4~~~:▲6:   ~",
    "~ ~~ :  ~~@  ::  ~",
    "~:~ : :▲5 ~~~ :▲2~",
    "~~~~~~~~+    ~~ : ",
    "~ :::   ~  ~ ::: ~",
    "~~~       ~~ :▲7 ~",
    "~ ▲1 :::▲3~  ~~~~~",
    "~~    ~~ ~ ~~~~~~~",
  ]
}

// An open map, the same map with no route, painted or not and as a line drawing, and the cells of
// the passes that she has guessed.
data Maps { open: Cells, bare: Cells, inked: Cells, stops: List<(Int, Int)>, has_guessed: Bool }

// She stops on any pass, before or after her guess, and the marker is often on her route.
fn Maps.new(edit rng: Rng, medium: Medium, layer: Layer = :in_front) -> Maps {
  arrivals = hiker.at_every_pass(hiker.quick_seed(edit rng))
  day = rng.below(itinerary.pass_count)
  var trek = copy arrivals[day], visited = arrivals[..day + 1].map(arrival => arrival.scene.spot)
  hiker.look_about(edit trek, edit rng)
  near = visited[rng.below(visited.size)]
  hiker.move_marker_near(edit trek, near, if rng.chance(0.5) { 5 } else { 100 }, edit rng)
  if rng.chance(0.5) { trek.mark_guess() } else { _ = visited.pop() }

  rows = rng.between(21, 40)
  stops = visited.map(spot => place_on_map(spot, rows))
  Maps {
    open: drawn_map(trek, rows, is_open: true, medium: medium, layer: layer),
    bare: drawn_map(trek, rows, is_open: false, medium: medium, layer: layer),
    inked: drawn_map(trek, rows, is_open: false, medium: :ink),
    stops,
    has_guessed: trek.has_guessed,
  }
}

fn drawn_map(
  trek: Trek,
  rows: Size,
  is_open: Bool,
  medium: Medium,
  layer: Layer = :in_front,
) -> Cells {
  var frame = Frame.new((2 * rows, rows))
  draw_map(edit frame, trek, is_open, medium, layer)
  Cells(frame)
}

fn Cell.is_letter(self) -> Bool { @style == theme.badge(theme.truth_color) and @char != '@' }

// A peak's lettering is on a patch of paper.
fn Cell.is_lettering(self) -> Bool { @style.background == :rgb(248, 240, 220) }

// Any other text is a badge.
fn Cell.is_text(self) -> Bool { @style.reverse or @is_lettering() }

fn Cells.has_text_by(self, column: Int, row: Int) -> Bool {
  [column - 1, column, column + 1].any(at => @rows[row].get(at) is some(cell) and cell.is_text())
}

test "a letter is on its pass or the nearest free row, and hides and moves no text" (seed: Int) {
  set_time_limit(120s)
  var rng = hiker.dice(seed)
  maps = Maps(edit rng, if rng.chance(0.5) { :paint } else { :ink })
  var found = Map<Char, (Int, Int)>()
  for row, line in maps.open.rows {
    for column, cell in line {
      if maps.bare.rows[row][column].is_text() { expect cell == maps.bare.rows[row][column] }
      if cell.is_letter() {
        expect not found.has(cell.char)
        found[cell.char] = (column, row)
      }
    }
  }

  expect found.size == maps.stops.size - if maps.has_guessed { 1 } else { 0 }
  for day in 0..found.size {
    (column, row) = found.get("ABCDE".char_list()[day]) else panic("a letter is missing")
    (pass_column, pass_row) = maps.stops[day]
    expect column == pass_column
    expect (row == pass_row) == not maps.bare.has_text_by(pass_column, pass_row)

    var others = copy maps.open
    others.rows[row][column] = maps.bare.rows[row][column]
    expect not others.has_text_by(column, row)
    for nearer in 0..others.rows.size {
      if (nearer - pass_row).abs() < (row - pass_row).abs() {
        expect others.has_text_by(column, nearer)
      }
    }
  }
}

// These are in reading order.
fn dots_on(cells: Cells) -> List<(Int, Int)> {
  var dots = List<(Int, Int)>()
  for row, line in cells.rows {
    for column, cell in line {
      if cell.char == '•' { dots.push((column, row)) }
    }
  }

  dots
}

test "the dotted line runs from A through each letter to the @, with colors or without" {
  medium = each(Medium.paint, :ink)
  var first = App(31), third = at_pass(31, 3), fifth = at_pass(31, 5)
  expect dots_on(Cells(play(edit first, guess_and_look, medium: medium))).is_empty()

  a_to_c: List<(Int, Int)> = [(24, 7), (23, 8), (23, 9), (22, 10), (23, 12)]
  expect dots_on(Cells(play(edit third, guess_and_look, medium: medium))) == a_to_c

  // The last leg passes under the +.
  c_to_d: List<(Int, Int)> = [(25, 6), (26, 6), (27, 6)]
  south_west: List<(Int, Int)> = [
    (27, 7),
    (26, 7),
    (25, 8),
    (24, 8),
    (23, 9),
    (22, 10),
    (21, 10),
    (19, 11),
    (18, 12),
    (17, 12),
    (16, 13),
    (15, 14),
    (14, 14),
    (13, 15),
    (12, 15),
  ]
  expect Set.of(dots_on(Cells(play(edit fifth, guess_and_look, medium: medium))))
    == Set.of(a_to_c + c_to_d + south_west)
}

test "before a guess, the route ends at the pass that she has left" {
  var app = at_pass(31, 4)
  screen = play(edit app, "\t")
  expect letters_on(screen) == ["A", "B", "C"] and place_of(screen, "C") == places[2]
  expect dots_on(Cells(screen)) == [(24, 7), (23, 8), (23, 9), (22, 10), (23, 12)]
}

fn middle_of(cell: (Int, Int)) -> Point { vec2(F64(cell.0), F64(cell.1)) }

// Whether a straight line between the middles of two cells touches a third.
fn is_on_leg(cell: (Int, Int), from: (Int, Int), to: (Int, Int)) -> Bool {
  List
    .filled_by(1_001, step => middle_of(from).mix(middle_of(to), F64(step) / 1_000.0))
    .any(point => (point - middle_of(cell)).max_abs_component() <= 0.55)
}

// In a line drawing, only the arms have no style.
fn Cell.is_arm(self) -> Bool { @style == Style {} and @char != ' ' }

test "dots join her real passes in order, and give way only to the arms and to text" (seed: Int) {
  set_time_limit(120s)
  var rng = hiker.dice(seed)
  (medium, layer) = (Medium.all[rng.below(Medium.all.size)], Layer.all[rng.below(Layer.all.size)])
  maps = Maps(edit rng, medium, layer)
  legs = List.filled_by(max(maps.stops.size - 1, 0), day => (maps.stops[day], maps.stops[day + 1]))
  var covered = List<(Int, Int)>()
  for row, line in maps.open.rows {
    for column, cell in line {
      is_arm = maps.inked.rows[row][column].is_arm()
      if cell.char == '•' {
        expect not is_arm and legs.any(((from, to)) => is_on_leg((column, row), from, to))
      } else {
        expect cell == maps.bare.rows[row][column] or cell.is_letter()
      }

      if cell.char == '•' or is_arm or cell.is_text() { covered.push((column, row)) }
    }
  }

  // No row or column of a leg is left out.
  for (from, to) in legs {
    on_leg = covered.filter(cell => is_on_leg(cell, from, to))
    for column in min(from.0, to.0)..=max(from.0, to.0) {
      expect on_leg.any(cell => cell.0 == column)
    }

    for row in min(from.1, to.1)..=max(from.1, to.1) { expect on_leg.any(cell => cell.1 == row) }
  }
}

test "with seven arms, the route leaves the arms, the labels and the papers whole" {
  (size, rows) = each(((80, 24), 21), ((80, 40), 21), ((120, 24), 22))
  medium = each(Medium.paint, :ink)
  var app = at_pass(31, 5)
  for peak in 0..peak_count {
    hiker.face(edit app, 50 * peak)
    hiker.press(edit app, "{peak + 1}")
  }

  screen = play(edit app, guess_and_look, size, medium)
  expect letters_on(screen) == ["A", "B", "C", "D"] and walked_on(screen) == "20.6 km"
  expect not screen.text().contains("…") and screen.text().count("? was ") == 7
  for peak in app.trek.range().peaks { expect screen.text().contains(peak.title()) }

  // The map begins on the same row as the legend.
  cells = Cells(screen)
  top = cells.writing().find_where(line => line.contains("Peaks")) else panic("there's no legend")
  (bare, inked) = (drawn_map(app.trek, rows, false, medium), drawn_map(app.trek, rows, false, :ink))
  for row, line in bare.rows {
    for column, cell in line {
      shown = cells.rows[top + row][column]
      if cell.is_text() { expect shown == cell }
      if inked.rows[row][column].is_arm() { expect shown == cell or shown.is_letter() }
    }
  }

  expect dots_on(cells).size >= 8
}

test "on a narrow screen, the distance doesn't crowd out a verdict" {
  var app = at_pass(6, 2)
  for peak in 0..peak_count { hiker.press(edit app, "d{peak + 1}") }
  hiker.press(edit app, guess_and_look)
  for columns in 72..=80 {
    screen = play(edit app, "", (columns, 24)).text()
    expect screen.count("? was ") == 7 and not screen.contains("…")
  }
}

test "a screen with little or no room for the route doesn't crash" {
  var app = at_pass(6, 5)
  hiker.press(edit app, guess_and_look)
  for columns in [0, 1, 2, 5, 30] {
    for rows in 0..6 {
      expect play(edit app, "", (columns, rows)).columns == columns
    }
  }
}

// Each place where all of this text begins, in a peak's lettering.
fn Cells.places_of(self, text: Str) -> List<(Int, Int)> {
  chars = text.char_list()
  var found = List<(Int, Int)>()
  for row, line in @rows {
    for column in 0..=line.size - chars.size {
      if line[column].char != chars[0] { continue }

      word = line[column..column + chars.size]
      if word.map(cell => cell.char) == chars and word.all(cell => cell.is_lettering()) {
        found.push((column, row))
      }
    }
  }

  found
}

test "the + hides no number at the start, and the + and each ▲ stay where they are" {
  (seed, typed, top, rows) =
    each((2, "", 14, 9), (20, "", 14, 9), (26, "", 14, 9), (66, "", 14, 9), (98, "\t", 1, 21))
  var app = App(seed)
  screen = play(edit app, typed, medium: each(Medium.paint, :ink))
  cells = Cells(screen)
  expect screen.text().contains("▲+") and cells.rows[top + rows / 2][rows - 1].char == '+'
  for id, peak in app.trek.range().peaks {
    (column, row) = place_on_map(peak.spot, rows)
    expect cells.rows[top + row][column].char == '▲' and cells.places_of("{id + 1}").size == 1
  }
}

test "a number goes back when the + has gone" {
  var app = App(98)
  expect not play(edit app, "\t").text().contains("▲2")

  moved = play(edit app, "dddd")
  expect moved.text().contains("▲2") and Cells(moved).places_of("2").size == 1
}

test "the @ hides no part of a name" {
  var app = App(50)
  screen = play(edit app, guess_and_look)
  [(column, row)] = Cells(screen).places_of("▲2") else panic("peak 2 isn't on the map")
  expect place_of(screen, "@") == (column + 2, row + 1)
  expect Cells(screen).places_of("Zirn") == [(column - 1, row + 2)]
}

// The square of the distance between two cells, which are twice as tall as they're wide.
fn separation(a: (Int, Int), b: (Int, Int)) -> Int { (a.0 - b.0).pow(2) + 4 * (a.1 - b.1).pow(2) }

// A number or a name is whole. It's at home unless a mark is on that, and then it's in the nearest
// place that has no other text in it or beside it.
fn Cells.check_lettering(self, text: Str, home: (Int, Int), marks: [(Int, Int)]) {
  [place] = @places_of(text) else panic("{text} can't be read")
  if not marks.any(((column, row)) => row == home.1 and home.0 <= column < home.0 + text.size) {
    expect place == home
    return
  }

  var others = copy self
  for column in place.0..place.0 + text.size { others.rows[place.1][column].style = Style {} }
  for row, line in others.rows {
    for column in 0..=line.size - text.size {
      if separation((column, row), home) > separation(place, home) { continue }

      is_free =
        List.filled_by(text.size, at => column + at).all(at => not others.has_text_by(at, row))
      if (column, row) == place { expect is_free }
      if separation((column, row), home) < separation(place, home) { expect not is_free }
    }
  }
}

// Somewhere on or about a peak's lettering, on a map of this many rows. Like any guess or pass,
// it's a whole number of 100 m steps from the map's corner.
fn spot_by(peak: Spot, rows: Size, edit rng: Rng) -> Spot {
  Spot {
    east: (peak.east + 100 * (rng.between(-200, 300) / rows)).clamp(0, 20_000),
    north: (peak.north + 100 * (rng.between(-400, 200) / rows)).clamp(0, 20_000),
  }
}

test "wherever the + and the @ are, every number and name can be read, as near home as it can be" (
  seed: Int,
) {
  set_time_limit(120s)
  var rng = random.new(seed), notebook = Notebook()
  range = mountains.invent(edit rng)
  for peak in 0..rng.between(0, peak_count) {
    notebook.record(Sighting { peak, reading: rng.below(angle.full_circle) })
  }

  for round in 0..40 {
    // Most small maps have nine rows, and the open ones 21 or more.
    rows = if round % 2 == 0 { 9 } else { rng.between(9, 32) }
    near = range.peaks[rng.below(peak_count)].spot
    marker = spot_by(near, rows, edit rng)
    truth = spot_by(if rng.chance(0.6) { near } else { range.peaks[0].spot }, rows, edit rng)
    var frame = Frame.new((2 * rows, rows))
    draw_working_map(edit frame, range, notebook, marker, [], truth, :ink, :in_front)

    (map, plus, at) = (Cells(frame), place_on_map(marker, rows), place_on_map(truth, rows))
    expect map.rows[at.1][at.0].char == '@' and (plus == at or map.rows[plus.1][plus.0].char == '+')
    for id, peak in range.peaks {
      (column, row) = place_on_map(peak.spot, rows)
      expect map.rows[row][column].char == '▲' or [plus, at].has((column, row))
      map.check_lettering("{id + 1}", (column + 1, row), [plus, at])
      if rows >= 15 {
        name = if rows >= 28 { peak.title() } else { peak.name }
        map.check_lettering(name, (column + 1 - (name.size + 1) / 2, row + 1), [plus, at])
      }
    }

    arm_numbers = badges.texts(frame, theme.guess_color)
    for sighting in notebook.sightings { expect arm_numbers.has("{sighting.peak + 1}") }
  }
}
