// This reads places off the drawn map, as a player would, and looks for them in the view.
import random
import ./badges
import ./cells { Cells }
import ./gaze { Lens }
import ./hiker { at_pass, play }
import ./lookout
import ./survey { Mark }
import ./terrain { Point, Terrain }

// A map this large has a row and two columns for every 100 m, so places can be read off exactly.
fn large_map(trek: Trek) -> Text {
  var frame = Frame.new((402, 201))
  draw_map(edit frame, trek, :ink)
  frame.text()
}

fn read_spot(map: [Str], symbol: Str) -> Spot {
  row = map.find_where(line => line.contains(symbol)) else panic("{symbol} isn't on the map")
  column = map[row].cut_text(symbol).0.char_count()
  Spot { east: column / 2 * 100, north: 20_000 - row * 100 }
}

// The marker goes in a corner, where it covers nothing.
fn after_a_guess(take trek: Trek) -> Trek {
  trek.move_guess(-10_000, -10_000)
  trek.mark_guess()
  trek
}

// At 8×, this has 16 pixels to a degree, and the crosshair is at pixel 60.
fn drawn_view(trek: Trek) -> Frame {
  var frame = Frame.new((60, 16))
  lookout.draw(edit frame, App { trek, mist: 0 }, :ink)
  frame
}

// Aims the binoculars at 8×, `aside` eighths of a degree from a bearing, and returns the column of
// pixels that the bearing is then in.
fn aim(edit trek: Trek, bearing: angle.Bearing, slope: Int, aside: Int) -> Int {
  trek.zoom(3)
  trek.pan(angle.offset(trek.gaze.heading, bearing) * 8 / degree + aside)
  trek.tilt((slope - trek.gaze.tilt) * 8 / 17_456)
  60 + (angle.offset(trek.gaze.heading, bearing) * 16 + degree / 2).floor_div(degree)
}

// The part of a peak that shows highest on this bearing.
fn crest_on(ground: Terrain, from: Spot, bearing: angle.Bearing, summit: Point) -> Mark {
  survey.uncovered(ground, from, bearing).last_where(mark => (mark.point - summit).length() < 750.0)
    else panic("the peak isn't on this bearing")
}

test "a peak's summit and name are drawn in the view where the drawn map puts them" (seed: Int) {
  set_time_limit(120s)
  var rng = random.stream(seed, 9)
  lost = hiker.at_any_pass(seed, edit rng)
  found = after_a_guess(lost)
  ground = lost.range().ground
  map = large_map(found)
  pass = read_spot(map.lines(), "@")

  var seen = 0
  for id, peak in lost.range().peaks {
    summit = read_spot(map.lines(), "▲{id + 1}").point()
    expect ground.height_at(summit) == F64(peak.height)
    if not sight.is_clear(ground, pass, peak) { continue }

    way = summit - pass.point()
    bearing = angle.turn(0, angle.from_radians(way.x.atan2(way.y)))
    aside = rng.between(3, 20) * if rng.chance(0.5) { 1 } else { -1 }

    // The outline crosses that bearing at the peak's own top, which for a table is its near rim.
    var looking = copy lost
    x = aim(edit looking, bearing, crest_on(ground, pass, bearing, summit).slope, aside)
    crest = crest_on(ground, pass, angle.turn(looking.gaze.heading, (x - 60) * degree / 16), summit)
    y = Lens(looking.gaze, 120, 30).y_of(crest.slope)
    expect Cells(drawn_view(looking)).is_inked(x, y) == true

    looking = copy found
    rise = F64(peak.height) - survey.eye_level(ground, pass)
    column = aim(edit looking, bearing, survey.slope(rise, way.length()), aside) / 2
    name = "{id + 1} {peak.name}"
    label = badges.find(drawn_view(looking), name, theme.truth_color)
    expect label?.column == column - (name.size - 1) / 2
    seen += 1
  }

  expect seen >= 3
}

test "however close the arms are, each has its number, and no peak's lettering is covered" (
  seed: Int,
) {
  set_time_limit(120s)
  var rng = random.stream(seed, 9), trek = Trek(seed)
  for peak in 0..peak_count {
    trek.pan(if rng.chance(0.5) { rng.between(1, 5) } else { rng.below(360) })
    trek.name_summit(peak)
  }

  for rows in 9..32 {
    hiker.move_marker_near(edit trek, terrain.center, 100, edit rng)
    var frame = Frame.new((2 * rows, rows)), bare = Frame.new((2 * rows, rows))
    draw_map(edit frame, trek, :ink)
    for sighting in trek.notebook.sightings {
      expect badges.find(frame, "{sighting.peak + 1}", theme.guess_color) is not none
    }

    labels.draw(edit bare, chart.peak_labels(bare, trek.range().peaks))
    map = Cells(frame)
    for row, line in Cells(bare).rows {
      for column, cell in line {
        shown = map.rows[row][column]
        expect cell.style == Style {} or shown == cell or shown.char == '+'
      }
    }
  }
}

// These keys guess the center, and open the map again.
const guess_and_look = "\t\r\t"

// What the screen says after "Walked", if it says that once.
fn walked_on(screen: Frame) -> Text? {
  text = screen.text()
  if text.count("Walked ") != 1 { return none }
  after = try text.cut_text("Walked ").1
  "{after.cut_text(" km").0} km"
}

test "the open map says how far she has walked, and rounds only the total" {
  (seed, pass, distance) = each(
    (31, 1, "0.0 km"),
    (31, 2, "1.5 km"),
    (31, 3, "6.0 km"),
    (31, 5, "20.6 km"),
    (20, 2, "7.2 km"),
    (20, 5, "27.7 km"),
  )
  var app = at_pass(seed, pass)
  expect walked_on(play(edit app, guess_and_look)) == distance
  expect walked_on(play(edit app, "\t", each((80, 24), (120, 60)))) is none
}

test "the distance leaves out the last leg until she has guessed" {
  var app = App(31)
  for distance in ["0.0 km", "0.0 km", "1.5 km", "6.0 km", "8.0 km"] {
    expect walked_on(play(edit app, "\t")) == distance
    hiker.press(edit app, "\rn")
  }
}

test "the summary gives the same distance, and new mountains start again from none" {
  var app = at_pass(31, 5)
  summary = play(edit app, "\t\rn")
  expect walked_on(summary) == "20.6 km" and summary.text().contains("1077 out of 5000")
  expect walked_on(play(edit app, "\r{guess_and_look}")) == "0.0 km"
}
