// The part of the screen that shows the view from the pass, with the player's instruments over it.
import shading { Rgb }
import extra/tui { Frame, Style }
import ./angle { Bearing, degree }
import ./app { App, full_mist }
import ./debrief { Landmark }
import ./gaze { Lens }
import ./labels { Area, Label }
import ./panorama
import ./peaks { peak_count }
import ./picture { Medium, Picture }
import ./sight
import ./theme
import ./trek { Trek }

// The last row is the dial, and the picture has the rest.
pub fn draw(edit frame: Frame, app: App, medium: Medium) {
  if frame.rows == 0 { return }

  trek = app.trek
  var picture = Picture(frame.columns, frame.rows - 1)
  lens = Lens(trek.gaze, picture.width, picture.height)
  panorama.paint(edit picture, trek.range().ground, trek.scene, lens)
  if app.mist > 0 { panorama.veil(edit picture, F64(app.mist) / F64(full_mist)) }

  pointers = pointers_of(trek)
  for pointer in pointers { draw_hairline(edit picture, trek, lens, pointer) }
  if trek.has_guessed { trace_guessed_skyline(edit picture, trek, lens, medium) }
  picture.draw(edit frame, medium)

  var written = captions(trek, frame.rows - 2)
  label_pointers(edit written, pointers, lens)
  if trek.has_guessed { label_summits(edit written, trek, lens) }
  labels.draw(edit frame, written)
  draw_dial(edit frame, trek, lens)
}

// After a guess, these are the key to her line, and any finding in the row above it.
fn captions(trek: Trek, last_row: Int) -> List<Label> {
  var written = List<Label>()
  if trek.has_guessed {
    (text, style) = (" line: skyline from your guess ", theme.badge(theme.guess_color))
    written.push(Label { text, style, column: 0, row: last_row })
  }

  if trek.finding is some(finding) {
    (text, style) = (" {finding.sentence(trek.range().peaks)} ", theme.badge(theme.finding_color))
    written.push(Label { text, style, column: 0, row: last_row - 1 })
  }

  written
}

// A label in the sky, with a line down toward the skyline.
data Pointer { bearing: Bearing, color: Rgb, label: Text, row: Int }

fn pointers_of(trek: Trek) -> List<Pointer> {
  var pointers = trek.notebook.sightings.map(sighting => Pointer {
    bearing: trek.bearing_of(sighting.reading),
    color: theme.sighting_color,
    label: "{sighting.peak + 1}?",
    row: 0,
  })

  var crosshair = Pointer {
    bearing: trek.gaze.heading,
    color: theme.crosshair_color,
    label: "",
    row: 1,
  }

  if trek.pin is some(pin) {
    pointers.push(Pointer { bearing: pin, color: theme.pin_color, label: "pin", row: 1 })
    crosshair.label = " {angle.in_degrees(angle.offset(pin, trek.gaze.heading).abs())} from pin "
  }

  pointers + [crosshair]
}

// The crosshair's label is placed first, so that it stays put while the others slide past.
fn label_pointers(edit written: List<Label>, pointers: [Pointer], lens: Lens) {
  area = Area { columns: lens.width / 2, top: 0, rows: lens.height / 2 }
  for pointer in pointers.reversed().filter(pointer => not pointer.label.is_empty()) {
    label = label_at(lens, pointer.bearing, pointer.row, pointer.label, pointer.color)
    labels.fit_in(edit written, label, area)
  }
}

// It stops short of the skyline, so as not to cover the summit that it points at.
fn draw_hairline(edit picture: Picture, trek: Trek, lens: Lens, pointer: Pointer) {
  skyline = lens.y_of(sight.skyline(trek.range().ground, trek.scene.spot, pointer.bearing))
  for y in 0..picture.height {
    if y < skyline - 2 or y > max(skyline + 2, picture.height - 3) {
      picture.ink(lens.x_of(pointer.bearing), y, pointer.color)
    }
  }
}

// Both skylines have north in the same place, so they part wherever the guess misleads. Without
// colors the line is dashed, and so it is along the picture's edge where it's too high or low to
// fit.
fn trace_guessed_skyline(edit picture: Picture, trek: Trek, lens: Lens, medium: Medium) {
  var previous: Int? = none
  for x in 0..picture.width {
    exact = lens.y_of(sight.skyline(trek.range().ground, trek.guess, lens.bearing_at(x)))
    y = max(min(exact, picture.height - 1), 0)
    is_solid = medium is not :ink and y == exact
    if is_solid or x % 4 < 2 {
      // Cliffs are joined up, so that the line has no gaps.
      from = if previous is some(last) { last + (y - last).sign() } else { y }
      for row in min(from, y)..=max(from, y) { picture.ink(x, row, theme.guess_color) }
    }

    previous = y
  }
}

// Names the real summits, and numbers them again where they'd have stood from the guess.
fn label_summits(edit written: List<Label>, trek: Trek, lens: Lens) {
  range = trek.range()
  real = debrief.landmarks(range, trek.scene.spot)
  var wanted = real.map(summit => {
    name = "{summit.peak + 1} {range.peaks[summit.peak].name}"
    (summit, label_at(lens, summit.bearing, name_row(lens, summit), name, theme.truth_color))
  })

  for summit in debrief.landmarks(range, trek.guess) {
    (number, row) = ("{summit.peak + 1}", number_row(lens, summit, real))
    wanted.push((summit, label_at(lens, summit.bearing, row, number, theme.guess_color)))
  }

  // Of a peak's two labels, the higher summit's is placed first, or the real one on a tie, and the
  // other may not go above it. Row 0 is kept for sightings.
  wanted.sort_by(((summit, _)) => -summit.slope)
  var top_rows = [1; peak_count]
  for (summit, label) in wanted {
    area = Area { columns: lens.width / 2, top: top_rows[summit.peak], rows: lens.height / 2 }
    placed = label.placed(area, written) else continue
    top_rows[summit.peak] = placed.row
    written.push(placed)
  }
}

fn name_row(lens: Lens, summit: Landmark) -> Int {
  max(lens.y_of(summit.slope).floor_div(2) - 2, 1)
}

// A guess's number sits a row lower than a name would, but clears the real name if its summit is
// the higher.
fn number_row(lens: Lens, summit: Landmark, real: [Landmark]) -> Int {
  row = name_row(lens, summit) + 1
  twin = real.first_where(other => other.peak == summit.peak) else return row
  if summit.slope > twin.slope { min(row, name_row(lens, twin) - 1) } else { row }
}

fn draw_dial(edit frame: Frame, trek: Trek, lens: Lens) {
  row = frame.rows - 1
  step =
    [1, 2, 5, 10, 20, 30].first_where(degrees => lens.pixels_in(degrees * degree) >= 16) else 90
  for degrees in 0..360 by step {
    bearing = trek.bearing_of(degrees * degree)

    // A number that's cut short by the readout or the edge would read as another.
    from_middle = lens.pixels_in(angle.offset(trek.gaze.heading, bearing).abs())
    if 13 <= from_middle < frame.columns - 2 {
      put_at(edit frame, lens, bearing, row, "{degrees}", theme.muted)
    }
  }

  put_at(
    edit frame,
    lens,
    trek.gaze.heading,
    row,
    readout(trek),
    theme.badge(theme.crosshair_color),
  )
}

// The dial has no 360.
fn readout(trek: Trek) -> Text {
  is_nearly_round = angle.rounds_to_zero(angle.full_circle - trek.reading())
  " {angle.in_degrees(if is_nearly_round { 0 } else { trek.reading() })} "
}

fn label_at(lens: Lens, bearing: Bearing, row: Int, text: Str, color: Rgb) -> Label {
  Label { text, style: theme.badge(color), column: centered(lens, bearing, text), row }
}

fn put_at(edit frame: Frame, lens: Lens, bearing: Bearing, row: Int, text: Str, style: Style) {
  frame.put(centered(lens, bearing, text), row, text, style)
}

// The column where text begins if it's centered on a bearing.
fn centered(lens: Lens, bearing: Bearing, text: Str) -> Int {
  lens.x_of(bearing).floor_div(2) - (text.char_count() - 1) / 2
}
