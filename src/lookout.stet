// The part of the screen that shows the view from the pass, with the player's instruments over it.
import shading { Rgb }
import extra/tui { Frame, Style }
import ./angle { Bearing, degree }
import ./app { App, full_mist }
import ./debrief
import ./gaze { Lens }
import ./panorama
import ./picture { Medium, Picture }
import ./sight
import ./theme
import ./trek { Trek }

// The last row is the dial, and the picture has the rest.
pub fn draw(edit frame: Frame, app: App, medium: Medium) {
  if frame.rows == 0 { return }

  trek = app.trek
  var picture = Picture(frame.columns, frame.rows - 1)
  lens = Lens(trek.gaze, picture.width, picture.height)
  panorama.paint(edit picture, trek.range().ground, trek.scene, lens)
  if app.mist > 0 { panorama.veil(edit picture, F64(app.mist) / F64(full_mist)) }

  pointers = pointers_of(trek)
  for pointer in pointers { draw_hairline(edit picture, trek, lens, pointer) }
  if trek.has_guessed { trace_guessed_skyline(edit picture, trek, lens, medium) }
  picture.draw(edit frame, medium)

  if trek.has_guessed { label_summits(edit frame, trek, lens) }
  for pointer in pointers {
    put_at(
      edit frame,
      lens,
      pointer.bearing,
      pointer.row,
      pointer.label,
      theme.badge(pointer.color),
    )
  }

  draw_dial(edit frame, trek, lens)
}

// A label in the sky, with a line down toward the skyline.
data Pointer { bearing: Bearing, color: Rgb, label: Text, row: Int }

fn pointers_of(trek: Trek) -> List<Pointer> {
  var pointers = trek.notebook.sightings.map(sighting => Pointer {
    bearing: trek.bearing_of(sighting.reading),
    color: theme.sighting_color,
    label: "{sighting.peak + 1}?",
    row: 0,
  })

  var crosshair = Pointer {
    bearing: trek.gaze.heading,
    color: theme.crosshair_color,
    label: "",
    row: 1,
  }

  if trek.pin is some(pin) {
    pointers.push(Pointer { bearing: pin, color: theme.pin_color, label: "pin", row: 1 })
    crosshair.label = " {angle.in_degrees(angle.offset(pin, trek.gaze.heading).abs())} from pin "
  }

  pointers + [crosshair]
}

// It stops short of the skyline, so as not to cover the summit that it points at.
fn draw_hairline(edit picture: Picture, trek: Trek, lens: Lens, pointer: Pointer) {
  skyline = lens.y_of(sight.skyline(trek.range().ground, trek.scene.spot, pointer.bearing))
  for y in 0..picture.height {
    if y < skyline - 2 or y > max(skyline + 2, picture.height - 3) {
      picture.ink(lens.x_of(pointer.bearing), y, pointer.color)
    }
  }
}

// Both skylines have north in the same place, so they part wherever the guess misleads. Without
// colors the line is dashed, and so it is along the picture's edge where it's too high or low to
// fit.
fn trace_guessed_skyline(edit picture: Picture, trek: Trek, lens: Lens, medium: Medium) {
  var previous: Int? = none
  for x in 0..picture.width {
    exact = lens.y_of(sight.skyline(trek.range().ground, trek.guess, lens.bearing_at(x)))
    y = max(min(exact, picture.height - 1), 0)
    is_solid = medium is not :ink and y == exact
    if is_solid or x % 4 < 2 {
      // Cliffs are joined up, so that the line has no gaps.
      from = if previous is some(last) { last + (y - last).sign() } else { y }
      for row in min(from, y)..=max(from, y) { picture.ink(x, row, theme.guess_color) }
    }

    previous = y
  }
}

// Names the real summits, and numbers them again where they'd have stood from the guess.
fn label_summits(edit frame: Frame, trek: Trek, lens: Lens) {
  range = trek.range()
  for landmark in debrief.landmarks(range, trek.guess) {
    row = max(lens.y_of(landmark.slope).floor_div(2) - 1, 2)
    label = "{landmark.peak + 1}"
    put_at(edit frame, lens, landmark.bearing, row, label, theme.badge(theme.guess_color))
  }

  for landmark in debrief.landmarks(range, trek.scene.spot) {
    row = max(lens.y_of(landmark.slope).floor_div(2) - 2, 1)
    label = "{landmark.peak + 1} {range.peaks[landmark.peak].name}"
    put_at(edit frame, lens, landmark.bearing, row, label, theme.badge(theme.truth_color))
  }

  frame.put(0, frame.rows - 2, " line: skyline from your guess ", theme.badge(theme.guess_color))
}

fn draw_dial(edit frame: Frame, trek: Trek, lens: Lens) {
  row = frame.rows - 1
  step =
    [1, 2, 5, 10, 20, 30].first_where(degrees => lens.pixels_in(degrees * degree) >= 16) else 90
  for degrees in 0..360 by step {
    bearing = trek.bearing_of(degrees * degree)

    // A number that's cut short by the readout or the edge would read as another.
    from_middle = lens.pixels_in(angle.offset(trek.gaze.heading, bearing).abs())
    if 13 <= from_middle < frame.columns - 2 {
      put_at(edit frame, lens, bearing, row, "{degrees}", theme.muted)
    }
  }

  readout = " {angle.in_degrees(trek.reading())} "
  put_at(edit frame, lens, trek.gaze.heading, row, readout, theme.badge(theme.crosshair_color))
}

// Centers text on a bearing.
fn put_at(edit frame: Frame, lens: Lens, bearing: Bearing, row: Int, text: Str, style: Style) {
  frame.put(lens.x_of(bearing).floor_div(2) - (text.char_count() - 1) / 2, row, text, style)
}
