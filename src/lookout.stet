// The part of the screen that shows the view from the pass, with the player's instruments over it.
import shading { Rgb }
import extra/tui { Frame, Style }
import ./angle { Bearing, degree }
import ./app { App }
import ./blocks { Medium }
import ./dial
import ./gaze { Lens }
import ./labels { Area, Label }
import ./overlay { RealSummit }
import ./panorama
import ./peaks { peak_count }
import ./picture { Picture }
import ./sight
import ./summits { Summit }
import ./theme
import ./trek { Trek }

// The last row is the dial, and the picture has the rest.
pub fn draw(edit frame: Frame, app: App, medium: Medium) {
  if frame.rows == 0 { return }

  trek = app.trek
  lens = Lens(trek.gaze, 2 * frame.columns, 2 * (frame.rows - 1))
  var picture = panorama.paint(trek.range().ground, trek.scene, lens)
  panorama.veil(edit picture, app.mist_share())

  for hairline in overlay.hairlines(trek) {
    skyline = lens.y_of(sight.skyline(trek.range().ground, trek.scene.spot, hairline.bearing))
    overlay.draw_hairline(edit picture, lens.x_of(hairline.bearing), skyline, hairline.color)
  }

  if trek.has_guessed { trace_guessed_skyline(edit picture, trek, lens, medium) }
  blocks.draw(edit frame, picture, medium, app.layer())

  labels.draw(edit frame, lettering(trek, lens))
  draw_dial(edit frame, trek, lens)
}

// A finding takes a free row if there's one, so that no label moves as it comes and goes. Otherwise
// the labels make way for it.
fn lettering(trek: Trek, lens: Lens) -> List<Label> {
  area = area_of(lens)
  captions = overlay.captions(trek, area.rows - 1) else return labels_around([], trek, lens)
  written = labels_around([captions.key], trek, lens)
  finding = captions.finding else return written
  if finding.placed(area, written) is some(placed) { return written + [placed] }

  labels_around(captions.labels(), trek, lens)
}

fn area_of(lens: Lens) -> Area {
  Area { columns: lens.width / 2, top: 0, rows: lens.height / 2 }
}

// Her own labels make way for the captions, and the summits' labels for both.
fn labels_around(captions: [Label], trek: Trek, lens: Lens) -> List<Label> {
  written = captions + her_labels(trek, lens, captions)
  if trek.has_guessed { written + summit_labels(trek, lens, written) } else { written }
}

// The crosshair's label is placed first, so that it stays put while the others slide past. Then
// come the pin's, and her sightings' from the latest back.
fn her_labels(trek: Trek, lens: Lens, others: [Label]) -> List<Label> {
  var tags = overlay.noted_tags(trek).reversed()
  if overlay.crosshair_tag(trek) is some(crosshair) { tags.insert(0, crosshair) }

  wanted = tags.map(tag => label_at(lens, tag.bearing, tag.row, tag.text, tag.color))
  labels.placed_in_order(wanted, area_of(lens), others)
}

fn trace_guessed_skyline(edit picture: Picture, trek: Trek, lens: Lens, medium: Medium) {
  line = List.filled_by(picture.width, x => {
    slope = sight.skyline(trek.range().ground, trek.guess, lens.bearing_at(x))
    picture.level_of(lens.y_of(slope))
  })

  overlay.trace_line(edit picture, line, medium)
}

// Names the real summits, and numbers them again where they'd have stood from the guess.
fn summit_labels(trek: Trek, lens: Lens, others: [Label]) -> List<Label> {
  range = trek.range()
  real = overlay.real_summits(trek)
  var wanted = real.map(seen => {
    summit = seen.summit
    var name = "{summit.peak + 1} {range.peaks[summit.peak].name}"
    if seen.is_behind { name.add(" (behind)") }
    (summit, label_at(lens, summit.bearing, name_row(lens, summit), name, theme.truth_color))
  })

  for summit in summits.in_sight_from(range, trek.guess) {
    (number, row) = ("{summit.peak + 1}", number_row(lens, summit, real))
    wanted.push((summit, label_at(lens, summit.bearing, row, number, theme.guess_color)))
  }

  // Of a peak's two labels, the higher summit's is placed first, or the real one on a tie, and the
  // other may not go above it. Row 0 is kept for sightings.
  wanted.sort_by(((summit, _)) => -summit.slope)
  var shown = List<Label>(), taken = copy others, top_rows = [1; peak_count]
  for (summit, label) in wanted {
    area = Area { ..area_of(lens), top: top_rows[summit.peak] }
    placed = label.placed(area, taken) else continue
    top_rows[summit.peak] = placed.row
    shown.push(placed)
    taken.push(placed)
  }

  shown
}

fn name_row(lens: Lens, summit: Summit) -> Int { max(lens.y_of(summit.slope).floor_div(2) - 2, 1) }

// A guess's number sits a row lower than a name would, but clears the real name if its summit is
// the higher.
fn number_row(lens: Lens, summit: Summit, real: [RealSummit]) -> Int {
  row = name_row(lens, summit) + 1
  twin = real.first_where(seen => seen.summit.peak == summit.peak)?.summit else return row
  if summit.slope > twin.slope { min(row, name_row(lens, twin) - 1) } else { row }
}

fn draw_dial(edit frame: Frame, trek: Trek, lens: Lens) {
  row = frame.rows - 1
  step = dial.step(360, amount => lens.pixels_in(amount)) else 90
  for degrees in 0..360 by step {
    bearing = trek.bearing_of(degrees * degree)

    // A number that's cut short by the readout or the edge would read as another.
    from_middle = lens.pixels_in(angle.offset(trek.gaze.heading, bearing).abs())
    if dial.readout_clearance <= from_middle < frame.columns - 2 {
      put_at(edit frame, lens, bearing, row, "{degrees}", theme.muted)
    }
  }

  put_at(
    edit frame,
    lens,
    trek.gaze.heading,
    row,
    dial.readout(trek),
    theme.badge(theme.crosshair_color),
  )
}

fn label_at(lens: Lens, bearing: Bearing, row: Int, text: Str, color: Rgb) -> Label {
  Label { text, style: theme.badge(color), column: centered(lens, bearing, text), row }
}

fn put_at(edit frame: Frame, lens: Lens, bearing: Bearing, row: Int, text: Str, style: Style) {
  frame.put(centered(lens, bearing, text), row, text, style)
}

// The column where text begins if it's centered on a bearing.
fn centered(lens: Lens, bearing: Bearing, text: Str) -> Int {
  lens.x_of(bearing).floor_div(2) - (text.char_count() - 1) / 2
}
