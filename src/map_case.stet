// The part of the screen that shows the map and the papers beside it.
import extra/term_ui as ui
import extra/tui { Frame, Style }
import ./angle { degree }
import ./app { App }
import ./blocks { Layer, Medium }
import ./chart
import ./debrief
import ./labels { Area }
import ./map_text { MapText }
import ./mountains { Mountains }
import ./notebook { Gap, Notebook }
import ./palette
import ./peaks { peak_count }
import ./picture { Picture }
import ./sight
import ./summits
import ./terrain { Spot }
import ./theme
import ./trek { Trek }

// The columns that the two papers need, with their gaps, one above the other or side by side.
const stacked_width = 38
const abreast_width = 60

// Each paper has a heading and a row for each peak, and there's a gap between them.
const stacked_height = 2 * (peak_count + 1) + 1

// The most rows, up to `wanted`, that the map can have and still leave room for the papers.
pub fn rows_that_fit(columns: Size, wanted: Size) -> Int {
  stacked = min(wanted, (columns - stacked_width) / 2)
  if stacked >= stacked_height { stacked } else { min(wanted, (columns - abreast_width) / 2) }
}

// A square map is twice as many columns wide as it's rows high.
pub fn show(app: App, rows: Size, medium: Medium) {
  is_open = app.focus is :map
  ui.row(height: :fixed(rows), gap: 2, () => {
    ui.canvas(
      width: :fixed(2 * rows),
      (edit frame) => draw_map(edit frame, app.trek, is_open, medium, app.layer()),
    )
    if rows >= stacked_height {
      ui.column(gap: 1, () => {
        papers(app)

        // From 80 by 24 up there's always room for this and its gap. Below that, the papers come
        // first.
        if is_open and rows >= stacked_height + 2 { distance_walked(app.trek) }
      })
    } else {
      papers(app)
    }
  })
}

pub fn distance_walked(trek: Trek) {
  ui.label("Walked {(chart.route_length(trek.known_passes()) / 1_000.0).to_fixed(1)} km")
}

// Only the open map has room for her route.
fn draw_map(edit frame: Frame, trek: Trek, is_open: Bool, medium: Medium, layer: Layer) {
  passes: [Spot] = if is_open { trek.known_passes() } else { [] }
  truth: Spot? = if trek.has_guessed { trek.scene.spot } else { none }
  draw_working_map(
    edit frame,
    trek.range(),
    trek.notebook,
    trek.guess,
    passes,
    truth,
    medium,
    layer,
  )
}

fn draw_working_map(
  edit frame: Frame,
  range: Mountains,
  notebook: Notebook,
  marker: Spot,
  passes: [Spot],
  truth: Spot?,
  medium: Medium,
  layer: Layer,
) {
  var picture = Picture(frame.columns, frame.rows, palette.skyless)
  match medium {
    :paint | :paint_256 => chart.paint(edit picture, range.ground)
    :ink => chart.stipple(edit frame, range.ground)
  }

  arms = notebook.arms(range.peaks, marker)
  for arm in arms { chart.draw_ray(edit picture, marker, arm, theme.guess_color) }

  blocks.draw(edit frame, picture, medium, layer)
  chart.draw_route(edit frame, picture, passes, medium)

  (guessed, real) = (theme.badge(theme.guess_color), theme.badge(theme.truth_color))
  text = MapText {
    summits: chart.summit_marks(frame, range.peaks),
    marker: chart.mark_at(frame, marker, theme.guess_symbol, guessed),
    truth: truth.map(spot => chart.mark_at(frame, spot, theme.truth_symbol, real)),
    peak_lettering: chart.peak_lettering(frame, range.peaks),
    arm_numbers: List.filled_by(arms.size, arm => {
      chart.ray_label(frame, marker, arms[arm], "{notebook.sightings[arm].peak + 1}", guessed)
    }),
    pass_letters: chart.pass_labels(frame, passes.filter(pass => truth != pass), real),
  }

  labels.draw(edit frame, text.arranged(Area { columns: frame.columns, top: 0, rows: frame.rows }))
}

// Before a guess, the map can't depend on where she is, where she looks or where north is. The
// open map does show the passes that she has left.
pub fn map_keeps_the_secret(
  here: Trek,
  there: Trek,
  blank: Frame,
  is_open: Bool,
  medium: Medium,
  layer: Layer,
) -> ProofOnly<Bool> {
  require not here.has_guessed and not there.has_guessed
  require here.guess == there.guess and here.notebook == there.notebook
  require not is_open or here.known_passes() == there.known_passes()
  proved require identical(here.range(), there.range())

  claim result

  var ours = copy blank, theirs = copy blank
  draw_map(edit ours, here, is_open, medium, layer)
  draw_map(edit theirs, there, is_open, medium, layer)
  proof_only(identical(ours, theirs))
}

fn papers(app: App) {
  legend(app)
  if app.trek.has_guessed { verdicts(app.trek) } else { angle_table(app.trek) }
}

// The map is too coarse to judge lines of sight by, so while it's open, the legend says which peaks
// would be hidden from the marker.
fn legend(app: App) {
  range = app.trek.range()
  ui.column(() => {
    ui.label("Peaks", style: theme.heading)
    for id, peak in range.peaks {
      entry = "{id + 1} {peak.shape.icon} {peak.title().pad_end(12)}"
      if app.focus is :map and sight.is_hidden(range.ground, app.trek.guess, peak) {
        ui.label("{entry} hidden from {theme.guess_symbol}", style: theme.muted)
      } else {
        ui.label("{entry} {peak.height} m")
      }
    }
  })
}

fn angle_table(trek: Trek) {
  gaps = trek.notebook.gaps(trek.range().peaks, trek.guess)
  ui.column(width: :fill, () => {
    ui.label("Angle    seen  from {theme.guess_symbol}     off", style: theme.heading)
    for gap in gaps { angle_row(gap) }
    if gaps.size < 3 {
      ui.text(
        "Aim at a summit, and press the number of the peak you take it for. Name three.",
        style: theme.muted,
      )
    }
  })
}

// An angle is shown as fitting if it's this close, which is about what one fine step can change it.
const good_fit = 2 * degree

fn angle_row(gap: Gap) {
  figures =
    [gap.measured, gap.mapped, gap.misfit()].map(amount => angle.in_degrees(amount).pad_start(8))
  style = if gap.misfit().abs() <= good_fit { theme.good } else { Style {} }
  ui.label("{gap.from + 1} → {gap.to + 1}{figures.join("")}", style: style)
}

fn verdicts(trek: Trek) {
  range = trek.range()
  in_sight = summits.in_sight_from(range, trek.scene.spot)
  ui.column(width: :fill, () => {
    ui.label(
      "You were at {theme.truth_symbol}, and guessed {theme.guess_symbol}",
      style: theme.heading,
    )
    for sighting in trek.notebook.sightings {
      named = "{sighting.peak + 1}?"
      aim = trek.bearing_of(sighting.reading)
      tops = summits.tops_at(range, trek.scene.spot, aim)
      match debrief.verdict(in_sight, tops, sighting.peak, aim) {
        :right(off) => ui.label("{named} was right, {angle.in_degrees(off)} off", style: theme.good)
        :mistaken(peak) =>
          ui.label("{named} was {peak + 1} {range.peaks[peak].title()}", style: theme.bad)
        :unmapped => ui.label("{named} was no mapped summit", style: theme.bad)
      }
    }
  })
}
