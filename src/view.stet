// Lays out the screen.
import extra/term_ui as ui
import ./app { App }
import ./blocks { Medium }
import ./cards
import ./debrief
import ./itinerary { pass_count }
import ./keys
import ./lookout
import ./map_case
import ./sketch
import ./theme
import ./trek { Trek }

// This runs again after every key or timer, so it changes the state only inside a handler, apart
// from keeping the sketch's sheet.
pub fn show(edit app: App, medium: Medium) {
  title_bar(app.trek)
  if app.focus is :sketch(_) {
    ui.canvas((edit frame) => sketch.draw(edit frame, edit app, medium))
  } else {
    ui.with_size((columns, rows) => panes(app, columns, rows, medium))
  }

  ui.label("{keys.hints(app.trek.stage(), app.focus)}  ? help  q quit", style: theme.muted)
  cards.show(edit app)
  keys.handle(edit app)
  if app.mist > 0 and app.card is none and ui.every("mist", 50ms) { app.mist -= 1 }
}

fn title_bar(trek: Trek) {
  ui.row(gap: 2, () => {
    if trek.miss() is some(miss) {
      points = debrief.points(miss)
      outcome = "{miss.with_commas()} m off: {points.with_noun("point", "points")}"
      ui.label(" {debrief.remark(points)} {outcome} ", style: theme.badge(theme.truth_color))
    } else {
      ui.label("Lost Above the Clouds", style: theme.heading)
    }

    ui.spacer()
    ui.label("Pass {trek.pass_number()} of {pass_count}  Score {trek.score()}")
  })
}

const min_map_rows = 9
const min_lookout_rows = 6

fn panes(app: App, columns: Size, rows: Size, medium: Medium) {
  wanted = if app.focus is :map { rows } else { rows * 2 / 5 }
  map_rows = max(map_case.rows_that_fit(columns, wanted), min_map_rows)
  if app.focus is :skyline or rows - map_rows >= min_lookout_rows {
    ui.canvas((edit frame) => lookout.draw(edit frame, app, medium))
  }

  map_case.show(app, map_rows, medium)
}
