// Lays out the screen.
import extra/term_ui as ui
import ./app { App }
import ./debrief
import ./keys
import ./lookout
import ./map_case
import ./picture { Medium }
import ./theme
import ./trek { Trek }

// This runs again after every key or timer, so it changes the state only inside a handler.
pub fn show(edit app: App, medium: Medium) {
  ui.label(headline(app.trek), style: theme.heading)
  ui.with_size((columns, rows) => panes(app, columns, rows, medium))
  ui.label(keys.hints(app.focus, app.trek.has_guessed), style: theme.muted)
  keys.handle(edit app)
}

fn headline(trek: Trek) -> Text {
  miss = trek.miss() else return "Lost Above the Clouds"
  "{miss.with_commas()} m off: {debrief.points(miss).with_noun("point", "points")}"
}

const min_map_rows = 9
const min_lookout_rows = 6

fn panes(app: App, columns: Size, rows: Size, medium: Medium) {
  wanted = if app.focus is :map { rows } else { rows * 2 / 5 }
  map_rows = max(min(wanted, (columns - map_case.papers_width) / 2), min_map_rows)
  if app.focus is :skyline or rows - map_rows >= min_lookout_rows {
    ui.canvas((edit frame) => lookout.draw(edit frame, app.trek, medium))
  }

  map_case.show(app, map_rows, medium)
}
