// The boxes of text that are shown over the game.
import extra/term_ui as ui
import ./app { App }
import ./debrief
import ./route { pass_count }
import ./theme

pub fn show(edit app: App) {
  if app.card is some(:summary) { summary(edit app) }
}

fn summary(edit app: App) {
  ui.dialog("summary", "Down from the mountains", gap: 1, () => {
    ui.column(
      () => for day, miss in app.trek.misses() {
        points = debrief.points(miss)
        figures = "{miss.with_commas().pad_start(8)} m off{points.text().pad_start(6)}"
        ui.label("Pass {day + 1}{figures}  {debrief.remark(points)}")
      }
    )

    ui.label("{app.trek.score()} out of {pass_count * debrief.max_points}", style: theme.heading)
    ui.text("To walk this trek again, use --seed {app.trek.seed}")
    if ui.is_pressed(:enter, help: "new mountains") { app.start_another_trek() }
    if ui.is_pressed(:escape, help: "look back") { app.card = none }
    if ui.is_pressed(:char('q'), help: "quit") { ui.quit() }
    ui.key_help()
  })
}
