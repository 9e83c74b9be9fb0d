// The boxes of text that are shown over the game.
import extra/term_ui as ui
import ./app { App }
import ./debrief
import ./itinerary { pass_count }
import ./map_case
import ./theme

pub fn show(edit app: App) {
  match app.card {
    some(:help) => help(edit app)
    some(:leaving) => leaving(edit app)
    some(:summary) => summary(edit app)
    none => {}
  }
}

// Nothing is saved, and q is next to two keys that pan and tilt, so it may have to ask first.
pub fn offer_to_quit(edit app: App) {
  if ui.is_pressed(:char('q'), help: "quit") {
    if app.trek.is_under_way() { app.card = :leaving } else { ui.quit() }
  }
}

const instructions: List<(Text, Text)> = [
  (
    "Look",
    "The arrows or WASD pan and tilt, and more finely with Shift. + and - work the binoculars. The dial's 0 isn't north.",
  ),
  ("Sketch", "c shows the whole circle at once. c or Esc goes back."),
  ("Measure", "Space drops a pin. Pan away to read the angle from it."),
  (
    "Name",
    "Only the great snowy peaks are mapped. Tell them by their shapes, and by their order round the horizon. Aim at one and press its number. x takes it back.",
  ),
  (
    "Locate",
    "Tab opens the map. Move the + until its arms meet the peaks you named and the angles agree. Three peaks fix a spot, and a fourth checks it. So do the peaks that are hidden.",
  ),
  ("Guess", "Enter marks the +, and draws its skyline over the real one."),
  (
    "Jump",
    "[ and ] turn to the next sighting or the pin, and after a guess to the next summit, to say what you misread. p then finds where the skylines differ most.",
  ),
  ("Route", "Dots on the open map join your real passes, once guessed."),
]

fn help(edit app: App) {
  ui.dialog("help", "Lost Above the Clouds", width: :fixed(76), gap: 1, () => {
    ui.text(
      "You've climbed all day in mist, and reached a pass. But which? You have a map and binoculars, and no compass."
    )
    ui.column(
      () => for (verb, advice) in instructions {
        ui.row(() => {
          ui.label(verb, style: theme.heading, width: :fixed(9))
          ui.text(advice, width: :fill)
        })
      }
    )

    if ui.is_pressed(:enter, help: "look around")
        or ui.is_pressed(:escape)
        or ui.is_pressed(:char('?')) {
      app.card = none
    }

    offer_to_quit(edit app)
    ui.key_help()
  })
}

fn leaving(edit app: App) {
  ui.dialog("leaving", "Give up this trek?", () => {
    if ui.is_pressed(:char('y'), help: "quit") { ui.quit() }
    if ui.is_pressed(:char('n'), help: "carry on") or ui.is_pressed(:escape) { app.card = none }
    ui.key_help()
  })
}

fn summary(edit app: App) {
  ui.dialog("summary", "Down from the mountains", gap: 1, () => {
    ui.column(
      () => for day, miss in app.trek.misses() {
        points = debrief.points(miss)
        figures = "{miss.with_commas().pad_start(8)} m off{points.text().pad_start(6)}"
        ui.label("Pass {day + 1}{figures}  {debrief.remark(points)}")
      }
    )

    ui.label("{app.trek.score()} out of {pass_count * debrief.max_points}", style: theme.heading)
    map_case.distance_walked(app.trek)
    ui.text("To walk this trek again, use --seed {app.trek.seed}")
    if ui.is_pressed(:enter, help: "new mountains") { app.start_another_trek() }
    if ui.is_pressed(:escape, help: "look back") { app.card = none }
    offer_to_quit(edit app)
    ui.key_help()
  })
}
