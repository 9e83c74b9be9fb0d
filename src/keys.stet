// What each key does.
import extra/term_ui as ui
import extra/tui { Key }
import ./app { App, Focus }
import ./cards
import ./gaze { nudges_per_stride }
import ./peaks { peak_count }
import ./terrain { spot_step }
import ./trek { Stage, Trek }

pub table Arrow | key: Key | letter: Char | x: Int | y: Int {
  left          | :left    | 'a'          | -1     | 0
  right         | :right   | 'd'          | 1      | 0
  up            | :up      | 'w'          | 0      | 1
  down          | :down    | 's'          | 0      | -1
}

pub table Pace | nudges: Int       | meters: Int {
  usual        | nudges_per_stride | 5 * spot_step
  fine         | 1                 | spot_step
}

pub table hints(stage: Stage, focus: Focus) -> Str {
  :lost     | :skyline   => "←→↑↓ +/-  Space measure  1-7 name  x erase  c sketch  Tab map"
  :lost     | :map       => "←→↑↓ move  Shift finer  Enter mark guess  c sketch  Tab view"
  :lost     | :sketch(_) => "←→ turn  Shift finer  [ ] sightings  c view  Tab map"
  :found    | :skyline   => "←→↑↓ +/-  [ ] peaks  p misfit  c sketch  Tab map  n next pass"
  :found    | :map       => "c sketch  Tab view  n next pass"
  :found    | :sketch(_) => "←→ turn  [ ] peaks  p misfit  c view  Tab map  n next pass"
  :finished | :skyline   => "←→↑↓ +/-  [ ] peaks  p misfit  c sketch  Tab map  n end the trek"
  :finished | :map       => "c sketch  Tab view  n end the trek"
  :finished | :sketch(_) => "←→ turn  [ ] peaks  p misfit  c view  Tab map  n end the trek"
}

pub fn handle(edit app: App) {
  for arrow in Arrow.all {
    if ui.is_pressed(arrow.key) or is_typed(arrow.letter) { steer(edit app, arrow, :usual) }

    // Some terminals keep Shift and an arrow to themselves, so capitals do the same.
    if ui.is_pressed(arrow.key, mods: :shift) or is_typed(arrow.letter.upper_ascii()) {
      steer(edit app, arrow, :fine)
    }
  }

  if app.focus is :skyline { use_instruments(edit app.trek) }
  if app.focus is not :map { jump(edit app.trek) }
  if ui.is_pressed(:tab) or is_typed('m') { app.toggle_map() }
  if is_typed('c') or (app.focus is :sketch(_) and ui.is_pressed(:escape)) { app.toggle_sketch() }
  if ui.is_pressed(:enter) { app.mark_guess() }
  if is_typed('n') { app.go_on() }
  if is_typed('?') { app.card = :help }
  cards.offer_to_quit(edit app)
}

fn use_instruments(edit trek: Trek) {
  for peak in 0..peak_count {
    if is_typed(Char(u8('1') + u8(peak))) { trek.name_summit(peak) }
  }

  if is_typed('x') { trek.erase_sighting() }
  if is_typed(' ') { trek.toggle_pin() }
  if is_typed('+') or is_typed('=') { trek.zoom(1) }
  if is_typed('-') { trek.zoom(-1) }
}

fn jump(edit trek: Trek) {
  if is_typed('[') { trek.jump(:left) }
  if is_typed(']') { trek.jump(:right) }
  if is_typed('p') { trek.jump_to_misfit() }
}

fn is_typed(char: Char) -> Bool { ui.is_pressed(:char(char)) }

fn steer(edit app: App, arrow: Arrow, pace: Pace) {
  claim app.focus is :map or app.trek.differs_only_in_looking(old app.trek)

  match app.focus {
    :skyline => {
      app.trek.pan(arrow.x * pace.nudges)
      app.trek.tilt(arrow.y * pace.nudges)
    }
    :map => app.trek.move_guess(arrow.x * pace.meters, arrow.y * pace.meters)
    // Here a nudge is a whole degree, whatever the zoom.
    :sketch(_) => app.trek.pan(arrow.x * pace.nudges * app.trek.gaze.zoom.power)
  }
}

// Any mix of pans that adds up to whole circles leaves all that the screen is drawn from as it was,
// but for a finding, which goes at the first turn.
pub fn circles_change_nothing(start: App, presses: [(Arrow, Pace)]) -> ProofOnly<Bool> {
  require start.focus is :skyline
  require presses.all(((arrow, _)) => arrow is :left | :right)

  claim result

  var app = copy start, nudges = 0
  for done, (arrow, pace) in presses {
    invariant app.trek.gaze == start.trek.gaze.panned(nudges)
    invariant app.trek.differs_only_in_looking(start.trek)
    invariant app.trek.finding == if done == 0 { start.trek.finding } else { none }

    steer(edit app, arrow, pace)
    nudges += if arrow is :right { pace.nudges } else { -pace.nudges }
  }

  proof_only(
    nudges.floor_mod(360 * start.trek.gaze.zoom.power) != 0
      or (identical(app, App { ..start, trek: app.trek })
        and app.trek.differs_only_in_looking(start.trek)
        and app.trek.gaze == start.trek.gaze
        and app.trek.finding == if presses.is_empty() { start.trek.finding } else { none })
  )
}
