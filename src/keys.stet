// What each key does.
import extra/term_ui as ui
import extra/tui { Key }
import ./gaze { nudges_per_stride }
import ./trek { Trek }

table Arrow | key: Key | letter: Char | x: Int | y: Int {
  left      | :left    | 'a'          | -1     | 0
  right     | :right   | 'd'          | 1      | 0
  up        | :up      | 'w'          | 0      | 1
  down      | :down    | 's'          | 0      | -1
}

table Pace | nudges: Int {
  usual    | nudges_per_stride
  fine     | 1
}

pub fn handle(edit trek: Trek) {
  for arrow in Arrow.all {
    if ui.is_pressed(arrow.key) or is_typed(arrow.letter) { steer(edit trek, arrow, :usual) }

    // Some terminals keep Shift and an arrow to themselves, so capitals do the same.
    if ui.is_pressed(arrow.key, mods: :shift) or is_typed(arrow.letter.upper_ascii()) {
      steer(edit trek, arrow, :fine)
    }
  }

  if is_typed('+') or is_typed('=') { trek.zoom(1) }
  if is_typed('-') { trek.zoom(-1) }
  if is_typed('q') { ui.quit() }
}

fn is_typed(char: Char) -> Bool { ui.is_pressed(:char(char)) }

fn steer(edit trek: Trek, arrow: Arrow, pace: Pace) {
  trek.pan(arrow.x * pace.nudges)
  trek.tilt(arrow.y * pace.nudges)
}
