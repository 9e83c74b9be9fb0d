// Reads labels back from the screen, for other tests.
import shading { Rgb }
import extra/tui { Frame }
import ./theme

pub data Place { column: Int, row: Int }

// Where the first badge with just this text begins. One that's partly covered, or that runs into
// another of its color, isn't found.
pub fn find(frame: Frame, text: Str, color: Rgb) -> Place? {
  for row, runs in frame.runs() {
    var column = 0
    for run in runs {
      if run.text == text and run.style == theme.badge(color) { return Place { column, row } }
      column += run.text.char_count()
    }
  }

  none
}

// The text of every badge of this color, in reading order.
pub fn texts(frame: Frame, color: Rgb) -> List<Text> {
  frame.runs()
    .flat_map(runs => runs.filter(run => run.style == theme.badge(color)))
    .map(run => run.text)
}
