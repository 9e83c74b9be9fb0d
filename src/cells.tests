// Reads a screen back cell by cell, for other tests.
import extra/tui { Frame, Style }
import ./terrain { Spot }

pub data Cell { char: Char, style: Style }

pub data Cells { rows: List<List<Cell>> }

pub fn Cells.new(frame: Frame) -> Cells {
  var rows = frame.runs().map(runs => runs.flat_map(run => {
    run.text.char_list().map(char => Cell { char, style: run.style })
  }))

  // A row's runs leave out the blanks at its end.
  for edit row in rows {
    row.grow_to(frame.columns, Cell { char: ' ', style: Style {} })
  }

  Cells { rows }
}

// The blocks that fill each quarter of a cell, in reading order.
const fillers: List<Text> = ["▘▀▌▚▛▜▙█", "▝▀▐▞▛▜▟█", "▖▄▌▞▛▙▟█", "▗▄▐▚▜▙▟█"]

fn Cell.fills(self, x: Int, y: Int) -> Bool { fillers[y % 2 * 2 + x % 2].contains("{@char}") }

// The color of a pixel of a painting.
pub fn Cells.color_at(self, x: Int, y: Int) -> tui.Color {
  cell = @rows[y / 2][x / 2]
  if cell.fills(x, y) { cell.style.color } else { cell.style.background }
}

pub fn contrast(one: tui.Color, other: tui.Color) -> Int {
  (:rgb(r, g, b), :rgb(red, green, blue)) = (one, other) else panic("a pixel isn't painted")
  (Int(r) - red).abs() + (Int(g) - green).abs() + (Int(b) - blue).abs()
}

// Whether a pixel of a line drawing is inked. It's none if a label covers it.
pub fn Cells.is_inked(self, x: Int, y: Int) -> Bool? {
  cell = @rows[y / 2][x / 2]
  if cell.style == Style {} { cell.fills(x, y) } else { none }
}

// The text of each row, with blanks in place of the pictures' blocks.
pub fn Cells.writing(self) -> List<Text> {
  blocks = fillers.join("")
  @rows.map(
    row => row
      .map(cell => if blocks.contains("{cell.char}") { " " } else { "{cell.char}" })
      .join("")
  )
}

// The column and row of a spot, on a square map of this many rows. One that's on the line between
// two cells is in the western or the northern one.
pub fn place_on_map(spot: Spot, rows: Size) -> (Int, Int) {
  ((spot.east * 2 * rows - 1) / 20_000, ((20_000 - spot.north) * rows - 1) / 20_000)
}
