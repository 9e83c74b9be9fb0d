// Shows screens as a terminal with xterm's standard 256 colors would, for other tests.
import extra/tui { Frame }
import ./blocks
import ./cells { Cells, contrast }

pub const medium = blocks.medium_for(:ansi256)

// The frame goes through the bytes that such a terminal is sent.
pub fn shown(frame: Frame) -> Cells {
  var display = tui.Display.new(tui.Modes { palette: :ansi256 })
  var pane = tui.Pane.new(frame.columns, frame.rows, 0)
  _ = pane.push(display.draw(frame))

  var cells = Cells(pane.frame(0))
  for edit row in cells.rows {
    for edit cell in row {
      cell.style.color = in_rgb(cell.style.color)
      cell.style.background = in_rgb(cell.style.background)
    }
  }

  cells
}

fn in_rgb(color: tui.Color) -> tui.Color {
  :numbered(number) = color else return color
  if number >= 232 {
    gray = 8 + 10 * (number - 232)
    return :rgb(gray, gray, gray)
  }

  at = number - 16
  :rgb(level(at / 36), level(at / 6 % 6), level(at % 6))
}

fn level(step: u8) -> u8 {
  if step == 0 { 0 } else { 55 + 40 * step }
}

// Each of the mountains' pixels differs from all of the sky's, by a step of the color cube or more.
pub fn check_apart(screen: Cells, mountain: [(Int, Int)], sky: [(Int, Int)]) {
  var sky_colors = List<tui.Color>()
  for (x, y) in sky { sky_colors.push_unique(screen.color_at(x, y)) }
  for (x, y) in mountain {
    for color in sky_colors { expect contrast(screen.color_at(x, y), color) >= 40 }
  }
}
