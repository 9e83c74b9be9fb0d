// The part of the screen that shows the map and the papers beside it.
import extra/term_ui as ui
import extra/tui { Frame, Style }
import ./app { App }
import ./chart
import ./picture { Medium, Picture }
import ./sight
import ./theme
import ./trek { Trek }

// The columns that the papers need, with their gap, when they're one above the other.
pub const papers_width = 38

// A square map is twice as many columns wide as it's rows high.
pub fn show(app: App, rows: Size, medium: Medium) {
  ui.row(height: :fixed(rows), gap: 2, () => {
    ui.canvas(width: :fixed(2 * rows), (edit frame) => draw_map(edit frame, app.trek, medium))
    legend(app)
  })
}

fn draw_map(edit frame: Frame, trek: Trek, medium: Medium) {
  var picture = Picture(frame)
  match medium {
    :paint => chart.paint(edit picture, trek.range().ground)
    :ink => chart.stipple(edit frame, trek.range().ground)
  }

  picture.draw(edit frame, medium)
  chart.label_peaks(edit frame, trek.range().peaks)
  chart.mark(edit frame, trek.guess, theme.guess_symbol, theme.badge(theme.guess_color))
}

// The map is too coarse to judge lines of sight by, so while it's open, the legend says which peaks
// would be hidden from the marker.
fn legend(app: App) {
  range = app.trek.range()
  ui.column(() => {
    ui.label("Peaks", style: theme.heading)
    for id, peak in range.peaks {
      entry = "{id + 1} {peak.shape.icon} {peak.title().pad_end(12)}"
      if app.focus is :map and sight.visibility(range.ground, app.trek.guess, peak) is :hidden {
        ui.label("{entry} hidden from {theme.guess_symbol}", style: theme.muted)
      } else {
        ui.label("{entry} {peak.height} m")
      }
    }
  })
}
