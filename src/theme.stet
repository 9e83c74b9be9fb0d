// The colors that mean the same thing in the view, on the map and in the panels.
import shading { Rgb, srgb }
import extra/tui { Style }
import ./rgb

pub const crosshair_color = srgb(0xffffff)
pub const pin_color = srgb(0x40f0d0)
pub const sighting_color = srgb(0xffd820)
pub const guess_color = srgb(0xff2c9c)
pub const truth_color = srgb(0x70f070)
pub const finding_color = srgb(0xffd8ec)

pub const guess_symbol = "+"
pub const truth_symbol = "@"

pub const heading = Style { bold: true }
pub const good = Style { color: :green }
pub const bad = Style { color: :red }
pub const muted = Style { dim: true }

// Dark text on a patch of color, which still stands out where there are no colors.
pub fn badge(color: Rgb) -> Style {
  Style {
    color: rgb.terminal_color(color),
    background: :rgb(16, 16, 24),
    bold: true,
    reverse: true,
  }
}
