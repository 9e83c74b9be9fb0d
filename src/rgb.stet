// Colors, and the bytes that a terminal takes them as.
import shading { Rgb }
import extra/tui

// Red, green and blue.
pub type Channels = [u8; 3]

pub fn channels(color: Rgb) -> Channels {
  [red, green, blue, _] = color.opaque().to_packed().le_bytes()
  [red, green, blue]
}

pub fn terminal_color(color: Rgb) -> tui.Color {
  [red, green, blue] = channels(color)
  :rgb(red, green, blue)
}

pub fn difference(a: Rgb, b: Rgb) -> F32 {
  (a.r - b.r).abs() + (a.g - b.g).abs() + (a.b - b.b).abs()
}
