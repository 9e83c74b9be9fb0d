// Shares out a terminal's 256 colors between the sky and the mountains. There are so few that the
// nearest to a mountain's color is often the nearest to the sky's too.
import shading { Rgb }
import ./rgb { Channels, channels }

// One of the terminal's colors, as xterm shows it. After the 16 that vary with the theme, there's a
// cube of 216, and then 24 grays.
pub data Swatch { number: u8, shown: Channels }

const levels: List<u8> = [0, 95, 135, 175, 215, 255]

fn nearest_level(value: u8) -> Size {
  levels.find_min_by(level => (Int(level) - value).abs()) else panic("there are no levels")
}

fn nearest_in_cube(wanted: Channels) -> Swatch {
  (r, g, b) = (nearest_level(wanted[0]), nearest_level(wanted[1]), nearest_level(wanted[2]))
  Swatch { number: u8(16 + 36 * r + 6 * g + b), shown: [levels[r], levels[g], levels[b]] }
}

const all_grays: List<Swatch> = List.filled_by(24, step => {
  Swatch { number: u8(232 + step), shown: [u8(8 + 10 * step); 3] }
})

fn Swatch.gaps(self, other: Channels) -> [Int; 3] {
  [Int(@shown[0]) - other[0], Int(@shown[1]) - other[1], Int(@shown[2]) - other[2]]
}

fn Swatch.error(self, wanted: Channels) -> Int { @gaps(wanted).sum(gap => gap * gap) }

// It takes a whole step in the cube to tell two colors apart.
fn Swatch.stands_out_from(self, sky: [Swatch]) -> Bool {
  sky.all(air => @gaps(air.shown).sum(gap => gap.abs()) >= 40)
}

fn nearest(choices: [Swatch], wanted: Channels) -> Swatch {
  claim choices.has(result)

  choices.min_by(swatch => swatch.error(wanted)) else panic("there are no colors to choose from")
}

pub type Palette { sky: List<Swatch>, grays: List<Swatch> }
  claim every gray in @grays { gray.stands_out_from(@sky) }

// The sky keeps to the cube, since the rocks need the grays for their shading.
pub fn Palette.new(sky_colors: [Rgb]) -> Palette {
  var sky = List<Swatch>()
  for color in sky_colors { sky.push_unique(nearest_in_cube(channels(color))) }
  Palette { sky, grays: all_grays.filter(gray => gray.stands_out_from(sky)) }
}

// For a picture that has no sky in it, such as the map.
pub const skyless = Palette([])

pub fn Palette.for_sky(self, color: Rgb) -> Swatch {
  claim @sky.has(result)

  nearest(@sky, channels(color))
}

// A mountain turns gray where its own tint would pass for sky.
pub fn Palette.for_mountain(self, color: Rgb) -> Swatch {
  claim result.stands_out_from(@sky)
  claim every air in @sky { air.shown != result.shown }

  wanted = channels(color)
  (tint, gray) = (nearest_in_cube(wanted), nearest(@grays, wanted))
  if tint.error(wanted) <= gray.error(wanted) and tint.stands_out_from(@sky) { tint } else { gray }
}
