// The whole horizon, painted as one long picture that starts at the dial's 0. It's made from the
// bare ground, and never sees the list of peaks, so it can't show which summits are mapped.
import shading { Rgb }
import ./angle { Bearing, full_circle }
import ./notebook { Reading }
import ./panorama { Scene }
import ./picture {
  Block, Level, Picture, Pixel, Quad, blend, empty_block, full_block, is_in_block, lower_half,
  upper_half,
}
import ./rgb { difference }
import ./sight { Eye, Slope }
import ./terrain { Spot, Terrain }

// A row of sky for labels, a row of mountains, and a row of foreground.
pub const min_rows = 3

// All that a sheet depends on, apart from the ground. It has a guess only once that's marked, and
// its size is in cells.
pub data Subject {
  scene: Scene,
  dial_zero: Bearing,
  columns: Size,
  rows: Size,
  guess: Spot? = none,
} where columns >= 1 and rows >= min_rows

fn Subject.width(self) -> Size { 2 * @columns }

// Each column of pixels has an equal share of the circle.
pub fn Subject.x_of(self, reading: Reading) -> Int {
  claim 0 <= result < 2 * @columns
  claim result * full_circle <= reading * 2 * @columns < (result + 1) * full_circle

  reading * @width() / full_circle
}

fn Subject.middle_of(self, x: Int) -> Bearing {
  angle.turn(@dial_zero, (2 * x + 1) * full_circle / (2 * @width()))
}

// As in the view, rows of pixels are evenly spaced in slope.
pub type Scale { horizon: Size, per_pixel: Slope } where per_pixel >= 1

// The largest scale that leaves room for labels over the real skyline's `highest` point, and takes
// in her line as far as `reach`.
fn Scale.new(rows: Size, highest: Slope, reach: Slope) -> Scale {
  require rows >= min_rows and highest >= 0

  // No part of the skyline is cut off, or lies in the first or last row of cells.
  claim every slope in 0..=highest { 2 <= result.y_of(slope) < 2 * rows - 2 }
  claim every slope in 0..=reach { 0 <= result.y_of(slope) < 2 * rows }

  margin = max(rows / 3, 2)
  horizon = 2 * rows - 1 - margin
  Scale { horizon, per_pixel: max(highest / (horizon - margin + 1), reach / (horizon + 1)) + 1 }
}

pub fn Scale.slope_at(self, y: Int) -> Slope { (@horizon - y) * @per_pixel }

// The highest row of pixels that's at or below this slope.
pub fn Scale.y_of(self, slope: Slope) -> Int {
  claim @slope_at(result) <= slope < @slope_at(result - 1)

  @horizon - slope.floor_div(@per_pixel)
}

pub data Sheet {
  subject: Subject,
  scale: Scale,
  picture: Picture,
  // The row that the real skyline is in, for each column of pixels.
  skyline: List<Int>,
  // The same for the skyline from her guess, if she has made one.
  line: List<Level>?,
}

// Fitting her line any higher than 30° would flatten the real mountains.
const steepest_line: Slope = 577_350

fn level_of_line(scale: Scale, slope: Slope) -> Level {
  if slope > steepest_line { :above } else { :row(scale.y_of(slope)) }
}

pub fn Sheet.new(ground: Terrain, subject: Subject) -> Sheet {
  bearings = column_bearings(ground, subject, subject.scene.spot)
  real = skyline_from(ground, subject.scene.spot, bearings)
  guessed = subject.guess.map(guess => {
    skyline_from(ground, guess, column_bearings(ground, subject, guess))
  })

  highest = real.max() else panic("a sheet has no columns")
  scale = Scale(subject.rows, highest, min(guessed?.max() else 0, steepest_line))
  skyline = real.map(slope => scale.y_of(slope))
  line = guessed.map(slopes => slopes.map(slope => level_of_line(scale, slope)))

  var picture = panorama.paint_along(
    ground,
    subject.scene,
    subject.columns,
    subject.rows,
    x => bearings[x],
    y => scale.slope_at(y),
  )
  ink_cliffs(edit picture, skyline)
  sharpen(edit picture, skyline)
  Sheet { subject, scale, picture, skyline, line }
}

// The higher and the lower of the skyline's two pixels in a column of cells.
pub fn Sheet.skyline_in(self, column: Int) -> (Int, Int) {
  (left, right) = (@skyline[2 * column], @skyline[2 * column + 1])
  (min(left, right), max(left, right))
}

fn skyline_from(ground: Terrain, spot: Spot, bearings: [Bearing]) -> List<Slope> {
  bearings.map(bearing => sight.skyline(ground, spot, bearing))
}

// A column looks along its middle, unless a corner of the ground's grid stands higher within it.
// Every sharp top is such a corner, so none is lost between two columns.
fn column_bearings(ground: Terrain, subject: Subject, from: Spot) -> List<Bearing> {
  var bearings = List.filled_by(subject.width(), x => subject.middle_of(x))
  var highest = skyline_from(ground, from, bearings)
  eye = Eye(ground, from)
  ground.each_corner_above(eye.height, (point, height) => {
    bearing = terrain.bearing_of(point - eye.point)
    slope = sight.slope_of(height - eye.height, (point - eye.point).length())
    x = subject.x_of(angle.clockwise(subject.dial_zero, bearing))
    if slope > highest[x] { (bearings[x], highest[x]) = (bearing, slope) }
  })

  bearings
}

// At this scale a needle can be one pixel wide, and its crest alone would be a dot in the sky.
fn ink_cliffs(edit picture: Picture, skyline: [Int]) {
  for x, top in skyline {
    (left, right) = (skyline[(x - 1).floor_mod(skyline.size)], skyline[(x + 1) % skyline.size])
    for y in top..max(left, right) {
      picture.set(x, y, Pixel { ..picture.at(x, y), is_inked: true })
    }
  }
}

// A cell has only two colors. Along the skyline, one has to be kept for the mountains' rim, or a
// dark tip over bright snow would be lumped in with the sky. In the view that costs a peak little,
// but here the tip may be all that there is of it.
//
// This is needed in 24-bit color too, where `blocks.in_two_of_256` plays no part. That comes later,
// and keeps the rim from being rounded to the sky's color where there are only 256.
fn sharpen(edit picture: Picture, skyline: [Int]) {
  for column in 0..picture.width / 2 {
    (left, right) = (2 * column, 2 * column + 1)
    lower = if skyline[left] > skyline[right] { left } else { right }
    for row in 0..=skyline[lower] / 2 {
      var quad = picture.quad(column, row)

      // A mountain's rim is inked. The sky and the clouds' horizon aren't, and are left alone.
      if not quad.any(pixel => pixel.is_inked) { continue }

      sky = sky_block(skyline, column, row)
      if sky == empty_block {
        // The skyline runs along this cell's top.
        recolor(edit quad, lower_half, blend(quad, lower_half))
        set_off(edit quad, upper_half, picture.at(lower, 2 * row - 1).color)
      } else {
        sky_color = blend(quad, sky)
        recolor(edit quad, sky, sky_color)
        set_off(edit quad, full_block - sky, sky_color)
      }

      picture.set_quad(column, row, quad)
    }
  }
}

// The pixels of a cell that are over the skyline.
fn sky_block(skyline: [Int], column: Int, row: Int) -> Block {
  var block = empty_block
  for quarter in 0..4 {
    if 2 * row + quarter / 2 < skyline[2 * column + quarter % 2] { block += 1 << quarter }
  }

  block
}

fn recolor(edit quad: Quad, block: Block, color: Rgb) {
  for quarter in 0..4 {
    if is_in_block(quarter, block) { quad[quarter].color = color }
  }
}

// Far snow in the shade can be just the color of the sky, and is then darkened.
fn set_off(edit quad: Quad, rim: Block, sky: Rgb) {
  color = blend(quad, rim)
  is_faint = difference(color, sky) < 0.25 * difference(shading.black, sky)
  shade = if is_faint { color * 0.6 } else { color }

  // The rim may take in a bit of the horizon, which then has to look like mountain in any colors.
  for quarter in 0..4 {
    if is_in_block(quarter, rim) {
      quad[quarter] = Pixel { ..quad[quarter], color: shade, motif: :mountain }
    }
  }
}
