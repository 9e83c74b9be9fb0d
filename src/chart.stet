// The map: the terrain from above with north at the top, the names of its peaks, and the lines
// that are drawn on it.
import shading { Rgb, smoothstep, srgb }
import vectors { vec2, vec3 }
import extra/tui { Frame, Style }
import ./angle { Bearing }
import ./blocks { Medium }
import ./labels { Label }
import ./peaks { Peak }
import ./picture { Picture, Pixel, blend, full_block }
import ./rgb { terminal_color }
import ./terrain { Point, Spot, Terrain, cloud_top, extent }

// The middle of a cell or a pixel, where the map is divided into this many of them.
fn point_at(x: Int, y: Int, width: Size, height: Size) -> Point {
  vec2((F64(x) + 0.5) / F64(width), 1.0 - (F64(y) + 0.5) / F64(height)) * F64(extent)
}

// The cell or the pixel that a point of the map is in.
fn position_of(point: Point, width: Size, height: Size) -> (Int, Int) {
  // With the extra meter, the east and south edges fall in the last column and row.
  shares = vec2(point.x, F64(extent) - point.y) * (1.0 / F64(extent + 1))
  ((shares.x * F64(width)).to_int_clamped(), (shares.y * F64(height)).to_int_clamped())
}

pub fn paint(edit picture: Picture, ground: Terrain) {
  for y in 0..picture.height {
    for x in 0..picture.width {
      point = point_at(x, y, picture.width, picture.height)
      picture.set(x, y, Pixel { color: color_at(ground, point) })
    }
  }
}

const cloud_color = srgb(0xd0d0e4)

fn color_at(ground: Terrain, point: Point) -> Rgb {
  height = ground.height_at(point)
  if height < cloud_top { return cloud_color }

  tint = srgb(0x647864)
    .mix(srgb(0x988470), smoothstep(3_500.0, 3_850.0, F32(height)))
    .mix(srgb(0xece4d8), smoothstep(3_850.0, 4_400.0, F32(height)))

  // As on most maps, the light comes from the north-west.
  tint * F32(0.3 + 0.95 * max(ground.normal_at(point, 200.0).dot(vec3(-0.55, 0.55, 0.63)), 0.0))
}

// Stands in for `paint` where there are no colors.
pub fn stipple(edit frame: Frame, ground: Terrain) {
  for row in 0..frame.rows {
    for column in 0..frame.columns {
      height = ground.height_at(point_at(column, row, frame.columns, frame.rows))
      mark = if height < cloud_top { "~" } else if height < 3_800.0 { " " } else { ":" }
      frame.put(column, row, mark, Style { dim: true })
    }
  }
}

// Draws a line from a spot to the edge of the map, with one pixel for each row or column it
// crosses.
pub fn draw_ray(edit picture: Picture, from: Spot, bearing: Bearing, color: Rgb) {
  way = terrain.direction(bearing)
  pixels_across = way.times(vec2(F64(picture.width), F64(picture.height))).max_abs_component()
  var point = from.point()
  while terrain.is_on_map(point) {
    (x, y) = position_of(point, picture.width, picture.height)
    picture.ink(x, y, color)
    point += way * (F64(extent) / pixels_across)
  }
}

// A label for where that line reaches the edge.
pub fn ray_label(frame: Frame, from: Spot, bearing: Bearing, text: Str, style: Style) -> Label {
  step = terrain.direction(bearing) * F64(terrain.spot_step)
  var end = from.point()
  while terrain.is_on_map(end + step) { end += step }
  label_at(frame, end, text, style)
}

// Joins the passes with dots, over a picture that has been drawn already.
pub fn draw_route(edit frame: Frame, picture: Picture, passes: [Spot], medium: Medium) {
  for next in 1..passes.size {
    for (column, row) in leg_cells(frame, passes[next - 1], passes[next]) {
      draw_dot(edit frame, picture, column, row, medium)
    }
  }
}

// The length of the straight legs between these passes. It doesn't add up `distance_to`, whose lost
// fractions of a meter could change how the total rounds.
pub fn route_length(passes: [Spot]) -> F64 {
  var meters = 0.0
  for next in 1..passes.size {
    meters += (passes[next].point() - passes[next - 1].point()).length()
  }

  meters
}

// A dot is left out if it would break an inked line, or is outside the picture.
fn draw_dot(edit frame: Frame, picture: Picture, column: Int, row: Int, medium: Medium) {
  if not (0 <= 2 * column < picture.width and 0 <= 2 * row < picture.height) { return }

  quad = picture.quad(column, row)
  if quad.any(pixel => pixel.is_inked) { return }

  var style = Style { bold: true }
  if medium is not :ink {
    // Black shows on all but the deepest shade.
    is_dark = quad.sum(pixel => pixel.color.g) < 4.0 * 0.13
    style.color = terminal_color(if is_dark { shading.white } else { shading.black })
    style.background = terminal_color(blend(quad, full_block))
  }

  frame.put(column, row, "•", style)
}

// The cells of a straight leg, with one for each row or column it crosses.
fn leg_cells(frame: Frame, from: Spot, to: Spot) -> List<(Int, Int)> {
  (column, row) = position_of(from.point(), frame.columns, frame.rows)
  (last_column, last_row) = position_of(to.point(), frame.columns, frame.rows)
  (across, down) = (last_column - column, last_row - row)
  steps = max(across.abs(), down.abs())
  if steps == 0 { return [(column, row)] }

  List.filled_by(steps + 1, step => {
    (column + share_of(across, step, steps), row + share_of(down, step, steps))
  })
}

// `step` parts in `steps` of an amount, to the nearest whole.
fn share_of(amount: Int, step: Int, steps: Int) -> Int {
  (2 * amount * step + steps).floor_div(2 * steps)
}

const lettering = Style { color: :rgb(40, 28, 20), background: :rgb(248, 240, 220) }

const summit_style = Style { ..lettering, bold: true }

pub fn summit_marks(frame: Frame, peaks: [Peak]) -> List<Label> {
  peaks.map(peak => mark_at(frame, peak.spot, "▲", summit_style))
}

// Beside its mark, each peak has its number from the legend. Under that is as much of its name as
// the map has room for.
pub fn peak_lettering(frame: Frame, peaks: [Peak]) -> List<Label> {
  var written = List<Label>()
  for id, peak in peaks {
    (column, row) = position_of(peak.spot.point(), frame.columns, frame.rows)
    written.push(Label { text: "{id + 1}", style: summit_style, column: column + 1, row })
    if frame.columns >= 30 {
      name = if frame.columns >= 56 { peak.title() } else { peak.name }
      first_column = column + 1 - name.size.ceil_div(2)
      written.push(Label { text: name, style: lettering, column: first_column, row: row + 1 })
    }
  }

  written
}

// The passes have letters from A, since the peaks have the numbers.
pub fn pass_labels(frame: Frame, passes: [Spot], style: Style) -> List<Label> {
  List.filled_by(passes.size, day => {
    label_at(frame, passes[day].point(), "{Char(u8('A') + u8(day))}", style)
  })
}

pub fn mark_at(frame: Frame, spot: Spot, symbol: Str, style: Style) -> Label {
  label_at(frame, spot.point(), symbol, style)
}

fn label_at(frame: Frame, point: Point, text: Str, style: Style) -> Label {
  (column, row) = position_of(point, frame.columns, frame.rows)
  Label { text, style, column, row }
}
