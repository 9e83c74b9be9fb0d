// Pictures made of block characters. Each cell holds two pixels by two, so a pixel is about twice
// as tall as it's wide.
import colors { ColorSupport }
import shading { Rgb }
import extra/tui { Frame, Style }
import ./palette { Palette }

// A terminal with few colors or none gets a line drawing, of just the pixels that are inked.
// A wash has one color to a cell. It's for behind a dialog, where dimming would speckle paint.
// With only 256 colors, paint and wash have to choose among them, or mountains melt into the sky.
pub type Medium = paint | wash | ink | paint_256 | wash_256

pub table behind_a_dialog(medium: Medium) -> Medium {
  :paint or :wash         => :wash
  :paint_256 or :wash_256 => :wash_256
  :ink                    => :ink
}

pub table medium_for(support: ColorSupport) -> Medium {
  :true_color => :paint
  :ansi256    => :paint_256
  else        => :ink
}

// What a pixel shows, which matters only with 256 colors. A mark is a line that's drawn on top.
pub type Motif = sky | mountain | mark | other

pub data Pixel { color: Rgb, is_inked: Bool = false, motif: Motif = :other }

const skyless = Palette([])

pub type Picture {
  pub readonly width: Size,
  pub readonly height: Size,
  pixels: List<Pixel>,
  // Whoever paints a sky has to set this.
  pub palette: Palette = skyless,
}

// A black picture that will fill this many cells.
pub fn Picture.new(columns: Size, rows: Size) -> Picture {
  (width, height) = (2 * columns, 2 * rows)
  Picture { width, height, pixels: List.filled(width * height, Pixel { color: shading.black }) }
}

pub fn Picture.at(self, x: Int, y: Int) -> Pixel {
  require 0 <= x < @width and 0 <= y < @height

  @pixels[y * @width + x]
}

// What falls outside the picture is clipped.
pub fn Picture.set(edit self, x: Int, y: Int, pixel: Pixel) {
  if 0 <= x < @width and 0 <= y < @height { @pixels[y * @width + x] = pixel }
}

// Sets a pixel that has to show in either medium.
pub fn Picture.ink(edit self, x: Int, y: Int, color: Rgb) {
  @set(x, y, Pixel { color, is_inked: true, motif: :mark })
}

// The part that fills these columns of cells.
pub fn Picture.part(self, first: Size, columns: Size) -> Picture {
  width = 2 * columns
  pixels = List.filled_by(width * @height, index => @at(2 * first + index % width, index / width))
  Picture { width, height: @height, pixels, palette: @palette }
}

// The pixels of one cell, in reading order.
fn Picture.cell(self, column: Int, row: Int) -> [Pixel; 4] {
  (x, y) = (2 * column, 2 * row)
  [@at(x, y), @at(x + 1, y), @at(x, y + 1), @at(x + 1, y + 1)]
}

// Puts a dot in a cell of the picture once that's drawn, unless it would break an inked line. As
// with pixels, one outside the picture is clipped.
pub fn Picture.draw_dot(self, edit frame: Frame, column: Int, row: Int, medium: Medium) {
  if not (0 <= 2 * column < @width and 0 <= 2 * row < @height) { return }

  cell = @cell(column, row)
  if cell.any(pixel => pixel.is_inked) { return }

  var style = Style { bold: true }
  if medium is not :ink {
    // Black shows on all but the deepest shade.
    is_dark = cell.sum(pixel => pixel.color.g) < 4.0 * 0.13
    style.color = terminal_color(if is_dark { shading.white } else { shading.black })
    style.background = average(cell, full_block)
  }

  frame.put(column, row, "•", style)
}

pub fn Picture.draw(self, edit frame: Frame, medium: Medium) {
  // Along a row of sky, each cell is like the last, and choosing its colors is slow.
  var last: [Pixel; 4]? = none, block = 0, style = Style {}
  for y in 0..@height by 2 {
    for x in 0..@width by 2 {
      cell = @cell(x / 2, y / 2)
      if last != cell {
        last = cell
        (block, style) = match medium {
          :paint => in_two_colors(cell)
          :wash => (0, Style { background: average(cell, full_block) })
          :ink => (block_where(cell, pixel => pixel.is_inked), Style {})
          :paint_256 => in_two_of_256(cell, @palette)
          :wash_256 => (0, Style { background: one_of_256(cell, full_block, @palette) })
        }
      }

      // A line drawing leaves alone whatever is between its lines.
      if medium is not :ink or block != 0 { frame.put(x / 2, y / 2, blocks[block], style) }
    }
  }
}

// An index has a bit for each filled quarter, in reading order.
const blocks: List<Text> = [
  " ", "▘", "▝", "▀", "▖", "▌", "▞", "▛", "▗", "▚", "▐", "▜", "▄", "▙", "▟", "█",
]

const full_block = 15

fn block_where(cell: [Pixel; 4], is_filled: fn(Pixel) -> Bool) -> Int {
  var block = 0
  for quarter, pixel in cell {
    if is_filled(pixel) { block += 1 << quarter }
  }

  block
}

fn block_of(cell: [Pixel; 4], motif: Motif) -> Int {
  block_where(cell, pixel => pixel.motif == motif)
}

fn in_two_colors(cell: [Pixel; 4]) -> (Int, Style) {
  block = front_block(cell)
  (block, Style { color: average(cell, block), background: average(cell, full_block - block) })
}

// A cell can only have two colors, so its pixels take sides with the two that differ most.
fn front_block(cell: [Pixel; 4]) -> Int {
  var front = cell[0].color, back = front
  for a in cell {
    for b in cell {
      if difference(a.color, b.color) > difference(front, back) {
        (front, back) = (b.color, a.color)
      }
    }
  }

  block_where(cell, pixel => difference(pixel.color, front) < difference(pixel.color, back))
}

fn in_two_of_256(cell: [Pixel; 4], palette: Palette) -> (Int, Style) {
  sky = block_of(cell, :sky)
  if sky == 0 or sky == full_block {
    block = front_block(cell)
    background = one_of_256(cell, full_block - block, palette)
    return (block, Style { color: one_of_256(cell, block, palette), background })
  }

  // At its edge, the sky keeps one of the two colors to itself. A mark has first call on the other.
  (block, marks) = (full_block - sky, block_of(cell, :mark))
  color = one_of_256(cell, if marks != 0 { marks } else { block }, palette)
  (block, Style { color, background: one_of_256(cell, sky, palette) })
}

// What's neither sky nor mountain is left to get the nearest color that the terminal has.
fn one_of_256(cell: [Pixel; 4], block: Int, palette: Palette) -> tui.Color {
  if (block & block_of(cell, :mountain)) != 0 {
    :numbered(palette.for_mountain(blend(cell, block)).number)
  } else if block != 0 and (block & block_of(cell, :sky)) == block {
    :numbered(palette.for_sky(blend(cell, block)).number)
  } else {
    average(cell, block)
  }
}

pub fn difference(a: Rgb, b: Rgb) -> F32 {
  (a.r - b.r).abs() + (a.g - b.g).abs() + (a.b - b.b).abs()
}

fn average(cell: [Pixel; 4], block: Int) -> tui.Color {
  if block == 0 { :usual } else { terminal_color(blend(cell, block)) }
}

fn blend(cell: [Pixel; 4], block: Int) -> Rgb {
  var total = shading.black, count: F32 = 0.0
  for quarter, pixel in cell {
    if ((block >> quarter) & 1) == 1 { (total, count) = (total + pixel.color, count + 1.0) }
  }

  total * (1.0 / count)
}

pub fn terminal_color(color: Rgb) -> tui.Color {
  bytes = color.opaque().to_packed().le_bytes()
  :rgb(bytes[0], bytes[1], bytes[2])
}
