// Pictures for the terminal. Each cell holds two pixels by two, so a pixel is about twice as tall
// as it's wide. blocks.stet puts them on the screen.
import shading { Rgb }
import ./palette { Palette }

// What a pixel shows, which matters only with 256 colors. A mark is a line that's drawn on top.
pub type Motif = sky | mountain | mark | other

pub data Pixel { color: Rgb, is_inked: Bool = false, motif: Motif = :other }

pub type Picture {
  pub readonly width: Size,
  pub readonly height: Size,
  pixels: List<Pixel>,
  // How its sky and its mountains share out 256 colors.
  pub readonly palette: Palette,
}

// A black picture that will fill this many cells.
pub fn Picture.new(columns: Size, rows: Size, take palette: Palette) -> Picture {
  (width, height) = (2 * columns, 2 * rows)
  Picture {
    width,
    height,
    pixels: List.filled(width * height, Pixel { color: shading.black }),
    palette,
  }
}

pub fn Picture.at(self, x: Int, y: Int) -> Pixel {
  require 0 <= x < @width and 0 <= y < @height

  @pixels[y * @width + x]
}

// What falls outside the picture is clipped.
pub fn Picture.set(edit self, x: Int, y: Int, pixel: Pixel) {
  if 0 <= x < @width and 0 <= y < @height { @pixels[y * @width + x] = pixel }
}

// Sets a pixel of a line that's drawn on top, which shows even in a line drawing.
pub fn Picture.ink(edit self, x: Int, y: Int, color: Rgb) {
  @set(x, y, Pixel { color, is_inked: true, motif: :mark })
}

// Where a line crosses a column of pixels. It may be too high or too low for the picture.
pub type Level = above | row(Int) | below

pub fn Picture.level_of(self, y: Int) -> Level {
  if y < 0 { :above } else if y < @height { :row(y) } else { :below }
}

// The part that fills these columns of cells.
pub fn Picture.part(self, first: Size, columns: Size) -> Picture {
  width = 2 * columns
  pixels = List.filled_by(width * @height, index => @at(2 * first + index % width, index / width))
  Picture { width, height: @height, pixels, palette: @palette }
}

// The pixels of one cell, in reading order.
pub type Quad = [Pixel; 4]

pub fn Picture.quad(self, column: Int, row: Int) -> Quad {
  (x, y) = (2 * column, 2 * row)
  [@at(x, y), @at(x + 1, y), @at(x, y + 1), @at(x + 1, y + 1)]
}

pub fn Picture.set_quad(edit self, column: Int, row: Int, quad: Quad) {
  for quarter, pixel in quad { @set(2 * column + quarter % 2, 2 * row + quarter / 2, pixel) }
}

// Some of a quad's pixels, with a bit for each in reading order.
pub type Block = Int

pub const empty_block: Block = 0
pub const upper_half: Block = 0b0011
pub const lower_half: Block = 0b1100
pub const full_block: Block = 0b1111

pub fn is_in_block(quarter: Int, block: Block) -> Bool { ((block >> quarter) & 1) == 1 }

pub fn block_where(quad: Quad, is_filled: fn(Pixel) -> Bool) -> Block {
  var block = empty_block
  for quarter, pixel in quad {
    if is_filled(pixel) { block += 1 << quarter }
  }

  block
}

// The average color of a block's pixels.
pub fn blend(quad: Quad, block: Block) -> Rgb {
  var total = shading.black, count: F32 = 0.0
  for quarter, pixel in quad {
    if is_in_block(quarter, block) { (total, count) = (total + pixel.color, count + 1.0) }
  }

  total * (1.0 / count)
}
