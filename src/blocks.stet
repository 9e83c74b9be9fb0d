// Puts a picture on the screen, by choosing a block character and two colors for each cell.
import colors { ColorSupport }
import extra/tui { Frame, Style }
import ./palette { Palette }
import ./picture { Block, Motif, Picture, Quad, blend, block_where, empty_block, full_block }
import ./rgb { difference, terminal_color }

// Which colors there are. With 256, the sky and the mountains have to share them out. With few or
// none, there's a line drawing of just the pixels that are inked.
pub type Medium = paint | paint_256 | ink

pub table medium_for(support: ColorSupport) -> Medium {
  :true_color => :paint
  :ansi256    => :paint_256
  else        => :ink
}

// A dialog dims the characters behind it, but not their backgrounds, which would speckle paint. So
// there a cell is all background, in one color.
pub type Layer = in_front | behind_dialog

pub fn draw(edit frame: Frame, picture: Picture, medium: Medium, layer: Layer) {
  // Along a row of sky, each cell is like the last, and choosing its colors is slow.
  var last: Quad? = none, block = empty_block, style = Style {}
  for row in 0..picture.height / 2 {
    for column in 0..picture.width / 2 {
      quad = picture.quad(column, row)
      if last != quad {
        last = quad
        (block, style) = match (medium, layer) {
          (:paint, :in_front) => in_two_colors(quad)
          (:paint, :behind_dialog) => washed(average(quad, full_block))
          (:paint_256, :in_front) => in_two_of_256(quad, picture.palette)
          (:paint_256, :behind_dialog) => washed(one_of_256(quad, full_block, picture.palette))
          (:ink, _) => (block_where(quad, pixel => pixel.is_inked), Style {})
        }
      }

      // A line drawing leaves alone whatever is between its lines.
      if medium is not :ink or block != empty_block {
        frame.put(column, row, characters[block], style)
      }
    }
  }
}

// The character that fills each Block.
const characters: List<Text> = [
  " ", "▘", "▝", "▀", "▖", "▌", "▞", "▛", "▗", "▚", "▐", "▜", "▄", "▙", "▟", "█",
]

fn washed(background: tui.Color) -> (Block, Style) { (empty_block, Style { background }) }

fn in_two_colors(quad: Quad) -> (Block, Style) {
  block = front_block(quad)
  (block, Style { color: average(quad, block), background: average(quad, full_block - block) })
}

// A cell can only have two colors, so its pixels take sides with the two that differ most.
fn front_block(quad: Quad) -> Block {
  var front = quad[0].color, back = front
  for a in quad {
    for b in quad {
      if difference(a.color, b.color) > difference(front, back) {
        (front, back) = (b.color, a.color)
      }
    }
  }

  block_where(quad, pixel => difference(pixel.color, front) < difference(pixel.color, back))
}

fn average(quad: Quad, block: Block) -> tui.Color {
  if block == empty_block { :usual } else { terminal_color(blend(quad, block)) }
}

// Each of the 256 colors may be the sky's or a mountain's, but not both. So a cell on the sky's
// edge is split along that edge, however alike its two sides are.
//
// `sheet.sharpen` can't do this job. It never sees the view, or the marks that are drawn over a
// sheet, and two colors that it sets apart may still be nearest to the same one of the 256.
fn in_two_of_256(quad: Quad, palette: Palette) -> (Block, Style) {
  sky = block_of(quad, :sky)
  if sky == empty_block or sky == full_block {
    block = front_block(quad)
    background = one_of_256(quad, full_block - block, palette)
    return (block, Style { color: one_of_256(quad, block, palette), background })
  }

  // The sky keeps one of the two colors to itself. A mark has first call on the other.
  (block, marks) = (full_block - sky, block_of(quad, :mark))
  color = one_of_256(quad, if marks != empty_block { marks } else { block }, palette)
  (block, Style { color, background: one_of_256(quad, sky, palette) })
}

// What's neither sky nor mountain is left to get the nearest color that the terminal has.
fn one_of_256(quad: Quad, block: Block, palette: Palette) -> tui.Color {
  if (block & block_of(quad, :mountain)) != empty_block {
    :numbered(palette.for_mountain(blend(quad, block)).number)
  } else if block != empty_block and (block & block_of(quad, :sky)) == block {
    :numbered(palette.for_sky(blend(quad, block)).number)
  } else {
    average(quad, block)
  }
}

fn block_of(quad: Quad, motif: Motif) -> Block { block_where(quad, pixel => pixel.motif == motif) }
