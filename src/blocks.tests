import shading
import ./picture { Pixel }
import ./xterm

const red = shading.srgb(0xff0000)

fn drawn(dots: [(Int, Int)], medium: Medium, layer: Layer = :in_front) -> Frame {
  var frame = Frame.new((2, 1)), picture = Picture(2, 1, palette.skyless)
  for (x, y) in dots { picture.ink(x, y, red) }
  draw(edit frame, picture, medium, layer)
  frame
}

test "ink fills just the quarters that were inked, and uses no color" {
  frame = drawn([(0, 1), (1, 0), (2, 0), (2, 1), (3, 1)], :ink)
  expect frame.runs() == [[tui.Run { text: "▞▙" }]]
}

test "paint keeps both colors of an edge" {
  run = drawn([(1, 1)], :paint).runs()[0][0]
  expect run.text == "▗"
  expect run.style == Style { color: :rgb(255, 0, 0), background: :rgb(0, 0, 0) }
}

test "a dot outside the picture doesn't wrap round to another row" {
  expect drawn([(-1, 1), (4, 0), (0, 2), (0, -1)], :ink).text().is_blank()
}

test "behind a dialog, paint is all background, which dimming leaves alone" {
  frame = drawn([(0, 0), (1, 0), (0, 1), (1, 1), (2, 0)], :paint, :behind_dialog)
  expect frame.text().is_blank() and frame.runs()[0][0].style.background == :rgb(255, 0, 0)
}

const dusk = shading.srgb(0x5f5f87)

// One cell with the sky over a mountain of just the same color.
fn melting_cell() -> Picture {
  var picture = Picture(1, 1, Palette([dusk]))
  for x in 0..2 {
    picture.set(x, 0, Pixel { color: dusk, motif: :sky })
    picture.set(x, 1, Pixel { color: dusk, motif: :mountain })
  }

  picture
}

fn in_256_colors(picture: Picture, layer: Layer) -> List<tui.Color> {
  var frame = Frame.new((1, 1))
  draw(edit frame, picture, :paint_256, layer)
  List.filled_by(4, quarter => xterm.shown(frame).color_at(quarter % 2, quarter / 2))
}

test "with 256 colors, a mountain that's the sky's color turns gray, even behind a dialog" {
  (sky, gray) = (terminal_color(dusk), tui.Color.rgb(108, 108, 108))
  expect in_256_colors(melting_cell(), :in_front) == [sky, sky, gray, gray]
  expect in_256_colors(melting_cell(), :behind_dialog) == [gray, gray, gray, gray]
}

test "with 256 colors, a mark keeps its own color between the sky and a mountain" {
  var picture = melting_cell()
  picture.ink(0, 1, red)
  expect in_256_colors(picture, :in_front)
    == [dusk, dusk, red, red].map(color => terminal_color(color))
}
