import ./xterm

const red = shading.srgb(0xff0000)

fn drawn(dots: [(Int, Int)], medium: Medium) -> Frame {
  var frame = Frame.new((2, 1)), picture = Picture(2, 1)
  for (x, y) in dots { picture.ink(x, y, red) }
  picture.draw(edit frame, medium)
  frame
}

test "ink fills just the quarters that were inked, and uses no color" {
  frame = drawn([(0, 1), (1, 0), (2, 0), (2, 1), (3, 1)], :ink)
  expect frame.runs() == [[tui.Run { text: "▞▙" }]]
}

test "paint keeps both colors of an edge" {
  run = drawn([(1, 1)], :paint).runs()[0][0]
  expect run.text == "▗"
  expect run.style == Style { color: :rgb(255, 0, 0), background: :rgb(0, 0, 0) }
}

test "a dot outside the picture doesn't wrap round to another row" {
  expect drawn([(-1, 1), (4, 0), (0, 2), (0, -1)], :ink).text().is_blank()
}

test "a wash is all background, which dimming leaves alone" {
  frame = drawn([(0, 0), (1, 0), (0, 1), (1, 1), (2, 0)], :wash)
  expect frame.text().is_blank() and frame.runs()[0][0].style.background == :rgb(255, 0, 0)
}

const dusk = shading.srgb(0x5f5f87)

// One cell with the sky over a mountain of just the same color.
fn melting_cell() -> Picture {
  var picture = Picture(1, 1)
  picture.palette = Palette([dusk])
  for x in 0..2 {
    picture.set(x, 0, Pixel { color: dusk, motif: :sky })
    picture.set(x, 1, Pixel { color: dusk, motif: :mountain })
  }

  picture
}

fn in_256_colors(picture: Picture, medium: Medium) -> List<tui.Color> {
  var frame = Frame.new((1, 1))
  picture.draw(edit frame, medium)
  List.filled_by(4, quarter => xterm.shown(frame).color_at(quarter % 2, quarter / 2))
}

test "with 256 colors, a mountain that's the sky's color turns gray, even behind a dialog" {
  (sky, gray) = (terminal_color(dusk), tui.Color.rgb(108, 108, 108))
  expect in_256_colors(melting_cell(), :paint_256) == [sky, sky, gray, gray]
  expect in_256_colors(melting_cell(), behind_a_dialog(:paint_256)) == [gray, gray, gray, gray]
}

test "with 256 colors, a mark keeps its own color between the sky and a mountain" {
  var picture = melting_cell()
  picture.ink(0, 1, red)
  expect in_256_colors(picture, :paint_256)
    == [dusk, dusk, red, red].map(color => terminal_color(color))
}

// From 0 for black to 1 for white.
fn luminance(color: tui.Color) -> F32 {
  :rgb(r, g, b) = color else panic("it isn't a color of its own")
  light = shading.srgb(u32(r) * 0x10000 + u32(g) * 0x100 + u32(b))
  0.2126 * light.r + 0.7152 * light.g + 0.0722 * light.b
}

test "a dot stands out from the map's ground in any light, by 3 to 1 at least" {
  (ground, medium) = (each(0x647864, 0x988470, 0xece4d8, 0xd0d0e4), each(Medium.paint, :wash))
  for percent in 0..=125 {
    var frame = Frame.new((1, 1)), picture = Picture(1, 1)
    color = shading.srgb(u32(ground)) * (F32(percent) / 100.0)
    for quarter in 0..4 { picture.set(quarter % 2, quarter / 2, Pixel { color }) }
    picture.draw_dot(edit frame, 0, 0, medium)

    style = frame.runs()[0][0].style
    (dot, behind) = (luminance(style.color) + 0.05, luminance(style.background) + 0.05)
    expect frame.text().trim() == "•" and max(dot / behind, behind / dot) >= 3.0
  }
}
