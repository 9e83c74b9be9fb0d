const red = shading.srgb(0xff0000)

fn drawn(dots: [(Int, Int)], medium: Medium) -> Frame {
  var frame = Frame.new((2, 1)), picture = Picture(2, 1)
  for (x, y) in dots { picture.ink(x, y, red) }
  picture.draw(edit frame, medium)
  frame
}

test "ink fills just the quarters that were inked, and uses no color" {
  frame = drawn([(0, 1), (1, 0), (2, 0), (2, 1), (3, 1)], :ink)
  expect frame.runs() == [[tui.Run { text: "▞▙" }]]
}

test "paint keeps both colors of an edge" {
  run = drawn([(1, 1)], :paint).runs()[0][0]
  expect run.text == "▗"
  expect run.style == Style { color: :rgb(255, 0, 0), background: :rgb(0, 0, 0) }
}

test "a dot outside the picture doesn't wrap round to another row" {
  expect drawn([(-1, 1), (4, 0), (0, 2), (0, -1)], :ink).text().is_blank()
}

test "a wash is all background, which dimming leaves alone" {
  frame = drawn([(0, 0), (1, 0), (0, 1), (1, 1), (2, 0)], :wash)
  expect frame.text().is_blank() and frame.runs()[0][0].style.background == :rgb(255, 0, 0)
}
