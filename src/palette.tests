import extra/tui { Frame, Style }
import ./xterm

test "every swatch is the color that xterm shows for its number" {
  var swatches = copy all_grays
  for at in 0..216 {
    swatches.push(nearest_in_cube([levels[at / 36], levels[at / 6 % 6], levels[at % 6]]))
  }

  expect Set.of(swatches.map(swatch => swatch.number)).size == 240

  var frame = Frame.new((240, 1))
  for at, swatch in swatches {
    frame.put(at, 0, "x", Style { color: :numbered(swatch.number) })
  }

  for at, cell in xterm.shown(frame).rows[0] {
    [red, green, blue] = swatches[at].shown
    expect cell.style.color == :rgb(red, green, blue)
  }
}

test "a mountain keeps its tint, unless the sky has that" {
  (rust, dusk) = (shading.srgb(0x8a6058), shading.srgb(0x605c90))
  expect Palette([dusk]).for_mountain(rust).shown == [135, 95, 95]
  expect Palette([dusk, rust]).for_mountain(rust).shown == [108, 108, 108]
}
