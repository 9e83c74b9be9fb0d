import ./terrain { Spot }

fn top_inked(picture: Picture, x: Int) -> Int? {
  List.filled_by(picture.height, y => picture.at(x, y)).find_where(pixel => pixel.is_inked)
}

test "the traced line is the outline of the view from the guess, all the way round" {
  var trek = Trek(1)
  pass = trek.scene.spot
  guess = each(pass, Spot { east: pass.east + 700, north: pass.north - 400 })
  trek.move_guess(guess.east - trek.guess.east, guess.north - trek.guess.north)
  trek.mark_guess()
  for _ in 0..6 {
    trek.pan(60)

    // It's tall enough to hold the skyline from down in a valley.
    lens = Lens(trek.gaze, 60, 96)
    var traced = Picture(30, 48), painted = Picture(30, 48)
    trace_guessed_skyline(edit traced, trek, lens, :paint)
    panorama.paint(
      edit painted,
      trek.range().ground,
      panorama.Scene { ..trek.scene, spot: guess },
      lens,
    )

    horizon = lens.y_of(0)
    outline = List.filled_by(60, x => min(top_inked(painted, x) else horizon, horizon))
    for x in 1..60 {
      expect traced.at(x, outline[x]).is_inked
      expect top_inked(traced, x) == min(outline[x], outline[x - 1] + 1)
    }
  }
}

test "a skyline that's too high for the picture is dashed along its top" {
  var traced = Picture(4, 2), frame = Frame.new((4, 2))
  trek = Trek(1)
  trace_guessed_skyline(edit traced, trek, Lens(trek.gaze.tilted(-99), 8, 4), :paint)
  traced.draw(edit frame, :ink)
  expect frame.text().trim_end() == "▀ ▀"
}
