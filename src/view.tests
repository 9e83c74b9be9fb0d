// These tests play the game by its keys, with no terminal.
import extra/tui { Frame }

fn play(edit trek: Trek, typed: Str, size: (Int, Int) = (80, 24)) -> Frame {
  var session = ui.Session.new(size)
  session.send_keys(typed)
  session.render((edit provider) => with ui.View = edit provider { show(edit trek, :paint) })
}

test "panning a full circle brings back the same screen, and half of one doesn't" {
  var trek = Trek(1)
  for (zoom, key, half_circle) in [("", "d", 45), ("", "A", 180), ("+", "\x1b[D", 90)] {
    before = play(edit trek, zoom).runs()
    expect play(edit trek, key.repeat(half_circle)).runs() != before
    expect play(edit trek, key.repeat(half_circle)).runs() == before
  }
}
