import ./angle { degree }
import ./app { App }
import ./hiker { face, play, press, readout }

test "a jump wraps round, and passes over a stop only if it's exactly under the crosshair" {
  expect next_stop([9, 5, 6], 5, :right) == 6 and next_stop([9, 5, 6], 5, :left) == 9
  expect next_stop([9, 5, 6], 9, :right) == 5 and next_stop([9, 5, 6], 9, :left) == 6
  expect next_stop([5, 5], 5, each(Side.all)) is none
}

test "with no other stop, a jump changes nothing" {
  var app = App(31)
  press(edit app, each("", "+wwd", "ww3 "))
  before = copy app
  press(edit app, each("]", "[", "p"))
  expect app == before
}

test "before a guess, the stops are the sightings and the pin" {
  var app = hiker.with_four_stops()
  for (key, due) in [("]", 17), ("]", 127), ("]", 200), ("]", 288), ("[", 200)] {
    expect readout(play(edit app, key)) == "{due}.0°" and app.trek.reading() == due * degree
  }
}

test "after a guess, the stops are just the summits in sight" {
  var app = hiker.with_four_stops()
  press(edit app, "\t\r d")
  for due in ["16.7°", "45.7°", "127.0°", "224.8°", "288.3°", "16.7°"] {
    expect readout(play(edit app, "]")) == due
  }
}

test "on the map, a jump does nothing" {
  var app = hiker.with_four_stops()
  press(edit app, each("\t", "\t\r\t"))
  before = copy app
  press(edit app, each("]", "[", "p"))
  expect app == before
}

test "a jump keeps the zoom, and aims as zooming does" {
  zoom = each("", "+", "+++")
  var app = hiker.with_four_stops(), by_hand = copy app
  press(edit app, "{zoom}ww]")
  face(edit by_hand, 17)
  press(edit by_hand, zoom)
  expect app == by_hand
}

test "a jump finds a sighting exactly, even one that the bare eye can't pan to" {
  var app = App(31)
  face(edit app, 127)
  press(edit app, "5")
  face(edit app, 225)
  press(edit app, "+++AA2")
  hiker.move_marker(edit app, 1_500, -1_300)
  table = play(edit app, "").text()
  expect table.lines().count(line => line.contains(" → ") and line.ends_with(" 0.0°")) == 2
  expect play(edit app, "\t---]]2\t").text() == table
}

test "the dial never reads 360.0°" {
  var app = App(31)
  press(edit app, "\t\r]+++")
  app.trek.pan((360 * degree - app.trek.reading()) * 8 / degree)
  expect app.trek.reading() > 360 * degree - degree / 20
  expect readout(play(edit app, "")) == "0.0°"
}
