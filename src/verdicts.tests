// What the screen tells her of her sightings, after a guess. debrief.tests tries the rule alone.
import ./angle { degree }
import ./app { App }
import ./hiker { at_pass, face, keys_to_face, play, press }
import ./peaks
import ./summits
import ./survey
import ./terrain
import ./trek { Trek }

test "after a guess, the screen says which summits she misread" {
  var app = App(1)
  [first, second, third, ..] =
    summits.in_sight_from(app.trek.range(), app.trek.scene.spot) else panic("too few")
  press(edit app, keys_to_face(app.trek, first.bearing) + "{first.peak + 1}")
  before = play(edit app, keys_to_face(app.trek, second.bearing) + "{third.peak + 1}").text()
  after = play(edit app, "\t\r").text()

  real_name = "{second.peak + 1} {app.trek.range().peaks[second.peak].name}"
  expect before.count(real_name) == 0 and after.count(real_name) == 2
  expect after.contains("{first.peak + 1}? was right")
  expect after.contains("{third.peak + 1}? was {real_name}")
  expect after.contains("{terrain.center.distance_to(app.trek.scene.spot).with_commas()} m off")
}

test "a wide table can be named anywhere along its top, but not beside it" {
  (degrees, key, verdict) = each(
    (233, "4", "4? was right, 8.3° off"),
    (233, "3", "3? was 4 Orsa Table"),
    (260, "4", "4? was no mapped summit"),
  )
  var app = at_pass(6, 2)
  face(edit app, degrees)
  expect play(edit app, "{key}\t\r").text().contains(verdict)
}

test "two names that are swapped are each put down to the other peak" {
  var app = App(5)
  face(edit app, 106)
  press(edit app, "5")
  face(edit app, 111)
  screen = play(edit app, "2\t\r").text()
  expect screen.contains("5? was 2 Lumo Table") and screen.contains("2? was 5 Brenn Dome")
}

test "beside another summit, a name is right if it's the nearest, on its top, or within 2°" {
  (seed, pass, degrees, key, verdict) = each(
    (5, 1, 100, "2", "2? was right, 5.6° off"),
    (5, 1, 116, "5", "5? was right, 4.9° off"),
    (5, 1, 109, "2", "2? was right, 3.4° off"),
    (103, 5, 152, "7", "7? was right, 0.6° off"),
  )
  var app = at_pass(seed, pass)
  face(edit app, degrees)
  expect play(edit app, "{key}\t\r").text().contains(verdict)
}

// What she should be told if she gives this name to what's under the crosshair.
fn due_verdict(trek: Trek, named: peaks.PeakId) -> Text {
  (range, from, aim) = (trek.range(), trek.scene.spot, trek.gaze.heading)
  offs = range.peaks.map(peak => angle.offset(aim, from.bearing_to(peak.spot)).abs())
  tops = survey.painted_tops(range, from, aim)
  near =
    summits.in_sight_from(range, from).map(seen => seen.peak).filter(id => offs[id] <= 6 * degree)
  is_nearest = near.all(id => offs[id] >= offs[named])
  if tops.has(named) or (near.has(named) and (offs[named] <= 2 * degree or is_nearest)) {
    return "right, {angle.in_degrees(offs[named])} off"
  }

  other = tops.last() else near.min_by(id => offs[id]) else return "no mapped summit"
  "{other + 1} {range.peaks[other].title()}"
}

fn check_verdict(trek: Trek, named: peaks.PeakId) {
  var app = App { trek, focus: :map }
  app.trek.name_summit(named)
  app.trek.mark_guess()
  expect play(edit app, "").text().contains("{named + 1}? was {due_verdict(trek, named)}")
}

test "wherever she aims, a sighting is judged by the tops under the crosshair" (seed: Int) {
  set_time_limit(120s)
  var rng = hiker.dice(seed)
  for start in hiker.at_every_pass(seed) {
    var trek = copy start
    tops = List.filled_by(360, degrees => {
      survey.painted_tops(trek.range(), trek.scene.spot, trek.bearing_of(degrees * degree))
    })

    // She names each top from just inside and outside its edges, and now and then names at random.
    for degrees in 0..360 {
      (left, right) = (tops[(degrees + 359) % 360], tops[(degrees + 1) % 360])
      for id in 0..peaks.peak_count {
        if left.has(id) != right.has(id) or rng.below(200) == 0 { check_verdict(trek, id) }
      }

      trek.pan(1)
    }
  }
}

test "between two close summits, each name is judged as the plain model judges it" {
  set_time_limit(120s)
  (seed, pass, first, names) = each((5, 1, 99, [1, 4]), (103, 5, 145, [4, 6]), (20, 1, 328, [5, 6]))
  var trek = at_pass(seed, pass).trek
  for degrees in first..first + 20 {
    trek.pan(degrees - trek.reading() / degree)
    for named in names { check_verdict(trek, named) }
  }
}
