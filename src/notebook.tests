import ./terrain { center }

// From the center, these are due north, due east and south-west.
fn three_peaks() -> List<Peak> {
  [(10_000, 15_000), (16_000, 10_000), (6_000, 6_000)].map(((east, north)) => {
    Peak { name: "Any", shape: :horn, spot: Spot { east, north }, height: 5_000 }
  })
}

// Exact sightings from the center, on a dial that has north at this reading.
fn from_center(north: Reading) -> Notebook {
  var notebook = Notebook()
  for (peak, degrees) in [(2, 225), (0, 0), (1, 90)] {
    notebook.record(Sighting { peak, reading: angle.turn(north, degrees * degree) })
  }

  notebook
}

test "gaps run to the right, all the way round" {
  gaps = from_center(300 * degree).gaps(three_peaks(), center)
  expect gaps.map(gap => (gap.from, gap.to, gap.measured / degree))
    == [(1, 2, 135), (2, 0, 135), (0, 1, 90)]
}

test "at the right spot the angles fit and the arms meet the peaks, wherever north is" (
  north: Reading,
) {
  notebook = from_center(north)
  expect notebook.gaps(three_peaks(), center).map(gap => gap.misfit()) == [0, 0, 0]
  expect notebook.arms(three_peaks(), center) == [225 * degree, 0, 90 * degree]
}

test "at any other spot, some angle doesn't fit" (spot: Spot) {
  gaps = from_center(0).gaps(three_peaks(), spot)
  expect spot.distance_to(center) < 100 or gaps.any(gap => gap.misfit().abs() > degree)
}

test "a new name for a summit replaces the old, even across the dial's 0" {
  var notebook = from_center(0)
  notebook.record(Sighting { peak: 1, reading: angle.full_circle - 1 })
  expect notebook.sightings.map(sighting => sighting.peak) == [2, 1]
}

test "erasing takes the nearest sighting, and one sighting makes no angle" {
  var notebook = from_center(0)
  notebook.erase_nearest(340 * degree)
  expect notebook.sightings.map(sighting => sighting.peak) == [2, 1]

  notebook.erase_nearest(0)
  expect notebook.gaps(three_peaks(), center).is_empty()

  notebook.erase_nearest(0)
  notebook.erase_nearest(0)
  expect notebook.arms(three_peaks(), center).is_empty()
}
