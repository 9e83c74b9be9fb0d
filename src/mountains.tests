import ./angle { degree }

fn from_seed(seed: Int) -> Mountains {
  var rng = random.new(seed)
  invent(edit rng)
}

test "every mapped peak is a summit of the terrain, as high as the map says" (seed: Int) {
  range = from_seed(seed)
  for peak in range.peaks {
    expect range.ground.height_at(peak.spot.point()) == F64(peak.height)
    for degrees in 0..360 by 15 {
      for distance in [50.0, 300.0, 1_000.0] {
        nearby = peak.spot.point() + terrain.direction(degrees * degree) * distance
        expect range.ground.height_at(nearby) < F64(peak.height)
      }
    }
  }
}

test "the map's edge is under the clouds all the way round" (seed: Int) {
  ground = from_seed(seed).ground
  for meters in 0..=20_000 by 50 {
    along = F64(meters)
    edge = [vec2(along, 0.0), vec2(along, 20_000.0), vec2(0.0, along), vec2(20_000.0, along)]
    expect edge.all(point => ground.height_at(point) < terrain.cloud_top)
  }
}

test "a seed always gives the same mountains" {
  range = from_seed(1)
  expect range == from_seed(1) and range != from_seed(2)
}
