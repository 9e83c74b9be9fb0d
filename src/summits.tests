import ./peaks { Peak }
import ./terrain { Terrain }

test "tops in a line are listed from the highest in the view, without those that are covered" {
  heights = [4_200, 4_300, 4_900, 4_500, 5_800, 4_500, 4_500]
  tables = List.filled_by(peak_count, id => Peak {
    name: "{id}",
    shape: :mesa,
    spot: Spot { east: 10_300, north: 2_500 * (id + 1) },
    height: heights[id],
  })

  ground = Terrain(point => {
    table = tables.first_where(peak => (point - peak.spot.point()).length() < 500.0)
    F64(table?.height else 4_000)
  })

  tops = tops_at(Mountains { ground, peaks: tables }, Spot { east: 10_000, north: 0 }, 0)
  expect tops.map(top => top.peak) == [4, 2, 0]
}
