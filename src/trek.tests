import ./angle { degree }

test "neither the dial's 0 nor the sun is a compass" {
  var dial_quarters = Set<Int>(), sun_quarters = Set<Int>()
  planned = Trek(1).route
  for seed in 0..40 {
    trek = arrive(seed, planned, [])
    expect trek.reading() == 0
    dial_quarters.add(trek.gaze.heading / (90 * degree))
    sun_quarters.add(trek.scene.sun / (90 * degree))
  }

  expect dial_quarters.size == 4 and sun_quarters.size == 4
}

test "each pass is the next on the route, with a new dial and a new sun" {
  var trek = Trek(1)
  for day in 1..5 {
    (dial_zero, sun) = (trek.dial_zero, trek.scene.sun)
    trek.mark_guess()
    trek.walk_on()
    expect trek.scene.spot == trek.route.passes[day]
    expect trek.dial_zero != dial_zero and trek.scene.sun != sun
  }
}
