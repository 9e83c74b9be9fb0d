// How the next trek gets its seed.
import ./hiker { at_pass, play, press }

// The trek that Enter starts from this one's summary.
fn next_trek(finished: App) -> Trek {
  var app = App { ..finished, card: :summary }
  press(edit app, "\r")
  expect app.card is none
  app.trek
}

test "new mountains aren't always the same, and their summary's seed walks them again" {
  set_time_limit(120s)
  var finished = at_pass(31, 5)
  press(edit finished, "\t\r")
  treks = List.filled_by(3, _ => next_trek(finished))
  seeds = Set.of(treks.map(trek => trek.seed))
  expect seeds.size > 1 and not seeds.has(31)
  for trek in treks {
    var app = App { trek }
    summary = play(edit app, "\t\rn".repeat(5)).text()
    seed = summary.cut_text("--seed ").1?.words().first()?.to_int() else panic("there's no seed")
    expect Trek(seed) == trek
  }
}

test "Enter takes the seed that's drawn, and draws again if that's the one she has just walked" {
  for _ in 0..each(0, 1, 3) { Random.below.answer_next(6) }
  Random.below.answer_next(17)
  expect next_trek(App(6)) == Trek(17)
}
