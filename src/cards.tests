// The instructions, the question before quitting, and the summary.
import ./hiker { at_pass, play, render }

test "the mist waits for the help to be closed, and then lifts" {
  var app = App(1), session = ui.Session.new((80, 24))
  session.send_keys("?")
  expect render(edit session, edit app).text().contains("no compass")
    and session.next_timeout() is none

  session.send_keys("\r")
  misty = render(edit session, edit app).runs()
  while session.next_timeout() is some(wait) {
    session.advance(wait)
    _ = render(edit session, edit app)
  }

  expect app.mist == 0 and render(edit session, edit app).runs() != misty
}

test "at 80 by 24, the instructions mention the route, and can be read to their end" {
  var app = App(6)
  screen = play(edit app, "?").text()
  expect screen.contains("You've climbed all day") and screen.contains("enter look around")
  expect screen.contains("Route    Dots on the open map join your real passes, once guessed.")
}

test "q asks first if there's work to lose" {
  (typed, quits) =
    each(("q", true), ("1qq", false), ("1qny", false), ("\t\rnq", false), ("1qy", true))
  var app = App(1), session = ui.Session.new((80, 24))
  session.send_keys(typed)
  _ = render(edit session, edit app)
  expect session.has_quit() == quits
}

test "q on the help card asks first too" {
  (typed, quits) = each(("?q", true), ("\t\rn?q", false), ("1?qn", false), ("1?qy", true))
  var app = App(1), session = ui.Session.new((80, 24))
  session.send_keys(typed)
  _ = render(edit session, edit app)
  expect session.has_quit() == quits
}

test "Esc puts away the question, and ? the instructions, leaving the screen as it was" {
  (open, heading, close) = each(("q", "Give up this trek?", "\x1b"), ("?", "no compass", "?"))
  var app = App(31)
  before = play(edit app, "3").runs()
  expect play(edit app, open).text().contains(heading)
  expect play(edit app, close).runs() == before
}

// Tries every key that the screen listens for, and goes on from each new screen that it leads to.
fn check_ways_out(start: App, has_work: Bool) {
  var screens: List<App> = [start], done = 0
  while screens.get(done) is some(screen) {
    var app = copy screen, session = ui.Session.new((80, 24))
    is_asking = render(edit session, edit app).text().contains("Give up this trek?")
    var next = List<App>(), can_quit = false
    for event in session.active_events() {
      var after = copy app, trial = ui.Session.new((0, 0))
      trial.send_event(event)
      _ = render(edit trial, edit after)
      if trial.has_quit() {
        expect not has_work or (is_asking and event is :key(:char('y'), _))
      }

      if event is :key(:char('q'), _) { can_quit = trial.has_quit() or after.card is :leaving }
      next.push(App { ..app, focus: after.focus, card: after.card })
    }

    expect can_quit or is_asking
    for found in next {
      if not screens.any(seen => seen.focus == found.focus and seen.card == found.card) {
        screens.push(found)
      }
    }

    done += 1
  }
}

test "on any screen, q leads out, and no key loses her work until she has said yes" {
  (pass, has_named, has_guessed) = (each(1, 2, 5), each(false, true), each(false, true))
  var app = at_pass(6, pass)
  if has_named { app.trek.name_summit(0) }
  if has_guessed { app.trek.mark_guess() }

  is_over = pass == 5 and has_guessed
  check_ways_out(app, not is_over and (pass > 1 or has_named or has_guessed))
}

test "the summary has each pass's miss, its points and a remark" {
  var app = at_pass(31, 5)
  screen = play(edit app, "\t\rn").text()
  for row in [
    "Pass 1   1,984 m off   293  The wrong ridge.",
    "Pass 2     608 m off   784  Not far out.",
    "Pass 3   4,588 m off     0  Still lost.",
    "Pass 4   5,940 m off     0  Still lost.",
    "Pass 5   6,726 m off     0  Still lost.",
  ] {
    expect screen.contains(row)
  }
}

test "Esc puts the summary away, and leaves the last guess to look at" {
  var app = at_pass(6, 5)
  last = play(edit app, "\t\r").runs()
  expect play(edit app, "n").text().contains("--seed 6")
  expect play(edit app, "\x1b").runs() == last
}
