import ./samples { at, classic, classic_times, example_with, having_done, under_way, usual_feed }

const exact = Windows.exactly(classic_times)

fn is_accepted(windows: Windows, changes: [(Str, Str)] = []) -> Bool {
  Plan.of(example_with(changes), classic, windows) is not none
}

test "a sound plan is accepted, even at the very edges of the time allowed" {
  expect is_accepted(exact)
  change =
    each(("Fri 18:00", "Fri 19:00"), ("10:00-13:00", "10:00-11:15"), ("10:00-13:00", "11:15-13:00"))
  expect is_accepted(exact, [change])
}

test "a plan that's a minute out is refused" {
  change = each(
    ("Fri 18:00", "Fri 19:01"),
    ("10:00-13:00", "10:00-11:14"),
    ("10:00-13:00", "11:16-13:00"),
    ("Sat 11:30", "Sat 11:04"),
    ("23:00-07:00", "23:00-08:01"),
  )
  expect not is_accepted(exact, [change])
}

test "stages out of order, and a window that ends before it begins, are refused" {
  expect not is_accepted(Windows.exactly(Times { ..classic_times, first_fold: at("Sat 08:00") }))
  expect not is_accepted(Windows {
    ..exact,
    latest: Times { ..classic_times, mix: at("Sat 08:00") },
  })
}

test "a window is refused if the starter isn't ripe at one end of it" {
  expect is_accepted(Windows { ..exact, latest: Times { ..classic_times, feed: at("Fri 19:30") } })
  expect not is_accepted(Windows {
    ..exact,
    latest: Times { ..classic_times, feed: at("Fri 22:45") },
  })
}

test "a window is refused if only its far end overproofs" {
  no_dinner = [("busy Sat 19:30-22:00", "")]
  for (end, is_safe) in [("Sat 19:00", true), ("Sat 21:00", false)] {
    windows = Windows { ..exact, latest: Times { ..classic_times, chill: at(end) } }
    expect is_accepted(windows, no_dinner) == is_safe
  }
}

// Fed while asleep, mixed too soon with water at an odd temperature, and shaped while out.
fn careless(start: Str = "Sat 18:00") -> Request {
  done =
    having_done([("Sat 04:00", usual_feed), ("Sat 07:03", :mix(24_500)), ("Sat 12:01", :shape)])
  under_way(example_with([("Fri 18:00", start)]), done)
}

const as_mixed = Method { build: none, water: 24_500, cold_rest: :shaped }
const the_rest = classic_times.with_done(careless().done)

test "what's done needn't have kept the rules" {
  plan = Plan.of(careless(), as_mixed, Windows.exactly(the_rest)) else panic("what's left is safe")
  expect not starter.is_ripe(plan.batch.forecast(the_rest).starter)
  expect plan.batch.weights.starter_grams() == 200
}

test "a plan that moves or changes what's done is refused" {
  moved = Times { ..the_rest, shape: the_rest.shape + 1 }
  windows = each(Windows.exactly(moved), Windows { earliest: the_rest, latest: moved })
  expect Plan.of(careless(), as_mixed, windows) is none

  method = each(
    Method { ..as_mixed, water: 24_000 },
    Method { ..as_mixed, build: classic.build },
    Method { ..as_mixed, cold_rest: :bulk },
  )
  expect Batch.of(careless(), method) is none
}

test "what's left can't come before `start`" {
  expect Plan.of(careless("Sat 18:01"), as_mixed, Windows.exactly(the_rest)) is none
}
