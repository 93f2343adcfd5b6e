import ./samples { at, classic, classic_times, example_with }

const exact = Windows.exactly(classic_times)

fn is_accepted(windows: Windows, changes: [(Str, Str)] = []) -> Bool {
  Plan.of(example_with(changes), classic, windows) is not none
}

test "a sound plan is accepted, even at the very edges of the time allowed" {
  expect is_accepted(exact)
  change =
    each(("Fri 18:00", "Fri 19:00"), ("10:00-13:00", "10:00-11:15"), ("10:00-13:00", "11:15-13:00"))
  expect is_accepted(exact, [change])
}

test "a plan that's a minute out is refused" {
  change = each(
    ("Fri 18:00", "Fri 19:01"),
    ("10:00-13:00", "10:00-11:14"),
    ("10:00-13:00", "11:16-13:00"),
    ("Sat 11:30", "Sat 11:04"),
    ("23:00-07:00", "23:00-08:01"),
  )
  expect not is_accepted(exact, [change])
}

test "stages out of order, and a window that ends before it begins, are refused" {
  expect not is_accepted(Windows.exactly(Times { ..classic_times, first_fold: at("Sat 08:00") }))
  expect not is_accepted(Windows {
    ..exact,
    latest: Times { ..classic_times, mix: at("Sat 08:00") },
  })
}

test "a window is refused if the starter isn't ripe at one end of it" {
  expect is_accepted(Windows { ..exact, latest: Times { ..classic_times, feed: at("Fri 19:30") } })
  expect not is_accepted(Windows {
    ..exact,
    latest: Times { ..classic_times, feed: at("Fri 22:45") },
  })
}

test "a window is refused if only its far end overproofs" {
  no_dinner = [("busy Sat 19:30-22:00", "")]
  for (end, is_safe) in [("Sat 19:00", true), ("Sat 21:00", false)] {
    windows = Windows { ..exact, latest: Times { ..classic_times, chill: at(end) } }
    expect is_accepted(windows, no_dinner) == is_safe
  }
}
