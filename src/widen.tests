import ./samples { Lateness, at, classic, classic_times, example_with, pick }

fn widened() -> Plan {
  widen(Plan.of(example_with([]), classic, Windows.exactly(classic_times)) else panic("it's safe"))
}

test "every task gets a window, which stops short of the next blocked period" {
  windows = widened().windows
  expect Task.all.all(task => windows.width(task) >= 20)
  expect windows.latest.second_fold <= at("Sat 11:25")
}

test "the bread is good wherever in the windows the baker lands" (bakers: List<Lateness>) {
  plan = widened()
  for lateness in bakers {
    expect plan.batch.forecast(pick(plan.windows, lateness)).is_good()
  }
}

test "in a steady kitchen, only the ends of the windows are tried" {
  steady = example_with([("19C", "21C"), ("22C at 16", "21C at 16")])
  plan = Plan.of(steady, classic, Windows.exactly(classic_times)) else panic("it's safe")
  expect extremes(widen(plan)).size == 32
}

test "the example's kitchen turns colder than the dough, which adds a third time to shape" {
  expect extremes(widened()).size == 48
}
