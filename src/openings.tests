import ./samples { at, example_with }

const routine = Routine { cold_rest: :shaped, oven_loads: 2 }

test "a task can move about within its stretch of free time" {
  openings = Openings(example_with([]), routine)
  expect openings.leeway(:mix, at("Sat 09:00")) == Leeway { earlier: 120, later: 130 }
  expect openings.leeway(:mix, at("Sat 11:10"))?.is_at_edge() == true
  expect openings.leeway(:mix, at("Sat 11:05"))?.is_at_edge() == false
  expect openings.next(:mix, at("Sat 11:15")) == at("Sat 15:00")
}

test "nothing fits before the start, and odd minutes are rounded the safe way" {
  openings =
    Openings(example_with([("Fri 18:00", "Fri 18:01"), ("11:30-15:00", "11:29-15:01")]), routine)
  expect openings.next(:feed, at("Fri 12:00")) == at("Fri 18:05")
  expect openings.next(:mix, at("Sat 11:10")) == at("Sat 15:05")
}

test "the bake fits only where the bread would be ready on time" {
  openings = Openings(example_with([("10:00-13:00", "11:00-13:00")]), routine)
  expect openings.next(:bake, openings.start) == at("Sun 07:45")
  expect openings.fit(:bake, at("Sun 09:45")) and openings.next(:bake, at("Sun 09:50")) is none
}

test "a task's last chance leaves room for the tasks after it" {
  last = Openings(example_with([]), routine).last_chances()
  expect last.bake == at("Sun 09:45") and last.chill == at("Sat 22:55")
  expect last.shape == at("Sat 22:35") and last.first_fold == at("Sat 19:25")

  late = Openings(example_with([("Fri 18:00", "Sun 07:00")]), routine)
  expect late.last_chances().chill < late.start
}
