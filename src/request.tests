import ./samples { example_with, having_done, under_way, usual_feed }

test "a request that isn't read from a file also drops the folds of a dough that has risen" {
  (start, has_risen) = each(("Sat 09:00", false), ("Sat 16:00", true))
  done = having_done([("Fri 21:30", usual_feed), ("Sat 07:30", :mix(24_000))])
  request = under_way(example_with([("Fri 18:00", start)]), done)
  expect request.has_risen == has_risen
  expect request.routine(:shaped).has(:first_fold) == not has_risen
}
