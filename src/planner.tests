import ./clock { day, hour }
import ./request_file
import ./samples { Lateness, example_with, pick }
import ./schedule { Task }

test "the example's best plan proofs overnight in the fridge, with half an hour for each task" {
  found = plans(example_with([]), ColdRest.all)
  expect found.size == 3 and found[0].batch.method.cold_rest == :shaped
  expect Task.all.all(task => found[0].windows.width(task) >= 30)
}

test "in a heat wave, a plan needs the fridge, and with a warm fridge there's none" {
  heat: List<(Str, Str)> = [("19C at 05", "31C at 05"), ("22C at 16", "34C at 16")]
  expect plans(example_with(heat), ColdRest.all).all(plan => plan.batch.method.cold_rest != :skip)
  expect plans(example_with(heat), [:skip]) fails :overproofs
  expect plans(example_with(heat + [("fridge 4C", "fridge 30C")]), ColdRest.all) fails :overproofs
}

type Celsius = Int where 15 <= it <= 32
type RiseHours = Int where 3 <= it <= 12
type SaturdayMinute = Int where 0 <= it < day
type OutingMinutes = Int where 1 <= it <= 5 * hour

// Checks the rules against the words of the file, so that it covers reading them too.
test "every plan keeps the rules, wherever in its windows the baker lands" (
  extra_flour: u8,
  kitchen: Celsius,
  rise: RiseHours,
  outings: [(SaturdayMinute, OutingMinutes); 2],
  cold_rest: ColdRest,
  lateness: Lateness,
) {
  set_time_limit(600s)
  flour = 400 + Int(extra_flour)
  var text = """
    flour {flour}
    water 351
    salt 10
    starter doubled in {rise}h at 23C fed 1:5:4
    kitchen {kitchen}C
    start Fri 21:07
    ready Sun 10:00-12:00
    asleep 23:00-07:00

    """
  for (from, length) in outings {
    text.add("busy Sat {clock.show_time(from)}-{clock.show_time(from + length)}\n")
  }

  found = plans(request_file.parse(text), [cold_rest]) catch Obstacle(_) { return }
  plan = found[0]
  weights = plan.batch.weights
  expect weights.seed.flour + weights.feed.flour + weights.mix.flour == flour
  expect weights.seed.water + weights.feed.water + weights.mix.water == 351

  times = pick(plan.windows, lateness)
  var work: List<(Int, Int)> = [
    (times.feed, 10),
    (times.mix, 20),
    (times.first_fold, 5),
    (times.second_fold, 5),
  ]
  if cold_rest == :bulk { work.push((times.chill, 5)) }
  work.push((times.shape, 20))
  if cold_rest == :shaped { work.push((times.chill, 5)) }
  work.push((times.bake, 90))

  var free_from = 4 * day + 21 * hour + 7
  for (start, minutes) in work {
    expect start >= free_from
    free_from = start + minutes
    for minute in start..free_from {
      expect 7 * hour <= minute % day < 23 * hour
      expect not outings.any(((from, length)) => from <= minute - 5 * day < from + length)
    }
  }

  expect 10 * hour <= free_from + hour - 6 * day <= 12 * hour
  expect plan.batch.forecast(times).is_good()
}
