import ./dough { degree }
import ./samples { Lateness, at, classic, classic_times, example_batch, pick }
import ./schedule { Task }

fn Batch.proof(self) -> Int { @forecast(classic_times).last_load.proof }

test "the classic overnight method makes good bread, and overproofs without the fridge" {
  expect example_batch(classic).forecast(classic_times).is_good()
  expect example_batch(Method { ..classic, cold_rest: :skip })
    .forecast(classic_times).last_load
    .is_overproofed()
}

test "the mix's temperature is weighted by the heat that each part holds" {
  steady = [("19C at 05:00", "20C at 05:00"), ("22C at 16:00", "20C at 16:00")]

  // 620 g of water at 30C meets 1,000 g of flour and the starter's 100 g of water, at 20C.
  expect example_batch(classic, steady).dough_at(classic_times, classic_times.mix).temperature
    == 25_398
}

test "less starter, cooler water, more salt, a colder fridge and smaller loaves each slow a dough" {
  usual = example_batch(classic).proof()
  expect example_batch(Method { ..classic, build: Build { share: 10, dilution: 21 } }).proof()
    < usual
  expect example_batch(Method { ..classic, water: 18 * degree }).proof() < usual
  expect example_batch(classic, [("salt 20g", "salt 25g")]).proof() < usual
  expect example_batch(classic, [("fridge 4C", "fridge 2C")]).proof() < usual
  expect example_batch(classic, [("loaves 2", "loaves 4"), ("holds 1", "holds 2")]).proof() < usual
}

test "a loaf that waits for the oven keeps proofing" {
  forecast = example_batch(classic).forecast(classic_times)
  expect forecast.last_load.proof > forecast.first_load.proof
  expect forecast.last_load == example_batch(classic).dough_at(classic_times, at("Sun 09:30"))
}

test "dough that's chilled in bulk warms up again once it's shaped" {
  cold_bulk = example_batch(Method { ..classic, cold_rest: :bulk })
  times = Times { ..classic_times, chill: at("Sat 15:00"), shape: at("Sun 07:00") }
  expect cold_bulk.dough_at(times, at("Sun 07:00")).temperature < 5 * degree
  expect cold_bulk.dough_at(times, at("Sun 09:00")).temperature > 11 * degree
}

test "a young starter, an early shaping or an early chill makes poor bread" {
  times = each(
    Times { ..classic_times, feed: at("Sat 07:00") },
    Times { ..classic_times, shape: at("Sat 12:00") },
    Times { ..classic_times, shape: at("Sat 15:30"), chill: at("Sat 15:50") },
  )
  expect not example_batch(classic).forecast(times).is_good()
}

test "with no choice of times, the worst case is the forecast" (cold_rest: ColdRest) {
  tried = example_batch(Method { ..classic, cold_rest })
  expect tried.worst_case(Windows.exactly(classic_times)).proof == tried.proof()
}

test "no choice of times passes the worst case" (
  cold_rest: ColdRest,
  water: Temperature,
  widths: [u8; 7],
  lateness: Lateness,
) {
  tried =
    example_batch(Method { ..classic, build: Build { share: 10, dilution: 21 }, cold_rest, water })
  chill = if cold_rest == :bulk { at("Sat 12:00") } else { classic_times.chill }
  var windows = Windows.exactly(Times { ..classic_times, chill })
  for task in Task.all { windows.latest.at(task) += widths[Int(task)] }
  expect tried.forecast(pick(windows, lateness)).last_load.proof <= tried.worst_case(windows).proof
}

test "with hour-long windows, the worst case is close to a real one" {
  latest = Times { ..classic_times, feed: at("Fri 20:00"), mix: at("Sat 10:00") }
  windows = Windows { earliest: Times { ..classic_times, shape: at("Sat 16:00") }, latest }
  expect example_batch(classic).worst_case(windows).proof - example_batch(classic).proof()
    < 5 * percent
}
