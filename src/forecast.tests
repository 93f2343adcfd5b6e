import ./dough { degree }
import ./samples { at, classic, classic_times, example_with }

fn batch(method: Method, changes: [(Str, Str)] = []) -> Batch {
  Batch.of(example_with(changes), method) else panic("the example can be weighed")
}

fn Batch.proof(self) -> Int { @forecast(classic_times).last_load.proof }

test "the classic overnight method makes good bread, and overproofs without the fridge" {
  expect batch(classic).forecast(classic_times).is_good()
  expect batch(Method { ..classic, cold_rest: :skip })
    .forecast(classic_times).last_load
    .is_overproofed()
}

test "the mix's temperature is weighted by the heat that each part holds" {
  steady = [("19C at 05:00", "20C at 05:00"), ("22C at 16:00", "20C at 16:00")]

  // 620 g of water at 30C meets 1,000 g of flour and the starter's 100 g of water, at 20C.
  expect batch(classic, steady).dough_at(classic_times, classic_times.mix).temperature == 25_398
}

test "less starter, cooler water, more salt, a colder fridge and smaller loaves each slow it" {
  usual = batch(classic).proof()
  expect batch(Method { ..classic, share: 10 }).proof() < usual
  expect batch(Method { ..classic, water: 18 * degree }).proof() < usual
  expect batch(classic, [("salt 20g", "salt 25g")]).proof() < usual
  expect batch(classic, [("fridge 4C", "fridge 2C")]).proof() < usual
  expect batch(classic, [("loaves 2", "loaves 4"), ("holds 1", "holds 2")]).proof() < usual
}

test "a loaf that waits for the oven keeps proofing" {
  forecast = batch(classic).forecast(classic_times)
  expect forecast.last_load.proof > forecast.first_load.proof
  expect forecast.last_load == batch(classic).dough_at(classic_times, at("Sun 09:30"))
}

test "dough that's chilled in bulk warms up again once it's shaped" {
  cold_bulk = batch(Method { ..classic, cold_rest: :bulk })
  times = Times { ..classic_times, chill: at("Sat 15:00"), shape: at("Sun 07:00") }
  expect cold_bulk.dough_at(times, at("Sun 07:00")).temperature < 5 * degree
  expect cold_bulk.dough_at(times, at("Sun 09:00")).temperature > 11 * degree
}

test "a young starter, an early shaping or an early chill makes poor bread" {
  times = each(
    Times { ..classic_times, feed: at("Sat 07:00") },
    Times { ..classic_times, shape: at("Sat 12:00") },
    Times { ..classic_times, shape: at("Sat 15:30"), chill: at("Sat 15:50") },
  )
  expect not batch(classic).forecast(times).is_good()
}
