import ./clock { Period }

const cold_proof = Routine { cold_rest: :shaped, oven_loads: 1 }

const times = Times {
  feed: 0,
  mix: 600,
  first_fold: 660,
  second_fold: 700,
  shape: 1000,
  chill: 1050,
  bake: 2000,
}

fn busy(from: Minute, to: Minute) -> Diary { Diary { blocked: [Period { from, to }] } }

test "a task that starts at the very end of its window has to finish in time" {
  windows = Windows { earliest: times, latest: Times { ..times, mix: 620 } }
  expect windows.avoid(busy(640, 660), cold_proof)
  expect not windows.avoid(busy(639, 660), cold_proof)
}

test "the baker is needed until the last load leaves the oven" {
  diary = busy(2090, 2200)
  expect Windows.exactly(times).avoid(diary, cold_proof)
  expect not Windows.exactly(times).avoid(diary, Routine { ..cold_proof, oven_loads: 2 })
}

test "a window can't be so wide that a late task runs into an early next one" {
  expect Windows { earliest: times, latest: Times { ..times, shape: 1030 } }.are_in_order(
    cold_proof
  )
  expect not Windows { earliest: times, latest: Times { ..times, shape: 1031 } }.are_in_order(
    cold_proof
  )
}

test "the cold rest decides where the fridge comes" {
  early_chill = Windows.exactly(Times { ..times, chill: 800 })
  expect early_chill.are_in_order(Routine { cold_rest: each(:bulk, :skip), oven_loads: 1 })
  expect not early_chill.are_in_order(cold_proof)
}
