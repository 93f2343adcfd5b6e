import ./clock { Period }
import ./samples { at, having_done, usual_feed }

const cold_proof = Routine { cold_rest: :shaped, oven_loads: 1 }

const times = Times {
  feed: 0,
  mix: 600,
  first_fold: 660,
  second_fold: 700,
  shape: 1000,
  chill: 1050,
  bake: 2000,
}

fn busy(from: Minute, to: Minute) -> Diary { Diary { blocked: [Period { from, to }] } }

test "a task that starts at the very end of its window has to finish in time" {
  windows = Windows { earliest: times, latest: Times { ..times, mix: 620 } }
  expect windows.avoid(busy(640, 660), cold_proof)
  expect not windows.avoid(busy(639, 660), cold_proof)
}

test "the baker is needed until the last load leaves the oven" {
  diary = busy(2090, 2200)
  expect Windows.exactly(times).avoid(diary, cold_proof)
  expect not Windows.exactly(times).avoid(diary, Routine { ..cold_proof, oven_loads: 2 })
}

test "a window can't be so wide that a late task runs into an early next one" {
  expect Windows { earliest: times, latest: Times { ..times, shape: 1030 } }.are_in_order(
    cold_proof
  )
  expect not Windows { earliest: times, latest: Times { ..times, shape: 1031 } }.are_in_order(
    cold_proof
  )
}

test "the cold rest decides where the fridge comes" {
  early_chill = Windows.exactly(Times { ..times, chill: 800 })
  expect early_chill.are_in_order(Routine { cold_rest: each(:bulk, :skip), oven_loads: 1 })
  expect not early_chill.are_in_order(cold_proof)
}

// The first fold came ten minutes after the mix, which cut its wait short.
fn after_one_fold(cold_rest: ColdRest, drops_folds: Bool) -> Routine {
  done = having_done([("Mon 00:00", usual_feed), ("Mon 10:00", :mix(24_000)), ("Mon 10:10", :fold)])
  Routine { cold_rest, oven_loads: 1, done, drops_folds }
}

test "dropping the folds keeps one that's done" {
  expect after_one_fold(:bulk, false).tasks_left() == [:second_fold, :chill, :shape, :bake]
  expect after_one_fold(:skip, true).tasks() == [:feed, :mix, :first_fold, :shape, :bake]
}

test "each task follows the one that's listed before it" {
  (cold_rest, drops_folds) = (each(ColdRest.all), each(false, true))
  routine =
    each(Routine { ..cold_proof, cold_rest, drops_folds }, after_one_fold(cold_rest, drops_folds))
  tasks = routine.tasks()
  for i, task in tasks { expect routine.before(task) == tasks.get(i - 1) }
}

test "what's done may have broken the rules, but the wait after it is kept" {
  routine = after_one_fold(:shaped, true)
  so_far = times.with_done(routine.done)
  expect so_far.keep(routine.done) and not times.keep(routine.done)
  expect Windows.exactly(so_far).avoid(busy(0, 1000), routine)
  expect Windows.exactly(Times { ..so_far, shape: at("Mon 10:35") }).are_in_order(routine)
  expect not Windows.exactly(Times { ..so_far, shape: at("Mon 10:34") }).are_in_order(routine)
}
