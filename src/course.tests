import ./clock { day }
import ./dough { Temperature }
import ./forecast { Method }
import ./samples { Lateness, at, classic, classic_times, example_batch, pick }
import ./schedule { ColdRest, Windows }

// Follows the loaves that are made at each of those times, from their last task before the bake.
fn may_bake(batch: Batch, choices: [Times], bake: Minute) -> Bool {
  task: Task = if batch.routine.cold_rest is :shaped { :chill } else { :shape }
  arrivals = choices.sorted_by(times => times.at(task)).map(times => {
    loaf = batch.dough_at(times, times.at(task))
    Arrival {
      at: times.at(task),
      spread: Spread.of(if task is :shape { loaf.shaped() } else { loaf }),
    }
  })

  at_shaping = choices.map(times => batch.forecast(times).at_shaping).min_by(dough => dough.gas)
    else panic("there's a choice")
  Course(batch, task, arrivals, bake + day).may_bake(bake, at_shaping)
}

fn bakes_well(batch: Batch, times: Times) -> Bool {
  forecast = batch.forecast(times)
  is_ready_to_bake(forecast.first_load, forecast.at_shaping)
    and not forecast.last_load.is_overproofed()
}

type Loads = Int where 1 <= it <= 16

test "loaves are only given up on if none bakes well, and a single loaf always is if it doesn't" (
  cold_rest: ColdRest,
  water: Temperature,
  loads: Loads,
  widths: [u8; 7],
  latenesses: [Lateness; 3],
) {
  batch =
    example_batch(Method { ..classic, cold_rest, water }, [("loaves 2", "loaves {loads}"[..])])
  var windows = Windows.exactly(match cold_rest {
    :skip => Times { ..classic_times, shape: at("Sat 13:00"), bake: at("Sat 17:30") }
    :shaped => Times { ..classic_times, shape: at("Sat 13:00") }
    :bulk => Times { ..classic_times, chill: at("Sat 13:00"), shape: at("Sun 02:00") }
  })

  for task in [Task.shape, :chill, :bake] { windows.latest.at(task) += widths[Int(task)] }
  bake = pick(windows, latenesses[0]).bake
  choices = latenesses.map(lateness => Times { ..pick(windows, lateness), bake })
  for times in choices {
    expect may_bake(batch, [times], bake) == bakes_well(batch, times)
    expect may_bake(batch, choices, bake) or not bakes_well(batch, times)
  }
}

test "a loaf is given up on if it's chilled too soon or too late" {
  (chill, is_good) = each(("Sat 14:00", false), ("Sat 18:00", true), ("Sat 22:00", false))
  times = Times { ..classic_times, shape: at("Sat 13:00"), chill: at(chill) }
  expect may_bake(example_batch(classic), [times], times.bake) == is_good
}

test "a slow loaf and a fast one are given up on together, if neither could wait for the last load" {
  (slow, fast) = (
    Times { ..classic_times, mix: at("Sat 11:00"), shape: at("Sat 15:00"), bake: at("Sat 18:00") },
    Times { ..classic_times, mix: at("Sat 07:00"), shape: at("Sat 14:00"), bake: at("Sat 18:00") },
  )
  method = Method { ..classic, cold_rest: :skip }
  expect may_bake(example_batch(method), [slow, fast], slow.bake)

  six_loads = example_batch(method, [("loaves 2", "loaves 6")])
  expect not six_loads.forecast(slow).last_load.is_overproofed()
  expect not may_bake(six_loads, [slow, fast], slow.bake)
}
