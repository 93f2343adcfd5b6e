// Follows many doughs at once from one task to the next, so that sieve.stet can rule them all out
// together. They may have had the task at different times, so each joins the Course as an Arrival.
// From then on it stays within the Course's Spread, between a slowest dough and a fastest.
import ./clock { Minute }
import ./dough { Dough, Spread, most_proof }
import ./forecast { Batch, Step, is_ready_to_bake, least_proof }
import ./kitchen { step_of }
import ./schedule { Task, Times, preheat_minutes }

part proofs/course

// Doughs that have the task at that time, as they are just after it.
pub data Arrival { at: Minute, spread: Spread }

// It has a spread for each step up to `until`, or until every dough has overproofed.
pub type Course {
  pub readonly batch: read Batch,
  pub readonly task: Task,
  pub readonly until: Minute,
  from: Int,
  spreads: List<Spread>,
}
  claim is_unbroken(@batch, @task, @from, @spreads)
  claim @from + @spreads.size > step_of(@until)
    or @spreads[@spreads.size - 1].slowest.is_overproofed()

// Takes the arrivals from the first to the last.
pub fn Course.new(batch: Batch, task: Task, arrivals: [Arrival], until: Minute) -> Course {
  require not arrivals.is_empty()
  claim result.batch == batch and result.task == task and result.until == until
  claim every arrival in arrivals { takes_in(result.from, result.spreads, arrival) }

  from = step_of(arrivals[0].at)
  var spreads: List<Spread> = [arrivals[0].spread]
  for arrival in arrivals {
    invariant is_unbroken(batch, task, from, spreads)

    index = step_of(arrival.at) - from
    while spreads.size <= index { add_step(batch, task, from, edit spreads) }

    if index != spreads.size - 1 { panic("the arrivals are in order") }
    spreads[index] = spreads[index].join(arrival.spread)
  }

  while from + spreads.size <= step_of(until)
      and not spreads[spreads.size - 1].slowest.is_overproofed() {
    add_step(batch, task, from, edit spreads)
  }

  Course { batch, task, until, from, spreads }
}

fn add_step(batch: Batch, task: Task, from: Int, edit spreads: List<Spread>) {
  last = spreads.size - 1
  spreads.push(batch.step_after(task, spreads[last], from + last))
}

// Returns none if every dough that has arrived by then is overproofed.
pub fn Course.at(self, at: Minute) -> Spread? {
  require at <= @until
  claim every times: Times {
    if @follows(times, at) {
      loaf = @batch.loaf_after(@task, times, step_of(at))
      if result is some(spread) { spread.holds(loaf) } else { loaf.is_overproofed() }
    }
  } by {
    course_keeps_hold(self, times, at, step_of(at))
  }

  @spreads.get(step_of(at) - @from)
}

// Whether any of the loaves could be ready for the first load, and last until the last one. None of
// them had less gas when it was shaped than `at_shaping` has.
pub fn Course.may_bake(self, bake: Minute, at_shaping: Dough) -> Bool {
  spec last_load = bake + 45 * @batch.routine.oven_loads
  claim every times: Times {
    if not result and @follows(times, last_load) and max(times.at(@task), times.shape) <= bake {
      risen = @batch.dough_at(times, times.shape)
      risen.gas < at_shaping.gas
        or not is_ready_to_bake(@batch.dough_at(times, bake + 45), risen)
        or @batch.dough_at(times, last_load).is_overproofed()
    }
  } by {
    loaf_keeps_pace(self, times, last_load, step_of(bake + 45), step_of(last_load))
    forecast.loaf_only_proofs(@batch, times, step_of(bake + 45), step_of(last_load))
  }

  first = @at(bake + preheat_minutes) else return false
  last = @at(@batch.last_load(Times.all_at(bake))) else return false

  // A loaf that's ready gains at least what the slowest does, while it waits for the oven.
  gain = last.slowest.proof - first.slowest.proof
  is_ready_to_bake(first.fastest, at_shaping)
    and max(first.slowest.proof, least_proof) + gain <= most_proof
}
