// A second, plain planner, to tell whether a refusal is deserved and gives the right reason. It
// shares nothing with the search. It uses ordinary methods, and does each task as soon as the dough
// is ready and the baker is free.
import ./bakers { Baker }
import ./clock { Minute, hour }
import ./dough { degree, percent }
import ./forecast { Batch, Method }
import ./plan { Plan }
import ./recipe { Build }
import ./schedule { ColdRest, Routine, Task, Times, Windows }
import ./starter

// The search may miss a plan that barely fits, so these have to have windows this wide.
const room = 30

pub fn roomy_plan(baker: Baker, cold_rest: ColdRest) -> Plan? {
  request = baker.request()
  (batch, windows) = try first_timetable(baker, cold_rest, (batch, windows) => {
    Plan.of(request, batch.method, windows) is not none
      and [windows.earliest, windows.latest].all(times => batch.forecast(times).is_good())
  })

  Plan.of(request, batch.method, windows)
}

// Whether an ordinary timetable fits the baker's hours, but overproofs.
pub fn overproofs(baker: Baker, cold_rest: ColdRest) -> Bool {
  first_timetable(baker, cold_rest, (batch, windows) => {
    [windows.earliest, windows.latest].all(times => {
      forecast = batch.forecast(times)
      starter.is_ripe(forecast.starter) and forecast.last_load.is_overproofed()
    })
  }) is not none
}

fn first_timetable(
  baker: Baker,
  cold_rest: ColdRest,
  is_wanted: fn(Batch, Windows) -> Bool,
) -> (Batch, Windows)? {
  request = baker.request()
  for (share, dilution) in [(20, 5), (20, 21), (10, 5), (10, 21)] {
    method = Method { build: Build { share, dilution }, water: 24 * degree, cold_rest }
    batch = Batch.of(request, method) else continue
    for feed in baker.start.round_up(room)..request.ready.to by room {
      if not baker.is_free(feed, batch.routine.minutes(:feed) + room) { continue }
      windows = watch_the_dough(baker, batch, feed, request.ready.to) else continue
      if is_wanted(batch, windows) { return (batch, windows) }
    }
  }

  none
}

fn watch_the_dough(baker: Baker, batch: Batch, feed: Minute, deadline: Minute) -> Windows? {
  var windows = Windows.exactly(Times.all_at(deadline)), at = feed
  for task in batch.routine.tasks() {
    while not (can_start(baker, batch, task, at)
        and is_due(baker, batch, windows.earliest, task, at)) {
      at += room
      if at > deadline { return none }
    }

    windows.earliest.at(task) = at
    windows.latest.at(task) = at + room
    at += room + batch.routine.gap(task)
  }

  windows
}

fn can_start(baker: Baker, batch: Batch, task: Task, at: Minute) -> Bool {
  (task != :bake or baker.wants_bread_at(at + batch.routine.gap(:bake)))
    and baker.is_free(at, batch.routine.minutes(task) + room)
}

fn is_due(baker: Baker, batch: Batch, times: Times, task: Task, at: Minute) -> Bool {
  match (task, batch.method.cold_rest) {
    (:feed | :first_fold | :second_fold, _) => true
    (:mix, _) => batch.starter_at(times, at).gas >= 110 * percent
    // Chilled dough stays in the fridge until the bread is nearly wanted.
    (:shape, :bulk) if at < baker.due() - 5 * hour => false
    (:shape, _) => batch.dough_at(times, at).gas >= 40 * percent
    (:chill, :bulk) => batch.dough_at(times, at).gas >= 30 * percent
    (:chill, _) => batch.dough_at(times, at).proof >= 48 * percent
    (:bake, _) => batch.dough_at(times, at + schedule.preheat_minutes).proof >= 70 * percent
  }
}

// Whether the fastest dough would be proofed enough, if each task after the mix were left as late
// as it can be. If not, nothing rises in time.
pub fn could_rise(baker: Baker, cold_rest: ColdRest) -> Bool {
  request = baker.request()
  var times =
    last_chances(baker, Routine { cold_rest, oven_loads: baker.loads() }) else return false
  last_mix = times.mix

  // A bulk dough could have its cold rest at any time, so give it none.
  if cold_rest == :bulk { times.chill = times.shape }
  for dilution in [3, 5, 11, 21] {
    method = Method { build: Build { share: 40, dilution }, water: 36 * degree, cold_rest }
    batch = Batch.of(request, method) else continue
    for feed in baker.start.round_up(5)..last_mix by 5 {
      if not baker.is_free(feed, 10) { continue }
      for mix in feed + 10..=last_mix by 5 {
        (times.feed, times.mix) = (feed, mix)
        jar = batch.starter_at(times, mix)
        if starter.is_past_its_peak(jar) { break }
        if not (starter.is_ripe(jar) and baker.is_free(mix, 20)) { continue }
        if batch.forecast(times).last_load.proof >= 65 * percent { return true }
      }
    }
  }

  false
}

fn last_chances(baker: Baker, routine: Routine) -> Times? {
  var at = (baker.due() + baker.patience) / 5 * 5
  var times = Times.all_at(at)
  for task in reverse routine.tasks() {
    at -= routine.gap(task)
    while not (baker.is_free(at, routine.minutes(task))
        and (task != :bake or baker.wants_bread_at(at + routine.gap(:bake)))) {
      at -= 5
      if at < baker.start { return none }
    }

    times.at(task) = at
  }

  times
}
