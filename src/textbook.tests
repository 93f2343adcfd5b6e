// A second, plain planner, to tell whether a refusal is deserved. It shares nothing with the
// search. It uses ordinary methods, and does each task as soon as the dough is ready and the baker
// is free.
import ./bakers { Baker }
import ./clock { Minute, hour }
import ./dough { degree, percent }
import ./forecast { Batch, Method }
import ./plan { Plan }
import ./schedule { ColdRest, Task, Times, Windows }

// The search may miss a plan that barely fits, so these have to have windows this wide.
const room = 30

pub fn roomy_plan(baker: Baker, cold_rest: ColdRest) -> Plan? {
  request = baker.request()
  for (share, dilution) in [(20, 5), (20, 21), (10, 5), (10, 21)] {
    method = Method { share, dilution, water: 24 * degree, cold_rest }
    batch = Batch.of(request, method) else continue
    for feed in baker.start.round_up(room)..request.ready.to by room {
      if not baker.is_free(feed, batch.routine.minutes(:feed) + room) { continue }
      windows = watch_the_dough(baker, batch, feed, request.ready.to) else continue
      plan = Plan.of(request, method, windows) else continue
      if [windows.earliest, windows.latest].all(times => batch.forecast(times).is_good()) {
        return plan
      }
    }
  }

  none
}

fn watch_the_dough(baker: Baker, batch: Batch, feed: Minute, deadline: Minute) -> Windows? {
  var windows = Windows.exactly(Times.all_at(deadline)), at = feed
  for task in batch.routine.tasks() {
    while not (can_start(baker, batch, task, at)
        and is_due(baker, batch, windows.earliest, task, at)) {
      at += room
      if at > deadline { return none }
    }

    windows.earliest.at(task) = at
    windows.latest.at(task) = at + room
    at += room + batch.routine.gap(task)
  }

  windows
}

fn can_start(baker: Baker, batch: Batch, task: Task, at: Minute) -> Bool {
  (task != :bake or baker.wants_bread_at(at + batch.routine.gap(:bake)))
    and baker.is_free(at, batch.routine.minutes(task) + room)
}

fn is_due(baker: Baker, batch: Batch, times: Times, task: Task, at: Minute) -> Bool {
  match (task, batch.method.cold_rest) {
    (:feed | :first_fold | :second_fold, _) => true
    (:mix, _) => batch.starter_at(times, at).gas >= 110 * percent
    // Chilled dough stays in the fridge until the bread is nearly wanted.
    (:shape, :bulk) if at < baker.start + baker.notice - 5 * hour => false
    (:shape, _) => batch.dough_at(times, at).gas >= 40 * percent
    (:chill, :bulk) => batch.dough_at(times, at).gas >= 30 * percent
    (:chill, _) => batch.dough_at(times, at).proof >= 48 * percent
    (:bake, _) => batch.dough_at(times, at + schedule.preheat_minutes).proof >= 70 * percent
  }
}
