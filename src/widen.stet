// Grows a plan's windows for as long as the plan stays safe and the bread stays good.
import ./clock { Minute, Minutes }
import ./dough { step_minutes }
import ./kitchen { step_of }
import ./penalty { ample_width }
import ./plan { Plan }
import ./schedule { Task, Times, Windows }

// Every task gets a little slack before any gets a lot. Windows end on quarter hours where they
// can.
table Round     | grain: Minutes | max_width: Minutes? {
  a_little      | 5              | 15
  quarter_hours | 15             | none
  leftovers     | 5              | none
}

// In each round the tasks take turns, so that they share the slack.
pub fn widen(take plan: Plan) -> Plan {
  claim result.request == (old plan).request and result.batch.method == (old plan).batch.method

  for round in Round.all {
    var has_grown = true
    while has_grown {
      has_grown = false
      for task in plan.batch.routine.tasks_left() {
        for side in Side.all {
          plan = stretched(plan, task, side, round) else continue
          has_grown = true
        }
      }
    }
  }

  plan
}

type Side = later | earlier

// Moves one end of a window out to the next multiple of the round's grain.
fn stretched(plan: Plan, task: Task, side: Side, round: Round) -> Plan? {
  grain = round.grain
  var windows = plan.windows
  match side {
    :later => windows.latest.at(task) = (windows.latest.at(task) + 1).round_up(grain)
    :earlier => windows.earliest.at(task) = (windows.earliest.at(task) - grain).round_up(grain)
  }

  if windows.width(task) > (round.max_width else ample_width(task)) { return none }
  wider = try Plan.of(plan.request, plan.batch.method, windows)
  is_good = extremes(wider).all(times => wider.batch.forecast(times).is_good(plan.request.done))
  if is_good { wider } else { none }
}

// Every combination of the riskiest times for the tasks that affect the forecast.
fn extremes(plan: Plan) -> List<Times> {
  var all: List<Times> = [plan.windows.earliest]
  for task in Task.all {
    if task is :first_fold | :second_fold or plan.windows.width(task) == 0 { continue }
    for i in 0..all.size {
      var late = all[i]
      for at in low_points(plan, task, late) + [plan.windows.latest.at(task)] {
        late.at(task) = at
        all.push(late)
      }
    }
  }

  all
}

// The times inside a task's window that could make poorer bread than either end of it does.
fn low_points(plan: Plan, task: Task, times: Times) -> List<Minute> {
  var points = List<Minute>()
  (first, last) = (plan.windows.earliest.at(task), plan.windows.latest.at(task))
  room = plan.request.kitchen
  if task is :feed | :mix {
    // The jar and the flour start at the room's temperature.
    for at in first + step_minutes..last by step_minutes {
      if room.dips_at(step_of(at)) { points.push(at) }
    }
  } else if task is :shape {
    // Loaves follow the air faster than the bulk does, so the worst time to divide it is just as
    // the room turns colder than the dough.
    undivided = Times { ..times, shape: last }
    var bulk = plan.batch.dough_at(undivided, first)
    for at in first + step_minutes..last by step_minutes {
      was_warming = room.air(step_of(at) - 1) >= bulk.temperature
      bulk = plan.batch.ferment(bulk, undivided, at - step_minutes, at)
      if was_warming and room.air(step_of(at)) < bulk.temperature { points.push(at) }
    }
  }

  points
}
