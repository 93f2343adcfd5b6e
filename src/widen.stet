// Grows a plan's windows for as long as the plan stays safe and the bread stays good.
import ./clock { Minutes }
import ./penalty { ample_width }
import ./plan { Plan }
import ./schedule { Task, Times, Windows }

// Every task gets a little slack before any gets a lot. Windows end on quarter hours where they
// can.
table Round     | grain: Minutes | max_width: Minutes? {
  a_little      | 5              | 15
  quarter_hours | 15             | none
  leftovers     | 5              | none
}

// In each round the tasks take turns, so that they share the slack.
pub fn widen(take plan: Plan) -> Plan {
  claim result.request == (old plan).request and result.batch.method == (old plan).batch.method

  for round in Round.all {
    var has_grown = true
    while has_grown {
      has_grown = false
      for task in plan.batch.routine.tasks() {
        for side in Side.all {
          plan = stretched(plan, task, side, round) else continue
          has_grown = true
        }
      }
    }
  }

  plan
}

type Side = later | earlier

// Moves one end of a window out to the next multiple of the round's grain.
fn stretched(plan: Plan, task: Task, side: Side, round: Round) -> Plan? {
  grain = round.grain
  var windows = plan.windows
  match side {
    :later => windows.latest.at(task) = (windows.latest.at(task) + 1).round_up(grain)
    :earlier => windows.earliest.at(task) = (windows.earliest.at(task) - grain).round_up(grain)
  }

  if windows.width(task) > (round.max_width else ample_width(task)) { return none }
  wider = try Plan.of(plan.request, plan.batch.method, windows)
  if extremes(windows).all(times => wider.batch.forecast(times).is_good()) { wider } else { none }
}

// Every way of being early or late for the tasks that affect the forecast.
fn extremes(windows: Windows) -> List<Times> {
  var all: List<Times> = [windows.earliest]
  for task in Task.all {
    if task is :first_fold | :second_fold or windows.width(task) == 0 { continue }
    for i in 0..all.size {
      var late = all[i]
      late.at(task) = windows.latest.at(task)
      all.push(late)
    }
  }

  all
}
