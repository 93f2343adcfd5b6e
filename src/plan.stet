// A plan that may be offered to the baker. The search proposes plans, and this module decides.
import ./forecast { Batch, Method }
import ./request { Request }
import ./schedule { Task, Times, Windows }

pub type Plan {
  pub readonly request: Request,
  pub readonly batch: Batch,
  pub readonly windows: Windows,
}
  claim @batch.weights.adds_up_to(@request.recipe)
  // No window is empty, so the claims below are about something.
  claim @windows.allow(@windows.earliest)
  claim every times: Times {
    if @windows.allow(times) {
      times.avoid(@request.diary, @batch.routine)
        and times.are_in_order(@batch.routine)
        and @request.start <= times.feed
        and @request.ready.from <= times.bake + @batch.routine.gap(:bake) <= @request.ready.to
    }
  }
  claim every times: Times {
    if @windows.allow(times) {
      not @batch.dough_at(times, @batch.last_load(times)).is_overproofed()
    }
  }
  // The order again, as a baker would put it, in case a routine lists its tasks wrongly.
  claim every times: Times {
    if @windows.allow(times) {
      times.feed < times.mix < times.first_fold < times.second_fold < times.shape < times.bake
        and match @batch.routine.cold_rest {
          :skip => true
          :shaped => times.shape < times.chill < times.bake
          :bulk => times.second_fold < times.chill < times.shape
        }
    }
  }

// Returns none if some choice of times from the windows could break a rule.
pub fn Plan.of(request: Request, method: Method, windows: Windows) -> Plan? {
  claim if result is some(plan) { plan.request == request and plan.windows == windows }

  batch = try Batch.of(request, method)
  until_cool = batch.routine.gap(:bake)
  is_safe = Task.all.all(task => windows.width(task) >= 0)
    and request.start <= windows.earliest.feed
    and request.ready.from <= windows.earliest.bake + until_cool
    and windows.latest.bake + until_cool <= request.ready.to
    and windows.are_in_order(batch.routine)
    and windows.avoid(request.diary, batch.routine)
    and not batch.worst_case(windows).is_overproofed()
  if not is_safe { return none }

  prove every times: Times {
    if windows.allow(times) {
      not batch.dough_at(times, batch.last_load(times)).is_overproofed()
    }
  } by {
    forecast.worst_case_covers(batch, windows, times)
  }

  Plan { request: copy request, batch, windows }
}
