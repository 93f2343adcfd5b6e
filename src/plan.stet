// A plan that may be offered to the baker. The search proposes plans, and this module decides.
import ./dough { percent }
import ./forecast { Batch, Method }
import ./kitchen { step_of }
import ./recipe { is_in_steps }
import ./request { Request }
import ./schedule { Task, Times, Windows }
import ./starter

pub type Plan {
  pub readonly request: Request,
  pub readonly batch: Batch,
  pub readonly windows: Windows,
}
  claim @batch.weights.adds_up_to(@request.recipe)
  claim @batch.is_for(@request) and Batch.of(@request, @batch.method) == @batch
  claim can_measure_water(@request, @batch.method)
  // The baker's scale can show each weight of a feeding that's still to come.
  claim if @request.weigh_to is some(step) and not @request.done.has(:feed) {
    is_in_steps(@batch.weights.seed.grams(), step)
      and is_in_steps(@batch.weights.feed.flour, step)
      and is_in_steps(@batch.weights.feed.water, step)
  }
  // No window is empty, so the claims below are about something.
  claim @windows.allow(@windows.earliest)
  // What's done stays where it was, and everything else is still to come.
  claim every times: Times {
    if @windows.allow(times) {
      every task: Task {
        match @request.done.at(task) {
          some(at) => times.at(task) == at and @batch.routine.has(task)
          none => not @batch.routine.has(task) or @request.start <= times.at(task)
        }
      }
    }
  }
  claim every times: Times {
    if @windows.allow(times) {
      times.avoid(@request.diary, @batch.routine)
        and times.are_in_order(@batch.routine)
        and @request.ready.from <= times.bake + @batch.routine.gap(:bake) <= @request.ready.to
    }
  }
  claim every times: Times {
    if @windows.allow(times) {
      not @batch.dough_at(times, @batch.last_load(times)).is_overproofed()
    }
  }
  claim every times: Times {
    if @windows.allow(times) and not @request.done.has(:mix) {
      starter.is_ripe(@batch.starter_at(times, times.mix))
    }
  }
  // Overproofing again, for each load that the baker's own oven needs, in case `last_load` is
  // wrong.
  claim every times: Times {
    if @windows.allow(times) {
      every load in 1..=@request.oven_loads {
        @batch.dough_at(times, times.bake + 45 * load).proof <= 100 * percent
      }
    }
  }
  // The diary again, in case a routine leaves a task out or cuts one short.
  claim every times: Times {
    if @windows.allow(times) {
      (diary, did) = (@request.diary, @request.done)
      no_more_folds = did.has(:shape) or did.has(:chill) or @request.has_risen
      (did.has(:feed) or diary.spares(times.feed, 10))
        and (did.has(:mix) or diary.spares(times.mix, 20))
        and (did.has(:first_fold) or no_more_folds or diary.spares(times.first_fold, 5))
        and (did.has(:second_fold) or no_more_folds or diary.spares(times.second_fold, 5))
        and (did.has(:shape) or diary.spares(times.shape, 20))
        and (did.has(:chill) or @batch.method.cold_rest is :skip or diary.spares(times.chill, 5))
        and diary.spares(times.bake, 45 + 45 * @request.oven_loads)
    }
  }
  // The order again, as a baker would put it, in case a routine lists its tasks wrongly.
  claim every times: Times {
    if @windows.allow(times) {
      did = @request.done
      folds = not (did.has(:shape) or did.has(:chill) or @request.has_risen)
      (has_first, has_second) = (folds or did.has(:first_fold), folds or did.has(:second_fold))
      folded = if has_second {
        times.second_fold
      } else if has_first {
        times.first_fold
      } else {
        times.mix
      }

      times.feed < times.mix
        and (not has_first or times.mix < times.first_fold)
        and (not has_second or times.first_fold < times.second_fold)
        and folded < times.shape < times.bake
        and match @batch.routine.cold_rest {
          :skip => true
          :shaped => times.shape < times.chill < times.bake
          :bulk => folded < times.chill < times.shape
        }
    }
  }
  // The wait after the last task that's done, in case a routine has the wrong one before the next.
  claim every times: Times {
    if @windows.allow(times) {
      every task: Task {
        every next: Task {
          if @request.done.ends_with(task) and @batch.routine.is_left(next) {
            times.at(task) + @batch.routine.minutes(task) + task.wait <= times.at(next)
          }
        }
      }
    }
  }

// The baker is told whole degrees, and a fraction of one more can overproof a loaf. Water that's
// already in the dough is as warm as they say it was.
pub fn can_measure_water(request: Request, method: Method) -> Bool {
  request.done.has(:mix) or request.scale.as_shown(method.water) == method.water
}

// These exact times keep every rule, so `Plan.of` has no reason to refuse them.
pub spec fn is_sound(request: Request, batch: Batch, times: Times) -> Bool {
  can_measure_water(request, batch.method)
    and times.avoid(request.diary, batch.routine)
    and times.are_in_order(batch.routine)
    and times.keep(request.done)
    and times.are_from(request.start, batch.routine)
    and request.ready.from <= times.bake + batch.routine.gap(:bake) <= request.ready.to
    and (request.done.has(:mix) or batch.is_ripe_at_mix(times))
    and not batch.loaf_by(times, step_of(batch.last_load(times))).is_overproofed()
}

// Returns none if some choice of times from the windows could break a rule.
pub fn Plan.of(request: Request, method: Method, windows: Windows) -> Plan? {
  claim if result is some(plan) {
    plan.request == request and plan.batch.method == method and plan.windows == windows
  }

  claim if windows.is_exact()
      and Batch.of(request, method) is some(tried)
      and is_sound(request, tried, windows.earliest) {
    result is not none
  }

  batch = try Batch.of(request, method)
  until_cool = batch.routine.gap(:bake)
  is_safe = Task.all.all(task => windows.width(task) >= 0)
    and can_measure_water(request, method)
    and windows.earliest.keep(request.done)
    and windows.latest.keep(request.done)
    and windows.earliest.are_from(request.start, batch.routine)
    and request.ready.from <= windows.earliest.bake + until_cool
    and windows.latest.bake + until_cool <= request.ready.to
    and windows.are_in_order(batch.routine)
    and windows.avoid(request.diary, batch.routine)
    and (request.done.has(:mix) or batch.has_ripe_starter(windows))
    and not batch.worst_case(windows).is_overproofed()
  if not is_safe { return none }

  prove every times: Times {
    if windows.allow(times) {
      not batch.dough_at(times, batch.last_load(times)).is_overproofed()
    }
  } by {
    forecast.worst_case_covers(batch, windows, times, batch.last_load(times))
  }

  prove every times: Times {
    if windows.allow(times) {
      every load in 1..=request.oven_loads {
        batch.dough_at(times, times.bake + 45 * load).proof <= 100 * percent
      }
    }
  } by {
    // The worst case covers the earlier loads too, since a dough's proof only grows.
    prove every load in 1..=request.oven_loads {
      batch.dough_at(times, times.bake + 45 * load).proof <= 100 * percent
    } by {
      forecast.worst_case_covers(batch, windows, times, times.bake + 45 * load)
    }
  }

  Plan { request: copy request, batch, windows }
}
