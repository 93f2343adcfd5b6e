// Why every draft keeps the rules: what's known of a bake after each stage of the search.
part of search

spec fn Folds.can_follow(self, mix: Minute, request: Request, routine: Routine) -> Bool {
  mix + routine.gap(:mix) <= @first
    and @first + routine.gap(:first_fold) <= @second
    and request.permits(routine, :first_fold, @first)
    and request.permits(routine, :second_fold, @second)
}

spec fn Outcome.is_sound(self, request: Request) -> Bool {
  if @best is some(draft) { draft.is_sound(request) }
}

// It comes from `before` by doing the task at a time when that's allowed.
spec fn Attempt.advances(
  self,
  before: Progress,
  task: Task,
  batch: Batch,
  after: Progress,
) -> Bool {
  at = after.times.at(task)
  before.next_task_from <= at <= @request.ready.to - @routine.gap(:bake)
    and @request.permits(@routine, task, at)
    and after.times.differ_only_in(task, before.times)
    and after.now == (if task is :bake { at + schedule.preheat_minutes } else { at })
    and after.next_task_from == at + @routine.gap(task)
    and batch.predicts(after.dough, after.times, after.now)
}

// The task is still parked, and the dough is the one that the forecast gives.
spec fn Attempt.awaits(self, progress: Progress, task: Task, batch: Batch) -> Bool {
  task is :shape | :chill | :bake
    and progress.times.at(task) == @request.ready.to
    and progress.now <= progress.next_task_from
    and batch.predicts(progress.dough, progress.times, progress.now)
}

spec fn Attempt.is_about(self, batch: Batch) -> Bool {
  Batch.of(@request, batch.method) == batch
    and batch.routine == @routine
    and plan.can_measure_water(@request, batch.method)
}

spec fn Attempt.can_feed(self, fed: Fed) -> Bool {
  fed.method.cold_rest == @routine.cold_rest
    and fed.times == Times { ..Times.all_at(@request.ready.to), feed: fed.times.feed, mix: @mix }
    and @begins(fed.times)
    and Batch.of(@request, fed.method) is some(batch)
    and batch.is_ripe_at_mix(fed.times)
}

spec fn Attempt.begins(self, times: Times) -> Bool {
  times.mix == @mix
    and times.feed + @routine.gap(:feed) <= @mix
    and @request.permits(@routine, :feed, times.feed)
}

spec fn Attempt.can_fold_by(self, at: Minute) -> Bool {
  @folds.size > 0 and @folds[0].second + @routine.gap(:second_fold) <= at
}

// All that's left is to place the folds, and there's room for them.
spec fn Attempt.lacks_only_folds(self, batch: Batch, times: Times) -> Bool {
  shaped = times.shape + @routine.gap(:shape)
  chilled = times.chill + @routine.gap(:chill)
  @is_about(batch)
    and @begins(times)
    and batch.is_ripe_at_mix(times)
    and @can_fold_by(min(times.shape, times.chill))
    and @request.permits(@routine, :shape, times.shape)
    and @request.permits(@routine, :bake, times.bake)
    and (@routine.cold_rest is :skip or @request.permits(@routine, :chill, times.chill))
    and match @routine.cold_rest {
      :skip => shaped <= times.bake
      :shaped => shaped <= times.chill and chilled <= times.bake
      :bulk => chilled <= times.shape and shaped <= times.bake
    }
    and not batch.loaf_by(times, step_of(batch.last_load(times))).is_overproofed()
}

spec fn Attempt.adds_folds(self, unfolded: Times, times: Times) -> Bool {
  times == Times { ..unfolded, first_fold: times.first_fold, second_fold: times.second_fold }
    and Folds { first: times.first_fold, second: times.second_fold }.can_follow(
      @mix, @request, @routine,
    )
    and times.second_fold + @routine.gap(:second_fold) <= min(times.shape, times.chill)
}

proof fn folds_complete_a_draft(attempt: Attempt, batch: Batch, unfolded: Times, times: Times) {
  require attempt.lacks_only_folds(batch, unfolded), attempt.adds_folds(unfolded, times)
  claim plan.is_sound(attempt.request, batch, times)

  // Moving the folds leaves the forecast as it was.
  forecast.only_the_past_counts(batch, unfolded, times, step_of(batch.last_load(times)))
}
