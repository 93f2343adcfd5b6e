// Why every draft keeps the rules: what's known of a bake after each stage of the search.
part of attempt

pub spec fn Outcome.is_sound(self, request: Request) -> Bool {
  if @best is some(draft) { draft.is_sound(request) }
}

// It comes from `before` by doing the task at a time when that's allowed.
spec fn Attempt.advances(
  self,
  before: Progress,
  task: Task,
  batch: Batch,
  after: Progress,
) -> Bool {
  at = after.times.at(task)
  (@routine.done.has(task)
      or before.next_task_from <= at <= @request.ready.to - @routine.gap(:bake))
    and @request.can_be_at(@routine, task, at)
    and after.times.differ_only_in(task, before.times)
    and after.now == (if task is :bake { at + schedule.preheat_minutes } else { at })
    and after.next_task_from == at + @routine.gap(task)
    and batch.predicts(after.dough, after.times, after.now)
}

// The task is done or still parked, and the dough is the one that the forecast gives.
spec fn Attempt.awaits(self, progress: Progress, task: Task, batch: Batch) -> Bool {
  task is :shape | :chill | :bake
    and progress.times.at(task) == (@routine.done.at(task) else @request.parking_time())
    and progress.now <= (@routine.done.at(task) else progress.next_task_from)
    and batch.predicts(progress.dough, progress.times, progress.now)
}

spec fn Attempt.is_about(self, batch: Batch) -> Bool {
  Batch.of(@request, batch.method) == batch
    and batch.routine == @routine
    and plan.can_measure_water(@request, batch.method)
}

// The bake keeps every rule up to this attempt's mix.
spec fn Attempt.begins(self, batch: Batch, times: Times) -> Bool {
  times.mix == @mix
    and feedings.is_fed_in_time(times, @request, @routine)
    and feedings.can_mix(batch, times, @request)
}

spec fn Attempt.can_fold_by(self, at: Minute) -> Bool {
  @request.done.is_past_folding() or (@folds.size > 0 and @folds[0].rested <= at)
}

// The dough has just been mixed.
spec fn Attempt.is_mixed(self, batch: Batch, progress: Progress) -> Bool {
  @is_about(batch)
    and @begins(batch, progress.times)
    and @can_fold_by(progress.next_task_from)
    and [Task.shape, :chill, :bake].all(task => @awaits(progress, task, batch))
}

// It's as it was mixed, unless it has a cold rest in bulk, and then it's chilled.
spec fn Attempt.can_shape_next(self, batch: Batch, progress: Progress) -> Bool {
  if @routine.cold_rest is not :bulk { return @is_mixed(batch, progress) }
  chill = progress.times.chill
  @is_about(batch)
    and @begins(batch, progress.times)
    and @can_fold_by(chill)
    and @request.can_be_at(@routine, :chill, chill)
    and progress.next_task_from == chill + @routine.gap(:chill)
    and [Task.shape, :bake].all(task => @awaits(progress, task, batch))
}

spec fn Attempt.can_bake_next(self, batch: Batch, progress: Progress) -> Bool {
  @leads_to_oven(batch, progress.times, progress.next_task_from) and @awaits(progress, :bake, batch)
}

// The tasks before the bake keep every rule if it starts at `bake` or later, and there's room for
// the folds.
spec fn Attempt.leads_to_oven(self, batch: Batch, times: Times, bake: Minute) -> Bool {
  shaped = times.shape + @routine.gap(:shape)
  chilled = times.chill + @routine.gap(:chill)
  @is_about(batch)
    and @begins(batch, times)
    and @can_fold_by(min(times.shape, times.chill))
    and [Task.shape, :chill].all(task => @request.can_be_at(@routine, task, times.at(task)))
    and match @routine.cold_rest {
      :skip => shaped <= bake
      :shaped => (@request.done.has(:chill) or shaped <= times.chill) and chilled <= bake
      :bulk => (@request.done.has(:shape) or chilled <= times.shape) and shaped <= bake
    }
}

// All that's left is to place the folds.
spec fn Attempt.lacks_only_folds(self, batch: Batch, times: Times) -> Bool {
  @leads_to_oven(batch, times, times.bake)
    and @request.can_be_at(@routine, :bake, times.bake)
    and not batch.loaf_by(times, step_of(batch.last_load(times))).is_overproofed()
}

spec fn Attempt.adds_folds(self, unfolded: Times, times: Times) -> Bool {
  if @request.done.is_past_folding() { return times == unfolded }
  any folds in @folds {
    times == Times { ..unfolded, first_fold: folds.first, second_fold: folds.second }
      and folds.rested <= min(times.shape, times.chill)
  }
}

proof fn folds_complete_a_draft(attempt: Attempt, batch: Batch, unfolded: Times, times: Times) {
  require attempt.lacks_only_folds(batch, unfolded), attempt.adds_folds(unfolded, times)
  claim plan.is_sound(attempt.request, batch, times)

  // Moving the folds leaves the forecast as it was.
  forecast.only_the_past_counts(batch, unfolded, times, step_of(batch.last_load(times)))
}
