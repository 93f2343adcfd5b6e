// Why the worst case covers every choice of times: it starts level with the real dough or ahead of
// it, and no step lets the real one overtake.
part of forecast

// The forecast's loops as recursions, for the inductions below.

spec fn Batch.jar_by(self, fed: Step, now: Step) -> Dough {
  decreases now - fed

  if now <= fed { @just_fed(fed) } else { @step_jar(@jar_by(fed, now - 1), now - 1) }
}

spec fn Batch.dough_by(self, start: Dough, times: Times, from: Step, now: Step) -> Dough {
  decreases now - from

  if now <= from {
    start
  } else {
    @step_dough(@dough_by(start, times, from, now - 1), times, now - 1)
  }
}

spec fn Batch.worst_jar_by(self, windows: Windows, now: Step) -> Dough {
  decreases now - step_of(windows.earliest.feed)

  first = step_of(windows.earliest.feed)
  if now <= first { return @just_fed(first) }
  worst = @step_jar(@worst_jar_by(windows, now - 1), now - 1)
  if now <= step_of(windows.latest.feed) { furthest(worst, @just_fed(now)) } else { worst }
}

spec fn Batch.worst_loaf_by(self, windows: Windows, mixed: Step, now: Step) -> Dough {
  decreases now - mixed

  if now <= mixed { return @mix(@worst_jar_by(windows, mixed), mixed) }
  @worst_step(@worst_loaf_by(windows, mixed, now - 1), windows, now - 1)
}

// A proof's integers have no limit, and the code's do.
pub type Step = Int where Int.min_value() <= it <= Int.max_value()

proof fn jar_is_covered(batch: Batch, windows: Windows, fed: Step, now: Step) {
  require step_of(windows.earliest.feed) <= fed <= step_of(windows.latest.feed), fed <= now
  claim batch.jar_by(fed, now).is_no_further_than(batch.worst_jar_by(windows, now))
  decreases now - fed

  if now > fed {
    jar_is_covered(batch, windows, fed, now - 1)
    air = batch.kitchen.air(now - 1)
    dough.step_is_monotonic(
      batch.jar_by(fed, now - 1),
      batch.worst_jar_by(windows, now - 1),
      batch.jar,
      air,
      air,
    )
  }
}

proof fn mix_is_covered(batch: Batch, jar: Dough, worst: Dough, step: Step) {
  require jar.is_no_further_than(worst)
  claim batch.mix(jar, step).is_no_further_than(batch.mix(worst, step))
}

proof fn step_is_covered(
  batch: Batch,
  windows: Windows,
  times: Times,
  real: Dough,
  worst: Dough,
  step: Step,
) {
  require windows.allow(times), real.is_no_further_than(worst)
  claim batch.step_dough(real, times, step)
    .is_no_further_than(batch.worst_step(worst, windows, step))

  shaping = step_of(times.shape)
  dough.step_is_monotonic(
    if step == shaping { real.shaped() } else { real },
    worst,
    if step < shaping { batch.bulk } else { batch.loaf },
    batch.kitchen.air(step, batch.is_in_fridge(times.chill, times.shape, step)),
    batch.kitchen.air(step, batch.is_in_fridge(windows.latest.chill, windows.earliest.shape, step)),
  )
}

pub spec fn Batch.loaf_by(self, times: Times, now: Step) -> Dough {
  mixed = step_of(times.mix)
  @dough_by(@mix(@jar_by(step_of(times.feed), mixed), mixed), times, mixed, now)
}

proof fn loaf_is_covered(batch: Batch, windows: Windows, times: Times, now: Step) {
  require windows.allow(times), times.feed <= times.mix
  claim batch.loaf_by(times, now)
    .is_no_further_than(batch.worst_loaf_by(windows, step_of(times.mix), now))
  decreases now - step_of(times.mix)

  (fed, mixed) = (step_of(times.feed), step_of(times.mix))
  if now <= mixed {
    jar_is_covered(batch, windows, fed, mixed)
    mix_is_covered(batch, batch.jar_by(fed, mixed), batch.worst_jar_by(windows, mixed), mixed)
  } else {
    loaf_is_covered(batch, windows, times, now - 1)
    step_is_covered(
      batch,
      windows,
      times,
      batch.loaf_by(times, now - 1),
      batch.worst_loaf_by(windows, mixed, now - 1),
      now - 1,
    )
  }
}

proof fn proof_only_grows(batch: Batch, windows: Windows, mixed: Step, now: Step, later: Step) {
  require now <= later
  claim batch.worst_loaf_by(windows, mixed, now).proof
    <= batch.worst_loaf_by(windows, mixed, later).proof
  decreases later - now

  if now < later { proof_only_grows(batch, windows, mixed, now, later - 1) }
}

pub proof fn worst_case_covers(batch: Batch, windows: Windows, times: Times, at: Minute) {
  require windows.allow(times), times.feed <= times.mix
  require windows.latest.bake + batch.routine.gap(:bake) <= Int.max_value()
  require Int.min_value() <= at <= batch.last_load(times)
  claim batch.dough_at(times, at).proof <= batch.worst_case(windows).proof

  mixed = step_of(times.mix)
  oven = step_of(at)
  latest_oven = step_of(batch.last_load(windows.latest))
  loaf_is_covered(batch, windows, times, oven)
  proof_only_grows(batch, windows, mixed, oven, latest_oven)
}

// With no choice of times, the worst case never gets ahead of the real dough either.

proof fn exact_jar_is_level(batch: Batch, windows: Windows, now: Step) {
  require windows.is_exact()
  claim batch.worst_jar_by(windows, now) == batch.jar_by(step_of(windows.latest.feed), now)
  decreases now - step_of(windows.latest.feed)

  if now > step_of(windows.latest.feed) { exact_jar_is_level(batch, windows, now - 1) }
}

proof fn exact_loaf_is_level(batch: Batch, windows: Windows, now: Step) {
  require windows.is_exact()
  claim batch.worst_loaf_by(windows, step_of(windows.latest.mix), now)
    .is_level_with(batch.loaf_by(windows.latest, now))
  decreases now - step_of(windows.latest.mix)

  mixed = step_of(windows.latest.mix)
  if now <= mixed {
    exact_jar_is_level(batch, windows, mixed)
  } else {
    exact_loaf_is_level(batch, windows, now - 1)
    exact_step_is_level(
      batch,
      windows,
      batch.loaf_by(windows.latest, now - 1),
      batch.worst_loaf_by(windows, mixed, now - 1),
      now - 1,
    )
  }
}

proof fn exact_step_is_level(
  batch: Batch,
  windows: Windows,
  real: Dough,
  worst: Dough,
  step: Step,
) {
  require windows.is_exact(), worst.is_level_with(real)
  claim batch.worst_step(worst, windows, step)
    .is_level_with(batch.step_dough(real, windows.latest, step))
}

proof fn stages_join_up(batch: Batch, times: Times, from: Step, to: Step) {
  require step_of(times.mix) <= from <= to
  claim batch.dough_by(batch.loaf_by(times, from), times, from, to) == batch.loaf_by(times, to)
  decreases to - from

  if from < to { stages_join_up(batch, times, from, to - 1) }
}

// The dough so far doesn't depend on the folds, the bake, or any task that's still to come.
pub proof fn only_the_past_counts(batch: Batch, a: Times, b: Times, now: Step) {
  require a.feed == b.feed, a.mix == b.mix
  require min(step_of(a.shape), now) == min(step_of(b.shape), now)
  require min(step_of(a.chill), now) == min(step_of(b.chill), now)
  claim batch.loaf_by(a, now) == batch.loaf_by(b, now)
  decreases now - step_of(a.mix)

  if now > step_of(a.mix) { only_the_past_counts(batch, a, b, now - 1) }
}

// Why a spread keeps hold of a dough from one task to the next.

// The tasks that move the dough are in order, and none comes between this one and `at`.
pub spec fn Batch.rests(self, times: Times, task: Task, at: Minute) -> Bool {
  (mix, shape, chill) = (times.mix, times.shape, times.chill)
  mix < shape and times.at(task) <= at and match (@routine.cold_rest, task) {
    (:skip, :mix) => at <= shape
    (:skip, :shape) => true
    (:shaped, :mix) => at <= shape < chill
    (:shaped, :shape) => at <= chill
    (:shaped, :chill) => shape < chill
    (:bulk, :mix) => at <= chill < shape
    (:bulk, :chill) => mix < chill and at <= shape
    (:bulk, :shape) => true
    else => false
  }
}

// `loaf_by` gives the dough just before it's shaped, and this just after, if the task shaped it.
pub spec fn Batch.loaf_after(self, task: Task, times: Times, now: Step) -> Dough {
  loaf = @loaf_by(times, now)
  if @is_shaped_after(task) and now == step_of(times.shape) { loaf.shaped() } else { loaf }
}

pub proof fn step_after_keeps_hold(
  batch: Batch,
  task: Task,
  times: Times,
  at: Minute,
  spread: Spread,
  step: Step,
) {
  require batch.rests(times, task, at), step_of(times.at(task)) <= step < step_of(at)
  require spread.holds(batch.loaf_after(task, times, step)), at <= Int.max_value()
  claim batch.step_after(task, spread, step).holds(batch.loaf_after(task, times, step + 1))
  claim batch.loaf_by(times, step + 1).is_overproofed()
    or batch.loaf_by(times, step + 1).proof - batch.loaf_by(times, step).proof
      >= batch.step_after(task, spread, step).slowest.proof - spread.slowest.proof

  dough.spread_keeps_hold(
    spread,
    batch.loaf_after(task, times, step),
    if batch.is_shaped_after(task) { batch.loaf } else { batch.bulk },
    batch.kitchen.air(step, task is :chill),
  )
}

pub proof fn loaf_only_proofs(batch: Batch, times: Times, now: Step, later: Step) {
  require now <= later
  claim batch.loaf_by(times, now).proof <= batch.loaf_by(times, later).proof
  decreases later - now

  if now < later { loaf_only_proofs(batch, times, now, later - 1) }
}
