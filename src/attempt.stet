// The search from one mixing time. It tries each feeding and water with the times for the tasks
// after the mix, and drafts the one that makes the best bread. A task that's done has just one
// choice, which is how it was done.
import parallel
import ./clock { Minute, Minutes, hour }
import ./dough { Dough, Temperature, percent, step_minutes }
import ./feedings
import ./folds { Folds }
import ./forecast { Batch, Forecast, Method, is_ready_to_bake, is_ready_to_shape }
import ./grid { Grid }
import ./kitchen { step_of }
import ./obstacle { Obstacle }
import ./openings { Openings }
import ./penalty
import ./plan
import ./request { Request }
import ./schedule { ColdRest, Routine, Task, Times }
import ./sieve { Mark }

part proofs/attempt

// The usual waters come first, since a good draft lets the search skip worse ones.
const waters: [Temperature; 5] = [24_000, 30_000, 18_000, 36_000, 12_000]

pub fn water_choices(request: Request) -> List<Temperature> {
  if request.done.water is some(water) { return [water] }
  waters.map(water => request.scale.as_shown(water))
}

// It has exact times, and is only a proposal until plan.stet accepts it.
pub data Draft { method: Method, times: Times, penalty: Int }

pub spec fn Draft.is_sound(self, request: Request) -> Bool {
  opaque

  Batch.of(request, @method) is some(batch) and plan.is_sound(request, batch, @times)
}

// The obstacle matters only if there's no draft.
pub data Outcome { best: Draft? = none, obstacle: Obstacle = :no_ripe_starter }

fn Outcome.to_beat(self) -> Int { @best?.penalty else Int.max_value() }

fn Outcome.reach(edit self, obstacle: Obstacle) { @obstacle = @obstacle.or_later(obstacle) }

// Makes an attempt from each of the grid's mixing times. Neither the starter nor the dough waits
// longer than `patience` for its next task.
pub fn from_each_mix(openings: Openings, patience: Minutes, grid: Grid) -> List<Outcome> {
  proved require openings.routine == openings.request.routine(openings.routine.cold_rest)
  claim every outcome in result { outcome.is_sound(openings.request) }

  (request, routine) = (openings.request, openings.routine)
  last_chances = openings.last_chances()
  parallel.map(grid.mixes(openings), mix => {
    spacings = folds.choices(openings, mix)
    Attempt { request, openings, routine, patience, grid, last_chances, mix, folds: spacings }.run()
  })
}

type Attempt {
  request: read Request,
  openings: read Openings,
  routine: Routine,
  patience: Minutes,
  grid: read Grid,
  last_chances: Times,
  mix: Minute,
  folds: List<Folds>,
}
  claim @openings.request == @request and @openings.routine == @routine
  claim @routine == @request.routine(@routine.cold_rest)
  claim @request.can_be_at(@routine, :mix, @mix)
  claim every task: Task {
    @last_chances.at(task) <= @request.ready.to - @routine.gap(:bake)
  }
  claim every folds in @folds { folds.can_follow(@mix, @request, @routine) }

// A bake that's decided up to `now`. The tasks that are still to come are parked.
data Progress { times: Times, now: Minute, dough: Dough, next_task_from: Minute }

fn Attempt.run(self) -> Outcome {
  claim result.is_sound(@request)

  var outcome = Outcome {}
  for fed in feedings.choices(@openings, @mix, @patience) {
    invariant outcome.is_sound(@request)

    outcome.reach(:no_time_to_rise)
    soonest = @folds.first() else continue
    for water in water_choices(@request) {
      batch = Batch.of(@request, Method { ..fed.method, water })
        else panic("the water's temperature doesn't change the weights")
      mixed = Progress {
        times: fed.times,
        now: @mix,
        dough: batch.dough_at(fed.times, @mix),
        next_task_from: soonest.rested,
      }

      @finish(batch, fed.jar, mixed, edit outcome)
    }
  }

  outcome
}

// Tries each way to get a mixed dough to the oven. `jar` is its starter as it was at the mix.
fn Attempt.finish(self, batch: Batch, jar: Dough, mixed: Progress, edit outcome: Outcome) {
  proved require @is_mixed(batch, mixed) and outcome.is_sound(@request)
  claim outcome.is_sound(@request)

  for bulk in @chill_if(:bulk, batch, mixed, edit outcome) {
    invariant outcome.is_sound(@request)

    @try_shaping(batch, jar, bulk, edit outcome)
  }
}

fn Attempt.try_shaping(self, batch: Batch, jar: Dough, bulk: Progress, edit outcome: Outcome) {
  proved require @can_shape_next(batch, bulk) and outcome.is_sound(@request)
  claim outcome.is_sound(@request)

  so_far = penalty.of_method(batch.method) + penalty.of_starter(jar)
  for shaped in @chances(:shape, batch, bulk, edit outcome, is_ready_to_shape) {
    invariant outcome.is_sound(@request)

    if so_far + penalty.of_shaping(shaped.dough) >= outcome.to_beat() { continue }
    for loaves in @chill_if(:shaped, batch, shaped, edit outcome) {
      invariant outcome.is_sound(@request)

      @try_baking(batch, jar, shaped.dough, loaves, edit outcome)
    }
  }
}

fn Attempt.try_baking(
  self,
  batch: Batch,
  jar: Dough,
  at_shaping: Dough,
  loaves: Progress,
  edit outcome: Outcome,
) {
  proved require @can_bake_next(batch, loaves) and outcome.is_sound(@request)
  claim outcome.is_sound(@request)

  bakes = @chances(:bake, batch, loaves, edit outcome, loaf => is_ready_to_bake(loaf, at_shaping))
  for baked in bakes {
    invariant outcome.is_sound(@request)

    last_load = batch.ferment(baked.dough, baked.times, baked.now, batch.last_load(baked.times))
    if last_load.is_overproofed() {
      outcome.reach(:overproofs)
      break
    }

    forecast = Forecast { starter: jar, at_shaping, first_load: baked.dough, last_load }
    @keep_if_best(batch, baked.times, forecast, edit outcome)
  }
}

// The chances to chill the dough, if that's this bake's cold rest. Otherwise it's left as it is.
fn Attempt.chill_if(
  self,
  cold_rest: ColdRest,
  batch: Batch,
  progress: Progress,
  edit outcome: Outcome,
) -> List<Progress> {
  proved require if @routine.cold_rest == cold_rest { @awaits(progress, :chill, batch) }
  claim every next in result {
    if @routine.cold_rest == cold_rest {
      @advances(progress, :chill, batch, next)
    } else {
      next == progress
    }
  }

  if @routine.cold_rest != cold_rest { return [progress] }
  @chances(:chill, batch, progress, edit outcome, _ => true)
}

// Lets the dough ferment, and lists the times for the next task that differ enough to be worth
// trying. It's the search's hottest loop, and is inline so that it's compiled for each task.
inline fn Attempt.chances(
  self,
  task: Task,
  batch: Batch,
  progress: Progress,
  edit outcome: Outcome,
  is_ready: fn(Dough) -> Bool,
) -> List<Progress> {
  proved require @awaits(progress, task, batch)
  claim every chance in result { @advances(progress, task, batch, chance) }

  if @routine.done.at(task) is some(at) {
    then = batch.ferment(progress.dough, progress.times, progress.now, at)
    return [Progress { ..progress, now: at, dough: then, next_task_from: at + @routine.gap(task) }]
  }

  var chances = List<Progress>(), dough = progress.dough, now = progress.now

  // What the dough does after the task's last chance is no reason for a refusal.
  last = min(progress.now + @patience, @last_chances.at(task))
  for at in progress.next_task_from.round_up(step_minutes)..=last by step_minutes {
    invariant batch.predicts(dough, progress.times, now)
    invariant now <= (if task is :bake { at + schedule.preheat_minutes } else { at })
    invariant every chance in chances { @advances(progress, task, batch, chance) }

    handled = if task is :bake { at + schedule.preheat_minutes } else { at }
    dough = batch.ferment(dough, progress.times, now, handled)
    now = handled
    if dough.is_overproofed() {
      outcome.reach(:overproofs)
      break
    }

    if not is_ready(dough) { continue }
    leeway = @openings.leeway(task, at) else continue
    is_much_the_same = chances.last() is some(previous)
      and now - previous.now < hour
      and dough.proof - previous.dough.proof < 4 * percent
    stands_out = not is_much_the_same or leeway.is_at_edge()
    mark = Mark { mix: @mix, water: batch.method.water, task, at }
    if not @grid.tries(mark, stands_out) { continue }
    var times = progress.times
    times.at(task) = at
    proof forecast.only_the_past_counts(batch, progress.times, times, step_of(now))
    chances.push(Progress { times, now, dough, next_task_from: at + @routine.gap(task) })
  }

  chances
}

fn Attempt.keep_if_best(
  self,
  batch: Batch,
  unfolded: Times,
  forecast: Forecast,
  edit outcome: Outcome,
) {
  proved require @lacks_only_folds(batch, unfolded) and outcome.is_sound(@request)
  claim outcome.is_sound(@request)

  method = batch.method
  for_bread = penalty.of_method(method) + penalty.of_forecast(forecast)
  if for_bread >= outcome.to_beat() { return }
  times = @with_folds(unfolded)
  proof folds_complete_a_draft(self, batch, unfolded, times)
  total = for_bread + penalty.of_folds(times) + penalty.of_crowding(@openings, times)
  if total < outcome.to_beat() { outcome.best = Draft { method, times, penalty: total } }
}

// Folds don't change the forecast, so they're placed last.
fn Attempt.with_folds(self, times: Times) -> Times {
  claim @adds_folds(times, result)

  if @routine.done.is_past_folding() { return times }
  in_time = @folds.filter(each => each.rested <= min(times.shape, times.chill))
  choices = in_time.map(each => Times { ..times, first_fold: each.first, second_fold: each.second })
  choices.min_by(penalty.of_folds) else panic("room was left for the soonest folds")
}
