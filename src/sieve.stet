// Finds the five-minute marks for shaping and chilling that lead to good bread, without trying each
// one. It follows the doughs of many marks together, and halves them only while some could be good.
import parallel
import ./clock { Minute }
import ./course { Arrival, Course }
import ./dough { Dough, Spread, Temperature, step_minutes }
import ./forecast { Batch, is_ready_to_shape }
import ./openings { Openings }
import ./schedule { Task, Times }

// The dough can be shaped or chilled from `rested` on.
pub data Mix { at: Minute, dough: Dough, rested: Minute }

// A time for a task, in the bake that has that mix and water.
pub data Mark { mix: Minute, water: Temperature, task: Task, at: Minute }

// Few enough to keep every core busy.
const mixes_per_job = 16

// Takes the mixes from the first to the last. The marks are for the two tasks after the folds.
pub fn hopeful_marks(openings: Openings, batch: Batch, mixes: [Mix]) -> List<Mark> {
  [first, second, ..] = batch.routine.tasks().filter(task => task is :shape | :chill | :bake)
    else panic("every dough is shaped and baked")
  (firsts, seconds) = (marks_for(openings, first), marks_for(openings, second))
  sieve = Sieve { batch, first, second, bakes: marks_for(openings, :bake) }
  if firsts.is_empty() or seconds.is_empty() or sieve.bakes.is_empty() { return [] }
  parallel.map(mixes.chunks(mixes_per_job).list(), job => sieve.sift(job, firsts, seconds)).join([])
}

fn marks_for(openings: Openings, task: Task) -> List<Minute> {
  if openings.routine.done.at(task) is some(at) { return [at] }
  var marks = List<Minute>()
  for at in openings.start..=openings.last_chances().at(task) by step_minutes {
    if openings.fit(task, at) { marks.push(at) }
  }

  marks
}

type Sieve { batch: read Batch, first: Task, second: Task, bakes: List<Minute> }

// Doughs that have had a task at one of `times`. None can have the next before `next_task_from`, or
// has less gas when it's shaped than `at_shaping` has.
data Stage { course: Course, times: List<Minute>, next_task_from: Minute, at_shaping: Dough }

fn Sieve.sift(self, mixes: [Mix], firsts: [Minute], seconds: [Minute]) -> List<Mark> {
  stage = @after(@mixed(mixes, firsts), @first, firsts, @end_of(@second, seconds)) else return []
  var left = List<Minute>()
  for chunk in seconds.chunks(min(mixes.size, stage.times.size)) {
    if @may_finish(stage, chunk) { left.extend(chunk) }
  }

  if left.is_empty() { return [] }
  times = stage.times
  half = max(mixes.size, times.size) / 2
  if half == 0 {
    mark = Mark { mix: mixes[0].at, water: @batch.method.water, task: @first, at: times[0] }
    left.map(at => Mark { ..mark, task: @second, at }) + [mark]
  } else if mixes.size >= times.size {
    @sift(mixes[..half], times, left) + @sift(mixes[half..], times, left)
  } else {
    @sift(mixes, times[..half], left) + @sift(mixes, times[half..], left)
  }
}

// How long a dough has to be followed, to see it through that task at any of those times.
fn Sieve.end_of(self, task: Task, times: [Minute]) -> Minute {
  last = times[times.size - 1]
  if task is :bake { @batch.last_load(Times.all_at(last)) } else { last }
}

fn Sieve.mixed(self, mixes: [Mix], firsts: [Minute]) -> Stage {
  arrivals = mixes.map(mix => Arrival { at: mix.at, spread: Spread.of(mix.dough) })
  Stage {
    course: Course(@batch, :mix, arrivals, @end_of(@first, firsts)),
    times: mixes.map(mix => mix.at),
    next_task_from: mixes[0].rested,
    at_shaping: mixes[0].dough,
  }
}

// Returns none if no dough could have the task at any of those times.
fn Sieve.after(self, stage: Stage, task: Task, times: [Minute], until: Minute) -> Stage? {
  is_done = @batch.routine.done.has(task)
  var arrivals = List<Arrival>(), at_shaping = stage.at_shaping
  for at in times {
    spread = stage.course.at(at) else continue
    is_ready = at >= stage.next_task_from and (task is :chill or is_ready_to_shape(spread.fastest))
    if not (is_ready or is_done) { continue }
    if task is :shape and (arrivals.is_empty() or spread.slowest.gas < at_shaping.gas) {
      at_shaping = spread.slowest
    }

    arrivals.push(Arrival { at, spread: if task is :shape { spread.shaped() } else { spread } })
  }

  soonest = try arrivals.first()
  Stage {
    course: Course(@batch, task, arrivals, until),
    times: arrivals.map(arrival => arrival.at),
    next_task_from: soonest.at + @batch.routine.gap(task),
    at_shaping,
  }
}

fn Sieve.may_finish(self, stage: Stage, seconds: [Minute]) -> Bool {
  if @second is :bake { return stage.may_bake(seconds) }
  @after(stage, @second, seconds, @end_of(:bake, @bakes)) is some(last) and last.may_bake(@bakes)
}

fn Stage.may_bake(self, bakes: [Minute]) -> Bool {
  bakes.any(bake => bake >= @next_task_from and @course.may_bake(bake, @at_shaping))
}
