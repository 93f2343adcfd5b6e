// Finds the five-minute marks for shaping and chilling that lead to good bread, without trying each
// one. It follows many doughs together, and halves them only while some could be good.
//
// The first pass groups doughs by their times, which rules out most before any is followed alone.
// The second groups the rest by how they are, which also settles those that nearly make good bread.
import parallel
import ./clock { Minute }
import ./course { Arrival, Course }
import ./dough { Dough, Spread, Temperature, step_minutes }
import ./forecast { Batch, is_ready_to_shape }
import ./openings { Openings }
import ./schedule { Task, Times }

// The dough can be shaped or chilled from `rested` on.
pub data Mix { at: Minute, water: Temperature, dough: Dough, rested: Minute }

// A time for a task, in the bake that has that mix and water.
pub data Mark { mix: Minute, water: Temperature, task: Task, at: Minute }

// These only affect the speed.
const coarse_marks = 16        // The first pass lumps this many times together, for each task.
const marks_per_grouping = 32  // Doughs drift apart, so the second regroups them after this many.
const jobs_per_grouping = 16

// Takes the mixes for each water, from the first to the last. The marks are for the two tasks after
// the folds, and neither may be done.
pub fn good_marks(openings: Openings, batch: Batch, mixes: [List<Mix>]) -> List<Mark> {
  [first, second, ..] = batch.routine.tasks().filter(task => task is :shape | :chill | :bake)
    else panic("every dough is shaped and baked")
  (firsts, seconds) = (marks_for(openings, first), marks_for(openings, second))
  bakes = marks_for(openings, :bake)
  if firsts.is_empty() or seconds.is_empty() or bakes.is_empty() { return [] }
  sieve = Sieve { batch, first, second, bakes, parked: openings.request.parked_times() }

  jobs = mixes.flat_map(of_one_water => of_one_water.chunks(coarse_marks).map(job => copy job))
  leads = parallel.map(jobs, job => sieve.sift_by_time(job, firsts, seconds)).join([])
  sieve.settle(leads, seconds)
}

fn marks_for(openings: Openings, task: Task) -> List<Minute> {
  var marks = List<Minute>()
  for at in openings.start..=openings.last_chances().at(task) by step_minutes {
    if openings.fit(task, at) { marks.push(at) }
  }

  marks
}

type Sieve { batch: read Batch, first: Task, second: Task, bakes: List<Minute>, parked: Times }

// Doughs that have had a task. None can have the next before `next_task_from`, or has less gas when
// it's shaped than `at_shaping` has.
data Stage { course: Course, next_task_from: Minute, at_shaping: Dough }

// A dough that has had its first task at that mark, and could have its second from `now` to
// `until`.
data Lead { mark: Mark, now: Minute, until: Minute, dough: Dough, at_shaping: Dough }

fn Sieve.sift_by_time(self, mixes: [Mix], firsts: [Minute], seconds: [Minute]) -> List<Lead> {
  arrivals = mixes.map(mix => Arrival { at: mix.at, spread: Spread.of(mix.dough) })
  mixed = Stage {
    course: Course(@batch, :mix, arrivals, @end_of(@first, firsts)),
    next_task_from: mixes[0].rested,
    at_shaping: mixes[0].dough,
  }

  stage = @after(mixed, @first, firsts, @end_of(@second, seconds)) else return []
  var left = List<Minute>()
  for chunk in seconds.chunks(coarse_marks) {
    if @may_finish(stage, chunk) { left.extend(chunk) }
  }

  if left.is_empty() { return [] }
  if firsts.size <= coarse_marks { return mixes.flat_map(mix => @leads(mix, firsts, left)) }
  half = firsts.size / 2
  @sift_by_time(mixes, firsts[..half], left) + @sift_by_time(mixes, firsts[half..], left)
}

fn Sieve.leads(self, mix: Mix, firsts: [Minute], seconds: [Minute]) -> List<Lead> {
  var leads = List<Lead>(), dough = mix.dough, now = mix.at
  for at in firsts {
    if at < mix.rested { continue }
    dough = @batch.ferment(dough, @parked, now, at)
    now = at
    if @first is :shape and not is_ready_to_shape(dough) { continue }
    mark = Mark { mix: mix.at, water: mix.water, task: @first, at }
    at_shaping = if @first is :shape { dough } else { mix.dough }
    var lead = Lead { mark, now, until: seconds[seconds.size - 1], dough, at_shaping }
    @wait_until(edit lead, max(at + @batch.routine.gap(@first), seconds[0]))
    leads.push(lead)
  }

  leads
}

fn Sieve.wait_until(self, edit lead: Lead, at: Minute) {
  var times = @parked
  times.at(@first) = lead.mark.at
  lead.dough = @batch.ferment(lead.dough, times, lead.now, at)
  lead.now = max(lead.now, at)
}

// Brings the leads up to each block of times in turn, and sifts those that could have the task
// then.
fn Sieve.settle(self, take leads: List<Lead>, seconds: [Minute]) -> List<Mark> {
  var marks = List<Mark>()
  for block in seconds.chunks(marks_per_grouping) {
    (from, to) = (block[0], block[block.size - 1])
    leads.retain(lead => lead.until >= from)
    leads.parallel_each((_, edit lead) => @wait_until(edit lead, from))
    var ready = leads.filter(lead => lead.now <= to)
    ready.sort_by_int(lead => lead.dough.proof)
    jobs = ready.chunks(ready.size / jobs_per_grouping + 1).list()
    marks += parallel.map(jobs, job => @sift_by_state(job, block)).join([])
  }

  marks
}

fn Sieve.sift_by_state(self, leads: [Lead], seconds: [Minute]) -> List<Mark> {
  var arrivals = leads.map(lead => Arrival { at: lead.now, spread: Spread.of(lead.dough) })
  arrivals.sort_by_int(arrival => arrival.at)
  stage = Stage {
    course: Course(@batch, @first, arrivals, @end_of(@second, seconds)),
    next_task_from: arrivals[0].at,
    at_shaping: leads.min_by(lead => lead.at_shaping.gas)?.at_shaping else panic("there's a lead"),
  }

  left = seconds.filter(at => @may_finish(stage, [at]))
  if left.is_empty() { return [] }
  if leads is [lead] {
    return left.map(at => Mark { ..lead.mark, task: @second, at }) + [lead.mark]
  }

  widest = Trait.all.max_by(each => width(leads, each)) else panic("there are some")
  var sorted = copy leads
  sorted.sort_by_int(lead => lead.measure(widest))
  @sift_by_state(sorted[..leads.size / 2], left) + @sift_by_state(sorted[leads.size / 2..], left)
}

// The ways in which leads differ. A group is halved along the one in which it's widest.
type Trait = proof | yeast | acid | warmth | rise | time

// They're scaled so that a difference in each matters about as much as one in proof.
fn Lead.measure(self, what: Trait) -> Int {
  match what {
    :proof => @dough.proof
    :yeast => @dough.yeast
    :acid => @dough.acid
    :warmth => @dough.temperature * 10
    :rise => @at_shaping.gas / 8
    :time => @now * 200
  }
}

fn width(leads: [Lead], what: Trait) -> Int {
  var least = Int.max_value(), most = Int.min_value()
  for lead in leads {
    (least, most) = (min(least, lead.measure(what)), max(most, lead.measure(what)))
  }

  most - least
}

// How long a dough has to be followed, to see it through that task at any of those times.
fn Sieve.end_of(self, task: Task, times: [Minute]) -> Minute {
  last = times[times.size - 1]
  if task is :bake { @batch.last_load(Times.all_at(last)) } else { last }
}

// Returns none if no dough could have the task at any of those times.
fn Sieve.after(self, stage: Stage, task: Task, times: [Minute], until: Minute) -> Stage? {
  var arrivals = List<Arrival>(), at_shaping = stage.at_shaping
  for at in times {
    if at < stage.next_task_from { continue }
    spread = stage.course.at(at) else break
    if task is :shape {
      if not is_ready_to_shape(spread.fastest) { continue }
      if arrivals.is_empty() or spread.slowest.gas < at_shaping.gas { at_shaping = spread.slowest }
    }

    arrivals.push(Arrival { at, spread: if task is :shape { spread.shaped() } else { spread } })
  }

  soonest = try arrivals.first()
  Stage {
    course: Course(@batch, task, arrivals, until),
    next_task_from: soonest.at + @batch.routine.gap(task),
    at_shaping,
  }
}

fn Sieve.may_finish(self, stage: Stage, seconds: [Minute]) -> Bool {
  if @second is :bake { return stage.may_bake(seconds) }
  @after(stage, @second, seconds, @end_of(:bake, @bakes)) is some(last) and last.may_bake(@bakes)
}

fn Stage.may_bake(self, bakes: [Minute]) -> Bool {
  bakes.any(bake => bake >= @next_task_from and @course.may_bake(bake, @at_shaping))
}
