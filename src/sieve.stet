// Finds the five-minute marks that lead to good bread, without trying each one. It's for the
// replan's last resort, in grid.stet. The marks are for the first two tasks after the folds:
//
//   cold rest   first   second   and then
//   skip        shape   bake
//   shaped      shape   chill    bake
//   bulk        chill   shape    bake
//
// It follows many doughs together as a Group, which is ruled out at once if none of them could bake
// well, and is otherwise halved. A Group's Course (course.stet) limits how its doughs can be at
// each step. It's made from Arrivals, which are those doughs as they were just after their last
// task.
//
// There are two passes, which turn each Mix into Leads, and those into Marks:
// 1. `sift_by_time` groups the Mixes and the first task's marks by their times. That rules out most
//    before any is followed alone. Each pair of a Mix and a mark that's left becomes a Lead.
// 2. `settle` groups the Leads by how their doughs are, which also rules out those that only nearly
//    make good bread. It halves them along an Axis, and a Lead that's left alone gives its Marks.
import parallel
import ./clock { Minute }
import ./course { Arrival, Course }
import ./dough { Dough, Spread, Temperature, step_minutes }
import ./forecast { Batch, is_ready_to_shape }
import ./openings { Openings }
import ./schedule { Task, Times }

// A dough as it's mixed. Its folds are over, and it can have its first task, from `rested` on.
pub data Mix { at: Minute, water: Temperature, dough: Dough, rested: Minute }

// A time for a task, in the bake that has that mix and water.
pub data Mark { mix: Minute, water: Temperature, task: Task, at: Minute }

// These only affect the speed.
const coarse_marks = 16        // The first pass lumps this many times together, for each task.
const marks_per_grouping = 32  // Doughs drift apart, so the second regroups them after this many.
const jobs_per_grouping = 16

// Takes the mixes for each water, from the first to the last. Neither of the two tasks may be done.
//
// The batch can be that of any of the waters. The water only sets the temperature at the mix, which
// each Mix already has, and from then on all of the batches ferment alike.
pub fn good_marks(openings: Openings, batch: Batch, mixes: [List<Mix>]) -> List<Mark> {
  [first, second, ..] = batch.routine.tasks().filter(task => task is :shape | :chill | :bake)
    else panic("every dough is shaped and baked")
  (firsts, seconds) = (marks_for(openings, first), marks_for(openings, second))
  bakes = marks_for(openings, :bake)
  if firsts.is_empty() or seconds.is_empty() or bakes.is_empty() { return [] }
  sieve = Sieve { batch, first, second, bakes, parked: openings.request.parked_times() }

  jobs = mixes.flat_map(of_one_water => of_one_water.chunks(coarse_marks).map(job => copy job))
  leads = parallel.map(jobs, job => sieve.sift_by_time(job, firsts, seconds)).join([])
  sieve.settle(leads, seconds)
}

fn marks_for(openings: Openings, task: Task) -> List<Minute> {
  var marks = List<Minute>()
  for at in openings.start..=openings.last_chances().at(task) by step_minutes {
    if openings.fit(task, at) { marks.push(at) }
  }

  marks
}

type Sieve {
  batch: read Batch,
  first: Task,
  second: Task,
  bakes: List<Minute>,  // the marks at which the bake fits
  parked: Times,
}

// Doughs that have all had the same task. None can have the next before `next_task_from`.
//
// A loaf has to rise again after it's shaped, so `at_shaping` is the one that had the least gas
// then. Until there's a shaping, a newly mixed dough stands in. That has no gas at all, so it can't
// rule out a loaf wrongly, and `after` replaces it at the shaping.
data Group { course: Course, next_task_from: Minute, at_shaping: Dough }

// One dough that has had its first task at that mark, and could have its second from `now` to
// `until`. `dough` is how it is at `now`, and `at_shaping` is as in a Group.
data Lead { mark: Mark, now: Minute, until: Minute, dough: Dough, at_shaping: Dough }

// The first pass

// Drops the marks for the second task that none of these doughs could use. If any are left, it
// tries each half of the marks for the first.
fn Sieve.sift_by_time(self, mixes: [Mix], firsts: [Minute], seconds: [Minute]) -> List<Lead> {
  arrivals = mixes.map(mix => Arrival { at: mix.at, spread: Spread.of(mix.dough) })
  mixed = Group {
    course: Course(@batch, :mix, arrivals, @end_of(@first, firsts)),
    next_task_from: mixes[0].rested,
    at_shaping: mixes[0].dough,
  }

  group = @after(mixed, @first, firsts, @end_of(@second, seconds)) else return []
  var left = List<Minute>()
  for chunk in seconds.chunks(coarse_marks) {
    if @may_finish(group, chunk) { left.extend(chunk) }
  }

  if left.is_empty() { return [] }
  if firsts.size <= coarse_marks { return mixes.flat_map(mix => @leads(mix, firsts, left)) }
  half = firsts.size / 2
  @sift_by_time(mixes, firsts[..half], left) + @sift_by_time(mixes, firsts[half..], left)
}

// Follows one mix to each of those marks for the first task.
fn Sieve.leads(self, mix: Mix, firsts: [Minute], seconds: [Minute]) -> List<Lead> {
  var leads = List<Lead>(), dough = mix.dough, now = mix.at
  for at in firsts {
    if at < mix.rested { continue }
    dough = @batch.ferment(dough, @parked, now, at)
    now = at
    if @first is :shape and not is_ready_to_shape(dough) { continue }
    mark = Mark { mix: mix.at, water: mix.water, task: @first, at }
    at_shaping = if @first is :shape { dough } else { mix.dough }
    var lead = Lead { mark, now, until: seconds[seconds.size - 1], dough, at_shaping }
    @wait_until(edit lead, max(at + @batch.routine.gap(@first), seconds[0]))
    leads.push(lead)
  }

  leads
}

fn Sieve.wait_until(self, edit lead: Lead, at: Minute) {
  var times = @parked
  times.at(@first) = lead.mark.at
  lead.dough = @batch.ferment(lead.dough, times, lead.now, at)
  lead.now = max(lead.now, at)
}

// The second pass

// Brings the leads up to each block of times in turn, and sifts those that could have their
// second task then.
fn Sieve.settle(self, take leads: List<Lead>, seconds: [Minute]) -> List<Mark> {
  var marks = List<Mark>()
  for block in seconds.chunks(marks_per_grouping) {
    (from, to) = (block[0], block[block.size - 1])
    leads.retain(lead => lead.until >= from)
    leads.parallel_each((_, edit lead) => @wait_until(edit lead, from))
    var ready = leads.filter(lead => lead.now <= to)
    ready.sort_by_int(lead => lead.dough.proof)
    jobs = ready.chunks(ready.size / jobs_per_grouping + 1).list()
    marks += parallel.map(jobs, job => @sift_by_state(job, block)).join([])
  }

  marks
}

// Drops the marks that none of these leads could use, and halves the leads if any are left. The
// limits on a single dough are exact, so the marks that it has left are good.
fn Sieve.sift_by_state(self, leads: [Lead], seconds: [Minute]) -> List<Mark> {
  var arrivals = leads.map(lead => Arrival { at: lead.now, spread: Spread.of(lead.dough) })
  arrivals.sort_by_int(arrival => arrival.at)
  group = Group {
    course: Course(@batch, @first, arrivals, @end_of(@second, seconds)),
    next_task_from: arrivals[0].at,
    at_shaping: leads.min_by(lead => lead.at_shaping.gas)?.at_shaping else panic("there's a lead"),
  }

  left = seconds.filter(at => @may_finish(group, [at]))
  if left.is_empty() { return [] }
  if leads is [lead] {
    return left.map(at => Mark { ..lead.mark, task: @second, at }) + [lead.mark]
  }

  widest = Axis.all.max_by(each => width(leads, each)) else panic("there are some")
  var sorted = copy leads
  sorted.sort_by_int(lead => lead.measure(widest))
  @sift_by_state(sorted[..leads.size / 2], left) + @sift_by_state(sorted[leads.size / 2..], left)
}

// The ways in which leads differ. A group is halved along the one in which it's widest.
type Axis = proof | yeast | acid | warmth | rise | time

// They're scaled so that a difference in each matters about as much as one in proof.
fn Lead.measure(self, axis: Axis) -> Int {
  match axis {
    :proof => @dough.proof
    :yeast => @dough.yeast
    :acid => @dough.acid
    :warmth => @dough.temperature * 10
    :rise => @at_shaping.gas / 8
    :time => @now * 200
  }
}

fn width(leads: [Lead], axis: Axis) -> Int {
  var least = Int.max_value(), most = Int.min_value()
  for lead in leads {
    (least, most) = (min(least, lead.measure(axis)), max(most, lead.measure(axis)))
  }

  most - least
}

// Following a group, in either pass

// How long a dough has to be followed, to see it through that task at any of those times.
fn Sieve.end_of(self, task: Task, times: [Minute]) -> Minute {
  last = times[times.size - 1]
  if task is :bake { @batch.last_load(Times.all_at(last)) } else { last }
}

// The doughs that have the task at any of those times, followed up to `until`. Returns none if no
// dough could have it then.
fn Sieve.after(self, group: Group, task: Task, times: [Minute], until: Minute) -> Group? {
  var arrivals = List<Arrival>(), at_shaping = group.at_shaping
  for at in times {
    if at < group.next_task_from { continue }
    spread = group.course.at(at) else break
    if task is :shape {
      if not is_ready_to_shape(spread.fastest) { continue }
      if arrivals.is_empty() or spread.slowest.gas < at_shaping.gas { at_shaping = spread.slowest }
    }

    arrivals.push(Arrival { at, spread: if task is :shape { spread.shaped() } else { spread } })
  }

  soonest = try arrivals.first()
  Group {
    course: Course(@batch, task, arrivals, until),
    next_task_from: soonest.at + @batch.routine.gap(task),
    at_shaping,
  }
}

// Whether any dough could have its second task at one of those marks, and go on to bake well.
fn Sieve.may_finish(self, group: Group, seconds: [Minute]) -> Bool {
  if @second is :bake { return group.may_bake(seconds) }
  @after(group, @second, seconds, @end_of(:bake, @bakes)) is some(last) and last.may_bake(@bakes)
}

fn Group.may_bake(self, bakes: [Minute]) -> Bool {
  bakes.any(bake => bake >= @next_task_from and @course.may_bake(bake, @at_shaping))
}
