// Why a course loses no dough: each spread covers what the one before it becomes.
part of course

spec fn is_unbroken(batch: Batch, task: Task, from: Int, spreads: [Spread]) -> Bool {
  spreads.size > 0
    and Int.min_value() <= from
    and from + spreads.size - 1 <= Int.max_value()
    and every i in 1..spreads.size {
      spreads[i].covers(batch.step_after(task, spreads[i - 1], from + i - 1))
    }
}

spec fn takes_in(from: Int, spreads: [Spread], arrival: Arrival) -> Bool {
  spreads.get(step_of(arrival.at) - from) is some(spread) and spread.covers(arrival.spread)
}

// The dough that's made at those times has arrived, and is left alone until `at`.
spec fn Course.follows(self, times: Times, at: Minute) -> Bool {
  arrived = step_of(times.at(@task))
  @batch.rests(times, @task, at)
    and at <= @until
    and @spreads.get(arrived - @from) is some(spread)
    and spread.holds(@batch.loaf_after(@task, times, arrived))
}

proof fn course_keeps_hold(course: Course, times: Times, at: Minute, now: Step) {
  require course.follows(times, at), step_of(times.at(course.task)) <= now <= step_of(at)
  claim match course.spreads.get(now - course.from) {
    some(spread) => spread.holds(course.batch.loaf_after(course.task, times, now))
    none => course.batch.loaf_by(times, now).is_overproofed()
  }

  decreases now - step_of(times.at(course.task))

  if now > step_of(times.at(course.task)) {
    course_keeps_hold(course, times, at, now - 1)
    if course.spreads.get(now - 1 - course.from) is some(before) {
      forecast.step_after_keeps_hold(course.batch, course.task, times, at, before, now - 1)
    }
  }
}

proof fn loaf_keeps_pace(course: Course, times: Times, at: Minute, now: Step, later: Step) {
  require course.follows(times, at), step_of(times.at(course.task)) <= now <= later <= step_of(at)
  claim if course.spreads.get(later - course.from) is some(last) {
    (loaf, first) = (course.batch.loaf_by(times, later), course.spreads[now - course.from])
    loaf.is_overproofed()
      or loaf.proof - course.batch.loaf_by(times, now).proof
        >= last.slowest.proof - first.slowest.proof
  }

  decreases later - now

  if now < later and course.spreads.get(later - 1 - course.from) is some(before) {
    loaf_keeps_pace(course, times, at, now, later - 1)
    course_keeps_hold(course, times, at, later - 1)
    forecast.step_after_keeps_hold(course.batch, course.task, times, at, before, later - 1)
  }
}
