// When each task could be done, as a table for the search to look up.
import ./clock { Minute, Minutes, Period }
import ./dough { step_minutes }
import ./request { Request }
import ./schedule { Routine, Task, Times }

pub type Openings {
  pub readonly request: read Request,
  pub readonly routine: Routine,
  pub readonly start: Minute,
  stretches: List<Period?>,  // For each step from `start`, the stretch of free time that it's in.
}
  claim every stretch in @stretches {
    if stretch is some(period) { is_open(@request, period) }
  }

spec fn is_open(request: Request, period: Period) -> Bool {
  request.start <= period.from and request.diary.spares(period.from, period.to - period.from)
}

pub fn Openings.new(request: Request, routine: Routine) -> Openings {
  claim result.request == request and result.routine == routine

  start = request.start.round_up(step_minutes)
  var stretches = List<Period?>(), from = start
  while from < request.ready.to {
    var to = from
    while to < request.ready.to and request.diary.is_free(to, to + step_minutes) {
      invariant request.diary.spares(from, to - from)

      to += step_minutes
    }

    if to > from {
      stretches.grow_by((to - from) / step_minutes, Period { from, to })
    }

    stretches.push(none)
    from = to + step_minutes
  }

  Openings { request, routine, start, stretches }
}

// How much earlier and later a task could start.
pub data Leeway { earlier: Minutes, later: Minutes }

// Whether it's the task's first or last chance for a while.
pub fn Leeway.is_at_edge(self) -> Bool { min(@earlier, @later) < step_minutes }

// Returns none if the task can't start at that step's first minute.
pub fn Openings.leeway(self, task: Task, at: Minute) -> Leeway? {
  claim if result is not none { @request.permits(@routine, task, at) }

  stretch = try try @stretches.get((at - @start).floor_div(step_minutes))
  var first = stretch.from, last = stretch.to - @routine.minutes(task)
  if task is :bake {
    first = max(first, @request.ready.from - @routine.gap(:bake))
    last = min(last, @request.ready.to - @routine.gap(:bake))
  }

  if first <= at <= last { Leeway { earlier: at - first, later: last - at } } else { none }
}

pub fn Openings.fit(self, task: Task, at: Minute) -> Bool { @leeway(task, at) is not none }

// The first time that the task fits, from `from` on.
pub fn Openings.next(self, task: Task, from: Minute) -> Minute? {
  claim if result is some(found) { found >= from and @request.permits(@routine, task, found) }

  for at in from..@request.ready.to by step_minutes {
    if @fit(task, at) { return at }
  }

  none
}

// For each task that's left, the last time that leaves room for the ones after it. If there's none,
// it's before `start`.
pub fn Openings.last_chances(self) -> Times {
  claim every task: Task { result.at(task) <= @request.ready.to - @routine.gap(:bake) }

  var at = (@request.ready.to - @routine.gap(:bake)).floor_div(step_minutes) * step_minutes
  var times = Times.all_at(at)
  for task in reverse @routine.tasks_left() {
    if task is not :bake { at -= @routine.gap(task) }
    while at >= @start and not @fit(task, at) { at -= step_minutes }
    times.at(task) = at
  }

  times
}

// The usual search feeds and mixes only at the edge of a free stretch, or on a half hour.
pub fn Openings.is_worth_trying(self, task: Task, at: Minute) -> Bool {
  @leeway(task, at) is some(leeway) and (leeway.is_at_edge() or at % 30 == 0)
}
