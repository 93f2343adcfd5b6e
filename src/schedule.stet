// The hands-on tasks of a bake, and the windows in which to start them.
import ./clock { Minute, Minutes }
import ./diary { Diary }
import ./done { Done }
import ./recipe { Count }

// `wait` is the least time from the end of a task to the start of the next. After the bake, it's
// the time that the bread takes to cool.
pub table Task | wait: Minutes | title: Str {
  feed         | 0             | "Feed the starter"
  mix          | 20            | "Mix"
  first_fold   | 20            | "Stretch and fold"
  second_fold  | 20            | "Fold again"
  shape        | 0             | "Shape"
  chill        | 180           | "Into the fridge"
  bake         | 60            | "Preheat and bake"
}

// When the dough goes in the fridge: not at all, as shaped loaves, or in bulk before it's shaped.
pub type ColdRest = skip | shaped | bulk

pub const preheat_minutes = 45
pub const minutes_per_load = 45

pub data Routine {
  cold_rest: ColdRest,
  oven_loads: Count,
  done: Done = done.nothing,
  drops_folds: Bool = false,  // It's too late for those that aren't done.
}

// Whether the task is part of this bake, done or not.
pub fn Routine.has(self, task: Task) -> Bool {
  match task {
    :first_fold | :second_fold => @done.has(task) or not @drops_folds
    :chill => @cold_rest is not :skip
    :feed | :mix | :shape | :bake => true
  }
}

pub fn Routine.is_left(self, task: Task) -> Bool { @has(task) and not @done.has(task) }

pub fn Routine.tasks(self) -> List<Task> {
  order: [Task; 7] = if @cold_rest is :bulk {
    [:feed, :mix, :first_fold, :second_fold, :chill, :shape, :bake]
  } else {
    [:feed, :mix, :first_fold, :second_fold, :shape, :chill, :bake]
  }

  order.filter(task => @has(task))
}

pub fn Routine.tasks_left(self) -> List<Task> { @tasks().filter(task => not @done.has(task)) }

// The one that comes just before it in `tasks`.
pub fn Routine.before(self, task: Task) -> Task? {
  last_fold: Task = if @has(:second_fold) {
    :second_fold
  } else if @has(:first_fold) {
    :first_fold
  } else {
    :mix
  }

  match (task, @cold_rest) {
    (:feed, _) => none
    (:mix, _) => :feed
    (:first_fold, _) => :mix
    (:second_fold, _) => :first_fold
    (:shape, :skip | :shaped) | (:chill, :bulk) => last_fold
    (:shape, :bulk) | (:bake, :shaped) => :chill
    (:chill | :bake, _) => :shape
  }
}

// How long the task needs the baker. Nobody should leave a hot oven, so all of the bake counts.
pub fn Routine.minutes(self, task: Task) -> Minutes {
  match task {
    :feed => 10
    :mix | :shape => 20
    :first_fold | :second_fold | :chill => 5
    :bake => preheat_minutes + @oven_loads * minutes_per_load
  }
}

// The least time from the start of a task to the start of the next.
pub fn Routine.gap(self, task: Task) -> Minutes { @minutes(task) + task.wait }

// When each task starts. A task that isn't part of the bake is ignored.
pub data Times {
  feed: Minute,
  mix: Minute,
  first_fold: Minute,
  second_fold: Minute,
  shape: Minute,
  chill: Minute,
  bake: Minute,
}

pub fn Times.all_at(at: Minute) -> Times {
  Times { feed: at, mix: at, first_fold: at, second_fold: at, shape: at, chill: at, bake: at }
}

pub fn Times.at(self, task: Task) -> edit Minute {
  match task {
    :feed => @feed
    :mix => @mix
    :first_fold => @first_fold
    :second_fold => @second_fold
    :shape => @shape
    :chill => @chill
    :bake => @bake
  }
}

pub spec fn Times.differ_only_in(self, task: Task, other: Times) -> Bool {
  Task.all.all(each => each == task or @at(each) == other.at(each))
}

// Moves each task that's done to when it was.
pub fn Times.with_done(self, done: Done) -> Times {
  Times {
    feed: done.at(:feed) else @feed,
    mix: done.at(:mix) else @mix,
    first_fold: done.at(:first_fold) else @first_fold,
    second_fold: done.at(:second_fold) else @second_fold,
    shape: done.at(:shape) else @shape,
    chill: done.at(:chill) else @chill,
    bake: @bake,
  }
}

pub fn Times.keep(self, done: Done) -> Bool {
  Task.all.all(task => if done.at(task) is some(at) { @at(task) == at } else { true })
}

// Nothing that's left comes before `start`.
pub fn Times.are_from(self, start: Minute, routine: Routine) -> Bool {
  Task.all.all(task => not routine.is_left(task) or start <= @at(task))
}

pub spec fn Times.avoid(self, diary: Diary, routine: Routine) -> Bool {
  Task.all.all(task => not routine.is_left(task) or diary.spares(@at(task), routine.minutes(task)))
}

// No task that's left starts until the one before it is finished, and has had its wait.
pub spec fn Times.are_in_order(self, routine: Routine) -> Bool {
  Task.all.all(task => {
    if routine.is_left(task) and routine.before(task) is some(before) {
      @at(before) + routine.gap(before) <= @at(task)
    } else {
      true
    }
  })
}

// The baker may start each task at any time in its window, whenever they started the others.
pub data Windows { earliest: Times, latest: Times }

pub fn Windows.exactly(times: Times) -> Windows { Windows { earliest: times, latest: times } }

pub spec fn Windows.is_exact(self) -> Bool { @earliest == @latest }

pub fn Windows.width(self, task: Task) -> Minutes { @latest.at(task) - @earliest.at(task) }

pub fn Windows.middle(self) -> Times {
  var times = @earliest
  for task in Task.all { times.at(task) += @width(task) / 2 }
  times
}

pub fn Windows.allow(self, times: Times) -> Bool {
  Task.all.all(task => @earliest.at(task) <= times.at(task) <= @latest.at(task))
}

pub fn Windows.avoid(self, diary: Diary, routine: Routine) -> Bool {
  claim every times: Times {
    if result and @allow(times) { times.avoid(diary, routine) }
  }

  claim if @is_exact() and @earliest.avoid(diary, routine) { result }

  Task.all.all(task => {
    not routine.is_left(task)
      or diary.is_free(@earliest.at(task), @latest.at(task) + routine.minutes(task))
  })
}

pub fn Windows.are_in_order(self, routine: Routine) -> Bool {
  claim every times: Times {
    if result and @allow(times) { times.are_in_order(routine) }
  }

  claim if @is_exact() and @earliest.are_in_order(routine) { result }
  claim if result and routine.is_left(:mix) { @latest.feed <= @earliest.mix }

  Task.all.all(task => {
    if routine.is_left(task) and routine.before(task) is some(before) {
      @latest.at(before) + routine.gap(before) <= @earliest.at(task)
    } else {
      true
    }
  })
}
