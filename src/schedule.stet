// The hands-on tasks of a bake, and the windows in which to start them.
import ./clock { Minute, Minutes }
import ./diary { Diary }
import ./recipe { Count }

// `wait` is the least time from the end of a task to the start of the next. After the bake, it's
// the time that the bread takes to cool.
pub table Task | wait: Minutes | title: Str {
  feed         | 0             | "Feed the starter"
  mix          | 20            | "Mix"
  first_fold   | 20            | "Stretch and fold"
  second_fold  | 20            | "Fold again"
  shape        | 0             | "Shape"
  chill        | 180           | "Into the fridge"
  bake         | 60            | "Preheat and bake"
}

// When the dough goes in the fridge: not at all, as shaped loaves, or in bulk before it's shaped.
pub type ColdRest = skip | shaped | bulk

pub const preheat_minutes = 45
pub const minutes_per_load = 45

pub data Routine { cold_rest: ColdRest, oven_loads: Count }

pub fn Routine.tasks(self) -> List<Task> {
  match @cold_rest {
    :skip => [:feed, :mix, :first_fold, :second_fold, :shape, :bake]
    :shaped => [:feed, :mix, :first_fold, :second_fold, :shape, :chill, :bake]
    :bulk => [:feed, :mix, :first_fold, :second_fold, :chill, :shape, :bake]
  }
}

// How long the task needs the baker. Nobody should leave a hot oven, so all of the bake counts.
pub fn Routine.minutes(self, task: Task) -> Minutes {
  match task {
    :feed => 10
    :mix | :shape => 20
    :first_fold | :second_fold | :chill => 5
    :bake => preheat_minutes + @oven_loads * minutes_per_load
  }
}

// The least time from the start of a task to the start of the next.
pub fn Routine.gap(self, task: Task) -> Minutes { @minutes(task) + task.wait }

// When each task starts. With no cold rest, `chill` is ignored.
pub data Times {
  feed: Minute,
  mix: Minute,
  first_fold: Minute,
  second_fold: Minute,
  shape: Minute,
  chill: Minute,
  bake: Minute,
}

pub fn Times.all_at(at: Minute) -> Times {
  Times { feed: at, mix: at, first_fold: at, second_fold: at, shape: at, chill: at, bake: at }
}

pub fn Times.at(self, task: Task) -> edit Minute {
  match task {
    :feed => @feed
    :mix => @mix
    :first_fold => @first_fold
    :second_fold => @second_fold
    :shape => @shape
    :chill => @chill
    :bake => @bake
  }
}

pub spec fn Times.differ_only_in(self, task: Task, other: Times) -> Bool {
  Task.all.all(each => each == task or @at(each) == other.at(each))
}

pub spec fn Times.avoid(self, diary: Diary, routine: Routine) -> Bool {
  every task in routine.tasks() { diary.spares(@at(task), routine.minutes(task)) }
}

// Each task is finished, and has had its wait, before the next one starts.
pub spec fn Times.are_in_order(self, routine: Routine) -> Bool {
  tasks = routine.tasks()
  every i in 1..tasks.size {
    @at(tasks[i - 1]) + routine.gap(tasks[i - 1]) <= @at(tasks[i])
  }
}

// The baker may start each task at any time in its window, whenever they started the others.
pub data Windows { earliest: Times, latest: Times }

pub fn Windows.exactly(times: Times) -> Windows { Windows { earliest: times, latest: times } }

pub spec fn Windows.is_exact(self) -> Bool { @earliest == @latest }

pub fn Windows.width(self, task: Task) -> Minutes { @latest.at(task) - @earliest.at(task) }

pub fn Windows.middle(self) -> Times {
  var times = @earliest
  for task in Task.all { times.at(task) += @width(task) / 2 }
  times
}

pub fn Windows.allow(self, times: Times) -> Bool {
  Task.all.all(task => @earliest.at(task) <= times.at(task) <= @latest.at(task))
}

pub fn Windows.avoid(self, diary: Diary, routine: Routine) -> Bool {
  claim every times: Times {
    if result and @allow(times) { times.avoid(diary, routine) }
  }

  claim if @is_exact() and @earliest.avoid(diary, routine) { result }

  routine.tasks().all(task => {
    diary.is_free(@earliest.at(task), @latest.at(task) + routine.minutes(task))
  })
}

pub fn Windows.are_in_order(self, routine: Routine) -> Bool {
  claim every times: Times {
    if result and @allow(times) { times.are_in_order(routine) }
  }

  claim if @is_exact() and @earliest.are_in_order(routine) { result }
  claim if result { @latest.feed <= @earliest.mix }

  tasks = routine.tasks()
  every i in 1..tasks.size {
    @latest.at(tasks[i - 1]) + routine.gap(tasks[i - 1]) <= @earliest.at(tasks[i])
  }
}
