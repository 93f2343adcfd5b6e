// The tests' own account of the tasks. It takes only their names from schedule.stet, so that a slip
// in their titles, order or lengths there shows.
import ./bakers { Baker }
import ./clock { Minute, Minutes, hour }
import ./schedule { ColdRest, Task }

pub table title(task: Task) -> Str {
  :feed        => "Feed the starter"
  :mix         => "Mix"
  :first_fold  => "Stretch and fold"
  :second_fold => "Fold again"
  :shape       => "Shape"
  :chill       => "Into the fridge"
  :bake        => "Preheat and bake"
}

pub fn is_fold(task: Task) -> Bool { task is :first_fold | :second_fold }

pub fn in_order(cold_rest: ColdRest) -> List<Task> {
  [Task.feed, :mix, :first_fold, :second_fold] + after_folds(cold_rest)
}

pub fn after_folds(cold_rest: ColdRest) -> List<Task> {
  match cold_rest {
    :skip => [:shape, :bake]
    :shaped => [:shape, :chill, :bake]
    :bulk => [:chill, :shape, :bake]
  }
}

// How long the task needs the baker.
pub fn minutes(baker: Baker, task: Task) -> Minutes {
  match task {
    :feed => 10
    :mix | :shape => 20
    :first_fold | :second_fold | :chill => 5
    :bake => 45 + 45 * baker.loads()
  }
}

// From the start of a task to the soonest start of the next, or after the bake, to cool bread.
pub fn gap(baker: Baker, task: Task) -> Minutes {
  minutes(baker, task) + match task {
    :feed | :shape => 0
    :mix | :first_fold | :second_fold => 20
    :chill => 3 * hour
    :bake => hour
  }
}

// Whether the baker could start the task then, leaving aside the dough and the other tasks.
pub fn can_start(baker: Baker, task: Task, at: Minute) -> Bool {
  (task != :bake or baker.wants_bread_at(at + gap(baker, :bake)))
    and baker.is_free(at, minutes(baker, task))
}
