// What the baker asks for.
import ./clock { Minute, Period }
import ./diary { Diary }
import ./kitchen { Kitchen }
import ./recipe { Count, Recipe }
import ./schedule { Routine, Task }
import ./starter { Starter }
import ./thermometer { Scale }

pub data Request {
  recipe: Recipe,
  oven_loads: Count,
  starter: Starter,
  kitchen: Kitchen,
  scale: Scale,
  diary: Diary,
  start: Minute,  // Nothing is done before this.
  ready: Period,  // The bread becomes cool enough to cut in this period, or just as it ends.
}

// Whether a task could start then, leaving aside the dough and the other tasks.
pub spec fn Request.permits(self, routine: Routine, task: Task, at: Minute) -> Bool {
  @start <= at
    and @diary.spares(at, routine.minutes(task))
    and if task is :bake { @ready.from <= at + routine.gap(:bake) <= @ready.to }
}
