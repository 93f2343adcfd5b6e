// What the baker asks for.
import ./clock { Minute, Period }
import ./diary { Diary }
import ./done { Done }
import ./kitchen { Kitchen }
import ./recipe { Build, Count, Recipe, WeighingStep, Weights }
import ./schedule { ColdRest, Routine, Task }
import ./starter { Starter }
import ./thermometer { Scale }

pub data Request {
  recipe: Recipe,
  oven_loads: Count,
  starter: Starter,
  kitchen: Kitchen,
  scale: Scale,
  diary: Diary,
  start: Minute,  // Nothing is planned before this.
  ready: Period,  // The bread becomes cool enough to cut in this period, or just as it ends.
  weigh_to: WeighingStep? = none,
  done: Done = done.nothing,
  has_risen: Bool = false,  // The dough is mixed, and has risen enough to shape at `start`.
}

pub fn Request.beginning(self) -> Minute { @done.at(:feed) else @start }

pub fn Request.routine(self, cold_rest: ColdRest) -> Routine {
  drops_folds = @done.is_past_folding() or @has_risen
  Routine { cold_rest, oven_loads: @oven_loads, done: @done, drops_folds }
}

// There has to be a build or a feeding that's done, and not both.
pub fn Request.weigh(self, build: Build?) -> Weights? {
  match (build, @done.jarful) {
    (some(chosen), none) => {
      exact = try @recipe.weigh(chosen.share, chosen.dilution, @starter.feeding)
      step = @weigh_to else return exact
      @recipe.round_feeding(exact, step, @starter.feeding)
    }
    (none, some(jarful)) => @recipe.weigh_around(jarful, @starter.feeding) catch _ { return none }
    else => none
  }
}

// Whether a task could start then, leaving aside the dough and the other tasks.
pub spec fn Request.permits(self, routine: Routine, task: Task, at: Minute) -> Bool {
  @start <= at
    and @diary.spares(at, routine.minutes(task))
    and if task is :bake { @ready.from <= at + routine.gap(:bake) <= @ready.to }
}
