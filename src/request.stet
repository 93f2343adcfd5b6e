// What the baker asks for.
import ./clock { Minute, Period, week }
import ./diary { Diary }
import ./done { Done }
import ./kitchen { Kitchen }
import ./recipe { Build, Count, Recipe, WeighingStep, Weights }
import ./schedule { ColdRest, Routine, Task, Times }
import ./starter { Starter }
import ./thermometer { Scale }
import ./unattended

// `has_risen` follows from the rest, so only `Request.new` makes one, and none can be changed.
pub type Request {
  pub readonly recipe: Recipe,
  pub readonly oven_loads: Count,
  pub readonly starter: Starter,
  pub readonly kitchen: Kitchen,
  pub readonly scale: Scale,
  pub readonly diary: Diary,
  pub readonly start: Minute,  // Nothing is planned before this.
  pub readonly ready: Period,  // The bread is cool enough to cut in this period, or as it ends.
  pub readonly weigh_to: WeighingStep?,
  pub readonly done: Done,
  pub readonly has_risen: Bool,  // The dough is mixed, and has risen enough to shape at `start`.
}

pub fn Request.new(
  recipe: Recipe,
  oven_loads: Count,
  starter: Starter,
  kitchen: Kitchen,
  scale: Scale,
  take diary: Diary,
  start: Minute,
  ready: Period,
  weigh_to: WeighingStep?,
  done: Done,
) -> Request {
  var request = Request {
    recipe,
    oven_loads,
    starter,
    kitchen,
    scale,
    diary,
    start,
    ready,
    weigh_to,
    done,
    has_risen: false,
  }

  // The forecast takes a Request, but doesn't depend on this field, which only drops folds.
  request.has_risen = unattended.has_risen(request)
  request
}

pub fn Request.beginning(self) -> Minute { @done.at(:feed) else @start }

// A forecast needs a time for every task, so one that's dropped or isn't decided yet is "parked"
// here. No forecast runs past this time, so the dough is left as it is.
pub fn Request.parking_time(self) -> Minute { max(@ready.to, @start + week) }

// The tasks that are done are at their times, and the rest are parked.
pub fn Request.parked_times(self) -> Times { Times.all_at(@parking_time()).with_done(@done) }

pub fn Request.routine(self, cold_rest: ColdRest) -> Routine {
  drops_folds = @done.is_past_folding() or @has_risen
  Routine { cold_rest, oven_loads: @oven_loads, done: @done, drops_folds }
}

// There has to be a build or a feeding that's done, and not both.
pub fn Request.weigh(self, build: Build?) -> Weights? {
  match (build, @done.jarful) {
    (some(chosen), none) => {
      exact = try @recipe.weigh(chosen.share, chosen.dilution, @starter.feeding)
      step = @weigh_to else return exact
      @recipe.round_feeding(exact, step, @starter.feeding)
    }
    (none, some(jarful)) => @recipe.weigh_around(jarful, @starter.feeding) catch _ { return none }
    else => none
  }
}

// Whether a task could start then, leaving aside the dough and the other tasks.
pub spec fn Request.permits(self, routine: Routine, task: Task, at: Minute) -> Bool {
  @start <= at
    and @diary.spares(at, routine.minutes(task))
    and if task is :bake { @ready.from <= at + routine.gap(:bake) <= @ready.to }
}

// The task was done then, or it's dropped, or it could start then.
pub spec fn Request.can_be_at(self, routine: Routine, task: Task, at: Minute) -> Bool {
  match routine.done.at(task) {
    some(began) => at == began
    none => not routine.has(task) or @permits(routine, task, at)
  }
}
