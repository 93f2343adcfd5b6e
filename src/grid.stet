// Which five-minute marks a search tries, for the mix and the tasks after the folds.
//
// The usual grid is coarse, so it can miss a plan that barely fits. But a baker who has kept to a
// timetable must still get a plan, and the rest of that timetable may be the only one. So before a
// replan is refused, the search has a last resort: a grid that leaves out no mark that could work.
import parallel
import ./clock { Minute }
import ./dough { Temperature, step_minutes }
import ./feedings
import ./folds
import ./forecast { Batch, Method }
import ./openings { Openings }
import ./sieve { Mark, Mix }

pub type Grid =
  | usual
  | every_mark
  | sifted(Set<Mark>)  // every mark, but for shaping and chilling only these good ones

// For a starter that's fed. Following each mark to the oven by itself would take minutes, so the
// sieve goes first. A dough that's already shaped or chilled has too few choices left to need it.
pub fn last_resort(openings: Openings, waters: [Temperature]) -> Grid {
  (request, cold_rest) = (openings.request, openings.routine.cold_rest)
  if request.done.is_past_folding() { return :every_mark }
  batches = waters.map(water => {
    Batch.of(request, Method { build: none, water, cold_rest })
      else panic("the search has already weighed the feeding")
  })

  times = Grid.every_mark.mixes(openings)
  mixes = parallel.map(batches, batch => times.filter_map(at => mix_at(openings, batch, at)))
  :sifted(Set.of(sieve.good_marks(openings, batches[0], mixes)))
}

// Returns none if the starter can't be mixed then, or the folds don't fit after it.
fn mix_at(openings: Openings, batch: Batch, at: Minute) -> Mix? {
  fed = try feedings.as_done(openings.request, batch, at)
  soonest = try folds.choices(openings, at).first()
  dough = batch.dough_at(fed.times, at)
  Mix { at, water: batch.method.water, dough, rested: soonest.rested }
}

pub fn Grid.mixes(self, openings: Openings) -> List<Minute> {
  claim every mix in result { openings.request.can_be_at(openings.routine, :mix, mix) }

  if openings.routine.done.at(:mix) is some(mixed) { return [mixed] }
  var mixes = List<Minute>()
  for at in openings.start..openings.request.ready.to by step_minutes {
    is_tried = match self {
      :usual => openings.is_worth_trying(:mix, at)
      :every_mark | :sifted(_) => openings.fit(:mix, at)
    }

    if is_tried { mixes.push(at) }
  }

  mixes
}

// For a mark after the folds, at which the dough is ready and the baker is free. It stands out if
// it isn't much the same as the last one that was tried.
pub fn Grid.tries(self, mark: Mark, stands_out: Bool) -> Bool {
  match self {
    :usual => stands_out
    :every_mark => true
    :sifted(good) => mark.task is :bake or good.has(mark)
  }
}
