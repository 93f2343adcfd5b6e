// Places the two folds after a mix. They don't change the forecast, so all that matters to the
// search is that they fit, and when they're over.
import ./clock { Minute, Minutes }
import ./dough { step_minutes }
import ./openings { Openings }
import ./request { Request }
import ./schedule { Routine, Task }

// The dough can be shaped or chilled from `rested` on.
pub data Folds { first: Minute, second: Minute, rested: Minute }

// How long each fold is put off, beyond the least wait before it. That slack later becomes the
// windows on either side. The first fold gets more, since the mix wants a wider window than a fold.
table Spacing | first_slack: Minutes | second_slack: Minutes {
  soonest     | 0                    | 0
  brisk       | 15                   | 10
  easy        | 30                   | 20
  relaxed     | 45                   | 30
}

// The spacings that fit, from the soonest to the most relaxed.
pub fn choices(openings: Openings, mix: Minute) -> List<Folds> {
  claim every folds in result { folds.can_follow(mix, openings.request, openings.routine) }

  first_from = mix + openings.routine.gap(:mix)
  Spacing.all.filter_map(spacing => {
    (first, second_from) = try place(openings, :first_fold, first_from, spacing.first_slack)
    (second, rested) = try place(openings, :second_fold, second_from, spacing.second_slack)
    some(Folds { first, second, rested })
  })
}

// Returns the fold's time, and the soonest for the next task. A dropped one is parked.
fn place(openings: Openings, fold: Task, from: Minute, slack: Minutes) -> (Minute, Minute)? {
  routine = openings.routine
  if not routine.has(fold) { return (openings.request.parking_time(), from) }
  at = routine.done.at(fold) else try openings.next(fold, (from + slack).round_up(step_minutes))
  (at, at + routine.gap(fold))
}

// Each fold that's left fits, and has had its wait.
pub spec fn Folds.can_follow(self, mix: Minute, request: Request, routine: Routine) -> Bool {
  (after_mix, after_first) = (mix + routine.gap(:mix), @first + routine.gap(:first_fold))
  (not routine.is_left(:first_fold) or after_mix <= @first)
    and (not routine.is_left(:second_fold) or after_first <= @second)
    and request.can_be_at(routine, :first_fold, @first)
    and request.can_be_at(routine, :second_fold, @second)
    and @rested
      == if routine.has(:second_fold) {
        @second + routine.gap(:second_fold)
      } else if routine.has(:first_fold) {
        after_first
      } else {
        after_mix
      }
}
