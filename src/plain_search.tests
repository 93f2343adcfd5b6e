// Tries every five-minute mark for each task that's left, with the second version of the forecast.
// It checks the sieve and the refusals of a mixed dough, so it mustn't use the search or a Batch.
import ./bakers { Baker }
import ./chores
import ./clock { Minute }
import ./dough { percent }
import ./rehearsal { Bench }
import ./schedule { Task }

pub type PlainSearch {
  baker: Baker,
  end: Minute,
  can_start: List<List<Bool>>,  // for each task, at each mark before `end`
}

pub fn PlainSearch.new(baker: Baker) -> PlainSearch {
  end = (baker.due() + baker.patience).round_up(5)
  can_start =
    Task.all.map(task => List.filled_by(end / 5, mark => chores.can_start(baker, task, 5 * mark)))
  PlainSearch { baker, end, can_start }
}

// Each list of times for the tasks that makes good bread. If the dough is shaped already,
// `shaped_gas` is what that left in it.
pub fn PlainSearch.good_times(
  self,
  bench: Bench,
  tasks: [Task],
  from: Minute,
  shaped_gas: Int = 0,
) -> List<List<Minute>> {
  task = tasks[0]
  var found = List<List<Minute>>(), later = copy bench
  for at in from.round_up(5)..@end by 5 {
    later.wait_until(at)
    if later.dough.proof > 100 * percent { break }
    if not @can_start[Int(task)][at / 5] { continue }
    if task is :bake {
      loaf = later.dough_at(at + 45)
      if loaf.proof < 65 * percent or loaf.gas - shaped_gas < 20 * percent { continue }
      if later.dough_at(at + 45 * @baker.loads()).proof > 100 * percent { break }
      found.push([at])
    } else if task is not :shape or later.dough.gas >= 35 * percent {
      var after = copy later
      after.perform(task, at)
      gas = if task is :shape { after.dough.gas } else { shaped_gas }
      for rest in @good_times(after, tasks[1..], at + chores.gap(@baker, task), gas) {
        found.push([at] + rest)
      }

      // A fold does nothing to the forecast, so a later one is no better.
      if chores.is_fold(task) { break }
    }
  }

  found
}
