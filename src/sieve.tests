import ./bakers { Baker, Few, FridgeCelsius }
import ./chores
import ./clock { day, hour }
import ./done { Deed }
import ./dough { degree, percent }
import ./forecast { Method }
import ./recipe { Jarful }
import ./rehearsal { Bench }
import ./request { Request }
import ./schedule { ColdRest }

// A bake whose starter was fed at `start`, and is mixed at each mark for a while, ripe or not.
data Trial { baker: Baker, cold_rest: ColdRest, waters: List<Int>, mixes: List<Minute> }

fn Trial.sifted(self) -> Set<Mark> {
  feed = Deed.feed(Jarful { seed: 20, flour: 40, water: 40 })
  request = Request { ..@baker.request(), done: done.nothing.then(feed, @baker.start) }
  batches = @waters.map(water => {
    method = Method { build: none, water: Temperature(water * degree), cold_rest: @cold_rest }
    Batch.of(request, method) else panic("it can be weighed")
  })

  mixes = batches.map(batch => @mixes.map(at => {
    dough = batch.dough_at(Times.all_at(at).with_done(request.done), at)
    Mix { at, water: batch.method.water, dough, rested: at + 90 }
  }))

  Set.of(hopeful_marks(Openings(request, batches[0].routine), batches[0], mixes))
}

// Tries each mark in turn, with the second version of the forecast.
fn Trial.tried(self) -> Set<Mark> {
  tasks = chores.after_folds(@cold_rest)
  (baker, end) = (@baker, @baker.due() + @baker.patience)
  old_flour = (40 * baker.fed.0 + baker.fed.0 + baker.fed.1) / (2 * (baker.fed.0 + baker.fed.1))
  mixing = "{baker.flour - 40 - old_flour} g flour, {baker.water() - 60 + old_flour} g water"
  open =
    Task.all.map(task => List.filled_by(end / 5, step => chores.can_start(baker, task, 5 * step)))
  var marks = Set<Mark>()
  for (mix, water) in @mixes.flat_map(mix => @waters.map(water => (mix, water))) {
    feeding = "20 g starter, 40 g flour, 40 g water"
    bench = Bench(baker, feeding, baker.start, "{mixing} at {water}C", mix)
    for times in good_times(baker, open, bench, tasks, mix + 90, 0) {
      for i in 0..2 {
        marks.add(Mark { mix, water: Temperature(water * degree), task: tasks[i], at: times[i] })
      }
    }
  }

  marks
}

// Each list of times for the tasks that makes good bread.
fn good_times(
  baker: Baker,
  open: [List<Bool>],
  bench: Bench,
  tasks: [Task],
  from: Minute,
  shaped_gas: Int,
) -> List<List<Minute>> {
  task = tasks[0]
  var found = List<List<Minute>>(), later = copy bench
  for at in from..open[0].size * 5 by 5 {
    later.wait_until(at)
    if later.dough.proof > 100 * percent { break }
    if not open[Int(task)][at / 5] { continue }
    if task is :bake {
      loaf = later.dough_at(at + 45)
      if loaf.proof < 65 * percent or loaf.gas - shaped_gas < 20 * percent { continue }
      if later.dough_at(at + 45 * baker.loads()).proof > 100 * percent { break }
      found.push([at])
    } else if task is :chill or later.dough.gas >= 35 * percent {
      var after = copy later
      after.perform(task, at)
      gas = if task is :shape { after.dough.gas } else { shaped_gas }
      for rest in good_times(baker, open, after, tasks[1..], at + chores.gap(baker, task), gas) {
        found.push([at] + rest)
      }
    }
  }

  found
}

// Few bakes at other hours have any good marks. The bread is due at 20:00, or 11:00 the next day.
fn by_day(baker: Baker, cold_rest: ColdRest) -> Baker {
  (fed, notice) = if cold_rest == :skip { (0, 20) } else { (7, 28) }
  Baker { ..baker, start: baker.start / day * day + fed * hour, notice: notice * hour }
}

type Water = Int where 12 <= it <= 36
type MixDelay = Int where 0 <= it <= 60

test "the sieve keeps just the marks that a plain search finds good" (
  drawn: Baker,
  cold_rest: ColdRest,
  water: Water,
  delay: MixDelay,
  count: Few,
) {
  set_time_limit(120s)

  baker = by_day(drawn.at_home(), cold_rest)
  mixes = List.filled_by(count, i => baker.start + 4 * hour + 5 * (delay + i))
  trial = Trial { baker, cold_rest, waters: [water], mixes }
  expect trial.sifted() == trial.tried()
}

test "the sieve agrees with a plain search on two waters, twenty mixes and one to five loads" {
  set_time_limit(120s)
  cold_rest = each(ColdRest.all)
  var compared = 0
  for loaves in 1..=5 {
    usual = Baker {
      loaves,
      rise: 4,
      reading: (5 * hour, 19),
      later_reading: (11 * hour, 23),
      fridge: 8,
      patience: 2 * hour,
      outings: [(11 * hour + 7, 50), none],
    }

    baker = by_day(usual, cold_rest)
    mixes = List.filled_by(20, i => baker.start + 6 * hour + 5 * i)
    trial = Trial { baker, cold_rest, waters: [24, 30], mixes }
    marks = trial.sifted()
    expect marks == trial.tried()
    if not marks.is_empty() { compared += 1 }
  }

  expect compared >= 3
}
