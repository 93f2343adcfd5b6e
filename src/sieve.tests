import ./bakers { Baker, Few, FridgeCelsius }
import ./chores
import ./clock { day, hour }
import ./done { Deed }
import ./dough { degree }
import ./forecast { Method }
import ./plain_search { PlainSearch }
import ./recipe { Jarful }
import ./rehearsal { Bench }
import ./samples { under_way }
import ./schedule { ColdRest }

// A bake whose starter was fed at `start`, and is mixed at each mark for a while, ripe or not.
data Trial { baker: Baker, cold_rest: ColdRest, waters: List<Int>, mixes: List<Minute> }

fn Trial.sifted(self) -> Set<Mark> {
  feed = Deed.feed(Jarful { seed: 20, flour: 40, water: 40 })
  request = under_way(@baker.request(), done.nothing.then(feed, @baker.start))
  batches = @waters.map(water => {
    method = Method { build: none, water: Temperature(water * degree), cold_rest: @cold_rest }
    Batch.of(request, method) else panic("it can be weighed")
  })

  mixes = batches.map(batch => @mixes.map(at => {
    dough = batch.dough_at(Times.all_at(at).with_done(request.done), at)
    Mix { at, water: batch.method.water, dough, rested: at + 90 }
  }))

  Set.of(good_marks(Openings(request, batches[0].routine), batches[0], mixes))
}

// Tries each mark in turn, with the second version of the forecast.
fn Trial.tried(self) -> Set<Mark> {
  tasks = chores.after_folds(@cold_rest)
  baker = @baker
  old_flour = (40 * baker.fed.0 + baker.fed.0 + baker.fed.1) / (2 * (baker.fed.0 + baker.fed.1))
  mixing = "{baker.flour - 40 - old_flour} g flour, {baker.water() - 60 + old_flour} g water"
  search = PlainSearch(baker)
  var marks = Set<Mark>()
  for (mix, water) in @mixes.flat_map(mix => @waters.map(water => (mix, water))) {
    feeding = "20 g starter, 40 g flour, 40 g water"
    bench = Bench(baker, feeding, baker.start, "{mixing} at {water}C", mix)
    for times in search.good_times(bench, tasks, mix + 90) {
      for i in 0..2 {
        marks.add(Mark { mix, water: Temperature(water * degree), task: tasks[i], at: times[i] })
      }
    }
  }

  marks
}

// Few bakes at other hours have any good marks. The bread is due at 20:00, or 11:00 the next day.
fn by_day(baker: Baker, cold_rest: ColdRest) -> Baker {
  (fed, notice) = if cold_rest == :skip { (0, 20) } else { (7, 28) }
  Baker { ..baker, start: baker.start / day * day + fed * hour, notice: notice * hour }
}

type Water = Int where 12 <= it <= 36
type MixDelay = Int where 0 <= it <= 60

test "the sieve keeps just the marks that a plain search finds good" (
  drawn: Baker,
  cold_rest: ColdRest,
  water: Water,
  delay: MixDelay,
  count: Few,
) {
  set_time_limit(120s)

  baker = by_day(drawn.at_home(), cold_rest)
  mixes = List.filled_by(count, i => baker.start + 4 * hour + 5 * (delay + i))
  trial = Trial { baker, cold_rest, waters: [water], mixes }
  expect trial.sifted() == trial.tried()
}

test "the sieve agrees with a plain search on two waters, twenty mixes and one to five loads" {
  set_time_limit(120s)
  cold_rest = each(ColdRest.all)
  var compared = 0
  for loaves in 1..=5 {
    usual = Baker {
      loaves,
      rise: 4,
      reading: (5 * hour, 19),
      later_reading: (11 * hour, 23),
      fridge: 8,
      patience: 2 * hour,
      outings: [(11 * hour + 7, 50), none],
    }

    baker = by_day(usual, cold_rest)
    mixes = List.filled_by(20, i => baker.start + 6 * hour + 5 * i)
    trial = Trial { baker, cold_rest, waters: [24, 30], mixes }
    marks = trial.sifted()
    expect marks == trial.tried()
    if not marks.is_empty() { compared += 1 }
  }

  expect compared >= 3
}
