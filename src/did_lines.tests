import ./chores
import ./samples { usual_feed }
import ./schedule { ColdRest, Task }

table deed_for(verb: Verb) -> Deed {
  :feed  => usual_feed
  :mix   => :mix(24_000)
  :fold  => :fold
  :shape => :shape
  :chill => :chill
}

// Takes a time near the start of the week for each line.
fn done_from(verbs: [Verb], minutes: [Minute]) -> Done {
  lines = List.filled_by(verbs.size, i => {
    DidLine { number: i + 1, at: minutes[i], deed: deed_for(verbs[i]) }
  })

  recipe = Recipe { flour: 1000, water: 720, salt: 20, loaves: 1 }
  put_in_order(lines, clock.day, recipe, Feeding { seed: 1, flour: 2, water: 2 })
}

fn in_turn(verbs: [Verb]) -> Done? {
  done_from(verbs, List.filled_by(verbs.size, i => i)) catch Untrue(_) { return none }
}

// Whether they're how a bake with that cold rest begins. Only folds may be missing.
fn begins(cold_rest: ColdRest, verbs: [Verb]) -> Bool {
  ending = chores.after_folds(cold_rest).filter_map(task => Verb.from_name(task.name))
  any folds in 0..=2 {
    ([Verb.feed, :mix] + List.filled(folds, Verb.fold) + ending).first_items(verbs.size) == verbs
  }
}

test "up to seven tasks are accepted only if an order begins so, and leave just those orders" {
  size = each(0..=7)
  for number in 0..5.pow(size) {
    verbs = List.filled_by(size, i => Verb.all[number / 5.pow(i) % 5])
    done = in_turn(verbs)
    expect (done is not none) == ColdRest.all.any(cold_rest => begins(cold_rest, verbs))
    for cold_rest in ColdRest.all {
      expect (done?.allows(cold_rest) else false) == begins(cold_rest, verbs)
    }
  }
}

test "each done task keeps its time, and no two can share one" {
  done = in_turn([:feed, :mix, :fold, :chill, :shape]) else panic("that's the bulk order")
  expect Task.all.map(task => done.at(task)) == [0, 1, 2, none, 4, 3, none]
  expect done_from([:feed, :mix], [5, 5]) fails Untrue { line: 2, reason: :same_time(1) }
  expect done_from([:feed, :mix], [5, 4]) fails Untrue { line: 2, reason: :out_of_order(:not_fed) }
}

type FewMinutes = Int where 0 <= it <= 7

// `Done.then` would panic if a clash got through to it.
test "lines in any order are accepted just if their times differ, and put them in a bake's order" (
  drawn: List<(Verb, FewMinutes)>,
) {
  lines =
    [(Verb.feed, -2), (Verb.mix, -1)] + drawn.first_items(4).map(((verb, at)) => (verb, Int(at)))
  by_time = lines.sorted_by(line => line.1).map(line => line.0)
  can_be_true = Set.of(lines.map(line => line.1)).size == lines.size
    and ColdRest.all.any(cold_rest => begins(cold_rest, by_time))
  _ = done_from(lines.map(line => line.0), lines.map(line => line.1)) catch Untrue(_) {
    expect not can_be_true
    return
  }

  expect can_be_true
}
