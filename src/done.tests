import ./chores

table Word | deed: Deed {
  feed     | :feed(Jarful { seed: 40, flour: 80, water: 80 })
  mix      | :mix(24_000)
  fold     | :fold
  shape    | :shape
  chill    | :chill
}

// Whether they're how a bake with that cold rest begins. Only folds may be missing.
fn begins(cold_rest: ColdRest, words: [Word]) -> Bool {
  ending = chores.after_folds(cold_rest).filter_map(task => Word.from_name(task.name))
  any folds in 0..=2 {
    ([Word.feed, :mix] + List.filled(folds, Word.fold) + ending).first_items(words.size) == words
  }
}

fn in_turn(words: [Word]) -> Done? {
  var done = nothing
  for minute, word in words {
    done = done.then(word.deed, minute) catch _ { return none }
  }

  done
}

test "up to seven tasks are accepted only if an order begins so, and leave just those orders" {
  size = each(0..=7)
  for number in 0..5.pow(size) {
    words = List.filled_by(size, i => Word.all[number / 5.pow(i) % 5])
    done = in_turn(words)
    expect (done is not none) == ColdRest.all.any(cold_rest => begins(cold_rest, words))
    for cold_rest in ColdRest.all {
      expect (done?.allows(cold_rest) else false) == begins(cold_rest, words)
    }
  }
}

test "each done task keeps its time, and no two can share one" {
  done = in_turn([:feed, :mix, :fold, :chill, :shape]) else panic("that's the bulk order")
  expect Task.all.map(task => done.at(task)) == [0, 1, 2, none, 4, 3, none]
  expect nothing.then(Word.feed.deed, 5).then(Word.mix.deed, each(4, 5)) fails :too_soon
}
