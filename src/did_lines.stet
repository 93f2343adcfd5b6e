// Reads the `did` lines of a request file, which may come in any order.
import ./clock { Minute, day, week }
import ./done { Deed, Done, Misstep }
import ./recipe { Feeding, Jarful, Recipe, Shortage }
import ./request_file { Mistake }
import ./thermometer { read_temperature }

// `at` is a time of the week, as it's written.
pub data DidLine { number: Int, name: Text, at: Minute, deed: Deed }

// Takes the words after `did`.
pub fn read(number: Int, words: [Str]) -> DidLine? {
  [name, weekday, time, ..] = words else return none
  deed: Deed = match (name, words[3..]) {
    ("feed", ["with", seed, "starter", flour, "flour", water, "water"]) =>
      :feed(Jarful { seed: try grams(seed), flour: try grams(flour), water: try grams(water) })
    ("mix", ["with", "water", "at", temperature]) => :mix((try read_temperature(temperature)).0)
    ("fold", []) => :fold
    ("shape", []) => :shape
    ("chill", []) => :chill
    else => return none
  }

  DidLine {
    number,
    name,
    at: (try clock.read_day(weekday)) * day + (try clock.read_time(time)),
    deed,
  }
}

// There's no limit, since a weight that's too large is refused for what it leaves of the recipe.
fn grams(word: Str) -> Int? { word.trim_suffix("g").parse_digits(10) }

// The latest such time at or before `start`.
fn DidLine.time(self, start: Minute) -> Minute {
  claim start - week < result <= start and (result - @at).floor_mod(week) == 0

  start - (start - @at).floor_mod(week)
}

// It has what the lines say, and nothing else.
pub spec fn is_told_by(done: Done, lines: [DidLine], start: Minute) -> Bool {
  (every line in lines { done.records(line.deed, line.time(start)) }) and every deed: Deed {
    every at: Minute {
      if done.records(deed, at) {
        any line in lines { line.deed == deed and line.time(start) == at }
      }
    }
  }
}

pub fn put_in_order(lines: [DidLine], start: Minute, recipe: Recipe, usual: Feeding) -> Done {
  claim if succeeds { is_told_by(result, lines, start) }

  for i, line in lines {
    if lines[..i].count(other => other.name == line.name)
        >= (if line.deed is :fold { 2 } else { 1 }) {
      fail Mistake.did_again(line.number, line.name)
    }

    if lines[..i].first_where(other => other.time(start) == line.time(start)) is some(other) {
      fail Mistake.same_time(line.number, other.number)
    }
  }

  in_order = lines.sorted_by(line => line.time(start))
  var so_far = done.nothing
  for i, line in in_order {
    invariant is_told_by(so_far, in_order[..i], start)

    so_far = so_far.then(line.deed, line.time(start)) catch Misstep(misstep) {
      fail Mistake.out_of_order(line.number, misstep)
    }

    if line.deed is :feed(jarful) {
      _ = recipe.weigh_around(jarful, usual) catch Shortage(shortage) {
        fail Mistake.too_little(line.number, shortage)
      }
    }
  }

  so_far
}
