// Reads the `did` lines of a request file, which may come in any order.
import ./clock { Minute, week }
import ./done { Deed, Done, Misstep, Verb }
import ./recipe { Feeding, Jarful, Recipe, Shortage, read_grams }
import ./thermometer { read_temperature }

// `at` is a time of the week, as it's written.
pub data DidLine { number: Int, at: Minute, deed: Deed }

// A line that can be read, but can't be true.
pub data Untrue { line: Int, reason: Reason }

pub type Reason =
  | did_again(Verb)
  | same_time(other_line: Int)
  | out_of_order(Misstep)
  | too_little(Shortage)

pub fn Reason.message(self) -> Text {
  match self {
    :did_again(:fold) => "there are already two `did fold` lines"
    :did_again(verb) => "there's already a `did {verb.name}` line"
    :same_time(other) => "the `did` on line {other} has the same time"
    :out_of_order(misstep) =>
      "{misstep.message}. A `did` time is the latest such time at or before `start`"
    :too_little(shortage) =>
      "this `did feed` leaves {shortage.title} with under a gram of flour or water"
  }
}

// Takes the words after `did`.
pub fn read(number: Int, words: [Str]) -> DidLine? {
  [name, weekday, time, ..] = words else return none
  deed: Deed = match (name, words[3..]) {
    ("feed", ["with", seed, "starter", flour, "flour", water, "water"]) =>
      :feed(try read_jarful(seed, flour, water))
    ("mix", ["with", "water", "at", temperature]) => :mix((try read_temperature(temperature)).0)
    ("fold", []) => :fold
    ("shape", []) => :shape
    ("chill", []) => :chill
    else => return none
  }

  DidLine { number, at: try clock.read_day_and_time(weekday, time), deed }
}

// There's no limit, since a weight that's too large is refused for what it leaves of the recipe.
fn read_jarful(seed: Str, flour: Str, water: Str) -> Jarful? {
  Jarful { seed: try read_grams(seed), flour: try read_grams(flour), water: try read_grams(water) }
}

// The latest such time at or before `start`.
fn DidLine.time(self, start: Minute) -> Minute {
  claim start - week < result <= start and (result - @at).floor_mod(week) == 0

  start - (start - @at).floor_mod(week)
}

// It has what the lines say, and nothing else.
pub spec fn is_told_by(done: Done, lines: [DidLine], start: Minute) -> Bool {
  (every line in lines { done.records(line.deed, line.time(start)) }) and every deed: Deed {
    every at: Minute {
      if done.records(deed, at) {
        any line in lines { line.deed == deed and line.time(start) == at }
      }
    }
  }
}

pub fn put_in_order(lines: [DidLine], start: Minute, recipe: Recipe, usual: Feeding) -> Done {
  claim if succeeds { is_told_by(result, lines, start) }

  refuse_clashes(lines, start)
  in_order = lines.sorted_by(line => line.time(start))
  var so_far = done.nothing
  for i, line in in_order {
    invariant is_told_by(so_far, in_order[..i], start)

    so_far = so_far.then(line.deed, line.time(start)) catch Misstep(misstep) {
      fail Untrue { line: line.number, reason: :out_of_order(misstep) }
    }

    if line.deed is :feed(jarful) {
      _ = recipe.weigh_around(jarful, usual) catch Shortage(shortage) {
        fail Untrue { line: line.number, reason: :too_little(shortage) }
      }
    }
  }

  so_far
}

// It goes by the order in the file, so that the later of two lines that clash is the one named.
fn refuse_clashes(lines: [DidLine], start: Minute) {
  for i, line in lines {
    verb = line.deed.verb()
    if lines[..i].count(other => other.deed.verb() == verb) >= verb.most {
      fail Untrue { line: line.number, reason: :did_again(verb) }
    }

    if lines[..i].first_where(other => other.time(start) == line.time(start)) is some(other) {
      fail Untrue { line: line.number, reason: :same_time(other.number) }
    }
  }
}
