// Replans for generated bakers, from the file to the printed words. They're judged by the ticket's
// rules and by rehearsal.tests, with no look at a Plan.
import ./bakers { Baker }
import ./clock { Minute, Minutes, hour }
import ./dough { percent }
import ./planner
import ./printout { Entry, Window, number_before, rest_of_line, table_row }
import ./refusal
import ./rehearsal { Bench }
import ./request_file
import ./samples { Lateness }
import ./schedule { ColdRest }
import ./search { Obstacle }
import ./starter
import ./timetable

const folds: [Str; 2] = ["Stretch and fold", "Fold again"]

// From the start of a task to the soonest start of the next.
table gap(title: Str) -> Minutes {
  "Feed the starter" => 10
  "Mix"              => 40
  "Shape"            => 20
  "Into the fridge"  => 185
  else               => 25
}

// A task as the baker did it, with its weights worded as a timetable's instructions are.
data Step { title: Text, at: Minute, instructions: Text = "" }

fn Step.line(self) -> Text {
  (time, words) = (clock.show(@at), @instructions)
  match @title {
    "Feed the starter" => {
      grams = ["starter", "flour", "water"].map(of => "{number_before(" g {of}", words)}g {of}")
      "did feed {time} with {grams.join(" ")}\n"
    }
    "Mix" => "did mix {time} with water at {rest_of_line("water at ", words)}\n"
    "Shape" => "did shape {time}\n"
    "Into the fridge" => "did chill {time}\n"
    else => "did fold {time}\n"
  }
}

// Returns the timetable, or else the refusal's explanation.
fn answer(baker: Baker, cold_rest: ColdRest, steps: [Step], now: Minute) -> Text {
  request = request_file.parse(
    baker.file().replace("start {clock.show(baker.start)}", "start {clock.show(now)}")
      + steps.reversed().map(step => step.line()).join("")
  )
  found = planner.plans(request, [cold_rest]) catch Obstacle(obstacle) {
    return refusal.explain(request, obstacle)
  }

  timetable.show(found[0])
}

fn is_timetable(text: Str) -> Bool { text.contains("ready to cut") }

fn rehearse(baker: Baker, steps: [Step]) -> Bench {
  [feed, mix, ..] = steps else panic("it isn't mixed")
  var bench = Bench(baker, feed.instructions, feed.at, mix.instructions, mix.at)
  for step in steps[2..] { bench.perform(step.title, step.at) }
  bench
}

fn titles_left(baker: Baker, cold_rest: ColdRest, steps: [Step], now: Minute) -> List<Text> {
  var titles: List<Text> = ["Mix"]
  drops_folds = steps.any(step => step.title is "Shape" | "Into the fridge")
    or (steps.size > 1 and rehearse(baker, steps).dough_at(now).gas >= 35 * percent)
  if not drops_folds { titles += [folds[0], folds[1]] }
  if cold_rest == :bulk { titles.push("Into the fridge") }
  titles.push("Shape")
  if cold_rest == :shaped { titles.push("Into the fridge") }
  titles.push("Preheat and bake")
  titles.filter(title => not steps.any(step => step.title == title))
}

fn follow(entry: Entry, lateness: u8) -> Step {
  at = entry.window.first + (entry.window.last - entry.window.first) * lateness / 255
  Step { title: entry.title, at, instructions: entry.instructions }
}

fn expect_sound(
  baker: Baker,
  cold_rest: ColdRest,
  steps: [Step],
  now: Minute,
  text: Str,
  lateness: Lateness,
) {
  entries = printout.entries(text, baker.start)
  for i, step in steps {
    window = Window { first: step.at, last: step.at }
    expect entries[i] == Entry { window, title: step.title, minutes: none, instructions: "" }
  }

  left = entries[steps.size..]
  expect left.map(entry => entry.title) == titles_left(baker, cold_rest, steps, now)
  for landing in [[0; 7], lateness, [255; 7]] {
    rest = List.filled_by(left.size, i => follow(left[i], landing[i]))
    baker.expect_to_manage(List.filled_by(left.size, i => (rest[i].at, left[i].length())))
    all_steps = steps + rest
    for i in steps.size..all_steps.size {
      expect all_steps[i].at >= max(now, all_steps[i - 1].at + gap(all_steps[i - 1].title))
    }

    expect_weights(baker, all_steps, text)
    expect_bread(baker, all_steps, steps.size, text)
  }
}

fn expect_weights(baker: Baker, steps: [Step], text: Str) {
  (seed, mix) = (table_row("Old starter", text), table_row("Mix", text))
  [fed, mixed] = steps[..2].map(step => {
    (number_before(" g flour", step.instructions), number_before(" g water", step.instructions))
  }) else panic("there are two")

  expect seed.0 + seed.1 == number_before(" g starter", steps[0].instructions)
  expect table_row("Feeding", text) == fed and mix == mixed
  expect (seed.0 + fed.0 + mix.0, seed.1 + fed.1 + mix.1) == (baker.flour, baker.water())
}

fn expect_bread(baker: Baker, steps: [Step], done: Int, text: Str) {
  if done < 2 {
    expect starter.is_ripe(rehearsal.ripen(baker, steps[0].instructions, steps[0].at, steps[1].at))
  }

  shaping = steps.find_where(step => step.title == "Shape") else panic("it's never shaped")
  risen = rehearse(baker, steps[..shaping]).dough_at(steps[shaping].at)
  expect shaping < done or risen.gas >= 35 * percent

  (bench, bake) = (rehearse(baker, steps), steps[steps.size - 1].at)
  first_load = bench.dough_at(bake + 45)
  expect first_load.proof >= 65 * percent and first_load.gas - risen.gas / 2 >= 20 * percent
  promised = number_before("%, and over", text) * percent
  expect bench.dough_at(bake + 45 * baker.loads()).proof <= promised <= 100 * percent
}

// The baker replans after every task, at some time before the next window closes. They go on by the
// new timetable or the old one. Returns how many replans there were.
fn keep_to_timetables(
  baker: Baker,
  cold_rest: ColdRest,
  lateness: Lateness,
  delays: Lateness,
) -> Int {
  first = answer(baker, cold_rest, [], baker.start)
  if not is_timetable(first) { return 0 }
  var entries = printout.entries(first, baker.start), steps = List<Step>(), now = baker.start
  while steps.size < entries.size - 1 {
    i = steps.size
    step = follow(entries[i], lateness[i])
    steps.push(Step { ..step, at: max(step.at, now) })
    now = steps[i].at + (entries[i + 1].window.last - steps[i].at) * delays[i] / 255
    text = answer(baker, cold_rest, steps, now)
    expect is_timetable(text)
    expect_sound(baker, cold_rest, steps, now, text, lateness)
    if lateness[i] % 2 == 0 { entries = printout.entries(text, baker.start) }
  }

  steps.size
}

test "a baker who keeps to a timetable can always replan" (
  drawn: Baker,
  cold_rest: ColdRest,
  lateness: Lateness,
  delays: Lateness,
) {
  set_time_limit(600s)
  _ = keep_to_timetables(drawn.at_home(), cold_rest, lateness, delays)
}

test "so can one who waits until each window is closing, from Sunday into Monday" {
  set_time_limit(120s)
  baker = Baker {
    flour: 1237,
    loaves: 5,
    oven_holds: 2,
    fed: (5, 3),
    scale: :fahrenheit,
    reading: (0, 22),
    start: 6 * clock.day + 7 * hour,
    notice: 29 * hour,
  }

  lateness: Lateness = [101, 33, 255, 77, 201, 9, 255]
  expect keep_to_timetables(baker, each(ColdRest.all), lateness, [255; 7]) >= 5
}
