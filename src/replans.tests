// Replans for generated bakers, from the file to the printed words. They're judged by the rules in
// NOTES.md and by rehearsal.tests, with no look at a Plan.
import random
import ./advice
import ./bakers { Baker }
import ./chores { is_fold }
import ./clock { Minute, hour }
import ./dough { percent }
import ./inspection { expect_sound, tasks_left, was_spent }
import ./obstacle { Obstacle }
import ./plain_search { PlainSearch }
import ./planner
import ./printout { Step, counter_advice, number_before, rest_of_line, spent_warning }
import ./rehearsal { rehearse }
import ./request_file
import ./samples { Lateness }
import ./schedule { ColdRest, Task }
import ./timetable

fn did_line(step: Step) -> Text {
  (time, words) = (clock.show(step.at), step.instructions)
  match step.task {
    :feed => {
      grams = ["starter", "flour", "water"].map(of => "{number_before(" g {of}", words)}g {of}")
      "did feed {time} with {grams.join(" ")}\n"
    }
    :mix => "did mix {time} with water at {rest_of_line("water at ", words)}\n"
    :shape => "did shape {time}\n"
    :chill => "did chill {time}\n"
    else => "did fold {time}\n"
  }
}

// Returns the timetable, or else the refusal's explanation.
fn answer(baker: Baker, cold_rest: ColdRest, steps: [Step], now: Minute) -> Text {
  request = request_file.parse(
    baker.file().replace("start {clock.show(baker.start)}", "start {clock.show(now)}")
      + steps.reversed().map(did_line).join("")
  )
  found = planner.plans(request, [cold_rest]) catch Obstacle(obstacle) {
    return advice.refusal(request, obstacle)
  }

  timetable.show(found[0])
}

fn is_timetable(text: Str) -> Bool { text.contains("ready to cut") }

fn is_short_in_the_fridge(baker: Baker, steps: [Step], now: Minute) -> Bool {
  dough = rehearse(baker, steps).dough_at(now)
  is_shaped = steps.any(step => step.task is :shape)
  steps[steps.size - 1].task is :chill
    and if is_shaped { dough.proof < 65 * percent } else { dough.gas < 35 * percent }
}

// The baker replans after every task, at some time before the next window closes. They go on by the
// new timetable or the old one. Returns how many replans there were.
fn keep_to_timetables(
  baker: Baker,
  cold_rest: ColdRest,
  lateness: Lateness,
  delays: Lateness,
) -> Int {
  first = answer(baker, cold_rest, [], baker.start)
  if not is_timetable(first) { return 0 }
  var entries = printout.entries(first, baker.start), steps = List<Step>(), now = baker.start
  while steps.size < entries.size - 1 {
    i = steps.size
    step = entries[i].follow(lateness)
    steps.push(Step { ..step, at: max(step.at, now) })
    now = steps[i].at + (entries[i + 1].window.last - steps[i].at) * delays[i] / 255
    text = answer(baker, cold_rest, steps, now)
    expect is_timetable(text)
    expect_sound(baker, cold_rest, steps, now, text, lateness)
    if lateness[i] % 2 == 0 { entries = printout.entries(text, baker.start) }
  }

  steps.size
}

test "a baker who keeps to a timetable can always replan" (
  drawn: Baker,
  lateness: Lateness,
  delays: Lateness,
) {
  set_time_limit(600s)

  // Bread that's due in the night has no timetable to keep to, so this is due at 11:00.
  notice = 26 * hour + (11 * hour - drawn.start - 26 * hour).floor_mod(clock.day)
  baker = Baker { ..drawn.at_home(), notice }
  for cold_rest in ColdRest.all { _ = keep_to_timetables(baker, cold_rest, lateness, delays) }
}

test "a baker can replan just as each window is closing, from Sunday into Monday" {
  set_time_limit(120s)
  baker = Baker {
    flour: 1237,
    loaves: 5,
    oven_holds: 2,
    fed: (5, 3),
    scale: :fahrenheit,
    reading: (0, 22),
    start: 6 * clock.day + 7 * hour,
    notice: 29 * hour,
  }

  lateness: Lateness = [101, 33, 255, 77, 201, 9, 255]
  expect keep_to_timetables(baker, each(ColdRest.all), lateness, [255; 7]) >= 5
}

test "a baker whose feeding was rounded can always replan, though the mix falls between steps" {
  set_time_limit(120s)
  baker = Baker { flour: 487, fed: (5, 1), reading: (0, 22), weigh_to: each(3, 5, 50) }
  expect keep_to_timetables(baker, :shaped, [128; 7], [255; 7]) >= 4
}

// Some of a bake, done with no regard for the starter, the dough, the diary or the waits. Returns
// the steps and the time of the replan.
fn do_carelessly(baker: Baker, cold_rest: ColdRest, seed: u64) -> (List<Step>, Minute) {
  var rng = random.new(seed), at = baker.start + rng.below(4 * hour)
  (seed_grams, flour, water) = (2 * (5 + rng.below(15)), 1 + rng.below(150), 1 + rng.below(120))
  parts = baker.fed.0 + baker.fed.1
  old_flour = (2 * seed_grams * baker.fed.0 + parts) / (2 * parts)
  feeding = "{seed_grams} g starter, {flour} g flour, {water} g water"
  var steps: List<Step> = [Step { task: :feed, at, instructions: feeding }]

  at += 1 + rng.below(16 * hour)
  rest = (baker.flour - old_flour - flour, baker.water() - (seed_grams - old_flour) - water)
  warmth = if rng.below(2) == 0 {
    "{rng.below(38)}.{rng.below(10)}C"
  } else {
    "{32 + rng.below(69)}F"
  }

  mixing = "{rest.0} g flour, {rest.1} g water at {warmth}"
  steps.push(Step { task: :mix, at, instructions: mixing })

  ending = chores.after_folds(cold_rest)
  tasks = [Task.first_fold, :second_fold][..rng.below(3)] + ending[..rng.below(ending.size)]
  for task in tasks {
    at += 1 + rng.below(if is_fold(task) { hour } else { rng.choice([4, 9 * hour]) else 1 })
    steps.push(Step { task, at })
  }

  (steps, at + rng.below(rng.choice([10, 8 * hour]) else 1))
}

fn expect_deserved(baker: Baker, cold_rest: ColdRest, steps: [Step], now: Minute, text: Str) {
  if baker.due() + baker.patience <= now {
    expect text == "`ready` has passed, so check `start`."
    return
  }

  last = steps[steps.size - 1]
  shaping = steps.find_where(step => step.task is :shape)
  shaped_gas = if shaping is some(i) { rehearse(baker, steps[..=i]).dough.gas } else { 0 }
  tasks = tasks_left(baker, cold_rest, steps, now)
  from = max(now, last.at + chores.gap(baker, last.task))
  expect PlainSearch(baker).good_times(rehearse(baker, steps), tasks, from, shaped_gas).is_empty()

  warnings = text.cut_text(" Left where it is").0
  expect warnings.ends_with(". {spent_warning}") == was_spent(baker, steps)
  before_warning = warnings.trim_suffix(" {spent_warning}")
  needs_counter = text.starts_with("There isn't time") and is_short_in_the_fridge(baker, steps, now)
  expect before_warning.ends_with(". {counter_advice}") == needs_counter
  expect text.contains("counter") == needs_counter

  var bench = rehearse(baker, steps[..2])
  for mark in steps[1].at / 5 * 5..=now + clock.week by 5 {
    bench.wait_until(mark)
    if bench.dough.proof > 100 * percent {
      ahead = ", which is {(mark - now + 30) / 60} h after `start`"
      time = clock.show(mark) + if mark - now >= 24 * hour { ahead } else { "" }
      expect text.ends_with(" Left where it is, the dough passes 100% proof at {time}.")
      return
    }

    for step in steps[2..] {
      if step.at / 5 == mark / 5 { bench.perform(step.task, step.at) }
    }
  }

  expect not text.contains("Left where it is")
}

// Returns whether there was a plan.
fn judge_careless_bake(baker: Baker, cold_rest: ColdRest, seed: u64, lateness: Lateness) -> Bool {
  (steps, now) = do_carelessly(baker, cold_rest, seed)
  text = answer(baker, cold_rest, steps, now)
  if is_timetable(text) {
    expect_sound(baker, cold_rest, steps, now, text, lateness)
  } else {
    expect_deserved(baker, cold_rest, steps, now, text)
  }

  is_timetable(text)
}

test "whatever was done to a dough, it gets a sound plan unless no times would work" (
  drawn: Baker,
  cold_rest: ColdRest,
  seed: u64,
  lateness: Lateness,
) {
  set_time_limit(600s)
  _ = judge_careless_bake(drawn.at_home(), cold_rest, seed, lateness)
}

// Generated bakers lean toward awkward hours, where few careless bakes can be saved.
test "on an ordinary day, some careless bakes are saved and some aren't" {
  set_time_limit(120s)
  baker = Baker {
    loaves: 3,
    oven_holds: 2,
    later_reading: (11 * hour, 24),
    start: 6 * clock.day + 2 * hour,
    notice: 32 * hour,
    patience: 5 * hour,
    outings: [(13 * hour + 7, 95), none],
  }

  cold_rest = each(ColdRest.all)
  var saved = 0
  for seed in 0..100 {
    if judge_careless_bake(baker, cold_rest, u64(seed), [128; 7]) { saved += 1 }
  }

  expect 5 <= saved <= 95
}
