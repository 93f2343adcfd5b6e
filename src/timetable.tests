import ./bakers { Baker }
import ./clock { day, hour }
import ./inspection
import ./obstacle { Obstacle }
import ./planner
import ./printout { Window, number_before, rest_of_line }
import ./recipe { Feeding, Jarful, Recipe }
import ./rehearsal
import ./samples { Lateness, example_with, having_done, pick, under_way }
import ./schedule { ColdRest }

fn expect_baking(baker: Baker, text: Str) {
  entries = printout.entries(text, baker.start)
  bake = entries[entries.size - 1]
  loads = if baker.loads() == 1 { "for" } else { "{baker.loads()} loads of" }
  expect bake.instructions.contains("preheat for 45 min, then bake {loads} 45 min")
  expect bake.minutes == 45 + 45 * baker.loads()

  until_cool = bake.length() + hour
  expect number_before(" loa", text) == baker.loaves
  expect printout.window(rest_of_line("ready to cut ", text), baker.start)
    == Window { first: bake.window.first + until_cool, last: bake.window.last + until_cool }
}

// The summary's hours in the fridge run from the middle of one window to the middle of the next.
fn expect_cold_rest(baker: Baker, text: Str) {
  entries = printout.entries(text, baker.start)
  chill = entries.find_where(entry => entry.task is :chill) else {
    expect text.contains("no cold rest")
    return
  }

  middles = entries.map(entry => (entry.window.first + entry.window.last) / 2)
  (when, preheat) = if entries[chill + 1].task is :shape { ("before", 0) } else { ("after", 45) }
  printed = number_before(" h in the fridge {when} shaping", text) * hour
  expect (middles[chill + 1] + preheat - middles[chill] - printed).abs() <= 30
}

fn expect_salt_and_starter(baker: Baker, text: Str) {
  [feed, mix, ..] = printout.entries(text, baker.start).map(entry => entry.follow([0; 7]))
    else panic("there are too few tasks")
  expect number_before(" g salt", mix.instructions) == baker.salt

  (seed_grams, fed) = (number_before(" g starter", feed.instructions), feed.flour_and_water())
  starter_grams = seed_grams + fed.0 + fed.1
  expect number_before(" g of the fed starter", mix.instructions) == starter_grams
  share = number_before("% starter", text)
  if baker.weigh_to is some(step) {
    expect rounded_feedings(baker, step).has([seed_grams, fed.0, fed.1])
    expect -baker.flour < 2 * (share * baker.flour - 100 * starter_grams) <= baker.flour
  } else {
    expect baker.flour * share / 100 == starter_grams
  }
}

// The old starter, flour and water of each feeding that the search tries.
fn rounded_feedings(baker: Baker, step: Int) -> List<List<Int>> {
  recipe = Recipe { flour: baker.flour, water: baker.water(), salt: baker.salt, loaves: 1 }
  usual = Feeding { seed: 1, flour: baker.fed.0, water: baker.fed.1 }
  var feedings = List<List<Int>>()
  for share in [5, 10, 15, 20, 25, 30, 40] {
    for dilution in [3, 5, 11, 21] {
      exact = recipe.weigh(share, dilution, usual) else continue
      weights = [exact.seed.grams(), exact.feed.flour, exact.feed.water]
      feedings.push(weights.map(grams => nearest_reading(grams, step)))
    }
  }

  feedings
}

fn nearest_reading(grams: Int, step: Int) -> Int {
  var reading = step
  while (reading + step - grams).abs() <= (reading - grams).abs() { reading += step }
  reading
}

// The timetable is sound by its own words, and it says what the plan does.
fn expect_faithful(baker: Baker, cold_rest: ColdRest, plan: Plan, lateness: Lateness) {
  text = show(plan)
  inspection.expect_sound(baker, cold_rest, [], baker.start, text, lateness)
  expect_salt_and_starter(baker, text)
  expect_cold_rest(baker, text)
  expect_baking(baker, text)

  entries = printout.entries(text, baker.start)
  for landing in [[0; 7], lateness, [255; 7]] {
    expect rehearsal.last_load(baker, entries.map(entry => entry.follow(landing)))
      == plan.batch.forecast(pick(plan.windows, landing)).last_load
  }

  // The windows and the lengths are exactly the plan's.
  for i, task in plan.batch.routine.tasks() {
    expect entries[i].window
      == Window { first: plan.windows.earliest.at(task), last: plan.windows.latest.at(task) }
    expect entries[i].minutes == plan.batch.routine.minutes(task)
  }
}

test "a baker who follows the printed timetable keeps the rules" (
  drawn: Baker,
  cold_rest: ColdRest,
  lateness: Lateness,
) {
  set_time_limit(600s)
  baker = drawn.at_home()

  // A refusal prints no timetable. planner.tests checks that it's deserved.
  found = planner.plans(baker.request(), [cold_rest]) catch Obstacle(_) { return }
  expect_faithful(baker, cold_rest, found[0], lateness)
}

test "a timetable with odd weights and three loads keeps the rules, from Sunday into Monday" {
  baker = Baker {
    flour: 1237,
    loaves: 5,
    oven_holds: 2,
    fed: (5, 3),
    reading: (0, 22),
    start: 6 * day + 7 * hour,
    notice: 29 * hour,
  }

  cold_rest = each(ColdRest.all)
  plan = planner.plans(baker.request(), [cold_rest])[0]
  expect_faithful(baker, cold_rest, plan, [255, 0, 255, 0, 255, 0, 255])
}

test "a timetable keeps the rules if the recipe can't be weighed in the scale's steps" {
  baker = Baker { flour: 487, fed: (5, 3), reading: (0, 22), weigh_to: each(1, 5, 7, 50) }
  plan = planner.plans(baker.request(), [:shaped])[0]
  expect_faithful(baker, :shaped, plan, [255, 0, 255, 0, 255, 0, 255])
}

test "a baker who's called away after the mix may skip the folds that find the dough risen" {
  (hours_out, late_folds) = each((3, 0), (4, 1), (5, 2))
  baker = Baker {
    reading: (0, 22),
    start: 4 * day + 22 * hour,
    notice: 20 * hour,
    patience: hour,
    outings: [(9 * hour + 30, hours_out * hour), none],
  }

  plan = planner.plans(baker.request(), [:skip])[0]
  expect_faithful(baker, :skip, plan, [128; 7])
  expect show(plan).count("skip this") == late_folds
}

test "the list of other plans shows the rounded starter's share, with halves up" {
  baker = Baker { flour: 400, reading: (0, 22), weigh_to: 50 }
  found = planner.plans(baker.request(), [:shaped])
  expect found[0].batch.weights.starter_grams() == 150
  expect alternatives(found).contains("  shaped  38% starter, ")
}

// A plan for water at 12C used to say 54F, which is warmer by enough to overproof this loaf.
test "water that's printed in Fahrenheit is the water that was forecast" {
  baker = Baker { flour: 1750, rise: 4, scale: :fahrenheit, reading: (0, 21) }
  plan = planner.plans(baker.request(), [:skip])[0]
  expect show(plan).contains("water at 54F")
  expect_faithful(baker, :skip, plan, [0, 0, 0, 0, 255, 255, 255])
}

test "a done task has its time and no instructions, and its share is rounded with halves up" {
  (water, share) = each((84, 20), (85, 21))
  done = having_done([("Fri 21:13", :feed(Jarful { seed: 40, flour: 80, water }))])
  request = under_way(example_with([("Fri 18:00", "Fri 22:00")]), done)
  text = show(planner.plans(request, [:shaped])[0])
  expect text.contains("\n{share}% starter, ") and not text.contains("Be on time")
  expect text.contains("\nFri 21:13        Feed the starter (done)\nSat ")
  expect text.contains("all {120 + water} g of the fed starter, 900 g flour")
}
