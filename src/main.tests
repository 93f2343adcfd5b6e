// These tests run the real main on a simulated machine. They're grouped by what the baker is doing.
import server/scenarios { CommandResult, run_command }
import ./printout { counter_advice, spent_warning }
import ./recipe { Recipe }

fn with_tool(scene: fn()) {
  scenarios.run(main, autostart: false, files: [("bake.txt", request_file.example)], scene)
}

fn refusal(exit_code: u8, message: Str) -> CommandResult {
  CommandResult { exit_code, stderr: "sourdough: {message}\n" }
}

// A request file. Each list has the words after its setting's name, for one line at a time.
data Bake {
  recipe: Recipe = Recipe { flour: 1000, water: 720, salt: 20, loaves: 2 },
  oven_holds: Int = 1,
  doubles_in: Text = "360m",
  kitchen: List<Text> = ["19C at 05:00", "22C at 16:00"],
  fridge: Text = "4C",
  start: Text,
  ready: Text = "Sun 10:00-12:00",
  asleep: List<Text> = ["23:00-07:00"],
  busy: List<Text> = [],  // With the defaults above, the lines from here on begin at line 13.
  did: List<Text> = [],
  weigh: List<Text> = [],
}

fn Bake.run(self, options: Str = "") -> CommandResult {
  input = [
    "flour {@recipe.flour}g\nwater {@recipe.water}g\nsalt {@recipe.salt}g\n",
    "loaves {@recipe.loaves}\noven holds {@oven_holds}\n",
    "starter doubled in {@doubles_in} at 22C fed 1:2:2\n",
    lines("kitchen", @kitchen),
    "fridge {@fridge}\nstart {@start}\nready {@ready}\n",
    lines("asleep", @asleep),
    lines("busy", @busy),
    lines("did", @did),
    lines("weigh", @weigh),
  ].join("")
  run_command(options, input: input)
}

fn lines(setting: Str, values: [Text]) -> Text { values.map(each => "{setting} {each}\n").join("") }

// Expects no plan to fit, and returns what the baker is told.
fn Bake.why_not(self, options: Str = "") -> Text {
  outcome = @run(options)
  expect outcome.exit_code == 1 and outcome.stdout == ""
  outcome.stderr
}

// Bakes that several subjects share

fn fed_at(time: Str) -> Text { "feed {time} with 40g starter 80g flour 80g water" }

fn mixed_on_saturday(fed: Str = "Fri 21:30") -> List<Text> {
  [fed_at(fed), "mix Sat 07:30 with water at 24C"]
}

fn folded_on_saturday(fed: Str = "Fri 21:30") -> List<Text> {
  mixed_on_saturday(fed) + ["fold Sat 09:00", "fold Sat 10:00"]
}

// It's fed while the baker should be asleep, folded too soon, and only once.
fn chilled_carelessly(water: Str = "26C") -> Bake {
  Bake {
    start: "Sat 18:00",
    did: [
      fed_at("Fri 23:20"),
      "mix Sat 08:40 with water at {water}",
      "fold Sat 08:55",
      "shape Sat 16:40",
      "chill Sat 17:50",
    ],
  }
}

// The baker is free just long enough for each task.
fn busy_saturday(feeding: Str = "35g starter 92g flour 90g water") -> Bake {
  Bake {
    oven_holds: 2,
    start: "Sat 06:30",
    ready: "Sat 18:00-18:15",
    busy: ["Sat 07:35-08:00", "Sat 08:15-08:45", "Sat 09:00-13:15", "Sat 13:50-15:30"],
    did: ["feed Fri 22:15 with {feeding}"],
  }
}

const out_all_day = Bake {
  start: "Sat 11:00",
  busy: ["Sat 11:00-23:00"],
  did: folded_on_saturday(),
}

const before_the_market = Bake {
  start: "Sat 11:25",
  ready: "Sun 10:00-13:00",
  busy: ["Sat 11:30-15:00", "Sat 19:30-22:00"],
  did: mixed_on_saturday(fed: "Fri 21:10"),
}

fn Bake.then(self, more: List<Text>) -> Bake { Bake { ..self, did: @did + more } }

// Planning a fresh bake

const example_timetable: Str = embed "../test/example.out"

test "the example is planned from a file or from standard input" with scenarios {
  with_tool(() => {
    expect run_command("bake.txt") == CommandResult { stdout: example_timetable }
    expect run_command("", input: run_command("--example").stdout).stdout == example_timetable
  })
}

test "a task with almost no window is pointed out" with scenarios {
  input = request_file.example + "busy Sun 09:20-14:00"
  with_tool(() => {
    output = run_command("", input: input).stdout
    expect output.contains("Be on time for: Preheat and bake.\n")
    expect output.contains("Sun 07:00-07:05  Preheat and bake")
  })
}

test "a kitchen in Fahrenheit gets its water in Fahrenheit" with scenarios {
  input = request_file.example.replace("19C", "66.2F").replace("22C", "71.6F")
  with_tool(() => {
    expect run_command("", input: input).stdout.contains("620 g water at 75F")
  })
}

// Replanning

const chilled_replan: Str = embed "../test/replans/chilled.out"
const fahrenheit_replan: Str = embed "../test/replans/fahrenheit.out"
const fed_replan: Str = embed "../test/replans/fed.out"
const mixed_replan: Str = embed "../test/replans/mixed.out"
const late_fold_replan: Str = embed "../test/replans/late_fold.out"
const cold_bulk_replan: Str = embed "../test/replans/cold_bulk.out"
const twelve_loads_replan: Str = embed "../test/replans/twelve_loads.out"

test "tasks done while asleep or too soon are fact, and a missed fold is dropped" with scenarios {
  with_tool(() => {
    expect chilled_carelessly().run() == CommandResult { stdout: chilled_replan }
  })
}

test "a replan in Fahrenheit shows the water as it was given" with scenarios {
  bake = Bake { ..chilled_carelessly(water: "77F"), kitchen: ["68F"], fridge: "41F" }
  with_tool(() => {
    expect bake.run() == CommandResult { stdout: fahrenheit_replan }
  })
}

test "with only the feeding done, the water is chosen and the mix gets the rest" with scenarios {
  with_tool(() => {
    expect busy_saturday().run("--cold-rest skip") == CommandResult { stdout: fed_replan }
  })
}

test "a dough that has risen by `start` isn't folded" with scenarios {
  bake = Bake {
    start: "Sat 16:00",
    busy: ["Sat 16:20-17:00", "Sat 17:15-23:00"],
    did: mixed_on_saturday(),
  }

  with_tool(() => {
    expect bake.run("--cold-rest shaped") == CommandResult { stdout: mixed_replan }
  })
}

test "a fold that comes after the dough has risen may be skipped" with scenarios {
  bake = Bake {
    ..before_the_market,
    ready: "Sun 10:00-12:00",
    busy: ["Sat 11:30-15:00", "Sat 15:15-15:45", "Sat 16:05-16:45", "Sat 17:05-23:00"],
  }

  with_tool(() => {
    expect bake.run("--cold-rest shaped") == CommandResult { stdout: late_fold_replan }
  })
}

test "a bulk dough that was chilled on Sunday is shaped on Monday" with scenarios {
  bake = Bake {
    oven_holds: 2,
    start: "Mon 06:00",
    ready: "Mon 13:30-14:00",
    busy: ["Mon 07:50-11:00"],
    did: [
      "chill Sun 20:00",
      "fold Sun 14:30",
      "fold Sun 13:45",
      "mix Sun 13:00 with water at 24C",
      fed_at("Sun 07:00"),
    ],
  }

  with_tool(() => {
    expect bake.run() == CommandResult { stdout: cold_bulk_replan }
  })
}

test "twelve loads can wait in the fridge, and can't on the counter" with scenarios {
  set_time_limit(300s)
  bake = Bake {
    recipe: Recipe { flour: 6000, water: 4320, salt: 120, loaves: 12 },
    doubles_in: "720m",
    kitchen: ["17C"],
    start: "Wed 10:00",
    ready: "Sun",
    did: ["feed Wed 10:00 with 400g starter 400g flour 400g water"],
  }

  with_tool(() => {
    expect bake.run() == CommandResult { stdout: twelve_loads_replan }
    expect bake.why_not("--cold-rest bulk").contains("The dough would overproof")
  })
}

// Other plans, and the dough hour by hour

const folded_replan: Str = embed "../test/replans/folded.out"
const fed_hours: Str = embed "../test/replans/fed_hourly.out"

test "a timetable ends with the other plans that fit" with scenarios {
  bake = Bake {
    ..before_the_market,
    start: "Sat 10:30",
    busy: ["Sat 19:30-22:00"],
    did: folded_on_saturday(fed: "Fri 21:10"),
  }

  with_tool(() => { expect bake.run() == CommandResult { stdout: folded_replan } })
}

test "--hourly adds a table of the dough, and leaves the timetable as it is" with scenarios {
  with_tool(() => {
    expect busy_saturday().run("--cold-rest skip --hourly")
      == CommandResult { stdout: "{fed_replan}\n{fed_hours}" }
  })
}

test "--cold-rest prints the plan that was offered under that name" with scenarios {
  name = each("skip", "bulk")
  with_tool(() => {
    output = run_command("bake.txt --cold-rest {name}").stdout
    expect example_timetable.contains("  {name}    {output.lines()[1]}\n")
    expect output.contains("Into the fridge") == (name == "bulk")
  })
}

test "a replan lists only the plans that are still possible, and --hourly runs from the mix"
    with scenarios {
  bake = Bake {
    start: "Mon 07:02",
    ready: "Mon",
    busy: ["Tue-Fri 08:30-17:30"] + before_the_market.busy,
    did: [fed_at("Sun 11:10"), "mix Sun 21:43 with water at 24C", "shape Mon 07:01"],
  }

  with_tool(() => {
    sections = bake.run("--hourly").stdout.split_text("\n\n").list()
    [.., hours, others] = sections else panic("there's no timetable")
    expect hours.lines()[1].starts_with("Sun 21:43   mix")
      and hours.lines()[2].starts_with("Sun 22:00")
    expect others.lines().size == 2 and not others.contains("bulk")
  })
}

// Rounding to suit a scale

// The baker is free for each task, and at no other time.
const two_loaves = Bake {
  recipe: Recipe { flour: 1000, water: 720, salt: 18, loaves: 2 },
  kitchen: ["20C at 05:00", "22C at 16:00"],
  start: "Fri 19:30",
  ready: "Sun 10:15-11:15",
  asleep: [],
  busy: ["Fri 19:40-07:30", "Sat 09:35-14:30", "Sat 14:50-15:30", "Sat 15:35-08:00"]
    + between_folds,
}

const large_loaf = Bake {
  recipe: Recipe { flour: 750, water: 530, salt: 16, loaves: 1 },
  kitchen: ["21C at 05:00", "23C at 16:00"],
  start: "Fri 22:30",
  ready: "Sat 20:00-21:00",
  asleep: [],
  busy: ["Fri 22:40-07:30", "Sat 09:35-15:30", "Sat 15:50-18:30"] + between_folds,
}

const small_loaf = Bake {
  ..large_loaf,
  recipe: Recipe { flour: 550, water: 390, salt: 11, loaves: 1 },
  start: "Fri 18:30",
  ready: "Sun 09:30-10:30",
  busy: ["Fri 18:40-07:30", "Sat 09:35-16:30", "Sat 16:50-17:30", "Sat 17:35-08:00"]
    + between_folds,
}

const between_folds: List<Text> = ["Sat 07:50-08:30", "Sat 08:35-09:30"]

const oddly_fed = busy_saturday(feeding: "34g starter 93g flour 88g water")

const rounded_to_1g: Str = embed "../test/rounded/1g.out"
const rounded_to_2g: Str = embed "../test/rounded/2g.out"
const rounded_to_5g: Str = embed "../test/rounded/5g.out"
const rounded_to_10g: Str = embed "../test/rounded/10g.out"
const rounded_replan: Str = embed "../test/rounded/fed.out"

test "`weigh to` rounds the weights, and the forecast and the share follow them" with scenarios {
  (bake, step, cold_rest, stdout) = each(
    (two_loaves, 1, "shaped", rounded_to_1g),
    (small_loaf, 2, "shaped", rounded_to_2g),
    (two_loaves, 5, "shaped", rounded_to_5g),
    (large_loaf, 10, "skip", rounded_to_10g),
  )
  with_tool(() => {
    expect Bake { ..bake, weigh: ["to {step}g"] }.run("--cold-rest {cold_rest}")
      == CommandResult { stdout }
  })
}

test "the example's `weigh to` comment works as a line" {
  expect request_file.parse(request_file.example.replace("# weigh", "weigh")).weigh_to == 5
}

test "`weigh to` leaves the weights in `did feed` as they were given" with scenarios {
  with_tool(() => {
    expect Bake { ..oddly_fed, weigh: ["to 5g"] }.run("--cold-rest skip")
      == CommandResult { stdout: rounded_replan }
  })
}

// A spent starter

const spent_starter_replan: Str = embed "../test/replans/spent_starter.out"

test "a timetable warns of a starter that was past its peak, and of none that wasn't"
    with scenarios {
  unwarned = spent_starter_replan.replace("{spent_warning}\n", "").replace("Fri 19:00", "Fri 19:05")
  with_tool(() => {
    for (fed, stdout) in [("Fri 19:00", spent_starter_replan), ("Fri 19:05", unwarned[..])] {
      bake = Bake { start: "Sat 16:00", did: mixed_on_saturday(fed) }
      expect bake.then(["shape Sat 14:45", "chill Sat 15:15"]).run() == CommandResult { stdout }
    }
  })
}

test "a refusal warns of a spent starter between its advice and the time of overproofing"
    with scenarios {
  bake = Bake { ..out_all_day, did: folded_on_saturday(fed: "Mon 21:10") }
  with_tool(() => {
    expect bake.why_not().contains(" begin a new bake. {spent_warning} Left where it is, ")
  })
}

// When no plan fits

const too_warm = "Any dough that rose in time would overproof. Free some hours, or keep it colder."

test "if only an overproofed plan would fit, none is printed" with scenarios {
  input = request_file.example.replace("fridge 4C", "fridge 20C") + "busy Sat 15:00-23:00"
  with_tool(() => {
    expect run_command("", input: input) == refusal(1, "no plan fits. {too_warm}")
  })
}

test "a fresh plan with no fridge in a hot kitchen is told to keep it colder" with scenarios {
  bake = Bake { doubles_in: "300m", kitchen: ["34C at 00:00"], start: "Fri 18:00" }
  with_tool(() => {
    expect bake.run("--cold-rest skip") == refusal(1, "no plan fits. {too_warm}")
  })
}

test "a recipe that's too small for the scale's steps is refused, and they're named"
    with scenarios {
  recipe = Recipe { flour: 90, water: 60, salt: 2, loaves: 1 }
  bake = Bake { recipe, start: "Fri 18:00", weigh: ["to 50g"] }
  with_tool(() => {
    expect bake.why_not().ends_with(" to build a starter in steps of 50 g.\n")
  })
}

test "a baker who's out for the rest of the day is told when the dough overproofs" with scenarios {
  with_tool(() => {
    expect out_all_day.why_not()
      .ends_with(" Left where it is, the dough passes 100% proof at Sat 20:30.\n")
  })
}

test "a dough that overproofs next Saturday isn't said to have done so today" with scenarios {
  bake = before_the_market.then(["shape Sat 11:00", "chill Sat 11:20"])
  with_tool(() => {
    expect bake.why_not().ends_with(" 100% proof at Sat 00:30, which is 157 h after `start`.\n")
  })
}

test "a dough that was chilled too soon is said to need the counter" with scenarios {
  bake = Bake { ..before_the_market, fridge: "3C" }.then(["chill Sat 11:20"])
  with_tool(() => {
    expect bake.why_not().contains(" or free some hours. {counter_advice}")
  })
}

test "once `ready` has passed, the bread isn't put off until next week" with scenarios {
  bake = Bake { ..chilled_carelessly(), start: "Sun 14:00", fridge: "1C" }
  with_tool(() => {
    expect bake.run() == refusal(1, "no plan fits. `ready` has passed, so check `start`.")
  })
}

// Mistakes in the file or the options

test "a bad or missing file exits with 2" with scenarios {
  with_tool(() => {
    expect run_command("x") == refusal(2, "\"x\": no such file or folder")
    expect run_command("", input: "\nstart soon")
      == refusal(2, "line 2: expected a line like `start Fri 18:00`")
    expect run_command("--quickly").exit_code == 2
  })
}

test "a bad step or a second `weigh to` exits with 2, and names the line" with scenarios {
  with_tool(() => {
    expect Bake { ..oddly_fed, weigh: ["to 0g"] }.run("--cold-rest skip")
      == refusal(2, "line 18: expected a line like `weigh to 5g`, in whole grams from 1 to 50")
    expect Bake { ..oddly_fed, weigh: ["to 5g", "to 10g"] }.run("--cold-rest skip")
      == refusal(2, "line 19: there's already a `weigh` line")
  })
}

test "a mix with no feeding, or a feeding that takes all the water, exits with 2" with scenarios {
  (start, line) = each(
    ("Sat 09:00", "mix Sat 08:00 with water at 24C"),
    ("Fri 22:00", "feed Fri 21:00 with 40g starter 80g flour 700g water"),
  )
  with_tool(() => {
    outcome = Bake { start, did: [line] }.run()
    expect outcome.exit_code == 2 and outcome.stdout == ""
    expect outcome.stderr.starts_with("sourdough: line 13: ")
  })
}

test "a third fold, or two tasks at the same time, exits with 2" with scenarios {
  with_tool(() => {
    expect out_all_day.then(["fold Sat 10:30"]).run()
      == refusal(2, "line 18: there are already two `did fold` lines")
    expect out_all_day.then(["shape Sat 10:00"]).run()
      == refusal(2, "line 18: the `did` on line 17 has the same time")
  })
}

test "a --cold-rest that the done tasks rule out exits with 2" with scenarios {
  bake = Bake {
    ..before_the_market,
    start: "Sat 17:00",
    did: mixed_on_saturday() + ["shape Sat 16:00"],
  }

  with_tool(() => {
    expect bake.run("--cold-rest bulk") == refusal(2, "the `did` lines rule out `--cold-rest bulk`")
    expect bake.run("--cold-rest shaped").stdout.contains("Shape (done)")
    expect chilled_carelessly().run("--cold-rest skip")
      == refusal(2, "the `did` lines rule out `--cold-rest skip`")
  })
}
