// These tests run the real main on a simulated machine.
import server/scenarios { CommandResult, run_command }

const example_timetable: Str = embed "../test/example.out"

fn with_tool(scene: fn()) {
  scenarios.run(main, autostart: false, files: [("bake.txt", request_file.example)], scene)
}

fn refusal(exit_code: u8, message: Str) -> CommandResult {
  CommandResult { exit_code, stderr: "sourdough: {message}\n" }
}

test "the example is planned from a file or from standard input" with scenarios {
  with_tool(() => {
    expect run_command("bake.txt") == CommandResult { stdout: example_timetable }
    expect run_command("", input: run_command("--example").stdout).stdout == example_timetable
  })
}

test "--cold-rest prints the plan that was offered under that name" with scenarios {
  name = each("skip", "bulk")
  with_tool(() => {
    output = run_command("bake.txt --cold-rest {name}").stdout
    expect example_timetable.contains("  {name}    {output.lines()[1]}\n")
    expect output.contains("Into the fridge") == (name == "bulk")
  })
}

test "a task with almost no window is pointed out" with scenarios {
  input = request_file.example + "busy Sun 09:20-14:00"
  with_tool(() => {
    output = run_command("", input: input).stdout
    expect output.contains("Be on time for: Preheat and bake.\n")
    expect output.contains("Sun 07:00-07:05  Preheat and bake")
  })
}

test "a kitchen in Fahrenheit gets its water in Fahrenheit" with scenarios {
  input = request_file.example.replace("19C", "66.2F").replace("22C", "71.6F")
  with_tool(() => {
    expect run_command("", input: input).stdout.contains("620 g water at 75F")
  })
}

test "if only an overproofed plan would fit, none is printed" with scenarios {
  input = request_file.example.replace("fridge 4C", "fridge 20C") + "busy Sat 15:00-23:00"
  with_tool(() => {
    expect run_command("", input: input)
      == refusal(1, "no plan fits. {search.Obstacle.overproofs.advice}")
  })
}

test "a --cold-rest that the done tasks rule out exits with 2" with scenarios {
  input = request_file.example.replace("Fri 18:00", "Sat 17:00") + """
    did feed Fri 21:30 with 40g starter 80g flour 80g water
    did mix Sat 07:30 with water at 24C
    did shape Sat 16:00
    """
  with_tool(() => {
    expect run_command("--cold-rest bulk", input: input)
      == refusal(2, "the `did` lines rule out `--cold-rest bulk`")
    expect run_command("--cold-rest shaped", input: input).stdout.contains("Shape (done)")
  })
}

test "a bad or missing file exits with 2" with scenarios {
  with_tool(() => {
    expect run_command("x") == refusal(2, "\"x\": no such file or folder")
    expect run_command("", input: "\nstart soon")
      == refusal(2, "line 2: expected a line like `start Fri 18:00`")
    expect run_command("--quickly").exit_code == 2
  })
}

// The replanning ticket's cases. The `did` lines begin on line 13 if there's no `busy` line.
fn replan(oven_holds: Int, start: Str, ready: Str, rest: Str, fridge: Str = "4C") -> Text {
  """
    flour 1000g
    water 720g
    salt 20g
    loaves 2
    oven holds {oven_holds}
    starter doubled in 360m at 22C fed 1:2:2
    kitchen 19C at 05:00
    kitchen 22C at 16:00
    fridge {fridge}
    start {start}
    ready {ready}
    asleep 23:00-07:00
    {rest}
    """
}

const chilled_carelessly = """
  did feed Fri 23:20 with 40g starter 80g flour 80g water
  did mix Sat 08:40 with water at 26C
  did fold Sat 08:55
  did shape Sat 16:40
  did chill Sat 17:50
  """

const chilled_replan: Str = embed "../test/replans/chilled.out"
const fed_replan: Str = embed "../test/replans/fed.out"
const mixed_replan: Str = embed "../test/replans/mixed.out"
const cold_bulk_replan: Str = embed "../test/replans/cold_bulk.out"

test "tasks done while asleep or too soon are fact, and a missed fold is dropped" with scenarios {
  input = replan(1, "Sat 18:00", "Sun 10:00-12:00", chilled_carelessly)
  with_tool(() => {
    expect run_command("", input: input) == CommandResult { stdout: chilled_replan }
  })
}

test "with only the feeding done, the water is chosen and the mix gets the rest" with scenarios {
  input = replan(
    2,
    "Sat 06:30",
    "Sat 18:00-18:15",
    """
      busy Sat 07:35-08:00
      busy Sat 08:15-08:45
      busy Sat 09:00-13:15
      busy Sat 13:50-15:30
      did feed Fri 22:15 with 35g starter 92g flour 90g water
      """,
  )
  with_tool(() => {
    expect run_command("--cold-rest skip", input: input) == CommandResult { stdout: fed_replan }
  })
}

test "a dough that has risen by `start` isn't folded" with scenarios {
  input = replan(
    1,
    "Sat 16:00",
    "Sun 10:00-12:00",
    """
      busy Sat 16:20-17:00
      busy Sat 17:15-23:00
      did feed Fri 21:30 with 40g starter 80g flour 80g water
      did mix Sat 07:30 with water at 24C
      """,
  )
  with_tool(() => {
    expect run_command("--cold-rest shaped", input: input) == CommandResult { stdout: mixed_replan }
  })
}

test "a bulk dough that was chilled on Sunday is shaped on Monday" with scenarios {
  input = replan(
    2,
    "Mon 06:00",
    "Mon 13:30-14:00",
    """
      busy Mon 07:50-11:00
      did chill Sun 20:00
      did fold Sun 14:30
      did fold Sun 13:45
      did mix Sun 13:00 with water at 24C
      did feed Sun 07:00 with 40g starter 80g flour 80g water
      """,
  )
  with_tool(() => {
    expect run_command("", input: input) == CommandResult { stdout: cold_bulk_replan }
  })
}

test "a mix with no feeding, or a feeding that takes all the water, exits with 2" with scenarios {
  (start, line) = each(
    ("Sat 09:00", "did mix Sat 08:00 with water at 24C"),
    ("Fri 22:00", "did feed Fri 21:00 with 40g starter 80g flour 700g water"),
  )
  with_tool(() => {
    outcome = run_command("", input: replan(1, start, "Sun 10:00-12:00", line))
    expect outcome.exit_code == 2 and outcome.stdout == ""
    expect outcome.stderr.starts_with("sourdough: line 13: ")
  })
}

test "a baker who's out for the rest of the day is told when the dough overproofs" with scenarios {
  input = replan(
    1,
    "Sat 11:00",
    "Sun 10:00-12:00",
    """
      busy Sat 11:00-23:00
      did feed Fri 21:30 with 40g starter 80g flour 80g water
      did mix Sat 07:30 with water at 24C
      did fold Sat 09:00
      did fold Sat 10:00
      """,
  )
  with_tool(() => {
    outcome = run_command("", input: input)
    expect outcome.exit_code == 1 and outcome.stdout == ""
    expect outcome.stderr.ends_with(
      " Left where it is, the dough passes 100% proof at Sat 20:30.\n"
    )
  })
}

test "once `ready` has passed, the bread isn't put off until next week" with scenarios {
  input = replan(1, "Sun 14:00", "Sun 10:00-12:00", chilled_carelessly, fridge: "1C")
  with_tool(() => {
    expect run_command("", input: input)
      == refusal(1, "no plan fits. `ready` has passed, so check `start`.")
  })
}

test "a replan lists only the plans that are still possible, and --hourly runs from the mix"
    with scenarios {
  input = request_file.example
      .replace("Fri 18:00", "Mon 07:02")
      .replace("Sun 10:00-13:00", "Mon")
      .replace("Mon-Fri", "Tue-Fri")
    + """
      did feed Sun 11:10 with 40g starter 80g flour 80g water
      did mix Sun 21:43 with water at 24C
      did shape Mon 07:01
      """
  with_tool(() => {
    sections = run_command("--hourly", input: input).stdout.split_text("\n\n").list()
    [.., hours, others] = sections else panic("there's no timetable")
    expect hours.lines()[1].starts_with("Sun 21:43   mix")
      and hours.lines()[2].starts_with("Sun 22:00")
    expect others.lines().size == 2 and not others.contains("bulk")
  })
}

// The rounding ticket's cases.
const two_loaves = """
  flour 1000g
  water 720g
  salt 18g
  loaves 2
  oven holds 1
  starter doubled in 360m at 22C fed 1:2:2
  kitchen 20C at 05:00
  kitchen 22C at 16:00
  fridge 4C
  start Fri 19:30
  ready Sun 10:15-11:15
  busy Fri 19:40-07:30
  busy Sat 07:50-08:30
  busy Sat 08:35-09:30
  busy Sat 09:35-14:30
  busy Sat 14:50-15:30
  busy Sat 15:35-08:00
  """

const large_loaf = """
  flour 750g
  water 530g
  salt 16g
  loaves 1
  oven holds 1
  starter doubled in 360m at 22C fed 1:2:2
  kitchen 21C at 05:00
  kitchen 23C at 16:00
  fridge 4C
  start Fri 22:30
  ready Sat 20:00-21:00
  busy Fri 22:40-07:30
  busy Sat 07:50-08:30
  busy Sat 08:35-09:30
  busy Sat 09:35-15:30
  busy Sat 15:50-18:30
  """

const small_loaf = """
  flour 550g
  water 390g
  salt 11g
  loaves 1
  oven holds 1
  starter doubled in 360m at 22C fed 1:2:2
  kitchen 21C at 05:00
  kitchen 23C at 16:00
  fridge 4C
  start Fri 18:30
  ready Sun 09:30-10:30
  busy Fri 18:40-07:30
  busy Sat 07:50-08:30
  busy Sat 08:35-09:30
  busy Sat 09:35-16:30
  busy Sat 16:50-17:30
  busy Sat 17:35-08:00
  """

const rounded_to_1g: Str = embed "../test/rounded/1g.out"
const rounded_to_2g: Str = embed "../test/rounded/2g.out"
const rounded_to_5g: Str = embed "../test/rounded/5g.out"
const rounded_to_10g: Str = embed "../test/rounded/10g.out"
const rounded_replan: Str = embed "../test/rounded/fed.out"

test "`weigh to` rounds the weights, and the forecast and the share follow them" with scenarios {
  (bake, step, cold_rest, stdout) = each(
    (two_loaves, 1, "shaped", rounded_to_1g),
    (small_loaf, 2, "shaped", rounded_to_2g),
    (two_loaves, 5, "shaped", rounded_to_5g),
    (large_loaf, 10, "skip", rounded_to_10g),
  )
  with_tool(() => {
    expect run_command("--cold-rest {cold_rest}", input: "{bake}\nweigh to {step}g\n")
      == CommandResult { stdout }
  })
}

test "the example's `weigh to` comment works as a line" {
  expect request_file.parse(request_file.example.replace("# weigh", "weigh")).weigh_to == 5
}

// The added lines begin on line 18.
fn oddly_fed(lines: Str) -> Text {
  replan(
    2,
    "Sat 06:30",
    "Sat 18:00-18:15",
    """
      busy Sat 07:35-08:00
      busy Sat 08:15-08:45
      busy Sat 09:00-13:15
      busy Sat 13:50-15:30
      did feed Fri 22:15 with 34g starter 93g flour 88g water
      {lines}
      """,
  )
}

test "`weigh to` leaves the weights in `did feed` as they were given" with scenarios {
  with_tool(() => {
    expect run_command("--cold-rest skip", input: oddly_fed("weigh to 5g"))
      == CommandResult { stdout: rounded_replan }
  })
}

test "a bad step or a second `weigh to` exits with 2, and names the line" with scenarios {
  with_tool(() => {
    expect run_command("--cold-rest skip", input: oddly_fed("weigh to 0g"))
      == refusal(2, "line 18: expected a line like `weigh to 5g`, in whole grams from 1 to 50")
    expect run_command("--cold-rest skip", input: oddly_fed("weigh to 5g\nweigh to 10g"))
      == refusal(2, "line 19: there's already a `weigh` line")
  })
}

// The cases of the ticket about five ways that a replan lets a baker down.
const usual_mix = """
  did feed Fri 21:10 with 40g starter 80g flour 80g water
  did mix Sat 07:30 with water at 24C
  """

fn before_the_market(lines: Str, fridge: Str = "4C") -> Text {
  busy = "busy Sat 11:30-15:00\nbusy Sat 19:30-22:00"
  replan(1, "Sat 11:25", "Sun 10:00-13:00", "{busy}\n{usual_mix}\n{lines}", fridge)
}

test "a dough that overproofs next Saturday isn't said to have done so today" with scenarios {
  input = before_the_market("did shape Sat 11:00\ndid chill Sat 11:20")
  with_tool(() => {
    outcome = run_command("", input: input)
    expect outcome.exit_code == 1 and outcome.stdout == ""
    expect outcome.stderr.ends_with(" 100% proof at Sat 00:30, which is 157 h after `start`.\n")
  })
}

const twelve_loads = """
  flour 6000g
  water 4320g
  salt 120g
  loaves 12
  oven holds 1
  starter doubled in 720m at 22C fed 1:2:2
  kitchen 17C
  fridge 4C
  start Wed 10:00
  ready Sun
  asleep 23:00-07:00
  did feed Wed 10:00 with 400g starter 400g flour 400g water
  """

const twelve_loads_replan: Str = embed "../test/replans/twelve_loads.out"

test "twelve loads can wait in the fridge, and can't on the counter" with scenarios {
  set_time_limit(300s)
  with_tool(() => {
    expect run_command("", input: twelve_loads) == CommandResult { stdout: twelve_loads_replan }
    outcome = run_command("--cold-rest bulk", input: twelve_loads)
    expect outcome.exit_code == 1 and outcome.stderr.contains("The dough would overproof")
  })
}

const spent_starter_replan: Str = embed "../test/replans/spent_starter.out"

const spent_warning =
  "The starter was past its peak at the mix, so the dough may rise more slowly than forecast."

fn chilled_after_feeding_at(time: Str) -> Text {
  replan(
    1,
    "Sat 16:00",
    "Sun 10:00-12:00",
    """
      did mix Sat 07:30 with water at 24C
      did shape Sat 14:45
      did chill Sat 15:15
      did feed {time} with 40g starter 80g flour 80g water
      """,
  )
}

test "a timetable warns of a starter that was past its peak, and of none that wasn't"
    with scenarios {
  unwarned = spent_starter_replan.replace("{spent_warning}\n", "").replace("Fri 19:00", "Fri 19:05")
  with_tool(() => {
    expect run_command("", input: chilled_after_feeding_at("Fri 19:00"))
      == CommandResult { stdout: spent_starter_replan }
    expect run_command("", input: chilled_after_feeding_at("Fri 19:05"))
      == CommandResult { stdout: unwarned }
  })
}

test "a refusal warns of it between its advice and the time of overproofing" with scenarios {
  input = replan(
    1,
    "Sat 11:00",
    "Sun 10:00-12:00",
    """
      busy Sat 11:00-23:00
      did feed Mon 21:10 with 40g starter 80g flour 80g water
      did mix Sat 07:30 with water at 24C
      did fold Sat 09:00
      did fold Sat 10:00
      """,
  )
  with_tool(() => {
    outcome = run_command("", input: input)
    expect outcome.exit_code == 1 and outcome.stdout == ""
    expect outcome.stderr.contains(" begin a new bake. {spent_warning} Left where it is, ")
  })
}

test "a dough that was chilled too soon is said to need the counter" with scenarios {
  input = before_the_market("did chill Sat 11:20", fridge: "3C")
  with_tool(() => {
    outcome = run_command("", input: input)
    expect outcome.exit_code == 1 and outcome.stdout == ""
    expect outcome.stderr.contains(
      " or free some hours. It would rise faster on the counter, but no plan covers that, so you'd have to watch it."
    )
  })
}

const late_fold_replan: Str = embed "../test/replans/late_fold.out"

test "a fold that comes after the dough has risen may be skipped" with scenarios {
  busy = """
    busy Sat 11:30-15:00
    busy Sat 15:15-15:45
    busy Sat 16:05-16:45
    busy Sat 17:05-23:00
    """
  input = replan(1, "Sat 11:25", "Sun 10:00-12:00", "{busy}\n{usual_mix}")
  with_tool(() => {
    expect run_command("--cold-rest shaped", input: input)
      == CommandResult { stdout: late_fold_replan }
  })
}
