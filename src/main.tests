// These tests run the real main on a simulated machine.
import server/scenarios { CommandResult, run_command }

const example_timetable: Str = embed "../test/example.out"

fn with_tool(scene: fn()) {
  scenarios.run(main, autostart: false, files: [("bake.txt", request_file.example)], scene)
}

fn refusal(exit_code: u8, message: Str) -> CommandResult {
  CommandResult { exit_code, stderr: "sourdough: {message}\n" }
}

test "the example is planned from a file or from standard input" with scenarios {
  with_tool(() => {
    expect run_command("bake.txt") == CommandResult { stdout: example_timetable }
    expect run_command("", input: run_command("--example").stdout).stdout == example_timetable
  })
}

test "--cold-rest prints the plan that was offered under that name" with scenarios {
  name = each("skip", "bulk")
  with_tool(() => {
    output = run_command("bake.txt --cold-rest {name}").stdout
    expect example_timetable.contains("  {name}    {output.lines()[1]}\n")
    expect output.contains("Into the fridge") == (name == "bulk")
  })
}

test "a task with almost no window is pointed out" with scenarios {
  input = request_file.example + "busy Sun 09:20-14:00"
  with_tool(() => {
    output = run_command("", input: input).stdout
    expect output.contains("Be on time for: Preheat and bake.\n")
    expect output.contains("Sun 07:00-07:05  Preheat and bake")
  })
}

test "a kitchen in Fahrenheit gets its water in Fahrenheit" with scenarios {
  input = request_file.example.replace("19C", "66.2F").replace("22C", "71.6F")
  with_tool(() => {
    expect run_command("", input: input).stdout.contains("620 g water at 75F")
  })
}

test "if only an overproofed plan would fit, none is printed" with scenarios {
  input = request_file.example.replace("fridge 4C", "fridge 20C") + "busy Sat 15:00-23:00"
  with_tool(() => {
    expect run_command("", input: input)
      == refusal(1, "no plan fits. {search.Obstacle.overproofs.advice}")
  })
}

test "a bad or missing file exits with 2" with scenarios {
  with_tool(() => {
    expect run_command("x") == refusal(2, "\"x\": no such file or folder")
    expect run_command("", input: "\nstart soon")
      == refusal(2, "line 2: expected a line like `start Fri 18:00`")
    expect run_command("--quickly").exit_code == 2
  })
}
