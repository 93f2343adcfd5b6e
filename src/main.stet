import cli
import io
import system
import ./advice
import ./hourly
import ./obstacle { Obstacle }
import ./planner
import ./request_file
import ./schedule { ColdRest }
import ./timetable

// Plans a sourdough bake around the hours when you're busy or asleep. FILE describes the bake, and
// standard input is read if there's none.
data Options {
  file: cli.File?,
  cold_rest: ColdRest?,  // skip the fridge, or chill the loaves or the bulk dough
  hourly: Bool,          // also show the dough's temperature, yeast, pH and gas, hour by hour
  example: Bool,         // print a FILE to start from
}

Options is cli.Cli { file as "FILE", cold_rest as "--cold-rest" }

data RuledOut { cold_rest: ColdRest }
data NoPlan { explanation: Text }

fn run(options: Options) -> Text {
  // The timetable is for the request that was read, with nothing relaxed to make it fit.
  claim before timetable.show(plan) {
    any request_file.parse(_) returned request { plan.request == request }
  }

  claim request_file.parse.calls.size <= 1

  if options.example { return request_file.example }
  input = io.reader_or_stdin(options.file?.path()).read_all()
  request = request_file.parse(input.utf8_lossy())
  cold_rests: List<ColdRest> = match options.cold_rest {
    none => ColdRest.all.filter(each => request.done.allows(each))
    some(cold_rest) if request.done.allows(cold_rest) => [cold_rest]
    some(cold_rest) => fail RuledOut { cold_rest }
  }

  plans = planner.plans(request, cold_rests) catch Obstacle(obstacle) {
    fail NoPlan { explanation: advice.refusal(request, obstacle) }
  }

  var sections: List<Text> = [timetable.show(plans[0])]
  if options.hourly { sections.push(hourly.show(plans[0])) }
  if plans.size > 1 { sections.push(timetable.alternatives(plans[1..])) }
  sections.join("\n")
}

fn report(exit_code: u8, message: Str) -> u8 {
  io.report(exit_code, "sourdough: {system.unquoted_line(message)}")
}

fn main() -> u8 {
  options = cli.read<Options>("sourdough") catch e { return cli.report(e) }
  output = run(options) catch failure {
    return match failure {
      NoPlan(e) => report(1, "no plan fits. {e.explanation}")
      request_file.Mistake(mistake) => report(2, mistake.message())
      RuledOut(e) => report(2, "the `did` lines rule out `--cold-rest {e.cold_rest.name}`")
      io.Error(e) => report(2, "{e}")
    }
  }

  io.with_stdout(add => add(output)) catch e { return report(3, "the output is incomplete: {e}") }
  0
}
