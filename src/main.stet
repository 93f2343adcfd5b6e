import cli
import io
import system
import ./planner
import ./request_file
import ./schedule { ColdRest }
import ./search
import ./timetable

// Plans a sourdough bake around the hours when you're busy or asleep. FILE describes the bake, and
// standard input is read if there's none.
data Options {
  file: cli.File?,
  example: Bool,  // print a FILE to start from
}

Options is cli.Cli { file as "FILE" }

fn run(options: Options) -> Text {
  if options.example { return request_file.example }
  input = io.reader_or_stdin(options.file?.path()).read_all()
  plans = planner.plans(request_file.parse(input.utf8_lossy()), ColdRest.all)
  timetable.show(plans[0])
}

fn report(exit_code: u8, message: Str) -> u8 {
  io.report(exit_code, "sourdough: {system.unquoted_line(message)}")
}

fn main() -> u8 {
  options = cli.read<Options>("sourdough") catch e { return cli.report(e) }
  output = run(options) catch failure {
    return match failure {
      search.Obstacle(obstacle) => report(1, "no plan fits. {obstacle.advice}")
      request_file.Mistake(mistake) => report(2, mistake.message())
      io.Error(e) => report(2, "{e}")
    }
  }

  io.with_stdout(add => add(output)) catch e { return report(3, "the output is incomplete: {e}") }
  0
}
