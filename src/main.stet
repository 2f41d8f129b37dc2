// The command: reads a written debate, and prints or saves its map.
import cli
import io
import system
import ./debate
import ./outcome { Outcome }
import ./posts { Mistake }
import ./report
import ./svg

// Draws a written debate as an SVG map that shows which points still stand. Reads standard input if
// there's no FILE.
data Options {
  file: cli.FileOrDash?,
  out: cli.File?,  // save to this file, in place of printing
  text: Bool,      // list the statuses as text, in place of the map
}

Options is cli.Cli { file as "FILE", out as "-o --out" }

data Failure { exit_code: u8, message: Text }

fn refuse_to_overwrite(input: io.Stat?, out: cli.File?) {
  if input is some(from)
      and out is some(file)
      and io.stat(file.path()) is some(to)
      and from.is_same_file(to) {
    fail Failure { exit_code: 2, message: "the output would overwrite the debate" }
  }
}

fn read_input(options: Options) -> List<u8> {
  if options.file?.path() is some(path) {
    refuse_to_overwrite(io.stat(path), options.out)
    return io.reader(path).read_all()
  }

  redirected = io.open_stdin() else return io.read_stdin()
  refuse_to_overwrite(redirected.stat(), options.out)
  redirected.read_all()
}

fn run(options: Options) {
  input = read_input(options) catch io.Error(e) { fail Failure { exit_code: 2, message: "{e}" } }
  read = debate.read(input) catch Mistake(e) {
    fail Failure { exit_code: 1, message: "line {e.line}: {e.message}" }
  }

  if read.points.is_empty() {
    fail Failure { exit_code: 1, message: "the debate has no points" }
  }

  outcome = Outcome.of(read)
  output = if options.text { report.write(read, outcome) } else { svg.draw(read, outcome) }
  io.save_or_print(options.out?.path(), add => add(output)) catch e {
    fail Failure { exit_code: 3, message: "couldn't write the output: {e}" }
  }
}

fn main() -> u8 {
  options = cli.read<Options>("argmap") catch e { return cli.report(e) }
  run(options) catch failure {
    return io.report(failure.exit_code, "argmap: {system.unquoted_line(failure.message)}")
  }

  0
}
