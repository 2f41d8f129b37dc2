// The command: reads a written debate, and prints or saves its map.
import cli
import file_details
import io
import system
import ./debate { Debate }
import ./grid { TooNarrow }
import ./outcome { Outcome }
import ./posts { Mistake }
import ./report
import ./saving { Destination }
import ./svg

// Nothing is saved to a file unless the latest look at it allowed that, and there's no other way to
// change a file.
claim before io.save_or_print(out, _) {
  if out is some(file) { last may_write(file) returned true }
}

claim never uses files except [files.read, io.save_or_print]

type Width { pixels: Int }

Width is Shown {
  fn text(self) -> Text { "{@pixels}" }
}

Width is FromText {
  misfit = "must be a whole number above zero"

  // A number that's too large to hold is wider than any map, so it's no mistake.
  fn read(text: Str) -> Width? {
    pixels = try text.bytes.parse_size_clamped()
    if pixels > 0 { Width { pixels } } else { none }
  }
}

// Draws a written debate as an SVG map that shows which points still stand. Reads standard input if
// there's no FILE.
//
// With --width, cards move to lower rows until the page fits, and nothing is shrunk or left out.
// Each shaded column still needs room for one card and its lines, so many proposals, or many lines
// to one card, can force a refusal. That names the least width that works.
//
// With --first, that proposal leads, and the others follow in their usual order. On a map, those
// that shared reasons link to it come next, so that they stay together. NAME can be in any case.
data Options {
  file: cli.FileOrDash?,
  out: cli.File?,  // save to this file, in place of printing
  text: Bool,      // list the statuses as text, in place of the map
  width: Width?,   // stack the map so that its page is at most this wide
  first: Text?,    // put this proposal leftmost on the map, or first in the list
} where not text or width is none, "--width is for a map, so it can't go with --text"

Options is cli.Cli {
  file as "FILE", out as "-o --out", width as "--width PIXELS", first as "--first NAME"
}

data Failure { exit_code: u8, message: Text }

const standard_streams: List<Text> = [
  "/dev/stdout", "/dev/stderr", "/dev/fd/1", "/dev/fd/2", "/proc/self/fd/1", "/proc/self/fd/2",
]

fn is_standard_stream(file: Path) -> Bool {
  if standard_streams.has(file.display()) { return true }
  file_details.metadata(file, follow: false)?.kind == :link
    and standard_streams.has(file_details.link_target(file).utf8_lossy())
}

fn look_at(file: Path) -> Destination {
  stat = io.stat(file) else return :missing
  if stat.kind != :file { return :not_a_file }
  contents = io.read(file)
  if is_standard_stream(file) { :redirected_stream(contents) } else { :file(contents) }
}

fn may_write(file: Path) -> Bool { saving.allows(look_at(file)) }

fn write_output(out: Path?, output: Str) {
  if out is some(file) and not may_write(file) {
    fail Failure {
      exit_code: 2,
      message: "the output would overwrite '{file}', which isn't a saved map or list",
    }
  }

  io.save_or_print(out, add => add(output))
}

fn find_first(debate: Debate, name: Str) -> Size {
  debate.find_proposal(name)
    else fail Failure { exit_code: 2, message: "--first: no proposal is named '{name}'" }
}

fn draw_map(debate: Debate, outcome: Outcome, first: Size?, width: Width?) -> Text {
  svg.draw(debate, outcome, first, width?.pixels else Int.max_value()) catch TooNarrow(e) {
    fail Failure { exit_code: 2, message: "this map needs a width of at least {e.least_width}" }
  }
}

fn run(options: Options) {
  input = io.reader_or_stdin(options.file?.path()).read_all() catch e {
    fail Failure { exit_code: 2, message: "{e}" }
  }

  read = debate.read(input) catch Mistake(e) {
    fail Failure { exit_code: 1, message: "line {e.line}: {e.message}" }
  }

  if read.points.is_empty() {
    fail Failure { exit_code: 1, message: "the debate has no points" }
  }

  first = options.first.map(name => find_first(read, name))
  outcome = Outcome.of(read)
  output = if options.text {
    report.write(read, outcome, first)
  } else {
    draw_map(read, outcome, first, options.width)
  }

  write_output(options.out?.path(), output) catch io.Error(e) {
    fail Failure { exit_code: 3, message: "couldn't write the output: {e}" }
  }
}

fn main() -> u8 {
  options = cli.read<Options>("argmap") catch e { return cli.report(e) }
  run(options) catch failure {
    return io.report(failure.exit_code, "argmap: {system.unquoted_line(failure.message)}")
  }

  0
}
