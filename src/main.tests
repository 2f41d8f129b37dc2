// `with_tool` runs the real main on a simulated machine. The tests here are of its input and
// output, and those of each other rule are filed by their subject.
import tasks
import server/scenarios { CommandResult, read_file, run_command, start_command }
import ./samples { showcase }

pub const lease = """
  title: Should we move?
  proposal move: Move to the warehouse
  point rent: It's cheaper.
    supports move with lease
  point lease: We can end our lease.
  point fee: That costs a year's rent.
    challenges lease
  """

pub const lease_report = """
  Should we move?

  Proposals
  answered    move: none of its reasons holds

  Points
  standing    fee
  answered    lease: answered by fee
  standing    rent

  Connections
  standing    fee -> lease
  answered    lease + rent -> move: falls with lease

  """

pub const old_list = "Proposals\nanswered    move: answered by damp\n\nPoints\nstanding    damp\n\n"
  + "Connections\nstanding    damp -> move\n"

pub fn with_tool(scene: fn()) {
  scenarios.run(main, autostart: false, files: [("in", lease), ("old", old_list)], scene)
}

pub fn refusal(exit_code: u8, message: Str) -> CommandResult {
  CommandResult { exit_code, stderr: "argmap: {message}\n" }
}

pub fn saved_map(input: Str) -> Text {
  expect run_command("-o map.svg", input: input) == CommandResult {}
  read_file("map.svg") else panic("the map wasn't saved")
}

test "lists the statuses of a file or of standard input" with scenarios {
  with_tool(() => {
    expect run_command("in --text") == CommandResult { stdout: lease_report }
    expect run_command(each("--text", "- --text"), input: lease)
      == CommandResult { stdout: lease_report }
  })
}

const readme: [u8] = embed "../README.md"
const first_example: [u8] = embed "../examples/move.debate"

test "README.md shows its first debate, and the list that it gives" with scenarios {
  with_tool(() => {
    listed = run_command("--text", input: first_example).stdout
    for shown in [first_example.utf8_lossy(), listed] {
      expect readme.contains("```text\n{shown}```\n")
    }
  })
}

test "damaged input is read or refused, and never hangs" (position: u16, new_byte: u8?) {
  var input = copy showcase
  index = Int(position) % input.size
  if new_byte is some(byte) { input[index] = byte } else { input.truncate(index) }
  _ = tasks.isolated(limits: tasks.Limits { cpu: :total(1s), memory: 1 << 28 }, () => {
    read = debate.read(input) catch _ { return 0 }
    svg.draw(read, Outcome.of(read)).size
  })
}

test "a reader that goes away ends the tool with 141" with scenarios {
  with_tool(() => {
    process = start_command("in")
    process.close_output()
    expect process.wait_for_exit(1m) == 141
  })
}
