// These tests run the real main on a simulated machine.
import tasks
import server/scenarios {
  CommandResult, check_all_or_nothing, read_file, run_command, start_command,
}

const showcase: [u8] = embed "../examples/showcase.debate"

const lease = """
  title: Should we move?
  proposal move: Move to the warehouse
  point rent: It's cheaper.
    supports move with lease
  point lease: We can end our lease.
  point fee: That costs a year's rent.
    challenges lease
  """

const lease_report = """
  Should we move?

  Proposals
  answered    move: none of its reasons holds

  Points
  standing    fee
  answered    lease: answered by fee
  standing    rent

  Connections
  standing    fee -> lease
  answered    lease + rent -> move: falls with lease

  """

fn with_tool(scene: fn()) {
  scenarios.run(main, autostart: false, files: [("in", lease), ("old", "An earlier map")], scene)
}

fn refusal(exit_code: u8, message: Str) -> CommandResult {
  CommandResult { exit_code, stderr: "argmap: {message}\n" }
}

test "lists the statuses of a file or of standard input" with scenarios {
  with_tool(() => {
    expect run_command("in --text") == CommandResult { stdout: lease_report }
    expect run_command(each("--text", "- --text"), input: lease)
      == CommandResult { stdout: lease_report }
  })
}

test "saves what it would have printed" with scenarios {
  with_tool(() => {
    expect run_command("in -o old") == CommandResult {}
    map = run_command("in").stdout
    expect map.starts_with("<svg") and read_file("old") == map
  })
}

test "a run that's refused leaves every file alone" with scenarios {
  with_tool(() => {
    expect run_command("-o old", input: "point a: A\nsupports b")
      == refusal(1, "line 2: no point is named 'b'")
    expect run_command("-o old", input: "# Nothing yet") == refusal(1, "the debate has no points")
    expect run_command("x -o old") == refusal(2, "\"x\": no such file or folder")
    expect run_command("in -o ./in") == refusal(2, "the output would overwrite the debate")
    expect run_command("in -o x/y").exit_code == 3
    expect read_file("in") == lease and read_file("old") == "An earlier map"
  })
}

test "whatever fails, the saved file is the old one or the new one" with scenarios {
  with_tool(() => check_all_or_nothing("in -o old"))
}

test "damaged input is read or refused, and never hangs" (position: u16, new_byte: u8?) {
  var input = copy showcase
  index = Int(position) % input.size
  if new_byte is some(byte) { input[index] = byte } else { input.truncate(index) }
  _ = tasks.isolated(limits: tasks.Limits { cpu: :total(1s), memory: 1 << 28 }, () => {
    read = debate.read(input) catch _ { return 0 }
    svg.draw(read, Outcome.of(read)).size
  })
}

test "a reader that goes away ends the tool with 141" with scenarios {
  with_tool(() => {
    process = start_command("in")
    process.close_output()
    expect process.wait_for_exit(1m) == 141
  })
}
