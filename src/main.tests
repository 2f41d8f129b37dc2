// These tests run the real main on a simulated machine.
import tasks
import server/scenarios { CommandResult, read_file, run_command, start_command }
import ./map_rules
import ./samples { Move, Name, Sample, showcase }

pub const lease = """
  title: Should we move?
  proposal move: Move to the warehouse
  point rent: It's cheaper.
    supports move with lease
  point lease: We can end our lease.
  point fee: That costs a year's rent.
    challenges lease
  """

pub const lease_report = """
  Should we move?

  Proposals
  answered    move: none of its reasons holds

  Points
  standing    fee
  answered    lease: answered by fee
  standing    rent

  Connections
  standing    fee -> lease
  answered    lease + rent -> move: falls with lease

  """

pub const old_list = "Proposals\nanswered    move: answered by damp\n\nPoints\nstanding    damp\n\n"
  + "Connections\nstanding    damp -> move\n"

pub fn with_tool(scene: fn()) {
  scenarios.run(main, autostart: false, files: [("in", lease), ("old", old_list)], scene)
}

pub fn refusal(exit_code: u8, message: Str) -> CommandResult {
  CommandResult { exit_code, stderr: "argmap: {message}\n" }
}

pub fn saved_map(input: Str) -> Text {
  expect run_command("-o map.svg", input: input) == CommandResult {}
  read_file("map.svg") else panic("the map wasn't saved")
}

test "lists the statuses of a file or of standard input" with scenarios {
  with_tool(() => {
    expect run_command("in --text") == CommandResult { stdout: lease_report }
    expect run_command(each("--text", "- --text"), input: lease)
      == CommandResult { stdout: lease_report }
  })
}

test "an objection counts when it follows a soft line break" with scenarios {
  with_tool(() => {
    input = "proposal a: Yes\npoint b: No\u{2028}  challenges a\n"
    expect run_command("--text", input: input).stdout.contains("answered    a: answered by b")
  })
}

test "an objection below a commented-out post is refused" with scenarios {
  input = """
    proposal move: Move
    proposal stay: Stay
    point near: We're near the station.
      supports stay
    # point damp: The warehouse is damp.
      challenges move
    """
  with_tool(() => {
    expect run_command("--text", input: input)
      == refusal(1, "line 6: 'challenges' has no point, since its post is commented out on line 5")
  })
}

test "a remark, or a post that's wholly commented out, changes nothing" with scenarios {
  input = """
    proposal move: Move
    proposal stay: Stay
    point near: We're near the station.
    # Timed on foot: four minutes.
      supports stay
    # point damp: The warehouse is damp.
    #   challenges move
    point rent: The warehouse costs less.
      supports move
    """
  listed = """
    Proposals
    standing    move
    standing    stay

    Points
    standing    near
    standing    rent

    Connections
    standing    near -> stay
    standing    rent -> move

    """
  with_tool(() => {
    expect run_command("--text", input: input) == CommandResult { stdout: listed }
  })
}

test "files that each began with a byte-order mark can be joined" with scenarios {
  input =
    "\u{feff}proposal move: Move\n\u{feff}point damp: The warehouse is damp.\n  challenges move\n"
  listed = """
    Proposals
    answered    move: answered by damp

    Points
    standing    damp

    Connections
    standing    damp -> move

    """
  with_tool(() => {
    expect run_command("--text", input: input) == CommandResult { stdout: listed }
  })
}

test "a file that was joined on in the middle of a line is refused" with scenarios {
  input = "\u{feff}proposal move: Move\npoint near: We are near the station."
    + "\u{feff}point damp: It is damp.\n  challenges move\n"
  with_tool(() => {
    expect run_command("--text", input: input) == refusal(
      1,
      "line 2: there's a byte-order mark inside the line, so a line break may be missing",
    )
  })
}

test "a direction mark doesn't hide a commented-out post" with scenarios {
  input = "proposal move: Move\npoint near: We are near the station.\n"
    + "#\u{200f} point damp: It is damp.\n  challenges move\n"
  with_tool(() => {
    expect run_command("--text", input: input)
      == refusal(1, "line 4: 'challenges' has no point, since its post is commented out on line 3")
  })
}

test "a list has plain spaces in place of no-break ones" with scenarios {
  with_tool(() => {
    expect run_command("--text", input: lease.replace(" ", each("\u{a0}", "\u{202f}", "\u{2007}")))
      == CommandResult { stdout: lease_report }
  })
}

fn check_any_order(sample: Sample, seed: u32) {
  reposted = sample.reposted(seed)
  map = saved_map(reposted)
  map_rules.check(sample, map)
  expect map == saved_map(sample.text())

  statuses = sample.expected_statuses()
  expected = statuses.map((name, status) => {
    status.pad_end(12)
      + name
      + if sample.expected_note(statuses, name) is some(why) { ": {why}" } else { "" }
  })

  // This leaves out the title, and the heading of each section.
  sections = run_command("--text", input: reposted).stdout.split_text("\n\n").list()
  expect sections.flat_map(section => section.lines()[1..].map(line => "{line}")).sorted()
    == expected.sorted()
}

test "a small debate gives one map and the model's list, in any order" (
  proposals: List<Name>,
  moves: List<Move>,
  seed: u32,
) with scenarios {
  with_tool(() => check_any_order(Sample.of(proposals, moves).worded(seed), seed))
}

test "a deep debate gives one map and the model's list, in any order" (seed: u32) with scenarios {
  with_tool(() => check_any_order(Sample.deep(seed).worded(seed), seed))
}

test "damaged input is read or refused, and never hangs" (position: u16, new_byte: u8?) {
  var input = copy showcase
  index = Int(position) % input.size
  if new_byte is some(byte) { input[index] = byte } else { input.truncate(index) }
  _ = tasks.isolated(limits: tasks.Limits { cpu: :total(1s), memory: 1 << 28 }, () => {
    read = debate.read(input) catch _ { return 0 }
    svg.draw(read, Outcome.of(read)).size
  })
}

test "a reader that goes away ends the tool with 141" with scenarios {
  with_tool(() => {
    process = start_command("in")
    process.close_output()
    expect process.wait_for_exit(1m) == 141
  })
}
