// These tests run the real main on a simulated machine.
import tasks
import server/scenarios { CommandResult, read_file, run_command, start_command, write_file }
import ./fitting
import ./map_rules
import ./picture { are_left_to_right }
import ./samples { Move, Name, Sample, showcase, typefaces }

pub const lease = """
  title: Should we move?
  proposal move: Move to the warehouse
  point rent: It's cheaper.
    supports move with lease
  point lease: We can end our lease.
  point fee: That costs a year's rent.
    challenges lease
  """

pub const lease_report = """
  Should we move?

  Proposals
  answered    move: none of its reasons holds

  Points
  standing    fee
  answered    lease: answered by fee
  standing    rent

  Connections
  standing    fee -> lease
  answered    lease + rent -> move: falls with lease

  """

const editable = """
  point editable: We must be able to redraw glyphs.
    supports custom
    supports open

  """

const editable_report = """
  Proposals
  standing    custom
  answered    licence: answered by editable
  standing    open

  Points
  standing    editable

  Connections
  standing    editable -> custom
  standing    editable -> licence
  standing    editable -> open

  """

pub const old_list = "Proposals\nanswered    move: answered by damp\n\nPoints\nstanding    damp\n\n"
  + "Connections\nstanding    damp -> move\n"

pub fn with_tool(scene: fn()) {
  scenarios.run(main, autostart: false, files: [("in", lease), ("old", old_list)], scene)
}

pub fn refusal(exit_code: u8, message: Str) -> CommandResult {
  CommandResult { exit_code, stderr: "argmap: {message}\n" }
}

pub fn saved_map(input: Str) -> Text {
  expect run_command("-o map.svg", input: input) == CommandResult {}
  read_file("map.svg") else panic("the map wasn't saved")
}

test "lists the statuses of a file or of standard input" with scenarios {
  with_tool(() => {
    expect run_command("in --text") == CommandResult { stdout: lease_report }
    expect run_command(each("--text", "- --text"), input: lease)
      == CommandResult { stdout: lease_report }
  })
}

test "an objection counts when it follows a soft line break" with scenarios {
  with_tool(() => {
    input = "proposal a: Yes\npoint b: No\u{2028}  challenges a\n"
    expect run_command("--text", input: input).stdout.contains("answered    a: answered by b")
  })
}

test "an objection below a commented-out post is refused" with scenarios {
  input = """
    proposal move: Move
    proposal stay: Stay
    point near: We're near the station.
      supports stay
    # point damp: The warehouse is damp.
      challenges move
    """
  with_tool(() => {
    expect run_command("--text", input: input)
      == refusal(1, "line 6: 'challenges' has no point, since its post is commented out on line 5")
  })
}

test "a remark, or a post that's wholly commented out, changes nothing" with scenarios {
  input = """
    proposal move: Move
    proposal stay: Stay
    point near: We're near the station.
    # Timed on foot: four minutes.
      supports stay
    # point damp: The warehouse is damp.
    #   challenges move
    point rent: The warehouse costs less.
      supports move
    """
  listed = """
    Proposals
    standing    move
    standing    stay

    Points
    standing    near
    standing    rent

    Connections
    standing    near -> stay
    standing    rent -> move

    """
  with_tool(() => {
    expect run_command("--text", input: input) == CommandResult { stdout: listed }
  })
}

test "files that each began with a byte-order mark can be joined" with scenarios {
  input =
    "\u{feff}proposal move: Move\n\u{feff}point damp: The warehouse is damp.\n  challenges move\n"
  listed = """
    Proposals
    answered    move: answered by damp

    Points
    standing    damp

    Connections
    standing    damp -> move

    """
  with_tool(() => {
    expect run_command("--text", input: input) == CommandResult { stdout: listed }
  })
}

test "a file that was joined on in the middle of a line is refused" with scenarios {
  input = "\u{feff}proposal move: Move\npoint near: We are near the station."
    + "\u{feff}point damp: It is damp.\n  challenges move\n"
  with_tool(() => {
    expect run_command("--text", input: input) == refusal(
      1,
      "line 2: there's a byte-order mark inside the line, so a line break may be missing",
    )
  })
}

test "a direction mark doesn't hide a commented-out post" with scenarios {
  input = "proposal move: Move\npoint near: We are near the station.\n"
    + "#\u{200f} point damp: It is damp.\n  challenges move\n"
  with_tool(() => {
    expect run_command("--text", input: input)
      == refusal(1, "line 4: 'challenges' has no point, since its post is commented out on line 3")
  })
}

test "a list has plain spaces in place of no-break ones" with scenarios {
  with_tool(() => {
    expect run_command("--text", input: lease.replace(" ", each("\u{a0}", "\u{202f}", "\u{2007}")))
      == CommandResult { stdout: lease_report }
  })
}

fn check_any_order(sample: Sample, seed: u32) {
  reposted = sample.reposted(seed)
  map = saved_map(reposted)
  map_rules.check(sample, map)
  expect map == saved_map(sample.text())

  statuses = sample.expected_statuses()
  expected = statuses.map((name, status) => {
    status.pad_end(12)
      + name
      + if sample.expected_note(statuses, name) is some(why) { ": {why}" } else { "" }
  })

  // This leaves out the title, and the heading of each section.
  sections = run_command("--text", input: reposted).stdout.split_text("\n\n").list()
  expect sections.flat_map(section => section.lines()[1..].map(line => "{line}")).sorted()
    == expected.sorted()
}

test "a small debate gives one map and the model's list, in any order" (
  proposals: List<Name>,
  moves: List<Move>,
  seed: u32,
) with scenarios {
  with_tool(() => check_any_order(Sample.of(proposals, moves).worded(seed), seed))
}

test "a deep debate gives one map and the model's list, in any order" (seed: u32) with scenarios {
  with_tool(() => check_any_order(Sample.deep(seed).worded(seed), seed))
}

test "a shared reason is between its proposals when it challenges another" with scenarios {
  with_tool(() => {
    input = typefaces + editable + "challenges licence"
    expect are_left_to_right(saved_map(input), ["custom", "editable", "open"])
    expect run_command("--text", input: input) == CommandResult { stdout: editable_report }
  })
}

test "joint reasons are between their proposals when one challenges another" with scenarios {
  joint = """
    point editable: We must be able to redraw glyphs.
      supports custom with skill
      supports open with skill
      challenges licence
    point skill: Noor can draw type.
    """
  with_tool(() => {
    map = saved_map(typefaces + joint)
    expect are_left_to_right(map, ["custom", "editable", "open"])
    expect are_left_to_right(map, ["custom", "skill", "open"])
  })
}

test "a shared reason is between its proposals when it challenges a connection" with scenarios {
  complete = "point complete: The family has every glyph.\nsupports licence\n"
  with_tool(() => {
    map = saved_map(typefaces + complete + editable + "challenges complete -> licence")
    expect are_left_to_right(map, ["custom", "editable", "open"])

    // The objection's ring is on the first stretch of the line, which runs up from `complete`.
    drawing = picture.read(map).drawing()
    line = picture.wire_named(drawing.all_of("wire"), "complete -> licence").only("line").strokes[0]
    ring = drawing.only("ring").area().center()
    expect ring.x == line[0].x and ring.x == line[1].x and line[1].y < ring.y < line[0].y
  })
}

test "a shared reason is between its proposals when it challenges two others" with scenarios {
  proposals = "proposal a: A\nproposal b: B\nproposal c: C\nproposal d: D\n"
  reason = "point x: X\nchallenges a\nsupports b\nsupports c\nchallenges d"
  with_tool(() => {
    expect are_left_to_right(saved_map(proposals + reason), ["b", "x", "c"])
  })
}

test "the three proposals that share a reason sit together" with scenarios {
  proposals = "proposal a: A\nproposal b: B\nproposal c: C\nproposal d: D\nproposal e: E\n"
  with_tool(() => {
    map = saved_map(proposals + "point x: X\n  supports a\n  supports d\n  supports e\n")
    expect are_left_to_right(map, ["a", "e", "x", "d", "b", "c"])
  })
}

test "an objection to two proposals is between them" with scenarios {
  deadline = "point deadline: Signs are due in May.\nchallenges custom\nchallenges open"
  with_tool(() => {
    expect are_left_to_right(saved_map(typefaces + deadline), ["custom", "deadline", "open"])
  })
}

test "damaged input is read or refused, and never hangs" (position: u16, new_byte: u8?) {
  var input = copy showcase
  index = Int(position) % input.size
  if new_byte is some(byte) { input[index] = byte } else { input.truncate(index) }
  _ = tasks.isolated(limits: tasks.Limits { cpu: :total(1s), memory: 1 << 28 }, () => {
    read = debate.read(input) catch _ { return 0 }
    svg.draw(read, Outcome.of(read)).size
  })
}

test "a reader that goes away ends the tool with 141" with scenarios {
  with_tool(() => {
    process = start_command("in")
    process.close_output()
    expect process.wait_for_exit(1m) == 141
  })
}

const studio = """
  title: Where should the studio be?
  proposal stay by Kenji: Stay and refit
  proposal move by Ana: Move to the canal warehouse
  proposal share by Noor: Share the printers' floor
  point rent: The warehouse costs a third less.
    supports move
  point noise: The presses run all day.
    challenges share
  point near: We're near the station.
    supports stay
  """

test "the named proposal comes first in the list" with scenarios {
  listed = """
    Where should the studio be?

    Proposals
    answered    share: answered by noise
    standing    move
    standing    stay

    Points
    standing    near
    standing    noise
    standing    rent

    Connections
    standing    near -> stay
    standing    noise -> share
    standing    rent -> move

    """
  with_tool(() => {
    expect run_command("--text --first share", input: studio) == CommandResult { stdout: listed }
  })
}

test "only the named proposal's line moves in a list" (
  first: Name,
  others: List<Name>,
  moves: List<Move>,
) with scenarios {
  input = Sample.of(others + [first], moves).text()
  with_tool(() => {
    var lines = run_command("--text", input: input).stdout.lines().map(line => "{line}\n")
    at = lines.find_where(line => line.cut(':').0.words().get(1) == first.name)
      else panic("the proposal has no line")
    moved = lines.remove(at)
    lines.insert(1, moved)
    expect run_command("--text --first {first.name}", input: input)
      == CommandResult { stdout: lines.join("") }
  })
}

test "the first proposal's name matches as it does in the debate" with scenarios {
  (name, asked) = each(("Stay", "STAY"), ("Stay", "stay"), ("Über", "u\u{308}BER"))
  with_tool(() => {
    input = "proposal move: Move\nproposal {name}: Stay\nproposal share: Share\n"
    expect run_command("--first {asked} --text", input: input) == CommandResult {
      stdout: "Proposals\nstanding    {name}\nstanding    move\nstanding    share\n",
    }
  })
}

test "a name that no proposal has is refused, and no file is made or changed" with scenarios {
  name = each("noise", "Stya", "sta")
  with_tool(() => {
    expect run_command("--first {name}{each("", " --text", " -o old", " -o new")}", input: studio)
      == refusal(2, "--first: no proposal is named '{name}'")
    expect read_file("old") == old_list and read_file("new") is none
  })
}

test "an unknown first proposal is reported after a mistake, and before a small width"
    with scenarios {
  with_tool(() => {
    input = "proposal move: Move\npoint rent: It costs less.\n  supports mvoe\n"
    expect run_command("--first stay", input: input)
      == refusal(1, "line 3: no point is named 'mvoe'")
    expect run_command("--first stay", input: "") == refusal(1, "the debate has no points")
    expect run_command(
      "--first stya --width 1",
      input: "proposal move: Move\nproposal stay: Stay\n",
    ) == refusal(2, "--first: no proposal is named 'stya'")
  })
}

test "the named proposal is leftmost on the map, with its column" with scenarios {
  with_tool(() => {
    write_file("in.debate", studio)
    expect run_command("in.debate --first stay -o map.svg") == CommandResult {}
    map = read_file("map.svg") else panic("the map wasn't saved")
    map_rules.check(Sample { ..Sample.written(studio), first: "stay" }, map)
    expect are_left_to_right(map, ["stay", "move", "share"])
    expect are_left_to_right(map, ["near", "rent", "noise"])
  })
}

test "the named proposal brings along those that share a reason with it" with scenarios {
  with_tool(() => {
    input = typefaces + "point cheap: Neither takes a year.\nsupports licence\nsupports open"
    expect are_left_to_right(saved_map(input), ["custom", "licence", "cheap", "open"])
    map = run_command("--first open", input: input).stdout
    expect are_left_to_right(map, ["open", "cheap", "licence", "custom"])
  })
}

test "the named proposal is leftmost on a fitted map" with scenarios {
  input = """
    proposal move: Move to the canal warehouse
    proposal stay: Stay and refit
    point rent: The warehouse costs a third less.
      supports move with lease
    point lease: We can end our lease in June.
    point heating: Heating it would eat the saving.
      challenges rent + lease -> move
    point light: It has north light.
      supports move
    point near: We're near the station.
      supports stay
    point known: Clients know the address.
      supports stay
    """
  with_tool(() => {
    write_file("in.debate", input)
    expect run_command("in.debate --first stay --width 1000 -o map.svg") == CommandResult {}
    map = read_file("map.svg") else panic("the map wasn't saved")
    _ = fitting.check(Sample { ..Sample.written(input), first: "stay" }, map, 1000)
    expect are_left_to_right(map, ["stay", "move"])
  })
}

// With d first, x and y take one shaded column in place of two.
test "a refusal names the least width of the map with that proposal first" with scenarios {
  input = "proposal a: A\nproposal b: B\nproposal c: C\nproposal d: D\n"
    + "point x: X\nchallenges a\nchallenges d\npoint y: Y\nsupports a\nsupports b"
  with_tool(() => {
    expect run_command("--width 1627", input: input)
      == refusal(2, "this map needs a width of at least 1828")
    expect run_command("--first d --width 1627", input: input)
      == refusal(2, "this map needs a width of at least 1628")
    map = run_command("--first d --width 1628", input: input).stdout
    page = fitting.check(Sample { ..Sample.written(input), first: "d" }, map, 1628)
    expect page.cards["x"].lane == page.cards["y"].lane
  })
}
