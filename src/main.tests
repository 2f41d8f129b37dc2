// These tests run the real main on a simulated machine.
import tasks
import server/scenarios { CommandResult, read_file, run_command, start_command, write_file }
import ./fitting
import ./map_rules
import ./picture { are_left_to_right, page_width }
import ./samples { Move, Name, Sample, showcase, typefaces }
import ./saving { sparing }

pub const lease = """
  title: Should we move?
  proposal move: Move to the warehouse
  point rent: It's cheaper.
    supports move with lease
  point lease: We can end our lease.
  point fee: That costs a year's rent.
    challenges lease
  """

pub const lease_report = """
  Should we move?

  Proposals
  answered    move: none of its reasons holds

  Points
  standing    fee
  answered    lease: answered by fee
  standing    rent

  Connections
  standing    fee -> lease
  answered    lease + rent -> move: falls with lease

  """

const editable = """
  point editable: We must be able to redraw glyphs.
    supports custom
    supports open

  """

const editable_report = """
  Proposals
  standing    custom
  answered    licence: answered by editable
  standing    open

  Points
  standing    editable

  Connections
  standing    editable -> custom
  standing    editable -> licence
  standing    editable -> open

  """

pub const old_list = "Proposals\nanswered    move: answered by damp\n\nPoints\nstanding    damp\n\n"
  + "Connections\nstanding    damp -> move\n"

pub fn with_tool(scene: fn()) {
  scenarios.run(main, autostart: false, files: [("in", lease), ("old", old_list)], scene)
}

pub fn refusal(exit_code: u8, message: Str) -> CommandResult {
  CommandResult { exit_code, stderr: "argmap: {message}\n" }
}

pub fn saved_map(input: Str) -> Text {
  expect run_command("-o map.svg", input: input) == CommandResult {}
  read_file("map.svg") else panic("the map wasn't saved")
}

test "lists the statuses of a file or of standard input" with scenarios {
  with_tool(() => {
    expect run_command("in --text") == CommandResult { stdout: lease_report }
    expect run_command(each("--text", "- --text"), input: lease)
      == CommandResult { stdout: lease_report }
  })
}

test "an objection counts when it follows a soft line break" with scenarios {
  with_tool(() => {
    input = "proposal a: Yes\npoint b: No\u{2028}  challenges a\n"
    expect run_command("--text", input: input).stdout.contains("answered    a: answered by b")
  })
}

test "an objection below a commented-out post is refused" with scenarios {
  input = """
    proposal move: Move
    proposal stay: Stay
    point near: We're near the station.
      supports stay
    # point damp: The warehouse is damp.
      challenges move
    """
  with_tool(() => {
    expect run_command("--text", input: input)
      == refusal(1, "line 6: 'challenges' has no point, since its post is commented out on line 5")
  })
}

test "a remark, or a post that's wholly commented out, changes nothing" with scenarios {
  input = """
    proposal move: Move
    proposal stay: Stay
    point near: We're near the station.
    # Timed on foot: four minutes.
      supports stay
    # point damp: The warehouse is damp.
    #   challenges move
    point rent: The warehouse costs less.
      supports move
    """
  listed = """
    Proposals
    standing    move
    standing    stay

    Points
    standing    near
    standing    rent

    Connections
    standing    near -> stay
    standing    rent -> move

    """
  with_tool(() => {
    expect run_command("--text", input: input) == CommandResult { stdout: listed }
  })
}

test "files that each began with a byte-order mark can be joined" with scenarios {
  input =
    "\u{feff}proposal move: Move\n\u{feff}point damp: The warehouse is damp.\n  challenges move\n"
  listed = """
    Proposals
    answered    move: answered by damp

    Points
    standing    damp

    Connections
    standing    damp -> move

    """
  with_tool(() => {
    expect run_command("--text", input: input) == CommandResult { stdout: listed }
  })
}

test "a file that was joined on in the middle of a line is refused" with scenarios {
  input = "\u{feff}proposal move: Move\npoint near: We are near the station."
    + "\u{feff}point damp: It is damp.\n  challenges move\n"
  with_tool(() => {
    expect run_command("--text", input: input) == refusal(
      1,
      "line 2: there's a byte-order mark inside the line, so a line break may be missing",
    )
  })
}

test "a direction mark doesn't hide a commented-out post" with scenarios {
  input = "proposal move: Move\npoint near: We are near the station.\n"
    + "#\u{200f} point damp: It is damp.\n  challenges move\n"
  with_tool(() => {
    expect run_command("--text", input: input)
      == refusal(1, "line 4: 'challenges' has no point, since its post is commented out on line 3")
  })
}

test "a list has plain spaces in place of no-break ones" with scenarios {
  with_tool(() => {
    expect run_command("--text", input: lease.replace(" ", each("\u{a0}", "\u{202f}", "\u{2007}")))
      == CommandResult { stdout: lease_report }
  })
}

fn check_any_order(sample: Sample, seed: u32) {
  reposted = sample.reposted(seed)
  map = saved_map(reposted)
  map_rules.check(sample, map)
  expect map == saved_map(sample.text())

  statuses = sample.expected_statuses()
  expected = statuses.map((name, status) => {
    status.pad_end(12)
      + name
      + if sample.expected_note(statuses, name) is some(why) { ": {why}" } else { "" }
  })

  // This leaves out the title, and the heading of each section.
  sections = run_command("--text", input: reposted).stdout.split_text("\n\n").list()
  expect sections.flat_map(section => section.lines()[1..].map(line => "{line}")).sorted()
    == expected.sorted()
}

test "a small debate gives one map and the model's list, in any order" (
  proposals: List<Name>,
  moves: List<Move>,
  seed: u32,
) with scenarios {
  with_tool(() => check_any_order(Sample.of(proposals, moves).worded(seed), seed))
}

test "a deep debate gives one map and the model's list, in any order" (seed: u32) with scenarios {
  with_tool(() => check_any_order(Sample.deep(seed).worded(seed), seed))
}

test "a shared reason is between its proposals when it challenges another" with scenarios {
  with_tool(() => {
    input = typefaces + editable + "challenges licence"
    expect are_left_to_right(saved_map(input), ["custom", "editable", "open"])
    expect run_command("--text", input: input) == CommandResult { stdout: editable_report }
  })
}

test "joint reasons are between their proposals when one challenges another" with scenarios {
  joint = """
    point editable: We must be able to redraw glyphs.
      supports custom with skill
      supports open with skill
      challenges licence
    point skill: Noor can draw type.
    """
  with_tool(() => {
    map = saved_map(typefaces + joint)
    expect are_left_to_right(map, ["custom", "editable", "open"])
    expect are_left_to_right(map, ["custom", "skill", "open"])
  })
}

test "a shared reason is between its proposals when it challenges a connection" with scenarios {
  complete = "point complete: The family has every glyph.\nsupports licence\n"
  with_tool(() => {
    map = saved_map(typefaces + complete + editable + "challenges complete -> licence")
    expect are_left_to_right(map, ["custom", "editable", "open"])

    // The objection's ring is on the first stretch of the line, which runs up from `complete`.
    drawing = picture.read(map).drawing()
    line = picture.wire_named(drawing.all_of("wire"), "complete -> licence").only("line").strokes[0]
    ring = drawing.only("ring").area().center()
    expect ring.x == line[0].x and ring.x == line[1].x and line[1].y < ring.y < line[0].y
  })
}

test "a shared reason is between its proposals when it challenges two others" with scenarios {
  proposals = "proposal a: A\nproposal b: B\nproposal c: C\nproposal d: D\n"
  reason = "point x: X\nchallenges a\nsupports b\nsupports c\nchallenges d"
  with_tool(() => {
    expect are_left_to_right(saved_map(proposals + reason), ["b", "x", "c"])
  })
}

test "the three proposals that share a reason sit together" with scenarios {
  proposals = "proposal a: A\nproposal b: B\nproposal c: C\nproposal d: D\nproposal e: E\n"
  with_tool(() => {
    map = saved_map(proposals + "point x: X\n  supports a\n  supports d\n  supports e\n")
    expect are_left_to_right(map, ["a", "e", "x", "d", "b", "c"])
  })
}

test "an objection to two proposals is between them" with scenarios {
  deadline = "point deadline: Signs are due in May.\nchallenges custom\nchallenges open"
  with_tool(() => {
    expect are_left_to_right(saved_map(typefaces + deadline), ["custom", "deadline", "open"])
  })
}

test "damaged input is read or refused, and never hangs" (position: u16, new_byte: u8?) {
  var input = copy showcase
  index = Int(position) % input.size
  if new_byte is some(byte) { input[index] = byte } else { input.truncate(index) }
  _ = tasks.isolated(limits: tasks.Limits { cpu: :total(1s), memory: 1 << 28 }, () => {
    read = debate.read(input) catch _ { return 0 }
    svg.draw(read, Outcome.of(read)).size
  })
}

test "a reader that goes away ends the tool with 141" with scenarios {
  with_tool(() => {
    process = start_command("in")
    process.close_output()
    expect process.wait_for_exit(1m) == 141
  })
}

test "the title, the summary and the legend wrap to a narrow page" (seed: u32) with scenarios {
  sample = Sample { names: ["a"], proposals: [], links: [] }.worded(seed)
  with_tool(() => {
    for width in [308, 400, 700, 981] {
      map = run_command("--width {width}", input: sample.text()).stdout
      map_rules.check(sample, map)
      expect page_width(map) <= width
    }
  })
}

test "a map that already fits is unchanged" with scenarios {
  with_tool(() => {
    map = run_command("in").stdout
    width = each("{page_width(map)}", "5000", "9223372036854775807", "9".repeat(30))
    expect run_command("in --width {width}") == CommandResult { stdout: map }
  })
}

test "a width that's too small is refused, and no file is made or changed" with scenarios {
  input =
    ["a", "b", "c", "d", "e", "f"].map(name => "proposal {name}: {name.upper_ascii()}\n").join("")
  with_tool(() => {
    options = "--width {each(1, 1000, 1987)}{each("", " -o old", " -o new")}"
    expect run_command(options, input: input)
      == refusal(2, "this map needs a width of at least 1988")
    expect read_file("old") == old_list and read_file("new") is none
    expect page_width(run_command("--width 1988", input: input).stdout) == 1988
  })
}

test "a width has to be a whole number above zero" with scenarios {
  with_tool(() => {
    run = run_command(
      "in --width{each("", "=", " 0", " 000", " -900", " 900.5", " 900px", " 1e3", " 1,000", " wide")}"
    )
    expect run.exit_code == 2 and run.stdout == ""
    expect run.stderr.lines()[0].contains("--width") and not run.stderr.contains("at least")
  })
}

test "a list can't have a width" with scenarios {
  with_tool(() => {
    run = run_command("--width 1000 --text", input: "proposal move: Move\n")
    expect run.exit_code == 2 and run.stdout == ""
    expect run.stderr.lines()[0].contains("--width") and run.stderr.lines()[0].contains("--text")
  })
}

test "whatever the width, a mistake is reported and a debate isn't replaced" with scenarios {
  with_tool(() => {
    input = "proposal move: Move\npoint rent: It costs less.\n  supports mvoe\n"
    expect run_command("--width 1", input: input) == refusal(1, "line 3: no point is named 'mvoe'")
    expect run_command("in --width 800 -o in") == sparing("in")
    expect read_file("in") == lease
  })
}

const museum: [u8] = embed "../examples/museum.debate"

// What p0, p1 and so on each support (+) and challenge (-).
const sixty_views = """
  +custom+licence -licence -p1 -licence +p3 -open -p0 -licence +p0 -p7 -p3 -p4 -p8 -p2 +p13 -open
  -p6 -licence +p1 +p12 +open+licence -custom -p11 -p15 +open +open+custom -p17 +p7 +open +p17 +p0
  +open +custom +open -p31 -p22 +open -p11 -p5 -p2 +p4 +custom+licence +open+custom
  +custom+licence -p42 -licence -p1 +custom -custom +custom +custom -p34 +p51 -p14 -p25 -p42 -p47
  +custom -p19 -p36
  """

fn sixty_points() -> Text {
  var text = ["custom", "licence", "open"]
    .map(name => "proposal {name}: Proposal {name} for the museum\n")
    .join("")
  for at, views in sixty_views.words().list() {
    text.add("point p{at} by Ana: This is a point of about the usual length in a debate.")
    text.add(views.replace("+", "\n  supports ").replace("-", "\n  challenges ") + "\n")
  }

  text
}

const bracket_and_circle = """
  proposal move: Move to the warehouse
  point site: The landlord has agreed.
    supports move with loan + power + permit + van + lease + quiet + staff
  point loan: The bank will lend.
  point power: It has three-phase power.
  point permit: The council allows workshops.
  point van: We can borrow a van.
  point lease: Our lease ends in June.
  point quiet: July is our quiet month.
  point staff: Everyone can get there.
  point able: That shows that we can move, not that we should.
    challenges site + loan + power + permit + van + lease + quiet + staff -> move
  point damp: The warehouse is damp.
    challenges stains
    challenges move
  point survey: The survey found it dry.
    challenges damp
  point summer: That survey was done in summer.
    challenges survey
  point wet: It was the wettest summer in years.
    challenges summer
  point stains: The stains are from winter floods.
    challenges wet
  """

const long_title = """
  title: Should the studio move to the canal warehouse before the autumn show?
  proposal move by Ana: Move to the canal warehouse
  point rent by Ana: It costs a third less.
    supports move
  point light by Noor: It has north light.
    supports move
  point heating by Kenji: Heating it would eat the saving.
    challenges rent -> move
  """

fn fitted_page(input: Str, width: Int) -> fitting.Page {
  write_file("in.debate", input)
  expect run_command("in.debate --width {width} -o map.svg") == CommandResult {}
  map = read_file("map.svg") else panic("the map wasn't saved")
  expect run_command("--width {width}", input: input) == CommandResult { stdout: map }
  fitting.check(Sample.written(input), map, width)
}

test "a debate of 23 points fits a screen" with scenarios {
  with_tool(() => {
    expect fitted_page(museum.utf8_lossy(), 1920).height <= 1600.0
  })
}

test "a debate of 63 points fits a wide screen" with scenarios {
  with_tool(() => {
    expect fitted_page(sixty_points(), 2560).width > 2560.0 - 220.0
  })
}

test "twelve reasons take several to a row" with scenarios {
  reasons = List.filled_by(12, at => "point r{at + 1}: Reason {at + 1}.\n  supports move\n")
  with_tool(() => {
    expect fitted_page("proposal move: Move\n" + reasons.join(""), 1000).height <= 1000.0
  })
}

test "a bracket and a circle take several rows" with scenarios {
  with_tool(() => { _ = fitted_page(bracket_and_circle, 900) })
}

test "a small debate with a long title fits a phone" with scenarios {
  with_tool(() => { _ = fitted_page(long_title, 400) })
}

test "the width that a refusal names works, and so does each larger one" with scenarios {
  with_tool(() => {
    least = fitting.least_width(bracket_and_circle)
    for width in [1, least - 1] {
      expect run_command("--width {width}", input: bracket_and_circle)
        == refusal(2, "this map needs a width of at least {least}")
    }

    for width in least..3200 by 100 {
      expect page_width(run_command("--width {width}", input: bracket_and_circle).stdout) <= width
    }
  })
}

const seven_points = """
  proposal a: A
  proposal b: B
  point p: P
    supports b
    challenges a
  point q: Q
    supports p
    supports a
  point r: R
    challenges p
    challenges q
  point y: Y
  point z: Z
  """

test "a width isn't refused in favor of one that draws a page which fits it" with scenarios {
  with_tool(() => {
    expect run_command("--width 1207", input: seven_points)
      == refusal(2, "this map needs a width of at least 1208")
    for width in [1208, 1227, 1228] { expect fitted_page(seven_points, width).width == 1208.0 }
  })
}

const studio = """
  title: Where should the studio be?
  proposal stay by Kenji: Stay and refit
  proposal move by Ana: Move to the canal warehouse
  proposal share by Noor: Share the printers' floor
  point rent: The warehouse costs a third less.
    supports move
  point noise: The presses run all day.
    challenges share
  point near: We're near the station.
    supports stay
  """

test "the named proposal comes first in the list" with scenarios {
  listed = """
    Where should the studio be?

    Proposals
    answered    share: answered by noise
    standing    move
    standing    stay

    Points
    standing    near
    standing    noise
    standing    rent

    Connections
    standing    near -> stay
    standing    noise -> share
    standing    rent -> move

    """
  with_tool(() => {
    expect run_command("--text --first share", input: studio) == CommandResult { stdout: listed }
  })
}

test "only the named proposal's line moves in a list" (
  first: Name,
  others: List<Name>,
  moves: List<Move>,
) with scenarios {
  input = Sample.of(others + [first], moves).text()
  with_tool(() => {
    var lines = run_command("--text", input: input).stdout.lines().map(line => "{line}\n")
    at = lines.find_where(line => line.cut(':').0.words().get(1) == first.name)
      else panic("the proposal has no line")
    moved = lines.remove(at)
    lines.insert(1, moved)
    expect run_command("--text --first {first.name}", input: input)
      == CommandResult { stdout: lines.join("") }
  })
}

test "the first proposal's name matches as it does in the debate" with scenarios {
  (name, asked) = each(("Stay", "STAY"), ("Stay", "stay"), ("Über", "u\u{308}BER"))
  with_tool(() => {
    input = "proposal move: Move\nproposal {name}: Stay\nproposal share: Share\n"
    expect run_command("--first {asked} --text", input: input) == CommandResult {
      stdout: "Proposals\nstanding    {name}\nstanding    move\nstanding    share\n",
    }
  })
}

test "a name that no proposal has is refused, and no file is made or changed" with scenarios {
  name = each("noise", "Stya", "sta")
  with_tool(() => {
    expect run_command("--first {name}{each("", " --text", " -o old", " -o new")}", input: studio)
      == refusal(2, "--first: no proposal is named '{name}'")
    expect read_file("old") == old_list and read_file("new") is none
  })
}

test "an unknown first proposal is reported after a mistake, and before a small width"
    with scenarios {
  with_tool(() => {
    input = "proposal move: Move\npoint rent: It costs less.\n  supports mvoe\n"
    expect run_command("--first stay", input: input)
      == refusal(1, "line 3: no point is named 'mvoe'")
    expect run_command("--first stay", input: "") == refusal(1, "the debate has no points")
    expect run_command(
      "--first stya --width 1",
      input: "proposal move: Move\nproposal stay: Stay\n",
    ) == refusal(2, "--first: no proposal is named 'stya'")
  })
}

test "the named proposal is leftmost on the map, with its column" with scenarios {
  with_tool(() => {
    write_file("in.debate", studio)
    expect run_command("in.debate --first stay -o map.svg") == CommandResult {}
    map = read_file("map.svg") else panic("the map wasn't saved")
    map_rules.check(Sample { ..Sample.written(studio), first: "stay" }, map)
    expect are_left_to_right(map, ["stay", "move", "share"])
    expect are_left_to_right(map, ["near", "rent", "noise"])
  })
}

test "the named proposal brings along those that share a reason with it" with scenarios {
  with_tool(() => {
    input = typefaces + "point cheap: Neither takes a year.\nsupports licence\nsupports open"
    expect are_left_to_right(saved_map(input), ["custom", "licence", "cheap", "open"])
    map = run_command("--first open", input: input).stdout
    expect are_left_to_right(map, ["open", "cheap", "licence", "custom"])
  })
}

test "the named proposal is leftmost on a fitted map" with scenarios {
  input = """
    proposal move: Move to the canal warehouse
    proposal stay: Stay and refit
    point rent: The warehouse costs a third less.
      supports move with lease
    point lease: We can end our lease in June.
    point heating: Heating it would eat the saving.
      challenges rent + lease -> move
    point light: It has north light.
      supports move
    point near: We're near the station.
      supports stay
    point known: Clients know the address.
      supports stay
    """
  with_tool(() => {
    write_file("in.debate", input)
    expect run_command("in.debate --first stay --width 1000 -o map.svg") == CommandResult {}
    map = read_file("map.svg") else panic("the map wasn't saved")
    _ = fitting.check(Sample { ..Sample.written(input), first: "stay" }, map, 1000)
    expect are_left_to_right(map, ["stay", "move"])
  })
}

// With d first, x and y take one shaded column in place of two.
test "a refusal names the least width of the map with that proposal first" with scenarios {
  input = "proposal a: A\nproposal b: B\nproposal c: C\nproposal d: D\n"
    + "point x: X\nchallenges a\nchallenges d\npoint y: Y\nsupports a\nsupports b"
  with_tool(() => {
    expect run_command("--width 1627", input: input)
      == refusal(2, "this map needs a width of at least 1828")
    expect run_command("--first d --width 1627", input: input)
      == refusal(2, "this map needs a width of at least 1628")
    map = run_command("--first d --width 1628", input: input).stdout
    page = fitting.check(Sample { ..Sample.written(input), first: "d" }, map, 1628)
    expect page.cards["x"].lane == page.cards["y"].lane
  })
}
