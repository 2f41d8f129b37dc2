// The tests of --first. Each map is read back from its SVG, and compared with the debate's usual
// one.
import server/scenarios { CommandResult, read_file, run_command, write_file }
import ./fitting { Page }
import ./main { old_list, refusal, saved_map, with_tool }
import ./map_rules
import ./picture { are_left_to_right }
import ./samples { Move, Name, Sample, typefaces }
import ./svg { map_of }

fn top_row(sample: Sample, page: Page) -> List<Text> {
  Set.of(sample.proposals).keys().sorted_by(name => page.cards[name].area.left)
}

// Returns the proposal whose shaded column this point is in.
fn column_owner(sample: Sample, page: Page, name: Str) -> Text? {
  sample.proposals.first_where(proposal => page.cards[proposal].lane == page.cards[name].lane)
}

// The others follow in their usual order, unless that parts proposals that shared reasons link.
fn expected_row(sample: Sample, usual: [Text], first: Text) -> List<Text> {
  plain: List<Text> = [first] + usual.filter(name => name != first)
  linked = sample.linked_proposals(first)
  if plain[..linked.size].all(name => linked.has(name)) { return plain }
  plain.filter(name => linked.has(name)) + plain.filter(name => not linked.has(name))
}

// Tries each proposal as the first.
fn check_each(sample: Sample) {
  usual_source = map_of(sample.text())
  usual = Page.of(usual_source)
  usual_row = top_row(sample, usual)
  for place, first in usual_row {
    source = map_of(sample.text(), first: first)
    map_rules.check(Sample { ..sample, first }, source)
    expect (source == usual_source) == (place == 0)

    page = Page.of(source)
    expect top_row(sample, page) == expected_row(sample, usual_row, first)
    for name in sample.names {
      expect column_owner(sample, page, name) == column_owner(sample, usual, name)
    }
  }
}

test "any proposal of a small debate can come first" (proposals: List<Name>, moves: List<Move>) {
  check_each(Sample.of(proposals, moves))
}

test "any proposal of a deep debate can come first" (seed: u32) { check_each(Sample.deep(seed)) }

test "any proposal can come first when points each bear on several" (seed: u32) {
  check_each(Sample.weighing(seed))
}

const studio = """
  title: Where should the studio be?
  proposal stay by Kenji: Stay and refit
  proposal move by Ana: Move to the canal warehouse
  proposal share by Noor: Share the printers' floor
  point rent: The warehouse costs a third less.
    supports move
  point noise: The presses run all day.
    challenges share
  point near: We're near the station.
    supports stay
  """

test "the named proposal is leftmost on the map, with its column" with scenarios {
  with_tool(() => {
    write_file("in.debate", studio)
    expect run_command("in.debate --first stay -o map.svg") == CommandResult {}
    map = read_file("map.svg") else panic("the map wasn't saved")
    map_rules.check(Sample { ..Sample.written(studio), first: "stay" }, map)
    expect are_left_to_right(map, ["stay", "move", "share"])
    expect are_left_to_right(map, ["near", "rent", "noise"])
  })
}

test "the named proposal brings along those that share a reason with it" with scenarios {
  with_tool(() => {
    input = typefaces + "point cheap: Neither takes a year.\nsupports licence\nsupports open"
    expect are_left_to_right(saved_map(input), ["custom", "licence", "cheap", "open"])
    map = run_command("--first open", input: input).stdout
    expect are_left_to_right(map, ["open", "cheap", "licence", "custom"])
  })
}

test "a map with a chosen first proposal keeps the rules when it's fitted" (
  seed: u32,
  choice: u32,
) {
  for sample in [Sample.deep(seed), Sample.weighing(seed)] {
    fitting.check_widths(sample.with_any_first(choice), u8.wrap(seed *% 157))
  }
}

test "the named proposal is leftmost on a fitted map" with scenarios {
  input = """
    proposal move: Move to the canal warehouse
    proposal stay: Stay and refit
    point rent: The warehouse costs a third less.
      supports move with lease
    point lease: We can end our lease in June.
    point heating: Heating it would eat the saving.
      challenges rent + lease -> move
    point light: It has north light.
      supports move
    point near: We're near the station.
      supports stay
    point known: Clients know the address.
      supports stay
    """
  with_tool(() => {
    write_file("in.debate", input)
    expect run_command("in.debate --first stay --width 1000 -o map.svg") == CommandResult {}
    map = read_file("map.svg") else panic("the map wasn't saved")
    _ = fitting.check(Sample { ..Sample.written(input), first: "stay" }, map, 1000)
    expect are_left_to_right(map, ["stay", "move"])
  })
}

// With d first, x and y take one shaded column in place of two.
test "a refusal names the least width of the map with that proposal first" with scenarios {
  input = "proposal a: A\nproposal b: B\nproposal c: C\nproposal d: D\n"
    + "point x: X\nchallenges a\nchallenges d\npoint y: Y\nsupports a\nsupports b"
  with_tool(() => {
    expect run_command("--width 1627", input: input)
      == refusal(2, "this map needs a width of at least 1828")
    expect run_command("--first d --width 1627", input: input)
      == refusal(2, "this map needs a width of at least 1628")
    map = run_command("--first d --width 1628", input: input).stdout
    page = fitting.check(Sample { ..Sample.written(input), first: "d" }, map, 1628)
    expect page.cards["x"].lane == page.cards["y"].lane
  })
}

test "the named proposal comes first in the list" with scenarios {
  listed = """
    Where should the studio be?

    Proposals
    answered    share: answered by noise
    standing    move
    standing    stay

    Points
    standing    near
    standing    noise
    standing    rent

    Connections
    standing    near -> stay
    standing    noise -> share
    standing    rent -> move

    """
  with_tool(() => {
    expect run_command("--text --first share", input: studio) == CommandResult { stdout: listed }
  })
}

test "only the named proposal's line moves in a list" (
  first: Name,
  others: List<Name>,
  moves: List<Move>,
) with scenarios {
  input = Sample.of(others + [first], moves).text()
  with_tool(() => {
    var lines = run_command("--text", input: input).stdout.lines().map(line => "{line}\n")
    at = lines.find_where(line => line.cut(':').0.words().get(1) == first.name)
      else panic("the proposal has no line")
    moved = lines.remove(at)
    lines.insert(1, moved)
    expect run_command("--text --first {first.name}", input: input)
      == CommandResult { stdout: lines.join("") }
  })
}

test "the first proposal's name matches as it does in the debate" with scenarios {
  (name, asked) = each(("Stay", "STAY"), ("Stay", "stay"), ("Über", "u\u{308}BER"))
  with_tool(() => {
    input = "proposal move: Move\nproposal {name}: Stay\nproposal share: Share\n"
    expect run_command("--first {asked} --text", input: input) == CommandResult {
      stdout: "Proposals\nstanding    {name}\nstanding    move\nstanding    share\n",
    }
  })
}

test "a name that no proposal has is refused, and no file is made or changed" with scenarios {
  name = each("noise", "Stya", "sta")
  with_tool(() => {
    expect run_command("--first {name}{each("", " --text", " -o old", " -o new")}", input: studio)
      == refusal(2, "--first: no proposal is named '{name}'")
    expect read_file("old") == old_list and read_file("new") is none
  })
}

test "an unknown first proposal is reported after a mistake, and before a small width"
    with scenarios {
  with_tool(() => {
    input = "proposal move: Move\npoint rent: It costs less.\n  supports mvoe\n"
    expect run_command("--first stay", input: input)
      == refusal(1, "line 3: no point is named 'mvoe'")
    expect run_command("--first stay", input: "") == refusal(1, "the debate has no points")
    expect run_command(
      "--first stya --width 1",
      input: "proposal move: Move\nproposal stay: Stay\n",
    ) == refusal(2, "--first: no proposal is named 'stya'")
  })
}
