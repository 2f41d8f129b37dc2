// The tests of --width. Each fitted map is read back from its SVG, and compared with the debate's
// map without one. stacking.tests has those of how well it uses its room.
import random
import server/scenarios { CommandResult, read_file, run_command, write_file }
import ./grid { TooNarrow }
import ./main { lease, old_list, refusal, with_tool }
import ./map_rules
import ./picture { Area, Element, page_width }
import ./samples { Awkward, Move, Name, Sample }
import ./saving { sparing }
import ./svg { map_of }

// Returns the width that the refusal names, or none if the map is drawn.
fn width_asked_for(text: Str, width: Int, first: Text?) -> Int? {
  _ = map_of(text, width, first) catch TooNarrow(e) { return e.least_width }
  none
}

pub fn least_width(text: Str, first: Text? = none) -> Int {
  width_asked_for(text, 1, first) else panic("no map is one pixel wide")
}

pub data Seen { lane: Int?, area: Area, font_sizes: List<Text> }
pub data Page { width: F64, height: F64, lanes: List<Text>, cards: Map<Text, Seen> }

fn font_sizes(parent: Element) -> List<Text> {
  parent.children.filter_map(child => child.attributes.get("font-size").map(size => "{size}"))
}

pub fn Page.of(source: Str) -> Page {
  page = picture.read(source)
  expect font_sizes(page) == ["26", "14"]
  lanes = page.all_of("lane")
  cards = Map.of(page.all_of("card"), card => {
    area = card.area()
    lane = lanes.find_where(each => each.area().encloses(area))
    (
      "{card.attributes["id"].trim_prefix("point-")}",
      Seen { lane, area, font_sizes: font_sizes(card) },
    )
  })

  view = page.area()
  Page {
    width: view.right,
    height: view.bottom,
    lanes: lanes.map(lane => lane.attributes["class"]),
    cards,
  }
}

// The points that this one bears on, directly or by challenging a connection to them.
fn subjects(sample: Sample, name: Str) -> List<Text> {
  if sample.proposals.has(name) { return [] }
  sample.links.filter(link => link.sources.has(name)).map(link => link.subject())
}

fn leads_to(sample: Sample, from: Str, to: Str) -> Bool {
  var reached: List<Text> = [from], at = 0
  while at < reached.size {
    for subject in subjects(sample, reached[at]) { reached.push_unique(subject) }
    at += 1
  }

  reached.has(to)
}

// The lanes keep their order, and each holds one proposal at most, so the proposals keep theirs
// too.
fn check_same_map(sample: Sample, flat: Page, fitted: Page) {
  expect fitted.lanes == flat.lanes
  for name, card in fitted.cards {
    before = flat.cards[name]
    expect card.lane == before.lane and card.font_sizes == before.font_sizes
    expect card.area.right - card.area.left
      >= if sample.proposals.has(name) { 280.0 } else { 200.0 }
    for subject in subjects(sample, name) {
      if flat.cards[subject].area.bottom < before.area.top {
        expect fitted.cards[subject].area.bottom < card.area.top
      } else {
        expect fitted.cards[subject].area.top <= card.area.top or leads_to(sample, subject, name)
      }
    }
  }
}

// Returns the page, once it has passed every check.
pub fn check(sample: Sample, source: Str, width: Int) -> Page {
  map_rules.check(sample, source)
  fitted = Page.of(source)
  expect fitted.width <= F64(width)

  unlimited = map_of(sample.text(), first: sample.first)
  flat = Page.of(unlimited)
  check_same_map(sample, flat, fitted)
  if flat.width <= F64(width) { expect source == unlimited }
  fitted
}

// The most that a refusal may ask for: the margins, one card and an edge for each lane, and a
// column for each end of each line.
fn most_needed(sample: Sample, flat: Page) -> Int {
  68
    + 240 * max(flat.lanes.size, 1)
    + 80 * Set.of(sample.proposals).size
    + 20 * sample.links.sum(link => link.sources.size + 1)
}

// Tries the least width, and one that's this far from there to the width of the unstacked map.
pub fn check_widths(sample: Sample, fraction: u8) {
  text = sample.text()
  least = least_width(text, sample.first)
  flat = Page.of(map_of(text, first: sample.first))
  expect width_asked_for(text, least - 1, sample.first) == least
    and least <= most_needed(sample, flat)

  widest = flat.width.to_int() else panic("a page has a width")
  for width in [least, least + (widest - least) * Int(fraction) / 256] {
    page = check(sample, map_of(text, width, sample.first), width)
    if width == least { expect page.width == F64(least) }
  }
}

test "any small debate keeps the rules when it's fitted" (
  proposals: List<Name>,
  moves: List<Move>,
  seed: u32,
) {
  check_widths(Sample.of(proposals, moves).worded(seed), u8.wrap(seed *% 157))
}

test "a deep debate keeps the rules when it's fitted" (seed: u32) {
  check_widths(Sample.deep(seed).worded(seed), u8.wrap(seed *% 157))
}

test "points that each bear on several proposals keep the rules when they're fitted" (seed: u32) {
  check_widths(Sample.weighing(seed), u8.wrap(seed *% 157))
}

test "an awkward debate keeps the rules when it's fitted" {
  check_widths(Sample.awkward(each(Awkward.all), each(2, 3, 20, 21)), 60)
}

fn fitted_page(input: Str, width: Int) -> Page {
  write_file("in.debate", input)
  expect run_command("in.debate --width {width} -o map.svg") == CommandResult {}
  map = read_file("map.svg") else panic("the map wasn't saved")
  expect run_command("--width {width}", input: input) == CommandResult { stdout: map }
  check(Sample.written(input), map, width)
}

const museum: [u8] = embed "../examples/museum.debate"

test "a debate of 23 points fits a screen" with scenarios {
  with_tool(() => {
    expect fitted_page(museum.utf8_lossy(), 1920).height <= 1600.0
  })
}

// What p0, p1 and so on each support (+) and challenge (-).
const sixty_views = """
  +custom+licence -licence -p1 -licence +p3 -open -p0 -licence +p0 -p7 -p3 -p4 -p8 -p2 +p13 -open
  -p6 -licence +p1 +p12 +open+licence -custom -p11 -p15 +open +open+custom -p17 +p7 +open +p17 +p0
  +open +custom +open -p31 -p22 +open -p11 -p5 -p2 +p4 +custom+licence +open+custom
  +custom+licence -p42 -licence -p1 +custom -custom +custom +custom -p34 +p51 -p14 -p25 -p42 -p47
  +custom -p19 -p36
  """

fn sixty_points() -> Text {
  var text = ["custom", "licence", "open"]
    .map(name => "proposal {name}: Proposal {name} for the museum\n")
    .join("")
  for at, views in sixty_views.words().list() {
    text.add("point p{at} by Ana: This is a point of about the usual length in a debate.")
    text.add(views.replace("+", "\n  supports ").replace("-", "\n  challenges ") + "\n")
  }

  text
}

test "a debate of 63 points fits a wide screen" with scenarios {
  with_tool(() => {
    expect fitted_page(sixty_points(), 2560).width > 2560.0 - 220.0
  })
}

test "twelve reasons take several to a row" with scenarios {
  reasons = List.filled_by(12, at => "point r{at + 1}: Reason {at + 1}.\n  supports move\n")
  with_tool(() => {
    expect fitted_page("proposal move: Move\n" + reasons.join(""), 1000).height <= 1000.0
  })
}

const bracket_and_circle = """
  proposal move: Move to the warehouse
  point site: The landlord has agreed.
    supports move with loan + power + permit + van + lease + quiet + staff
  point loan: The bank will lend.
  point power: It has three-phase power.
  point permit: The council allows workshops.
  point van: We can borrow a van.
  point lease: Our lease ends in June.
  point quiet: July is our quiet month.
  point staff: Everyone can get there.
  point able: That shows that we can move, not that we should.
    challenges site + loan + power + permit + van + lease + quiet + staff -> move
  point damp: The warehouse is damp.
    challenges stains
    challenges move
  point survey: The survey found it dry.
    challenges damp
  point summer: That survey was done in summer.
    challenges survey
  point wet: It was the wettest summer in years.
    challenges summer
  point stains: The stains are from winter floods.
    challenges wet
  """

test "a bracket and a circle take several rows" with scenarios {
  with_tool(() => { _ = fitted_page(bracket_and_circle, 900) })
}

const long_title = """
  title: Should the studio move to the canal warehouse before the autumn show?
  proposal move by Ana: Move to the canal warehouse
  point rent by Ana: It costs a third less.
    supports move
  point light by Noor: It has north light.
    supports move
  point heating by Kenji: Heating it would eat the saving.
    challenges rent -> move
  """

test "a small debate with a long title fits a phone" with scenarios {
  with_tool(() => { _ = fitted_page(long_title, 400) })
}

test "the title, the summary and the legend wrap to a narrow page" (seed: u32) with scenarios {
  sample = Sample { names: ["a"], proposals: [], links: [] }.worded(seed)
  with_tool(() => {
    for width in [308, 400, 700, 981] {
      map = run_command("--width {width}", input: sample.text()).stdout
      map_rules.check(sample, map)
      expect page_width(map) <= width
    }
  })
}

test "a map that already fits is unchanged" with scenarios {
  with_tool(() => {
    map = run_command("in").stdout
    width = each("{page_width(map)}", "5000", "9223372036854775807", "9".repeat(30))
    expect run_command("in --width {width}") == CommandResult { stdout: map }
  })
}

test "a width that's too small is refused, and no file is made or changed" with scenarios {
  input =
    ["a", "b", "c", "d", "e", "f"].map(name => "proposal {name}: {name.upper_ascii()}\n").join("")
  with_tool(() => {
    options = "--width {each(1, 1000, 1987)}{each("", " -o old", " -o new")}"
    expect run_command(options, input: input)
      == refusal(2, "this map needs a width of at least 1988")
    expect read_file("old") == old_list and read_file("new") is none
    expect page_width(run_command("--width 1988", input: input).stdout) == 1988
  })
}

test "the width that a refusal names works, and so does each larger one" with scenarios {
  with_tool(() => {
    least = least_width(bracket_and_circle)
    for width in [1, least - 1] {
      expect run_command("--width {width}", input: bracket_and_circle)
        == refusal(2, "this map needs a width of at least {least}")
    }

    for width in least..3200 by 100 {
      expect page_width(run_command("--width {width}", input: bracket_and_circle).stdout) <= width
    }
  })
}

const seven_points = """
  proposal a: A
  proposal b: B
  point p: P
    supports b
    challenges a
  point q: Q
    supports p
    supports a
  point r: R
    challenges p
    challenges q
  point y: Y
  point z: Z
  """

test "a width isn't refused in favor of one that draws a page which fits it" with scenarios {
  with_tool(() => {
    expect run_command("--width 1207", input: seven_points)
      == refusal(2, "this map needs a width of at least 1208")
    for width in [1208, 1227, 1228] { expect fitted_page(seven_points, width).width == 1208.0 }
  })
}

// Only a few debates in a hundred can be made narrower by giving a column more room.
test "the page that's drawn at the least width is that wide" (seed: u32) {
  var rng = random.new(seed)
  for _ in 0..20 {
    sample = Sample.deep(u32(rng.below(1 << 32))).with_any_first(seed)
    least = least_width(sample.text(), sample.first)
    expect map_of(sample.text(), least, sample.first).contains(" viewBox='0 0 {least} ")
  }
}

test "a width has to be a whole number above zero" with scenarios {
  with_tool(() => {
    run = run_command(
      "in --width{each("", "=", " 0", " 000", " -900", " 900.5", " 900px", " 1e3", " 1,000", " wide")}"
    )
    expect run.exit_code == 2 and run.stdout == ""
    expect run.stderr.lines()[0].contains("--width") and not run.stderr.contains("at least")
  })
}

test "a list can't have a width" with scenarios {
  with_tool(() => {
    run = run_command("--width 1000 --text", input: "proposal move: Move\n")
    expect run.exit_code == 2 and run.stdout == ""
    expect run.stderr.lines()[0].contains("--width") and run.stderr.lines()[0].contains("--text")
  })
}

test "whatever the width, a mistake is reported and a debate isn't replaced" with scenarios {
  with_tool(() => {
    input = "proposal move: Move\npoint rent: It costs less.\n  supports mvoe\n"
    expect run_command("--width 1", input: input) == refusal(1, "line 3: no point is named 'mvoe'")
    expect run_command("in --width 800 -o in") == sparing("in")
    expect read_file("in") == lease
  })
}
