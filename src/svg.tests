import random
import ./legibility
import ./map_rules
import ./picture
import ./samples { Awkward, Move, Name, Sample }
import ./style_sheet { Sheet }

const crossing_brackets = """
  proposal custom: Commission a typeface
  proposal open: Modify an open family
  point distinct: The museum wants to look like nobody else.
    supports custom
    supports open with modify
  point modify: The licence lets us redraw glyphs.
  point budget: The client has 40k for type.
    supports custom with quote
    supports open
  point quote: The foundry quoted 35k.
  point owned: The museum keeps the files.
    supports custom
    supports open with hosting
  point hosting: It can host the fonts itself.
  point latin: That quote covers Latin only.
    challenges quote
  point maintain: A modified font is ours to maintain.
    challenges open
    challenges upstream
  point upstream: Upstream will merge our changes.
    challenges maintain
  """

pub fn map_of(text: Str, width: Int = Int.max_value(), first: Text? = none) -> Text {
  read = debate.read(text)
  id = first.map(name => read.find_proposal(name) else panic("{name} isn't a proposal"))
  draw(read, Outcome.of(read), id, width)
}

test "every point appears once, with the model's status" (
  proposals: List<Name>,
  moves: List<Move>,
) {
  sample = Sample.of(proposals, moves)
  statuses = sample.expected_statuses()
  map = map_of(sample.text())
  expect map.count("class='card ") == sample.names.size
  for name in sample.names {
    expect map.count("<g id='point-{name}' class='card {statuses[name]}'") == 1
    expect map.count("The text of {name}.") == 1
  }
}

test "shows the title, the author, the note and the totals" {
  map = map_of("title: Lease\nproposal a by Ana: A\npoint b: B\nchallenges a")
  text = each(
    "Lease",
    "a · Ana",
    "ANSWERED PROPOSAL",
    "answered by b",
    "2 points: 1 standing, 1 answered, 0 unresolved",
  )
  expect map.contains(">{text}<")
}

test "nothing that people write becomes markup" {
  map = map_of("title: <b>\npoint a by <b>: <b> & \u{1}")
  expect not map.contains("<b>") and map.contains("&lt;b&gt; &amp; \u{fffd}")
}

test "every connection is drawn once, with the model's status" (
  proposals: List<Name>,
  moves: List<Move>,
) {
  sample = Sample.of(proposals, moves)
  statuses = sample.expected_statuses()
  page = map_of(sample.text())
  (map, key) = page.cut_text("<g class='legend'")
  expect key is some(rest) and rest.contains(">only work together<")
  expect map.count("class='wire ") == sample.links.size
  expect map.count("class='bracket'") == sample.links.count(link => link.sources.size > 1)
  expect map.count("class='ring'") == sample.links.count(link => link.target.contains("->"))
  for link in sample.links {
    stance = if link.is_support { "supports" } else { "challenges" }
    title = link.name().replace(">", "&gt;")
    expect map.count("class='wire {stance} {statuses[link.name()]}'><title>{title}: ") == 1
  }
}

test "an unresolved bracket is dashed" {
  page =
    picture.read(map_of("proposal p: P\npoint a: A\nsupports p with b\npoint b: B\nsupports b"))
  joint = page.all_of("wire").first_where(each => not each.all_of("bracket").is_empty())
    else panic("the map has no bracket")
  expect joint.has_class("unresolved")
  expect Sheet.of(page).style_of([joint, joint.only("bracket")])["stroke-dasharray"] == "8 4"
}

test "a bracket that passes over other cards shows who is in it" {
  page = picture.read(map_of(crossing_brackets))
  cards = page.all_of("card")
  named = cards.flat_map(
    card => card.all_of("membership")
      .map(paragraph => "{card.only("muted").words()}: {paragraph.words()}")
  )
  expect named == [
    "budget: supports custom with quote",
    "distinct: supports open with modify",
    "hosting: supports open with owned",
    "modify: supports open with distinct",
    "owned: supports open with hosting",
    "quote: supports custom with budget",
  ]

  studs = page.all_of("stud").map(stud => stud.area().grown(1.0))
  marked = cards.filter(card => studs.any(stud => stud.overlaps(card.area())))
  expect marked.map(card => card.only("muted").words())
    == ["budget", "distinct", "hosting", "modify", "owned", "quote"]
}

test "a card names a bracket's points in name order, and shortens a long list" {
  points = ["b", "C", "d", "e", "x"].map(name => "point {name}: T\n").join("")
  brackets = """
    point a: T
      supports x with e + d + c + b
      challenges e + d + c + b + a -> x with d + c + b
    """
  card = picture.read(map_of(points + brackets)).all_of("card")[0]
  expect card.all_of("membership").map(paragraph => paragraph.words())
    == ["supports x with b + C and 2 others", "challenges a + b and 3 others -> x with b + C + d"]
}

test "a title or a text that begins in Arabic or Hebrew is set from the right" {
  page = picture.read(map_of("""
    title: هل ننتقل؟
    proposal move by نور: ننتقل إلى Figma هذا العام.
    point rent: השכירות זולה יותר.
      supports move
    point sign: The sign says مخزن, a store.
      supports move
    """))
  parts = page.children + page.all_of("card").flat_map(card => card.children)
  [title, move, rent] =
    parts.filter(part => part.is_set_from_right()) else panic("expected three from the right")
  expect title.words() == "هل ننتقل؟"
  expect move.words() == "ننتقل إلى Figma هذا العام."
  expect rent.words() == "השכירות זולה יותר."
}

test "a number that begins a line stays before the word that follows it" {
  map = map_of("point d: نحتاج إلى Office 365 Business")
  expect map.contains(" Office</tspan>") and map.contains(">\u{200e}365 Business</tspan>")
}

test "an amount isn't split at its no-break space" {
  page = picture.read(map_of("point rent: The warehouse costs us 10\u{a0}000\u{a0}€ a year less."))
  expect page.only("words").children.map(line => line.text)
    == ["The warehouse costs us", "10\u{a0}000\u{a0}€ a year less."]
}

const no_break_spaces: List<Text> = ["\u{a0}", "\u{202f}", "\u{2007}"]

// Each of these fits on a line of any card, or of the title.
fn joined_words(edit rng: random.Rng) -> Text {
  words: List<Text> = ["10", "000", "€", "a", "ill", "שכר"]
  var joined = words[rng.below(words.size)]
  for _ in 0..rng.below(3) {
    joined.add(no_break_spaces[rng.below(no_break_spaces.size)] + words[rng.below(words.size)])
  }

  joined
}

test "a title or a text is only wrapped at its plain spaces" (seed: u32, spare: u8) {
  var rng = random.new(seed)
  text = List.filled_by(30, _ => joined_words(edit rng)).join(" ")
  input = "title: {text}\n{each("point", "proposal")} a: {text}"
  page = picture.read(map_of(input, 388 + Int(spare)))
  expect page.only("heading").words() == text and page.only("words").words() == text
}

test "cards of all three statuses can be read and told apart" {
  map = map_of(crossing_brackets)
  expect Status.all.all(status => map.contains("class='card {status.name}'"))
  legibility.check(map)
}

test "the cards of a deep debate can be read and told apart" (seed: u32) {
  legibility.check(map_of(Sample.deep(seed).worded(seed).text()))
}

pub fn check_map(sample: Sample) { map_rules.check(sample, map_of(sample.text())) }

test "the map of any small debate keeps the rules" (
  proposals: List<Name>,
  moves: List<Move>,
  seed: u32,
) {
  check_map(Sample.of(proposals, moves).worded(seed))
}

test "the map of a deep debate keeps the rules" (seed: u32) {
  check_map(Sample.deep(seed).worded(seed))
}

// In the first, a line crosses an objection's tip. In the second, an objection turns inside its
// tip.
test "an objection finds its line when another is just beside it" {
  seed: u32 = each(22, 1424744165)
  check_map(Sample.deep(seed).worded(seed))
}

// At the larger sizes, cards have to grow to take their lines, to an odd or an even width.
test "the map of an awkward debate keeps the rules" {
  check_map(Sample.awkward(each(Awkward.all), each(2, 3, 20, 21)))
}

test "the map of a single point keeps the rules" {
  check_map(Sample {
    names: ["a"],
    proposals: if each(true, false) { ["a"] } else { [] },
    links: [],
  })
}

test "two brackets that share their only lower member keep their pluses apart" {
  check_map(Sample.deep(1885838497).worded(1885838497))
  check_map(Sample.written("""
    proposal a: A
      challenges a with d
    proposal b: B
      supports a
      challenges a with d
    point c: C
      supports a
    point d: D
    """))
}
