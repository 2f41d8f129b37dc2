import ./map_rules
import ./samples { Move, Name, Sample }

fn map_of(text: Str) -> Text {
  read = debate.read(text)
  draw(read, Outcome.of(read))
}

test "every point appears once, with the model's status" (
  proposals: List<Name>,
  moves: List<Move>,
) {
  sample = Sample.of(proposals, moves)
  statuses = sample.expected_statuses()
  map = map_of(sample.text())
  expect map.count("class='card ") == sample.names.size
  for name in sample.names {
    expect map.count("<g id='point-{name}' class='card {statuses[name]}'") == 1
    expect map.count("The text of {name}.") == 1
  }
}

test "shows the title, the author, the note and the totals" {
  map = map_of("title: Lease\nproposal a by Ana: A\npoint b: B\nchallenges a")
  text = each(
    "Lease",
    "a · Ana",
    "ANSWERED PROPOSAL",
    "answered by b",
    "2 points: 1 standing, 1 answered, 0 unresolved",
  )
  expect map.contains(">{text}<")
}

test "nothing that people write becomes markup" {
  map = map_of("title: <b>\npoint a by <b>: <b> & \u{1}")
  expect not map.contains("<b>") and map.contains("&lt;b&gt; &amp; \u{fffd}")
}

test "every connection is drawn once, with the model's status" (
  proposals: List<Name>,
  moves: List<Move>,
) {
  sample = Sample.of(proposals, moves)
  statuses = sample.expected_statuses()
  page = map_of(sample.text())
  (map, key) = page.cut_text("<g class='legend'")
  expect key is some(rest) and rest.contains(">only work together<")
  expect map.count("class='wire ") == sample.links.size
  expect map.count("class='bracket'") == sample.links.count(link => link.sources.size > 1)
  expect map.count("class='ring'") == sample.links.count(link => link.target.contains("->"))
  for link in sample.links {
    stance = if link.is_support { "supports" } else { "challenges" }
    title = link.name().replace(">", "&gt;")
    expect map.count("class='wire {stance} {statuses[link.name()]}'><title>{title}: ") == 1
  }
}

fn check_map(sample: Sample) { map_rules.check(sample, map_of(sample.text())) }

test "the map of any small debate keeps the rules" (
  proposals: List<Name>,
  moves: List<Move>,
  seed: u32,
) {
  check_map(Sample.of(proposals, moves).worded(seed))
}
