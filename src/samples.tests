// Generated debates for the other tests, and a slow model of the spec's rules that knows nothing of
// the program's code.
import random

pub const showcase: [u8] = embed "../examples/showcase.debate"

pub const typefaces = """
  proposal custom: Commission a typeface
  proposal licence: License a family
  proposal open: Modify an open family

  """

// With few names, the moves of a generated debate often meet, and often make circles.
pub type Name = a | b | c | d | e | f | g | h

pub data Move {
  source: Name,
  partners: Partners,
  kind: Kind,
  target: Name,
  // Chooses an earlier link, if the kind is `undercut`.
  pick: u8,
}

type Partners = alone | solo | one(Name) | two(Name, Name)
type Kind = support | challenge | undercut

// `target` is the name of a point or of another link.
pub data Link { sources: List<Text>, is_support: Bool, target: Text }

pub fn Link.name(self) -> Text { "{@sources.join(" + ")} -> {@target}" }

// The point that it leads to in the end.
pub fn Link.subject(self) -> Text { @target.words().last() else panic("a link has a target") }

pub fn Link.verb(self) -> Str {
  if @is_support { "supports" } else { "challenges" }
}

pub data Sample {
  names: List<Text>,
  proposals: List<Text>,
  links: List<Link>,
  title: Text? = none,
  // The proposal that --first names.
  first: Text? = none,
  // These are by name. A point that's left out has no author, and a short text.
  authors: Map<Text, Text> = Map(),
  texts: Map<Text, Text> = Map(),
}

pub fn Sample.text_of(self, name: Str) -> Text { @texts.get(name) else "The text of {name}." }

pub fn Sample.of(proposals: [Name], moves: [Move]) -> Sample {
  var links = List<Link>()
  for move in moves {
    names: List<Name> = match move.partners {
      :alone | :solo => [move.source]
      :one(other) => [move.source, other]
      :two(second, third) => [move.source, second, third]
    }

    link = Link {
      sources: Name.all.filter(name => names.has(name)).map(name => "{name.name}"),
      is_support: move.kind == :support,
      target: if move.kind == :undercut and not links.is_empty() {
        links[Int(move.pick) % links.size].name()
      } else {
        "{move.target.name}"
      },
    }

    if not links.any(other => other.name() == link.name()) { links.push(link) }
  }

  Sample {
    names: Name.all.map(name => "{name.name}"),
    proposals: proposals.map(name => "{name.name}"),
    links,
  }
}

// Generated debates are mostly one big circle. This one is larger, with replies several rows deep.
// Its points seldom bear on themselves, unless `has_loops` is set.
pub fn Sample.deep(seed: u32, size: Size? = none, has_loops: Bool = false) -> Sample {
  var rng = random.new(seed), links = List<Link>()
  count = size else (2 + rng.below(24))
  names = List<Text>.filled_by(count, id => "n{id}" + "-and-so-on".repeat(rng.below(4)))
  for id, name in names {
    for _ in 0..1 + rng.below(3) / 2 {
      var sources: List<Text> = [name]
      while rng.below(5) == 0 {
        sources.push_unique(names[min(id + 1 + rng.below(3), names.size - 1)])
      }

      reach = if rng.below(12) == 0 { names.size } else if has_loops { id + 1 } else { max(id, 1) }
      var link = Link {
        sources: sources.sorted(),
        is_support: rng.below(2) == 0,
        target: names[rng.below(reach)],
      }

      if rng.below(4) == 0 and rng.choice(links) is some(earlier) {
        link = Link { ..link, is_support: false, target: earlier.name() }
      }

      if not links.any(other => other.name() == link.name()) { links.push(link) }
    }
  }

  Sample { names, proposals: names.first_items(rng.below(5)), links }
}

// Objections outnumber reasons here, so they pull harder on the proposals.
pub fn Sample.weighing(seed: u32) -> Sample {
  proposals = List<Text>.filled_by(8, at => "p{at}")
  points = List<Text>.filled_by(6, at => "x{at}")
  var rng = random.new(seed), links = List<Link>()
  for point in points {
    is_reason = rng.below(3) == 0
    for target in proposals.filter(_ => rng.below(3) == 0) {
      sources: List<Text> = if rng.below(5) == 0 { [point, "y"] } else { [point] }
      links.push(Link { sources, is_support: is_reason != (rng.below(8) == 0), target })
    }
  }

  Sample { names: proposals + points + ["y"], proposals, links }
}

pub type Awkward = fan | shared_by_all | one_bracket | one_line_disputed | nested | circle

pub fn Sample.awkward(shape: Awkward, size: Size) -> Sample {
  names = List<Text>.filled_by(size, id => "n{id.zero_pad(2)}")
  var links = List<Link>()
  for id in 1..size {
    reason = Link { sources: [names[id]], is_support: true, target: names[0] }
    objection = Link { ..reason, is_support: false }
    match shape {
      :fan => links.push(if id % 2 == 0 { objection } else { reason })
      :shared_by_all => links.push(Link { ..reason, sources: [names[0]], target: names[id] })
      :one_bracket => links = [Link { ..reason, sources: names[1..] }]
      :one_line_disputed | :nested if id == 1 => links.push(reason)
      :one_line_disputed => links.push(Link { ..objection, target: links[0].name() })
      :nested => links.push(Link { ..objection, target: links[id - 2].name() })
      :circle => links.push(Link { ..objection, target: names[id % (size - 1) + 1] })
    }
  }

  proposals = if shape == :shared_by_all { names[1..] } else { names[..1] }
  Sample { names, proposals, links }.worded(1)
}

pub fn Sample.with_any_first(self, seed: u32) -> Sample {
  var rng = random.new(seed)
  Sample { ..self, first: rng.choice(@proposals) }
}

const right_to_left_words: List<Text> = [
  "ننتقل",    // Arabic
  "«ـمخزن»",  // This begins with a tatweel, the letter that stretches a word.
  "זולה.",    // Hebrew
]

// The last is an Arabic digit and question mark.
const letterless_words: List<Text> = ["2027", "🙂", "\u{663}\u{61f}"]

const vocabulary: List<Text> = right_to_left_words + letterless_words + [
  "a", "ill", "the", "warehouse", "café", "R&D", "<b>", "家賃が安い", "аренда",
  "WWWWWWWWWWWWWWWWWWWW",
]

pub fn expects_right_to_left(text: Str) -> Bool {
  text.words().first_where(word => not letterless_words.has(word)) is some(first)
    and right_to_left_words.has(first)
}

fn sentence(edit rng: random.Rng, most_words: Int) -> Text {
  var words = List<Text>()
  for _ in 0..=rng.below(most_words) { words.push(vocabulary[rng.below(vocabulary.size)]) }
  words.join(" ")
}

// Adds a title, authors and texts of many lengths, so that the cards have many heights.
pub fn Sample.worded(self, seed: u32) -> Sample {
  var sample = self, rng = random.new(seed)
  sample.title = sentence(edit rng, 20)
  for name in @names {
    sample.texts[name] = sentence(edit rng, 12)
    if rng.below(2) == 0 { sample.authors[name] = sentence(edit rng, 4) }
  }

  sample
}

// Returns the lines of each post, and the title as if it were one.
pub fn Sample.posts(self) -> List<List<Text>> {
  heading: List<List<Text>> = if @title is some(title) { [["title: {title}"]] } else { [] }
  heading + @names.map(name => {
    kind = if @proposals.has(name) { "proposal" } else { "point" }
    byline = if @authors.get(name) is some(author) { " by {author}" } else { "" }
    var lines: List<Text> = ["{kind} {name}{byline}: {@text_of(name)}"]
    for link in @links.filter(each => each.sources[0] == name) {
      partners = if link.sources.size > 1 { " with {link.sources[1..].join(" + ")}" } else { "" }
      lines.push("  {link.verb()} {link.target}{partners}")
    }

    lines
  })
}

pub fn Sample.text(self) -> Text { @posts().map(lines => lines.join("\n")).join("\n") }

fn shuffled(edit rng: random.Rng, take texts: List<Text>) -> List<Text> {
  rng.shuffle(edit texts)
  texts
}

// Writes the same debate in another order. Any one of its sources states each link, or two do, and
// the names in a link come in any order and in capitals.
pub fn Sample.reposted(self, seed: u32) -> Text {
  var rng = random.new(seed), posts = @posts().map(lines => copy lines[..1])
  first_point = posts.size - @names.size
  for link in @links {
    for _ in 0..=rng.below(2) {
      sources = shuffled(edit rng, link.sources)
      var groups = List<Text>()
      for group in link.target.split_text(" -> ") {
        groups.push(
          shuffled(edit rng, group.split_text(" + ").map(name => name.upper_ascii())).join(" + ")
        )
      }

      partners = if sources.size > 1 {
        " with {sources[1..].join(" + ").upper_ascii()}"
      } else {
        ""
      }

      source = @names.find(sources[0]) else panic("a link starts from a point")
      posts[first_point + source].push("{link.verb()} {groups.join(" -> ")}{partners}")
    }
  }

  for edit lines in posts { rng.shuffle(edit lines[1..]) }
  shuffled(edit rng, posts.map(lines => lines.join("\n"))).join("\n")
}

// Returns the status of each point and link by its name. It uses three-valued logic, in which 0 is
// false, 1 is unknown and 2 is true, so that "and" is the minimum and "or" is the maximum.
pub fn Sample.expected_statuses(self) -> Map<Text, Text> {
  var values = Map.of(@names + @links.map(link => link.name()), name => (name, 1))
  for _ in 0..values.size {
    before = copy values
    for name, _ in before {
      var value = 2, supports = List<Int>()
      for link in @links {
        if link.name() == name {
          for source in link.sources { value = min(value, before[source]) }
        }

        if link.target != name { continue }
        if link.is_support {
          supports.push(before[link.name()])
        } else {
          value = min(value, 2 - before[link.name()])
        }
      }

      values[name] = min(value, supports.max() else 2)
    }

    if values == before { break }
  }

  words: List<Text> = ["answered", "unresolved", "standing"]
  Map.of_pairs(values.map((name, value) => (name, words[value])))
}

// Returns this proposal, and those that shared reasons link to it, directly or through each other.
pub fn Sample.linked_proposals(self, proposal: Text) -> Set<Text> {
  supported = @names.filter(name => not @proposals.has(name)).map(name => {
    Set.of(
      @links
        .filter(link => link.is_support and link.sources.has(name) and @proposals.has(link.target))
        .map(link => link.target)
    )
  })

  var linked = Set.of([proposal])
  for _ in @proposals {
    for more in supported {
      if linked.has_any(more) { linked.add_all(more) }
    }
  }

  linked
}

// A note names up to three, and otherwise two and a count.
fn briefly(names: [Text], between: Str = ", ") -> Text {
  if names is [a, b, _, _, ..] {
    "{a}{between}{b} and {names.size - 2} others"
  } else {
    names.join(between)
  }
}

// Returns how the point's card names each bracket that it's in.
pub fn Sample.expected_memberships(self, name: Str) -> List<Text> {
  @links.filter(link => link.sources.size > 1 and link.sources.has(name)).map(link => {
    groups = link.target.split_text(" -> ")
      .map(group => briefly(group.split_text(" + ").map(each => "{each}"), " + "))
    partners = link.sources.filter(source => source != name).sorted()
    "{link.verb()} {groups.join(" -> ")} with {briefly(partners, " + ")}"
  })
}

// Returns why the point or link doesn't stand, or none if it does.
pub fn Sample.expected_note(self, statuses: Map<Text, Text>, name: Str) -> Text? {
  status = statuses[name]
  if status == "standing" { return none }

  sources = @links.filter(link => link.name() == name).flat_map(link => link.sources)
  var blamed = sources.filter(source => statuses[source] == status)
  replies = @links
    .filter(link => link.target == name)
    .sorted_by(link => (link.is_support, link.sources[..]))
  holding = replies.filter(link => statuses[link.name()] == "standing")
  if status == "answered" {
    answers = holding.filter(link => not link.is_support).map(link => link.sources.join(" + "))
    if not blamed.is_empty() { return "falls with {briefly(blamed)}" }
    return if answers.is_empty() {
      "none of its reasons holds"
    } else {
      "answered by {briefly(answers)}"
    }
  }

  for link in replies.filter(each => statuses[each.name()] == "unresolved") {
    if link.is_support and not holding.is_empty() { continue }
    is_source_open = link.sources.any(source => statuses[source] == "unresolved")
    blamed.push_unique(if is_source_open { link.sources.join(" + ") } else { link.name() })
  }

  "waits on {briefly(blamed)}"
}

fn sorted_names(group: Str) -> List<Text> { group.split_text(" + ").map(name => "{name}").sorted() }

// Reads a debate that's written tidily, as the cases in a ticket are.
pub fn Sample.written(text: Str) -> Sample {
  var sample = Sample { names: [], proposals: [], links: [] }
  for line in text.lines().filter(each => not each.is_blank()) {
    (head, rest) = line.trim().cut_text(": ")
    (kind, some(tail)) = head.cut(' ') else {
      sample.title = rest
      continue
    }

    if rest is some(words) {
      (name, author) = tail.cut_text(" by ")
      sample.names.push(name)
      sample.texts[name] = words
      if author is some(known) { sample.authors[name] = known }
      if kind == "proposal" { sample.proposals.push(name) }
    } else {
      (target, partners) = tail.cut_text(" with ")
      poster = sample.names[sample.names.size - 1]
      sample.links.push(Link {
        sources: if partners is some(group) {
          sorted_names("{poster} + {group}")
        } else {
          [poster]
        },
        is_support: kind == "supports",
        target: target.split_text(" -> ")
          .map(group => sorted_names(group).join(" + "))
          .join(" -> "),
      })
    }
  }

  sample
}
