// Generated debates for the other tests, and a slow model of the spec's rules that knows nothing of
// the program's code.

// With few names, the moves of a generated debate often meet, and often make circles.
pub type Name = a | b | c | d | e | f | g | h

pub data Move {
  source: Name,
  partners: Partners,
  kind: Kind,
  target: Name,
  // Chooses an earlier link, if the kind is `undercut`.
  pick: u8,
}

type Partners = alone | solo | one(Name) | two(Name, Name)
type Kind = support | challenge | undercut

// `target` is the name of a point or of another link.
pub data Link { sources: List<Text>, is_support: Bool, target: Text }

pub fn Link.name(self) -> Text { "{@sources.join(" + ")} -> {@target}" }

pub data Sample { names: List<Text>, proposals: List<Text>, links: List<Link> }

pub fn Sample.of(proposals: [Name], moves: [Move]) -> Sample {
  var links = List<Link>()
  for move in moves {
    names: List<Name> = match move.partners {
      :alone | :solo => [move.source]
      :one(other) => [move.source, other]
      :two(second, third) => [move.source, second, third]
    }

    link = Link {
      sources: Name.all.filter(name => names.has(name)).map(name => "{name.name}"),
      is_support: move.kind == :support,
      target: if move.kind == :undercut and not links.is_empty() {
        links[Int(move.pick) % links.size].name()
      } else {
        "{move.target.name}"
      },
    }

    if not links.any(other => other.name() == link.name()) { links.push(link) }
  }

  Sample {
    names: Name.all.map(name => "{name.name}"),
    proposals: proposals.map(name => "{name.name}"),
    links,
  }
}

// Returns the lines of each post.
pub fn Sample.posts(self) -> List<List<Text>> {
  @names.map(name => {
    kind = if @proposals.has(name) { "proposal" } else { "point" }
    var lines: List<Text> = ["{kind} {name}: The text of {name}."]
    for link in @links.filter(each => each.sources[0] == name) {
      verb = if link.is_support { "supports" } else { "challenges" }
      partners = if link.sources.size > 1 { " with {link.sources[1..].join(" + ")}" } else { "" }
      lines.push("  {verb} {link.target}{partners}")
    }

    lines
  })
}

pub fn Sample.text(self) -> Text { @posts().map(lines => lines.join("\n")).join("\n") }

// Returns the status of each point and link by its name. It uses three-valued logic, in which 0 is
// false, 1 is unknown and 2 is true, so that "and" is the minimum and "or" is the maximum.
pub fn Sample.expected_statuses(self) -> Map<Text, Text> {
  var values = Map.of(@names + @links.map(link => link.name()), name => (name, 1))
  for _ in 0..values.size {
    before = copy values
    for name, _ in before {
      var value = 2, supports = List<Int>()
      for link in @links {
        if link.name() == name {
          for source in link.sources { value = min(value, before[source]) }
        }

        if link.target != name { continue }
        if link.is_support {
          supports.push(before[link.name()])
        } else {
          value = min(value, 2 - before[link.name()])
        }
      }

      values[name] = min(value, supports.max() else 2)
    }

    if values == before { break }
  }

  words: List<Text> = ["answered", "unresolved", "standing"]
  Map.of_pairs(values.map((name, value) => (name, words[value])))
}
