import random
import ./samples { Move, Name, Sample }

// Returns a line for each point and connection that doesn't stand.
fn notes(text: Str) -> List<Text> {
  read = debate.read(text)
  outcome = Outcome.of(read)
  var lines = List<Text>()
  for id, point in read.points {
    if outcome.point_note(read, id) is some(note) { lines.push("{point.name}: {note}") }
  }

  for id in 0..read.connections.size {
    if outcome.connection_note(read, id) is some(note) {
      lines.push("{read.connection_name(id)}: {note}")
    }
  }

  lines
}

const joint = "proposal p: P\npoint a: A\nsupports p with b\npoint b: B\n"

test "joint reasons fail together, and the other keeps its own status" {
  expect notes(joint).is_empty()
  expect notes(joint + "point c: C\nchallenges b")
    == ["b: answered by c", "p: none of its reasons holds", "a + b -> p: falls with b"]
}

test "an objection to a connection leaves its sources standing" {
  expect notes(joint + "point c: C\nchallenges a + b -> p")
    == ["p: none of its reasons holds", "a + b -> p: answered by c"]
}

test "a reply to an objection restores what it challenged" {
  expect notes(joint + "point c: C\nchallenges b\npoint d: D\nchallenges c -> b")
    == ["c -> b: answered by d"]
}

test "a circle leaves open all that rests on it" {
  expect notes(joint + "point c: C\nchallenges a + b -> p\nchallenges c") == [
    "c: waits on c",
    "p: waits on a + b -> p",
    "a + b -> p: waits on c",
    "c -> c: waits on c",
    "c -> a + b -> p: waits on c",
  ]
}

test "a point that doubts its own connection is named once" {
  expect notes("proposal p: P\npoint a: A\nsupports p\nchallenges a -> p\nchallenges a")
    .has("a -> p: waits on a")
}

test "a note names only a few of many answers" {
  objections = ["a", "b", "c", "d"].map(name => "point {name}: T\nchallenges p\n").join("")
  expect notes("proposal p: P\n{objections}") == ["p: answered by a, b and 2 others"]
}

// This doesn't ask the model, which could share a slip in the notes.
test "no note names anything twice" (moves: List<Move>, seed: u32) {
  for line in notes(Sample.of([], moves).text()) + notes(Sample.deep(seed).text()) {
    // Two words, such as "waits on", come before the names.
    note = line.cut_text(": ").1 else panic("a line has a note")
    names = note.words().list()[2..].join(" ").cut_text(" and ").0.split_text(", ").list()
    expect Set.of(names).size == names.size
  }
}

test "matches the model, in any order of posting" (
  proposals: List<Name>,
  moves: List<Move>,
  seed: u32,
) {
  sample = Sample.of(proposals, moves)
  var posts = sample.posts(), rng = random.new(seed)
  rng.shuffle(edit posts)
  for edit lines in posts { rng.shuffle(edit lines[1..]) }
  read = debate.read(posts.map(lines => lines.join("\n")).join("\n"))
  expect read == debate.read(sample.text())

  var found = Map<Text, Text>()
  outcome = Outcome.of(read)
  for id, status in outcome.points { found[read.points[id].name] = status.name }
  for id, status in outcome.connections { found[read.connection_name(id)] = status.name }
  expect found == sample.expected_statuses()
}
