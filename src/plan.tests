import ./samples { Move, Name, Sample }

// Returns each point's name, row and lane.
fn places(text: Str) -> Text {
  read = debate.read(text)
  spots = Plan.of(read).spots
  List
    .filled_by(spots.size, id => "{read.points[id].name}:{spots[id].row},{spots[id].lane}")
    .join(" ")
}

test "a shared reason and its replies go between the proposals" {
  text = """
    proposal p: P
    proposal q: Q
    point a: A
      supports p
      supports q
    point b: B
      challenges a
    point c: C
      challenges a -> q
    point d: D
    """
  expect places(text) == "a:1,1 b:2,1 c:1,2 d:1,3 p:0,0 q:0,2"
  expect Plan.of(debate.read(text)).lanes == [:proposal, :shared, :proposal, :other]
}

test "proposals that share a reason become neighbors" {
  expect places("proposal p: P\nproposal q: Q\nproposal r: R\npoint a: A\nsupports p\nsupports r")
    == "a:1,1 p:0,0 q:0,3 r:0,2"
}

test "a reason stays between its own proposals when it also leads to others" {
  proposals = "proposal p: P\nproposal q: Q\nproposal r: R\nproposal s: S\n"
  shared = "point a: A\nsupports p\nsupports q\npoint b: B\nsupports r\nsupports s\nsupports a"
  expect places(proposals + shared) == "a:1,1 b:2,4 p:0,0 q:0,2 r:0,3 s:0,5"
}

test "a shared reason that challenges a third proposal keeps its replies below it" {
  proposals = "proposal p: P\nproposal q: Q\nproposal r: R\n"
  shared = "point a: A\nsupports p\nsupports q\nchallenges r\npoint b: B\nchallenges a"
  expect places(proposals + shared) == "a:1,1 b:2,1 p:0,0 q:0,2 r:0,3"
}

test "a circle keeps to one row, and each side keeps its own lane" {
  expect places(
    "proposal p: P\nproposal q: Q\npoint a: A\nsupports p\nchallenges b\npoint b: B\nsupports q\nchallenges a"
  ) == "a:1,0 b:1,1 p:0,0 q:0,1"
}

test "joint reasons keep to one row" {
  expect places(
    "point a: A\nsupports p with b\npoint b: B\nsupports c\npoint c: C\nsupports p\npoint p: P"
  ) == "a:2,0 b:2,0 c:1,0 p:0,0"
}

test "only a proposal is ever above what it bears on" (proposals: List<Name>, moves: List<Move>) {
  read = debate.read(Sample.of(proposals, moves).text())
  spots = Plan.of(read).spots
  for connection in read.connections {
    rows = connection.sources.filter(id => not read.points[id].is_proposal).map(id => spots[id].row)
    expect rows.all(row => row == rows[0] and row >= spots[connection.subject].row)
  }
}
