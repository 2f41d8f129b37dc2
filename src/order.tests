import ./samples { Move, Name, Sample }

// Returns the names in the row below the proposals.
fn second_row(lines: [Str]) -> Text {
  read = debate.read(
    "proposal p: P\nproposal q: Q\n"
      + lines.map(line => "point " + line.replace("; ", ": T\n")).join("\n")
  )
  planned = Plan.of(read)
  left_to_right(read, planned)
    .filter(id => planned.spots[id].row == 1)
    .map(id => read.points[id].name)
    .join(" ")
}

test "reasons come before objections" {
  expect second_row(["a; challenges p", "b; supports p"]) == "b a"
}

test "joint reasons are neighbors, even in two brackets" {
  expect second_row(["a; supports p with c", "b; supports p", "c: T"]) == "a c b"
  expect second_row(["a: T", "b; supports p with a", "c; supports p with a"]) == "b a c"
}

test "an objection to a connection is beside its source" {
  expect second_row(["a; supports p", "b; supports p", "c; challenges a -> p"]) == "a c b"
}

test "a point goes to the side of its lane that its partner is on" {
  expect second_row(["a; supports p with s", "b; supports p", "s; supports q"]) == "b a s"
}

test "each point appears once" (proposals: List<Name>, moves: List<Move>) {
  read = debate.read(Sample.of(proposals, moves).text())
  expect left_to_right(read, Plan.of(read)).sorted() == [0, 1, 2, 3, 4, 5, 6, 7]
}
