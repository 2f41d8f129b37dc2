// Returns how many lines pass each row, if the points take one each in this order.
fn counts_for(text: Str, order: [Size]) -> List<Int> {
  read = debate.read(text)
  var traffic = Traffic(read, Plan.of(read)), counts = List<Int>()
  for point in order {
    traffic.place(point)
    counts.push(traffic.passing[0])
    traffic.leave(point)
  }

  counts
}

test "a bracket is one line, which passes until its last member has a row" {
  expect counts_for("point a: A\nsupports p with b\npoint b: B\nproposal p: P", [2, 0, 1])
    == [0, 1, 0]
}

test "an objection to a connection passes that connection's source" {
  text = "point a: A\nsupports p\npoint b: B\nchallenges a -> p\npoint c: C\nchallenges a -> p\nproposal p: P"
  expect counts_for(text, [3, 0, 1, 2]) == [0, 2, 1, 0]
}
