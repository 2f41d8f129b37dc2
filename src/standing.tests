fn challenged_by(objections: [Size]) -> Part { Part { objections } }

test "an objection counts only while it stands" {
  expect settle([challenged_by([1]), Part {}]) == [:answered, :standing]
  expect settle([challenged_by([1]), challenged_by([2]), Part {}])
    == [:standing, :answered, :standing]
}

test "a part falls if any one of its needs does" {
  expect settle([Part { needs: [1, 2] }, Part {}, challenged_by([1])])
    == [:answered, :standing, :answered]
}

test "one reason that holds is enough" {
  expect settle([Part { reasons: [1, 2] }, Part {}, challenged_by([1])])[0] == :standing
  expect settle([Part { reasons: [2] }, Part {}, challenged_by([1])])[0] == :answered
}

test "a circle of any length is unresolved" {
  size = each(1..6)
  circle = List.filled_by(size, id => challenged_by([(id + 1) % size]))
  expect settle(circle) == List.filled(size, Status.unresolved)
}

test "circular reasoning establishes nothing" {
  expect settle([Part { reasons: [1] }, Part { reasons: [0] }]) == [:unresolved, :unresolved]
}

test "an objection from outside settles a circle" {
  expect settle([challenged_by([1]), challenged_by([0, 2]), Part {}])
    == [:standing, :answered, :standing]
}

expect settle([]).is_empty()
