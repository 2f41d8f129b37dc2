import server/scenarios { run_command }
import ./main { refusal, with_tool }

pub fn mistake_in(input: [u8]) -> Text {
  _ = read(input) catch e { return "{e.line}: {e.message}" }
  "no mistake"
}

const joint = "proposal p: P\npoint a: A\nsupports p with b\npoint b: B\n"

test "a post can refer to later ones, in any case" {
  debate = read("point b: B\nchallenges CAFÉ\nproposal café: C")
  expect debate.points.map(point => point.name) == ["b", "café"]
  expect debate.connections
    == [Connection { sources: [0], stance: :challenges, target: :point(1), subject: 1, depth: 0 }]
  expect debate.points[1].objections == [0]
}

test "joint reasons make one connection, however many of them state it" {
  expect read(joint + "supports p with a + a + b").connections == read(joint).connections
  expect read(joint).connections.map(connection => connection.sources) == [[0, 1]]
}

test "a name that's repeated in a challenged connection counts once" {
  expect read(joint + "challenges a + a + b -> p") == read(joint + "challenges a + b -> p")
}

test "a connection can be challenged, and so can that challenge" {
  debate =
    read("point d: D\nchallenges c -> b + a -> p\npoint c: C\nchallenges a + b -> p\n" + joint)
  expect debate.connections.map(connection => connection.target)
    == [:point(4), :connection(0), :connection(1)]
  expect debate.connections.map(connection => connection.objections) == [[1], [2], []]
  expect debate.connection_name(2) == "d -> c -> a + b -> p"
}

test "a reference that can't be followed is a mistake" {
  expect mistake_in(joint + "supports q") == "5: no point is named 'q'"
  expect mistake_in(joint + "supports p with q") == "5: no point is named 'q'"
  expect mistake_in(joint + "challenges p -> a") == "5: there's no connection 'p -> a'"
  expect mistake_in(joint + "challenges a -> p")
    == "5: there's no connection 'a -> p', but there is 'a + b -> p'"
}

test "naming one member of a challenged bracket is refused, with the bracket's name"
    with scenarios {
  input = """
    proposal move: Move
    point rent: It costs less.
      supports move with lease
    point lease: We can end our lease.
    point heating: Heating would eat the saving.
      challenges rent -> move
    """
  with_tool(() => {
    expect run_command("--text", input: input) == refusal(
      1,
      "line 6: there's no connection 'rent -> move', but there is 'lease + rent -> move'",
    )
  })
}

test "a name or a connection can't have two meanings" {
  expect mistake_in(joint + "point A: Again") == "5: there's already a point named 'A'"
  expect mistake_in(joint + "challenges p with a")
    == "5: 'a + b -> p' is both a support and a challenge"
}
