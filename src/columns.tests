import ./order
import ./samples { Move, Name, Sample }

fn columns_of(debate: Debate) -> Columns {
  planned = Plan.of(debate)
  Columns.loose(debate, planned, risers.find(debate, planned), order.ranks(debate, planned))
}

test "a chain of replies is in one straight line" {
  columns =
    columns_of(debate.read("proposal p: P\npoint a: A\nsupports p\npoint b: B\nchallenges a"))
  expect columns.cards.map(card => card.middle()) == [8, 8, 8]
  expect columns.risers == [8, 8] and columns.edges == [0, 16]
}

test "a bracket's stem is midway between its reasons" {
  columns = columns_of(debate.read("proposal p: P\npoint a: A\nsupports p with b\npoint b: B"))
  expect columns.risers == [(columns.cards[0].middle() + columns.cards[1].middle()) / 2]
}

test "a card grows to take all of its lines" {
  replies = List.filled_by(30, n => "point r{n}: R\nsupports p\n").join("")
  card = columns_of(debate.read("proposal p: P\n{replies}")).cards[0]
  expect card.last - card.first - 1 == 30
}

test "each card is inside its lane" (proposals: List<Name>, moves: List<Move>) {
  read = debate.read(Sample.of(proposals, moves).text())
  columns = columns_of(read)
  for id, spot in Plan.of(read).spots {
    expect columns.edges[spot.lane] < columns.cards[id].first
    expect columns.cards[id].last < columns.edges[spot.lane + 1]
  }
}
