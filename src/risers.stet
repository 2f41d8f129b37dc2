// Finds the upright stretches of the map's lines, which need room just as cards do. They begin and
// end in the gaps between rows, and gap n is the one below row n.
import ./debate { Debate }
import ./plan { Plan }

// A connection's sources meet in one gap, and its stem rises from there to the gap below its
// subject. A source that's above the meeting, as in a circle, comes down to it by a leg. If a
// bracket is stacked, its members in lower rows all come up to the meeting by one spine.
pub type RiserKind = stem | leg(Size) | spine

pub data Riser { connection: Size, kind: RiserKind, top_gap: Size, foot_gap: Size }

// The point that a connection's line heads for: its target, or a source of the line that it
// challenges.
pub fn aim(debate: Debate, connection: Size) -> Size {
  match debate.connections[connection].target {
    :point(id) => id
    :connection(id) => debate.connections[id].sources[0]
  }
}

// The stems come first, so each has its connection's number.
pub fn find(debate: Debate, plan: Plan) -> List<Riser> {
  var stems = List<Riser>(), others = List<Riser>()
  for id, connection in debate.connections {
    top_gap = plan.spots[connection.subject].row
    gaps =
      connection.sources.map(source => plan.spots[source].row - 1).filter(gap => gap >= top_gap)
    foot_gap = gaps.min() else top_gap
    stems.push(Riser { connection: id, kind: :stem, top_gap, foot_gap })
    for source in connection.sources {
      row = plan.spots[source].row
      if row <= foot_gap {
        others.push(Riser { connection: id, kind: :leg(source), top_gap: row, foot_gap })
      }
    }

    if gaps.max() is some(last_gap) and last_gap > foot_gap {
      others.push(Riser { connection: id, kind: :spine, top_gap: foot_gap, foot_gap: last_gap })
    }
  }

  stems + others
}

// An objection to a connection need not follow a long line to its top. It joins that line as low
// as it can, while still reaching the gaps where its own objections join it.
pub fn lower_hooks(debate: Debate, edit risers: [Riser]) {
  var lowest = risers.map(riser => riser.foot_gap)
  for id, connection in reverse debate.connections {
    :connection(target) = connection.target else continue
    risers[id].top_gap = min(lowest[id], risers[target].foot_gap)
    lowest[target] = min(lowest[target], risers[id].top_gap)
  }
}

// The sources that reach the riser from the tops of their cards.
pub fn Riser.sources_below(self, debate: Debate, plan: Plan) -> List<Size> {
  sources = debate.connections[@connection].sources
  match @kind {
    :stem => sources.filter(id => plan.spots[id].row == @foot_gap + 1)
    :spine => sources.filter(id => plan.spots[id].row > @top_gap + 1)
    :leg(_) => []
  }
}

// The card that the riser should be in line with, or one of them if there's a bracket.
pub fn Riser.anchor(self, debate: Debate, plan: Plan) -> Size {
  if @kind is :leg(source) { return source }
  below = @sources_below(debate, plan)
  if below.is_empty() { debate.connections[@connection].subject } else { below[below.size / 2] }
}

// The point whose card has the riser's top end, which is none if it ends on a line.
pub fn Riser.card_above(self, debate: Debate) -> Size? {
  match (@kind, debate.connections[@connection].target) {
    (:leg(id), _) | (:stem, :point(id)) => id
    (:spine, _) | (:stem, :connection(_)) => none
  }
}

test "a source in a circle comes down by a leg" {
  read = debate.read("point a: A\nchallenges b\npoint b: B\nchallenges a\npoint c: C\nsupports a")
  expect find(read, Plan.of(read)).map(riser => (riser.connection, riser.kind))
    == [(0, :stem), (1, :stem), (2, :stem), (0, :leg(0)), (1, :leg(1))]
}
