// Finds the upright stretches of the map's lines, which need room just as cards do. They begin and
// end in the gaps between rows, and gap n is the one below row n.
import ./debate { Debate }
import ./plan { Plan }

// A connection's sources meet in one gap, and its stem rises from there to the gap below its
// subject. A source that's above the meeting, as in a circle, comes down to it by a leg.
pub data Riser {
  connection: Size,
  // The source that this is a leg of, or none for the stem.
  leg_of: Size?,
  top_gap: Size,
  foot_gap: Size,
}

// The point that a connection's line heads for: its target, or a source of the line that it
// challenges.
pub fn aim(debate: Debate, connection: Size) -> Size {
  match debate.connections[connection].target {
    :point(id) => id
    :connection(id) => debate.connections[id].sources[0]
  }
}

// The stems come first, so each has its connection's number.
pub fn find(debate: Debate, plan: Plan) -> List<Riser> {
  var stems = List<Riser>(), legs = List<Riser>()
  for id, connection in debate.connections {
    top_gap = plan.spots[connection.subject].row
    var foot_gap = top_gap
    for source in connection.sources { foot_gap = max(foot_gap, plan.spots[source].row - 1) }
    stems.push(Riser { connection: id, leg_of: none, top_gap, foot_gap })
    for source in connection.sources {
      row = plan.spots[source].row
      if row <= foot_gap {
        legs.push(Riser { connection: id, leg_of: source, top_gap: row, foot_gap })
      }
    }
  }

  stems + legs
}

// The sources in the row just below the riser's foot.
pub fn Riser.sources_below(self, debate: Debate, plan: Plan) -> List<Size> {
  debate.connections[@connection].sources.filter(id => plan.spots[id].row > @foot_gap)
}

// The card that the riser should be in line with, or one of them if there's a bracket.
pub fn Riser.anchor(self, debate: Debate, plan: Plan) -> Size {
  if @leg_of is some(source) { return source }
  below = @sources_below(debate, plan)
  if below.is_empty() { debate.connections[@connection].subject } else { below[below.size / 2] }
}

// The point whose card has the riser's top end, which is none if it ends on another line.
pub fn Riser.card_above(self, debate: Debate) -> Size? {
  if @leg_of is none and debate.connections[@connection].target is :point(id) {
    id
  } else {
    @leg_of
  }
}

test "a source in a circle comes down by a leg" {
  read = debate.read("point a: A\nchallenges b\npoint b: B\nchallenges a\npoint c: C\nsupports a")
  expect find(read, Plan.of(read)).map(riser => (riser.connection, riser.leg_of))
    == [(0, none), (1, none), (2, none), (0, 0), (1, 1)]
}
