// Chooses each point's row and lane. Proposals take the top row, and each has a lane for the points
// that bear on it alone. A point that bears on several goes in a lane between theirs.
import graph
import ./debate { Debate }
import ./line_up { line_up }

pub type LaneKind = proposal | shared | other

pub data Spot {
  row: Size,
  lane: Size,
  // Points have the same group if they're joint reasons or in one circle. A group keeps to one row.
  group: Size,
}

// `lanes` runs from left to right, and none is empty. `spots` has an entry for each point.
pub data Plan { lanes: List<LaneKind>, spots: List<Spot> }

// The leftmost and rightmost of the proposals that a point bears on, by their places in the top
// row.
data Reach { first: Size, last: Size }

fn widen(reach: Reach?, more: Reach?) -> Reach? {
  a = reach else return more
  b = more else return reach
  Reach { first: min(a.first, b.first), last: max(a.last, b.last) }
}

// For each point, the points that it should be below.
fn find_subjects(debate: Debate) -> List<List<Size>> {
  var subjects = List.filled(debate.points.size, List<Size>())
  for connection in debate.connections {
    for source in connection.sources {
      if not debate.points[source].is_proposal { subjects[source].push(connection.subject) }
    }
  }

  subjects
}

// Each group comes after all the groups that it bears on.
fn find_groups(debate: Debate, subjects: [List<Size>]) -> List<List<Int>> {
  var edges = subjects.map(ids => ids.map(id => Int(id)))
  for connection in debate.connections {
    members = connection.sources.filter(id => not debate.points[id].is_proposal)
    for at, member in members { edges[member].push(members[(at + 1) % members.size]) }
  }

  graph.Graph.of_lists(edges).strongly_connected_components().to_lists()
}

// A point that bears directly on several proposals belongs between those, wherever else it leads.
// One that only bears on its own group takes the reach of the whole group.
fn find_reaches(proposals: [Size], subjects: [List<Size>], groups: [List<Int>]) -> List<Reach?> {
  var places = List<Reach?>.filled(subjects.size, none)
  for place, id in proposals { places[id] = Reach { first: place, last: place } }

  var reaches = copy places
  for members in groups {
    own = members.map(id => {
      var direct = places[id], indirect = places[id]
      for subject in subjects[id] {
        direct = widen(direct, places[subject])
        indirect = widen(indirect, reaches[subject])
      }

      if direct is some(reach) and reach.first < reach.last { direct } else { indirect }
    })

    var whole: Reach? = none
    for reach in own { whole = widen(whole, reach) }
    for at, id in members { reaches[id] = own[at] else whole }
  }

  reaches
}

// Puts the proposals that share the most points next to each other.
fn order_proposals(debate: Debate, subjects: [List<Size>], groups: [List<Int>]) -> List<Size> {
  var by_name = List<Size>()
  for id, point in debate.points {
    if point.is_proposal { by_name.push(id) }
  }

  pairs = find_reaches(by_name, subjects, groups)
    .filter_map(reach => reach.map(each => (each.first, each.last)))
  line_up(by_name.size, pairs).map(place => by_name[place])
}

// Returns a lane's kind, after a number that sorts the lanes from left to right.
fn lane_for(reach: Reach?, proposal_count: Size) -> (Int, LaneKind) {
  Reach { first, last } = reach else return (2 * proposal_count, :other)
  if first == last { (2 * first, :proposal) } else { ((first + last) / 2 * 2 + 1, :shared) }
}

pub fn Plan.of(debate: Debate) -> Plan {
  subjects = find_subjects(debate)
  groups = find_groups(debate, subjects)
  proposals = order_proposals(debate, subjects, groups)
  chosen = find_reaches(proposals, subjects, groups).map(reach => lane_for(reach, proposals.size))
  lanes = Set.of(chosen).keys().sorted_by(lane => lane.0)

  var spots = List<Spot?>.filled(debate.points.size, none)
  for group, members in groups {
    var row = if proposals.is_empty() or debate.points[members[0]].is_proposal { 0 } else { 1 }
    for subject in members.flat_map(id => subjects[id]) {
      // The members of this group have no spots yet, so they don't push each other down.
      if spots[subject] is some(above) { row = max(row, above.row + 1) }
    }

    for id in members {
      spots[id] = Spot { row, lane: lanes.partition_point(lane => lane.0 < chosen[id].0), group }
    }
  }

  Plan {
    lanes: lanes.map(lane => lane.1),
    spots: spots.map(spot => spot else panic("every point is in a group")),
  }
}
