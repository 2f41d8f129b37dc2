// Chooses each point's row and lane. Proposals take the top row, and each has a lane for the points
// that bear on it alone. A point that bears on several goes in a lane between theirs.
import graph
import ./debate { Debate }
import ./line_up { bring_to_front, line_up }

pub type LaneKind = proposal | shared | other

pub data Spot {
  row: Size,
  lane: Size,
  // Points have the same group if they're joint reasons or in one circle. A group keeps to one row,
  // unless it's stacked.
  group: Size,
}

// `lanes` runs from left to right, and none is empty. `spots` has an entry for each point. A
// stacked lane is one whose cards may have been moved down to make it narrower. `Grid.stacked` says
// what else differs in a map that has one.
pub data Plan { lanes: List<LaneKind>, spots: List<Spot>, stacked_lanes: Set<Size> = Set() }

// The leftmost and rightmost of the proposals that a point belongs with, by their places in the top
// row.
data Reach { first: Size, last: Size }

fn widen(reach: Reach?, more: Reach?) -> Reach? {
  a = reach else return more
  b = more else return reach
  Reach { first: min(a.first, b.first), last: max(a.last, b.last) }
}

fn spans_several(reach: Reach?) -> Bool { reach is some(span) and span.first < span.last }

// The points that a point should be below, and those of them that it supports.
pub data Subjects { all: List<Size> = [], supported: List<Size> = [] }

pub fn find_subjects(debate: Debate) -> List<Subjects> {
  var subjects = List.filled(debate.points.size, Subjects {})
  for connection in debate.connections {
    for source in connection.sources {
      if debate.points[source].is_proposal { continue }
      subjects[source].all.push(connection.subject)
      if connection.stance == :supports { subjects[source].supported.push(connection.subject) }
    }
  }

  subjects
}

// Each group comes after all the groups that it bears on.
fn find_groups(debate: Debate, subjects: [Subjects]) -> List<List<Int>> {
  var edges = subjects.map(each => each.all.map(id => Int(id)))
  for connection in debate.connections {
    members = connection.sources.filter(id => not debate.points[id].is_proposal)
    for at, member in members { edges[member].push(members[(at + 1) % members.size]) }
  }

  graph.Graph.of_lists(edges).strongly_connected_components().to_lists()
}

// A point that directly supports several proposals belongs between those, whatever else it does.
// Failing that, one that bears directly on several belongs between those, wherever else it leads.
// One that only bears on its own group takes the reach of the whole group.
fn find_reaches(proposals: [Size], subjects: [Subjects], groups: [List<Int>]) -> List<Reach?> {
  var places = List<Reach?>.filled(subjects.size, none)
  for place, id in proposals { places[id] = Reach { first: place, last: place } }

  var reaches = copy places
  for members in groups {
    own = members.map(id => {
      var supported: Reach? = none
      for subject in subjects[id].supported { supported = widen(supported, places[subject]) }
      if spans_several(supported) { return supported }

      var direct = places[id], indirect = places[id]
      for subject in subjects[id].all {
        direct = widen(direct, places[subject])
        indirect = widen(indirect, reaches[subject])
      }

      if spans_several(direct) { direct } else { indirect }
    })

    var whole: Reach? = none
    for reach in own { whole = widen(whole, reach) }
    for at, id in members { reaches[id] = own[at] else whole }
  }

  reaches
}

// Keeps together the proposals that shared reasons link. Within that, it puts those that share the
// most points next to each other. Then `first` moves to the left, with those it's linked to.
fn order_proposals(
  debate: Debate,
  first: Size?,
  subjects: [Subjects],
  groups: [List<Int>],
) -> List<Size> {
  var places = Map<Size, Size>()
  for id, point in debate.points {
    if point.is_proposal { places[id] = places.size }
  }

  var links = List<(Size, Size)>()
  for each in subjects {
    supported = each.supported.filter_map(id => places.get(id))
    for place in supported { links.push((supported[0], place)) }
  }

  by_name = places.keys()
  pairs = find_reaches(by_name, subjects, groups)
    .filter_map(reach => reach.map(each => (each.first, each.last)))
  var row = line_up(by_name.size, pairs, links)
  if first is some(id) { row = bring_to_front(row, places[id], links) }
  row.map(place => by_name[place])
}

// Returns a lane's kind, after a number that sorts the lanes from left to right.
fn lane_for(reach: Reach?, proposal_count: Size) -> (Int, LaneKind) {
  Reach { first, last } = reach else return (2 * proposal_count, :other)
  if first == last { (2 * first, :proposal) } else { ((first + last) / 2 * 2 + 1, :shared) }
}

// `first` is a proposal that has to be the leftmost.
pub fn Plan.of(debate: Debate, first: Size? = none) -> Plan {
  subjects = find_subjects(debate)
  groups = find_groups(debate, subjects)
  proposals = order_proposals(debate, first, subjects, groups)
  chosen = find_reaches(proposals, subjects, groups).map(reach => lane_for(reach, proposals.size))
  lanes = Set.of(chosen).keys().sorted_by(lane => lane.0)

  var spots = List<Spot?>.filled(debate.points.size, none)
  for group, members in groups {
    var row = if proposals.is_empty() or debate.points[members[0]].is_proposal { 0 } else { 1 }
    for subject in members.flat_map(id => subjects[id].all) {
      // The members of this group have no spots yet, so they don't push each other down.
      if spots[subject] is some(above) { row = max(row, above.row + 1) }
    }

    for id in members {
      spots[id] = Spot { row, lane: lanes.partition_point(lane => lane.0 < chosen[id].0), group }
    }
  }

  Plan {
    lanes: lanes.map(lane => lane.1),
    spots: spots.map(spot => spot else panic("every point is in a group")),
  }
}
