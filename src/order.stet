// Chooses one left-to-right order for all the points, which each row then follows. It walks down
// from the proposals, so a debate that's a plain tree has no lines that cross.
import ./debate { Debate }
import ./line_up { line_up }
import ./plan { Plan }

// For each point, a number that's negative if its lines mostly lead to lanes on its left, and
// positive if they mostly lead right. The lines of its replies count too.
fn find_pulls(debate: Debate, plan: Plan) -> List<Int> {
  var pulls = List.filled(debate.points.size, 0)
  for connection in debate.connections.sorted_by(each => -plan.spots[each.sources[0]].row) {
    subject = connection.subject
    first = connection.sources[0]
    for source in connection.sources {
      lane = plan.spots[source].lane
      to_subject = (plan.spots[subject].lane - lane).sign()
      to_partner = (plan.spots[first].lane - lane).sign()
      pulls[source] += to_subject + to_partner
      pulls[first] -= to_partner
      if connection.target is :connection(id) {
        pulls[source] += (plan.spots[debate.connections[id].sources[0]].lane - lane).sign()
      }

      pulls[subject] += if to_subject == 0 { pulls[source].sign() } else { -to_subject }
    }
  }

  pulls
}

// Returns the members of each group, with joint reasons and opponents next to each other.
fn order_groups(debate: Debate, plan: Plan, pulls: [Int]) -> Map<Size, List<Size>> {
  var pairs = List<(Size, Size)>()
  for connection in debate.connections {
    sources = connection.sources

    // Listing these twice puts a bracket's need for neighbors ahead of a circle's.
    for at in 1..sources.size { pairs.grow_by(2, (sources[at - 1], sources[at])) }
    pairs.push((sources[0], connection.subject))
  }

  pairs.retain(((a, b)) => plan.spots[a].group == plan.spots[b].group)
  var groups = Map<Size, List<Size>>()
  for id in line_up(debate.points.size, pairs) {
    groups.get_or_insert(plan.spots[id].group, []).push(id)
  }

  for _, edit members in groups {
    var tilt = 0
    for at, id in members { tilt += pulls[id].sign() * (2 * at + 1 - members.size) }
    if tilt < 0 { members.reverse() }
  }

  groups
}

// Returns the replies to each point from left to right: reasons and then objections, unless another
// lane pulls one to its side. An objection to a connection stays beside that connection's sources.
fn order_replies(debate: Debate, plan: Plan, pulls: [Int]) -> List<List<Size>> {
  // A connection's root is the one that reaches a point: itself, or what it challenges in the end.
  var roots = List<Size>(), root_pulls = List.filled(debate.connections.size, 0)
  for id, connection in debate.connections {
    root = if connection.target is :connection(other) { roots[other] } else { id }
    roots.push(root)
    for source in connection.sources {
      side = (plan.spots[source].lane - plan.spots[connection.subject].lane).sign()
      root_pulls[root] += if side == 0 { pulls[source].sign() } else { side }
    }
  }

  var replies = List.filled(debate.points.size, List<Size>())
  ids = List<Size>.filled_by(roots.size, id => id).sorted_by(id => {
    root = roots[id]
    depth = debate.connections[id].depth
    side = root_pulls[root].sign()
    (
      side,
      debate.connections[root].stance == :challenges,
      root,
      if side > 0 { -depth } else { depth },
    )
  })

  for id in ids {
    replies[debate.connections[id].subject].extend(debate.connections[id].sources)
  }

  replies
}

pub fn left_to_right(debate: Debate, plan: Plan) -> List<Size> {
  pulls = find_pulls(debate, plan)
  groups = order_groups(debate, plan, pulls)
  replies = order_replies(debate, plan, pulls)

  var order = Set<Size>()
  var stack = List<Size>
    .filled_by(debate.points.size, id => id)
    .sorted_by(id => (plan.spots[id].row, plan.spots[id].lane))
    .reversed()
  while stack.pop() is some(next) {
    if order.has(next) { continue }
    members = groups[plan.spots[next].group]
    order.extend(members)
    stack.append(
      members
        .flat_map(id => replies[id].filter(reply => not debate.points[reply].is_proposal))
        .reversed()
    )
  }

  order.keys().sorted_by(id => plan.spots[id].lane)
}

// Returns each point's place in that order.
pub fn ranks(debate: Debate, plan: Plan) -> List<Int> {
  var places = List.filled(debate.points.size, 0)
  for rank, id in left_to_right(debate, plan) { places[id] = rank }
  places
}
