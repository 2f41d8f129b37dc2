// Moves a plan's cards down until each lane fits its room. It fills the rows from the top, and
// the points that became ready last go first, so a thread is finished before the next is begun.
import graph
import ./columns { point_columns }
import ./debate { Debate }
import ./plan { Plan }
import ./threads { Shape, Threads }
import ./traffic { Traffic }

const unlimited = Size.largest()

// What has to have a row before a point can have one. A group waits for all that it bears on
// outside itself, and comes below those. A member also waits for any other that it bears on, unless
// the two are in a circle, but it may share that one's row.
data Waits { by_group: List<Int>, by_point: List<Int> }

// All that stays the same, however the plan is stacked.
pub type Stacker {
  debate: read Debate,
  flat: read Plan,
  threads: Threads,
  traffic: Traffic,
  members: List<List<Size>>,
  waits: Waits,
  // For each point, the groups that wait for it, and the members of its own group that do.
  groups_after: List<List<Size>>,
  members_after: List<List<Size>>,
}

// `widths` has each card's width, in columns.
pub fn Stacker.new(debate: Debate, flat: Plan, ranks: [Int], widths: [Int]) -> Stacker {
  count = debate.points.size
  subjects = plan.find_subjects(debate).map(each => each.all.map(id => Int(id)))
  var circles = List.filled(count, 0)
  for circle, ids in graph.Graph.of_lists(subjects).strongly_connected_components().to_lists() {
    for id in ids { circles[id] = circle }
  }

  nobody = List.filled(count, List<Size>())
  var members = copy nobody, groups_after = copy nobody, members_after = copy nobody
  var waits = Waits { by_group: List.filled(count, 0), by_point: List.filled(count, 0) }
  for id, spot in flat.spots {
    members[spot.group].push(id)
    for subject in subjects[id] {
      if flat.spots[subject].group != spot.group {
        waits.by_group[spot.group] += 1
        groups_after[subject].push(spot.group)
      } else if circles[subject] != circles[id] {
        waits.by_point[id] += 1
        members_after[subject].push(id)
      }
    }
  }

  traffic = Traffic(debate, flat)
  threads = Threads(debate, flat, ranks, widths)
  Stacker { debate, flat, threads, traffic, members, waits, groups_after, members_after }
}

// One stacking, as far as it has got.
type Progress {
  stacker: read Stacker,
  rooms: [Int?],
  waits: Waits,
  traffic: Traffic,
  // For each lane, the points that could take the next row. The last has first choice.
  ready: List<List<Size>>,
}

fn Progress.lane_of(self, id: Size) -> Size { @stacker.flat.spots[id].lane }

// The columns that the lane's lines leave for cards.
fn Progress.room(self, lane: Size) -> Int { (@rooms[lane] else unlimited) - @traffic.passing[lane] }

// Returns the members of these groups that can now have a row, in the order that they should.
fn Progress.open(self, groups: [Size]) -> List<Size> {
  groups
    .flat_map(group => @stacker.members[group].filter(id => @waits.by_point[id] == 0))
    .sorted_by(id => @stacker.threads.turn(id, @room(@lane_of(id))))
}

fn Progress.make_ready(edit self, ids: [Size]) {
  for _, id in reverse ids { @ready[@lane_of(id)].push(id) }
}

// Returns the points that take the lane's next row. One always does, if any is ready.
fn Progress.fill(edit self, lane: Size) -> List<Size> {
  var placed = List<Size>(), passed_over = List<Size>(), taken = Shape.empty()
  while @ready[lane].pop() is some(id) {
    shape = @stacker.threads.shapes[id]
    room = @room(lane) - @traffic.change_at(id, lane)
    if not placed.is_empty() and not taken.has_room_for(shape, room) {
      passed_over.push(id)
      if taken.first_row() + point_columns > room { break }
      continue
    }

    placed.push(id)
    taken.add(shape)
    @traffic.place(id)
    for member in @stacker.members_after[id] {
      @waits.by_point[member] -= 1
      if @waits.by_point[member] == 0 { @make_ready([member]) }
    }
  }

  @make_ready(passed_over)
  placed
}

fn Progress.finish_row(edit self, ids: [Size]) {
  var replies = List<Size>()
  for id in ids {
    @traffic.leave(id)
    var groups = List<Size>()
    for group in @stacker.groups_after[id] {
      @waits.by_group[group] -= 1
      if @waits.by_group[group] == 0 { groups.push(group) }
    }

    replies.append(@open(groups))
  }

  @make_ready(replies)
}

// `rooms` has the columns that each lane's cards and lines may take, or none if it isn't to be
// stacked. Lines are only estimated here, so a lane can turn out wider than its room.
pub fn Stacker.plan(self, rooms: [Int?]) -> Plan {
  lanes = List<Size>.filled_by(@flat.lanes.size, lane => lane)
  var stacked = Plan {
    ..@flat,
    stacked_lanes: Set.of(lanes.filter(lane => rooms[lane] is not none)),
  }

  var progress = Progress {
    stacker: self,
    rooms,
    waits: @waits,
    traffic: @traffic,
    ready: lanes.map(_ => List<Size>()),
  }

  ids = List<Size>.filled_by(@flat.spots.size, id => id)
  proposals = ids.filter(id => @debate.points[id].is_proposal)
  roots = progress.open(ids.filter(group => @waits.by_group[group] == 0))
  progress.make_ready(roots.filter(id => not @debate.points[id].is_proposal))
  for id in proposals { progress.traffic.place(id) }
  progress.finish_row(proposals)

  var row = if proposals.is_empty() { 0 } else { 1 }
  while progress.ready.any(waiting => not waiting.is_empty()) {
    var placed = List<Size>()
    for lane in lanes { placed.append(progress.fill(lane)) }

    for id in placed { stacked.spots[id].row = row }
    progress.finish_row(placed)
    row += 1
  }

  stacked
}
