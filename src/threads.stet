// Measures the thread that hangs from each point, so that stacking can keep replies near what they
// answer. A thread is a point, its replies in the same lane, their replies and so on.
import graph
import ./columns { point_columns }
import ./debate { Debate }
import ./plan { Plan }
import ./risers

// Room is set aside for a point and its direct replies. Looking further brings later replies a
// little nearer, but leaves rows half empty, and makes a bushy debate up to half as tall again.
const lookahead = 2

// The columns that some threads take in each of their first rows, if none of them is stacked.
pub type Shape { rows: [Int; lookahead] = [0; lookahead], card_count: Int = 0, depth: Int = 0 }

pub fn Shape.empty() -> Shape { Shape {} }

// Adds threads that begin this many rows down.
pub fn Shape.add(edit self, other: Shape, offset: Size = 0) {
  for row in offset..lookahead { @rows[row] += other.rows[row - offset] }
  @card_count += other.card_count
  @depth = max(@depth, other.depth + offset)
}

pub fn Shape.first_row(self) -> Int { @rows[0] }

fn Shape.breadth(self) -> Int { @rows.max() else 0 }

// Whether another thread can begin beside these. Its replies need room too, or they'd be left far
// below it. The first thread that has to be stacked only needs room for one reply in each row.
pub fn Shape.has_room_for(self, other: Shape, room: Int) -> Bool {
  is_full = @breadth() > room
  for row, width in other.rows {
    needed = if row == 0 or is_full { width } else { min(width, point_columns) }
    if width > 0 and @rows[row] + needed > room { return false }
  }

  true
}

// Points in a lane that belong side by side: a group, and the objections to its connections. It
// isn't whole if a group goes on in another lane.
data Bundle { shape: Shape = Shape {}, rank: Int = 0, is_whole: Bool = true }

pub type Threads {
  pub readonly shapes: List<Shape>,
  bundles: List<Bundle>,
  bundle_of: List<Size>,
  distances: List<Int>,
}

// A group hangs from the lowest point that it bears on.
fn find_shapes(debate: Debate, flat: Plan, widths: [Int]) -> List<Shape> {
  var parents = Map<Size, Size>()
  for id, subjects in plan.find_subjects(debate) {
    for subject in subjects.all {
      if flat.spots[subject].row + 1 == flat.spots[id].row {
        parents[flat.spots[id].group] = subject
      }
    }
  }

  var shapes = List.filled(widths.size, Shape { card_count: 1, depth: 1 })
  for id in List<Size>.filled_by(widths.size, id => id).sorted_by(id => -flat.spots[id].row) {
    shapes[id].rows[0] = widths[id]
    parent = parents.get(flat.spots[id].group) else continue
    shape = shapes[id]
    if flat.spots[parent].lane == flat.spots[id].lane { shapes[parent].add(shape, 1) }
  }

  shapes
}

fn find_bundles(debate: Debate, flat: Plan) -> List<Size> {
  var joined = graph.UnionFind.new(), firsts = Map<(Size, Size), Size>()
  for id, spot in flat.spots {
    _ = joined.union(id, firsts.get_or_insert((spot.group, spot.lane), id))
  }

  for id, connection in debate.connections {
    (source, aim) = (connection.sources[0], risers.aim(debate, id))
    (a, b) = (flat.spots[source], flat.spots[aim])
    if connection.depth > 0 and a.row == b.row and a.lane == b.lane {
      _ = joined.union(source, aim)
    }
  }

  joined.labels(flat.spots.size)
}

// How many replies it takes to reach each point from the top. By this order, a reason comes before
// the objections to its connection, and a circle is read from where it's entered.
fn find_distances(debate: Debate, flat: Plan) -> List<Int> {
  var replies = List.filled(flat.spots.size, List<Size>())
  for id, connection in debate.connections {
    replies[risers.aim(debate, id)].extend(connection.sources)
  }

  var distances = Map<Size, Int>(), queue = Deque<Size>()
  for start in List<Size>.filled_by(replies.size, id => id).sorted_by(id => flat.spots[id].row) {
    if distances.has(start) { continue }
    distances[start] = 0
    queue.push_back(start)
    while queue.pop_front() is some(id) {
      for reply in replies[id] {
        if distances.has(reply) { continue }
        distances[reply] = distances[id] + 1
        queue.push_back(reply)
      }
    }
  }

  List.filled_by(replies.size, id => distances[id])
}

pub fn Threads.new(debate: Debate, flat: Plan, ranks: [Int], widths: [Int]) -> Threads {
  shapes = find_shapes(debate, flat, widths)
  bundle_of = find_bundles(debate, flat)
  var lanes = Map<Size, Set<Size>>()
  for spot in flat.spots { lanes.get_or_insert(spot.group, Set()).add(spot.lane) }

  var bundles = List.filled(shapes.size, Bundle {})
  for id, shape in shapes {
    edit bundle = bundles[bundle_of[id]]
    bundle.shape.add(shape)
    bundle.rank = ranks[id]
    if lanes[flat.spots[id].group].size > 1 { bundle.is_whole = false }
  }

  Threads { shapes, bundles, bundle_of, distances: find_distances(debate, flat) }
}

// Sorts the replies to one point. Those with partners in other lanes go first, to stay level with
// them. Next are those that leave room beside them, the deepest first, so that others can run
// alongside. The rest go smallest first, which keeps their lines short and few.
pub fn Threads.turn(self, id: Size, room: Int) -> (Bool, Bool, Int, Int, Int) {
  Bundle { shape, rank, is_whole } = @bundles[@bundle_of[id]]
  is_broad = shape.breadth() + point_columns > room
  (is_whole, is_broad, if is_broad { shape.card_count } else { -shape.depth }, rank, @distances[id])
}
