// Counts the lines that pass the next row of each lane, while a map is stacked from the top down. A
// line passes once some of its ends have rows, until they all do.
import ./debate { Debate }
import ./plan { Plan }
import ./risers

data Line { lane: Size, end_count: Size, placed_count: Size = 0 }

pub type Traffic {
  lines: List<Line>,
  // For each point, the lines that it's an end of.
  lines_at: Frozen<List<List<Size>>>,
  pub readonly passing: List<Int>,
}

pub fn Traffic.new(debate: Debate, plan: Plan) -> Traffic {
  var lines = List<Line>(), lines_at = List.filled(debate.points.size, List<Size>())
  for id, connection in debate.connections {
    sources = connection.sources
    lines.push(Line {
      lane: plan.spots[sources[sources.size / 2]].lane,
      end_count: sources.size + 1,
    })

    for end in sources + [risers.aim(debate, id)] { lines_at[end].push(id) }
  }

  Traffic { lines, lines_at: Frozen.of(lines_at), passing: List.filled(plan.lanes.size, 0) }
}

// How many of the lines that pass in this lane would stop at the point, if it took the next row.
pub fn Traffic.ending_at(self, point: Size, lane: Size) -> Int {
  @lines_at[point].count(id => {
    line = @lines[id]
    line.lane == lane and line.placed_count + 1 == line.end_count
  })
}

pub fn Traffic.place(edit self, point: Size) {
  for id in @lines_at[point] {
    edit line = @lines[id]
    line.placed_count += 1
    if line.placed_count == 1 { @passing[line.lane] += 1 }
    if line.placed_count == line.end_count { @passing[line.lane] -= 1 }
  }
}

test "a bracket is one line, which passes until its last member has a row" {
  read = debate.read("point a: A\nsupports p with b\npoint b: B\nproposal p: P")
  var traffic = Traffic(read, Plan.of(read))
  traffic.place(2)
  expect traffic.passing == [1] and traffic.ending_at(0, 0) == 0
  traffic.place(0)
  expect traffic.passing == [1] and traffic.ending_at(1, 0) == 1
  traffic.place(1)
  expect traffic.passing == [0]
}
