// Counts the lines that pass a row of each lane, while a map is stacked from the top down. A line
// passes the rows below its first end, until all its ends have rows. An objection to a connection
// passes that connection's source too, since it joins the line above that card.
import ./debate { Debate }
import ./plan { Plan }
import ./risers

data Line { lane: Size, is_hook: Bool, ends_left: Size, is_passing: Bool = false }

// How the count of lines changes when one more of this line's ends takes the row.
fn Line.change(self) -> Int {
  if @is_passing and @ends_left == 1 {
    -1
  } else if @is_hook and not @is_passing and @ends_left > 1 {
    1
  } else {
    0
  }
}

pub type Traffic {
  lines: List<Line>,
  // For each point, the lines that it's an end of.
  lines_at: Frozen<List<List<Size>>>,
  pub readonly passing: List<Int>,
}

pub fn Traffic.new(debate: Debate, plan: Plan) -> Traffic {
  var lines = List<Line>(), lines_at = List.filled(debate.points.size, List<Size>())
  for id, connection in debate.connections {
    sources = connection.sources
    lines.push(Line {
      lane: plan.spots[sources[sources.size / 2]].lane,
      is_hook: connection.depth > 0,
      ends_left: sources.size + 1,
    })

    for end in sources + [risers.aim(debate, id)] { lines_at[end].push(id) }
  }

  Traffic { lines, lines_at: Frozen.of(lines_at), passing: List.filled(plan.lanes.size, 0) }
}

// How many more lines would pass in this lane, if the point took the row.
pub fn Traffic.change_at(self, point: Size, lane: Size) -> Int {
  @lines_at[point].sum(id => if @lines[id].lane == lane { @lines[id].change() } else { 0 })
}

pub fn Traffic.place(edit self, point: Size) {
  for id in @lines_at[point] {
    edit line = @lines[id]
    change = line.change()
    line.ends_left -= 1
    if change != 0 { line.is_passing = change > 0 }
    @passing[line.lane] += change
  }
}

// Starts the lines that go down from a point, once its row is full.
pub fn Traffic.leave(edit self, point: Size) {
  for id in @lines_at[point] {
    edit line = @lines[id]
    if line.is_passing or line.ends_left == 0 { continue }
    line.is_passing = true
    @passing[line.lane] += 1
  }
}
