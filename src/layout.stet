// Lays the whole map out in pixels. Lines turn only in the gaps between rows, where each level
// stretch has a height of its own, so no line crosses a card or runs along another.
import ./debate { Debate }
import ./grid { Grid }
import ./packing { Block, Packing }
import ./plan { LaneKind }
import ./ports { Ports, column_width, column_x }
import ./risers { Riser }

// An arrowhead needs a straight stretch below its card.
const space_below_row = 18
const space_above_row = 8
const least_gap = 30

pub const plus_radius = 8

pub data Vertex { x: Int, y: Int }
pub data Frame { x: Int, y: Int, width: Int, height: Int }
pub data Lane { kind: LaneKind, x: Int, width: Int }

// Each branch runs from a source's card to the first vertex of the stem, and the stem runs on to
// the target. Several branches make a bracket.
pub data Wire { branches: List<List<Vertex>>, stem: List<Vertex> }

pub data Layout {
  width: Int,
  height: Int,
  lanes: List<Lane>,
  cards: List<Frame>,
  wires: List<Wire>,
}

// The kinds of level stretch, in their order from the top of a gap. A head leads to the card above,
// a hook to another line, and a foot or a bracket to the sources.
table RunKind | height: Size {
  head        | 12
  hook        | 24
  foot        | 12
  bracket     | 28
}

// Of two runs of a kind that overlap, the one of lower rank is drawn higher. No other run is level
// with this one within `clearance` columns of its ends.
data Run { gap: Size, kind: RunKind, left: Int, right: Int, rank: (Int, Int), clearance: Size = 0 }

// This rank lets parallel lines turn without crossing each other.
fn turn(gap: Size, kind: RunKind, upper_x: Int, lower_x: Int) -> Run {
  rank = (1, if lower_x > upper_x { -upper_x } else { upper_x })
  Run { gap, kind, left: min(upper_x, lower_x), right: max(upper_x, lower_x), rank }
}

// Where a riser's line ends: at a card, or at the stem that it challenges. A spine ends in its
// bracket, without a turn.
fn tip_x(debate: Debate, risers: [Riser], ports: Ports, id: Size) -> Int {
  if ports.heads[id] is some(x) { return x }
  if risers[id].kind is :spine { return ports.risers[id] }
  :connection(target) =
    debate.connections[risers[id].connection].target else panic("a line to a point has a port")
  ports.risers[target]
}

fn bracket(gap: Size, left: Int, right: Int) -> Run {
  Run { gap, kind: :bracket, left, right, rank: (0, left - right) }
}

// A run is known by its position in `all`. The other lists give that for the run at the top of each
// riser, the one at the foot of each connection, and that of each rung.
type Runs {
  all: List<Run> = [],
  tops: List<Size> = [],
  feet: List<Size> = [],
  rungs: List<Size> = [],
}

fn find_runs(debate: Debate, risers: [Riser], ports: Ports) -> Runs {
  var runs = Runs {}, ends = copy ports.feet
  for id, riser in risers {
    run = turn(riser.top_gap, :head, tip_x(debate, risers, ports, id), ports.risers[id])
    depth = debate.connections[riser.connection].depth
    runs.tops.push(runs.all.size)
    runs.all.push(
      if ports.heads[id] is none {
        Run { ..run, kind: :hook, rank: (depth, run.left - run.right) }
      } else {
        run
      }
    )
    ends[riser.connection].push(ports.risers[id])
  }

  for id, xs in ends {
    gap = risers[id].foot_gap
    sorted = xs.sorted()
    left = sorted[0]
    right = sorted[sorted.size - 1]
    runs.feet.push(runs.all.size)
    runs.all.push(
      if debate.connections[id].sources.size > 1 {
        bracket(gap, left, right)
      } else if ports.feet[id].first() is some(x) {
        turn(gap, :foot, ports.risers[id], x)
      } else {
        Run { gap, kind: :foot, left, right, rank: (0, right - left) }
      }
    )
  }

  for rung in ports.rungs {
    x = ports.risers[rung.spine]
    runs.rungs.push(runs.all.size)
    runs.all.push(bracket(rung.gap, min(x, rung.feet[0]), max(x, rung.feet[rung.feet.size - 1])))
  }

  runs
}

// The height at which each row's cards begin, and that of each run.
data Levels { rows: List<Int>, runs: List<Int>, bottom: Int }

// What comes down the page for each row: its cards, a spacer, and the runs in the gap below it.
type Tier = cards | spacer | runs

// This sorts blocks from the top of the page: by row, by tier, and then by a run's kind and rank.
type SortKey = (Int, Int, Int, (Int, Int))

fn row_key(row: Int, tier: Tier) -> SortKey { (row, Int(tier), 0, (0, 0)) }
fn Run.key(self) -> SortKey { (@gap, Int(Tier.runs), Int(@kind), @rank) }

// This packs down the page, with the columns as the layers. The blocks are the runs, the rows, and
// below each row a spacer in a spare column. A line that doesn't turn takes no room.
fn find_levels(runs: [Run], row_heights: [Int], column_count: Size) -> Levels {
  var blocks = runs.map(run => Block {
    first_layer: run.left / column_width - run.clearance,
    last_layer: run.right / column_width + run.clearance,
    width: run.kind.height,
  })

  var keyed = List<(SortKey, Size)>()
  for id, run in runs {
    if run.left < run.right { keyed.push((run.key(), id)) }
  }

  // An empty row at the end closes the last gap.
  var row_ids = List<Size>()
  for row, height in row_heights + [0] {
    row_ids.push(blocks.size)
    keyed.push((row_key(row, :cards), blocks.size))
    blocks.push(Block {
      first_layer: 0,
      last_layer: column_count,
      width: space_above_row + height + space_below_row,
    })

    keyed.push((row_key(row, :spacer), blocks.size))
    blocks.push(Block {
      first_layer: column_count,
      last_layer: column_count,
      width: if row + 1 < row_heights.size { least_gap } else { 0 },
    })
  }

  packing = Packing.of(blocks, keyed.sorted().map(each => each.1))
  highest = packing.push_right(List.filled(blocks.size, 0))
  var most = copy highest
  for id, run in runs { most[id] = highest[row_ids[run.gap + 1]] }
  lowest = packing.push_left(most)
  Levels {
    rows: row_ids.map(id => highest[id] + space_above_row),
    runs: List.filled_by(
      runs.size,
      id => runs[id].kind.height / 2 + match runs[id].kind {
        :head => highest[id]
        :hook => (highest[id] + lowest[id]) / 2
        :foot | :bracket => lowest[id]
      },
    ),
    bottom: highest[row_ids[row_heights.size]],
  }
}

data Plus { run: Size, gap: Size, x: Int }

// Returns the pluses that are at one end of their bracket, where the next bracket may be close by.
// They're in order along each gap.
fn find_end_pluses(ports: Ports, runs: Runs) -> List<Plus> {
  var pluses = List<Plus>()
  for connection, run in runs.feet {
    x = ports.risers[connection]
    Run { gap, kind, left, right, .. } = runs.all[run]
    if kind == :bracket and not left < x < right { pluses.push(Plus { run, gap, x }) }
  }

  pluses.sorted_by(plus => (plus.gap, plus.x))
}

fn any_touch(pluses: [Plus], levels: Levels) -> Bool {
  for at in 1..pluses.size {
    (a, b) = (pluses[at - 1], pluses[at])
    if max((a.x - b.x).abs(), (levels.runs[a.run] - levels.runs[b.run]).abs()) < 2 * plus_radius {
      return true
    }
  }

  false
}

// The height at which the lines from the cards below a run turn. With no run, it's their top.
fn Levels.foot_y(self, runs: [Run], id: Size) -> Int {
  if runs[id].left < runs[id].right { @runs[id] } else { @rows[runs[id].gap + 1] }
}

// Runs up from the top of a card, and along to where the rest of the way begins.
fn branch(port: Vertex, rest: [Vertex]) -> List<Vertex> {
  var path: List<Vertex> = [port, Vertex { x: port.x, y: rest[0].y }]
  path.extend(rest)
  path.dedup()
  path
}

fn find_wires(
  debate: Debate,
  risers: [Riser],
  ports: Ports,
  runs: Runs,
  levels: Levels,
  row_heights: [Int],
) -> List<Wire> {
  var wires = List<Wire>()
  for id, riser in risers {
    if riser.kind is :spine { continue }
    x = ports.risers[id]
    row_below = levels.rows[riser.foot_gap + 1]
    row_above = levels.rows[riser.top_gap] + row_heights[riser.top_gap]
    foot_y = levels.foot_y(runs.all, runs.feet[riser.connection])
    meeting = Vertex { x: ports.risers[riser.connection], y: foot_y }

    var path: List<Vertex> = [Vertex { x, y: foot_y }]
    tip = tip_x(debate, risers, ports, id)
    if tip != x {
      y = levels.runs[runs.tops[id]]
      path.extend([Vertex { x, y }, Vertex { x: tip, y }])
    }

    if ports.heads[id] is not none { path.push(Vertex { x: tip, y: row_above }) }

    if riser.kind is :stem {
      branches = ports.feet[id].map(port => branch(Vertex { x: port, y: row_below }, [meeting]))
      wires.push(Wire { branches, stem: path })
    } else {
      wires[riser.connection].branches.push(path.reversed() + [meeting])
    }
  }

  for at, rung in ports.rungs {
    edit wire = wires[risers[rung.spine].connection]
    x = ports.risers[rung.spine]
    y = levels.foot_y(runs.all, runs.rungs[at])
    rest = [Vertex { x, y }, Vertex { x, y: wire.stem[0].y }, wire.stem[0]]
    for port in rung.feet {
      wire.branches.push(branch(Vertex { x: port, y: levels.rows[rung.gap + 1] }, rest))
    }
  }

  wires
}

// `card_height` is given a point and the width of its card. A row is as tall as its tallest card.
pub fn Layout.of(
  debate: Debate,
  first: Size?,
  most_width: Int,
  card_height: fn(Size, Int) -> Int,
) -> Layout {
  claim if succeeds { result.width <= most_width }

  Grid { plan, risers: upright, columns, always_clears_pluses } =
    Grid.within(debate, first, most_width)
  ports = Ports.of(debate, plan, upright, columns)

  widths = columns.cards.map(card => (card.last - card.first) * column_width)
  var row_heights = List<Int>()
  for id, spot in plan.spots {
    row_heights.grow_to(spot.row + 1, 0)
    row_heights[spot.row] = max(row_heights[spot.row], card_height(id, widths[id]))
  }

  column_count = columns.count()
  var runs = find_runs(debate, upright, ports)
  var levels = find_levels(runs.all, row_heights, column_count)

  pluses = find_end_pluses(ports, runs)
  if always_clears_pluses or any_touch(pluses, levels) {
    for plus in pluses { runs.all[plus.run].clearance = 1 }
    levels = find_levels(runs.all, row_heights, column_count)
  }

  Layout {
    width: column_count * column_width,
    height: levels.bottom,
    lanes: List.filled_by(plan.lanes.size, at => Lane {
      kind: plan.lanes[at],
      x: column_x(columns.edges[at]),
      width: (columns.edges[at + 1] - columns.edges[at]) * column_width,
    }),
    cards: List.filled_by(widths.size, id => Frame {
      x: column_x(columns.cards[id].first),
      y: levels.rows[plan.spots[id].row],
      width: widths[id],
      height: row_heights[plan.spots[id].row],
    }),
    wires: find_wires(debate, upright, ports, runs, levels, row_heights),
  }
}
