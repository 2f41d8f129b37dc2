// Puts the map on a grid that's no wider than it's asked to be, by stacking its lanes if need be.
import ./columns { Columns }
import ./debate { Debate }
import ./gutters
import ./order
import ./plan { Plan }
import ./ports { column_width }
import ./risers { Riser }
import ./stacking { Stacker }

// Each try lays out the whole map, so the search for more room has fewer rounds on a larger one. It
// has one, and another for each time that the map's cards and risers go into this.
const search_budget = 40_000

pub data Grid {
  plan: Plan,
  risers: List<Riser>,
  columns: Columns,
  // Whether a plus at the end of its bracket is given room even if no two would touch.
  always_clears_pluses: Bool,
}

pub data TooNarrow { least_width: Int }

pub fn Grid.width(self) -> Int { @columns.count() * column_width }

fn Grid.flat(debate: Debate, take plan: Plan, ranks: [Int]) -> Grid {
  upright = risers.find(debate, plan)
  columns = Columns.loose(debate, plan, upright, ranks)
  Grid { plan, risers: upright, columns, always_clears_pluses: false }
}

// A stacked map has long lines and little width to spare. So apart from its cards' rows, it differs
// from a flat one in the four ways below, and in no others.
fn Grid.stacked(debate: Debate, take plan: Plan, ranks: [Int]) -> Grid {
  // The top of a line may be many rows up, so an objection joins it near the objection's own card.
  var upright = risers.find(debate, plan)
  risers.lower_hooks(debate, edit upright)

  // Lines among the cards would widen a stacked lane, so they run along its sides.
  tracks = gutters.assign(debate, plan, upright, ranks)

  // If a crowded gap spread out freely, a width that has room for its lines could be refused.
  columns = Columns.tight(debate, plan, upright, ranks, tracks)

  // A stacked bracket often has one member in its top row, which puts its plus at one end.
  Grid { plan, risers: upright, columns, always_clears_pluses: true }
}

// How much the grid is stacked: its last row, and then the sum of all its cards' rows.
fn Grid.depth(self) -> (Int, Int) {
  rows = @plan.spots.map(spot => Int(spot.row))
  (rows.max() else 0, rows.sum())
}

// Gives a lane one more column of room. Its last step gives it none, which unstacks it.
data Step { lane: Size, room: Int? }

// Returns the steps from the single file toward the flat one. Lanes first get the room that
// their lines take anyway, and then more in proportion to their cards, so that they end about
// level.
fn find_steps(flat: Grid, single_file: Grid, widths: [Int]) -> List<Step> {
  var loads = List.filled(flat.plan.lanes.size, 0)
  for id, spot in flat.plan.spots {
    if spot.row > 0 or flat.plan.lanes[spot.lane] == :other { loads[spot.lane] += widths[id] }
  }

  var keyed = List<((Bool, F64), Step)>()
  for lane, load in loads {
    (least, most) = (single_file.columns.inside(lane), flat.columns.inside(lane))
    for room in columns.point_columns..=most {
      share = F64(room) / F64(if room > least { load + 1 } else { least })
      keyed.push(
        ((room > least, share), Step { lane, room: if room < most { room } else { none } })
      )
    }
  }

  // The last step would leave no lane stacked, and the flat grid is known to be too wide.
  keyed.sorted_by(each => each.0).map(each => each.1).first_items(keyed.size - 1)
}

fn after_steps(rooms: [Int?], steps: [Step]) -> List<Int?> {
  var after = copy rooms
  for step in steps { after[step.lane] = step.room }
  after
}

fn card_widths(grid: Grid) -> List<Int> {
  grid.columns.cards.map(card => card.last - card.first + 1)
}

fn no_room(plan: Plan) -> List<Int?> { List<Int?>.filled(plan.lanes.size, 0) }

// The ways to stack a flat grid. In `single_file`, each lane is one card across.
data Search {
  debate: read Debate,
  ranks: [Int],
  stacker: Stacker,
  single_file: Grid,
  steps: List<Step>,
}

fn Search.new(debate: Debate, flat: Grid, ranks: [Int]) -> Search {
  widths = card_widths(flat)
  stacker = Stacker(debate, flat.plan, ranks, widths)
  single_file = Grid.stacked(debate, stacker.plan(no_room(flat.plan)), ranks)
  steps = find_steps(flat, single_file, widths)
  Search { debate, ranks, stacker, single_file, steps }
}

// Each round finds by halving how many steps can be taken, and drops the lane that can't take the
// next. More room doesn't always make a wider or a shorter map, so every try is measured, and the
// best one that fits is kept.
fn Search.widen(self, start: Grid, most_width: Int) -> Grid {
  claim if start.width() <= most_width { result.width() <= most_width }

  var rooms = no_room(start.plan), steps = copy @steps, best = start
  for _ in 0..=search_budget / (best.plan.spots.size + best.risers.size) {
    var fitting = 0, too_many = steps.size + 1
    while fitting + 1 < too_many {
      count = (fitting + too_many) / 2
      grid = Grid.stacked(@debate, @stacker.plan(after_steps(rooms, steps[..count])), @ranks)
      if grid.width() > most_width {
        too_many = count
      } else {
        fitting = count
        if grid.depth() <= best.depth() { best = grid }
      }
    }

    Step { lane: full, .. } = steps.get(fitting) else break
    rooms = after_steps(rooms, steps[..fitting])
    steps = steps[fitting..].filter(step => step.lane != full)
  }

  best
}

// Another stacking may need fewer lines side by side, so fitting a grid to its own width can make
// it narrower. This goes on until it doesn't, so that a refusal never names more than is drawn.
fn Search.tightest(self) -> Grid {
  claim result.width() <= @single_file.width()
  claim @widen(result, result.width()).width() == result.width()

  var grid = @single_file
  loop {
    invariant grid.width() <= @single_file.width()

    fitted = @widen(grid, grid.width())
    if fitted.width() == grid.width() { return grid }
    grid = fitted
  }
}

// The narrowest of the flat grid, the single file and the tightest stacked one.
pub spec fn least_width(debate: Debate, first: Size?) -> Int {
  plan = Plan.of(debate, first)
  ranks = order.ranks(debate, plan)
  flat = Grid.flat(debate, plan, ranks)
  search = Search(debate, flat, ranks)
  min(flat.width(), min(search.single_file.width(), search.tightest().width()))
}

pub fn Grid.within(debate: Debate, first: Size?, most_width: Int) -> Grid {
  claim if succeeds { result.width() <= most_width }
  claim fails == (most_width < least_width(debate, first))
  claim if fails TooNarrow { least_width: named } { named == least_width(debate, first) }

  plan = Plan.of(debate, first)
  ranks = order.ranks(debate, plan)
  flat = Grid.flat(debate, plan, ranks)
  if flat.width() <= most_width { return flat }

  search = Search(debate, flat, ranks)
  if search.single_file.width() <= most_width {
    return search.widen(search.single_file, most_width)
  }

  // This isn't widened, since it has been already. `tightest` begins by widening the single file to
  // its own width, which is more than there is here, and never takes a deeper grid after that.
  tightest = search.tightest()
  if tightest.width() > most_width {
    fail TooNarrow { least_width: min(flat.width(), tightest.width()) }
  }

  tightest
}
