// Puts the map on a grid that's no wider than it's asked to be, by stacking its lanes if need be.
import ./columns { Columns }
import ./debate { Debate }
import ./order
import ./plan { Plan }
import ./ports { column_width }
import ./risers { Riser }
import ./stacking { Stacker }

pub data Grid { plan: Plan, risers: List<Riser>, columns: Columns }
pub data TooNarrow { least_width: Int }

pub fn Grid.width(self) -> Int { @columns.count() * column_width }

fn Grid.of(debate: Debate, take plan: Plan, ranks: [Int]) -> Grid {
  upright = risers.find(debate, plan)
  columns = Columns.of(debate, plan, upright, ranks)
  Grid { plan, risers: upright, columns }
}

pub fn Grid.within(debate: Debate, most_width: Int) -> Grid {
  plan = Plan.of(debate)
  ranks = order.ranks(debate, plan)
  flat = Grid.of(debate, plan, ranks)
  if flat.width() <= most_width { return flat }

  narrowest = Grid.of(debate, Stacker(debate, flat.plan, ranks).plan(), ranks)
  if narrowest.width() > most_width {
    fail TooNarrow { least_width: min(flat.width(), narrowest.width()) }
  }

  narrowest
}
