// Places the cards, the risers and the lanes' edges across the page, on a grid of narrow columns.
import ./debate { Debate }
import ./gutters { Track }
import ./packing { Block, Packing, Room }
import ./plan { Plan }
import ./risers { Riser }

// These are odd, so that a card has a middle column.
pub const point_columns = 11
pub const proposal_columns = 15

// The longest chain of replies that moves as one when its top or its bottom does.
const rounds = 8

// Lines can meet a card in any of its columns but the first and the last.
pub data Span { first: Int, last: Int }

pub fn Span.middle(self) -> Int { (@first + @last).floor_div(2) }

// `edges` has the column on each lane's left, and then the one on the last lane's right.
pub data Columns { cards: List<Span>, risers: List<Int>, edges: List<Int> }

// The columns between the lane's edges.
pub fn Columns.inside(self, lane: Size) -> Int { @edges[lane + 1] - @edges[lane] - 1 }

pub fn Columns.count(self) -> Int { @edges[@edges.size - 1] + 1 }

// The blocks are the cards, then the risers and then the edges. Even layers are rows, and odd ones
// are gaps.
type Board {
  debate: read Debate,
  plan: read Plan,
  risers: [Riser],
  blocks: List<Block>,
  positions: List<Int> = [],
}

fn Board.first_riser(self) -> Size { @debate.points.size }
fn Board.first_edge(self) -> Size { @debate.points.size + @risers.size }

fn Board.span(self, id: Size) -> Span {
  Span { first: @positions[id], last: @positions[id] + @blocks[id].width - 1 }
}

fn Board.middle(self, id: Size) -> Int { @span(id).middle() }

// A card grows if it needs more columns for its lines.
fn make_blocks(debate: Debate, plan: Plan, risers: [Riser]) -> List<Block> {
  var lines_above = List.filled(debate.points.size, 0)
  var lines_below = List.filled(debate.points.size, 0)
  for riser in risers {
    if riser.card_above(debate) is some(id) { lines_below[id] += 1 }
    for id in riser.sources_below(debate, plan) { lines_above[id] += 1 }
  }

  var blocks = List<Block>()
  for id, point in debate.points {
    usual = if point.is_proposal { proposal_columns } else { point_columns }
    layer = 2 * plan.spots[id].row
    blocks.push(Block {
      first_layer: layer,
      last_layer: layer,
      width: max(usual, max(lines_above[id], lines_below[id]) + 2),
    })
  }

  for riser in risers {
    blocks.push(Block {
      first_layer: 2 * riser.top_gap + 1,
      last_layer: 2 * riser.foot_gap + 1,
      width: 1,
    })
  }

  last_layer = blocks.map(block => block.last_layer).max() else 0
  blocks.grow_by(plan.lanes.size + 1, Block { first_layer: 0, last_layer, width: 1 })
  blocks
}

// The blocks that need room in a row, from left to right. That leaves out the risers that keep to
// one gap.
fn Board.first_order(self, ranks: [Int], tracks: [Track?]) -> List<Size> {
  var keyed = List<((Int, Int, Int), Size)>()
  for id, spot in @plan.spots { keyed.push(((spot.lane, ranks[id], -1), id)) }
  for at, riser in @risers {
    if riser.top_gap == riser.foot_gap { continue }
    anchor = riser.anchor(@debate, @plan)
    lane = @plan.spots[anchor].lane
    subject = @debate.connections[riser.connection].subject
    key: (Int, Int, Int) = match tracks[at] {
      some(:left(track)) => (lane, -1, track)
      some(:right(track)) => (lane, ranks.size, -track)
      none => (lane, ranks[anchor], ranks[subject])
    }

    keyed.push((key, @first_riser() + at))
  }

  for lane in 0..=@plan.lanes.size { keyed.push(((lane, -1, -1), @first_edge() + lane)) }
  keyed.sorted().map(each => each.1)
}

// Holds the chosen blocks where they are, and lets the others go anywhere between the outer edges.
fn Board.room(self, is_held: fn(Size) -> Bool) -> Room {
  end = @positions[@blocks.size - 1]
  Room {
    least: List.filled_by(@blocks.size, id => if is_held(id) { @positions[id] } else { 0 }),
    most: List.filled_by(@blocks.size, id => if is_held(id) { @positions[id] } else { end }),
  }
}

// Centers each card on its relatives, and each proposal in its lane.
fn Board.center_cards(edit self, packing: Packing, room: Room, relatives: [List<Size>]) {
  var wishes = List<Int?>.filled(@blocks.size, none)
  for id, spot in @plan.spots {
    middles = if @debate.points[id].is_proposal {
      [@middle(@first_edge() + spot.lane), @middle(@first_edge() + spot.lane + 1)]
    } else {
      relatives[id].map(other => @middle(other))
    }

    shift = if middles.is_empty() { 0 } else { middles.sum() / middles.size - @middle(id) }
    wishes[id] = @positions[id] + shift
  }

  @positions = packing.spread_within(wishes, room)
}

// Each lane is as narrow as it can be, and within it, replies gather below what they reply to.
fn Board.place_cards(edit self, packing: Packing) {
  var above = List.filled(@debate.points.size, List<Size>())
  var below = List.filled(@debate.points.size, List<Size>())
  for connection in @debate.connections {
    subject = @plan.spots[connection.subject]
    if @debate.points[connection.subject].is_proposal { continue }
    for source in connection.sources {
      if @plan.spots[source].lane == subject.lane and @plan.spots[source].row > subject.row {
        above[source].push(connection.subject)
        below[connection.subject].push(source)
      }
    }
  }

  @positions = packing.push_right(List.filled(@blocks.size, 0))
  room = @room(id => id >= @first_edge())
  @positions = packing.spread_within(List<Int?>.filled(@blocks.size, none), room)
  for _ in 0..rounds { @center_cards(packing, room, above) }
  for _ in 0..rounds { @center_cards(packing, room, below) }
  for _ in 0..rounds { @center_cards(packing, room, above) }
}

// Returns the column that a riser would like, and a number that sorts those that want the same one.
fn Board.riser_wish(self, riser: Riser) -> (Int, Int) {
  connection = @debate.connections[riser.connection]
  middles = riser.sources_below(@debate, @plan).map(id => @middle(id))
  if middles.min() is some(left) and middles.max() is some(right) {
    return ((left + right) / 2, @middle(connection.subject))
  }

  // This is one arm of a U. It keeps to the side that the other arm is on, and two such Us nest.
  card = @span(riser.anchor(@debate, @plan))
  other = if riser.kind is :stem { connection.sources[0] } else { connection.subject }
  if @middle(other) < card.middle() {
    (card.first + 2, -riser.connection)
  } else {
    (card.last - 2, riser.connection)
  }
}

// Risers that cross a row take the nearest free column. The others go where they'd like, so they
// may crowd a gap. Returns the packing of all the blocks, by which they can be parted.
fn Board.place_risers(edit self, packing: Packing) -> Packing {
  first = @first_riser()
  var wishes = List<Int?>.filled(@blocks.size, none), ties = List.filled(@blocks.size, 0)
  for at, riser in @risers {
    (column, tie) = @riser_wish(riser)
    wishes[first + at] = column
    ties[first + at] = tie
  }

  @positions = packing.spread_within(wishes, @room(id => not first <= id < @first_edge()))
  by_column = List<Size>.filled_by(@blocks.size, id => id).sorted_by(id => (@middle(id), ties[id]))
  Packing.of(@blocks, by_column)
}

// Returns the board, and the packing that `place_risers` gives.
fn place_all(
  debate: Debate,
  plan: Plan,
  risers: [Riser],
  ranks: [Int],
  tracks: [Track?],
) -> (Board, Packing) {
  var board = Board { debate, plan, risers, blocks: make_blocks(debate, plan, risers) }
  packing = Packing.of(board.blocks, board.first_order(ranks, tracks))
  board.place_cards(packing)
  crowded = board.place_risers(packing)
  (board, crowded)
}

fn Board.into_columns(take self) -> Columns {
  origin = @positions.min() else 0
  for edit position in @positions { position -= origin }
  Columns {
    cards: List.filled_by(@debate.points.size, id => @span(id)),
    risers: @positions[@first_riser()..@first_edge()],
    edges: @positions[@first_edge()..],
  }
}

// The lines in a crowded gap spread out evenly, and push the cards and the edges aside. `ranks` has
// each point's place in the order from left to right.
pub fn Columns.loose(debate: Debate, plan: Plan, risers: [Riser], ranks: [Int]) -> Columns {
  var (board, crowded) =
    place_all(debate, plan, risers, ranks, List<Track?>.filled(risers.size, none))
  board.positions = crowded.spread(board.positions)
  board.into_columns()
}

// The outer edges only move if the lines can't make way for each other between them. A riser that
// has a track keeps to it.
pub fn Columns.tight(
  debate: Debate,
  plan: Plan,
  risers: [Riser],
  ranks: [Int],
  tracks: [Track?],
) -> Columns {
  var (board, crowded) = place_all(debate, plan, risers, ranks, tracks)
  last = board.blocks.size - 1
  packed = crowded.push_right(List.filled(board.blocks.size, 0))
  board.positions[last] = max(board.positions[last], packed[last])
  board.positions =
    crowded.spread_within(board.positions.map(position => some(position)), board.room(_ => false))
  board.into_columns()
}
