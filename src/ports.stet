// Chooses exactly where each line meets a card, and keeps lines in one column from merging.
import ./columns { Columns, Span }
import ./debate { Debate }
import ./packing { Block, Packing, Room }
import ./plan { Plan }
import ./risers { Riser }

pub const column_width = 20

// Between a row and a gap, one line may come down a column while another comes up it. The lower one
// then runs this many pixels to the side of the upper.
const sidestep = 8

// Where a stacked bracket leaves the tops of the cards in one of its lower rows.
pub data Rung { spine: Size, gap: Size, feet: List<Int> }

// These are distances from the left, in pixels.
pub data Ports {
  // For each riser, where it stands, and where it meets the card above, if it does.
  risers: List<Int>,
  heads: List<Int?>,
  // For each connection, where it leaves the tops of the cards below its foot, from left to right.
  feet: List<List<Int>>,
  rungs: List<Rung>,
}

pub fn column_x(column: Int) -> Int { column * column_width + column_width / 2 }

data Request { riser: Size, column: Int }

// Gives each request a column of its own on the card, as near as it can to the one that it asks
// for.
fn share_edge(card: Span, requests: [Request]) -> List<Request> {
  count = requests.size
  order = List<Size>.filled_by(count, at => at).sorted_by(at => requests[at].column)
  packing = Packing.of(List.filled(count, Block { first_layer: 0, last_layer: 0, width: 1 }), order)
  room = Room { least: List.filled(count, card.first + 1), most: List.filled(count, card.last - 1) }
  granted = packing.spread_within(requests.map(request => some(request.column)), room)
  List.filled_by(count, at => Request { ..requests[at], column: granted[at] })
}

// For each card, the stems and spines that start from its top.
fn request_feet(
  debate: Debate,
  plan: Plan,
  risers: [Riser],
  columns: Columns,
) -> List<List<Request>> {
  var requests = List.filled(debate.points.size, List<Request>())
  for riser, upright in risers {
    below = upright.sources_below(debate, plan)
      .sorted_by(id => (plan.spots[id].row, columns.cards[id].first))
    for sources in below.chunks_by(id => plan.spots[id].row) {
      for at, id in sources {
        // A bracket reaches around the outside of its cards.
        card = columns.cards[id]
        column = if sources.size == 1 {
          columns.risers[riser]
        } else if at == 0 {
          card.first + 1
        } else if at == sources.size - 1 {
          card.last - 1
        } else {
          card.middle()
        }

        requests[id].push(Request { riser, column })
      }
    }
  }

  requests
}

pub fn Ports.of(debate: Debate, plan: Plan, risers: [Riser], columns: Columns) -> Ports {
  var head_requests = List.filled(debate.points.size, List<Request>())
  for id, riser in risers {
    if riser.card_above(debate) is some(card) {
      head_requests[card].push(Request { riser: id, column: columns.risers[id] })
    }
  }

  // Which riser comes down each column from the row above a gap.
  var from_row = Map<(Int, Int), Size>(), heads = List<Int?>.filled(risers.size, none)
  for id, requests in head_requests {
    for port in share_edge(columns.cards[id], requests) {
      from_row[(plan.spots[id].row, port.column)] = port.riser
      heads[port.riser] = column_x(port.column)
    }
  }

  // Which riser ends in each column of a gap.
  var from_gap = Map<(Int, Int), Size>(), riser_xs = List<Int>()
  for id, riser in risers {
    column = columns.risers[id]
    is_taken = from_row.get((riser.top_gap, column)) is some(other) and other != id
    riser_xs.push(column_x(column) + if is_taken { sidestep } else { 0 })
    from_gap[(riser.foot_gap, column)] = id
  }

  var feet = List.filled(debate.connections.size, List<Int>())
  var rungs = Map<(Size, Size), List<Int>>()
  for id, requests in request_feet(debate, plan, risers, columns) {
    for port in share_edge(columns.cards[id], requests) {
      x = column_x(port.column)
      gap = plan.spots[id].row - 1
      foot = match from_gap.get((gap, port.column)) {
        some(other) if other == port.riser => riser_xs[other]
        some(other) if riser_xs[other] == x => x + sidestep
        else => x
      }

      if risers[port.riser].kind is :spine {
        rungs.get_or_insert((port.riser, gap), []).push(foot)
      } else {
        feet[port.riser].push(foot)
      }
    }
  }

  for edit xs in feet { xs.sort() }
  Ports {
    risers: riser_xs,
    heads,
    feet,
    rungs: rungs.map((key, xs) => Rung { spine: key.0, gap: key.1, feet: xs.sorted() }),
  }
}

test "lines share a card's edge" {
  requests = [50, 0, 50].map(column => Request { riser: 0, column })
  expect share_edge(Span { first: 10, last: 20 }, requests).map(port => port.column) == [18, 11, 19]
}
