// In a stacked lane, the risers that cross a row keep to its two sides. If they ran among the
// cards, each could push a card in another row aside, and the lane would be wider than any of its
// rows.
import ./debate { Debate }
import ./plan { Plan }
import ./risers { Riser, aim }

// Tracks are counted from the lane's edge inward.
pub type Track = left(Size) | right(Size)

// For each card, whether it's in the left half of its lane's row. A middle card is.
fn find_left_halves(plan: Plan, ranks: [Int]) -> List<Bool> {
  var rows = Map<(Size, Size), List<Size>>()
  for id, spot in plan.spots { rows.get_or_insert((spot.lane, spot.row), []).push(id) }

  var is_left = List.filled(ranks.size, false)
  for _, cards in rows {
    for at, id in cards.sorted_by(card => ranks[card]) { is_left[id] = 2 * at < cards.size }
  }

  is_left
}

// Gives tracks to risers that come lowest foot first. It uses as few as it can, and a riser that
// lies within the span of another is inside it, so the two don't cross.
fn share_tracks(risers: [Riser]) -> List<Size> {
  var free = Heap<Size>(), busy = Heap<(Size, Size)>(), tracks = List<Size>()
  for riser in risers {
    while busy.peek() is some((top_gap, track)) and top_gap > riser.foot_gap {
      free.push(track, (a, b) => a < b)
      busy.pop((a, b) => a > b)
    }

    chosen = free.pop((a, b) => a < b) else busy.size
    busy.push((riser.top_gap, chosen), (a, b) => a > b)
    tracks.push(chosen)
  }

  tracks
}

// A card that's where the riser's line goes next.
fn goal_of(debate: Debate, plan: Plan, risers: [Riser], riser: Riser) -> Size {
  if riser.kind is :spine {
    risers[riser.connection].anchor(debate, plan)
  } else {
    aim(debate, riser.connection)
  }
}

// Returns each riser's track, which is none if it crosses no row or its lane isn't stacked. A riser
// takes the side that its line is heading for, or else the one that's nearer its card.
pub fn assign(debate: Debate, plan: Plan, risers: [Riser], ranks: [Int]) -> List<Track?> {
  var tracks = List<Track?>.filled(risers.size, none)
  left_halves = find_left_halves(plan, ranks)
  var gutters = Map<(Size, Bool), List<((Int, Int, Int), Size)>>()
  for id, riser in risers {
    anchor = riser.anchor(debate, plan)
    lane = plan.spots[anchor].lane
    if riser.top_gap == riser.foot_gap or not plan.stacked_lanes.has(lane) { continue }
    goal = plan.spots[goal_of(debate, plan, risers, riser)].lane
    is_left = if goal == lane { left_halves[anchor] } else { goal < lane }
    key = (-riser.foot_gap, riser.top_gap, if is_left { ranks[anchor] } else { -ranks[anchor] })
    gutters.get_or_insert((lane, is_left), []).push((key, id))
  }

  for (_, is_left), keyed in gutters {
    ids = keyed.sorted().map(each => each.1)
    for at, track in share_tracks(ids.map(id => risers[id])) {
      tracks[ids[at]] = if is_left { :left(track) } else { :right(track) }
    }
  }

  tracks
}

test "risers that don't meet share a track, and a shorter one is inside a longer" {
  spans: List<(Size, Size)> = [(0, 9), (7, 8), (5, 7), (3, 4), (1, 2)]
  upright =
    spans.map(((top_gap, foot_gap)) => Riser { connection: 0, kind: :stem, top_gap, foot_gap })
  expect share_tracks(upright) == [0, 1, 2, 1, 1]
}
