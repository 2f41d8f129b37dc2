// These check the finished geometry against the rules in NOTES.md, whatever way it was reached.
import random
import ./samples { Move, Name, Sample }

// A level or upright line, as the box that it fills.
data Stretch { left: Int, top: Int, right: Int, bottom: Int }

fn stretches(path: [Vertex]) -> List<Stretch> {
  List.filled_by(path.size - 1, at => {
    (a, b) = (path[at], path[at + 1])
    expect (a.x == b.x) != (a.y == b.y)
    Stretch { left: min(a.x, b.x), top: min(a.y, b.y), right: max(a.x, b.x), bottom: max(a.y, b.y) }
  })
}

fn Wire.stretches(self) -> List<Stretch> {
  stretches(@stem) + @branches.flat_map(branch => stretches(branch))
}

fn Frame.is_entered_by(self, line: Stretch) -> Bool {
  line.left < @x + @width and @x < line.right and line.top < @y + @height and @y < line.bottom
}

fn Frame.is_touched_at(self, at: Vertex) -> Bool {
  @x < at.x < @x + @width and (at.y == @y or at.y == @y + @height)
}

// Whether two parallel lines are too close to tell apart.
fn run_together(a: Stretch, b: Stretch) -> Bool {
  (a.left == a.right) == (b.left == b.right)
    and a.left < b.right + 8
    and b.left < a.right + 8
    and a.top < b.bottom + 8
    and b.top < a.bottom + 8
}

fn check_cards(debate: Debate, layout: Layout) {
  expect layout.cards.size == debate.points.size
  for id, card in layout.cards {
    expect 0 <= card.x
      and card.x + card.width <= layout.width
      and 0 <= card.y
      and card.y + card.height <= layout.height
    box = Stretch {
      left: card.x,
      top: card.y,
      right: card.x + card.width,
      bottom: card.y + card.height,
    }

    expect not layout.cards[..id].any(other => other.is_entered_by(box))
    if debate.points[id].is_proposal { expect card.y == space_above_row }
  }
}

// If there are several of these proposals, one is wholly on each side of the point.
fn check_between(layout: Layout, id: Size, proposals: Set<Size>) {
  if proposals.size < 2 { return }
  card = layout.cards[id]
  expect proposals.any(other => layout.cards[other].x + layout.cards[other].width < card.x)
  expect proposals.any(other => card.x + card.width < layout.cards[other].x)
}

fn check_shared_points(debate: Debate, layout: Layout) {
  for id, point in debate.points {
    if point.is_proposal { continue }
    var borne_on = Set<Size>(), supported = Set<Size>()
    for connection in debate.connections {
      if connection.sources.has(id) and debate.points[connection.subject].is_proposal {
        borne_on.add(connection.subject)
        if connection.stance == :supports { supported.add(connection.subject) }
      }
    }

    check_between(layout, id, supported)
    check_between(layout, id, borne_on)
  }
}

fn check_wires(debate: Debate, layout: Layout) {
  expect layout.wires.size == debate.connections.size
  lines = layout.wires.map(wire => wire.stretches())
  for id, wire in layout.wires {
    connection = debate.connections[id]
    expect wire.branches.size == connection.sources.size
    expect wire.branches.all(branch => branch.last() == wire.stem[0])
    expect connection.sources.all(
      source => wire.branches.any(branch => layout.cards[source].is_touched_at(branch[0]))
    )

    tip = wire.stem[wire.stem.size - 1]
    match connection.target {
      :point(target) => expect layout.cards[target].is_touched_at(tip)
      :connection(target) => {
        stem = stretches(layout.wires[target].stem)[0]
        expect tip.x == stem.left and tip.x == stem.right and stem.top + 8 < tip.y < stem.bottom - 8
      }
    }

    for line in lines[id] {
      expect 0 <= line.left
        and line.right <= layout.width
        and 0 <= line.top
        and line.bottom <= layout.height
      expect not layout.cards.any(card => card.is_entered_by(line))
      expect not lines[..id].any(others => others.any(other => run_together(line, other)))
    }
  }
}

fn check_layout(text: Str) {
  read = debate.read(text)
  layout = Layout.of(read, none, Int.max_value(), (id, _) => 60 + id % 3 * 20)
  check_cards(read, layout)
  check_shared_points(read, layout)
  check_wires(read, layout)
}

const showcase: [u8] = embed "../examples/showcase.debate"

test "the showcase keeps the rules" { check_layout(showcase.utf8_lossy()) }

test "any small debate keeps the rules" (proposals: List<Name>, moves: List<Move>) {
  check_layout(Sample.of(proposals, moves).text())
}

// What a point says about one proposal.
type View = silent | supports | supports_jointly | challenges | challenges_reason | supports_reason

// Writes a point that has a view of each proposal, with a post of its own for its joint partner.
fn weigh(name: Str, views: [View]) -> Text {
  var text = "point {name}-partner: T\npoint {name}: T\n"
  for at, view in views {
    text.add(match view {
      :silent => ""
      :supports => "supports p{at}\n"
      :supports_jointly => "supports p{at} with {name}-partner\n"
      :challenges => "challenges p{at}\n"
      :challenges_reason => "challenges r{at} -> p{at}\n"
      :supports_reason => "supports r{at}\n"
    })
  }

  text
}

// Writes the proposals p0, p1 and so on, with the reasons r0, r1 and so on for them.
fn proposals_with_reasons(count: Size) -> Text {
  List.filled_by(count, at => "proposal p{at}: T\npoint r{at}: T\nsupports p{at}\n").join("")
}

// Every view is tried at every place in the order of names, so this tries every naming too.
test "any point that weighs four proposals keeps the rules" {
  views = [each(View.all), each(View.all), each(View.all), each(View.all)]
  check_layout(proposals_with_reasons(4) + weigh("x", views))
}

// These compete for which proposals are neighbors, so some have to reach past others.
test "several points that weigh six proposals keep the rules" (points: [[View; 6]; 4]) {
  var text = proposals_with_reasons(6)
  for at, views in points { text.add(weigh("x{at}", views)) }
  check_layout(text)
}

// Generated debates are mostly one big circle. These are larger, with replies several rows deep.
test "a deep debate keeps the rules" {
  var rng = random.new(each(0..150))
  proposal_count = rng.below(4)
  var text = "", chains = List<Text>()
  for id in 0..30 {
    text.add("{if id < proposal_count { "proposal" } else { "point" }} n{id}: T\n")
    for _ in 0..1 + rng.below(4) / 3 {
      target = if rng.below(5) == 0 and rng.choice(chains) is some(chain) {
        chain
      } else {
        "n{rng.below(if rng.below(12) == 0 { 30 } else { id + 1 })}"
      }

      partner = if rng.below(5) == 0 { min(id + 1 + rng.below(2), 29) } else { id }

      // The stance follows from the target, so no connection is given both.
      verb = if target.size == 2 { "supports" } else { "challenges" }
      text.add("{verb} {target} with n{partner}\n")
      chains.push("n{id} + n{partner} -> {target}")
    }
  }

  check_layout(text)
}
