// These check a Layout before it's drawn, which is quick enough to try every case of some shapes.
// map_rules.tests has the checks that a picture shares, and the rest are of what it doesn't show.
import ./map_rules { is_on_edge }
import ./picture { Area, Place }
import ./samples { Move, Name, Sample, showcase }

fn Vertex.place(self) -> Place { Place { x: F64(@x), y: F64(@y) } }

fn Frame.area(self) -> Area {
  Area { left: F64(@x), top: F64(@y), right: F64(@x + @width), bottom: F64(@y + @height) }
}

// The stem's come first.
fn Wire.stretches(self) -> List<Area> {
  ([@stem] + @branches).flat_map(path => map_rules.stretches(path.map(vertex => vertex.place())))
}

// A branch leads from each source to the stem. That ends on its card, or well inside the first
// stretch of the stem that it challenges.
fn check_ends(connection: debate.Connection, wire: Wire, cards: [Area], lines: [List<Area>]) {
  expect wire.branches.size == connection.sources.size
  expect wire.branches.all(branch => branch.last() == wire.stem[0])
  expect connection.sources.all(
    source => wire.branches.any(branch => is_on_edge(branch[0].place(), cards[source]))
  )

  tip = wire.stem[wire.stem.size - 1].place()
  match connection.target {
    :point(target) => expect is_on_edge(tip, cards[target])
    :connection(target) => {
      stem = lines[target][0]
      expect tip.x == stem.left
        and tip.x == stem.right
        and stem.top + 8.0 < tip.y < stem.bottom - 8.0
    }
  }
}

pub fn check_layout(sample: Sample) {
  read = debate.read(sample.text())
  layout = Layout.of(read, none, Int.max_value(), (id, _) => 60 + id % 3 * 20)
  cards = layout.cards.map(card => card.area())
  lines = layout.wires.map(wire => wire.stretches())
  expect cards.size == read.points.size and lines.size == read.connections.size

  var by_name = Map<Text, Area>()
  for id, point in read.points {
    by_name[point.name] = cards[id]
    if point.is_proposal { expect layout.cards[id].y == space_above_row }
  }

  map_rules.check_places(sample, by_name)
  map_rules.check_routes(lines, cards)
  for id, wire in layout.wires { check_ends(read.connections[id], wire, cards, lines) }

  whole = Frame { x: 0, y: 0, width: layout.width, height: layout.height }.area()
  expect (cards + lines.flat_map(line => line)).all(part => whole.encloses(part))
}

test "the showcase keeps the rules" { check_layout(Sample.written(showcase.utf8_lossy())) }

test "any small debate keeps the rules" (proposals: List<Name>, moves: List<Move>) {
  check_layout(Sample.of(proposals, moves))
}

test "a deep debate keeps the rules" {
  check_layout(Sample.deep(u32(each(0..150)), size: 30, has_loops: true))
}
