// Checks a finished SVG against the rules in NOTES.md. It compares the picture with the sample that
// was posted, and never looks at the program's Debate or Layout.
import ./picture { Area, Element, Place }
import ./samples { Link, Sample }
import ./style_sheet { Sheet }

// Every line starts at this distance from the same side of the frame.
fn check_direction(paragraph: Element, is_from_right: Bool, frame: Area, inset: F64) {
  expect paragraph.is_set_from_right() == is_from_right
  for line in paragraph.children {
    area = line.area()
    expect inset == if is_from_right { frame.right - area.right } else { area.left - frame.left }
  }
}

// The headings, the map and the legend come one below another, and are all in view.
fn check_page(sample: Sample, page: Element) {
  paper = page.only("page")
  view = paper.area()
  expect page.attributes["viewBox"] == "{view.left} {view.top} {view.right} {view.bottom}"
  expect page.attributes["width"] == "{view.right}" and page.attributes["height"] == "{view.bottom}"
  expect page.area() == view

  parts = page.children.filter(child => child.tag is "text" | "g")
  expect parts.size == 4 and paper.order < parts[0].order
  for at in 1..parts.size { expect parts[at - 1].area().bottom < parts[at].area().top }
  check_direction(parts[0], samples.expects_right_to_left(sample.title else ""), view, 38.0)
  check_direction(parts[1], false, view, 38.0)
}

// Wrapping may drop a space or break a word, so this leaves the spaces out.
fn letters(paragraph: Element) -> Text {
  paragraph.children.map(line => line.text).join("").replace(" ", "")
}

fn check_card(sample: Sample, name: Str, status: Str, card: Element) {
  label = status.upper_ascii() + if sample.proposals.has(name) { " PROPOSAL" } else { "" }
  byline: Text = if sample.authors.get(name) is some(author) { "{name}·{author}" } else { name }
  expect card.has_class(status) and card.only("status").text == label
  expect letters(card.only("words")) == sample.text_of(name).replace(" ", "")
  expect letters(card.only("muted")) == byline.replace(" ", "")
  expect card.all_of("note").is_empty() == (status == "standing")
  expect card.all_of("membership").map(letters).sorted()
    == sample.expected_memberships(name).map(text => text.replace(" ", "")).sorted()

  (paper, band) = (card.only("paper"), card.only("band"))
  frame = paper.area()
  expect card.area() == frame and card.only("outline").area() == frame and paper.order < band.order
  for part in [card.only("icon"), card.only("status")] {
    expect band.area().encloses(part.area()) and band.order < part.order
  }

  is_from_right = samples.expects_right_to_left(sample.text_of(name))
  for part in card.children {
    check_direction(part, is_from_right and part.has_class("words"), frame, 12.0)
  }

  // Each line of text is clear of the edges, and of what's above it.
  var above = band.area()
  for line in card.children.flat_map(child => child.children) {
    area = line.area()
    expect frame.grown(-4.0).encloses(area)
      and above.bottom <= area.top
      and paper.order < line.order
    above = area
  }
}

// Returns where each point's card is.
fn check_cards(sample: Sample, statuses: Map<Text, Text>, map: Element) -> Map<Text, Area> {
  cards = map.all_of("card")
  expect cards.size == sample.names.size
  var areas = Map<Text, Area>()
  for name in sample.names {
    card = picture.card_named(cards, name)
    check_card(sample, name, statuses[name], card)
    areas[name] = card.area()
  }

  areas
}

// A lane is painted below the cards and lines, and its label is clear of the cards.
fn check_lanes(map: Element, cards: Map<Text, Area>) {
  lanes = map.all_of("lane")
  for child in map.children {
    if child.tag == "g" {
      expect lanes.all(lane => lane.order < child.order)
    } else if not child.has_class("lane") {
      expect not cards.any((_, card) => card.overlaps(child.area()))
    }
  }

  for _, card in cards {
    expect lanes.is_empty() or lanes.count(lane => lane.area().encloses(card)) == 1
  }
}

// Whatever proposal lies among those that shared reasons link is one of them.
fn check_linked(sample: Sample, cards: Map<Text, Area>) {
  for proposal in Set.of(sample.proposals) {
    linked = sample.linked_proposals(proposal)
    extent = Area.around(linked.map(name => cards[name].center()))
    expect Set.of(sample.proposals.filter(name => cards[name].overlaps(extent))) == linked
  }
}

// If these lead to several proposals, one of those is wholly on each side of the card.
fn check_between(sample: Sample, card: Area, links: [Link], cards: Map<Text, Area>) {
  proposals = Set.of(links.map(link => link.subject()).filter(name => sample.proposals.has(name)))
  if proposals.size < 2 { return }
  expect proposals.any(name => cards[name].right < card.left)
  expect proposals.any(name => card.right < cards[name].left)
}

// The cards are clear of each other, and the proposals have the top row. A point lies between the
// proposals that it supports, and between all that it bears on, even as an objection.
pub fn check_places(sample: Sample, cards: Map<Text, Area>) {
  areas = cards.values()
  for at, area in areas {
    expect not areas[..at].any(other => other.overlaps(area.grown(4.0)))
  }

  first = sample.proposals.first() else return
  top_row = cards[first]
  for name, card in cards {
    if sample.proposals.has(name) {
      expect card.top == top_row.top and card.bottom == top_row.bottom
      continue
    }

    expect top_row.bottom < card.top
    own = sample.links.filter(link => link.sources.has(name))
    check_between(sample, card, own.filter(link => link.is_support), cards)
    check_between(sample, card, own, cards)
  }

  check_linked(sample, cards)
}

// The chosen proposal is in the leftmost lane, and wholly to the left of every other proposal.
fn check_first(sample: Sample, map: Element, cards: Map<Text, Area>) {
  first = sample.first else return
  expect sample.proposals.all(name => name == first or cards[first].right < cards[name].left)
  lanes = map.all_of("lane").sorted_by(lane => lane.area().left)
  expect lanes[0].has_class("proposal") and lanes[0].area().encloses(cards[first])
}

pub fn stretches(stroke: [Place]) -> List<Area> {
  List.filled_by(stroke.size - 1, at => {
    expect (stroke[at].x == stroke[at + 1].x) != (stroke[at].y == stroke[at + 1].y)
    Area.around(stroke[at..at + 2])
  })
}

fn is_upright(stretch: Area) -> Bool { stretch.left == stretch.right }

// Whether two parallel lines are too close to tell apart.
fn run_together(a: Area, b: Area) -> Bool {
  is_upright(a) == is_upright(b) and a.grown(8.0).overlaps(b)
}

// `lines` has the stretches of each connection. None enters a card, or merges with another's.
pub fn check_routes(lines: [List<Area>], cards: [Area]) {
  var earlier = List<Area>()
  for line in lines {
    for stretch in line {
      expect not cards.any(card => card.overlaps(stretch))
      expect not earlier.any(other => run_together(stretch, other))
    }

    earlier.extend(line)
  }
}

pub fn is_on_edge(place: Place, card: Area) -> Bool {
  card.left < place.x < card.right and (place.y == card.top or place.y == card.bottom)
}

// One connection as it's drawn. Only joint reasons have legs.
data Arrow { link: Link, line: List<Place>, legs: List<List<Place>>, tip: List<Place> }

fn Arrow.of(link: Link, status: Str, wires: [Element]) -> Arrow {
  wire = picture.wire_named(wires, link.name())
  expect wire.has_class(link.verb()) and wire.has_class(status)

  lines = wire.only("line").strokes
  legs = wire.all_of("bracket").flat_map(bracket => bracket.strokes)
  expect lines.size == 1
    and wire.all_of("casing").flat_map(casing => casing.strokes) == lines + legs
  Arrow { link, line: lines[0], legs, tip: wire.only("tip").strokes[0] }
}

fn Arrow.stretches(self) -> List<Area> { stretches(@line) + @legs.flat_map(leg => stretches(leg)) }

// Returns the place that's this far beyond the point of the tip, the way that it's pointing.
fn Arrow.ahead(self, distance: F64) -> Place {
  (point, center) = (@tip[0], Area.around(@tip).center())
  scale = distance / ((point.x - center.x).abs() + (point.y - center.y).abs())
  Place {
    x: point.x + ((point.x - center.x) * scale).round(),
    y: point.y + ((point.y - center.y) * scale).round(),
  }
}

// It starts from each of its sources and no other card, and a bracket's legs all set out from its
// line.
fn Arrow.check_start(self, cards: Map<Text, Area>) {
  starts: List<Place> = if @legs.is_empty() {
    [@line[0]]
  } else {
    @legs.map(leg => leg[leg.size - 1])
  }

  expect starts.size == @link.sources.size and @legs.size != 1
  expect @link.sources.all(name => starts.any(start => is_on_edge(start, cards[name])))
  expect @legs.all(leg => leg[0] == @line[0])
}

// The tip is a triangle or a diamond, and the line ends inside it, straight behind its point. If
// the line's last corner is that close too, it comes in from the side.
fn Arrow.check_tip(self) {
  expect @tip.size == if @link.is_support { 3 } else { 4 }
  end = Area.around(@line.last_items(1))
  expect Area.around(@tip).overlaps(end)
    and Area.around([@ahead(-7.0), @ahead(-10.0)]).encloses(end)
  expect not Area.around(@line.last_items(2)).encloses(Area.around([@ahead(-6.0)]))
}

// Returns the marks of this class that have the connection's color.
fn marks_like(marks: [Element], link: Link, status: Str, class: Str) -> List<Element> {
  marks
    .filter(group => group.has_class(link.verb()) and group.has_class(status))
    .flat_map(group => group.all_of(class))
}

// Returns where the connection's ring or plus is. It has to be centered on this place.
fn find_mark(marks: [Element], link: Link, status: Str, class: Str, place: Place) -> Area {
  found = marks_like(marks, link, status, class)
    .map(mark => mark.area())
    .filter(area => area.center() == place)
  expect found.size == 1
  found[0]
}

// Returns where the stud on the end of this leg is. It has to be much wider than the leg.
fn find_stud(studs: [Element], leg: [Place]) -> Area {
  end = Area.around(leg.last_items(1))
  base = Area { ..end, left: end.left - 5.0, right: end.right + 5.0 }
  found = studs.map(stud => stud.area()).filter(area => area.encloses(base))
  expect found.size == 1 and found[0].bottom - found[0].top >= 8.0
  found[0]
}

// A tip, a ring, a plus or a stud, and the connections whose lines may touch it.
data Symbol { area: Area, owners: List<Text>, is_before_ring: Bool = false }

// An objection crosses each upright line on the way to its ring, and may do so with its tip.
fn Symbol.is_crowded_by(self, stretch: Area) -> Bool {
  @area.overlaps(stretch) and not (@is_before_ring and is_upright(stretch))
}

fn check_clearance(arrows: [Arrow], symbols: [Symbol], cards: [Area]) {
  for at, symbol in symbols {
    expect not cards.any(card => card.overlaps(symbol.area))
    expect symbols[..at].filter(other => other.area.overlaps(symbol.area)) == []
  }

  for arrow in arrows {
    name = arrow.link.name()
    foreign = symbols.filter(symbol => not symbol.owners.has(name))
    for stretch in arrow.stretches() {
      expect foreign.filter(symbol => symbol.is_crowded_by(stretch)) == []
    }
  }
}

fn check_arrows(sample: Sample, statuses: Map<Text, Text>, map: Element, cards: Map<Text, Area>) {
  wires = map.all_of("wire")
  marks = map.children.filter(group => group.children.any(child => child.tag == "circle"))
  expect wires.size == sample.links.size
  expect map.all_of("joint").size == sample.links.count(link => link.sources.size > 1)
  expect map.all_of("ring").size == sample.links.count(link => not cards.has(link.target))
  expect marks.all(mark => wires.all(wire => wire.order < mark.order))

  arrows = sample.links.map(link => Arrow.of(link, statuses[link.name()], wires))
  expect map.all_of("stud").size == arrows.sum(arrow => arrow.legs.size)
  var symbols = List<Symbol>()
  for arrow in arrows {
    (link, name) = (arrow.link, arrow.link.name())
    arrow.check_start(cards)
    arrow.check_tip()
    symbols.push(Symbol {
      area: Area.around(arrow.tip),
      owners: [name],
      is_before_ring: not cards.has(link.target),
    })

    if link.sources.size > 1 {
      joint = find_mark(marks, link, statuses[name], "joint", arrow.line[0])
      expect joint.encloses(find_mark(marks, link, statuses[name], "plus", arrow.line[0]))
      symbols.push(Symbol { area: joint, owners: [name] })
      studs = marks_like(marks, link, statuses[name], "stud")
      for leg in arrow.legs {
        symbols.push(Symbol { area: find_stud(studs, leg), owners: [name] })
      }
    }

    if arrows.first_where(other => other.link.name() == link.target) is some(target) {
      // The tip touches a ring, and the challenged line runs right through that ring's center.
      center = arrow.ahead(5.0)
      ring = find_mark(marks, link, statuses[name], "ring", center)
      expect ring == Area.around([center]).grown(5.0)
      diameter = Area { ..ring, left: center.x, right: center.x }
      expect stretches(target.line).any(stretch => stretch.encloses(diameter))
      symbols.push(Symbol { area: ring, owners: [name, link.target] })
    } else {
      expect is_on_edge(arrow.ahead(1.0), cards[link.target])
    }
  }

  check_routes(arrows.map(arrow => arrow.stretches()), cards.values())
  check_clearance(arrows, symbols, cards.values())
}

fn status_of(wire: Element) -> Text {
  ["standing", "answered", "unresolved"].first_where(status => wire.has_class(status))
    else panic("a line has no status")
}

fn dashes(sheet: Sheet, wire: Element, part: Str) -> Text? {
  sheet.style_of([wire, wire.only(part)]).get("stroke-dasharray")
}

// Every part of a connection has the dashes that the legend gives its status, and no other status
// has those. A support and a challenge never share a color.
fn check_looks(page: Element, map: Element) {
  sheet = Sheet.of(page)
  keys = page.only("legend").all_of("wire").map(key => (status_of(key), dashes(sheet, key, "line")))
  var is_support_by_color = Map<Text, Bool>()
  for wire in map.all_of("wire") {
    color = sheet.style_of([wire]).get("color") else panic("a line has no color")
    is_support = wire.has_class("supports")
    expect is_support_by_color.get_or_insert(color, is_support) == is_support
    for part in ["line", "bracket"].filter(class => not wire.all_of(class).is_empty()) {
      drawn = dashes(sheet, wire, part)
      expect Set.of(keys.filter(key => key.1 == drawn).map(key => key.0)).keys()
        == [status_of(wire)]
    }
  }
}

fn check_legend_entries(legend: Element) {
  entries = legend.children.map(entry => entry.area())
  expect entries.size == 6
  for at, entry in entries { expect not entries[..at].any(other => other.overlaps(entry)) }
}

fn check_legend_studs(legend: Element) {
  (legs, studs) = (legend.only("bracket").strokes, legend.all_of("stud"))
  expect studs.size == legs.size
  for leg in legs { _ = find_stud(studs, leg) }
}

// A card shows its note, and a line has its own as a tooltip.
fn check_notes(sample: Sample, statuses: Map<Text, Text>, map: Element) {
  for card in map.all_of("card") {
    if sample.expected_note(statuses, card.attributes["id"].trim_prefix("point-")) is some(note) {
      expect letters(card.only("note")) == note.replace(" ", "")
    }
  }

  tooltips = sample.links.map(
    link => "{link.name()}: {sample.expected_note(statuses, link.name()) else "holds"}"
  )
  expect map.all_of("wire").map(wire => wire.children[0].text).sorted() == tooltips.sorted()
}

pub fn check(sample: Sample, source: Str) {
  page = picture.read(source)
  check_page(sample, page)

  map = page.drawing()
  statuses = sample.expected_statuses()
  cards = check_cards(sample, statuses, map)
  check_lanes(map, cards)
  check_places(sample, cards)
  check_first(sample, map, cards)
  check_arrows(sample, statuses, map, cards)
  check_looks(page, map)
  check_legend_entries(page.only("legend"))
  check_legend_studs(page.only("legend"))
  check_notes(sample, statuses, map)
}
