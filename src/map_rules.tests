// Checks a finished SVG against the rules in NOTES.md. It compares the picture with the sample that
// was posted, and never looks at the program's Debate or Layout.
import ./picture { Area, Element }
import ./samples { Sample }

// The headings, the map and the legend come one below another, and are all in view.
fn check_page(page: Element) {
  paper = page.only("page")
  view = paper.area()
  expect page.attributes["viewBox"] == "{view.left} {view.top} {view.right} {view.bottom}"
  expect page.attributes["width"] == "{view.right}" and page.attributes["height"] == "{view.bottom}"
  expect page.area() == view

  parts = page.children.filter(child => child.tag is "text" | "g")
  expect parts.size == 4 and paper.order < parts[0].order
  for at in 1..parts.size { expect parts[at - 1].area().bottom < parts[at].area().top }
}

// Wrapping may drop a space or break a word, so this leaves the spaces out.
fn letters(paragraph: Element) -> Text {
  paragraph.children.map(line => line.text).join("").replace(" ", "")
}

fn check_card(sample: Sample, name: Str, status: Str, card: Element) {
  label = status.upper_ascii() + if sample.proposals.has(name) { " PROPOSAL" } else { "" }
  byline: Text = if sample.authors.get(name) is some(author) { "{name}·{author}" } else { name }
  expect card.has_class(status) and card.only("status").text == label
  expect letters(card.only("words")) == sample.text_of(name).replace(" ", "")
  expect letters(card.only("muted")) == byline.replace(" ", "")
  expect card.all_of("note").is_empty() == (status == "standing")

  (paper, band) = (card.only("paper"), card.only("band"))
  frame = paper.area()
  expect card.area() == frame and card.only("outline").area() == frame and paper.order < band.order
  for part in [card.only("icon"), card.only("status")] {
    expect band.area().encloses(part.area()) and band.order < part.order
  }

  // Each line of text is clear of the edges, and of what's above it.
  var above = band.area()
  for line in card.children.flat_map(child => child.children) {
    area = line.area()
    expect frame.grown(-4.0).encloses(area)
      and above.bottom <= area.top
      and paper.order < line.order
    above = area
  }
}

// Returns where each point's card is.
fn check_cards(sample: Sample, statuses: Map<Text, Text>, map: Element) -> Map<Text, Area> {
  cards = map.all_of("card")
  expect cards.size == sample.names.size
  var areas = Map<Text, Area>()
  for name in sample.names {
    card = cards.first_where(each => each.attributes["id"] == "point-{name}")
      else panic("{name} has no card")
    check_card(sample, name, statuses[name], card)
    area = card.area()
    expect not areas.any((_, other) => other.overlaps(area.grown(4.0)))
    areas[name] = area
  }

  areas
}

// A lane is painted below the cards and lines, and its label is clear of the cards.
fn check_lanes(map: Element, cards: Map<Text, Area>) {
  lanes = map.all_of("lane")
  for child in map.children {
    if child.tag == "g" {
      expect lanes.all(lane => lane.order < child.order)
    } else if not child.has_class("lane") {
      expect not cards.any((_, card) => card.overlaps(child.area()))
    }
  }

  for _, card in cards {
    expect lanes.is_empty() or lanes.count(lane => lane.area().encloses(card)) == 1
  }
}

fn check_proposals(sample: Sample, cards: Map<Text, Area>) {
  first = sample.proposals.first() else return
  top_row = cards[first]
  for name, card in cards {
    if sample.proposals.has(name) {
      expect card.top == top_row.top and card.bottom == top_row.bottom
      continue
    }

    expect top_row.bottom < card.top
    supported = Set.of(
      sample.links
        .filter(
          link => link.is_support and link.sources.has(name) and sample.proposals.has(link.target)
        )
        .map(link => link.target)
    )
    if supported.size > 1 {
      expect supported.any(proposal => cards[proposal].right < card.left)
      expect supported.any(proposal => card.right < cards[proposal].left)
    }
  }
}

pub fn check(sample: Sample, source: Str) {
  page = picture.read(source)
  check_page(page)

  map = page.children.first_where(child => child.tag == "g") else panic("the page has no map")
  statuses = sample.expected_statuses()
  cards = check_cards(sample, statuses, map)
  check_lanes(map, cards)
  check_proposals(sample, cards)
}
