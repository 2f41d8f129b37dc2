// Checks maps that were fitted to a width. Each is read back from its SVG, and compared with the
// debate's map without one.
import ./grid { TooNarrow }
import ./map_rules
import ./picture { Area, Element }
import ./samples { Sample }
import ./svg { map_of }

// Returns the width that the refusal names, or none if the map is drawn.
fn refusal(text: Str, width: Int, first: Text?) -> Int? {
  _ = map_of(text, width, first) catch TooNarrow(e) { return e.least_width }
  none
}

pub fn least_width(text: Str, first: Text? = none) -> Int {
  refusal(text, 1, first) else panic("no map is one pixel wide")
}

pub data Seen { lane: Int?, area: Area, font_sizes: List<Text> }
pub data Page { width: F64, height: F64, lanes: List<Text>, cards: Map<Text, Seen> }

fn font_sizes(parent: Element) -> List<Text> {
  parent.children.filter_map(child => child.attributes.get("font-size").map(size => "{size}"))
}

pub fn Page.of(source: Str) -> Page {
  page = picture.read(source)
  expect font_sizes(page) == ["26", "14"]
  lanes = page.all_of("lane")
  cards = Map.of(page.all_of("card"), card => {
    area = card.area()
    lane = lanes.find_where(each => each.area().encloses(area))
    (
      "{card.attributes["id"].trim_prefix("point-")}",
      Seen { lane, area, font_sizes: font_sizes(card) },
    )
  })

  view = page.area()
  Page {
    width: view.right,
    height: view.bottom,
    lanes: lanes.map(lane => lane.attributes["class"]),
    cards,
  }
}

// The points that this one bears on, directly or by challenging a connection to them.
fn subjects(sample: Sample, name: Str) -> List<Text> {
  if sample.proposals.has(name) { return [] }
  sample.links.filter(link => link.sources.has(name)).map(link => link.subject())
}

fn leads_to(sample: Sample, from: Str, to: Str) -> Bool {
  var reached: List<Text> = [from], at = 0
  while at < reached.size {
    for subject in subjects(sample, reached[at]) { reached.push_unique(subject) }
    at += 1
  }

  reached.has(to)
}

// The lanes keep their order, and each holds one proposal at most, so the proposals keep theirs
// too.
fn check_same_map(sample: Sample, flat: Page, fitted: Page) {
  expect fitted.lanes == flat.lanes
  for name, card in fitted.cards {
    before = flat.cards[name]
    expect card.lane == before.lane and card.font_sizes == before.font_sizes
    expect card.area.right - card.area.left
      >= if sample.proposals.has(name) { 280.0 } else { 200.0 }
    for subject in subjects(sample, name) {
      if flat.cards[subject].area.bottom < before.area.top {
        expect fitted.cards[subject].area.bottom < card.area.top
      } else {
        expect fitted.cards[subject].area.top <= card.area.top or leads_to(sample, subject, name)
      }
    }
  }
}

// Returns the page, once it has passed every check.
pub fn check(sample: Sample, source: Str, width: Int) -> Page {
  map_rules.check(sample, source)
  fitted = Page.of(source)
  expect fitted.width <= F64(width)

  unlimited = map_of(sample.text(), first: sample.first)
  flat = Page.of(unlimited)
  check_same_map(sample, flat, fitted)
  if flat.width <= F64(width) { expect source == unlimited }
  fitted
}

// The most that a refusal may ask for: the margins, one card and an edge for each lane, and a
// column for each end of each line.
fn most_needed(sample: Sample, flat: Page) -> Int {
  68
    + 240 * max(flat.lanes.size, 1)
    + 80 * Set.of(sample.proposals).size
    + 20 * sample.links.sum(link => link.sources.size + 1)
}

// Tries the least width, and one that's this far from there to the width of the unstacked map.
pub fn check_widths(sample: Sample, fraction: u8) {
  text = sample.text()
  least = least_width(text, sample.first)
  flat = Page.of(map_of(text, first: sample.first))
  expect refusal(text, least - 1, sample.first) == least and least <= most_needed(sample, flat)

  widest = flat.width.to_int() else panic("a page has a width")
  for width in [least, least + (widest - least) * Int(fraction) / 256] {
    page = check(sample, map_of(text, width, sample.first), width)
    if width == least { expect page.width == F64(least) }
  }
}
