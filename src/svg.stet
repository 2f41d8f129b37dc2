// Draws the whole map. saving.stet knows a saved map by its opening and the kinds of its elements.
import markup
import ./card { Card, Paragraph }
import ./debate { Debate }
import ./grid { TooNarrow }
import ./layout { Lane, Layout }
import ./legend { Legend }
import ./lettering { Font }
import ./naming
import ./outcome { Outcome }
import ./standing { Status }
import ./wire { Look }

const style: Html = embed "style.html"
const margin = 24

// How far a lane reaches above its first row.
const lane_top = 14

fn summary(outcome: Outcome) -> Text {
  counts = Status.all.map(
    status => "{outcome.points.count(each => each == status).with_commas()} {status.name}"
  )
  "{outcome.points.size.with_noun("point", "points")}: {counts.join(", ")}"
}

fn draw_lane(lane: Lane, height: Int) -> Html {
  panel: Html = "<rect class='lane {lane.kind.name}' x='{lane.x + 4}' y='{-lane_top}' width='{lane.width - 8}' height='{height + lane_top}' rx='12'/>"
  label = match lane.kind {
    :proposal => return "{panel}\n"
    :shared => "SHARED"
    :other => "NOT TIED TO A PROPOSAL"
  }

  "{panel}<text class='muted bold' x='{lane.x + lane.width / 2}' y='23' font-size='11' letter-spacing='1' text-anchor='middle'>{label}</text>\n"
}

// Lines that hold are drawn last, so that nothing cuts them but each other.
fn draw_wires(debate: Debate, outcome: Outcome, layout: Layout) -> Html {
  var lines = List<Html>(), marks = List<Html>()
  for status in [Status.answered, Status.unresolved, Status.standing] {
    for id, connection in debate.connections {
      if outcome.connections[id] != status { continue }
      look = Look { stance: connection.stance, status, ends_on_line: connection.depth > 0 }
      note = outcome.connection_note(debate, id) else "holds"
      lines.push(wire.draw_lines(layout.wires[id], look, "{debate.connection_name(id)}: {note}"))
      marks.push(wire.draw_marks(layout.wires[id], look))
    }
  }

  "{lines}{marks}"
}

// Puts the proposal `first` leftmost. Fails with the least width of page that would do, if that's
// more than `most_width`.
pub fn draw(
  debate: Debate,
  outcome: Outcome,
  first: Size? = none,
  most_width: Int = Int.max_value(),
) -> Text {
  // A map has one least width. Every smaller one is refused with it, and no other is refused.
  claim fails == (most_width < grid.least_width(debate, first) + 2 * margin)
  claim if fails TooNarrow { least_width: named } {
    named == grid.least_width(debate, first) + 2 * margin
  }

  memberships = naming.memberships(debate)
  cards = List.filled_by(debate.points.size, id => Card {
    point: debate.points[id],
    status: outcome.points[id],
    memberships: memberships[id],
    note: outcome.point_note(debate, id),
  })

  layout = Layout.of(
    debate,
    first,
    most_width - 2 * margin,
    (id, width) => cards[id].height(width),
  ) catch e {
    fail TooNarrow { least_width: e.least_width + 2 * margin }
  }

  var parts = List<Html>()
  if debate.points.any(point => point.is_proposal) {
    for lane in layout.lanes { parts.push(draw_lane(lane, layout.height)) }
  }

  parts.push(draw_wires(debate, outcome, layout))
  for id, frame in layout.cards { parts.push(cards[id].draw(frame)) }

  left = margin + 14
  key = Legend(most_width - 2 * left)
  width = max(layout.width + 2 * margin, key.width + 2 * left)
  title = debate.title else "Argument map"
  heading = Paragraph.prose("heading", Font { size: 26, is_bold: true }, title, width - 2 * left)
  summary_top = margin + heading.height() + 2
  subheading = Paragraph("muted", Font { size: 14 }, summary(outcome), width - 2 * left)
  map_top = summary_top + subheading.height() + 18 + lane_top
  legend_top = map_top + layout.height + 16
  height = legend_top + key.height + margin
  page: Html = """
    <svg xmlns='http://www.w3.org/2000/svg' width='{width}' height='{height}' viewBox='0 0 {width} {height}'>
    <title>{title}</title>
    {style}<rect class='page' width='{width}' height='{height}'/>
    {heading.draw(left, margin)}
    {subheading.draw(left, summary_top)}
    <g transform='translate({(width - layout.width) / 2} {map_top})'>
    {parts}</g>
    <g class='legend' transform='translate({left} {legend_top})'>
    {key.picture}</g>
    </svg>

    """
  page.xml()
}
