// Lists the statuses as plain text, for pasting into a message. saving.stet knows a saved list by
// its headings, its labels and the form of its rows.
import printf
import unicode
import ./debate { Debate }
import ./outcome { Outcome }
import ./standing { Status }

pub table Section | heading: Str {
  proposals       | "Proposals"
  points          | "Points"
  connections     | "Connections"
}

pub fn label(status: Status) -> Text { status.name.pad_end(12) }

fn line(status: Status, name: Str, note: Text?) -> Text {
  start = label(status) + name
  if note is some(why) { "{start}: {why}\n" } else { "{start}\n" }
}

pub fn title_line(title: Str) -> Text {
  printf.replace_control_chars(unicode.words(title).join(" "))
}

// The points are in name order, except that the proposal `first` comes before the others.
pub fn write(debate: Debate, outcome: Outcome, first: Size?) -> Text {
  var proposals = "", points = "", connections = ""
  for id, point in debate.points {
    edit lines = if point.is_proposal { proposals } else { points }
    written = line(outcome.points[id], point.name, outcome.point_note(debate, id))
    if first == id { lines.insert(0, written) } else { lines.add(written) }
  }

  for id, status in outcome.connections {
    connections.add(line(status, debate.connection_name(id), outcome.connection_note(debate, id)))
  }

  var sections = List<Text>()
  if debate.title is some(title) { sections.push("{title_line(title)}\n") }
  if not proposals.is_empty() { sections.push("{Section.proposals.heading}\n{proposals}") }
  if not points.is_empty() { sections.push("{Section.points.heading}\n{points}") }
  if not connections.is_empty() {
    sections.push("{Section.connections.heading}\n{connections}")
  }

  sections.join("\n")
}
