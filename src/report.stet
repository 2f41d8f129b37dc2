// Lists the statuses as plain text, for pasting into a message.
import printf
import ./debate { Debate }
import ./outcome { Outcome }
import ./standing { Status }

fn line(status: Status, name: Str, note: Text?) -> Text {
  start = status.name.pad_end(12) + name
  if note is some(why) { "{start}: {why}\n" } else { "{start}\n" }
}

pub fn write(debate: Debate, outcome: Outcome) -> Text {
  var proposals = "", points = "", connections = ""
  for id, point in debate.points {
    edit lines = if point.is_proposal { proposals } else { points }
    lines.add(line(outcome.points[id], point.name, outcome.point_note(debate, id)))
  }

  for id, status in outcome.connections {
    connections.add(line(status, debate.connection_name(id), outcome.connection_note(debate, id)))
  }

  var sections = List<Text>()
  if debate.title is some(title) { sections.push("{printf.replace_control_chars(title)}\n") }
  if not proposals.is_empty() { sections.push("Proposals\n{proposals}") }
  if not points.is_empty() { sections.push("Points\n{points}") }
  if not connections.is_empty() { sections.push("Connections\n{connections}") }
  sections.join("\n")
}
