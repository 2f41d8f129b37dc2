// Lists the statuses as plain text, for pasting into a message.
import printf
import unicode
import ./debate { Debate }
import ./outcome { Outcome }
import ./standing { Status }

fn label(status: Status) -> Text { status.name.pad_end(12) }

fn line(status: Status, name: Str, note: Text?) -> Text {
  start = label(status) + name
  if note is some(why) { "{start}: {why}\n" } else { "{start}\n" }
}

// The points are in name order, except that the proposal `first` comes before the others.
pub fn write(debate: Debate, outcome: Outcome, first: Size?) -> Text {
  var proposals = "", points = "", connections = ""
  for id, point in debate.points {
    edit lines = if point.is_proposal { proposals } else { points }
    written = line(outcome.points[id], point.name, outcome.point_note(debate, id))
    if first == id { lines.insert(0, written) } else { lines.add(written) }
  }

  for id, status in outcome.connections {
    connections.add(line(status, debate.connection_name(id), outcome.connection_note(debate, id)))
  }

  var sections = List<Text>()
  if debate.title is some(title) { sections.push("{printf.replace_control_chars(title)}\n") }
  if not proposals.is_empty() { sections.push("Proposals\n{proposals}") }
  if not points.is_empty() { sections.push("Points\n{points}") }
  if not connections.is_empty() { sections.push("Connections\n{connections}") }
  sections.join("\n")
}

fn is_section(text: Str) -> Bool {
  lines = text.lines()
  lines is ["Proposals" | "Points" | "Connections", _, ..]
    and lines[1..].all(row => Status.all.any(status => row.starts_with(label(status))))
}

// Whether this has just the form that `write` gives a debate with a title. A title's words have
// single spaces between them, so it holds no line break of any kind.
pub fn is_titled_list(contents: [u8]) -> Bool {
  text = contents.utf8() else return false
  (title, some(sections)) = text.cut_text("\n\n") else return false
  unicode.words(title).join(" ") == title and sections.split_text("\n\n").all(is_section)
}
