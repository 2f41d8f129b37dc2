// Lists the statuses as plain text, for pasting into a message.
import printf
import unicode
import ./debate { Debate }
import ./outcome { Outcome }
import ./posts
import ./standing { Status }

fn label(status: Status) -> Text { status.name.pad_end(12) }

fn line(status: Status, name: Str, note: Text?) -> Text {
  start = label(status) + name
  if note is some(why) { "{start}: {why}\n" } else { "{start}\n" }
}

fn title_line(title: Str) -> Text { printf.replace_control_chars(unicode.words(title).join(" ")) }

// The points are in name order, except that the proposal `first` comes before the others.
pub fn write(debate: Debate, outcome: Outcome, first: Size?) -> Text {
  var proposals = "", points = "", connections = ""
  for id, point in debate.points {
    edit lines = if point.is_proposal { proposals } else { points }
    written = line(outcome.points[id], point.name, outcome.point_note(debate, id))
    if first == id { lines.insert(0, written) } else { lines.add(written) }
  }

  for id, status in outcome.connections {
    connections.add(line(status, debate.connection_name(id), outcome.connection_note(debate, id)))
  }

  var sections = List<Text>()
  if debate.title is some(title) { sections.push("{title_line(title)}\n") }
  if not proposals.is_empty() { sections.push("Proposals\n{proposals}") }
  if not points.is_empty() { sections.push("Points\n{points}") }
  if not connections.is_empty() { sections.push("Connections\n{connections}") }
  sections.join("\n")
}

// Whether this could be a point's name, or a connection's such as `a + b -> c`.
fn is_subject(text: Str) -> Bool {
  text.replace(" -> ", " + ").split_text(" + ").all(posts.is_name)
}

// Whether this could be the reason why something doesn't stand.
fn is_note(text: Str) -> Bool {
  for opening in ["answered by ", "falls with ", "waits on "] {
    names = text.strip_prefix(opening) else continue
    return names.split(' ').all(word => word is "+" | "->" or posts.is_name(word.trim_suffix(",")))
  }

  text == "none of its reasons holds"
}

fn is_row(text: Str) -> Bool {
  Status.all.any(status => {
    rest = text.strip_prefix(label(status)) else return false
    (subject, note) = rest.cut_text(": ")
    is_subject(subject) and if note is some(why) { is_note(why) } else { true }
  })
}

fn is_section(text: Str) -> Bool {
  lines = text.split('\n').list()
  lines is ["Proposals" | "Points" | "Connections", _, ..] and lines[1..].all(is_row)
}

// Whether this has just the form that `write` gives.
pub fn is_list(contents: [u8]) -> Bool {
  text = contents.utf8()?.strip_suffix("\n") else return false
  parts = text.split_text("\n\n").list()
  has_title = parts.size > 1 and not parts[0].is_empty() and parts[0] == title_line(parts[0])
  parts[if has_title { 1 } else { 0 }..].all(is_section)
}
