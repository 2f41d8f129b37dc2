// Decides what `-o` may write to. A debate can be written and encoded in any number of ways, so
// this looks for what the program saves, and spares all else. It goes by what a file holds, since a
// pipe doesn't say which files it was filled from.
import ./outcome { Blame, unfounded_note }
import ./posts
import ./report { Section }
import ./standing { Status }

// What was found at the name that `-o` gives.
pub type Destination =
  | missing
  | not_a_file  // such as a device or a pipe
  | file(List<u8>)
  | redirected_stream(List<u8>)  // a file behind /dev/stdout or the like, which is only added to

// Of all that the program saves, only a list's title can read as a post.
pub fn allows(destination: Destination) -> Bool {
  match destination {
    :missing | :not_a_file => true
    :file(held) => held.is_empty() or is_list(held) or (is_map(held) and not has_post(held))
    :redirected_stream(held) => is_list(held) or not has_post(held)
  }
}

// Whether any line reads as a post's first line. The file may have mistakes, even bytes that aren't
// UTF-8, or not be a debate at all.
fn has_post(contents: [u8]) -> Bool {
  posts.with_plain_breaks(contents)
    .split('\n')
    .any(line => posts.is_first_line_of_post(posts.tidy(line.utf8_lossy())))
}

// Whether this could be a point's name, or a connection's such as `a + b -> c`.
fn is_subject(text: Str) -> Bool {
  text.replace(" -> ", " + ").split_text(" + ").all(posts.is_name)
}

// Whether this could be the reason why something doesn't stand.
fn is_note(text: Str) -> Bool {
  for blame in Blame.all {
    names = text.strip_prefix(blame.opening) else continue
    return names.split(' ').all(word => word is "+" | "->" or posts.is_name(word.trim_suffix(",")))
  }

  text == unfounded_note
}

fn is_row(text: Str) -> Bool {
  Status.all.any(status => {
    rest = text.strip_prefix(report.label(status)) else return false
    (subject, note) = rest.cut_text(": ")
    is_subject(subject) and if note is some(why) { is_note(why) } else { true }
  })
}

fn is_section(text: Str) -> Bool {
  (heading, some(rows)) = text.cut('\n') else return false
  Section.all.any(section => section.heading == heading) and rows.split('\n').all(is_row)
}

// Whether this has just the form that `report.write` gives.
fn is_list(contents: [u8]) -> Bool {
  text = contents.utf8()?.strip_suffix("\n") else return false
  parts = text.split_text("\n\n").list()
  has_title = parts.size > 1 and not parts[0].is_empty() and parts[0] == report.title_line(parts[0])
  parts[if has_title { 1 } else { 0 }..].all(is_section)
}

// The elements that a map has inside its `svg`.
const element_names: List<Text> = ["title", "style", "g", "rect", "circle", "path", "text", "tspan"]

fn is_own_tag(tag: Str) -> Bool {
  element_names.has(tag.trim_prefix("/").cut('>').0.cut(' ').0)
}

fn is_markup_or_style(line: Str) -> Bool {
  line.is_empty()
    or (line.starts_with("<") and line.ends_with(">"))
    or ((line.starts_with(".") or line.starts_with("text ")) and line.ends_with("}"))
}

// Whether this has the form that `svg.draw` gives. It leaves the styles and the sizes open, so that
// a map which an earlier version saved still counts.
fn is_map(contents: [u8]) -> Bool {
  text = contents.utf8() else return false
  inside = text.strip_prefix("<svg xmlns='http://www.w3.org/2000/svg' width='")
      ?.strip_suffix("</svg>\n")
    else return false
  inside.contains("</style>\n<rect class='page' ")
    and inside.split('<').list()[1..].all(is_own_tag)
    and text.lines().all(is_markup_or_style)
}
