// Reads the text of a debate into posts. Names stay as they were written, since a post may refer to
// one that comes later.
import unicode
import ./bidi { is_direction_mark }

pub type Stance = supports | challenges

// A line such as `supports move with lease` or `challenges rent + lease -> move`.
pub data Relation {
  line: Int,
  stance: Stance,
  // The groups of names between the arrows. The last holds one name.
  target: List<List<Text>>,
  partners: List<Text>,
} where stance == :challenges or target.size == 1

pub data Post {
  line: Int,
  is_proposal: Bool,
  name: Text,
  author: Text?,
  text: Text,
  relations: List<Relation> = [],
}

pub data Thread { title: Text? = none, posts: List<Post> = [] }
pub data Mistake { line: Int, message: Text }

fn is_name_char(c: Char) -> Bool {
  c is '-' | '_'
    or unicode.is_letter(c)
    or unicode.is_digit(c)
    or unicode.category(c).label.starts_with("M")
}

pub fn is_name(text: Str) -> Bool { not text.is_empty() and text.chars.all(is_name_char) }

fn read_name(line: Int, text: Str) -> Text {
  name = text.trim()
  if name.is_empty() { fail Mistake { line, message: "a name is missing" } }
  if unicode.name_key(name) == "with" { fail Mistake { line, message: "'with' can't be a name" } }
  if not is_name(name) {
    fail Mistake {
      line,
      message: "'{name}' isn't a name, which is one word of letters, digits, - and _",
    }
  }

  name
}

fn read_names(line: Int, text: Str) -> List<Text> {
  text.split('+').map(name => read_name(line, name))
}

fn read_relation(line: Int, stance: Stance, text: Str) -> Relation {
  (chain, joined) = text.cut_text(" with ")
  target = chain.split_text("->").map(group => read_names(line, group))
  if target[target.size - 1].size > 1 {
    fail Mistake { line, message: "a line has one target, so give each point a line of its own" }
  }

  if stance == :supports and target.size > 1 {
    fail Mistake {
      line,
      message: "a connection can be challenged, but only a point can be supported",
    }
  }

  partners: List<Text> = if joined is some(names) { read_names(line, names) } else { [] }
  Relation { line, stance, target, partners }
}

// A colon only ends the heading if a space follows it, so that an author can add a time.
fn read_post(line: Int, kind: Str, rest: Str) -> Post {
  (heading, some(text)) = rest.cut_text(": ") else fail Mistake {
    line,
    message: "expected '{kind} NAME: TEXT' or '{kind} NAME by AUTHOR: TEXT'",
  }

  (name, author) = heading.trim().cut_text(" by ")
  Post { line, is_proposal: kind == "proposal", name: read_name(line, name), author, text }
}

// A file may begin with this, and so may any line once files are joined.
const byte_order_mark: Char = '\u{feff}'

fn is_no_break_space(c: Char) -> Bool { c is '\u{a0}' | '\u{202f}' | '\u{2007}' }

// Drops the byte-order marks that begin the line, and leaves one space between its words. That's a
// no-break space if there was no other kind.
fn tidy(written: Str) -> Text {
  (_, unmarked) = unicode.split_prefix_where(written, c => c == byte_order_mark)
  var tidied = "", gap: Char? = none
  for c in unicode.trim_where(unmarked, c => c.is_space()).chars {
    if c.is_space() {
      gap = if is_no_break_space(c) { gap else c } else { ' ' }
    } else {
      if gap.take() is some(space) { tidied.push_char(space) }
      tidied.push_char(c)
    }
  }

  tidied
}

// Returns the words that end a tidied line, with their no-break spaces put back.
fn as_written(ending: Str, tidied: Str) -> Text {
  var written = ""
  for c in tidied.char_list().last_items(ending.char_count()) { written.push_char(c) }
  written
}

// Returns a comment's words, or none if the tidied line isn't a comment.
fn comment_in(text: Str) -> Str? {
  if not text.starts_with("#") { return none }
  unicode.split_prefix_where(
    text,
    c => c == '#' or c.is_space() or c == byte_order_mark or is_direction_mark(c),
  ).1
}

type Reader {
  thread: Thread = Thread {},
  // Where the latest post begins, if that line is commented out.
  commented_out: Int? = none,
}

fn is_first_line_of_post(text: Str) -> Bool {
  var reader = Reader {}
  reader.add_line(1, text) catch _ { return false }
  not reader.thread.posts.is_empty()
}

fn Reader.add_line(edit self, line: Int, tidied: Str) {
  text = unicode.words(tidied).join(" ")
  if text.is_empty() { return }

  (keyword, after) = text.cut(' ')
  rest = after else ""
  if comment_in(text) is some(comment) {
    if is_first_line_of_post(comment) { @commented_out = line }
  } else if keyword == "title:" {
    if @thread.title is not none { fail Mistake { line, message: "there's already a title" } }
    if rest.is_empty() { fail Mistake { line, message: "the title is empty" } }
    @thread.title = as_written(rest, tidied)
  } else if keyword is "proposal" | "point" {
    post = read_post(line, keyword, rest)
    @thread.posts.push(Post { ..post, text: as_written(post.text, tidied) })
    @commented_out = none
  } else if Stance.from_name(keyword) is some(stance) {
    if @commented_out is some(start) {
      fail Mistake {
        line,
        message: "'{keyword}' has no point, since its post is commented out on line {start}",
      }
    }

    edit post = @thread.posts.last()
      else fail Mistake { line, message: "'{keyword}' has to come below a point" }
    post.relations.push(read_relation(line, stance, rest))
  } else {
    fail Mistake {
      line,
      message: "expected 'title:', 'proposal', 'point', 'supports' or 'challenges', but found '{keyword}'",
    }
  }
}

// Besides LF, these end a line. Text that's pasted from a word processor or a design tool has them.
const line_breaks: List<Text> = ["\r\n", "\r", "\u{b}", "\u{c}", "\u{85}", "\u{2028}", "\u{2029}"]

fn with_plain_breaks(input: [u8]) -> List<u8> {
  var plain = copy input
  for line_break in line_breaks { plain = plain.replace(line_break, "\n") }
  plain
}

pub fn read(input: [u8]) -> Thread {
  var reader = Reader {}, line = 0
  for bytes in with_plain_breaks(input).split('\n') {
    line += 1
    written = bytes.utf8() else fail Mistake { line, message: "the line isn't UTF-8" }
    text = tidy(written)
    if (comment_in(text) else text).contains("{byte_order_mark}") {
      fail Mistake {
        line,
        message: "there's a byte-order mark inside the line, so a line break may be missing",
      }
    }

    reader.add_line(line, text)
  }

  reader.thread
}

// Whether any line reads as a post's first line. The input may have mistakes, even bytes that
// aren't UTF-8, or not be a debate at all.
pub fn has_any(input: [u8]) -> Bool {
  with_plain_breaks(input).split('\n').any(line => is_first_line_of_post(tidy(line.utf8_lossy())))
}
