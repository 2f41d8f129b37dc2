// Reads the text of a debate into posts. Names stay as they were written, since a post may refer to
// one that comes later.
import unicode
import ./bidi { is_direction_mark }

pub type Stance = supports | challenges

// A line such as `supports move with lease` or `challenges rent + lease -> move`.
pub data Relation {
  line: Int,
  stance: Stance,
  // The groups of names between the arrows. The last holds one name.
  target: List<List<Text>>,
  partners: List<Text>,
} where stance == :challenges or target.size == 1

pub data Post {
  line: Int,
  is_proposal: Bool,
  name: Text,
  author: Text?,
  text: Text,
  relations: List<Relation> = [],
}

// A debate as it was written.
pub data Transcript { title: Text? = none, posts: List<Post> = [] }
pub data Mistake { line: Int, message: Text }

type PostKind = proposal | point

// A file may begin with this, and so may any line once files are joined.
const byte_order_mark: Char = '\u{feff}'

fn is_no_break_space(c: Char) -> Bool { c is '\u{a0}' | '\u{202f}' | '\u{2007}' }

// Drops the byte-order marks that begin the line, and leaves one space between its words. That's a
// no-break space if there was no other kind. The rest of this module reads lines in this form.
pub fn tidy(written: Str) -> Text {
  (_, unmarked) = unicode.split_prefix_where(written, c => c == byte_order_mark)
  var tidied = "", gap: Char? = none
  for c in unicode.trim_where(unmarked, c => c.is_space()).chars {
    if c.is_space() {
      gap = if is_no_break_space(c) { gap else c } else { ' ' }
    } else {
      if gap.take() is some(space) { tidied.push_char(space) }
      tidied.push_char(c)
    }
  }

  tidied
}

// Returns the first word, and all that follows the space after it.
fn cut_word(text: Str) -> (Str, Str) {
  (word, rest) = unicode.split_prefix_where(text, c => not c.is_space())
  (word, unicode.split_prefix_where(rest, c => c.is_space()).1)
}

// Only a title and a post's text keep their no-break spaces.
fn with_plain_spaces(text: Str) -> Text { unicode.words(text).join(" ") }

fn is_name_char(c: Char) -> Bool {
  c is '-' | '_'
    or unicode.is_letter(c)
    or unicode.is_digit(c)
    or unicode.category(c).label.starts_with("M")
}

pub fn is_name(text: Str) -> Bool { not text.is_empty() and text.chars.all(is_name_char) }

fn read_name(line: Int, text: Str) -> Text {
  name = text.trim()
  if name.is_empty() { fail Mistake { line, message: "a name is missing" } }
  if unicode.name_key(name) == "with" { fail Mistake { line, message: "'with' can't be a name" } }
  if not is_name(name) {
    fail Mistake {
      line,
      message: "'{name}' isn't a name, which is one word of letters, digits, - and _",
    }
  }

  name
}

fn read_names(line: Int, text: Str) -> List<Text> {
  text.split('+').map(name => read_name(line, name))
}

fn read_relation(line: Int, stance: Stance, text: Str) -> Relation {
  plain = with_plain_spaces(text)
  (chain, joined) = plain.cut_text(" with ")
  target = chain.split_text("->").map(group => read_names(line, group))
  if target[target.size - 1].size > 1 {
    fail Mistake { line, message: "a line has one target, so give each point a line of its own" }
  }

  if stance == :supports and target.size > 1 {
    fail Mistake {
      line,
      message: "a connection can be challenged, but only a point can be supported",
    }
  }

  partners: List<Text> = if joined is some(names) { read_names(line, names) } else { [] }
  Relation { line, stance, target, partners }
}

// Returns a post's heading and its text. A colon only ends the heading if a space follows it, so
// that an author can add a time.
fn cut_heading(post: Str) -> (Str, Str)? {
  var at = 0
  loop {
    colon = at + (try post[at..].find(':'))
    at = colon + 1
    (spaces, text) = unicode.split_prefix_where(post[at..], c => c.is_space())
    if not spaces.is_empty() { return (post[..colon], text) }
  }
}

fn read_post(line: Int, kind: PostKind, rest: Str) -> Post {
  (heading, text) = cut_heading(rest) else fail Mistake {
    line,
    message: "expected '{kind.name} NAME: TEXT' or '{kind.name} NAME by AUTHOR: TEXT'",
  }

  plain = with_plain_spaces(heading)
  (name, author) = plain.cut_text(" by ")
  Post { line, is_proposal: kind == :proposal, name: read_name(line, name), author, text }
}

// The line has to be tidied.
pub fn is_first_line_of_post(text: Str) -> Bool {
  (keyword, rest) = cut_word(text)
  kind = PostKind.from_name(keyword) else return false
  _ = read_post(1, kind, rest) catch _ { return false }
  true
}

// Returns a comment's words, or none if the line isn't a comment.
fn comment_in(text: Str) -> Str? {
  if not text.starts_with("#") { return none }
  unicode.split_prefix_where(
    text,
    c => c == '#' or c.is_space() or c == byte_order_mark or is_direction_mark(c),
  ).1
}

type Reader {
  transcript: Transcript = Transcript {},
  // Where the latest post begins, if that line is commented out.
  commented_out: Int? = none,
}

fn Reader.add_line(edit self, line: Int, text: Str) {
  comment = comment_in(text)
  if (comment else text).contains("{byte_order_mark}") {
    fail Mistake {
      line,
      message: "there's a byte-order mark inside the line, so a line break may be missing",
    }
  }

  if text.is_empty() { return }

  (keyword, rest) = cut_word(text)
  if comment is some(words) {
    if is_first_line_of_post(words) { @commented_out = line }
  } else if keyword == "title:" {
    if @transcript.title is not none { fail Mistake { line, message: "there's already a title" } }
    if rest.is_empty() { fail Mistake { line, message: "the title is empty" } }
    @transcript.title = rest
  } else if PostKind.from_name(keyword) is some(kind) {
    @transcript.posts.push(read_post(line, kind, rest))
    @commented_out = none
  } else if Stance.from_name(keyword) is some(stance) {
    if @commented_out is some(start) {
      fail Mistake {
        line,
        message: "'{keyword}' has no point, since its post is commented out on line {start}",
      }
    }

    edit post = @transcript.posts.last()
      else fail Mistake { line, message: "'{keyword}' has to come below a point" }
    post.relations.push(read_relation(line, stance, rest))
  } else {
    fail Mistake {
      line,
      message: "expected 'title:', 'proposal', 'point', 'supports' or 'challenges', but found '{keyword}'",
    }
  }
}

// Besides LF, these end a line. Text that's pasted from a word processor or a design tool has them.
const line_breaks: List<Text> = ["\r\n", "\r", "\u{b}", "\u{c}", "\u{85}", "\u{2028}", "\u{2029}"]

pub fn with_plain_breaks(input: [u8]) -> List<u8> {
  var plain = copy input
  for line_break in line_breaks { plain = plain.replace(line_break, "\n") }
  plain
}

pub fn read(input: [u8]) -> Transcript {
  var reader = Reader {}, line = 0
  for bytes in with_plain_breaks(input).split('\n') {
    line += 1
    written = bytes.utf8() else fail Mistake { line, message: "the line isn't UTF-8" }
    reader.add_line(line, tidy(written))
  }

  reader.transcript
}
