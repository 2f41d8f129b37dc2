import random
import server/scenarios { CommandResult, run_command }
import ./debate { mistake_in }
import ./main { lease, lease_report, refusal, with_tool }
import ./samples { Sample }

test "reads a title, posts and what they bear on" {
  transcript = read("""
    title: Where next?
    # A comment.
    proposal move by Ana, Tue 09:30: Move out: it's time.

    point rent: It's cheaper.
      supports move with lease + van
      challenges a+b->c -> stay
    """)
  expect transcript.title == "Where next?"
  expect transcript.posts == [
    Post {
      line: 3,
      is_proposal: true,
      name: "move",
      author: "Ana, Tue 09:30",
      text: "Move out: it's time.",
    },
    Post {
      line: 5,
      is_proposal: false,
      name: "rent",
      author: none,
      text: "It's cheaper.",
      relations: [
        Relation { line: 6, stance: :supports, target: [["move"]], partners: ["lease", "van"] },
        Relation {
          line: 7,
          stance: :challenges,
          target: [["a", "b"], ["c"], ["stay"]],
          partners: [],
        },
      ],
    },
  ]
}

test "a byte-order mark, CR LF and extra spaces change nothing" {
  expect read("\u{feff}point\ta  by Bo :\u{a0}Two   words \r\n") == read("point a by Bo: Two words")
}

// Unicode's white space is a tab, the spaces proper, and the characters that break a line.
fn white_space(breaks_line: Bool) -> List<Text> {
  List<Char?>
    .filled_by(0x10000, code => Char.of(u32(code)))
    .filter_map(c => c)
    .filter(c => c.is_space() and (c != '\t' and unicode.category(c).label != "Zs") == breaks_line)
    .map(c => "{c}")
}

const line_ends: List<Text> = white_space(breaks_line: true) + ["\r\n"]
const spaces: List<Text> = white_space(breaks_line: false)

fn without_no_break_spaces(take transcript: Transcript) -> Transcript {
  transcript.title = transcript.title.map(title => unicode.words(title).join(" "))
  for edit post in transcript.posts { post.text = unicode.words(post.text).join(" ") }
  transcript
}

test "a no-break space is kept between the words of a title or a text, and no other is" {
  space = spaces[each(0..spaces.size)]
  kept = if space is "\u{a0}" | "\u{202f}" | "\u{2007}" { space } else { " " }
  transcript = read("title:_1_2_\npoint_a_by_Bo_Li:_1_2__3_ 4 _5_".replace("_", space))
  expect transcript.title == "1{kept}2" and transcript.posts[0].author == "Bo Li"
  expect transcript.posts[0].text == "1{kept}2{kept}3 4 5"
}

test "a list has plain spaces in place of no-break ones" with scenarios {
  with_tool(() => {
    expect run_command("--text", input: lease.replace(" ", each("\u{a0}", "\u{202f}", "\u{2007}")))
      == CommandResult { stdout: lease_report }
  })
}

test "spaces and line breaks of several kinds can be mixed" with scenarios {
  input = "title:\u{a0}Save 10\u{202f}000\u{a0}€   a year?\r\n"
    + "proposal\u{a0}move by Ana, Tue 09:30: Move: it's time.\r\n"
    + "point\trent:\u{a0}It costs\u{2007}less.\u{2028}  supports\u{a0}MOVE\r\n"
  listed = """
    Save 10 000 € a year?

    Proposals
    standing    move

    Points
    standing    rent

    Connections
    standing    rent -> move

    """
  with_tool(() => {
    expect run_command("--text", input: input) == CommandResult { stdout: listed }
  })
}

test "a heading ends at the first colon that any space follows" {
  space = spaces[each(0..spaces.size)]
  post = read("point a by Bo, 09:30::_One:_two".replace("_", space)).posts[0]
  expect post.author == "Bo, 09:30:" and unicode.words(post.text) == ["One:", "two"]
}

test "any line breaks and spaces give the same posts, on the same lines" (seed: u32) {
  plain = Sample.deep(seed).worded(seed).text()
  var rng = random.new(seed), varied = ""
  for line in plain.lines() {
    varied.add(line.replace(" ", spaces[rng.below(spaces.size)]))
    varied.add(line_ends[rng.below(line_ends.size)])
  }

  expect without_no_break_spaces(read(varied)) == read(plain)
}

test "a mistake has the same line number with any line break" {
  end = line_ends[each(0..line_ends.size)]
  expect mistake_in(concat(["point a: A{end}{end}", [255]])) == "3: the line isn't UTF-8"
}

test "an objection counts when it follows a soft line break" with scenarios {
  with_tool(() => {
    input = "proposal a: Yes\npoint b: No\u{2028}  challenges a\n"
    expect run_command("--text", input: input).stdout.contains("answered    a: answered by b")
  })
}

test "files that each began with a byte-order mark can be joined" with scenarios {
  input =
    "\u{feff}proposal move: Move\n\u{feff}point damp: The warehouse is damp.\n  challenges move\n"
  listed = """
    Proposals
    answered    move: answered by damp

    Points
    standing    damp

    Connections
    standing    damp -> move

    """
  with_tool(() => {
    expect run_command("--text", input: input) == CommandResult { stdout: listed }
  })
}

// Two come together where one of the joined files was empty.
test "byte-order marks at the start of any lines change nothing" (seed: u32) {
  plain = "# A remark.\n\n{Sample.deep(seed).worded(seed).text()}"
  var rng = random.new(seed), joined = ""
  for line in plain.lines() {
    joined.add("{"\u{feff}".repeat(rng.below(3))}{line} {line_ends[rng.below(line_ends.size)]}")
  }

  expect read(joined) == read(plain)
}

test "a file that was joined on in the middle of a line is refused" with scenarios {
  input = "\u{feff}proposal move: Move\npoint near: We are near the station."
    + "\u{feff}point damp: It is damp.\n  challenges move\n"
  with_tool(() => {
    expect run_command("--text", input: input) == refusal(
      1,
      "line 2: there's a byte-order mark inside the line, so a line break may be missing",
    )
  })
}

// The cut may come anywhere in a title, a post, a connection or a comment's words.
test "a file that's joined on in the middle of any line is refused at that line" (seed: u32) {
  lines = "#A remark.\n{Sample.deep(seed).worded(seed).text()}".lines().map(line => "{line}")
  var rng = random.new(seed)
  for at, line in lines {
    chars = line.char_list().map(c => "{c}")
    first_file = lines[..at] + [chars[..2 + rng.below(chars.size - 1)].join("")]
    second_file = "\u{feff}{lines[rng.below(lines.size)..].join("\n")}"
    expect mistake_in(first_file.join("\n") + second_file)
      == "{at + 1}: there's a byte-order mark inside the line, so a line break may be missing"
  }
}

test "an objection below a commented-out post is refused" with scenarios {
  input = """
    proposal move: Move
    proposal stay: Stay
    point near: We're near the station.
      supports stay
    # point damp: The warehouse is damp.
      challenges move
    """
  with_tool(() => {
    expect run_command("--text", input: input)
      == refusal(1, "line 6: 'challenges' has no point, since its post is commented out on line 5")
  })
}

test "a remark, or a post that's wholly commented out, changes nothing" with scenarios {
  input = """
    proposal move: Move
    proposal stay: Stay
    point near: We're near the station.
    # Timed on foot: four minutes.
      supports stay
    # point damp: The warehouse is damp.
    #   challenges move
    point rent: The warehouse costs less.
      supports move
    """
  listed = """
    Proposals
    standing    move
    standing    stay

    Points
    standing    near
    standing    rent

    Connections
    standing    near -> stay
    standing    rent -> move

    """
  with_tool(() => {
    expect run_command("--text", input: input) == CommandResult { stdout: listed }
  })
}

test "a direction mark doesn't hide a commented-out post" with scenarios {
  input = "proposal move: Move\npoint near: We are near the station.\n"
    + "#\u{200f} point damp: It is damp.\n  challenges move\n"
  with_tool(() => {
    expect run_command("--text", input: input)
      == refusal(1, "line 4: 'challenges' has no point, since its post is commented out on line 3")
  })
}

fn direction_marks() -> List<Text> {
  ranges = unicode.property_ranges("Bidi_Control") else panic("Unicode lists them")
  var marks = List<Text>()
  for range in ranges.chunks(2) {
    for code in range[0]..=range[1] {
      marks.push("{Char.of(u32(code)) else panic("a mark is a character")}")
    }
  }

  marks
}

// What a comment may have before its words. The line may have begun with a byte-order mark.
const comment_starts: List<Text> = ["#", "  #", "\u{feff}#"]
const comment_leads: List<List<Text>> = [["#"], ["\u{feff}"], spaces, direction_marks()]

fn comment_mark(edit rng: random.Rng) -> Text {
  var mark = comment_starts[rng.below(comment_starts.size)]
  for _ in 0..rng.below(6) {
    kind = comment_leads[rng.below(comment_leads.size)]
    mark.add(kind[rng.below(kind.size)])
  }

  mark
}

test "commenting out a post's first line never gives its connections to another" (seed: u32) {
  text = Sample.deep(seed).worded(seed).reposted(seed)
  all = read(text).posts
  var rng = random.new(seed)
  for post in all {
    var lines = text.lines().map(line => "{line}")
    lines[post.line - 1].insert(0, comment_mark(edit rng))

    // Each of its connections is refused in turn, until that's commented out too.
    for relation in post.relations {
      expect mistake_in(lines.join("\n"))
        == "{relation.line}: '{relation.stance.name}' has no point, since its post is commented out on line {post.line}"
      lines[relation.line - 1].insert(0, "#")
    }

    expect read(lines.join("\n")).posts == all.filter(other => other != post)
  }
}

test "only the next post ends one that's commented out" {
  between = each("", "# A remark.", "# supports a", "title: T")
  expect mistake_in("point a: A\n# point b: B\n{between}\nsupports a")
    == "4: 'supports' has no point, since its post is commented out on line 2"
}

test "a comment that only begins like a post changes nothing" {
  remark =
    each("", "point", "point b:", "point of order: no", "Point b: B", "see point b: B", "title: T")
  expect read("point a: A\n# {remark}\nsupports a") == read("point a: A\n\nsupports a")
}

test "a zero-width space makes an ordinary comment" {
  expect read("point a: A\n#\u{200b} point b: B\nsupports a") == read("point a: A\n\nsupports a")
}

test "a name can be in any script" {
  name = each("café", "cafe\u{301}", "家賃", "किराया", "plan-b_2")
  expect read("point {name}: Text").posts[0].name == name
}

test "each mistake is reported with its line" {
  expect mistake_in("\npoint a") == "2: expected 'point NAME: TEXT' or 'point NAME by AUTHOR: TEXT'"
  expect mistake_in("proposal a: ").starts_with("1: expected 'proposal NAME: TEXT'")
  expect mistake_in("point a b: T").starts_with("1: 'a b' isn't a name")
  expect mistake_in("point with: T") == "1: 'with' can't be a name"
  expect mistake_in("point With: T") == "1: 'with' can't be a name"
  expect mistake_in("supports a") == "1: 'supports' has to come below a point"
  expect mistake_in("point a: T\nsuports b").ends_with("but found 'suports'")
  expect mistake_in("point a: T\nsupports") == "2: a name is missing"
  expect mistake_in("point a: T\nchallenges b ->") == "2: a name is missing"
  expect mistake_in("point a: T\nsupports b + c").starts_with("2: a line has one target")
  expect mistake_in("point a: T\nsupports b -> c").starts_with("2: a connection can be challenged")
  expect mistake_in("title: A\ntitle: B") == "2: there's already a title"
  expect mistake_in("title:") == "1: the title is empty"
  expect mistake_in([10, 255]) == "2: the line isn't UTF-8"
}
