import random
import ./samples { Sample }

fn mistake_in(input: [u8]) -> Text {
  _ = read(input) catch e { return "{e.line}: {e.message}" }
  "no mistake"
}

test "reads a title, posts and what they bear on" {
  thread = read("""
    title: Where next?
    # A comment.
    proposal move by Ana, Tue 09:30: Move out: it's time.

    point rent: It's cheaper.
      supports move with lease + van
      challenges a+b->c -> stay
    """)
  expect thread.title == "Where next?"
  expect thread.posts == [
    Post {
      line: 3,
      is_proposal: true,
      name: "move",
      author: "Ana, Tue 09:30",
      text: "Move out: it's time.",
    },
    Post {
      line: 5,
      is_proposal: false,
      name: "rent",
      author: none,
      text: "It's cheaper.",
      relations: [
        Relation { line: 6, stance: :supports, target: [["move"]], partners: ["lease", "van"] },
        Relation {
          line: 7,
          stance: :challenges,
          target: [["a", "b"], ["c"], ["stay"]],
          partners: [],
        },
      ],
    },
  ]
}

test "a byte-order mark, CR LF and extra spaces change nothing" {
  expect read("\u{feff}point\ta  by Bo :\u{a0}Two   words \r\n") == read("point a by Bo: Two words")
}

// Unicode's white space is a tab, the spaces proper, and the characters that break a line.
fn white_space(breaks_line: Bool) -> List<Text> {
  List<Char?>
    .filled_by(0x10000, code => Char.of(u32(code)))
    .filter_map(c => c)
    .filter(c => c.is_space() and (c != '\t' and unicode.category(c).label != "Zs") == breaks_line)
    .map(c => "{c}")
}

const line_ends: List<Text> = white_space(breaks_line: true) + ["\r\n"]
const spaces: List<Text> = white_space(breaks_line: false)

test "any line breaks and spaces give the same posts, on the same lines" (seed: u32) {
  plain = Sample.deep(seed).worded(seed).text()
  var rng = random.new(seed), varied = ""
  for line in plain.lines() {
    varied.add(line.replace(" ", spaces[rng.below(spaces.size)]))
    varied.add(line_ends[rng.below(line_ends.size)])
  }

  expect read(varied) == read(plain)
}

test "a mistake has the same line number with any line break" {
  end = line_ends[each(0..line_ends.size)]
  expect mistake_in(concat(["point a: A{end}{end}", [255]])) == "3: the line isn't UTF-8"
}

test "a name can be in any script" {
  name = each("café", "cafe\u{301}", "家賃", "किराया", "plan-b_2")
  expect read("point {name}: Text").posts[0].name == name
}

test "each mistake is reported with its line" {
  expect mistake_in("\npoint a") == "2: expected 'point NAME: TEXT' or 'point NAME by AUTHOR: TEXT'"
  expect mistake_in("proposal a: ").starts_with("1: expected 'proposal NAME: TEXT'")
  expect mistake_in("point a b: T").starts_with("1: 'a b' isn't a name")
  expect mistake_in("point with: T") == "1: 'with' can't be a name"
  expect mistake_in("point With: T") == "1: 'with' can't be a name"
  expect mistake_in("supports a") == "1: 'supports' has to come below a point"
  expect mistake_in("point a: T\nsuports b").ends_with("but found 'suports'")
  expect mistake_in("point a: T\nsupports") == "2: a name is missing"
  expect mistake_in("point a: T\nchallenges b ->") == "2: a name is missing"
  expect mistake_in("point a: T\nsupports b + c").starts_with("2: a line has one target")
  expect mistake_in("point a: T\nsupports b -> c").starts_with("2: a connection can be challenged")
  expect mistake_in("title: A\ntitle: B") == "2: there's already a title"
  expect mistake_in("title:") == "1: the title is empty"
  expect mistake_in([10, 255]) == "2: the line isn't UTF-8"
}
