// These check, on chosen shapes, how well a stacked map uses its room and keeps its threads
// together. fitting.tests has the rules that every fitted map keeps.
import ./fitting
import ./picture { Area }
import ./samples { Sample }
import ./svg { map_of }

fn row_count(sample: Sample, width: Int) -> Int {
  page = fitting.check(sample, map_of(sample.text(), width), width)
  Set.of(page.cards.map((_, card) => card.area.top.bits())).size
}

test "a map that's only just too wide gains one row" {
  sample = Sample.awkward(each(:fan, :one_bracket, :one_line_disputed, :nested, :circle), 13)
  expect row_count(sample, 2727) == 3
}

// There's room for 29 lines and one card at the top, but for four cards in the last rows.
test "lower rows take the room that the lines leave" {
  expect row_count(Sample.awkward(:fan, 31), 1000) <= 16
}

test "objections to one connection take the room that their lines leave" {
  expect row_count(Sample.awkward(:one_line_disputed, 31), 1000) <= 16
}

// Eight cards fit across, less the lines beside them.
test "a bushy debate fills its rows" {
  posts = List.filled_by(120, at => "point n{at + 1}: T\nsupports n{at / 3}\n")
  page = fitting.Page.of(map_of("proposal n0: P\n" + posts.join(""), 1920))
  expect Set.of(page.cards.map((_, card) => card.area.top.bits())).size <= 24
}

// Each reason has a chain of this many replies.
fn reasons_with_replies(reason_count: Size, reply_count: Size) -> Sample {
  Sample.written(
    "proposal p: P\n"
      + List
        .filled_by(reason_count, reason => {
          replies = List.filled_by(
            reply_count,
            at => "point r{reason}-{at + 1}: T\nchallenges r{reason}-{at}\n",
          )
          "point r{reason}-0: T\nsupports p\n{replies.join("")}"
        })
        .join("")
  )
}

test "a deep thread starts at the top, and short ones run beside it" {
  leaves = List.filled_by(10, at => "point a{at}: T\nsupports p\n").join("")
  expect row_count(Sample.written(reasons_with_replies(1, 5).text() + "\n" + leaves), 1000) == 7
}

// The most rows that any point is below a point that it answers, leaving out the proposals.
fn longest_reach(sample: Sample, width: Int) -> Int {
  cards = fitting.check(sample, map_of(sample.text(), width), width).cards
  tops =
    Set.of(cards.map((_, card) => card.area.top.to_int() else panic("a card has a top"))).keys()
  sample.links
      .filter(link => not sample.proposals.has(link.target))
      .map(link => {
        tops.count(top => cards[link.target].area.top < F64(top) <= cards[link.sources[0]].area.top)
      })
      .max()
    else 0
}

test "an only reply is in the row below what it answers" {
  expect longest_reach(reasons_with_replies(9, each(1, 3)), each(500, 800, 1200, 2000)) == 1
}

test "a reason waits for a row where its replies can follow it" {
  posts = List.filled_by(4, reason => {
    "point r{reason}: T\nsupports p\n"
      + List.filled_by(6, at => "point r{reason}-{at}: T\nchallenges r{reason}\n").join("")
  })

  expect longest_reach(Sample.written("proposal p: P\n" + posts.join("")), 900) <= 3
}

test "a circle that's stacked reads down from where it's entered" {
  text = """
    proposal p: P
    point b: T
      challenges c
      challenges p
    point a: T
      challenges b
    point d: T
      challenges a
    point c: T
      challenges d
    """
  cards = fitting.check(Sample.written(text), map_of(text, 400), 400).cards
  expect cards.keys().sorted_by(name => cards[name].area.top) == ["p", "b", "a", "d", "c"]
}

test "short branches go first, so a long thread needs few lines beside it" {
  posts = List.filled_by(60, at => "point n{at + 1}: T\nsupports n{at / 3 * 3}\n")
  expect fitting.least_width("proposal n0: P\n" + posts.join("")) == 388
}

test "a bracket of any size stacks along one spine" {
  sample = Sample.awkward(:one_bracket, each(3, 9, 40))
  expect fitting.least_width(sample.text()) == 388
  _ = fitting.check(sample, map_of(sample.text(), 388), 388)
}

test "a stacked objection to a connection joins its line nearby" {
  sample = Sample.awkward(:nested, 20)
  expect fitting.least_width(sample.text()) == 388
  map = map_of(sample.text(), 388)
  cards = fitting.check(sample, map, 388).cards.values()
  for wire in picture.read(map).all_of("wire") {
    Area { top, bottom, .. } = wire.area()
    expect cards.count(card => top < card.area.top and card.area.bottom < bottom) <= 1
  }
}

// Both brackets have e alone in their top row, so each has its plus at the end of its bar.
test "two stacked brackets that meet above one card keep their pluses apart" {
  sample = Sample.written("""
    proposal d: D
    point a: A
      challenges f -> d with d + e
      challenges e with c
    point b: B
    point c: C
      challenges f
    point e: E
      challenges f
      challenges d with g
    point f: F
      challenges d
    point g: G
    point h: H
    """)
  for width in 668..1428 by 100 {
    _ = fitting.check(sample, map_of(sample.text(), width), width)
  }
}

// These all loop below the top row, and each wants the same few columns.
test "lines that crowd one gap take no more width than they need" {
  loops = List.filled_by(12, at => "challenges {"a + b -> ".repeat(at)}a with b\n").join("")
  sample = Sample.written("proposal a: A\n{loops}proposal b: B\npoint c: C\npoint d: D")
  expect fitting.least_width(sample.text()) <= 68 + 20 * (24 + 1) + 320 + 240
  fitting.check_widths(sample, 128)
}
