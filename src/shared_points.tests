// The tests of where a point goes when it bears on several proposals, and of which proposals sit
// together. `map_rules.check_places` holds every other generated map to the same rules.
import server/scenarios { CommandResult, run_command }
import ./layout { check_layout }
import ./main { saved_map, with_tool }
import ./picture { are_left_to_right }
import ./samples { Sample, typefaces }
import ./svg { check_map }

const editable = """
  point editable: We must be able to redraw glyphs.
    supports custom
    supports open

  """

const editable_report = """
  Proposals
  standing    custom
  answered    licence: answered by editable
  standing    open

  Points
  standing    editable

  Connections
  standing    editable -> custom
  standing    editable -> licence
  standing    editable -> open

  """

test "a shared reason is between its proposals when it challenges another" with scenarios {
  with_tool(() => {
    input = typefaces + editable + "challenges licence"
    expect are_left_to_right(saved_map(input), ["custom", "editable", "open"])
    expect run_command("--text", input: input) == CommandResult { stdout: editable_report }
  })
}

test "joint reasons are between their proposals when one challenges another" with scenarios {
  joint = """
    point editable: We must be able to redraw glyphs.
      supports custom with skill
      supports open with skill
      challenges licence
    point skill: Noor can draw type.
    """
  with_tool(() => {
    map = saved_map(typefaces + joint)
    expect are_left_to_right(map, ["custom", "editable", "open"])
    expect are_left_to_right(map, ["custom", "skill", "open"])
  })
}

test "a shared reason is between its proposals when it challenges a connection" with scenarios {
  complete = "point complete: The family has every glyph.\nsupports licence\n"
  with_tool(() => {
    map = saved_map(typefaces + complete + editable + "challenges complete -> licence")
    expect are_left_to_right(map, ["custom", "editable", "open"])

    // The objection's ring is on the first stretch of the line, which runs up from `complete`.
    drawing = picture.read(map).drawing()
    line = picture.wire_named(drawing.all_of("wire"), "complete -> licence").only("line").strokes[0]
    ring = drawing.only("ring").area().center()
    expect ring.x == line[0].x and ring.x == line[1].x and line[1].y < ring.y < line[0].y
  })
}

test "a shared reason is between its proposals when it challenges two others" with scenarios {
  proposals = "proposal a: A\nproposal b: B\nproposal c: C\nproposal d: D\n"
  reason = "point x: X\nchallenges a\nsupports b\nsupports c\nchallenges d"
  with_tool(() => {
    expect are_left_to_right(saved_map(proposals + reason), ["b", "x", "c"])
  })
}

test "the three proposals that share a reason sit together" with scenarios {
  proposals = "proposal a: A\nproposal b: B\nproposal c: C\nproposal d: D\nproposal e: E\n"
  with_tool(() => {
    map = saved_map(proposals + "point x: X\n  supports a\n  supports d\n  supports e\n")
    expect are_left_to_right(map, ["a", "e", "x", "d", "b", "c"])
  })
}

test "an objection to two proposals is between them" with scenarios {
  deadline = "point deadline: Signs are due in May.\nchallenges custom\nchallenges open"
  with_tool(() => {
    expect are_left_to_right(saved_map(typefaces + deadline), ["custom", "deadline", "open"])
  })
}

// What a point says about one proposal.
type View = silent | supports | supports_jointly | challenges | challenges_reason | supports_reason

// Writes a point that has a view of each proposal, with a post of its own for its joint partner.
fn weigh(name: Str, views: [View]) -> Text {
  var text = "point {name}-partner: T\npoint {name}: T\n"
  for at, view in views {
    text.add(match view {
      :silent => ""
      :supports => "supports p{at}\n"
      :supports_jointly => "supports p{at} with {name}-partner\n"
      :challenges => "challenges p{at}\n"
      :challenges_reason => "challenges r{at} -> p{at}\n"
      :supports_reason => "supports r{at}\n"
    })
  }

  text
}

// Writes the proposals p0, p1 and so on, with the reasons r0, r1 and so on for them.
fn proposals_with_reasons(count: Size) -> Text {
  List.filled_by(count, at => "proposal p{at}: T\npoint r{at}: T\nsupports p{at}\n").join("")
}

// Every view is tried at every place in the order of names, so this tries every naming too.
test "any point that weighs four proposals keeps the rules" {
  views = [each(View.all), each(View.all), each(View.all), each(View.all)]
  check_layout(Sample.written(proposals_with_reasons(4) + weigh("x", views)))
}

// These compete for which proposals are neighbors, so some have to reach past others.
test "several points that weigh six proposals keep the rules" (points: [[View; 6]; 4]) {
  var text = proposals_with_reasons(6)
  for at, views in points { text.add(weigh("x{at}", views)) }
  check_layout(Sample.written(text))
}

test "the map of points that each bear on several proposals keeps the rules" (seed: u32) {
  check_map(Sample.weighing(seed))
}
