// Gives each point and connection of a debate its status, and says why in a few words.
part fairness, proofs/outcome

import ./debate { Debate, Target, lists }
import ./naming { list_briefly }
import ./posts { Stance }
import ./standing { Part, Status, has_status }

pub data Outcome { points: List<Status>, connections: List<Status> }

// The points keep their numbers, and the connections follow them.
fn to_parts(debate: Debate) -> List<Part> {
  claim are_parts_of(result, debate)

  first = debate.points.size
  points = debate.points.map(point => Part {
    reasons: point.reasons.map(id => first + id),
    objections: point.objections.map(id => first + id),
  })

  connections = debate.connections.map(connection => Part {
    needs: connection.sources,
    objections: connection.objections.map(id => first + id),
  })

  points + connections
}

// The rules below read each connection's own target and stance, and not the lists that the code
// uses.
spec fn Outcome.any_is(
  self,
  debate: Debate,
  target: Target,
  stance: Stance,
  status: Status,
) -> Bool {
  any id, connection in debate.connections {
    connection.bears_on(target, stance) and has_status(@connections, id, status)
  }
}

spec fn Outcome.all_are(
  self,
  debate: Debate,
  target: Target,
  stance: Stance,
  status: Status,
) -> Bool {
  every id, connection in debate.connections {
    if connection.bears_on(target, stance) { has_status(@connections, id, status) }
  }
}

// A point falls to an objection that stands, or when all of its reasons have failed.
spec fn Outcome.is_right_for_point(self, debate: Debate, id: Size) -> Bool {
  point = Target.point(id)
  has_reasons = any connection in debate.connections { connection.bears_on(point, :supports) }
  is_unfounded = has_reasons and @all_are(debate, point, :supports, :answered)
  is_founded = not has_reasons or @any_is(debate, point, :supports, :standing)
  falls = @any_is(debate, point, :challenges, :standing) or is_unfounded
  stands = @all_are(debate, point, :challenges, :answered) and is_founded
  has_status(@points, id, :answered) == falls and has_status(@points, id, :standing) == stands
}

// A connection falls with any one of its sources, or to an objection that stands.
spec fn Outcome.is_right_for_connection(self, debate: Debate, id: Size) -> Bool {
  require id < debate.connections.size

  sources = debate.connections[id].sources
  one_fell = any source in sources { has_status(@points, source, :answered) }
  all_stand = every source in sources { has_status(@points, source, :standing) }
  falls = one_fell or @any_is(debate, :connection(id), :challenges, :standing)
  stands = all_stand and @all_are(debate, :connection(id), :challenges, :answered)
  has_status(@connections, id, :answered) == falls
    and has_status(@connections, id, :standing) == stands
}

// A circle has several readings: one that leaves it open, and one for each side that could win.
pub spec fn Outcome.is_reading_of(self, debate: Debate) -> Bool {
  @points.size == debate.points.size
    and @connections.size == debate.connections.size
    and (every id in 0..debate.points.size { @is_right_for_point(debate, id) })
    and (every id in 0..debate.connections.size { @is_right_for_connection(debate, id) })
}

pub spec fn Outcome.is_confirmed_by(self, other: Outcome) -> Bool {
  standing.is_confirmed_by(@points, other.points)
    and standing.is_confirmed_by(@connections, other.connections)
}

// Whether the rules decide nothing that this leaves unresolved.
pub spec fn Outcome.is_stuck(self, debate: Debate) -> Bool {
  (every id in 0..debate.points.size {
    if has_status(@points, id, :unresolved) { @is_right_for_point(debate, id) }
  })
    and every id in 0..debate.connections.size {
      if has_status(@connections, id, :unresolved) { @is_right_for_connection(debate, id) }
    }
}

pub fn Outcome.of(debate: Debate) -> Outcome {
  claim result.is_reading_of(debate)

  // It never takes a side: what it decides is so in every reading.
  claim every other: Outcome {
    if other.is_reading_of(debate) { result.is_confirmed_by(other) }
  }

  // A circle that nothing settles stays unresolved. Reopen any of the points and connections, and
  // if the rest of the debate decides none of them, they were all unresolved already.
  claim every reopened: Outcome {
    if reopened.is_confirmed_by(result) and reopened.is_stuck(debate) { reopened == result }
  }

  claim terminates
  claim never panics

  parts = to_parts(debate)
  var points = standing.settle(parts)
  spec statuses = points
  connections = points.split_off(debate.points.size)
  proof rules_agree(debate, parts, Outcome { points, connections })
  prove every other: Outcome {
    if other.is_reading_of(debate) {
      standing.is_confirmed_by(statuses, other.points + other.connections)
    }
  } by {
    rules_agree(debate, parts, other)
  }

  Outcome { points, connections }
}

// The words of the notes. saving.stet knows a saved list by these, so rewording one stops `-o` from
// replacing the lists that were saved before.
pub table Blame | opening: Str {
  answered_by   | "answered by "
  falls_with    | "falls with "
  waits_on      | "waits on "
}

pub const unfounded_note = "none of its reasons holds"

fn Blame.note(self, names: [Text]) -> Text { "{@opening}{list_briefly(names)}" }

// Names each of these connections that has the status. Its sources are name enough, unless they all
// stand and it's the connection itself that's in doubt.
fn Outcome.names_with(self, debate: Debate, ids: [Size], status: Status) -> List<Text> {
  ids.filter(id => @connections[id] == status).map(id => {
    sources = debate.connections[id].sources
    if status == :unresolved and sources.all(source => @points[source] == :standing) {
      debate.connection_name(id)
    } else {
      sources.map(source => debate.points[source].name).join(" + ")
    }
  })
}

// Says why a point doesn't stand, or returns none if it does.
pub fn Outcome.point_note(self, debate: Debate, id: Size) -> Text? {
  point = debate.points[id]
  match @points[id] {
    :standing => none
    :answered => {
      answers = @names_with(debate, point.objections, :standing)
      if answers.is_empty() { unfounded_note } else { Blame.answered_by.note(answers) }
    }
    :unresolved => {
      var open = @names_with(debate, point.objections, :unresolved)
      if not point.reasons.any(reason => @connections[reason] == :standing) {
        open.append(@names_with(debate, point.reasons, :unresolved))
      }

      Blame.waits_on.note(open)
    }
  }
}

// Says why a connection doesn't hold, or returns none if it does.
pub fn Outcome.connection_note(self, debate: Debate, id: Size) -> Text? {
  connection = debate.connections[id]
  status = @connections[id]
  sources = connection.sources
    .filter(source => @points[source] == status)
    .map(source => debate.points[source].name)
  match status {
    :standing => none
    :answered if not sources.is_empty() => Blame.falls_with.note(sources)
    :answered => Blame.answered_by.note(@names_with(debate, connection.objections, :standing))
    :unresolved => {
      // One of its own sources may be challenging it.
      open = Set.of(sources + @names_with(debate, connection.objections, :unresolved))
      Blame.waits_on.note(open.keys())
    }
  }
}
