// Gives each point and connection of a debate its status, and says why in a few words.
import ./debate { Connection, Debate, Point }
import ./standing { Part, Status, has_status }

pub data Outcome { points: List<Status>, connections: List<Status> }

// The points keep their numbers, and the connections follow them.
fn to_parts(debate: Debate) -> List<Part> {
  first = debate.points.size
  points = debate.points.map(point => Part {
    reasons: point.reasons.map(id => first + id),
    objections: point.objections.map(id => first + id),
  })

  connections = debate.connections.map(connection => Part {
    needs: connection.sources,
    objections: connection.objections.map(id => first + id),
  })

  points + connections
}

spec fn Outcome.any_connection_is(self, ids: [Size], status: Status) -> Bool {
  any id in ids { has_status(@connections, id, status) }
}

spec fn Outcome.every_connection_is(self, ids: [Size], status: Status) -> Bool {
  every id in ids { has_status(@connections, id, status) }
}

// A point falls to an objection that stands, or when all of its reasons have failed.
spec fn Outcome.is_right_for_point(self, point: Point, status: Status) -> Bool {
  is_unfounded = point.reasons.size > 0 and @every_connection_is(point.reasons, :answered)
  is_founded = point.reasons.size == 0 or @any_connection_is(point.reasons, :standing)
  (status == :answered) == (@any_connection_is(point.objections, :standing) or is_unfounded)
    and (status == :standing) == (@every_connection_is(point.objections, :answered) and is_founded)
}

// A connection falls with any one of its sources, or to an objection that stands.
spec fn Outcome.is_right_for_connection(self, connection: Connection, status: Status) -> Bool {
  one_fell = any id in connection.sources { has_status(@points, id, :answered) }
  all_stand = every id in connection.sources { has_status(@points, id, :standing) }
  (status == :answered) == (one_fell or @any_connection_is(connection.objections, :standing))
    and (status == :standing)
      == (all_stand and @every_connection_is(connection.objections, :answered))
}

pub fn Outcome.of(debate: Debate) -> Outcome {
  require debate.connections.all(
    connection => connection.sources.all(id => id < debate.points.size)
  )
  claim result.points.size == debate.points.size
    and result.connections.size == debate.connections.size
  claim every id, point in debate.points { result.is_right_for_point(point, result.points[id]) }
  claim every id, connection in debate.connections {
    result.is_right_for_connection(connection, result.connections[id])
  }

  claim terminates

  var points = standing.settle(to_parts(debate))
  connections = points.split_off(debate.points.size)
  Outcome { points, connections }
}

// A note has to fit on a card, so it names only the first few.
fn list_briefly(names: [Text]) -> Text {
  if names.size <= 3 {
    names.join(", ")
  } else {
    "{names[..2].join(", ")} and {names.size - 2} others"
  }
}

// Names each of these connections that has the status. Its sources are name enough, unless they all
// stand and it's the connection itself that's in doubt.
fn Outcome.names_with(self, debate: Debate, ids: [Size], status: Status) -> List<Text> {
  ids.filter(id => @connections[id] == status).map(id => {
    sources = debate.connections[id].sources
    if status == :unresolved and sources.all(source => @points[source] == :standing) {
      debate.connection_name(id)
    } else {
      sources.map(source => debate.points[source].name).join(" + ")
    }
  })
}

// Says why a point doesn't stand, or returns none if it does.
pub fn Outcome.point_note(self, debate: Debate, id: Size) -> Text? {
  point = debate.points[id]
  match @points[id] {
    :standing => none
    :answered => {
      answers = @names_with(debate, point.objections, :standing)
      if answers.is_empty() {
        "none of its reasons holds"
      } else {
        "answered by {list_briefly(answers)}"
      }
    }
    :unresolved => {
      var open = @names_with(debate, point.objections, :unresolved)
      if not point.reasons.any(reason => @connections[reason] == :standing) {
        open.append(@names_with(debate, point.reasons, :unresolved))
      }

      "waits on {list_briefly(open)}"
    }
  }
}

// Says why a connection doesn't hold, or returns none if it does.
pub fn Outcome.connection_note(self, debate: Debate, id: Size) -> Text? {
  connection = debate.connections[id]
  status = @connections[id]
  sources = connection.sources
    .filter(source => @points[source] == status)
    .map(source => debate.points[source].name)
  match status {
    :standing => none
    :answered if not sources.is_empty() => "falls with {list_briefly(sources)}"
    :answered => "answered by {list_briefly(@names_with(debate, connection.objections, :standing))}"
    :unresolved =>
      "waits on {list_briefly(sources + @names_with(debate, connection.objections, :unresolved))}"
  }
}
