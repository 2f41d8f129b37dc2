// Lemmas for the claims in outcome.stet and fairness.stet.
part of outcome

spec fn are_shifted(ids: [Size], shifted: [Size], offset: Int) -> Bool {
  shifted.size == ids.size and every at, id in ids { shifted[at] == offset + id }
}

spec fn are_parts_of(parts: [Part], debate: Debate) -> Bool {
  first = debate.points.size
  parts.size == first + debate.connections.size
    and (every id, point in debate.points {
      parts[id].needs.is_empty()
        and are_shifted(point.reasons, parts[id].reasons, first)
        and are_shifted(point.objections, parts[id].objections, first)
    })
    and (every id, connection in debate.connections {
      parts[first + id].needs == connection.sources
        and parts[first + id].reasons.is_empty()
        and are_shifted(connection.objections, parts[first + id].objections, first)
    })
}

// The rule for parts says just what the rules for points and connections do.
proof fn rules_agree(debate: Debate, parts: [Part], outcome: Outcome) {
  require are_parts_of(parts, debate)
  require outcome.points.size == debate.points.size,
    outcome.connections.size == debate.connections.size
  claim outcome.is_reading_of(debate)
    == standing.is_reading(parts, outcome.points + outcome.connections)
  claim if outcome.is_stuck(debate) {
    standing.is_stuck(parts, outcome.points + outcome.connections)
  }

  statuses = outcome.points + outcome.connections
  first = debate.points.size
  prove every id, point in debate.points {
    outcome.is_right_for_point(debate, id)
      == standing.follows_rule(parts[id], statuses[id], statuses)
  } by {
    list_agrees(debate, outcome, :point(id), :supports, point.reasons, parts[id].reasons)
    list_agrees(debate, outcome, :point(id), :challenges, point.objections, parts[id].objections)
  }

  prove every id, connection in debate.connections {
    outcome.is_right_for_connection(debate, id)
      == standing.follows_rule(parts[first + id], statuses[first + id], statuses)
  } by {
    list_agrees(
      debate,
      outcome,
      :connection(id),
      :challenges,
      connection.objections,
      parts[first + id].objections,
    )
  }
}

// Looking through a target's list is as good as looking through all the connections.
proof fn list_agrees(
  debate: Debate,
  outcome: Outcome,
  target: Target,
  stance: Stance,
  ids: [Size],
  shifted: [Size],
) {
  require lists(ids, debate.connections, target, stance),
    are_shifted(ids, shifted, outcome.points.size)
  claim every status: Status {
    outcome.any_is(debate, target, stance, status)
      == any id in shifted { has_status(outcome.points + outcome.connections, id, status) }
  }

  claim every status: Status {
    outcome.all_are(debate, target, stance, status)
      == every id in shifted { has_status(outcome.points + outcome.connections, id, status) }
  }

  claim (shifted.size > 0)
    == any connection in debate.connections { connection.bears_on(target, stance) }
}

spec fn Outcome.at_places(self, places: Numbering) -> Outcome {
  Outcome {
    points: places.points.map(place => @points.get(place) else Status.unresolved),
    connections: places.connections.map(place => @connections.get(place) else Status.unresolved),
  }
}

proof fn reading_survives_renumbering(
  first: Debate,
  second: Debate,
  there: Numbering,
  back: Numbering,
  reading: Outcome,
) {
  require there.carries(first, second, back), back.carries(second, first, there)
  require reading.is_reading_of(second)
  claim reading.at_places(there).is_reading_of(first)

  moved = reading.at_places(there)
  prove every id, place in there.points { moved.is_right_for_point(first, id) } by {
    replies_survive_renumbering(
      first,
      second,
      there,
      back,
      reading,
      :point(id),
      :point(place),
      :supports,
    )
    replies_survive_renumbering(
      first,
      second,
      there,
      back,
      reading,
      :point(id),
      :point(place),
      :challenges,
    )
    prove reading.is_right_for_point(second, place)
  }

  prove every id, place in there.connections { moved.is_right_for_connection(first, id) } by {
    replies_survive_renumbering(
      first,
      second,
      there,
      back,
      reading,
      :connection(id),
      :connection(place),
      :challenges,
    )
    prove reading.is_right_for_connection(second, place)
  }
}

proof fn replies_survive_renumbering(
  first: Debate,
  second: Debate,
  there: Numbering,
  back: Numbering,
  reading: Outcome,
  from: Target,
  to: Target,
  stance: Stance,
) {
  require there.carries(first, second, back), back.carries(second, first, there)
  require reading.connections.size == second.connections.size, there.moves(from, to)
  claim every status: Status {
    reading.at_places(there).any_is(first, from, stance, status)
      == reading.any_is(second, to, stance, status)
  }

  claim every status: Status {
    reading.at_places(there).all_are(first, from, stance, status)
      == reading.all_are(second, to, stance, status)
  }

  claim (any connection in first.connections { connection.bears_on(from, stance) })
    == (any connection in second.connections { connection.bears_on(to, stance) })
}
