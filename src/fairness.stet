// What the people in a debate can rely on. These follow from the claims of `Outcome.of`.
part of outcome

// Points that only reply to each other never make a winner or a loser, whatever their stances. This
// is worded without the rules, so it would catch a slip in them too.
pub proof fn nobody_wins_a_circle(debate: Debate, circle: [Size]) {
  require every id in circle {
    any connection in debate.connections { connection.target == :point(id) }
  }

  require every connection in debate.connections {
    if circle.has(connection.subject) {
      every source in connection.sources { circle.has(source) }
    }
  }

  claim if Outcome.of(debate) returns outcome {
    every id in circle { has_status(outcome.points, id, :unresolved) }
  }

  if Outcome.of(debate) returns outcome {
    reopened = Outcome {
      points: List.filled_by(debate.points.size, id => if circle.has(id) {
        Status.unresolved
      } else {
        outcome.points[id]
      }),
      connections: List.filled_by(
        debate.connections.size,
        id => if circle.has(debate.connections[id].subject) {
          Status.unresolved
        } else {
          outcome.connections[id]
        },
      ),
    }

    prove reopened.is_confirmed_by(outcome)
    prove every id, connection in debate.connections {
      if circle.has(connection.subject) { reopened.is_right_for_connection(debate, id) }
    } by {
      prove every source in connection.sources { has_status(reopened.points, source, :unresolved) }
      prove has_status(reopened.points, connection.sources[0], :unresolved)
      prove reopened.all_are(debate, :connection(id), :challenges, :unresolved)
    }

    prove reopened.is_stuck(debate)
  }
}

// Nobody's point is marked as answered unless someone has challenged something.
pub proof fn nothing_falls_unchallenged(debate: Debate) {
  require every connection in debate.connections { connection.stance == :supports }
  claim if Outcome.of(debate) returns outcome {
    not outcome.points.has(:answered) and not outcome.connections.has(:answered)
  }

  all_standing = Outcome {
    points: debate.points.map(_ => Status.standing),
    connections: debate.connections.map(_ => Status.standing),
  }

  prove all_standing.is_reading_of(debate)
}

// The number that each point and connection of one debate has in another.
pub data Numbering { points: List<Size>, connections: List<Size> }

spec fn Numbering.moves(self, from: Target, to: Target) -> Bool {
  match from {
    :point(id) => to is :point(place) and @points.get(id) == place
    :connection(id) => to is :connection(place) and @connections.get(id) == place
  }
}

// Whether `moved` holds the same ids as `ids`, in any order, after each has gone to its new place.
spec fn are_moved(ids: [Size], moved: [Size], places: [Size]) -> Bool {
  (every id in ids { id < places.size and moved.has(places[id]) }) and every each in moved {
    any id in ids { id < places.size and each == places[id] }
  }
}

// Whether all of `first` is in `second` under these numbers, and `back` undoes them.
pub spec fn Numbering.carries(self, first: Debate, second: Debate, back: Numbering) -> Bool {
  @points.size == first.points.size
    and @connections.size == first.connections.size
    and (every id, place in @points { back.points.get(place) == id })
    and (every id, place in @connections {
      back.connections.get(place) == id
        and place < second.connections.size
        and second.connections[place].stance == first.connections[id].stance
        and @moves(first.connections[id].target, second.connections[place].target)
        and are_moved(first.connections[id].sources, second.connections[place].sources, @points)
    })
}

// Two debates with the same points and connections get the same statuses, however they're ordered.
pub proof fn order_never_changes_a_status(
  first: Debate,
  second: Debate,
  there: Numbering,
  back: Numbering,
) {
  require there.carries(first, second, back), back.carries(second, first, there)
  claim if Outcome.of(first) returns ours and Outcome.of(second) returns theirs {
    (every id, place in there.points { ours.points[id] == theirs.points[place] })
      and (every id, place in there.connections {
        ours.connections[id] == theirs.connections[place]
      })
  }

  if Outcome.of(first) returns ours and Outcome.of(second) returns theirs {
    reading_survives_renumbering(first, second, there, back, theirs)

    // The same holds the other way, so neither outcome decides more than the other.
    reading_survives_renumbering(second, first, back, there, ours)
    prove ours.is_confirmed_by(theirs.at_places(there))
    prove theirs.is_confirmed_by(ours.at_places(back))
  }
}
