// Works out which parts of a debate stand. A part is a point or a connection, and the same rule
// covers both. Parts refer to each other by their positions in one list.

pub type Status = standing | answered | unresolved

pub data Part {
  // All of these have to stand. For a connection, they're the points that it starts from.
  needs: List<Size> = [],
  // If there are any, one has to stand. For a point, they're the connections that support it.
  reasons: List<Size> = [],
  // All of these have to be answered. They're the connections that challenge this part.
  objections: List<Size> = [],
}

pub spec fn has_status(statuses: [Status], id: Int, status: Status) -> Bool {
  0 <= id < statuses.size and statuses[id] == status
}

pub spec fn should_fall(part: Part, statuses: [Status]) -> Bool {
  (any id in part.objections { has_status(statuses, id, :standing) })
    or (any id in part.needs { has_status(statuses, id, :answered) })
    or (part.reasons.size > 0 and every id in part.reasons { has_status(statuses, id, :answered) })
}

pub spec fn should_stand(part: Part, statuses: [Status]) -> Bool {
  (every id in part.objections { has_status(statuses, id, :answered) })
    and (every id in part.needs { has_status(statuses, id, :standing) })
    and (part.reasons.size == 0 or any id in part.reasons { has_status(statuses, id, :standing) })
}

pub spec fn follows_rule(part: Part, status: Status, statuses: [Status]) -> Bool {
  (status == :answered) == should_fall(part, statuses)
    and (status == :standing) == should_stand(part, statuses)
}

// A reading gives each part the status that the rule asks for. A circular dispute has several: one
// for each side that could win, and one that leaves it open.
pub spec fn is_reading(parts: [Part], statuses: [Status]) -> Bool {
  statuses.size == parts.size
    and every id, part in parts { follows_rule(part, statuses[id], statuses) }
}

// Whether `other` agrees with all that `statuses` has decided.
pub spec fn is_confirmed_by(statuses: [Status], other: [Status]) -> Bool {
  statuses.size == other.size
    and every id, status in statuses { status == :unresolved or status == other[id] }
}

// The outcome is the reading that never takes a side: what it decides is so in every reading.
pub spec fn is_outcome(parts: [Part], statuses: [Status]) -> Bool {
  is_reading(parts, statuses) and every other: List<Status> {
    if is_reading(parts, other) { is_confirmed_by(statuses, other) }
  }
}

// Whether these statuses include all that the rule forces from them. They may decide more than
// that.
spec fn is_closed(parts: [Part], statuses: [Status]) -> Bool {
  statuses.size == parts.size and every id, part in parts {
    (statuses[id] == :answered or not should_fall(part, statuses))
      and (statuses[id] == :standing or not should_stand(part, statuses))
  }
}

// Whether the rule decides none of the parts that these statuses leave open.
pub spec fn is_stuck(parts: [Part], statuses: [Status]) -> Bool {
  every id, part in parts {
    if has_status(statuses, id, :unresolved) { follows_rule(part, :unresolved, statuses) }
  }
}

pub spec fn refers_below(part: Part, count: Int) -> Bool {
  (every id in part.needs { id < count })
    and (every id in part.reasons { id < count })
    and (every id in part.objections { id < count })
}

spec fn depends_on(part: Part, id: Int) -> Bool {
  (any each in part.needs { each == id })
    or (any each in part.reasons { each == id })
    or (any each in part.objections { each == id })
}

fn judge(part: Part, statuses: [Status]) -> Status {
  proved require refers_below(part, statuses.size)
  claim follows_rule(part, result, statuses)
  claim never panics

  is_defeated = part.objections.any(id => statuses[id] == :standing)
    or part.needs.any(id => statuses[id] == :answered)
  is_unfounded = part.reasons.size > 0 and part.reasons.all(id => statuses[id] == :answered)
  if is_defeated or is_unfounded { return :answered }

  is_clear = part.objections.all(id => statuses[id] == :answered)
    and part.needs.all(id => statuses[id] == :standing)
  is_founded = part.reasons.is_empty() or part.reasons.any(id => statuses[id] == :standing)
  if is_clear and is_founded { :standing } else { :unresolved }
}

// For each part, the parts whose status depends on it.
fn find_dependents(parts: [Part]) -> List<List<Size>> {
  proved require every part in parts { refers_below(part, parts.size) }
  claim never panics
  claim result.size == parts.size
  claim every ids in result {
    every id in ids { id < parts.size }
  }

  claim every id in 0..parts.size {
    every at, part in parts {
      if depends_on(part, id) { result[id].has(at) }
    }
  }

  var dependents = List.filled(parts.size, List<Size>())
  for at, part in parts {
    invariant every id in 0..parts.size {
      every done in 0..at {
        if depends_on(parts[done], id) { dependents[id].has(done) }
      }
    }

    inputs = part.needs + part.reasons + part.objections
    for index, input in inputs {
      invariant every i in 0..index { inputs[i] < parts.size and dependents[inputs[i]].has(at) }

      dependents[input].push(at)
    }
  }

  dependents
}

// Everything starts unresolved, and a part is decided only once the rule forces it.
pub fn settle(parts: [Part]) -> List<Status> {
  proved require every part in parts { refers_below(part, parts.size) }
  claim is_outcome(parts, result)
  claim every reopened: List<Status> {
    if is_confirmed_by(reopened, result) and is_stuck(parts, reopened) { reopened == result }
  }

  claim terminates
  claim never panics

  dependents = find_dependents(parts)
  var statuses = List.filled(parts.size, Status.unresolved)
  var pending = List<Size>.filled_by(parts.size, id => id)
  while not pending.is_empty() {
    // A round either decides a part for good, or leaves nothing pending.
    decreases (statuses.count_of(:unresolved), pending.size)
    invariant every id in pending { id < parts.size }

    // All that's been decided so far was forced.
    invariant every other: List<Status> {
      if is_closed(parts, other) { is_confirmed_by(statuses, other) }
    }

    invariant every i, part in parts {
      follows_rule(part, statuses[i], statuses) or (statuses[i] == :unresolved and pending.has(i))
    }

    spec undecided = statuses.count_of(:unresolved)
    var affected = Set<Size>()
    for at, id in pending {
      invariant statuses.count_of(:unresolved) <= undecided
      invariant affected.is_empty() or statuses.count_of(:unresolved) < undecided
      invariant every next in affected { next < parts.size }
      invariant every other: List<Status> {
        if is_closed(parts, other) { is_confirmed_by(statuses, other) }
      }

      invariant every i, part in parts {
        follows_rule(part, statuses[i], statuses)
          or (statuses[i] == :unresolved and (pending[at..].has(i) or affected.has(i)))
      }

      if statuses[id] != :unresolved { continue }
      status = judge(parts[id], statuses)
      if status == :unresolved { continue }
      statuses[id] = status
      affected.extend(dependents[id])
    }

    pending = affected.keys()
  }

  prove every reopened: List<Status> {
    if is_confirmed_by(reopened, statuses) and is_stuck(parts, reopened) {
      is_closed(parts, reopened)
    }
  }

  statuses
}
