// Terms and lemmas for the claims in debate.stet.
part of debate

spec fn Stated.is_well_formed(self, point_count: Int) -> Bool {
  @chain.size > 0
    and are_points(@chain[0], point_count)
    and (every group in @chain {
      every id in group { id < point_count }
    })
    and (@stance == :challenges or @chain.size == 2)
}

// Whether the earlier connections are unchanged, apart from their objections.
spec fn extends(after: [Connection], before: [Connection]) -> Bool {
  after.size >= before.size and every id, connection in before {
    after[id].sources == connection.sources
      and after[id].bears_on(connection.target, connection.stance)
  }
}

proof fn chain_is_kept(
  chain: [List<Size>],
  target: Target,
  before: [Connection],
  after: [Connection],
) {
  require extends(after, before), is_chain_of(chain, target, before)
  claim is_chain_of(chain, target, after)
  decreases chain.size

  if target is :connection(id) { chain_is_kept(chain[1..], before[id].target, before, after) }
}

spec fn Connection.ends_as(self, chain: [List<Size>]) -> Bool {
  chain.size == @depth + 2 and chain[@depth + 1].first() == @subject
}

// Whether the points are unchanged, apart from their reasons and objections.
spec fn are_same_points(after: [Point], before: [Point]) -> Bool {
  after.size == before.size and every id, point in before {
    after[id].name == point.name
      and after[id].author == point.author
      and after[id].text == point.text
      and after[id].is_proposal == point.is_proposal
  }
}
