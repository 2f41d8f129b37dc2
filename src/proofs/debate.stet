// Terms and lemmas for the claims in debate.stet.
part of debate

spec fn Stated.is_well_formed(self, point_count: Int) -> Bool {
  @chain.size > 0
    and are_points(@chain[0], point_count)
    and (every group in @chain {
      every id in group { id < point_count }
    })
    and (@stance == :challenges or @chain.size == 2)
}

// Whether the earlier connections are unchanged, apart from their objections.
spec fn extends(after: [Connection], before: [Connection]) -> Bool {
  after.size >= before.size and every id, connection in before {
    after[id].sources == connection.sources
      and after[id].bears_on(connection.target, connection.stance)
  }
}

proof fn chain_is_kept(
  chain: [List<Size>],
  target: Target,
  before: [Connection],
  after: [Connection],
) {
  require extends(after, before), is_chain_of(chain, target, before)
  claim is_chain_of(chain, target, after)
  decreases chain.size

  if target is :connection(id) { chain_is_kept(chain[1..], before[id].target, before, after) }
}

spec fn Connection.ends_as(self, chain: [List<Size>]) -> Bool {
  chain.size == @depth + 2 and chain[@depth + 1].first() == @subject
}

// Whether the points are unchanged, apart from their reasons and objections.
spec fn are_same_points(after: [Point], before: [Point]) -> Bool {
  after.size == before.size and every id, point in before {
    after[id].name == point.name
      and after[id].author == point.author
      and after[id].text == point.text
      and after[id].is_proposal == point.is_proposal
  }
}

spec fn is_listed_as(id: Size, name: Str, ids: Map<Text, Size>) -> Bool {
  unicode.name_key(name) returns _ and ids.get(unicode.name_key(name)) == id
}

spec fn are_listed_as(group: [Size], names: [Text], ids: Map<Text, Size>) -> Bool {
  (every name in names {
    any id in group { is_listed_as(id, name, ids) }
  })
    and (every id in group {
      any name in names { is_listed_as(id, name, ids) }
    })
}

spec fn Stated.resolves(self, post: Post, relation: Relation, ids: Map<Text, Size>) -> Bool {
  opaque

  @stance == relation.stance
    and @chain.size == relation.target.size + 1
    and are_listed_as(@chain[0], relation.partners + [post.name], ids)
    and every at, names in relation.target { are_listed_as(@chain[at + 1], names, ids) }
}

spec fn is_index_of(ids: Map<Text, Size>, points: [Point]) -> Bool {
  every key, id in ids {
    id < points.size
      and unicode.name_key(points[id].name) returns _
      and unicode.name_key(points[id].name) == key
  }
}

proof fn names_are_kept(
  chain: [List<Size>],
  groups: [List<Text>],
  target: Target,
  ids: Map<Text, Size>,
  debate: Debate,
) {
  require is_index_of(ids, debate.points), is_chain_of(chain, target, debate.connections)
  require chain.size == groups.size
    and every at, names in groups { are_listed_as(chain[at], names, ids) }
  claim debate.is_written_as(target, groups)
  decreases chain.size

  if target is :connection(id) {
    names_are_kept(chain[1..], groups[1..], debate.connections[id].target, ids, debate)
  }
}

proof fn statement_is_kept(
  stated: Stated,
  id: Size,
  post: Post,
  relation: Relation,
  ids: Map<Text, Size>,
  debate: Debate,
) {
  about stated.resolves(post, relation, ids),
    stated.made(id, debate.connections),
    is_index_of(ids, debate.points)

  require is_index_of(ids, debate.points),
    stated.resolves(post, relation, ids),
    stated.made(id, debate.connections)

  claim debate.says(debate.connections[id], post, relation)

  names_are_kept(stated.chain[1..], relation.target, debate.connections[id].target, ids, debate)
}

proof fn post_is_kept(statements: [Stated], post: Post, ids: Map<Text, Size>, debate: Debate) {
  require is_index_of(ids, debate.points)
  require every relation in post.relations {
    any stated in statements { stated.resolves(post, relation, ids) }
  }

  require every stated in statements {
    any id in 0..debate.connections.size { stated.made(id, debate.connections) }
  }

  claim every relation in post.relations {
    any connection in debate.connections { debate.says(connection, post, relation) }
  }
}
