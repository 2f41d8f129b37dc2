// Joins posts into a debate of points and connections. Both are numbered in the order of their
// names, so nothing that's made from a Debate can depend on the order of posting.
part proofs/debate

import unicode
import ./posts { Mistake, Post, Relation, Stance, Transcript }

pub data Point {
  name: Text,
  author: Text?,
  text: Text,
  is_proposal: Bool,
  // The connections that support it, and those that challenge it.
  reasons: List<Size> = [],
  objections: List<Size> = [],
}

pub type Target = point(Size) | connection(Size)

pub data Connection {
  // The points that it starts from. If there are several, they only work together.
  sources: List<Size>,
  stance: Stance,
  target: Target,
  // The point that it leads to in the end, and how many other connections are on the way there.
  subject: Size,
  depth: Size,
  objections: List<Size> = [],
}

pub spec fn Connection.bears_on(self, target: Target, stance: Stance) -> Bool {
  @target == target and @stance == stance
}

// Whether `ids` has each connection that takes this stance on the target once, and nothing else.
pub spec fn lists(ids: [Size], connections: [Connection], target: Target, stance: Stance) -> Bool {
  (every id in ids {
    id < connections.size and connections[id].bears_on(target, stance)
  })
    and (every id, connection in connections {
      if connection.bears_on(target, stance) { ids.has(id) }
    })
    and (every at in 1..ids.size { ids[at - 1] < ids[at] })
}

// Whether these are the numbers of one or more points.
pub spec fn are_points(ids: [Size], point_count: Int) -> Bool {
  ids.size > 0 and every id in ids { id < point_count }
}

pub type Debate {
  pub readonly title: Text?,
  pub readonly points: List<Point>,
  pub readonly connections: List<Connection> = [],
}
  claim every id, point in @points { lists(point.reasons, @connections, :point(id), :supports) }
  claim every id, point in @points {
    lists(point.objections, @connections, :point(id), :challenges)
  }
  claim every id, connection in @connections {
    lists(connection.objections, @connections, :connection(id), :challenges)
  }

  claim every connection in @connections { are_points(connection.sources, @points.size) }

  // Every target exists and has a list for the stance, so no connection goes unlisted. A connection
  // comes after the one that it challenges.
  claim every id, connection in @connections {
    match connection.target {
      :point(point) =>
        point < @points.size and connection.subject == point and connection.depth == 0
      :connection(other) => other < id
        and connection.stance == :challenges
        and connection.subject == @connections[other].subject
        and connection.depth == @connections[other].depth + 1
    }
  }

// The groups of points in `a + b -> c -> d`, which identify a connection however it was written.
pub type Chain = List<List<Size>>

data Stated { chain: Chain, stance: Stance, line: Int }

fn find_points(ids: Map<Text, Size>, names: [Text], line: Int) -> List<Size> {
  proved require every _, id in ids { id < ids.size }
  claim if succeeds {
    result.is_empty() == names.is_empty() and every id in result { id < ids.size }
  }

  claim if succeeds { are_listed_as(result, names, ids) }

  var found = names.map(name => {
    ids.get(unicode.name_key(name))
      else fail Mistake { line, message: "no point is named '{name}'" }
  })

  found.sort()
  found.dedup()
  found
}

fn resolve(ids: Map<Text, Size>, post: Post, relation: Relation) -> Stated {
  proved require every _, id in ids { id < ids.size }
  claim if succeeds {
    result.is_well_formed(ids.size) and result.resolves(post, relation, ids)
  }

  var chain: Chain = [find_points(ids, relation.partners + [post.name], relation.line)]
  for names in relation.target { chain.push(find_points(ids, names, relation.line)) }
  Stated { chain, stance: relation.stance, line: relation.line }
}

fn resolve_all(ids: Map<Text, Size>, all: [Post]) -> List<Stated> {
  proved require every _, id in ids { id < ids.size }
  claim if succeeds {
    every stated in result { stated.is_well_formed(ids.size) }
  }

  claim if succeeds {
    every stated in result {
      any post in all {
        any relation in post.relations { stated.resolves(post, relation, ids) }
      }
    }
  }

  claim if succeeds {
    every post in all {
      every relation in post.relations {
        any stated in result { stated.resolves(post, relation, ids) }
      }
    }
  }

  all.flat_map(post => post.relations.map(relation => resolve(ids, post, relation)))
}

fn Debate.spell(self, chain: [List<Size>]) -> Text {
  chain.map(group => group.map(id => @points[id].name).join(" + ")).join(" -> ")
}

// The likeliest slip is to name just one of the joint reasons, so this looks for their bracket.
fn Debate.describe_missing(self, chain: [List<Size>], known: [Chain]) -> Text {
  message = "there's no connection '{@spell(chain)}'"
  similar =
    known.first_where(other => other[1..] == chain[1..] and other[0].any(id => chain[0].has(id)))
  if similar is some(other) { "{message}, but there is '{@spell(other)}'" } else { message }
}

// Whether the chain is the one that identifies this point or connection.
spec fn is_chain_of(chain: [List<Size>], target: Target, connections: [Connection]) -> Bool {
  decreases chain.size

  match target {
    :point(id) => chain.size == 1 and chain[0].first() == id
    :connection(id) => id < connections.size
      and chain.size > 1
      and connections[id].sources == chain[0]
      and is_chain_of(chain[1..], connections[id].target, connections)
  }
}

spec fn Stated.made(self, id: Size, connections: [Connection]) -> Bool {
  id < connections.size
    and connections[id].stance == @stance
    and is_chain_of(@chain, :connection(id), connections)
}

fn Debate.connect(edit self, stated: Stated, target: Target) {
  proved require stated.is_well_formed(@points.size)
  proved require match target {
    :point(point) => stated.chain.size == 2 and stated.chain[1].first() == point
    :connection(other) =>
      other < @connections.size and @connections[other].ends_as(stated.chain[1..])
  }

  claim @connections.size == old @connections.size + 1 and extends(@connections, old @connections)
  claim @connections[old @connections.size].sources == stated.chain[0]
  claim @connections[old @connections.size].bears_on(target, stated.stance)
  claim are_same_points(@points, old @points)

  id = @connections.size
  match target {
    :point(point) if stated.stance == :supports => @points[point].reasons.push(id)
    :point(point) => @points[point].objections.push(id)
    :connection(connection) => @connections[connection].objections.push(id)
  }

  @connections.push(Connection {
    sources: stated.chain[0],
    stance: stated.stance,
    target,
    subject: stated.chain[stated.chain.size - 1][0],
    depth: stated.chain.size - 2,
  })
}

fn Debate.connect_all(edit self, statements: [Stated]) {
  proved require @connections.is_empty()
  proved require every stated in statements { stated.is_well_formed(@points.size) }
  claim are_same_points(@points, old @points)

  // No connection that was stated is lost, and none is made up.
  claim if succeeds {
    every stated in statements {
      any id in 0..@connections.size { stated.made(id, @connections) }
    }
  }

  claim if succeeds {
    every id in 0..@connections.size {
      any stated in statements { stated.made(id, @connections) }
    }
  }

  var ids = Map<Chain, Size>()
  sorted = statements.sorted_by(each => (each.chain.size, each.chain[..]))
  for at, stated in sorted {
    invariant are_same_points(@points, old @points)
    invariant every chain, id in ids { id < @connections.size and @connections[id].ends_as(chain) }
    invariant every chain, id in ids { is_chain_of(chain, :connection(id), @connections) }
    invariant every done in 0..at {
      ids.get(sorted[done].chain) is some(id) and @connections[id].stance == sorted[done].stance
    }

    invariant every id in 0..@connections.size {
      any done in 0..at { ids.get(sorted[done].chain) == id }
    }

    line = stated.line
    if ids.get(stated.chain) is some(id) {
      if @connections[id].stance == stated.stance { continue }
      fail Mistake { line, message: "'{@spell(stated.chain)}' is both a support and a challenge" }
    }

    rest: Chain = copy stated.chain[1..]
    target: Target = if rest.size == 1 {
      :point(rest[0][0])
    } else {
      :connection(ids.get(rest)
        else fail Mistake { line, message: @describe_missing(rest, ids.keys()) })
    }

    spec before = @connections
    spec known = ids
    ids[stated.chain] = @connections.size
    @connect(stated, target)
    prove every chain, id in known { is_chain_of(chain, :connection(id), @connections) } by {
      chain_is_kept(chain, :connection(id), before, @connections)
    }

    prove is_chain_of(rest, target, @connections)
    prove is_chain_of(stated.chain, :connection(before.size), @connections)
  }
}

spec fn Debate.is_called(self, id: Size, name: Str) -> Bool {
  id < @points.size and unicode.name_key(@points[id].name) == unicode.name_key(name)
}

spec fn Debate.are_called(self, group: [Size], names: [Text]) -> Bool {
  (every name in names {
    any id in group { @is_called(id, name) }
  })
    and (every id in group {
      any name in names { @is_called(id, name) }
    })
}

// `groups` has the names between the arrows, as in `a + b -> c`.
spec fn Debate.is_written_as(self, target: Target, groups: [List<Text>]) -> Bool {
  decreases groups.size

  match target {
    :point(id) => groups.size == 1 and any name in groups[0] { @is_called(id, name) }
    :connection(id) => id < @connections.size
      and groups.size > 1
      and @are_called(@connections[id].sources, groups[0])
      and @is_written_as(@connections[id].target, groups[1..])
  }
}

// Whether the connection has the stance, the sources and the target that this line of a post gives.
spec fn Debate.says(self, connection: Connection, post: Post, relation: Relation) -> Bool {
  opaque

  connection.stance == relation.stance
    and @are_called(connection.sources, relation.partners + [post.name])
    and @is_written_as(connection.target, relation.target)
}

spec fn Point.is_from(self, post: Post) -> Bool {
  @name == post.name
    and @author == post.author
    and @text == post.text
    and @is_proposal == post.is_proposal
}

pub fn Debate.new(transcript: Transcript) -> Debate {
  // Each post is one point, and no two points have the same name.
  claim if succeeds { result.points.size == transcript.posts.size }
  claim if succeeds {
    every post in transcript.posts {
      any point in result.points { point.is_from(post) }
    }
  }

  claim if succeeds {
    every point in result.points {
      any post in transcript.posts { point.is_from(post) }
    }
  }

  claim if succeeds {
    every id, point in result.points {
      every other in 0..id { not result.is_called(other, point.name) }
    }
  }

  // The connections are just those that the posts state.
  claim if succeeds {
    every post in transcript.posts {
      every relation in post.relations {
        any connection in result.connections { result.says(connection, post, relation) }
      }
    }
  }

  claim if succeeds {
    every connection in result.connections {
      any post in transcript.posts {
        any relation in post.relations { result.says(connection, post, relation) }
      }
    }
  }

  var debate = Debate { title: transcript.title, points: [] }, ids = Map<Text, Size>()
  sorted = transcript.posts.sorted_by(each => unicode.name_key(each.name))
  for at, post in sorted {
    invariant debate.points.size == at
      and every id, point in debate.points { point.is_from(sorted[id]) }
    invariant is_index_of(ids, debate.points)
    invariant every id, point in debate.points { is_listed_as(id, point.name, ids) }
    invariant ids.size == debate.points.size and debate.connections.is_empty()
    invariant every _, id in ids { id < ids.size }

    key = unicode.name_key(post.name)
    if ids.has(key) {
      fail Mistake { line: post.line, message: "there's already a point named '{post.name}'" }
    }

    ids[key] = debate.points.size
    debate.points.push(Point {
      name: post.name,
      author: post.author,
      text: post.text,
      is_proposal: post.is_proposal,
    })
  }

  statements = resolve_all(ids, transcript.posts)
  debate.connect_all(statements)
  prove is_index_of(ids, debate.points)
  prove every post in transcript.posts {
    every relation in post.relations {
      any connection in debate.connections { debate.says(connection, post, relation) }
    }
  } by {
    post_is_kept(statements, post, ids, debate)
  }

  debate
}

pub fn read(input: [u8]) -> Debate { Debate.new(posts.read(input)) }

pub fn Debate.find_proposal(self, name: Str) -> Size? {
  claim (result is not none)
    == any id, point in @points { point.is_proposal and @is_called(id, name) }
  claim if result is some(id) { @is_called(id, name) and @points[id].is_proposal }

  key = unicode.name_key(name)
  @points.find_where(point => point.is_proposal and unicode.name_key(point.name) == key)
}

pub fn Debate.chain_of(self, id: Size) -> Chain {
  var chain: Chain = [], target = Target.connection(id)
  while target is :connection(next) {
    chain.push(@connections[next].sources)
    target = @connections[next].target
  }

  chain.push([@connections[id].subject])
  chain
}

// Returns a connection's name as a post would write it, such as `rent + lease -> move`.
pub fn Debate.connection_name(self, id: Size) -> Text { @spell(@chain_of(id)) }
