import graph

// Numbers that have to stay together. So far they're in this many chains, and those in `exits` have
// a neighbor in another cluster.
data Cluster { chain_count: Int = 0, exits: List<Size> = [] }

type Chains {
  cluster_of: List<Size>,
  clusters: List<Cluster>,
  neighbors: List<List<Size>>,
  // The numbers that are chained inside a cluster, and the clusters that are chained to each other.
  inside: graph.UnionFind = graph.UnionFind.new(),
  across: graph.UnionFind = graph.UnionFind.new(),
}

// Returns each number's cluster.
fn find_clusters(count: Size, links: [(Size, Size)]) -> List<Size> {
  var linked = graph.UnionFind.new()
  for (a, b) in links { _ = linked.union(a, b) }
  linked.labels(count)
}

fn Chains.new(count: Size, links: [(Size, Size)]) -> Chains {
  var clusters = List.filled(count, Cluster {})
  cluster_of = find_clusters(count, links)
  for id in cluster_of { clusters[id].chain_count += 1 }
  Chains { cluster_of, clusters, neighbors: List.filled(count, List<Size>()) }
}

fn Chains.leads_out(edit self, item: Size) -> Bool {
  @clusters[@cluster_of[item]].exits.any(exit => @inside.find(exit) == @inside.find(item))
}

fn Chains.can_exit_at(edit self, item: Size) -> Bool {
  cluster = @clusters[@cluster_of[item]]
  cluster.exits.size < 2 and (cluster.chain_count == 1 or not @leads_out(item))
}

// Makes two numbers neighbors, if that still leaves a way to keep every cluster together. So a
// chain may only lead out of its cluster at both ends if it's the whole cluster.
fn Chains.try_join(edit self, a: Size, b: Size) {
  if @neighbors[a].size == 2 or @neighbors[b].size == 2 { return }

  (own, other) = (@cluster_of[a], @cluster_of[b])
  if own == other {
    if @clusters[own].chain_count > 2 and @leads_out(a) and @leads_out(b) { return }
    if not @inside.union(a, b) { return }
    @clusters[own].chain_count -= 1
  } else {
    if not (@can_exit_at(a) and @can_exit_at(b) and @across.union(own, other)) { return }
    @clusters[own].exits.push(a)
    @clusters[other].exits.push(b)
  }

  @neighbors[a].push(b)
  @neighbors[b].push(a)
}

// Makes each cluster one chain. Going downward tends to leave its lowest number at an end.
fn Chains.close_up(edit self) {
  var loose_ends = List.filled(@clusters.size, List<Size>())
  for item in reverse 0..@neighbors.size {
    edit ends = loose_ends[@cluster_of[item]]
    for _, end in reverse ends { @try_join(item, end) }
    ends.push(item)
    ends.retain(end => @neighbors[end].size < 2)
  }
}

// Puts the numbers below `count` in a row. Those that `links` joins, directly or through each
// other, have no other among them. Within that, it keeps pairs next to each other where it can. A
// pair counts once for each time that it's listed, and the pairs that count most are served first.
pub fn line_up(count: Size, pairs: [(Size, Size)], links: [(Size, Size)] = []) -> List<Size> {
  var weights = Map<(Size, Size), Int>()
  for (a, b) in pairs { weights.increment((min(a, b), max(a, b))) }

  var chains = Chains(count, links)
  for entry in weights.entry_list().sorted_by(each => (-each.value, each.key)) {
    chains.try_join(entry.key.0, entry.key.1)
  }

  chains.close_up()
  neighbors = chains.neighbors
  var row = Set<Size>()
  for end in 0..count {
    if neighbors[end].size == 2 { continue }
    var next: Size? = end
    while next is some(item) and row.add(item) {
      next = neighbors[item].first_where(other => not row.has(other))
    }
  }

  row.keys()
}

expect line_up(3, []) == [0, 1, 2]
expect line_up(3, [(2, 0)]) == [0, 2, 1]
expect line_up(3, [(0, 1), (0, 2), (1, 2), (2, 1)]) == [0, 1, 2]
expect line_up(4, [(0, 1), (0, 2), (0, 3), (0, 3)]) == [1, 0, 3, 2]
expect line_up(5, [(0, 2), (2, 4)], links: [(0, 1), (1, 2)]) == [1, 0, 2, 4, 3]

test "each number appears once" (pairs: List<(u8, u8)>) {
  row = line_up(5, pairs.map(((a, b)) => (Size(a % 5), Size(b % 5))))
  expect row.sorted() == [0, 1, 2, 3, 4]
}

// Moves `first` to the front of a row that `line_up` made. The rest of its cluster comes next, so
// that it stays together. Otherwise the numbers keep their order.
pub fn bring_to_front(row: [Size], first: Size, links: [(Size, Size)]) -> List<Size> {
  claim if row.has(first) { result.first() == first }
  claim is_permutation(result, row)

  cluster_of = find_clusters(row.size, links)
  row.sorted_by(item => (item != first, cluster_of[item] != cluster_of[first]))
}

expect bring_to_front([1, 0, 3, 2], 3, links: []) == [3, 1, 0, 2]
expect bring_to_front([0, 3, 2, 1, 4], 2, links: [(1, 2), (1, 3)]) == [2, 3, 1, 0, 4]
