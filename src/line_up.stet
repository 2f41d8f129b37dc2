import graph

// Puts the numbers below `count` in a row, keeping pairs next to each other where it can. A pair
// counts once for each time that it's listed, and the pairs that count most are served first.
pub fn line_up(count: Size, pairs: [(Size, Size)]) -> List<Size> {
  var weights = Map<(Size, Size), Int>()
  for (a, b) in pairs { weights.increment((min(a, b), max(a, b))) }

  var neighbors = List.filled(count, List<Size>()), chains = graph.UnionFind.new()
  for entry in weights.entry_list().sorted_by(each => (-each.value, each.key)) {
    (a, b) = entry.key
    if neighbors[a].size < 2 and neighbors[b].size < 2 and chains.union(a, b) {
      neighbors[a].push(b)
      neighbors[b].push(a)
    }
  }

  var row = Set<Size>()
  for end in 0..count {
    if neighbors[end].size == 2 { continue }
    var next: Size? = end
    while next is some(item) and row.add(item) {
      next = neighbors[item].first_where(other => not row.has(other))
    }
  }

  row.keys()
}

expect line_up(3, []) == [0, 1, 2]
expect line_up(3, [(2, 0)]) == [0, 2, 1]
expect line_up(3, [(0, 1), (0, 2), (1, 2), (2, 1)]) == [0, 1, 2]
expect line_up(4, [(0, 1), (0, 2), (0, 3), (0, 3)]) == [1, 0, 3, 2]

test "each number appears once" (pairs: List<(u8, u8)>) {
  row = line_up(5, pairs.map(((a, b)) => (Size(a % 5), Size(b % 5))))
  expect row.sorted() == [0, 1, 2, 3, 4]
}
