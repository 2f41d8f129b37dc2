import random

fn orders_of(items: [Size]) -> List<List<Size>> {
  if items.is_empty() { return [[]] }
  items.flat_map(
    first => orders_of(items.filter(item => item != first)).map(rest => rest + [first])
  )
}

const all_rows: List<List<Size>> = orders_of([0, 1, 2, 3, 4, 5])

fn are_neighbors(row: [Size], pair: (Size, Size)) -> Bool {
  row.find(pair.0) is some(a) and row.find(pair.1) is some(b) and (a - b).abs() == 1
}

// The model starts from every row that keeps the clusters together, and lets each pair in turn rule
// out the rows that part it, unless they all do.
test "a pair is only parted for a link or for a pair that counts more" (seed: u32) {
  var rng = random.new(seed), links = List<(Size, Size)>(), wishes = List<(Size, Size)>()
  kinds = 1 + rng.below(6)
  clusters = List.filled_by(6, _ => rng.below(kinds))
  for a in 0..6 {
    for b in 0..a {
      if clusters[a] == clusters[b] { links.push((a, b)) }
      if rng.below(3) == 0 { wishes.push((a, b)) }
    }
  }

  rng.shuffle(edit wishes)
  var pairs = List<(Size, Size)>()
  var rows = all_rows.filter(row => {
    var runs = row.map(item => clusters[item])
    runs.dedup()
    runs.size == Set.of(clusters).size
  })

  for at, wish in wishes {
    pairs.grow_by(wishes.size - at, wish)
    granted = rows.filter(row => are_neighbors(row, wish))
    if not granted.is_empty() { rows = granted }
  }

  expect rows.has(line_up(6, pairs, links))
}
