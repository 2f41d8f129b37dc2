// Places blocks along one axis so that no two in the same layer overlap. A block may span several
// layers, and blocks that share a layer keep their order.

pub data Block { first_layer: Size, last_layer: Size, width: Size }

pub type Packing {
  widths: List<Size>,
  // Each pair is a block and one that's directly to its right. They're in order of the second.
  neighbors: List<(Size, Size)>,
}

// The least and the greatest position of each block.
pub data Room { least: List<Int>, most: List<Int> }

// The rightmost block so far, in the layers from this one to the next band's first.
data Band { first_layer: Size, block: Size? }

// `order` lists the blocks from left to right. Any that it leaves out are in nobody's way. It goes
// by bands of layers, since a line in a stacked map can pass thousands of rows.
pub fn Packing.of(blocks: [Block], order: [Size]) -> Packing {
  var neighbors = List<(Size, Size)>(), bands: List<Band> = [Band { first_layer: 0, block: none }]
  for id in order {
    Block { first_layer, last_layer, .. } = blocks[id]
    start = bands.partition_point(band => band.first_layer <= first_layer) - 1
    end = bands.partition_point(band => band.first_layer <= last_layer)
    for band in bands[start..end] {
      if band.block is some(left) and neighbors.last() != (left, id) { neighbors.push((left, id)) }
    }

    // The bands at each end keep the layers that the block doesn't reach.
    if bands.get(end)?.first_layer != last_layer + 1 {
      bands.insert(end, Band { first_layer: last_layer + 1, block: bands[end - 1].block })
    }

    own = Band { first_layer, block: id }
    bands.remove_range(start + 1, end)
    if bands[start].first_layer == first_layer {
      bands[start] = own
    } else {
      bands.insert(start + 1, own)
    }
  }

  Packing { widths: blocks.map(block => block.width), neighbors }
}

// Moves blocks to the right, just far enough to clear their neighbors.
pub fn Packing.push_right(self, take positions: List<Int>) -> List<Int> {
  for (left, right) in @neighbors {
    positions[right] = max(positions[right], positions[left] + @widths[left])
  }

  positions
}

pub fn Packing.push_left(self, take positions: List<Int>) -> List<Int> {
  for _, (left, right) in reverse @neighbors {
    positions[left] = min(positions[left], positions[right] - @widths[left])
  }

  positions
}

// Blocks that want the same place spread out evenly around it. Pushing right and pushing left both
// leave the blocks clear of each other, so the middle of the two does too.
pub fn Packing.spread(self, wishes: [Int]) -> List<Int> {
  middle(@push_right(wishes), @push_left(wishes))
}

// Like `spread`, but each block stays in its room, and one with no wish makes way for the others.
// The room has to be large enough for them all.
pub fn Packing.spread_within(self, wishes: [Int?], room: Room) -> List<Int> {
  least = @push_right(room.least)
  most = @push_left(room.most)
  middle(
    @push_right(
      List.filled_by(wishes.size, id => (wishes[id] else least[id]).clamp(least[id], most[id]))
    ),
    @push_left(
      List.filled_by(wishes.size, id => (wishes[id] else most[id]).clamp(least[id], most[id]))
    ),
  )
}

fn middle(a: [Int], b: [Int]) -> List<Int> {
  List.filled_by(a.size, id => (a[id] + b[id]).floor_div(2))
}
