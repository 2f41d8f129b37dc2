fn in_one_layer(count: Size) -> Packing {
  Packing.of(
    List.filled(count, Block { first_layer: 0, last_layer: 0, width: 10 }),
    List.filled_by(count, id => id),
  )
}

test "blocks that want one place spread around it" {
  expect in_one_layer(3).spread([50, 50, 50]) == [40, 50, 60]
  expect in_one_layer(2).spread([0, 50]) == [0, 50]
}

test "blocks stay in their room, and one with no wish makes way" {
  room = Room { least: [0, 0], most: [90, 90] }
  expect in_one_layer(2).spread_within([200, 200], room) == [80, 90]
  expect in_one_layer(2).spread_within([70, none], room)[0] == 70
}

data Wanted { layer: u8, extra_layers: u8, width: u8, wish: i8 }

test "blocks that share a layer never overlap" (wanted: List<Wanted>, is_confined: Bool) {
  blocks = wanted.map(each => Block {
    first_layer: each.layer % 4,
    last_layer: each.layer % 4 + each.extra_layers % 3,
    width: each.width,
  })

  packing = Packing.of(blocks, List.filled_by(blocks.size, id => id))
  least = packing.push_right(List.filled(blocks.size, 0))
  room = Room { least, most: List.filled(blocks.size, least.max() else 0) }
  positions = if is_confined {
    packing.spread_within(
      wanted.map(each => if each.wish % 3 == 0 { none } else { Int(each.wish) }),
      room,
    )
  } else {
    packing.spread(wanted.map(each => Int(each.wish)))
  }

  for right, b in blocks {
    if is_confined { expect 0 <= positions[right] <= room.most[right] }
    for left, a in blocks[..right] {
      if a.first_layer <= b.last_layer and b.first_layer <= a.last_layer {
        expect positions[left] + a.width <= positions[right]
      }
    }
  }
}

test "blocks are no further right than those in their own layers make them" (wanted: List<Wanted>) {
  blocks = wanted.map(each => Block {
    first_layer: each.layer % 8,
    last_layer: each.layer % 8 + each.extra_layers % 5,
    width: each.width,
  })

  var ends = [0; 12], expected = List<Int>()
  for block in blocks {
    position = ends[block.first_layer..block.last_layer + 1].max() else 0
    for layer in block.first_layer..=block.last_layer { ends[layer] = position + block.width }
    expected.push(position)
  }

  packing = Packing.of(blocks, List.filled_by(blocks.size, id => id))
  expect packing.push_right(List.filled(blocks.size, 0)) == expected
}
