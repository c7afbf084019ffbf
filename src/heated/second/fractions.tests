import random

test "what saves the most for a litre is taken first, and the next is split" {
  (large, small) = ([10], [2])
  items = [
    Item { count: 9, saving: 50, volumes: large },
    Item { count: 4, saving: 30, volumes: small },
  ]

  packed = pack(items, [33])
  expect packed.taken == [2.5, 4.0] and packed.ceiling == 245
}

test "a tight winter doesn't hold back what's gone by then" {
  (lasting, brief) = ([1, 1], [1, 0])
  items = [
    Item { count: 9, saving: 5, volumes: lasting },
    Item { count: 9, saving: 2, volumes: brief },
  ]

  packed = pack(items, [10, 3])
  expect packed.taken == [3.0, 7.0] and packed.ceiling == 29
}

// Nothing that fits saves more than the ceiling, so amounts that fit and reach it are the best.
test "the amounts fit, and save as much as the ceiling" (seed: u32) {
  var rng = random.new(seed)
  months = 1 + rng.below(6)
  rooms = List.filled_by(rng.below(30), _ => List.filled_by(months, _ => rng.below(9) - 1))
  items = rooms.map(volumes => Item { count: 1 + rng.below(5), saving: rng.below(9) - 1, volumes })
  free = List.filled_by(months, _ => rng.below(3) * rng.below(100))

  Packed { taken, ceiling, .. } = pack(items, free)
  for at, item in items { expect -0.001 < taken[at] < F64(item.count) + 0.001 }
  for month, volume in free {
    expect dot(taken, items.map(item => item.volumes[month])) < F64(volume) + 0.001
  }

  expect dot(taken, items.map(item => item.saving)) > F64(Int(ceiling)) - 0.001
}
