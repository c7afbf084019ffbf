// Limits what can be saved in a space, given any price for room in each month.
//
// Whatever fits saves at most what all of the room is worth, plus what its things save beyond the
// worth of their own room. Poor prices give a high ceiling, but never a wrong one.

// Up to `count` like things. Each saves this much, and takes this much room in each month.
pub data Item { count: Int, saving: Int, volumes: [Int] }

// A price is a whole number of these parts of a cent, for a hundredth of a litre.
pub const parts_per_cent = 1 << 28

pub fn ceiling(items: [Item], free: [Int], prices: [Int]) -> i128 {
  require prices.size == free.size, prices.all(price => price >= 0)
  claim every taken: List<Int> {
    if fits(taken, items, free) { saved(taken, items) <= result }
  } by {
    pays_for_its_room(taken, items, free, prices)
  }

  var total = worth(free, prices)
  for item in items {
    total += max(i128(item.saving) * parts_per_cent - worth(item.volumes, prices), 0) * item.count
  }

  total.floor_div(parts_per_cent)
}

fn worth(volumes: [Int], prices: [Int]) -> i128 {
  claim result == priced(volumes, prices)

  var total: i128 = 0
  for month, price in prices { total += i128(price) * volumes[month] }
  total
}

// `taken` says how many there are of each item.
spec fn fits(taken: [Int], items: [Item], free: [Int]) -> Bool {
  (every at, item in items { 0 <= nth(taken, at) <= item.count })
    and every month, volume in free { room(taken, items, month) <= volume }
}

spec fn saved(taken: [Int], items: [Item]) -> Int {
  last = items.last() else return 0
  saved(taken, items[..items.size - 1]) + nth(taken, items.size - 1) * last.saving
}

spec fn room(taken: [Int], items: [Item], month: Int) -> Int {
  last = items.last() else return 0
  room(taken, items[..items.size - 1], month)
    + nth(taken, items.size - 1) * nth(last.volumes, month)
}

spec fn nth(numbers: [Int], at: Int) -> Int { numbers.get(at) else 0 }

// ## The proof

spec fn priced(volumes: [Int], prices: [Int]) -> Int {
  last = prices.last() else return 0
  priced(volumes, prices[..prices.size - 1]) + last * nth(volumes, prices.size - 1)
}

spec fn surplus(item: Item, prices: [Int]) -> Int {
  max(item.saving * parts_per_cent - priced(item.volumes, prices), 0) * item.count
}

// The last item is taken out, and the rest fit in the room that it leaves.
proof fn pays_for_its_room(taken: [Int], items: [Item], free: [Int], prices: [Int]) {
  require prices.size == free.size, fits(taken, items, free), every price in prices { price >= 0 }
  claim saved(taken, items) * parts_per_cent
    <= priced(free, prices) + items.sum(item => surplus(item, prices))

  if items.last() is some(last) {
    (rest, count) = (items[..items.size - 1], nth(taken, items.size - 1))
    left = range_list(0, free.size).map(month => free[month] - count * nth(last.volumes, month))
    pays_for_its_room(taken, rest, left, prices)
    worth_adds_up(left, count, last.volumes, free, prices)
  } else {
    worth_is_not_negative(free, prices)
  }
}

proof fn worth_adds_up(left: [Int], count: Int, volumes: [Int], free: [Int], prices: [Int]) {
  require every month in 0..prices.size {
    nth(left, month) + count * nth(volumes, month) == nth(free, month)
  }

  claim priced(left, prices) + count * priced(volumes, prices) == priced(free, prices)

  if prices.size > 0 {
    worth_adds_up(left, count, volumes, free, prices[..prices.size - 1])
  }
}

proof fn worth_is_not_negative(free: [Int], prices: [Int]) {
  require (every volume in free { volume >= 0 }), every price in prices { price >= 0 }
  claim priced(free, prices) >= 0

  if prices.size > 0 { worth_is_not_negative(free, prices[..prices.size - 1]) }
}
