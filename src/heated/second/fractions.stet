// Finds what would save the most in the heated space if crates and cases could be split.
//
// That's a linear program, which this solves by the dual simplex method. It starts with everything
// taken, and raises the price of room in the months that overflow. Its floats only make
// suggestions: the ceiling is worked out exactly, and holds whatever prices they come to.
import ./ceilings { Item, parts_per_cent }

// `taken` is for each item. No whole numbers of them that fit save more than `ceiling`.
pub data Packed { taken: List<F64>, ceiling: i128, effort: Int }

// A smaller amount of an item is taken for a rounding error.
pub const tolerance = 1e-6

pub fn pack(items: [Item], free: [Int]) -> Packed {
  // Each month's spare room is one more item, which saves nothing and never runs out.
  months = free.size
  spare = List.filled_by(months, month => {
    List.filled_by(months, other => if other == month { 1 } else { 0 })
  })

  all = items + spare.map(volumes => Item { count: 1 << 60, saving: 0, volumes })
  var state = Simplex {
    items: all,
    is_full: List.filled(all.size, false),
    left: copy free,
    partial: List.filled_by(months, month => items.size + month),
    inverse: spare.map(volumes => volumes.map(volume => F64(volume))),
  }

  for at, item in items { state.set(at, item.saving > 0) }

  // It takes a few rounds for each tight month, unless ties send it in a circle.
  var rounds = 1
  while rounds < 20 * months and state.adjust() { rounds += 1 }

  prices = state.prices().map(price => (price * F64(parts_per_cent)).to_int_clamped(low: 0))
  Packed {
    taken: List.filled_by(items.size, at => state.taken(at)),
    ceiling: ceilings.ceiling(items, free, prices),
    effort: rounds * all.size * months,
  }
}

// Each item is taken in full or not at all, but for the `partial` ones, which are as many as the
// months. Those just fill the room that's `left`, and `inverse` has a row that turns that room
// into the amount of each.
data Simplex {
  items: [Item],
  is_full: List<Bool>,
  left: List<Int>,
  partial: List<Int>,
  inverse: List<List<F64>>,
}

fn Simplex.taken(self, at: Int) -> F64 {
  if @partial.find(at) is some(row) { return dot(@inverse[row], @left) }
  if @is_full[at] { F64(@items[at].count) } else { 0.0 }
}

fn Simplex.set(edit self, at: Int, is_full: Bool) {
  if @is_full[at] == is_full { return }
  @is_full[at] = is_full
  added = if is_full { @items[at].count } else { -@items[at].count }
  for month, edit volume in @left { volume -= added * @items[at].volumes[month] }
}

// At these, each partial item saves just what its room is worth.
fn Simplex.prices(self) -> List<F64> {
  savings = @partial.map(at => @items[at].saving)
  List.filled_by(@left.size, month => dot(@inverse.map(row => row[month]), savings))
}

// Brings one partial item back to an amount that there can be. Returns false if all of them are.
fn Simplex.adjust(edit self) -> Bool {
  excesses = @partial.map(at => @taken(at) - @taken(at).clamp(0.0, F64(@items[at].count)))
  row = excesses.find_max_by(excess => excess.abs()) else panic("there's a month")
  var excess = excesses[row].abs()
  if excess < tolerance { return false }

  is_over = excesses[row] > 0.0
  for move in @moves(row, is_over) {
    if move.relief > excess - tolerance {
      @set(@partial[row], is_over)
      @make_partial(row, move.at)
      return true
    }

    excess -= move.relief
    @set(move.at, not @is_full[move.at])
  }

  false
}

// Dropping all of a full item, or taking all of another, would cut the excess by `relief`. It would
// lose `cost` for each unit of that.
data Move { at: Int, relief: F64, cost: F64 }

// Returns the moves that help, cheapest first. In a tie, the earlier items are the ones to have.
fn Simplex.moves(self, row: Int, is_over: Bool) -> List<Move> {
  prices = @prices()
  var moves = List<Move>()
  for at, item in @items {
    displaced = dot(@inverse[row], item.volumes)
    relief = if is_over == @is_full[at] { -displaced } else { displaced }
    if relief < 1e-9 or @partial.has(at) { continue }
    loss = (F64(item.saving) - dot(prices, item.volumes)).abs()
    moves.push(Move { at, relief: relief * F64(item.count), cost: loss / relief })
  }

  moves.sort_by(move => (move.cost, if @is_full[move.at] { -move.at } else { move.at }))
  moves
}

fn Simplex.make_partial(edit self, row: Int, at: Int) {
  @set(at, false)
  @partial[row] = at
  displaced = @inverse.map(weights => dot(weights, @items[at].volumes))
  scaled = @inverse[row].map(weight => weight / displaced[row])
  for other, edit weights in @inverse {
    for month, edit weight in weights { weight -= displaced[other] * scaled[month] }
  }

  @inverse[row] = scaled
}

fn dot(weights: [F64], amounts: [Int]) -> F64 {
  var total = 0.0
  for at, weight in weights { total += weight * F64(amounts[at]) }
  total
}
