// The second search, which improves on the first one's shares by settling what's most in doubt.
//
// The best shares in fractions give a ceiling, and rounding them down gives real ones. The supply
// that loses the most by that is then tried with more cases, and with no more. So a large crate is
// decided at once, wherever it ranks, and small change is left until last.
import ../candidates { Candidate, Outcome, total_saving }
import ./ceilings { Item }
import ./fractions
import ./loads { Load, Steps }

// It keeps `cases` unless others save more.
pub fn improve(all: [Candidate], free: [Int], cases: [Int], effort: Int) -> Outcome {
  var ranked = List.filled_by(all.size, at => at)
  ranked.sort_with((a, b) => saves_more_per_litre(all[a], all[b]))
  steps = all.map(each => loads.steps(each))
  var tree = Tree {
    all,
    steps,
    ranked,
    free,
    effort,
    cases: copy cases,
    saving: total_saving(all, cases),
  }

  (fewest, most) = (all.map(each => each.offers[0].least), all.map(each => each.cheapest()))
  var next: Branch? = Branch { fewest, most, ceiling: total_saving(all, most) }
  var waiting = Heap<Branch>()
  while next.take() is some(branch) {
    // Going on with more cases reaches shares that hold several large crates, which would otherwise
    // wait behind every higher ceiling.
    if tree.fork(branch) is some((fewer, more)) {
      waiting.push(fewer, is_more_promising)
      next = more
    } else {
      next = waiting.pop(is_more_promising)
    }

    if tree.effort <= 0 { break }
  }

  untried = max(next?.ceiling else 0, waiting.peek()?.ceiling else 0)
  Outcome { cases: tree.cases, saving: tree.saving, ceiling: max(tree.saving, untried) }
}

fn saves_more_per_litre(one: Candidate, other: Candidate) -> Bool {
  one.case_saving * other.case_volume > other.case_saving * one.case_volume
}

// The shares in which each supply has from `fewest` to `most` cases. None saves more than
// `ceiling`.
data Branch { fewest: List<Int>, most: List<Int>, ceiling: Int }

fn is_more_promising(one: Branch, other: Branch) -> Bool { one.ceiling > other.ceiling }

// `cases` and `saving` are the best so far.
data Tree {
  all: [Candidate],
  steps: [List<Steps>],
  ranked: [Int],
  free: [Int],
  effort: Int,
  cases: List<Int>,
  saving: Int,
}

// Looks for better shares in this branch. Returns its two halves, if it may have better ones still.
fn Tree.fork(edit self, take branch: Branch) -> (Branch, Branch)? {
  if branch.ceiling <= @saving { return none }
  @effort -= fork_effort(@all.size, @free.size)

  least = loads_of(@all, branch.fewest)
  room = try room_left(@free, least)
  for at, edit most in branch.most {
    most = min(most, loads.grown(@all[at], least[at], room).cases)
  }

  wishes = @in_fractions(edit branch, least, room)
  rounded = List.filled_by(@all.size, at => {
    cases = wishes[at].cases + fractions.tolerance
    loads.up_to(@all[at], cases.to_int_clamped(branch.fewest[at], branch.most[at]))
  })

  @fill(rounded)
  if branch.ceiling <= @saving { return none }

  undecided = @ranked.filter(at => branch.fewest[at] < branch.most[at])
  doubted = try undecided.max_by(at => wishes[at].saving - F64(rounded[at].saving))
  @halves(branch, doubted, min(rounded[doubted].cases, branch.most[doubted] - 1))
}

// A fork goes through each supply's months many times over, besides the work that the fractions
// count for themselves. Every pass also sets up lists, so even a tiny station's forks use up the
// budget. These figures are only rough, but they decide where a hard station's search stops.
fn fork_effort(supplies: Int, months: Int) -> Int {
  passes = 10
  setting_up_a_pass = 10    // It costs as much as this many more supplies.
  setting_up_a_supply = 10  // It costs as much as this many more months.
  passes * (supplies + setting_up_a_pass) * (months + setting_up_a_supply)
}

// What a supply would ship and save if crates and cases could be split.
data Wish { cases: F64, saving: F64 }

// Also lowers the branch's ceiling. `room` is what's left beside its `least` loads.
fn Tree.in_fractions(edit self, edit branch: Branch, least: [Load], room: [Int]) -> List<Wish> {
  var items = List<Item>(), sources = List<(Int, Int)>()
  for at in @ranked {
    for steps in @steps[at] {
      count = steps.between(branch.fewest[at], branch.most[at])
      if count == 0 { continue }
      items.push(Item { count, saving: steps.each.saving, volumes: steps.each.volumes })
      sources.push((at, steps.each.cases))
    }
  }

  packed = fractions.pack(items, room)
  branch.ceiling = Int(min(saved_by(least) + packed.ceiling, branch.ceiling))

  var wishes = least.map(load => Wish { cases: F64(load.cases), saving: F64(load.saving) })
  for nth, (at, cases) in sources {
    wishes[at].cases += packed.taken[nth] * F64(cases)
    wishes[at].saving += packed.taken[nth] * F64(items[nth].saving)
  }

  @effort -= packed.effort
  wishes
}

// Gives away any room that these leave, and keeps the result if it's the best so far.
fn Tree.fill(edit self, take held: List<Load>) {
  var left = room_left(@free, held) else return
  for at in @ranked {
    grown = loads.grown(@all[at], held[at], left)
    for month, edit volume in left { volume -= grown.volumes[month] - held[at].volumes[month] }
    held[at] = grown
  }

  if saved_by(held) > @saving {
    (@cases, @saving) = (held.map(load => load.cases), saved_by(held))
  }
}

// In the first half this supply has at most `limit` cases, and in the second it has more.
fn Tree.halves(self, branch: Branch, at: Int, limit: Int) -> (Branch, Branch) {
  cases = loads.up_to(@all[at], limit).cases
  onward = @steps[at].last_where(steps => steps.first <= cases) else panic("it may have more")
  var fewer = branch, more = branch
  more.fewest[at] = cases + onward.each.cases

  // If a supply that's just like it has more, the two can swap, and that's in the second half.
  for other, candidate in @all {
    is_as_open = branch.fewest[other] == branch.fewest[at] and branch.most[other] == branch.most[at]
    if is_as_open and candidate == @all[at] { fewer.most[other] = cases }
  }

  (fewer, more)
}

fn loads_of(all: [Candidate], cases: [Int]) -> List<Load> {
  List.filled_by(all.size, at => loads.up_to(all[at], cases[at]))
}

fn saved_by(held: [Load]) -> Int { held.sum(load => load.saving) }

// Returns none if these don't fit.
fn room_left(free: [Int], held: [Load]) -> List<Int>? {
  left = List.filled_by(free.size, month => free[month] - held.sum(load => load.volumes[month]))
  if left.all(volume => volume >= 0) { left } else { none }
}
