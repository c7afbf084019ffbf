// Divides all of the supplies between the ship and flights, within the heated space.
// Volumes are in hundredths of a litre, and money in cents. Months count from this one, and the
// one that the ship comes in counts as two unless it comes at the start.
import ./heated
import ./heated/candidates { Candidate, Offer }
import ./runs { Run }
import ./shelf { Balance }
import ./split {
  Demand, Split, knows_most_by_sea, meets_need, ships_nothing_to_expire, ships_whole_crates,
}

pub data Goods {
  demand: Demand,
  must_not_freeze: Bool,
  case_volume: Size,
  sea_freight: Size,  // For one case, as is air_freight.
  air_freight: Size,
}

// What a case saves if it goes by sea in the place of one that's flown.
pub fn Goods.case_saving(self) -> Int { @air_freight - @sea_freight }

// What these cases by sea save, compared with flying everything.
fn Goods.saving(self, sea_cases: Int, air_cases_saved: Int) -> Int {
  @air_freight * air_cases_saved - @sea_freight * sea_cases
}

// An open case takes as much room as any.
fn Goods.cases_held(self, balance: Balance) -> Int {
  balance.opening.ceil_div(@demand.packing.units_per_case) + balance.air_cases
}

// Returns the room that these goods take in each month, with nothing on the ship.
pub fn Goods.volumes_by_air(self) -> List<Int> {
  var stock = @demand.stock
  balances = stock.project(@demand.before + @demand.year, @demand.later, @demand.packing)
  balances.map(balance => @cases_held(balance) * @case_volume)
}

// One supply's goods, and how they're to come.
pub type Plan { pub readonly goods: Goods, pub readonly split: Split }
  claim meets_need(@split, @goods.demand)
  claim ships_nothing_to_expire(@split, @goods.demand)
  claim knows_most_by_sea(@split, @goods.demand)
  claim ships_whole_crates(@split, @goods.demand)
  claim @split.sea_cases == 0 or is_cheaper_than_flying(@split, @goods)

spec fn is_cheaper_than_flying(planned: Split, goods: Goods) -> Bool {
  flown = planned.year.sum(month => month.air_cases)
  planned.sea_cases * goods.sea_freight + flown * goods.air_freight
    < planned.air_cases_with_no_ship * goods.air_freight
}

// A quantity by sea has to save freight.
pub fn Plan.new(take goods: Goods, sea_cases: Int) -> Plan {
  claim result.goods == goods

  planned = split.split(goods.demand, sea_cases)
  if planned.sea_cases > 0 and goods.saving(planned.sea_cases, planned.air_cases_saved()) <= 0 {
    panic("flying these cases would cost no more")
  }

  Plan { goods, split: planned }
}

pub fn Plan.sea_freight(self) -> Int { @split.sea_cases * @goods.sea_freight }

pub fn Plan.saving(self) -> Int { @goods.saving(@split.sea_cases, @split.air_cases_saved()) }

pub fn Plan.balance(self, month: Size) -> read Balance {
  ship_month = @split.before.size
  if month < ship_month { @split.before[month] } else { @split.year[month - ship_month] }
}

// The shelf is fullest just after a month's deliveries.
fn Plan.heated_volume(self, month: Size) -> Int {
  claim result == room_taken(self, month)

  if not @goods.must_not_freeze { return 0 }
  @goods.cases_held(@balance(month)) * @goods.case_volume
}

spec fn room_taken(plan: Plan, month: Int) -> Int {
  balance = (plan.split.before + plan.split.year).get(month) else return 0
  per_case = plan.goods.demand.packing.units_per_case
  cases = (balance.opening + per_case - 1) / per_case + balance.air_cases
  if plan.goods.must_not_freeze { cases * plan.goods.case_volume } else { 0 }
}

// Returns the heated space that's taken in each month.
fn heated_volumes(plans: [Plan], months: Size) -> List<Int> {
  claim result.size == months
  claim every month, volume in result { volume == plans.sum(plan => room_taken(plan, month)) }

  var volumes = List<Int>()
  for month in 0..months {
    var volume = 0
    for plan in plans { volume += plan.heated_volume(month) }
    volumes.push(volume)
  }

  volumes
}

// `cheapest` is the cases that the supply would ship if there were room to spare.
pub data Allotment { plan: Plan, cheapest: Int }

pub data Division {
  allotments: List<Allotment>,  // One for each supply, in the order that they were given.
  heated_volumes: List<Int>,
  most_missed: Size,  // No other division that fits is cheaper by more than this.
}

// Even with nothing on the ship, the fullest month takes this much.
pub data TooLittleSpace { month: Size, volume: Int }

pub fn divide(all: [Goods], space: Size, ship_month: Size, months: Size) -> Division {
  require ship_month < months
  require all.all(goods => {
    goods.demand.before.size == ship_month and goods.demand.year.size == months - ship_month
  })

  claim if succeeds {
    result.allotments.size == all.size
      and every at, each in result.allotments { each.plan.goods == all[at] }
  }

  claim if succeeds {
    result.heated_volumes.size == months and every month, volume in result.heated_volumes {
      volume == result.allotments.sum(each => room_taken(each.plan, month)) and volume <= space
    }
  }

  by_air = all.map(goods => Plan(goods, 0))
  least = heated_volumes(by_air, months)
  fullest = least.find_max_by(volume => volume) else panic("the ship's month is one")
  if least[fullest] > space {
    fail TooLittleSpace { month: fullest, volume: least[fullest] }
  }

  // Goods that may freeze need no room, so they get their cheapest quantity.
  wanted = by_air.map(plan => plan.candidate())
  cheapest = wanted.map(each => each.cheapest())
  var sea_cases = copy cheapest

  indoors = List.filled_by(all.size, at => at).filter(at => all[at].must_not_freeze)
  free = least[ship_month..].map(volume => space - volume)
  shares = heated.share(indoors.map(at => wanted[at]), free)
  for nth, at in indoors { sea_cases[at] = shares.cases[nth] }

  plans = List.filled_by(all.size, at => Plan(all[at], sea_cases[at]))
  volumes = heated_volumes(plans, months)
  if volumes.any(volume => volume > space) { panic("the search misjudged the room") }

  allotments = allot(plans, cheapest)
  Division { allotments, heated_volumes: volumes, most_missed: shares.most_missed }
}

fn allot(take plans: List<Plan>, cheapest: [Int]) -> List<Allotment> {
  claim result.map(each => each.plan) == old plans
  claim every month: Int {
    result.sum(each => room_taken(each.plan, month))
      == (old plans).sum(plan => room_taken(plan, month))
  }

  var allotments = List<Allotment>()
  for at, plan in take plans { allotments.push(Allotment { plan, cheapest: cheapest[at] }) }
  allotments
}

// This and `offer` are for a plan that has nothing on the ship.
fn Plan.candidate(self) -> Candidate {
  offers = runs.find(@goods.demand, @split).map(run => @offer(run))
  Candidate(@goods.case_volume, @goods.case_saving(), offers, @goods.demand.cases_per_crate)
}

fn Plan.offer(self, run: Run) -> Offer {
  var shift = List<Int>(), needed_by = List<Int>(), flown = 0
  for month, balance in run.year {
    flown += balance.air_cases
    shift.push(@goods.cases_held(balance) - @goods.cases_held(@split.year[month]))
    needed_by.push(run.first + flown)
  }

  saving = @goods.saving(run.first, @split.air_cases_with_no_ship - flown)
  Offer { least: run.first, most: run.last, saving, shift, needed_by }
}
