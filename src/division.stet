// Divides all of the supplies between the ship and flights, within the heated space.
// Volumes are in hundredths of a litre, and savings in cents. Months count from this one, and the
// one that the ship comes in counts as two unless it comes at the start.
import ./heated { Candidate }
import ./shelf { Balance }
import ./split { Demand, Split, knows_most_by_sea, meets_need, ships_nothing_to_expire }

pub data Goods {
  demand: Demand,
  must_not_freeze: Bool,
  case_volume: Size,
  case_saving: Int,  // Air freight less sea freight.
  sea_freight: Size = 0,
}

// What this split saves, compared with flying everything.
fn Goods.saving(self, planned: Split) -> Int {
  (@sea_freight + @case_saving) * planned.air_cases_saved() - @sea_freight * planned.sea_cases
}

pub type Line { pub readonly goods: Goods, pub readonly split: Split }
  claim meets_need(@split, @goods.demand)
  claim ships_nothing_to_expire(@split, @goods.demand)
  claim knows_most_by_sea(@split, @goods.demand)
  claim @split.sea_cases == 0 or is_cheaper_than_flying(@split, @goods)

spec fn is_cheaper_than_flying(planned: Split, goods: Goods) -> Bool {
  air_freight = goods.sea_freight + goods.case_saving
  planned.sea_cases * goods.sea_freight + planned.year.sum(month => month.air_cases) * air_freight
    < planned.air_cases_with_no_ship * air_freight
}

pub fn Line.new(take goods: Goods, allowed: Int) -> Line {
  claim result.goods == goods

  var planned = split.split(goods.demand, allowed)

  // If flights shift, a case by sea can add one later in the year, and cost more than it saves.
  while planned.sea_cases > 0 and (planned.may_shift_flights or goods.saving(planned) <= 0) {
    fewer = split.split(goods.demand, planned.sea_cases - 1)
    if goods.saving(planned) > max(goods.saving(fewer), 0) { break }
    planned = fewer
  }

  Line { goods, split: planned }
}

pub fn Line.saving(self) -> Int { @goods.saving(@split) }

fn Line.change_sea_cases(edit self, change: Int) {
  claim @goods == old @goods

  self = Line(copy @goods, @split.sea_cases + change)
}

pub fn Line.balance(self, month: Size) -> read Balance {
  ship_month = @split.before.size
  if month < ship_month { @split.before[month] } else { @split.year[month - ship_month] }
}

fn Line.competes(self) -> Bool { @goods.must_not_freeze and @goods.case_saving > 0 }

fn Line.wants_room(self) -> Bool { @competes() and @split.sea_cases < @split.most_by_sea }

fn Line.may_be_misjudged(self) -> Bool { @competes() and @split.may_shift_flights }

// The shelf is fullest just after a month's deliveries. An open case takes as much room as any.
fn Line.heated_volume(self, month: Size) -> Int {
  claim result == room_taken(self, month)

  if not @goods.must_not_freeze { return 0 }
  balance = @balance(month)
  held = balance.opening.ceil_div(@goods.demand.packing.units_per_case) + balance.air_cases
  held * @goods.case_volume
}

spec fn room_taken(line: Line, month: Int) -> Int {
  balance = (line.split.before + line.split.year).get(month) else return 0
  per_case = line.goods.demand.packing.units_per_case
  cases = (balance.opening + per_case - 1) / per_case + balance.air_cases
  if line.goods.must_not_freeze { cases * line.goods.case_volume } else { 0 }
}

// Returns the heated space that's taken in each month.
fn heated_volumes(lines: [Line], months: Size) -> List<Int> {
  claim result.size == months
  claim every month, volume in result { volume == lines.sum(line => room_taken(line, month)) }

  var volumes = List<Int>()
  for month in 0..months {
    var volume = 0
    for line in lines { volume += line.heated_volume(month) }
    volumes.push(volume)
  }

  volumes
}

pub data Division { lines: List<Line>, heated_volumes: List<Int>, is_best: Bool }

// Even with nothing on the ship, the fullest month takes this much.
pub data TooLittleSpace { month: Size, volume: Int }

pub fn divide(all: [Goods], space: Size, ship_month: Size, months: Size) -> Division {
  require ship_month < months
  require all.all(goods => {
    goods.demand.before.size == ship_month and goods.demand.year.size == months - ship_month
  })

  claim if succeeds {
    result.lines.size == all.size and every at, line in result.lines { line.goods == all[at] }
  }

  claim if succeeds {
    result.heated_volumes.size == months and every month, volume in result.heated_volumes {
      volume == result.lines.sum(line => room_taken(line, month)) and volume <= space
    }
  }

  by_air = all.map(goods => Line(goods, 0))
  least = heated_volumes(by_air, months)
  fullest = least.find_max_by(volume => volume) else panic("the ship's month is one")
  if least[fullest] > space {
    fail TooLittleSpace { month: fullest, volume: least[fullest] }
  }

  // Goods that may freeze need no room, so all of them go by sea if that's cheaper.
  var lines = by_air.map(line => {
    is_free_to_ship = line.goods.case_saving > 0 and not line.goods.must_not_freeze
    if is_free_to_ship { Line(line.goods, line.split.most_by_sea) } else { line }
  })

  is_search_done = fill(edit lines, least[ship_month..], space, _ => true)
  var volumes = unload_to_fit(edit lines, by_air, space, months)

  // The search takes each case to replace one flown case. Where that may be wrong, a better order
  // may exist, and any room that was left goes to the other supplies.
  may_be_misjudged = lines.any(line => line.may_be_misjudged())
  if may_be_misjudged {
    _ = fill(edit lines, volumes[ship_month..], space, line => not line.may_be_misjudged())
    volumes = unload_to_fit(edit lines, by_air, space, months)
  }

  Division { lines, heated_volumes: volumes, is_best: is_search_done and not may_be_misjudged }
}

// Searches for the best cases of these supplies to add to the ship. `taken` is the space that's in
// use in each month from the ship's. Returns false if the search gave up.
fn fill(edit lines: List<Line>, taken: [Int], space: Size, is_chosen: fn(Line) -> Bool) -> Bool {
  claim has_same_goods(lines, old lines)

  chosen = List
    .filled_by(lines.size, at => at)
    .filter(at => lines[at].wants_room() and is_chosen(lines[at]))
  shares =
    heated.share(chosen.map(at => lines[at].candidate()), taken.map(volume => space - volume))
  for nth, at in chosen {
    if shares.cases[nth] > 0 { lines[at].change_sea_cases(shares.cases[nth]) }
  }

  shares.is_best
}

// The search can misjudge a supply whose old stock outlasts the ship's goods. So the real
// projections decide, and cases come off the ship until every month fits. Returns each month's
// volume.
fn unload_to_fit(edit lines: List<Line>, by_air: [Line], space: Size, months: Size) -> List<Int> {
  claim has_same_goods(lines, old lines)
  claim result.size == months
  claim every month, volume in result {
    volume == lines.sum(line => room_taken(line, month)) and volume <= space
  }

  loop {
    volumes = heated_volumes(lines, months)
    month = volumes.find_where(volume => volume > space) else return volumes
    at = List
        .filled_by(lines.size, at => at)
        .filter(at => lines[at].heated_volume(month) > by_air[at].heated_volume(month))
        .min_by(at => F64(lines[at].goods.case_saving) / F64(lines[at].goods.case_volume))
      else panic("this month fits with nothing on the ship")
    lines[at].change_sea_cases(-1)
  }
}

spec fn has_same_goods(lines: [Line], others: [Line]) -> Bool {
  lines.size == others.size and every at, line in lines { line.goods == others[at].goods }
}

// What's left to ship of this supply.
fn Line.candidate(self) -> Candidate {
  var flown_by = List<Size>(), flown: Size = 0
  for balance in @split.year {
    flown += balance.air_cases
    flown_by.push(flown)
  }

  Candidate {
    case_volume: @goods.case_volume,
    case_saving: @goods.case_saving,
    most_cases: @split.most_by_sea - @split.sea_cases,
    flown_by,
  }
}
