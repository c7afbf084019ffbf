// Builds the order as people read it: the ship's load, and a calendar of flights for the rest.
import error
import json { Json }
import time { Date }
import ./amounts { Litres, Money }
import ./division { Line }
import ./inventory { Inventory, Item }
import ./months
import ./reserves { Reserve, ReserveLimit }
import ./seasons { Basis }
import ./split
import ./station { Station }

pub data Order is Json {
  made_on: Date,
  station: Station,
  sea_freight: Money,
  air_freight: Money,
  freight_saved: Money,        // Compared with flying everything.
  is_best_use_of_space: Bool,  // False if a better one may exist.
  freight_above_best_at_most: Money,
  supplies: List<SupplyOrder>,
  calendar: List<Month>,
}

pub data SupplyOrder {
  supply_id: Int,
  name: Text,
  basis: Basis,
  months_forecast_at_zero: Int,  // These may be a quiet season, or a gap in the records.
  units_per_case: Int,
  units_left_at_ship: Int,
  units_needed_in_year: Int,
  sea_cases: Int,
  sea_crates: Int,
  air_cases_before_ship: Int,
  air_cases_after_ship: Int,
  sea_limited_by: Limit?,  // Why there are flights after the ship.
  reserve_weeks: Int,
  reserve_limited_by: ReserveLimit?,
}

pub type Limit = expiry | heated_space | sea_freight | crate_size

// The ship's arrival cuts its month in two. The flight has to land by `from`.
pub data Month { from: Date, through: Date, heated_litres: Litres, flight: List<Cargo> }

pub data Cargo { supply_id: Int, name: Text, cases: Int, freight: Money }

// Fails with 409 if the goods that must not freeze can't be made to fit.
pub fn build(stock: Inventory) -> Order {
  claim if succeeds {
    every month in result.calendar { month.heated_litres <= stock.station.heated_litres }
  }

  claim if succeeds {
    result.supplies.size == stock.items.size and every at, entry in result.supplies {
      entry.sea_cases == entry.sea_crates * stock.items[at].details.cases_per_crate
    }
  }

  claim if succeeds {
    result.is_best_use_of_space == (result.freight_above_best_at_most == 0)
  }

  (today, ship) = (stock.today.day_number(), stock.station.ship_on.day_number())
  before = months.between(today, ship, [0; 12])
  periods = before + months.between(ship, stock.station.following_ship_on.day_number(), [0; 12])

  settled = reserves.settle(stock)
  all = List.filled_by(stock.items.size, at => {
    inventory.goods(stock.items[at], stock.today, stock.station, settled[at].weeks)
  })

  divided = division.divide(
    all, stock.station.heated_litres.units, before.size, periods.size,
  ) catch e {
    fail too_little_space(Date.from_day_number(periods[e.month].first_day), e.volume)
  }

  calendar = List.filled_by(periods.size, month => Month {
    from: Date.from_day_number(periods[month].first_day),
    through: Date.from_day_number(periods[month].last_day),
    heated_litres: Litres.units(divided.heated_volumes[month]),
    flight: flight(stock.items, divided.lines, month),
  })

  var sea_freight: Money = 0, freight_saved: Money = 0
  for at, line in divided.lines {
    details = stock.items[at].details
    freight = Money(details.sea_freight) * line.split.sea_cases
    sea_freight += freight
    freight_saved += Money(details.air_freight) * line.split.air_cases_saved() - freight
  }

  Order {
    made_on: stock.today,
    station: stock.station,
    sea_freight,
    air_freight: calendar.sum(month => month.flight.sum(cargo => cargo.freight)),
    freight_saved,
    is_best_use_of_space: divided.most_missed == 0,
    freight_above_best_at_most: Money.units(divided.most_missed),
    supplies: List.filled_by(
      all.size,
      at => supply_order(stock.items[at], settled[at], divided.lines[at], divided.cheapest[at]),
    ),
    calendar,
  }
}

fn too_little_space(on: Date, volume: Int) -> error.Error {
  error.with_sentence(
    error.conflict(code: "too_little_heated_space"),
    `Even with nothing on the ship, goods that must not freeze take {litres} litres on {date}.`,
    [("litres", "{Litres.units(volume)}"), ("date", "{on}")],
  )
}

fn flight(items: [Item], lines: [Line], month: Size) -> List<Cargo> {
  var load = List<Cargo>()
  for at, item in items {
    cases = lines[at].balance(month).air_cases
    if cases == 0 { continue }
    freight = Money(item.details.air_freight) * cases
    load.push(Cargo { supply_id: item.id, name: item.details.name, cases, freight })
  }

  load
}

fn supply_order(item: Item, reserve: Reserve, line: Line, cheapest: Int) -> SupplyOrder {
  air_cases_after_ship = line.split.year.sum(balance => balance.air_cases)
  SupplyOrder {
    supply_id: item.id,
    name: item.details.name,
    basis: item.forecast.basis,
    months_forecast_at_zero: item.forecast.by_month.count(need => need == 0),
    units_per_case: item.details.units_per_case,
    units_left_at_ship: line.split.left.units(),
    units_needed_in_year: line.split.year.sum(balance => balance.need),
    sea_cases: line.split.sea_cases,
    sea_crates: line.split.sea_cases / item.details.cases_per_crate,
    air_cases_before_ship: line.split.before.sum(balance => balance.air_cases),
    air_cases_after_ship,
    sea_limited_by: if air_cases_after_ship > 0 { limit(line, cheapest) } else { none },
    reserve_weeks: reserve.weeks,
    reserve_limited_by: reserve.limited_by,
  }
}

// `cheapest` is the supply's cases by sea if there were room to spare.
fn limit(line: Line, cheapest: Int) -> Limit {
  // Expiry is only blamed if one more crate wouldn't be used up, and space only if room would pay.
  spec crate = line.goods.demand.cases_per_crate
  claim if result is :expiry {
    not split.can_use_up(line.split.sea_cases + crate, line.split.left.lots, line.goods.demand)
  }

  claim if result is :heated_space {
    line.goods.must_not_freeze
      and any other: Line { other.goods == line.goods and other.saving() > line.saving() }
  }

  claim (result is :crate_size) == (crate > 2 * line.split.air_cases_with_no_ship)

  if line.goods.demand.has_oversized_crate(line.split.air_cases_with_no_ship) { return :crate_size }

  is_held_back = line.goods.must_not_freeze and line.split.sea_cases < cheapest
  if is_held_back and Line(line.goods, cheapest).saving() > line.saving() { return :heated_space }
  if line.goods.case_saving() <= 0 { return :sea_freight }

  one_more = line.split.sea_cases + line.goods.demand.cases_per_crate
  in_time = split.used_in_time(line.goods.demand, line.split.left, one_more)
  if in_time < one_more { :expiry } else { :sea_freight }
}
