// Builds the order as people read it: the ship's load, and a calendar of flights for the rest.
import error
import json { Json }
import time { Date }
import ./amounts { Litres, Money }
import ./division { Allotment, Plan }
import ./inventory { Inventory, Holding }
import ./months { Span }
import ./planning
import ./reserves { Reserve, ReserveLimit, Settled }
import ./seasons { Basis }
import ./split
import ./station { Station }

pub data Order is Json {
  made_on: Date,
  station: Station,
  sea_freight: Money,
  air_freight: Money,
  freight_saved: Money,        // Compared with flying everything.
  is_best_use_of_space: Bool,  // False if a better one may exist.
  freight_above_best_at_most: Money,
  supplies: List<SupplyOrder>,
  calendar: List<CalendarEntry>,
}

pub data SupplyOrder {
  supply_id: Int,
  name: Text,
  basis: Basis,
  months_forecast_at_zero: Int,  // These may be a quiet season, or a gap in the records.
  units_per_case: Int,
  units_left_at_ship: Int,
  units_needed_in_year: Int,
  sea_cases: Int,
  sea_crates: Int,
  air_cases_before_ship: Int,
  air_cases_after_ship: Int,
  sea_limited_by: Limit?,  // Why there are flights after the ship.
  reserve_weeks: Int,
  reserve_limited_by: ReserveLimit?,
}

pub type Limit = expiry | heated_space | sea_freight | crate_size

// The ship's arrival cuts its month in two. The flight has to land by `from`.
pub data CalendarEntry { from: Date, through: Date, heated_litres: Litres, flight: List<Cargo> }

pub data Cargo { supply_id: Int, name: Text, cases: Int, freight: Money }

// Fails with 409 if the goods that must not freeze can't be made to fit.
pub fn build(inventory: Inventory) -> Order {
  claim if succeeds {
    every month in result.calendar { month.heated_litres <= inventory.station.heated_litres }
  }

  claim if succeeds {
    result.supplies.size == inventory.holdings.size and every at, entry in result.supplies {
      entry.sea_cases == entry.sea_crates * inventory.holdings[at].details.cases_per_crate
    }
  }

  claim if succeeds {
    result.is_best_use_of_space == (result.freight_above_best_at_most == 0)
  }

  station = inventory.station
  before = months.spans(inventory.today, station.ship_on)
  spans = before + months.spans(station.ship_on, station.following_ship_on)

  settled = reserves.settle(inventory)
  all = settled.map(
    each => planning.goods(each.holding, inventory.today, station, each.reserve.weeks)
  )
  divided = division.divide(all, station.heated_litres.units, before.size, spans.size) catch e {
    fail too_little_space(spans[e.month].from, e.volume)
  }

  decisions = List.filled_by(settled.size, at => Decision(settled[at], divided.allotments[at]))
  calendar = calendar_of(decisions, spans, divided.heated_volumes)
  Order {
    made_on: inventory.today,
    station,
    sea_freight: Money.units(decisions.sum(each => each.plan.sea_freight())),
    air_freight: calendar.sum(month => month.flight.sum(each => each.freight)),
    freight_saved: Money.units(decisions.sum(each => each.plan.saving())),
    is_best_use_of_space: divided.most_missed == 0,
    freight_above_best_at_most: Money.units(divided.most_missed),
    supplies: decisions.map(supply_order),
    calendar,
  }
}

// All that has been decided about one supply.
data Decision { holding: read Holding, reserve: Reserve, plan: read Plan, cheapest: Int }

fn Decision.new(settled: Settled, allotment: Allotment) -> Decision {
  Decision {
    holding: settled.holding,
    reserve: settled.reserve,
    plan: allotment.plan,
    cheapest: allotment.cheapest,
  }
}

fn too_little_space(on: Date, volume: Int) -> error.Error {
  error.with_sentence(
    error.conflict(code: "too_little_heated_space"),
    `Even with nothing on the ship, goods that must not freeze take {litres} litres on {date}.`,
    [("litres", "{Litres.units(volume)}"), ("date", "{on}")],
  )
}

fn calendar_of(decisions: [Decision], spans: [Span], heated_volumes: [Int]) -> List<CalendarEntry> {
  List.filled_by(spans.size, month => CalendarEntry {
    from: spans[month].from,
    through: spans[month].through,
    heated_litres: Litres.units(heated_volumes[month]),
    flight: decisions.filter_map(decision => cargo(decision, month)),
  })
}

// Returns none if none of this supply is flown in this month.
fn cargo(decision: Decision, month: Size) -> Cargo? {
  Decision { holding, plan, .. } = decision
  cases = plan.balance(month).air_cases
  if cases == 0 { return none }
  freight = Money.units(cases * plan.goods.air_freight)
  Cargo { supply_id: holding.id, name: holding.details.name, cases, freight }
}

fn supply_order(decision: Decision) -> SupplyOrder {
  Decision { holding, reserve, plan, cheapest } = decision
  air_cases_after_ship = plan.split.year.sum(balance => balance.air_cases)
  SupplyOrder {
    supply_id: holding.id,
    name: holding.details.name,
    basis: holding.forecast.basis,
    months_forecast_at_zero: holding.forecast.by_month.count(need => need == 0),
    units_per_case: holding.details.units_per_case,
    units_left_at_ship: plan.split.left.units(),
    units_needed_in_year: plan.split.year.sum(balance => balance.need),
    sea_cases: plan.split.sea_cases,
    sea_crates: plan.split.sea_cases / holding.details.cases_per_crate,
    air_cases_before_ship: plan.split.before.sum(balance => balance.air_cases),
    air_cases_after_ship,
    sea_limited_by: if air_cases_after_ship > 0 { limit(plan, cheapest) } else { none },
    reserve_weeks: reserve.weeks,
    reserve_limited_by: reserve.limited_by,
  }
}

// `cheapest` is the supply's cases by sea if there were room to spare.
fn limit(plan: Plan, cheapest: Int) -> Limit {
  // Expiry is only blamed if one more crate wouldn't be used up, and space only if room would pay.
  spec crate = plan.goods.demand.cases_per_crate
  claim if result is :expiry {
    not split.can_use_up(plan.split.sea_cases + crate, plan.split.left.lots, plan.goods.demand)
  }

  claim if result is :heated_space {
    plan.goods.must_not_freeze
      and any other: Plan { other.goods == plan.goods and other.saving() > plan.saving() }
  }

  claim (result is :crate_size) == (crate > 2 * plan.split.air_cases_with_no_ship)

  if plan.goods.demand.has_oversized_crate(plan.split.air_cases_with_no_ship) { return :crate_size }

  is_held_back = plan.goods.must_not_freeze and plan.split.sea_cases < cheapest
  if is_held_back and Plan(plan.goods, cheapest).saving() > plan.saving() { return :heated_space }
  if plan.goods.case_saving() <= 0 { return :sea_freight }

  one_more = plan.split.sea_cases + plan.goods.demand.cases_per_crate
  in_time = split.used_in_time(plan.goods.demand, plan.split.left, one_more)
  if in_time < one_more { :expiry } else { :sea_freight }
}
