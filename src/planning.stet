// Turns a supply in the inventory into the goods that the order and the outlook plan for.
import time { Date }
import ./amounts { ReserveWeeks }
import ./division { Goods }
import ./inventory { Holding }
import ./months
import ./shelf { Packing, Period }
import ./split { Demand }
import ./station { Station }

pub fn goods(
  holding: Holding,
  today: Date,
  station: Station,
  reserve_weeks: ReserveWeeks,
) -> Goods {
  claim is_demand_for(result.demand, holding, today, station, reserve_weeks)
  claim result.must_not_freeze == holding.details.must_not_freeze
    and result.case_volume == holding.details.case_litres.units
    and result.sea_freight == holding.details.sea_freight.units
    and result.air_freight == holding.details.air_freight.units

  // Use after the following ship only matters for the last reserve, and for telling whether this
  // one's goods will expire.
  expired_on = station.ship_on.plus_days(holding.details.shelf_life_days else 0)
    else panic("the ship comes long before the calendar ends")
  after_reserve =
    station.following_ship_on.plus_days(7 * reserve_weeks) else panic("so does the following one")
  Goods {
    demand: Demand {
      packing: Packing {
        units_per_case: holding.details.units_per_case,
        shelf_life_days: holding.details.shelf_life_days,
        reserve_weeks,
      },
      cases_per_crate: holding.details.cases_per_crate,
      stock: holding.stock,
      ship_day: station.ship_on.day_number(),
      before: need(holding, today, station.ship_on),
      year: need(holding, station.ship_on, station.following_ship_on),
      later: need(holding, station.following_ship_on, max(expired_on, after_reserve)),
    },
    must_not_freeze: holding.details.must_not_freeze,
    case_volume: holding.details.case_litres.units,
    sea_freight: holding.details.sea_freight.units,
    air_freight: holding.details.air_freight.units,
  }
}

// Returns its projected need from `start` up to the day before `end`.
fn need(holding: Holding, start: Date, end: Date) -> List<Period> {
  months.between(start.day_number(), end.day_number(), holding.forecast.by_month)
}

// The months run on from today, through both ships, until the first one's goods have expired and
// the last reserve has ended.
spec fn is_demand_for(
  demand: Demand,
  holding: Holding,
  today: Date,
  station: Station,
  weeks: ReserveWeeks,
) -> Bool {
  (ship, following) = (station.ship_on.day_number(), station.following_ship_on.day_number())
  (by_month, shelf_life) = (holding.forecast.by_month, holding.details.shelf_life_days)
  end = max(ship + (shelf_life else 0), following + 7 * weeks)
  demand.stock == holding.stock
    and demand.packing.units_per_case == holding.details.units_per_case
    and demand.packing.shelf_life_days == shelf_life
    and demand.packing.reserve_weeks == weeks
    and demand.cases_per_crate == holding.details.cases_per_crate
    and demand.ship_day == ship
    and months.is_calendar(demand.before, today.day_number(), ship, by_month)
    and months.is_calendar(demand.year, ship, following, by_month)
    and months.is_calendar(demand.later, following, end, by_month)
}
