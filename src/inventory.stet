// Everything that a projection starts from, read from the database at one moment.
import error
import sql { Row }
import time { Date }
import server/db { Tx }
import ./access { User }
import ./amounts { ReserveWeeks, Units }
import ./dates
import ./division { Goods }
import ./forecasts
import ./months
import ./receipts
import ./seasons { Forecast }
import ./shelf { Day, Lot, Packing, Period, Stock }
import ./split { Demand }
import ./station { Station }
import ./supplies { Details, Supply }

pub data Inventory { today: Date, station: Station, holdings: List<Holding> }

// One supply as it stands today. `stock` leaves out what has expired.
pub data Holding { id: Int, details: Details, forecast: Forecast, stock: Stock }

// Returns its projected need from `start` up to the day before `end`.
fn Holding.need(self, start: Date, end: Date) -> List<Period> {
  months.between(start.day_number(), end.day_number(), @forecast.by_month)
}

data OnHand is Row { supply_id: Int, remaining: Units, expires_on: Date? }

// Fails with 409 if no ship is expected.
pub fn load(user: User, edit tx: Tx) -> Inventory {
  today = dates.today()
  settings = station.find(user, edit tx) else fail no_ship()
  if settings.ship_on < today { fail no_ship() }

  catalogue = tx.all<Supply>("select * from {access.supplies(user)} order by id")
  histories = forecasts.histories(user, edit tx, catalogue.map(supply => supply.id.value), today)
  var lots = Map<Int, List<Lot>>()
  for each in tx.all<OnHand>("""
    select supply_id, remaining, expires_on from {receipts.open_lots(user)}
    where expires_on is null or expires_on >= {today}
    """) {
    good_through: Day = each.expires_on?.day_number() else shelf.end_of_time
    lots.get_or_insert(each.supply_id, []).push(Lot { units: each.remaining, good_through })
  }

  holdings = catalogue.map(supply => Holding {
    id: supply.id.value,
    details: supply.details.value,
    forecast: forecasts.of(supply, histories.get(supply.id.value), today),
    stock: Stock(lots.get(supply.id.value) else []),
  })

  Inventory { today, station: settings, holdings }
}

fn no_ship() -> error.Error {
  error.conflict("Set the next ship's date first, with PUT /station.", code: "no_ship")
}

pub fn goods(
  holding: Holding,
  today: Date,
  station: Station,
  reserve_weeks: ReserveWeeks,
) -> Goods {
  claim is_demand_for(result.demand, holding, today, station, reserve_weeks)
  claim result.must_not_freeze == holding.details.must_not_freeze
    and result.case_volume == holding.details.case_litres.units
    and result.sea_freight == holding.details.sea_freight.units
    and result.air_freight == holding.details.air_freight.units

  // Use after the following ship only matters for the last reserve, and for telling whether this
  // one's goods will expire.
  expired_on = station.ship_on.plus_days(holding.details.shelf_life_days else 0)
    else panic("the ship comes long before the calendar ends")
  after_reserve =
    station.following_ship_on.plus_days(7 * reserve_weeks) else panic("so does the following one")
  Goods {
    demand: Demand {
      packing: Packing {
        units_per_case: holding.details.units_per_case,
        shelf_life_days: holding.details.shelf_life_days,
        reserve_weeks,
      },
      cases_per_crate: holding.details.cases_per_crate,
      stock: holding.stock,
      ship_day: station.ship_on.day_number(),
      before: holding.need(today, station.ship_on),
      year: holding.need(station.ship_on, station.following_ship_on),
      later: holding.need(station.following_ship_on, max(expired_on, after_reserve)),
    },
    must_not_freeze: holding.details.must_not_freeze,
    case_volume: holding.details.case_litres.units,
    sea_freight: holding.details.sea_freight.units,
    air_freight: holding.details.air_freight.units,
  }
}

// The months run on from today, through both ships, until the first one's goods have expired and
// the last reserve has ended.
spec fn is_demand_for(
  demand: Demand,
  holding: Holding,
  today: Date,
  station: Station,
  weeks: ReserveWeeks,
) -> Bool {
  (ship, following) = (station.ship_on.day_number(), station.following_ship_on.day_number())
  (by_month, shelf_life) = (holding.forecast.by_month, holding.details.shelf_life_days)
  end = max(ship + (shelf_life else 0), following + 7 * weeks)
  demand.stock == holding.stock
    and demand.packing.units_per_case == holding.details.units_per_case
    and demand.packing.shelf_life_days == shelf_life
    and demand.packing.reserve_weeks == weeks
    and demand.cases_per_crate == holding.details.cases_per_crate
    and demand.ship_day == ship
    and months.is_calendar(demand.before, today.day_number(), ship, by_month)
    and months.is_calendar(demand.year, ship, following, by_month)
    and months.is_calendar(demand.later, following, end, by_month)
}
