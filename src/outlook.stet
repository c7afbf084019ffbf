// What will be left when the ship arrives.
import json { Json }
import time { Date }
import server/db
import server/http
import server/verbs { Verbs }
import ./access { Person, User }
import ./inventory { Inventory }
import ./planning
import ./reserves { ReserveLimit, Settled }
import ./seasons { Basis }

pub fn add_routes(edit router: http.Router<Person>) { router.read("GET /outlook", show_outlook) }

data Outlook is Json { today: Date, ship_on: Date, supplies: List<SupplyOutlook> }

// In units: on_hand + to_fly - to_use - to_expire = left.
data SupplyOutlook is Json {
  supply_id: Int,
  name: Text,
  basis: Basis,
  on_hand: Int,
  to_fly: Int,
  to_use: Int,
  to_expire: Int,
  left: Int,
  first_flight_on: Date?,  // None if nothing is flown before the ship.
  runs_out_on: Date?,      // None if today's stock alone lasts until the ship's day.
  reserve_weeks: Int,
  reserve_limited_by: ReserveLimit?,
}

fn show_outlook(user: User, request: http.Request) -> Outlook {
  loaded = db.snapshot(tx => inventory.load(user, edit tx))
  request.compute(() => build(loaded))
}

fn build(inventory: Inventory) -> Outlook {
  Outlook {
    today: inventory.today,
    ship_on: inventory.station.ship_on,
    supplies: reserves.settle(inventory).map(settled => supply_outlook(settled, inventory)),
  }
}

fn supply_outlook(settled: Settled, inventory: Inventory) -> SupplyOutlook {
  Settled { holding, reserve } = settled
  demand = planning.goods(holding, inventory.today, inventory.station, reserve.weeks).demand
  var stock = holding.stock
  balances = stock.project(demand.before, demand.year + demand.later, demand.packing)
  first_flight = balances.find_where(balance => balance.air_cases > 0)
  SupplyOutlook {
    supply_id: holding.id,
    name: holding.details.name,
    basis: holding.forecast.basis,
    on_hand: holding.stock.units(),
    to_fly: balances.sum(balance => balance.air_cases) * holding.details.units_per_case,
    to_use: balances.sum(balance => balance.need),
    to_expire: balances.sum(balance => balance.expired),
    left: stock.units(),
    first_flight_on: first_flight.map(at => Date.from_day_number(demand.before[at].first_day)),
    runs_out_on: holding.stock.runs_out_on(demand.before).map(day => Date.from_day_number(day)),
    reserve_weeks: reserve.weeks,
    reserve_limited_by: reserve.limited_by,
  }
}
