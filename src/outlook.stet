// What will be left when the ship arrives.
import json { Json }
import time { Date }
import server/db
import server/http
import server/verbs { Verbs }
import ./access { Person, User }
import ./inventory { Inventory, Item }
import ./reserves { Reserve, ReserveLimit }
import ./seasons { Basis }
import ./station { Station }

pub fn add_routes(edit router: http.Router<Person>) { router.read("GET /outlook", show_outlook) }

data Outlook is Json { today: Date, ship_on: Date, supplies: List<Line> }

// In units: on_hand + to_fly - to_use - to_expire = left.
data Line is Json {
  supply_id: Int,
  name: Text,
  basis: Basis,
  on_hand: Int,
  to_fly: Int,
  to_use: Int,
  to_expire: Int,
  left: Int,
  first_flight_on: Date?,  // None if nothing is flown before the ship.
  runs_out_on: Date?,      // None if today's stock alone lasts until the ship's day.
  reserve_weeks: Int,
  reserve_limited_by: ReserveLimit?,
}

fn show_outlook(user: User, request: http.Request) -> Outlook {
  stock = db.snapshot(tx => inventory.load(user, edit tx))
  request.compute(() => build(stock))
}

fn build(stock: Inventory) -> Outlook {
  settled = reserves.settle(stock)
  Outlook {
    today: stock.today,
    ship_on: stock.station.ship_on,
    supplies: List.filled_by(
      stock.items.size,
      at => line(stock.items[at], stock.today, stock.station, settled[at]),
    ),
  }
}

fn line(item: Item, today: Date, station: Station, reserve: Reserve) -> Line {
  demand = inventory.goods(item, today, station, reserve.weeks).demand
  var stock = item.stock
  balances = stock.project(demand.before, demand.year + demand.later, demand.packing)
  first_flight = balances.find_where(balance => balance.air_cases > 0)
  Line {
    supply_id: item.id,
    name: item.details.name,
    basis: item.forecast.basis,
    on_hand: item.stock.units(),
    to_fly: balances.sum(balance => balance.air_cases) * item.details.units_per_case,
    to_use: balances.sum(balance => balance.need),
    to_expire: balances.sum(balance => balance.expired),
    left: stock.units(),
    first_flight_on: first_flight.map(at => Date.from_day_number(demand.before[at].first_day)),
    runs_out_on: item.stock.runs_out_on(demand.before).map(day => Date.from_day_number(day)),
    reserve_weeks: reserve.weeks,
    reserve_limited_by: reserve.limited_by,
  }
}
