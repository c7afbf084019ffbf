// Everything that a projection starts from, read from the database at one moment.
import error
import sql { Row }
import time { Date }
import server/db { Tx }
import ./access { User }
import ./amounts { Units }
import ./dates
import ./forecasts
import ./receipts
import ./seasons { Forecast }
import ./shelf { Day, Lot, Stock }
import ./station { Station }
import ./supplies { Details, Supply }

pub data Inventory { today: Date, station: Station, holdings: List<Holding> }

// One supply as it stands today. `stock` leaves out what has expired.
pub data Holding { id: Int, details: Details, forecast: Forecast, stock: Stock }

data OnHand is Row { supply_id: Int, remaining: Units, expires_on: Date? }

// Fails with 409 if no ship is expected.
pub fn load(user: User, edit tx: Tx) -> Inventory {
  today = dates.today()
  settings = station.find(user, edit tx) else fail no_ship()
  if settings.ship_on < today { fail no_ship() }

  catalogue = tx.all<Supply>("select * from {access.supplies(user)} order by id")
  histories = forecasts.histories(user, edit tx, catalogue.map(supply => supply.id.value), today)
  var lots = Map<Int, List<Lot>>()
  for each in tx.all<OnHand>("""
    select supply_id, remaining, expires_on from {receipts.open_lots(user)}
    where expires_on is null or expires_on >= {today}
    """) {
    good_through: Day = each.expires_on?.day_number() else shelf.end_of_time
    lots.get_or_insert(each.supply_id, []).push(Lot { units: each.remaining, good_through })
  }

  holdings = catalogue.map(supply => Holding {
    id: supply.id.value,
    details: supply.details.value,
    forecast: forecasts.of(supply, histories.get(supply.id.value), today),
    stock: Stock(lots.get(supply.id.value) else []),
  })

  Inventory { today, station: settings, holdings }
}

fn no_ship() -> error.Error {
  error.conflict("Set the next ship's date first, with PUT /station.", code: "no_ship")
}
