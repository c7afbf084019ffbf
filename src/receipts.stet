// Goods that come in, by ship or by air. Each receipt is one lot, with one expiry date, and keeps
// a count of what remains of it.
import error
import json { Json }
import sql { Row }
import time { Date }
import server/db { Page, Tx }
import server/http { Created }
import server/owned
import server/row
import server/verbs { Verbs }
import ./access { Person, User }
import ./amounts { FreightPaid, Money, Units }
import ./dates
import ./supplies

pub fn add_routes(edit router: http.Router<Person>) {
  router.change("POST /supplies/:id/receipts", add_receipt)
  router.read("GET /receipts", list_receipts)
  router.change("DELETE /receipts/:id", undo_receipt)
  router.query("GET /supplies/:id/stock", show_stock)
}

// `count` is stock that's found on the shelf, as when the station first uses this service.
type Via = count | ship | flight | emergency_flight
Via is Json
Via is Row

data NewReceipt is Json {
  via: Via,
  on: Date,
  units: Units,
  expires_on: Date? = none,  // The last day on which it may be used.
  freight_paid: FreightPaid? = none,
}

pub data Receipt is Json {
  id: Int,
  supply_id: Int,
  via: Via,
  on: Date,
  units: Int,
  remaining: Int,
  expires_on: Date?,
  freight_paid: Money?,
  recorded_by: Int,
}

pub Receipt is Row { on as "received_on" }

// Read the stock through this, since a lot that came before its supply was given a shelf life may
// have no date. It lasts that long from its receipt.
pub fn all_lots(user: User) -> sql.Rows<Receipt> {
  """
    select receipt.id, supply_id, via, received_on, units, remaining, freight_paid, recorded_by,
      coalesce(expires_on, received_on + shelf_life_days::int - 1) as expires_on
    from {access.receipts(user)} join {access.supplies(user)} on supply.id = receipt.supply_id
    """
}

pub fn open_lots(user: User) -> sql.Rows<Receipt> { all_lots(user).where("remaining > 0") }

// An order is worked out in one request, from every lot that has anything left.
const max_open_lots = 100

fn add_receipt(user: User, edit tx: Tx, id: Int, new: NewReceipt) -> Created<Receipt> {
  supply = supplies.find(user, edit tx, id)
  dates.check_has_happened(new.on)
  if supply.details.value.shelf_life_days is not none {
    _ = error.check_field("expires_on", new.expires_on, "is needed, since this supply expires")
  }

  receipt = row.required(tx.execute_one<Receipt>("""
    insert into {access.receipts(user)}
      (supply_id, via, received_on, units, remaining, expires_on, freight_paid, recorded_by)
    values
      ({id}, {new.via}, {new.on}, {new.units}, {new.units}, {new.expires_on}, {new.freight_paid},
       {access.account_id(user)})
    returning *
    """))
  check_open_lots(user, edit tx, id)
  Created(receipt)
}

// Call this after a change that may open a lot. It fails with 409, which undoes that change.
pub fn check_open_lots(user: User, edit tx: Tx, supply_id: Int) {
  count = row.required(
    tx.one<Int>("select count(*) from {open_lots(user)} where supply_id = {supply_id}")
  )
  if count > max_open_lots {
    fail error.conflict("Use up or write off some of its lots first.", code: "too_many_lots")
  }
}

fn undo_receipt(user: User, edit tx: Tx, id: Int) {
  receipt = error.found(tx.find_for_update<Receipt>(access.receipts(user), id))
  access.check_may_undo(user, receipt.recorded_by)
  if receipt.remaining < receipt.units {
    fail error.conflict("Undo the removals that came out of it first.", code: "drawn_on")
  }

  tx.delete(access.receipts(user), receipt)
}

data Filter is http.Query { supply_id: Int? = none, via: Via? = none }

fn list_receipts(user: User, filter: Filter, paging: owned.Wanted<100>) -> Page<Receipt> {
  var rows = access.receipts(user).read_only()
  if filter.supply_id is some(supply_id) { rows = rows.where("supply_id = {supply_id}") }
  if filter.via is some(via) { rows = rows.where("via = {via}") }
  db.page<Receipt>(rows, "id", paging.page())
}

// `expired` is past its date, and is waiting to be written off.
data StockReport is Json { usable: Int, expired: Int, lots: List<Receipt> }

fn show_stock(user: User, edit tx: Tx, id: Int) -> StockReport {
  _ = supplies.find(user, edit tx, id)
  lots = tx.all<Receipt>(
    "select * from {open_lots(user)} where supply_id = {id} order by expires_on nulls last, id"
  )

  today = dates.today()
  expired =
    lots.filter(lot => lot.expires_on is some(day) and day < today).sum(lot => lot.remaining)
  StockReport { usable: lots.sum(lot => lot.remaining) - expired, expired, lots }
}
