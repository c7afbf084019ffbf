// Goods that leave the shelf, because they were used, expired or were lost.
import error
import json { Json }
import sql { Row }
import time { Date }
import server/db { Page, Tx }
import server/http { Created }
import server/owned
import server/row
import server/verbs { Verbs }
import ./access { Person, User }
import ./amounts { Units }
import ./dates
import ./picking { Reason }
import ./receipts
import ./supplies

pub fn add_routes(edit router: http.Router<Person>) {
  router.change("POST /supplies/:id/removals", add_removal)
  router.read("GET /removals", list_removals)
  router.change("DELETE /removals/:id", undo_removal)
}

data NewRemoval is Json {
  reason: Reason,
  on: Date,
  units: Units,
  receipt_id: Int? = none,  // Without it, the lots that expire soonest go first.
}

data Removal is Json {
  id: Int,
  supply_id: Int,
  reason: Reason,
  on: Date,
  units: Int,
  recorded_by: Int,
}

Removal is Row { on as "removed_on" }

fn add_removal(user: User, edit tx: Tx, id: Int, new: NewRemoval) -> Created<Removal> {
  _ = supplies.find(user, edit tx, id)
  dates.check_has_happened(new.on)

  var on_hand = receipts.open_lots(user).where("supply_id = {id}")
  if new.receipt_id is some(receipt_id) { on_hand = on_hand.where("id = {receipt_id}") }
  lots = tx.all<picking.OpenLot>("select * from {on_hand} order by expires_on nulls last, id")
  taken = picking.pick(lots, new.reason, new.on, new.units)
    else fail error.conflict("There wasn't that much such stock on that day.", code: "not_in_stock")

  if new.reason is :used { check_monthly_use(user, edit tx, id, new) }

  removal = row.required(tx.execute_one<Removal>("""
    insert into {access.removals(user)} (supply_id, reason, removed_on, units, recorded_by)
    values ({id}, {new.reason}, {new.on}, {new.units}, {access.account_id(user)})
    returning *
    """))

  for at, lot in lots {
    units = taken[at]
    if units == 0 { continue }
    tx.execute("""
      insert into {access.draws(user)} (removal_id, receipt_id, units)
      values ({removal.id}, {lot.id}, {units})
      """)
    tx.must_change(
      "update {access.receipts(user)} set remaining = remaining - {units} where id = {lot.id}"
    )
  }

  Created(removal)
}

// Keeps each month's total within the range that a forecast works with.
fn check_monthly_use(user: User, edit tx: Tx, supply_id: Int, new: NewRemoval) {
  month = new.on.year_month()
  so_far = row.required(tx.one<Int>("""
    select coalesce(sum(units), 0)::bigint from {access.removals(user)}
    where supply_id = {supply_id} and reason = 'used'
      and removed_on between {month.first_day()} and {month.last_day()}
    """))
  if so_far > amounts.max_units - new.units {
    fail error.conflict("That's over a million units in one month.", code: "too_much_use")
  }
}

data Draw is Row { receipt_id: Int, units: Int }

// Puts the units back in the lots that they came from.
fn undo_removal(user: User, edit tx: Tx, id: Int) {
  removal = error.found(tx.find_for_update<Removal>(access.removals(user), id))
  access.check_may_undo(user, removal.recorded_by)

  draws = tx.execute_all<Draw>(
    "delete from {access.draws(user)} where removal_id = {id} returning receipt_id, units"
  )
  for draw in draws {
    tx.must_change("""
      update {access.receipts(user)} set remaining = remaining + {draw.units}
      where id = {draw.receipt_id}
      """)
  }

  receipts.check_open_lots(user, edit tx, removal.supply_id)
  tx.delete(access.removals(user), removal)
}

data Filter is http.Query { supply_id: Int? = none, reason: Reason? = none }

fn list_removals(user: User, filter: Filter, paging: owned.Wanted<100>) -> Page<Removal> {
  var rows = access.removals(user).read_only()
  if filter.supply_id is some(supply_id) { rows = rows.where("supply_id = {supply_id}") }
  if filter.reason is some(reason) { rows = rows.where("reason = {reason}") }
  db.page<Removal>(rows, "id", paging.page())
}
