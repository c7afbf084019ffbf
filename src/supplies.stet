// The catalogue of what the station keeps in stock.
import error
import format
import json { Json }
import sql { Row }
import server/db { Page, Tx }
import server/http { Created }
import server/owned
import server/row
import server/row_ids { Id }
import server/verbs { Verbs }
import ./access { Manager, Person, Supplies, User }
import ./amounts { CaseLitres, CrateSize, Freight, MonthlyUse, ReserveWeeks, ShelfLife, Units }

pub fn add_routes(edit router: http.Router<Person>) {
  router.change("POST /supplies", add_supply)
  router.read("GET /supplies", list_supplies)
  router.query("GET /supplies/:id", find)
  router.change("PATCH /supplies/:id", change_supply)
}

pub type Name = Text where 1 <= it.char_count() <= 100 and not it.is_blank()

// What a manager says about a supply.
pub data Details is Json, Row {
  name: Name,
  units_per_case: Units,
  case_litres: CaseLitres,
  must_not_freeze: Bool,
  shelf_life_days: ShelfLife? = none,  // From the day that it's delivered. None if it keeps.
  sea_freight: Freight,                // For one case, as is air_freight.
  air_freight: Freight,
  // A calendar month gets at least this if it has no history, or only doubtful months. Every month
  // gets it if the history has no use at all.
  estimated_monthly_use: MonthlyUse? = none,
  is_discontinued: Bool = false,
  reserve_weeks: ReserveWeeks? = none,  // In place of the station's.
  cases_per_crate: CrateSize = 1,
}

pub data Supply is Json, Row { id: Id<Supplies>, details: format.Flat<Details> }

// An order is worked out in one request, from every supply.
const max_supplies = 2000

fn add_supply(manager: Manager, edit tx: Tx, new: Details) -> Created<Supply> {
  rows = access.supplies_to_change(manager)
  if row.required(tx.one<Int>("select count(*) from {rows}")) >= max_supplies {
    fail error.conflict("The catalogue is full.", code: "too_many_supplies")
  }

  Created(
    tx.execute_one<Supply>("""
      insert into {rows}
        (name, units_per_case, case_litres, must_not_freeze, shelf_life_days, sea_freight,
         air_freight, estimated_monthly_use, is_discontinued, reserve_weeks, cases_per_crate)
      values
        ({new.name}, {new.units_per_case}, {new.case_litres}, {new.must_not_freeze},
         {new.shelf_life_days}, {new.sea_freight}, {new.air_freight}, {new.estimated_monthly_use},
         {new.is_discontinued}, {new.reserve_weeks}, {new.cases_per_crate})
      on conflict (name) do nothing returning *
      """)
      else fail error.conflict("Another supply has that name.", code: "name_taken")
  )
}

fn list_supplies(user: User, paging: owned.Wanted<100>) -> Page<Supply> {
  db.page<Supply>(access.supplies(user), "id", paging.page())
}

// Fails with 404 if there's no such supply.
pub fn find(user: User, edit tx: Tx, id: Int) -> Supply {
  error.found(tx.find<Supply>(access.supplies(user), id))
}

fn change_supply(manager: Manager, edit tx: Tx, id: Int, patch: http.Patch<Details>) -> Supply {
  rows = access.supplies_to_change(manager)
  before = error.found(tx.find_for_update<Supply>(rows, id))
  after = Supply { id: before.id, details: format.Flat(patch.applied_to(before.details.value)) }
  tx.save(rows, before, after)
  after
}
