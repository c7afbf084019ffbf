// The routes for the order. It's worked out afresh from today's records, so a manager saves a copy
// of the one that they send to the shipper.
import error
import json { Json }
import sql { Row }
import time { Date }
import server/db { Page, Tx }
import server/http { Created }
import server/owned
import server/row
import server/verbs { Verbs }
import ./access { Manager, Person, User }
import ./inventory
import ./order { Order }

pub fn add_routes(edit router: http.Router<Person>) {
  router.read("GET /order", draft)
  router.change_after("POST /orders", draft_to_save, save_order)
  router.read("GET /orders", list_orders)
  router.read("GET /orders/:id", show_order)
}

fn draft(user: User, request: http.Request) -> Order {
  loaded = db.snapshot(tx => inventory.load(user, edit tx))
  request.compute(() => order.build(loaded))
}

// This runs before the transaction that saves it, so that nobody's records wait for the search.
fn draft_to_save(manager: Manager, take _key: http.CallKey, request: http.Request) -> Order {
  draft(manager.user, request)
}

data Saved is Json, Row { id: Int, made_on: Date, ship_on: Date, saved_by: Int }

fn save_order(manager: Manager, edit tx: Tx, made: Order) -> Created<Saved> {
  saved_by = access.account_id(manager.user)
  Created(row.required(tx.execute_one<Saved>("""
    insert into {access.orders_to_change(manager)} (made_on, ship_on, saved_by, document)
    values ({made.made_on}, {made.station.ship_on}, {saved_by}, {json.encode(made)})
    returning id, made_on, ship_on, saved_by
    """)))
}

fn list_orders(user: User, paging: owned.Wanted<100>) -> Page<Saved> {
  db.page<Saved>(access.orders(user), "id", paging.page())
}

fn show_order(user: User, id: Int) -> http.Response {
  http.json(
    200,
    error.found(db.one<Text>("select document from {access.orders(user)} where id = {id}")),
  )
}
