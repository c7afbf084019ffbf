// These tests run the real server beside an empty database, on a simulated network and clock.
// The clock starts on 2027-03-01.
import random
import sql
import tasks
import time { Date }
import server/access_test { Customer }
import server/db
import server/scenarios { Reply, TestClient, anonymous, as_user, day, kill, start, wait }
import server/test_db
import ./amounts { Money }
import ./books { Books, Receipt, Removal }
import ./picking { Reason }
import ./scenes/helpers {
  NewSupply, add_person, add_supply, admin, change_supply, flights, freight_in_all, gloves, insulin,
  of_each_supply, receive, remove, sea_load, set_station, usual, usual_heated,
}

with main

// ## Crates

fn order_in_crates_of(cases: Int) -> Reply {
  change_supply(1, "cases_per_crate", cases)
  admin().get("/order")
}

test "a need that fills its crates goes by sea as it is" {
  with_server_in_january(() => {
    _ = add_supply(usual)
    set_station(1000, "2027-01-09")
    (loose, crated) = (admin().get("/order"), order_in_crates_of(12))
    expect sea_load(loose) == "36 in 36" and sea_load(crated) == "36 in 3"
    for order in [loose, crated] {
      expect flights(order).sum() == 0 and order.json_at("sea_freight") == "324.00"
    }
  })
}

test "an order rounds up or down to whole crates, whichever costs less" {
  with_server_in_january(() => {
    _ = add_supply(usual)
    set_station(1000, "2027-01-09")
    up = order_in_crates_of(10)
    expect sea_load(up) == "40 in 4" and flights(up).sum() == 0
    expect up.json_at("sea_freight") == "360.00" and up.json_at("freight_saved") == "4680.00"
    expect up.int_at("supplies.0.units_needed_in_year") == 360

    down = order_in_crates_of(35)
    expect sea_load(down) == "35 in 1 sea_freight" and freight_in_all(down) == Money(455)
    expect flights(down) == List.filled(11, 0) + [1, 0]
    expect down.text_at("calendar.11.from") == "2027-12-01"
  })
}

test "in a tie for freight, an order takes fewer crates" {
  with_server_in_january(() => {
    set_station(1000, "2027-01-09")
    _ = add_supply(NewSupply { ..usual, sea_freight: 20 })
    tied = order_in_crates_of(7)
    expect sea_load(tied) == "35 in 5 sea_freight" and freight_in_all(tied) == Money(840)

    _ = admin().patch("/supplies/1", `{"sea_freight": 19.99}`)
    cheaper = admin().get("/order")
    expect sea_load(cheaper) == "42 in 6" and flights(cheaper).sum() == 0
    expect "{freight_in_all(cheaper)}" == "839.58"
  })
}

test "a crate of more than twice what would be flown doesn't go by sea" {
  with_server_in_january(() => {
    _ = add_supply(usual.estimated_at(1))
    set_station(1000, "2027-01-09")
    twice = order_in_crates_of(4)
    expect sea_load(twice) == "4 in 1" and flights(twice).sum() == 0
    expect twice.json_at("freight_saved") == "244.00"

    more = order_in_crates_of(5)
    expect sea_load(more) == "0 in 0 crate_size"
    expect flights(more) == [1] + List.filled(9, 0) + [1, 0, 0]
    expect more.text_at("calendar.10.from") == "2027-11-01"
  })
}

test "an oversized crate is the reason for flights whatever else applies, if there are any" {
  with_server_in_january(() => {
    id = add_supply(usual_heated)
    set_station(100, "2027-01-09")
    expect sea_load(order_in_crates_of(72)) == "0 in 0 heated_space"
    expect sea_load(order_in_crates_of(73)) == "0 in 0 crate_size"
    for (field, value) in [("shelf_life_days", 365), ("sea_freight", 500)] {
      change_supply(id, field, value)
      expect sea_load(order_in_crates_of(1000)) == "0 in 0 crate_size"
    }

    change_supply(id, "estimated_monthly_use", 0)
    expect sea_load(admin().get("/order")) == "0 in 0"
  })
}

test "crates change neither the flights before the ship nor the outlook" {
  with_server_in_january(() => {
    set_station(1000, "2027-04-01", reserve_weeks: 4)
    _ = receive(admin(), add_supply(usual), "2027-01-09", 60)
    loose = admin().get("/outlook")
    order = order_in_crates_of(10)
    expect sea_load(order) == "40 in 4" and flights(order) == [0, 2, 4] + List.filled(12, 0)
    expect admin().get("/outlook").body == loose.body
    expect loose.int_at("supplies.0.to_fly") == 60 and loose.int_at("supplies.0.left") == 37
  })
}

test "whole crates by sea carry the reserve as well as the year's use" {
  with_server_in_january(() => {
    set_station(1000, "2027-01-09", reserve_weeks: 4)
    _ = add_supply(usual)
    (exact, up) = (order_in_crates_of(13), order_in_crates_of(12))
    expect sea_load(exact) == "39 in 3" and flights(exact).sum() == 0
    expect sea_load(up) == "48 in 4" and flights(up).sum() == 0
    expect up.json_at("sea_freight") == "432.00"
  })
}

test "the last crate stays off if the rest of it would expire, or wouldn't fit in the heated space" {
  with_server_in_january(() => {
    id = add_supply(usual_heated)
    set_station(600, "2027-01-09")
    roomy = order_in_crates_of(10)
    expect sea_load(roomy) == "40 in 4" and roomy.json_at("calendar.0.heated_litres") == "600.00"
    expect roomy.json_at("calendar.12.heated_litres") == "75.00"

    set_station(599, "2027-01-09")
    expect sea_load(admin().get("/order")) == "30 in 3 heated_space"

    // The four hundredth glove is needed on 2028-02-17.
    set_station(600, "2027-01-09")
    for (days, shipped) in [(405, "40 in 4"), (404, "30 in 3 expiry")] {
      change_supply(id, "shelf_life_days", days)
      expect sea_load(admin().get("/order")) == shipped
    }
  })
}

test "a change of crate leaves a saved order as it was" {
  with_server_in_january(() => {
    _ = add_supply(usual)
    set_station(1000, "2027-01-09")
    saved = "/orders/{admin().post("/orders", "").int_at("id")}"
    before = admin().get(saved)
    expect sea_load(before) == "36 in 36" and sea_load(order_in_crates_of(10)) == "40 in 4"
    expect admin().get(saved).body == before.body
  })
}

// ## A large crate in a tight space

// `lesser` has each further supply's litres and air freight.
fn add_saline_insulin_and(lesser: [(Int, Int)]) {
  _ = add_supply(NewSupply { ..usual_heated, cases_per_crate: 36 })
  _ = add_supply(insulin)
  for at, (litres, air_freight) in lesser {
    name = "Other {at + 1}"
    _ = add_supply(NewSupply { ..usual_heated, name, case_litres: F64(litres), air_freight })
  }
}

fn order_with_litres(heated_litres: Int) -> Reply {
  set_station(heated_litres, "2027-01-09")
  admin().get("/order")
}

fn above_best(order: Reply) -> Money {
  json.decode<Money>(order.json_at("freight_above_best_at_most"))
}

test "a better supply gives up two cases to make room for a crate" {
  with_server_in_january(() => {
    add_saline_insulin_and([(4, 15); 6])
    order = order_with_litres(646)
    expect freight_in_all(order) == 4042
    expect of_each_supply(order, "sea_cases") == [36, 34, 3, 3, 3, 3, 3, 3]
    expect above_best(order) < 300

    for (litres, freight) in [(617, 7800), (618, 7710), (645, 4173), (647, 3911), (648, 3780)] {
      expect freight_in_all(order_with_litres(litres)) == Money(freight)
    }
  })
}

test "a better supply makes room for a crate when the lesser ones come in several sizes" {
  with_server_in_january(() => {
    add_saline_insulin_and([(2, 12), (2, 12), (2, 12), (4, 15), (4, 15), (4, 15), (6, 18), (6, 18)])
    order = order_with_litres(664)
    expect freight_in_all(order) == 4987
    expect of_each_supply(order, "sea_cases") == [36, 34, 3, 3, 3, 3, 3, 3, 3, 3]
    expect above_best(order) < 300
  })
}

test "an order with room to spare is nothing above the best, and says so once it's saved" {
  with_server_in_january(() => {
    add_saline_insulin_and([(4, 15); 6])
    order = order_with_litres(2000)
    expect of_each_supply(order, "sea_cases") == [36; 8] and freight_in_all(order) == 2592
    expect order.json_at("is_best_use_of_space") == "true" and above_best(order) == 0
    expect of_each_supply(order, "months_forecast_at_zero") == [0; 8]
    expect admin().get("/orders/{admin().post("/orders", "").int_at("id")}").body == order.body
  })
}

// ## Against a plain list of records

const first_day = Date { year: 2027, month: 3, day: 1 }

// These are few, so that records often fall on one day, and lie at the edges of the history.
const past_days: [Str; 9] = [
  "2024-02-29", "2024-03-01", "2025-12-31", "2026-01-01", "2026-01-02", "2026-03-31", "2027-01-01",
  "2027-02-28", "2027-03-01",
]

fn pick_day(edit rng: random.Rng) -> Date {
  Date.parse(past_days[rng.below(past_days.size)]) else panic("that's a date")
}

fn receive_any(edit kept: Books, edit rng: random.Rng, supply_id: Int) {
  (on, units) = (pick_day(edit rng), 1 + rng.below(40))
  expires_on = if rng.below(3) == 0 { none } else { some(pick_day(edit rng)) }
  expiry: Text? = expires_on.map(date => "{date}")
  reply = receive(admin(), supply_id, "{on}", units, expiry)
  if expires_on is none and kept.shelf_life_days.has(supply_id) {
    expect reply.text_at("field") == "expires_on"
    return
  }

  kept.receipts.push(Receipt { id: reply.int_at("id"), supply_id, on, expires_on, units })
}

// With these, what came on 2027-01-01 ends yesterday, today or next year.
const shelf_lives: [Int; 3] = [59, 60, 425]

fn change_any_shelf_life(edit kept: Books, edit rng: random.Rng, supply_id: Int) {
  _ = kept.shelf_life_days.swap_remove(supply_id)
  var body: Text = `{"shelf_life_days": null}`
  if shelf_lives.get(rng.below(5)) is some(days) {
    kept.shelf_life_days[supply_id] = days
    body = json.object().int("shelf_life_days", days).finish()
  }

  expect admin().patch("/supplies/{supply_id}", body).status() == 200
}

fn remove_any(edit kept: Books, edit rng: random.Rng, supply_id: Int) {
  reason = [Reason.used, :used, :used, :expired, :lost][rng.below(5)]
  (on, units) = (pick_day(edit rng), 1 + rng.below(20))
  reply = remove(admin(), supply_id, reason.name, "{on}", units)
  sources = kept.sources(supply_id, reason, on)
  if sources.size < units {
    expect reply.text_at("code") == "not_in_stock"
    return
  }

  id = reply.int_at("id")
  kept.removals.push(Removal { id, supply_id, reason, on, sources: sources[..units] })
}

fn undo_any_receipt(edit kept: Books, edit rng: random.Rng) {
  if kept.receipts.is_empty() { return }
  at = rng.below(kept.receipts.size)
  is_whole = kept.remaining(kept.receipts[at]) == kept.receipts[at].units
  status = admin().delete("/receipts/{kept.receipts[at].id}").status()
  expect status == if is_whole { 204 } else { 409 }
  if is_whole { _ = kept.receipts.remove(at) }
}

fn undo_any_removal(edit kept: Books, edit rng: random.Rng) {
  if kept.removals.is_empty() { return }
  removal = kept.removals.remove(rng.below(kept.removals.size))
  expect admin().delete("/removals/{removal.id}").status() == 204
}

// The second supply's estimate is more than is ever used, so it shows in every doubtful month.
const masks_estimate = 999

fn compare_books(kept: Books, ids: [Int]) {
  (outlook, order) = (admin().get("/outlook"), admin().get("/order"))
  for at, id in ids {
    (stock, lots) = (admin().get("/supplies/{id}/stock"), kept.open_lots(id))
    expect stock.int_at("lots.size") == lots.size
    for nth, lot in lots {
      expect stock.int_at("lots.{nth}.id") == lot.id
      expect stock.int_at("lots.{nth}.remaining") == kept.remaining(lot)
      if kept.last_day(lot) is some(last_day) {
        expect stock.text_at("lots.{nth}.expires_on") == "{last_day}"
      }
    }

    by_month = kept.forecast(id, if at == 1 { masks_estimate } else { none }, first_day)
    expect admin().get("/supplies/{id}/forecast").json_at("by_month") == json.encode(by_month)
    expect stock.int_at("usable") == kept.usable(id, first_day)
    expect outlook.int_at("supplies.{at}.on_hand") == kept.usable(id, first_day)
    expect outlook.int_at("supplies.{at}.to_use") == by_month.sum()
    expect order.int_at("supplies.{at}.months_forecast_at_zero")
      == by_month.count(need => need == 0)
  }
}

test "the stock, the forecast and the outlook agree with a plain list of records" (seed: u32) {
  set_time_limit(120s)
  with_server(() => {
    masks = NewSupply { ..gloves, name: "Masks", estimated_monthly_use: masks_estimate }
    ids = [add_supply(gloves), add_supply(masks)]
    set_station(1000, "2028-03-01")
    var kept = Books {}, rng = random.new(seed)
    for step in 1..=66 {
      supply_id = ids[rng.below(2)]
      match rng.below(11) {
        0..=2 => receive_any(edit kept, edit rng, supply_id)
        3 => undo_any_receipt(edit kept, edit rng)
        4 => undo_any_removal(edit kept, edit rng)
        5 => change_any_shelf_life(edit kept, edit rng, supply_id)
        else => remove_any(edit kept, edit rng, supply_id)
      }

      if step % 22 == 0 { compare_books(kept, ids) }
    }
  })
}

// ## Access

fn set_up_station(name: Str) -> Customer {
  (nurse, id) = (add_person(name), add_supply(NewSupply { ..gloves, name }))
  set_station(1000, "2027-08-01")
  for _ in 0..2 { _ = receive(nurse, id, "2027-01-01", 100) }
  _ = remove(nurse, id, "used", "2027-02-01", 10)
  _ = receive(nurse, id, "2027-01-01", 100, "2027-01-31")
  _ = remove(nurse, id, "expired", "2027-02-01", 10)
  _ = nurse.get("/removals?after={nurse.get("/removals?limit=1").text_at("next")}")
  _ = admin().post("/orders", "")
  Customer {
    people: [nurse],
    staff: [admin()],
    never_changes: [
      ([nurse], "select * from supply"),
      ([nurse], "select * from station"),
      ([nurse], "select id, role, token_hash::text from account"),
      ([nurse], "select id from saved_order"),
    ],
  }
}

// This finds each route by itself, including any that's added later.
test "no route lets a stranger in, or lets a nurse do a manager's work" {
  set_time_limit(5m)
  access_test.run(with_server, set_up_station, [:shared("/*")], read_rows: test_db.rows)
}
