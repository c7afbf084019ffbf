// Sends drawn receipts, removals and undoings, and compares the server with a plain list of them.
import json
import random
import time { Date }
import ../main { with_server }
import ../picking { Reason }
import ./books { Books, Receipt, Removal }
import ./helpers { NewSupply, add_supply, admin, gloves, receive, remove, set_station }

with main

const first_day = Date { year: 2027, month: 3, day: 1 }

// These are few, so that records often fall on one day, and lie at the edges of the history.
const past_days: [Str; 9] = [
  "2024-02-29", "2024-03-01", "2025-12-31", "2026-01-01", "2026-01-02", "2026-03-31", "2027-01-01",
  "2027-02-28", "2027-03-01",
]

fn pick_day(edit rng: random.Rng) -> Date {
  Date.parse(past_days[rng.below(past_days.size)]) else panic("that's a date")
}

fn receive_any(edit kept: Books, edit rng: random.Rng, supply_id: Int) {
  (on, units) = (pick_day(edit rng), 1 + rng.below(40))
  expires_on = if rng.below(3) == 0 { none } else { some(pick_day(edit rng)) }
  expiry: Text? = expires_on.map(date => "{date}")
  reply = receive(admin(), supply_id, "{on}", units, expiry)
  if expires_on is none and kept.shelf_life_days.has(supply_id) {
    expect reply.text_at("field") == "expires_on"
    return
  }

  kept.receipts.push(Receipt { id: reply.int_at("id"), supply_id, on, expires_on, units })
}

// With these, what came on 2027-01-01 ends yesterday, today or next year.
const shelf_lives: [Int; 3] = [59, 60, 425]

fn change_any_shelf_life(edit kept: Books, edit rng: random.Rng, supply_id: Int) {
  _ = kept.shelf_life_days.swap_remove(supply_id)
  var body: Text = `{"shelf_life_days": null}`
  if shelf_lives.get(rng.below(5)) is some(days) {
    kept.shelf_life_days[supply_id] = days
    body = json.object().int("shelf_life_days", days).finish()
  }

  expect admin().patch("/supplies/{supply_id}", body).status() == 200
}

fn remove_any(edit kept: Books, edit rng: random.Rng, supply_id: Int) {
  reason = [Reason.used, :used, :used, :expired, :lost][rng.below(5)]
  (on, units) = (pick_day(edit rng), 1 + rng.below(20))
  reply = remove(admin(), supply_id, reason.name, "{on}", units)
  sources = kept.sources(supply_id, reason, on)
  if sources.size < units {
    expect reply.text_at("code") == "not_in_stock"
    return
  }

  id = reply.int_at("id")
  kept.removals.push(Removal { id, supply_id, reason, on, sources: sources[..units] })
}

fn undo_any_receipt(edit kept: Books, edit rng: random.Rng) {
  if kept.receipts.is_empty() { return }
  at = rng.below(kept.receipts.size)
  is_whole = kept.remaining(kept.receipts[at]) == kept.receipts[at].units
  status = admin().delete("/receipts/{kept.receipts[at].id}").status()
  expect status == if is_whole { 204 } else { 409 }
  if is_whole { _ = kept.receipts.remove(at) }
}

fn undo_any_removal(edit kept: Books, edit rng: random.Rng) {
  if kept.removals.is_empty() { return }
  removal = kept.removals.remove(rng.below(kept.removals.size))
  expect admin().delete("/removals/{removal.id}").status() == 204
}

// The second supply's estimate is more than is ever used, so it shows in every doubtful month.
const masks_estimate = 999

fn compare_books(kept: Books, ids: [Int]) {
  (outlook, order) = (admin().get("/outlook"), admin().get("/order"))
  for at, id in ids {
    (stock, lots) = (admin().get("/supplies/{id}/stock"), kept.open_lots(id))
    expect stock.int_at("lots.size") == lots.size
    for nth, lot in lots {
      expect stock.int_at("lots.{nth}.id") == lot.id
      expect stock.int_at("lots.{nth}.remaining") == kept.remaining(lot)
      if kept.last_day(lot) is some(last_day) {
        expect stock.text_at("lots.{nth}.expires_on") == "{last_day}"
      }
    }

    by_month = kept.forecast(id, if at == 1 { masks_estimate } else { none }, first_day)
    expect admin().get("/supplies/{id}/forecast").json_at("by_month") == json.encode(by_month)
    expect stock.int_at("usable") == kept.usable(id, first_day)
    expect outlook.int_at("supplies.{at}.on_hand") == kept.usable(id, first_day)
    expect outlook.int_at("supplies.{at}.to_use") == by_month.sum()
    expect order.int_at("supplies.{at}.months_forecast_at_zero")
      == by_month.count(need => need == 0)
  }
}

test "the stock, the forecast and the outlook agree with a plain list of records" (seed: u32) {
  set_time_limit(120s)
  with_server(() => {
    masks = NewSupply { ..gloves, name: "Masks", estimated_monthly_use: masks_estimate }
    ids = [add_supply(gloves), add_supply(masks)]
    set_station(1000, "2028-03-01")
    var kept = Books {}, rng = random.new(seed)
    for step in 1..=66 {
      supply_id = ids[rng.below(2)]
      match rng.below(11) {
        0..=2 => receive_any(edit kept, edit rng, supply_id)
        3 => undo_any_receipt(edit kept, edit rng)
        4 => undo_any_removal(edit kept, edit rng)
        5 => change_any_shelf_life(edit kept, edit rng, supply_id)
        else => remove_any(edit kept, edit rng, supply_id)
      }

      if step % 22 == 0 { compare_books(kept, ids) }
    }
  })
}
