// Recording what comes in and goes out, and undoing mistakes.
import tasks
import server/db
import server/test_db
import ../main { with_server, with_server_in_january }
import ./helpers {
  add_person, add_supply, admin, gloves, receive, remove, saline, usable, usual, with_field,
}

with main

// ## Receipts

test "receipts add to the stock, which is usable through its expiry date" {
  with_server(() => {
    (ann, id) = (add_person("ann"), add_supply(saline))
    expect receive(ann, id, "2026-08-15", 30, "2027-03-01").int_at("recorded_by") == 2
    expect receive(ann, id, "2026-08-15", 4, "2027-02-28").status() == 201

    stock = ann.get("/supplies/{id}/stock")
    expect stock.int_at("usable") == 30 and stock.int_at("expired") == 4
    expect stock.text_at("lots.0.expires_on") == "2027-02-28"
  })
}

test "a receipt needs a supply, a day that has come, and an expiry date if the supply expires" {
  with_server(() => {
    id = add_supply(saline)
    expect receive(admin(), 99, "2027-03-01", 1, "2028-01-01").status() == 404
    expect receive(admin(), id, "2027-03-03", 1, "2028-01-01").text_at("code") == "in_future"
    expect receive(admin(), id, "2027-03-01", 0, "2028-01-01").status() == 400
    expect receive(admin(), id, "2027-03-01", 1).text_at("field") == "expires_on"
    expect usable(id) == 0
  })
}

test "an emergency flight adds to the stock, and is listed with what it cost" {
  with_server(() => {
    (ann, id) = (add_person("ann"), add_supply(gloves))
    _ = receive(ann, id, "2026-08-15", 100)
    flight = `{"via": "emergency_flight", "on": "2027-02-10", "units": 200, "freight_paid": 1850}`
    expect ann.post("/supplies/{id}/receipts", flight).status() == 201
    expect usable(id) == 300

    listed = ann.get("/receipts?via=emergency_flight&supply_id={id}")
    expect listed.int_at("items.size") == 1 and listed.json_at("items.0.freight_paid") == "1850.00"
  })
}

// ## Removals

test "use comes out of the lot that expires soonest, unless it names one" {
  with_server(() => {
    (ann, id) = (add_person("ann"), add_supply(saline))
    later = receive(ann, id, "2026-08-15", 30, "2028-01-31").int_at("id")
    _ = receive(ann, id, "2026-09-15", 10, "2027-06-30")

    loss = `{"reason": "lost", "on": "2027-02-01", "units": 5}`
    named = with_field(loss, "receipt_id", "{later}")
    expect ann.post("/supplies/{id}/removals", named).status() == 201
    expect remove(ann, id, "used", "2027-02-02", 12).status() == 201

    stock = ann.get("/supplies/{id}/stock")
    expect stock.int_at("lots.size") == 1 and stock.int_at("lots.0.id") == later
    expect stock.int_at("usable") == 23
    expect ann.get("/removals?supply_id={id}&reason=used").int_at("items.size") == 1

    // That lot isn't gloves.
    other = "/supplies/{add_supply(gloves)}/removals"
    expect ann.post(other, named).status() == 409
  })
}

test "stock is used between its receipt and its expiry, and written off after that" {
  with_server(() => {
    (ann, id) = (add_person("ann"), add_supply(saline))
    _ = receive(ann, id, "2026-08-15", 10, "2027-01-31")
    expect remove(ann, id, "used", "2026-08-14", 1).text_at("code") == "not_in_stock"
    expect remove(ann, id, "used", "2027-02-01", 1).text_at("code") == "not_in_stock"
    expect remove(ann, id, "expired", "2027-01-30", 1).text_at("code") == "not_in_stock"
    expect remove(ann, id, "used", "2027-01-31", 11).text_at("code") == "not_in_stock"
    expect remove(ann, id, "expired", "2027-03-03", 1).text_at("code") == "in_future"

    expect remove(ann, id, "used", "2027-01-31", 4).status() == 201
    expect remove(ann, id, "expired", "2027-02-01", 6).status() == 201
    expect ann.get("/supplies/{id}/stock").int_at("lots.size") == 0
  })
}

test "a receipt or a removal may be dated tomorrow, but no later" {
  with_server_in_january(() => {
    id = add_supply(usual)
    expect receive(admin(), id, "2027-01-10", 100).status() == 201
    expect remove(admin(), id, "used", "2027-01-10", 30).status() == 201
    expect usable(id) == 70

    for refused in [
      receive(admin(), id, "2027-01-11", 100),
      remove(admin(), id, "used", "2027-01-11", 30),
    ] {
      expect refused.status() == 400 and refused.text_at("code") == "in_future"
    }
  })
}

test "when three nurses reach for the last two boxes at once, two get one" {
  with_server(() => {
    (nurses, id) = ([add_person("ann"), add_person("bo"), add_person("cy")], add_supply(gloves))
    _ = receive(admin(), id, "2026-08-15", 200)
    statuses = tasks.map_index(3, i => remove(nurses[i], id, "used", "2027-03-01", 100).status())
    expect statuses.sorted() == [201, 201, 409] and usable(id) == 0
  })
}

// This runs many times, and loses a different reply inside `simulate` each time.
test "use that's sent again counts once, even if a reply is lost" {
  with_server(() => {
    (ann, id) = (add_person("ann").with_header("idempotency-key", "k"), add_supply(gloves))
    _ = receive(admin(), id, "2026-08-15", 100)
    _ = simulate(only: [:lost_reply], () => remove(ann, id, "used", "2027-03-01", 30))
    expect remove(ann, id, "used", "2027-03-01", 30).status() == 201
    expect usable(id) == 70
  })
}

test "the database refuses books that don't add up" {
  with_server(() => {
    id = add_supply(gloves)
    _ = receive(admin(), id, "2026-08-15", 100)
    _ = remove(admin(), id, "used", "2027-03-01", 30)
    with db.Pool = db.new_pool(), db.Db = test_db.of_scene() {
      expect db.transaction(tx => tx.execute("update receipt set remaining = 71")) fails _
      expect db.transaction(tx => tx.execute("update removal set units = 29")) fails _
      db.transaction(tx => tx.execute("update receipt set units = 101, remaining = 71"))
    }

    expect usable(id) == 71
  })
}

test "a month's use can't outgrow what a forecast can hold" {
  with_server(() => {
    id = add_supply(gloves)
    for _ in 0..2 { _ = receive(admin(), id, "2027-01-01", 1_000_000) }
    expect remove(admin(), id, "used", "2027-01-01", 1_000_000).status() == 201
    expect remove(admin(), id, "used", "2027-01-31", 1).text_at("code") == "too_much_use"
    expect remove(admin(), id, "used", "2027-02-01", 1).status() == 201
    expect admin().get("/supplies/{id}/forecast").int_at("by_month.0") == 1_000_000
  })
}

// ## Mistakes

test "a record is undone by whoever made it or by a manager, and the stock goes back" {
  with_server(() => {
    (ann, bo, id) = (add_person("ann"), add_person("bo"), add_supply(saline))
    first = receive(ann, id, "2026-08-15", 10, "2027-06-30").int_at("id")
    _ = receive(ann, id, "2026-08-15", 10, "2028-06-30")
    removal = remove(ann, id, "used", "2027-02-01", 15).int_at("id")

    expect ann.delete("/receipts/{first}").text_at("code") == "drawn_on"
    expect bo.delete("/removals/{removal}").status() == 403
    expect ann.delete("/removals/{removal}").status() == 204
    expect ann.get("/supplies/{id}/stock").int_at("lots.0.remaining") == 10 and usable(id) == 20

    expect bo.delete("/receipts/{first}").status() == 403
    expect admin().delete("/receipts/{first}").status() == 204
    expect usable(id) == 10
  })
}

test "a removal that two people undo at once is put back once" {
  with_server(() => {
    (people, id) = ([add_person("ann"), admin()], add_supply(gloves))
    _ = receive(admin(), id, "2026-08-15", 100)
    _ = remove(admin(), id, "used", "2027-02-01", 50)
    removal = remove(people[0], id, "used", "2027-02-02", 20).int_at("id")
    statuses = tasks.map_index(2, i => people[i].delete("/removals/{removal}").status())
    expect statuses.sorted() == [204, 404] and usable(id) == 50
  })
}

test "a receipt that's undone just as it's used goes one way or the other" {
  with_server(() => {
    (ann, id) = (add_person("ann"), add_supply(gloves))
    receipt = receive(admin(), id, "2026-08-15", 100).int_at("id")
    statuses = simulate(only: [], () => tasks.map_index(2, i => {
      if i == 0 {
        admin().delete("/receipts/{receipt}").status()
      } else {
        remove(ann, id, "used", "2027-03-01", 30).status()
      }
    }))

    expect (statuses, usable(id)) is ([204, 409], 0) | ([409, 201], 70)
  })
}

test "a receipt or an undoing that's sent again counts once" {
  with_server(() => {
    (ann, id) = (add_person("ann"), add_supply(gloves))
    receiver = ann.with_header("idempotency-key", "receive")
    _ = tasks.map_index(2, _ => receive(receiver, id, "2026-08-15", 100))
    expect receive(receiver, id, "2026-08-15", 100).status() == 201 and usable(id) == 100

    removal = remove(ann, id, "used", "2027-03-01", 30).int_at("id")
    undoer = ann.with_header("idempotency-key", "undo")
    for _ in 0..2 { expect undoer.delete("/removals/{removal}").status() == 204 }
    expect usable(id) == 100
  })
}

test "undoing a removal can't open more lots than a supply may have" {
  with_server(() => {
    id = add_supply(gloves)
    _ = receive(admin(), id, "2026-08-15", 1)
    removal = remove(admin(), id, "used", "2027-03-01", 1).int_at("id")
    for _ in 0..100 { expect receive(admin(), id, "2026-08-15", 1).status() == 201 }
    expect receive(admin(), id, "2026-08-15", 1).text_at("code") == "too_many_lots"
    expect admin().delete("/removals/{removal}").text_at("code") == "too_many_lots"
    expect usable(id) == 100

    _ = remove(admin(), id, "lost", "2027-03-01", 1)
    expect admin().delete("/removals/{removal}").status() == 204 and usable(id) == 100
  })
}
