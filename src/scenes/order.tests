// The order as a whole, and saved copies of it.
import sql
import server/scenarios { kill, start }
import ../main { with_server, with_server_in_january, with_upgraded_server }
import ./helpers {
  NewSupply, add_person, add_supply, admin, flights, freight_in_all, gloves, receive, remove,
  saline, set_station, test_strips, usual_heated,
}

with main

// The ship comes on 2027-08-01. The gloves outlast that, and the others run out just then.
fn stock_the_station(heated_litres: Int) {
  set_station(heated_litres, "2027-08-01")
  _ = receive(admin(), add_supply(gloves.estimated_at(100)), "2026-08-01", 750)
  _ = receive(admin(), add_supply(saline.estimated_at(20)), "2026-08-01", 80, "2028-01-01")
  _ = receive(admin(), add_supply(test_strips.estimated_at(50)), "2027-03-01", 250, "2027-07-31")
}

test "the order ships what it can, and flies what would expire or not fit" {
  with_server(() => {
    stock_the_station(130)
    shown = add_person("ann").get("/order")
    expect shown.json_at("supplies.0")
      == `{"supply_id":1,"name":"Gloves","basis":"estimate","months_forecast_at_zero":0,`
        + `"units_per_case":100,"units_left_at_ship":250,"units_needed_in_year":1200,`
        + `"sea_cases":10,"sea_crates":10,`
        + `"air_cases_before_ship":0,"air_cases_after_ship":0,"reserve_weeks":0}`
    expect shown.json_at("supplies.1")
      == `{"supply_id":2,"name":"Saline","basis":"estimate","months_forecast_at_zero":0,`
        + `"units_per_case":10,"units_left_at_ship":0,"units_needed_in_year":240,`
        + `"sea_cases":10,"sea_crates":10,`
        + `"air_cases_before_ship":2,"air_cases_after_ship":14,"sea_limited_by":"heated_space",`
        + `"reserve_weeks":0}`
    expect shown.int_at("supplies.2.sea_cases") == 4
    expect shown.text_at("supplies.2.sea_limited_by") == "expiry"

    expect shown.int_at("calendar.size") == 17
    expect shown.json_at("calendar.4")
      == `{"from":"2027-07-01","through":"2027-07-31","heated_litres":25.00,`
        + `"flight":[{"supply_id":2,"name":"Saline","cases":2,"freight":240.00}]}`
    expect shown.json_at("calendar.5")
      == `{"from":"2027-08-01","through":"2027-08-31","heated_litres":125.00,"flight":[]}`
    expect shown.text_at("calendar.9.flight.0.name") == "Test strips"
    expect shown.int_at("calendar.10.flight.size") == 2

    expect shown.json_at("sea_freight") == "134.00" and shown.json_at("air_freight") == "2040.00"
    expect shown.json_at("freight_saved") == "1526.00"
    expect shown.json_at("is_best_use_of_space") == "true"
  })
}

test "the ship's goods are used before stock that keeps longer, and so go by sea" {
  with_server_in_january(() => {
    id = add_supply(NewSupply { ..usual_heated, shelf_life_days: 130, estimated_monthly_use: 20 })

    // The ship's goods are good through 2027-05-18.
    for (expires_on, heated_litres, by_sea, by_air, freight, reason) in [
      ("2030-01-01", 1000, 8, 8, 1192, "expiry"),
      ("2030-01-01", 180, 4, 12, 1716, "heated_space"),
      ("2027-07-31", 1000, 5, 11, 1585, "sea_freight"),
      ("2027-05-19", 1000, 0, 16, 2240, "sea_freight"),
      ("2027-05-18", 1000, 0, 16, 2240, "expiry"),
    ] {
      set_station(heated_litres, "2027-01-09")
      receipt = receive(admin(), id, "2027-01-09", 80, expires_on).int_at("id")
      shown = admin().get("/order")
      expect shown.int_at("supplies.0.sea_cases") == by_sea
      expect shown.int_at("supplies.0.air_cases_after_ship") == by_air
      expect shown.text_at("supplies.0.sea_limited_by") == reason
      expect shown.json_at("sea_freight") == "{by_sea * 9}.00"
      expect shown.json_at("air_freight") == "{freight - by_sea * 9}.00"
      expect shown.json_at("is_best_use_of_space") == "true"
      _ = admin().delete("/receipts/{receipt}")
    }
  })
}

test "nothing is shipped that's no cheaper by sea, or that's discontinued" {
  with_server(() => {
    stock_the_station(1000)
    _ = admin().patch("/supplies/1", `{"sea_freight": 40}`)
    _ = admin().patch("/supplies/2", `{"is_discontinued": true}`)
    shown = admin().get("/order")
    expect shown.int_at("supplies.0.sea_cases") == 0 and shown.int_at("supplies.1.sea_cases") == 0
    expect shown.text_at("supplies.0.sea_limited_by") == "sea_freight"

    // The saline takes its room until it expires.
    expect shown.json_at("calendar.10.heated_litres") == "100.00"
    expect shown.json_at("calendar.11.heated_litres") == "0.00"
  })
}

test "expired stock takes no heated space, whether or not it has been written off" {
  with_server_in_january(() => {
    set_station(150, "2027-01-09")
    id = add_supply(NewSupply { ..usual_heated, shelf_life_days: 365 })
    _ = receive(admin(), id, "2026-01-01", 100, "2026-12-31")
    order = admin().get("/order")
    expect order.int_at("supplies.0.sea_cases") == 10
    expect order.json_at("calendar.0.heated_litres") == "150.00"
    expect flights(order).sum() == 26 and freight_in_all(order) == 3730

    expect remove(admin(), id, "expired", "2027-01-09", 100).status() == 201
    expect admin().get("/order").body == order.body
  })
}

test "an order that can't fit is refused, with the space that it would take" {
  with_server(() => {
    stock_the_station(99)
    refused = admin().get("/order")
    expect refused.status() == 409 and refused.text_at("code") == "too_little_heated_space"
    expect refused.text_at("error").ends_with("take 100.00 litres on 2027-03-01.")
  })
}

test "a station with no supplies, whose ship comes today, gets an empty order" {
  with_server(() => {
    set_station(0, "2027-03-01")
    shown = admin().get("/order")
    expect shown.int_at("supplies.size") == 0 and shown.int_at("calendar.size") == 12
  })
}

test "records at the ends of the calendar don't stop an order" {
  with_server(() => {
    id = add_supply(saline.estimated_at(10))
    set_station(1000, "2027-08-01")

    // There's no year 0.
    expect receive(admin(), id, "0000-01-01", 1, "9999-12-31").status() == 400
    expect receive(admin(), id, "0001-01-01", 21, "9999-12-31").status() == 201
    expect remove(admin(), id, "used", "0001-01-01", 1).status() == 201

    // The 20 that are left cover two of the five months before the ship.
    shown = admin().get("/order")
    expect shown.int_at("supplies.0.air_cases_before_ship") == 3
    expect shown.int_at("supplies.0.units_left_at_ship") == 0
  })
}

// ## Saved orders

test "a saved order stays as it was, through new records and a restart" {
  with_server(() => {
    ann = add_person("ann")
    stock_the_station(130)
    drafted = ann.get("/order").body
    expect ann.post("/orders", "").status() == 403
    manager = admin().with_header("idempotency-key", "k")
    id = manager.post("/orders", "").int_at("id")
    expect manager.post("/orders", "").int_at("id") == id

    _ = remove(ann, 1, "lost", "2027-03-01", 500)
    kill()
    start([])
    expect ann.get("/order").body != drafted and ann.get("/orders/{id}").body == drafted
    expect ann.get("/orders").int_at("items.size") == 1 and ann.get("/orders/99").status() == 404
  })
}

test "an order that was saved before there was freight_above_best_at_most reads back as it was" {
  stored: List<Sql> = [
    """
      insert into saved_order (made_on, ship_on, saved_by, document)
      values ('2026-07-01', '2026-08-01', 1, '\{"is_best_use_of_space":false}')
      """,
  ]

  with_upgraded_server(migrations_run: 14, stored: stored, () => {
    expect admin().get("/orders/1").body == `{"is_best_use_of_space":false}`
  })
}
