// What will be left when the ship arrives.
import server/scenarios { day, kill, start, wait }
import ../main { with_server }
import ./helpers { add_supply, admin, gloves, receive, remove, saline, set_station, usable }

with main

test "the outlook says what will be used, expire, be flown and be left by the ship's day" {
  with_server(() => {
    (gloves_id, saline_id) =
      (add_supply(gloves.estimated_at(62)), add_supply(saline.estimated_at(15)))
    set_station(1000, "2027-08-16")
    _ = receive(admin(), gloves_id, "2026-08-15", 500)
    _ = receive(admin(), saline_id, "2026-08-15", 20, "2028-01-01")
    _ = receive(admin(), saline_id, "2026-08-15", 50, "2027-04-30")
    _ = receive(admin(), saline_id, "2026-08-15", 99, "2027-02-28")

    shown = admin().get("/outlook")
    expect shown.json_at("supplies.0")
      == `{"supply_id":1,"name":"Gloves","basis":"estimate","on_hand":500,"to_fly":0,`
        + `"to_use":340,"to_expire":0,"left":160,"reserve_weeks":0}`
    expect shown.json_at("supplies.1")
      == `{"supply_id":2,"name":"Saline","basis":"estimate","on_hand":70,"to_fly":40,`
        + `"to_use":82,"to_expire":20,"left":8,"first_flight_on":"2027-06-01",`
        + `"runs_out_on":"2027-06-12","reserve_weeks":0}`
  })
}

test "undated stock expires once its supply is given a shelf life" {
  with_server(() => {
    id = add_supply(gloves.estimated_at(100))
    set_station(1000, "2027-08-01")
    _ = receive(admin(), id, "2025-08-01", 5000)
    _ = receive(admin(), id, "2027-01-01", 900)
    expect admin().patch("/supplies/{id}", `{"shelf_life_days": 181}`).status() == 200

    stock = admin().get("/supplies/{id}/stock")
    expect stock.int_at("usable") == 900 and stock.int_at("expired") == 5000
    expect stock.text_at("lots.1.expires_on") == "2027-06-30"
    expect admin().get("/outlook").text_at("supplies.0.first_flight_on") == "2027-07-01"
    expect admin().get("/order").int_at("supplies.0.units_left_at_ship") == 0
    expect remove(admin(), id, "used", "2027-03-01", 901).text_at("code") == "not_in_stock"
    expect remove(admin(), id, "expired", "2027-03-01", 1000).status() == 201

    // If the shelf life was a mistake, taking it away brings the stock back.
    _ = admin().patch("/supplies/{id}", `{"shelf_life_days": null}`)
    expect usable(id) == 4900
  })
}

test "there's no outlook without a ship to come" {
  with_server(() => {
    expect admin().get("/outlook").text_at("code") == "no_ship"
    set_station(1000, "2027-03-01")
    expect admin().get("/outlook").status() == 200

    kill()
    wait(day)
    start([])
    expect admin().get("/outlook").text_at("code") == "no_ship"
  })
}
