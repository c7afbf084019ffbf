// What a reserve does to the order and the outlook, and when it's cut.
import json
import server/scenarios { Reply }
import ../amounts { Money }
import ../main { with_server_in_january }
import ./helpers {
  NewSupply, add_supply, admin, change_supply, flights, freight_in_all, insulin, of_each_supply,
  receive, set_station, usual, usual_heated,
}

with main

// Returns a supply's weeks in an order or an outlook, and what limited them, if anything did.
fn reserve_in(shown: Reply, at: Int) -> Text {
  weeks = shown.int_at("supplies.{at}.reserve_weeks")
  line = shown.json_at("supplies.{at}")
  limit = json.parse(line).at("reserve_limited_by").opt_text() else return "{weeks}"
  "{weeks} {limit}"
}

test "a flight before the ship brings the reserve, and doesn't count on the ship" {
  with_server_in_january(() => {
    set_station(1000, "2027-04-01", reserve_weeks: 4)
    id = add_supply(usual)
    _ = receive(admin(), id, "2027-01-09", 60)
    order = admin().get("/order")
    expect flights(order) == [0, 2, 4] + List.filled(12, 0)
    expect order.int_at("supplies.0.sea_cases") == 36
    expect admin().get("/outlook").json_at("supplies.0")
      == `{"supply_id":1,"name":"Gloves","basis":"estimate","on_hand":60,"to_fly":60,"to_use":83,`
        + `"to_expire":0,"left":37,"first_flight_on":"2027-02-01","runs_out_on":"2027-03-09",`
        + `"reserve_weeks":4}`

    change_supply(id, "reserve_weeks", 0)
    expect flights(admin().get("/order")) == [0, 0, 3] + List.filled(12, 0)
    outlook = admin().get("/outlook")
    expect outlook.int_at("supplies.0.left") == 7
    expect outlook.text_at("supplies.0.runs_out_on") == "2027-03-09"
  })
}

test "the ship carries the reserve that runs past the following one" {
  with_server_in_january(() => {
    _ = add_supply(usual)
    for (weeks, by_sea, saved) in [(0, 36, "4716.00"), (4, 39, "5109.00")] {
      set_station(1000, "2027-01-09", reserve_weeks: weeks)
      order = admin().get("/order")
      expect order.int_at("supplies.0.sea_cases") == by_sea and flights(order).sum() == 0
      expect order.int_at("supplies.0.units_needed_in_year") == 360
      expect order.json_at("freight_saved") == saved
      outlook = admin().get("/outlook")
      expect outlook.status() == 200 and not outlook.contains("runs_out_on")
    }
  })
}

test "the ship carries no reserve that would expire" {
  with_server_in_january(() => {
    _ = add_supply(NewSupply { ..usual, shelf_life_days: 130 })
    for (weeks, through_may, by_air, freight) in [
      (0, [0, 0, 0, 0, 2], 23, 3337),
      (4, [0, 0, 0, 1, 4], 26, 3757),
    ] {
      set_station(1000, "2027-01-09", reserve_weeks: weeks)
      order = admin().get("/order")
      expect order.int_at("supplies.0.sea_cases") == 13
      expect order.text_at("supplies.0.sea_limited_by") == "expiry"
      expect flights(order)[..5] == through_may and flights(order).sum() == by_air
      expect freight_in_all(order) == Money(freight)
    }
  })
}

test "stock that will have expired is no reserve" {
  with_server_in_january(() => {
    set_station(1000, "2027-04-01", reserve_weeks: 4)
    id = add_supply(NewSupply { ..usual, shelf_life_days: 540 })
    _ = receive(admin(), id, "2027-01-09", 100, "2027-02-10")
    expect flights(admin().get("/order"))[..3] == [2, 3, 3]
    outlook = admin().get("/outlook")
    expect outlook.int_at("supplies.0.left") == 30
    expect outlook.text_at("supplies.0.runs_out_on") == "2027-02-11"
  })
}

test "a reserve is at most the shelf life less 31 days, in whole weeks" {
  with_server_in_january(() => {
    set_station(1000, "2027-01-09", reserve_weeks: 4)
    id = add_supply(usual)
    for (days, reserve, by_sea, by_air) in [
      (59, "4", 6, 35),
      (58, "3 shelf_life", 5, 34),
      (37, "0 shelf_life", 3, 34),
    ] {
      change_supply(id, "shelf_life_days", days)
      order = admin().get("/order")
      expect reserve_in(order, 0) == reserve and reserve_in(admin().get("/outlook"), 0) == reserve
      expect order.int_at("supplies.0.sea_cases") == by_sea and flights(order).sum() == by_air
    }
  })
}

fn add_gloves_saline_and_insulin() {
  _ = add_supply(usual)
  _ = add_supply(usual_heated)
  _ = add_supply(NewSupply { ..insulin, estimated_monthly_use: 10, reserve_weeks: 8 })
}

test "heated goods give up the station's reserve and then their own, until they fit" {
  with_server_in_january(() => {
    add_gloves_saline_and_insulin()
    for (litres, reserves, by_sea, freight) in [
      (200, ["4", "4", "8"], [36, 8, 12], 8484),
      (109, ["4", "4", "8"], [36, 2, 2], 10_580),
      (108, ["4", "3 heated_space", "8"], [36, 3, 12], 8999),
      (64, ["4", "1 heated_space", "8"], [36, 3, 1], 10_160),
      (63, ["4", "0 heated_space", "5 heated_space"], [36, 3, 1], 10_020),
      (62, ["4", "0 heated_space", "1 heated_space"], [36, 3, 1], 9880),
    ] {
      set_station(litres, "2027-04-01", reserve_weeks: 4)
      (order, outlook) = (admin().get("/order"), admin().get("/outlook"))
      for at, reserve in reserves {
        expect reserve_in(order, at) == reserve and reserve_in(outlook, at) == reserve
        expect order.int_at("supplies.{at}.sea_cases") == by_sea[at]
        expect outlook.int_at("supplies.{at}.to_fly")
          == 10 * order.int_at("supplies.{at}.air_cases_before_ship")
      }

      expect freight_in_all(order) == Money(freight)
    }
  })
}

test "reserves take their room before a crate does, and the station's is cut before a supply's own" {
  with_server_in_january(() => {
    _ = add_supply(NewSupply { ..usual_heated, cases_per_crate: 10 })
    _ = add_supply(NewSupply { ..insulin, reserve_weeks: 8 })
    for (litres, saline_reserve, by_sea, freight) in [
      (200, "4", [10, 42], 4528),
      (100, "3 heated_space", [0, 12], 9768),
    ] {
      set_station(litres, "2027-01-09", reserve_weeks: 4)
      order = admin().get("/order")
      expect reserve_in(order, 0) == saline_reserve and reserve_in(order, 1) == "8"
      expect of_each_supply(order, "sea_cases") == by_sea
      expect freight_in_all(order) == Money(freight)
    }
  })
}

test "if no reserve fits, the order is refused, the outlook goes on, and the settings stay" {
  with_server_in_january(() => {
    add_gloves_saline_and_insulin()
    set_station(61, "2027-04-01", reserve_weeks: 4)
    refused = admin().get("/order")
    expect refused.status() == 409 and refused.text_at("code") == "too_little_heated_space"
    expect refused.text_at("error").contains("take 62.00 litres")

    outlook = admin().get("/outlook")
    expect List.filled_by(3, at => reserve_in(outlook, at))
      == ["4", "0 heated_space", "0 heated_space"]
    expect admin().get("/station").int_at("reserve_weeks") == 4
    expect admin().get("/supplies/3").int_at("reserve_weeks") == 8
  })
}

test "a supply's own reserve replaces the station's, and neither changes a saved order" {
  with_server_in_january(() => {
    id = add_supply(usual)
    set_station(1000, "2027-04-01")
    saved = "/orders/{admin().post("/orders", "").int_at("id")}"
    before = admin().get(saved).body

    set_station(1000, "2027-04-01", reserve_weeks: 4)
    set_station(1000, "2027-05-01")
    change_supply(id, "reserve_weeks", 6)
    expect reserve_in(admin().get("/order"), 0) == "6"
    _ = admin().patch("/supplies/{id}", `{"reserve_weeks": null}`)
    expect reserve_in(admin().get("/order"), 0) == "4"
    expect admin().get(saved).body == before
  })
}
