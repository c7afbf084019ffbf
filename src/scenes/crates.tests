// Shipping by the crate.
import server/scenarios { Reply }
import ../amounts { Money }
import ../main { with_server_in_january }
import ./helpers {
  NewSupply, add_supply, admin, change_supply, flights, freight_in_all, receive, sea_load,
  set_station, usual, usual_heated,
}

with main

fn order_in_crates_of(cases: Int) -> Reply {
  change_supply(1, "cases_per_crate", cases)
  admin().get("/order")
}

test "a need that fills its crates goes by sea as it is" {
  with_server_in_january(() => {
    _ = add_supply(usual)
    set_station(1000, "2027-01-09")
    (loose, crated) = (admin().get("/order"), order_in_crates_of(12))
    expect sea_load(loose) == "36 in 36" and sea_load(crated) == "36 in 3"
    for order in [loose, crated] {
      expect flights(order).sum() == 0 and order.json_at("sea_freight") == "324.00"
    }
  })
}

test "an order rounds up or down to whole crates, whichever costs less" {
  with_server_in_january(() => {
    _ = add_supply(usual)
    set_station(1000, "2027-01-09")
    up = order_in_crates_of(10)
    expect sea_load(up) == "40 in 4" and flights(up).sum() == 0
    expect up.json_at("sea_freight") == "360.00" and up.json_at("freight_saved") == "4680.00"
    expect up.int_at("supplies.0.units_needed_in_year") == 360

    down = order_in_crates_of(35)
    expect sea_load(down) == "35 in 1 sea_freight" and freight_in_all(down) == Money(455)
    expect flights(down) == List.filled(11, 0) + [1, 0]
    expect down.text_at("calendar.11.from") == "2027-12-01"
  })
}

test "in a tie for freight, an order takes fewer crates" {
  with_server_in_january(() => {
    set_station(1000, "2027-01-09")
    _ = add_supply(NewSupply { ..usual, sea_freight: 20 })
    tied = order_in_crates_of(7)
    expect sea_load(tied) == "35 in 5 sea_freight" and freight_in_all(tied) == Money(840)

    _ = admin().patch("/supplies/1", `{"sea_freight": 19.99}`)
    cheaper = admin().get("/order")
    expect sea_load(cheaper) == "42 in 6" and flights(cheaper).sum() == 0
    expect "{freight_in_all(cheaper)}" == "839.58"
  })
}

test "a crate of more than twice what would be flown doesn't go by sea" {
  with_server_in_january(() => {
    _ = add_supply(usual.estimated_at(1))
    set_station(1000, "2027-01-09")
    twice = order_in_crates_of(4)
    expect sea_load(twice) == "4 in 1" and flights(twice).sum() == 0
    expect twice.json_at("freight_saved") == "244.00"

    more = order_in_crates_of(5)
    expect sea_load(more) == "0 in 0 crate_size"
    expect flights(more) == [1] + List.filled(9, 0) + [1, 0, 0]
    expect more.text_at("calendar.10.from") == "2027-11-01"
  })
}

test "an oversized crate is the reason for flights whatever else applies, if there are any" {
  with_server_in_january(() => {
    id = add_supply(usual_heated)
    set_station(100, "2027-01-09")
    expect sea_load(order_in_crates_of(72)) == "0 in 0 heated_space"
    expect sea_load(order_in_crates_of(73)) == "0 in 0 crate_size"
    for (field, value) in [("shelf_life_days", 365), ("sea_freight", 500)] {
      change_supply(id, field, value)
      expect sea_load(order_in_crates_of(1000)) == "0 in 0 crate_size"
    }

    change_supply(id, "estimated_monthly_use", 0)
    expect sea_load(admin().get("/order")) == "0 in 0"
  })
}

test "crates change neither the flights before the ship nor the outlook" {
  with_server_in_january(() => {
    set_station(1000, "2027-04-01", reserve_weeks: 4)
    _ = receive(admin(), add_supply(usual), "2027-01-09", 60)
    loose = admin().get("/outlook")
    order = order_in_crates_of(10)
    expect sea_load(order) == "40 in 4" and flights(order) == [0, 2, 4] + List.filled(12, 0)
    expect admin().get("/outlook").body == loose.body
    expect loose.int_at("supplies.0.to_fly") == 60 and loose.int_at("supplies.0.left") == 37
  })
}

test "whole crates by sea carry the reserve as well as the year's use" {
  with_server_in_january(() => {
    set_station(1000, "2027-01-09", reserve_weeks: 4)
    _ = add_supply(usual)
    (exact, up) = (order_in_crates_of(13), order_in_crates_of(12))
    expect sea_load(exact) == "39 in 3" and flights(exact).sum() == 0
    expect sea_load(up) == "48 in 4" and flights(up).sum() == 0
    expect up.json_at("sea_freight") == "432.00"
  })
}

test "the last crate stays off if the rest of it would expire, or wouldn't fit in the heated space" {
  with_server_in_january(() => {
    id = add_supply(usual_heated)
    set_station(600, "2027-01-09")
    roomy = order_in_crates_of(10)
    expect sea_load(roomy) == "40 in 4" and roomy.json_at("calendar.0.heated_litres") == "600.00"
    expect roomy.json_at("calendar.12.heated_litres") == "75.00"

    set_station(599, "2027-01-09")
    expect sea_load(admin().get("/order")) == "30 in 3 heated_space"

    // The four hundredth glove is needed on 2028-02-17.
    set_station(600, "2027-01-09")
    for (days, shipped) in [(405, "40 in 4"), (404, "30 in 3 expiry")] {
      change_supply(id, "shelf_life_days", days)
      expect sea_load(admin().get("/order")) == shipped
    }
  })
}

test "a change of crate leaves a saved order as it was" {
  with_server_in_january(() => {
    _ = add_supply(usual)
    set_station(1000, "2027-01-09")
    saved = "/orders/{admin().post("/orders", "").int_at("id")}"
    before = admin().get(saved)
    expect sea_load(before) == "36 in 36" and sea_load(order_in_crates_of(10)) == "40 in 4"
    expect admin().get(saved).body == before.body
  })
}
