// A large crate in a tight space, and how close such an order is to the best.
import json
import server/scenarios { Reply }
import ../amounts { Money }
import ../main { with_server_in_january }
import ./helpers {
  NewSupply, add_supply, admin, freight_in_all, insulin, of_each_supply, set_station, usual_heated,
}

with main

// `lesser` has each further supply's litres and air freight.
fn add_saline_insulin_and(lesser: [(Int, Int)]) {
  _ = add_supply(NewSupply { ..usual_heated, cases_per_crate: 36 })
  _ = add_supply(insulin)
  for at, (litres, air_freight) in lesser {
    name = "Other {at + 1}"
    _ = add_supply(NewSupply { ..usual_heated, name, case_litres: F64(litres), air_freight })
  }
}

fn order_with_litres(heated_litres: Int) -> Reply {
  set_station(heated_litres, "2027-01-09")
  admin().get("/order")
}

fn above_best(order: Reply) -> Money {
  json.decode<Money>(order.json_at("freight_above_best_at_most"))
}

test "a better supply gives up two cases to make room for a crate" {
  with_server_in_january(() => {
    add_saline_insulin_and([(4, 15); 6])
    order = order_with_litres(646)
    expect freight_in_all(order) == 4042
    expect of_each_supply(order, "sea_cases") == [36, 34, 3, 3, 3, 3, 3, 3]
    expect above_best(order) < 300

    for (litres, freight) in [(617, 7800), (618, 7710), (645, 4173), (647, 3911), (648, 3780)] {
      expect freight_in_all(order_with_litres(litres)) == Money(freight)
    }
  })
}

test "a better supply makes room for a crate when the lesser ones come in several sizes" {
  with_server_in_january(() => {
    add_saline_insulin_and([(2, 12), (2, 12), (2, 12), (4, 15), (4, 15), (4, 15), (6, 18), (6, 18)])
    order = order_with_litres(664)
    expect freight_in_all(order) == 4987
    expect of_each_supply(order, "sea_cases") == [36, 34, 3, 3, 3, 3, 3, 3, 3, 3]
    expect above_best(order) < 300
  })
}

test "an order that isn't sure to be the best says how far above it may be, to the cent" {
  with_server_in_january(() => {
    add_saline_insulin_and([(4, 15); 6])
    for (litres, freight, is_best, at_most) in [
      (610, 7812, "false", "1.50"),
      (612, 7812, "false", "4.50"),
      (613, 7806, "true", "0.00"),
    ] {
      order = order_with_litres(litres)
      expect freight_in_all(order) == Money(freight)
      expect order.json_at("is_best_use_of_space") == is_best
      expect order.json_at("freight_above_best_at_most") == at_most
    }
  })
}

test "an order with room to spare is nothing above the best, and says so once it's saved" {
  with_server_in_january(() => {
    add_saline_insulin_and([(4, 15); 6])
    order = order_with_litres(2000)
    expect of_each_supply(order, "sea_cases") == [36; 8] and freight_in_all(order) == 2592
    expect order.json_at("is_best_use_of_space") == "true" and above_best(order) == 0
    expect of_each_supply(order, "months_forecast_at_zero") == [0; 8]
    expect admin().get("/orders/{admin().post("/orders", "").int_at("id")}").body == order.body
  })
}
