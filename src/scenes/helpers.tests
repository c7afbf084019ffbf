// What the scenes have in common: the people, what they send, and how to read the replies.
import json
import server/scenarios { Reply, TestClient, as_user }
import ../amounts { Money }

// ## People

pub const admin_token: Str = "the admin's token for tests"

pub fn with_token(name: Str, token: Str) -> TestClient {
  as_user(name).with_header("authorization", "Bearer {token}")
}

pub fn admin() -> TestClient { with_token("admin", admin_token) }

pub fn add_person(name: Str, role: Str = "nurse") -> TestClient {
  body = json.object().text("name", name).text("role", role).finish()
  id = admin().post("/accounts", body).int_at("id")
  with_token(name, admin().post("/accounts/{id}/token", "").text_at("token"))
}

// ## Supplies

pub fn add_supply(details: Str) -> Int { admin().post("/supplies", details).int_at("id") }

pub fn add_estimated(details: Str, monthly_use: Int) -> Int {
  id = add_supply(details)
  _ = admin()
    .patch("/supplies/{id}", json.object().int("estimated_monthly_use", monthly_use).finish())
  id
}

pub fn change_supply(id: Int, field: Str, value: Int) {
  expect admin().patch("/supplies/{id}", json.object().int(field, value).finish()).status() == 200
}

// Returns this body with one field set to `value`, which is any JSON, and so may be a wrong one.
pub fn with_field(body: Str, field: Str, value: Str) -> Text {
  var fields = tree(body)
  expect fields.put(field, tree(value))
  fields.json()
}

fn tree(text: Str) -> json.Tree { json.Tree.read_json(text) else panic("that's JSON") }

// ## The station

pub fn station_body(heated_litres: Int, ship_on: Str) -> Text {
  json.object().int("heated_litres", heated_litres).text("ship_on", ship_on).finish()
}

// With no `reserve_weeks`, the request leaves that field out.
pub fn set_station(heated_litres: Int, ship_on: Str, reserve_weeks: Int? = none) {
  body = station_body(heated_litres, ship_on)
  if reserve_weeks is some(weeks) {
    reply = admin().put("/station", with_field(body, "reserve_weeks", "{weeks}"))
    expect reply.int_at("reserve_weeks") == weeks
  } else {
    expect admin().put("/station", body).status() == 200
  }
}

// ## Records

pub fn receive(client: TestClient, id: Int, on: Str, units: Int, expires_on: Str? = none) -> Reply {
  var body = json.object().text("via", "ship").text("on", on).int("units", units)
  if expires_on is some(date) { body = body.text("expires_on", date) }
  client.post("/supplies/{id}/receipts", body.finish())
}

pub fn remove(client: TestClient, id: Int, reason: Str, on: Str, units: Int) -> Reply {
  body = json.object().text("reason", reason).text("on", on).int("units", units).finish()
  client.post("/supplies/{id}/removals", body)
}

// ## Reading the answers

pub fn usable(id: Int) -> Int { admin().get("/supplies/{id}/stock").int_at("usable") }

pub fn forecast_of(id: Int) -> Text { admin().get("/supplies/{id}/forecast").json_at("by_month") }

// Returns the cases on each month's flight, at a station with one supply.
pub fn flights(order: Reply) -> List<Int> {
  List.filled_by(order.int_at("calendar.size"), month => {
    flight = "calendar.{month}.flight"
    if order.int_at("{flight}.size") == 0 { 0 } else { order.int_at("{flight}.0.cases") }
  })
}

pub fn freight_in_all(order: Reply) -> Money {
  json.decode<Money>(order.json_at("sea_freight"))
    + json.decode<Money>(order.json_at("air_freight"))
}

// Returns the first supply's cases and crates by sea, and what limited them, if anything did.
pub fn sea_load(order: Reply) -> Text {
  shipped = "{order.int_at("supplies.0.sea_cases")} in {order.int_at("supplies.0.sea_crates")}"
  line = order.json_at("supplies.0")
  limit = json.parse(line).at("sea_limited_by").opt_text() else return shipped
  "{shipped} {limit}"
}

pub fn of_each_supply(order: Reply, field: Str) -> List<Int> {
  List.filled_by(order.int_at("supplies.size"), at => order.int_at("supplies.{at}.{field}"))
}
