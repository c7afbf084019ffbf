// What the scenes have in common: the people, what they send, and how to read the replies.
import json { Json }
import server/scenarios { Reply, TestClient, as_user }
import ../amounts { Money }
import ../main { admin_token }

// ## Bodies

// Returns this body with one field set to `value`, which is any JSON, and so may be a wrong one.
pub fn with_field(body: Str, field: Str, value: Str) -> Text {
  var fields = tree(body)
  expect fields.put(field, tree(value))
  fields.json()
}

pub fn without_field(body: Str, field: Str) -> Text {
  var fields = tree(body)
  expect fields.remove(field) is not none
  fields.json()
}

fn tree(text: Str) -> json.Tree { json.Tree.read_json(text) else panic("that's JSON") }

// ## People

pub fn with_token(name: Str, token: Str) -> TestClient {
  as_user(name).with_header("authorization", "Bearer {token}")
}

pub fn admin() -> TestClient { with_token("admin", admin_token) }

pub fn add_person(name: Str, role: Str = "nurse") -> TestClient {
  body = json.object().text("name", name).text("role", role).finish()
  id = admin().post("/accounts", body).int_at("id")
  with_token(name, admin().post("/accounts/{id}/token", "").text_at("token"))
}

// ## Supplies

// What a manager sends to add a supply. A field that's none is left out. This isn't the program's
// own type, so that a change to the API fails a test.
pub data NewSupply is Json {
  name: Text,
  units_per_case: Int,
  case_litres: F64,
  must_not_freeze: Bool,
  shelf_life_days: Int? = none,
  sea_freight: Int,
  air_freight: Int,
  estimated_monthly_use: Int? = none,
  reserve_weeks: Int? = none,
  cases_per_crate: Int? = none,
}

pub fn NewSupply.body(self) -> Text { json.encode(self) }

pub fn NewSupply.estimated_at(self, monthly_use: Int) -> NewSupply {
  NewSupply { ..self, estimated_monthly_use: monthly_use }
}

pub const gloves = NewSupply {
  name: "Gloves",
  units_per_case: 100,
  case_litres: 20.0,
  must_not_freeze: false,
  sea_freight: 5,
  air_freight: 40,
}

pub const saline = NewSupply {
  name: "Saline",
  units_per_case: 10,
  case_litres: 12.5,
  must_not_freeze: true,
  shelf_life_days: 540,
  sea_freight: 8,
  air_freight: 120,
}

pub const test_strips = NewSupply {
  name: "Test strips",
  units_per_case: 50,
  case_litres: 2.0,
  must_not_freeze: false,
  shelf_life_days: 122,
  sea_freight: 1,
  air_freight: 15,
}

// Most of the scenes about an order vary this one. A year of it is 36 cases.
pub const usual = NewSupply {
  name: "Gloves",
  units_per_case: 10,
  case_litres: 15.0,
  must_not_freeze: false,
  sea_freight: 9,
  air_freight: 140,
  estimated_monthly_use: 30,
}

pub const usual_heated = NewSupply { ..usual, name: "Saline", must_not_freeze: true }

pub const insulin = NewSupply { ..usual_heated, name: "Insulin", case_litres: 1.0 }

pub fn add_supply(supply: NewSupply) -> Int {
  admin().post("/supplies", supply.body()).int_at("id")
}

pub fn change_supply(id: Int, field: Str, value: Int) {
  expect admin().patch("/supplies/{id}", json.object().int(field, value).finish()).status() == 200
}

// ## The station

pub fn station_body(heated_litres: Int, ship_on: Str) -> Text {
  json.object().int("heated_litres", heated_litres).text("ship_on", ship_on).finish()
}

// With no `reserve_weeks`, the request leaves that field out.
pub fn set_station(heated_litres: Int, ship_on: Str, reserve_weeks: Int? = none) {
  body = station_body(heated_litres, ship_on)
  if reserve_weeks is some(weeks) {
    reply = admin().put("/station", with_field(body, "reserve_weeks", "{weeks}"))
    expect reply.int_at("reserve_weeks") == weeks
  } else {
    expect admin().put("/station", body).status() == 200
  }
}

// ## Records

pub fn receive(client: TestClient, id: Int, on: Str, units: Int, expires_on: Str? = none) -> Reply {
  var body = json.object().text("via", "ship").text("on", on).int("units", units)
  if expires_on is some(date) { body = body.text("expires_on", date) }
  client.post("/supplies/{id}/receipts", body.finish())
}

pub fn remove(client: TestClient, id: Int, reason: Str, on: Str, units: Int) -> Reply {
  body = json.object().text("reason", reason).text("on", on).int("units", units).finish()
  client.post("/supplies/{id}/removals", body)
}

// ## Reading the answers

pub fn usable(id: Int) -> Int { admin().get("/supplies/{id}/stock").int_at("usable") }

pub fn forecast_of(id: Int) -> Text { admin().get("/supplies/{id}/forecast").json_at("by_month") }

// Returns the cases on each month's flight, at a station with one supply.
pub fn flights(order: Reply) -> List<Int> {
  List.filled_by(order.int_at("calendar.size"), month => {
    flight = "calendar.{month}.flight"
    if order.int_at("{flight}.size") == 0 { 0 } else { order.int_at("{flight}.0.cases") }
  })
}

pub fn freight_in_all(order: Reply) -> Money {
  json.decode<Money>(order.json_at("sea_freight"))
    + json.decode<Money>(order.json_at("air_freight"))
}

// Returns the first supply's cases and crates by sea, and what limited them, if anything did.
pub fn sea_load(order: Reply) -> Text {
  shipped = "{order.int_at("supplies.0.sea_cases")} in {order.int_at("supplies.0.sea_crates")}"
  line = order.json_at("supplies.0")
  limit = json.parse(line).at("sea_limited_by").opt_text() else return shipped
  "{shipped} {limit}"
}

pub fn of_each_supply(order: Reply, field: Str) -> List<Int> {
  List.filled_by(order.int_at("supplies.size"), at => order.int_at("supplies.{at}.{field}"))
}
