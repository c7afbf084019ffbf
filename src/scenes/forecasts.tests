// Forecasts from the records, and what they lead to in an order.
import json
import ../main { with_server, with_server_in_january }
import ./helpers {
  NewSupply, add_supply, admin, change_supply, flights, forecast_of, freight_in_all, gloves,
  receive, remove, saline, sea_load, set_station, test_strips, usual,
}

with main

fn months_at_zero() -> Int {
  admin().get("/order").int_at("supplies.0.months_forecast_at_zero")
}

test "the forecast comes from use, and not from what expired or was lost" {
  with_server(() => {
    (id, other) = (add_supply(saline), add_supply(gloves))
    _ = receive(admin(), id, "2026-01-01", 500, "2027-01-31")
    for (reason, on, units) in [
      ("used", "2026-01-01", 30),
      ("used", "2026-01-31", 10),
      ("used", "2026-07-15", 5),
      ("lost", "2026-08-01", 50),
      ("used", "2027-01-15", 60),
      ("expired", "2027-02-01", 99),
    ] {
      expect remove(admin(), id, reason, on, units).status() == 201
    }

    // The first January is doubtful, so it doesn't pull the second one down.
    expect admin().get("/supplies/{id}/forecast").body
      == `{"basis":"history","by_month":[60,0,0,0,0,0,5,0,0,0,0,0]}`
    expect admin().get("/supplies/{other}/forecast").text_at("basis") == "nothing"

    _ = admin().patch("/supplies/{id}", `{"is_discontinued": true}`)
    expect admin().get("/supplies/{id}/forecast").int_at("by_month.0") == 0
  })
}

// ## Doubtful months

// The gloves came on 2026-01-01, and were used on the 15th of each month from January to June.
fn use_gloves_until_june(id: Int, received: Int, in_june: Int, expires_on: Str? = none) {
  expect receive(admin(), id, "2026-01-01", received, expires_on).status() == 201
  for month in 1..=6 {
    units = if month == 6 { in_june } else { 100 }
    expect remove(admin(), id, "used", "2026-0{month}-15", units).status() == 201
  }
}

test "months with an empty shelf get the estimate, in the outlook and the order too" {
  with_server_in_january(() => {
    id = add_supply(gloves.estimated_at(90))
    use_gloves_until_june(id, 600, 100)
    expect admin().get("/supplies/{id}/forecast").body
      == `{"basis":"history","by_month":[100,100,100,100,100,100,90,90,90,90,90,90]}`

    set_station(0, "2028-01-01")
    expect admin().get("/outlook").int_at("supplies.0.to_use") == 1140 - 100 * 8 / 31
    expect admin().get("/order").int_at("supplies.0.units_needed_in_year") == 1140
  })
}

test "with no estimate, empty months get the sure months' average, and a busy one keeps its figure" {
  with_server_in_january(() => {
    id = add_supply(gloves)
    use_gloves_until_june(id, 750, 250)
    expect forecast_of(id) == "[100,100,100,100,100,250,100,100,100,100,100,100]"
  })
}

test "a month with no use is a quiet one for as long as anything good is on the shelf" {
  with_server_in_january(() => {
    (keeps, expires) =
      (add_supply(gloves.estimated_at(90)), add_supply(test_strips.estimated_at(90)))
    use_gloves_until_june(keeps, 601, 100)
    use_gloves_until_june(expires, 601, 100, "2026-09-30")
    expect forecast_of(keeps) == "[100,100,100,100,100,100,0,0,0,0,0,0]"
    expect forecast_of(expires) == "[100,100,100,100,100,100,0,0,0,90,90,90]"
  })
}

test "if the only sure month had no use, the empty months stay at zero until there's an estimate" {
  with_server_in_january(() => {
    set_station(1000, "2027-01-09")
    id = add_supply(NewSupply { ..usual, estimated_monthly_use: none })
    _ = receive(admin(), id, "2026-01-01", 200)
    for on in ["2026-01-15", "2026-03-10"] { _ = remove(admin(), id, "used", on, 100) }
    expect forecast_of(id) == "[100,0,100,0,0,0,0,0,0,0,0,0]"
    expect months_at_zero() == 10 and sea_load(admin().get("/order")) == "20 in 20"

    change_supply(id, "estimated_monthly_use", 100)
    expect forecast_of(id) == "[100,0,100,100,100,100,100,100,100,100,100,100]"
    expect months_at_zero() == 1 and sea_load(admin().get("/order")) == "110 in 110"
  })
}

test "one day with an empty shelf makes a month doubtful, by the records' dates as they stand" {
  with_server_in_january(() => {
    id = add_supply(gloves.estimated_at(90))
    _ = receive(admin(), id, "2026-08-01", 30)
    _ = remove(admin(), id, "used", "2026-08-01", 10)

    // The lot's last unit goes on October 15, though that isn't the last record to be made.
    emptied = remove(admin(), id, "lost", "2026-10-15", 10).int_at("id")
    _ = remove(admin(), id, "used", "2026-09-10", 10)
    _ = receive(admin(), id, "2026-10-17", 5)
    expect forecast_of(id).ends_with(",90,10,90,0,0]")

    just_in_time = receive(admin(), id, "2026-10-16", 5, "2026-10-16").int_at("id")
    expect forecast_of(id).ends_with(",90,10,0,0,0]")
    _ = admin().delete("/receipts/{just_in_time}")
    expect forecast_of(id).ends_with(",90,10,90,0,0]")
    _ = admin().delete("/removals/{emptied}")
    expect forecast_of(id).ends_with(",90,10,0,0,0]")

    // With a shelf life, the undated lots end on October 1 and December 17.
    _ = admin().patch("/supplies/{id}", `{"shelf_life_days": 62}`)
    expect forecast_of(id).ends_with(",90,10,90,0,90]")
  })
}

test "a few days' records at the start don't pass for a whole month's use" {
  with_server_in_january(() => {
    id = add_supply(NewSupply { ..gloves, name: "Swabs", estimated_monthly_use: 300 })
    _ = receive(admin(), id, "2026-11-01", 5000)
    for date in 29..=31 { _ = remove(admin(), id, "used", "2026-12-{date}", 10) }
    expect forecast_of(id) == json.encode(List.filled(12, 300))

    _ = admin().patch("/supplies/{id}", `{"estimated_monthly_use": null}`)
    expect forecast_of(id) == json.encode(List.filled(12, 30))
  })
}

// ## A supply whose months are all doubtful

// Returns the id of a supply that was all used in January and February 2026.
fn add_one_that_ran_out(in_january: Int, in_february: Int) -> Int {
  set_station(1000, "2027-01-09")
  id = add_supply(NewSupply { ..usual, estimated_monthly_use: none })
  _ = receive(admin(), id, "2026-01-01", in_january + in_february)
  _ = remove(admin(), id, "used", "2026-01-15", in_january)
  _ = remove(admin(), id, "used", "2026-02-20", in_february)
  id
}

test "a new supply that ran out is ordered for the whole year" {
  with_server_in_january(() => {
    id = add_one_that_ran_out(100, 100)
    expect forecast_of(id) == json.encode(List.filled(12, 100))

    order = admin().get("/order")
    expect order.text_at("supplies.0.basis") == "history" and sea_load(order) == "120 in 120"
  })
}

test "a new supply that ran out has its quieter month raised to the average, and keeps its busier" {
  with_server_in_january(() => {
    id = add_one_that_ran_out(50, 151)
    expect forecast_of(id) == "[101,151,101,101,101,101,101,101,101,101,101,101]"
    expect sea_load(admin().get("/order")) == "127 in 127"
  })
}

test "an estimate, even one of 0, stands in for the empty months of a new supply that ran out" {
  with_server_in_january(() => {
    id = add_one_that_ran_out(100, 100)
    for (estimate, cases, at_zero) in [(30, 50, 0), (0, 20, 10)] {
      change_supply(id, "estimated_monthly_use", estimate)
      expect forecast_of(id) == json.encode(List.filled(2, 100) + List.filled(10, estimate))
      expect admin().get("/order").int_at("supplies.0.sea_cases") == cases
      expect months_at_zero() == at_zero
    }
  })
}

// ## Little or no use on record

// Returns the id of a drug that came each year and has all expired, but for one unit that was used.
fn add_emergency_drug(used_on: Str) -> Int {
  set_station(1000, "2027-01-09")
  id = add_supply(NewSupply {
    ..usual,
    units_per_case: 1,
    shelf_life_days: 365,
    estimated_monthly_use: 1,
    reserve_weeks: 13,
  })

  for year in 2023..=2026 { _ = receive(admin(), id, "{year}-01-01", 2, "{year}-12-31") }
  expect remove(admin(), id, "used", used_on, 1).status() == 201
  id
}

test "a drug that was last used before its history began is ordered as if it never had been" {
  used_on = each("2023-09-10", "2023-12-31")
  with_server_in_january(() => {
    id = add_emergency_drug(used_on)
    expect forecast_of(id) == json.encode(List.filled(12, 1))

    order = admin().get("/order")
    expect order.text_at("supplies.0.basis") == "estimate" and sea_load(order) == "12 in 12 expiry"
    expect flights(order) == [0, 0, 0, 0, 0, 0, 0, 0, 0, 0, 2, 1, 0]
    expect freight_in_all(order) == 528

    _ = admin().patch("/supplies/{id}", `{"estimated_monthly_use": null}`)
    unestimated = admin().get("/order")
    expect unestimated.text_at("supplies.0.basis") == "nothing" and freight_in_all(unestimated) == 0
    expect months_at_zero() == 12
  })
}

test "a supply that has only ever expired keeps its estimate" {
  with_server_in_january(() => {
    set_station(1000, "2027-01-09")
    id = add_supply(NewSupply { ..usual, shelf_life_days: 365 })
    for year in 2024..=2026 {
      _ = receive(admin(), id, "{year}-01-01", 360, "{year}-12-31")
      expect remove(admin(), id, "expired", "{year}-12-31", 360).status() == 201
    }

    order = admin().get("/order")
    expect order.text_at("supplies.0.basis") == "estimate" and sea_load(order) == "36 in 36"
  })
}

test "one use in the first of the 36 months is history" {
  with_server_in_january(() => {
    id = add_emergency_drug("2024-01-01")
    expect admin().get("/supplies/{id}/forecast").body
      == `{"basis":"history","by_month":[1,0,0,0,0,0,0,0,0,0,0,0]}`
    expect months_at_zero() == 11
  })
}

test "a gap in the records shows in the order, until the use is entered in its own months" {
  with_server_in_january(() => {
    id = add_supply(usual)
    set_station(1000, "2027-01-09")
    _ = receive(admin(), id, "2026-01-01", 400)
    for month in 1..=3 { _ = remove(admin(), id, "used", "2026-0{month}-15", 30) }
    all_at_once = remove(admin(), id, "used", "2027-01-09", 310).int_at("id")
    expect forecast_of(id) == "[30,30,30,0,0,0,0,0,0,0,0,0]"
    expect admin().get("/order").int_at("supplies.0.sea_cases") == 9 and months_at_zero() == 9

    _ = admin().delete("/removals/{all_at_once}")
    for month in 4..=12 {
      _ = remove(admin(), id, "used", "2026-{month.zero_pad(2)}-15", 30)
    }

    _ = remove(admin(), id, "used", "2027-01-09", 40)
    expect admin().get("/order").int_at("supplies.0.sea_cases") == 36 and months_at_zero() == 0

    _ = admin().patch("/supplies/{id}", `{"is_discontinued": true}`)
    expect months_at_zero() == 12
  })
}
