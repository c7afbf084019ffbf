// The station's settings. A supply's reserve has the same limits, so it's tried here too.
import sql
import tasks
import ../main { with_server, with_server_in_january, with_upgraded_server }
import ./helpers {
  add_person, add_supply, admin, gloves, saline, set_station, station_body, usual, with_field,
}

with main

test "a manager sets the heated space and the ships' dates" {
  with_server(() => {
    ann = add_person("ann")
    expect ann.get("/station").status() == 404
    expect ann.put("/station", `{"heated_litres": 1, "ship_on": "2027-08-01"}`).status() == 403
    set_station(500, "2027-08-01")
    set_station(400, "2028-02-29")

    for date in ["2027-02-28", "2207-08-01"] {
      expect admin().put("/station", station_body(1, date)).text_at("field") == "ship_on"
    }

    backward = `{"heated_litres": 1, "ship_on": "2027-08-01", "following_ship_on": "2027-08-01"}`
    expect admin().put("/station", backward).text_at("field") == "following_ship_on"

    expect ann.get("/station").body
      == `{"heated_litres":400.00,"ship_on":"2028-02-29","following_ship_on":"2029-02-28",`
        + `"reserve_weeks":0}`
  })
}

test "each ship may be up to two years away, and the order covers all of the time between them" {
  with_server_in_january(() => {
    set_station(1000, "2029-01-09")
    late = admin().put("/station", station_body(1000, "2029-01-10"))
    expect late.status() == 400 and late.text_at("field") == "ship_on"

    today = station_body(1000, "2027-01-09")
    later = admin().put("/station", with_field(today, "following_ship_on", `"2029-01-10"`))
    expect later.status() == 400 and later.text_at("field") == "following_ship_on"
    latest = admin().put("/station", with_field(today, "following_ship_on", `"2029-01-09"`))
    expect latest.status() == 200

    _ = add_supply(usual)
    order = admin().get("/order")
    expect order.int_at("supplies.0.units_needed_in_year") == 720
    expect order.int_at("supplies.0.sea_cases") == 72 and order.json_at("sea_freight") == "648.00"
    expect order.text_at("calendar.{order.int_at("calendar.size") - 1}.through") == "2029-01-08"
  })
}

test "the station's reserve starts at 0, and stays as it was if it's left out" {
  with_server(() => {
    expect admin().put("/station", station_body(1000, "2027-04-01")).int_at("reserve_weeks") == 0
    for weeks in [13, 0, 4] {
      set_station(1000, "2027-04-01", reserve_weeks: weeks)
      expect admin().put("/station", station_body(1000, "2027-05-01")).int_at("reserve_weeks")
        == weeks
      expect admin().get("/station").int_at("reserve_weeks") == weeks
      expect admin().get("/order").int_at("station.reserve_weeks") == weeks
    }
  })
}

test "a reserve isn't lost if the ship's date is moved just as it's set" {
  with_server(() => {
    set_station(1000, "2027-04-01")
    _ = simulate(only: [], () => tasks.map_index(2, i => {
      if i == 0 {
        set_station(1000, "2027-04-01", reserve_weeks: 4)
      } else {
        set_station(1000, "2027-05-01")
      }
    }))

    expect admin().get("/station").int_at("reserve_weeks") == 4
  })
}

test "a reserve is 0 to 13 whole weeks, and only a manager sets one" {
  with_server(() => {
    (ann, id) = (add_person("ann"), add_supply(gloves))
    station = station_body(1000, "2027-04-01")
    for bad in ["14", "-1", "1.5", `"4"`, "true"] {
      expect admin().put("/station", with_field(station, "reserve_weeks", bad)).status() == 400
      new = with_field(saline.body(), "reserve_weeks", bad)
      expect admin().post("/supplies", new).status() == 400
      changed = with_field(gloves.body(), "reserve_weeks", bad)
      expect admin().patch("/supplies/{id}", changed).status() == 400
    }

    expect admin().put("/station", with_field(station, "reserve_weeks", "null")).status() == 400
    expect ann.put("/station", with_field(station, "reserve_weeks", "4")).status() == 403
    expect ann.patch("/supplies/{id}", `{"reserve_weeks": 6}`).status() == 403
  })
}

test "a station and a supply from before there were reserves have none" {
  stored: List<Sql> = [
    "insert into station values (1, 1000, '2027-04-01', '2028-04-01')",
    "insert into supply values (1, 'Gloves', 10, 15, false, null, 9, 140, 30, false)",
  ]

  with_upgraded_server(migrations_run: 11, stored: stored, () => {
    expect admin().get("/station").int_at("reserve_weeks") == 0
    expect not admin().get("/supplies/1").contains("reserve_weeks")
    expect admin().get("/order").int_at("supplies.0.sea_cases") == 36
  })
}
