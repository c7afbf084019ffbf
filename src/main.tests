// Tries every route as every kind of caller. The scenes about each feature are in src/scenes.
import server/access_test { Customer }
import server/test_db
import ./scenes/helpers {
  NewSupply, add_person, add_supply, admin, gloves, receive, remove, set_station,
}

with main

fn set_up_station(name: Str) -> Customer {
  (nurse, id) = (add_person(name), add_supply(NewSupply { ..gloves, name }))
  set_station(1000, "2027-08-01")
  for _ in 0..2 { _ = receive(nurse, id, "2027-01-01", 100) }
  _ = remove(nurse, id, "used", "2027-02-01", 10)
  _ = receive(nurse, id, "2027-01-01", 100, "2027-01-31")
  _ = remove(nurse, id, "expired", "2027-02-01", 10)
  _ = nurse.get("/removals?after={nurse.get("/removals?limit=1").text_at("next")}")
  _ = admin().post("/orders", "")
  Customer {
    people: [nurse],
    staff: [admin()],
    never_changes: [
      ([nurse], "select * from supply"),
      ([nurse], "select * from station"),
      ([nurse], "select id, role, token_hash::text from account"),
      ([nurse], "select id from saved_order"),
    ],
  }
}

// This finds each route by itself, including any that's added later.
test "no route lets a stranger in, or lets a nurse do a manager's work" {
  set_time_limit(5m)
  access_test.run(with_server, set_up_station, [:shared("/*")], read_rows: test_db.rows)
}
