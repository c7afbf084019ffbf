// The catalogue, and each supply's settings.
import sql
import server/scenarios { anonymous }
import ../main { with_server, with_upgraded_server }
import ./helpers {
  NewSupply, add_person, add_supply, admin, change_supply, gloves, saline, with_field,
  without_field,
}

with main

test "a manager adds a supply, once" {
  with_server(() => {
    expect add_person("ann").post("/supplies", saline.body()).status() == 403
    added = admin().post("/supplies", saline.body())
    expect added.status() == 201 and added.json_at("case_litres") == "12.50"
    expect admin().post("/supplies", saline.body()).text_at("code") == "name_taken"
    expect admin().post("/supplies", gloves.body()).int_at("units_per_case") == 100
  })
}

test "a supply that can't be planned for is refused" {
  with_server(() => {
    for bad in [
      NewSupply { ..saline, units_per_case: 0 },
      NewSupply { ..saline, case_litres: 0.0 },
      NewSupply { ..saline, shelf_life_days: 30 },
      NewSupply { ..saline, air_freight: -1 },
    ] {
      expect admin().post("/supplies", bad.body()).status() == 400
    }

    // A default here could leave saline out in the cold.
    expect admin().post("/supplies", without_field(saline.body(), "must_not_freeze")).status()
      == 400
  })
}

test "a nurse reads the supplies, and a manager changes only the fields that are sent" {
  with_server(() => {
    (ann, _, id) = (add_person("ann"), add_supply(gloves), add_supply(saline))
    expect ann.patch("/supplies/{id}", `{"air_freight": 1}`).status() == 403
    expect admin().patch("/supplies/{id}", `{"units_per_case": 0}`).status() == 400
    expect admin().patch("/supplies/{id}", `{"name": "Gloves"}`).status() == 409
    expect admin().patch("/supplies/{id}", `{"air_freight": 99.5}`).status() == 200
    change_supply(id, "units_per_case", 1)
    change_supply(id, "case_litres", 4)

    shown = ann.get("/supplies/{id}")
    expect shown.json_at("air_freight") == "99.50" and shown.int_at("shelf_life_days") == 540
    expect shown.int_at("units_per_case") == 1 and shown.json_at("case_litres") == "4.00"
    expect ann.get("/supplies").int_at("items.size") == 2
    expect ann.get("/supplies/99").status() == 404 and anonymous().get("/supplies").status() == 401
  })
}

test "a supply's own reserve stays until it's patched, and null clears it" {
  with_server(() => {
    added = admin().post("/supplies", NewSupply { ..gloves, reserve_weeks: 0 }.body())
    expect added.int_at("reserve_weeks") == 0
    expect admin().patch("/supplies/1", `{"reserve_weeks": 13}`).int_at("reserve_weeks") == 13
    expect admin().patch("/supplies/1", `{"air_freight": 50}`).int_at("reserve_weeks") == 13
    expect admin().get("/supplies").int_at("items.0.reserve_weeks") == 13
    expect admin().patch("/supplies/1", `{"reserve_weeks": null}`).status() == 200
    expect not admin().get("/supplies/1").contains("reserve_weeks")
  })
}

test "a crate is one case unless a manager says otherwise, and stays until it's patched" {
  with_server(() => {
    expect admin().post("/supplies", gloves.body()).int_at("cases_per_crate") == 1
    crated = admin().post("/supplies", NewSupply { ..saline, cases_per_crate: 1000 }.body())
    expect crated.int_at("cases_per_crate") == 1000
    expect admin().patch("/supplies/1", `{"cases_per_crate": 10}`).int_at("cases_per_crate") == 10
    expect admin().patch("/supplies/1", `{"name": "Mitts"}`).int_at("cases_per_crate") == 10
    expect admin().get("/supplies/1").int_at("cases_per_crate") == 10
    expect admin().get("/supplies").int_at("items.1.cases_per_crate") == 1000
  })
}

test "a crate is 1 to 1,000 whole cases, and only a manager sets it" {
  with_server(() => {
    (ann, id) = (add_person("ann"), add_supply(NewSupply { ..gloves, cases_per_crate: 10 }))
    for bad in ["0", "-1", "1001", "2.5", "null", `"4"`, "true"] {
      new = with_field(saline.body(), "cases_per_crate", bad)
      expect admin().post("/supplies", new).status() == 400
      changed = with_field(gloves.body(), "cases_per_crate", bad)
      expect admin().patch("/supplies/{id}", changed).status() == 400
    }

    expect ann.patch("/supplies/{id}", `{"cases_per_crate": 12}`).status() == 403
    expect ann.get("/supplies/{id}").int_at("cases_per_crate") == 10
  })
}

test "a supply from before there were crates has one case to the crate" {
  stored: List<Sql> = [
    "insert into supply values (1, 'Gloves', 10, 15, false, null, 9, 140, 30, false, 4)",
  ]

  with_upgraded_server(migrations_run: 13, stored: stored, () => {
    expect admin().get("/supplies/1").int_at("cases_per_crate") == 1
  })
}
