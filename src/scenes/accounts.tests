// Accounts, and handing out and ending their tokens.
import sql
import tasks
import server/db
import server/scenarios { anonymous }
import server/test_db
import ../main { with_server, with_upgraded_server }
import ./helpers { add_person, add_supply, admin, gloves, receive, with_token }

with main

test "only a manager hands out tokens, and a new token ends the last one" {
  with_server(() => {
    ann = add_person("ann")
    expect anonymous().post("/accounts/2/token", "").status() == 401
    expect ann.post("/accounts/2/token", "").status() == 403
    expect admin().post("/accounts/2/token", "").status() == 201
    expect ann.post("/accounts/2/token", "").status() == 401
  })
}

test "the admin's account can't be given a second token" {
  with_server(() => {
    refused = admin().post("/accounts/1/token", "")
    expect refused.status() == 409 and refused.text_at("code") == "token_is_a_setting"
    expect admin().get("/supplies").status() == 200
  })
}

test "an upgrade ends a token that's stored for the admin, and the database takes no other" {
  stored: List<Sql> = [
    "update account set token_hash = sha256('the admin''s other token')",
    "insert into account (name, role, token_hash) values ('ann', 'nurse', sha256('ann''s token'))",
  ]

  with_upgraded_server(migrations_run: 10, stored: stored, () => {
    expect with_token("admin", "the admin's other token").get("/supplies").status() == 401
    expect with_token("ann", "ann's token").get("/supplies").status() == 200
    with db.Pool = db.new_pool(), db.Db = test_db.of_scene() {
      expect db.transaction(tx => {
        tx.execute("update account set token_hash = sha256('a third') where id = 1")
      }) fails _
    }
  })
}

test "a manager sees every account, a page at a time, and whether it has a token" {
  with_server(() => {
    expect admin().post("/accounts", `{"name": "Ann", "role": "nurse"}`).int_at("id") == 2
    expect admin().get("/accounts").json_at("items")
      == `[{"id":1,"name":"admin","role":"manager","has_token":true},`
        + `{"id":2,"name":"Ann","role":"nurse","has_token":false}]`

    _ = add_person("Bo")
    ann = with_token("ann", admin().post("/accounts/2/token", "").text_at("token"))
    expect ann.get("/accounts").status() == 403 and anonymous().get("/accounts").status() == 401

    first = admin().get("/accounts?limit=2")
    expect first.int_at("items.size") == 2
    expect first.json_at("items.1") == `{"id":2,"name":"Ann","role":"nurse","has_token":true}`
    expect admin().get("/accounts?after={first.text_at("next")}").json_at("items")
      == `[{"id":3,"name":"Bo","role":"nurse","has_token":true}]`
  })
}

test "an ended token opens nothing, and the account and its records stay" {
  with_server(() => {
    (ann, bo, id) = (add_person("ann"), add_person("bo"), add_supply(gloves))
    receiver = ann.with_header("idempotency-key", "k")
    expect receive(receiver, id, "2027-03-01", 100).status() == 201
    expect ann.delete("/accounts/2/token").status() == 403

    for _ in 0..2 { expect admin().delete("/accounts/2/token").status() == 204 }
    expect admin().get("/accounts").json_at("items.1.has_token") == "false"
    expect bo.get("/receipts").int_at("items.0.recorded_by") == 2
    expect ann.get("/supplies").status() == 401
    expect receive(receiver, id, "2027-03-01", 100).status() == 401

    again = with_token("ann", admin().post("/accounts/2/token", "").text_at("token"))
    expect again.get("/supplies").status() == 200 and ann.get("/supplies").status() == 401
  })
}

test "a token that's ended just as its owner renews it stays ended" {
  with_server(() => {
    mo = add_person("mo", "manager")
    statuses = simulate(only: [], () => tasks.map_index(2, i => {
      if i == 0 {
        mo.post("/accounts/2/token", "").status()
      } else {
        admin().delete("/accounts/2/token").status()
      }
    }))

    expect statuses is [201, 204] | [401, 204]
    expect admin().get("/accounts").json_at("items.1.has_token") == "false"
  })
}

test "the admin's token can't be ended, and nor can an unknown account's" {
  with_server(() => {
    refused = admin().delete("/accounts/1/token")
    expect refused.status() == 409 and refused.text_at("code") == "token_is_a_setting"
    expect admin().delete("/accounts/999/token").status() == 404
  })
}
