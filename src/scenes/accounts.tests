// Accounts and their tokens.
import keys
import tasks
import server/scenarios { wait }
import server/test_db
import ../main { fake_keys, with_server }
import ./setup {
  add_clerk, add_manager, add_store, admin, item_body, record_day, salmon, sellout_day, store_body,
  with_salmon, with_token,
}

with scenarios
with Keys, keys.KeyChecks = fake_keys()

test "only managers hand out tokens, and a token ends when it's replaced or revoked" {
  with_server(() => {
    store = add_store("Ueno")
    (aoi, ren) = (add_clerk("aoi", store), add_clerk("ren", store))
    expect aoi.get("/stores").status() == 200 and ren.get("/stores").status() == 200
    expect aoi.post("/accounts/2/token", "").status() == 403
    expect admin().post("/accounts/2/token", "").status() == 201
    expect admin().delete("/accounts/3/token").status() == 204
    expect aoi.get("/stores").status() == 401 and ren.get("/stores").status() == 401
    expect admin().get("/accounts").json_at("items.1")
      == `{"id":2,"name":"aoi","role":"clerk","store_id":1}`
  })
}

test "a clerk belongs to one store, and a manager to none" {
  with_server(() => {
    _ = add_store("Ueno")
    expect admin().post("/accounts", `{"name":"a","role":"clerk"}`).status() == 400
    expect admin().post("/accounts", `{"name":"a","role":"clerk","store_id":9}`).status() == 404
    expect admin().post("/accounts", `{"name":"a","role":"manager","store_id":1}`).status() == 400
    expect admin().post("/accounts", `{"name":"a","role":"manager"}`).int_at("id") == 2
    manager = with_token("a", admin().post("/accounts/2/token", "").text_at("token"))
    expect manager.post("/stores", store_body("Kanda")).status() == 201
  })
}

// ## A token that ends during a request

test "a manager who's been revoked can't finish a slow request for a new token" {
  with_server(() => {
    ken = add_manager("ken")
    statuses = tasks.map_index(2, i => if i == 0 {
      ken.with_slow_body(2s).post("/accounts/2/token", "\{    }").status()
    } else {
      wait(1s)
      admin().delete("/accounts/2/token").status()
    })

    expect statuses == [401, 204]
  })
}

// Each route that saves something, with a body that it accepts in the scene below.
fn every_write() -> List<(Text, Text, Text)> {
  [
    ("POST", "/accounts", `{"name":"Mio","role":"manager"}`),
    ("POST", "/accounts/2/token", "\{  }"),
    ("POST", "/accounts/3/token", "\{  }"),
    ("DELETE", "/accounts/2/token", "\{  }"),
    ("POST", "/stores", store_body("Kanda")),
    ("PUT", "/stores/1", store_body("Kanda")),
    ("POST", "/stores/1/items", item_body("Plum")),
    ("PUT", "/stores/1/items/1", item_body("Plum")),
    ("PATCH", "/stores/1/items/1/days/2027-02-02", `{"hours":[]}`),
    ("PUT", "/stores/1/items/1/days/2027-02-02/count", `{"remaining":0}`),
    ("DELETE", "/stores/1/items/1/days/2027-02-01/count", "\{  }"),
    ("PUT", "/stores/1/items/1/orders/2027-02-02/6", `{"packs":1}`),
    ("DELETE", "/stores/1/items/1/orders/2027-02-02/6", "\{  }"),
  ]
}

test "a write that's still arriving is refused if its token is revoked or replaced, and only then" {
  set_time_limit(5m)
  with_salmon(aoi => {
    record_day(aoi, salmon, "2027-02-01", sellout_day)
    ken = add_manager("ken")
    (method, path, body) = every_write()[each(0..every_write().size)]
    meanwhile = each("DELETE", "POST", "GET")
    statuses = tasks.map_index(2, i => if i == 0 {
      ken.with_slow_body(2s).call(method, path, body).status()
    } else {
      wait(1s)
      admin().call(meanwhile, "/accounts/3/token", "").status()
    })

    expect if meanwhile == "GET" { statuses[0] < 300 } else { statuses[0] == 401 }
  })
}

test "a token that's revoked as it replaces itself stays revoked" {
  with_server(() => {
    ken = add_manager("ken")
    replies = simulate(only: [], () => tasks.map_index(2, i => if i == 0 {
      ken.post("/accounts/2/token", "")
    } else {
      admin().delete("/accounts/2/token")
    }))

    expect replies[1].status() == 204
    expect test_db.rows("select id from account where token_hash is not null").is_empty()
  })
}
