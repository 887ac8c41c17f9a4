// A clerk is kept to their own store.
import json
import keys
import server/access_test { Customer }
import server/scenarios { TestClient }
import ../main { fake_keys, with_server }
import ./setup {
  add_clerk, add_item, add_store, admin, close, enter, item_body, place, put_order, record_day,
  record_open_day, salmon, sellout_day, stocked_day, store_body, with_salmon,
}

with scenarios
with Keys, keys.KeyChecks = fake_keys()

test "a clerk sees only their own store" {
  with_server(() => {
    (ueno, kanda) = (add_store("Ueno"), add_store("Kanda"))
    aoi = add_clerk("aoi", kanda)
    expect admin().get("/stores").int_at("items.size") == 2
    expect aoi.get("/stores").json_at("items") == "[{aoi.get("/stores/{kanda}").body}]"
    expect aoi.get("/stores/{ueno}").status() == 404
    expect aoi.put("/stores/{kanda}", store_body("Mine")).status() == 403
  })
}

// A day has no text in it, so the search below can't tell whose it is.
test "a clerk can't reach another store's days or orders by either store's path" {
  with_salmon(aoi => {
    record_day(aoi, salmon, "2027-02-01", sellout_day)
    ren = add_clerk("ren", add_store("Kanda"))
    for path in [copy salmon, "/stores/2/items/1"] {
      expect ren.get("{path}/days/2027-02-01").status() == 404
      expect enter(ren, path, "2027-02-02", "").status() == 404
      expect close(ren, path, "2027-02-02", 0).status() == 404
      expect ren.delete("{path}/days/2027-02-01/count").status() == 404
      expect put_order(ren, path, "2027-02-02", 6, 1).status() == 404
      expect ren.delete("{path}/orders/2027-02-02/6").status() == 404
    }

    expect ren.get("/stores/2/table?item=1").int_at("items.size") == 0
    expect ren.get("/stores/2/order-sheet?day=2027-02-02&item=1").int_at("items.size") == 0
    expect ren.get("/stores/1/order-sheet?day=2027-02-02").status() == 404
  })
}

// All that a clerk of store 2 is sent when they try each route on both stores' items and days.
fn probe_as(ren: TestClient) -> List<Text> {
  var replies = ["/stores", "/accounts", "/comparison?store=1"].map(path => ren.get(path))
  for store in ["/stores/1", "/stores/2"] {
    for rest in [
      "", "/items", "/items?limit=1", "/table?limit=1", "/table.txt", "/order-sheet?day=2027-02-09",
    ] {
      replies.push(ren.get(store + rest))
    }

    for id in 1..=3 {
      item = "{store}/items/{id}"
      replies.append([ren.get(item), ren.get("{store}/table?item={id}")])
      for day in ["2027-02-01", "2027-02-09"] {
        replies.append([
          ren.get("{item}/days/{day}"),
          put_order(ren, item, day, 6, 1),
          ren.delete("{item}/orders/{day}/6"),
          ren.delete("{item}/days/{day}/count"),
          close(ren, item, day, 4),
          enter(ren, item, day, `{"hour":7,"sold":1}`),
          enter(ren, item, day, `{"hour":7,"delivered":1,"sold":1}`),
        ])
      }

      replies.push(ren.put(item, item_body("Plum")))
    }
  }

  var sent = replies.map(reply => "{reply.status()} {reply.body}")

  // All stores' items are numbered in one series, so only the id may differ (NOTES.md).
  for store in 1..=2 {
    added = ren.post("/stores/{store}/items", item_body("Tuna"))
    id = if added.status() == 201 { "\"id\":{added.int_at("id")}," } else { "\"id\":" }
    sent.push("{added.status()} {added.body.replace(id, "")}")
  }

  sent
}

// server/two_worlds would make up the requests, but takes many minutes on paths with three inputs.
test "nothing that a clerk is sent depends on another store's items or days" {
  var worlds = List<List<Text>>()
  for has_secrets in [false, true] {
    with_salmon(aoi => {
      ren = add_clerk("ren", add_store("Kanda"))
      record_day(ren, add_item(ren, 2, item_body()), "2027-02-08", sellout_day)
      if has_secrets {
        for item in [
          copy salmon,
          add_item(aoi, 1, item_body("Plum")),
          add_item(aoi, 1, item_body("Tuna")),
        ] {
          record_day(aoi, item, "2027-02-01", stocked_day)
          record_open_day(aoi, item, "2027-02-09", `{"hour":6,"delivered":4}`)
          place(aoi, item, "2027-02-09", 11, 1)
        }
      }

      worlds.push(probe_as(ren))
    })
  }

  for at, reply in worlds[0] { expect reply == worlds[1][at] }
}

fn set_up_store(name: Str) -> Customer {
  store = add_store(name)
  clerk = add_clerk(name, store)
  _ = admin().post("/accounts", json.object().put("name", "boss").put("role", "manager").finish())
  for food in ["salmon", "plum"] {
    item = add_item(clerk, store, item_body("{name}'s {food}"))
    record_day(clerk, item, "2027-02-01", stocked_day)
    record_open_day(clerk, item, "2027-02-02", `{"hour":6,"delivered":4}`)
    place(clerk, item, "2027-02-02", 11, 1)
  }

  for rest in ["items?", "table?", "order-sheet?day=2027-02-02&"] {
    list = "/stores/{store}/{rest}"
    _ = clerk.get("{list}after={clerk.get("{list}limit=1").text_at("next")}")
  }

  _ = clerk.get("/stores/{store}/order-sheet.txt?day=2027-02-02")
  Customer {
    people: [clerk],
    staff: [admin()],
    staff_only: ["/accounts/*", "POST /stores", "PUT /stores/:store", "/comparison"],
  }
}

// This finds each route by itself, and fails if a clerk can see or change another store's data.
test "each route keeps stores apart" {
  set_time_limit(5m)
  access_test.run(scene => with_server(scene), set_up_store)
}
