import keys
import tasks
import server/access_test { Customer }
import server/request_search
import server/scenarios { Reply, TestClient, anonymous, wait }
import ./scenes { admin, hire, with_server }

with scenarios, Keys, KeyChecks = scenes.fake_keys()

test "only an admin hands out tokens, and a new token ends the last one" {
  with_server(() => {
    ann = hire("ann", "planner")
    expect anonymous().post("/accounts/2/token", "").status() == 401
    expect ann.post("/accounts/2/token", "").status() == 403
    expect admin().post("/accounts/2/token", "").status() == 201
    expect ann.post("/accounts/2/token", "").status() == 401
  })
}

test "a planner adds rooms until their token is taken back, and other roles can't" {
  with_server(() => {
    pia = hire("pia", "planner")
    for role in ["operator", "sales"] {
      expect hire(role, role).post("/rooms", `{"name":"A","capacity":1}`).status() == 403
    }

    expect pia.post("/rooms", `{"name":"A","capacity":1}`).status() == 201
    expect admin().delete("/accounts/2/token").status() == 204
    expect pia.post("/rooms", `{"name":"B","capacity":1}`).status() == 401
  })
}

// Makes a call that takes a while to arrive, while an admin takes back or replaces a token.
fn slow_call(client: TestClient, method: Str, path: Str, meanwhile: fn() -> Reply) -> Reply {
  (reply, _) = tasks.all(
    () => client.with_slow_body(500ms).call(method, path, "\{}"),
    () => {
      wait(100ms)
      expect meanwhile().status() is 201 | 204
    },
  )

  reply
}

test "an admin whose token is taken back can't get a new one by a request that was under way" {
  with_server(() => {
    (eve, path) = (hire("eve", "admin"), "/accounts/2/token")
    expect slow_call(eve, "POST", path, meanwhile: () => admin().delete(path)).status() == 401
  })
}

// Every route, and the role that may use it besides an admin. "any" is whoever is signed in.
const routes: List<(Text, Text, Text)> = [
  ("POST", "/accounts", "admin"),
  ("GET", "/accounts", "admin"),
  ("POST", "/accounts/9/token", "admin"),
  ("DELETE", "/accounts/9/token", "admin"),
  ("POST", "/rooms", "planner"),
  ("POST", "/lots", "operator"),
  ("POST", "/lots/9/discard", "operator"),
  ("POST", "/rooms/9/load", "operator"),
  ("POST", "/rooms/9/start", "operator"),
  ("POST", "/rooms/9/pace", "operator"),
  ("POST", "/rooms/9/unload", "operator"),
  ("POST", "/batches/9/checks", "operator"),
  ("POST", "/batches/9/discard", "operator"),
  ("DELETE", "/checks/9", "operator"),
  ("POST", "/orders/9/deliver", "operator"),
  ("POST", "/orders", "sales"),
  ("PATCH", "/orders/9", "sales"),
  ("POST", "/orders/9/cancel", "sales"),
  ("GET", "/rooms", "any"),
  ("GET", "/lots", "any"),
  ("GET", "/batches", "any"),
  ("GET", "/batches/9", "any"),
  ("GET", "/batches/9/checks", "any"),
  ("GET", "/orders", "any"),
  ("GET", "/orders/9", "any"),
  ("GET", "/projection", "any"),
  ("GET", "/plan", "any"),
]

test "each role does its own job, everyone reads, and strangers get nothing" {
  with_server(() => {
    staff = ["operator", "sales", "planner"].map(role => (Text(role), hire(role, role)))
    for (method, path, allowed) in routes {
      expect anonymous().call(method, path, "").status() == 401
      for (role, client) in staff {
        is_refused = client.call(method, path, "").status() is 401 | 403
        expect is_refused == (allowed != role and allowed != "any")
      }
    }
  })
}

test "no write goes ahead once its token has been taken back or replaced" {
  with_server(() => {
    var account = 1
    for (method, path, role) in routes.filter(route => route.0 != "GET") {
      for ending in ["DELETE", "POST"] {
        account += 1
        reply = slow_call(hire(role, role), method, path, meanwhile: () => {
          admin().call(ending, "/accounts/{account}/token", "")
        })

        expect reply.status() == 401
      }
    }
  })
}

test "/healthz says that the server is up, even if its database isn't" {
  with_server(() => {
    scenarios.set_peer("sql", :down)
    expect admin().get("/rooms").status() == 503
    expect anonymous().get("/healthz").status() == 200
  })
}

// Takes one batch from green to delivered, so that the search has a request to copy for each route.
fn set_up_warehouse(name: Str) -> Customer {
  (room, lot) = (scenes.add_room(name, 3), scenes.add_lot(pallets: 6))
  batch = scenes.load_room(room, lot, 2).int_at("batch_id")
  _ = scenes.start_room(room, 4, 4)
  _ = scenes.set_pace(room, "0.5", days: 5)
  _ = scenes.check_color_on(march: 1, batch, "3")
  _ = scenes.check_color(batch, "4")
  _ = scenes.unload_room(room)
  order = scenes.add_order(march: 1, 4, 5, boxes: 10)
  _ = admin().post("/orders/{order}/deliver", "\{\"fruit\":[\{\"batch_id\":{batch},\"boxes\":5}]}")
  _ = scenes.load_room(room, lot, 1)
  for march in [1, 8] { scenes.add_order(march, 4, 5, boxes: 80) }
  Customer { people: [admin()] }
}

test "no sequence of requests breaks one of the database's rules, or gets a 500" (
  seed: request_search.Seed,
) {
  set_time_limit(5m)
  request_search.run(with_server, seed, set_up_warehouse, requests: 250)
}
