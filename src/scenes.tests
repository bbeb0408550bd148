// Steps that the scenes share. A scene runs the real server beside an empty database, on a
// simulated network, and on a clock that starts on Monday 2027-03-01.
import json
import keys { FakeKeys }
import sql
import server/db { Schema }
import server/scenarios { Reply, TestClient, as_user }
import server/test_db
import ./database
import ./main

const admin_token: Str = "the admin's token for tests"

// The test database accepts any client, so its password is empty.
pub fn fake_keys() -> FakeKeys {
  FakeKeys.with_keys([("DATABASE_URL", "".bytes), ("ADMIN_TOKEN", admin_token.bytes)])
}

pub fn with_server(scene: fn()) { test_db.run(main.main, database.Migrations.steps, scene) }

pub fn with_token(name: Str, token: Str) -> TestClient {
  as_user(name).with_header("authorization", "Bearer {token}")
}

pub fn admin() -> TestClient { with_token("admin", admin_token) }

pub fn hire(name: Str, role: Str) -> TestClient {
  body = json.object().put("name", name).put("role", role).finish()
  id = admin().post("/accounts", body).int_at("id")
  with_token(name, admin().post("/accounts/{id}/token", "").text_at("token"))
}

// Receives a lot, and returns its id.
pub fn add_lot(pallets: Int, green_days: Int = 21, boxes_per_pallet: Int = 50) -> Int {
  admin().post("/lots", lot_body(pallets, green_days, boxes_per_pallet)).int_at("id")
}

pub fn lot_body(pallets: Int, green_days: Int, boxes_per_pallet: Int) -> Text {
  json.object()
    .put("reference", "Ecuador")
    .put("pallets", pallets)
    .put("boxes_per_pallet", boxes_per_pallet)
    .put("green_days", green_days)
    .finish()
}

pub fn add_room(name: Str, capacity: Int) -> Int {
  body = json.object().put("name", name).put("capacity", capacity)
  admin().post("/rooms", body.finish()).int_at("id")
}

pub fn load_room(room: Int, lot: Int, pallets: Int) -> Reply {
  body = json.object().put("lot_id", lot).put("pallets", pallets)
  admin().post("/rooms/{room}/load", body.finish())
}

pub fn start_room(room: Int, days: Int, target_color: Int) -> Reply {
  body = json.object().put("days", days).put("target_color", target_color)
  admin().post("/rooms/{room}/start", body.finish())
}

pub fn set_pace(room: Int, pace: Str, days: Int? = none) -> Reply {
  length: Text = if days is some(count) { ",\"days\":{count}" } else { "" }
  admin().post("/rooms/{room}/pace", "\{\"pace\":{pace}{length}}")
}

// The ids of a room and of the first batch in it.
pub data Loaded { room: Int, batch: Int }

// Adds a room, and loads the pallets in equal batches. Unless they're given, the room is just large
// enough, and the lot is a new one of just those pallets.
pub fn add_loaded_room(
  name: Str,
  pallets: Int,
  batches: Size = 1,
  capacity: Int? = none,
  lot: Int? = none,
) -> ignorable Loaded {
  room = add_room(name, capacity else pallets)
  source = lot else add_lot(pallets)
  replies = List.filled_by(batches, _ => load_room(room, source, pallets / batches))
  expect replies.all(reply => reply.status() == 201)
  Loaded { room, batch: replies[0].int_at("batch_id") }
}

// Does the same, and starts the room today.
pub fn add_started_room(
  name: Str,
  pallets: Int,
  days: Int,
  target_color: Int,
  batches: Size = 1,
  capacity: Int? = none,
  lot: Int? = none,
) -> ignorable Loaded {
  loaded = add_loaded_room(name, pallets, batches, capacity, lot)
  expect start_room(loaded.room, days, target_color).status() == 200
  loaded
}

pub fn unload_room(room: Int) -> Reply { admin().post("/rooms/{room}/unload", "") }

pub fn pass_days(days: Int) { scenarios.move_clock(24h * days) }

// Sends statements past the server in one transaction, as another program or a later route might.
// Returns the rule or the constraint that refused them, or none if they were saved. A rule that
// has a message is known by that.
pub fn refusal_of(statements: [Sql]) -> Text? {
  with db.Pool = db.new_pool(), db.Db = test_db.of_scene() {
    db.transaction(tx => {
      for statement in statements { tx.execute(db.unchecked(statement)) }
    }) catch e {
      if e.cause is :constraint(name) | :duplicate(name) | :foreign_key(name) { return name }
      if e.status == 409 { return "{e}" }
      reason = "{e.detail()}"
      return copy (reason.strip_prefix("it broke the rule ") else panic("no rule refused it: {e}"))
    }
  }

  none
}

pub fn check_color(batch: Int, color: Str) -> Reply {
  admin().post("/batches/{batch}/checks", "\{\"color\":{color}}")
}

// Enters a check that was made on that day of March.
pub fn check_color_on(march: Int, batch: Int, color: Str) -> Reply {
  admin().post("/batches/{batch}/checks", check_body(march, color))
}

pub fn check_body(march: Int, color: Str) -> Text {
  "\{\"color\":{color},\"checked_on\":\"2027-03-{march.zero_pad(2)}\"}"
}

// Enters an order for that day of March, and returns its id.
pub fn add_order(march: Int, min_color: Int, max_color: Int, boxes: Int) -> ignorable Int {
  reply = order_for(march, min_color, max_color, boxes)
  expect reply.status() == 201
  reply.int_at("id")
}

// Sends the same request, which may be refused.
pub fn order_for(march: Int, min_color: Int, max_color: Int, boxes: Int) -> Reply {
  admin().post("/orders", order_body(march, min_color, max_color, boxes))
}

pub fn order_body(march: Int, min_color: Int, max_color: Int, boxes: Int) -> Text {
  json.object()
    .put("customer", "Corner Market")
    .put("delivery_on", "2027-03-{march.zero_pad(2)}")
    .put("boxes", boxes)
    .put("min_color", min_color)
    .put("max_color", max_color)
    .finish()
}

pub fn short_of(order: Int) -> Int { admin().get("/orders/{order}").int_at("short") }
pub fn color_of(batch: Int) -> Text { admin().get("/batches/{batch}").json_at("color") }
