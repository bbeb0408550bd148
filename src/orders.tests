import keys
import tasks
import server/scenarios
import ./scenes {
  add_order, add_started_room, admin, order_body, order_for, pass_days, short_of, with_server,
}

with scenarios, Keys, keys.KeyChecks = scenes.fake_keys()

test "an order gets the fruit that will be its color on its day" {
  with_server(() => {
    thursday = order_for(march: 11, min_color: 4, max_color: 5, boxes: 120)
    expect thursday.status() == 201 and thursday.int_at("short") == 120

    add_started_room("overripe by then", pallets: 2, days: 4, target_color: 5)
    add_started_room("right", pallets: 2, days: 8, target_color: 4)
    shown = admin().get("/orders/{thursday.int_at("id")}")
    expect shown.json_at("fruit") == `[{"batch_id":2,"boxes":100,"color":5.0}]`
    expect shown.int_at("short") == 20 and shown.text_at("customer") == "Corner Market"
  })
}

test "changing or canceling an order frees its fruit for another" {
  with_server(() => {
    add_started_room("A", pallets: 2, days: 4, target_color: 4)
    first = add_order(march: 5, 4, 4, boxes: 100)
    second = add_order(march: 6, 4, 4, boxes: 100)
    expect short_of(second) == 100

    expect admin().patch("/orders/{first}", `{"boxes":70}`).int_at("short") == 0
    expect short_of(second) == 70
    expect admin().post("/orders/{first}/cancel", "").status() == 204 and short_of(second) == 0

    expect admin().patch("/orders/{first}", `{"boxes":1}`).text_at("code") == "order_closed"
    expect admin().get("/orders").int_at("items.size") == 1
    expect admin().get("/orders?status=canceled").int_at("items.0.id") == first
    expect admin().get("/orders?delivery_on=2027-03-05").int_at("items.size") == 0
  })
}

test "a late order keeps its fruit only while that's still the right color" {
  with_server(() => {
    add_started_room("A", pallets: 2, days: 4, target_color: 4)
    order = add_order(march: 5, 4, 4, boxes: 100)
    pass_days(5)
    expect short_of(order) == 0
    pass_days(1)
    expect short_of(order) == 100
    expect admin().patch("/orders/{order}", `{"max_color":5}`).int_at("short") == 0
  })
}

test "an order needs a day that hasn't passed, and a range of ripe colors" {
  with_server(() => {
    pass_days(1)
    expect order_for(1, 4, 4, 1).text_at("code") == "day_has_passed"
    expect order_for(9, 5, 4, 1).text_at("code") == "empty_color_range"
    expect order_for(9, 1, 4, 1).status() == 400 and order_for(9, 4, 8, 1).status() == 400

    path = "/orders/{add_order(march: 2, 4, 4, 1)}"
    expect admin().patch(path, `{"min_color":5}`).text_at("code") == "empty_color_range"
    expect admin().patch(path, `{"delivery_on":"2027-03-01"}`).text_at("code") == "day_has_passed"
    expect admin().patch(path, `{"delivery_on":"9999-12-31"}`).int_at("short") == 1
  })
}

test "orders that are entered at once don't get the same boxes" {
  with_server(() => {
    add_started_room("A", pallets: 2, days: 4, target_color: 4)
    ids = tasks.map_index(4, _ => add_order(march: 5, 4, 4, boxes: 40))
    expect ids.sorted().map(id => short_of(id)) == [0, 0, 20, 40]
  })
}

test "a retry doesn't enter an order twice, even if a reply is lost" {
  with_server(() => {
    (client, body) = (admin().with_header("idempotency-key", "k"), order_body(5, 4, 4, 10))
    _ = simulate(only: [:lost_reply], () => client.post("/orders", body))
    expect client.post("/orders", body).status() == 201
    expect admin().get("/orders").int_at("items.size") == 1
  })
}
