import keys
import tasks
import server/scenarios { Reply }
import ./scenes {
  add_order, add_started_room, admin, pass_days, refusal_of, short_of, unload_room, with_server,
}

with scenarios, Keys, keys.KeyChecks = scenes.fake_keys()

fn send(order: Int, picks: [(Int, Boxes)]) -> Reply {
  fruit = picks.map(((batch_id, boxes)) => Pick { batch_id, boxes })
  admin().post("/orders/{order}/deliver", json.object().put("fruit", fruit).finish())
}

fn boxes_left(batch: Int) -> Int { admin().get("/batches/{batch}").int_at("boxes_left") }

test "a delivery takes unloaded fruit on the day, and closes the order even if it's short" {
  with_server(() => {
    batch = add_started_room("A", pallets: 2, days: 4, target_color: 4).batch
    order = add_order(march: 5, 4, 4, boxes: 80)
    expect send(order, [(batch, 80)]).text_at("code") == "not_due"
    pass_days(4)
    expect send(order, [(batch, 80)]).text_at("code") == "not_unloaded"
    _ = unload_room(1)
    expect send(order, []).status() == 400
    expect send(order, [(batch, 80), (batch, 1)]).text_at("code") == "too_many_boxes"

    expect send(order, [(batch, 75)]).status() == 204 and boxes_left(batch) == 25
    expect send(order, [(batch, 5)]).text_at("code") == "order_closed"
    pass_days(3)
    shown = admin().get("/orders/{order}")
    expect shown.text_at("status") == "delivered" and shown.int_at("short") == 5
    expect shown.json_at("fruit") == `[{"batch_id":1,"boxes":75,"color":4.0}]`
    expect refusal_of(["insert into delivery values (default, 1, 1, '2027-03-05', 6, 4)"])
      == "delivered_as_ordered"
  })
}

test "a delivery with one bad pick takes nothing" {
  with_server(() => {
    right = add_started_room("A", pallets: 2, days: 4, target_color: 4).batch
    too_green = add_started_room("B", pallets: 2, days: 4, target_color: 3).batch
    order = add_order(march: 5, 4, 4, boxes: 150)
    pass_days(4)
    for room in [1, 2] { _ = unload_room(room) }

    expect send(order, [(right, 10), (too_green, 10)]).text_at("code") == "wrong_color"
    expect send(order, [(right, 60), (right, 60)]).text_at("code") == "too_few_boxes"
    expect boxes_left(right) == 100 and short_of(order) == 50

    // A late delivery goes by today's colors.
    pass_days(2)
    expect send(order, [(right, 10)]).text_at("code") == "wrong_color"
    expect refusal_of(["insert into delivery values (default, 1, 1, '2027-03-07', 10, 5)"])
      == "delivered_as_ordered"
    expect send(order, [(too_green, 10)]).status() == 204
  })
}

test "a delivery may take another order's fruit, and a canceled order lacks nothing" {
  with_server(() => {
    lot = scenes.add_lot(pallets: 2, boxes_per_pallet: 48)
    batch = add_started_room("A", pallets: 2, days: 4, target_color: 4, lot: lot).batch
    first = add_order(march: 5, 4, 4, boxes: 96)
    second = add_order(march: 5, 4, 4, boxes: 60)
    pass_days(4)
    _ = unload_room(1)
    expect short_of(first) == 0 and short_of(second) == 60

    expect send(second, [(batch, 60)]).status() == 204
    expect admin().get("/orders/{first}").int_at("fruit.0.boxes") == 36 and short_of(first) == 60

    expect admin().post("/orders/{first}/cancel", "").status() == 204
    expect admin().get("/orders/{first}").json_at("fruit") == "[]" and short_of(first) == 0
    expect boxes_left(batch) == 36 and admin().get("/batches/{batch}").int_at("assigned") == 0
  })
}

test "deliveries that race each other can't send the same boxes, or fill an order twice" {
  with_server(() => {
    batch = add_started_room("A", pallets: 2, days: 4, target_color: 4).batch
    ids = [60, 60, 20].map(boxes => add_order(march: 5, 4, 4, boxes))
    pass_days(4)
    _ = unload_room(1)

    expect tasks.map_index(2, i => send(ids[i], [(batch, 60)]).status()).sorted() == [204, 409]
    expect tasks.map_index(2, _ => send(ids[2], [(batch, 10)]).status()).sorted() == [204, 409]
    expect boxes_left(batch) == 30
  })
}

test "a delivery and a discard that race each other can't take the same boxes" {
  with_server(() => {
    batch = add_started_room("A", pallets: 2, days: 4, target_color: 4).batch
    order = add_order(march: 5, 4, 4, boxes: 60)
    pass_days(4)
    _ = unload_room(1)

    (sent, discarded) = simulate(
      only: [],
      () => tasks.all(
        () => send(order, [(batch, 60)]).status(),
        () => admin().post("/batches/{batch}/discard", `{"boxes":70}`).status(),
      ),
    )

    expect [(204, 409, 40), (409, 200, 30)].has((sent, discarded, boxes_left(batch)))
  })
}
