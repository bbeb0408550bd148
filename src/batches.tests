import keys
import tasks
import server/scenarios
import ./scenes {
  add_lot, add_room, admin, check_color, refusal_of, load_room, order_for, pass_days, short_of,
  start_batch, with_server,
}

with scenarios, Keys, keys.KeyChecks = scenes.fake_keys()

fn color_of(batch: Int) -> Text { admin().get("/batches/{batch}").json_at("color") }

test "a check moves the projection, ahead or behind" {
  with_server(() => {
    batch = start_batch("A", pallets: 2, days: 6, target_color: 4)
    pass_days(2)
    expect color_of(batch) == "2.0"
    expect admin().get("/batches").text_at("items.0.unsellable_on") == "2027-03-15"

    expect check_color(batch, "1.5").status() == 201
    pass_days(1)
    expect color_of(batch) == "2.0"

    expect check_color(batch, "4").status() == 201
    expect color_of(batch) == "4.0"
    expect admin().get("/batches").text_at("items.0.unsellable_on") == "2027-03-12"
  })
}

test "a check can't be greener than an earlier one, unless that's withdrawn" {
  with_server(() => {
    batch = start_batch("A", pallets: 2, days: 6, target_color: 4)
    _ = check_color(batch, "2")
    typo = check_color(batch, "7").int_at("id")
    expect check_color(batch, "4").text_at("code") == "greener_than_before"
    expect refusal_of(["insert into color_check values (default, 1, '2027-03-01', 4)"])
      == "never_greener_by_day"

    expect admin().delete("/checks/{typo}").status() == 204 and color_of(batch) == "2.0"
    expect check_color(batch, "2").status() == 201
    expect admin().get("/batches/{batch}/checks").int_at("items.size") == 2
    for color in ["0.9", "8.1", "4.25"] { expect check_color(batch, color).status() == 400 }
  })
}

test "of checks that race each other, the ripest stands" {
  with_server(() => {
    batch = start_batch("A", pallets: 2, days: 6, target_color: 4)
    statuses = tasks.map_index(4, i => check_color(batch, "{5 - i}").status())
    expect statuses.all(status => status is 201 | 409) and color_of(batch) == "5.0"
  })
}

test "a batch is green until it's started, and can't be checked or thrown away" {
  with_server(() => {
    batch = load_room(add_room("A", 2), add_lot(2), 2).int_at("batch_id")
    pass_days(3)
    expect color_of(batch) == "1.0"
    expect check_color(batch, "2").text_at("code") == "not_started"
    expect admin().post("/batches/{batch}/discard", `{"boxes":1}`).text_at("code") == "not_started"
  })
}

test "only the boxes that are left can be thrown away" {
  with_server(() => {
    path = "/batches/{start_batch("A", pallets: 2, days: 6, target_color: 4)}/discard"
    expect admin().post(path, `{"boxes":60}`).int_at("boxes_left") == 40
    expect admin().post(path, `{"boxes":41}`).text_at("code") == "too_few_boxes"
    expect refusal_of(["update batch set boxes_left = -1"]) == "batch_check"
    expect admin().post(path, `{"boxes":40}`).status() == 200
    expect admin().get("/batches").int_at("items.size") == 0
  })
}

test "fruit that runs ahead moves to an earlier order, and the check says so" {
  with_server(() => {
    fast = start_batch("A", pallets: 2, days: 4, target_color: 3)
    steady = start_batch("B", pallets: 2, days: 4, target_color: 3)
    saturday = order_for(6, 5, 5, boxes: 80).int_at("id")
    monday = order_for(8, 4, 4, boxes: 100).int_at("id")
    expect short_of(saturday) == 80 and admin().get("/batches").int_at("items.0.assigned") == 100

    pass_days(2)
    expect check_color(fast, "2").json_at("reassigned") == "[]"
    expect check_color(fast, "3.5").json_at("reassigned") == json.encode([
      Move { order_id: saturday, batch_id: fast, boxes_before: 0, boxes_after: 80 },
      Move { order_id: monday, batch_id: fast, boxes_before: 100, boxes_after: 0 },
      Move { order_id: monday, batch_id: steady, boxes_before: 0, boxes_after: 100 },
    ])
    expect short_of(saturday) == 0 and short_of(monday) == 0
  })
}

test "a check that's sent again isn't blamed for what a later check reassigned" {
  with_server(() => {
    batch = start_batch("A", pallets: 2, days: 6, target_color: 4)
    _ = order_for(7, 4, 4, boxes: 100)
    (client, path) = (admin().with_header("idempotency-key", "k"), "/batches/{batch}/checks")
    expect client.post(path, `{"color":1}`).json_at("reassigned") == "[]"
    expect check_color(batch, "3.5").int_at("reassigned.0.boxes_after") == 0
    expect client.post(path, `{"color":1}`).json_at("reassigned") == "[]"

    // Once it's been withdrawn, it's neither shown nor made again.
    expect admin().delete("/checks/1").status() == 204
    expect client.post(path, `{"color":1}`).text_at("code") == "already_done"
    expect admin().get(path).int_at("items.size") == 1
  })
}

test "boxes that are thrown away are no longer assigned" {
  with_server(() => {
    batch = start_batch("A", pallets: 2, days: 4, target_color: 4)
    order = order_for(5, 4, 4, boxes: 100).int_at("id")
    _ = admin().post("/batches/{batch}/discard", `{"boxes":30}`)
    expect short_of(order) == 30 and admin().get("/batches/{batch}").int_at("assigned") == 70
  })
}

test "fruit that's ripe early can be assigned once its room is unloaded" {
  with_server(() => {
    batch = start_batch("A", pallets: 2, days: 8, target_color: 4)
    order = order_for(6, 4, 4, boxes: 100).int_at("id")
    pass_days(4)
    expect check_color(batch, "4").status() == 201 and short_of(order) == 100
    expect scenes.unload_room(1).status() == 200 and short_of(order) == 0
  })
}
