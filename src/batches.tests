import keys
import tasks
import server/scenarios
import ./scenes {
  add_loaded_room, add_order, add_started_room, admin, check_color, color_of, pass_days, refusal_of,
  short_of, with_server,
}

with scenarios, Keys, keys.KeyChecks = scenes.fake_keys()

test "a batch is green until it's started, and can't be checked or thrown away" {
  with_server(() => {
    batch = add_loaded_room("A", pallets: 2).batch
    pass_days(3)
    expect color_of(batch) == "1.0"
    expect check_color(batch, "2").text_at("code") == "not_started"
    expect admin().post("/batches/{batch}/discard", `{"boxes":1}`).text_at("code") == "not_started"
  })
}

test "only the boxes that are left can be thrown away" {
  with_server(() => {
    path = "/batches/{add_started_room("A", pallets: 2, days: 6, target_color: 4).batch}/discard"
    expect admin().post(path, `{"boxes":60}`).int_at("boxes_left") == 40
    expect admin().post(path, `{"boxes":41}`).text_at("code") == "too_few_boxes"
    expect refusal_of(["update batch set boxes_left = -1"]) == "batch_check"
    expect admin().post(path, `{"boxes":40}`).status() == 200
    expect admin().get("/batches").int_at("items.size") == 0
  })
}

test "boxes that are thrown away are no longer assigned" {
  with_server(() => {
    batch = add_started_room("A", pallets: 2, days: 4, target_color: 4).batch
    order = add_order(march: 5, 4, 4, boxes: 100)
    _ = admin().post("/batches/{batch}/discard", `{"boxes":30}`)
    expect short_of(order) == 30 and admin().get("/batches/{batch}").int_at("assigned") == 70
  })
}

test "fruit that's ripe early can be assigned once its room is unloaded" {
  with_server(() => {
    batch = add_started_room("A", pallets: 2, days: 8, target_color: 4).batch
    order = add_order(march: 6, 4, 4, boxes: 100)
    pass_days(4)
    expect check_color(batch, "4").status() == 201 and short_of(order) == 100
    expect scenes.unload_room(1).status() == 200 and short_of(order) == 0
  })
}
