import json
import keys
import tasks
import server/scenarios
import ./scenes {
  add_lot, admin, check_color, refusal_of, load_room, pass_days, short_of, start_room, unload_room,
  with_server,
}

with scenarios, Keys, keys.KeyChecks = scenes.fake_keys()

test "a room has a name of its own, and holds at least a pallet" {
  with_server(() => {
    expect admin().post("/rooms", `{"name":"A","capacity":24}`).int_at("capacity") == 24
    expect admin().post("/rooms", `{"name":"A","capacity":8}`).text_at("code") == "name_taken"
    expect admin().post("/rooms", `{"name":"B","capacity":0}`).status() == 400
  })
}

fn first_room(field: Str) -> Text { admin().get("/rooms").text_at("items.0.{field}") }
fn pallets_in_stock() -> Int { admin().get("/lots").int_at("items.0.pallets_left") }

test "a room is loaded, sealed for its program, and unloaded" {
  with_server(() => {
    (room, lot) = (scenes.add_room("A", 10), add_lot(pallets: 20))
    expect start_room(room, 5, 4).text_at("code") == "room_empty"
    expect load_room(room, lot, 6).int_at("boxes") == 300
    expect load_room(room, lot, 5).text_at("code") == "room_full"
    expect first_room("state") == "loading" and pallets_in_stock() == 14

    expect start_room(room, 3, 4).status() == 400
    expect start_room(room, 5, 4).text_at("ends_on") == "2027-03-06"
    expect start_room(room, 4, 4).text_at("code") == "room_sealed"
    expect load_room(room, lot, 1).text_at("code") == "room_sealed"

    pass_days(4)
    expect first_room("state") == "ripening"
    pass_days(1)
    expect first_room("state") == "finished"
    expect load_room(room, lot, 1).text_at("code") == "room_sealed"

    expect unload_room(room).text_at("state") == "empty"
    expect unload_room(room).text_at("code") == "room_empty"
    expect load_room(room, lot, 10).status() == 201 and pallets_in_stock() == 4
  })
}

test "pallets that were never started go back to their lot" {
  with_server(() => {
    (room, lot) = (scenes.add_room("A", 10), add_lot(pallets: 8))
    for _ in 0..2 { expect load_room(room, lot, 3).status() == 201 }
    expect load_room(room, lot, 3).text_at("code") == "too_few_pallets"
    expect unload_room(room).int_at("pallets") == 0 and pallets_in_stock() == 8
  })
}

// Room 1 was started today on the wrong program, with all of lot 1 as batches 1 and 2. Order 1 is
// due in six days.
fn with_mistaken_start(scene: fn()) {
  with_server(() => {
    (room, lot) = (scenes.add_room("A", 24), add_lot(pallets: 20, boxes_per_pallet: 48))
    _ = scenes.order_for(7, 4, 4, boxes: 900)
    for _ in 0..2 { expect load_room(room, lot, 10).status() == 201 }
    expect start_room(room, 8, 2).status() == 200
    scene()
  })
}

fn of_each_batch(field: Str) -> List<Text> {
  shown = admin().get("/batches")
  List.filled_by(shown.int_at("items.size"), at => shown.json_at("items.{at}.{field}"))
}

fn has_green_stock() -> Bool { admin().get("/lots").int_at("items.size") > 0 }

fn expect_start_taken_back() {
  expect first_room("state") == "empty" and pallets_in_stock() == 20
  expect of_each_batch("id") == [] and short_of(1) == 900

  projection = admin().get("/projection")
  for day in 0..14 { expect projection.int_at("days.{day}.boxes.1") == 960 }

  plan = admin().get("/plan")
  expect plan.int_at("proposals.size") == 1 and plan.int_at("gaps.0.short_after_plan") == 0
  expect plan.json_at("proposals.0.loads") == `[{"lot_id":1,"pallets":19}]`
  expect load_room(1, 1, 19).status() == 201 and start_room(1, 6, 4).status() == 200
  expect short_of(1) == 0
}

test "unloading a room on the day that it was started takes the start back" {
  with_mistaken_start(() => {
    expect unload_room(1).text_at("state") == "empty"
    expect_start_taken_back()
  })
}

test "a check that was withdrawn doesn't keep a start from being taken back" {
  with_mistaken_start(() => {
    expect admin().delete("/checks/{check_color(1, "3.0").int_at("id")}").status() == 204
    expect unload_room(1).status() == 200
    expect_start_taken_back()
  })
}

test "one check keeps the whole room's start, even if it's withdrawn after the unloading" {
  with_mistaken_start(() => {
    check = check_color(1, "3.0").int_at("id")
    expect unload_room(1).text_at("state") == "empty"
    expect of_each_batch("color") == ["3.0", "1.0"] and not has_green_stock()

    expect admin().delete("/checks/{check}").status() == 204
    expect unload_room(1).text_at("code") == "room_empty"
    expect of_each_batch("id") == ["1", "2"] and not has_green_stock()
  })
}

test "a discard keeps the whole room's start, even if it leaves nothing of its batch" {
  with_mistaken_start(() => {
    (boxes, left): (Int, List<Text>) = each((1, ["479", "480"]), (480, ["480"]))
    _ = admin().post("/batches/1/discard", json.object().put("boxes", boxes).finish())
    expect unload_room(1).text_at("state") == "empty"
    expect of_each_batch("boxes_left") == left and not has_green_stock()
  })
}

test "fruit that has been in a started room overnight goes on ripening" {
  with_mistaken_start(() => {
    scenarios.move_clock(15h)  // to just after midnight
    expect unload_room(1).text_at("state") == "empty"
    expect of_each_batch("color") == ["1.1", "1.1"] and not has_green_stock()
    pass_days(1)
    expect of_each_batch("color") == ["1.6", "1.6"]
  })
}

test "a start that's taken back returns each lot's pallets, whatever the room held before" {
  with_server(() => {
    _ = [
      check_color(scenes.start_batch("A", pallets: 5, days: 4, target_color: 4), "2"),
      unload_room(1),
    ]
    for pallets in [2, 3] { _ = load_room(1, add_lot(pallets: 4 + pallets), pallets) }
    _ = [start_room(1, 4, 4), unload_room(1)]

    lots = admin().get("/lots")
    expect [0, 1].map(at => lots.int_at("items.{at}.pallets_left")) == [6, 7]
    expect of_each_batch("id") == ["1"]
  })
}

test "a check or a discard that races the unloading either keeps the start, or finds no batch" {
  with_mistaken_start(() => {
    (path, body) = each(("/batches/2/checks", `{"color":3}`), ("/batches/2/discard", `{"boxes":1}`))
    (recorded, unloaded) = simulate(only: [], () => {
      tasks.all(() => admin().post(path, body).status(), () => unload_room(1).status())
    })

    expect unloaded == 200
    if recorded == 404 {
      expect of_each_batch("id") == [] and pallets_in_stock() == 20
    } else {
      expect recorded is 200 | 201 and of_each_batch("id") == ["1", "2"] and not has_green_stock()
    }
  })
}

test "unloadings that race each other return the pallets once" {
  with_mistaken_start(() => {
    expect tasks.map_index(3, _ => unload_room(1).status()).sorted() == [200, 409, 409]
    expect pallets_in_stock() == 20
  })
}

test "loads that race each other don't overfill a room" {
  with_server(() => {
    (room, lot) = (scenes.add_room("A", 10), add_lot(pallets: 20))
    statuses = tasks.map_index(4, _ => load_room(room, lot, 4).status())
    expect statuses.sorted() == [201, 201, 409, 409] and pallets_in_stock() == 12
  })
}

test "a load that races the start is either in the room when it starts, or refused" {
  with_server(() => {
    (room, lot) = (scenes.add_room("A", 10), add_lot(pallets: 20))
    _ = load_room(room, lot, 1)
    (loaded, started) = simulate(only: [], () => {
      tasks.all(() => load_room(room, lot, 1), () => start_room(room, 5, 4))
    })

    expected = if loaded.status() == 201 { 2 } else { 1 }
    expect expected == 2 or loaded.text_at("code") == "room_sealed"
    expect started.int_at("pallets") == expected and pallets_in_stock() == 20 - expected
  })
}

test "loads and a discard that race each other can't take the same pallets" {
  with_server(() => {
    (ids, lot) = (["A", "B"].map(name => scenes.add_room(name, 10)), add_lot(pallets: 9))
    replies = tasks.map_index(3, i => {
      if i < 2 { return load_room(ids[i], lot, 4) }
      admin().post("/lots/{lot}/discard", `{"pallets":4}`)
    })

    expect replies.count(reply => reply.status() < 300) == 2 and pallets_in_stock() == 1
    expect replies.count(reply => reply.status() == 409) == 1
  })
}

// Loads batch 1's room from lot 1, past the server.
fn refusal_of_load(pallets: Int) -> Text? {
  refusal_of([
    "insert into batch values (default, 1, 1, {pallets}, {pallets * 50}, {pallets * 50})",
    "update lot set pallets_left = pallets_left - {pallets}",
  ])
}

test "the database itself keeps a started room sealed" {
  with_server(() => {
    (room, lot) = (scenes.add_room("A", 10), add_lot(pallets: 20))
    _ = load_room(room, lot, 1)
    expect refusal_of_load(10) == "loaded_before_the_start"
    expect refusal_of_load(1) is none

    _ = start_room(room, 5, 4)
    expect refusal_of_load(1) == "loaded_before_the_start"
    expect refusal_of(["update batch set pallets = 2", "update lot set pallets_left = 16"])
      == "batch_never_moves_or_grows"
    expect refusal_of(["insert into run (room_id) values (1)"]) == "one_run_in_a_room"
    expect refusal_of(["update run set started_on = null, days = null, target_color = null"])
      == "program_is_final"
  })
}
