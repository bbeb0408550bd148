import json
import keys
import tasks
import server/scenarios
import ./scenes {
  add_lot, add_started_room, admin, check_color, load_room, pass_days, refusal_of, set_pace,
  short_of, start_room, unload_room, with_server,
}

with scenarios, Keys, keys.KeyChecks = scenes.fake_keys()

test "a room has a name of its own, and holds at least a pallet" {
  with_server(() => {
    expect admin().post("/rooms", `{"name":"A","capacity":24}`).int_at("capacity") == 24
    expect admin().post("/rooms", `{"name":"A","capacity":8}`).text_at("code") == "name_taken"
    expect admin().post("/rooms", `{"name":"B","capacity":0}`).status() == 400
  })
}

fn first_room(field: Str) -> Text { admin().get("/rooms").text_at("items.0.{field}") }
fn pallets_in_stock() -> Int { admin().get("/lots").int_at("items.0.pallets_left") }

test "a room is loaded, sealed for its program, and unloaded" {
  with_server(() => {
    (room, lot) = (scenes.add_room("A", 10), add_lot(pallets: 20))
    expect start_room(room, 5, 4).text_at("code") == "room_empty"
    expect load_room(room, lot, 6).int_at("boxes") == 300
    expect load_room(room, lot, 5).text_at("code") == "room_full"
    expect first_room("state") == "loading" and pallets_in_stock() == 14

    expect start_room(room, 3, 4).status() == 400
    expect start_room(room, 5, 4).text_at("ends_on") == "2027-03-06"
    expect start_room(room, 4, 4).text_at("code") == "room_sealed"
    expect load_room(room, lot, 1).text_at("code") == "room_sealed"

    pass_days(4)
    expect first_room("state") == "ripening"
    pass_days(1)
    expect first_room("state") == "finished"
    expect load_room(room, lot, 1).text_at("code") == "room_sealed"

    expect unload_room(room).text_at("state") == "empty"
    expect unload_room(room).text_at("code") == "room_empty"
    expect load_room(room, lot, 10).status() == 201 and pallets_in_stock() == 4
  })
}

test "pallets that were never started go back to their lot" {
  with_server(() => {
    (room, lot) = (scenes.add_room("A", 10), add_lot(pallets: 8))
    for _ in 0..2 { expect load_room(room, lot, 3).status() == 201 }
    expect load_room(room, lot, 3).text_at("code") == "too_few_pallets"
    expect unload_room(room).int_at("pallets") == 0 and pallets_in_stock() == 8
  })
}

// Room 1 was started today on the wrong program, with all of lot 1 as batches 1 and 2. Order 1 is
// due in six days.
fn with_mistaken_start(scene: fn()) {
  with_server(() => {
    lot = add_lot(pallets: 20, boxes_per_pallet: 48)
    add_started_room("A", pallets: 20, days: 8, target_color: 2, batches: 2, capacity: 24, lot)
    scenes.add_order(march: 7, 4, 4, boxes: 900)
    scene()
  })
}

fn of_each_batch(field: Str) -> List<Text> {
  shown = admin().get("/batches")
  List.filled_by(shown.int_at("items.size"), at => shown.json_at("items.{at}.{field}"))
}

fn has_green_stock() -> Bool { admin().get("/lots").int_at("items.size") > 0 }

fn expect_start_taken_back() {
  expect first_room("state") == "empty" and pallets_in_stock() == 20
  expect of_each_batch("id") == [] and short_of(1) == 900

  projection = admin().get("/projection")
  for day in 0..14 { expect projection.int_at("days.{day}.boxes.1") == 960 }

  plan = admin().get("/plan")
  expect plan.int_at("proposals.size") == 1 and plan.int_at("gaps.0.short_after_plan") == 0
  expect plan.json_at("proposals.0.loads") == `[{"lot_id":1,"pallets":19}]`
  expect load_room(1, 1, 19).status() == 201 and start_room(1, 6, 4).status() == 200
  expect short_of(1) == 0
}

test "unloading a room on the day that it was started takes the start back" {
  with_mistaken_start(() => {
    expect unload_room(1).text_at("state") == "empty"
    expect_start_taken_back()
  })
}

test "a check that was withdrawn doesn't keep a start from being taken back" {
  with_mistaken_start(() => {
    expect admin().delete("/checks/{check_color(1, "3.0").int_at("id")}").status() == 204
    expect unload_room(1).status() == 200
    expect_start_taken_back()
  })
}

test "one check keeps the whole room's start, even if it's withdrawn after the unloading" {
  with_mistaken_start(() => {
    check = check_color(1, "3.0").int_at("id")
    expect unload_room(1).text_at("state") == "empty"
    expect of_each_batch("color") == ["3.0", "1.0"] and not has_green_stock()

    expect admin().delete("/checks/{check}").status() == 204
    expect unload_room(1).text_at("code") == "room_empty"
    expect of_each_batch("id") == ["1", "2"] and not has_green_stock()
  })
}

test "a discard keeps the whole room's start, even if it leaves nothing of its batch" {
  with_mistaken_start(() => {
    (boxes, left): (Int, List<Text>) = each((1, ["479", "480"]), (480, ["480"]))
    _ = admin().post("/batches/1/discard", json.object().put("boxes", boxes).finish())
    expect unload_room(1).text_at("state") == "empty"
    expect of_each_batch("boxes_left") == left and not has_green_stock()
  })
}

test "fruit that has been in a started room overnight goes on ripening" {
  with_mistaken_start(() => {
    scenarios.move_clock(15h)  // to just after midnight
    expect unload_room(1).text_at("state") == "empty"
    expect of_each_batch("color") == ["1.1", "1.1"] and not has_green_stock()
    pass_days(1)
    expect of_each_batch("color") == ["1.6", "1.6"]
  })
}

test "a start that's taken back returns each lot's pallets, whatever the room held before" {
  with_server(() => {
    add_started_room("A", pallets: 5, days: 4, target_color: 4)
    _ = [check_color(1, "2"), unload_room(1)]
    for pallets in [2, 3] { _ = load_room(1, add_lot(pallets: 4 + pallets), pallets) }
    _ = [start_room(1, 4, 4), unload_room(1)]

    lots = admin().get("/lots")
    expect [0, 1].map(at => lots.int_at("items.{at}.pallets_left")) == [6, 7]
    expect of_each_batch("id") == ["1"]
  })
}

test "a check or a discard that races the unloading either keeps the start, or finds no batch" {
  with_mistaken_start(() => {
    (path, body) = each(("/batches/2/checks", `{"color":3}`), ("/batches/2/discard", `{"boxes":1}`))
    (recorded, unloaded) = simulate(only: [], () => {
      tasks.all(() => admin().post(path, body).status(), () => unload_room(1).status())
    })

    expect unloaded == 200
    if recorded == 404 {
      expect of_each_batch("id") == [] and pallets_in_stock() == 20
    } else {
      expect recorded is 200 | 201 and of_each_batch("id") == ["1", "2"] and not has_green_stock()
    }
  })
}

test "unloadings that race each other return the pallets once" {
  with_mistaken_start(() => {
    expect tasks.map_index(3, _ => unload_room(1).status()).sorted() == [200, 409, 409]
    expect pallets_in_stock() == 20
  })
}

test "loads that race each other don't overfill a room" {
  with_server(() => {
    (room, lot) = (scenes.add_room("A", 10), add_lot(pallets: 20))
    statuses = tasks.map_index(4, _ => load_room(room, lot, 4).status())
    expect statuses.sorted() == [201, 201, 409, 409] and pallets_in_stock() == 12
  })
}

test "a load that races the start is either in the room when it starts, or refused" {
  with_server(() => {
    (room, lot) = (scenes.add_room("A", 10), add_lot(pallets: 20))
    _ = load_room(room, lot, 1)
    (loaded, started) = simulate(only: [], () => {
      tasks.all(() => load_room(room, lot, 1), () => start_room(room, 5, 4))
    })

    expected = if loaded.status() == 201 { 2 } else { 1 }
    expect expected == 2 or loaded.text_at("code") == "room_sealed"
    expect started.int_at("pallets") == expected and pallets_in_stock() == 20 - expected
  })
}

test "loads and a discard that race each other can't take the same pallets" {
  with_server(() => {
    (ids, lot) = (["A", "B"].map(name => scenes.add_room(name, 10)), add_lot(pallets: 9))
    replies = tasks.map_index(3, i => {
      if i < 2 { return load_room(ids[i], lot, 4) }
      admin().post("/lots/{lot}/discard", `{"pallets":4}`)
    })

    expect replies.count(reply => reply.status() < 300) == 2 and pallets_in_stock() == 1
    expect replies.count(reply => reply.status() == 409) == 1
  })
}

// Loads batch 1's room from lot 1, past the server.
fn refusal_of_load(pallets: Int) -> Text? {
  refusal_of([
    "insert into batch values (default, 1, 1, {pallets}, {pallets * 50}, {pallets * 50})",
    "update lot set pallets_left = pallets_left - {pallets}",
  ])
}

test "the database itself keeps a started room sealed" {
  with_server(() => {
    (room, lot) = (scenes.add_room("A", 10), add_lot(pallets: 20))
    _ = load_room(room, lot, 1)
    expect refusal_of_load(10) == "loaded_before_the_start"
    expect refusal_of_load(1) is none

    _ = start_room(room, 5, 4)
    expect refusal_of_load(1) == "loaded_before_the_start"
    expect refusal_of(["update batch set pallets = 2", "update lot set pallets_left = 16"])
      == "batch_never_moves_or_grows"
    expect refusal_of(["insert into run (room_id) values (1)"]) == "one_run_in_a_room"
    expect refusal_of(["update run set started_on = null, days = null, target_color = null"])
      == "program_is_final"
  })
}

// ## Changes of pace

// The stages that the projection has fruit at, on each of its first days.
fn projected_stages(days: Int) -> List<Int> {
  shown = admin().get("/projection?days={days}")
  var stages = List<Int>()
  for day in 0..days {
    for stage in 1..=7 {
      if shown.int_at("days.{day}.boxes.{stage}") > 0 { stages.push(stage) }
    }
  }

  stages
}

test "a room is cooled and kept longer, and its fruit and orders follow" {
  with_server(() => {
    add_started_room("A", pallets: 20, days: 6, target_color: 4, batches: 2)
    expect scenes.order_for(8, 3, 4, boxes: 100).json_at("fruit.0.color") == "4.5"
    pass_days(2)
    changed = set_pace(1, "0.3", days: 8)
    expect changed.status() == 200 and changed.body == admin().get("/rooms").json_at("items.0")
    expect ["ends_on", "days", "pace", "target_color"].map(field => changed.json_at(field))
      == [`"2027-03-09"`, "8", "0.3", "4"]
    expect of_each_batch("color") == ["2.0", "2.0"] and short_of(1) == 100
    expect of_each_batch("ready_on") == [`"2027-03-09"`, `"2027-03-09"`]
    expect of_each_batch("unsellable_on") == [`"2027-03-18"`, `"2027-03-18"`]
    expect projected_stages(8) == [2, 2, 2, 2, 3, 3, 3, 4]

    for (days, color, state) in [
      (1, "2.3", "ripening"),
      (3, "3.2", "ripening"),
      (2, "3.8", "finished"),
      (1, "4.3", "finished"),
    ] {
      pass_days(days)
      expect of_each_batch("color") == [color, color] and first_room("state") == state
      expect load_room(1, 1, 1).text_at("code") == "room_sealed"
    }
  })
}

test "a day's last change stands, and a check shifts its batch without changing the pace" {
  with_server(() => {
    add_started_room("A", pallets: 20, days: 7, target_color: 4, batches: 2)
    pass_days(3)
    check = check_color(2, "3.0").int_at("id")
    for pace in ["0.9", "0.2"] { expect set_pace(1, pace).json_at("pace") == pace }

    is_withdrawn = each(false, true)
    first = ["2.2", "2.4", "2.6", "3.6", "4.6", "5.1"]
    second = ["3.0", "3.2", "3.4", "4.4", "5.4", "5.9"]
    for at, color in first {
      if at == 2 {
        expect set_pace(1, "1.0").int_at("days") == 7
        if is_withdrawn { expect admin().delete("/checks/{check}").status() == 204 }
      }

      expect of_each_batch("color")
        == [color, if is_withdrawn and at >= 2 { color } else { second[at] }]
      pass_days(1)
    }
  })
}

test "a change without days keeps the end that the last one set" {
  with_server(() => {
    add_started_room("A", pallets: 20, days: 6, target_color: 4, batches: 2)
    expect set_pace(1, "0.3", days: 8).int_at("days") == 8
    pass_days(each(0, 7))
    expect set_pace(1, "0.4").int_at("days") == 8
  })
}

// All that a change of pace could alter.
fn rooms_and_batches() -> List<Text> { ["/rooms", "/batches"].map(path => admin().get(path).body) }

fn expect_refused(room: Int, pace: Str, days: Int?, status: Int, code: Str? = none) {
  before = rooms_and_batches()
  reply = set_pace(room, pace, days)
  expect reply.status() == status and rooms_and_batches() == before
  if code is some(name) { expect reply.text_at("code") == name }
}

test "a change is refused if its values are bad, or its room isn't ripening" {
  with_server(() => {
    add_started_room("A", pallets: 20, days: 6, target_color: 4, batches: 2)
    _ = [scenes.add_room("Empty", 1), scenes.add_room("Loading", 1)]
    _ = load_room(3, add_lot(pallets: 1), 1)
    pass_days(4)
    expect_refused(1, "0.5", 4, 409, "ends_too_soon")
    for pace in ["0", "1.1", "0.25", "null"] { expect_refused(1, pace, none, 400) }
    for days in [3, 9] { expect_refused(1, "0.5", days, 400) }
    for room in [2, 3] { expect_refused(room, "0.5", 8, 409, "not_ripening") }
    expect_refused(4, "0.5", none, 404)

    before = rooms_and_batches()
    for role in ["sales", "planner"] {
      expect scenes.hire(role, role).post("/rooms/1/pace", `{"pace":0.3}`).status() == 403
    }

    expect rooms_and_batches() == before
    pass_days(2)
    for days in [none, some(4), some(8)] { expect_refused(1, "0.5", days, 409, "not_ripening") }
  })
}

test "a change goes with a start that's taken back, and unloading still ends a program" {
  with_server(() => {
    add_started_room("A", pallets: 20, days: 6, target_color: 4, batches: 2)
    expect set_pace(1, "1.0").status() == 200
    expect unload_room(1).status() == 200 and pallets_in_stock() == 20

    for _ in 0..2 { _ = load_room(1, 1, 10) }
    expect not start_room(1, 6, 4).contains("pace")
    expect scenes.order_for(7, 4, 4, boxes: 1).json_at("fruit.0.color") == "4.0"

    pass_days(2)
    expect set_pace(1, "0.3").status() == 200
    pass_days(1)
    expect not unload_room(1).contains("pace") and of_each_batch("color") == ["2.3", "2.3"]
    pass_days(1)
    expect of_each_batch("color") == ["2.8", "2.8"]
  })
}

test "of changes that race each other, one stands whole" {
  with_server(() => {
    add_started_room("A", pallets: 20, days: 6, target_color: 4, batches: 2)
    statuses = tasks.map_index(3, i => set_pace(1, "0.{4 + i}", days: 4 + i).status())
    expect statuses == [200, 200, 200]
    expect admin().get("/rooms").json_at("items.0.pace") == "0.{first_room("days")}"
  })
}

test "a change that races the unloading either comes first, or is refused" {
  with_server(() => {
    add_started_room("A", pallets: 20, days: 6, target_color: 4, batches: 2)
    days = each(0, 2)
    pass_days(days)
    (changed, unloaded) = simulate(only: [], () => {
      tasks.all(() => set_pace(1, "1.0", days: 8), () => unload_room(1))
    })

    expect unloaded.status() == 200 and not admin().get("/rooms").contains("pace")
    expect changed.status() == 200 or changed.text_at("code") == "not_ripening"
    pass_days(1)
    expect of_each_batch("color").join(" ") == if days == 0 { "" } else { "2.5 2.5" }
  })
}
