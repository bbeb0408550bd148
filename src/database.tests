// These send statements past the server, to see what the database refuses by itself.
import keys
import sql
import server/scenarios
import server/test_db
import ./main
import ./scenes {
  add_loaded_room, add_lot, add_order, add_room, add_started_room, admin, pass_days, refusal_of,
  start_room, unload_room, with_server,
}

with scenarios, Keys, keys.KeyChecks = scenes.fake_keys()

// Batch 1 has 100 boxes, which are at color 4 in their sealed room. Order 1 wants 400 today.
fn with_ripe_batch(scene: fn()) {
  with_server(() => {
    add_started_room("A", pallets: 2, days: 4, target_color: 4)
    add_order(march: 5, 4, 4, boxes: 400)
    pass_days(4)
    scene()
  })
}

const close_order: Sql = "update sales_order set status = 'delivered'"

fn delivery_of(boxes: Int) -> Sql {
  "insert into delivery values (default, 1, 1, '2027-03-05', {boxes}, 4)"
}

fn leave_boxes(boxes: Int) -> Sql { "update batch set boxes_left = {boxes}" }

test "a delivery's boxes have to come out of its batch" {
  with_ripe_batch(() => {
    _ = unload_room(1)
    expect admin().post("/batches/1/discard", `{"boxes":30}`).status() == 200

    unbalanced: List<List<Sql>> = [
      [delivery_of(400)],
      [delivery_of(400), leave_boxes(0)],
      [delivery_of(71), leave_boxes(0)],
      [delivery_of(30)],  // as many as were thrown away
      [delivery_of(10), leave_boxes(0)],
    ]

    for statements in unbalanced {
      expect refusal_of(statements + [close_order]) == "every_box_is_accounted_for"
    }

    expect refusal_of([delivery_of(30), close_order, "update batch set boxes_discarded = 0"])
      == "batch_keeps_its_record"
    expect refusal_of(["update batch set boxes = 500, boxes_discarded = 430"])
      == "batch_keeps_its_record"
    expect refusal_of([delivery_of(70), leave_boxes(0), close_order]) is none
  })
}

test "nothing is delivered from a sealed room" {
  with_ripe_batch(() => {
    statements = [delivery_of(10), leave_boxes(90), close_order]
    expect refusal_of(statements) == "delivered_after_unloading"
    _ = unload_room(1)
    expect refusal_of(statements) is none
  })
}

test "an unloaded run isn't sealed again" {
  with_ripe_batch(() => {
    _ = unload_room(1)
    expect refusal_of(["update run set unloaded_on = null"]) == "unloading_is_final"
    expect refusal_of(["update run set unloaded_on = unloaded_on + 1"]) == "unloading_is_final"
  })
}

test "a check can't be edited to be greener than an earlier one" {
  with_ripe_batch(() => {
    for color in ["4", "5"] { expect scenes.check_color(1, color).status() == 201 }
    expect refusal_of(["update color_check set color = 3 where id = 2"]) == "check_is_never_edited"
  })
}

// Checks batch 1, as of that day of March.
fn check_of(march: Int, color: Int) -> Sql {
  "insert into color_check values (default, 1, make_date(2027, 3, {march}::int), {color})"
}

test "checks never get greener from day to day, in whatever order they're entered" {
  with_ripe_batch(() => {
    expect refusal_of([check_of(march: 3, color: 3)]) is none
    for (march, color) in [(2, 4), (3, 2), (4, 2)] {
      expect refusal_of([check_of(march, color)]) == "never_greener_by_day"
    }

    for (march, color) in [(1, 2), (2, 3)] { expect refusal_of([check_of(march, color)]) is none }
    expect admin().get("/batches/1").json_at("color") == "4.5"
  })
}

test "a delivery closes its order, and then neither can change" {
  with_ripe_batch(() => {
    _ = unload_room(1)
    send: List<Sql> = [delivery_of(60), leave_boxes(40)]
    expect refusal_of(send) == "delivery_closes_a_due_order"
    expect refusal_of(send + ["update sales_order set delivery_on = '2027-03-06'", close_order])
      == "delivery_closes_a_due_order"
    expect refusal_of(send + [close_order]) is none

    changes: List<Sql> = ["boxes = 59", "min_color = 6, max_color = 7", "status = 'open'"]
    for change in changes {
      expect refusal_of(["update sales_order set {change}"]) == "closed_order_is_final"
    }

    expect refusal_of(["update delivery set color = 7"]) == "delivery_is_never_edited"
    expect refusal_of(["delete from delivery", "update batch set boxes_discarded = 60"])
      == "delivery_is_kept"
  })
}

// Lot 1 had 10 pallets. Two are waiting in room 1 as batch 1, and three were discarded.
fn with_loaded_room(scene: fn()) {
  with_server(() => {
    add_loaded_room("A", pallets: 2, capacity: 4, lot: add_lot(pallets: 10))
    expect admin().post("/lots/1/discard", `{"pallets":3}`).int_at("pallets_left") == 5
    scene()
  })
}

fn leave_pallets(pallets: Int) -> Sql { "update lot set pallets_left = {pallets}" }

test "a pallet is in its lot or in a batch, and never both or neither" {
  with_loaded_room(() => {
    expect refusal_of([leave_pallets(6)]) == "every_pallet_is_accounted_for"
    expect refusal_of(["delete from batch"]) == "every_pallet_is_accounted_for"
    expect refusal_of(["insert into batch values (default, 1, 1, 1, 50, 50)"])
      == "every_pallet_is_accounted_for"

    expect refusal_of([leave_pallets(6), "update lot set pallets = 11"]) == "lot_keeps_its_record"
    expect refusal_of([leave_pallets(6), "update lot set pallets_discarded = 2"])
      == "lot_keeps_its_record"
    expect refusal_of(["delete from batch", leave_pallets(7)]) is none
  })
}

test "a batch has the boxes that were on its pallets" {
  with_loaded_room(() => {
    expect refusal_of(["insert into batch values (default, 1, 1, 1, 51, 51)", leave_pallets(4)])
      == "boxes_come_from_pallets"
    expect refusal_of(["update lot set boxes_per_pallet = 60"]) == "lot_keeps_its_record"
  })
}

test "pallets can't go back to their lot once they're started, or have lost boxes" {
  with_loaded_room(() => {
    put_back: List<Sql> = ["delete from batch", leave_pallets(7)]
    lose_a_box: List<Sql> = ["update batch set boxes_left = 99, boxes_discarded = 1"]
    expect refusal_of(lose_a_box + put_back) == "returned_before_the_start"

    _ = start_room(1, 4, 4)
    expect refusal_of(put_back) == "returned_before_the_start"
    expect refusal_of(put_back + ["delete from run"]) == "start_is_taken_back_on_its_day"
  })
}

test "a batch has no check from before its start" {
  with_loaded_room(() => {
    expect refusal_of([check_of(march: 1, color: 1)]) == "checked_since_the_start"
    pass_days(1)
    _ = start_room(1, 4, 4)
    expect refusal_of([check_of(march: 1, color: 1)]) == "checked_since_the_start"
    expect refusal_of([check_of(march: 2, color: 1)]) is none
  })
}

// Takes back the start of `with_loaded_room`'s run, as of that day of March.
fn take_back(march: Int) -> List<Sql> {
  [
    "update run set taken_back_on = make_date(2027, 3, {march}::int)",
    "delete from batch",
    leave_pallets(7),
    "delete from run",
  ]
}

test "a start is only taken back on its own day, and before its room is unloaded" {
  with_loaded_room(() => {
    _ = start_room(1, 4, 4)
    expect refusal_of(take_back(2)) == "start_is_taken_back_on_its_day"
    unload: List<Sql> = ["update run set unloaded_on = started_on"]
    expect refusal_of(unload + take_back(1)) == "start_is_taken_back_on_its_day"
    expect refusal_of(take_back(1)[..3]) == "returned_before_the_start"
    expect refusal_of(take_back(1)) is none
  })
}

test "a start isn't taken back if its fruit has a check, or has lost boxes" {
  with_loaded_room(() => {
    _ = start_room(1, 4, 4)
    check = scenes.check_color(1, "1").int_at("id")
    expect refusal_of(take_back(1)) == "color_check_batch_id_fkey"

    _ = [admin().delete("/checks/{check}"), admin().post("/batches/1/discard", `{"boxes":1}`)]
    expect refusal_of(take_back(1)) == "returned_before_the_start"
  })
}

test "a load can't end up in a room that's too small for it" {
  with_loaded_room(() => {
    _ = add_room("B", 1)
    expect refusal_of(["update run set room_id = 2"]) == "run_stays_in_its_room"
    expect refusal_of(["update room set capacity = 1"]) == "room_holds_its_load"
    expect refusal_of(["update room set capacity = 2"]) is none
  })
}

const out_of_order: Str = "The room has a record from a later day."

// Changes run 1's pace, as of that day of March.
fn pace_change(march: Int, days: Int) -> Sql {
  "insert into pace_change values (1, make_date(2027, 3, {march}::int), 0.3, {days})"
}

test "a pace is only changed in the middle of its program, and in order of day" {
  with_loaded_room(() => {
    expect refusal_of([pace_change(1, 8)]) is not none
    pass_days(1)
    _ = start_room(1, 5, 4)
    expect refusal_of([pace_change(1, 8)]) == out_of_order
    expect refusal_of([pace_change(7, 8)]) == "pace_is_changed_before_the_end"
    expect refusal_of([pace_change(6, 4)]) == "pace_is_changed_before_the_end"
    expect refusal_of([pace_change(6, 8)]) is none
    expect refusal_of([pace_change(5, 8)]) == out_of_order
    expect refusal_of([pace_change(8, 8)]) is none

    expect scenes.set_pace(1, "0.5").status() == 409
    expect refusal_of(["update run set unloaded_on = '2027-03-09'", pace_change(9, 8)])
      == out_of_order
  })
}

test "a change of pace is final once there's a later one, or its room is unloaded" {
  with_loaded_room(() => {
    _ = [start_room(1, 6, 4), scenes.set_pace(1, "0.1")]
    pass_days(1)
    _ = scenes.set_pace(1, "0.2")
    expect refusal_of(["update pace_change set pace = 1 where pace = 0.1"]) == out_of_order
    expect refusal_of(["update pace_change set changed_on = '2027-03-03' where pace = 0.2"])
      == out_of_order
    expect refusal_of(["delete from pace_change"]) == "pace_change_only_goes_with_its_run"

    _ = unload_room(1)
    expect refusal_of(["update pace_change set pace = 1 where pace = 0.2"]) == out_of_order
  })
}

const first_release_steps = 14

// What the first release would have saved. Of 10 pallets, 4 were loaded and 1 was discarded. Of
// their 200 boxes, 60 were delivered and 15 were discarded.
const first_release_rows: List<Sql> = [
  "insert into room values (1, 'A', 4)",
  "insert into lot values (1, 'Ecuador', '2027-02-20', '2027-03-13', 50, 10, 5)",
  "insert into run (id, room_id) values (1, 1)",
  "insert into batch values (1, 1, 1, 4, 200, 125)",
  "update run set started_on = '2027-02-24', days = 4, target_color = 4, unloaded_on = '2027-02-28'",
  "insert into sales_order values (1, 'delivered', 'Corner Market', '2027-02-28', 60, 4, 4)",
  "insert into delivery values (1, 1, 1, '2027-02-28', 60, 4)",
]

test "an upgrade works out what was discarded before it" {
  test_db.run(
    main.main,
    Migrations.steps[..first_release_steps],
    inserts: first_release_rows,
    () => {
      expect admin().post("/batches/1/discard", `{"boxes":5}`).int_at("boxes_left") == 120
      expect test_db.rows("select boxes_discarded from batch")[0][0] == "20"
      expect admin().post("/lots/1/discard", `{"pallets":2}`).int_at("pallets_left") == 3
      expect test_db.rows("select pallets_discarded from lot")[0][0] == "3"
    },
  )
}

test "after an upgrade a batch goes on from the same check, even if the date had gone back" {
  checks: List<Sql> = [
    "insert into color_check values (default, 1, '2027-03-01', 4)",
    "insert into color_check values (default, 1, '2027-02-28', 5)",
  ]

  test_db.run(
    main.main,
    Migrations.steps[..first_release_steps],
    inserts: first_release_rows + checks,
    () => { expect admin().get("/batches/1").json_at("color") == "5.5" },
  )
}
