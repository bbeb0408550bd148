import keys
import server/scenarios
import ./scenes {
  add_loaded_room, add_lot, add_order, add_room, add_started_room, admin, check_color, load_room,
  order_for, pass_days, short_of, unload_room, with_server,
}

with scenarios, Keys, keys.KeyChecks = scenes.fake_keys()

fn current_plan(days: Int = 14) -> Report {
  json.decode<Report>(admin().get("/plan?days={days}").body) catch e { panic("{e}") }
}

test "following the proposals each day fills the orders" {
  with_server(() => {
    _ = [add_room("A", 4), add_room("B", 2), add_lot(pallets: 3), add_lot(pallets: 20)]
    ids = [
      add_order(march: 5, 4, 4, boxes: 280),
      add_order(march: 9, 3, 4, boxes: 90),
      add_order(march: 11, 5, 6, boxes: 200),
    ]

    expect current_plan().gaps.map(gap => (gap.short, gap.short_after_plan))
      == [(280, 0), (90, 0), (200, 0)]

    for march in 1..=7 {
      for proposal in current_plan().proposals.filter(each => each.start_on.day == march) {
        carry_out(proposal)
      }

      // Orders are delivered on their day, which for the first is Friday.
      if march == 5 { deliver_as_assigned(ids[0]) }
      pass_days(1)
    }

    expect ids.all(id => short_of(id) == 0)
    expect current_plan().proposals.is_empty() and current_plan().gaps.is_empty()
  })
}

fn carry_out(proposal: Proposal) {
  path = "/rooms/{proposal.room_id}"
  unload_if_finished(proposal.room_id)
  for load in proposal.loads {
    expect admin().post("{path}/load", json.encode(load)).status() == 201
  }

  expect admin().post("{path}/start", json.encode(proposal.program)).status() == 200
}

fn make(change: Change) {
  expect scenes.set_pace(change.room_id, change.pace.text(), change.days).status() == 200
}

fn unload_if_finished(room: Int) {
  if admin().get("/rooms").text_at("items.{room - 1}.state") == "finished" { _ = unload_room(room) }
}

fn deliver_as_assigned(order: Int) {
  for room in 1..=admin().get("/rooms").int_at("items.size") { unload_if_finished(room) }

  fruit = admin().get("/orders/{order}").json_at("fruit")
  expect admin().post("/orders/{order}/deliver", "\{\"fruit\":{fruit}}").status() == 204
}

test "a busy room is proposed from the day that its program ends" {
  with_server(() => {
    add_started_room("A", pallets: 2, days: 5, target_color: 5)
    lot = add_lot(pallets: 5)
    add_order(march: 9, 3, 3, boxes: 40)
    later = add_order(march: 10, 3, 3, boxes: 40)
    pass_days(4)  // Until then, a change of pace could fill both.

    expect admin().get("/plan").json_at("proposals")
      == """
        [\{"room_id":1,"start_on":"2027-03-06","ready_on":"2027-03-10",
        "program":\{"days":4,"target_color":3},"loads":[\{"lot_id":{lot},"pallets":1}],
        "boxes":50,"spare_boxes":10,"order_ids":[{later}]}]
        """.replace("\n", "")
    expect current_plan().gaps.map(gap => gap.short_after_plan) == [40, 0]
    expect current_plan(days: 5).gaps.size == 1 and current_plan(days: 5).proposals.is_empty()
  })
}

test "a proposal for one order frees its fruit for another, which no run could reach in time" {
  with_server(() => {
    add_started_room("A", pallets: 2, days: 5, target_color: 5)
    _ = [add_room("B", 2), add_lot(pallets: 2)]
    pass_days(2)
    any_color = add_order(march: 9, 4, 7, boxes: 100)
    flecked = add_order(march: 10, 7, 7, boxes: 100)

    plan = current_plan()
    expect plan.gaps.map(gap => (gap.order_id, gap.short, gap.short_after_plan))
      == [(flecked, 100, 0)]
    expect plan.proposals.map(each => each.order_ids) == [[any_color]]

    carry_out(plan.proposals[0])
    expect short_of(any_color) == 0 and short_of(flecked) == 0
  })
}

test "a room isn't proposed if another proposal's spare boxes would do its job" {
  with_server(() => {
    add_started_room("A", pallets: 8, days: 5, target_color: 5)
    add_loaded_room("B", pallets: 10, lot: add_lot(pallets: 20))
    _ = add_room("C", 10)
    pass_days(2)

    // B has to be started for the first. Its other boxes suit the second, which frees A's for the
    // third.
    add_order(march: 7, 4, 4, boxes: 50)
    add_order(march: 9, 4, 7, boxes: 400)
    add_order(march: 11, 7, 7, boxes: 400)
    plan = current_plan()
    expect plan.gaps.all(gap => gap.short_after_plan == 0)
    expect plan.proposals.map(each => (each.room_id, each.boxes, each.spare_boxes))
      == [(2, 500, 50)]

    // If they only do part of it, just the rest is ripened.
    _ = admin().patch("/orders/3", `{"boxes":500}`)
    expect current_plan().proposals.map(each => (each.room_id, each.boxes)) == [(2, 500), (3, 100)]
  })
}

test "a room that's already loaded is only topped up to its capacity" {
  with_server(() => {
    add_loaded_room("A", pallets: 3, capacity: 4, lot: add_lot(pallets: 9))
    add_order(march: 5, 4, 4, boxes: 400)
    proposal = current_plan().proposals[0]
    expect proposal.loads == [rooms.Load { lot_id: 1, pallets: 1 }] and proposal.boxes == 200
  })
}

fn Proposal.pallets(self) -> Int { @loads.sum(load => Int(load.pallets)) }

test "no order is left short while a room that could fill it is nearly empty" {
  with_server(() => {
    _ = [add_room("A", 20), add_lot(pallets: 100, boxes_per_pallet: 48)]
    add_order(march: 10, 4, 6, boxes: 768)
    add_order(march: 13, 4, 6, boxes: 576)
    add_order(march: 11, 2, 4, boxes: 624)
    add_order(march: 13, 6, 7, boxes: 192)
    plan = current_plan()
    expect plan.gaps.map(gap => gap.short_after_plan) == [0, 0, 0, 0]
    expect plan.proposals.map(each => each.pallets()) == [20, 20, 5]
  })
}

test "a room is filled up if that frees other fruit for an order that's short" {
  with_server(() => {
    _ = [add_room("A", 10), add_lot(pallets: 100, boxes_per_pallet: 48)]
    add_order(march: 10, 3, 3, boxes: 384)
    add_order(march: 10, 5, 6, boxes: 576)
    add_order(march: 9, 3, 5, boxes: 144)
    plan = current_plan()
    expect plan.proposals.map(each => each.pallets()) == [10, 10]
    expect plan.gaps.sum(gap => gap.short_after_plan) == 144
  })
}

fn risks(days: Int) -> List<Text> {
  current_plan(days).at_risk.map(risk => {
    "{risk.boxes} of lot {risk.lot_id} {risk.reason.name} on {risk.unsellable_on}"
  })
}

test "fruit that nobody takes is at risk, and sooner if it runs ahead" {
  with_server(() => {
    batch = add_started_room("A", pallets: 2, days: 4, target_color: 4).batch
    add_order(march: 5, 4, 7, boxes: 70)
    expect risks(days: 12) == [] and risks(days: 13) == ["30 of lot 1 overripe on 2027-03-13"]

    pass_days(2)
    _ = check_color(batch, "4.5")
    expect risks(days: 14) == ["30 of lot 1 overripe on 2027-03-09"]
  })
}

test "green fruit is at risk unless a proposal starts it in time" {
  with_server(() => {
    add_loaded_room("A", pallets: 1, capacity: 2, lot: add_lot(pallets: 3, green_days: 2))
    expect risks(days: 14)
      == ["100 of lot 1 green_too_long on 2027-03-04", "50 of lot 1 green_too_long on 2027-03-04"]

    add_order(march: 12, 4, 4, boxes: 100)
    expect risks(days: 14) == ["50 of lot 1 green_too_long on 2027-03-04"]
    expect current_plan().proposals.map(each => (each.start_on.day, each.boxes)) == [(3, 100)]
  })
}

test "fruit that a proposal would ripen for no order is at risk" {
  with_server(() => {
    add_loaded_room("A", pallets: 3, capacity: 4, lot: add_lot(pallets: 3))
    _ = [add_room("B", 4), add_lot(pallets: 4)]
    order = add_order(march: 5, 4, 4, boxes: 10)
    expect risks(days: 12) == [] and risks(days: 13) == ["140 of lot 1 overripe on 2027-03-13"]
    expect current_plan().at_risk.map(risk => risk.batch_id) == [some(1)]

    // Now it's only what is left of the last pallet.
    _ = admin().patch("/orders/{order}", `{"boxes":170}`)
    expect risks(days: 13) == ["30 of lot 2 overripe on 2027-03-13"]

    carry_out(current_plan().proposals[0])
    expect risks(days: 13) == ["30 of lot 2 overripe on 2027-03-13"]
  })
}

// ## Changes of pace

fn check_both(color: Str) {
  for batch in [1, 2] { expect check_color(batch, color).status() == 201 }
}

fn Report.gap_sizes(self) -> List<(Int, Int)> {
  @gaps.map(gap => (gap.short, gap.short_after_plan))
}

// Order 1 wants all of room 1 at 4 on March 7. It's March 4, and the fruit has been found behind.
fn with_fruit_behind(scene: fn()) {
  with_server(() => {
    _ = add_lot(pallets: 20, boxes_per_pallet: 48)
    add_started_room("A", pallets: 20, days: 6, target_color: 4, batches: 2, lot: 1)
    add_order(march: 7, 4, 4, boxes: 960)
    pass_days(3)
    check_both("2.0")
    scene()
  })
}

test "a room is warmed if its fruit would be too green, and only the plan assumes that it is" {
  with_fruit_behind(() => {
    plan = current_plan()
    expect admin().get("/plan").json_at("pace_changes") == `[{"room_id":1,"pace":0.7,"days":6}]`
    expect plan.gap_sizes() == [(960, 0)] and plan.at_risk == [] and plan.proposals == []
    expect short_of(1) == 960 and not admin().get("/rooms").contains("pace")

    make(plan.pace_changes[0])
    expect short_of(1) == 0 and current_plan().pace_changes == []
  })
}

test "fruit that a change leaves over is at risk on the day that the change gives it" {
  with_fruit_behind(() => {
    _ = admin().patch("/orders/1", `{"boxes":900}`)
    expect risks(days: 14) == ["60 of lot 1 overripe on 2027-03-15"]
  })
}

test "no room is changed at the cost of a later order, even one after the plan's days" {
  with_fruit_behind(() => {
    expect order_for(10, 4, 5, boxes: 960).int_at("short") == 0
    plan = current_plan(days: each(4, 14))
    expect plan.pace_changes == [] and plan.gap_sizes() == [(960, 960)]
  })
}

test "a run replaces the fruit that a change takes from a later order, even one after the plan's days" {
  with_fruit_behind(() => {
    add_order(march: 10, 4, 5, boxes: 960)
    _ = [add_room("B", 20), add_lot(pallets: 20, boxes_per_pallet: 48)]
    plan = current_plan(days: each(4, 14))
    expect plan.pace_changes == [Change { room_id: 1, pace: 0.7, days: 6 }]
    expect plan.proposals.map(each => (each.room_id, each.pallets(), each.order_ids))
      == [(2, 20, [2])]
    expect plan.gap_sizes() == [(960, 0)]

    make(plan.pace_changes[0])
    expect plan.proposals[0].start_on.day == 4
    carry_out(plan.proposals[0])
    expect short_of(1) == 0 and short_of(2) == 0
  })
}

test "fruit that's running ahead is cooled, and no other room is started in its place" {
  with_server(() => {
    _ = add_lot(pallets: 40, boxes_per_pallet: 48)
    add_started_room("A", pallets: 20, days: 6, target_color: 4, batches: 2, lot: 1)
    _ = add_room("B", 20)
    add_order(march: 8, 4, 4, boxes: 960)
    pass_days(2)
    check_both("3.0")
    plan = current_plan()
    expect plan.pace_changes == [Change { room_id: 1, pace: 0.3, days: 6 }]
    expect plan.proposals == [] and plan.at_risk == [] and plan.gap_sizes() == [(960, 0)]
  })
}

test "a program is shortened to fit in another run" {
  with_server(() => {
    _ = add_lot(pallets: 40, boxes_per_pallet: 48)
    add_started_room("A", pallets: 20, days: 8, target_color: 4, batches: 2, lot: 1)
    add_order(march: 10, 4, 6, boxes: 960)
    add_order(march: 10, 3, 4, boxes: 960)
    pass_days(1)
    plan = current_plan()
    [change] = plan.pace_changes else panic("there's one change")
    [run] = plan.proposals else panic("there's one run")
    expect change.days is 4 | 5 and run.start_on.day >= 1 + change.days
    expect run.room_id == 1 and run.pallets() == 20 and plan.gap_sizes() == [(960, 0)]

    make(change)
    pass_days(run.start_on.day - 2)
    carry_out(run)
    expect short_of(1) == 0 and short_of(2) == 0
  })
}

test "a change leaves alone the fruit that came out of its room earlier" {
  with_server(() => {
    add_started_room("A", pallets: 1, days: 4, target_color: 4)
    pass_days(4)
    _ = [unload_room(1), load_room(1, add_lot(pallets: 1), 1), scenes.start_room(1, 8, 2)]
    add_order(march: 9, 6, 6, boxes: 50)
    add_order(march: 9, 4, 4, boxes: 50)
    plan = current_plan()
    expect plan.pace_changes == [Change { room_id: 1, pace: 0.8, days: 4 }]
    expect plan.gap_sizes() == [(50, 0)]
  })
}

// ## Whole plans, followed up to the deliveries. Pallets have 48 boxes.

// Does just what the plan says for two weeks, and returns how many boxes the deliveries lacked.
// That has to be what the plan said.
fn follow(plan: Report) -> Int {
  for change in plan.pace_changes { make(change) }

  var lacking = 0
  for march in 1..=14 {
    for proposal in plan.proposals.filter(each => each.start_on.day == march) {
      carry_out(proposal)
    }

    due = admin().get("/orders?status=open&delivery_on=2027-03-{march.zero_pad(2)}")
    for at in 0..due.int_at("items.size") {
      order = due.int_at("items.{at}.id")
      if short_of(order) < due.int_at("items.{at}.boxes") { deliver_as_assigned(order) }
      lacking += short_of(order)
    }

    pass_days(1)
  }

  expect lacking == plan.gaps.sum(gap => gap.short_after_plan)
  lacking
}

test "a loaded room is started early if one more run would help an order" {
  with_server(() => {
    _ = add_lot(pallets: 100, boxes_per_pallet: 48)
    add_loaded_room("A", pallets: 2, capacity: 10, lot: 1)
    add_started_room("B", pallets: 2, days: 4, target_color: 3, capacity: 20, lot: 1)
    add_order(march: 12, 6, 6, boxes: 960)
    add_order(march: 11, 5, 5, boxes: 240)
    add_order(march: 14, 3, 4, boxes: 48)
    add_order(march: 14, 6, 7, boxes: 960)
    add_order(march: 9, 5, 5, boxes: 96)
    expect follow(current_plan()) <= 336
  })
}

test "a loaded room is started early if that and a change would help an order" {
  with_server(() => {
    _ = add_lot(pallets: 100, boxes_per_pallet: 48)
    add_loaded_room("A", pallets: 5, capacity: 10, lot: 1)
    add_started_room("B", pallets: 2, days: 5, target_color: 2, capacity: 10, lot: 1)
    add_order(march: 14, 6, 6, boxes: 960)
    add_order(march: 6, 6, 6, boxes: 96)
    expect follow(current_plan()) == 0
  })
}

test "a loaded room isn't started for no order, and its fruit goes in its later run" {
  with_server(() => {
    _ = add_lot(pallets: 100, boxes_per_pallet: 48)
    add_loaded_room("A", pallets: 5, capacity: 10, lot: 1)
    add_started_room("B", pallets: 10, days: 7, target_color: 5, capacity: 20, lot: 1)
    add_order(march: 9, 2, 2, boxes: 48)
    add_order(march: 8, 3, 4, boxes: 96)
    add_order(march: 10, 3, 3, boxes: 720)
    plan = current_plan()
    expect plan.proposals.filter(each => each.room_id == 1).map(each => each.pallets()) == [0]
    expect plan.proposals.all(each => not each.order_ids.is_empty()) and follow(plan) == 0
  })
}

test "a loaded room isn't started where a change would do" {
  with_server(() => {
    _ = add_lot(pallets: 60, boxes_per_pallet: 48)
    add_started_room("A", pallets: 20, days: 8, target_color: 5, capacity: 20, lot: 1)
    add_loaded_room("B", pallets: 20, capacity: 20, lot: 1)
    add_order(march: 5, 4, 4, boxes: 960)
    add_order(march: 14, 3, 3, boxes: 960)
    plan = current_plan(days: 21)
    expect plan.pace_changes == [Change { room_id: 1, pace: 0.8, days: 4 }]
    expect plan.proposals.map(each => (each.room_id, each.pallets())) == [(2, 0)]
    expect plan.at_risk == [] and follow(plan) == 0
  })
}

test "a partly loaded room isn't started where a change would do" {
  with_server(() => {
    _ = add_lot(pallets: 100, boxes_per_pallet: 48)
    add_loaded_room("A", pallets: 5, capacity: 20, lot: 1)
    add_started_room("B", pallets: 2, days: 6, target_color: 3, capacity: 20, lot: 1)
    add_order(march: 13, 3, 4, boxes: 480)
    add_order(march: 5, 4, 4, boxes: 96)
    plan = current_plan()
    expect plan.pace_changes == [Change { room_id: 2, pace: 0.8, days: 4 }]
    expect plan.proposals.map(each => (each.room_id, each.pallets())) == [(1, 5)]
    expect follow(plan) == 0
  })
}

test "a program is shorter if that leaves time for another run, whichever order came first" {
  with_server(() => {
    _ = [add_lot(pallets: 100, boxes_per_pallet: 48), add_room("A", 20)]
    is_riper_first = each(false, true)
    if is_riper_first { add_order(march: 10, 6, 7, boxes: 720) }
    add_order(march: 10, 3, 4, boxes: 480)
    if not is_riper_first { add_order(march: 10, 6, 7, boxes: 720) }
    expect follow(current_plan()) == 0
  })
}

test "making a plan's change doesn't leave the next plan with an idle room and an order short" {
  with_server(() => {
    _ = add_lot(pallets: 100, boxes_per_pallet: 48)
    add_started_room("A", pallets: 5, days: 8, target_color: 3, capacity: 20, lot: 1)
    add_order(march: 14, 3, 4, boxes: 480)
    add_order(march: 14, 6, 7, boxes: 960)
    plan = current_plan()
    expect plan.gaps.all(gap => gap.short_after_plan == 0)
    expect plan.pace_changes == [Change { room_id: 1, pace: 0.2, days: 4 }]

    make(plan.pace_changes[0])
    expect follow(current_plan()) == 0
  })
}

test "a run loads the fruit that's about to turn, which leaves the fresh lot for a later order" {
  with_server(() => {
    _ = add_lot(pallets: 20, green_days: 1, boxes_per_pallet: 48)
    _ = add_lot(pallets: 10, green_days: 21, boxes_per_pallet: 48)
    add_started_room("A", pallets: 10, days: 5, target_color: 3, capacity: 10, lot: 1)
    _ = [add_room("B", 10), add_room("C", 10)]
    add_order(march: 5, 5, 5, boxes: 720)
    add_order(march: 12, 2, 2, boxes: 240)
    add_order(march: 5, 4, 5, boxes: 240)
    plan = current_plan()
    expect plan.pace_changes == [Change { room_id: 1, pace: 1.0, days: 4 }]
    expect plan.proposals.map(each => each.loads.map(load => (load.lot_id, Int(load.pallets))))
      == [[(1, 10)], [(2, 5)]]
    expect plan.proposals[0].start_on.day == 1 and plan.at_risk == [] and follow(plan) == 0
  })
}

test "a program isn't hurried if its room is free for six days" {
  with_server(() => {
    _ = add_lot(pallets: 100, boxes_per_pallet: 48)
    add_started_room("A", pallets: 5, days: 7, target_color: 5, capacity: 10, lot: 1)
    _ = add_room("B", 20)
    add_order(march: 6, 5, 5, boxes: 240)
    add_order(march: 10, 5, 5, boxes: 480)
    plan = current_plan()
    expect plan.pace_changes == [Change { room_id: 1, pace: 0.8, days: 5 }]
    expect plan.proposals.map(each => (each.room_id, each.start_on.day, each.program))
      == [(2, 4, Program { days: 6, target_color: 5 })]
    expect follow(plan) == 0
  })
}

test "a program doesn't start in the past, though its room has been free for days" {
  with_server(() => {
    _ = add_lot(pallets: 100, boxes_per_pallet: 48)
    add_started_room("A", pallets: 1, days: 4, target_color: 5, capacity: 10, lot: 1)
    pass_days(7)
    add_order(march: 12, 3, 3, boxes: 48)
    expect current_plan().proposals.map(each => (each.start_on.day, each.program.days)) == [(8, 4)]
  })
}

// ## What a plan leaves to the operators

// Each proposal's start day in March, its program and its pallets.
fn Report.runs(self) -> List<(Int, Program, Int)> {
  @proposals.map(each => (Int(each.start_on.day), each.program, each.pallets()))
}

test "a room whose waiting fruit would turn too soon isn't used until someone unloads it" {
  with_server(() => {
    fresh = add_lot(pallets: 100, boxes_per_pallet: 48)
    turning = add_lot(pallets: 1, green_days: 0, boxes_per_pallet: 48)
    add_loaded_room("A", pallets: 1, capacity: 10, lot: turning)
    add_order(march: 14, 2, 2, boxes: 480)
    expect current_plan().proposals == [] and current_plan().gap_sizes() == [(480, 480)]
    expect risks(days: 14) == ["48 of lot 2 green_too_long on 2027-03-02"]

    expect unload_room(1).status() == 200
    plan = current_plan()
    expect plan.runs() == [(8, Program { days: 6, target_color: 2 }, 10)]
    expect plan.proposals[0].loads == [rooms.Load { lot_id: fresh, pallets: 10 }]
    expect plan.gap_sizes() == [(480, 0)]
  })
}

test "a room whose boxes are all discarded is busy until someone unloads it" {
  with_server(() => {
    _ = add_lot(pallets: 100, boxes_per_pallet: 48)
    add_started_room("A", pallets: 5, days: 8, target_color: 4, capacity: 10, lot: 1)
    add_order(march: 6, 4, 4, boxes: 480)
    pass_days(1)
    expect admin().post("/batches/1/discard", `{"boxes":240}`).status() == 200
    expect admin().get("/batches").int_at("items.size") == 0
    expect admin().get("/batches/1").int_at("boxes_left") == 0
    plan = current_plan()
    expect plan.pace_changes == [] and plan.proposals == [] and plan.gap_sizes() == [(480, 480)]

    expect unload_room(1).status() == 200
    expect current_plan().runs() == [(2, Program { days: 4, target_color: 4 }, 10)]
    expect current_plan().gap_sizes() == [(480, 0)]
  })
}

test "fruit that's past its green days is never proposed, but can still be loaded" {
  with_server(() => {
    (room, lot) = (add_room("A", 10), add_lot(pallets: 5, green_days: 0, boxes_per_pallet: 48))
    add_order(march: 8, 4, 4, boxes: 96)
    pass_days(1)
    expect admin().get("/projection").int_at("days.0.boxes.1") == 240
    expect current_plan().proposals == []
    expect risks(days: 14) == ["240 of lot 1 green_too_long on 2027-03-02"]

    expect load_room(room, lot, 2).status() == 201 and scenes.start_room(room, 6, 4).status() == 200
    expect admin().get("/orders/1").json_at("fruit") == `[{"batch_id":1,"boxes":96,"color":4.0}]`
  })
}

// ## The limits

test "the largest room, lot and order are planned for and delivered, and larger ones are refused" {
  with_server(() => {
    expect admin().post("/rooms", `{"name":"A","capacity":1001}`).status() == 400
    expect admin().post("/rooms", `{"name":"A","capacity":1000}`).status() == 201
    for (pallets, green_days, boxes) in [(1001, 365, 1000), (1000, 366, 1000), (1000, 365, 1001)] {
      expect admin().post("/lots", scenes.lot_body(pallets, green_days, boxes)).status() == 400
    }

    expect admin().post("/lots", scenes.lot_body(1000, 365, 1000)).status() == 201
    expect order_for(8, 4, 4, boxes: 1_000_001).status() == 400
    expect order_for(8, 4, 4, boxes: 1_000_000).status() == 201

    plan = current_plan()
    expect plan.runs() == [(2, Program { days: 6, target_color: 4 }, 1000)]
    expect follow(plan) == 0 and admin().get("/orders/1").text_at("status") == "delivered"
  })
}
