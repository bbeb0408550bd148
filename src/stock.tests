// Works a warehouse at random for two weeks, and compares the server's replies with a plain model.
// It covers what the proofs can't see: the SQL that saves and reads the rows, and the routes that
// pass them on. The model follows NOTES.md, and calls none of the server's code.
import keys
import random { Rng }
import server/scenarios { Reply, TestClient }
import ./plan_report { Report }
import ./scenes { admin, with_server }

with scenarios, Keys, keys.KeyChecks = scenes.fake_keys()

// Days are dates in March, and colors are in tenths.
data Started { day: Int, days: Int, target: Int }
data Seen { id: Int, day: Int, color: Int }

data Fruit {
  id: Int,
  room: Int,
  boxes: Int,
  started: Started? = none,
  paces: Map<Int, Int> = Map(),  // what's gained on each day of the program since it was changed
  moved_end: Int? = none,
  unloaded_on: Int? = none,
  checks: List<Seen> = [],  // by day, and then as they were entered
  has_discards: Bool = false,
}

// It hasn't been in a started room overnight, and nobody has recorded anything about it.
fn Fruit.is_as_it_came(self, today: Int) -> Bool {
  started = @started else return true
  started.day == today and @checks.is_empty() and not @has_discards
}

fn Fruit.is_ready(self, day: Int) -> Bool {
  started = @started else return false
  day >= (@moved_end else (started.day + started.days))
    or (@unloaded_on is some(unloaded) and day >= unloaded)
}

// Goes on from the last check one day at a time.
fn Fruit.color(self, day: Int) -> Int {
  started = @started else return 10
  seen = @checks.last() else Seen { id: 0, day: started.day, color: 10 }
  rise = (started.target - 1) * 10
  var color = seen.color
  for past in seen.day..day {
    done = past - started.day
    in_program = rise * (done + 1) / started.days - rise * done / started.days
    color += if @is_ready(past) { 5 } else { @paces.get(past) else in_program }
  }

  min(color, 80)
}

data Wish { id: Int, day: Int, low: Int, high: Int, boxes: Int }

fn Wish.takes(self, fruit: Fruit, today: Int) -> Bool {
  day = max(@day, today)
  fruit.is_ready(day) and @low <= fruit.color(day) / 10 <= @high
}

const room_count = 3
const capacity = 4
const boxes_per_pallet = 50
const green_until = 10

// It has one lot, and keeps only the orders that are open.
data Model { today: Int = 1, pallets: Int = 30, fruit: List<Fruit> = [], wishes: List<Wish> = [] }

// ## What the staff do. Each is accepted just if the model allows it.

fn is_accepted(reply: Reply, is_allowed: Bool) -> Bool {
  expect if is_allowed { reply.status() is 200 | 201 | 204 } else { reply.status() == 409 }
  is_allowed
}

fn Fruit.is_in(self, room: Int) -> Bool { @room == room and @unloaded_on is none }

fn Model.is_sealed(self, room: Int) -> Bool {
  @fruit.any(fruit => fruit.is_in(room) and fruit.started is not none)
}

fn Model.load(edit self, room: Int, pallets: Int) {
  boxes = pallets * boxes_per_pallet
  inside = @fruit.filter(fruit => fruit.is_in(room)).sum(fruit => fruit.boxes)
  fits = not @is_sealed(room) and inside + boxes <= capacity * boxes_per_pallet
  reply = scenes.load_room(room, 1, pallets)
  if not is_accepted(reply, fits and pallets <= @pallets) { return }
  @pallets -= pallets
  @fruit.push(Fruit { id: reply.int_at("batch_id"), room, boxes })
}

fn Model.start(edit self, room: Int, days: Int, target: Int) {
  can_start = not @is_sealed(room) and @fruit.any(fruit => fruit.is_in(room))
  if not is_accepted(scenes.start_room(room, days, target), can_start) { return }
  started = Started { day: @today, days, target }
  for edit fruit in @fruit {
    if fruit.is_in(room) { fruit.started = started }
  }
}

// Returns whether it was accepted.
fn Model.set_pace(edit self, room: Int, pace: Int, days: Int?) -> ignorable Bool {
  today = @today
  reply = scenes.set_pace(room, "{pace / 10}.{pace % 10}", days)
  inside = @fruit.first_where(fruit => fruit.is_in(room) and not fruit.is_ready(today))
  started = inside?.started
  if started is none { expect reply.text_at("code") == "not_ripening" }
  Started { day: first_day, days: first_length, .. } = started else return false
  end = days.map(count => first_day + count) else inside?.moved_end else (first_day + first_length)
  if not is_accepted(reply, end > today) { return false }

  expect reply.text_at("ends_on") == "2027-03-{end.zero_pad(2)}" and tenths(reply, "pace") == pace
  for edit fruit in @fruit {
    if not fruit.is_in(room) { continue }
    fruit.moved_end = end
    for day in today..end { fruit.paces[day] = pace }
  }

  true
}

fn Model.unload(edit self, room: Int) {
  (today, inside) = (@today, @fruit.filter(fruit => fruit.is_in(room)))
  if not is_accepted(scenes.unload_room(room), not inside.is_empty()) { return }
  if inside.all(fruit => fruit.is_as_it_came(today)) {
    @pallets += inside.sum(fruit => fruit.boxes) / boxes_per_pallet
    @fruit.retain(fruit => not fruit.is_in(room))
  }

  for edit fruit in @fruit {
    if fruit.is_in(room) { fruit.unloaded_on = today }
  }
}

// The boxes that each open order has from each batch, by their ids.
fn holdings() -> Map<(Int, Int), Int> {
  shown = admin().get("/orders")
  var held = Map<(Int, Int), Int>()
  for at in 0..shown.int_at("items.size") {
    for line in 0..shown.int_at("items.{at}.fruit.size") {
      path = "items.{at}.fruit.{line}"
      ids = (shown.int_at("items.{at}.id"), shown.int_at("{path}.batch_id"))
      held[ids] = shown.int_at("{path}.boxes")
    }
  }

  held
}

// A check's reply has to list just what changed in the orders.
fn expect_moves(reply: Reply, before: Map<(Int, Int), Int>, after: Map<(Int, Int), Int>) {
  var held = copy before
  for at in 0..reply.int_at("reassigned.size") {
    path = "reassigned.{at}"
    ids = (reply.int_at("{path}.order_id"), reply.int_at("{path}.batch_id"))
    (was, now) = (reply.int_at("{path}.boxes_before"), reply.int_at("{path}.boxes_after"))
    expect was == (held.get(ids) else 0) and now != was
    held[ids] = now
  }

  held.retain((_, boxes) => boxes > 0)
  expect held == after
}

fn Fruit.checks_with(self, new: Seen) -> List<Seen> {
  (@checks + [new]).sorted_by(seen => seen.day)
}

fn Fruit.could_have_been(self, color: Int, day: Int) -> Bool {
  started = @started else return false
  started.day <= day
    and @checks_with(Seen { id: 0, day, color }).map(seen => seen.color).is_sorted()
}

// Enters checks in a row, some of them late, and then sends them all again, as if their replies had
// been lost.
fn Fruit.check(edit self, edit rng: Rng, today: Int) {
  var sent = List<(TestClient, Text, Text)>()
  path = "/batches/{@id}/checks"
  for _ in 0..=rng.below(2) {
    day = if rng.below(2) == 0 { today } else { max(today - 1 - rng.below(4), 1) }
    color = (@color(day) - 10 + rng.below(26)).clamp(10, 80)
    client = admin().with_header("idempotency-key", "{rng.below(1 << 50)}")
    shown = "{color / 10}.{color % 10}"
    body = if day == today { "\{\"color\":{shown}}" } else { scenes.check_body(day, shown) }
    before = holdings()
    reply = client.post(path, body)
    if is_accepted(reply, @could_have_been(color, day)) {
      @checks = @checks_with(Seen { id: reply.int_at("id"), day, color })
      expect_moves(reply, before, after: holdings())
      sent.push((client, body, reply.body))
    }
  }

  for (client, body, first_reply) in sent { expect client.post(path, body).body == first_reply }
}

fn Fruit.withdraw_check(edit self, edit rng: Rng) {
  if @checks.is_empty() { return }
  seen = @checks.remove(rng.below(@checks.size))
  expect admin().delete("/checks/{seen.id}").status() == 204
}

fn Fruit.discard(edit self, boxes: Int) {
  reply = admin().post("/batches/{@id}/discard", json.object().put("boxes", boxes).finish())
  if not is_accepted(reply, @started is not none and boxes <= @boxes) { return }
  @boxes -= boxes
  @has_discards = true
}

// Enters an order, or changes the one at `amended`.
fn Model.order(edit self, edit rng: Rng, amended: Int? = none) {
  (day, low, boxes) = (@today + rng.below(7), 2 + rng.below(5), 1 + rng.below(120))
  high = low + rng.below(8 - low)
  body = scenes.order_body(day, low, high, boxes)
  if amended is some(at) {
    expect admin().patch("/orders/{@wishes[at].id}", body).status() == 200
    @wishes[at] = Wish { id: @wishes[at].id, day, low, high, boxes }
  } else {
    @wishes.push(Wish { id: admin().post("/orders", body).int_at("id"), day, low, high, boxes })
  }
}

fn Model.deliver(edit self, order: Int, batch: Int, boxes: Int) {
  (wish, fruit) = (@wishes[order], @fruit[batch])
  pick = json.object().put("batch_id", fruit.id).put("boxes", boxes).finish()
  reply = admin().post("/orders/{wish.id}/deliver", "\{\"fruit\":[{pick}]}")
  is_right = wish.day <= @today and fruit.unloaded_on is not none and wish.takes(fruit, @today)
  if not is_accepted(reply, is_right and boxes <= min(wish.boxes, fruit.boxes)) { return }

  sent = admin().get("/orders/{wish.id}")
  expect sent.int_at("short") == wish.boxes - boxes
  expect tenths(sent, "fruit.0.color") == fruit.color(@today)
  @fruit[batch].boxes -= boxes
  _ = @wishes.remove(order)
}

fn Model.act(edit self, edit rng: Rng) {
  room = 1 + rng.below(room_count)
  match rng.below(13) {
    0 | 1 => @load(room, 1 + rng.below(3))
    2 | 3 => @start(room, 4 + rng.below(5), 2 + rng.below(4))
    4 => @unload(room)
    5 | 6 => @order(edit rng)
    7 => @change_an_order(edit rng)
    8 => @start_and_unload(edit rng, room)
    9 | 10 => @change_a_pace(edit rng, room)
    else => @inspect_a_batch(edit rng, among: _ => true)
  }
}

fn Model.change_a_pace(edit self, edit rng: Rng, room: Int) {
  for _ in 0..=rng.below(2) {
    days = if rng.below(2) == 0 { some(4 + rng.below(5)) } else { none }
    @set_pace(room, 1 + rng.below(10), days)
  }
}

// By chance alone, a room would seldom be started, inspected and unloaded on one day.
fn Model.start_and_unload(edit self, edit rng: Rng, room: Int) {
  for _ in 0..2 { @load(room, 1) }
  @start(room, 4 + rng.below(5), 2 + rng.below(4))
  if rng.below(3) == 0 { @change_a_pace(edit rng, room) }
  for _ in 0..rng.below(3) {
    @inspect_a_batch(edit rng, among: fruit => fruit.is_in(room))
  }

  @unload(room)
}

fn Model.change_an_order(edit self, edit rng: Rng) {
  if @wishes.is_empty() { return }
  at = rng.below(@wishes.size)
  if rng.below(3) > 0 { return @order(edit rng, amended: at) }
  expect admin().post("/orders/{@wishes.remove(at).id}/cancel", "").status() == 204
}

fn Model.inspect_a_batch(edit self, edit rng: Rng, among: fn(Fruit) -> Bool) {
  choices = List.filled_by(@fruit.size, at => at).filter(at => among(@fruit[at]))
  if choices.is_empty() { return }
  (today, at) = (@today, choices[rng.below(choices.size)])
  edit fruit = @fruit[at]
  match rng.below(5) {
    0 => fruit.discard(if rng.below(3) == 0 { max(fruit.boxes, 1) } else { 1 + rng.below(60) })
    1 => fruit.withdraw_check(edit rng)
    else => fruit.check(edit rng, today)
  }
}

// Tries one delivery, which is more often than not of an order that's due.
fn Model.try_a_delivery(edit self, edit rng: Rng) {
  if @wishes.is_empty() or @fruit.is_empty() { return }
  due = @wishes.find_last_where(wish => wish.day <= @today)
  order = if due is some(at) and rng.below(4) > 0 { at } else { rng.below(@wishes.size) }
  @deliver(order, rng.below(@fruit.size), 1 + rng.below(@wishes[order].boxes + 5))
}

// ## What the server shows

fn tenths(reply: Reply, path: Str) -> Int {
  reply.json_at(path).replace(".", "").to_int() else panic("a color has one place")
}

// Boxes of a batch that are to leave on a day.
data Leaving { batch: Int, day: Int, boxes: Int }

fn Fruit.assigned(self, leaving: [Leaving]) -> Int {
  leaving.filter(each => each.batch == @id).sum(each => each.boxes)
}

fn Model.compare_orders(self) -> List<Leaving> {
  shown = admin().get("/orders")
  expect shown.int_at("items.size") == @wishes.size
  var leaving = List<Leaving>(), short = List<Wish>()
  for at, wish in @wishes.sorted_by(wish => (wish.day, wish.id)) {
    expect shown.int_at("items.{at}.id") == wish.id
    day = max(wish.day, @today)
    var owed = wish.boxes
    for line in 0..shown.int_at("items.{at}.fruit.size") {
      path = "items.{at}.fruit.{line}"
      (batch, boxes) = (shown.int_at("{path}.batch_id"), shown.int_at("{path}.boxes"))
      fruit = @fruit.first_where(fruit => fruit.id == batch) else panic("there's no such batch")
      expect wish.takes(fruit, @today) and tenths(shown, "{path}.color") == fruit.color(day)
      leaving.push(Leaving { batch, day, boxes })
      owed -= boxes
    }

    expect owed >= 0 and shown.int_at("items.{at}.short") == owed
    if owed > 0 { short.push(wish) }
  }

  // No order is short while fruit that suits it is free.
  for fruit in @fruit {
    free = fruit.boxes - fruit.assigned(leaving)
    expect free == 0 or (free > 0 and not short.any(wish => wish.takes(fruit, @today)))
  }

  leaving
}

fn Model.compare_batches(self, leaving: [Leaving]) {
  shown = admin().get("/batches")
  in_stock = @fruit.filter(fruit => fruit.boxes > 0)
  expect shown.int_at("items.size") == in_stock.size
  for at, fruit in in_stock {
    expect shown.int_at("items.{at}.id") == fruit.id
    expect shown.int_at("items.{at}.boxes_left") == fruit.boxes
    expect shown.int_at("items.{at}.assigned") == fruit.assigned(leaving)
    expect tenths(shown, "items.{at}.color") == fruit.color(@today)
  }
}

fn Model.compare_lot(self) {
  shown = admin().get("/lots")
  expect shown.int_at("items.size") == min(@pallets, 1)
  if @pallets > 0 { expect shown.int_at("items.0.pallets_left") == @pallets }
}

fn Model.compare_projection(self, leaving: [Leaving]) {
  shown = admin().get("/projection?days=8")
  for ahead in 0..8 {
    day = @today + ahead
    expect shown.text_at("days.{ahead}.date") == "2027-03-{day.zero_pad(2)}"
    gone = leaving.filter(each => each.day < day)
    expect shown.json_at("days.{ahead}.boxes") == @counts(day, without: gone)
    expect shown.json_at("days.{ahead}.unassigned") == @counts(day, without: leaving)
  }
}

fn Model.counts(self, day: Int, without: [Leaving]) -> Text {
  var counts = Map<Text, Int>()
  for stage in 1..=8 {
    in_lot = if stage == 1 { @pallets * boxes_per_pallet } else { 0 }
    at_stage = @fruit.filter(fruit => fruit.color(day) / 10 == stage)
    name: Text = if stage == 8 { "overripe" } else { "{stage}" }
    counts[name] = in_lot + at_stage.sum(fruit => fruit.boxes - fruit.assigned(without))
  }

  json.encode(counts)
}

// Within 60 days all of the fruit would spoil, so every box is either at risk or meant for an
// order.
fn Model.compare_risks(self) {
  plan = json.decode<Report>(admin().get("/plan?days=60").body) catch e { panic("{e}") }
  ordered = @wishes.sum(wish => wish.boxes) - plan.gaps.sum(gap => gap.short_after_plan)
  expect plan.at_risk.sum(risk => risk.boxes) + ordered
    == @pallets * boxes_per_pallet + @fruit.sum(fruit => fruit.boxes)
}

// Makes the plan's changes, checks that every proposal could be carried out, and carries out
// today's.
fn Model.follow_plan(edit self) {
  plan = json.decode<Report>(admin().get("/plan").body) catch e { panic("{e}") }
  for change in plan.pace_changes {
    expect @set_pace(change.room_id, change.pace.units, change.days)
  }

  var pallets = @pallets, free_on = Map<Int, Int>()
  for proposal in plan.proposals {
    (room, day) = (proposal.room_id, proposal.start_on.day)
    inside = @fruit.filter(fruit => fruit.is_in(room))
    expect @today <= day <= green_until and day >= (free_on.get(room) else day)
    expect inside.all(fruit => fruit.started is none or fruit.is_ready(day))

    waiting = inside.filter(fruit => fruit.started is none and not free_on.has(room))
    added = proposal.loads.sum(load => Int(load.pallets))
    boxes = waiting.sum(fruit => fruit.boxes) + added * boxes_per_pallet
    expect added <= pallets and proposal.boxes == boxes and boxes <= capacity * boxes_per_pallet
    pallets -= added
    free_on[room] = day + proposal.program.days
  }

  for proposal in plan.proposals.filter(each => each.start_on.day == @today) {
    if @is_sealed(proposal.room_id) { @unload(proposal.room_id) }
    for load in proposal.loads { @load(proposal.room_id, load.pallets) }
    @start(proposal.room_id, proposal.program.days, proposal.program.target_color)
    expect @fruit.filter(fruit => fruit.is_in(proposal.room_id)).sum(fruit => fruit.boxes)
      == proposal.boxes
  }
}

test "the server agrees with a plain model of the warehouse" (seed: u64) {
  set_time_limit(2m)
  with_server(() => {
    var rng = random.new(seed), model = Model {}
    _ = scenes.add_lot(model.pallets, green_days: green_until - model.today)
    for room in 1..=room_count { _ = scenes.add_room("Room {room}", capacity) }

    for _ in 0..14 {
      for _ in 0..6 { model.act(edit rng) }
      model.try_a_delivery(edit rng)
      if rng.below(2) == 0 { model.follow_plan() }

      leaving = model.compare_orders()
      model.compare_batches(leaving)
      model.compare_lot()
      model.compare_projection(leaving)
      model.compare_risks()
      scenes.pass_days(1)
      model.today += 1
    }
  })
}
