import random
import ./green_stock { Lot }
import ./plan_model { World, fewer_by_a_pallet, lacking, nearer_six_days, runs_of }
import ./plan_worlds { busy_world, loaded_world, ripening_world, sparse_world, wanted }
import ./schedule { Room }

// Plans on day 0, with empty rooms of these sizes and plenty of fruit, at 10 boxes a pallet.
fn plan_for(demands: [Demand], capacities: [Size], supplies: [Supply] = []) -> List<Text> {
  plenty = Lot { pallets: 100, boxes_per_pallet: 10, green_until: 30 }
  var world = World { last_day: 13, demands, lots: [plenty] }
  for capacity in capacities { world.add_room(Room { capacity, free_on: 0 }) }
  for supply in supplies { world.add_supply(supply) }
  world.plan().schedule.runs.map(run => {
    "{run.boxes} in room {run.room}, days {run.start_on}-{run.course().ready_on()}, to {run.program.target_color}"
  })
}

test "with time to spare a program takes six days, and with less it's faster" {
  expect plan_for([wanted(10, 4, 4, 25)], [5]) == ["30 in room 0, days 4-10, to 4"]
  expect plan_for([wanted(4, 4, 4, 25)], [5]) == ["30 in room 0, days 0-4, to 4"]
}

test "nothing is proposed for an order that's too soon, too far off or already filled" {
  expect plan_for([wanted(3, 2, 7, 10), wanted(7, 7, 7, 10), wanted(14, 4, 4, 10)], [5]) == []

  course = Course { started_on: 0, program: Program { days: 6, target_color: 4 } }
  expect plan_for([wanted(6, 4, 4, 10)], [5], [Supply { boxes: 10, course }]) == []
}

test "orders that one run can serve share it, and a large order takes several rooms" {
  expect plan_for([wanted(6, 4, 4, 20), wanted(8, 5, 5, 20)], [5, 5])
    == ["40 in room 0, days 0-6, to 4"]
  expect plan_for([wanted(6, 4, 4, 70)], [2, 5])
    == ["50 in room 1, days 0-6, to 4", "20 in room 0, days 0-6, to 4"]
}

test "when rooms are scarce, the programs are hurried to fit in another" {
  expect plan_for([wanted(9, 4, 4, 100)], [5])
    == ["50 in room 0, days 0-4, to 2", "50 in room 0, days 4-8, to 4"]
}

test "a run takes over an order, to free its fruit for one that no run could reach" {
  // This is at 7 on day 7, and nothing that's started now can be.
  course = Course { started_on: -2, program: Program { days: 5, target_color: 5 } }
  expect plan_for([wanted(6, 4, 7, 30), wanted(7, 7, 7, 20)], [5], [Supply { boxes: 30, course }])
    == ["20 in room 0, days 0-6, to 4"]
}

test "a plan can be carried out, wastes no pallet, and leaves no gap that a run or pallet helps" (
  seed: u64,
) {
  var rng = random.new(seed)
  for _ in 0..20 { sparse_world(edit rng).check_plan() }
  for _ in 0..20 { busy_world(edit rng).check_plan() }
}

fn World.check_plan(self) {
  check_runs(self, @plan(), before: lacking(@demands, @supplies))
}

// The world has the plan's changes. `before` is what each demand lacks without the plan.
fn check_runs(world: World, plan: Plan, before: [Int]) {
  World { last_day, demands, supplies: real, .. } = world
  runs = runs_of(plan)
  expect world.can_be_done(runs)
  expect plan.supplies == real + runs.map(run => run.supply())

  // No order is the worse for the plan.
  after = shortfalls(demands, plan.assignments)
  for at in 0..demands.size { expect after[at] <= before[at] }

  // If the operators could do any less, an order would be the worse for it. One that's due later
  // only counts if it would get less than without the plan.
  owed = List.filled_by(demands.size, at => {
    if demands[at].window.day <= last_day { after[at] } else { before[at] }
  })

  for fewer in world.fewer_by_a_run(runs) + fewer_by_a_pallet(runs) {
    expect world.at_no_cost(fewer, owed) is none
  }

  // Nor could they use older fruit.
  for older in world.with_older_pallets(runs) + world.with_older_waiting_fruit(runs) {
    expect world.at_no_cost(older, owed) is none
  }

  // No program could be nearer six days, for the same end day and color.
  for nearer in nearer_six_days(runs) { expect not world.can_be_done(nearer) }

  // A pallet or a run can help an order directly, or by freeing the fruit that another order holds.
  due = demands.filter(demand => demand.window.day <= last_day)
  short = total_short(due, plan.supplies)
  if short == 0 { return }
  gaps = shortfalls(due, allocation.assign(due, plan.supplies))
  for more in world.fuller_by_a_pallet(runs) {
    if not world.can_be_done(more) { continue }
    expect shortfalls(due, allocation.assign(due, real + more.map(run => run.supply()))) == gaps
  }

  for course in world.open_courses(runs) {
    if not due.any(demand => demand.window.accepts(course)) { continue }
    expect total_short(due, plan.supplies + [Supply { boxes: 1, course }]) == short
  }

  world.check_none_helps(world.fuller_by_a_run(runs), after)
  world.check_none_helps(world.fuller_by_shortening(runs), after)
}

fn total_short(demands: [Demand], supplies: [Supply]) -> Int { lacking(demands, supplies).sum() }

// ## Changes of pace, against a search that tries everything

fn World.with_one_change(self, plan: Plan, room: Size, change: PaceChange?) -> World {
  var changes = copy plan.changes
  changes[room] = change
  @changed(changes)
}

fn World.due_short(self, short: [Int]) -> Int {
  List
    .filled_by(short.size, at => if @demands[at].window.day <= @last_day { short[at] } else { 0 })
    .sum()
}

// The rules that hold even if the search for changes stops early.
fn World.checked_plan(self) -> Plan {
  var plan = @plan()
  (runs, short) = (runs_of(plan), shortfalls(@demands, plan.assignments))
  changed = @changed(plan.changes)

  // A second change on one day is the same as a replacement, so go on with the replaced courses.
  expect lacking(@demands, changed.supplies + runs.map(run => run.supply())) == short
  for at, supply in changed.supplies { plan.supplies[at] = supply }
  before = lacking(@demands, @supplies)
  check_runs(changed, plan, before)

  for room, chosen in plan.changes {
    if chosen is some(change) { @check_change(plan, room, change) }
  }

  plan
}

// No other change, even of a room that has one, would save a run or shrink a gap at no cost.
fn World.check_nothing_is_missed(self, plan: Plan) {
  (runs, short) = (runs_of(plan), shortfalls(@demands, plan.assignments))
  for room in 0..@rooms.size {
    for change in @possible_changes(room) {
      other = @with_one_change(plan, room, change)
      for fewer in @fewer_by_a_run(runs) { expect other.at_no_cost(fewer, short) is none }

      if @due_short(short) > 0 {
        other.check_none_helps([runs] + other.fuller_by_a_run(runs), short)
      }
    }
  }
}

// None of these plans would shrink a gap at no cost.
fn World.check_none_helps(self, plans: [List<plan_model.Run>], short: [Int]) {
  for runs in plans {
    if @at_no_cost(runs, short) is some(after) { expect @due_short(after) == @due_short(short) }
  }
}

// The change would be accepted and is needed, and it only moves the end day if it has to.
fn World.check_change(self, plan: Plan, room: Size, change: PaceChange) {
  (runs, short) = (runs_of(plan), shortfalls(@demands, plan.assignments))
  expect @possible_changes(room).has(change)
  expect @with_one_change(plan, room, none).at_no_cost(runs, short) is none

  days = @programs.running[room]?.days
  if change.days == days { return }
  for other in @possible_changes(room).filter(each => each.days == days) {
    expect @with_one_change(plan, room, other).at_no_cost(runs, short) is none
  }
}

test "a plan keeps its rules with its changes, has none to spare, and misses none" (seed: u64) {
  var rng = random.new(seed)
  for ripening_rooms in 1..=3 {
    world = ripening_world(edit rng, ripening_rooms, most_orders: 8)
    world.check_nothing_is_missed(world.checked_plan())
  }
}

test "a plan that stops looking for changes early keeps its other rules" (seed: u64) {
  var rng = random.new(seed)
  _ = ripening_world(edit rng, ripening_rooms: 31, most_orders: 60).checked_plan()
}

test "a plan keeps its rules when rooms are loaded but not started" (seed: u64) {
  var rng = random.new(seed)
  for _ in 0..30 {
    _ = loaded_world(edit rng, ripening_rooms: rng.below(3)).checked_plan()
  }
}

test "a plan misses no change when rooms are loaded but not started" (seed: u64) {
  var rng = random.new(seed)
  for _ in 0..8 {
    var world = loaded_world(edit rng, ripening_rooms: 1)

    // Only a change can fill this one, and that may take fruit from another.
    world.demands.push(wanted(4 + rng.below(2), 6, 7, 1 + rng.below(30)))
    world.check_nothing_is_missed(world.checked_plan())
  }
}
