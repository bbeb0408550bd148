import random
import ./green_stock { Load, Lot }
import ./plan_worlds { World, busy_world, loaded_world, ripening_world, sparse_world, wanted }
import ./schedule { Room }

// Plans on day 0, with empty rooms of these sizes and plenty of fruit, at 10 boxes a pallet.
fn plan_for(demands: [Demand], capacities: [Size], supplies: [Supply] = []) -> List<Text> {
  plenty = Lot { pallets: 100, boxes_per_pallet: 10, green_until: 30 }
  var world = World { last_day: 13, demands, lots: [plenty] }
  for capacity in capacities { world.add_room(Room { capacity, free_on: 0 }) }
  for supply in supplies { world.add_supply(supply) }
  world.plan().schedule.runs.map(run => {
    "{run.boxes} in room {run.room}, days {run.start_on}-{run.course().ready_on()}, to {run.program.target_color}"
  })
}

test "with time to spare a program takes six days, and with less it's faster" {
  expect plan_for([wanted(10, 4, 4, 25)], [5]) == ["30 in room 0, days 4-10, to 4"]
  expect plan_for([wanted(4, 4, 4, 25)], [5]) == ["30 in room 0, days 0-4, to 4"]
}

test "nothing is proposed for an order that's too soon, too far off or already filled" {
  expect plan_for([wanted(3, 2, 7, 10), wanted(7, 7, 7, 10), wanted(14, 4, 4, 10)], [5]) == []

  course = Course { started_on: 0, program: Program { days: 6, target_color: 4 } }
  expect plan_for([wanted(6, 4, 4, 10)], [5], [Supply { boxes: 10, course }]) == []
}

test "orders that one run can serve share it, and a large order takes several rooms" {
  expect plan_for([wanted(6, 4, 4, 20), wanted(8, 5, 5, 20)], [5, 5])
    == ["40 in room 0, days 0-6, to 4"]
  expect plan_for([wanted(6, 4, 4, 70)], [2, 5])
    == ["50 in room 1, days 0-6, to 4", "20 in room 0, days 0-6, to 4"]
}

test "when rooms are scarce, the programs are hurried to fit in another" {
  expect plan_for([wanted(9, 4, 4, 100)], [5])
    == ["50 in room 0, days 0-4, to 2", "50 in room 0, days 4-8, to 4"]
}

test "a run takes over an order, to free its fruit for one that no run could reach" {
  // This is at 7 on day 7, and nothing that's started now can be.
  course = Course { started_on: -2, program: Program { days: 5, target_color: 5 } }
  expect plan_for([wanted(6, 4, 7, 30), wanted(7, 7, 7, 20)], [5], [Supply { boxes: 30, course }])
    == ["20 in room 0, days 0-6, to 4"]
}

test "a plan can be carried out, wastes no pallet, and leaves no gap that a run or pallet helps" (
  seed: u64,
) {
  var rng = random.new(seed)
  for _ in 0..20 { sparse_world(edit rng).check_plan() }
  for _ in 0..20 { busy_world(edit rng).check_plan() }
}

fn World.check_plan(self) {
  check_runs(self, @plan(), before: lacking(@demands, @supplies))
}

// The world has the plan's changes. `before` is what each demand lacks without the plan.
fn check_runs(world: World, plan: Plan, before: [Int]) {
  World { last_day, demands, supplies: real, rooms, lots, .. } = world
  runs = plan.schedule.runs
  expect can_be_done(rooms, lots, runs)
  expect plan.supplies == real + runs.map(run => run.supply())

  // No order is the worse for the plan.
  after = shortfalls(demands, plan.assignments)
  for at in 0..demands.size { expect after[at] <= before[at] }

  // If the operators could do any less, an order would be the worse for it. One that's due later
  // only counts if it would get less than without the plan.
  owed = List.filled_by(demands.size, at => {
    if demands[at].window.day <= last_day { after[at] } else { before[at] }
  })

  for fewer in world.fewer_by_a_run(runs) + fewer_by_a_pallet(runs) {
    expect world.at_no_cost(fewer, owed) is none
  }

  // Nor could they use older fruit.
  for older in world.with_older_pallets(runs) + world.with_older_waiting_fruit(runs) {
    expect world.at_no_cost(older, owed) is none
  }

  // No program could be nearer six days, for the same end day and color.
  for at, run in runs {
    for days in 4..=8 {
      var other = copy runs
      other[at].set_days(days)
      expect (days - 6).abs() >= (run.program.days - 6).abs() or not can_be_done(rooms, lots, other)
    }
  }

  // A pallet or a run can help an order directly, or by freeing the fruit that another order holds.
  due = demands.filter(demand => demand.window.day <= last_day)
  short = total_short(due, plan.supplies)
  if short == 0 { return }
  gaps = shortfalls(due, allocation.assign(due, plan.supplies))
  for more in fuller_plans(lots, runs) {
    if not can_be_done(rooms, lots, more) { continue }
    expect shortfalls(due, allocation.assign(due, real + more.map(run => run.supply()))) == gaps
  }

  for course in possible_courses(rooms, lots, runs) {
    if not due.any(demand => demand.window.accepts(course)) { continue }
    expect total_short(due, plan.supplies + [Supply { boxes: 1, course }]) == short
  }

  world.check_none_helps(world.fuller_by_a_run(runs), after)
  world.check_none_helps(world.fuller_by_shortening(runs), after)
}

// The runs with one of them short of its last pallet.
fn fewer_by_a_pallet(runs: [Run]) -> List<List<Run>> {
  var plans = List<List<Run>>()
  for at in 0..runs.size {
    var lighter = copy runs
    if lighter[at].take_out_last_pallet() { plans.push(lighter) }
  }

  plans
}

// It's false if the run loads none. Like the model's other edits, it leaves `boxes` for
// `carried_out` to count.
fn Run.take_out_last_pallet(edit self) -> Bool {
  last = @loads.pop() else return false
  if last.pallets > 1 { @loads.push(Load { ..last, pallets: last.pallets - 1 }) }
  true
}

// The runs with one of them left out. If it had a room's waiting fruit, the next run there gets
// that. It may start sooner to do so.
fn World.fewer_by_a_run(self, runs: [Run]) -> List<List<Run>> {
  var plans = List<List<Run>>()
  for at, run in runs {
    var others = runs[..at] + runs[at + 1..]
    plans.push(others)

    next = others.find_min_by(each => (each.room != run.room, each.start_on)) else continue
    if @rooms[run.room].waiting is none or others[next].room != run.room { continue }
    if others[next].start_on < run.start_on { continue }

    @make_space_for_waiting(edit others[next])
    for days in others[next].program.days..=8 {
      others[next].set_days(days)
      plans.push(others)
    }
  }

  plans
}

// The run gives up its smallest pallets until its room's waiting fruit fits.
fn World.make_space_for_waiting(self, edit run: Run) {
  Room { capacity, waiting, .. } = @rooms[run.room]
  run.loads.sort_by(load => -@lots[load.lot].boxes_per_pallet)
  while run.loads.sum(load => load.pallets) + (waiting?.pallets else 0) > capacity {
    _ = run.take_out_last_pallet()
  }
}

// The runs with any one pallet exchanged for one or more of a lot that turns sooner.
fn World.with_older_pallets(self, runs: [Run]) -> List<List<Run>> {
  var plans = List<List<Run>>()
  for at, run in runs {
    for fresh, load in run.loads {
      for lot, stocked in @lots {
        if stocked.green_until >= @lots[load.lot].green_until { continue }
        var older = copy runs
        older[at].loads.swap(fresh, run.loads.size - 1)
        _ = older[at].take_out_last_pallet()
        loop {
          older[at].loads.push(Load { lot, pallets: 1 })
          if carried_out(@rooms, @lots, older) is none { break }
          plans.push(older)
        }
      }
    }
  }

  plans
}

// The runs with one of them moved to a loaded room that has none, in place of its freshest pallet,
// if the fruit there turns sooner. One that has its own room's waiting fruit stays.
fn World.with_older_waiting_fruit(self, runs: [Run]) -> List<List<Run>> {
  var plans = List<List<Run>>()
  for room in 0..@rooms.size {
    waiting = @rooms[room].waiting else continue
    if runs.any(run => run.room == room) { continue }
    for at, run in runs {
      if run.boxes > @boxes_in(run.loads) { continue }
      if run.loads.all(load => @lots[load.lot].green_until <= waiting.green_until) { continue }
      var moved = copy runs
      moved[at].room = room
      _ = moved[at].take_out_last_pallet()
      @make_space_for_waiting(edit moved[at])
      plans.push(moved)
    }
  }

  plans
}

// Keeps the end day and the color.
fn Run.set_days(edit self, days: ripening.ProgramDays) {
  @start_on += @program.days - days
  @program.days = days
}

// The runs with one more pallet, of any lot, in any one of them.
fn fuller_plans(lots: [Lot], runs: [Run]) -> List<List<Run>> {
  var plans = List<List<Run>>()
  for at in 0..runs.size {
    for lot, stocked in lots {
      var fuller = copy runs
      fuller[at].loads.push(Load { lot, pallets: 1 })
      fuller[at].boxes += stocked.boxes_per_pallet
      plans.push(fuller)
    }
  }

  plans
}

fn lacking(demands: [Demand], supplies: [Supply]) -> List<Int> {
  shortfalls(demands, allocation.assign(demands, supplies))
}

fn total_short(demands: [Demand], supplies: [Supply]) -> Int { lacking(demands, supplies).sum() }

fn is_no_worse(short: [Int], than: [Int]) -> Bool {
  List.filled_by(short.size, at => short[at] <= than[at]).all(is_fine => is_fine)
}

// Whether the runs can be carried out, and each then has the boxes that it says.
fn can_be_done(rooms: [Room], lots: [Lot], runs: [Run]) -> Bool {
  carried_out(rooms, lots, runs) == some(runs.sorted_by(run => run.start_on))
}

// Walks through the days as the operators would, and returns the runs with the boxes that they turn
// out to have, if that's any. It's none if a day has gone, if a room is busy or overfull, or if
// pallets aren't there or have turned.
fn carried_out(take rooms: List<Room>, take lots: List<Lot>, runs: [Run]) -> List<Run>? {
  var done = List<Run>()
  for run in runs.sorted_by(run => run.start_on) {
    edit room = rooms[run.room]
    var pallets = 0, boxes = 0
    if room.waiting.take() is some(fruit) {
      if fruit.green_until < run.start_on { return none }
      pallets = fruit.pallets
      boxes = fruit.boxes
    }

    for load in run.loads {
      edit lot = lots[load.lot]
      if load.pallets == 0 or load.pallets > lot.pallets { return none }
      if lot.green_until < run.start_on { return none }
      lot.pallets -= load.pallets
      pallets += load.pallets
      boxes += load.pallets * lot.boxes_per_pallet
    }

    if run.start_on < max(room.free_on, 0) or pallets > room.capacity { return none }
    if boxes > 0 { done.push(Run { ..run, boxes }) }
    room.free_on = run.start_on + run.program.days
  }

  done
}

// Every day and program on which one more run could be done.
fn possible_courses(rooms: [Room], lots: [Lot], runs: [Run]) -> List<Course> {
  var courses = List<Course>()
  for started_on in 0..20 {
    for days in 4..=8 {
      for target_color in 2..=5 {
        course = Course { started_on, program: Program { days, target_color } }
        if could_add_run(rooms, lots, runs, course) { courses.push(course) }
      }
    }
  }

  courses
}

// Tries every room, with one pallet of any lot or just what's waiting.
fn could_add_run(rooms: [Room], lots: [Lot], runs: [Run], course: Course) -> Bool {
  (start_on, program) = (course.started_on, course.program)
  for at, room in rooms {
    as_loaded = Run { room: at, start_on, program, loads: [], boxes: room.waiting?.boxes else 0 }
    if can_be_done(rooms, lots, runs + [as_loaded]) { return true }
    for lot, stocked in lots {
      loads: List<Load> = [Load { lot, pallets: 1 }]
      extra = Run { room: at, start_on, program, loads, boxes: stocked.boxes_per_pallet }
      if can_be_done(rooms, lots, runs + [extra]) { return true }
    }
  }

  false
}

// ## Changes of pace, against a search that tries everything

// Every change that the room would accept today.
fn World.possible_changes(self, room: Size) -> List<PaceChange> {
  now = @programs.running[room] else return []
  var changes = List<PaceChange>()
  for days in 4..=8 {
    for tenths in 1..=10 {
      pace = ripening.Tenths.units(tenths)
      if days > now.day { changes.push(PaceChange { day: now.day, pace, days }) }
    }
  }

  changes
}

// The warehouse once the operators have made these changes.
fn World.changed(self, changes: [PaceChange?]) -> World {
  var world = copy self
  for room, made in changes {
    change = made else continue
    world.rooms[room].free_on = change.days - change.day
    for at, edit supply in world.supplies {
      if @programs.room_of[at] != room { continue }
      supply.course.changes.retain(earlier => earlier.day != change.day)
      supply.course.changes.push(change)
    }
  }

  world
}

fn World.with_one_change(self, plan: Plan, room: Size, change: PaceChange?) -> World {
  var changes = copy plan.changes
  changes[room] = change
  @changed(changes)
}

// What each demand lacks after these runs, if they can be done and cost no demand anything.
fn World.at_no_cost(self, runs: [Run], short: [Int]) -> List<Int>? {
  done = try carried_out(@rooms, @lots, runs)
  after = lacking(@demands, @supplies + done.map(run => run.supply()))
  if is_no_worse(after, than: short) { after } else { none }
}

fn World.due_short(self, short: [Int]) -> Int {
  List
    .filled_by(short.size, at => if @demands[at].window.day <= @last_day { short[at] } else { 0 })
    .sum()
}

// The rules that hold even if the search for changes stops early.
fn World.checked_plan(self) -> Plan {
  var plan = @plan()
  (runs, short) = (copy plan.schedule.runs, shortfalls(@demands, plan.assignments))
  changed = @changed(plan.changes)

  // A second change on one day is the same as a replacement, so go on with the replaced courses.
  expect lacking(@demands, changed.supplies + runs.map(run => run.supply())) == short
  for at, supply in changed.supplies { plan.supplies[at] = supply }
  before = lacking(@demands, @supplies)
  check_runs(changed, plan, before)

  for room, chosen in plan.changes {
    if chosen is some(change) { @check_change(plan, room, change) }
  }

  plan
}

// No other change, even of a room that has one, would save a run or shrink a gap at no cost.
fn World.check_nothing_is_missed(self, plan: Plan) {
  (runs, short) = (plan.schedule.runs, shortfalls(@demands, plan.assignments))
  for room in 0..@rooms.size {
    for change in @possible_changes(room) {
      other = @with_one_change(plan, room, change)
      for fewer in @fewer_by_a_run(runs) { expect other.at_no_cost(fewer, short) is none }

      if @due_short(short) > 0 {
        other.check_none_helps([runs] + other.fuller_by_a_run(runs), short)
      }
    }
  }
}

// None of these plans would shrink a gap at no cost.
fn World.check_none_helps(self, plans: [List<Run>], short: [Int]) {
  for runs in plans {
    if @at_no_cost(runs, short) is some(after) { expect @due_short(after) == @due_short(short) }
  }
}

// The runs with one more, anywhere that it can be done. If it goes ahead of a loaded room's first
// run it gets the waiting fruit, and that run is either left as it's given or has it made up.
fn World.fuller_by_a_run(self, runs: [Run]) -> List<List<Run>> {
  var plans = List<List<Run>>()
  for room in 0..@rooms.size {
    plans.append(@largest_runs(runs, room).map(run => runs + [run]))

    waiting = @rooms[room].waiting else continue
    first = runs.find_min_by(run => (run.room != room, run.start_on)) else continue
    if runs[first].room != room { continue }
    var made_up = copy runs
    made_up[first] = @with_more(runs, runs[first], waiting.boxes)

    // Fuller pallets aren't a reason to start the room for no order, just to be rid of its fruit.
    if made_up[first].boxes > runs[first].boxes + waiting.boxes { continue }
    ahead = @largest_runs(made_up, room).filter(run => run.start_on < runs[first].start_on)
    plans.append(ahead.map(run => made_up + [run]))
  }

  plans
}

// The runs with one of them on a shorter program, and one more in the days that that frees. If some
// of its pallets would turn by its new start, it's tried without them, and with others instead.
fn World.fuller_by_shortening(self, runs: [Run]) -> List<List<Run>> {
  var plans = List<List<Run>>()
  for at, run in runs {
    for days in 4..run.program.days {
      var shorter = copy runs
      shorter[at].set_days(days)
      start_on = shorter[at].start_on
      shorter[at].loads.retain(load => @lots[load.lot].green_until >= start_on)

      var made_up = copy shorter
      lost = run.boxes - @boxes_in(shorter[at].loads)
      made_up[at] = @with_more(shorter, shorter[at], lost)
      is_other = made_up != shorter and @boxes_in(made_up[at].loads) <= run.boxes
      for others in if is_other { [shorter, made_up][..] } else { [shorter][..] } {
        before = @largest_runs(others, run.room).filter(each => each.ready_on() == start_on)
        plans.append(before.map(each => others + [each]))
      }
    }
  }

  plans
}

fn World.boxes_in(self, loads: [Load]) -> Int {
  loads.sum(load => load.pallets * @lots[load.lot].boxes_per_pallet)
}

// The largest run that could be added to the room for each day and color that fruit can come out
// at. More boxes never cost a demand anything, so smaller ones needn't be tried.
fn World.largest_runs(self, runs: [Run], room: Size) -> List<Run> {
  var largest = Map<(Int, Int), Run>()
  last_day = @demands.map(demand => demand.window.day).max() else 0
  for start_on in @rooms[room].free_on..=last_day - 4 {
    is_first = not runs.any(each => each.room == room and each.start_on < start_on)
    waiting = if is_first { @rooms[room].waiting } else { none }
    program = Program { days: 4, target_color: 2 }
    as_loaded = Run { room, start_on, program, loads: [], boxes: waiting?.boxes else 0 }
    var run = @with_more(runs, as_loaded, Int.max_value(), waiting?.pallets else 0)
    for days in 4..=min(8, last_day - start_on) {
      run.program.days = days
      if carried_out(@rooms, @lots, runs + [run]) is none { break }
      for target_color in 2..=5 {
        run.program.target_color = target_color
        key = (start_on + days, target_color)
        if run.boxes > (largest.get(key)?.boxes else 0) { largest[key] = run }
      }
    }
  }

  largest.values()
}

// Adds up to `boxes` to the run, on the fullest pallets that `runs` leave and that are still green.
fn World.with_more(self, runs: [Run], take run: Run, take boxes: Int, waiting: Size = 0) -> Run {
  var left = copy @lots
  for load in runs.flat_map(each => each.loads) { left[load.lot].pallets -= load.pallets }

  var space = @rooms[run.room].capacity - waiting - run.loads.sum(load => load.pallets)
  for lot in List.filled_by(left.size, at => at).sorted_by(at => -left[at].boxes_per_pallet) {
    pallets = min(min(space, left[lot].pallets), boxes.ceil_div(left[lot].boxes_per_pallet))
    if pallets <= 0 or left[lot].green_until < run.start_on { continue }
    run.loads.push(Load { lot, pallets })
    run.boxes += pallets * left[lot].boxes_per_pallet
    boxes -= pallets * left[lot].boxes_per_pallet
    space -= pallets
  }

  run
}

// The change would be accepted and is needed, and it only moves the end day if it has to.
fn World.check_change(self, plan: Plan, room: Size, change: PaceChange) {
  (runs, short) = (plan.schedule.runs, shortfalls(@demands, plan.assignments))
  expect @possible_changes(room).has(change)
  expect @with_one_change(plan, room, none).at_no_cost(runs, short) is none

  days = @programs.running[room]?.days
  if change.days == days { return }
  for other in @possible_changes(room).filter(each => each.days == days) {
    expect @with_one_change(plan, room, other).at_no_cost(runs, short) is none
  }
}

test "a plan keeps its rules with its changes, has none to spare, and misses none" (seed: u64) {
  var rng = random.new(seed)
  for ripening_rooms in 1..=3 {
    world = ripening_world(edit rng, ripening_rooms, most_orders: 8)
    world.check_nothing_is_missed(world.checked_plan())
  }
}

test "a plan that stops looking for changes early keeps its other rules" (seed: u64) {
  var rng = random.new(seed)
  _ = ripening_world(edit rng, ripening_rooms: 31, most_orders: 60).checked_plan()
}

test "a plan keeps its rules when rooms are loaded but not started" (seed: u64) {
  var rng = random.new(seed)
  for _ in 0..30 {
    _ = loaded_world(edit rng, ripening_rooms: rng.below(3)).checked_plan()
  }
}

test "a plan misses no change when rooms are loaded but not started" (seed: u64) {
  var rng = random.new(seed)
  for _ in 0..8 {
    var world = loaded_world(edit rng, ripening_rooms: 1)

    // Only a change can fill this one, and that may take fruit from another.
    world.demands.push(wanted(4 + rng.below(2), 6, 7, 1 + rng.below(30)))
    world.check_nothing_is_missed(world.checked_plan())
  }
}
