// Checks plans for random warehouses against the slow model. There's one function for each of
// NOTES.md's rules about plans.
import random
import ./allocation { Demand, Supply }
import ./plan_model { Run, World, fewer_by_a_pallet, lacking, nearer_six_days, runs_of }
import ./plan_worlds { busy_world, loaded_world, ripening_world, sparse_world, wanted }
import ./planning { Plan, shortfalls }
import ./ripening { PaceChange }

test "a plan can be carried out, wastes no pallet, and leaves no gap that a run or pallet helps" (
  seed: u64,
) {
  var rng = random.new(seed)
  for _ in 0..20 { Outcome.of(sparse_world(edit rng)).check_rules() }
  for _ in 0..20 { Outcome.of(busy_world(edit rng)).check_rules() }
}

test "a plan keeps its rules with its changes, has none to spare, and misses none" (seed: u64) {
  var rng = random.new(seed)
  for ripening_rooms in 1..=3 {
    outcome = Outcome.of(ripening_world(edit rng, ripening_rooms, most_orders: 8))
    outcome.check_rules()
    outcome.check_no_change_is_missed()
  }
}

test "a plan that stops looking for changes early keeps its other rules" (seed: u64) {
  var rng = random.new(seed)
  Outcome.of(ripening_world(edit rng, ripening_rooms: 31, most_orders: 60)).check_rules()
}

test "a plan keeps its rules when rooms are loaded but not started" (seed: u64) {
  var rng = random.new(seed)
  for _ in 0..30 {
    Outcome.of(loaded_world(edit rng, ripening_rooms: rng.below(3))).check_rules()
  }
}

test "a plan misses no change when rooms are loaded but not started" (seed: u64) {
  var rng = random.new(seed)
  for _ in 0..8 {
    var world = loaded_world(edit rng, ripening_rooms: 1)

    // Only a change can fill this one, and that may take fruit from another.
    world.demands.push(wanted(4 + rng.below(2), 6, 7, 1 + rng.below(30)))
    outcome = Outcome.of(world)
    outcome.check_rules()
    outcome.check_no_change_is_missed()
  }
}

// A warehouse and its plan.
data Outcome {
  unchanged: World,
  changed: World,  // once the plan's changes are made
  plan: Plan,
  runs: List<Run>,
  short: List<Int>,  // what the plan says that each demand lacks
}

fn Outcome.of(world: World) -> Outcome {
  plan = world.plan()
  Outcome {
    unchanged: world,
    changed: world.changed(plan.changes),
    runs: runs_of(plan),
    short: shortfalls(world.demands, plan.assignments),
    plan,
  }
}

// These hold with any number of rooms.
fn Outcome.check_rules(self) {
  @check_runs_can_be_done()
  @check_changes_would_be_accepted()
  @check_plan_gives_what_it_says()
  @check_no_order_gets_less()

  @check_no_pallet_would_help()
  @check_no_run_would_fill_more()
  @check_no_run_would_help_at_no_cost()
  @check_no_shorter_program_would_help()

  @check_no_run_or_pallet_to_spare()
  @check_no_change_to_spare()

  @check_end_days_are_kept()
  @check_oldest_fruit_is_used()
  @check_programs_are_near_six_days()
}

// These only have to hold with up to 30 rooms ripening.
fn Outcome.check_no_change_is_missed(self) {
  @check_no_change_would_help()
  @check_no_change_would_save_a_run()
}

// ## A plan can be carried out, and costs no order anything

fn Outcome.check_runs_can_be_done(self) { expect @changed.can_be_done(@runs) }

fn Outcome.check_changes_would_be_accepted(self) {
  for room, chosen in @plan.changes {
    if chosen is some(change) { expect @unchanged.possible_changes(room).has(change) }
  }
}

fn Outcome.check_plan_gives_what_it_says(self) {
  supplies = @supplies_with(@runs)
  expect lacking(@changed.demands, supplies) == @short
  expect @plan.supplies.size == supplies.size

  // The plan adds a second change for a day where the model replaces the first. That gives the same
  // colors, but not the same course.
  for at, supply in supplies {
    is_changed =
      @changed.programs.room_of.get(at) is some(some(room)) and @plan.changes[room] is not none
    expect is_changed or @plan.supplies[at] == supply
  }
}

fn Outcome.check_no_order_gets_less(self) {
  for at, before in @short_without_plan() { expect @short[at] <= before }
}

// ## It leaves no gap that one more step would help, directly or by freeing other fruit

fn Outcome.check_no_pallet_would_help(self) {
  if not @has_gaps() { return }
  due = @due()
  gaps = lacking(due, @supplies_with(@runs))
  for fuller in @changed.fuller_by_a_pallet(@runs) {
    if @changed.can_be_done(fuller) { expect lacking(due, @supplies_with(fuller)) == gaps }
  }
}

// A run that leaves the others their fruit only adds boxes. So if it could fill more in all, so
// could its first box.
fn Outcome.check_no_run_would_fill_more(self) {
  if not @has_gaps() { return }
  (due, supplies) = (@due(), @supplies_with(@runs))
  for course in @changed.open_courses(@runs) {
    if not due.any(demand => demand.window.accepts(course)) { continue }
    expect lacking(due, supplies + [Supply { boxes: 1, course }]).sum() == @due_short(@short)
  }
}

// This also covers a run that takes a loaded room's waiting fruit from another. That can cost an
// order boxes, so whole runs are tried, and only count if no order gets fewer.
fn Outcome.check_no_run_would_help_at_no_cost(self) {
  if @has_gaps() {
    @expect_none_helps(@changed, @changed.fuller_by_a_run(@runs))
  }
}

fn Outcome.check_no_shorter_program_would_help(self) {
  if @has_gaps() {
    @expect_none_helps(@changed, @changed.fuller_by_shortening(@runs))
  }
}

// That's alone, or with one more run.
fn Outcome.check_no_change_would_help(self) {
  if not @has_gaps() { return }
  for other in @with_each_change() {
    @expect_none_helps(other, [@runs] + other.fuller_by_a_run(@runs))
  }
}

// None of these plans would shrink a gap at no cost.
fn Outcome.expect_none_helps(self, world: World, plans: [List<Run>]) {
  for runs in plans {
    if world.at_no_cost(runs, @short) is some(short) {
      expect @due_short(short) == @due_short(@short)
    }
  }
}

// ## It has nothing to spare

fn Outcome.check_no_run_or_pallet_to_spare(self) {
  @expect_each_costs_an_order(@changed.fewer_by_a_run(@runs) + fewer_by_a_pallet(@runs))
}

fn Outcome.check_no_change_to_spare(self) {
  for room, chosen in @plan.changes {
    if chosen is not none {
      expect @with_change(room, none).at_no_cost(@runs, @short) is none
    }
  }
}

fn Outcome.check_no_change_would_save_a_run(self) {
  for other in @with_each_change() {
    for fewer in other.fewer_by_a_run(@runs) { expect other.at_no_cost(fewer, @short) is none }
  }
}

// Each of these plans either can't be done, or gives an order fewer boxes. One that's due after the
// plan's days only counts if it would get fewer than without the plan.
fn Outcome.expect_each_costs_an_order(self, plans: [List<Run>]) {
  var allowed = @short_without_plan()
  for at, demand in @changed.demands {
    if @is_due(demand) { allowed[at] = @short[at] }
  }

  for runs in plans { expect @changed.at_no_cost(runs, allowed) is none }
}

// ## What it prefers, where that costs nothing

fn Outcome.check_end_days_are_kept(self) {
  for room, chosen in @plan.changes {
    days = @unchanged.programs.running[room]?.days
    if (chosen else continue).days == days { continue }
    for other in @unchanged.possible_changes(room).filter(each => each.days == days) {
      expect @with_change(room, other).at_no_cost(@runs, @short) is none
    }
  }
}

fn Outcome.check_oldest_fruit_is_used(self) {
  @expect_each_costs_an_order(@changed.with_older_pallets(@runs))
  @expect_each_costs_an_order(@changed.with_older_waiting_fruit(@runs))
}

fn Outcome.check_programs_are_near_six_days(self) {
  for nearer in nearer_six_days(@runs) { expect not @changed.can_be_done(nearer) }
}

// ## What the checks share

fn Outcome.supplies_with(self, runs: [Run]) -> List<Supply> {
  @changed.supplies + runs.map(run => run.supply())
}

fn Outcome.short_without_plan(self) -> List<Int> {
  lacking(@unchanged.demands, @unchanged.supplies)
}

fn Outcome.is_due(self, demand: Demand) -> Bool { demand.window.day <= @changed.last_day }
fn Outcome.due(self) -> List<Demand> { @changed.demands.filter(demand => @is_due(demand)) }
fn Outcome.has_gaps(self) -> Bool { @due_short(@short) > 0 }

// What the demands that are due lack between them.
fn Outcome.due_short(self, short: [Int]) -> Int {
  var total = 0
  for at, demand in @changed.demands {
    if @is_due(demand) { total += short[at] }
  }

  total
}

// The warehouse with the plan's changes, except that this room has this one.
fn Outcome.with_change(self, room: Size, change: PaceChange?) -> World {
  var changes = copy @plan.changes
  changes[room] = change
  @unchanged.changed(changes)
}

// That for every change that any room would accept, even a room that the plan changes.
fn Outcome.with_each_change(self) -> List<World> {
  var worlds = List<World>()
  for room in 0..@unchanged.rooms.size {
    for change in @unchanged.possible_changes(room) { worlds.push(@with_change(room, change)) }
  }

  worlds
}
