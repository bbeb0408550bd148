// A slow model of what the operators could do with a warehouse, and of the plans that differ from a
// given one by one step. It has its own runs and its own arithmetic, and calls none of the
// planner's search. It does use `allocation.assign`, which has a model of its own.
import time { DayNumber }
import ./allocation { Demand, Supply }
import ./green_stock { Lot }
import ./pace_options { Programs }
import ./planning { Plan, shortfalls }
import ./ripening { Course, PaceChange, Program }
import ./schedule { Room, Schedule }

// A warehouse on day 0.
pub data World {
  last_day: DayNumber,
  demands: List<Demand> = [],
  supplies: List<Supply> = [],
  programs: Programs = Programs {},
  rooms: List<Room> = [],
  lots: List<Lot> = [],
}

pub fn World.plan(self) -> Plan {
  planning.propose(0, @last_day, @demands, @supplies, @programs, Schedule.new(@rooms, @lots))
}

// `running` is how its program stands, if it's ripening.
pub fn World.add_room(edit self, room: Room, running: PaceChange? = none) {
  @rooms.push(room)
  @programs.running.push(running)
}

// `room` is the one whose change of pace would alter it.
pub fn World.add_supply(edit self, supply: Supply, room: Size? = none) {
  @supplies.push(supply)
  @programs.room_of.push(room)
}

pub data Load { lot: Size, pallets: Size }

// `boxes` is how many it's said to have. Most edits leave that for `carried_out` to count.
pub data Run { room: Size, start_on: DayNumber, program: Program, loads: List<Load>, boxes: Size }

pub fn runs_of(plan: Plan) -> List<Run> {
  plan.schedule.runs.map(run => {
    loads = run.loads.map(load => Load { lot: load.lot, pallets: load.pallets })
    Run { room: run.room, start_on: run.start_on, program: run.program, loads, boxes: run.boxes() }
  })
}

fn Run.ready_on(self) -> Int { @start_on + @program.days }

pub fn Run.supply(self) -> Supply {
  Supply { boxes: @boxes, course: Course { started_on: @start_on, program: @program } }
}

// Keeps the end day and the color.
fn Run.set_days(edit self, days: ripening.ProgramDays) {
  @start_on += @program.days - days
  @program.days = days
}

// It's false if the run loads none.
fn Run.take_out_last_pallet(edit self) -> Bool {
  last = @loads.pop() else return false
  if last.pallets > 1 { @loads.push(Load { ..last, pallets: last.pallets - 1 }) }
  true
}

// ## Carrying out a plan

// Every change that the room would accept today.
pub fn World.possible_changes(self, room: Size) -> List<PaceChange> {
  now = @programs.running[room] else return []
  var changes = List<PaceChange>()
  for days in 4..=8 {
    for tenths in 1..=10 {
      pace = ripening.Tenths.units(tenths)
      if days > now.day { changes.push(PaceChange { day: now.day, pace, days }) }
    }
  }

  changes
}

// The warehouse once the operators have made these changes.
pub fn World.changed(self, changes: [PaceChange?]) -> World {
  var world = copy self
  for room, made in changes {
    change = made else continue
    world.rooms[room].free_on = change.days - change.day
    for at, edit supply in world.supplies {
      if @programs.room_of[at] != room { continue }
      supply.course.changes.retain(earlier => earlier.day != change.day)
      supply.course.changes.push(change)
    }
  }

  world
}

// Walks through the days as the operators would, and returns the runs with the boxes that they turn
// out to have, if that's any. It's none if a day has gone, if a room is busy or overfull, or if
// pallets aren't there or have turned.
pub fn World.carried_out(self, runs: [Run]) -> List<Run>? {
  var rooms = copy @rooms, lots = copy @lots, done = List<Run>()
  for run in runs.sorted_by(run => run.start_on) {
    edit room = rooms[run.room]
    var pallets = 0, boxes = 0
    if room.waiting.take() is some(fruit) {
      if fruit.green_until < run.start_on { return none }
      pallets = fruit.pallets
      boxes = fruit.boxes
    }

    for load in run.loads {
      edit lot = lots[load.lot]
      if load.pallets == 0 or load.pallets > lot.pallets { return none }
      if lot.green_until < run.start_on { return none }
      lot.pallets -= load.pallets
      pallets += load.pallets
      boxes += load.pallets * lot.boxes_per_pallet
    }

    if run.start_on < max(room.free_on, 0) or pallets > room.capacity { return none }
    if boxes > 0 { done.push(Run { ..run, boxes }) }
    room.free_on = run.start_on + run.program.days
  }

  done
}

// Whether the runs can be carried out, and each then has the boxes that it says.
pub fn World.can_be_done(self, runs: [Run]) -> Bool {
  @carried_out(runs) == some(runs.sorted_by(run => run.start_on))
}

pub fn lacking(demands: [Demand], supplies: [Supply]) -> List<Int> {
  shortfalls(demands, allocation.assign(demands, supplies))
}

pub fn is_no_worse(short: [Int], than: [Int]) -> Bool {
  List.filled_by(short.size, at => short[at] <= than[at]).all(is_fine => is_fine)
}

// What each demand lacks after these runs, if they can be done and cost no demand anything.
pub fn World.at_no_cost(self, runs: [Run], short: [Int]) -> List<Int>? {
  done = try @carried_out(runs)
  after = lacking(@demands, @supplies + done.map(run => run.supply()))
  if is_no_worse(after, than: short) { after } else { none }
}

fn World.boxes_in(self, loads: [Load]) -> Int {
  loads.sum(load => load.pallets * @lots[load.lot].boxes_per_pallet)
}

// ## Plans that do less

// The runs with one of them short of its last pallet.
pub fn fewer_by_a_pallet(runs: [Run]) -> List<List<Run>> {
  var plans = List<List<Run>>()
  for at in 0..runs.size {
    var lighter = copy runs
    if lighter[at].take_out_last_pallet() { plans.push(lighter) }
  }

  plans
}

// The runs with one of them left out. If it had a room's waiting fruit, the next run there gets
// that. It may start sooner to do so.
pub fn World.fewer_by_a_run(self, runs: [Run]) -> List<List<Run>> {
  var plans = List<List<Run>>()
  for at, run in runs {
    var others = runs[..at] + runs[at + 1..]
    plans.push(others)

    next = others.find_min_by(each => (each.room != run.room, each.start_on)) else continue
    if @rooms[run.room].waiting is none or others[next].room != run.room { continue }
    if others[next].start_on < run.start_on { continue }

    @make_space_for_waiting(edit others[next])
    for days in others[next].program.days..=8 {
      others[next].set_days(days)
      plans.push(others)
    }
  }

  plans
}

// The run gives up its smallest pallets until its room's waiting fruit fits.
fn World.make_space_for_waiting(self, edit run: Run) {
  Room { capacity, waiting, .. } = @rooms[run.room]
  run.loads.sort_by(load => -@lots[load.lot].boxes_per_pallet)
  while run.loads.sum(load => load.pallets) + (waiting?.pallets else 0) > capacity {
    _ = run.take_out_last_pallet()
  }
}

// ## Plans that do as much in another way

// The runs with any one pallet exchanged for one or more of a lot that turns sooner.
pub fn World.with_older_pallets(self, runs: [Run]) -> List<List<Run>> {
  var plans = List<List<Run>>()
  for at, run in runs {
    for fresh, load in run.loads {
      for lot, stocked in @lots {
        if stocked.green_until >= @lots[load.lot].green_until { continue }
        var older = copy runs
        older[at].loads.swap(fresh, run.loads.size - 1)
        _ = older[at].take_out_last_pallet()
        loop {
          older[at].loads.push(Load { lot, pallets: 1 })
          if @carried_out(older) is none { break }
          plans.push(older)
        }
      }
    }
  }

  plans
}

// The runs with one of them moved to a loaded room that has none, in place of its freshest pallet,
// if the fruit there turns sooner. One that has its own room's waiting fruit stays.
pub fn World.with_older_waiting_fruit(self, runs: [Run]) -> List<List<Run>> {
  var plans = List<List<Run>>()
  for room in 0..@rooms.size {
    waiting = @rooms[room].waiting else continue
    if runs.any(run => run.room == room) { continue }
    for at, run in runs {
      if run.boxes > @boxes_in(run.loads) { continue }
      if run.loads.all(load => @lots[load.lot].green_until <= waiting.green_until) { continue }
      var moved = copy runs
      moved[at].room = room
      _ = moved[at].take_out_last_pallet()
      @make_space_for_waiting(edit moved[at])
      plans.push(moved)
    }
  }

  plans
}

// The runs with one of them on a program that's nearer six days.
pub fn nearer_six_days(runs: [Run]) -> List<List<Run>> {
  var plans = List<List<Run>>()
  for at, run in runs {
    for days in 4..=8 {
      if (days - 6).abs() >= (run.program.days - 6).abs() { continue }
      var nearer = copy runs
      nearer[at].set_days(days)
      plans.push(nearer)
    }
  }

  plans
}

// ## Plans that do more

// The runs with one more pallet, of any lot, in any one of them.
pub fn World.fuller_by_a_pallet(self, runs: [Run]) -> List<List<Run>> {
  var plans = List<List<Run>>()
  for at in 0..runs.size {
    for lot, stocked in @lots {
      var fuller = copy runs
      fuller[at].loads.push(Load { lot, pallets: 1 })
      fuller[at].boxes += stocked.boxes_per_pallet
      plans.push(fuller)
    }
  }

  plans
}

// Every day and program on which one more run could be done, however small, while the others keep
// their fruit. For runs that take fruit from another, see `fuller_by_a_run`.
pub fn World.open_courses(self, runs: [Run]) -> List<Course> {
  var courses = List<Course>()
  for started_on in 0..20 {
    for days in 4..=8 {
      for target_color in 2..=5 {
        course = Course { started_on, program: Program { days, target_color } }
        if @has_space_for(runs, course) { courses.push(course) }
      }
    }
  }

  courses
}

// Tries every room, with one pallet of any lot or just what's waiting.
fn World.has_space_for(self, runs: [Run], course: Course) -> Bool {
  (start_on, program) = (course.started_on, course.program)
  for at, room in @rooms {
    as_loaded = Run { room: at, start_on, program, loads: [], boxes: room.waiting?.boxes else 0 }
    if @can_be_done(runs + [as_loaded]) { return true }
    for lot, stocked in @lots {
      loads: List<Load> = [Load { lot, pallets: 1 }]
      extra = Run { room: at, start_on, program, loads, boxes: stocked.boxes_per_pallet }
      if @can_be_done(runs + [extra]) { return true }
    }
  }

  false
}

// The runs with one more, as large as it can be. Unlike `open_courses`, this also goes ahead of a
// loaded room's first run. The new run then gets the waiting fruit, and the other is either left as
// it's given or has that made up.
pub fn World.fuller_by_a_run(self, runs: [Run]) -> List<List<Run>> {
  var plans = List<List<Run>>()
  for room in 0..@rooms.size {
    plans.append(@largest_runs(runs, room).map(run => runs + [run]))

    waiting = @rooms[room].waiting else continue
    first = runs.find_min_by(run => (run.room != room, run.start_on)) else continue
    if runs[first].room != room { continue }
    var made_up = copy runs
    made_up[first] = @with_more(runs, runs[first], waiting.boxes)

    // Fuller pallets aren't a reason to start the room for no order, just to be rid of its fruit.
    if made_up[first].boxes > runs[first].boxes + waiting.boxes { continue }
    ahead = @largest_runs(made_up, room).filter(run => run.start_on < runs[first].start_on)
    plans.append(ahead.map(run => made_up + [run]))
  }

  plans
}

// The runs with one of them on a shorter program, and one more in the days that that frees. If some
// of its pallets would turn by its new start, it's tried without them, and with others instead.
pub fn World.fuller_by_shortening(self, runs: [Run]) -> List<List<Run>> {
  var plans = List<List<Run>>()
  for at, run in runs {
    for days in 4..run.program.days {
      var shorter = copy runs
      shorter[at].set_days(days)
      start_on = shorter[at].start_on
      shorter[at].loads.retain(load => @lots[load.lot].green_until >= start_on)

      var made_up = copy shorter
      lost = run.boxes - @boxes_in(shorter[at].loads)
      made_up[at] = @with_more(shorter, shorter[at], lost)
      is_other = made_up != shorter and @boxes_in(made_up[at].loads) <= run.boxes
      for others in if is_other { [shorter, made_up][..] } else { [shorter][..] } {
        before = @largest_runs(others, run.room).filter(each => each.ready_on() == start_on)
        plans.append(before.map(each => others + [each]))
      }
    }
  }

  plans
}

// The largest run that could be added to the room for each day and color that fruit can come out
// at. More boxes never cost a demand anything, so smaller ones needn't be tried.
fn World.largest_runs(self, runs: [Run], room: Size) -> List<Run> {
  var largest = Map<(Int, Int), Run>()
  last_day = @demands.map(demand => demand.window.day).max() else 0
  for start_on in @rooms[room].free_on..=last_day - 4 {
    is_first = not runs.any(each => each.room == room and each.start_on < start_on)
    waiting = if is_first { @rooms[room].waiting } else { none }
    program = Program { days: 4, target_color: 2 }
    as_loaded = Run { room, start_on, program, loads: [], boxes: waiting?.boxes else 0 }
    var run = @with_more(runs, as_loaded, Int.max_value(), waiting?.pallets else 0)
    for days in 4..=min(8, last_day - start_on) {
      run.program.days = days
      if @carried_out(runs + [run]) is none { break }
      for target_color in 2..=5 {
        run.program.target_color = target_color
        key = (start_on + days, target_color)
        if run.boxes > (largest.get(key)?.boxes else 0) { largest[key] = run }
      }
    }
  }

  largest.values()
}

// Adds up to `boxes` to the run, on the fullest pallets that `runs` leave and that are still green.
fn World.with_more(self, runs: [Run], take run: Run, take boxes: Int, waiting: Size = 0) -> Run {
  var left = copy @lots
  for load in runs.flat_map(each => each.loads) { left[load.lot].pallets -= load.pallets }

  var space = @rooms[run.room].capacity - waiting - run.loads.sum(load => load.pallets)
  for lot in List.filled_by(left.size, at => at).sorted_by(at => -left[at].boxes_per_pallet) {
    pallets = min(min(space, left[lot].pallets), boxes.ceil_div(left[lot].boxes_per_pallet))
    if pallets <= 0 or left[lot].green_until < run.start_on { continue }
    run.loads.push(Load { lot, pallets })
    run.boxes += pallets * left[lot].boxes_per_pallet
    boxes -= pallets * left[lot].boxes_per_pallet
    space -= pallets
  }

  run
}
