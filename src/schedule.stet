// The rooms and the green fruit that a plan can draw on, and the runs that it has booked so far.
// Rooms and lots are known by their positions.
import time { DayNumber }
import ./allocation { Supply }
import ./green_stock { GreenStock, Load, Lot, Preference, boxes_in, pallets_in }
import ./ripening { Course, Program, ProgramDays }

// Fruit that's in a room which hasn't been started. It's part of that room's earliest run.
pub data Waiting { pallets: Size, boxes: Size, green_until: DayNumber }

// `free_on` is before today if its program has already ended.
pub data Room { capacity: Size, free_on: DayNumber, waiting: Waiting? = none }

// Its fruit is what was waiting in the room, if it's the room's earliest run, and its loads.
pub data Run {
  room: Size,
  start_on: DayNumber,
  program: Program,
  waiting: Waiting?,
  loads: List<Load>,
}

// A run with nothing loaded yet.
fn Run.new(room: Size, course: Course, waiting: Waiting?) -> Run {
  Run { room, start_on: course.started_on, program: course.program, waiting, loads: [] }
}

pub fn Run.boxes(self) -> Int { (@waiting?.boxes else 0) + boxes_in(@loads) }
pub fn Run.course(self) -> Course { Course { started_on: @start_on, program: @program } }
pub fn Run.ready_on(self) -> Int { @start_on + @program.days }
pub fn Run.supply(self) -> Supply { Supply { boxes: @boxes(), course: @course() } }

// The run with the same end day and color, if a program could take that long.
fn Run.started_on(self, day: DayNumber) -> Run? {
  program = Program { ..@program, days: try ProgramDays.of(@ready_on() - day) }
  Run { ..copy self, start_on: day, program }
}

// The run without as many of its last pallets as `spare` boxes cover.
pub fn Run.lightened(self, take spare: Int) -> Run {
  var run = copy self
  while run.loads.pop() is some(load) {
    fewer = min(load.pallets, spare / load.boxes_per_pallet)
    spare -= fewer * load.boxes_per_pallet
    if fewer < load.pallets {
      run.loads.push(Load { ..load, pallets: load.pallets - fewer })
      break
    }
  }

  run
}

// How many more pallets the room would hold with this run in it.
fn Room.space_beside(self, run: Run) -> Int {
  @capacity - (run.waiting?.pallets else 0) - pallets_in(run.loads)
}

// Whole pallets for up to `boxes` that could be added to the run, as far as its room has space.
fn Run.more_loads(
  self,
  room: Room,
  stock: GreenStock,
  preference: Preference,
  boxes: Int,
) -> List<Load> {
  stock.pick(preference, @start_on, boxes, room.space_beside(self))
}

// Moves those pallets from the stock to the run. Its loads stay one for each lot, and oldest first.
fn Run.top_up(edit self, room: Room, edit stock: GreenStock, preference: Preference, boxes: Int) {
  added = @more_loads(room, stock, preference, boxes)
  stock.take_out(added)
  @loads = stock.merged(@loads + added)
}

// The days that a run has its room.
data Span { start_on: DayNumber, ready_on: Int }

pub type Schedule {
  pub readonly runs: List<Run> = [],
  pub readonly rooms: List<Room>,
  pub readonly stock: GreenStock,  // what no run has taken
  booked: List<List<Span>>,        // for each room
}

pub fn Schedule.new(rooms: [Room], lots: [Lot]) -> Schedule {
  Schedule { rooms, stock: GreenStock.new(lots), booked: List.filled(rooms.size, List<Span>()) }
}

// Says when a room's present program ends. No run may be booked there for an earlier day.
pub fn Schedule.move_end(edit self, room: Size, ends_on: DayNumber) {
  @rooms[room].free_on = ends_on
}

// The fruit that's waiting in the room, if no run takes it.
pub fn Schedule.left_waiting(self, room: Size) -> Waiting? {
  if @booked[room].is_empty() { @rooms[room].waiting } else { none }
}

// The runs that have a room's waiting fruit.
pub fn Schedule.first_in_loaded_rooms(self) -> List<Run> {
  @runs.filter(run => run.waiting is not none)
}

// Whether a run fits as the others stand. One that would take waiting fruit from another doesn't,
// and is left to `ways_to_precede`. A room can be unloaded and started again on the same day.
fn Schedule.can_run(self, room: Size, course: Course) -> Bool {
  if @rooms[room].waiting is some(fruit) {
    can_take_it = @booked[room].is_empty() and course.started_on <= fruit.green_until
    comes_after_it = @booked[room].any(other => other.start_on < course.started_on)
    if not can_take_it and not comes_after_it { return false }
  }

  @rooms[room].free_on <= course.started_on and @booked[room].all(other => {
    other.ready_on <= course.started_on or course.ready_on() <= other.start_on
  })
}

// Drafts a run on this course for up to `boxes`, or returns none if there's no room or no fruit for
// it. It takes a room that's already loaded, then the smallest that will do, and then the largest.
pub fn Schedule.draft(self, course: Course, boxes: Int) -> Run? {
  free = @rooms_for(course)
  largest = try free.map(at => @rooms[at].capacity).max()
  needed = pallets_in(@stock.pick(:oldest, course.started_on, boxes, largest))
  at = try free.min_by(at => {
    room = @rooms[at]
    (@left_waiting(at) is none, max(needed - room.capacity, 0), room.capacity)
  })

  @draft_in(at, course, boxes, :oldest)
}

fn Schedule.rooms_for(self, course: Course) -> List<Size> {
  List.filled_by(@rooms.size, at => Size(at)).filter(at => @can_run(at, course))
}

fn Schedule.draft_in(self, at: Size, course: Course, boxes: Int, preference: Preference) -> Run? {
  var run = Run.new(at, course, @left_waiting(at))
  run.loads = run.more_loads(@rooms[at], @stock, preference, boxes - run.boxes())
  if run.boxes() == 0 { none } else { run }
}

// The run on this course that has the most boxes, whichever room and lots that takes.
pub fn Schedule.largest_run(self, course: Course) -> Run? {
  free = @rooms_for(course)
  largest_empty = free.filter(at => @left_waiting(at) is none).max_by(at => @rooms[at].capacity)
  free
    .filter(at => at == largest_empty or @left_waiting(at) is not none)
    .filter_map(at => @draft_in(at, course, Int.max_value(), :fullest))
    .max_by(run => run.boxes())
}

// A run on the same course as `largest` with at least that many of its boxes. It only passes over
// the usual room, and then the oldest fruit, if those would give too few.
pub fn Schedule.cut_to(self, largest: Run, boxes: Int) -> Run {
  course = largest.course()
  drafts = [
    @draft(course, boxes),
    @draft_in(largest.room, course, boxes, :oldest),
    @draft_in(largest.room, course, boxes, :fullest),
  ]

  var run = drafts.filter_map(each => each).first_where(each => each.boxes() >= boxes)
    else panic("the largest run has enough")
  run.loads = @stock.merged(run.loads)
  run
}

// Whether a run can be left out with no effect on another. Fruit that's waiting in a room has to go
// through it before any other can.
pub fn Schedule.can_drop(self, run: Run) -> Bool {
  run.waiting is none or @booked[run.room].size == 1
}

// `run` has to fit the schedule as it is now, as one that has just been drafted does.
pub fn Schedule.book(edit self, take run: Run) {
  @stock.take_out(run.loads)
  @booked[run.room].push(Span { start_on: run.start_on, ready_on: run.ready_on() })
  @runs.push(run)
}

// The most boxes that `top_up` could add to a run that's booked.
pub fn Schedule.could_add(self, at: Size) -> Int {
  run = @runs[at]
  boxes_in(run.more_loads(@rooms[run.room], @stock, :oldest, Int.max_value()))
}

// Adds the oldest pallets, for up to `boxes`, to a run that's booked.
pub fn Schedule.top_up(edit self, at: Size, boxes: Int) {
  room = @rooms[@runs[at].room]
  @runs[at].top_up(room, edit @stock, :oldest, boxes)
}

// ## Revisions

// Some booked runs give way to others. It only fits the schedule that it was drafted from.
pub data Revision { removed: List<Run>, added: List<Run> }

pub fn Schedule.revise(edit self, revision: Revision) {
  for run in revision.removed {
    _ = @runs.remove(@runs.find(run) else panic("the run is booked"))
    @booked[run.room].retain(span => span.start_on != run.start_on)
    @stock.put_back(run.loads)
  }

  for run in revision.added { @book(run) }
}

// Does without a run. If it has the waiting fruit, the room's next run takes that in place of its
// own pallets, and starts in time for it. It's none if that run can't.
pub fn Schedule.without(self, run: Run) -> Revision? {
  if @can_drop(run) { return Revision { removed: [run], added: [] } }
  waiting = run.waiting else panic("it has the waiting fruit")
  next = @runs.filter(each => each.room == run.room and each != run).min_by(each => each.start_on)
    else panic("the room has another run")

  in_time = try next.started_on(min(next.start_on, waiting.green_until))
  Revision { removed: [run, next], added: [@with_waiting(in_time, waiting)] }
}

// The run with its room's waiting fruit, and the fullest of its own pallets that still fit.
fn Schedule.with_waiting(self, run: Run, waiting: Waiting) -> Run {
  loads = @stock.fullest_of(run.loads, @rooms[run.room].capacity - waiting.pallets)
  Run { ..copy run, waiting, loads }
}

// Whether the stock has a pallet that the run could take, and that turns sooner than one of its
// own.
pub fn Schedule.has_older_for(self, run: Run) -> Bool {
  freshest = run.loads.last() else return false
  @stock.pick_older(@stock.lots[freshest.lot], run.start_on, boxes: 1, space: 1) is not none
}

// Exchanges a run's pallets for older ones, freshest first, as far as that loses no more than
// `spare` boxes. It may take several small pallets for one. It's none if none can be exchanged.
pub fn Schedule.with_older_pallets(self, run: Run, take spare: Int) -> Revision? {
  var stock = copy @stock, space = @rooms[run.room].space_beside(run), loads = List<Load>()
  for load in reverse run.loads {
    var kept = load.pallets
    fresh = stock.lots[load.lot]
    while kept > 0 {
      needed = max(fresh.boxes_per_pallet - spare, 1)
      older = stock.pick_older(fresh, run.start_on, needed, space + 1) else break
      stock.take_out(older)
      spare += boxes_in(older) - fresh.boxes_per_pallet
      space += 1 - pallets_in(older)
      kept -= 1
      loads.extend(older)
    }

    if kept > 0 { loads.push(Load { ..load, pallets: kept }) }
  }

  if stock.lots == @stock.lots { return none }
  Revision { removed: [run], added: [Run { ..copy run, loads: stock.merged(loads) }] }
}

// Moves a run to a loaded room that has none, where the waiting fruit replaces its freshest pallet.
// It's none unless that fruit turns sooner, or if the run would leave other waiting fruit behind.
pub fn Schedule.moved_to(self, room: Size, run: Run) -> Revision? {
  waiting = try @left_waiting(room)
  freshest = @stock.lots[(try run.loads.last()).lot]
  if freshest.green_until <= waiting.green_until or not @can_run(room, run.course()) { return none }
  if run.waiting is not none { return none }

  lighter = run.lightened(spare: freshest.boxes_per_pallet)
  Revision { removed: [run], added: [@with_waiting(Run { ..lighter, room }, waiting)] }
}

// The day that a booked run's room is free for it.
fn Schedule.free_before(self, run: Run) -> Int {
  var day: Int = @rooms[run.room].free_on
  for other in @booked[run.room] {
    if other.start_on < run.start_on { day = max(day, other.ready_on) }
  }

  day
}

// The runs with each program as near the usual length as its room and its fruit allow, for the same
// end day and color. It's none if they all are already.
pub fn Schedule.nearer_usual_length(self, today: DayNumber) -> List<Run>? {
  runs = @runs.map(run => {
    var start_on = max(run.ready_on() - ripening.usual_days, max(@free_before(run), today))
    for load in run.loads { start_on = min(start_on, @stock.lots[load.lot].green_until) }
    if run.waiting is some(fruit) { start_on = min(start_on, fruit.green_until) }

    run.started_on(start_on) else panic("its length is between its own and the usual one")
  })

  if runs == @runs { none } else { runs }
}

// The ways to put the largest run on this course just before `next`, where that has to give up
// something: its first days, or the room's waiting fruit. It keeps its end day and color, and what
// it loses is made up from stock. If there isn't enough for both, either could have first call.
pub fn Schedule.ways_to_precede(self, next: Run, course: Course) -> List<Revision> {
  if next.ready_on() - course.ready_on() < ripening.fewest_days { return [] }
  if course.started_on < @free_before(next) { return [] }
  if next.waiting is none and course.ready_on() <= next.start_on { return [] }

  // Pallets that would turn by its new start go back to stock, where the new run can have them.
  var shorter = next.started_on(max(next.start_on, course.ready_on())) else panic("it has time")
  turned = next.loads.filter(load => @stock.lots[load.lot].green_until < shorter.start_on)
  shorter.loads.retain(load => not turned.has(load))
  shorter.waiting = none

  (room, lost) = (@rooms[next.room], next.boxes() - shorter.boxes())
  var ways = List<Revision>()
  for next_has_first_call in [false, true] {
    var stock = copy @stock, later = copy shorter, run = Run.new(next.room, course, next.waiting)
    stock.put_back(turned)
    if not next_has_first_call { run.top_up(room, edit stock, :fullest, Int.max_value()) }
    later.top_up(room, edit stock, :fullest, lost)
    if next_has_first_call { run.top_up(room, edit stock, :fullest, Int.max_value()) }
    if run.boxes() == 0 { break }

    ways.push_unique(Revision {
      removed: [next],
      added: [later, run].filter(each => each.boxes() > 0),
    })

    if later.boxes() >= next.boxes() { break }
  }

  ways
}
