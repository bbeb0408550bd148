// The rooms and the green fruit that a plan can draw on, and the runs that it has booked so far.
// Rooms and lots are known by their positions.
import time { DayNumber }
import ./allocation { Supply }
import ./ripening { Course, Program }

// Fruit that's in a room which hasn't been started. It's part of that room's next run.
pub data Waiting { pallets: Size, boxes: Size, green_until: DayNumber }

pub data Room { capacity: Size, free_on: DayNumber, waiting: Waiting? = none }
pub data Lot { pallets: Size, boxes_per_pallet: Size, green_until: DayNumber }
pub data Load { lot: Size, pallets: Size }

fn pallets_in(loads: [Load]) -> Int { loads.sum(load => load.pallets) }

// `boxes` counts those that were waiting in the room, as well as the loads.
pub data Run { room: Size, start_on: DayNumber, program: Program, loads: List<Load>, boxes: Size }

pub fn Run.course(self) -> Course { Course { started_on: @start_on, program: @program } }
pub fn Run.supply(self) -> Supply { Supply { boxes: @boxes, course: @course() } }

// The days that a run has its room.
data Span { start_on: DayNumber, ready_on: Int }

pub type Schedule {
  pub readonly runs: List<Run> = [],
  pub readonly rooms: List<Room>,
  pub readonly lots: List<Lot>,  // with the pallets that no run has taken
  oldest_first: List<Size>,      // the lots that have pallets left
  fullest_first: List<Size>,     // the same, by their boxes on a pallet
  booked: List<List<Span>>,      // for each room
  space: List<Size> = [],        // for each run, how many more pallets its room would hold
}

pub fn Schedule.new(rooms: [Room], lots: [Lot]) -> Schedule {
  oldest_first = List.filled_by(lots.size, at => Size(at)).sorted_by(at => lots[at].green_until)
  Schedule {
    rooms,
    lots,
    fullest_first: oldest_first.sorted_by(at => -lots[at].boxes_per_pallet),
    oldest_first,
    booked: List.filled(rooms.size, List<Span>()),
  }
}

// Says when a room's present program ends. No run may be booked there for an earlier day.
pub fn Schedule.move_end(edit self, room: Size, ends_on: DayNumber) {
  @rooms[room].free_on = ends_on
}

// Books runs that are known to fit, in the order that they were first booked.
pub fn Schedule.with_runs(self, runs: [Run]) -> Schedule {
  var planned = copy self
  for run in runs { planned.book(run) }
  planned
}

// A room can be unloaded and started again on the same day.
fn Schedule.can_run(self, room: Size, course: Course) -> Bool {
  Room { free_on, waiting, .. } = @rooms[room]
  if waiting is some(fruit) and fruit.green_until < course.started_on { return false }
  free_on <= course.started_on and @booked[room].all(other => {
    other.ready_on <= course.started_on or course.ready_on() <= other.start_on
  })
}

// Whole pallets for up to `boxes`, from the lots that will turn soonest but are still green then.
fn Schedule.pick(self, start_on: DayNumber, boxes: Int, most_pallets: Int) -> List<Load> {
  @pick_from(@oldest_first, start_on, boxes, most_pallets)
}

fn Schedule.pick_from(
  self,
  order: [Size],
  start_on: DayNumber,
  boxes: Int,
  most_pallets: Int,
) -> List<Load> {
  var loads = List<Load>(), boxes_wanted = boxes, space = most_pallets
  for at in order {
    if boxes_wanted <= 0 or space <= 0 { break }
    lot = @lots[at]
    if lot.green_until < start_on { continue }

    pallets = min(min(lot.pallets, space), boxes_wanted.ceil_div(lot.boxes_per_pallet))
    loads.push(Load { lot: at, pallets })
    boxes_wanted -= pallets * lot.boxes_per_pallet
    space -= pallets
  }

  loads
}

fn Schedule.boxes_in(self, loads: [Load]) -> Int {
  loads.sum(load => load.pallets * @lots[load.lot].boxes_per_pallet)
}

// Drafts a run on this course for up to `boxes`, or returns none if there's no room or no fruit for
// it. It takes a room that's already loaded, then the smallest that will do, and then the largest.
pub fn Schedule.draft(self, course: Course, boxes: Int) -> Run? {
  free = @rooms_for(course)
  largest = try free.map(at => @rooms[at].capacity).max()
  needed = pallets_in(@pick(course.started_on, boxes, largest))
  at = try free.min_by(at => {
    room = @rooms[at]
    (room.waiting is none, max(needed - room.capacity, 0), room.capacity)
  })

  @draft_in(at, course, boxes, @oldest_first)
}

fn Schedule.rooms_for(self, course: Course) -> List<Size> {
  List.filled_by(@rooms.size, at => Size(at)).filter(at => @can_run(at, course))
}

// Loads the room from the lots in that order.
fn Schedule.draft_in(self, at: Size, course: Course, boxes: Int, order: [Size]) -> Run? {
  room = @rooms[at]
  (pallets_inside, boxes_inside) =
    room.waiting.map(fruit => (fruit.pallets, fruit.boxes)) else (0, 0)
  loads = @pick_from(order, course.started_on, boxes - boxes_inside, room.capacity - pallets_inside)
  total = boxes_inside + @boxes_in(loads)
  if total == 0 { return none }
  Run { room: at, start_on: course.started_on, program: course.program, loads, boxes: total }
}

// The run on this course that has the most boxes, whichever room and lots that takes.
pub fn Schedule.largest_run(self, course: Course) -> Run? {
  free = @rooms_for(course)
  largest_empty = free.filter(at => @rooms[at].waiting is none).max_by(at => @rooms[at].capacity)
  free
    .filter(at => at == largest_empty or @rooms[at].waiting is not none)
    .filter_map(at => @draft_in(at, course, Int.max_value(), @fullest_first))
    .max_by(run => run.boxes)
}

// A run on the same course as `largest` with at least that many of its boxes. It only passes over
// the usual room, and then the oldest fruit, if those would give too few.
pub fn Schedule.cut_to(self, largest: Run, boxes: Int) -> Run {
  course = largest.course()
  drafts = [
    @draft(course, boxes),
    @draft_in(largest.room, course, boxes, @oldest_first),
    @draft_in(largest.room, course, boxes, @fullest_first),
  ]

  var run = drafts.filter_map(each => each).first_where(each => each.boxes >= boxes)
    else panic("the largest run has enough")
  run.loads.sort_by(load => @lots[load.lot].green_until)
  run
}

// Fruit that's waiting in a room has to go through it before any other can.
pub fn Schedule.can_drop(self, at: Size) -> Bool {
  run = @runs[at]
  run.boxes == @boxes_in(run.loads) or @booked[run.room].size == 1
}

// The run without as many of its last pallets as `spare` boxes cover.
pub fn Schedule.lighten(self, take run: Run, take spare: Int) -> Run {
  while run.loads.pop() is some(load) {
    boxes_per_pallet = @lots[load.lot].boxes_per_pallet
    fewer = min(load.pallets, spare / boxes_per_pallet)
    spare -= fewer * boxes_per_pallet
    run.boxes -= fewer * boxes_per_pallet
    if fewer < load.pallets {
      run.loads.push(Load { ..load, pallets: load.pallets - fewer })
      break
    }
  }

  run
}

fn Schedule.take_pallets(edit self, loads: [Load]) {
  for load in loads { @lots[load.lot].pallets -= load.pallets }
  if loads.all(load => @lots[load.lot].pallets > 0) { return }
  @oldest_first = @oldest_first.filter(at => @lots[at].pallets > 0)
  @fullest_first = @fullest_first.filter(at => @lots[at].pallets > 0)
}

// `run` has to fit the schedule as it is now, as one that has just been drafted does.
pub fn Schedule.book(edit self, take run: Run) {
  @take_pallets(run.loads)
  @booked[run.room].push(Span { start_on: run.start_on, ready_on: run.course().ready_on() })

  edit room = @rooms[run.room]
  @space.push(room.capacity - (room.waiting?.pallets else 0) - pallets_in(run.loads))

  // Nothing can go ahead of the fruit that was already in the room.
  if room.waiting.take() is not none { room.free_on = run.course().ready_on() }
  @runs.push(run)
}

// The most boxes that `top_up` could add to a run that's booked.
pub fn Schedule.could_add(self, at: Size) -> Int {
  @boxes_in(@pick(@runs[at].start_on, Int.max_value(), @space[at]))
}

// Adds whole pallets for up to `boxes` to a run that's booked. Its loads stay one for each lot, and
// oldest first.
pub fn Schedule.top_up(edit self, at: Size, boxes: Int) {
  added = @pick(@runs[at].start_on, boxes, @space[at])
  @take_pallets(added)
  @space[at] -= pallets_in(added)
  @runs[at].boxes += @boxes_in(added)

  edit loads = @runs[at].loads
  for load in added {
    if loads.find_where(other => other.lot == load.lot) is some(same) {
      loads[same].pallets += load.pallets
    } else {
      loads.push(load)
    }
  }

  loads.sort_by(load => @lots[load.lot].green_until)
}
