// The rooms and the green fruit that a plan can draw on, and the runs that it has booked so far.
// Rooms and lots are known by their positions.
import time { DayNumber }
import ./allocation { Supply }
import ./ripening { Course, Program }

// Fruit that's in a room which hasn't been started. It's part of that room's next run.
pub data Waiting { pallets: Size, boxes: Size, green_until: DayNumber }

pub data Room { capacity: Size, free_on: DayNumber, waiting: Waiting? = none }
pub data Lot { pallets: Size, boxes_per_pallet: Size, green_until: DayNumber }
pub data Load { lot: Size, pallets: Size }

// `boxes` counts those that were waiting in the room, as well as the loads.
pub data Run { room: Size, start_on: DayNumber, program: Program, loads: List<Load>, boxes: Size }

pub fn Run.course(self) -> Course { Course { started_on: @start_on, program: @program } }
pub fn Run.supply(self) -> Supply { Supply { boxes: @boxes, course: @course() } }

pub type Schedule {
  pub readonly runs: List<Run> = [],
  pub readonly rooms: List<Room>,
  pub readonly lots: List<Lot>,  // with the pallets that no run has taken
  oldest_first: List<Size>,      // the lots that have pallets left
  booked: List<List<Course>>,    // for each room
}

pub fn Schedule.new(rooms: [Room], lots: [Lot]) -> Schedule {
  Schedule {
    rooms,
    lots,
    oldest_first: List.filled_by(lots.size, at => Size(at)).sorted_by(at => lots[at].green_until),
    booked: List.filled(rooms.size, List<Course>()),
  }
}

// A room can be unloaded and started again on the same day.
fn Schedule.can_run(self, room: Size, course: Course) -> Bool {
  Room { free_on, waiting, .. } = @rooms[room]
  if waiting is some(fruit) and fruit.green_until < course.started_on { return false }
  free_on <= course.started_on and @booked[room].all(other => {
    other.ready_on() <= course.started_on or course.ready_on() <= other.started_on
  })
}

// Whole pallets for up to `boxes`, from the lots that will turn soonest but are still green then.
fn Schedule.pick(self, start_on: DayNumber, boxes: Int, most_pallets: Int) -> List<Load> {
  var loads = List<Load>(), boxes_wanted = boxes, space = most_pallets
  for at in @oldest_first {
    if boxes_wanted <= 0 or space <= 0 { break }
    lot = @lots[at]
    if lot.green_until < start_on { continue }

    pallets = min(min(lot.pallets, space), boxes_wanted.ceil_div(lot.boxes_per_pallet))
    loads.push(Load { lot: at, pallets })
    boxes_wanted -= pallets * lot.boxes_per_pallet
    space -= pallets
  }

  loads
}

// Drafts a run on this course for up to `boxes`, or returns none if there's no room or no fruit for
// it. It takes a room that's already loaded, then the smallest that will do, and then the largest.
pub fn Schedule.draft(self, course: Course, boxes: Int) -> Run? {
  free = List.filled_by(@rooms.size, at => at).filter(at => @can_run(at, course))
  largest = try free.map(at => @rooms[at].capacity).max()
  needed = @pick(course.started_on, boxes, largest).sum(load => load.pallets)
  at = try free.min_by(at => {
    room = @rooms[at]
    (room.waiting is none, max(needed - room.capacity, 0), room.capacity)
  })

  room = @rooms[at]
  (pallets_inside, boxes_inside) =
    room.waiting.map(fruit => (fruit.pallets, fruit.boxes)) else (0, 0)
  loads = @pick(course.started_on, boxes - boxes_inside, room.capacity - pallets_inside)
  total = boxes_inside + loads.sum(load => load.pallets * @lots[load.lot].boxes_per_pallet)
  if total == 0 { return none }
  Run { room: at, start_on: course.started_on, program: course.program, loads, boxes: total }
}

// The run without as many of its last pallets as `spare` boxes cover.
pub fn Schedule.lighten(self, take run: Run, take spare: Int) -> Run {
  while run.loads.pop() is some(load) {
    boxes_per_pallet = @lots[load.lot].boxes_per_pallet
    fewer = min(load.pallets, spare / boxes_per_pallet)
    spare -= fewer * boxes_per_pallet
    run.boxes -= fewer * boxes_per_pallet
    if fewer < load.pallets {
      run.loads.push(Load { ..load, pallets: load.pallets - fewer })
      break
    }
  }

  run
}

// `run` has to fit the schedule as it is now, as one that has just been drafted does.
pub fn Schedule.book(edit self, take run: Run) {
  for load in run.loads { @lots[load.lot].pallets -= load.pallets }
  @oldest_first = @oldest_first.filter(at => @lots[at].pallets > 0)
  @booked[run.room].push(run.course())

  // Nothing can go ahead of the fruit that was already in the room.
  edit room = @rooms[run.room]
  if room.waiting.take() is not none { room.free_on = run.course().ready_on() }
  @runs.push(run)
}
