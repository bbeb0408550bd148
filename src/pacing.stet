// Chooses which rooms to warm or cool, given the runs that a plan has. It tries every pace and
// length in one room after another, and takes any that's better for the plan at no order's cost.
// Rooms are known by their positions.
import time { DayNumber }
import ./allocation { Demand, Supply }
import ./coverage { Bottleneck, Coverage, Fruit }
import ./ripening { Course, PaceChange, Tenths }
import ./schedule { Run, Schedule }

pub data Programs {
  running: List<PaceChange?> = [],  // for each room that's ripening, how it stands today
  room_of: List<Size?> = [],        // for each supply that hasn't been unloaded
}

// The supplies once the changes are made. There's one, or none, for each room.
pub fn Programs.applied(self, changes: [PaceChange?], supplies: [Supply]) -> List<Supply> {
  List.filled_by(supplies.size, at => {
    change = @room_of[at].map(room => changes[room]) else none
    Supply { boxes: supplies[at].boxes, course: after(change, supplies[at].course) }
  })
}

fn after(change: PaceChange?, course: Course) -> Course {
  if change is some(made) { course.with_change(made) } else { course }
}

// What could be done with a room today, from doing nothing to the most that would be altered.
fn options_for(now: PaceChange) -> List<PaceChange?> {
  var changes = List<PaceChange>()
  for days in max(ripening.fewest_days, now.day + 1)..=ripening.most_days {
    for tenths in ripening.slowest.units..=ripening.fastest.units {
      changes.push(PaceChange { day: now.day, pace: Tenths.units(tenths), days })
    }
  }

  changes.sort_by(each => ((each.days - now.days).abs(), (each.pace.units - now.pace.units).abs()))
  [none] + changes.map(each => some(each))
}

// What would come of one of those.
data Option { change: PaceChange?, ends_on: DayNumber, fruit: List<Fruit> }

data Room { at: Size, options: List<Option>, chosen: Size = 0 }

pub type Pacing {
  last_day: DayNumber,
  rooms: List<Room>,  // those that are ripening

  // These have the changes that are chosen, and no runs.
  pub readonly changes: List<PaceChange?>,
  pub readonly unbooked: Schedule,
  pub readonly covered: Coverage,
}

// Starts with no changes. Every demand is promised what the supplies give it.
pub fn Pacing.new(
  today: DayNumber,
  last_day: DayNumber,
  demands: [Demand],
  supplies: [Supply],
  programs: Programs,
  unbooked: Schedule,
) -> Pacing {
  var inside = List.filled(programs.running.size, Map<Course, Int>())
  for at, supply in supplies {
    room = programs.room_of[at] else continue
    inside[room].get_or_insert(supply.course, 0) += supply.boxes
  }

  // A demand that's due after all of this fruit has spoiled has nothing to lose.
  spoiled_on = supplies.map(supply => supply.course.unsellable_on()).max() else today
  horizon = max(last_day, spoiled_on)
  var courses = supplies.map(supply => supply.course) + run_courses(today, horizon)
  for at, running in programs.running {
    for change in options_for(running else continue) {
      for course, _ in inside[at] { courses.push(after(change, course)) }
    }
  }

  var covered = Coverage.new(today, demands.filter(each => each.window.day <= horizon), courses)
  for supply in supplies { covered.add(covered.fruit_of(supply.course, supply.boxes)) }
  covered.promise_until(horizon)

  var rooms = List<Room>()
  for at, running in programs.running {
    now = running else continue
    options = options_for(now).map(change => Option {
      change,
      ends_on: today - now.day + (change else now).days,
      fruit: inside[at].map((course, boxes) => covered.fruit_of(after(change, course), boxes)),
    })

    rooms.push(Room { at, options })
  }

  Pacing { last_day, rooms, changes: List.filled(programs.running.size, none), unbooked, covered }
}

// Every program and start day, from today on, whose fruit is out by `last_day`.
fn run_courses(today: DayNumber, last_day: DayNumber) -> List<Course> {
  var courses = List<Course>()
  for days in ripening.fewest_days..=ripening.most_days {
    for target_color in ripening.lowest_target..=ripening.highest_target {
      for started_on in today..(last_day - days + 1) {
        courses.push(Course { started_on, program: ripening.Program { days, target_color } })
      }
    }
  }

  courses
}

// The coverage with these runs. A demand that's due is promised what it then gets, and a later one
// only what it had without the plan.
pub fn Pacing.covered_with(self, runs: [Run]) -> Coverage {
  var covered = copy @covered
  for run in runs { covered.add(covered.fruit_of(run.course(), run.boxes)) }
  covered.promise_until(@last_day)
  covered
}

// Goes through the rooms once, and returns whether that altered the plan.
pub fn Pacing.improve(edit self, runs: [Run]) -> Bool {
  if @rooms.is_empty() { return false }
  var draft = Draft { last_day: @last_day, runs, covered: @covered_with(runs) }
  var is_altered = false
  for edit room in @rooms {
    move = draft.best_move(room)
    if move.option == room.chosen { continue }

    (was, now) = (room.options[room.chosen], room.options[move.option])
    @covered.exchange(was.fruit, now.fruit)
    @unbooked.move_end(room.at, now.ends_on)
    @changes[room.at] = now.change
    draft.covered.exchange(was.fruit, now.fruit)
    draft.covered.promise_until(@last_day)
    room.chosen = move.option
    is_altered = true
  }

  is_altered
}

// ## The search in one room

// The plan as it stands.
data Draft { last_day: DayNumber, runs: List<Run>, covered: Coverage }

// Taking one of a room's options, which fills `gain` more boxes within the plan's days.
data Move { option: Size, gain: Int = 0 }

// Since doing nothing is the first option, a change that's to spare is beaten by taking it back.
// Every move that's made beats the plan as it stands, so the search comes to an end.
fn Move.beats(self, other: Move) -> Bool { (-@gain, @option) < (-other.gain, other.option) }

fn Draft.best_move(self, room: Room) -> Move {
  current = room.options[room.chosen]
  gaps = @covered.gaps_until(@last_day)
  var best = Move { option: room.chosen }
  var emptied = copy @covered
  emptied.exchange(current.fruit, [])
  for at, option in room.options {
    if @runs.any(run => run.room == room.at and run.start_on < option.ends_on) { continue }
    brought = gaps.share_of(option.fruit) - gaps.share_of(current.fruit)
    if not Move { option: at, gain: min(brought, gaps.lacking) }.beats(best) { continue }

    var trial = copy emptied
    trial.exchange([], option.fruit)
    if not trial.keeps_promises() { continue }
    move = Move { option: at, gain: trial.gain_until(@last_day) }
    if move.beats(best) { best = move }
  }

  best
}
