// The changes of pace that could be made today, and what each would do to a room and its fruit.
// Rooms are known by their positions.
import time { DayNumber }
import ./allocation { Supply }
import ./coverage { Bottleneck, Coverage, Fruit }
import ./ripening { Course, PaceChange, Tenths }

// The programs that a change could alter, and the fruit that's in them.
pub data Programs {
  running: List<PaceChange?> = [],  // for each room that's ripening, how it stands today
  room_of: List<Size?> = [],        // for each supply that hasn't been unloaded
}

// The supplies once the changes are made. There's one, or none, for each room.
pub fn Programs.applied(self, changes: [PaceChange?], supplies: [Supply]) -> List<Supply> {
  claim result.size == supplies.size
  claim every at, supply in supplies {
    result[at].boxes == supply.boxes
      and if @room_of.get(at) is some(some(room)) and changes.get(room) is some(some(change)) {
        result[at].course == supply.course.with_change(change)
      } else {
        result[at].course == supply.course
      }
  }

  List.filled_by(supplies.size, at => {
    change = @room_of[at].map(room => changes[room]) else none
    Supply { boxes: supplies[at].boxes, course: changed_by(change, supplies[at].course) }
  })
}

fn changed_by(change: PaceChange?, course: Course) -> Course {
  if change is some(made) { course.with_change(made) } else { course }
}

// What could be done with a room today, from doing nothing to the most that would be altered.
fn possible_changes(now: PaceChange) -> List<PaceChange?> {
  var changes = List<PaceChange>()
  for days in max(ripening.fewest_days, now.day + 1)..=ripening.most_days {
    for tenths in ripening.slowest.units..=ripening.fastest.units {
      changes.push(PaceChange { day: now.day, pace: Tenths.units(tenths), days })
    }
  }

  changes.sort_by(each => ((each.days - now.days).abs(), (each.pace.units - now.pace.units).abs()))
  [none] + changes.map(each => some(each))
}

// For each room, its boxes on each course.
fn Programs.contents(self, supplies: [Supply]) -> List<Map<Course, Int>> {
  var inside = List.filled(@running.size, Map<Course, Int>())
  for at, supply in supplies {
    room = @room_of[at] else continue
    inside[room].get_or_insert(supply.course, 0) += supply.boxes
  }

  inside
}

// Every course that a change could put some of the supplies on.
pub fn Programs.option_courses(self, supplies: [Supply]) -> List<Course> {
  var courses = List<Course>()
  for room, inside in @contents(supplies) {
    for change in possible_changes(@running[room] else continue) {
      for course, _ in inside { courses.push(changed_by(change, course)) }
    }
  }

  courses
}

// A change, or none, and what would come of it.
pub data Option { change: PaceChange?, ends_on: DayNumber, fruit: List<Fruit> }

// An option is known by its position, and `chosen` is the one that the plan has.
pub data RipeningRoom { at: Size, options: List<Option>, chosen: Size = 0 }

// `covered` has to know the `option_courses`.
pub fn Programs.ripening_rooms(
  self,
  today: DayNumber,
  supplies: [Supply],
  covered: Coverage,
) -> List<RipeningRoom> {
  var rooms = List<RipeningRoom>()
  for at, inside in @contents(supplies) {
    now = @running[at] else continue
    options = possible_changes(now).map(change => Option {
      change,
      ends_on: today - now.day + (change else now).days,
      fruit: inside.map((course, boxes) => covered.fruit_of(changed_by(change, course), boxes)),
    })

    rooms.push(RipeningRoom { at, options })
  }

  rooms
}

pub fn RipeningRoom.current(self) -> read Option { @options[@chosen] }

// How many more boxes an option would bring to a bottleneck than the chosen one does.
pub fn RipeningRoom.brings(self, option: Size, bottleneck: Bottleneck) -> Int {
  bottleneck.share_of(@options[option].fruit) - bottleneck.share_of(@current().fruit)
}
