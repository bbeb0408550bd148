// The warehouse with the plan's changes of pace, and none of its runs. Every part of the planner
// starts from it, and adds the runs that it's working on.
import time { DayNumber }
import ./allocation { Demand, Supply }
import ./coverage { Coverage, Kind }
import ./pace_options { Programs, RipeningRoom }
import ./ripening { Course, Program }
import ./schedule { Run, Schedule }

// A course that a new run could take, if there's a room and fruit for it.
pub data Opening { course: Course, kind: Kind }

pub type Baseline {
  pub readonly today: DayNumber,
  pub readonly last_day: DayNumber,      // of the plan
  pub readonly openings: List<Opening>,  // all that a run could be of use on
  pub readonly covered: Coverage,
  unbooked: Schedule,
}

// Starts with no changes. Every demand is promised what the supplies give it.
pub fn Baseline.new(
  today: DayNumber,
  last_day: DayNumber,
  demands: [Demand],
  supplies: [Supply],
  programs: Programs,
  unbooked: Schedule,
) -> Baseline {
  // A demand that's due after all of this fruit has spoiled has nothing to lose.
  spoiled_on = supplies.map(supply => supply.course.unsellable_on()).max() else today
  horizon = max(last_day, spoiled_on)
  run_courses = courses_until(today, horizon)
  courses = supplies.map(supply => supply.course) + run_courses + programs.option_courses(supplies)

  var covered = Coverage.new(today, demands.filter(each => each.window.day <= horizon), courses)
  covered.add_all(supplies)
  covered.promise_until(horizon)

  openings = run_courses.map(course => Opening { course, kind: covered.kind_of(course) })
  Baseline { today, last_day, openings, covered, unbooked }
}

// Every program and start day, from today on, whose fruit is out by `last_day`.
fn courses_until(today: DayNumber, last_day: DayNumber) -> List<Course> {
  var courses = List<Course>()
  for days in ripening.fewest_days..=ripening.most_days {
    for target_color in ripening.lowest_target..=ripening.highest_target {
      for started_on in today..(last_day - days + 1) {
        courses.push(Course { started_on, program: Program { days, target_color } })
      }
    }
  }

  courses
}

// The schedule with these runs, which are known to fit.
pub fn Baseline.booked_with(self, runs: [Run]) -> Schedule {
  var planned = copy @unbooked
  for run in runs { planned.book(run) }
  planned
}

// The coverage with these runs. A demand that's due is promised what it then gets, and a later one
// only what it had without the plan.
pub fn Baseline.covered_with(self, runs: [Run]) -> Coverage {
  var covered = copy @covered
  covered.add_all(runs.map(run => run.supply()))
  covered.promise_until(@last_day)
  covered
}

// Takes one of a room's options, in place of the one that's chosen.
pub fn Baseline.switch(edit self, room: RipeningRoom, option: Size) {
  @covered.exchange(room.current().fruit, room.options[option].fruit)
  @unbooked.move_end(room.at, room.options[option].ends_on)
}
