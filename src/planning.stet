// Proposes which rooms to start, when, and on which program. It takes the gaps soonest first, and
// gives each the run that fills the most. That isn't always the best plan there is, but it only
// stops when no further run or pallet could help any gap, and it keeps no run that it could do
// without. Then src/revising alters the runs that are booked, src/pacing looks for rooms to warm or
// cool, and they all take turns until none can do better.
import time { DayNumber }
import ./allocation { Assignment, Demand, Supply, Window }
import ./baseline { Baseline }
import ./coverage { Coverage, Fruit, Gap }
import ./pace_options { Programs }
import ./pacing { Pacing }
import ./revising
import ./ripening { Course, PaceChange, Program }
import ./schedule { Run, Schedule }

// What would come of the runs in `schedule`, once each room's change, if it has one, is made.
pub data Plan {
  changes: List<PaceChange?>,
  schedule: Schedule,
  supplies: List<Supply>,
  assignments: List<Assignment>,
}

// Whether the plan's supplies are the real ones, and then one for each run.
pub spec fn Plan.adds_runs_to(self, real: [Supply]) -> Bool {
  @ends_with_runs(real.size) and every at, supply in real { @supplies[at] == supply }
}

pub spec fn Plan.ends_with_runs(self, real_count: Size) -> Bool {
  @supplies.size == real_count + @schedule.runs.size and every at, run in @schedule.runs {
    @supplies[real_count + at].boxes == run.boxes()
      and @supplies[real_count + at].course == run.course()
  }
}

// Plans for the demands up to `last_day`.
pub fn propose(
  today: DayNumber,
  last_day: DayNumber,
  demands: [Demand],
  supplies: [Supply],
  programs: Programs,
  free: Schedule,
) -> Plan {
  claim allocation.is_sound(demands, result.supplies, result.assignments)
  claim result.adds_runs_to(programs.applied(result.changes, supplies))

  due = demands.filter(demand => demand.window.day <= last_day)
  var base = Baseline.new(today, last_day, demands, supplies, programs, free)
  gentle = schedule_in(:gentle, base, due, supplies, [])
  hurried = schedule_in(:hurried, base, due, supplies, [])
  is_hurried =
    boxes_assigned(demands, supplies, hurried) > boxes_assigned(demands, supplies, gentle)
  style: Style = if is_hurried { :hurried } else { :gentle }

  // Starting from the runs means that a change can't crowd out a run that would have filled more.
  // For the same reason, programs only take up their rooms' idle days once nothing else wants them.
  var planned = if is_hurried { hurried } else { gentle }
  var paced = Pacing.new(base, supplies, programs)
  best_first = base.openings.sorted_by(opening => style.cost(opening.course))
  loop {
    runs = revising.improve(base, planned.runs, best_first)
      else paced.improve(edit base, planned.runs, best_first)
      else planned.nearer_usual_length(today)
      else break
    changed = programs.applied(paced.changes, supplies)
    planned = schedule_in(style, base, due, changed, runs)
  }

  all = with_runs(programs.applied(paced.changes, supplies), planned)
  assignments = allocation.assign(demands, all)
  Plan { changes: paced.changes, schedule: planned, supplies: all, assignments }
}

fn with_runs(real: [Supply], planned: Schedule) -> List<Supply> {
  real + planned.runs.map(run => run.supply())
}

fn boxes_assigned(demands: [Demand], real: [Supply], planned: Schedule) -> Int {
  allocation.assign(demands, with_runs(real, planned)).sum(each => Int(each.boxes))
}

// How to choose among runs that fill as much as each other.
type Style =
  | gentle   // Fruit comes out of its room on the day, after a program of a usual length.
  | hurried  // The room is free again as soon as it can be.

fn Style.cost(self, course: Course) -> (Int, Int) {
  match self {
    :gentle => (-course.ready_on(), (course.program.days - ripening.usual_days).abs())
    :hurried => (course.ready_on(), course.program.days)
  }
}

// New fruit can free other fruit, and so move a gap to another order. So it goes round again, until
// a round fills no more boxes.
fn schedule_in(
  style: Style,
  base: Baseline,
  due: [Demand],
  real: [Supply],
  first_runs: [Run],
) -> Schedule {
  (today, last_day) = (base.today, base.last_day)
  var free = base.booked_with(first_runs)
  loop {
    var covered = base.covered_with(free.runs)
    free = base.booked_with(needed_runs(free, edit covered))
    runs_before = free.runs.size
    fill_gaps(edit free, style, today, covered.gaps_until(last_day))
    if free.runs.size > runs_before { continue }

    // The other two ways are slow, so they're only tried if their fruit could get to a gap.
    bottleneck = covered.gap_bottleneck(last_day)
    supplies = with_runs(real, free)
    helpful =
      Set.of(base.openings.filter(each => bottleneck.kinds.has(each.kind)).map(each => each.course))
    if helpful.any(course => free.draft(course, 1) is not none) {
      fill_gaps(edit free, style, today, gaps_in_reach(free, today, last_day, due, supplies))
      if free.runs.size > runs_before { continue }
    }

    with_space = List.filled_by(runs_before, at => at).filter(at => free.could_add(at) > 0)
    if not with_space.any(at => helpful.has(free.runs[at].course())) { return free }
    free = topped_up(free, due, supplies) else return free
  }
}

// A run is sized for the gaps that there are when it's booked, and others can come within its reach
// later. So this adds the pallets that would be of use to each, or returns none if there are none.
fn topped_up(planned: Schedule, due: [Demand], supplies: [Supply]) -> Schedule? {
  boxes = boxes_by_course(supplies)
  courses = boxes.keys()
  var outlets = allocation.outlets_of(due, boxes), fuller = copy planned
  for at, run in planned.runs {
    group = courses.find(run.course()) else panic("every run was counted")
    useful = outlets.request(group, fuller.could_add(at))
    if useful > 0 { fuller.top_up(at, useful) }
  }

  if fuller.runs == planned.runs { none } else { fuller }
}

// Fruit on one course is all alike, and it's much faster to match it as one stock.
fn boxes_by_course(supplies: [Supply]) -> Map<Course, Int> {
  var boxes = Map<Course, Int>()
  for supply in supplies { boxes.get_or_insert(supply.course, 0) += supply.boxes }
  boxes
}

// One run's spare boxes can do another's job. So this cuts back each run, from the last that was
// booked, as far as it can without breaking a promise to any demand.
fn needed_runs(planned: Schedule, edit covered: Coverage) -> List<Run> {
  var needed = List<Run>()
  for run in reverse planned.runs {
    fruit = covered.fruit_of(run.course(), run.boxes())
    spare = covered.can_spare(fruit)
    lighter = run.lightened(spare)
    if spare == run.boxes() and planned.can_drop(run) {
      _ = covered.withdraw(fruit)
    } else {
      _ = covered.withdraw(Fruit { ..fruit, boxes: run.boxes() - lighter.boxes() })
      needed.push(lighter)
    }
  }

  needed.reversed()
}

// How many boxes each demand lacks.
pub fn shortfalls(demands: [Demand], assignments: [Assignment]) -> List<Int> {
  claim result.size == demands.size
  claim every at, demand in demands {
    result[at] == demand.boxes - allocation.given_to(assignments, at)
  }

  var short = demands.map(demand => Int(demand.boxes))
  for each in assignments { short[each.demand] -= each.boxes }
  short
}

// The gaps, soonest first.
fn gaps_until(last_day: DayNumber, demands: [Demand], assignments: [Assignment]) -> List<Gap> {
  var lacking = Map<Window, Int>()
  for at, short in shortfalls(demands, assignments) {
    window = demands[at].window
    if short > 0 and window.day <= last_day { lacking.get_or_insert(window, 0) += short }
  }

  lacking.map((window, boxes) => Gap { window, boxes }).sorted_by(gap => gap.window.day)
}

// A gap that no run can reach may still be filled by fruit that another order holds, if a run can
// take over that order. So this moves all the shortage that it can to the windows that a run can
// reach, by serving those last, and returns the gaps that they then have.
fn gaps_in_reach(
  free: Schedule,
  today: DayNumber,
  last_day: DayNumber,
  due: [Demand],
  supplies: [Supply],
) -> List<Gap> {
  var in_reach = Set.of(due.map(demand => demand.window))
  var can_draft = Map<Course, Bool>()  // Many windows accept the same course.
  in_reach.retain(window => {
    courses_for(window, today).any(course => {
      can_draft.get_or_insert_by(course, () => free.draft(course, 1) is not none)
    })
  })

  gaps_until(last_day, due, allocation.assign(due, supplies, put_last: in_reach))
    .filter(gap => in_reach.has(gap.window))
}

fn fill_gaps(edit free: Schedule, style: Style, today: DayNumber, take gaps: List<Gap>) {
  claim (old free).runs.is_prefix_of(free.runs)

  for first in 0..gaps.size {
    while gaps[first].boxes > 0 {
      run = best_run(free, style, today, gaps[first..]) else break
      var boxes = run.boxes()
      for edit gap in gaps[first..] {
        if not gap.window.accepts(run.course()) { continue }
        used = min(boxes, gap.boxes)
        gap.boxes -= used
        boxes -= used
      }

      free.book(run)
    }
  }
}

data Choice { run: Run, fills: Int }

// Of the runs that suit the first gap, the one that fills the most of all the gaps.
fn best_run(free: Schedule, style: Style, today: DayNumber, gaps: [Gap]) -> Run? {
  choices = courses_for(gaps[0].window, today).filter_map(course => {
    spoils_on = course.unsellable_on()
    in_time = gaps[..gaps.partition_point(gap => gap.window.day < spoils_on)]
    wanted =
      in_time.sum(gap => if gap.boxes > 0 and gap.window.accepts(course) { gap.boxes } else { 0 })
    run = try free.draft(course, wanted)
    Choice { fills: min(wanted, run.boxes()), run }
  })

  (try choices.min_by(choice => (-choice.fills, style.cost(choice.run.course())))).run
}

// Every program and start day, from today on, whose fruit the window accepts.
fn courses_for(window: Window, today: DayNumber) -> List<Course> {
  var courses = List<Course>()
  for days in ripening.fewest_days..=ripening.most_days {
    for target_color in ripening.lowest_target..=ripening.highest_target {
      for started_on in reverse today..(window.day - days + 1) {
        course = Course { started_on, program: Program { days, target_color } }
        if course.stage_on(window.day) > window.max_color { break }
        if window.accepts(course) { courses.push(course) }
      }
    }
  }

  courses
}
