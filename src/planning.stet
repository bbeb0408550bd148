// Proposes which rooms to start, when, and on which program. It takes the gaps soonest first, and
// gives each the run that fills the most. That isn't always the best plan there is, but it only
// stops when no further run or pallet could help any gap, and it keeps no run that it could do
// without. Then src/revising alters the runs that are booked, src/pacing looks for rooms to warm or
// cool, and they all take turns until none can do better.
//
// The search asks src/coverage what's short. src/allocation only assigns the fruit of whole plans.
import bitset { BitSet }
import time { DayNumber }
import ./allocation { Assignment, Demand, Supply }
import ./baseline { Baseline, Opening }
import ./coverage { Coverage, Fruit, Gap }
import ./pace_options { Programs }
import ./pacing { Pacing }
import ./revising
import ./ripening { Course, PaceChange }
import ./schedule { Run, Schedule }

// What would come of the runs in `schedule`, once each room's change, if it has one, is made.
pub data Plan {
  changes: List<PaceChange?>,
  schedule: Schedule,
  supplies: List<Supply>,
  assignments: List<Assignment>,
}

// Whether the plan's supplies are the real ones, and then one for each run.
pub spec fn Plan.adds_runs_to(self, real: [Supply]) -> Bool {
  @ends_with_runs(real.size) and every at, supply in real { @supplies[at] == supply }
}

pub spec fn Plan.ends_with_runs(self, real_count: Size) -> Bool {
  @supplies.size == real_count + @schedule.runs.size and every at, run in @schedule.runs {
    @supplies[real_count + at].boxes == run.boxes()
      and @supplies[real_count + at].course == run.course()
  }
}

// Plans for the demands up to `last_day`.
pub fn propose(
  today: DayNumber,
  last_day: DayNumber,
  demands: [Demand],
  supplies: [Supply],
  programs: Programs,
  unbooked: Schedule,
) -> Plan {
  claim allocation.is_sound(demands, result.supplies, result.assignments)
  claim result.adds_runs_to(programs.applied(result.changes, supplies))

  var base = Baseline.new(today, last_day, demands, supplies, programs, unbooked)
  gentle = schedule_in(:gentle, base, [])
  hurried = schedule_in(:hurried, base, [])
  is_hurried =
    boxes_assigned(demands, supplies, hurried) > boxes_assigned(demands, supplies, gentle)
  style: Style = if is_hurried { :hurried } else { :gentle }

  // Starting from the runs means that a change can't crowd out a run that would have filled more.
  // For the same reason, programs only take up their rooms' idle days once nothing else wants them.
  var planned = if is_hurried { hurried } else { gentle }
  var paced = Pacing.new(base, supplies, programs)
  best_first = base.openings.sorted_by(opening => style.cost(opening.course))
  loop {
    runs = revising.improve(base, planned.runs, best_first)
      else paced.improve(edit base, planned.runs, best_first)
      else planned.nearer_usual_length(today)
      else break
    planned = schedule_in(style, base, runs)
  }

  all = supplies_with(programs.applied(paced.changes, supplies), planned)
  assignments = allocation.assign(demands, all)
  Plan { changes: paced.changes, schedule: planned, supplies: all, assignments }
}

fn supplies_with(real: [Supply], planned: Schedule) -> List<Supply> {
  real + planned.runs.map(run => run.supply())
}

// This counts every demand, where the coverage leaves out those that are due long after the plan.
fn boxes_assigned(demands: [Demand], real: [Supply], planned: Schedule) -> Int {
  allocation.assign(demands, supplies_with(real, planned)).sum(each => Int(each.boxes))
}

// How to choose among runs that fill as much as each other.
type Style =
  | gentle   // Fruit comes out of its room on the day, after a program of a usual length.
  | hurried  // The room is free again as soon as it can be.

fn Style.cost(self, course: Course) -> (Int, Int) {
  match self {
    :gentle => (-course.ready_on(), (course.program.days - ripening.usual_days).abs())
    :hurried => (course.ready_on(), course.program.days)
  }
}

// New fruit can free other fruit, and so move a gap to another order. So it goes round again, until
// a round fills no more boxes.
fn schedule_in(style: Style, base: Baseline, first_runs: [Run]) -> Schedule {
  var planned = base.booked_with(first_runs)
  loop {
    var covered = base.covered_with(planned.runs)
    planned = base.booked_with(needed_runs(planned, edit covered))
    if not fill_more(edit planned, style, base, covered) { return planned }
  }
}

// Adds runs for the gaps, or else runs that free fruit for them, or else pallets to the runs that
// are booked. `covered` has those runs. Returns whether it added anything.
fn fill_more(edit planned: Schedule, style: Style, base: Baseline, take covered: Coverage) -> Bool {
  if fill_gaps(edit planned, style, base, covered.gaps_until(base.last_day)) { return true }

  helpful = covered.gap_bottleneck(base.last_day).kinds
  kinds = base.openings
    .filter(opening => helpful.has(opening.kind) and planned.draft(opening.course, 1) is not none)
    .map(opening => opening.kind)
  fill_gaps(edit planned, style, base, covered.gaps_in_reach(kinds, base.last_day))
    or top_up_runs(edit planned, covered, helpful, base.last_day)
}

// A run is sized for the gaps that there are when it's booked, and others can come within its reach
// later. So this adds the pallets that would be of use to each, and returns whether there were any.
// Only fruit of the `helpful` kinds can get to a gap.
fn top_up_runs(
  edit planned: Schedule,
  take covered: Coverage,
  helpful: BitSet,
  last_day: DayNumber,
) -> Bool {
  var is_fuller = false
  for at in 0..planned.runs.size {
    fruit = covered.fruit_of(planned.runs[at].course(), planned.could_add(at))
    if not helpful.has(fruit.kind) { continue }
    covered.add(fruit)
    useful = covered.gain_until(last_day)
    if useful == 0 { continue }
    covered.promise_until(last_day)
    planned.top_up(at, useful)
    is_fuller = true
  }

  is_fuller
}

// One run's spare boxes can do another's job. So this cuts back each run, from the last that was
// booked, as far as it can without breaking a promise to any demand.
fn needed_runs(planned: Schedule, edit covered: Coverage) -> List<Run> {
  var needed = List<Run>()
  for run in reverse planned.runs {
    fruit = covered.fruit_of(run.course(), run.boxes())
    spare = covered.can_spare(fruit)
    lighter = run.lightened(spare)
    if spare == run.boxes() and planned.can_drop(run) {
      _ = covered.withdraw(fruit)
    } else {
      _ = covered.withdraw(Fruit { ..fruit, boxes: run.boxes() - lighter.boxes() })
      needed.push(lighter)
    }
  }

  needed.reversed()
}

// How many boxes each demand lacks.
pub fn shortfalls(demands: [Demand], assignments: [Assignment]) -> List<Int> {
  claim result.size == demands.size
  claim every at, demand in demands {
    result[at] == demand.boxes - allocation.given_to(assignments, at)
  }

  var short = demands.map(demand => Int(demand.boxes))
  for each in assignments { short[each.demand] -= each.boxes }
  short
}

// Books runs for the gaps, soonest first, and returns whether it booked any.
fn fill_gaps(edit planned: Schedule, style: Style, base: Baseline, take gaps: List<Gap>) -> Bool {
  claim (old planned).runs.is_prefix_of(planned.runs)

  runs_before = planned.runs.size
  for first in 0..gaps.size {
    if gaps[first].boxes == 0 { continue }
    openings = base.openings.filter(opening => gaps[first].kinds.has(opening.kind))
    while gaps[first].boxes > 0 {
      run = best_run(planned, style, openings, gaps[first..]) else break
      var boxes = run.boxes()
      for edit gap in gaps[first..] {
        if not gap.window.accepts(run.course()) { continue }
        used = min(boxes, gap.boxes)
        gap.boxes -= used
        boxes -= used
      }

      planned.book(run)
    }
  }

  planned.runs.size > runs_before
}

data Choice { run: Run, fills: Int }

// Of the runs for these openings, the one that fills the most of all the gaps.
fn best_run(planned: Schedule, style: Style, openings: [Opening], gaps: [Gap]) -> Run? {
  choices = openings.filter_map(opening => {
    Opening { course, kind } = opening
    spoils_on = course.unsellable_on()
    in_time = gaps[..gaps.partition_point(gap => gap.window.day < spoils_on)]
    wanted = in_time.sum(gap => if gap.kinds.has(kind) { gap.boxes } else { 0 })
    run = try planned.draft(course, wanted)
    Choice { fills: min(wanted, run.boxes()), run }
  })

  (try choices.min_by(choice => (-choice.fills, style.cost(choice.run.course())))).run
}
