// Improves a plan by altering runs that are already booked. An alteration can take fruit from an
// order, so each is tried on the coverage first, and is only made if it breaks no promise.
import time { DayNumber }
import ./baseline { Baseline, Opening }
import ./coverage { Coverage, Delta, Fruit, Kind }
import ./schedule { Revision, Run, Schedule }

// Returns the runs that the plan has after one round of alterations, or none if none would help.
// Of new runs that do equally well, it takes the first of `best_first`.
pub fn improve(base: Baseline, runs: [Run], best_first: [Opening]) -> List<Run>? {
  var planned = base.booked_with(runs), covered = base.covered_with(runs)
  is_altered = drop_first_runs(edit planned, edit covered)
    or squeeze_in_runs(edit planned, edit covered, base.last_day, best_first)
    or use_older_pallets(edit planned, edit covered)
    or use_older_waiting_fruit(edit planned, edit covered)
  if is_altered { planned.runs } else { none }
}

// The boxes of each kind that a revision adds, which are negative if it takes some away.
pub fn delta_of(revision: Revision, covered: Coverage) -> Delta {
  var boxes = Map<Kind, Int>()
  for run in revision.added {
    boxes.get_or_insert(covered.kind_of(run.course()), 0) += run.boxes()
  }

  for run in revision.removed {
    boxes.get_or_insert(covered.kind_of(run.course()), 0) -= run.boxes()
  }

  boxes.map((kind, count) => Fruit { kind, boxes: count })
}

// Makes the revision if it costs no demand anything, and returns whether it did.
fn try_revision(edit planned: Schedule, edit covered: Coverage, revision: Revision) -> Bool {
  covered = covered.try_delta(delta_of(revision, covered)) else return false
  planned.revise(revision)
  true
}

// Leaves out each loaded room's first run, if the waiting fruit would do as well in its next.
// Returns whether it left out any.
fn drop_first_runs(edit planned: Schedule, edit covered: Coverage) -> Bool {
  runs_before = planned.runs.size
  for first in planned.first_in_loaded_rooms() {
    _ = try_revision(edit planned, edit covered, planned.without(first) else continue)
  }

  planned.runs.size < runs_before
}

// Puts a new run just before each one that's booked, if that one can make way for it and a gap then
// shrinks. Returns whether it added any.
fn squeeze_in_runs(
  edit planned: Schedule,
  edit covered: Coverage,
  last_day: DayNumber,
  openings: [Opening],
) -> Bool {
  var bottleneck = covered.gap_bottleneck(last_day), is_altered = false
  for next in copy planned.runs {
    var best: Revision? = none, best_gain = 0
    for Opening { course, kind } in openings {
      if not bottleneck.kinds.has(kind) { continue }
      for revision in planned.ways_to_precede(next, course) {
        delta = delta_of(revision, covered)
        if min(bottleneck.share_of(delta), bottleneck.lacking) <= best_gain { continue }
        gain = (covered.try_delta(delta) else continue).gain_until(last_day)
        if gain > best_gain { (best, best_gain) = (revision, gain) }
      }
    }

    if not try_revision(edit planned, edit covered, best else continue) { continue }
    covered.promise_until(last_day)
    bottleneck = covered.gap_bottleneck(last_day)
    is_altered = true
  }

  is_altered
}

// A run takes the oldest fruit there is when it's booked, but another run can give up older fruit
// afterward. The earliest runs go first, since what they give back may do for later ones.
fn use_older_pallets(edit planned: Schedule, edit covered: Coverage) -> Bool {
  var is_altered = false
  for run in planned.runs.sorted_by(run => run.start_on) {
    if not planned.has_older_for(run) { continue }
    spare = covered.can_spare(covered.fruit_of(run.course(), run.boxes()))
    revision = planned.with_older_pallets(run, spare) else continue
    if try_revision(edit planned, edit covered, revision) { is_altered = true }
  }

  is_altered
}

// Likewise, a loaded room can lose its run, while fresher fruit is loaded in another.
fn use_older_waiting_fruit(edit planned: Schedule, edit covered: Coverage) -> Bool {
  var is_altered = false
  for room in 0..planned.rooms.size {
    if planned.left_waiting(room) is none { continue }
    for revision in planned.runs.filter_map(run => planned.moved_to(room, run)) {
      if not try_revision(edit planned, edit covered, revision) { continue }
      is_altered = true
      break
    }
  }

  is_altered
}
