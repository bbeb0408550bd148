// Chooses which rooms to warm or cool, given the runs that a plan has. It goes through the rooms in
// rounds, and makes the best move that src/pace_search finds in each. A move has to be better for
// the plan, at no order's cost.
import ./allocation { Supply }
import ./baseline { Baseline, Opening }
import ./pace_draft { Draft }
import ./pace_options { Programs, RipeningRoom }
import ./pace_search
import ./ripening { PaceChange }
import ./schedule { Run }

// With more rooms ripening, later rounds only go back to those that have a change, to see that it's
// still needed.
const most_rooms_for_full_search = 30

pub type Pacing {
  pub readonly changes: List<PaceChange?>,  // for each room, the one that's chosen
  rooms: List<RipeningRoom>,
  has_searched: Bool = false,
}

// Starts with no changes, as the baseline does.
pub fn Pacing.new(base: Baseline, supplies: [Supply], programs: Programs) -> Pacing {
  Pacing {
    changes: List.filled(programs.running.size, none),
    rooms: programs.ripening_rooms(base.today, supplies, base.covered),
  }
}

// Goes through the rooms once, and makes its changes in the baseline. Returns the runs that the
// plan then has, or none if it's unaltered. Of new runs that do equally well, it takes the first of
// `best_first`, but prefers one that ends within the plan's days.
pub fn Pacing.improve(
  edit self,
  edit base: Baseline,
  runs: [Run],
  best_first: [Opening],
) -> List<Run>? {
  if @rooms.is_empty() { return none }
  is_hasty = replace(edit @has_searched, true) and @rooms.size > most_rooms_for_full_search
  openings = best_first.sorted_by(opening => opening.course.ready_on() > base.last_day)
  var draft = Draft.new(base, runs, openings), is_altered = false
  for edit room in @rooms {
    if is_hasty and room.current().change is none { continue }
    move = pace_search.best_move(draft, room) else continue
    base.switch(room, move.option)
    draft.make(room, move)
    room.chosen = move.option
    @changes[room.at] = room.current().change
    is_altered = true
  }

  if is_altered { draft.planned.runs } else { none }
}
