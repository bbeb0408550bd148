// Chooses which rooms to warm or cool, given the runs that a plan has. It tries every pace and
// length in one room after another, and takes any that's better for the plan at no order's cost.
// Rooms are known by their positions.
import ./allocation { Supply, positions }
import ./baseline { Baseline, Opening }
import ./coverage { Bottleneck, Coverage, Delta, Fruit, Kind }
import ./pace_draft { Addition, Draft, Move }
import ./pace_options { Programs, RipeningRoom }
import ./revising
import ./ripening { PaceChange }
import ./schedule { Revision, Run, Schedule }

// With more rooms ripening, later rounds only go back to those that have a change, to see that it's
// still needed.
const most_rooms_for_full_search = 30

pub type Pacing {
  pub readonly changes: List<PaceChange?>,  // for each room, the one that's chosen
  rooms: List<RipeningRoom>,
  has_searched: Bool = false,
}

// Starts with no changes, as the baseline does.
pub fn Pacing.new(base: Baseline, supplies: [Supply], programs: Programs) -> Pacing {
  Pacing {
    changes: List.filled(programs.running.size, none),
    rooms: programs.ripening_rooms(base.today, supplies, base.covered),
  }
}

// Goes through the rooms once, and makes its changes in the baseline. Returns the runs that the
// plan then has, or none if it's unaltered. Of new runs that do equally well, it takes the first of
// `best_first`, but prefers one that ends within the plan's days.
pub fn Pacing.improve(
  edit self,
  edit base: Baseline,
  runs: [Run],
  best_first: [Opening],
) -> List<Run>? {
  if @rooms.is_empty() { return none }
  is_hasty = replace(edit @has_searched, true) and @rooms.size > most_rooms_for_full_search
  openings = best_first.sorted_by(opening => opening.course.ready_on() > base.last_day)
  var draft = Draft.new(base, runs, openings), is_altered = false
  for edit room in @rooms {
    if is_hasty and room.current().change is none { continue }
    move = best_move(draft, room) else continue
    base.switch(room, move.option)
    draft.make(room, move)
    room.chosen = move.option
    @changes[room.at] = room.current().change
    is_altered = true
  }

  if is_altered { draft.planned.runs } else { none }
}

// ## The search in one room

// A coverage, and the bottleneck that each delta that has been asked about would leave in it. Many
// trials share a part, which this lets them try just once.
type Bottlenecks { covered: Coverage, by_delta: Map<Delta, Bottleneck> = Map() }

// If it's false, the delta breaks a promise even with the added fruit.
fn Bottlenecks.could_clear(edit self, delta: Delta, added: [Fruit]) -> Bool {
  bottleneck = @by_delta.get_or_insert_by(delta, () => @covered.bottleneck_with(delta))
  bottleneck.could_be_cleared_by(added)
}

// The best move, if any is better than leaving the room as the plan has it. A trial takes far
// longer than a bound on what it could gain, so most are ruled out by those.
fn best_move(draft: Draft, room: RipeningRoom) -> Move? {
  current = room.current()
  booked = draft.planned.runs.filter(run => run.room == room.at)
  droppable = bookings_replaceable_by(draft, current.fruit)
  var best = Move { option: room.chosen }, emptied = copy draft.covered
  emptied.exchange(current.fruit, [])

  // which each option's fruit would have to clear
  var bottlenecks = Bottlenecks { covered: copy emptied }
  for at, option in room.options {
    in_the_way = booked.filter(run => run.start_on < option.ends_on)
    needless = droppable.filter(booking => {
      in_the_way.all(other => other == draft.bookings[booking].run)
        and room.brings(at, draft.bookings[booking].bottleneck)
          >= draft.bookings[booking].bottleneck.lacking
    })

    openings = if in_the_way.is_empty() { openings_for(draft, room, at) } else { [] }
    head_starts = if in_the_way.is_empty() { head_starts_for(draft, room, at) } else { [] }
    could_win =
      in_the_way.is_empty() and Move { option: at, gain: most_gain(draft, room, at) }.beats(best)
    could_add = not openings.is_empty() or not head_starts.is_empty()
    if not could_win and needless.is_empty() and not could_add { continue }

    var changed = copy emptied
    changed.exchange([], option.fruit)
    try_dropping(draft, edit best, edit bottlenecks, room, at, changed, needless)
    if changed.keeps_promises() {
      alone = Move { option: at, gain: changed.gain_until(draft.last_day) }
      if could_win and alone.beats(best) { best = alone }

      // Any run that it makes useful is found when the runs are next planned.
      if alone.gain > 0 { continue }
    }

    try_adding(draft, edit best, edit bottlenecks, room, at, changed, openings, head_starts)
  }

  if best.option == room.chosen { none } else { best }
}

// The runs that this fruit has enough boxes to stand in for, if it ripened at another pace.
fn bookings_replaceable_by(draft: Draft, fruit: [Fruit]) -> List<Size> {
  boxes = fruit.sum(each => each.boxes)
  positions(draft.bookings.size).filter(booking => {
    bottleneck = draft.bookings[booking].bottleneck
    boxes - bottleneck.share_of(fruit) >= bottleneck.lacking
  })
}

// A bound on what an option could gain, with this other fruit.
fn most_gain(draft: Draft, room: RipeningRoom, option: Size, added: [Fruit] = []) -> Int {
  min(
    room.brings(option, draft.gap_bottleneck) + draft.gap_bottleneck.share_of(added),
    draft.gap_bottleneck.lacking,
  )
}

// No run that could be booked as things are would help a gap. So unless the option's own fruit gets
// further, a gap can only gain from a run in the days that it frees the room.
fn openings_for(draft: Draft, room: RipeningRoom, option: Size) -> List<Opening> {
  if most_gain(draft, room, option) > 0 { return draft.openings }
  (sooner, later) = (room.options[option].ends_on, room.current().ends_on)
  draft.openings.filter(
    each => sooner <= each.course.started_on < later and draft.gap_bottleneck.kinds.has(each.kind)
  )
}

// The head starts that an option could make up for, and that could then gain something.
fn head_starts_for(draft: Draft, room: RipeningRoom, option: Size) -> List<Size> {
  to_gaps = room.brings(option, draft.gap_bottleneck)
  positions(draft.head_starts.size).filter(at => {
    (delta, bottleneck) = (draft.head_starts[at].addition.delta, draft.head_starts[at].bottleneck)
    to_gaps + draft.gap_bottleneck.share_of(delta) > 0
      and room.brings(option, bottleneck) >= bottleneck.lacking
  })
}

// Tries an option without each of these runs. `changed` has the option's fruit. If that breaks a
// promise, waiting fruit that moves to a later run may still make up for it.
fn try_dropping(
  draft: Draft,
  edit best: Move,
  edit bottlenecks: Bottlenecks,
  room: RipeningRoom,
  option: Size,
  changed: Coverage,
  bookings: [Size],
) {
  if bookings.is_empty() { return }
  (gain, is_owing) = (max(changed.gain_until(draft.last_day), 0), not changed.keeps_promises())
  for booking in bookings {
    revision = draft.planned.without(draft.bookings[booking].run) else continue
    if is_owing and revision.added.is_empty() { continue }
    var move = Move { option, gain, runs: :revise(revision) }
    if not move.beats(best) { return }
    delta = revising.delta_of(revision, changed)
    if not revision.added.is_empty()
        and not bottlenecks.could_clear(delta, room.options[option].fruit) {
      continue
    }

    trial = changed.try_delta(delta) else continue
    move.gain = trial.gain_until(draft.last_day)
    if move.beats(best) { best = move }
  }
}

// Tries an option with each run that could go with it. One is no use if a run of its kind that was
// as large, and took nothing from another, has been tried.
fn try_adding(
  draft: Draft,
  edit best: Move,
  edit bottlenecks: Bottlenecks,
  room: RipeningRoom,
  option: Size,
  changed: Coverage,
  openings: [Opening],
  head_starts: [Size],
) {
  if openings.is_empty() and head_starts.is_empty() { return }
  (kinds, owed) = (changed.kinds_to_gain(draft.last_day), changed.owed())
  if head_starts.is_empty() and not openings.any(each => kinds.has(each.kind)) { return }

  var moved = copy draft.planned, tried = Map<Kind, Int>(), has_gained = false
  moved.move_end(room.at, room.options[option].ends_on)
  for Opening { course, kind } in openings {
    // A run that can't get to a gap only makes up for what the option takes, so one is enough.
    if not kinds.has(kind) or (has_gained and not draft.gap_bottleneck.kinds.has(kind)) { continue }
    run = moved.largest_run(course) else continue
    if run.boxes < owed or run.boxes <= (tried.get(kind) else 0) { continue }
    tried[kind] = run.boxes

    delta = [Fruit { kind, boxes: run.boxes }]
    move = Move { option, gain: most_gain(draft, room, option, delta), runs: :add(run) }
    if try_move(draft, edit best, move, changed, delta) { has_gained = true }
  }

  // which each new run's fruit would have to clear
  var losses = Bottlenecks { covered: copy changed }
  for at in head_starts {
    Addition { runs, fruit, delta } = draft.head_starts[at].addition
    Fruit { kind, boxes } = fruit
    if not kinds.has(kind) or (has_gained and not draft.gap_bottleneck.kinds.has(kind)) { continue }
    if boxes < owed or boxes <= (tried.get(kind) else 0) { continue }
    move = Move { option, gain: most_gain(draft, room, option, delta), runs }
    if delta.first_where(each => each.boxes < 0) is some(loss) {
      if not move.beats(best) { continue }
      if not losses.could_clear([loss], delta.filter(each => each.boxes > 0)) { continue }
      if not bottlenecks.could_clear(delta, room.options[option].fruit) { continue }
    } else {
      tried[kind] = boxes
    }

    if try_move(draft, edit best, move, changed, delta) { has_gained = true }
  }
}

// Tries a move that adds a run, if the most that it could gain would make it the best. `changed`
// has its option's fruit, and `delta` is the rest. Returns whether it was found to gain.
fn try_move(
  draft: Draft,
  edit best: Move,
  take move: Move,
  changed: Coverage,
  delta: Delta,
) -> Bool {
  if not move.beats(best) { return false }
  trial = changed.try_delta(delta) else return false
  move.gain = trial.gain_until(draft.last_day)
  if move.gain == 0 { return false }
  if move.beats(best) { best = move }
  true
}
